// Carrying on from a state file, after a stop or a kill.
import io
import server/scenarios { main_host, wait }
import ./lab {
  Few, Tenths, disk_changes, fifty_errors, load, no_ports, save_state_after, set, short_run, start,
  start_past_baselines, sum_of_deltas, totals_line, unplug, with_machine, write_in_turn,
}
import ./losing_log { with_line_lost }

test "errors that came between two runs are logged once, and warn once" with scenarios {
  with_machine(() => {
    save_state_after(4)
    set("ttyS0/parity", 504)
    expect short_run() == """
      {totals_line("resumed", "ttyS0", 4)}
      info delta port=ttyS0 counter=parity delta=500 total=504
      warn over threshold port=ttyS0 window=60s threshold=10 errors=504
      """
    var third = start("--state state")
    expect third.log_after(1s) == totals_line("resumed", "ttyS0", 504)
    changes = disk_changes()
    expect third.log_after(30s) == "" and third.stop() == "" and disk_changes() == changes
  })
}

test "wraps, reloads and ports that come or go between runs follow the usual rules" with scenarios {
  with_machine(() => {
    for name in ["a", "b", "c"] { load(name, 1, 0) }
    set("a/parity", 4_294_967_290)
    set("b/framing", 7)
    set("b/parity", 7)
    _ = short_run()
    set("a/parity", 2)
    set("b/generation", 2)
    set("b/framing", 3)
    main_host().run_function(() => io.remove_tree("driver/c"))
    load("d", 1, 0)
    set("d/breaks", 90)
    expect short_run() == """
      info resumed port=a generation=1 breaks=0 framing=0 parity=4294967290 overruns=0
      info resumed port=b generation=1 breaks=0 framing=7 parity=7 overruns=0
      info resumed port=c generation=1 breaks=0 framing=0 parity=0 overruns=0
      info wrap port=a counter=parity from=4294967290 to=2
      info delta port=a counter=parity delta=8 total=2
      info reload port=b from=1 to=2
      info delta port=b counter=framing delta=3 total=3
      info delta port=b counter=parity delta=7 total=7
      info baseline port=d generation=1 breaks=90 framing=0 parity=0 overruns=0
      warn unreadable port=c reason=its folder is gone
      """
    all_resumed = """
      info resumed port=a generation=1 breaks=0 framing=0 parity=2 overruns=0
      info resumed port=b generation=2 breaks=0 framing=3 parity=7 overruns=0
      info resumed port=c generation=1 breaks=0 framing=0 parity=0 overruns=0
      info resumed port=d generation=1 breaks=90 framing=0 parity=0 overruns=0
      """
    if each(false, true) { expect short_run() == all_resumed }
    load("c", 1, 0)
    set("c/overruns", 5)
    expect short_run() == """
      {all_resumed}
      info readable again port=c
      info delta port=c counter=overruns delta=5 total=5
      """
  })
}

test "a run that's stopped as it starts loses nothing" with scenarios {
  with_machine(() => {
    save_state_after(4)
    set("ttyS0/parity", 5)
    var run = start("--state state")
    wait(each(0ms, 1ms, 2ms, 50ms))
    log = run.stop() + "\n" + short_run()
    expect sum_of_deltas(log) == 1 and not log.contains("baseline")
  })
}

test "an earlier run's errors count toward the rate, and its warning is cleared" with scenarios {
  with_machine(() => {
    save_state_after(6, "--window 8s")
    var second = start("--state state --window 8s")
    set("ttyS0/parity", 12)
    expect second.log_after(1s) == """
      {totals_line("resumed", "ttyS0", 6)}
      info delta port=ttyS0 counter=parity delta=6 total=12
      warn over threshold port=ttyS0 window=8s threshold=10 errors=12
      """
    _ = second.stop()
    wait(9s)
    expect short_run("--window 8s")
      == "{totals_line("resumed", "ttyS0", 12)}\ninfo back within threshold port=ttyS0 window=8s threshold=10"
    expect short_run("--window 8s") == totals_line("resumed", "ttyS0", 12)
  })
}

test "an earlier run's errors don't count once they're a window old, or under another limit"
    with scenarios {
  with_machine(() => {
    save_state_after(6, "--window 8s")
    options = each("--window 8s", "--window 8s --threshold 11", "--window 8s --port ttyS0=9", "")
    if options == "--window 8s" { wait(9s) }
    set("ttyS0/parity", 12)
    expect short_run(options)
      == "{totals_line("resumed", "ttyS0", 6)}\ninfo delta port=ttyS0 counter=parity delta=6 total=12"
  })
}

test "under another limit a port that stood warned is cleared, and can warn again" with scenarios {
  with_machine(() => {
    save_state_after(50)
    set("ttyS0/parity", 80)
    expect short_run("--threshold 20 --settle {each("0s", "100ms")}") == """
      {totals_line("resumed", "ttyS0", 50)}
      info back within threshold port=ttyS0 window=60s threshold=20
      info delta port=ttyS0 counter=parity delta=30 total=80
      warn over threshold port=ttyS0 window=60s threshold=20 errors=30
      """
  })
}

test "errors that the calendar dates in the future count from the start" with scenarios {
  with_machine(() => {
    save_state_after(50)
    main_host().move_clock(-24h)
    expect short_run() == totals_line("resumed", "ttyS0", 50)
    var run = start("--state state")
    expect run.log_after(57s) == totals_line("resumed", "ttyS0", 50)
    expect run.log_after(2s) == "info back within threshold port=ttyS0 window=60s threshold=10"
  })
}

test "a step of the calendar during a run doesn't age its errors" with scenarios {
  with_machine(() => {
    load("ttyS0", 1, 0)
    var run = start_past_baselines("--state state")
    set("ttyS0/parity", 50)
    wait(1s)
    main_host().move_clock(each(24h, -24h))
    wait(30s)
    _ = run.stop()
    var next = start("--state state")
    expect next.log_after(28s) == totals_line("resumed", "ttyS0", 50)
    expect next.log_after(2s) == "info back within threshold port=ttyS0 window=60s threshold=10"
  })
}

test "a run that starts halfway through a reload doesn't see a wrap" with scenarios {
  with_machine(() => {
    load("ttyS0", 1, 500)
    _ = short_run("--settle 1s")
    set("ttyS0/parity", 0)
    var run = start("--state state --settle 1s")
    wait(300ms)
    load("ttyS0", 2, 0)
    expect run.log_after(5s) == """
      info resumed port=ttyS0 generation=1 breaks=500 framing=500 parity=500 overruns=500
      info reload port=ttyS0 from=1 to=2
      """
  })
}

test "a total that a stop logged halfway through a reload isn't counted again" with scenarios {
  with_machine(() => {
    load("ttyS0", 1, 0)
    var run = start_past_baselines("--state state --settle 1s")
    set("ttyS0/parity", 24)
    wait(200ms)
    expect run.stop() == """
      info delta port=ttyS0 counter=parity delta=24 total=24
      warn over threshold port=ttyS0 window=60s threshold=10 errors=24
      """
    wait(200ms)
    set("ttyS0/generation", 2)
    wait(each(0s, 3s))
    main_host().move_clock(each(0s, -24h))
    expect short_run(each("--settle 1s", ""))
      == "{totals_line("resumed", "ttyS0", 24)}\ninfo reload port=ttyS0 from=1 to=2"
    expect short_run() == totals_line("resumed", "ttyS0", 24, generation: 2)
  })
}

test "a reload that was logged without its totals resumes from what was counted" with scenarios {
  with_machine(() => {
    load("ttyS0", 1, 0)
    var run = start_past_baselines("--state state --settle 1s")
    write_in_turn([("parity", 5), ("generation", 2), ("breaks", -1)])
    expect sum_of_deltas(run.log_after(3s) + run.stop()) == 5
    total = each(0, 3, 8)
    write_in_turn([("parity", total), ("breaks", 0)])
    log = short_run()
    counts_from = if total < 5 { 0 } else { 5 }
    expect log.starts_with(totals_line("resumed", "ttyS0", counts_from, generation: 2))
      and not log.contains("reload")
    expect sum_of_deltas(log) == total - counts_from
    expect short_run() == totals_line("resumed", "ttyS0", total, generation: 2)
  })
}

test "a total that's reset after a stop logged its reload resumes from 0" with scenarios {
  with_machine(() => {
    for name in ["a", "b"] { load(name, 1, 100) }
    var first = start("--state state --settle 1s")
    _ = first.log_after(3s)
    set("b/parity", 0)
    wait(100ms)
    first.process.signal(:term)
    wait(600ms)
    load("b", 2, 0)
    wait(800ms)
    set("a/parity", 104)
    wait(200ms)
    set("a/generation", 2)
    expect first.process.wait_for_exit(1s) == 143
    expect first.log_after(0s) == """
      info reload port=b from=1 to=2
      info reload port=a from=1 to=2
      info delta port=a counter=parity delta=4 total=104
      """
    load("a", 2, 0)
    var second = start("--state state --settle 1s")
    wait(300ms)
    set("a/parity", 3)
    expect second.log_after(5s) == """
      {totals_line("resumed", "a", 0, generation: 2)}
      {totals_line("resumed", "b", 0, generation: 2)}
      info delta port=a counter=parity delta=3 total=3
      """
  })
}

type Rise = Int where 1 <= it <= 4

test "wherever in a reload a run ends, the next one's deltas count from its `resumed` line" (
  before_reload: Rise,
  with_reload: Rise,
  next_total: Tenths,
  later: Few,
) with scenarios {
  // The first run loses its `reload`, the delta after that, its last line or none.
  with_line_lost(each(5, 6, 7, 0), "info", () => {
    options = "--settle 1s --threshold 99"
    load("ttyS0", 1, 0)
    set("ttyS0/parity", 2)
    var first = start("--state state {options}")
    _ = first.log_after(3s)

    // Both rises have to be logged before it's known whose they are.
    last_total = 2 + before_reload + with_reload
    write_in_turn([("parity", 2 + before_reload), ("generation", -1)])
    wait(2s)
    write_in_turn([("parity", last_total), ("generation", 2), ("breaks", -1)])
    wait(2s)
    first_log = if first.process.exit_code() is none { first.stop() } else { first.log_after(0s) }

    write_in_turn([("parity", next_total), ("breaks", 0)])
    var second = start("--state state {options}")
    wait(300ms)
    set("ttyS0/parity", next_total + later)
    log = second.log_after(5s)

    // If the total fell, both rises were the old load's, and are no part of the new total.
    is_reset = next_total < last_total
    old_errors = if is_reset { before_reload + with_reload - sum_of_deltas(first_log) } else { 0 }
    expect log.lines().first()
      == if first_log.contains("reload") {
        totals_line(
          "resumed",
          "ttyS0",
          next_total + later - (sum_of_deltas(log) - old_errors),
          generation: 2,
        )
      } else {
        totals_line("resumed", "ttyS0", 2 + before_reload)
      }
  })
}

test "a kill a second after a line repeats nothing, even while the ports are polled"
    with scenarios {
  with_machine(() => {
    load("ttyS0", 1, 0)
    var run = start_past_baselines("--state state")
    if each(false, true) {
      main_host().edit_disk(disk => { disk.max_watches = 2 })
      main_host().run_function(() => io.make_folders("driver/.new"))
      expect run.log_after(1s).starts_with("warn watch lost")
    }

    set("ttyS0/parity", 5)
    expect sum_of_deltas(run.log_after(1s) + run.kill()) == 5
    main_host().edit_disk(disk => { disk.max_watches = none })
    set("ttyS0/parity", 8)
    expect short_run()
      == "{totals_line("resumed", "ttyS0", 5)}\ninfo delta port=ttyS0 counter=parity delta=3 total=8"
  })
}

test "growth that a killed watcher held is logged, though its port has gone" with scenarios {
  with_machine(() => {
    load("ttyS0", 1, 0)
    var run = start_past_baselines("--state state --settle 1s")
    set("ttyS0/parity", 50)
    expect run.log_after(500ms) + run.kill() == ""
    unplug("ttyS0", :file_by_file)
    expect short_run("--settle 1s")
      .starts_with("{totals_line("resumed", "ttyS0", 0)}\n{no_ports}\n{fifty_errors}")
  })
}

type End = stop | kill | power_loss

// Errors come, and time passes. Then the watcher may end, and be started again after a gap.
data Spell { errors: Few, lasts: Tenths, end: End?, gap: Tenths }

type Spells = List<Spell> where it.size <= 6

test "however runs end, no error is lost, and only a crash's last second is repeated" (
  spells: Spells,
) with scenarios {
  with_machine(() => {
    first_total = 4_294_967_290
    load("ttyS0", 1, 0)
    set("ttyS0/parity", first_total)
    var run = start("--state state"), happened = 0, may_repeat = 0, log = ""
    var recent = List<Int>()  // this run's deltas, for each tenth of a second
    _ = run.log_after(2s)
    for spell in spells {
      happened += spell.errors
      set("ttyS0/parity", (first_total + happened) % (1 << 32))
      for _ in 0..spell.lasts {
        lines = run.log_after(100ms)
        recent.push(sum_of_deltas(lines))
        log.add("{lines}\n")
      }

      end = spell.end else continue
      if end is :power_loss { main_host().power_loss() }
      rest = if end is :stop { run.stop() } else { run.kill() }
      log.add("{rest}\n")
      if end is not :stop {
        may_repeat += recent.last_items(10).sum() + sum_of_deltas(rest)
      }

      recent.clear()
      wait(100ms * spell.gap)
      if end is :power_loss { main_host().start() }
      run = start("--state state")
      wait(10ms)
    }

    log.add(run.log_after(1s))
    expect happened <= sum_of_deltas(log) <= happened + may_repeat and not log.contains("baseline")

    // A delta that's repeated still counts once toward the rate.
    warnings = log.count("over threshold")
    expect (warnings > 0) == (happened > 10) and (warnings <= 1 or may_repeat > 0)
  })
}
