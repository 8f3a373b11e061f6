// These tests run the real main on a simulated machine.
import codec
import file_details
import io
import server/scenarios { main_host, run_command, start_command, wait }
import ./scenes/lab {
  Few, Run, Tenths, a_is_forgotten, a_is_gone, disk_changes, fifty_errors, load, no_ports, plug_in,
  save_state_after, set, short_run, start, start_past_baselines, state_bytes, sum_of_deltas,
  totals_line, unplug, with_log_level, with_machine, write_in_turn,
}
import ./scenes/losing_log { with_line_lost }

pub fn run_main() -> u8 { main() }

test "a folder that isn't there is an error" with scenarios {
  with_machine(() => {
    outcome = run_command("driver")
    expect outcome.exit_code == 1 and outcome.stderr.contains("no such file or folder")
  })
}

test "a bad option is refused" with scenarios {
  with_machine(() => {
    for option in [
      "--threshold -1",
      "--window 0s",
      "--settle soon",
      "--port ttyS0",
      "--port =1",
      "--port ttyS0=-1",
      "--port ttyS0=1 --port ttyS0=2",
    ] {
      expect run_command("driver {option}").exit_code == 2
    }
  })
}

fn expect_refusal(state: Str, reason: Str) {
  var run = start("--state {state}")
  expect run.log_after(1s) == "error can't use state reason={reason}"
  expect run.process.exit_code() == 4
}

test "a state file that's empty, cut short or something else is refused, and left as it was"
    with scenarios {
  with_machine(() => {
    load("ttyS0", 1, 0)
    _ = short_run()
    good = state_bytes()
    (bad, reason) = each<([u8], Str)>(
      ("", "it's empty"),
      ("hello", "it isn't a watcher's state"),
      (good[..good.size / 2], "it's cut short or damaged"),
    )

    main_host().write_file("state", bad)
    expect_refusal("state", reason)
    expect state_bytes() == bad
  })
}

test "a state file that can't be read or created is refused" with scenarios {
  with_machine(() => {
    load("ttyS0", 1, 0)
    expect_refusal("missing/state", "missing/state: no such file or folder")
    expect_refusal("driver", "it isn't a regular file")
    _ = short_run()
    main_host().edit_disk(disk => { disk.denied = ["state"] })
    expect_refusal("state", "state: access is denied")
  })
}

test "a state file whose name ends with a slash is refused, and nothing is created" with scenarios {
  with_machine(() => {
    load("ttyS0", 1, 0)
    changes = disk_changes()
    expect_refusal("sd/", "its name ends with a slash")
    expect disk_changes() == changes
  })
}

fn set_mode(path: Path, mode: Int) {
  main_host().run_function(() => file_details.chmod(path, mode))
}

test "a state file in a folder that can't be written is refused, and left as it was"
    with scenarios {
  with_machine(() => {
    load("ttyS0", 1, 0)
    main_host().run_function(() => io.make_folders("kept"))
    var first = start("--state kept/s")
    expect first.log_after(1s).contains("baseline") and first.stop() == ""
    set_mode("kept", 0o555)
    changes = disk_changes()
    expect_refusal("kept/s", "kept/s: access is denied")
    expect disk_changes() == changes
  })
}

test "whatever --state names, either its saves work, or it's refused with nothing changed"
    with scenarios {
  with_machine(() => {
    load("ttyS0", 1, 0)
    main_host().run_function(() => {
      for folder in ["kept", "links"] { io.make_folders("./{folder}") }
      file_details.make_symlink("../kept/s", "links/s")
    })

    if each(true, false) {
      var first = start("--state kept/s")
      expect first.log_after(1s).contains("baseline") and first.stop() == ""
      set_mode("kept/s", each(0o644, 0o444))
    }

    set_mode(each<Path>("kept", "links"), each(0o755, 0o555))
    command =
      "driver --state {each("kept/s", "links/s", "kept/../kept/s")}{each("", "/", "//", "/.")}"
    changes = disk_changes()
    var run = Run { process: start_command(command) }
    log = run.log_after(1s)
    if run.process.exit_code() is some(code) {
      expect code == 4 and log.starts_with("error can't use state") and log.lines().size == 1
      expect disk_changes() == changes
      return
    }

    set("ttyS0/parity", 5)
    expect sum_of_deltas(run.log_after(1s) + run.stop()) == 5
    var next = Run { process: start_command(command) }
    expect next.log_after(1s) == totals_line("resumed", "ttyS0", 5)
  })
}

test "a state file that only lacks the room for a save is accepted" with scenarios {
  with_machine(() => {
    save_state_after(4)
    main_host().edit_disk(disk => { disk.free_bytes = 0 })
    expect short_run()
      == "{totals_line("resumed", "ttyS0", 4)}\nwarn state not saved reason=state: the disk is full"
  })
}

test "a second watcher on a state file is refused, and the first carries on" with scenarios {
  with_machine(() => {
    load("ttyS0", 1, 0)
    var run = start("--state state")
    _ = run.log_after(1s)
    for total in 1..=3 {
      expect_refusal("state", "another watcher is using it")
      set("ttyS0/parity", total)
      expect run.log_after(1s) == "info delta port=ttyS0 counter=parity delta=1 total={total}"
    }
  })
}

test "of watchers that start together on a new state file, one runs" with scenarios {
  with_machine(() => {
    load("ttyS0", 1, 0)
    runs = List.filled_by(3, _ => start("--state state"))
    wait(1s)
    expect runs.filter_map(run => run.process.exit_code()) == [4, 4]
  })
}

test "errors that came between two runs are logged once, and warn once" with scenarios {
  with_machine(() => {
    save_state_after(4)
    set("ttyS0/parity", 504)
    expect short_run() == """
      {totals_line("resumed", "ttyS0", 4)}
      info delta port=ttyS0 counter=parity delta=500 total=504
      warn over threshold port=ttyS0 window=60s threshold=10 errors=504
      """
    var third = start("--state state")
    expect third.log_after(1s) == totals_line("resumed", "ttyS0", 504)
    changes = disk_changes()
    expect third.log_after(30s) == "" and third.stop() == "" and disk_changes() == changes
  })
}

test "wraps, reloads and ports that come or go between runs follow the usual rules" with scenarios {
  with_machine(() => {
    for name in ["a", "b", "c"] { load(name, 1, 0) }
    set("a/parity", 4_294_967_290)
    set("b/framing", 7)
    set("b/parity", 7)
    _ = short_run()
    set("a/parity", 2)
    set("b/generation", 2)
    set("b/framing", 3)
    main_host().run_function(() => io.remove_tree("driver/c"))
    load("d", 1, 0)
    set("d/breaks", 90)
    expect short_run() == """
      info resumed port=a generation=1 breaks=0 framing=0 parity=4294967290 overruns=0
      info resumed port=b generation=1 breaks=0 framing=7 parity=7 overruns=0
      info resumed port=c generation=1 breaks=0 framing=0 parity=0 overruns=0
      info wrap port=a counter=parity from=4294967290 to=2
      info delta port=a counter=parity delta=8 total=2
      info reload port=b from=1 to=2
      info delta port=b counter=framing delta=3 total=3
      info delta port=b counter=parity delta=7 total=7
      info baseline port=d generation=1 breaks=90 framing=0 parity=0 overruns=0
      warn unreadable port=c reason=its folder is gone
      """
    all_resumed = """
      info resumed port=a generation=1 breaks=0 framing=0 parity=2 overruns=0
      info resumed port=b generation=2 breaks=0 framing=3 parity=7 overruns=0
      info resumed port=c generation=1 breaks=0 framing=0 parity=0 overruns=0
      info resumed port=d generation=1 breaks=90 framing=0 parity=0 overruns=0
      """
    if each(false, true) { expect short_run() == all_resumed }
    load("c", 1, 0)
    set("c/overruns", 5)
    expect short_run() == """
      {all_resumed}
      info readable again port=c
      info delta port=c counter=overruns delta=5 total=5
      """
  })
}

test "an earlier run's errors count toward the rate, and its warning is cleared" with scenarios {
  with_machine(() => {
    save_state_after(6, "--window 8s")
    var second = start("--state state --window 8s")
    set("ttyS0/parity", 12)
    expect second.log_after(1s) == """
      {totals_line("resumed", "ttyS0", 6)}
      info delta port=ttyS0 counter=parity delta=6 total=12
      warn over threshold port=ttyS0 window=8s threshold=10 errors=12
      """
    _ = second.stop()
    wait(9s)
    expect short_run("--window 8s")
      == "{totals_line("resumed", "ttyS0", 12)}\ninfo back within threshold port=ttyS0 window=8s threshold=10"
    expect short_run("--window 8s") == totals_line("resumed", "ttyS0", 12)
  })
}

test "they don't count once they're a window old, or under another limit" with scenarios {
  with_machine(() => {
    save_state_after(6, "--window 8s")
    options = each("--window 8s", "--window 8s --threshold 11", "--window 8s --port ttyS0=9", "")
    if options == "--window 8s" { wait(9s) }
    set("ttyS0/parity", 12)
    expect short_run(options)
      == "{totals_line("resumed", "ttyS0", 6)}\ninfo delta port=ttyS0 counter=parity delta=6 total=12"
  })
}

test "under another limit a port that stood warned is cleared, and can warn again" with scenarios {
  with_machine(() => {
    save_state_after(50)
    set("ttyS0/parity", 80)
    expect short_run("--threshold 20 --settle {each("0s", "100ms")}") == """
      {totals_line("resumed", "ttyS0", 50)}
      info back within threshold port=ttyS0 window=60s threshold=20
      info delta port=ttyS0 counter=parity delta=30 total=80
      warn over threshold port=ttyS0 window=60s threshold=20 errors=30
      """
  })
}

test "errors that the calendar dates in the future count from the start" with scenarios {
  with_machine(() => {
    save_state_after(50)
    main_host().move_clock(-24h)
    expect short_run() == totals_line("resumed", "ttyS0", 50)
    var run = start("--state state")
    expect run.log_after(57s) == totals_line("resumed", "ttyS0", 50)
    expect run.log_after(2s) == "info back within threshold port=ttyS0 window=60s threshold=10"
  })
}

test "a step of the calendar during a run doesn't age its errors" with scenarios {
  with_machine(() => {
    load("ttyS0", 1, 0)
    var run = start_past_baselines("--state state")
    set("ttyS0/parity", 50)
    wait(1s)
    main_host().move_clock(each(24h, -24h))
    wait(30s)
    _ = run.stop()
    var next = start("--state state")
    expect next.log_after(28s) == totals_line("resumed", "ttyS0", 50)
    expect next.log_after(2s) == "info back within threshold port=ttyS0 window=60s threshold=10"
  })
}

test "a run that starts halfway through a reload doesn't see a wrap" with scenarios {
  with_machine(() => {
    load("ttyS0", 1, 500)
    _ = short_run("--settle 1s")
    set("ttyS0/parity", 0)
    var run = start("--state state --settle 1s")
    wait(300ms)
    load("ttyS0", 2, 0)
    expect run.log_after(5s) == """
      info resumed port=ttyS0 generation=1 breaks=500 framing=500 parity=500 overruns=500
      info reload port=ttyS0 from=1 to=2
      """
  })
}

test "a total that a stop logged halfway through a reload isn't counted again" with scenarios {
  with_machine(() => {
    load("ttyS0", 1, 0)
    var run = start_past_baselines("--state state --settle 1s")
    set("ttyS0/parity", 24)
    wait(200ms)
    expect run.stop() == """
      info delta port=ttyS0 counter=parity delta=24 total=24
      warn over threshold port=ttyS0 window=60s threshold=10 errors=24
      """
    wait(200ms)
    set("ttyS0/generation", 2)
    wait(each(0s, 3s))
    main_host().move_clock(each(0s, -24h))
    expect short_run(each("--settle 1s", ""))
      == "{totals_line("resumed", "ttyS0", 24)}\ninfo reload port=ttyS0 from=1 to=2"
    expect short_run() == totals_line("resumed", "ttyS0", 24, generation: 2)
  })
}

test "a run that's stopped as it starts forgets nothing" with scenarios {
  with_machine(() => {
    save_state_after(4)
    set("ttyS0/parity", 5)
    var run = start("--state state")
    wait(each(0ms, 1ms, 2ms, 50ms))
    log = run.stop() + "\n" + short_run()
    expect sum_of_deltas(log) == 1 and not log.contains("baseline")
  })
}

test "a run that can't watch, or has a bad option, leaves the state file as it was" with scenarios {
  with_machine(() => {
    save_state_after(50)
    saved = state_bytes()
    outcome = run_command("missing --state state --threshold 5")
    expect outcome.exit_code == 1 and not outcome.stderr.contains("resumed")
    expect run_command("driver --state state --window 0s").exit_code == 2
    expect state_bytes() == saved
  })
}

test "without --state, nothing is written or remembered" with scenarios {
  with_machine(() => {
    for name in ["ttyS0", "ttyS1"] { load(name, 1, 100) }
    var run = start_past_baselines()
    changes = disk_changes()
    _ = run.stop()
    expect disk_changes() == changes
    var next = start()
    expect next.log_after(1s).count("baseline") == 2
  })
}

test "a kill a second after a line repeats nothing, even while the ports are polled"
    with scenarios {
  with_machine(() => {
    load("ttyS0", 1, 0)
    var run = start_past_baselines("--state state")
    if each(false, true) {
      main_host().edit_disk(disk => { disk.max_watches = 2 })
      main_host().run_function(() => io.make_folders("driver/.new"))
      expect run.log_after(1s).starts_with("warn watch lost")
    }

    set("ttyS0/parity", 5)
    expect sum_of_deltas(run.log_after(1s) + run.kill()) == 5
    main_host().edit_disk(disk => { disk.max_watches = none })
    set("ttyS0/parity", 8)
    expect short_run()
      == "{totals_line("resumed", "ttyS0", 5)}\ninfo delta port=ttyS0 counter=parity delta=3 total=8"
  })
}

test "growth that a killed watcher held is logged, though its port has gone" with scenarios {
  with_machine(() => {
    load("ttyS0", 1, 0)
    var run = start_past_baselines("--state state --settle 1s")
    set("ttyS0/parity", 50)
    expect run.log_after(500ms) + run.kill() == ""
    unplug("ttyS0", :file_by_file)
    expect short_run("--settle 1s")
      .starts_with("{totals_line("resumed", "ttyS0", 0)}\n{no_ports}\n{fifty_errors}")
  })
}

test "saves that fail are warned of once, and tried until one works" with scenarios {
  with_machine(() => {
    load("ttyS0", 1, 0)
    var run = start_past_baselines("--state state")
    main_host().edit_disk(disk => { disk.free_bytes = 0 })
    set("ttyS0/parity", 9)
    expect run.log_after(1s) == """
      warn state not saved reason=state: the disk is full
      info delta port=ttyS0 counter=parity delta=9 total=9
      """
    set("ttyS0/parity", 10)
    expect run.log_after(10s) == "info delta port=ttyS0 counter=parity delta=1 total=10"
    expect_refusal("state", "another watcher is using it")
    is_mended = each(true, false)
    if not is_mended { _ = run.stop() }
    main_host().edit_disk(disk => { disk.free_bytes = 1_000_000 })
    if is_mended {
      expect run.log_after(1100ms) + run.kill() == "info state saved again"
      expect short_run() == totals_line("resumed", "ttyS0", 10)
    } else {
      expect short_run()
        == "{totals_line("resumed", "ttyS0", 0)}\ninfo delta port=ttyS0 counter=parity delta=10 total=10"
    }
  })
}

test "a busy port is saved at most five times a second, and at least once" with scenarios {
  with_machine(() => {
    load("ttyS0", 1, 0)
    _ = start_past_baselines("--state state")
    var saved = state_bytes(), saves = List<Bool>()
    for total in 1..=300 {
      set("ttyS0/parity", total)
      wait(10ms)
      saves.push(replace(edit saved, state_bytes()) != saved)
      if saves.size >= 100 {
        expect 1 <= saves.last_items(100).count(is_new => is_new) <= 5
      }
    }
  })
}

test "readings that find nothing new cause no save" with scenarios {
  with_machine(() => {
    load("ttyS0", 1, 0)
    _ = start_past_baselines("--state state --window 5s")
    set("ttyS0/parity", 3)
    wait(20ms)
    is_gone = each(false, true)
    if is_gone { unplug("ttyS0", :file_by_file) }
    wait(2s)
    saved = state_bytes()
    for _ in 0..10 {
      if not is_gone { set("ttyS0/parity", 3) }
      wait(1s)
    }

    expect state_bytes() == saved
  })
}

test "a state file that's removed is there again after a stop" with scenarios {
  with_machine(() => {
    load("ttyS0", 1, 0)
    var run = start_past_baselines("--state state")
    main_host().run_function(() => io.remove("state"))
    expect run.stop() == "" and short_run() == totals_line("resumed", "ttyS0", 0)
  })
}

type End = stop | kill | power_loss

// Errors come, and time passes. Then the watcher may end, and be started again after a gap.
data Spell { errors: Few, lasts: Tenths, end: End?, gap: Tenths }

type Spells = List<Spell> where it.size <= 6

test "however runs end, no error is lost, and only a crash's last second is repeated" (
  spells: Spells,
) with scenarios {
  with_machine(() => {
    first_total = 4_294_967_290
    load("ttyS0", 1, 0)
    set("ttyS0/parity", first_total)
    var run = start("--state state"), happened = 0, may_repeat = 0, log = ""
    var recent = List<Int>()  // this run's deltas, for each tenth of a second
    _ = run.log_after(2s)
    for spell in spells {
      happened += spell.errors
      set("ttyS0/parity", (first_total + happened) % (1 << 32))
      for _ in 0..spell.lasts {
        lines = run.log_after(100ms)
        recent.push(sum_of_deltas(lines))
        log.add("{lines}\n")
      }

      end = spell.end else continue
      if end is :power_loss { main_host().power_loss() }
      rest = if end is :stop { run.stop() } else { run.kill() }
      log.add("{rest}\n")
      if end is not :stop {
        may_repeat += recent.last_items(10).sum() + sum_of_deltas(rest)
      }

      recent.clear()
      wait(100ms * spell.gap)
      if end is :power_loss { main_host().start() }
      run = start("--state state")
      wait(10ms)
    }

    log.add(run.log_after(1s))
    expect happened <= sum_of_deltas(log) <= happened + may_repeat and not log.contains("baseline")

    // A delta that's repeated still counts once toward the rate.
    warnings = log.count("over threshold")
    expect (warnings > 0) == (happened > 10) and (warnings <= 1 or may_repeat > 0)
  })
}

test "a reload that was logged without its totals resumes from what was counted" with scenarios {
  with_machine(() => {
    load("ttyS0", 1, 0)
    var run = start_past_baselines("--state state --settle 1s")
    write_in_turn([("parity", 5), ("generation", 2), ("breaks", -1)])
    expect sum_of_deltas(run.log_after(3s) + run.stop()) == 5
    total = each(0, 3, 8)
    write_in_turn([("parity", total), ("breaks", 0)])
    log = short_run()
    counts_from = if total < 5 { 0 } else { 5 }
    expect log.starts_with(totals_line("resumed", "ttyS0", counts_from, generation: 2))
      and not log.contains("reload")
    expect sum_of_deltas(log) == total - counts_from
    expect short_run() == totals_line("resumed", "ttyS0", total, generation: 2)
  })
}

test "a total that's reset after a stop logged its reload resumes from 0" with scenarios {
  with_machine(() => {
    for name in ["a", "b"] { load(name, 1, 100) }
    var first = start("--state state --settle 1s")
    _ = first.log_after(3s)
    set("b/parity", 0)
    wait(100ms)
    first.process.signal(:term)
    wait(600ms)
    load("b", 2, 0)
    wait(800ms)
    set("a/parity", 104)
    wait(200ms)
    set("a/generation", 2)
    expect first.process.wait_for_exit(1s) == 143
    expect first.log_after(0s) == """
      info reload port=b from=1 to=2
      info reload port=a from=1 to=2
      info delta port=a counter=parity delta=4 total=104
      """
    load("a", 2, 0)
    var second = start("--state state --settle 1s")
    wait(300ms)
    set("a/parity", 3)
    expect second.log_after(5s) == """
      {totals_line("resumed", "a", 0, generation: 2)}
      {totals_line("resumed", "b", 0, generation: 2)}
      info delta port=a counter=parity delta=3 total=3
      """
  })
}

type Rise = Int where 1 <= it <= 4

test "wherever in a reload a run ends, the next one's deltas count from its `resumed` line" (
  before_reload: Rise,
  with_reload: Rise,
  next_total: Tenths,
  later: Few,
) with scenarios {
  // The first run loses its `reload`, the delta after that, its last line or none.
  with_line_lost(each(5, 6, 7, 0), "info", () => {
    options = "--settle 1s --threshold 99"
    load("ttyS0", 1, 0)
    set("ttyS0/parity", 2)
    var first = start("--state state {options}")
    _ = first.log_after(3s)

    // Both rises have to be logged before it's known whose they are.
    last_total = 2 + before_reload + with_reload
    write_in_turn([("parity", 2 + before_reload), ("generation", -1)])
    wait(2s)
    write_in_turn([("parity", last_total), ("generation", 2), ("breaks", -1)])
    wait(2s)
    first_log = if first.process.exit_code() is none { first.stop() } else { first.log_after(0s) }

    write_in_turn([("parity", next_total), ("breaks", 0)])
    var second = start("--state state {options}")
    wait(300ms)
    set("ttyS0/parity", next_total + later)
    log = second.log_after(5s)

    // If the total fell, both rises were the old load's, and are no part of the new total.
    is_reset = next_total < last_total
    old_errors = if is_reset { before_reload + with_reload - sum_of_deltas(first_log) } else { 0 }
    expect log.lines().first()
      == if first_log.contains("reload") {
        totals_line(
          "resumed",
          "ttyS0",
          next_total + later - (sum_of_deltas(log) - old_errors),
          generation: 2,
        )
      } else {
        totals_line("resumed", "ttyS0", 2 + before_reload)
      }
  })
}

test "a port is forgotten once, when its folder has been gone for long enough" with scenarios {
  with_machine(() => {
    for name in ["a", "b"] { plug_in(name, 40) }
    var run = start_past_baselines("--state state --forget 2s")
    unplug("a")
    expect run.log_after(990ms) == "" and run.log_after(1s) == a_is_gone
    expect run.log_after(20ms) == a_is_forgotten and run.log_after(10s) == ""
    set("b/parity", 43)
    expect run.log_after(2s) == "info delta port=b counter=parity delta=3 total=43"
  })
}

test "a forgotten port's name gets a new baseline, and keeps its own threshold" with scenarios {
  with_machine(() => {
    for name in ["a", "b"] { plug_in(name, 40) }
    var run = start("--forget 2s --port a=2{each("", " --state state")}")
    _ = run.log_after(1s)
    unplug("a")
    expect run.log_after(4s) == "{a_is_gone}\n{a_is_forgotten}"
    plug_in("a", 0)
    expect run.log_after(1s) == totals_line("baseline", "a", 0)
    set("a/parity", 3)
    expect run.log_after(1s) == """
      info delta port=a counter=parity delta=3 total=3
      warn over threshold port=a window=60s threshold=2 errors=3
      """
  })
}

test "the time starts again when the folder is back for a while" with scenarios {
  with_machine(() => {
    for name in ["a", "b"] { plug_in(name, 40) }
    var run = start_past_baselines("--state state --forget 4s")
    unplug("a")
    expect run.log_after(3s) == a_is_gone
    plug_in("a", 40)
    expect run.log_after(1s) == "info readable again port=a"
    unplug("a")
    expect run.log_after(3s) == a_is_gone
    plug_in("a", 45)
    expect run.log_after(10s) == """
      info readable again port=a
      info delta port=a counter=parity delta=5 total=45
      """
  })
}

test "a port whose file is garbled or missing isn't gone" with scenarios {
  with_machine(() => {
    for name in ["a", "b"] { plug_in(name, 40) }
    var run = start_past_baselines("--state state --forget 2s")
    if each(true, false) {
      main_host().write_file("driver/a/parity", "x\n")
    } else {
      main_host().run_function(() => io.remove("driver/a/parity"))
    }

    log = run.log_after(5s)
    expect log.starts_with("warn unreadable port=a") and log.lines().size == 1
    set("a/parity", 41)
    expect run.log_after(5s) == """
      info readable again port=a
      info delta port=a counter=parity delta=1 total=41
      """
  })
}

test "while the driver's whole folder is missing, its ports are gone too" with scenarios {
  with_machine(() => {
    for name in ["a", "b"] { plug_in(name, 40) }
    var run = start_past_baselines("--state state --forget 2s")
    main_host().run_function(() => io.rename("driver", "unloaded", durable: false))
    expect run.log_after(1990ms) == """
      warn watch lost reason=driver: no such file or folder
      warn unreadable port=a reason=its folder is gone
      warn unreadable port=b reason=its folder is gone
      """
    expect run.log_after(2010ms) == "{a_is_forgotten}\ninfo forgotten port=b"
    plug_in("a", 7, generation: 2)
    expect run.log_after(5s) == "info watching again\n{totals_line("baseline", "a", 7, 2)}"
  })
}

test "a time to forget that's 0s or has no unit is refused, and the state file is left alone"
    with scenarios {
  with_machine(() => {
    save_state_after(4)
    saved = state_bytes()
    expect run_command("driver --state state --forget {each("0s", "5", "-1s")}").exit_code == 2
    expect state_bytes() == saved
  })
}

test "what a port still holds is logged before it's forgotten, apart from a fall" with scenarios {
  with_machine(() => {
    for name in ["a", "b"] { plug_in(name, 40) }
    var run = start_past_baselines("--state state --forget 500ms --settle 5s")
    is_reloaded = each(false, true)
    set("a/parity", 0)
    set("a/breaks", 15)
    if is_reloaded { set("a/generation", 2) }
    wait(100ms)
    unplug("a")
    expect run.log_after(490ms) == ""
    expect run.log_after(20ms)
      == (if is_reloaded { "info reload port=a from=1 to=2\n" } else { "" }) + """
        info delta port=a counter=breaks delta=15 total=15
        warn over threshold port=a window=60s threshold=10 errors=15
        {a_is_forgotten}
        """
    expect run.log_after(2m) + run.stop() == ""
  })
}

const both_resumed = "{totals_line("resumed", "a", 40)}\n{totals_line("resumed", "b", 40)}"

test "a forgotten port leaves the state file" with scenarios {
  with_machine(() => {
    for name in ["a", "b"] { plug_in(name, 40) }
    var run = start_past_baselines("--state state --forget 2s")
    unplug("a")
    expect run.log_after(2010ms) == "{a_is_gone}\n{a_is_forgotten}"

    // Forgetting has to cause a save by itself, so b may stay as it is.
    parity = each(40, 43)
    set("b/parity", parity)
    is_killed = each(false, true)
    if is_killed { wait(1s) }
    expect sum_of_deltas(if is_killed { run.kill() } else { run.stop() }) == parity - 40
    expect short_run("--forget 2s") == totals_line("resumed", "b", parity)
    plug_in("a", 0)
    expect short_run("--forget 2s")
      == "{totals_line("resumed", "b", parity)}\n{totals_line("baseline", "a", 0)}"
  })
}

test "time before the run doesn't count, and without --forget a port stays" with scenarios {
  with_machine(() => {
    for name in ["a", "b"] { plug_in(name, 40) }
    var first = start_past_baselines("--state state --forget 2s")
    _ = first.stop()
    unplug("a")
    wait(5s)
    is_forgetting = each(true, false)
    var run = start(if is_forgetting { "--state state --forget 2s" } else { "--state state" })
    expect run.log_after(1990ms) == "{both_resumed}\n{a_is_gone}"
    expect run.log_after(100ms) == if is_forgetting { a_is_forgotten } else { "" }
    expect run.log_after(1m) + run.stop() == ""
    expect short_run() == if is_forgetting { totals_line("resumed", "b", 40) } else { both_resumed }
  })
}

test "nor does the time for which an earlier run found the folder gone" with scenarios {
  with_machine(() => {
    for name in ["a", "b"] { plug_in(name, 40) }
    var first = start_past_baselines("--state state --forget 2s")
    unplug("a")
    expect first.log_after(1900ms) + first.stop() == a_is_gone
    var run = start("--state state --forget 2s")
    expect run.log_after(1990ms) == both_resumed and run.log_after(100ms) == a_is_forgotten
  })
}

test "a port that comes due while a stop waits is forgotten, and that's saved" with scenarios {
  with_machine(() => {
    for name in ["a", "b"] { plug_in(name, 40) }
    var run = start_past_baselines("--state state --forget 2s --settle 5s")
    set("a/parity", 0)
    wait(100ms)
    unplug("a")
    expect run.log_after(1500ms) == a_is_gone and run.stop() == a_is_forgotten
    expect short_run() == totals_line("resumed", "b", 40)
  })
}

test "a port is forgotten though LOG_LEVEL leaves the line out" with scenarios {
  with_log_level("warn", () => {
    plug_in("a", 40)
    var run = start("--state state --forget 2s")
    wait(1s)
    unplug("a")
    expect run.log_after(4s) + run.kill() == a_is_gone
    plug_in("a", 0)
    expect short_run() == ""
  })
}

test "the time starts again however briefly the folder is back, and even if it's empty"
    with scenarios {
  with_machine(() => {
    for name in ["a", "b"] { plug_in(name, 40) }
    var run = start_past_baselines("--state state --forget 2s")
    unplug("a")
    expect run.log_after(1500ms) == a_is_gone
    stay = each(0ms, 100ms, 5s)
    main_host().run_function(() => {
      io.make_folders("driver/a", durable: false)
      if stay == 0ms { io.remove("driver/a", durable: false) }
    })

    wait(stay)
    if stay > 0ms { unplug("a") }
    expect run.log_after(1990ms) == "" and run.log_after(20ms) == a_is_forgotten
  })
}

test "a folder that came back unannounced isn't forgotten" with scenarios {
  with_machine(() => {
    for name in ["a", "b"] { plug_in(name, 40) }
    var run = start_past_baselines("--state state --forget 2500ms")
    unplug("a")
    expect run.log_after(2490ms) == a_is_gone
    main_host().edit_disk(disk => disk.write_file("driver/a/notes", ""))
    expect run.log_after(10s) == ""
  })
}

test "a port isn't gone while the watcher can't look for its folder" with scenarios {
  with_machine(() => {
    for name in ["a", "b"] { plug_in(name, 40) }
    var run = start_past_baselines("--state state --forget 2s")
    unplug("a")
    expect run.log_after(1500ms) == a_is_gone
    main_host().edit_disk(disk => { disk.denied = ["driver"] })
    expect not run.log_after(10s).contains("forgotten")
    main_host().edit_disk(disk => disk.denied.clear())
    expect not run.log_after(1990ms).contains("forgotten")
      and run.log_after(1100ms) == a_is_forgotten
  })
}

test "a plain file with a port's name doesn't keep it, and one that's no port isn't forgotten"
    with scenarios {
  with_machine(() => {
    set("version", 1)
    for name in ["a", "b"] { plug_in(name, 40) }
    var run = start_past_baselines("--state state --forget 2s")
    main_host().run_function(() => io.remove("driver/version", durable: false))
    unplug("a")
    for contents in 0..4 {
      set("a", contents)
      wait(510ms)
    }

    expect run.log_after(0s) == "{a_is_gone}\n{a_is_forgotten}" and run.log_after(10s) == ""
  })
}

test "a port that never had a baseline is forgotten too" with scenarios {
  with_machine(() => {
    plug_in("a", -1)
    var run = start("--state state --forget 2s")
    _ = run.log_after(5s)
    unplug("a")
    expect run.log_after(5s) == a_is_forgotten
    plug_in("a", 0)
    expect run.log_after(5s) == totals_line("baseline", "a", 0)
  })
}

test "a time to forget that's longer than any run never comes" with scenarios {
  with_machine(() => {
    for name in ["a", "b"] { plug_in(name, 40) }
    var run = start_past_baselines("--state state --forget 319999999h")
    unplug("a")
    expect run.log_after(1m) + run.stop() == a_is_gone
  })
}

// A port gets errors, and its folder is then away. The watcher may be restarted meanwhile.
data Outing { errors: Few, away: Tenths, away_in_next_run: Tenths? }

type Outings = List<Outing> where it.size <= 4

test "however a port comes and goes, its deltas are the errors that happened" (outings: Outings)
    with scenarios {
  with_machine(() => {
    options = "--forget 550ms --settle 1s"
    for name in ["a", "b"] { plug_in(name, 40) }
    var run = start_past_baselines("--state state {options}"), parity = 40
    for outing in outings {
      parity += outing.errors
      set("a/parity", parity)
      wait(20ms)
      unplug("a")
      var log = run.log_after(100ms * outing.away), longest_away = outing.away
      if outing.away_in_next_run is some(away) {
        log.add("\n{run.stop()}\n")
        run = start("--state state {options}")
        log.add(run.log_after(100ms * away + 10ms))
        longest_away = max(longest_away, away)
      }

      // After that long it's another adapter, which starts from 0.
      times_forgotten = if longest_away >= 6 { 1 } else { 0 }
      if times_forgotten == 1 { parity = 0 }
      plug_in("a", parity)
      later = run.log_after(2s)
      expect log.count("forgotten") == times_forgotten and not later.contains("forgotten")
      expect later.count("baseline") == times_forgotten
      expect sum_of_deltas("{log}\n{later}") == outing.errors
    }
  })
}

test "--help names every option, and a command with no arguments is refused" with scenarios {
  with_machine(() => {
    help = run_command("--help")
    expect help.exit_code == 0
    for option in ["--threshold", "--port", "--window", "--settle", "--state", "--forget"] {
      expect help.stdout.contains("{option} ")
    }

    expect run_command("").exit_code == 2
  })
}

test "a plain file can't be watched" with scenarios {
  with_machine(() => {
    main_host().write_file("driver", "0\n")
    var run = start()
    log = run.log_after(1s)
    expect log.starts_with("error can't watch") and log.lines().size == 1
    expect run.process.exit_code() == 1
  })
}

test "a port that's renamed is a new port, without its old name's threshold" with scenarios {
  with_machine(() => {
    for name in ["a", "b"] { load(name, 1, 0) }
    var run = start("--forget 2s --port a=2")
    _ = run.log_after(1s)
    set("a/parity", 2)
    expect run.log_after(1s) == "info delta port=a counter=parity delta=2 total=2"
    main_host().run_function(() => io.rename("driver/a", "driver/c", durable: false))
    expect run.log_after(5s) == "{totals_line("baseline", "c", 2)}\n{a_is_gone}\n{a_is_forgotten}"
    set("c/parity", 9)
    expect run.log_after(5s) == "info delta port=c counter=parity delta=7 total=9"
  })
}

// An earlier build wrote this state file. One reading of port a had found 6 breaks and 7 parity
// errors, and the log had died after the first delta. Don't write it afresh with a later build.
const earlier_state_hex = """
  73657269616c2d77617463682073746174650a22becbed834678b081c7db62416187e4572d5fcd7b789179a6baca31f5
  60068736030413802ae64ce5616d98abed853604bd066630e386adfc01000607003f297c4a8800000008853604bd0666
  30e386adfc0100060700013f297c4a88000000081aa0470f60853604bd066630e386adfc01000600000061c105418491
  408f423c642d9607c0e386e007829524eeeb6082af16c1ba1b008793030a1a1364351e5c73f947806406
  """

test "a state file that an earlier build left with a delta owed is carried on from" with scenarios {
  with_machine(() => {
    load("a", 1, 0)
    set("a/breaks", 6)
    set("a/parity", 7)
    saved = codec.from_hex(earlier_state_hex.replace("\n", "")) else panic("it isn't hex")
    main_host().write_file("state", saved)
    expect short_run("--settle 1s") == """
      info resumed port=a generation=1 breaks=6 framing=0 parity=0 overruns=0
      info delta port=a counter=parity delta=7 total=7
      warn over threshold port=a window=60s threshold=10 errors=13
      """
  })
}
