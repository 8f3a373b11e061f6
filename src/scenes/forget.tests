// Forgetting ports, with --forget.
import io
import server/scenarios { main_host, wait }
import ./lab {
  Few, Tenths, a_is_forgotten, a_is_gone, load, plug_in, set, short_run, start,
  start_past_baselines, sum_of_deltas, totals_line, unplug, with_log_level, with_machine,
}

test "a port is forgotten once, when its folder has been gone for long enough" with scenarios {
  with_machine(() => {
    for name in ["a", "b"] { plug_in(name, 40) }
    var run = start_past_baselines("--state state --forget 2s")
    unplug("a")
    expect run.log_after(990ms) == "" and run.log_after(1s) == a_is_gone
    expect run.log_after(20ms) == a_is_forgotten and run.log_after(10s) == ""
    set("b/parity", 43)
    expect run.log_after(2s) == "info delta port=b counter=parity delta=3 total=43"
  })
}

test "a forgotten port's name gets a new baseline, and keeps its own threshold" with scenarios {
  with_machine(() => {
    for name in ["a", "b"] { plug_in(name, 40) }
    var run = start("--forget 2s --port a=2{each("", " --state state")}")
    _ = run.log_after(1s)
    unplug("a")
    expect run.log_after(4s) == "{a_is_gone}\n{a_is_forgotten}"
    plug_in("a", 0)
    expect run.log_after(1s) == totals_line("baseline", "a", 0)
    set("a/parity", 3)
    expect run.log_after(1s) == """
      info delta port=a counter=parity delta=3 total=3
      warn over threshold port=a window=60s threshold=2 errors=3
      """
  })
}

test "a port that's renamed is a new port, without its old name's threshold" with scenarios {
  with_machine(() => {
    for name in ["a", "b"] { load(name, 1, 0) }
    var run = start("--forget 2s --port a=2")
    _ = run.log_after(1s)
    set("a/parity", 2)
    expect run.log_after(1s) == "info delta port=a counter=parity delta=2 total=2"
    main_host().run_function(() => io.rename("driver/a", "driver/c", durable: false))
    expect run.log_after(5s) == "{totals_line("baseline", "c", 2)}\n{a_is_gone}\n{a_is_forgotten}"
    set("c/parity", 9)
    expect run.log_after(5s) == "info delta port=c counter=parity delta=7 total=9"
  })
}

test "what a port still holds is logged before it's forgotten, apart from a fall" with scenarios {
  with_machine(() => {
    for name in ["a", "b"] { plug_in(name, 40) }
    var run = start_past_baselines("--state state --forget 500ms --settle 5s")
    is_reloaded = each(false, true)
    set("a/parity", 0)
    set("a/breaks", 15)
    if is_reloaded { set("a/generation", 2) }
    wait(100ms)
    unplug("a")
    expect run.log_after(490ms) == ""
    expect run.log_after(20ms)
      == (if is_reloaded { "info reload port=a from=1 to=2\n" } else { "" }) + """
        info delta port=a counter=breaks delta=15 total=15
        warn over threshold port=a window=60s threshold=10 errors=15
        {a_is_forgotten}
        """
    expect run.log_after(2m) + run.stop() == ""
  })
}

test "a port that never had a baseline is forgotten too" with scenarios {
  with_machine(() => {
    plug_in("a", -1)
    var run = start("--state state --forget 2s")
    _ = run.log_after(5s)
    unplug("a")
    expect run.log_after(5s) == a_is_forgotten
    plug_in("a", 0)
    expect run.log_after(5s) == totals_line("baseline", "a", 0)
  })
}

test "a port is forgotten though LOG_LEVEL leaves the line out" with scenarios {
  with_log_level("warn", () => {
    plug_in("a", 40)
    var run = start("--state state --forget 2s")
    wait(1s)
    unplug("a")
    expect run.log_after(4s) + run.kill() == a_is_gone
    plug_in("a", 0)
    expect short_run() == ""
  })
}

test "a time to forget that's longer than any run never comes" with scenarios {
  with_machine(() => {
    for name in ["a", "b"] { plug_in(name, 40) }
    var run = start_past_baselines("--state state --forget 319999999h")
    unplug("a")
    expect run.log_after(1m) + run.stop() == a_is_gone
  })
}

test "a port whose file is garbled or missing isn't gone" with scenarios {
  with_machine(() => {
    for name in ["a", "b"] { plug_in(name, 40) }
    var run = start_past_baselines("--state state --forget 2s")
    if each(true, false) {
      main_host().write_file("driver/a/parity", "x\n")
    } else {
      main_host().run_function(() => io.remove("driver/a/parity"))
    }

    log = run.log_after(5s)
    expect log.starts_with("warn unreadable port=a") and log.lines().size == 1
    set("a/parity", 41)
    expect run.log_after(5s) == """
      info readable again port=a
      info delta port=a counter=parity delta=1 total=41
      """
  })
}

test "while the driver's whole folder is missing, its ports are gone too" with scenarios {
  with_machine(() => {
    for name in ["a", "b"] { plug_in(name, 40) }
    var run = start_past_baselines("--state state --forget 2s")
    main_host().run_function(() => io.rename("driver", "unloaded", durable: false))
    expect run.log_after(1990ms) == """
      warn watch lost reason=driver: no such file or folder
      warn unreadable port=a reason=its folder is gone
      warn unreadable port=b reason=its folder is gone
      """
    expect run.log_after(2010ms) == "{a_is_forgotten}\ninfo forgotten port=b"
    plug_in("a", 7, generation: 2)
    expect run.log_after(5s) == "info watching again\n{totals_line("baseline", "a", 7, 2)}"
  })
}

test "a folder that came back unannounced isn't forgotten" with scenarios {
  with_machine(() => {
    for name in ["a", "b"] { plug_in(name, 40) }
    var run = start_past_baselines("--state state --forget 2500ms")
    unplug("a")
    expect run.log_after(2490ms) == a_is_gone
    main_host().edit_disk(disk => disk.write_file("driver/a/notes", ""))
    expect run.log_after(10s) == ""
  })
}

test "a port isn't gone while the watcher can't look for its folder" with scenarios {
  with_machine(() => {
    for name in ["a", "b"] { plug_in(name, 40) }
    var run = start_past_baselines("--state state --forget 2s")
    unplug("a")
    expect run.log_after(1500ms) == a_is_gone
    main_host().edit_disk(disk => { disk.denied = ["driver"] })
    expect not run.log_after(10s).contains("forgotten")
    main_host().edit_disk(disk => disk.denied.clear())
    expect not run.log_after(1990ms).contains("forgotten")
      and run.log_after(1100ms) == a_is_forgotten
  })
}

test "a plain file with a port's name doesn't keep it, and one that's no port isn't forgotten"
    with scenarios {
  with_machine(() => {
    set("version", 1)
    for name in ["a", "b"] { plug_in(name, 40) }
    var run = start_past_baselines("--state state --forget 2s")
    main_host().run_function(() => io.remove("driver/version", durable: false))
    unplug("a")
    for contents in 0..4 {
      set("a", contents)
      wait(510ms)
    }

    expect run.log_after(0s) == "{a_is_gone}\n{a_is_forgotten}" and run.log_after(10s) == ""
  })
}

test "a port's time away starts again when its folder is back for a while" with scenarios {
  with_machine(() => {
    for name in ["a", "b"] { plug_in(name, 40) }
    var run = start_past_baselines("--state state --forget 4s")
    unplug("a")
    expect run.log_after(3s) == a_is_gone
    plug_in("a", 40)
    expect run.log_after(1s) == "info readable again port=a"
    unplug("a")
    expect run.log_after(3s) == a_is_gone
    plug_in("a", 45)
    expect run.log_after(10s) == """
      info readable again port=a
      info delta port=a counter=parity delta=5 total=45
      """
  })
}

test "a port's time away starts again however briefly its folder is back, even if empty"
    with scenarios {
  with_machine(() => {
    for name in ["a", "b"] { plug_in(name, 40) }
    var run = start_past_baselines("--state state --forget 2s")
    unplug("a")
    expect run.log_after(1500ms) == a_is_gone
    stay = each(0ms, 100ms, 5s)
    main_host().run_function(() => {
      io.make_folders("driver/a", durable: false)
      if stay == 0ms { io.remove("driver/a", durable: false) }
    })

    wait(stay)
    if stay > 0ms { unplug("a") }
    expect run.log_after(1990ms) == "" and run.log_after(20ms) == a_is_forgotten
  })
}

const both_resumed = "{totals_line("resumed", "a", 40)}\n{totals_line("resumed", "b", 40)}"

test "a forgotten port leaves the state file" with scenarios {
  with_machine(() => {
    for name in ["a", "b"] { plug_in(name, 40) }
    var run = start_past_baselines("--state state --forget 2s")
    unplug("a")
    expect run.log_after(2010ms) == "{a_is_gone}\n{a_is_forgotten}"

    // Forgetting has to cause a save by itself, so b may stay as it is.
    parity = each(40, 43)
    set("b/parity", parity)
    is_killed = each(false, true)
    if is_killed { wait(1s) }
    expect sum_of_deltas(if is_killed { run.kill() } else { run.stop() }) == parity - 40
    expect short_run("--forget 2s") == totals_line("resumed", "b", parity)
    plug_in("a", 0)
    expect short_run("--forget 2s")
      == "{totals_line("resumed", "b", parity)}\n{totals_line("baseline", "a", 0)}"
  })
}

test "a port that comes due while a stop waits is forgotten, and that's saved" with scenarios {
  with_machine(() => {
    for name in ["a", "b"] { plug_in(name, 40) }
    var run = start_past_baselines("--state state --forget 2s --settle 5s")
    set("a/parity", 0)
    wait(100ms)
    unplug("a")
    expect run.log_after(1500ms) == a_is_gone and run.stop() == a_is_forgotten
    expect short_run() == totals_line("resumed", "b", 40)
  })
}

test "a port's time away between runs doesn't count, and without --forget it stays" with scenarios {
  with_machine(() => {
    for name in ["a", "b"] { plug_in(name, 40) }
    var first = start_past_baselines("--state state --forget 2s")
    _ = first.stop()
    unplug("a")
    wait(5s)
    is_forgetting = each(true, false)
    var run = start(if is_forgetting { "--state state --forget 2s" } else { "--state state" })
    expect run.log_after(1990ms) == "{both_resumed}\n{a_is_gone}"
    expect run.log_after(100ms) == if is_forgetting { a_is_forgotten } else { "" }
    expect run.log_after(1m) + run.stop() == ""
    expect short_run() == if is_forgetting { totals_line("resumed", "b", 40) } else { both_resumed }
  })
}

test "a port's time away in an earlier run doesn't count toward --forget" with scenarios {
  with_machine(() => {
    for name in ["a", "b"] { plug_in(name, 40) }
    var first = start_past_baselines("--state state --forget 2s")
    unplug("a")
    expect first.log_after(1900ms) + first.stop() == a_is_gone
    var run = start("--state state --forget 2s")
    expect run.log_after(1990ms) == both_resumed and run.log_after(100ms) == a_is_forgotten
  })
}

// A port gets errors, and its folder is then away. The watcher may be restarted meanwhile.
data Outing { errors: Few, away: Tenths, away_in_next_run: Tenths? }

type Outings = List<Outing> where it.size <= 4

test "however a port comes and goes, its deltas are the errors that happened" (outings: Outings)
    with scenarios {
  with_machine(() => {
    options = "--forget 550ms --settle 1s"
    for name in ["a", "b"] { plug_in(name, 40) }
    var run = start_past_baselines("--state state {options}"), parity = 40
    for outing in outings {
      parity += outing.errors
      set("a/parity", parity)
      wait(20ms)
      unplug("a")
      var log = run.log_after(100ms * outing.away), longest_away = outing.away
      if outing.away_in_next_run is some(away) {
        log.add("\n{run.stop()}\n")
        run = start("--state state {options}")
        log.add(run.log_after(100ms * away + 10ms))
        longest_away = max(longest_away, away)
      }

      // After that long it's another adapter, which starts from 0.
      times_forgotten = if longest_away >= 6 { 1 } else { 0 }
      if times_forgotten == 1 { parity = 0 }
      plug_in("a", parity)
      later = run.log_after(2s)
      expect log.count("forgotten") == times_forgotten and not later.contains("forgotten")
      expect later.count("baseline") == times_forgotten
      expect sum_of_deltas("{log}\n{later}") == outing.errors
    }
  })
}
