// Which state files are accepted, and when they're saved.
import codec
import file_details
import io
import server/scenarios { main_host, run_command, start_command, wait }
import ./lab {
  Run, disk_changes, load, save_state_after, set, short_run, start, start_past_baselines,
  state_bytes, sum_of_deltas, totals_line, unplug, with_machine,
}

fn expect_refusal(state: Str, reason: Str) {
  var run = start("--state {state}")
  expect run.log_after(1s) == "error can't use state reason={reason}"
  expect run.process.exit_code() == 4
}

fn set_mode(path: Path, mode: Int) {
  main_host().run_function(() => file_details.chmod(path, mode))
}

test "a state file that's empty, cut short or something else is refused, and left as it was"
    with scenarios {
  with_machine(() => {
    load("ttyS0", 1, 0)
    _ = short_run()
    good = state_bytes()
    (bad, reason) = each<([u8], Str)>(
      ("", "it's empty"),
      ("hello", "it isn't a watcher's state"),
      (good[..good.size / 2], "it's cut short or damaged"),
    )

    main_host().write_file("state", bad)
    expect_refusal("state", reason)
    expect state_bytes() == bad
  })
}

test "a state file that can't be read or created is refused" with scenarios {
  with_machine(() => {
    load("ttyS0", 1, 0)
    expect_refusal("missing/state", "missing/state: no such file or folder")
    expect_refusal("driver", "it isn't a regular file")
    _ = short_run()
    main_host().edit_disk(disk => { disk.denied = ["state"] })
    expect_refusal("state", "state: access is denied")
  })
}

test "a state file whose name ends with a slash is refused, and nothing is created" with scenarios {
  with_machine(() => {
    load("ttyS0", 1, 0)
    changes = disk_changes()
    expect_refusal("sd/", "its name ends with a slash")
    expect disk_changes() == changes
  })
}

test "a state file in a folder that can't be written is refused, and left as it was"
    with scenarios {
  with_machine(() => {
    load("ttyS0", 1, 0)
    main_host().run_function(() => io.make_folders("kept"))
    var first = start("--state kept/s")
    expect first.log_after(1s).contains("baseline") and first.stop() == ""
    set_mode("kept", 0o555)
    changes = disk_changes()
    expect_refusal("kept/s", "kept/s: access is denied")
    expect disk_changes() == changes
  })
}

test "whatever --state names, either its saves work, or it's refused with nothing changed"
    with scenarios {
  with_machine(() => {
    load("ttyS0", 1, 0)
    main_host().run_function(() => {
      for folder in ["kept", "links"] { io.make_folders("./{folder}") }
      file_details.make_symlink("../kept/s", "links/s")
    })

    if each(true, false) {
      var first = start("--state kept/s")
      expect first.log_after(1s).contains("baseline") and first.stop() == ""
      set_mode("kept/s", each(0o644, 0o444))
    }

    set_mode(each<Path>("kept", "links"), each(0o755, 0o555))
    command =
      "driver --state {each("kept/s", "links/s", "kept/../kept/s")}{each("", "/", "//", "/.")}"
    changes = disk_changes()
    var run = Run { process: start_command(command) }
    log = run.log_after(1s)
    if run.process.exit_code() is some(code) {
      expect code == 4 and log.starts_with("error can't use state") and log.lines().size == 1
      expect disk_changes() == changes
      return
    }

    set("ttyS0/parity", 5)
    expect sum_of_deltas(run.log_after(1s) + run.stop()) == 5
    var next = Run { process: start_command(command) }
    expect next.log_after(1s) == totals_line("resumed", "ttyS0", 5)
  })
}

test "a state file that only lacks the room for a save is accepted" with scenarios {
  with_machine(() => {
    save_state_after(4)
    main_host().edit_disk(disk => { disk.free_bytes = 0 })
    expect short_run()
      == "{totals_line("resumed", "ttyS0", 4)}\nwarn state not saved reason=state: the disk is full"
  })
}

test "a second watcher on a state file is refused, and the first carries on" with scenarios {
  with_machine(() => {
    load("ttyS0", 1, 0)
    var run = start("--state state")
    _ = run.log_after(1s)
    for total in 1..=3 {
      expect_refusal("state", "another watcher is using it")
      set("ttyS0/parity", total)
      expect run.log_after(1s) == "info delta port=ttyS0 counter=parity delta=1 total={total}"
    }
  })
}

test "of watchers that start together on a new state file, one runs" with scenarios {
  with_machine(() => {
    load("ttyS0", 1, 0)
    runs = List.filled_by(3, _ => start("--state state"))
    wait(1s)
    expect runs.filter_map(run => run.process.exit_code()) == [4, 4]
  })
}

// An earlier build wrote this state file. One reading of port a had found 6 breaks and 7 parity
// errors, and the log had died after the first delta. Don't write it afresh with a later build.
const earlier_state_hex = """
  73657269616c2d77617463682073746174650a22becbed834678b081c7db62416187e4572d5fcd7b789179a6baca31f5
  60068736030413802ae64ce5616d98abed853604bd066630e386adfc01000607003f297c4a8800000008853604bd0666
  30e386adfc0100060700013f297c4a88000000081aa0470f60853604bd066630e386adfc01000600000061c105418491
  408f423c642d9607c0e386e007829524eeeb6082af16c1ba1b008793030a1a1364351e5c73f947806406
  """

test "a state file that an earlier build left with a delta owed is carried on from" with scenarios {
  with_machine(() => {
    load("a", 1, 0)
    set("a/breaks", 6)
    set("a/parity", 7)
    saved = codec.from_hex(earlier_state_hex.replace("\n", "")) else panic("it isn't hex")
    main_host().write_file("state", saved)
    expect short_run("--settle 1s") == """
      info resumed port=a generation=1 breaks=6 framing=0 parity=0 overruns=0
      info delta port=a counter=parity delta=7 total=7
      warn over threshold port=a window=60s threshold=10 errors=13
      """
  })
}

test "a run that can't watch, or has a bad option, leaves the state file as it was" with scenarios {
  with_machine(() => {
    save_state_after(50)
    saved = state_bytes()
    outcome = run_command("missing --state state --threshold 5")
    expect outcome.exit_code == 1 and not outcome.stderr.contains("resumed")
    expect run_command("driver --state state --window 0s").exit_code == 2
    expect state_bytes() == saved
  })
}

test "without --state, nothing is written or remembered" with scenarios {
  with_machine(() => {
    for name in ["ttyS0", "ttyS1"] { load(name, 1, 100) }
    var run = start_past_baselines()
    changes = disk_changes()
    _ = run.stop()
    expect disk_changes() == changes
    var next = start()
    expect next.log_after(1s).count("baseline") == 2
  })
}

test "saves that fail are warned of once, and tried until one works" with scenarios {
  with_machine(() => {
    load("ttyS0", 1, 0)
    var run = start_past_baselines("--state state")
    main_host().edit_disk(disk => { disk.free_bytes = 0 })
    set("ttyS0/parity", 9)
    expect run.log_after(1s) == """
      warn state not saved reason=state: the disk is full
      info delta port=ttyS0 counter=parity delta=9 total=9
      """
    set("ttyS0/parity", 10)
    expect run.log_after(10s) == "info delta port=ttyS0 counter=parity delta=1 total=10"
    expect_refusal("state", "another watcher is using it")
    is_mended = each(true, false)
    if not is_mended { _ = run.stop() }
    main_host().edit_disk(disk => { disk.free_bytes = 1_000_000 })
    if is_mended {
      expect run.log_after(1100ms) + run.kill() == "info state saved again"
      expect short_run() == totals_line("resumed", "ttyS0", 10)
    } else {
      expect short_run()
        == "{totals_line("resumed", "ttyS0", 0)}\ninfo delta port=ttyS0 counter=parity delta=10 total=10"
    }
  })
}

test "a busy port is saved at most five times a second, and at least once" with scenarios {
  with_machine(() => {
    load("ttyS0", 1, 0)
    _ = start_past_baselines("--state state")
    var saved = state_bytes(), saves = List<Bool>()
    for total in 1..=300 {
      set("ttyS0/parity", total)
      wait(10ms)
      saves.push(replace(edit saved, state_bytes()) != saved)
      if saves.size >= 100 {
        expect 1 <= saves.last_items(100).count(is_new => is_new) <= 5
      }
    }
  })
}

test "readings that find nothing new cause no save" with scenarios {
  with_machine(() => {
    load("ttyS0", 1, 0)
    _ = start_past_baselines("--state state --window 5s")
    set("ttyS0/parity", 3)
    wait(20ms)
    is_gone = each(false, true)
    if is_gone { unplug("ttyS0", :file_by_file) }
    wait(2s)
    saved = state_bytes()
    for _ in 0..10 {
      if not is_gone { set("ttyS0/parity", 3) }
      wait(1s)
    }

    expect state_bytes() == saved
  })
}

test "a state file that's removed is there again after a stop" with scenarios {
  with_machine(() => {
    load("ttyS0", 1, 0)
    var run = start_past_baselines("--state state")
    main_host().run_function(() => io.remove("state"))
    expect run.stop() == "" and short_run() == totals_line("resumed", "ttyS0", 0)
  })
}
