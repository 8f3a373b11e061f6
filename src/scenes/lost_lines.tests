// A log that loses a line: how the watcher ends, and what the next run logs.
import io
import unix
import server/scenarios { main_host, start_command, wait }
import ./lab {
  Run, a_is_forgotten, counter_files, fifty_errors, load, plug_in, set, short_run, start,
  start_past_baselines, sum_of_deltas, totals_line, unplug, write_in_turn,
}
import ./losing_log { with_line_lost }

// What happens to the driver in a tour that has the watcher log every kind of line.
type Incident = start | wrap | quiet | reload | lose_events | lose_folder | restore_folder

fn cause(incident: Incident, lose_events: fn()) {
  match incident {
    :start | :quiet => {}
    :wrap => set("ttyS0/parity", 50)
    :reload => load("ttyS0", 2, 0)
    :lose_events => lose_events()
    :lose_folder => main_host().run_function(() => io.remove_tree("driver", durable: false))
    :restore_folder => load("ttyS0", 2, 0)
  }
}

// Plays the tour until a line is lost, and returns within 100ms of that.
fn tour_until_line_is_lost(lose_events: fn()) -> Run {
  load("ttyS0", 1, 100)
  process = start_command("driver --port ttyS9=1 --window 3s")
  for incident in Incident.all {
    cause(incident, lose_events)
    for _ in 0..20 {
      wait(100ms)
      if not process.stdout().is_empty() { return Run { process } }
    }
  }

  Run { process }
}

const tour_log: List<Text> = [
  "warn no such port yet port=ttyS9",
  "info baseline port=ttyS0 generation=1 breaks=100 framing=100 parity=100 overruns=100",
  "info wrap port=ttyS0 counter=parity from=100 to=50",
  "info delta port=ttyS0 counter=parity delta=4294967246 total=50",
  "warn over threshold port=ttyS0 window=3s threshold=10 errors=4294967246",
  "info back within threshold port=ttyS0 window=3s threshold=10",
  "info reload port=ttyS0 from=1 to=2",
  "warn events lost",
  "warn watch lost reason=driver: no such file or folder",
  "warn unreadable port=ttyS0 reason=its folder is gone",
  "info watching again",
  "info readable again port=ttyS0",
]

test "whichever line is lost, the watcher ends with 3, and its log has just the lines before it"
    with scenarios {
  level = each("info", "warn")
  lines = tour_log.filter(line => level == "info" or line.starts_with("warn"))
  written = each(0..=lines.size)
  with_line_lost(written + 1, level, () => {
    var run = tour_until_line_is_lost(() => {
      main_host().run_function(() => Watch.emit(-1, :events_lost, false, 0, []))
    })

    expect run.process.wait_for_exit(900ms) == if written < lines.size { 3 } else { none }
    expect run.log_after(0s) == lines[..written].join("\n")
  })
}

test "a lost line ends the watcher at once, though a wrap or a reload is settling" with scenarios {
  with_line_lost(2, "info", () => {
    load("ttyS0", 1, 100)
    process = start_command("driver --settle 20s")
    wait(1m)
    set(each("ttyS0/parity", "ttyS0/generation"), 2)
    wait(1s)
    main_host().run_function(() => Watch.emit(-1, :events_lost, false, 0, []))
    expect process.wait_for_exit(1s) == 3
  })
}

test "after a stop the watcher ends by the signal, whichever line is lost" with scenarios {
  (signal, exit_code) = each<(unix.SignalKind, Int)>((:hup, 129), (:int, 130), (:term, 143))

  // After the baseline, the stop logs a delta, a wrap, its delta and a warning.
  with_line_lost(each(2..=5), "info", () => {
    load("ttyS0", 1, 0)
    set("ttyS0/parity", 100)
    run = start_past_baselines("--settle 1s")
    write_in_turn([("breaks", 1), ("parity", 50)])
    run.process.signal(signal)
    expect run.process.wait_for_exit(2s) == exit_code and not run.process.stdout().is_empty()
  })
}

test "a delta that a dead log swallowed is logged by the next run, and warns" with scenarios {
  with_line_lost(2, "info", () => {
    load("ttyS0", 1, 0)
    var run = start_past_baselines("--state state --settle 1s")
    set("ttyS0/parity", 50)
    if each(true, false) {
      expect run.process.wait_for_exit(2s) == 3
    } else {
      wait(200ms)
      expect run.stop() == ""
    }

    expect short_run() == "{totals_line("resumed", "ttyS0", 0)}\n{fifty_errors}"
    expect short_run() == totals_line("resumed", "ttyS0", 50)
  })
}

test "a lost delta is logged by the next run, even after a reload with a higher total"
    with scenarios {
  with_line_lost(2, "info", () => {
    load("ttyS0", 1, 0)
    run = start_past_baselines("--state state")
    set("ttyS0/parity", 50)
    expect run.process.wait_for_exit(2s) == 3
    write_in_turn([("parity", 60), ("generation", 2)])
    expect short_run() == """
      {totals_line("resumed", "ttyS0", 0)}
      {fifty_errors}
      info reload port=ttyS0 from=1 to=2
      info delta port=ttyS0 counter=parity delta=60 total=60
      """
  })
}

test "a warning that a dead log swallowed is logged by the next run, however late" with scenarios {
  with_line_lost(3, "info", () => {
    load("ttyS0", 1, 0)
    run = start_past_baselines("--state state")
    set("ttyS0/parity", 50)
    expect run.process.wait_for_exit(2s) == 3
    is_late = each(false, true)
    if is_late { wait(2m) }
    expect short_run().lines().join(", ")
      == "{totals_line("resumed", "ttyS0", 50)}, warn over threshold port=ttyS0 window=60s threshold=10 errors=50"
        + if is_late {
          ", info back within threshold port=ttyS0 window=60s threshold=10"
        } else {
          ""
        }
  })
}

// Plays the tour with a state file, and starts the watcher again whenever it has ended.
fn tour_with_restarts() -> List<Text> {
  load("ttyS0", 1, 100)
  var run = start("--state state --window 3s"), log = ""
  for incident in Incident.all {
    // A run can't start without the driver's folder, so only the port goes.
    if incident is :lose_folder {
      unplug("ttyS0", :file_by_file)
    } else {
      cause(incident, () => {})
    }

    for _ in 0..20 {
      log.add(run.log_after(100ms) + "\n")
      if run.process.exit_code() == 3 { run = start("--state state --window 3s") }
    }
  }

  lines = log.lines().filter(line => line.contains("port=ttyS0") and not line.contains("resumed"))
  lines.map(line => copy line)
}

test "whichever line is lost, a restart gives the lines that one run would have" with scenarios {
  level = each("info", "warn")
  lost = each(1..=tour_log.size)
  with_line_lost(lost, level, () => {
    expect tour_with_restarts() == tour_log.filter(line => {
      line.contains("port=ttyS0") and (level == "info" or line.starts_with("warn"))
    })
  })
}

test "whichever line a stop loses, the next run logs the rest" with scenarios {
  lost = each(2..=6)
  with_line_lost(lost, "info", () => {
    load("ttyS0", 1, 0)
    set("ttyS0/parity", 4_294_967_290)
    var run = start("--state state --settle 1s")
    _ = run.log_after(3s)
    write_in_turn([("breaks", 1)])
    write_in_turn([("parity", 50)])
    log = run.stop()
    expect log.lines().size == lost - 2
    unplug("ttyS0", :file_by_file)
    whole_log = log + "\n" + if lost < 6 { short_run() } else { "" }
    expect sum_of_deltas(whole_log) == 57 and whole_log.count("errors=57") == 1
  })
}

// What a counter does just before a stop. It starts three errors short of a wrap.
type Move = stay | rise | wrap

data Upset { moves: [Move; 4], is_reloaded: Bool }

// Returns the lines about errors that a stop and the next two runs log, if this line is lost.
fn lines_from_stop(upset: Upset, lost: Int, gap: Duration) -> List<Text> {
  var log = ""
  with_line_lost(lost, "info", () => {
    load("ttyS0", 1, 4_294_967_293)
    var run = start("--state state")
    _ = run.log_after(1s)
    for i, counter in counter_files {
      if upset.moves[i] is :rise { set("ttyS0/{counter}", 4_294_967_295) }
      if upset.moves[i] is :wrap { set("ttyS0/{counter}", 2) }
    }

    if upset.is_reloaded { set("ttyS0/generation", 2) }
    log.add(run.stop())
    wait(gap)
    log.add("\n{short_run()}\n{short_run()}")
  })

  log.lines().filter_map(line => {
    if line.is_empty() or line.contains("resumed") or line.contains("back within") { return none }
    copy line
  })
}

test "wherever a stop's log is cut off, the next run logs just the rest, however much later" (
  upset: Upset,
  cut: Size,
  is_late: Bool,
) with scenarios {
  gap = if is_late { 2m } else { 0s }
  whole = lines_from_stop(upset, lost: 0, gap)
  if whole.is_empty() { return }

  // The first line is the baseline.
  expect lines_from_stop(upset, lost: 2 + cut % whole.size, gap) == whole
}

test "whichever of a port's last lines is lost, the next run logs it and then forgets the port"
    with scenarios {
  options = "--forget 500ms --settle 5s"
  lost = each(0..3)
  with_line_lost(3 + lost, "info", () => {
    for name in ["a", "b"] { plug_in(name, 40) }
    var run = start_past_baselines("--state state {options}")
    set("a/parity", 90)
    wait(100ms)
    unplug("a")
    lines: List<Text> = [
      "info delta port=a counter=parity delta=50 total=90",
      "warn over threshold port=a window=60s threshold=10 errors=50",
      a_is_forgotten,
    ]

    expect run.process.wait_for_exit(1s) == 3 and run.log_after(0s) == lines[..lost].join("\n")
    expect short_run(options) == """
      {totals_line("resumed", "a", if lost == 0 { 40 } else { 90 })}
      {totals_line("resumed", "b", 40)}
      {lines[lost..].join("\n")}
      """
    expect short_run(options) == totals_line("resumed", "b", 40)
  })
}
