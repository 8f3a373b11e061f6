// A stop by signal.
import unix
import server/scenarios { main_host, wait }
import ./lab { load, set, start, start_past_baselines, sum_of_deltas, with_machine, write_in_turn }

test "a signal stops the watcher quietly" with scenarios {
  with_machine(() => {
    for name in ["ttyS0", "ttyS1"] { load(name, 1, 100) }
    var run = start_past_baselines()
    run.process.signal(:term)
    expect run.process.wait_for_exit(1s) == 143 and run.log_after(0s) == ""
  })
}

test "growth is logged though the watcher is then stopped" with scenarios {
  with_machine(() => {
    load("ttyS0", 1, 0)
    var run = start_past_baselines("--settle 1s")
    set("ttyS0/parity", 5)
    wait(200ms)
    run.process.signal(:term)
    expect run.process.wait_for_exit(100ms) == 143
    expect run.log_after(0s) == "info delta port=ttyS0 counter=parity delta=5 total=5"
  })
}

test "a stop reports what's still held, and what hasn't been noticed yet" with scenarios {
  with_machine(() => {
    for name in ["ttyS0", "ttyS1"] { load(name, 1, 100) }
    var run = start_past_baselines("--threshold 9999999999 --settle 2s")
    set("ttyS0/breaks", 99)
    expect run.log_after(1s) == ""
    main_host().edit_disk(disk => disk.write_file("driver/ttyS1/parity", "102\n"))
    run.process.signal(:int)
    expect run.process.wait_for_exit(3s) == 130
    expect run.log_after(0s) == """
      info delta port=ttyS1 counter=parity delta=2 total=102
      info wrap port=ttyS0 counter=breaks from=100 to=99
      info delta port=ttyS0 counter=breaks delta=4294967295 total=99
      """
  })
}

test "growth isn't kept waiting for a wrap to settle, when the watcher is stopped" with scenarios {
  with_machine(() => {
    load("ttyS0", 1, 0)
    set("ttyS0/parity", 4_294_967_295)
    var run = start_past_baselines("--settle 1s")
    set("ttyS0/framing", 6)
    wait(800ms)
    write_in_turn([("parity", 0)])
    run.process.signal(:term)
    expect run.log_after(250ms) == "info delta port=ttyS0 counter=framing delta=6 total=6"
    expect run.process.wait_for_exit(1s) == 143
    expect run.log_after(0s) == """
      info wrap port=ttyS0 counter=parity from=4294967295 to=0
      info delta port=ttyS0 counter=parity delta=1 total=0
      """
  })
}

test "a stop waits out a long settling time, and logs the growth that came meanwhile"
    with scenarios {
  with_machine(() => {
    for name in ["ttyS0", "ttyS1"] { load(name, 1, 4_294_967_290) }
    var run = start("--settle 20s")
    _ = run.log_after(1m)
    set("ttyS0/breaks", 0)
    expect run.log_after(1s) == ""
    (signal, exit_code) = each<(unix.SignalKind, Int)>((:hup, 129), (:int, 130), (:term, 143))
    run.process.signal(signal)
    wait(10s)
    set("ttyS1/parity", 4_294_967_292)
    expect run.process.wait_for_exit(11s) == exit_code
    expect run.log_after(0s) == """
      info wrap port=ttyS0 counter=breaks from=4294967290 to=0
      info delta port=ttyS0 counter=breaks delta=6 total=0
      info delta port=ttyS1 counter=parity delta=2 total=4294967292
      """
  })
}

test "a stop waits out two long settling times, for a reload that had begun" with scenarios {
  with_machine(() => {
    load("ttyS0", 1, 1)
    var run = start("--settle 20s")
    _ = run.log_after(1m)
    set("ttyS0/breaks", 0)
    run.process.signal(:term)
    wait(10s)
    set("ttyS0/generation", 2)
    expect run.process.wait_for_exit(31s) == 143 and sum_of_deltas(run.log_after(0s)) == 3
  })
}

test "a stop just after a reload logs the new load's errors once" with scenarios {
  with_machine(() => {
    load("ttyS0", 1, 0)
    set("ttyS0/framing", 2)
    var run = start_past_baselines("--settle 1s")
    write_in_turn([("framing", 6), ("generation", 2)])
    run.process.signal(:term)
    expect run.process.wait_for_exit(2s) == 143
    expect run.log_after(0s) == """
      info reload port=ttyS0 from=1 to=2
      info delta port=ttyS0 counter=framing delta=6 total=6
      """
  })
}

test "a stop halfway through a reload logs the new load's whole total" with scenarios {
  with_machine(() => {
    load("ttyS0", 1, 0)
    set("ttyS0/breaks", 9)
    set("ttyS0/framing", 20)
    var run = start_past_baselines("--settle 1s")
    write_in_turn([("breaks", 0)])
    run.process.signal(:term)
    wait(200ms)
    write_in_turn([("framing", 24), ("generation", 2)])
    expect run.process.wait_for_exit(2s) == 143
    expect run.log_after(0s) == """
      info reload port=ttyS0 from=1 to=2
      info delta port=ttyS0 counter=framing delta=24 total=24
      warn over threshold port=ttyS0 window=60s threshold=10 errors=24
      """
  })
}

test "wherever in a reload a stop comes, a logged reload has the whole new totals" with scenarios {
  with_machine(() => {
    load("ttyS0", 1, 0)
    set("ttyS0/breaks", 9)
    set("ttyS0/framing", 2)
    set("ttyS0/parity", 1)
    var run = start_past_baselines("--settle 1s")
    var left: List<(Str, Int)> = [("breaks", 3), ("framing", 6), ("generation", 2)]
    stop_at = each(0..left.size)
    var is_reload_seen = false
    while not left.is_empty() {
      (file, value) = left.remove(each(0..left.size))
      write_in_turn([(file, value)])
      if left.size >= stop_at and file != "framing" { is_reload_seen = true }
      if left.size == stop_at {
        run.process.signal(:term)
        wait(each(50ms, 800ms))
      }
    }

    expect run.process.wait_for_exit(2s) == 143
    log = run.log_after(0s)

    // A rise alone is no sign of a reload, so the watcher doesn't wait for one.
    expect (log.count("reload"), sum_of_deltas(log))
      == if is_reload_seen { (1, 3 + 6 + 1) } else { (0, 6 - 2) }
  })
}
