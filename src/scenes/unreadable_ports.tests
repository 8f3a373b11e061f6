// Ports whose files are garbled, or whose folders go away.
import io
import unix
import server/scenarios { main_host, wait }
import ./lab {
  load, set, start, start_past_baselines, sum_of_deltas, unplug, with_machine, write_in_turn,
}

test "a port that's garbled from the start is reported" with scenarios {
  with_machine(() => {
    load("ttyS0", 1, -1)
    var run = start()
    expect run.log_after(5s)
      == "warn unreadable port=ttyS0 reason=the file breaks isn't a 32-bit number and a newline"
  })
}

test "a file that's caught being rewritten isn't mentioned" with scenarios {
  with_machine(() => {
    for name in ["ttyS0", "ttyS1"] { load(name, 1, 100) }
    var run = start_past_baselines()
    main_host().write_file("driver/ttyS0/breaks", each("", "1"))
    expect run.log_after(500ms) == ""
    set("ttyS0/breaks", 105)
    expect run.log_after(5s) == "info delta port=ttyS0 counter=breaks delta=5 total=105"
  })
}

test "a garbled file is reported once, and costs no errors and no other port" with scenarios {
  with_machine(() => {
    for name in ["ttyS0", "ttyS1"] { load(name, 1, 100) }
    var run = start_past_baselines()
    main_host().write_file("driver/ttyS0/breaks", "oops\n")
    set("ttyS0/parity", 101)
    set("ttyS1/parity", 102)
    expect run.log_after(10s) == """
      info delta port=ttyS1 counter=parity delta=2 total=102
      warn unreadable port=ttyS0 reason=the file breaks isn't a 32-bit number and a newline
      """
    set("ttyS0/breaks", 103)
    expect run.log_after(1s) == """
      info readable again port=ttyS0
      info delta port=ttyS0 counter=breaks delta=3 total=103
      info delta port=ttyS0 counter=parity delta=1 total=101
      """
  })
}

test "a failure that ends without an event is retried" with scenarios {
  with_machine(() => {
    for name in ["ttyS0", "ttyS1"] { load(name, 1, 100) }
    var run = start_past_baselines()
    main_host().edit_disk(disk => { disk.denied = ["driver/ttyS0/parity"] })
    set("ttyS0/breaks", 101)
    expect run.log_after(5s).starts_with("warn unreadable port=ttyS0")
    main_host().edit_disk(disk => disk.denied.clear())
    expect run.log_after(2s) == """
      info readable again port=ttyS0
      info delta port=ttyS0 counter=breaks delta=1 total=101
      """
  })
}

test "a disk call that fails, at any point, delays a delta but doesn't lose it" with scenarios {
  with_machine(() => {
    for name in ["ttyS0", "ttyS1"] { load(name, 1, 100) }
    var run = start_past_baselines()
    calls_before = each(0..60)
    main_host().edit_disk(disk => { disk.failing_calls = [calls_before] })

    // Unlike the test's other writes, this can't be the call that fails.
    main_host().edit_disk(disk => disk.write_file("driver/ttyS0/parity", "103\n"))
    main_host().run_function(() => Watch.emit(-1, :events_lost, false, 0, []))
    lines = run.log_after(5s).lines().filter(line => line.contains(" port=")).join("\n")
    expect lines == "info delta port=ttyS0 counter=parity delta=3 total=103"
  })
}

test "a port that goes away is remembered when it comes back" with scenarios {
  with_machine(() => {
    for name in ["ttyS0", "ttyS1"] { load(name, 1, 100) }
    var run = start_past_baselines()
    main_host().run_function(() => io.remove_tree("driver/ttyS0"))
    expect run.log_after(5s) == "warn unreadable port=ttyS0 reason=its folder is gone"
    load("ttyS0", 2, 0)
    set("ttyS0/framing", 1)
    expect run.log_after(1s) == """
      info readable again port=ttyS0
      info reload port=ttyS0 from=1 to=2
      info delta port=ttyS0 counter=framing delta=1 total=1
      """
  })
}

test "growth is logged, and warns, though the port then goes away" with scenarios {
  with_machine(() => {
    load("ttyS0", 1, 0)
    var run = start_past_baselines("--settle 1s")
    set("ttyS0/breaks", 15)
    wait(200ms)
    unplug("ttyS0", :file_by_file)
    expect run.log_after(850ms) == """
      info delta port=ttyS0 counter=breaks delta=15 total=15
      warn over threshold port=ttyS0 window=60s threshold=10 errors=15
      """
    expect run.log_after(500ms) == "warn unreadable port=ttyS0 reason=its folder is gone"
  })
}

test "a fall isn't called a wrap when the port goes away, and holds up no growth" with scenarios {
  with_machine(() => {
    load("ttyS0", 1, 0)
    set("ttyS0/parity", 50)
    var run = start_past_baselines("--settle 1s")
    write_in_turn([("parity", 0), ("framing", 6)])
    unplug("ttyS0", :file_by_file)
    expect run.log_after(5s) == """
      info delta port=ttyS0 counter=framing delta=6 total=6
      warn unreadable port=ttyS0 reason=its folder is gone
      """
  })
}

test "a wrap is logged, and warns, though another counter's file is then garbled" with scenarios {
  with_machine(() => {
    load("ttyS0", 1, 0)
    set("ttyS0/parity", 4_294_967_291)
    var run = start_past_baselines("--settle 1s")
    write_in_turn([("parity", 50), ("breaks", -1)])
    expect run.log_after(5s) == """
      info wrap port=ttyS0 counter=parity from=4294967291 to=50
      info delta port=ttyS0 counter=parity delta=55 total=50
      warn over threshold port=ttyS0 window=60s threshold=10 errors=55
      warn unreadable port=ttyS0 reason=the file breaks isn't a 32-bit number and a newline
      """
    write_in_turn([("generation", 2), ("parity", 0), ("breaks", 0)])
    expect run.log_after(5s) == """
      info readable again port=ttyS0
      info reload port=ttyS0 from=1 to=2
      """
  })
}

test "a reload's growth is logged though the port then goes away" with scenarios {
  with_machine(() => {
    // The reload never gets to the overruns, so they aren't the new load's.
    load("ttyS0", 1, 0)
    set("ttyS0/overruns", 50)
    var run = start_past_baselines("--settle 1s")
    write_in_turn([("parity", 5), ("parity", 3), ("generation", 2)])
    wait(200ms)
    unplug("ttyS0", :file_by_file)
    expect run.log_after(5s) == """
      info delta port=ttyS0 counter=parity delta=5 total=5
      info reload port=ttyS0 from=1 to=2
      info delta port=ttyS0 counter=parity delta=3 total=3
      warn unreadable port=ttyS0 reason=its folder is gone
      """
    set("ttyS0/parity", 3)
    write_in_turn([("breaks", 0), ("framing", 0), ("overruns", 0), ("generation", 2)])
    expect run.log_after(5s) == "info readable again port=ttyS0"
  })
}

test "a reload that a garbled file hides is counted once" with scenarios {
  with_machine(() => {
    load("ttyS0", 1, 0)
    var run = start_past_baselines("--settle 1s")
    write_in_turn([("framing", 6)])
    garbled = each("breaks", "generation")
    set("ttyS0/{garbled}", -1)
    if garbled != "generation" { set("ttyS0/generation", 2) }
    log = run.log_after(each(200ms, 3s))
    write_in_turn([("generation", 2), ("breaks", 0)])
    whole_log = log + "\n" + run.log_after(5s)
    expect sum_of_deltas(whole_log) == 6 and whole_log.count("reload") == 1
  })
}

test "a rise doesn't wait for a second reload, if the generation was garbled when it came due"
    with scenarios {
  with_machine(() => {
    load("ttyS0", 1, 0)
    var run = start_past_baselines("--settle 1s")
    set("ttyS0/framing", 6)
    wait(900ms)
    write_in_turn([("generation", 2), ("generation", -1)])
    wait(800ms)
    set("ttyS0/generation", 3)
    expect run.log_after(250ms) == "info delta port=ttyS0 counter=framing delta=6 total=6"
    expect run.log_after(5s) == "info reload port=ttyS0 from=1 to=3"
  })
}

test "a reload long after a port was lost is logged with its whole total" with scenarios {
  with_machine(() => {
    load("ttyS0", 1, 0)
    var run = start_past_baselines("--settle 1s")
    write_in_turn([("framing", 4)])
    if each(true, false) { write_in_turn([("generation", 2)]) }
    if each(true, false) { unplug("ttyS0", :file_by_file) } else { set("ttyS0/breaks", -1) }
    expect sum_of_deltas(run.log_after(5s)) == 4
    write_in_turn([
      ("generation", 3),
      ("breaks", 0),
      ("framing", 6),
      ("parity", 0),
      ("overruns", 0),
    ])
    expect run.log_after(5s)
      .ends_with("to=3\ninfo delta port=ttyS0 counter=framing delta=6 total=6")
  })
}
