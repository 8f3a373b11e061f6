// Reloads, in any order of writing.
import server/scenarios { wait }
import ./lab { load, set, start, start_past_baselines, with_machine, write_in_turn }

test "a reload is logged with the new totals" with scenarios {
  with_machine(() => {
    for name in ["ttyS0", "ttyS1"] { load(name, 1, 100) }
    var run = start_past_baselines()
    load("ttyS0", 2, 0)
    set("ttyS0/parity", 4)
    expect run.log_after(1s) == """
      info reload port=ttyS0 from=1 to=2
      info delta port=ttyS0 counter=parity delta=4 total=4
      """
  })
}

test "a generation that goes down is a reload too" with scenarios {
  with_machine(() => {
    for name in ["a", "b"] { load(name, 1, 0) }
    var run = start()
    _ = run.log_after(1s)
    set("a/parity", 4)
    wait(1s)
    set("a/generation", 0)
    expect run.log_after(5s) == """
      info delta port=a counter=parity delta=4 total=4
      info reload port=a from=1 to=0
      info delta port=a counter=parity delta=4 total=4
      """
  })
}

test "half of a reload isn't taken for a wrap, whichever half comes first" with scenarios {
  with_machine(() => {
    for name in ["ttyS0", "ttyS1"] { load(name, 1, 100) }
    var run = start_past_baselines("--settle 2s")
    set(each("ttyS0/breaks", "ttyS0/generation"), 2)
    expect run.log_after(1s) == ""
    load("ttyS0", 2, 0)
    set("ttyS0/breaks", 2)
    expect run.log_after(5s) == """
      info reload port=ttyS0 from=1 to=2
      info delta port=ttyS0 counter=breaks delta=2 total=2
      """
  })
}

test "a new load's total that's written before its generation is counted once" with scenarios {
  with_machine(() => {
    load("ttyS0", 1, 0)
    var run = start_past_baselines("--settle 1s")
    write_in_turn([("framing", 6), ("generation", 2)])
    expect run.log_after(5s) == """
      info reload port=ttyS0 from=1 to=2
      info delta port=ttyS0 counter=framing delta=6 total=6
      """
  })
}

test "a reload is logged the same way in each of its 120 orders" with scenarios {
  with_machine(() => {
    load("ttyS0", 1, 0)
    set("ttyS0/framing", 2)
    set("ttyS0/parity", 50)
    var run = start_past_baselines("--settle 1s")
    var left: List<(Str, Int)> = [
      ("breaks", 1),
      ("framing", 6),
      ("parity", 0),
      ("overruns", 0),
      ("generation", 2),
    ]
    while not left.is_empty() { write_in_turn([left.remove(each(0..left.size))]) }
    expect run.log_after(5s) == """
      info reload port=ttyS0 from=1 to=2
      info delta port=ttyS0 counter=breaks delta=1 total=1
      info delta port=ttyS0 counter=framing delta=6 total=6
      """
  })
}

test "a rise is the old load's if the new load's total is lower" with scenarios {
  with_machine(() => {
    load("ttyS0", 1, 0)
    var run = start_past_baselines("--settle 1s")
    write_in_turn([("parity", 20)])
    write_in_turn(each([("parity", 3), ("generation", 2)], [("generation", 2), ("parity", 3)]))
    expect run.log_after(5s) == """
      info delta port=ttyS0 counter=parity delta=20 total=20
      warn over threshold port=ttyS0 window=60s threshold=10 errors=20
      info reload port=ttyS0 from=1 to=2
      info delta port=ttyS0 counter=parity delta=3 total=3
      """
  })
}

test "a total that rises on both sides of the new generation is counted once" with scenarios {
  with_machine(() => {
    load("ttyS0", 1, 0)
    var run = start_past_baselines("--settle 1s")
    write_in_turn([("framing", 4), ("generation", 2), ("framing", 7)])
    expect run.log_after(5s) == """
      info reload port=ttyS0 from=1 to=2
      info delta port=ttyS0 counter=framing delta=7 total=7
      """
  })
}

test "a rise well before a reload is counted as well as the new total" with scenarios {
  with_machine(() => {
    load("ttyS0", 1, 0)
    var run = start_past_baselines("--settle 1s")
    set("ttyS0/framing", 6)
    wait(3s)
    set("ttyS0/generation", 2)
    expect run.log_after(5s) == """
      info delta port=ttyS0 counter=framing delta=6 total=6
      info reload port=ttyS0 from=1 to=2
      info delta port=ttyS0 counter=framing delta=6 total=6
      warn over threshold port=ttyS0 window=60s threshold=10 errors=12
      """
  })
}

test "a reload that begins just as the last one settles is counted once" with scenarios {
  with_machine(() => {
    load("ttyS0", 1, 0)
    var run = start_past_baselines("--settle 1s")
    write_in_turn([("generation", 2), ("framing", 3)])
    wait(900ms)
    set("ttyS0/framing", 6)
    wait(200ms)
    set("ttyS0/generation", 3)
    expect run.log_after(5s) == """
      info reload port=ttyS0 from=1 to=2
      info delta port=ttyS0 counter=framing delta=3 total=3
      info reload port=ttyS0 from=2 to=3
      info delta port=ttyS0 counter=framing delta=6 total=6
      """
  })
}
