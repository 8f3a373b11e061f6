// Baselines, deltas and wraps.
import io
import server/scenarios { main_host }
import ./lab { load, set, start, start_past_baselines, sum_of_deltas, with_machine }

test "each port's first reading is logged as its baseline" with scenarios {
  with_machine(() => {
    load("ttyS0", 1, 0)
    load("ttyS1", 3, 500)
    set("version", 2)
    var run = start()
    expect run.log_after(5s) == """
      info baseline port=ttyS0 generation=1 breaks=0 framing=0 parity=0 overruns=0
      info baseline port=ttyS1 generation=3 breaks=500 framing=500 parity=500 overruns=500
      """
  })
}

test "growth is logged once, for the counter that grew" with scenarios {
  with_machine(() => {
    for name in ["ttyS0", "ttyS1"] { load(name, 1, 100) }
    var run = start_past_baselines()
    set("ttyS1/framing", 103)
    expect run.log_after(1s) == "info delta port=ttyS1 counter=framing delta=3 total=103"
    set("ttyS1/framing", 103)
    set("ttyS1/notes", 5)
    expect run.log_after(5s) == ""
    main_host().run_function(() => io.save("driver/ttyS1/framing", "104\n"))
    expect run.log_after(1s) == "info delta port=ttyS1 counter=framing delta=1 total=104"
  })
}

test "a wrap is logged with the true growth" with scenarios {
  with_machine(() => {
    load("ttyS0", 1, 4_294_967_294)
    var run = start()
    _ = run.log_after(1s)
    set("ttyS0/overruns", 3)
    expect run.log_after(1s) == """
      info wrap port=ttyS0 counter=overruns from=4294967294 to=3
      info delta port=ttyS0 counter=overruns delta=5 total=3
      """
  })
}

test "a port that never rests has its growth logged within the settling time" with scenarios {
  with_machine(() => {
    load("ttyS0", 1, 0)
    var run = start_past_baselines("--settle 1s"), logged = 0, warned_at: Int? = none
    for total in 1..=250 {
      set("ttyS0/overruns", total)
      log = run.log_after(20ms)
      logged += sum_of_deltas(log)
      if log.contains("over threshold") { warned_at = total }
      expect total - 51 <= logged <= total
    }

    expect warned_at is some(total) and 11 <= total <= 11 + 51
    expect logged + sum_of_deltas(run.log_after(5s)) == 250
  })
}
