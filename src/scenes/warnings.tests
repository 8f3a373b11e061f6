// Thresholds, and the warnings that they give.
import server/scenarios { wait }
import ./lab { load, set, start, start_past_baselines, with_log_level, with_machine }

test "a port warns once as its four counters pass the threshold, and again after it recovers"
    with scenarios {
  with_machine(() => {
    for name in ["ttyS0", "ttyS1"] { load(name, 1, 100) }
    var run = start_past_baselines("--threshold 7 --window 30s")
    load("ttyS1", 1, 101)
    load("ttyS0", 1, 101)
    expect not run.log_after(10s).contains("threshold")
    load("ttyS0", 1, 102)
    expect run.log_after(1s)
      .ends_with("warn over threshold port=ttyS0 window=30s threshold=7 errors=8")
    set("ttyS0/breaks", 103)
    expect run.log_after(18s) == "info delta port=ttyS0 counter=breaks delta=1 total=103"
    expect run.log_after(2s) == "info back within threshold port=ttyS0 window=30s threshold=7"
    set("ttyS0/breaks", 106)
    expect run.log_after(1s)
      .ends_with("warn over threshold port=ttyS0 window=30s threshold=7 errors=8")
  })
}

test "a port can have a threshold of its own" with scenarios {
  with_log_level("warn", () => {
    for name in ["ttyS0", "ttyS1", "ttyS2"] { load(name, 1, 0) }
    var run = start("--threshold 5 --port ttyS0=0 --port ttyS1=6 --port ttyS3=1")
    expect run.log_after(1s) == "warn no such port yet port=ttyS3"
    load("ttyS3", 1, 0)
    wait(1s)
    for name, errors in Map.of_pairs([("ttyS0", 1), ("ttyS1", 6), ("ttyS2", 6), ("ttyS3", 2)]) {
      set("{name}/parity", errors)
    }

    expect run.log_after(1s) == """
      warn over threshold port=ttyS0 window=60s threshold=0 errors=1
      warn over threshold port=ttyS2 window=60s threshold=5 errors=6
      warn over threshold port=ttyS3 window=60s threshold=1 errors=2
      """
  })
}

test "LOG_LEVEL=warn leaves only the warnings" with scenarios {
  with_log_level("warn", () => {
    for name in ["ttyS0", "ttyS1"] { load(name, 1, 100) }
    var run = start()
    wait(5s)
    set("ttyS0/parity", 111)
    expect run.log_after(2m) == "warn over threshold port=ttyS0 window=60s threshold=10 errors=11"
  })
}
