const settle = 100ms

// A simulated port and its tracker, and the sums of the deltas that were found.
type Bench {
  now: MonotonicTime,
  generation: Size = 1,
  totals: [u32; 4] = [0; 4],
  tracker: Tracker = Tracker.new(settle),
  reported: [Int; 4] = [0; 4],
}

fn Bench.new(total: u32) -> Bench {
  var bench = Bench { now: Clock.monotonic(), totals: [total; 4] }
  bench.rest()
  bench
}

// Reads the port, which takes this long, and then lets a millisecond pass.
fn Bench.look(edit self, takes: Duration = 0s) {
  [breaks, framing, parity, overruns] = @totals
  reading = Reading { generation: @generation, breaks, framing, parity, overruns }
  @tracker.add(Sample { reading, began: @now, ended: @now + takes })
  while @tracker.next() is some(finding) {
    :growth(step) = finding else continue
    for counter in Counter.all { @reported[Int(counter)] += step.delta(counter) }
  }

  @now += takes + 1ms
}

// Reads the port whenever the tracker asks, until nothing is held.
fn Bench.rest(edit self) {
  @look()
  while @tracker.settles_at() is some(time) {
    @now = max(@now, time)
    @look()
  }
}

test "plain growth is found at once" {
  var bench = Bench.new(10)
  bench.totals[1] = 13
  bench.look()
  expect bench.reported == [0, 3, 0, 0] and bench.tracker.settles_at() is none
}

test "a wrap is found after exactly the settling time" {
  var bench = Bench.new(4_294_967_295)
  start = bench.now
  bench.totals[0] = 4
  bench.look()
  bench.now = start + settle - 1ms
  bench.look()
  expect bench.reported == [0, 0, 0, 0]
  bench.look()
  expect bench.reported == [5, 0, 0, 0]
}

test "a watcher that's paused in the middle of a reload doesn't see a wrap" {
  var bench = Bench.new(10)
  bench.totals[0] = 0
  bench.look(each(0s, 1m))
  bench.look(1m)
  bench.generation = 2
  bench.totals = [0; 4]
  bench.rest()
  expect bench.reported == [0, 0, 0, 0]
}

test "a watcher that starts in the middle of a reload doesn't see a wrap" {
  var bench = Bench { now: Clock.monotonic(), totals: [10; 4] }
  bench.look()
  bench.totals = [0; 4]
  bench.rest()
  expect bench.reported == [0, 0, 0, 0]
}

type FileNumber = Int where 0 <= it < 5

type Event =
  | errors(Counter, u32)
  // The files change in this order, and then any that it leaves out. Number 4 is the generation.
  | reload(order: List<FileNumber>, is_watched: Bool)

test "deltas add up to the errors, in whatever order a reload changes the files" (
  start: u32,
  events: List<Event>,
) {
  var bench = Bench.new(start), happened = [0; 4]
  for event in events {
    match event {
      :errors(counter, count) => {
        happened[Int(counter)] += count
        bench.totals[Int(counter)] +%= count
        bench.look()
      }
      :reload(order, is_watched) => {
        bench.rest()
        for file in Set.of(order + [0, 1, 2, 3, 4]) {
          if file == 4 { bench.generation += 1 } else { bench.totals[file] = 0 }
          if is_watched { bench.look() }
        }

        bench.rest()
      }
    }
  }

  bench.rest()
  expect bench.reported == happened
}
