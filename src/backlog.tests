import ./counters { Reading }

// A backlog of these parity totals, whose changes are due 1s, 2s and so on after `start`.
fn backlog_of(totals: [u32], start: MonotonicTime) -> Backlog {
  readings = totals.map(parity => {
    Reading { generation: 1, breaks: 0, framing: 0, parity, overruns: 0 }
  })

  var backlog = Backlog {}
  for i in 1..readings.size {
    backlog.add(Step { earlier: readings[i - 1], later: readings[i] }, start + 1s * i)
  }

  backlog
}

fn rise(errors: Size, total: u32) -> Growth { Growth { counter: :parity, errors, total } }

test "growth is released in order as it comes due, and a fall as a wrap" {
  start = Clock.monotonic()
  var backlog = backlog_of([4_294_967_290, 4_294_967_294, 4_294_967_294, 1], start)
  expect backlog.confirm(start + 999ms) == [] and backlog.has_fall()
  expect backlog.confirm(start + 1s) == [rise(4, 4_294_967_294)]
  expect backlog.next_due_after(start + 1s) == start + 3s
  expect backlog.confirm(start + 3s) == [Growth { ..rise(3, 1), fell_from: 4_294_967_294 }]
  expect backlog.first_due_at() is none
}

test "a rise that's released early isn't released again, and a fall isn't released early" {
  start = Clock.monotonic()
  var backlog = backlog_of([4_294_967_290, 4_294_967_295, 0, 2], start)
  expect backlog.release_rises(start + 3s) == [rise(5, 4_294_967_295), rise(2, 2)]
  expect backlog.release_rises(start + 3s) == []
  expect backlog.confirm(start + 3s) == [Growth { ..rise(1, 0), fell_from: 4_294_967_295 }]
}

test "a reset releases the rises before it, and the new load counts from 0" {
  start = Clock.monotonic()
  var backlog = backlog_of([5, 20, 3, 4], start)
  expect backlog.take_fall_as_reset(:breaks) == []
  expect backlog.take_fall_as_reset(:parity) == [rise(15, 20)] and not backlog.has_fall()
  backlog.start_load(:parity, 4, start)
  expect combined(backlog.confirm(start + 3s)) == [rise(4, 4)]
}

test "a new load's total includes a rise that was released early, unless that was closed" {
  start = Clock.monotonic()
  var backlog = backlog_of([2, 6], start)
  expect backlog.release_rises(start + 1s) == [rise(4, 6)]
  (closed_at, rest) = each((start, 2), (start + 1s, 6))
  expect backlog.close_load(closed_at) == []
  backlog.start_load(:parity, 6, start)
  expect backlog.confirm(start + 1s) == [rise(rest, 6)]
}

test "rises are joined within a counter, and never to a wrap" {
  breaks = Growth { counter: :breaks, errors: 1, total: 1 }
  wrap = Growth { ..rise(9, 0), fell_from: 4_294_967_287 }
  expect combined([rise(1, 5), breaks, rise(2, 7), wrap, rise(3, 3)])
    == [breaks, rise(3, 7), wrap, rise(3, 3)]
}
