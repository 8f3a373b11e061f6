test "reaching the threshold is allowed, and passing it warns once" {
  start = Clock.monotonic()
  var alarm = Alarm.new(Limit { threshold: 10, window: 1m })
  expect alarm.update(start, 10) is none and alarm.clears_at() is none
  expect alarm.update(start + 1s, 1) == :over(11)
  expect alarm.update(start + 2s, 1) is none
  expect alarm.clears_at() == start + 1m
  expect alarm.update(start + 1m - 1us, 0) is none
  expect alarm.update(start + 1m, 0) == :back_within
}

test "a threshold of 0 warns of the first error, however long the window" {
  var alarm = Alarm.new(Limit { threshold: 0, window: each(1us, forever) })
  expect alarm.update(Clock.monotonic(), 0) is none
  expect alarm.update(Clock.monotonic(), 1) == :over(1)
}

test "a line that keeps failing takes no more memory" {
  start = Clock.monotonic()
  var alarm = Alarm.new(Limit { threshold: 10, window: 24h })
  for i in 0..10_000 { _ = alarm.update(start + 1ms * i, 1) }
  expect alarm.bursts.size == 11
}

type Few = Int where 0 <= it <= 6

// Each reading is a number of seconds since the last one, and its errors.
test "agrees with counting the whole history" (threshold: Few, readings: List<(Few, Few)>) {
  start = Clock.monotonic()
  var alarm = Alarm.new(Limit { threshold: threshold * 2, window: 5s })
  var history = List<(Int, Int)>(), second = 0, was_over = false
  for (gap, errors) in readings {
    second += gap
    history.push((second, errors))
    count = count_in_window(history, second)
    is_over = count > threshold * 2
    expected: Crossing? = match (was_over, is_over) {
      (false, true) => :over(count)
      (true, false) => :back_within
      else => none
    }

    expect alarm.update(start + 1s * second, errors) == expected
    was_over = is_over

    var clears = second
    while count_in_window(history, clears) > threshold * 2 { clears += 1 }
    expect alarm.clears_at() == if is_over { start + 1s * clears } else { none }
  }
}

fn count_in_window(history: [(Int, Int)], now: Int) -> Int {
  history.sum(((second, errors)) => if second > now - 5 { errors } else { 0 })
}

test "an alarm that's restored before each reading is one that was only paused" (
  threshold: Few,
  readings: List<(Few, Few)>,
) {
  start = Clock.monotonic()
  limit = Limit { threshold: threshold * 2, window: 5s }
  var paused = Alarm.new(limit), restarted = Alarm.new(limit), now = start
  for (gap, errors) in readings {
    now += 1s * gap
    (restored, crossing) = Alarm.restore(restarted.saved(start), start, now, limit)
    restarted = restored
    expect crossing == paused.update(now, 0)
    expect restarted.update(now, errors) == paused.update(now, errors)
    expect restarted.clears_at() == paused.clears_at()
  }
}

test "errors that are dated in the future count from the start" {
  start = Clock.monotonic()
  var alarm = Alarm.new(Limit { threshold: 10, window: 1m })
  _ = alarm.update(start, 6)
  _ = alarm.update(start + 1s, 6)
  (restored, crossing) = Alarm.restore(alarm.saved(start), start + 24h, start, alarm.limit)
  expect crossing is none and restored.clears_at() == start + 1m
}

test "with another limit the rate starts from 0, and a warning is cleared" {
  start = Clock.monotonic()
  var alarm = Alarm.new(Limit { threshold: 10, window: 1m })
  errors = each(10, 11)
  _ = alarm.update(start, errors)
  limit = each(Limit { threshold: 5, window: 1m }, Limit { threshold: 10, window: 2m })
  (restored, crossing) = Alarm.restore(alarm.saved(start), start, start, limit)
  expect crossing == if errors > 10 { :back_within } else { none }
  expect restored.errors == 0 and restored.limit == limit
}

test "errors that age out are no change, unless they bring the rate back" {
  start = Clock.monotonic()
  var alarm = Alarm.new(Limit { threshold: 10, window: 1m })
  errors = each(10, 11)
  _ = alarm.update(start, errors)
  earlier = alarm.saved(start)
  _ = alarm.update(start + 1m, 0)
  expect alarm.saved(start).has_only_aged(earlier) == (errors == 10)
  _ = alarm.update(start + 1m, errors)
  expect not alarm.saved(start).has_only_aged(earlier)
}
