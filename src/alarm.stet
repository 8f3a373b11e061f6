// Says when a port's rate of errors crosses its threshold.

// The rate is too high while the last `window` of time has more than `threshold` errors.
pub data Limit { threshold: Size, window: Window }

pub type Window = Duration where it > 0s

pub type Crossing = over(errors: Int) | back_within

// The errors that one reading found.
data Burst { at: MonotonicTime, errors: Size } where errors > 0

// `bursts` has the window's errors, oldest first. Above the threshold it has only the newest that
// are enough to exceed it, so a line that fails badly doesn't fill the memory.
pub type Alarm {
  pub readonly limit: Limit,
  bursts: Deque<Burst> = Deque(),
  errors: Int = 0,
  dropped: ProofOnly<List<Burst>> = proof_only([]),  // the bursts before `bursts`
  updated_at: MonotonicTime = MonotonicTime.distant_past(),
}
  claim @errors == @bursts.items().sum(burst => burst.errors)
  claim is_in_order(@dropped, @bursts.items(), @updated_at)
  claim every burst in @bursts.items() { is_recent(burst, @updated_at, @limit.window) }
  claim @errors > @limit.threshold
    or every burst in @dropped { not is_recent(burst, @updated_at, @limit.window) }

spec fn is_recent(burst: Burst, now: MonotonicTime, window: Duration) -> Bool {
  now - burst.at < window
}

spec fn is_in_order(dropped: [Burst], kept: [Burst], now: MonotonicTime) -> Bool {
  (every i in 0..kept.size {
    every j in i..kept.size { kept[i].at <= kept[j].at <= now }
  })
    and every past in dropped {
      past.at <= now and every burst in kept { past.at <= burst.at }
    }
}

// Every burst that the alarm was ever given.
spec fn Alarm.history(self) -> [Burst] { @dropped + @bursts.items() }

// How many of all those errors are in the window at this time.
spec fn Alarm.rate_at(self, time: MonotonicTime) -> Int {
  @history().sum(burst => if is_recent(burst, time, @limit.window) { burst.errors } else { 0 })
}

spec fn Alarm.rate(self) -> Int { @rate_at(@updated_at) }

// Dropping bursts never changes which side of the threshold the rate is on.
proof fn dropping_is_safe(alarm: Alarm) {
  claim alarm.is_over() == (alarm.rate() > alarm.limit.threshold)
}

pub fn Alarm.new(limit: Limit) -> Alarm { Alarm { limit } }

fn Alarm.is_over(self) -> Bool { @errors > @limit.threshold }

// When the rate will be back within the threshold, if there are no more errors.
pub fn Alarm.clears_at(self) -> MonotonicTime? {
  // There's such a time whenever the rate is too high, and the rate doesn't come back before it.
  claim (result is not none) == (@rate() > @limit.threshold)
  claim every time: MonotonicTime {
    if result is some(clear) and time < clear { @rate_at(time) > @limit.threshold }
  }

  if @is_over() { (try @bursts.first()).at + @limit.window } else { none }
}

// Counts the errors that were found now, which may be none.
pub fn Alarm.update(edit self, now: MonotonicTime, errors: Size) -> Crossing? {
  require now >= @updated_at
  claim @updated_at == now and @limit == old @limit
  claim @history() == old @history() + if errors > 0 { [Burst { at: now, errors }] } else { [] }

  // There's a warning exactly when the rate has gone over, and an all-clear when it has come back.
  spec was_too_high = old (@rate() > @limit.threshold)
  claim (result is some(:over(_))) == (not was_too_high and @rate() > @limit.threshold)
  claim (result is some(:back_within)) == (was_too_high and @rate() <= @limit.threshold)

  proof dropping_is_safe(self)
  was_over = @is_over()
  @updated_at = now
  if errors > 0 {
    @bursts.push_back(Burst { at: now, errors })
    @errors += errors
  }

  spec whole = @dropped + @bursts.items()
  while @bursts.first() is some(oldest) and now - oldest.at >= @limit.window {
    invariant @dropped + @bursts.items() == whole and is_in_order(@dropped, @bursts.items(), now)

    @errors -= oldest.errors
    @dropped = proof_only(@dropped + [oldest])
    @bursts.pop_front()
  }

  in_window = @errors
  while @bursts.first() is some(oldest) and @errors - oldest.errors > @limit.threshold {
    invariant @dropped + @bursts.items() == whole and is_in_order(@dropped, @bursts.items(), now)
    invariant @errors == @bursts.items().sum(burst => burst.errors)

    @errors -= oldest.errors
    @dropped = proof_only(@dropped + [oldest])
    @bursts.pop_front()
  }

  proof dropping_is_safe(self)
  if @is_over() == was_over { none } else if was_over { :back_within } else { :over(in_window) }
}

// An alarm as it's carried to the next run. Each time is a Duration since an `origin`.
pub data SavedAlarm { limit: Limit, bursts: List<SavedBurst> }
  where bursts.map(burst => burst.at).is_sorted()

pub data SavedBurst { at: Duration, errors: Size } where errors > 0

pub fn Alarm.saved(self, origin: MonotonicTime) -> SavedAlarm {
  // A port that stands warned is saved so, and no other is.
  claim result.limit == @limit and result.is_over() == (@rate() > @limit.threshold)

  bursts = @bursts.map(burst => SavedBurst { at: burst.at - origin, errors: burst.errors })
  SavedAlarm { limit: @limit, bursts }
}

// Whether this differs from an earlier save only by errors that have aged out, with no crossing.
pub fn SavedAlarm.has_only_aged(self, earlier: SavedAlarm) -> Bool {
  @limit == earlier.limit
    and @bursts == earlier.bursts.last_items(@bursts.size)
    and @is_over() == earlier.is_over()
}

fn SavedAlarm.is_over(self) -> Bool { @bursts.sum(burst => burst.errors) > @limit.threshold }

// Returns the alarm for this run, and the all-clear if one is due at its start.
pub fn Alarm.restore(
  saved: SavedAlarm,
  origin: MonotonicTime,
  now: MonotonicTime,
  limit: Limit,
) -> (Alarm, Crossing?) {
  claim result.0.limit == limit and result.1 is not some(:over(_))

  // Each saved error is counted once, at its own time or else now, unless the limit has changed.
  claim result.0.history()
    == if limit == saved.limit {
      saved.bursts.map(burst => Burst { at: min(origin + burst.at, now), errors: burst.errors })
    } else {
      []
    }

  if limit != saved.limit {
    return (Alarm.new(limit), if saved.is_over() { :back_within } else { none })
  }

  // The crossings of this replay were the last run's.
  var alarm = Alarm.new(limit)
  for burst in saved.bursts { _ = alarm.update(min(origin + burst.at, now), burst.errors) }
  crossing = alarm.update(now, 0)
  (alarm, crossing)
}
