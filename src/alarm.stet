// Says when a port's rate of errors crosses its threshold.

// The rate is too high while the last `window` of time has more than `threshold` errors.
pub data Limit { threshold: Size, window: Window }

pub type Window = Duration where it > 0s

pub type Crossing = over(errors: Int) | back_within

// The errors that one reading found.
data Burst { at: MonotonicTime, errors: Size }

// `bursts` has the window's errors, oldest first. Above the threshold it has only the newest that
// are enough to exceed it, so a line that fails badly doesn't fill the memory.
pub type Alarm {
  pub readonly limit: Limit,
  bursts: Deque<Burst> = Deque(),
  errors: Int = 0,  // the sum of `bursts`
}

pub fn Alarm.new(limit: Limit) -> Alarm { Alarm { limit } }

fn Alarm.is_over(self) -> Bool { @errors > @limit.threshold }

// When the rate will be back within the threshold, if there are no more errors.
pub fn Alarm.clears_at(self) -> MonotonicTime? {
  if @is_over() { (try @bursts.first()).at + @limit.window } else { none }
}

// Counts the errors that were found now, which may be none.
pub fn Alarm.update(edit self, now: MonotonicTime, errors: Size) -> Crossing? {
  was_over = @is_over()
  if errors > 0 {
    @bursts.push_back(Burst { at: now, errors })
    @errors += errors
  }

  while @bursts.first() is some(oldest) and now - oldest.at >= @limit.window {
    @errors -= oldest.errors
    @bursts.pop_front()
  }

  in_window = @errors
  while @bursts.first() is some(oldest) and @errors - oldest.errors > @limit.threshold {
    @errors -= oldest.errors
    @bursts.pop_front()
  }

  if @is_over() == was_over { none } else if was_over { :back_within } else { :over(in_window) }
}
