// Looks after one port: reads its files, and logs what has happened.
import tasks
import ./alarm { Alarm, Limit }
import ./counters { Counter }
import ./driver { Unreadable }
import ./report
import ./tracker { Sample, Tracker }

// A file is briefly empty whenever it's rewritten, so a failure only matters if it lasts this long.
const patience = 1s

// Some failures, such as running out of file descriptors, end without any change to the files.
const retry_interval = 1s

// A run of failed readings.
data Trouble { since: MonotonicTime, retry_at: MonotonicTime, is_reported: Bool = false }

pub type Monitor {
  name: Text,
  tracker: Tracker,
  alarm: Alarm,
  trouble: Trouble? = none,
  // False while the name has never been a folder, as with a plain file beside the ports.
  pub readonly is_port: Bool = false,
}

pub fn Monitor.new(name: Str, settle: Duration, limit: Limit) -> Monitor {
  Monitor { name, tracker: Tracker.new(settle), alarm: Alarm.new(limit) }
}

// When to check the port again, even if its files don't change.
pub fn Monitor.due_at(self) -> MonotonicTime? {
  next_reading = @trouble?.retry_at else @tracker.settles_at()
  [next_reading, @alarm.clears_at()].filter_map(time => time).min()
}

pub fn Monitor.is_settling(self) -> Bool { @tracker.settles_at() is not none }

pub fn Monitor.check(edit self, top: Path) {
  @take_sample(top)
  errors = @report_findings()
  if @alarm.update(Clock.monotonic(), errors) is some(crossing) {
    report.crossing(@name, crossing, @alarm.limit)
  }
}

fn Monitor.take_sample(edit self, top: Path) {
  began = Clock.monotonic()
  reading = driver.read_port(top, @name) catch reason {
    if reason is not :absent { @is_port = true }
    if not tasks.is_canceled() { @note_failure(reason, Clock.monotonic()) }
    return
  }

  @is_port = true
  @tracker.add(Sample { reading, began, ended: Clock.monotonic() })
  if @trouble.take() is some(past) and past.is_reported { report.readable(@name) }
}

// Returns the sum of the deltas that it logged.
fn Monitor.report_findings(edit self) -> Size {
  var errors = 0
  while @tracker.next() is some(finding) {
    match finding {
      :baseline(first) => report.baseline(@name, first)
      :growth(step) => {
        report.growth(@name, step)
        errors += Counter.all.sum(counter => step.delta(counter))
      }
    }
  }

  errors
}

fn Monitor.note_failure(edit self, reason: Unreadable, now: MonotonicTime) {
  since = @trouble?.since else now
  has_lasted = now - since >= patience
  if has_lasted and @trouble?.is_reported != true { report.unreadable(@name, reason) }
  @trouble = Trouble { since, retry_at: now + retry_interval, is_reported: has_lasted }
}
