// Looks after one port: reads its files, and logs what has happened.
import tasks
import ./alarm { Alarm, Limit }
import ./driver { Unreadable }
import ./report
import ./tracker { Finding, Sample, Tracker }

// A file is briefly empty whenever it's rewritten, so a failure only matters if it lasts this long.
const patience = 1s

// Some failures, such as running out of file descriptors, end without any change to the files.
const retry_interval = 1s

// A run of failed readings.
data Trouble { since: MonotonicTime, retry_at: MonotonicTime, is_reported: Bool = false }

pub type Monitor {
  name: Text,
  tracker: Tracker,
  alarm: Alarm,
  trouble: Trouble? = none,
  // False while the name has never been a folder, as with a plain file beside the ports.
  pub readonly is_port: Bool = false,
}

pub fn Monitor.new(name: Str, settle: Duration, limit: Limit) -> Monitor {
  Monitor { name, tracker: Tracker.new(settle), alarm: Alarm.new(limit) }
}

// When to check the port again, even if its files don't change.
pub fn Monitor.due_at(self) -> MonotonicTime? {
  [@trouble?.retry_at, @tracker.settles_at(), @alarm.clears_at()].filter_map(time => time).min()
}

pub fn Monitor.settles_at(self) -> MonotonicTime? { @tracker.settles_at() }
pub fn Monitor.is_settling(self) -> Bool { @tracker.is_settling() }

pub fn Monitor.check(edit self, top: Path) { @log(@take_sample(top)) }

// Logs the growth that's held, as the watcher is stopping.
pub fn Monitor.flush(edit self) { @log(@tracker.flush()) }

fn Monitor.take_sample(edit self, top: Path) -> List<Finding> {
  began = Clock.monotonic()
  reading = driver.read_port(top, @name) catch reason {
    if reason is not :absent { @is_port = true }
    if tasks.is_canceled() { return [] }
    @note_failure(reason, Clock.monotonic())
    return @tracker.miss(began, driver.glimpse_port(top, @name))
  }

  @is_port = true
  sample = Sample { reading, began, ended: Clock.monotonic() }
  if @trouble.take() is some(past) and past.is_reported { report.readable(@name) }
  @tracker.add(sample)
}

// Logs the findings, and counts their errors toward the port's rate.
fn Monitor.log(edit self, findings: [Finding]) {
  var errors = 0
  for finding in findings {
    match finding {
      :baseline(first) => report.baseline(@name, first)
      :reload(from, to) => report.reload(@name, from, to)
      :growth(growth) => {
        report.growth(@name, growth)
        errors += growth.errors
      }
    }
  }

  if @alarm.update(Clock.monotonic(), errors) is some(crossing) {
    report.crossing(@name, crossing, @alarm.limit)
  }
}

fn Monitor.note_failure(edit self, reason: Unreadable, now: MonotonicTime) {
  since = @trouble?.since else now
  has_lasted = now - since >= patience
  if has_lasted and @trouble?.is_reported != true { report.unreadable(@name, reason) }
  retry_at = if has_lasted { now + retry_interval } else { since + patience }
  @trouble = Trouble { since, retry_at, is_reported: has_lasted }
}
