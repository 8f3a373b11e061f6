// Looks after one port: reads its files, and logs what has happened.
import tasks
import ./driver
import ./report
import ./tracker { Sample, Tracker }

pub type Monitor { name: Text, tracker: Tracker, is_failing: Bool = false }

pub fn Monitor.new(name: Str, settle: Duration) -> Monitor {
  Monitor { name, tracker: Tracker.new(settle) }
}

// When to check the port again, even if its files don't change.
pub fn Monitor.due_at(self) -> MonotonicTime? {
  if @is_failing { none } else { @tracker.settles_at() }
}

pub fn Monitor.check(edit self, top: Path) {
  began = Clock.monotonic()
  reading = driver.read_port(top, @name) catch reason {
    @is_failing = true
    if reason is not :absent and not tasks.is_canceled() { report.unreadable(@name, reason) }
    return
  }

  @is_failing = false
  @tracker.add(Sample { reading, began, ended: Clock.monotonic() })
  while @tracker.next() is some(finding) {
    match finding {
      :baseline(first) => report.baseline(@name, first)
      :growth(step) => report.growth(@name, step)
    }
  }
}
