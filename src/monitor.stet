// Looks after one port: reads its files, and logs what has happened.
import tasks
import ./alarm { Alarm, Limit, SavedAlarm }
import ./counters { Reading }
import ./driver { Unreadable }
import ./ledger { Batch, Ledger, Notice, has_reload, sum_of_deltas }
import ./report
import ./strict_log { Delivery }
import ./tracker { Finding, Sample, SavedTracker, Tracker }

part monitor_saving

// A file is briefly empty whenever it's rewritten, so a failure only matters if it lasts this long.
const patience = 1s

// Some failures, such as running out of file descriptors, end without any change to the files.
const retry_interval = 1s

// A run of failed readings.
data Trouble { since: MonotonicTime, retry_at: MonotonicTime, is_reported: Bool = false }

// What came of trying to read a port.
type Attempt =
  | read(Sample)
  | failed(reason: Unreadable, began: MonotonicTime, ended: MonotonicTime)
  | canceled(Unreadable)  // The task was canceled, which makes its file calls fail.

pub type Monitor {
  name: Text,
  tracker: Tracker,
  alarm: Alarm,
  ledger: Ledger = Ledger.new(),
  trouble: Trouble? = none,
  // When this run found the folder gone, if there has been no sign of it since.
  pub readonly gone_since: MonotonicTime? = none,
  // False while the name has never been a folder, as with a plain file beside the ports.
  pub readonly is_port: Bool = false,
  // Whether it was read before its `resumed` line. `log_owed` says why that matters.
  was_read_to_resume: Bool = false,
}

pub fn Monitor.new(name: Str, settle: Duration, limit: Limit) -> Monitor {
  claim result.name == name and result.alarm.limit == limit
  claim identical(result.tracker, Tracker.new(settle))

  Monitor { name, tracker: Tracker.new(settle), alarm: Alarm.new(limit) }
}

// When to check the port again, even if its files don't change.
pub fn Monitor.due_at(self) -> MonotonicTime? {
  claim if @tracker.settles_at() is some(time) { result is some(due) and due <= time }
  claim if @alarm.clears_at() is some(time) { result is some(due) and due <= time }
  claim if @trouble is some(past) { result is some(due) and due <= past.retry_at }

  [@trouble?.retry_at, @tracker.settles_at(), @alarm.clears_at()].filter_map(time => time).min()
}

pub fn Monitor.settles_at(self) -> MonotonicTime? { @tracker.settles_at() }
pub fn Monitor.is_settling(self) -> Bool { @tracker.is_settling() }

// A port counts as gone exactly while its readings find no folder, from the first that did.
spec fn times_absence(earlier: MonotonicTime?, later: MonotonicTime?) -> Bool {
  (later is not none)
      == (driver.read_port failed Unreadable(:absent) and driver.glimpse_port returned :gone)
    and if later is some(since) {
      if earlier is some(first) {
        since == first
      } else {
        Clock.monotonic.calls.get(2)?.result == since
      }
    } else {
      true
    }
}

// Reads the port, and logs what has happened.
pub fn Monitor.check(edit self, top: Path) {
  // The port is read once. All that the tracker finds in that is logged, once, and nothing else is.
  claim try_reading.calls.size == 1 and Monitor.track.calls.size == 1
  claim Monitor.log.calls.size == 1
  claim before try_reading(_, name) { name == old @name }
  claim before Monitor.track(_, _, given) { last try_reading returned attempt and attempt == given }
  claim before Monitor.log(_, given) { last Monitor.track returned batch and batch == given }
  claim times_absence(old @gone_since, @gone_since)

  attempt = try_reading(top, @name)
  if @update_trouble(attempt) is some(notice) { @ledger.announce(@name, notice) }
  @log(@track(top, attempt))
}

// Logs all that's held and needs no other reading, since the watcher is stopping or the port is
// about to be forgotten.
pub fn Monitor.flush(edit self) {
  claim Monitor.log.calls.size == 1 and Tracker.flush.calls.size == 1
  claim before Monitor.log(_, batch) {
    last Tracker.flush returned found and found == batch.findings
  }

  findings = @tracker.flush()
  @log(@batch_of(findings, @tracker.has_new_generation()))
}

// When the folder will have been gone for this long.
pub fn Monitor.forgets_at(self, absence: Duration) -> MonotonicTime? {
  if @is_port { (try @gone_since) + absence } else { none }
}

pub fn Monitor.note_arrival(edit self) { @gone_since = none }

// Ends the log of a port that's due to be forgotten. Returns false if it has to be kept after all.
pub fn Monitor.sign_off(edit self, top: Path) -> Bool {
  // The port is forgotten exactly if its folder is still gone.
  claim before driver.glimpse_port(_, name) { name == old @name }
  claim before report.forgotten(name) {
    name == old @name and last driver.glimpse_port returned :gone
  }

  claim driver.glimpse_port.calls.size == 1
  claim report.forgotten.calls.size == if driver.glimpse_port returned :gone { 1 } else { 0 }

  // It's kept if a line has been lost, so that the next run can log what it owes.
  claim result == (report.forgotten called and last Delivery.has_lost_line returned false)
  claim after report.forgotten returned _ { Delivery.has_lost_line called }

  // The port's last lines may have waited any time for a slow reader, so this looks again.
  @gone_since = none
  if driver.glimpse_port(top, @name) is not :gone { return false }
  report.forgotten(@name)
  not Delivery.has_lost_line()
}

fn try_reading(top: Path, name: Str) -> Attempt {
  // Only a whole reading of this port makes a sample, and each one does.
  claim driver.read_port.calls.size == 1
  claim before driver.read_port(_, given) { given == name }
  claim (result is :read(_)) == (driver.read_port returned _)
  claim if result is :read(sample) {
    last driver.read_port returned found and found == sample.reading
  }

  // The tracker's proofs rely on `began` being no later than the reading, and `ended` no earlier.
  claim before driver.read_port(_, _) { Clock.monotonic.calls.size == 1 }
  claim if result is :read(sample) {
    Clock.monotonic.calls.map(call => call.result) == [some(sample.began), some(sample.ended)]
  }

  claim if result is :failed(_, began, _) { Clock.monotonic.calls.first()?.result == began }

  began = Clock.monotonic()
  reading = driver.read_port(top, name) catch reason {
    return if tasks.is_canceled() {
      :canceled(reason)
    } else {
      :failed(reason, began, Clock.monotonic())
    }
  }

  :read(Sample { reading, began, ended: Clock.monotonic() })
}

// Returns a notice if the port's failures have now lasted, or if those that had are over.
fn Monitor.update_trouble(edit self, attempt: Attempt) -> Notice? {
  was_reported = @trouble?.is_reported == true
  match attempt {
    :read(_) => {
      @trouble = none
      if was_reported { :readable } else { none }
    }
    :failed(reason, _, now) => {
      since = @trouble?.since else now
      has_lasted = now - since >= patience
      retry_at = if has_lasted { now + retry_interval } else { since + patience }
      @trouble = Trouble { since, retry_at, is_reported: has_lasted }
      if has_lasted and not was_reported { :unreadable(copy reason.text()) } else { none }
    }
    :canceled(_) => none
  }
}

// Gives the attempt to the tracker, and notes whether the port's folder is there.
fn Monitor.track(edit self, top: Path, attempt: Attempt) -> Batch {
  // The batch has all that the tracker finds, and nothing else.
  claim Tracker.add.calls.size == if attempt is :read(_) { 1 } else { 0 }
  claim Tracker.miss.calls.size == if attempt is :failed(_, _, _) { 1 } else { 0 }
  claim (every Tracker.add returned found { found == result.findings })
    and (every Tracker.miss returned found { found == result.findings })
    and (Tracker.add called or Tracker.miss called or result.findings == [])

  // The tracker is given just what was seen of this port.
  claim before Tracker.add(_, sample) { attempt == :read(sample) }
  claim before Tracker.miss(_, given, glimpse) {
    attempt is :failed(_, began, _)
      and began == given
      and last driver.glimpse_port(_, name) returned seen
      and name == old @name
      and seen == glimpse
  }

  if attempt is not :failed(:absent, _, _) | :canceled(:absent) { @is_port = true }
  gone_since = @gone_since.take()  // Only finding the folder gone again keeps that time running.
  was_unsettled = @tracker.has_new_generation()
  findings: List<Finding> = match attempt {
    :read(sample) => @tracker.add(sample)
    :failed(reason, began, _) => {
      glimpse = driver.glimpse_port(top, @name)
      if reason is :absent and glimpse is :gone { @gone_since = gone_since else Clock.monotonic() }
      @tracker.miss(began, glimpse)
    }
    :canceled(_) => []
  }

  @batch_of(findings, was_unsettled)
}

// `was_unsettled` is whether the tracker was waiting for a new load when it began to find these.
// Only around a reload does a batch have the tracker's totals. They add up its whole backlog, which
// is too slow for every reading of a busy port, and at other times the deltas say as much.
fn Monitor.batch_of(self, take findings: List<Finding>, was_unsettled: Bool) -> Batch {
  is_around_reload = was_unsettled or has_reload(findings)
  Batch { findings, leads_to: if is_around_reload { @tracker.passed_on() } else { none } }
}

// Logs the findings, and counts their errors toward the port's rate.
fn Monitor.log(edit self, batch: Batch) {
  claim Ledger.log.calls.size == 1
  claim before Ledger.log(kept, name, given) {
    identical(kept, old @ledger) and name == old @name and given == batch
  }

  // Unless something is owed, the alarm is then given the sum of the deltas that it hasn't had,
  // over all four counters, and nothing else.
  spec earlier = old @ledger
  spec to_count = earlier.uncounted_errors + sum_of_deltas(batch.findings)
  claim Alarm.update.calls.size == if @ledger.owed_findings.is_empty() { 1 } else { 0 }
  claim before Alarm.update(updated, now, errors) {
    identical(updated, old @alarm)
      and errors == to_count
      and last Clock.monotonic() returned time
      and time == now
  }

  // Otherwise each of those errors is still to be counted, once.
  claim if @ledger.owed_findings.is_empty() {
    @ledger.uncounted_errors == 0
  } else {
    identical(@alarm, old @alarm)
      and @ledger.uncounted_errors + sum_of_deltas(@ledger.owed_findings)
        == to_count + sum_of_deltas(earlier.owed_findings)
  }

  // A crossing is logged exactly when the alarm gives one.
  claim report.crossing.calls.size <= 1
  claim before report.crossing(name, crossing, limit) {
    name == old @name
      and limit == (old @alarm).limit
      and last Alarm.update returned answer
      and answer == crossing
  }

  claim after Alarm.update returned some(_) { report.crossing called }

  errors = @ledger.log(@name, batch) else return
  if @alarm.update(Clock.monotonic(), errors) is some(crossing) {
    @ledger.announce(@name, :crossing(crossing, @alarm.limit))
  }
}
