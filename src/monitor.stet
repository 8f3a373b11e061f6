// Looks after one port: reads its files, and logs what has happened.
import logging
import tasks
import ./alarm { Alarm, Crossing, Limit, SavedAlarm }
import ./counters { Reading }
import ./driver { Unreadable }
import ./report
import ./strict_log { Delivery, StrictLog }
import ./tracker { Finding, Sample, SavedTracker, Tracker }

part monitor_saving

// A file is briefly empty whenever it's rewritten, so a failure only matters if it lasts this long.
const patience = 1s

// Some failures, such as running out of file descriptors, end without any change to the files.
const retry_interval = 1s

// A run of failed readings.
data Trouble { since: MonotonicTime, retry_at: MonotonicTime, is_reported: Bool = false }

// A line that says how a port stands.
pub type Notice = crossing(Crossing, Limit) | unreadable(reason: Text) | readable

pub type Monitor {
  name: Text,
  tracker: Tracker,
  alarm: Alarm,
  trouble: Trouble? = none,
  // When this run found the folder gone, if there has been no sign of it since.
  pub readonly gone_since: MonotonicTime? = none,
  counts_from: Reading? = none,  // the generation and totals that the next deltas count from
  was_reloading: Bool = false,   // whether a new load may have been awaited when those last moved
  // What a dead log didn't take. The next run logs the notices, and then the findings.
  owed_notices: List<Notice> = [],
  owed_findings: List<Finding> = [],
  // The errors of a reading's first deltas. They count toward the rate along with its owed ones.
  uncounted_errors: Size = 0,
  // False while the name has never been a folder, as with a plain file beside the ports.
  pub readonly is_port: Bool = false,
}

pub fn Monitor.new(name: Str, settle: Duration, limit: Limit) -> Monitor {
  claim result.name == name and result.alarm.limit == limit
  claim identical(result.tracker, Tracker.new(settle))

  Monitor { name, tracker: Tracker.new(settle), alarm: Alarm.new(limit) }
}

// When to check the port again, even if its files don't change.
pub fn Monitor.due_at(self) -> MonotonicTime? {
  claim if @tracker.settles_at() is some(time) { result is some(due) and due <= time }
  claim if @alarm.clears_at() is some(time) { result is some(due) and due <= time }
  claim if @trouble is some(past) { result is some(due) and due <= past.retry_at }

  [@trouble?.retry_at, @tracker.settles_at(), @alarm.clears_at()].filter_map(time => time).min()
}

pub fn Monitor.settles_at(self) -> MonotonicTime? { @tracker.settles_at() }
pub fn Monitor.is_settling(self) -> Bool { @tracker.is_settling() }

pub fn Monitor.check(edit self, top: Path) {
  // All that the tracker finds is logged, once, and nothing else is.
  claim Monitor.log.calls.size == 1 and Tracker.add.calls.size + Tracker.miss.calls.size <= 1
  claim before Monitor.log(_, findings) {
    (every Tracker.add returned found { found == findings })
      and (every Tracker.miss returned found { found == findings })
      and (Tracker.add called or Tracker.miss called or findings == [])
  }

  // Only a whole reading of this port is given to the tracker, and each one is.
  claim before Tracker.add(_, sample) {
    last driver.read_port(_, name) returned reading
      and name == old @name
      and reading == sample.reading
  }

  claim after driver.read_port returned _ { Tracker.add called }

  // The tracker's proofs rely on `began` being no later than the reading, and `ended` no earlier.
  claim before driver.read_port(_, _) { Clock.monotonic.calls.size == 1 }
  claim before Tracker.add(_, sample) {
    Clock.monotonic.calls.map(call => call.result) == [some(sample.began), some(sample.ended)]
  }

  claim before Tracker.miss(_, began, glimpse) {
    Clock.monotonic.calls.first()?.result == began
      and last driver.glimpse_port(_, name) returned seen
      and name == old @name
      and seen == glimpse
  }

  // A port counts as gone exactly while its checks find no folder, from the first that did.
  claim (@gone_since is not none)
    == (driver.read_port failed Unreadable(:absent) and driver.glimpse_port returned :gone)
  claim if @gone_since is some(since) {
    if old @gone_since is some(first) {
      since == first
    } else {
      Clock.monotonic.calls.get(2)?.result == since
    }
  }

  @log(@take_sample(top))
}

// Logs the growth that's held, as the watcher is stopping.
pub fn Monitor.flush(edit self) {
  claim Monitor.log.calls.size == 1 and Tracker.flush.calls.size == 1
  claim before Monitor.log(_, findings) { last Tracker.flush returned found and found == findings }

  @log(@tracker.flush())
}

// When the folder will have been gone for this long.
pub fn Monitor.forgets_at(self, absence: Duration) -> MonotonicTime? {
  if @is_port { (try @gone_since) + absence } else { none }
}

pub fn Monitor.note_arrival(edit self) { @gone_since = none }

// Ends the log of a port that's due to be forgotten. Returns false if it has to be kept after all.
pub fn Monitor.sign_off(edit self, top: Path) -> Bool {
  // The port is forgotten exactly if its folder is still gone.
  claim before driver.glimpse_port(_, name) { name == old @name }
  claim before report.forgotten(name) {
    name == old @name and last driver.glimpse_port returned :gone
  }

  claim driver.glimpse_port.calls.size == 1
  claim report.forgotten.calls.size == if driver.glimpse_port returned :gone { 1 } else { 0 }

  // It's kept if a line has been lost, so that the next run can log what it owes.
  claim result == (report.forgotten called and last Delivery.has_lost_line returned false)
  claim after report.forgotten returned _ { Delivery.has_lost_line called }

  // The port's last lines may have waited any time for a slow reader, so this looks again.
  @gone_since = none
  if driver.glimpse_port(top, @name) is not :gone { return false }
  report.forgotten(@name)
  not Delivery.has_lost_line()
}

fn Monitor.take_sample(edit self, top: Path) -> List<Finding> {
  gone_since = @gone_since.take()  // Only finding the folder gone again keeps that time running.
  began = Clock.monotonic()
  reading = driver.read_port(top, @name) catch reason {
    if reason is not :absent { @is_port = true }
    if tasks.is_canceled() { return [] }
    @note_failure(reason, Clock.monotonic())
    glimpse = driver.glimpse_port(top, @name)
    if reason is :absent and glimpse is :gone { @gone_since = gone_since else Clock.monotonic() }
    return @tracker.miss(began, glimpse)
  }

  @is_port = true
  sample = Sample { reading, began, ended: Clock.monotonic() }
  if @trouble.take() is some(past) and past.is_reported { @announce(:readable) }
  @tracker.add(sample)
}

spec fn errors_in(findings: [Finding]) -> Int {
  findings.sum(finding => if finding is :growth(growth) { growth.errors } else { 0 })
}

// Logs the findings, and counts their errors toward the port's rate. If a line is lost, the rest
// are owed. The counting then waits for them, so that it gives the warning that it would have.
fn Monitor.log(edit self, findings: [Finding]) {
  // Each finding is given to the log once, in order, and just what the log didn't take is owed.
  claim Monitor.write.calls.size == findings.size
  claim before Monitor.write(writer, finding) {
    writer.name == old @name and findings.get(Monitor.write.calls.size) == finding
  }

  claim @owed_findings
    == old @owed_findings + Monitor.write.calls.filter_map(call => try call.result)

  // Unless something is owed, the alarm is then given the sum of the deltas that it hasn't had,
  // over all four counters, and nothing else.
  spec to_count = old @uncounted_errors + errors_in(findings)
  claim Alarm.update.calls.size == if @owed_findings.is_empty() { 1 } else { 0 }
  claim before Alarm.update(updated, now, errors) {
    identical(updated, old @alarm)
      and errors == to_count
      and last Clock.monotonic() returned time
      and time == now
  }

  // Otherwise each of those errors is still to be counted, once.
  claim if @owed_findings.is_empty() {
    @uncounted_errors == 0
  } else {
    identical(@alarm, old @alarm)
      and @uncounted_errors + errors_in(@owed_findings) == to_count + errors_in(old @owed_findings)
  }

  // A crossing is logged exactly when the alarm gives one.
  claim report.crossing.calls.size <= 1
  claim before report.crossing(name, crossing, limit) {
    name == old @name
      and limit == (old @alarm).limit
      and last Alarm.update returned answer
      and answer == crossing
  }

  claim after Alarm.update returned some(_) { report.crossing called }

  var logged = List<Finding>()
  for at, finding in findings {
    invariant Monitor.write.calls.size == at
    invariant @owed_findings
      == old @owed_findings + Monitor.write.calls.filter_map(call => try call.result)
    invariant @uncounted_errors + errors_in(@owed_findings)
      == old @uncounted_errors + errors_in(old @owed_findings) + errors_in(findings[..at])

    if @write(finding) is some(rest) {
      @owed_findings.push(rest)
    } else {
      logged.push(finding)
      if finding is :growth(growth) { @uncounted_errors += growth.errors }
    }
  }

  @advance_totals(logged)
  if not @owed_findings.is_empty() { return }
  if @alarm.update(Clock.monotonic(), replace(edit @uncounted_errors, 0)) is some(crossing) {
    @announce(:crossing(crossing, @alarm.limit))
  }
}

// Returns what's left of the finding, if one of its lines is lost.
fn Monitor.write(self, finding: Finding) -> Finding? {
  // A growth or a `reload` is given to the log once, under this port's name.
  claim report.growth.calls.size == if finding is :growth(_) { 1 } else { 0 }
  claim report.reload.calls.size == if finding is :reload(_, _) { 1 } else { 0 }
  claim before report.growth(name, growth) { name == @name and finding == :growth(growth) }
  claim before report.reload(name, from, to) { name == @name and finding == :reload(from, to) }

  // It only counts as logged if no line had been lost after that. What's left has all its errors.
  claim before Delivery.has_lost_line() { logging.log called }
  claim (result is none) == (last Delivery.has_lost_line returned false)
  claim if result is some(rest) {
    errors_in([rest]) == errors_in([finding]) and (finding is :growth(_) or rest == finding)
  }

  claim every report.growth returned left { result == left.map(rest => Finding.growth(rest)) }

  match finding {
    :baseline(first) => report.baseline(@name, first)
    :reload(from, to) => report.reload(@name, from, to)
    :growth(growth) => return :growth(try report.growth(@name, growth))
  }

  if Delivery.has_lost_line() { finding } else { none }
}

fn Monitor.announce(edit self, notice: Notice) {
  // The notice is given to the log, and is owed exactly if a line had been lost after that.
  claim before Delivery.has_lost_line() {
    report.crossing called or report.unreadable called or report.readable called
  }

  claim Delivery.has_lost_line.calls.size == 1
  claim @owed_notices
    == old @owed_notices + if Delivery.has_lost_line returned true { [notice] } else { [] }

  match notice {
    :crossing(crossing, limit) => report.crossing(@name, crossing, limit)
    :unreadable(reason) => report.unreadable(@name, reason)
    :readable => report.readable(@name)
  }

  if Delivery.has_lost_line() { @owed_notices.push(notice) }
}

// Around a reload the lines don't show all that has been counted, so the tracker is asked. That
// adds up its whole backlog, which is too slow to do at every reading of a busy port.
fn Monitor.advance_totals(edit self, logged: [Finding]) {
  @counts_from = moved_by(@counts_from, logged)
  if @was_reloading or logged.any(finding => finding is :reload(_, _)) {
    @counts_from = @counts_from_by_tracker() else @counts_from
  }

  @was_reloading = @tracker.has_new_generation()
}

// The tracker takes the owed findings as logged, so this leaves them out again. It's none while a
// `baseline` or a `reload` is still to come.
fn Monitor.counts_from_by_tracker(self) -> Reading? {
  if @owed_findings.any(finding => finding is :reload(_, _)) { return none }
  shown = try @counts_from
  with_owed = try moved_by(shown, @owed_findings)
  (try @tracker.counts_from()).map_totals((counter, total) => {
    if total == with_owed.total(counter) { return shown.total(counter) }

    // More is owed than the new load has only if some was the old load's, and that comes first.
    total.saturating_sub(with_owed.total(counter) -% shown.total(counter))
  })
}

// What deltas count from once these findings are logged, as far as their lines show.
fn moved_by(start: Reading?, findings: [Finding]) -> Reading? {
  var reading = start
  for finding in findings {
    reading = match finding {
      :baseline(first) => first
      :reload(_, to) => Reading { generation: to, breaks: 0, framing: 0, parity: 0, overruns: 0 }
      :growth(growth) => (try reading).map_totals((counter, total) => {
        if counter == growth.counter { total +% u32.wrap(growth.errors) } else { total }
      })
    }
  }

  reading
}

fn Monitor.note_failure(edit self, reason: Unreadable, now: MonotonicTime) {
  since = @trouble?.since else now
  has_lasted = now - since >= patience
  if has_lasted and @trouble?.is_reported != true { @announce(:unreadable(copy reason.text())) }
  retry_at = if has_lasted { now + retry_interval } else { since + patience }
  @trouble = Trouble { since, retry_at, is_reported: has_lasted }
}
