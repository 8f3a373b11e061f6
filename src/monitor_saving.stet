// Carries a port's monitor from one run to the next.
part of monitor

pub data SavedPort {
  counts_from: Reading,
  tracker: SavedTracker,
  alarm: SavedAlarm,
  is_unreadable: Bool,  // whether that has been announced
  owed_notices: List<Notice>,
  owed_findings: List<Finding>,
  uncounted_errors: Size = 0,
}

// Whether this differs from an earlier save in nothing that the next run would notice.
pub fn SavedPort.has_only_aged(self, earlier: SavedPort) -> Bool {
  @alarm.has_only_aged(earlier.alarm) and SavedPort { ..self, alarm: earlier.alarm } == earlier
}

// There's nothing to save until the baseline is logged.
pub fn Monitor.saved(self, origin: MonotonicTime) -> SavedPort? {
  claim if result is some(port) {
    port.owed_findings == @ledger.owed_findings
      and port.owed_notices == @ledger.owed_notices
      and port.uncounted_errors == @ledger.uncounted_errors
  }

  SavedPort {
    counts_from: try @ledger.counts_from,
    tracker: try @tracker.saved(origin),
    alarm: @alarm.saved(origin),
    is_unreadable: @trouble?.is_reported == true,
    owed_notices: @ledger.owed_notices,
    owed_findings: @ledger.owed_findings,
    uncounted_errors: @ledger.uncounted_errors,
  }
}

// Where the saved times count from on this run's clock, for errors and for readings.
pub data Restart { dated_origin: MonotonicTime, read_origin: MonotonicTime, now: MonotonicTime }

// Returns none if no monitor could have saved this.
pub fn Monitor.restore(
  name: Str,
  saved: SavedPort,
  restart: Restart,
  settle: Duration,
  limit: Limit,
) -> Monitor? {
  // What the last run owed is still owed.
  claim if result is some(restored) {
    restored.name == name
      and restored.alarm.limit == limit
      and restored.ledger.counts_from == saved.counts_from
      and restored.ledger.owed_findings == saved.owed_findings
      and restored.ledger.uncounted_errors == saved.uncounted_errors
      and restored.ledger.owed_notices.first_items(saved.owed_notices.size) == saved.owed_notices
  }

  now = restart.now
  tracker = try Tracker.restore(saved.tracker, restart.read_origin, now, settle)
  (alarm, all_clear) = Alarm.restore(saved.alarm, restart.dated_origin, now, limit)
  var owed_notices = saved.owed_notices
  if all_clear is some(crossing) { owed_notices.push(:crossing(crossing, limit)) }
  lasting = Trouble { since: MonotonicTime.distant_past(), retry_at: now, is_reported: true }
  Monitor {
    name,
    tracker,
    alarm,
    ledger: Ledger.restore(
      saved.counts_from, owed_notices, saved.owed_findings, saved.uncounted_errors,
    ),
    trouble: if saved.is_unreadable { lasting } else { none },
    is_port: true,
  }
}

pub fn Monitor.log_resumed(edit self, top: Path) {
  // If a `reload` was logged before its totals had settled, only the files can say whether they
  // still count from the errors that were logged.
  if @tracker.is_reload_early() and not @ledger.owes_reload() {
    tasks.uncanceled(forever, () => @read_to_resume(top))
  }

  report.resumed(@name, @ledger.counts_from else panic("only a restored port is resumed"))
}

// Reads the port as `check` does, but owes the lines, since every `resumed` line has to come first.
fn Monitor.read_to_resume(edit self, top: Path) {
  claim try_reading.calls.size == 1 and Monitor.track.calls.size == 1
  claim Ledger.owe.calls.size == 1
  claim before try_reading(_, name) { name == old @name }
  claim before Monitor.track(_, _, given) { last try_reading returned attempt and attempt == given }
  claim before Ledger.owe(_, given) { last Monitor.track returned batch and batch == given }
  claim times_absence(old @gone_since, @gone_since)

  attempt = try_reading(top, @name)
  if @update_trouble(attempt) is some(notice) { @ledger.owe_notice(notice) }
  @ledger.owe(@track(top, attempt))
  @was_read_to_resume = true
}

// Logs the lines that are owed at the start of a run.
pub fn Monitor.log_owed(edit self) {
  claim Monitor.log.calls.size == 1
  claim before Monitor.log(_, batch) {
    batch.findings == (old @ledger).owed_findings
      and Ledger.announce.calls.size == (old @ledger).owed_notices.size
  }

  (notices, findings) = @ledger.take_owed()
  for notice in notices { @ledger.announce(@name, notice) }

  // The state file doesn't say whether this growth was found around a reload, so it may have been.
  // A port that settled as it was resumed is an exception, which NOTES.md has as an open question.
  @log(@batch_of(findings, was_unsettled: @tracker.has_new_generation() or not @was_read_to_resume))
}
