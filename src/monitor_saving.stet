// Carries a port's monitor from one run to the next.
part of monitor

pub data SavedPort {
  counts_from: Reading,
  tracker: SavedTracker,
  alarm: SavedAlarm,
  is_unreadable: Bool,  // whether that has been announced
  owed_notices: List<Notice>,
  owed_findings: List<Finding>,
  uncounted_errors: Size = 0,
}

// Whether this differs from an earlier save in nothing that the next run would notice.
pub fn SavedPort.has_only_aged(self, earlier: SavedPort) -> Bool {
  @alarm.has_only_aged(earlier.alarm) and SavedPort { ..self, alarm: earlier.alarm } == earlier
}

// There's nothing to save until the baseline is logged.
pub fn Monitor.saved(self, origin: MonotonicTime) -> SavedPort? {
  claim if result is some(port) {
    port.owed_findings == @owed_findings
      and port.owed_notices == @owed_notices
      and port.uncounted_errors == @uncounted_errors
  }

  SavedPort {
    counts_from: try @counts_from,
    tracker: try @tracker.saved(origin),
    alarm: @alarm.saved(origin),
    is_unreadable: @trouble?.is_reported == true,
    owed_notices: @owed_notices,
    owed_findings: @owed_findings,
    uncounted_errors: @uncounted_errors,
  }
}

// Where the saved times count from on this run's clock, for errors and for readings.
pub data Restart { dated_origin: MonotonicTime, read_origin: MonotonicTime, now: MonotonicTime }

// Returns none if no monitor could have saved this.
pub fn Monitor.restore(
  name: Str,
  saved: SavedPort,
  restart: Restart,
  settle: Duration,
  limit: Limit,
) -> Monitor? {
  // What the last run owed is still owed.
  claim if result is some(restored) {
    restored.name == name
      and restored.alarm.limit == limit
      and restored.counts_from == saved.counts_from
      and restored.owed_findings == saved.owed_findings
      and restored.uncounted_errors == saved.uncounted_errors
      and restored.owed_notices.first_items(saved.owed_notices.size) == saved.owed_notices
  }

  now = restart.now
  tracker = try Tracker.restore(saved.tracker, restart.read_origin, now, settle)
  (alarm, all_clear) = Alarm.restore(saved.alarm, restart.dated_origin, now, limit)
  var owed_notices = saved.owed_notices
  if all_clear is some(crossing) { owed_notices.push(:crossing(crossing, limit)) }
  lasting = Trouble { since: MonotonicTime.distant_past(), retry_at: now, is_reported: true }
  Monitor {
    name,
    tracker,
    alarm,
    trouble: if saved.is_unreadable { lasting } else { none },
    counts_from: saved.counts_from,
    was_reloading: true,
    owed_notices,
    owed_findings: saved.owed_findings,
    uncounted_errors: saved.uncounted_errors,
    is_port: true,
  }
}

pub fn Monitor.log_resumed(edit self, top: Path) {
  // If a `reload` was logged before its totals had settled, only the files can say whether they
  // still count from the errors that were logged. What this reading finds is owed until later.
  if @tracker.has_new_generation() and @counts_from_by_tracker() is not none {
    with Log, Delivery = StrictLog.closed() { tasks.uncanceled(forever, () => @check(top)) }
  }

  report.resumed(@name, @counts_from else panic("only a restored port is resumed"))
}

// Logs the lines that are owed at the start of a run.
pub fn Monitor.log_owed(edit self) {
  claim Monitor.log.calls.size == 1
  claim before Monitor.log(_, findings) {
    findings == old @owed_findings and Monitor.announce.calls.size == (old @owed_notices).size
  }

  for notice in replace(edit @owed_notices, []) { @announce(notice) }

  @log(replace(edit @owed_findings, []))
}
