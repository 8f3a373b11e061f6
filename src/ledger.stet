// What the log has shown of one port, and what it still owes.
//
// Growth is first *held* by the tracker, and then *passed on* to here. It's *logged* if the log
// takes its lines, and otherwise *owed* to the next run.
import logging
import ./alarm { Crossing, Limit }
import ./counters { Reading }
import ./report
import ./strict_log { Delivery }
import ./tracker { Finding }

// A line that says how a port stands.
pub type Notice = crossing(Crossing, Limit) | unreadable(reason: Text) | readable

// Findings that a tracker has passed on together. Around a reload their deltas don't add up to the
// new totals, since a rise may have changed loads after it was passed on. So the batch then has the
// totals that they lead to as well.
pub data Batch { findings: List<Finding>, leads_to: Reading? = none }

pub type Ledger {
  // The generation and totals that the log's next deltas count from, once it has the baseline.
  pub readonly counts_from: Reading? = none,
  // What a dead log didn't take. The next run logs the notices, and then the findings.
  pub readonly owed_notices: List<Notice> = [],
  pub readonly owed_findings: List<Finding> = [],
  // The errors of a batch's first deltas. They count toward the rate along with its owed ones.
  pub readonly uncounted_errors: Size = 0,
}

pub fn Ledger.new() -> Ledger { Ledger {} }

pub fn Ledger.restore(
  counts_from: Reading,
  take owed_notices: List<Notice>,
  take owed_findings: List<Finding>,
  uncounted_errors: Size,
) -> Ledger {
  Ledger { counts_from, owed_notices, owed_findings, uncounted_errors }
}

pub fn Ledger.owes_reload(self) -> Bool { has_reload(@owed_findings) }

pub fn has_reload(findings: [Finding]) -> Bool { findings.any(finding => finding is :reload(_, _)) }

// Puts the findings after those that are owed, without trying the log.
pub fn Ledger.owe(edit self, batch: Batch) {
  claim @owed_findings == old @owed_findings + batch.findings
  claim @uncounted_errors == old @uncounted_errors

  @owed_findings.extend(batch.findings)
  if batch.leads_to is some(totals) { @counts_from = @less_owed(totals) }
}

pub fn Ledger.owe_notice(edit self, notice: Notice) { @owed_notices.push(notice) }

// Hands over what's owed, to be logged again.
pub fn Ledger.take_owed(edit self) -> (List<Notice>, List<Finding>) {
  (replace(edit @owed_notices, []), replace(edit @owed_findings, []))
}

// The errors of all four counters.
pub spec fn sum_of_deltas(findings: [Finding]) -> Int {
  findings.sum(finding => if finding is :growth(growth) { growth.errors } else { 0 })
}

// Logs the findings, and returns the errors that now count toward the port's rate. If a line is
// lost, the rest are owed. The counting then waits, so as to give the same warning.
pub fn Ledger.log(edit self, name: Str, batch: Batch) -> Size? {
  // Each finding is given to the log once, in order, and just what the log didn't take is owed.
  claim write.calls.size == batch.findings.size
  claim before write(given, finding) {
    given == name and batch.findings.get(write.calls.size) == finding
  }

  claim @owed_findings == old @owed_findings + write.calls.filter_map(call => try call.result)

  // Unless something is owed, the result is the sum of the deltas that haven't been counted.
  // Otherwise each of those errors is still to be counted, once.
  spec to_count = old @uncounted_errors + sum_of_deltas(batch.findings)
  claim if @owed_findings.is_empty() {
    result == to_count and @uncounted_errors == 0
  } else {
    result is none
      and @uncounted_errors + sum_of_deltas(@owed_findings)
        == to_count + sum_of_deltas(old @owed_findings)
  }

  for finding in batch.findings {
    if write(name, finding) is some(rest) {
      @owed_findings.push(rest)
    } else {
      @counts_from = totals_after(finding, @counts_from)
      if finding is :growth(growth) { @uncounted_errors += growth.errors }
    }
  }

  if batch.leads_to is some(totals) { @counts_from = @less_owed(totals) }
  if @owed_findings.is_empty() { replace(edit @uncounted_errors, 0) } else { none }
}

// Returns what's left of the finding, if one of its lines is lost.
fn write(name: Str, finding: Finding) -> Finding? {
  // A growth or a `reload` is given to the log once, under this port's name.
  claim report.growth.calls.size == if finding is :growth(_) { 1 } else { 0 }
  claim report.reload.calls.size == if finding is :reload(_, _) { 1 } else { 0 }
  claim before report.growth(given, growth) { given == name and finding == :growth(growth) }
  claim before report.reload(given, from, to) { given == name and finding == :reload(from, to) }

  // It only counts as logged if no line had been lost after that. What's left has all its errors.
  claim before Delivery.has_lost_line() { logging.log called }
  claim (result is none) == (last Delivery.has_lost_line returned false)
  claim if result is some(rest) {
    sum_of_deltas([rest]) == sum_of_deltas([finding]) and (finding is :growth(_) or rest == finding)
  }

  claim every report.growth returned left { result == left.map(rest => Finding.growth(rest)) }

  match finding {
    :baseline(first) => report.baseline(name, first)
    :reload(from, to) => report.reload(name, from, to)
    :growth(growth) => return :growth(try report.growth(name, growth))
  }

  if Delivery.has_lost_line() { finding } else { none }
}

pub fn Ledger.announce(edit self, name: Str, notice: Notice) {
  // The notice is given to the log, and is owed exactly if a line had been lost after that.
  claim before Delivery.has_lost_line() {
    report.crossing called or report.unreadable called or report.readable called
  }

  claim Delivery.has_lost_line.calls.size == 1
  claim @owed_notices
    == old @owed_notices + if Delivery.has_lost_line returned true { [notice] } else { [] }

  match notice {
    :crossing(crossing, limit) => report.crossing(name, crossing, limit)
    :unreadable(reason) => report.unreadable(name, reason)
    :readable => report.readable(name)
  }

  if Delivery.has_lost_line() { @owe_notice(notice) }
}

// What deltas count from after this finding's lines.
fn totals_after(finding: Finding, earlier: Reading?) -> Reading? {
  match finding {
    :baseline(first) => first
    :reload(_, to) => Reading { generation: to, breaks: 0, framing: 0, parity: 0, overruns: 0 }
    :growth(growth) => (try earlier).map_totals((counter, total) => {
      if counter == growth.counter { total +% u32.wrap(growth.errors) } else { total }
    })
  }
}

// What deltas count from, if the owed findings lead to these totals.
fn Ledger.less_owed(self, totals: Reading) -> Reading? {
  // The log is still in the old load, which those totals say nothing about.
  if @owes_reload() { return @counts_from }

  logged = try @counts_from
  var with_owed = logged
  for finding in @owed_findings { with_owed = try totals_after(finding, with_owed) }
  totals.map_totals((counter, total) => {
    if total == with_owed.total(counter) { return logged.total(counter) }

    // More is owed than the new load has only if some was the old load's, and that comes first.
    total.saturating_sub(with_owed.total(counter) -% logged.total(counter))
  })
}
