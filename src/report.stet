// Every line of the log: those about a port, then the watch, the state file and a failed start.
import logging
import system
import ./alarm { Crossing, Limit }
import ./backlog { Growth }
import ./counters { Generation, Reading }
import ./strict_log { Delivery, log }

pub fn baseline(name: Str, reading: Reading) { totals("baseline", name, reading) }
pub fn resumed(name: Str, reading: Reading) { totals("resumed", name, reading) }

fn totals(message: LogLine, name: Str, reading: Reading) {
  log(
    :info,
    message,
    [("port", "{name}")],
    [
      ("generation", reading.generation),
      ("breaks", reading.breaks),
      ("framing", reading.framing),
      ("parity", reading.parity),
      ("overruns", reading.overruns),
    ],
  )
}

pub fn reload(name: Str, from: Generation, to: Generation) {
  log(:info, "reload", [("port", "{name}")], [("from", from), ("to", to)])
}

// Returns what's left to log, if a line is lost.
pub fn growth(name: Str, change: Growth) -> Growth? {
  // There's one `delta`, with these errors. A total that fell has a `wrap` before it.
  claim logging.log.calls.size == if change.is_rise() { 1 } else { 2 }
  claim before logging.log(_, message, _, numbers) {
    if not change.is_rise() and logging.log.calls.size == 0 {
      message == "wrap"
    } else {
      message == "delta" and numbers.map(number => number.1) == [change.errors, change.total]
    }
  }

  // The log is asked after each line. What's left starts with the first that it had lost.
  claim Delivery.has_lost_line.calls.size == logging.log.calls.size
  claim before Delivery.has_lost_line() {
    logging.log.calls.size == Delivery.has_lost_line.calls.size + 1
  }

  claim result
    == if Delivery.has_lost_line.calls.last()?.result == false {
      none
    } else if Delivery.has_lost_line.calls.first()?.result == true {
      change
    } else {
      Growth { ..change, fell_from: none }
    }

  var rest = change
  fields: List<(LogLine, LogLine)> = [("port", "{name}"), ("counter", "{change.counter.name}")]
  if change.fell_from is some(from) {
    log(:info, "wrap", fields, [("from", from), ("to", change.total)])
    if not Delivery.has_lost_line() { rest.fell_from = none }
  }

  log(:info, "delta", fields, [("delta", change.errors), ("total", change.total)])
  if Delivery.has_lost_line() { rest } else { none }
}

pub fn crossing(name: Str, change: Crossing, limit: Limit) {
  claim logging.log.calls.size == 1
  claim before logging.log(level, message, _, _) {
    if change is :over(_) {
      level is :warn and message == "over threshold"
    } else {
      level is :info and message == "back within threshold"
    }
  }

  fields: List<(LogLine, LogLine)> = [("port", "{name}"), ("window", "{limit.window}")]
  threshold: (LogLine, Int) = ("threshold", limit.threshold)
  match change {
    :over(errors) => log(:warn, "over threshold", fields, [threshold, ("errors", errors)])
    :back_within => log(:info, "back within threshold", fields, [threshold])
  }
}

pub fn unreadable(name: Str, reason: Str) {
  log(:warn, "unreadable", [("port", "{name}"), ("reason", system.unquoted_line(reason))])
}

pub fn readable(name: Str) { log(:info, "readable again", [("port", "{name}")]) }

pub fn forgotten(name: Str) { log(:info, "forgotten", [("port", "{name}")]) }

pub fn unknown(name: Str) { log(:warn, "no such port yet", [("port", "{name}")]) }

pub fn no_ports() { log(:warn, "no ports yet") }

pub fn events_lost() { log(:warn, "events lost") }

pub fn watch_lost(reason: LogLine) { log(:warn, "watch lost", [("reason", reason)]) }

pub fn watching_again() { log(:info, "watching again") }

pub fn state_not_saved(reason: LogLine) { log(:warn, "state not saved", [("reason", reason)]) }

pub fn state_saved_again() { log(:info, "state saved again") }

// These two go to the ordinary log, since the exit code is the same whether or not they're written.
pub fn cannot_use_state(reason: LogLine) { logging.error("can't use state", [("reason", reason)]) }
pub fn cannot_watch(reason: LogLine) { logging.error("can't watch", [("reason", reason)]) }
