// Every line that's logged about a port.
import logging
import ./alarm { Crossing, Limit }
import ./counters { Counter, Reading, Step }
import ./driver { Unreadable }

pub fn baseline(name: Str, reading: Reading) {
  logging.log(
    :info,
    "baseline",
    [("port", "{name}")],
    [
      ("generation", reading.generation),
      ("breaks", reading.breaks),
      ("framing", reading.framing),
      ("parity", reading.parity),
      ("overruns", reading.overruns),
    ],
  )
}

pub fn growth(name: Str, step: Step) {
  if step.is_reload() {
    logging.log(
      :info,
      "reload",
      [("port", "{name}")],
      [("from", step.earlier.generation), ("to", step.later.generation)],
    )
  }

  for counter in Counter.all {
    fields: List<(LogLine, LogLine)> = [("port", "{name}"), ("counter", "{counter.name}")]
    total = step.later.total(counter)
    if step.is_wrap(counter) {
      logging.log(:info, "wrap", fields, [("from", step.earlier.total(counter)), ("to", total)])
    }

    delta = step.delta(counter)
    if delta > 0 {
      logging.log(:info, "delta", fields, [("delta", delta), ("total", total)])
    }
  }
}

pub fn crossing(name: Str, change: Crossing, limit: Limit) {
  fields: List<(LogLine, LogLine)> = [("port", "{name}"), ("window", "{limit.window}")]
  threshold: (LogLine, Int) = ("threshold", limit.threshold)
  match change {
    :over(errors) => logging.log(:warn, "over threshold", fields, [threshold, ("errors", errors)])
    :back_within => logging.log(:info, "back within threshold", fields, [threshold])
  }
}

pub fn unreadable(name: Str, reason: Unreadable) {
  logging.warn("unreadable", [("port", "{name}"), ("reason", reason.text())])
}

pub fn readable(name: Str) { logging.info("readable again", [("port", "{name}")]) }

pub fn unknown(name: Str) { logging.warn("no such port yet", [("port", "{name}")]) }
