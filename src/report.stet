// Every line that's logged about a port.
import logging
import ./counters { Reading }
import ./driver { Unreadable }

pub fn baseline(name: Str, reading: Reading) {
  logging.log(
    :info,
    "baseline",
    [("port", "{name}")],
    [
      ("generation", reading.generation),
      ("breaks", reading.breaks),
      ("framing", reading.framing),
      ("parity", reading.parity),
      ("overruns", reading.overruns),
    ],
  )
}

pub fn unreadable(name: Str, reason: Unreadable) {
  logging.warn("unreadable", [("port", "{name}"), ("reason", reason.text())])
}
