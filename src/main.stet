// serial-watch FOLDER [--threshold N] [--port NAME=N]... [--window DURATION] [--settle DURATION]
//   [--state FILE] [--forget DURATION]
import cli
import logging
import net
import sockets
import unix
import ./alarm { Alarm }
import ./forgetting { Forgetter }
import ./ledger { Ledger }
import ./monitor { Monitor }
import ./options { Options }
import ./ports { Ports }
import ./report
import ./session
import ./state_file { StateFile }
import ./stop_limits
import ./strict_log { StrictLog }
import ./tracker { Tracker }

// So the claims on these functions cover every delta and every warning of the rate.
claim never uses report.growth except [ledger.write]
claim never uses ledger.write except [Ledger.log]
claim never uses Ledger.log except [Monitor.log]
claim never uses report.crossing except [Ledger.announce]
claim never uses Alarm.update except [Monitor.log, Alarm.restore]
claim never uses Monitor.log except [Monitor.check, Monitor.flush, Monitor.log_owed]
claim never uses Monitor.track except [Monitor.check, Monitor.read_to_resume]
claim never uses Tracker.add except [Monitor.track]
claim never uses Tracker.miss except [Monitor.track]
claim never uses Tracker.flush except [Monitor.flush]

// And these cover every port that's new or forgotten.
claim never uses Monitor.new except [Ports.start_afresh]
claim never uses report.forgotten except [Monitor.sign_off]
claim never uses Monitor.sign_off except [Ports.forget]
claim never uses Ports.forget except [Forgetter.forget_if_due]

claim never uses Forgetter.forget_if_due except [
  Forgetter.forget_watched,
  Forgetter.forget_unwatched,
]

// Only the state file is ever written.
claim never uses files except [files.read, StateFile.open, StateFile.save]

// And the claims on the strict log cover all that it writes.
claim never uses Stderr.write except [StrictLog.send]
claim never uses Net.write_some except [StrictLog.send]

fn watch(chosen: Options, level: logging.Level) -> u8 {
  opened = Ports.open(chosen) catch e {
    report.cannot_use_state("{e}")
    return 4
  }

  ending = session.run(opened, level) catch e {
    report.cannot_watch(e.text())
    return 1
  }

  if ending is :log_died { 3 } else { 0 }
}

fn main() -> u8 {
  chosen = cli.read<Options>("serial-watch") catch e { return cli.report(e) }
  level = logging.level_setting("LOG_LEVEL") else :info
  with Log = logging.JsonLogger.new(min_level: level) {
    grace = stop_limits.whole_stop(chosen.settle)
    (exit_code, received) =
      sockets.until_signal(stop_limits.signals, grace, () => watch(chosen, level))
    if received is some(signal) { Signals.exit_with_signal(signal) }
    exit_code
  }
}
