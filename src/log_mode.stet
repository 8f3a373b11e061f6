// The two ways in which the log is written.
import logging
import ./options { Options }
import ./strict_log { Delivery, StrictLog }
import ./timed_stderr { TimedStderr }
import ./watcher { Watcher }

pub type LogMode =
  // Without a state file, a write simply waits for a slow reader. A stop hands over to the ordinary
  // log, which gives up on a stalled one by itself, and doesn't say which lines it lost.
  | blocking
  // With one, the next run has to know that. So no write waits, and a stop keeps to the strict log,
  // which gives up on the reader in time to save.
  | timed

pub fn LogMode.of(options: Options) -> LogMode {
  if options.state is none { :blocking } else { :timed }
}

pub fn LogMode.open(self, level: logging.Level) -> StrictLog {
  StrictLog.new(level, match self {
    :blocking => TimedStderr.blocking()
    :timed => TimedStderr.open()
  })
}

// Stops the watcher, with its last lines going where this mode sends them.
pub fn LogMode.stop(self, edit running: Watcher, edit log: StrictLog) {
  log.note_stop()
  match self {
    :blocking => with Delivery = edit log { running.stop() }
    :timed => with Log, Delivery = edit log { running.stop() }
  }
}
