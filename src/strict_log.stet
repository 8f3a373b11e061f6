// A log that notices when a line can't be written. The ordinary one drops that line and carries on.
import logging
import system { LogLevel, LogRecord }
import tasks
import unix

// Tells code that has just logged whether its lines were written.
pub port Delivery {
  // Once this is true, it stays true.
  has_lost_line() readonly -> Bool
}

// Writes the lines that `logging.JsonLogger` would, up to the first that can't be written whole.
pub type StrictLog {
  min_level: LogLevel,
  pub readonly is_dead: Bool = false,
  // This is woken when the log dies.
  pub readonly death: tasks.Notify,
}

pub fn StrictLog.new(min_level: LogLevel) -> StrictLog {
  StrictLog { min_level, death: tasks.Notify.new() }
}

pub StrictLog is Log {
  fn is_enabled(self, level: LogLevel) -> Bool {
    logging.is_enabled(LogRecord.with_level(level, ""), @min_level)
  }

  fn line(edit self, line: LogLine) { @record(logging.wrap_plain_line(line)) }

  fn record(edit self, record: LogRecord) {
    // A record is written once, unless its level leaves it out, and nothing else is written.
    claim logging.to_json.calls.size == 1 and StrictLog.write.calls.size <= 1
    claim before logging.to_json(given, level, _, _) {
      identical(given, record) and level == (old @min_level)
    }

    claim after logging.to_json returned some(_) { StrictLog.write called }
    claim before StrictLog.write(_, line) {
      last logging.to_json returned some(json) and json == line
    }

    if logging.to_json(record, @min_level) is some(line) { @write(line) }
  }
}

pub StrictLog is Delivery {
  fn has_lost_line(self) -> Bool { @is_dead }
}

fn StrictLog.write(edit self, line: LogLine) {
  // The log dies exactly when a write fails, and until then it writes every line whole.
  claim @is_dead == (old @is_dead or Stderr.write returned :failed(_))
  claim Stderr.write.calls.size == if old @is_dead { 0 } else { 1 }
  claim before Stderr.write(bytes) { bytes == "{line}\n".bytes }

  if @is_dead { return }

  // This waits for a slow reader, even if its pipe is set not to block.
  if Stderr.write("{line}\n") is :failed(_) {
    @is_dead = true
    @death.wake_all()
  }
}
