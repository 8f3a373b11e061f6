// A log that notices when a line can't be written. The ordinary one drops that line and carries on.
import logging
import system { LogLevel, LogRecord }
import tasks
import ./timed_stderr { TimedStderr }

// How soon to look for room in a full log again. The pause doubles while a line waits.
const first_pause = 1ms
const longest_pause = 16ms

// Writes the lines that have been logged, and says what became of them.
pub port Delivery {
  // Returns false if some of a line is still waiting for room.
  send(is_stopping: Bool) -> Bool

  // Once this is true, it stays true.
  has_lost_line() readonly -> Bool
}

// Logs a line, and returns once it has been written or lost. The waiting is done here, since a
// log's provider can't wait in a way that notices a signal.
pub fn log(
  level: LogLevel,
  message: LogLine,
  fields: [(LogLine, LogLine)] = [],
  numbers: [(LogLine, Int)] = [],
) {
  claim logging.log.calls.size == 1 and last Delivery.send returned true
  claim before Delivery.send(_) { logging.log called }

  logging.log(level, message, fields, numbers)
  var pause = first_pause
  while not Delivery.send(is_stopping: tasks.is_canceled()) {
    if tasks.sleep(pause) is not :woke { Timer.block_core(pause) }
    pause = min(pause * 2, longest_pause)
  }
}

// Writes the lines that `logging.JsonLogger` would, up to the first that can't be written whole.
pub type StrictLog {
  min_level: LogLevel,
  output: TimedStderr,
  unsent: List<u8> = [],
  pub readonly is_dead: Bool = false,
  // This is woken when the log dies.
  pub readonly death: tasks.Notify,
}

pub fn StrictLog.new(min_level: LogLevel, take output: TimedStderr) -> StrictLog {
  StrictLog { min_level, output, death: tasks.Notify.new() }
}

pub fn StrictLog.note_stop(edit self) { @output.note_stop() }

pub StrictLog is Log {
  fn is_enabled(self, level: LogLevel) -> Bool {
    logging.is_enabled(LogRecord.with_level(level, ""), @min_level)
  }

  fn line(edit self, line: LogLine) { @record(logging.wrap_plain_line(line)) }

  fn record(edit self, record: LogRecord) {
    // A record is to be sent once, with its newline, unless its level leaves it out or the log is
    // dead. Nothing else is.
    claim logging.to_json.calls.size == 1
    claim before logging.to_json(given, level, _, _) {
      identical(given, record) and level == (old @min_level)
    }

    claim every logging.to_json returned json {
      @unsent
        == old @unsent + if json is some(line) and not @is_dead { "{line}\n".bytes } else { [] }
    }

    if logging.to_json(record, @min_level) is some(line) and not @is_dead {
      @unsent.extend("{line}\n")
    }
  }
}

pub StrictLog is Delivery {
  fn send(edit self, is_stopping: Bool) -> Bool {
    // The log dies exactly when a write fails, and until then it sends every byte once, in order.
    claim @is_dead == (old @is_dead or TimedStderr.write_some returned none)
    claim TimedStderr.write_some.calls.size
      == if old @is_dead or (old @unsent).is_empty() { 0 } else { 1 }
    claim before TimedStderr.write_some(_, bytes) { bytes == old @unsent }
    claim every TimedStderr.write_some returned outcome {
      if outcome is some(count) { @unsent == (old @unsent)[count..] }
    }

    claim result == (@is_dead or @unsent.is_empty())

    if is_stopping { @note_stop() }
    if @is_dead or @unsent.is_empty() { return true }
    count = @output.write_some(@unsent) else {
      @is_dead = true
      @death.wake_all()
      return true
    }

    @unsent.remove_range(0, count)
    @unsent.is_empty()
  }

  fn has_lost_line(self) -> Bool { @is_dead }
}
