// Standard error for a watcher that has to know which lines were written. The ordinary log doesn't
// say, and a plain write would wait for a slow reader until a stop's time ran out, and the program
// was killed with its last lines unsaved.
import exec
import net
import unix
import ./stop_limits { line_grace, reader_grace }

pub type TimedStderr {
  stream: net.ConnId?,  // If this is none, writes block, and have no time limit.
  // It's a plain number, since Monitor.check's claims count the calls of `Clock.monotonic`.
  deadline_micros: Int? = none,
  is_mid_line: Bool = false,
  is_on_last_line: Bool = false,
}

pub fn TimedStderr.blocking() -> TimedStderr { TimedStderr { stream: none } }

pub fn TimedStderr.open() -> TimedStderr {
  :ok(stream) = Exec.standard_stream(:error) else return TimedStderr.blocking()
  TimedStderr { stream }
}

// Starts the time limit, unless that's running already.
pub fn TimedStderr.note_stop(edit self) {
  if @deadline_micros is none { @allow(reader_grace) }
}

fn TimedStderr.allow(edit self, time: Duration) {
  @deadline_micros = Clock.monotonic_micros() + time.micros()
}

// Writes what there's room for, of a line or the rest of one, and returns how many bytes that was.
// Returns none if the write fails, or the reader's time is up.
pub fn TimedStderr.write_some(edit self, bytes: [u8]) -> Size? {
  // These bytes are offered once at most, and the result is what the system took of them.
  claim Stderr.write.calls.size + Net.write_some.calls.size <= 1
  claim before Stderr.write(offered) { offered == bytes }
  claim before Net.write_some(_, offered) { offered == bytes }
  claim if result is some(count) {
    count <= bytes.size
      and ((Stderr.write returned :done and count == bytes.size)
        or (any Net.write_some returned outcome { outcome == :sent(count) }))
  }

  // A line that was written whole never counts as lost.
  claim if Stderr.write returned :done { result == bytes.size }
  claim every Net.write_some returned outcome {
    if outcome == :sent(bytes.size) { result == bytes.size }
  }

  // Until a stop, a reader that's only slow is never given up on.
  claim if result is none and old @deadline_micros is none and not old @is_on_last_line {
    Stderr.write returned :failed(_) or Net.write_some returned :closed | :secured
  }

  stream = @stream else return if Stderr.write(bytes) is :done { bytes.size } else { none }
  if @is_on_last_line and not @is_mid_line { return none }
  :sent(count) = Net.write_some(stream, bytes) else return none
  if count > 0 { @is_mid_line = count < bytes.size }
  if count < bytes.size and @deadline_micros is some(time) and Clock.monotonic_micros() >= time {
    if @is_on_last_line or not @is_mid_line { return none }
    @is_on_last_line = true
    @allow(line_grace)
  }

  count
}
