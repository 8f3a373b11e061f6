// Standard error for a watcher that has to know which lines were written. The ordinary log doesn't
// say, and a plain write would wait for a slow reader until a stop's time ran out, and the program
// was killed with its last lines unsaved.
import exec
import net
import unix
import ./stop_limits { line_grace, reader_grace }

// How much longer the reader is waited for. A deadline is a plain number of microseconds, since
// the monitor's claims count the calls of `Clock.monotonic`.
type Stage =
  | unlimited                 // There has been no stop.
  | stopping(deadline: Int)   // Lines go on until one finds no room after the deadline.
  | last_line(deadline: Int)  // That one was partly written, and has a little longer.
  | out_of_time

// What's left of the line that was last offered.
type Unwritten = nothing | part_of_line | whole_line

fn Stage.after_write(self, left: Unwritten, now: Int) -> Stage {
  match (self, left) {
    (:stopping(deadline), :whole_line) if now >= deadline => :out_of_time
    (:stopping(deadline), :part_of_line) if now >= deadline => :last_line(now + line_grace.micros())
    (:last_line(_), :nothing) => :out_of_time
    (:last_line(deadline), _) if now >= deadline => :out_of_time
    else => self
  }
}

pub type TimedStderr {
  stream: net.ConnId?,  // If this is none, writes block, and have no time limit.
  stage: Stage = :unlimited,
  left: Unwritten = :nothing,
}

pub fn TimedStderr.blocking() -> TimedStderr { TimedStderr { stream: none } }

pub fn TimedStderr.open() -> TimedStderr {
  :ok(stream) = Exec.standard_stream(:error) else return TimedStderr.blocking()
  TimedStderr { stream }
}

// Starts the time limit, unless that's running already.
pub fn TimedStderr.note_stop(edit self) {
  if @stage is :unlimited {
    @stage = :stopping(Clock.monotonic_micros() + reader_grace.micros())
  }
}

// Writes what there's room for, of a line or the rest of one, and returns how many bytes that was.
// Returns none if the write fails, or the reader's time is up.
pub fn TimedStderr.write_some(edit self, bytes: [u8]) -> Size? {
  // These bytes are offered once at most, and the result is what the system took of them.
  claim Stderr.write.calls.size + Net.write_some.calls.size <= 1
  claim before Stderr.write(offered) { offered == bytes }
  claim before Net.write_some(_, offered) { offered == bytes }
  claim if result is some(count) {
    count <= bytes.size
      and ((Stderr.write returned :done and count == bytes.size)
        or (any Net.write_some returned outcome { outcome == :sent(count) }))
  }

  // A line that was written whole never counts as lost.
  claim if Stderr.write returned :done { result == bytes.size }
  claim every Net.write_some returned outcome {
    if outcome == :sent(bytes.size) { result == bytes.size }
  }

  // Until a stop, a reader that's only slow is never given up on.
  claim if result is none and old @stage is :unlimited {
    Stderr.write returned :failed(_) or Net.write_some returned :closed | :secured
  }

  stream = @stream else return if Stderr.write(bytes) is :done { bytes.size } else { none }
  if @stage is :out_of_time { return none }
  :sent(count) = Net.write_some(stream, bytes) else return none
  has_begun = count > 0 or @left is :part_of_line
  @left = if count == bytes.size {
    :nothing
  } else if has_begun {
    :part_of_line
  } else {
    :whole_line
  }

  @stage = @stage.after_write(@left, Clock.monotonic_micros())
  if @stage is :out_of_time and @left is not :nothing { none } else { count }
}
