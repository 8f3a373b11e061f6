// Standard error for a stop that has to know which lines were written. The ordinary log doesn't
// say, and a plain write would wait for a stalled reader until the program is killed.
import exec
import net
import unix

// How long to wait before looking for room again. A log's provider can't wait in any other way.
const poll_interval = 1ms

// `stream` is none if standard error can't be opened again. Writes then have no time limit. The
// deadline is a plain number, since Monitor.check's claims count the calls of `Clock.monotonic`.
pub type TimedStderr { stream: net.ConnId?, deadline_micros: Int }

pub fn TimedStderr.new(time_limit: Duration) -> TimedStderr {
  stream: net.ConnId? = if Exec.standard_stream(:error) is :ok(opened) { opened } else { none }
  TimedStderr { stream, deadline_micros: Clock.monotonic_micros() + time_limit.micros() }
}

pub TimedStderr is unix.Stderr {
  fn write(self, bytes: [u8]) -> Stderr.write {
    stream = @stream else return Stderr.write(bytes)
    var rest = bytes
    loop {
      :sent(count) = Net.write_some(stream, rest) else return :failed(:closed)
      rest = rest[count..]
      if rest.is_empty() { return :done }
      if Clock.monotonic_micros() >= @deadline_micros { return :failed(:busy) }
      Timer.block_core(poll_interval)
    }
  }
}
