// How long a stop may take. Each time counts from the signal.
import unix

pub const signals: List<unix.SignalKind> = [:int, :term, :hup]

// The signal kills a watcher that's still held up by its log after this long. The ordinary log
// allows a stalled reader the same.
pub const kill_after = 5s

// With a state file, that time is shared out. First the reader gets this long to make room.
pub const reader_grace = kill_after - line_grace - time_to_save

// A terminal may have taken just part of a line by then, and the next run couldn't add the rest.
pub const line_grace = 1s

// What the log didn't take then has to be saved.
const time_to_save = 500ms

// A total that fell takes one settling time to show itself as a reload, and the new load another.
pub const max_settling_waits = 2

// The signal kills any watcher after this long, since its waits for the ports come on top.
pub fn whole_stop(settle: Duration) -> Duration { kill_after + settle * max_settling_waits }
