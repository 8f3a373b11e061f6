// Forgets the ports whose folders have been gone for as long as --forget says.
//
// A monitor times its port's absence by its own readings. But a folder can come and go between two
// of those, and only the watch's events show such a visit, which has to start the time again.
import file_watch { TreeWatch }
import tasks
import unix
import ./driver
import ./monitor { Monitor }
import ./ports { Ports, Round }

// How long to read waiting events at a stretch, before going back to the ports.
const catch_up_limit = 100ms

pub type Forgetter {
  pub readonly absence: Duration?,  // If this is none, no port is forgotten.
  // A watch opens each folder that it hears of. If it finds the top gone just then, it ends without
  // its later events. This is whether that may have happened since the last event.
  may_end_early: Bool = false,
}

pub fn Forgetter.new(absence: Duration?) -> Forgetter { Forgetter { absence } }

// When the port is to be forgotten, if its folder stays away.
pub fn Forgetter.due_at(self, watched: Monitor) -> MonotonicTime? {
  watched.forgets_at(try @absence)
}

pub fn Forgetter.is_due(self, watched: Monitor, now: MonotonicTime) -> Bool {
  @due_at(watched) is some(time) and time <= now
}

// Forgets those of the round's ports that are due, while there's no watch.
pub fn Forgetter.forget_unwatched(self, edit ports: Ports, round: Round) {
  claim before Forgetter.forget_if_due(_, _, name, _) {
    last Ports.flush(_, flushed) returned _ and flushed == name
  }

  for name in @due_in(ports, round) {
    ports.flush(name)
    @forget_if_due(edit ports, name, Clock.monotonic())
  }
}

// The same while there's a watch. A visit may be among its waiting events, and any line may have
// waited any time for a slow reader. So the events are read just before each port is forgotten.
pub fn Forgetter.forget_watched(edit self, edit ports: Ports, round: Round, edit tree: TreeWatch) {
  claim before Forgetter.forget_if_due(_, _, name, _) {
    last Forgetter.catch_up returned true
      and last Ports.flush(_, flushed) returned _
      and flushed == name
      and Forgetter.catch_up.calls.size == Ports.flush.calls.size
      and Forgetter.catch_up.calls.size == Forgetter.forget_if_due.calls.size + 1
  }

  for name in @due_in(ports, round) {
    ports.flush(name)
    if tasks.is_canceled() or not @catch_up(edit ports, edit tree) { return }
    @forget_if_due(edit ports, name, Clock.monotonic())
  }
}

fn Forgetter.due_in(self, ports: Ports, round: Round) -> List<Text> {
  if @absence is none { return [] }
  round.names.filter_map(name => {
    if @is_due(try ports.monitors.get(name), round.began) { name } else { none }
  })
}

// The port has to have been flushed, since with a short --forget it may still hold growth.
fn Forgetter.forget_if_due(self, edit ports: Ports, name: Str, now: MonotonicTime) {
  require ports.monitors.has(name)

  // A port is signed off exactly when there's a --forget, and it has been gone for that long.
  spec watched = (old ports).monitors[name]
  claim before Ports.forget(_, given) { given == name }
  claim (Monitor.sign_off called)
    == (watched.is_port
      and @absence is some(absence)
      and watched.gone_since is some(since)
      and since + absence <= now)

  if @is_due(ports.monitors[name], now) { ports.forget(name) }
}

// Looks for a visit in an event. Each one has to come here before it goes to `Ports.notice`.
pub fn Forgetter.notice(edit self, edit ports: Ports, change: unix.Change) {
  match change.kind {
    :events_lost => {}
    :watch_ended => if @may_end_early { assume_visits(edit ports) }
    else => {
      has_arrived = change.is_folder and change.kind is :created | :moved_here
      if has_arrived { ports.note_arrival(driver.port_of(change)) }
      @may_end_early = change.is_folder and change.kind is not :removed | :moved_away
    }
  }
}

// Reads the last events of a watch that's being given up. One that has ended has no more to give.
pub fn Forgetter.end_watch(edit self, edit ports: Ports, take tree: TreeWatch) {
  if @absence is none { return }
  is_caught_up = @catch_up(edit ports, edit tree) catch e { e.reason is :missing | :closed }
  if not is_caught_up { assume_visits(edit ports) }
}

// Some events will never be read, so each port's time away starts again.
fn assume_visits(edit ports: Ports) {
  for name in ports.monitors.keys() { ports.note_arrival(name) }
}

// Notices the events that are waiting. Returns false if there may be more.
fn Forgetter.catch_up(edit self, edit ports: Ports, edit tree: TreeWatch) -> Bool {
  claim if succeeds and result { last waiting_changes returned none }

  end = Clock.monotonic() + catch_up_limit
  while waiting_changes(edit tree) is some(changes) {
    for change in changes {
      @notice(edit ports, change)
      ports.notice(change)
    }

    if Clock.monotonic() >= end { return false }
  }

  true
}

// Returns none only if there are no events. A time limit won't do for that, since it can run out
// before the queue is looked at, and even the shortest waits for a millisecond without any.
fn waiting_changes(edit tree: TreeWatch) -> List<unix.Change>? {
  tasks.uncanceled(forever, () => {
    tasks.cancel_when(() => tree.next(), () => { _ = tasks.sleep(0s) })
  })
}
