// The event loop. It waits for files to change, and reads the ports that they belong to.
import file_watch
import logging
import system
import tasks
import unix
import ./driver
import ./monitor { Monitor }

type Watcher {
  top: Path,
  settle: Duration,
  monitors: Map<Text, Monitor> = Map(),
  // The ports that have to be read. Many changes to one port need only one reading.
  changed: Set<Text> = Set(),
}

// Watches the driver's folder until the task is canceled.
pub fn run(top: Path, settle: Duration) {
  var watcher = Watcher { top, settle }
  watcher.watch() catch e {
    // Canceling the task also makes its file calls fail, which isn't worth reporting.
    if not tasks.is_canceled() { fail e }
  }
}

fn Watcher.watch(edit self) {
  // The watch begins before the first listing, so that no change can fall between the two.
  var tree = file_watch.watch_tree(@top, [])
  @rescan()

  while not tasks.is_canceled() {
    @check_ports()
    changes = tasks.limit_waits(@time_until_due(), () => tree.next())
    for change in changes else [] { @notice(change) }
  }
}

fn Watcher.time_until_due(self) -> Duration {
  earliest = @monitors.filter_map((_, watched) => watched.due_at()).min() else return forever

  // A limit of 0s would skip the wait, and with it any changes that are ready.
  max(earliest - Clock.monotonic(), 1ms)
}

fn Watcher.rescan(edit self) {
  @changed.extend(@monitors.keys())
  @changed.extend(driver.port_names(@top))
}

fn Watcher.notice(edit self, change: unix.Change) {
  if change.kind is :events_lost {
    logging.warn("events lost")
    @rescan()
    return
  }

  // Every other kind counts, since a driver may rewrite a file, replace it or keep it open.
  name = system.decode_file_name(change.name.cut('/').0)
  if driver.may_be_port(name) { @changed.add(name) }
}

fn Watcher.check_ports(edit self) {
  now = Clock.monotonic()
  for name, watched in @monitors {
    if watched.due_at() is some(time) and time <= now { @changed.add(name) }
  }

  for name in replace(edit @changed, Set()) {
    @monitors.get_or_insert(name, Monitor.new(name, @settle)).check(@top)
  }

  // A port that has gone is kept, since its generation will say what happened if it comes back.
  @monitors.retain((_, watched) => watched.is_port)
}
