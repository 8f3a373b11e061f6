// The event loop. It waits for files to change, and reads the ports that they belong to.
import file_watch
import logging
import system
import tasks
import unix
import ./counters { Reading, Step }
import ./driver
import ./report

type Watcher {
  top: Path,
  readings: Map<Text, Reading> = Map(),
  // The ports that have to be read. Many changes to one port need only one reading.
  changed: Set<Text> = Set(),
}

// Watches the driver's folder until the task is canceled.
pub fn run(top: Path) {
  var watcher = Watcher { top }
  watcher.watch() catch e {
    // Canceling the task also makes its file calls fail, which isn't worth reporting.
    if not tasks.is_canceled() { fail e }
  }
}

fn Watcher.watch(edit self) {
  // The watch begins before the first listing, so that no change can fall between the two.
  var tree = file_watch.watch_tree(@top, [])
  @rescan()

  while not tasks.is_canceled() {
    for name in replace(edit @changed, Set()) { @check(name) }
    for change in tree.next() else [] { @notice(change) }
  }
}

fn Watcher.rescan(edit self) { @changed.extend(driver.port_names(@top)) }

fn Watcher.notice(edit self, change: unix.Change) {
  if change.kind is :events_lost {
    logging.warn("events lost")
    @rescan()
    return
  }

  // Every other kind counts, since a driver may rewrite a file, replace it or keep it open.
  name = system.decode_file_name(change.name.cut('/').0)
  if driver.may_be_port(name) { @changed.add(name) }
}

fn Watcher.check(edit self, name: Str) {
  reading = driver.read_port(@top, name) catch reason {
    if reason is not :absent and not tasks.is_canceled() { report.unreadable(name, reason) }
    return
  }

  match @readings.get(name) {
    none => report.baseline(name, reading)
    some(earlier) => report.growth(name, Step { earlier, later: reading })
  }

  @readings[name] = reading
}
