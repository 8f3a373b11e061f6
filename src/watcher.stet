// The event loop. It waits for files to change, and reads the ports that they belong to.
import error
import file_watch { TreeWatch }
import io
import tasks
import ./driver
import ./forgetting { Forgetter }
import ./monitor { Monitor }
import ./ports { Ports, Round }
import ./report
import ./stop_limits

part watcher_ending

// How often to look for a folder that can't be watched any more.
const poll_interval = 250ms

// How often to check that the path still leads to the folder that's watched. Linux doesn't report
// that a link was repointed, a folder above was moved, or a folder that's open was removed.
const path_check_interval = 1s

// A watch, and the folder that the path led to when it began.
type FolderWatch { tree: TreeWatch, folder: io.Stat }

pub type Watcher { ports: Ports, forgetter: Forgetter }
  claim @forgetter.absence == @ports.options.forget

pub fn Watcher.new(take ports: Ports) -> Watcher {
  Watcher { forgetter: Forgetter.new(ports.options.forget), ports }
}

// Watches the driver's folder until the task is canceled.
pub fn Watcher.watch(edit self) {
  // At the start, a folder that can't be watched is probably a mistake, so that failure is final.
  var watching = @start_watch()
  has_port = @ports.marked.any(name => driver.may_be_folder(@ports.top, name))
  @ports.resume()

  // Each of these may be a mistake, or a port that hasn't been plugged in yet.
  if not has_port { report.no_ports() }
  for own in @ports.options.ports {
    if not @ports.marked.has(own.name) { report.unknown(own.name) }
  }

  loop {
    @follow(edit watching) catch e {
      if not tasks.is_canceled() { report.watch_lost("{e}") }
    }

    @forgetter.end_watch(edit @ports, watching.tree)
    watching = @poll_until_watched() else return
    report.watching_again()
  }
}

// The folder is identified, then watched and then listed, so that no change falls between these.
fn Watcher.start_watch(edit self) -> FolderWatch {
  folder = @find_folder()
  tree = file_watch.watch_tree(@ports.top, [])
  @ports.rescan()
  FolderWatch { tree, folder }
}

fn Watcher.find_folder(self) -> io.Stat {
  io.stat(@ports.top) else fail io.error(@ports.top, :missing)
}

// Reads ports as they change, until the task is canceled or the watch fails.
fn Watcher.follow(edit self, edit watching: FolderWatch) {
  while not tasks.is_canceled() {
    round = @read_round()
    if not @find_folder().is_same_file(watching.folder) {
      fail error.other("its path leads to another folder now")
    }

    @forgetter.forget_watched(edit @ports, round, edit watching.tree)
    if not @ports.marked.is_empty() { continue }

    time_limit = min(@time_until(Monitor.due_at), path_check_interval)
    changes = tasks.limit_waits(time_limit, () => watching.tree.next())
    for change in changes else [] {
      @forgetter.notice(edit @ports, change)
      @ports.notice(change)
    }
  }
}

// Unloading the driver may remove its whole folder, and the system may run out of watches. Until
// there's a watch again, the ports are polled. Returns none if the task is canceled.
fn Watcher.poll_until_watched(edit self) -> FolderWatch? {
  while @sleep(poll_interval) {
    return @start_watch() catch _ {
      @poll()
      continue
    }
  }

  none
}

// Lets time pass without a watch, but wakes for what the ports hold, so that it isn't logged late.
// Returns false if the task is canceled.
fn Watcher.sleep(edit self, time: Duration) -> Bool {
  end = Clock.monotonic() + time
  while tasks.sleep(min(@time_until(Monitor.settles_at), end - Clock.monotonic())) is :woke {
    if Clock.monotonic() >= end { return true }
    @check_unwatched()
  }

  false
}

fn Watcher.poll(edit self) {
  // If the folder can't be listed, each known port is still read, and reports its own failure.
  @ports.rescan() catch _ {}
  @check_unwatched()
}

fn Watcher.check_unwatched(edit self) {
  round = @read_round()
  @forgetter.forget_unwatched(edit @ports, round)
}

fn Watcher.time_until(self, deadline: fn(Monitor) -> MonotonicTime?) -> Duration {
  var times = @ports.monitors.filter_map((_, watched) => deadline(watched))
  if @forgetter.absence is not none {
    times += @ports.monitors.filter_map((_, watched) => @forgetter.due_at(watched))
  }

  if @ports.save_due_at() is some(save_at) { times.push(save_at) }
  earliest = times.min() else return forever

  // A limit of 0s would skip the wait, and with it any changes that are ready.
  max(earliest - Clock.monotonic(), 1ms)
}

// Reads the ports that have changed or are due, and brings the state file up to date.
fn Watcher.read_round(edit self) -> Round {
  round = @ports.read_round((watched, now) => {
    (watched.due_at() is some(time) and time <= now) or @forgetter.is_due(watched, now)
  })

  @ports.save_if_due()
  @ports.drop_non_ports()
  round
}
