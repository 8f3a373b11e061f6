// The event loop. It waits for files to change, and reads the ports that they belong to.
import error
import file_watch { TreeWatch }
import io
import logging
import sockets
import system
import tasks
import unix
import ./driver
import ./monitor { Monitor }
import ./options { Options }
import ./report
import ./state { State }
import ./strict_log { Delivery, StrictLog }
import ./timed_stderr { TimedStderr }

// How often to look for a folder that can't be watched any more.
const poll_interval = 250ms

// How often to check that the path still leads to the folder that's watched. Linux doesn't report
// that a link was repointed, a folder above was moved, or a folder that's open was removed.
const path_check_interval = 1s

// How long to read waiting events at a stretch, before going back to the ports.
const catch_up_limit = 100ms

// A total that fell takes one settling time to show itself as a reload, and the new load another.
pub const max_waits_at_stop = 2

pub const stop_signals: List<unix.SignalKind> = [:int, :term, :hup]

// How long after a signal a stalled reader may hold up the stop. The ordinary log allows the same.
const log_grace = 5s

// A watch, and the folder that the path led to when it began.
type FolderWatch { tree: TreeWatch, folder: io.Stat }

pub type Watcher {
  top: Path,
  options: Options,
  monitors: Map<Text, Monitor> = Map(),
  // The ports that have to be read. Many changes to one port need only one reading.
  changed: Set<Text> = Set(),
  state: State? = none,
  // The ports from the state file that haven't had their `resumed` line.
  to_resume: List<Text> = [],
  // Whether the last event was about a folder that the watch then had to open.
  was_opening: Bool = false,
}

// Why the watcher ended.
pub type Ending = stopped | log_died

// Fails if the state file can't be used.
pub fn Watcher.new(chosen: Options) -> Watcher {
  top = chosen.folder.path()
  file = chosen.state else return Watcher { top, options: chosen }

  // A signal mustn't make a good file look unusable.
  (opened, monitors) = tasks.uncanceled(forever, () => state.open(file.path(), chosen))
  Watcher { top, options: chosen, to_resume: monitors.keys(), monitors, state: opened }
}

// Watches the driver's folder until a signal stops it, or a line of the log can't be written.
pub fn Watcher.run(edit self, level: logging.Level) -> Ending {
  // So no line is still waiting when it's taken as written. A lock only logs if it's waited for.
  claim never uses Log except [strict_log.log, StrictLog.send, io.File.lock]

  // With a state file, a stop gives up on a slow reader in time to save what's left.
  output = if @state is none { TimedStderr.blocking() } else { TimedStderr.open() }
  var log = StrictLog.new(level, output)

  // A write that blocks can't be canceled, so this grace period is what ends it. It's shorter than
  // main's, which has to allow for the settling times in `finish`.
  _ = sockets.until_signal(stop_signals, log_grace, () => @watch_while_logged(edit log))
  if log.is_dead { return :log_died }

  // From here on the signal ends the watcher, whatever becomes of its lines.
  log.note_stop()
  tasks.uncanceled(forever, () => {
    if @state is none {
      // The ordinary log gives up on a stalled reader by itself.
      with Delivery = edit log { @finish() }
    } else {
      with Log, Delivery = edit log { @finish() }
    }
  })

  :stopped
}

fn Watcher.watch_while_logged(edit self, edit log: StrictLog) {
  death = log.death
  with Log, Delivery = edit log {
    tasks.cancel_on_wake(death, () => {
      @watch() catch e {
        // Canceling the task also makes its file calls fail, which isn't worth reporting.
        if not tasks.is_canceled() { fail e }
      }
    })

    if Delivery.has_lost_line() and edit @state is some(kept) {
      kept.wait_for_turn()
      kept.save_last(@monitors)
    }
  }
}

// Takes a last reading, so that the log accounts for the totals as they were at the stop.
fn Watcher.finish(edit self) {
  @resume()  // The signal may have come before the watch began.
  @poll()
  for _ in 0..max_waits_at_stop {
    if not @monitors.any((_, watched) => watched.is_settling()) { break }
    for name in @monitors.keys() {
      if not @monitors[name].is_settling() { @flush(name) }
    }

    _ = @sleep(@options.settle)
    @poll()
  }

  for name in @monitors.keys() { @flush(name) }
  if edit @state is some(kept) { kept.save_last(@monitors) }
}

fn Watcher.flush(edit self, name: Str) {
  @monitors[name].flush()
  @remember(name)
}

fn Watcher.resume(edit self) {
  names = replace(edit @to_resume, [])
  for name in names { @monitors[name].log_resumed(@top) }
  for name in names {
    @monitors[name].log_owed()
    @remember(name)
  }
}

// A slow reader can make one round of the ports last any time, so a save may come after any port.
fn Watcher.remember(edit self, name: Str) {
  edit kept = @state else return
  kept.notice(name, @monitors[name])
  kept.save_if_due(@monitors)
}

fn Watcher.watch(edit self) {
  // At the start, a folder that can't be watched is probably a mistake, so that failure is final.
  var watching = @start_watch()
  has_port = @changed.any(name => driver.may_be_folder(@top, name))
  @resume()

  // Each of these may be a mistake, or a port that hasn't been plugged in yet.
  if not has_port { report.no_ports() }
  for own in @options.ports {
    if not @changed.has(own.name) { report.unknown(own.name) }
  }

  loop {
    @follow(edit watching) catch e {
      if not tasks.is_canceled() { strict_log.log(:warn, "watch lost", [("reason", "{e}")]) }
    }

    @end_watch(watching.tree)
    watching = @poll_until_watched() else return
    strict_log.log(:info, "watching again")
  }
}

// The folder is identified, then watched and then listed, so that no change falls between these.
fn Watcher.start_watch(edit self) -> FolderWatch {
  folder = @find_folder()
  tree = file_watch.watch_tree(@top, [])
  @rescan()
  FolderWatch { tree, folder }
}

fn Watcher.find_folder(self) -> io.Stat { io.stat(@top) else fail io.error(@top, :missing) }

// Reads ports as they change, until the task is canceled or the watch fails.
fn Watcher.follow(edit self, edit watching: FolderWatch) {
  while not tasks.is_canceled() {
    long_gone = @check_ports()
    if not @find_folder().is_same_file(watching.folder) {
      fail error.other("its path leads to another folder now")
    }

    @forget_watched(long_gone, edit watching.tree)
    if not @changed.is_empty() { continue }

    time_limit = min(@time_until(Monitor.due_at), path_check_interval)
    changes = tasks.limit_waits(time_limit, () => watching.tree.next())
    for change in changes else [] { @notice(change) }
  }
}

// A folder's visit may be among the events that are waiting, and any line may have waited any time
// for a slow reader. So the events are read again just before each port is forgotten.
fn Watcher.forget_watched(edit self, names: [Text], edit tree: TreeWatch) {
  claim before Watcher.forget_if_due(_, name, _) {
    last Watcher.catch_up returned true
      and last Watcher.flush(_, flushed) returned _
      and flushed == name
      and Watcher.catch_up.calls.size == Watcher.flush.calls.size
      and Watcher.catch_up.calls.size == Watcher.forget_if_due.calls.size + 1
  }

  for name in names {
    @flush(name)
    if tasks.is_canceled() or not @catch_up(edit tree) { return }
    @forget_if_due(name, Clock.monotonic())
  }
}

// Notices the events that are waiting. Returns false if there may be more.
fn Watcher.catch_up(edit self, edit tree: TreeWatch) -> Bool {
  claim if succeeds and result { last waiting_changes returned none }

  end = Clock.monotonic() + catch_up_limit
  while waiting_changes(edit tree) is some(changes) {
    for change in changes { @notice(change) }
    if Clock.monotonic() >= end { return false }
  }

  true
}

// Returns none only if there are no events. A time limit won't do for that, since it can run out
// before the queue is looked at, and even the shortest waits for a millisecond without any.
fn waiting_changes(edit tree: TreeWatch) -> List<unix.Change>? {
  tasks.uncanceled(forever, () => {
    tasks.cancel_when(() => tree.next(), () => { _ = tasks.sleep(0s) })
  })
}

// The events that are left may have a visit in them. A watch that has ended has no more to give.
fn Watcher.end_watch(edit self, take tree: TreeWatch) {
  if @options.forget is none { return }
  is_caught_up = @catch_up(edit tree) catch e { e.reason is :missing | :closed }
  if not is_caught_up { @assume_visits() }
}

// Some events will never be read, so each port's time away starts again.
fn Watcher.assume_visits(edit self) {
  for _, edit watched in @monitors { watched.note_arrival() }
}

// Unloading the driver may remove its whole folder, and the system may run out of watches. Until
// there's a watch again, the ports are polled. Returns none if the task is canceled.
fn Watcher.poll_until_watched(edit self) -> FolderWatch? {
  while @sleep(poll_interval) {
    return @start_watch() catch _ {
      @poll()
      continue
    }
  }

  none
}

// Lets time pass without a watch, but wakes for what the ports hold, so that it isn't logged late.
// Returns false if the task is canceled.
fn Watcher.sleep(edit self, time: Duration) -> Bool {
  end = Clock.monotonic() + time
  while tasks.sleep(min(@time_until(Monitor.settles_at), end - Clock.monotonic())) is :woke {
    if Clock.monotonic() >= end { return true }
    @check_unwatched()
  }

  false
}

fn Watcher.poll(edit self) {
  // If the folder can't be listed, each known port is still read, and reports its own failure.
  @rescan() catch _ {}
  @check_unwatched()
}

fn Watcher.check_unwatched(edit self) {
  claim before Watcher.forget_if_due(_, name, _) {
    last Watcher.flush(_, flushed) returned _ and flushed == name
  }

  for name in @check_ports() {
    @flush(name)
    @forget_if_due(name, Clock.monotonic())
  }
}

fn Watcher.time_until(self, deadline: fn(Monitor) -> MonotonicTime?) -> Duration {
  var times = @monitors.filter_map((_, watched) => deadline(watched))
  if @options.forget is some(absence) {
    times += @monitors.filter_map((_, watched) => watched.forgets_at(absence))
  }

  if @state?.due_at() is some(save_at) { times.push(save_at) }
  earliest = times.min() else return forever

  // A limit of 0s would skip the wait, and with it any changes that are ready.
  max(earliest - Clock.monotonic(), 1ms)
}

fn Watcher.rescan(edit self) {
  claim every name, _ in @monitors { @changed.has(name) }
  claim if succeeds {
    any driver.port_names(_) returned names {
      every name in names { @changed.has(name) }
    }
  }

  @changed.extend(@monitors.keys())
  @changed.extend(driver.port_names(@top))
}

fn Watcher.notice(edit self, change: unix.Change) {
  // After lost events, every port that's known has to be read, and the folder is listed for others.
  claim if change.kind is :events_lost {
    Watcher.rescan called and every name, _ in @monitors { @changed.has(name) }
  }

  match change.kind {
    :events_lost => {
      strict_log.log(:warn, "events lost")
      @rescan()
    }
    :watch_ended => {
      // A watch that finds the top gone as it opens a folder ends there, without its later events.
      if @was_opening { @assume_visits() }
      fail io.error(@top, :missing)
    }
    // Every other kind counts, since a driver may rewrite a file, replace it or keep it open.
    else => {
      name = system.decode_file_name(change.name.cut('/').0)
      if driver.may_be_port(name) { @changed.add(name) }

      // The folder may be gone again by the time that it's read.
      has_arrived = change.is_folder and change.kind is :created | :moved_here
      if has_arrived and edit @monitors.get(name) is some(watched) { watched.note_arrival() }
      @was_opening = change.is_folder and change.kind is not :removed | :moved_away
    }
  }
}

// Returns the ports that seem to have been gone for long enough to be forgotten.
fn Watcher.check_ports(edit self) -> List<Text> {
  claim before Monitor.new(name, settle, limit) {
    settle == (old @options).settle and limit == (old @options).limit_for(name)
  }

  now = Clock.monotonic()
  for name, watched in @monitors {
    is_due = watched.due_at() is some(time) and time <= now
    if is_due or @is_long_gone(watched, now) { @changed.add(name) }
  }

  var long_gone = List<Text>()
  for name in replace(edit @changed, Set()) {
    if not @monitors.has(name) { @start_afresh(name) }
    @monitors[name].check(@top)
    @remember(name)
    if @is_long_gone(@monitors[name], now) { long_gone.push(name) }
  }

  if edit @state is some(kept) { kept.save_if_due(@monitors) }

  // A port that has gone is kept until it's forgotten, since its generation will say what happened
  // if it comes back.
  @monitors.retain((_, watched) => watched.is_port)
  long_gone
}

// The new monitor has nothing to save, and is dropped unless it finds a folder in the next round.
fn Watcher.start_afresh(edit self, name: Str) {
  @monitors[name] = Monitor.new(name, @options.settle, @options.limit_for(name))
}

fn Watcher.is_long_gone(self, watched: Monitor, now: MonotonicTime) -> Bool {
  @options.forget is some(absence) and watched.forgets_at(absence) is some(time) and time <= now
}

// The port has to have been flushed, since with a short --forget it may still hold growth.
fn Watcher.forget_if_due(edit self, name: Str, now: MonotonicTime) {
  require @monitors.has(name)

  // A port is signed off exactly when there's a --forget, and it has been gone for that long.
  spec watched = old @monitors[name]
  claim (Monitor.sign_off called)
    == (watched.is_port
      and (old @options).forget is some(absence)
      and watched.gone_since is some(since)
      and since + absence <= now)

  // Nothing is left of a forgotten port for a delta to count from, or for the state file.
  claim if Monitor.sign_off returned true {
    identical(@monitors[name], Monitor.new(name, @options.settle, @options.limit_for(name)))
  }

  if @is_long_gone(@monitors[name], now) and @monitors[name].sign_off(@top) {
    @start_afresh(name)
    @remember(name)
  }
}
