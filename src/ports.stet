// The monitors of all the ports, which of them have to be read, and the state file that has them.
import io
import tasks
import unix
import ./driver
import ./monitor { Monitor }
import ./options { Options }
import ./report
import ./state { State }

pub type Ports {
  pub readonly top: Path,
  pub readonly options: Options,
  pub readonly monitors: Map<Text, Monitor> = Map(),
  // The ports that have to be read. Many changes to one port need only one reading.
  pub readonly marked: Set<Text> = Set(),
  state: State? = none,
  // The ports from the state file that haven't had their `resumed` line.
  to_resume: List<Text> = [],
}

// The names that were read together, in order.
pub data Round { began: MonotonicTime, names: Set<Text> }

// Fails if the state file can't be used.
pub fn Ports.open(chosen: Options) -> Ports {
  top = chosen.folder.path()
  file = chosen.state else return Ports { top, options: chosen }

  // A signal mustn't make a good file look unusable.
  (opened, monitors) = tasks.uncanceled(forever, () => state.open(file.path(), chosen))
  Ports { top, options: chosen, to_resume: monitors.keys(), monitors, state: opened }
}

// Logs where the ports from the state file carry on from, unless that has been done.
pub fn Ports.resume(edit self) {
  names = replace(edit @to_resume, [])
  for name in names { @monitors[name].log_resumed(@top) }
  for name in names {
    @monitors[name].log_owed()
    @remember(name)
  }
}

// Marks the ports that one of the watch's events is about. Fails if the watch has ended.
pub fn Ports.notice(edit self, change: unix.Change) {
  // After lost events, every port that's known has to be read, and the folder is listed for others.
  claim if change.kind is :events_lost {
    Ports.rescan called and every name, _ in @monitors { @marked.has(name) }
  }

  match change.kind {
    :events_lost => {
      report.events_lost()
      @rescan()
    }
    :watch_ended => fail io.error(@top, :missing)
    // Every other kind counts, since a driver may rewrite a file, replace it or keep it open.
    else => {
      name = driver.port_of(change)
      if driver.may_be_port(name) { @marked.add(name) }
    }
  }
}

// Marks every port that's known, and lists the folder for others.
pub fn Ports.rescan(edit self) {
  claim every name, _ in @monitors { @marked.has(name) }
  claim if succeeds {
    any driver.port_names(_) returned names {
      every name in names { @marked.has(name) }
    }
  }

  @marked.extend(@monitors.keys())
  @marked.extend(driver.port_names(@top))
}

// Reads each port that's marked, or that `is_due` picks at this time.
pub fn Ports.read_round(edit self, is_due: fn(Monitor, MonotonicTime) -> Bool) -> Round {
  began = Clock.monotonic()
  for name, watched in @monitors {
    if is_due(watched, began) { @marked.add(name) }
  }

  names = replace(edit @marked, Set())
  for name in names {
    if not @monitors.has(name) { @start_afresh(name) }
    @monitors[name].check(@top)
    @remember(name)
  }

  Round { began, names }
}

// Drops the monitors of names that have never been a folder. A port that has gone is kept until
// it's forgotten, since its generation will say what happened if it comes back.
pub fn Ports.drop_non_ports(edit self) { @monitors.retain((_, watched) => watched.is_port) }

pub fn Ports.flush(edit self, name: Str) {
  @monitors[name].flush()
  @remember(name)
}

pub fn Ports.note_arrival(edit self, name: Str) {
  if edit @monitors.get(name) is some(watched) { watched.note_arrival() }
}

// Forgets the port, unless its monitor finds that it has to be kept after all.
pub fn Ports.forget(edit self, name: Str) {
  require @monitors.has(name)
  claim Monitor.sign_off.calls.size == 1

  // Nothing is left of a forgotten port for a delta to count from, or for the state file.
  claim if Monitor.sign_off returned true {
    identical(@monitors[name], Monitor.new(name, @options.settle, @options.limit_for(name)))
  }

  if @monitors[name].sign_off(@top) {
    @start_afresh(name)
    @remember(name)
  }
}

// The new monitor has nothing to save, and is dropped unless it finds a folder in the next round.
fn Ports.start_afresh(edit self, name: Str) {
  claim before Monitor.new(given, settle, limit) {
    given == name and settle == (old @options).settle and limit == (old @options).limit_for(name)
  }

  @monitors[name] = Monitor.new(name, @options.settle, @options.limit_for(name))
}

// A slow reader can make one round of the ports last any time, so a save may come after any port.
fn Ports.remember(edit self, name: Str) {
  edit kept = @state else return
  kept.notice(name, @monitors[name])
  kept.save_if_due(@monitors)
}

pub fn Ports.save_due_at(self) -> MonotonicTime? { @state?.due_at() }

pub fn Ports.save_if_due(edit self) {
  if edit @state is some(kept) { kept.save_if_due(@monitors) }
}

// Waits until a save wouldn't be too soon after the last.
pub fn Ports.wait_for_turn_to_save(self) {
  if @state is some(kept) { kept.wait_for_turn() }
}

// Saves at once, as the watcher is ending.
pub fn Ports.save_last(edit self) {
  if edit @state is some(kept) { kept.save_last(@monitors) }
}
