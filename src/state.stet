// What the watcher remembers between runs, and when that's saved.
import bytes { Bytes }
import error
import tasks
import ./monitor { Monitor, SavedPort }
import ./options { Options }
import ./report
import ./state_file { StateFile }

// This keeps well within five saves a second, and within a second of what was logged.
const save_interval = 250ms

const retry_interval = 1s

// If the calendar clock is stepped by more than this, the saved errors have the wrong dates.
const clock_tolerance = 1s

// Each time in `ports` counts from the start of the run that saved them.
data Saved { started: Moment, saved_after: Duration, ports: Map<Text, SavedPort> }

Saved is Bytes { is_saved = true }

pub type State {
  file: StateFile,
  origin: MonotonicTime,  // when this run started
  saved: Saved,           // what this run last saved
  is_changed: Bool,
  next_save_at: MonotonicTime,
  is_failing: Bool = false,
}

// Takes the file, and returns the monitors that it remembers. An existing file isn't changed.
pub fn open(path: Path, options: Options) -> (State, Map<Text, Monitor>) {
  now = Clock.monotonic()
  fresh = Saved { started: Clock.now(), saved_after: 0s, ports: Map() }
  file = StateFile.open(path, bytes.encode(fresh))
  last = bytes.try_decode<Saved>(file.read()) else fail error.other("its format is unknown")

  // The calendar may have been set back. An error keeps its date, but no reading is in the future.
  dated_origin = now - (fresh.started - last.started)
  read_origin = min(dated_origin, now - last.saved_after)
  var monitors = Map<Text, Monitor>()
  for name, saved in last.ports {
    monitors[name] = Monitor.restore(
      name,
      saved,
      monitor.Restart { dated_origin, read_origin, now },
      options.settle,
      options.limit_for(name),
    ) else fail error.other("it's damaged")
  }

  // Restoring may have changed dates and limits, so that's saved even if nothing else happens.
  is_changed = not monitors.is_empty()
  next_save_at = Clock.monotonic() + save_interval
  (State { file, origin: now, saved: fresh, is_changed, next_save_at }, monitors)
}

// Call this after anything that may have changed a monitor.
pub fn State.notice(edit self, name: Str, watched: Monitor) {
  if @is_changed { return }
  current = watched.saved(@origin) else {
    @is_changed = @saved.ports.has(name)  // If so, the port has been forgotten.
    return
  }

  @is_changed = not (@saved.ports.get(name) is some(earlier) and current.has_only_aged(earlier))
}

pub fn State.due_at(self) -> MonotonicTime? {
  if @is_changed { @next_save_at } else { none }
}

pub fn State.save_if_due(edit self, monitors: Map<Text, Monitor>) {
  if Clock.monotonic() >= @next_save_at and @is_stale() { @save(monitors) }
}

// Waits until a save wouldn't be too soon after the last.
pub fn State.wait_for_turn(self) {
  _ = tasks.sleep(min(@next_save_at - Clock.monotonic(), save_interval))
}

// Saves at once, as the watcher is ending.
pub fn State.save_last(edit self, monitors: Map<Text, Monitor>) {
  if @is_stale() or not (@file.is_in_place() catch _ { false }) { @save(monitors) }
}

fn State.is_stale(self) -> Bool {
  @is_changed or (@started() - @saved.started).abs() > clock_tolerance
}

// When this run started, by the calendar clock as it's set now.
fn State.started(self) -> Moment { Clock.now() - (Clock.monotonic() - @origin) }

fn State.save(edit self, monitors: Map<Text, Monitor>) {
  var ports = Map<Text, SavedPort>()
  for name, watched in monitors {
    if watched.saved(@origin) is some(current) { ports[name] = current }
  }

  next = Saved { started: @started(), saved_after: Clock.monotonic() - @origin, ports }

  // A signal or a dead log cancels the task, and what was logged has to be saved all the same.
  tasks.uncanceled(forever, () => @file.save(bytes.encode(next))) catch e {
    if not @is_failing { report.state_not_saved("{e}") }
    @is_failing = true
    @is_changed = true
    @next_save_at = Clock.monotonic() + retry_interval
    return
  }

  if @is_failing { report.state_saved_again() }
  @saved = next
  @is_failing = false
  @is_changed = false
  @next_save_at = Clock.monotonic() + save_interval
}
