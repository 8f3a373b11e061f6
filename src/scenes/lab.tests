// What the scenes in this folder share: a simulated machine, a driver to play on it, and the runs
// of the real main that watch it.
import io
import server/scenarios { HostProcess, main_host, start_command, wait }
import ../main { run_main }

pub fn with_machine(scene: fn()) { scenarios.run(run_main, autostart: false, scene) }

pub fn with_log_level(level: Str, scene: fn()) {
  scenarios.run(run_main, autostart: false, settings: ["LOG_LEVEL={level}"], scene)
}

pub const counter_files: List<Text> = ["breaks", "framing", "parity", "overruns"]
pub const port_files: List<Text> = ["generation"] + counter_files

pub fn set(path: Str, value: Int, driver: Str = "driver") {
  main_host().write_file("{driver}/{path}", "{value}\n")
}

// Gives a port this generation, and this total in each of its counters.
pub fn load(name: Str, generation: Int, total: Int, driver: Str = "driver") {
  set("{name}/generation", generation, driver)
  for counter in counter_files { set("{name}/{counter}", total, driver) }
}

// Writes ttyS0's files in this order, 20ms apart.
pub fn write_in_turn(writes: [(Str, Int)]) {
  for (file, value) in writes {
    set("ttyS0/{file}", value)
    wait(20ms)
  }
}

// Puts a port's folder in place in one step. Its other totals are 0.
pub fn plug_in(name: Str, parity: Int, generation: Int = 1) {
  load(".new", generation, 0)
  set(".new/parity", parity)
  main_host().run_function(() => io.rename("driver/.new", "driver/{name}", durable: false))
}

pub type Removal = in_one_step | file_by_file

// Takes a port's folder away.
pub fn unplug(name: Str, how: Removal = :in_one_step) {
  main_host().run_function(() => {
    match how {
      :file_by_file => io.remove_tree("driver/{name}", durable: false)
      :in_one_step => {
        io.rename("driver/{name}", "unplugged", durable: false)
        io.remove_tree("unplugged", durable: false)
      }
    }
  })
}

pub fn disk_changes() -> Int { main_host().edit_disk(disk => disk.changes_tried) }

pub fn state_bytes() -> List<u8> {
  main_host().read_file_bytes("state") else panic("no state file")
}

// A running watcher, and how much of its log the test has seen.
pub type Run { pub process: HostProcess, pub seen: Size = 0 }

// Lets time pass, and returns the new lines of the log without their times and punctuation.
pub fn Run.log_after(edit self, time: Duration) -> Text {
  wait(time)
  log = @process.stderr()
  lines = log[@seen..].lines().map(line => {
    rest = line.cut_text(`"level":`).1 else panic("not a log record: {line}")
    rest
      .replace(`\"`, "")
      .replace(`,"msg":`, " ")
      .replace(`":`, "=")
      .replace(`,"`, " ")
      .replace(`"`, "")
  })

  @seen = log.size
  lines.map(line => copy line.trim_suffix("}")).join("\n")
}

// Stops the watcher by a signal, and returns the rest of its log.
pub fn Run.stop(edit self) -> Text {
  @process.signal(:term)
  expect @process.wait_for_exit(1m) == 143
  @log_after(0s)
}

// Kills the watcher, and returns the rest of its log.
pub fn Run.kill(edit self) -> Text {
  @process.signal(:kill)
  expect @process.wait_for_exit(1s) is not none
  @log_after(0s)
}

pub fn start(options: Str = "") -> Run { Run { process: start_command("driver {options}".trim()) } }

// Starts a watcher, and waits for the baselines of the ports that are there. They have to be all
// that it logs, and to agree with the files.
pub fn start_past_baselines(options: Str = "") -> Run {
  names = main_host().run_function(() => io.list_names("driver"))
  baselines = names.filter_map(name => {
    var line = "info baseline port={name}"
    for file in port_files {
      line.add(" {file}={(try main_host().read_file("driver/{name}/{file}")).trim()}")
    }

    line
  })

  var run = start(options)
  expect run.log_after(10s) == baselines.join("\n")
  run
}

// The whole log of a run with the state file `state`, that's stopped after two seconds.
pub fn short_run(options: Str = "") -> Text {
  var run = start("--state state {options}")
  wait(2s)
  run.stop()
}

// Leaves the state file of a run in which ttyS0, from totals of 0, got this many parity errors.
pub fn save_state_after(parity: Int, options: Str = "") {
  load("ttyS0", 1, 0)
  var run = start_past_baselines("--state state {options}")
  set("ttyS0/parity", parity)
  expect sum_of_deltas(run.log_after(1s)) == parity and run.stop() == ""
}

pub fn sum_of_deltas(log: Str) -> Int {
  log.words().filter_map(word => (try word.strip_prefix("delta=")).to_int()).sum()
}

// The `baseline` or `resumed` line of a port whose other totals are 0.
pub fn totals_line(message: Str, name: Str, parity: Int, generation: Int = 1) -> Text {
  totals = "breaks=0 framing=0 parity={parity} overruns=0"
  "info {message} port={name} generation={generation} {totals}"
}

pub const fifty_errors = """
  info delta port=ttyS0 counter=parity delta=50 total=50
  warn over threshold port=ttyS0 window=60s threshold=10 errors=50
  """

pub const a_is_gone = "warn unreadable port=a reason=its folder is gone"
pub const a_is_forgotten = "info forgotten port=a"
pub const no_ports = "warn no ports yet"

pub type Tenths = Int where 0 <= it <= 12
pub type Few = Int where 0 <= it <= 9
