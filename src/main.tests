// These tests run the real main on a simulated machine.
import server/scenarios { HostProcess, main_host, run_command, start_command, wait }

fn with_machine(scene: fn()) { scenarios.run(main, autostart: false, scene) }

fn set(path: Str, value: Int) { main_host().write_file("driver/{path}", "{value}\n") }

// Gives a port this generation, and this total in each of its counters.
fn load(name: Str, generation: Int, total: Int) {
  set("{name}/generation", generation)
  for counter in ["breaks", "framing", "parity", "overruns"] { set("{name}/{counter}", total) }
}

// A running watcher, and how much of its log the test has seen.
type Run { process: HostProcess, seen: Size = 0 }

// Lets time pass, and returns the new lines of the log without their times and punctuation.
fn Run.log_after(edit self, time: Duration) -> Text {
  wait(time)
  log = @process.stderr()
  lines = log[@seen..].lines().map(line => {
    rest = line.cut_text(`"level":`).1 else panic("not a log record: {line}")
    rest.replace(`,"msg":`, " ").replace(`":`, "=").replace(`,"`, " ").replace(`"`, "")
  })

  @seen = log.size
  lines.map(line => copy line.trim_suffix("}")).join("\n")
}

test "each port's first reading is logged as its baseline" with scenarios {
  with_machine(() => {
    load("ttyS0", 1, 0)
    load("ttyS1", 3, 500)
    set("version", 2)
    var run = Run { process: start_command("driver") }
    expect run.log_after(1s) == """
      info baseline port=ttyS0 generation=1 breaks=0 framing=0 parity=0 overruns=0
      info baseline port=ttyS1 generation=3 breaks=500 framing=500 parity=500 overruns=500
      """
  })
}

test "a folder that isn't there is an error" with scenarios {
  with_machine(() => {
    outcome = run_command("driver")
    expect outcome.exit_code == 1 and outcome.stderr.contains("no such file or folder")
  })
}
