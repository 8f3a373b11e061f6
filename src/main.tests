// These tests run the real main on a simulated machine. They try its command line, and src/scenes/
// has a file for each other subject.
import server/scenarios { main_host, run_command }
import ./scenes/lab { save_state_after, start, state_bytes, with_machine }

pub fn run_main() -> u8 { main() }

test "--help names every option, and a command with no arguments is refused" with scenarios {
  with_machine(() => {
    help = run_command("--help")
    expect help.exit_code == 0
    for option in ["--threshold", "--port", "--window", "--settle", "--state", "--forget"] {
      expect help.stdout.contains("{option} ")
    }

    expect run_command("").exit_code == 2
  })
}

test "a bad option is refused" with scenarios {
  with_machine(() => {
    for option in [
      "--threshold -1",
      "--window 0s",
      "--settle soon",
      "--port ttyS0",
      "--port =1",
      "--port ttyS0=-1",
      "--port ttyS0=1 --port ttyS0=2",
    ] {
      expect run_command("driver {option}").exit_code == 2
    }
  })
}

test "a time to forget that's 0s or has no unit is refused, and the state file is left alone"
    with scenarios {
  with_machine(() => {
    save_state_after(4)
    saved = state_bytes()
    expect run_command("driver --state state --forget {each("0s", "5", "-1s")}").exit_code == 2
    expect state_bytes() == saved
  })
}

test "a folder that isn't there is an error" with scenarios {
  with_machine(() => {
    outcome = run_command("driver")
    expect outcome.exit_code == 1 and outcome.stderr.contains("no such file or folder")
  })
}

test "a plain file can't be watched" with scenarios {
  with_machine(() => {
    main_host().write_file("driver", "0\n")
    var run = start()
    log = run.log_after(1s)
    expect log.starts_with("error can't watch") and log.lines().size == 1
    expect run.process.exit_code() == 1
  })
}
