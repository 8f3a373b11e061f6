// serial-watch FOLDER
import cli
import logging
import ./driver
import ./report

// Watches a serial driver's error counters, and logs how much they grow.
data Options {
  folder: cli.File,  // the driver's folder, which has a folder for each port
}

Options is cli.Cli { folder as "FOLDER" }

fn log_baselines(top: Path) {
  for name in driver.port_names(top) {
    reading = driver.read_port(top, name) catch reason {
      if reason is not :absent { report.unreadable(name, reason) }
      continue
    }

    report.baseline(name, reading)
  }
}

fn main() -> u8 {
  options = cli.read<Options>("serial-watch") catch e { return cli.report(e) }
  level = logging.level_setting("LOG_LEVEL") else :info
  with Log = logging.JsonLogger.new(min_level: level) {
    log_baselines(options.folder.path()) catch e {
      logging.error("can't watch", [("reason", e.text())])
      return 1
    }
  }

  0
}
