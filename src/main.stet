// serial-watch FOLDER [--threshold N] [--window DURATION] [--settle DURATION]
import cli
import logging
import sockets
import ./alarm { Limit, Window }
import ./watcher

// Watches a serial driver's error counters, and logs how much they grow.
data Options {
  folder: cli.File,        // the driver's folder, which has a folder for each port
  threshold: Size = 10,    // warn when a port has more than N errors in the window
  window: Window = 1m,     // the time over which errors are counted
  settle: Settle = 100ms,  // the longest that a reload takes to change a port's files
}

type Settle = Duration where it >= 0s

Options is cli.Cli {
  folder as "FOLDER"
  window as "--window DURATION"
  settle as "--settle DURATION"
}

fn watch(options: Options) -> u8 {
  limit = Limit { threshold: options.threshold, window: options.window }
  watcher.run(options.folder.path(), options.settle, limit) catch e {
    logging.error("can't watch", [("reason", e.text())])
    return 1
  }

  0
}

fn main() -> u8 {
  options = cli.read<Options>("serial-watch") catch e { return cli.report(e) }
  level = logging.level_setting("LOG_LEVEL") else :info
  with Log = logging.JsonLogger.new(min_level: level) {
    (exit_code, received) = sockets.until_signal([:int, :term, :hup], 5s, () => watch(options))
    if received is some(signal) { Signals.exit_with_signal(signal) }
    exit_code
  }
}
