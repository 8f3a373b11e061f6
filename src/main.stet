// serial-watch FOLDER
import cli
import logging
import sockets
import ./watcher

// Watches a serial driver's error counters, and logs how much they grow.
data Options {
  folder: cli.File,  // the driver's folder, which has a folder for each port
}

Options is cli.Cli { folder as "FOLDER" }

fn watch(options: Options) -> u8 {
  watcher.run(options.folder.path()) catch e {
    logging.error("can't watch", [("reason", e.text())])
    return 1
  }

  0
}

fn main() -> u8 {
  options = cli.read<Options>("serial-watch") catch e { return cli.report(e) }
  level = logging.level_setting("LOG_LEVEL") else :info
  with Log = logging.JsonLogger.new(min_level: level) {
    (exit_code, received) = sockets.until_signal([:int, :term, :hup], 5s, () => watch(options))
    if received is some(signal) { Signals.exit_with_signal(signal) }
    exit_code
  }
}
