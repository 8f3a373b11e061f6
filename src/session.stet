// One run of the watcher. This sets up its log, and ends it at a signal or when that log dies.
import io
import logging
import sockets
import tasks
import ./log_mode { LogMode }
import ./ports { Ports }
import ./stop_limits
import ./strict_log { Delivery, StrictLog }
import ./watcher { Watcher }

// Why the watcher ended.
pub type Ending = stopped | log_died

// Watches the driver's folder until a signal stops it, or a line of the log can't be written.
pub fn run(take ports: Ports, level: logging.Level) -> Ending {
  // So no line is still waiting when it's taken as written. A lock only logs if it's waited for.
  claim never uses Log except [strict_log.log, StrictLog.send, io.File.lock]

  mode = LogMode.of(ports.options)
  var log = mode.open(level)
  var running = Watcher.new(ports)

  // A write that blocks can't be canceled, so it's the kill that ends one.
  _ = sockets.until_signal(stop_limits.signals, stop_limits.kill_after, () => {
    watch_while_logged(edit running, edit log)
  })

  if log.is_dead { return :log_died }

  // From here on the signal ends the watcher, whatever becomes of its lines.
  tasks.uncanceled(forever, () => mode.stop(edit running, edit log))
  :stopped
}

fn watch_while_logged(edit running: Watcher, edit log: StrictLog) {
  death = log.death
  with Log, Delivery = edit log {
    tasks.cancel_on_wake(death, () => {
      running.watch() catch e {
        // Canceling the task also makes its file calls fail, which isn't worth reporting.
        if not tasks.is_canceled() { fail e }
      }
    })

    if Delivery.has_lost_line() { running.give_up() }
  }
}
