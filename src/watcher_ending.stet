// What's left to do once the event loop has ended.
part of watcher

// Takes a last reading, so that the log accounts for the totals as they were at the stop.
pub fn Watcher.stop(edit self) {
  @ports.resume()  // The signal may have come before the watch began.
  @poll()
  for _ in 0..stop_limits.max_settling_waits {
    if not @ports.monitors.any((_, watched) => watched.is_settling()) { break }
    for name in @ports.monitors.keys() {
      if not @ports.monitors[name].is_settling() { @ports.flush(name) }
    }

    _ = @sleep(@ports.options.settle)
    @poll()
  }

  for name in @ports.monitors.keys() { @ports.flush(name) }
  @ports.save_last()
}

// With a dead log no port is read again, and the next run is left what this one owes.
pub fn Watcher.give_up(edit self) {
  @ports.wait_for_turn_to_save()
  @ports.save_last()
}
