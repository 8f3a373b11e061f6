// Carries a tracker from one run to the next.
part of tracker

// The monotonic clock means nothing to another run, so each time is a Duration since an `origin`.
pub data SavedTracker {
  latest: Reading,
  accepted: Reading,
  logged_generation: Generation,
  entries: List<SavedEntry>,
  paused_until: Duration,
  checked_at: Duration,
  tried_at: Duration,
}

pub data SavedEntry { growth: Growth, due_at: Duration, is_logged: Bool }

// There's nothing to save before the baseline.
pub fn Tracker.saved(self, origin: MonotonicTime) -> SavedTracker? {
  claim (result is none) == (@accepted is none)

  SavedTracker {
    latest: try @latest,
    accepted: try @accepted,
    logged_generation: try @logged_generation,
    entries: @backlog.entries.map(entry => SavedEntry {
      growth: entry.growth,
      due_at: entry.due_at - origin,
      is_logged: entry.is_logged,
    }),
    paused_until: @paused_until - origin,
    // These only matter for which entries were due by then. Rounding them down to that keeps a
    // reading that finds nothing new from causing a save.
    checked_at: @backlog.last_due_by(@checked_at) - origin,
    tried_at: @backlog.last_due_by(@tried_at) - origin,
  }
}

// Returns the tracker as a pause until `now` would leave it, or none if no tracker could save this.
pub fn Tracker.restore(
  saved: SavedTracker,
  origin: MonotonicTime,
  now: MonotonicTime,
  settle: Duration,
) -> Tracker? {
  // Whatever was held is still held, and deltas count from the same totals.
  claim if result is some(tracker) {
    tracker.settle == settle
      and tracker.latest == saved.latest
      and tracker.accepted == saved.accepted
      and tracker.logged_generation == saved.logged_generation
      and tracker.backlog.entries.size == saved.entries.size
      and every i in 0..saved.entries.size {
        tracker.backlog.entries[i].growth == saved.entries[i].growth
          and tracker.backlog.entries[i].is_logged == saved.entries[i].is_logged
      }
  }

  // The last run's settling time may have been longer, and nothing waits longer than this one's.
  latest_due = now + settle
  backlog = try Backlog.of(saved.entries.map(entry => Entry {
    growth: entry.growth,
    due_at: min(origin + entry.due_at, latest_due),
    is_logged: entry.is_logged,
  }))

  if saved.latest.generation != saved.accepted.generation and backlog.has_fall() { return none }
  for counter in Counter.all {
    if backlog.part_of_total(counter) > saved.latest.total(counter) { return none }
  }

  Tracker {
    settle,
    latest: saved.latest,
    accepted: saved.accepted,
    logged_generation: saved.logged_generation,
    backlog,
    paused_until: min(origin + saved.paused_until, latest_due),
    checked_at: origin + saved.checked_at,
    tried_at: origin + saved.tried_at,
  }
}
