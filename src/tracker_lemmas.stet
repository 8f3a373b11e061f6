// The steps of the tracker's proofs.
part of tracker

// Why no error will be counted twice, whatever comes next. `counted` is the errors that were
// found, and those from before the baseline. While the total is ahead of the generation, what the
// next load has written must stay in entries that aren't due until its reload is over.
spec fn is_sound(tracker: Tracker, counter: Counter, truth: Truth, counted: Int) -> Bool {
  opaque
  backlog = tracker.backlog
  reload_ends = truth.reload_began + tracker.settle
  promised = counted + backlog.held(counter)
  before_total = truth.happened - truth.total
  new_share = backlog.share(counter, reload_ends)
  old_share = backlog.whole_share(counter)

  tracker.latest == truth.sample.reading
    and truth.total == truth.sample.reading.total(counter)
    and truth.is_timely(tracker.settle)
    and (not truth.is_behind()
      or (tracker.has_new_generation() and reload_ends <= tracker.paused_until))
    and (not truth.is_ahead() or tracker.checked_at < reload_ends)
    and if tracker.accepted is some(accepted) {
      accepted.generation <= truth.generation()
        and if truth.is_ahead() {
          promised - backlog.doubtful(counter, reload_ends) - new_share <= before_total
            and (not tracker.has_new_generation()
              or new_share > 0
              or reload_ends <= tracker.paused_until
              or promised - old_share + truth.total <= before_total)
        } else if truth.is_behind() or not tracker.has_new_generation() {
          promised <= truth.happened
        } else {
          promised - old_share <= before_total
        }
    } else {
      true
    }
}

spec fn is_next(
  tracker: Tracker,
  counter: Counter,
  earlier: Truth,
  truth: Truth,
  counted: Int,
) -> Bool {
  tracker.accepted is not none
    and is_sound(tracker, counter, earlier, counted)
    and truth.total == truth.sample.reading.total(counter)
    and truth.is_timely(tracker.settle)
    and truth.can_follow(earlier)
}

// What `Tracker.record` does to one counter's sums.
spec fn is_recorded(
  before: Tracker,
  after: Tracker,
  sample: Sample,
  counter: Counter,
  from: MonotonicTime,
  released: Int,
) -> Bool {
  if before.accepted is not none
      and before.latest is some(earlier)
      and from <= sample.ended + before.settle {
    total = sample.reading.total(counter)
    has_fallen = total < earlier.total(counter)
    step = if has_fallen { total } else { total - earlier.total(counter) }
    is_same_generation = earlier.generation == sample.reading.generation
    is_kept = not has_fallen and (is_same_generation or before.checked_at < from)
    after.backlog.share(counter, from)
        >= step + if is_kept { before.backlog.share(counter, from) } else { 0 }
      and (not is_same_generation
        or has_fallen
        or after.backlog.whole_share(counter) == before.backlog.whole_share(counter) + step)
      and released + after.backlog.held(counter) - after.backlog.doubtful(counter, from)
        <= before.backlog.held(counter)
          + step
          - if is_same_generation or before.checked_at < from {
            before.backlog.doubtful(counter, from)
          } else {
            0
          }
      and released + after.backlog.held(counter)
        <= before.backlog.held(counter) + (total -% earlier.total(counter))
  } else {
    true
  }
}

proof fn recording(
  before: Tracker,
  after: Tracker,
  counter: Counter,
  earlier: Truth,
  truth: Truth,
  counted: Int,
  released: Int,
) {
  spec sample = truth.sample
  spec is_same_generation = before.latest?.generation == sample.reading.generation

  require is_next(before, counter, earlier, truth, counted)
  require every from: MonotonicTime { is_recorded(before, after, sample, counter, from, released) }
  require identical(after, Tracker {
    ..before,
    latest: sample.reading,
    backlog: after.backlog,
    paused_until: if is_same_generation {
      before.paused_until
    } else {
      sample.ended + before.settle
    },
    checked_at: sample.began,
    tried_at: sample.began,
  })

  claim is_sound(after, counter, truth, counted + released)

  // What's sure to be logged had all happened by the last reading.
  prove counted
      + before.backlog.held(counter)
      - (if earlier.is_ahead() {
        before.backlog.doubtful(counter, earlier.reload_began + before.settle)
      } else {
        0
      })
    <= earlier.happened

  promised = counted + released + after.backlog.held(counter)

  // So once the new load has written its total, all but the total's own share came before it.
  prove if not truth.is_behind() and after.has_new_generation() {
    promised - after.backlog.whole_share(counter) <= truth.happened - truth.total
  }
}

// What `Tracker.accept` does to the sums that aren't due yet.
spec fn is_accepted(
  before: Tracker,
  after: Tracker,
  sample: Sample,
  counter: Counter,
  from: MonotonicTime,
) -> Bool {
  share = before.backlog.share(counter, from)
  rest = if before.has_new_generation() {
    sample.reading.total(counter) - before.backlog.whole_share(counter)
  } else {
    0
  }

  from <= sample.began
    or (after.backlog.doubtful(counter, from) >= before.backlog.doubtful(counter, from)
      and ((before.has_new_generation() and share == 0)
        or after.backlog.share(counter, from) == share + rest))
}

proof fn accepting(
  before: Tracker,
  after: Tracker,
  counter: Counter,
  truth: Truth,
  counted: Int,
  released: Int,
) {
  spec sample = truth.sample

  require before.accepted is not none
    and is_sound(before, counter, truth, counted)
    and sample.began >= before.paused_until
  require identical(after, Tracker {
    ..before,
    accepted: sample.reading,
    logged_generation: after.logged_generation,
    backlog: after.backlog,
    paused_until: after.paused_until,
  })

  require every from: MonotonicTime { is_accepted(before, after, sample, counter, from) }
  require released + after.backlog.held(counter)
    == if before.has_new_generation() {
      sample.reading.total(counter) - before.backlog.logged_early(counter)
    } else {
      before.backlog.held(counter)
    }

  claim is_sound(after, counter, truth, counted + released)
}

proof fn joining(released: [Finding], reloads: [Finding], confirmed: [Finding]) {
  require released.count(finding => finding is :reload(_, _)) == 0
    and confirmed.count(finding => finding is :reload(_, _)) == 0
  require reloads == [] or (reloads.size == 1 and reloads[0] is :reload(_, _))
  claim every counter: Counter {
    errors_since_reload(released + reloads + confirmed, counter)
      == errors_in_findings(confirmed, counter)
        + if reloads == [] { errors_in_findings(released, counter) } else { 0 }
  }
}
