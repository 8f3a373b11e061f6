// What each change to a backlog's list does to its sums.
part of backlog

spec fn has_fall_of(entries: [Entry], counter: Counter) -> Bool {
  entries.any(entry => entry.growth.is_fall_of(counter))
}

proof fn since_no_fall(entries: [Entry], counter: Counter) {
  about since_fall
  claim if not has_fall_of(entries, counter) {
    since_fall(entries, counter) == entries.filter(entry => entry.growth.counter == counter)
  }
}

proof fn since_fall_of_join(earlier: [Entry], later: [Entry], counter: Counter) {
  claim since_fall(earlier + later, counter)
    == if has_fall_of(later, counter) {
      since_fall(later, counter)
    } else {
      since_fall(earlier, counter) + since_fall(later, counter)
    }

  if later.size > 0 {
    since_fall_of_join(earlier, later[..later.size - 1], counter)
  }
}

proof fn only_rises(backlog: Backlog, counter: Counter) {
  require backlog.has_only_rises()

  spec rises = backlog.entries.filter(entry => entry.growth.counter == counter)
  claim backlog.whole_share(counter) == rises.sum(entry => entry.growth.errors)
  claim backlog.whole_share(counter)
    == backlog.entries.sum(entry => entry.growth.errors_of(counter))
  claim every from: MonotonicTime {
    backlog.share(counter, from) == 0 or (rises.last() is some(last) and last.due_at >= from)
  }

  prove since_fall(backlog.entries, counter) == rises
  prove if rises.last() is some(last) {
    every entry in rises { entry.due_at <= last.due_at }
  }
}

proof fn confirming(earlier: Backlog, later: Backlog, count: Int, now: MonotonicTime) {
  require 0 <= count <= earlier.entries.size and later.entries == earlier.entries[count..]
  require every entry in earlier.entries[..count] { entry.due_at <= now }
  claim later.keeps_shares(earlier, after: now)
  claim every counter: Counter { later.logged_early(counter) <= earlier.logged_early(counter) }

  due = earlier.entries[..count]
  prove every counter: Counter {
    kept = since_fall(later.entries, counter)
    since_fall(earlier.entries, counter) == kept
      or since_fall(earlier.entries, counter) == since_fall(due, counter) + kept
  } by {
    since_fall_of_join(due, later.entries, counter)
  }

  prove every counter: Counter, from: MonotonicTime {
    from <= now or since_fall(due, counter).sum(entry => entry.share(from)) == 0
  }
}

spec fn logged_if_due(entries: [Entry], now: MonotonicTime) -> [Entry] {
  entries.map(entry => Entry {
    ..entry,
    is_logged: entry.is_logged or (entry.due_at <= now and entry.growth.is_rise()),
  })
}

proof fn since_fall_of_logged(entries: [Entry], counter: Counter, now: MonotonicTime) {
  claim since_fall(logged_if_due(entries, now), counter)
    == logged_if_due(since_fall(entries, counter), now)
}

proof fn logged_early_was_owed(entries: [Entry], counter: Counter, now: MonotonicTime) {
  spec logged = logged_if_due(entries, now)
  claim logged_errors(since_fall(logged, counter)) + logged.sum(entry => entry.held(counter))
    <= logged_errors(since_fall(entries, counter)) + entries.sum(entry => entry.held(counter))
}

proof fn logging_early(earlier: Backlog, later: Backlog, now: MonotonicTime) {
  require later.entries == logged_if_due(earlier.entries, now)
  claim every counter: Counter, from: MonotonicTime {
    later.share(counter, from) == earlier.share(counter, from)
  } by {
    since_fall_of_logged(earlier.entries, counter, now)
  }

  claim every counter: Counter {
    later.logged_early(counter) + later.held(counter)
      <= earlier.logged_early(counter) + earlier.held(counter)
  } by {
    logged_early_was_owed(earlier.entries, counter, now)
  }
}

spec fn closed(entries: [Entry], time: MonotonicTime) -> [Entry] {
  entries.filter(entry => entry.due_at > time or not entry.growth.is_rise())
}

proof fn since_fall_of_closed(entries: [Entry], counter: Counter, time: MonotonicTime) {
  claim since_fall(closed(entries, time), counter) == closed(since_fall(entries, counter), time)
}

proof fn closed_of_logged(entries: [Entry], time: MonotonicTime) {
  require every entry in entries { entry.growth.is_rise() or not entry.is_logged }
  claim logged_if_due(entries, time).filter(entry => entry.due_at > time or not entry.is_logged)
    == closed(entries, time)
}

proof fn closing(earlier: Backlog, logged: Backlog, later: Backlog, time: MonotonicTime) {
  require logged.entries == logged_if_due(earlier.entries, time)
  require later.entries
    == logged.entries.filter(entry => entry.due_at > time or not entry.is_logged)
  claim later.entries == closed(earlier.entries, time) and later.keeps_shares(earlier, after: time)
  claim every counter: Counter {
    later.logged_early(counter) <= earlier.logged_early(counter)
      and later.held(counter) == logged.held(counter)
      and later.held_rises(counter) == logged.held_rises(counter)
  }

  closed_of_logged(earlier.entries, time)
  prove every counter: Counter {
    since_fall(later.entries, counter) == closed(since_fall(earlier.entries, counter), time)
  } by {
    since_fall_of_closed(earlier.entries, counter, time)
  }
}

spec fn without_counter(entries: [Entry], dropped: Counter) -> [Entry] {
  entries.filter(entry => entry.growth.counter != dropped)
}

proof fn since_fall_without(entries: [Entry], dropped: Counter, counter: Counter) {
  claim since_fall(without_counter(entries, dropped), counter)
    == if counter == dropped { [] } else { since_fall(entries, counter) }
}

spec fn rise_from_zero(fall: Entry) -> [Entry] {
  growth = Growth { ..fall.growth, errors: fall.growth.total, fell_from: none }
  if growth.errors > 0 { [Entry { growth, due_at: fall.due_at }] } else { [] }
}

spec fn is_reset(
  earlier: Backlog,
  later: Backlog,
  before: [Entry],
  fall: Entry,
  after: [Entry],
) -> Bool {
  not fall.growth.is_rise()
    and not fall.is_logged
    and not has_fall_of(after, fall.growth.counter)
    and earlier.entries == before + [fall] + after
    and later.entries == without_counter(before, fall.growth.counter) + rise_from_zero(fall) + after
}

proof fn since_fall_of_reset(
  earlier: Backlog,
  later: Backlog,
  before: [Entry],
  fall: Entry,
  after: [Entry],
  counter: Counter,
) {
  require is_reset(earlier, later, before, fall, after)
  claim if counter == fall.growth.counter {
    since_fall(earlier.entries, counter) == [fall] + since_fall(after, counter)
      and since_fall(later.entries, counter) == rise_from_zero(fall) + since_fall(after, counter)
  } else {
    since_fall(later.entries, counter) == since_fall(earlier.entries, counter)
  }

  others = without_counter(before, fall.growth.counter)
  since_fall_of_join(before + [fall], after, counter)
  since_fall_of_join(others + rise_from_zero(fall), after, counter)
  since_fall_without(before, fall.growth.counter, counter)
}

proof fn resetting(earlier: Backlog, later: Backlog, before: [Entry], fall: Entry, after: [Entry]) {
  require is_reset(earlier, later, before, fall, after)
  claim every counter: Counter, from: MonotonicTime {
    later.share(counter, from) == earlier.share(counter, from)
  } by {
    since_fall_of_reset(earlier, later, before, fall, after, counter)
  }

  claim every counter: Counter { later.logged_early(counter) == earlier.logged_early(counter) } by {
    since_fall_of_reset(earlier, later, before, fall, after, counter)
  }

  claim every counter: Counter {
    if counter == fall.growth.counter {
      later.held_rises(counter) + rises_in(before, counter) >= earlier.held_rises(counter)
    } else {
      later.held_rises(counter) == earlier.held_rises(counter)
        and later.falls(counter) == earlier.falls(counter)
    }
  }

  claim every counter: Counter, from: MonotonicTime {
    released = if counter == fall.growth.counter { rises_in(before, counter) } else { 0 }
    released + later.held(counter) - later.doubtful(counter, from)
      <= earlier.held(counter) - earlier.doubtful(counter, from)
  } by {
    dropping_falls(before, fall.growth.counter, counter, from)
  }
}

proof fn dropping_falls(entries: [Entry], dropped: Counter, counter: Counter, from: MonotonicTime) {
  require every entry in entries { entry.growth.is_rise() or not entry.is_logged }

  spec kept = without_counter(entries, dropped)
  claim (if counter == dropped { rises_in(entries, counter) } else { 0 })
      + kept.sum(entry => entry.held(counter))
      - kept.sum(entry => entry.doubtful(counter, from))
    <= entries.sum(entry => entry.held(counter))
      - entries.sum(entry => entry.doubtful(counter, from))
}
