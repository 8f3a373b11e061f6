// What each change to a backlog's list does to the entries since a counter last fell.
part of backlog

spec fn has_fall_of(entries: [Entry], counter: Counter) -> Bool {
  entries.any(entry => entry.growth.is_fall_of(counter))
}

proof fn since_fall_of_join(earlier: [Entry], later: [Entry], counter: Counter) {
  claim since_fall(earlier + later, counter)
    == if has_fall_of(later, counter) {
      since_fall(later, counter)
    } else {
      since_fall(earlier, counter) + since_fall(later, counter)
    }

  if later.size > 0 {
    since_fall_of_join(earlier, later[..later.size - 1], counter)
  }
}

proof fn since_no_fall(entries: [Entry], counter: Counter) {
  about since_fall
  claim if not has_fall_of(entries, counter) {
    since_fall(entries, counter) == entries.filter(entry => entry.growth.counter == counter)
  }
}

spec fn logged_if_due(entry: Entry, now: MonotonicTime) -> Entry {
  Entry { ..entry, is_logged: entry.is_logged or (entry.due_at <= now and entry.growth.is_rise()) }
}

proof fn logging_keeps_since_fall(entries: [Entry], counter: Counter, now: MonotonicTime) {
  spec logged = entries.map(entry => logged_if_due(entry, now))
  claim since_fall(logged, counter)
      .sum(entry => if entry.is_logged { entry.growth.errors } else { 0 })
    <= since_fall(entries, counter)
        .sum(entry => if entry.is_logged { entry.growth.errors } else { 0 })
      + entries.sum(entry => if entry.is_logged { 0 } else { errors_of(entry.growth, counter) })
      - logged.sum(entry => if entry.is_logged { 0 } else { errors_of(entry.growth, counter) })
}

spec fn closed(entries: [Entry], time: MonotonicTime) -> [Entry] {
  entries.filter(entry => entry.due_at > time or not entry.growth.is_rise())
}

proof fn closing_keeps_logged_early(entries: [Entry], counter: Counter, time: MonotonicTime) {
  claim since_fall(closed(entries, time), counter) == closed(since_fall(entries, counter), time)
}

spec fn rise_from_zero(fall: Entry) -> [Entry] {
  growth = Growth { ..fall.growth, errors: fall.growth.total, fell_from: none }
  if growth.errors > 0 { [Entry { growth, due_at: fall.due_at }] } else { [] }
}

spec fn reset(before: [Entry], fall: Entry, after: [Entry]) -> [Entry] {
  before.filter(entry => entry.growth.counter != fall.growth.counter) + rise_from_zero(fall) + after
}

spec fn is_reset_of(later: [Entry], earlier: [Entry], fall: Entry, counter: Counter) -> Bool {
  if counter == fall.growth.counter {
    since_fall(earlier, counter).size > 0
      and since_fall(earlier, counter) == [fall] + since_fall(earlier, counter)[1..]
      and since_fall(later, counter) == rise_from_zero(fall) + since_fall(earlier, counter)[1..]
  } else {
    since_fall(later, counter) == since_fall(earlier, counter)
  }
}

proof fn resetting(before: [Entry], fall: Entry, after: [Entry], counter: Counter) {
  require not fall.growth.is_rise() and not has_fall_of(after, fall.growth.counter)
  claim is_reset_of(reset(before, fall, after), before + [fall] + after, fall, counter)

  others = before.filter(entry => entry.growth.counter != fall.growth.counter)
  since_fall_of_join(before + [fall], after, counter)
  since_fall_of_join(before, [fall], counter)
  since_fall_of_join(others + rise_from_zero(fall), after, counter)
  since_fall_of_join(others, rise_from_zero(fall), counter)
  since_fall_without(before, fall.growth.counter, counter)
}

proof fn since_fall_without(entries: [Entry], dropped: Counter, counter: Counter) {
  claim since_fall(entries.filter(entry => entry.growth.counter != dropped), counter)
    == if counter == dropped { [] } else { since_fall(entries, counter) }
}
