// A port's growth that has been read, and that a reload could still explain.
import ./counters { Counter, Step }

part backlog_lemmas

// How much a counter grew to reach `total`. If the total fell, `errors` supposes that it wrapped.
pub data Growth { counter: Counter, errors: Size, total: u32, fell_from: u32? = none }

pub fn Growth.is_rise(self) -> Bool { @fell_from is none }

// `due_at` is a settling time after the growth was read. An entry that's logged early is kept, so
// that its errors aren't counted again if they turn out to be part of a new load's total.
pub data Entry { growth: Growth, due_at: MonotonicTime, is_logged: Bool = false }

pub type Backlog { pub readonly entries: List<Entry> = [] }
  claim every i in 0..@entries.size {
    every j in i..@entries.size { @entries[i].due_at <= @entries[j].due_at }
  }
  claim every entry in @entries {
    entry.growth.is_rise() or (not entry.is_logged and entry.growth.errors >= entry.growth.total)
  }

pub spec fn Growth.errors_of(self, counter: Counter) -> Int {
  if @counter == counter { @errors } else { 0 }
}

pub spec fn errors_in_growths(growths: [Growth], counter: Counter) -> Int {
  growths.sum(growth => growth.errors_of(counter))
}

pub spec fn Growth.is_fall_of(self, counter: Counter) -> Bool {
  @counter == counter and not @is_rise()
}

pub spec fn falls_in_growths(growths: [Growth], counter: Counter) -> Int {
  growths.count(growth => growth.is_fall_of(counter))
}

// How many of a counter's falls are held.
pub spec fn Backlog.falls(self, counter: Counter) -> Int {
  opaque
  @entries.count(entry => not entry.is_logged and entry.growth.is_fall_of(counter))
}

pub spec fn Entry.held(self, counter: Counter) -> Int {
  if @is_logged { 0 } else { @growth.errors_of(counter) }
}

// How many of a counter's errors are held. Those that were logged early are only kept.
pub spec fn Backlog.held(self, counter: Counter) -> Int {
  opaque
  @entries.sum(entry => entry.held(counter))
}

// How many of those are rises, which are errors whether or not a reload comes.
pub spec fn Backlog.held_rises(self, counter: Counter) -> Int {
  opaque
  rises_in(@entries, counter)
}

spec fn rises_in(entries: [Entry], counter: Counter) -> Int {
  entries.sum(entry => if entry.growth.is_rise() { entry.held(counter) } else { 0 })
}

// A counter's entries from its last fall on. These are part of its latest total.
pub spec fn since_fall(entries: [Entry], counter: Counter) -> [Entry] {
  claim every entry in result { entries.has(entry) and entry.growth.counter == counter }

  last = entries.last() else return []
  if last.growth.is_fall_of(counter) { return [last] }
  since_fall(entries[..entries.size - 1], counter)
    + if last.growth.counter == counter { [last] } else { [] }
}

// How much of a counter's latest total was logged early, and is still kept.
pub spec fn Backlog.logged_early(self, counter: Counter) -> Int {
  opaque

  claim result >= 0

  logged_errors(since_fall(@entries, counter))
}

spec fn logged_errors(entries: [Entry]) -> Int {
  entries.sum(entry => if entry.is_logged { entry.growth.errors } else { 0 })
}

// What an entry adds to its counter's total, if it's due at `from` or later.
pub spec fn Entry.share(self, from: MonotonicTime) -> Int {
  if @due_at < from { 0 } else if @growth.is_rise() { @growth.errors } else { @growth.total }
}

// How much of a counter's latest total is in the entries that are due at `from` or later. A new
// load's total doesn't count that much again.
pub spec fn Backlog.share(self, counter: Counter, from: MonotonicTime) -> Int {
  opaque

  claim result >= 0

  since_fall(@entries, counter).sum(entry => entry.share(from))
}

pub spec fn Backlog.whole_share(self, counter: Counter) -> Int {
  claim every from: MonotonicTime { @share(counter, from) <= result }
  claim if @has_only_rises() { result == @held(counter) + @logged_early(counter) }

  @share(counter, MonotonicTime.distant_past())
}

// If this is a fall that's due at `from` or later, the errors that it has only if it's a wrap.
pub spec fn Entry.doubtful(self, counter: Counter, from: MonotonicTime) -> Int {
  if @growth.is_fall_of(counter) and @due_at >= from {
    max(@growth.errors - @growth.total, 0)
  } else {
    0
  }
}

// How many of the errors that are held would be dropped, if a reload were read before `from`.
pub spec fn Backlog.doubtful(self, counter: Counter, from: MonotonicTime) -> Int {
  opaque

  claim 0 <= result <= @held(counter) and (result == 0 or not @has_only_rises())

  @entries.sum(entry => entry.doubtful(counter, from))
}

pub spec fn Backlog.has_only_rises(self) -> Bool {
  every entry in @entries { entry.growth.is_rise() }
}

// Whether all the rises that `earlier` held are still held, or have been released.
pub spec fn Backlog.keeps_rises(self, earlier: Backlog, released: [Growth]) -> Bool {
  every counter: Counter {
    errors_in_growths(released, counter) + @held_rises(counter) >= earlier.held_rises(counter)
  }
}

// Whether no share has grown, and those that are due after this time are as they were.
pub spec fn Backlog.keeps_shares(self, earlier: Backlog, after: MonotonicTime) -> Bool {
  every counter: Counter, from: MonotonicTime {
    @share(counter, from) <= earlier.share(counter, from)
      and (from <= after
        or (@share(counter, from) == earlier.share(counter, from)
          and @doubtful(counter, from) == earlier.doubtful(counter, from)))
  }
}

// Whether every fall that's held was in `earlier` too.
pub spec fn Backlog.has_no_new_fall(self, earlier: Backlog) -> Bool {
  every entry in @entries { entry.growth.is_rise() or earlier.entries.has(entry) }
}

pub fn Backlog.new() -> Backlog { Backlog {} }

// Returns none if no backlog could hold these entries.
pub fn Backlog.of(entries: [Entry]) -> Backlog? {
  claim if result is some(backlog) { backlog.entries == entries }

  is_valid = entries.map(entry => entry.due_at).is_sorted() and entries.all(entry => {
    entry.growth.is_rise() or (not entry.is_logged and entry.growth.errors >= entry.growth.total)
  })

  if is_valid { Backlog { entries } } else { none }
}

// A counter's errors in the entries that were logged early, or in those that weren't.
pub fn Backlog.errors(self, counter: Counter, is_logged: Bool) -> Int {
  @entries.sum(entry => {
    if entry.growth.counter == counter and entry.is_logged == is_logged {
      entry.growth.errors
    } else {
      0
    }
  })
}

// How much of a counter's latest total is in the entries.
pub fn Backlog.part_of_total(self, counter: Counter) -> Int {
  claim result == @whole_share(counter)

  var sum = 0
  for entry in @entries {
    if entry.growth.counter == counter {
      sum = if entry.growth.is_rise() { sum + entry.growth.errors } else { entry.growth.total }
    }
  }

  sum
}

// Holds each total that has changed.
pub fn Backlog.add(edit self, step: Step, due_at: MonotonicTime) {
  require not step.is_reload()
  require (@last_due_at() else due_at) <= due_at
  claim every counter: Counter {
    @held(counter) == (old self).held(counter) + step.delta(counter)
  }

  claim every counter: Counter {
    @falls(counter) == (old self).falls(counter) + if step.is_wrap(counter) { 1 } else { 0 }
  }

  claim every entry in @entries { (old @entries).has(entry) or entry.due_at == due_at }
  claim every counter: Counter {
    @logged_early(counter)
      == if step.is_wrap(counter) { 0 } else { (old self).logged_early(counter) }
  }

  claim every counter: Counter {
    @held_rises(counter)
      == (old self).held_rises(counter)
        + if step.is_wrap(counter) { 0 } else { step.delta(counter) }
  }

  claim every counter: Counter, from: MonotonicTime {
    total = step.later.total(counter)
    @share(counter, from)
      == if step.is_wrap(counter) {
        if from <= due_at { total } else { 0 }
      } else {
        (old self).share(counter, from) + if from <= due_at { step.delta(counter) } else { 0 }
      }
  }

  claim every counter: Counter, from: MonotonicTime {
    is_doubtful = step.is_wrap(counter) and from <= due_at
    @doubtful(counter, from)
      == (old self).doubtful(counter, from)
        + if is_doubtful { step.delta(counter) - step.later.total(counter) } else { 0 }
  }

  for counter in Counter.all {
    fell_from: u32? = if step.is_wrap(counter) { step.earlier.total(counter) } else { none }
    total = step.later.total(counter)
    @hold(Growth { counter, errors: step.delta(counter), total, fell_from }, due_at)
  }
}

fn Backlog.hold(edit self, growth: Growth, due_at: MonotonicTime) {
  proved require growth.is_rise() or growth.errors >= growth.total
  claim every counter: Counter {
    @held(counter) == (old self).held(counter) + growth.errors_of(counter)
      and @falls(counter)
        == (old self).falls(counter)
          + if growth.errors > 0 and growth.is_fall_of(counter) { 1 } else { 0 }
  }

  claim every entry in @entries {
    (old @entries).has(entry) or entry == Entry { growth, due_at }
  }

  claim every counter: Counter {
    @held_rises(counter)
      == (old self).held_rises(counter)
        + if growth.is_rise() { growth.errors_of(counter) } else { 0 }
  }

  claim every counter: Counter, from: MonotonicTime {
    @doubtful(counter, from)
      == (old self).doubtful(counter, from) + Entry { growth, due_at }.doubtful(counter, from)
  }

  spec is_last = every entry in old @entries { entry.due_at <= due_at }
  spec is_after_falls = is_last or ((old self).has_only_rises() and growth.is_rise())
  claim every counter: Counter {
    if is_after_falls {
      @logged_early(counter)
        == if growth.errors > 0 and growth.is_fall_of(counter) {
          0
        } else {
          (old self).logged_early(counter)
        }
    }
  }

  claim every counter: Counter, from: MonotonicTime {
    added = if growth.errors > 0 and growth.counter == counter {
      Entry { growth, due_at }.share(from)
    } else {
      0
    }

    kept = if growth.errors > 0 and growth.is_fall_of(counter) {
      0
    } else {
      (old self).share(counter, from)
    }

    if is_after_falls { @share(counter, from) == kept + added }
  }

  claim if is_last {
    @entries == old @entries + if growth.errors > 0 { [Entry { growth, due_at }] } else { [] }
  }

  if growth.errors > 0 {
    @entries.insert(@count_due(due_at), Entry { growth, due_at })
  }
}

fn Backlog.count_due(self, now: MonotonicTime) -> Size {
  @entries.partition_point(entry => entry.due_at <= now)
}

pub fn Backlog.first_due_at(self) -> MonotonicTime? { @entries.first()?.due_at }
pub fn Backlog.last_due_at(self) -> MonotonicTime? { @entries.last()?.due_at }

pub fn Backlog.next_due_after(self, time: MonotonicTime) -> MonotonicTime? {
  @entries.get(@count_due(time))?.due_at
}

// When the last of the entries that are due by this time came due.
pub fn Backlog.last_due_by(self, time: MonotonicTime) -> MonotonicTime {
  @entries[..@count_due(time)].last()?.due_at else MonotonicTime.distant_past()
}

pub fn Backlog.has_fall(self) -> Bool { @entries.any(entry => not entry.growth.is_rise()) }

// Releases all that's due. There has been no reload, so a total that fell has wrapped.
pub fn Backlog.confirm(edit self, now: MonotonicTime) -> List<Growth> {
  claim every counter: Counter {
    errors_in_growths(result, counter) + @held(counter) == (old self).held(counter)
  }

  claim every counter: Counter {
    falls_in_growths(result, counter) + @falls(counter) == (old self).falls(counter)
  }

  claim every growth in result {
    any entry in old @entries { entry.growth == growth and entry.due_at <= now }
  }

  claim every entry in @entries { entry.due_at > now and (old @entries).has(entry) }
  claim every counter: Counter { @logged_early(counter) <= (old self).logged_early(counter) }
  claim @keeps_rises(old self, result)
  claim @keeps_shares(old self, after: now)

  count = @count_due(now)
  released = @entries[..count].filter(entry => not entry.is_logged).map(entry => entry.growth)
  @entries.remove_range(0, count)
  proof confirming(old self, self, count, now)
  released
}

// Releases the rises that are due, with no reading to confirm them. Whichever load a rise belongs
// to, that many errors did happen. A fall may be no errors at all, so it has to wait.
pub fn Backlog.release_rises(edit self, now: MonotonicTime) -> List<Growth> {
  claim every counter: Counter {
    errors_in_growths(result, counter) + @held(counter) == (old self).held(counter)
  }

  claim result.all(growth => growth.is_rise()) and @has_no_new_fall(old self)
  claim every entry in @entries {
    entry.is_logged or entry.due_at > now or not entry.growth.is_rise()
  }

  claim every counter: Counter {
    @logged_early(counter) <= (old self).logged_early(counter) + errors_in_growths(result, counter)
  }

  claim if every entry in old @entries { entry.due_at > now or not entry.growth.is_rise() } {
    result == []
  }

  claim @keeps_rises(old self, result)
  claim every counter: Counter, from: MonotonicTime {
    @share(counter, from) == (old self).share(counter, from)
      and @doubtful(counter, from) == (old self).doubtful(counter, from)
  }

  claim @entries == logged_if_due(old @entries, now)

  var released = List<Growth>()
  for edit entry in @entries {
    if entry.due_at <= now and entry.growth.is_rise() and not entry.is_logged {
      entry.is_logged = true
      released.push(entry.growth)
    }
  }

  proof logging_early(old self, self, now)
  released
}

// A reload has come after `time`. Releases and drops the rises that were too early to be its.
pub fn Backlog.close_load(edit self, time: MonotonicTime) -> List<Growth> {
  claim result.all(growth => growth.is_rise()) and @has_no_new_fall(old self)

  claim every counter: Counter {
    errors_in_growths(result, counter) + @held(counter) == (old self).held(counter)
      and @logged_early(counter) <= (old self).logged_early(counter)
  }

  claim every entry in @entries { entry.due_at > time or not entry.growth.is_rise() }
  claim @keeps_rises(old self, result) and @keeps_shares(old self, after: time)

  released = @release_rises(time)
  spec logged = self
  @entries.retain(entry => entry.due_at > time or not entry.is_logged)
  proof closing(old self, logged, self, time)
  released
}

// During a reload, a total that fell was reset.
pub fn Backlog.take_falls_as_resets(edit self) -> List<Growth> {
  claim result.all(growth => growth.is_rise()) and @has_only_rises()
  claim @keeps_rises(old self, result)
  claim every counter: Counter {
    @logged_early(counter) == (old self).logged_early(counter)
      and ((old self).falls(counter) > 0 or errors_in_growths(result, counter) == 0)
  }

  claim every counter: Counter, from: MonotonicTime {
    @share(counter, from) == (old self).share(counter, from)
      and errors_in_growths(result, counter) + @held(counter)
        <= (old self).held(counter) - (old self).doubtful(counter, from)
  }

  var released = List<Growth>()
  for at, next in Counter.all {
    invariant every entry in @entries { Int(entry.growth.counter) >= at or entry.growth.is_rise() }
    invariant every counter: Counter {
      @logged_early(counter) == (old self).logged_early(counter)
        and ((old self).falls(counter) > 0
          or (errors_in_growths(released, counter) == 0 and @falls(counter) == 0))
    }

    invariant every counter: Counter, from: MonotonicTime {
      @share(counter, from) == (old self).share(counter, from)
        and errors_in_growths(released, counter) + @held(counter) - @doubtful(counter, from)
          <= (old self).held(counter) - (old self).doubtful(counter, from)
    }

    released += @take_fall_as_reset(next)
  }

  released
}

// Releases the rises before the counter's last fall, which were the old load's, and holds the lower
// total as a rise from 0.
fn Backlog.take_fall_as_reset(edit self, counter: Counter) -> List<Growth> {
  claim result.all(growth => growth.is_rise()) and @has_no_new_fall(old self)
  claim every entry in @entries { entry.growth.counter != counter or entry.growth.is_rise() }
  claim @keeps_rises(old self, result)
  claim every other: Counter, from: MonotonicTime {
    @share(other, from) == (old self).share(other, from)
      and errors_in_growths(result, other) + @held(other) - @doubtful(other, from)
        <= (old self).held(other) - (old self).doubtful(other, from)
  }

  claim every other: Counter { @logged_early(other) == (old self).logged_early(other) }
  claim every other: Counter {
    if other != counter or (old self).falls(counter) == 0 {
      errors_in_growths(result, other) == 0 and @falls(other) == (old self).falls(other)
    }
  }

  at = @entries.find_last_where(entry => {
    entry.growth.counter == counter and not entry.growth.is_rise()
  }) else return []

  spec (before, after) = (@entries[..at], @entries[at + 1..])
  var from_fall = @entries.split_off(at)
  released = @entries
    .filter(entry => entry.growth.counter == counter and entry.growth.is_rise())
    .filter(entry => not entry.is_logged)
    .map(entry => entry.growth)
  @entries.retain(entry => entry.growth.counter != counter)

  prove every other: Counter {
    errors_in_growths(released, other)
      == if other == counter { rises_in(before, counter) } else { 0 }
  }

  fall = from_fall.remove(0)
  prove every entry in @entries { entry.due_at <= fall.due_at }
  @hold(Growth { counter, errors: fall.growth.total, total: fall.growth.total }, fall.due_at)
  @entries.append(from_fall)
  proof resetting(old self, self, before, fall, after)
  released
}

// A new load has settled with this total, and the rises that are held are part of it. This holds
// the rest. If the total has changed lately, the next reload may have written it, so the rest is
// due when that change is.
pub fn Backlog.start_load(edit self, counter: Counter, total: u32, settled_at: MonotonicTime) {
  proved require @has_only_rises() and @whole_share(counter) <= total
  claim @entries.sum(entry => entry.growth.errors_of(counter)) == total
  claim @has_only_rises() and @keeps_rises(old self, [])
  claim @held(counter) + @logged_early(counter) == total
  claim every other: Counter {
    @logged_early(other) == (old self).logged_early(other)
      and (other == counter or @held(other) == (old self).held(other))
  }

  // The rest is due no sooner than any of the counter's rises.
  claim every other: Counter, from: MonotonicTime {
    share = (old self).share(other, from)
    rest = if other == counter { total - (old self).whole_share(counter) } else { 0 }
    share <= @share(other, from) <= share + rest
      and (share == 0 or @share(other, from) == share + rest)
  }

  rises = @entries.filter(entry => entry.growth.counter == counter)
  errors = total - rises.sum(entry => entry.growth.errors)
  proof only_rises(self, counter)
  @hold(Growth { counter, errors, total }, rises.last()?.due_at else settled_at)
  proof only_rises(self, counter)
}

// Puts growth in the order of its counters, and joins each run of rises into one.
pub fn combined(growths: [Growth]) -> List<Growth> {
  claim every counter: Counter {
    errors_in_growths(result, counter) == errors_in_growths(growths, counter)
  }

  claim every counter: Counter {
    falls_in_growths(result, counter) == falls_in_growths(growths, counter)
  }

  claim every growth in result { growth.is_rise() or growths.has(growth) }

  var joined = List<Growth>()
  sorted = growths.sorted_by(growth => Int(growth.counter))
  for at, growth in sorted {
    invariant every counter: Counter {
      errors_in_growths(joined, counter) == errors_in_growths(sorted[..at], counter)
        and falls_in_growths(joined, counter) == falls_in_growths(sorted[..at], counter)
    }

    if edit joined.last() is some(last)
        and last.counter == growth.counter
        and last.is_rise()
        and growth.is_rise() {
      last = Growth { ..growth, errors: last.errors + growth.errors }
    } else {
      joined.push(growth)
    }
  }

  joined
}
