// Decides what a port's readings mean, and when to believe them.
//
// A reload changes five files, one at a time. Halfway through, a new total may stand under the old
// generation, where it looks like growth or a wrap, or an old total under the new generation. So
// every change is held back until any reload has had time to finish.
import ./backlog { Backlog, Entry, Growth, combined, errors_in_growths, falls_in_growths }
import ./counters { Counter, Generation, Reading, Step }
import ./driver { Glimpse }

part audit, tracker_lemmas, tracker_saving

// A reading, and when it was taken. The process may be paused for any time while it reads.
pub data Sample { reading: Reading, began: MonotonicTime, ended: MonotonicTime }

pub type Finding = baseline(Reading) | reload(from: Generation, to: Generation) | growth(Growth)

pub type Tracker {
  settle: Duration,  // the longest that a reload takes to change a port's files
  latest: Reading? = none,
  accepted: Reading? = none,  // the last reading whose generation had settled
  logged_generation: Generation? = none,
  backlog: Backlog = Backlog.new(),
  // A new load has nothing logged until this time.
  paused_until: MonotonicTime = MonotonicTime.distant_past(),
  // The last time that no reload had followed `latest`, as far as the files showed.
  checked_at: MonotonicTime = MonotonicTime.distant_past(),
  // The last time that the port was read, or couldn't be.
  tried_at: MonotonicTime = MonotonicTime.distant_past(),
}
  // A total that falls around a reload is never held as a wrap.
  claim (@accepted is not none and @latest?.generation == @accepted?.generation)
    or every entry in @backlog.entries { entry.growth.is_rise() }
  // Until the baseline, nothing is held or logged.
  claim if @accepted is none {
    @logged_generation is none and @backlog.entries.is_empty()
  } else {
    @logged_generation is not none and @latest is not none
  }
  // What's held of a total is never more than the total, so a new load's rest isn't negative.
  claim if @latest is some(reading) {
    every counter: Counter { @backlog.whole_share(counter) <= reading.total(counter) }
  }

spec fn errors_in_findings(findings: [Finding], counter: Counter) -> Int {
  claim result >= 0

  findings.sum(finding => if finding is :growth(growth) { growth.errors_of(counter) } else { 0 })
}

spec fn falls_in_findings(findings: [Finding], counter: Counter) -> Int {
  findings.count(finding => finding is :growth(growth) and growth.is_fall_of(counter))
}

spec fn has_no_wrap(findings: [Finding]) -> Bool {
  every finding in findings {
    if finding is :growth(growth) { growth.is_rise() }
  }
}

// A counter's errors that are found after the last `reload`, or all of them if there's none.
spec fn errors_since_reload(findings: [Finding], counter: Counter) -> Int {
  last = findings.last() else return 0
  if last is :reload(_, _) { return 0 }
  errors_since_reload(findings[..findings.size - 1], counter) + errors_in_findings([last], counter)
}

// Whether there's one `reload` if these generations differ, with both of them, and none otherwise.
spec fn announces(findings: [Finding], from: Generation?, to: Generation?) -> Bool {
  reloads = findings.count(finding => finding is :reload(_, _))
  if from is some(earlier) and to is some(later) and earlier != later {
    reloads == 1 and findings.has(:reload(earlier, later))
  } else {
    reloads == 0
  }
}

pub fn Tracker.new(settle: Duration) -> Tracker {
  claim result.settle == settle and result.latest is none

  Tracker { settle }
}

// When the port has to be read again to confirm what's held, even if its files don't change.
pub fn Tracker.settles_at(self) -> MonotonicTime? {
  // That's no later than anything comes due, and never a time that has been tried already.
  claim every entry in @backlog.entries {
    entry.due_at <= @tried_at or (result is some(time) and time <= entry.due_at)
  }

  claim @paused_until <= @tried_at or (result is some(time) and time <= @paused_until)
  claim if result is some(time) { time > @tried_at }

  next_due = @backlog.next_due_after(@tried_at)
  if @paused_until <= @tried_at {
    next_due
  } else {
    min(@paused_until, next_due else @paused_until)
  }
}

// Whether a wrap or a new generation is held, which only a later reading can confirm.
pub fn Tracker.is_settling(self) -> Bool { @has_new_generation() or @backlog.has_fall() }

pub fn Tracker.has_new_generation(self) -> Bool { @latest?.generation != @accepted?.generation }

// Whether a `reload` has been passed on before its totals have settled.
pub fn Tracker.is_reload_early(self) -> Bool {
  @has_new_generation() and @logged_generation == @latest?.generation
}

// How much of the latest load's totals has been passed on. It's none before the baseline, and while
// that load's `reload` is held.
pub fn Tracker.passed_on(self) -> Reading? {
  latest = try @latest
  if @logged_generation != latest.generation { return none }

  // Until a new load's totals are accepted, it's only what had to be logged early.
  latest.map_totals((counter, total) => {
    if @has_new_generation() {
      u32.wrap(@backlog.errors(counter, is_logged: true))
    } else {
      total -% u32.wrap(@backlog.errors(counter, is_logged: false))
    }
  })
}

// Takes a port's newest sample, and returns what can now be logged.
pub fn Tracker.add(edit self, sample: Sample) -> List<Finding> {
  spec is_same_generation = (old @latest)?.generation == sample.reading.generation
  spec settled_at = sample.ended + old @settle
  claim @latest == sample.reading and @settle == old @settle
  claim @checked_at == sample.began and @tried_at == sample.began

  // Away from a reload, all growth since the last reading is logged or held, and so is each wrap.
  // None of it is counted twice.
  spec is_away_from_reload = is_same_generation and not (old self).has_new_generation()
  claim if is_away_from_reload and old @latest is some(earlier) {
    every counter: Counter {
      step = Step { earlier, later: sample.reading }
      wraps = if step.is_wrap(counter) { 1 } else { 0 }
      errors_in_findings(result, counter) + @backlog.held(counter)
          == (old @backlog).held(counter) + step.delta(counter)
        and falls_in_findings(result, counter) + @backlog.falls(counter)
          == (old @backlog).falls(counter) + wraps
    }
  }

  // Even around a reload, no rise that's read is ever discarded.
  claim if old @accepted is not none and old @latest is some(earlier) {
    every counter: Counter {
      rise = max(Int(sample.reading.total(counter)) - earlier.total(counter), 0)
      errors_in_findings(result, counter) + @backlog.held_rises(counter)
        >= (old @backlog).held_rises(counter) + rise
    }
  }

  // A fall is held for a settling time, and only while the generation stays the same.
  claim every entry in @backlog.entries {
    entry.growth.is_rise()
      or entry.due_at == settled_at
      or (is_same_generation and (old @backlog).entries.has(entry))
  }

  // It isn't called a wrap before that time is up.
  claim every finding in result {
    if finding is :growth(growth) and not growth.is_rise() {
      sample.began >= settled_at
        or (is_same_generation and any entry in (old @backlog).entries {
          entry.growth == growth and entry.due_at <= sample.began
        })
    }
  }

  // A generation's first totals are those that were read after it had settled.
  spec waits_until = if is_same_generation { old @paused_until } else { settled_at }
  claim if sample.began >= waits_until {
    @accepted == sample.reading
  } else {
    @accepted == old @accepted and @paused_until == waits_until
  }

  claim if old @accepted is none {
    @backlog.entries.is_empty()
      and result == if sample.began >= waits_until { [:baseline(sample.reading)] } else { [] }
  }

  // A generation that has changed and settled gives a `reload`, and nothing else does.
  claim announces(result, from: old @logged_generation, to: @logged_generation)
  claim @logged_generation
    == if sample.began >= waits_until { sample.reading.generation } else { old @logged_generation }

  // A new load's deltas add up to its total, less any of it that had to be logged early. From here
  // on, each reading adds its growth to that sum, as above.
  spec starts_load = sample.began >= waits_until
    and (old @accepted) is some(settled)
    and settled.generation != sample.reading.generation
  claim if starts_load and is_same_generation and old @latest is some(earlier) {
    every counter: Counter {
      total = sample.reading.total(counter)
      has_fallen = total < earlier.total(counter)
      early = if has_fallen { 0 } else { (old @backlog).logged_early(counter) }
      if @logged_generation != old @logged_generation or not has_fallen {
        errors_since_reload(result, counter) + @backlog.held(counter) + early == total
      }
    }
  }

  // That leaves out a load that settles at its first reading, and a total that falls after a failed
  // reading has given the `reload`. None of the total is lost there either.
  claim if starts_load {
    every counter: Counter {
      errors_in_findings(result, counter)
          + @backlog.held(counter)
          + (old @backlog).logged_early(counter)
        >= sample.reading.total(counter)
    }
  }

  // Only a failed reading or a stop makes a rise be logged early, and then it really is logged.
  claim every counter: Counter {
    is_overdue = not is_same_generation and old @tried_at > old @checked_at
    @backlog.logged_early(counter)
      <= (old @backlog).logged_early(counter)
        + if is_overdue { errors_in_findings(result, counter) } else { 0 }
  }

  // No error is counted twice. audit.stet says what that means, and what it assumes.
  claim every counter: Counter, earlier: Truth, truth: Truth, counted: Int {
    if is_next(old self, counter, earlier, truth, counted) and truth.sample == sample {
      is_sound(self, counter, truth, counted + errors_in_findings(result, counter))
    }
  }

  // Nothing is held past its time, except while a new load is waited for.
  claim if old @accepted is not none and sample.began >= @paused_until {
    every entry in @backlog.entries { entry.due_at > sample.began }
  }

  released = as_findings(@record(sample))
  prove every counter: Counter, earlier: Truth, truth: Truth, counted: Int {
    if is_next(old self, counter, earlier, truth, counted) and truth.sample == sample {
      is_sound(self, counter, truth, counted + errors_in_findings(released, counter))
    }
  } by {
    recording(
      old self,
      self,
      counter,
      earlier,
      truth,
      counted,
      errors_in_findings(released, counter),
    )
  }

  spec recorded = self
  if sample.began < @paused_until { return released }

  if @accepted is none {
    @accepted = sample.reading
    @logged_generation = sample.reading.generation
    return [:baseline(sample.reading)]
  }

  reloads = @announce_reload()
  confirmed = as_findings(@accept(sample))
  prove every counter: Counter, truth: Truth, counted: Int {
    if is_sound(recorded, counter, truth, counted) and truth.sample == sample {
      is_sound(self, counter, truth, counted + errors_in_findings(confirmed, counter))
    }
  } by {
    accepting(recorded, self, counter, truth, counted, errors_in_findings(confirmed, counter))
  }

  proof joining(released, reloads, confirmed)
  released + reloads + confirmed
}

// The port couldn't be read. Returns what can't wait for it any longer.
pub fn Tracker.miss(edit self, began: MonotonicTime, glimpse: Glimpse) -> List<Finding> {
  claim @latest == old @latest and @tried_at == began
  claim @accepted == old @accepted and @paused_until == old @paused_until and @settle == old @settle
  claim every counter: Counter {
    errors_in_findings(result, counter) + @backlog.held(counter) == (old @backlog).held(counter)
      and errors_in_findings(result, counter) + @backlog.held_rises(counter)
        >= (old @backlog).held_rises(counter)
      and @backlog.logged_early(counter)
        <= (old @backlog).logged_early(counter) + errors_in_findings(result, counter)
  }

  // A rise that's due doesn't wait for the port, unless a new load is being waited for.
  claim began < @paused_until or every entry in @backlog.entries {
    entry.is_logged or entry.due_at > began or not entry.growth.is_rise()
  }

  // If the settled generation can still be read, nothing that's due waits, not even a wrap.
  spec shows_no_reload = glimpse is :generation(shown)
    and (old @accepted)?.generation == shown
    and (old @latest)?.generation == shown
  claim if shows_no_reload and began >= @paused_until {
    every entry in @backlog.entries { entry.due_at > began }
  }

  // That's the only time that a fall is called a wrap, and only once it has been held until due.
  claim every finding in result {
    if finding is :growth(growth) and not growth.is_rise() {
      shows_no_reload
        and any entry in (old @backlog).entries { entry.growth == growth and entry.due_at <= began }
    }
  }

  // A new generation still gives its `reload`, once it has had time to settle.
  claim announces(result, from: old @logged_generation, to: @logged_generation)
  claim @logged_generation
    == if @accepted is not none and began >= @paused_until {
      @latest?.generation
    } else {
      old @logged_generation
    }

  @tried_at = began
  is_same_generation = glimpse is :generation(generation) and @latest?.generation == generation
  if is_same_generation or glimpse is :gone { @checked_at = began }
  if began < @paused_until { return [] }

  // The generation alone confirms a wrap, but a new load needs its totals read too.
  is_confirmed = is_same_generation and not @has_new_generation()
  released = if is_confirmed { @backlog.confirm(began) } else { @backlog.release_rises(began) }
  @announce_reload() + as_findings(released)
}

// Returns all that's held and needs no other reading, since there may be none.
pub fn Tracker.flush(edit self) -> List<Finding> {
  claim has_no_wrap(result) and @latest == old @latest
  claim @accepted == old @accepted and @paused_until == old @paused_until and @settle == old @settle
  claim @tried_at == old @tried_at
  claim every counter: Counter {
    errors_in_findings(result, counter) + @backlog.held(counter) == (old @backlog).held(counter)
      and errors_in_findings(result, counter) + @backlog.held_rises(counter)
        >= (old @backlog).held_rises(counter)
      and @backlog.logged_early(counter)
        <= (old @backlog).logged_early(counter) + errors_in_findings(result, counter)
  }

  claim every entry in @backlog.entries { entry.is_logged or not entry.growth.is_rise() }
  claim announces(result, from: old @logged_generation, to: @logged_generation)
  claim if @accepted is not none { @logged_generation == @latest?.generation }

  @announce_reload() + as_findings(@backlog.release_rises(MonotonicTime.distant_future()))
}

// Holds the sample's changes. Returns any growth that has to be logged before a reload.
fn Tracker.record(edit self, sample: Sample) -> List<Growth> {
  spec is_same_generation = (old @latest)?.generation == sample.reading.generation
  claim identical(self, Tracker {
    ..old self,
    latest: sample.reading,
    backlog: @backlog,
    paused_until: if is_same_generation { old @paused_until } else { sample.ended + @settle },
    checked_at: sample.began,
    tried_at: sample.began,
  })

  claim if is_same_generation and (old self).has_new_generation() and old @latest is some(earlier) {
    every counter: Counter {
      if sample.reading.total(counter) < earlier.total(counter) {
        @backlog.logged_early(counter) == 0
      } else {
        @backlog.logged_early(counter) == (old @backlog).logged_early(counter)
          and errors_in_growths(result, counter) == 0
      }
    }
  }

  claim every counter: Counter {
    is_overdue = not is_same_generation and old @tried_at > old @checked_at
    @backlog.logged_early(counter)
      <= (old @backlog).logged_early(counter)
        + if is_overdue { errors_in_growths(result, counter) } else { 0 }
  }

  claim if @accepted is not none and old @latest is some(earlier) {
    every counter: Counter {
      rise = max(Int(sample.reading.total(counter)) - earlier.total(counter), 0)
      errors_in_growths(result, counter) + @backlog.held_rises(counter)
        >= (old @backlog).held_rises(counter) + rise
    }
  }

  claim if is_same_generation
      and not (old self).has_new_generation()
      and old @latest is some(earlier) {
    result == [] and every counter: Counter {
      step = Step { earlier, later: sample.reading }
      @backlog.held(counter) == (old @backlog).held(counter) + step.delta(counter)
        and @backlog.falls(counter)
          == (old @backlog).falls(counter) + if step.is_wrap(counter) { 1 } else { 0 }
    }
  }

  claim result.all(growth => growth.is_rise()) and (@accepted is not none or result == [])
  claim every entry in @backlog.entries {
    entry.growth.is_rise()
      or entry.due_at == sample.ended + @settle
      or (is_same_generation and (old @backlog).entries.has(entry))
  }

  claim every counter: Counter, from: MonotonicTime {
    is_recorded(old self, self, sample, counter, from, errors_in_growths(result, counter))
  }

  reading = sample.reading
  due_at = sample.ended + @settle
  var released = List<Growth>()
  if @latest?.generation != reading.generation {
    // A rise that came due during a failed reading has waited for one load, and can't for another.
    released = @backlog.close_load(@checked_at) + @backlog.release_rises(@tried_at)
    @paused_until = due_at
  }

  @checked_at = sample.began
  @tried_at = sample.began
  earlier = replace(edit @latest, reading) else return released
  settled_generation = @accepted?.generation else return released

  // The totals don't change along with the generation, so they're compared whatever it is.
  later = Reading { ..reading, generation: earlier.generation }
  @backlog.add(Step { earlier, later }, due_at)
  if reading.generation != settled_generation { released += @backlog.take_falls_as_resets() }
  released
}

// The sample's generation has settled. Returns the growth that this confirms.
fn Tracker.accept(edit self, sample: Sample) -> List<Growth> {
  proved require @accepted is not none
    and @latest == sample.reading
    and sample.began >= @paused_until
  claim identical(self, Tracker {
    ..old self,
    accepted: sample.reading,
    backlog: @backlog,
    paused_until: @paused_until,
  })

  claim every counter: Counter {
    if (old self).has_new_generation() {
      errors_in_growths(result, counter)
          + @backlog.held(counter)
          + (old @backlog).logged_early(counter)
        == sample.reading.total(counter)
    } else {
      errors_in_growths(result, counter) + @backlog.held(counter) == (old @backlog).held(counter)
        and falls_in_growths(result, counter) + @backlog.falls(counter)
          == (old @backlog).falls(counter)
    }
  }

  claim every counter: Counter {
    @backlog.logged_early(counter) <= (old @backlog).logged_early(counter)
  }

  claim @backlog.keeps_rises(old @backlog, result) and @backlog.has_no_new_fall(old @backlog)
  claim every growth in result {
    growth.is_rise() or any entry in (old @backlog).entries {
      entry.growth == growth and entry.due_at <= sample.began
    }
  }

  claim sample.began < @paused_until
    or every entry in @backlog.entries { entry.due_at > sample.began }
  claim every counter: Counter, from: MonotonicTime {
    is_accepted(old self, self, sample, counter, from)
  }

  earlier = replace(edit @accepted, sample.reading) else panic("the baseline comes first")
  step = Step { earlier, later: sample.reading }
  if step.is_reload() { @start_load(step) }
  if sample.began < @paused_until { [] } else { @backlog.confirm(sample.began) }
}

fn Tracker.announce_reload(edit self) -> List<Finding> {
  claim identical(self, Tracker { ..old self, logged_generation: @logged_generation })
  claim @logged_generation == if @accepted is none { none } else { @latest?.generation }
  claim result
    == if old @logged_generation is some(from) and @logged_generation is some(to) and from != to {
      [:reload(from, to)]
    } else {
      []
    }

  claim every counter: Counter { errors_in_findings(result, counter) == 0 }

  from = @logged_generation else return []
  to = @latest?.generation else return []
  @logged_generation = to
  if from == to { [] } else { [:reload(from, to)] }
}

fn Tracker.start_load(edit self, step: Step) {
  proved require @accepted == step.later and @latest == step.later
  proved require step.is_reload() and @backlog.has_only_rises()
  claim every counter: Counter {
    @backlog.held(counter) + @backlog.logged_early(counter) == step.later.total(counter)
      and @backlog.logged_early(counter) == (old @backlog).logged_early(counter)
  }

  claim @backlog.has_only_rises() and @backlog.keeps_rises(old @backlog, [])
  claim identical(self, Tracker { ..old self, backlog: @backlog, paused_until: @paused_until })
  claim every counter: Counter, from: MonotonicTime {
    share = (old @backlog).share(counter, from)
    rest = step.later.total(counter) - (old @backlog).whole_share(counter)
    share == 0 or @backlog.share(counter, from) == share + rest
  }

  for counter in Counter.all {
    @backlog.start_load(counter, u32(step.delta(counter)), @paused_until)
  }

  // Waiting for all the new totals gives each counter one delta, in any order of writing. A busy
  // port isn't waited for, so that nothing is held for more than two settling times.
  if @backlog.first_due_at() is some(first) and @backlog.last_due_at() is some(last) {
    @paused_until = min(last, first + @settle)
  }
}

fn as_findings(growths: [Growth]) -> List<Finding> {
  claim every counter: Counter {
    errors_in_findings(result, counter) == errors_in_growths(growths, counter)
  }

  claim every counter: Counter {
    falls_in_findings(result, counter) == falls_in_growths(growths, counter)
  }

  claim result.count(finding => finding is :reload(_, _)) == 0
  claim every finding in result {
    finding is :growth(growth) and (growth.is_rise() or growths.has(growth))
  }

  combined(growths).map(growth => Finding.growth(growth))
}
