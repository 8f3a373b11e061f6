// Decides which of a port's readings to believe.
//
// A reload changes five files, one at a time. Halfway through, a total may have been reset under
// the old generation, which looks like a wrap, or an old total may stand under the new generation.
// So a wrap or a new generation is held back until any reload has had time to finish.
import ./counters { Counter, Reading, Step }

// A reading, and when it was taken. The process may be paused for any time while it reads.
pub data Sample { reading: Reading, began: MonotonicTime, ended: MonotonicTime }

pub type Finding = baseline(Reading) | growth(Step)

pub type Tracker {
  settle: Duration,  // the longest that a reload takes to change a port's files
  accepted: Reading? = none,
  held: Deque<Sample> = Deque(),
}
  claim every i in 0..@held.size { @held[i].reading.generation == @held[0].reading.generation }

pub fn Tracker.new(settle: Duration) -> Tracker { Tracker { settle } }

// Takes a port's newest sample. Call `next` afterward, until it returns none.
pub fn Tracker.add(edit self, sample: Sample) {
  claim @accepted == old @accepted and @held.last() == sample

  // Only a reload makes the tracker forget a sample.
  claim if (old @held).all(held => held.reading.generation == sample.reading.generation) {
    @held.size == old @held.size + 1 and every i in 0..old @held.size { @held[i] == (old @held)[i] }
  }

  if @held.first() is some(oldest) and oldest.reading.generation != sample.reading.generation {
    @held.clear()
  }

  @held.push_back(sample)
}

// When the port has to be read again to confirm what's held, even if its files don't change.
pub fn Tracker.settles_at(self) -> MonotonicTime? { (try @held.first()).ended + @settle }

// Whether the generation is the same as it was a whole settling time ago.
spec fn Tracker.has_settled(self) -> Bool {
  @held.size > 0 and @held[@held.size - 1].began >= @held[0].ended + @settle
}

pub fn Tracker.next(edit self) -> Finding? {
  // Each step starts where the last one ended, so no growth is counted twice or falls between two.
  claim match result {
    some(:baseline(reading)) => old @accepted is none and @accepted == reading
    some(:growth(step)) => old @accepted == step.earlier and @accepted == step.later
    none => identical(self, old self)
  }

  // Within one generation every sample is used, in order, so no wrap is skipped.
  claim if result is some(:growth(step)) and step.later.generation == step.earlier.generation {
    step.later == (old @held)[0].reading
      and @held.size == old @held.size - 1
      and every i in 0..@held.size { @held[i] == (old @held)[i + 1] }
  }

  // A total that fell isn't called a wrap while a reload could still explain it.
  claim if result is some(:growth(step)) and any counter: Counter { step.is_wrap(counter) } {
    (old self).has_settled()
  }

  // A generation's first totals are those that were read after it had settled.
  claim if @accepted?.generation != (old @accepted)?.generation {
    (old self).has_settled() and @accepted == (old @held).last()?.reading
  }

  claim if (old self).has_settled() { result is not none }

  oldest = try @held.first()
  newest = try @held.last()
  has_settled = newest.began >= oldest.ended + @settle

  if @accepted is some(earlier) and earlier.generation == oldest.reading.generation {
    step = Step { earlier, later: oldest.reading }
    if not has_settled and Counter.all.any(counter => step.is_wrap(counter)) { return none }
    @held.pop_front()
    @accepted = step.later
    return :growth(step)
  }

  // This generation is new to us. Its samples before the newest may have the old load's totals.
  if not has_settled { return none }
  later = newest.reading
  @held.clear()
  match replace(edit @accepted, later) {
    some(earlier) => :growth(Step { earlier, later })
    none => :baseline(later)
  }
}
