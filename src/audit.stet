// Proves that no error is counted twice, by setting a tracker beside what really happened. The
// program doesn't run any of this.
part of tracker

// A sample, and what the tracker can't know about one of its counters.
pub data Truth {
  sample: Sample,
  total: u32,
  written_by: Generation,       // the load that wrote the total
  happened: Size,               // the counter's errors so far, over all loads
  reload_began: MonotonicTime,  // when the latest reload changed its first file
}

fn Truth.generation(self) -> Generation { @sample.reading.generation }
fn Truth.is_ahead(self) -> Bool { @written_by > @generation() }
fn Truth.is_behind(self) -> Bool { @written_by < @generation() }

// What's assumed of each reading: a reload is over within a settling time of its start.
pub fn Truth.is_timely(self, settle: Duration) -> Bool {
  @written_by == @generation()
    or (@reload_began <= @sample.ended and @sample.began < @reload_began + settle)
}

// What's assumed of two readings, one after the other.
pub fn Truth.can_follow(self, earlier: Truth) -> Bool {
  // Generations go up, and a reload ends before the next begins.
  is_same_stage = @written_by == earlier.written_by and @generation() == earlier.generation()
  is_in_order = if is_same_stage {
    @written_by == @generation() or @reload_began == earlier.reload_began
  } else {
    min(@written_by, @generation()) >= max(earlier.written_by, earlier.generation())
  }

  // A total counts its own load's errors, though it may have wrapped any number of times.
  shown = if @written_by == earlier.written_by { @total -% earlier.total } else { @total }

  // The one case that no reading can show. README.md has it under "Around a reload", as the watcher
  // that's stalled from one reload to the next.
  hides_a_load = earlier.is_behind()
    and @is_ahead()
    and @generation() == earlier.generation()
    and @total == earlier.total

  earlier.sample.ended <= @sample.ended
    and is_in_order
    and @happened - earlier.happened >= shown
    and not hides_a_load
}

// What's assumed of a failed reading that follows this one. If a reload had begun, then once it's
// over, the port doesn't show the old generation, and isn't gone before the new one has been read.
pub fn Truth.allows_miss(self, began: MonotonicTime, glimpse: Glimpse, settle: Duration) -> Bool {
  not @is_ahead()
    or began < @reload_began + settle
    or (glimpse is not :gone and glimpse != :generation(@generation()))
}

spec data Tally { errors: Int }

// A tracker over any run of readings, failed readings and stops, for any one counter.
pub type Audit {
  tracker: Tracker,
  counter: Counter,
  last: Truth? = none,
  found: ProofOnly<Tally> = proof_only(Tally { errors: 0 }),  // the sum of all its deltas
  before_baseline: Int = 0,
}
  claim if @last is some(truth) {
    is_sound(@tracker, @counter, truth, @before_baseline + @found.errors)
  } else {
    @tracker.latest is none
  }
  claim @found.errors >= 0 and (@tracker.accepted is not none or @found.errors == 0)

// No error is counted twice: the deltas never add up to more than has happened since the baseline.
pub proof fn no_error_is_counted_twice(audit: Audit) {
  claim if audit.tracker.accepted is not none and audit.last is some(truth) {
    audit.found.errors <= truth.happened - audit.before_baseline
  } else {
    audit.found.errors == 0
  }
}

pub fn Audit.new(settle: Duration, counter: Counter) -> Audit {
  Audit { tracker: Tracker.new(settle), counter }
}

pub fn Audit.add(edit self, truth: Truth) -> List<Finding> {
  proved require truth.total == truth.sample.reading.total(@counter)
    and truth.is_timely(@tracker.settle)
  proved require if @last is some(earlier) { truth.can_follow(earlier) }
  claim @found.errors == old @found.errors + errors_in_findings(result, @counter)

  // The bound holds before this reading, and the rest of the function keeps it.
  proof no_error_is_counted_twice(self)

  // A total that the next load has written is counted with that load, even at the baseline.
  if @tracker.accepted is none {
    @before_baseline = truth.happened - if truth.is_ahead() { truth.total } else { 0 }
  }

  findings = @tracker.add(truth.sample)
  @last = truth
  @found = proof_only(Tally { errors: @found.errors + errors_in_findings(findings, @counter) })
  findings
}

pub fn Audit.miss(edit self, began: MonotonicTime, glimpse: Glimpse) -> List<Finding> {
  proved require if @last is some(truth) { truth.allows_miss(began, glimpse, @tracker.settle) }
  claim @found.errors == old @found.errors + errors_in_findings(result, @counter)

  findings = @tracker.miss(began, glimpse)
  @found = proof_only(Tally { errors: @found.errors + errors_in_findings(findings, @counter) })
  findings
}

pub fn Audit.flush(edit self) -> List<Finding> {
  claim @found.errors == old @found.errors + errors_in_findings(result, @counter)

  findings = @tracker.flush()
  @found = proof_only(Tally { errors: @found.errors + errors_in_findings(findings, @counter) })
  findings
}
