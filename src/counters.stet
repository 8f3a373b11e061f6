// What a port's counters are, and how much they grew between two readings.

const wrap_size = 4_294_967_296  // 2^32

// Each case is named as the driver's file is.
pub type Counter = breaks | framing | parity | overruns

pub type Generation = Int where it >= 0

// All of one port's files at one moment.
pub data Reading { generation: Generation, breaks: u32, framing: u32, parity: u32, overruns: u32 }

pub fn Reading.total(self, counter: Counter) -> u32 {
  claim result == [@breaks, @framing, @parity, @overruns][Int(counter)]

  match counter {
    :breaks => @breaks
    :framing => @framing
    :parity => @parity
    :overruns => @overruns
  }
}

pub fn Reading.map_totals(self, new_total: fn(Counter, u32) -> u32) -> Reading {
  Reading {
    generation: @generation,
    breaks: new_total(:breaks, @breaks),
    framing: new_total(:framing, @framing),
    parity: new_total(:parity, @parity),
    overruns: new_total(:overruns, @overruns),
  }
}

// Two readings of one port, one after the other.
pub data Step { earlier: Reading, later: Reading }

pub fn Step.is_reload(self) -> Bool { @later.generation != @earlier.generation }

pub fn Step.is_wrap(self, counter: Counter) -> Bool {
  claim result
    == (@later.generation == @earlier.generation
      and @later.total(counter) < @earlier.total(counter))

  not @is_reload() and @later.total(counter) < @earlier.total(counter)
}

pub fn Step.delta(self, counter: Counter) -> Int {
  claim 0 <= result < 1 << 32

  spec old_total = Int(@earlier.total(counter))
  spec new_total = Int(@later.total(counter))
  claim if @later.generation != @earlier.generation {
    result == new_total
  } else if new_total < old_total {
    result == new_total + (1 << 32) - old_total
  } else {
    result == new_total - old_total
  }

  total = Int(@later.total(counter))
  if @is_reload() { return total }
  difference = total - @earlier.total(counter)
  if @is_wrap(counter) { difference + wrap_size } else { difference }
}

// A reading, beside how many errors one counter has really had since the driver was loaded.
pub spec data TrueCount { reading: Reading, count: Int }

// The errors that really happened between two readings. Those that an old load counted after its
// last reading are in no file, so they're left out.
pub spec fn true_growth(earlier: TrueCount, later: TrueCount) -> Int {
  is_same_load = later.reading.generation == earlier.reading.generation
  later.count - if is_same_load { earlier.count } else { 0 }
}

// However often a counter wraps or is reloaded, its deltas add up to what really happened, as long
// as it's read before it has grown by 2^32.
pub proof fn deltas_add_up(run: [TrueCount], counter: Counter) {
  require every known in run {
    known.count >= 0 and known.reading.total(counter) == known.count % (1 << 32)
  }

  require every i in 1..run.size { 0 <= true_growth(run[i - 1], run[i]) < 1 << 32 }
  claim range_list(1, run.size).sum(i => {
    Step { earlier: run[i - 1].reading, later: run[i].reading }.delta(counter)
  }) == range_list(1, run.size).sum(i => true_growth(run[i - 1], run[i]))
}
