const settle = 100ms

// A reading that the tracker was given, and the generation of the load that wrote each total.
data Sight { sample: Sample, written_by: [Size; 4] }

fn Sight.total(self, counter: Counter) -> u32 { @sample.reading.total(counter) }

// A simulated port and its tracker, and the sums of the deltas and wraps that were found.
type Bench {
  now: MonotonicTime,
  generation: Size = 1,
  totals: [u32; 4] = [0; 4],
  written_by: [Size; 4] = [1; 4],
  sights: List<Sight> = [],
  glimpses: List<(MonotonicTime, Generation)> = [],  // the generations that failed readings showed
  absences: List<(MonotonicTime, Generation)> = [],  // when the port was gone, and its generation
  tracker: Tracker = Tracker.new(settle),
  reported: [Int; 4] = [0; 4],
  wraps: [Int; 4] = [0; 4],
  // A second tracker that's given the same readings, but is saved and restored before each.
  restarted: Tracker = Tracker.new(settle),
}

fn Bench.new(total: u32) -> Bench {
  var bench = Bench { now: Clock.monotonic(), totals: [total; 4] }
  bench.rest()
  bench
}

// Reads the port, which takes this long, and then lets a millisecond pass.
fn Bench.look(edit self, takes: Duration = 0s) {
  [breaks, framing, parity, overruns] = @totals
  reading = Reading { generation: @generation, breaks, framing, parity, overruns }
  sample = Sample { reading, began: @now, ended: @now + takes }
  @sights.push(Sight { sample, written_by: @written_by })
  @feed(tracker => tracker.add(sample))
  @now += takes + 1ms
}

type Failure = bad_total | bad_generation | gone

// Fails to read the port, and returns what could be seen of it.
fn Bench.miss(edit self, failure: Failure) -> Glimpse {
  // A reload that finishes just before its port goes away can't be told from a later one, as
  // README.md says under "Around a reload". So here a port only goes once its load has been read.
  is_load_read =
    @written_by == [@generation; 4] and @sights.last()?.sample.reading.generation == @generation
  glimpse: Glimpse = match failure {
    :bad_total => :generation(@generation)
    :gone if is_load_read => :gone
    :gone | :bad_generation => :nothing
  }

  if glimpse is :generation(shown) { @glimpses.push((@now, shown)) }
  if glimpse is :gone { @absences.push((@now, @generation)) }
  now = @now
  @feed(tracker => tracker.miss(now, glimpse))
  glimpse
}

// Every test on a bench also checks that a restart at any point makes no difference.
fn Bench.feed(edit self, step: fn(edit Tracker) -> List<Finding>) {
  origin = Clock.monotonic()
  if @restarted.saved(origin) is some(saved) {
    @restarted = Tracker.restore(saved, origin, @now, settle) else panic("a save was refused")
  }

  before = if @restarted.has_new_generation() { none } else { @restarted.passed_on() }
  findings = step(edit @tracker)
  expect step(edit @restarted) == findings

  // Within a settled load, the totals that deltas count from move by just those deltas.
  if before is some(earlier)
      and @restarted.passed_on() is some(later)
      and later.generation == earlier.generation {
    expect later == earlier.map_totals((counter, total) => {
      total +% u32.wrap(findings.sum(finding => {
        if finding is :growth(growth) and growth.counter == counter { growth.errors } else { 0 }
      }))
    })
  }

  for finding in findings {
    :growth(growth) = finding else continue
    @reported[Int(growth.counter)] += growth.errors
    if growth.fell_from is not none { @wraps[Int(growth.counter)] += 1 }
  }
}

// Reads the port whenever the tracker asks, until nothing is held.
fn Bench.rest(edit self) {
  @look()
  while @tracker.settles_at() is some(time) {
    @now = max(@now, time)
    @look()
  }
}

// Lets this much time pass, and reads the port whenever the tracker asks.
fn Bench.pass(edit self, time: Duration) {
  end = @now + time
  while @tracker.settles_at() is some(due) and due <= end {
    @now = max(@now, due)
    @look()
  }

  @now = max(@now, end)
}

// The same, but each try to read the port fails.
fn Bench.pass_unread(edit self, time: Duration, failure: Failure) {
  end = @now + time
  while @tracker.settles_at() is some(due) and due <= end {
    @now = max(@now, due)
    _ = @miss(failure)
  }

  @now = max(@now, end)
}

test "plain growth is found after exactly the settling time" {
  var bench = Bench.new(10)
  start = bench.now
  bench.totals[1] = 13
  bench.look()
  bench.now = start + settle - 1ms
  bench.look()
  expect bench.reported == [0, 0, 0, 0]
  bench.look()
  expect bench.reported == [0, 3, 0, 0] and bench.tracker.settles_at() is none
}

test "a wrap is found after exactly the settling time" {
  var bench = Bench.new(4_294_967_295)
  start = bench.now
  bench.totals[0] = 4
  bench.look()
  bench.now = start + settle - 1ms
  bench.look()
  expect bench.reported == [0, 0, 0, 0]
  bench.look()
  expect bench.reported == [5, 0, 0, 0]
}

test "a watcher that's paused in the middle of a reload doesn't see a wrap" {
  var bench = Bench.new(10)
  bench.totals[0] = 0
  bench.look(each(0s, 1m))
  bench.look(1m)
  bench.generation = 2
  bench.totals = [0; 4]
  bench.rest()
  expect bench.reported == [0, 0, 0, 0]
}

test "a watcher that starts in the middle of a reload doesn't see a wrap" {
  var bench = Bench { now: Clock.monotonic(), totals: [10; 4] }
  bench.look()
  bench.totals = [0; 4]
  bench.rest()
  expect bench.reported == [0, 0, 0, 0]
}

type FileNumber = Int where 0 <= it < 5

type Event =
  | errors(Counter, u32)
  // The files change in this order, and then any that it leaves out. Number 4 is the generation.
  | reload(order: List<FileNumber>, is_watched: Bool)

test "deltas add up to the errors, in whatever order a reload changes the files" (
  start: u32,
  events: List<Event>,
) {
  var bench = Bench.new(start), happened = [0; 4]
  for event in events {
    match event {
      :errors(counter, count) => {
        happened[Int(counter)] += count
        bench.totals[Int(counter)] +%= count
        bench.look()
      }
      :reload(order, is_watched) => {
        bench.rest()
        for file in Set.of(order + [0, 1, 2, 3, 4]) {
          if file == 4 { bench.generation += 1 } else { bench.totals[file] = 0 }
          if is_watched { bench.look() }
        }

        bench.rest()
      }
    }
  }

  bench.rest()
  expect bench.reported == happened
}

// With so few values, a new total is often below, equal to and above the old one.
type Few = u32 where it <= 4

// A total that's a few errors after 0, or a few before a wrap.
data Total { few: Few, is_near_wrap: Bool }

fn Total.value(self) -> u32 {
  if @is_near_wrap { 4_294_967_295 - @few } else { @few }
}

// Five of these are shorter than the settling time.
type Gap = Int where 0 <= it <= 17

// Up to two settling times, in steps of a tenth.
type Tenths = Int where 0 <= it <= 20

// The files change in this order, and then any that it leaves out.
data Reload { totals: [Total; 4], order: List<FileNumber>, gap_ms: Gap }

fn Reload.files(self) -> List<FileNumber> { Set.of(@order + [0, 1, 2, 3, 4]).keys() }

fn Bench.write(edit self, reload: Reload, file: FileNumber) {
  if file == 4 {
    @generation += 1
  } else {
    @totals[file] = reload.totals[file].value()
    @written_by[file] += 1
  }
}

// These can happen at any time, even between two of a reload's writes.
type Incident = errors(Counter, Few) | look | miss(Failure) | flush

type Action =
  | happen(Incident)
  | wait(Tenths)
  | slow_look(Tenths)
  | outage(Failure, Tenths)  // The port is tried whenever the tracker asks, and can't be read.
  | reload(Reload, after_writes: [(Incident?, Incident?); 5])

// A bench, and the errors that have really happened on it.
type Trial {
  bench: Bench,
  happened: [Int; 4] = [0; 4],
  reload_began: MonotonicTime = MonotonicTime.distant_past(),
  truths: List<Truth> = [],  // at the last reading, for each counter
}

// Reads the port. The proof in audit.stet would be empty if no driver could meet its assumptions,
// so this checks that every drawn one does.
fn Trial.look(edit self, takes: Duration) {
  @bench.look(takes)
  sight = @bench.sights[@bench.sights.size - 1]
  truths = Counter.all.map(counter => Truth {
    sample: sight.sample,
    total: sight.total(counter),
    written_by: sight.written_by[Int(counter)],
    happened: @happened[Int(counter)],
    reload_began: @reload_began,
  })

  expect truths.all(truth => truth.is_timely(settle))
  for i, earlier in @truths { expect truths[i].can_follow(earlier) }
  @truths = truths
}

fn Trial.happen(edit self, incident: Incident) {
  match incident {
    :errors(counter, count) => {
      @happened[Int(counter)] += count
      @bench.totals[Int(counter)] +%= count
    }
    :look => @look(0s)
    :miss(failure) => {
      glimpse = @bench.miss(failure)
      expect @truths.all(truth => truth.allows_miss(@bench.now, glimpse, settle))
    }
    :flush => @bench.feed(tracker => tracker.flush())
  }

  for i in 0..4 { expect @bench.reported[i] <= @happened[i] }
}

fn Trial.act(edit self, action: Action) {
  match action {
    :happen(incident) => @happen(incident)
    :wait(tenths) => @bench.now += settle / 10 * tenths
    :slow_look(tenths) => @look(settle / 10 * tenths)
    :outage(failure, tenths) => @bench.pass_unread(settle / 10 * tenths, failure)
    :reload(reload, after_writes) => {
      // Each load is read at least once.
      last = @bench.sights.last() else panic("the baseline was read")
      if last.written_by != @bench.written_by
          or last.sample.reading.generation != @bench.generation {
        @happen(:look)
      }

      @reload_began = @bench.now
      for file in reload.files() {
        if file < 4 { @happened[file] += reload.totals[file].value() }
        @bench.write(reload, file)
        (first, second) = after_writes[file]
        for incident in [first, second].filter_map(incident => incident) { @happen(incident) }
        @bench.now += 1ms * reload.gap_ms
      }
    }
  }

  for i in 0..4 { expect @bench.reported[i] <= @happened[i] }
}

// Whether any reading, even one that failed, had this generation a settling time after the sight.
fn Bench.was_read_after(self, sight: Sight, generation: Generation) -> Bool {
  readings = @sights.map(later => (later.sample.began, later.sample.reading.generation))
  (readings + @glimpses).any(((at, shown)) => {
    shown == generation and at >= sight.sample.ended + settle
  })
}

fn Bench.was_gone_after(self, sight: Sight, generation: Generation) -> Bool {
  @absences.any(((at, load)) => load == generation and at >= sight.sample.ended + settle)
}

// The errors of one load that README.md gives no excuse for missing. This looks at the whole run,
// and knows which load wrote each total, as the tracker can't.
fn Bench.errors_to_log(self, counter: Counter, load: Generation) -> Int {
  own = @sights.filter(sight => sight.written_by[Int(counter)] == load)
  first = @sights.first_where(sight => sight.sample.reading.generation == load) else return 0
  settled = own.filter(sight => sight.sample.began >= first.sample.ended + settle)
  if settled.first()?.sample.reading.generation != load { return 0 }

  next = @sights.first_where(sight => sight.written_by[Int(counter)] > load)
  is_next_lower = next is some(sight) and sight.total(counter) < own[own.size - 1].total(counter)
  var errors = 0, total = if load == 1 { settled[0].total(counter) } else { 0 }
  for sight in settled {
    is_excused = not @was_read_after(sight, load)
      and (sight.total(counter) < total or not (is_next_lower or @was_gone_after(sight, load)))
    if not is_excused { errors += sight.total(counter) -% total }
    total = sight.total(counter)
  }

  errors
}

test "no error is made up, and none is lost without an excuse, whatever is read or missed" (
  start: Total,
  actions: List<Action>,
) {
  var trial = Trial { bench: Bench.new(start.value()) }
  for action in actions { trial.act(action) }

  edit bench = trial.bench
  bench.rest()
  bench.now += settle
  bench.look()
  for i, counter in Counter.all {
    expect bench.reported[i] <= trial.happened[i]
    to_log = List.filled_by(bench.generation, n => bench.errors_to_log(counter, load: n + 1))
    expect bench.reported[i] >= to_log.sum()

    // Whichever load a rise belongs to, that many errors are logged.
    totals = bench.sights.map(sight => Int(sight.total(counter)))
    rises = List.filled_by(totals.size - 1, n => max(totals[n + 1] - totals[n], 0))
    expect bench.reported[i] >= rises.sum()
  }
}

// A load runs for over a settling time, has its last errors, and is replaced soon or much later.
data Load { extra_time: Tenths, last_errors: [Few; 4], ends_soon: Bool, next: Reload }

test "the only errors left out are a load's last, if they wrap or the next total isn't lower" (
  start: Total,
  loads: List<Load>,
) {
  var bench = Bench.new(start.value()), expected = [0; 4], wraps = [0; 4], late_wraps = [0; 4]
  for load in loads {
    bench.pass(settle + settle / 10 * load.extra_time)
    for i, errors in load.last_errors {
      bench.totals[i] +%= errors
      has_wrapped = bench.totals[i] < errors
      if not load.ends_soon {
        expected[i] += errors
        if has_wrapped { wraps[i] += 1 }
      } else if has_wrapped {
        late_wraps[i] += bench.totals[i]
      } else if load.next.totals[i].value() < bench.totals[i] {
        expected[i] += errors
      }

      expected[i] += load.next.totals[i].value()
    }

    bench.look()
    if not load.ends_soon { bench.pass(settle) }
    for file in load.next.files() {
      bench.write(load.next, file)
      bench.look()
      bench.pass(1ms * load.next.gap_ms)
    }
  }

  bench.pass(settle)
  expect bench.wraps == wraps

  // A wrap just before a reload looks like a reset. The errors after it may still be logged.
  for i in 0..4 {
    expect expected[i] <= bench.reported[i] <= expected[i] + late_wraps[i]
  }
}

test "a new load's total can wrap, but one that does so before it settles looks like the reset" {
  var bench = Bench.new(each(0, 7, 4_294_967_290, 4_294_967_295))
  bench.generation = 2
  bench.totals = [4_294_967_290; 4]
  bench.look()
  bench.totals[0] = 4
  bench.rest()
  bench.totals[1] = 4
  bench.rest()
  expect bench.wraps == [0, 1, 0, 0]
  expect bench.reported[1..] == [4_294_967_300, 4_294_967_290, 4_294_967_290]
  expect 4 <= bench.reported[0] <= 4_294_967_294
}

data Burst { counter: Counter, errors: Few, is_readable: Bool, then_wait: Tenths }

test "growth that was read is logged within the settling time, readable or not" (
  bursts: List<Burst>,
) {
  var bench = Bench.new(0), history = List<(MonotonicTime, Int)>()
  for burst in bursts {
    bench.totals[Int(burst.counter)] += burst.errors
    history.push((bench.now, burst.errors))
    bench.look()
    end = bench.now + settle / 10 * burst.then_wait
    while bench.tracker.settles_at() is some(due) and due <= end {
      bench.now = max(bench.now, due)
      if burst.is_readable { bench.look() } else { _ = bench.miss(:bad_generation) }
    }

    bench.now = max(bench.now, end)
    expect bench.reported.sum() >= history.sum(((at, n)) => if at + settle <= end { n } else { 0 })
  }

  bench.feed(tracker => tracker.flush())
  expect bench.reported.sum() == bursts.sum(burst => Int(burst.errors))
}

test "even a wrap is logged within the settling time, as long as the generation can be read" (
  start: Total,
  bursts: List<Burst>,
) {
  var bench = Bench.new(start.value()), history = List<(MonotonicTime, Int)>()
  for burst in bursts {
    bench.totals[Int(burst.counter)] +%= burst.errors
    history.push((bench.now, burst.errors))
    bench.look()
    time = settle / 10 * burst.then_wait
    if burst.is_readable { bench.pass(time) } else { bench.pass_unread(time, :bad_total) }
    overdue = history.sum(((at, n)) => if at + settle < bench.now { n } else { 0 })
    expect overdue <= bench.reported.sum() <= history.sum(((_, n)) => n)
  }
}

// A port gains errors or is reloaded, and is read. Then time passes, in which it may be unreadable.
data Spell { errors: Few, is_reloaded: Bool, failure: Failure?, lasts: Tenths }

test "a rise is logged within two settling times, through any reloads and failures" (
  spells: List<Spell>,
) {
  var bench = Bench.new(0), history = List<(MonotonicTime, Int)>()
  for spell in spells {
    bench.totals[0] += spell.errors
    if spell.is_reloaded { bench.generation += 1 }
    bench.written_by = [bench.generation; 4]
    history.push((bench.now, spell.errors))
    bench.look()
    time = settle / 20 * spell.lasts
    if spell.failure is some(failure) { bench.pass_unread(time, failure) } else { bench.pass(time) }
    overdue = history.sum(((at, n)) => if at + settle * 2 < bench.now { n } else { 0 })
    expect bench.reported[0] >= overdue
  }
}

test "a busy port's errors are logged within two settling times, across a reload" (
  totals: [Few; 4],
  order: List<FileNumber>,
  busy: Counter,
) {
  var next = Reload { totals: [Total { few: 0, is_near_wrap: false }; 4], order, gap_ms: 0 }
  for i, few in totals { next.totals[i].few = few }
  var bench = Bench.new(1000), history = List<(MonotonicTime, Int)>()
  for tick in 0..60 {
    // The reload takes 40ms, and every total falls, so nothing may be left out.
    if next.files().get(tick - 20) is some(file) {
      bench.write(next, file)
      if file < 4 { history.push((bench.now, totals[file])) }
      bench.look()
    }

    bench.totals[Int(busy)] += 1
    history.push((bench.now, 1))
    bench.look()
    bench.pass(8ms)
    overdue = history.sum(((at, n)) => if at + settle * 2 < bench.now { n } else { 0 })
    expect bench.reported.sum() >= overdue
  }

  bench.pass(settle)
  expect bench.reported.sum() == history.sum(((_, n)) => n)
}

test "a reading that finds nothing new leaves nothing new to save" {
  var bench = Bench.new(10)
  origin = bench.now
  bench.totals[0] = each<u32>(3, 10, 15)
  bench.look()
  if each(true, false) { bench.pass_unread(settle * 2, :bad_generation) }
  bench.look()
  saved = bench.tracker.saved(origin)
  bench.look()
  expect saved is not none and bench.tracker.saved(origin) == saved
}

test "what's held waits no longer than the next run's settling time" {
  var bench = Bench.new(10)
  bench.totals[0] = 15
  bench.look()
  saved = bench.tracker.saved(bench.now) else panic("there's a baseline")
  var tracker = Tracker.restore(saved, bench.now, bench.now, 0s) else panic("a save was refused")
  reading = Reading { ..saved.latest, breaks: 16 }
  expect tracker.passed_on()?.breaks == 10
  expect tracker.add(Sample { reading, began: bench.now, ended: bench.now })
    == [:growth(Growth { counter: :breaks, errors: 6, total: 16 })]
}
