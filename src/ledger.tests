import ./backlog { Growth }

// A log that takes this many lines, and loses the rest.
type ShortLog { room: Int }

ShortLog is Delivery {
  fn send(edit self, _is_stopping: Bool) -> Bool {
    @room -= 1
    true
  }

  fn has_lost_line(self) -> Bool { @room < 0 }
}

fn reading(generation: Int, parity: u32) -> Reading {
  Reading { generation, breaks: 0, framing: 0, parity, overruns: 0 }
}

fn rise(errors: Size, total: u32) -> Finding { :growth(Growth { counter: :parity, errors, total }) }

fn ledger_at(parity: u32) -> Ledger { Ledger.restore(reading(1, parity), [], [], 0) }

test "deltas count from the last line that was logged, and errors only once none is owed" {
  room = each(0..=4)
  findings: List<Finding> = [:baseline(reading(1, 10)), rise(2, 12), :reload(1, 2), rise(3, 3)]
  var ledger = Ledger.new()
  with Delivery = ShortLog { room } {
    expect ledger.log("a", Batch { findings }) == if room == 4 { 5 } else { none }
  }

  expected: List<Reading?> = [none, reading(1, 10), reading(1, 12), reading(2, 0), reading(2, 3)]
  expect ledger.counts_from == expected[room] and ledger.owed_findings == findings[room..]
}

test "around a reload, deltas count from the batch's totals, less what's owed" {
  // The new total of 9 has 4 errors that were logged before the reload showed.
  (room, expected) = each((0, reading(1, 4)), (1, reading(2, 4)), (2, reading(2, 9)))
  var ledger = ledger_at(4)
  with Delivery = ShortLog { room } {
    _ = ledger.log("a", Batch { findings: [:reload(1, 2), rise(5, 9)], leads_to: reading(2, 9) })
  }

  expect ledger.counts_from == expected
}

test "growth that's owed of an old load takes no new total below 0" {
  var ledger = ledger_at(0)
  with Delivery = ShortLog { room: 1 } {
    findings: List<Finding> = [:reload(1, 2), rise(5, 5), rise(3, 3)]
    _ = ledger.log("a", Batch { findings, leads_to: reading(2, 3) })
  }

  expect ledger.counts_from == reading(2, 0)
}

test "a wrap that's owed leaves the total that it fell from" {
  var ledger = ledger_at(4_294_967_290)
  wrap = Growth { counter: :parity, errors: 8, total: 2, fell_from: 4_294_967_290 }
  with Delivery = ShortLog { room: 0 } {
    _ = ledger.log("a", Batch { findings: [:growth(wrap)], leads_to: reading(1, 2) })
  }

  expect ledger.counts_from == reading(1, 4_294_967_290)
}

test "findings that are put off are owed just as if the log had lost them" {
  batch = Batch {
    findings: [rise(5, 9)],
    leads_to: each<Reading?>(none, reading(1, 9), reading(1, 7)),
  }

  var put_off = ledger_at(4), lost = ledger_at(4)
  put_off.owe(batch)
  with Delivery = ShortLog { room: 0 } { _ = lost.log("a", batch) }
  expect put_off == lost
}
