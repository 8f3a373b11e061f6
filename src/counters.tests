fn parity_step(earlier: (Generation, u32), later: (Generation, u32)) -> Step {
  others = Reading { generation: 0, breaks: 1, framing: 2, parity: 0, overruns: 4 }
  Step {
    earlier: Reading { ..others, generation: earlier.0, parity: earlier.1 },
    later: Reading { ..others, generation: later.0, parity: later.1 },
  }
}

test "each counter has its own total" {
  reading = Reading { generation: 9, breaks: 1, framing: 2, parity: 3, overruns: 4 }
  expect Counter.all.map(counter => "{counter.name}={reading.total(counter)}").join(" ")
    == "breaks=1 framing=2 parity=3 overruns=4"
}

test "a total that rises gives the difference" {
  expect parity_step((1, 10), (1, 17)).delta(:parity) == 7
  expect parity_step((1, 10), (1, 10)).delta(:parity) == 0
  expect parity_step((1, 0), (1, 4_294_967_295)).delta(:parity) == 4_294_967_295
}

test "a total that falls in the same generation has wrapped" {
  step = parity_step((1, 4_294_967_290), (1, 5))
  expect step.delta(:parity) == 11 and step.is_wrap(:parity) and not step.is_wrap(:breaks)
  expect parity_step((1, 4_294_967_295), (1, 0)).delta(:parity) == 1
}

test "after a reload the delta is the new total, whatever the old one was" {
  step = parity_step((5, each(0, 7, 4_294_967_290)), (each(4, 6, 900), 7))
  expect step.delta(:parity) == 7 and step.is_reload() and not step.is_wrap(:parity)
}
