test "until a stop, the reader is waited for however long it takes" (left: Unwritten, now: u32) {
  expect Stage.unlimited.after_write(left, now) == :unlimited
}

test "after a stop's deadline, lines go on until one finds no room" {
  stage = Stage.stopping(100)
  expect stage.after_write(each(Unwritten.all), 99) == stage
  expect stage.after_write(:nothing, 100) == stage
  expect stage.after_write(:whole_line, 100) == :out_of_time
}

test "a line that's partly written by then has one more second, and is the last" {
  stage = Stage.stopping(100).after_write(:part_of_line, 200)
  expect stage.after_write(:part_of_line, 1_000_199) == stage
  expect stage.after_write(:part_of_line, 1_000_200) == :out_of_time
  expect stage.after_write(:nothing, 201) == :out_of_time
}
