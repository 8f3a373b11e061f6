test "a stop's time limits are those that README.md gives" {
  expect reader_grace == 3500ms and line_grace == 1s
  expect whole_stop(0s) == 5s and whole_stop(20s) == 45s
}
