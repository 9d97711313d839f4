fn Strip.lengths(self) -> List<Int> { @runs.map(run => Int(run.length)) }

test "a change cuts a run, and equal neighbors merge again" {
  middle = Strip.blank(10).changed(3, 7, status => status.after_sweep(1))
  expect middle.lengths() == [3, 4, 3] and middle.swept_length() == 4

  whole = middle.changed(0, 10, status => status.after_sweep(1))
  expect whole.lengths() == [10] and whole.swept_length() == 10
}
