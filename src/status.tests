test "a weekly curb is overdue on the eighth day" {
  status = Status { last_swept: 100, every_days: 7 }
  expect not status.is_overdue(99) and not status.is_overdue(107) and status.is_overdue(108)
}

test "a curb that was never swept is overdue if it has a frequency" (today: Day) {
  expect Status { every_days: 7 }.is_overdue(today)
  expect not Status {}.is_overdue(today)
}

test "the first and last dates don't overflow" {
  expect Status { last_swept: i32.min_value(), every_days: i32.max_value() }.is_overdue(0)
  expect not Status { last_swept: i32.max_value(), every_days: 1 }.is_overdue(i32.min_value())
}
