// Examples of reports and frequencies, and of the curb that they leave overdue.

import ../src/places { max_length }
import ../src/report { Report }
import ./helpers/examples { dates, left, overdue, right, sweep, sweep_around, weekly_street }

test "a skipped stretch stays overdue until its last centimeter is covered" {
  var city = weekly_street()
  sweep(edit city, right(1, 0, 4000), 100)
  sweep(edit city, right(1, 4500, 10_000), 100)
  sweep(edit city, left(1, 0, 10_000), 100)
  expect overdue(city, 100) == [right(1, 4000, 4500)]

  sweep(edit city, right(1, 4000, 4499), 101)
  expect overdue(city, 101) == [right(1, 4499, 4500)]

  sweep(edit city, right(1, 4499, 4500), 101)
  expect overdue(city, 107) == []
  expect overdue(city, 108) == [right(1, 0, 4000), right(1, 4500, 10_000)]
}

test "a late report only dates the curb that has no newer sweep" {
  var city = weekly_street()
  sweep(edit city, right(1, 200, 300), 100)
  city.report(Report { stretch: right(1, 100, 400), day: 90, map_version: 1 }, 101)
  expect dates(city, 1)
    == [(right(1, 100, 200), 90), (right(1, 200, 300), 100), (right(1, 300, 400), 90)]
  expect city.swept_length() == 300
}

test "each part of a curb follows the last frequency that was set for it" {
  var city = weekly_street()
  sweep(edit city, right(1, 0, 10_000), 100)
  city.set_frequency(right(1, 1000, 3000), 1)
  city.clear_frequency(right(1, 2000, 10_000))
  expect overdue(city, 102) == [right(1, 1000, 2000)]
  expect overdue(city, 200) == [right(1, 0, 1000), right(1, 1000, 2000)]
  expect city.swept_length() == 10_000
}

test "a skipped stretch is overdue by its own frequency, even one that's been relaxed" {
  var city = weekly_street()
  sweep(edit city, right(1, 0, 10_000), 1)
  sweep_around(edit city, right(1, 4000, 4500), 4)
  expect overdue(city, 8) == [] and overdue(city, 9) == [right(1, 4000, 4500)]

  city.set_frequency(right(1, 0, 10_000), 14)
  expect overdue(city, 9) == []
}

test "distances may come in either order, and equal ones cover nothing" {
  var city = weekly_street()
  sweep(edit city, right(1, 300, 100), 5)
  sweep(edit city, right(1, 900, 900), 5)
  expect dates(city, 1) == [(right(1, 100, 300), 5)]
}

test "a sweep that's reported with a wrong date for today hides its curb until then" {
  var city = weekly_street()
  sweep(edit city, right(1, 0, 10_000), 7000)
  sweep_around(edit city, right(1, 4000, 4500), 7)
  expect overdue(city, 100) == []
}

test "bad streets, frequencies and reports are refused" {
  var city = weekly_street()
  expect city.add_street(1, 500, 1, 2) fails :street_exists
  expect city.add_street(2, each(0, -1, max_length + 1), 1, 2) fails :bad_length
  expect city.set_frequency(right(1, 0, 1), 0) fails :bad_frequency
  expect city.set_frequency(right(1, 0, 10_001), 7) fails :outside_street
  expect city.clear_frequency(right(2, 0, 1)) fails :unknown_street
  expect sweep(edit city, right(2, 0, 1), 1) fails :unknown_street
  expect sweep(edit city, right(1, 5, each(-1, 10_001, Int.min_value())), 1) fails :outside_street
  expect city.report(
    Report { stretch: right(1, 0, 1), day: 101, map_version: 1 },
    100,
  ) fails :future_date
  expect city.sections(2) fails :unknown_street
  expect city == weekly_street()
}
