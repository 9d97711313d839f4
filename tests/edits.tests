// Examples of splitting, joining, reversing and remeasuring streets.

import ../curbs { Coverage }
import ../src/places { JunctionId, StreetId, max_length }
import ./helpers/examples {
  dates, left, longest_miss, overdue, right, sweep, sweep_around, weekly_street,
}
import ./helpers/saves { parts_of }

test "a split through a sweep leaves part of it on each street, and a join undoes that" {
  var city = weekly_street()
  sweep(edit city, right(1, 1000, 5000), 100)
  var whole = copy city

  city.split(1, 3000, 15, 2)
  expect dates(city, 1) == [(right(1, 1000, 3000), 100)]
    and dates(city, 2) == [(right(2, 0, 2000), 100)]
  expect overdue(city, 100) == [right(1, 0, 1000), right(2, 2000, 7000)]
  expect city.swept_length() == 4000

  city.join(1, 2)

  // The joined street remembers the junction.
  whole.add_junction(1, 3000, 15)
  expect parts_of(city).streets == parts_of(whole).streets
    and city.map_version() == whole.map_version() + 2
}

test "after a reversal, the curb that was swept is on the left" {
  var city = weekly_street()
  sweep(edit city, right(1, 0, 3000), 100)
  city.reverse(1)
  expect dates(city, 1) == [(left(1, 7000, 10_000), 100)]
  expect overdue(city, 100) == [left(1, 0, 7000)]
}

test "streets that run against each other can only be joined once one is reversed" {
  var city = weekly_street()
  city.add_street(2, 500, 30, 20)
  sweep(edit city, left(2, 0, 100), 100)
  expect city.join(1, 2) fails :not_end_to_start

  city.reverse(2)
  city.join(1, 2)
  expect dates(city, 1) == [(right(1, 10_400, 10_500), 100)]
  expect city.street_length(2) fails :unknown_street
}

test "impossible edits are refused" {
  var city = weekly_street()
  city.add_street(2, max_length, 20, 30)
  city.add_street(3, 500, 30, 30)
  expect city.split(1, each(-1, 0, 10_000), 15, 9) fails :outside_street
  expect city.split(1, 50, 15, each(1, 2)) fails :street_exists
  expect city.join(1, 2) fails :bad_length
  expect city.join(3, 3) fails :not_end_to_start
  expect city.join(1, 9) fails :unknown_street
  expect city.reverse(9) fails :unknown_street
}

test "a remeasurement scales sweeps and frequencies alike" {
  var city = weekly_street()
  city.clear_frequency(right(1, 5000, 10_000))
  sweep(edit city, right(1, 1000, 5000), 100)
  city.remeasure(1, 10_100)
  expect dates(city, 1) == [(right(1, 1010, 5050), 100)]
  expect overdue(city, 100) == [right(1, 0, 1010)]
}

test "one skipped centimeter survives any remeasurement" {
  var city = weekly_street()
  gap = each(0, 1, 4999, 5000, 9999)
  sweep(edit city, right(1, 0, gap), 100)
  sweep(edit city, right(1, gap + 1, 10_000), 100)

  length = each(1, 2, 7, 9999, 10_001, max_length)
  city.remeasure(1, length)
  expect overdue(city, 100) is [only] and only.from == gap * length / 10_000
}

test "a remeasurement that's undone can move history a centimeter toward the start" {
  var city = weekly_street()
  sweep_around(edit city, right(1, 4000, 4500), 7)
  city.remeasure(1, 10_001)
  city.remeasure(1, 10_000)
  expect overdue(city, 7) == [right(1, 3999, 4499)]
}

test "the longest street can be remeasured, but not beyond the limit" {
  var city = Coverage(longest_miss)
  city.add_street(1, max_length, 10, 20)
  sweep(edit city, right(1, 0, max_length), 100)
  city.remeasure(1, max_length - 1)
  expect city.swept_length() == max_length - 1
  expect city.remeasure(1, each(0, max_length + 1)) fails :bad_length
}

fn junctions(city: Coverage, id: StreetId) -> List<(Int, JunctionId)> {
  parts_of(city).streets[id]
    .junctions()
    .map(crossing => (Int(crossing.at), crossing.junction))
    .sorted()
}

test "junctions along a street follow its edits" {
  var city = weekly_street()
  expect city.add_junction(1, each(-1, 10_001), 77) fails :outside_street
  city.add_junction(1, 8000, 77)
  city.split(1, 3000, 15, 2)
  expect junctions(city, 1) == [(0, 10), (3000, 15)]
  expect junctions(city, 2) == [(0, 15), (5000, 77), (7000, 20)]

  city.join(1, 2)
  city.reverse(1)
  city.remeasure(1, 1000)
  expect junctions(city, 1) == [(0, 20), (200, 77), (700, 15), (1000, 10)]
}
