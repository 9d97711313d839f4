// Examples of centimeters that stand for several former ones, because their street shrank.

import ../curbs { Coverage }
import ./helpers/examples {
  dates, misses, overdue, overdue_dates, return_trip, right, sweep, sweep_around, weekly_street,
}

test "a run that's reported in full leaves nothing overdue on a street that shrank" {
  var city = weekly_street()
  sweep(edit city, right(1, 0, 5001), 14, on_map: 1)
  sweep(edit city, right(1, 5501, 10_000), 14, on_map: 1)
  city.remeasure(1, 9900)
  return_trip(edit city, right(1, 5001, 5501), 15, on_map: 1)
  expect overdue(city, 15) == []
  expect dates(city, 1)
    == [(right(1, 0, 4951), 14), (right(1, 4951, 5445), 15), (right(1, 5445, 9900), 14)]
}

test "a former centimeter that had no frequency needn't be swept" {
  var city = weekly_street()
  city.clear_frequency(right(1, 0, 5001))
  sweep(edit city, right(1, 5501, 10_000), 14, on_map: 1)
  city.remeasure(1, 9900)
  return_trip(edit city, right(1, 5001, 5501), 15, on_map: 1)
  expect overdue(city, 15) == []
  expect dates(city, 1) == [(right(1, 4950, 5445), 15), (right(1, 5445, 9900), 14)]
}

test "late reports that touch leave nothing between them, whatever happens in between" {
  var city = weekly_street()
  city.remeasure(1, 9900)
  sweep(edit city, right(1, 0, 5001), 7, on_map: 1)
  expect overdue_dates(city, 8) == [(right(1, 4950, 9900), none)]

  is_edited = each(false, true)
  if is_edited {
    city.reverse(1)
    city.remeasure(1, 9700)
    city.split(1, 3000, 15, 2)
  } else {
    city = Coverage.load(city.save())
  }

  sweep(edit city, right(1, 5001, 10_000), 7, on_map: 1)
  expect overdue(city, 8) == [] and city.swept_length() == if is_edited { 9700 } else { 9900 }
}

test "a shared centimeter takes the oldest date of its former ones" {
  var city = weekly_street()
  city.remeasure(1, 9900)
  sweep(edit city, right(1, 0, 5001), 7, on_map: 1)
  sweep(edit city, right(1, 5002, 10_000), 7, on_map: 1)
  expect overdue_dates(city, 8) == [(right(1, 4950, 4951), none)]

  sweep(edit city, right(1, 5001, 5002), 0, on_map: 1)
  expect overdue_dates(city, 8) == [(right(1, 4950, 4951), 0)]

  sweep(edit city, right(1, 5001, 5002), 8, on_map: 1)
  expect dates(city, 1) == [(right(1, 0, 9900), 7)]
}

test "a shared centimeter keeps its own date if that's newer" {
  var city = weekly_street()
  city.remeasure(1, 9900)
  sweep(edit city, right(1, 4950, 4951), 9)
  sweep(edit city, right(1, 0, 5001), 7, on_map: 1)
  sweep(edit city, right(1, 5001, 10_000), 7, on_map: 1)
  expect dates(city, 1)
    == [(right(1, 0, 4950), 7), (right(1, 4950, 4951), 9), (right(1, 4951, 9900), 7)]
}

test "where the former frequencies differed or there were none, one report has to cover them all" {
  var city = weekly_street()
  if each(false, true) {
    city.set_frequency(right(1, 0, 5001), 1)
  } else {
    city.clear_frequency(right(1, 0, 10_000))
  }

  city.remeasure(1, 9900)
  city.set_frequency(right(1, 0, 9900), 7)
  sweep(edit city, right(1, 0, 5001), 7, on_map: 1)
  sweep(edit city, right(1, 5001, 10_000), 7, on_map: 1)
  expect overdue_dates(city, 7) == [(right(1, 4950, 4951), none)]

  sweep(edit city, right(1, 5000, 5002), 7, on_map: 1)
  expect overdue(city, 7) == []
}

test "shrinking leaves no overdue sliver where a frequency and a sweep end together" {
  var city = weekly_street()
  city.clear_frequency(right(1, 5005, 10_000))
  sweep(edit city, right(1, 0, 5005), 100)
  city.remeasure(1, 1000)
  expect overdue(city, 100) == []
}

test "late reports on both sides of a skipped centimeter don't close it on a street that shrank" {
  var city = weekly_street()
  city.remeasure(1, 1000)
  sweep(edit city, right(1, 0, 5004), 100, on_map: 1)
  sweep(edit city, right(1, 5005, 10_000), 100, on_map: 1)
  expect overdue(city, 100) == [right(1, 500, 501)]
}

test "late reports that touch leave no missed spot between them on a street that shrank" {
  var city = weekly_street()
  city.remeasure(1, 9900)
  for day in [i32(7), 14, 21] {
    sweep(edit city, right(1, 0, 5001), day, on_map: 1)
    sweep(edit city, right(1, 5001, 10_000), day, on_map: 1)
  }

  expect misses(city) == []
}

test "a late report that fills a gap takes all of its miss away on a street that shrank" {
  var city = weekly_street()
  sweep_around(edit city, right(1, 4001, 4501), 7)
  city.remeasure(1, 9900)
  sweep(edit city, right(1, 4001, 4501), 7, on_map: 1)
  expect misses(city) == []
}

test "a round that swept part of a shared centimeter excuses its misses, but leaves it overdue" {
  var city = weekly_street()
  city.remeasure(1, 9900)
  sweep(edit city, right(1, 0, 5001), 7, on_map: 1)
  sweep(edit city, right(1, 5501, 10_000), 7, on_map: 1)
  sweep_around(edit city, right(1, 4950, 5446), 8)
  expect overdue_dates(city, 8) == [(right(1, 4950, 5446), none)]
  expect misses(city, 0, 28) == [(right(1, 4951, 5445), 2)]
}

test "a shared centimeter that's finished counts like one report, through a later shrink" {
  var city = weekly_street()
  city.remeasure(1, 5000)
  city.remeasure(1, 10_000)
  city.set_frequency(right(1, 0, 5001), 1)
  city.remeasure(1, 5000)
  sweep(edit city, right(1, 0, 5001), 7, on_map: 1)
  expect overdue(city, 7) == [right(1, 2500, 2501), right(1, 2501, 5000)]
  expect city.overdue(7).map(section => section.status.every_days) == [1, 7]

  sweep(edit city, right(1, 5001, 10_000), 7, on_map: 1)
  expect overdue(city, 7) == [] and city.swept_length() == 5000
}
