// Examples of centimeters that stand for several old ones, and are swept by late reports.

import ../curbs { Coverage, Report }
import ../src/places { Stretch }
import ../src/status { Day }
import ./weekly_street { return_trip, right, round, weekly_street }

fn overdue(city: Coverage, today: Day) -> List<(Stretch, Day?)> {
  city.overdue(today).map(section => (section.stretch, section.status.last_swept))
}

fn dates(city: Coverage) -> List<(Stretch, Day)> {
  city.sections(1).filter_map(section => (section.stretch, try section.status.last_swept))
}

test "a run that's reported in full leaves nothing overdue on a street that shrank" {
  var city = weekly_street()
  round(edit city, 0, 5001, 14)
  round(edit city, 5501, 10_000, 14)
  city.remeasure(1, 9900)
  return_trip(edit city, 5001, 5501, 15)
  expect overdue(city, 15) == []
  expect dates(city) == [(right(0, 4951), 14), (right(4951, 5445), 15), (right(5445, 9900), 14)]
}

test "an old centimeter that had no frequency needn't be swept" {
  var city = weekly_street()
  city.clear_frequency(right(0, 5001))
  round(edit city, 5501, 10_000, 14)
  city.remeasure(1, 9900)
  return_trip(edit city, 5001, 5501, 15)
  expect overdue(city, 15) == []
  expect dates(city) == [(right(4950, 5445), 15), (right(5445, 9900), 14)]
}

test "late reports that touch leave nothing between them, whatever happens in between" {
  var city = weekly_street()
  city.remeasure(1, 9900)
  round(edit city, 0, 5001, 7)
  expect overdue(city, 8) == [(right(4950, 9900), none)]

  is_edited = each(false, true)
  if is_edited {
    city.reverse(1)
    city.remeasure(1, 9700)
    city.split(1, 3000, 15, 2)
  } else {
    city = Coverage.load(city.save())
  }

  round(edit city, 5001, 10_000, 7)
  expect overdue(city, 8) == [] and city.swept_length() == if is_edited { 9700 } else { 9900 }
}

test "a shared centimeter takes the oldest date of its old ones" {
  var city = weekly_street()
  city.remeasure(1, 9900)
  round(edit city, 0, 5001, 7)
  round(edit city, 5002, 10_000, 7)
  expect overdue(city, 8) == [(right(4950, 4951), none)]

  round(edit city, 5001, 5002, 0)
  expect overdue(city, 8) == [(right(4950, 4951), 0)]

  round(edit city, 5001, 5002, 8)
  expect dates(city) == [(right(0, 9900), 7)]
}

test "a shared centimeter keeps its own date if that's newer" {
  var city = weekly_street()
  city.remeasure(1, 9900)
  city.report(Report { stretch: right(4950, 4951), day: 9, map_version: 2 }, 9)
  round(edit city, 0, 5001, 7)
  round(edit city, 5001, 10_000, 7)
  expect dates(city) == [(right(0, 4950), 7), (right(4950, 4951), 9), (right(4951, 9900), 7)]
}

test "where the old frequencies differed or there were none, one report has to cover them all" {
  var city = weekly_street()
  if each(false, true) {
    city.set_frequency(right(0, 5001), 1)
  } else {
    city.clear_frequency(right(0, 10_000))
  }

  city.remeasure(1, 9900)
  city.set_frequency(right(0, 9900), 7)
  round(edit city, 0, 5001, 7)
  round(edit city, 5001, 10_000, 7)
  expect overdue(city, 7) == [(right(4950, 4951), none)]

  round(edit city, 5000, 5002, 7)
  expect overdue(city, 7) == []
}
