// Which gaps in a round are misses, that they only count if the curb was due, and the spots listed.

import random
import ../curbs { Coverage }
import ../src/missed_spots { MissQuery }
import ../src/places { Stretch, max_length }
import ../src/report { Report }
import ../src/status { Day }
import ./helpers/examples {
  centimeters, city_with_tied_cars, left, longest_miss, misses, overdue, return_trip, right, sweep,
  sweep_around, tied_cars, weekly_street,
}
import ./helpers/history { History, day_count }

test "a car that parks in about the same place makes one spot, and the worst comes first" {
  var city = weekly_street()
  sweep_around(edit city, right(1, 4000, 4500), 7)
  sweep_around(edit city, right(1, 4100, 4600), 14)
  sweep_around(edit city, right(1, 4200, 4700), 21)
  sweep_around(edit city, right(1, 0, 500), 28)
  sweep_around(edit city, right(1, 0, 500), 35)
  sweep_around(edit city, right(1, 0, 500), 35)
  expect misses(city, min_times: 2) == [(right(1, 4100, 4600), 3), (right(1, 0, 500), 2)]
  expect misses(city, min_times: 3) == [(right(1, 4200, 4500), 3)]
  expect misses(city, first_day: 14, last_day: 28, min_times: 2) == [(right(1, 4200, 4600), 2)]
}

test "a gap isn't a miss if it's long, has no frequency, or is filled by a late report" {
  var city = weekly_street()
  sweep_around(edit city, right(1, 3000, 3001 + longest_miss), 7)
  sweep_around(edit city, right(1, 3000, 3000 + longest_miss), 14)
  expect misses(city) == [(right(1, 3000, 5000), 1)]

  city.clear_frequency(right(1, 3000, 4000))
  sweep(edit city, right(1, 4500, 5000), 14)
  expect misses(city) == [(right(1, 4000, 4500), 1)]
}

test "a return trip cleans a spot, and neither adds a miss nor takes one away" {
  var city = weekly_street()
  sweep_around(edit city, right(1, 500, 1000), 7)
  city.report(
    Report { stretch: right(1, 500, 1000), day: each(7, 8), map_version: 1, is_return_trip: true },
    8,
  )
  expect overdue(city, 8) == [] and misses(city) == [(right(1, 500, 1000), 1)]
}

test "a missed spot survives becoming a street of its own" {
  var city = weekly_street()
  sweep_around(edit city, right(1, 4000, 4500), 7)
  city.split(1, 4000, 15, 2)
  city.split(2, 500, 16, 3)
  city.reverse(2)
  city.remeasure(2, 490)
  expect misses(city) == [(left(2, 0, 490), 1)]
}

test "options for misses that make no sense are refused" {
  expect Coverage(each(-1, max_length + 1)) fails :bad_option
  expect misses(weekly_street(), min_times: 0) fails :bad_option
  expect misses(weekly_street(), first_day: 5, last_day: 4) fails :bad_option
}

test "the weekly end of a daily street isn't missed between its rounds" {
  var city = weekly_street()
  city.set_frequency(right(1, 0, 8500), 1)
  is_newest_first = each(false, true)
  for index in 0..=28 {
    day = i32(if is_newest_first { 28 - index } else { index })
    sweep(edit city, right(1, 0, if day % 7 == 0 { 10_000 } else { 8500 }), day)
  }

  expect misses(city) == [] and misses(city, first_day: 3) == []

  end = right(1, 8500, 10_000)
  city.set_frequency(end, 6)
  expect misses(city) == [(end, 4)]

  city.set_frequency(end, 1)
  expect misses(city) == [(end, 24)]

  city.set_frequency(end, 7)
  city.forget_misses_before(3)
  expect misses(city) == [(end, 4)]

  // The forgotten round excuses nothing, even if it's reported again.
  sweep(edit city, right(1, 0, 10_000), 0)
  expect misses(city) == [(end, 4)]
}

test "a late report of an earlier round excuses a gap, and a return trip doesn't" {
  var city = weekly_street()
  sweep(edit city, right(1, 0, 10_000), 0)
  for day in [i32(6), 7, 14] {
    sweep(edit city, right(1, 0, 4500), day)
    sweep(edit city, right(1, 5000, 10_000), day)
  }

  return_trip(edit city, right(1, 4500, 5000), 8)
  spot = right(1, 4500, 5000)
  expect misses(city) == [(spot, 2)]
  expect misses(city, 7, 7) == [(spot, 1)] and misses(city, 14, 14) == [(spot, 1)]

  sweep(edit city, right(1, 0, 10_000), 1)
  expect misses(city) == [(spot, 1)]
}

test "the longest frequency excuses a gap for just that long, from the earliest day" {
  var city = weekly_street()
  city.set_frequency(right(1, 0, 10_000), Day.max_value())
  sweep(edit city, right(1, 0, 10_000), Day.min_value())
  for day in [i32(-2), -1, Day.max_value()] { sweep(edit city, right(1, 500, 10_000), day) }

  expect misses(city, Day.min_value(), -2) == []
  expect misses(city, -2, Day.max_value()) == [(right(1, 0, 500), 2)]
}

// This asks the overdue list what was due, and not the model, which restates the rule.
test "a round has missed just the curb that it leaves overdue for the next day" (seed: u64) {
  var rng = random.new(seed), city = Coverage(30)
  city.add_street(1, 30, 10, 20)
  for _ in 0..4 {
    city.set_frequency(right(1, rng.below(31), rng.below(31)), i32(1 + rng.below(7)))
  }

  var day: Day = 0
  for _ in 0..20 {
    day += i32(1 + rng.below(2))
    for _ in 0..=rng.below(3) {
      from = rng.below(30)
      sweep(edit city, right(1, from, from + 1 + rng.below(30 - from)), day)
    }

    expect Set.of(misses(city, day, day).flat_map(spot => centimeters(spot.0)))
      == Set.of(overdue(city, day + 1).flat_map(stretch => centimeters(stretch)))
  }
}

// This doesn't ask the model, which could share a mistake in how distances are rounded.
test "a round that skipped nothing has no misses, however it's reported and edited" (seed: u64) {
  var history = History(seed)
  history.add_street()
  length = history.city.street_length(0)
  curb = Stretch { street: 0, side: :left, from: 0, to: length }
  history.city.set_frequency(curb, 1)

  var reports = List<Report>()
  for day in 0..day_count {
    stops = (List.filled_by(3, _ => Int(history.rng.below(length))) + [0, length]).sorted()
    for index in 1..stops.size {
      stretch = Stretch { ..curb, from: stops[index - 1], to: stops[index] }
      reports.push(Report { stretch, day: i32(day), map_version: 1 })
    }
  }

  history.rng.shuffle(edit reports)
  for report in reports {
    if history.rng.below(3) == 0 { history.edit_street() }
    history.city.report(report, day_count)
  }

  expect history.city.missed_spots(MissQuery { first_day: 0, last_day: day_count, min_times: 1 })
    == []
}

test "spots that tie are in order of street and side, however they were added and reported" {
  expect misses(city_with_tied_cars()) == tied_cars.map(car => (car, 1))
}
