// Examples of the rule that a gap only counts as a miss if its curb was due.

import random
import ../curbs { Coverage }
import ../src/status { Day }
import ./helpers/examples { centimeters, misses, overdue, return_trip, right, sweep, weekly_street }

test "the weekly end of a daily street isn't missed between its rounds" {
  var city = weekly_street()
  city.set_frequency(right(1, 0, 8500), 1)
  is_newest_first = each(false, true)
  for index in 0..=28 {
    day = i32(if is_newest_first { 28 - index } else { index })
    sweep(edit city, right(1, 0, if day % 7 == 0 { 10_000 } else { 8500 }), day)
  }

  expect misses(city) == [] and misses(city, first_day: 3) == []

  end = right(1, 8500, 10_000)
  city.set_frequency(end, 6)
  expect misses(city) == [(end, 4)]

  city.set_frequency(end, 1)
  expect misses(city) == [(end, 24)]

  city.set_frequency(end, 7)
  city.forget_misses_before(3)
  expect misses(city) == [(end, 4)]

  // The forgotten round excuses nothing, even if it's reported again.
  sweep(edit city, right(1, 0, 10_000), 0)
  expect misses(city) == [(end, 4)]
}

test "a late report of an earlier round excuses a gap, and a return trip doesn't" {
  var city = weekly_street()
  sweep(edit city, right(1, 0, 10_000), 0)
  for day in [i32(6), 7, 14] {
    sweep(edit city, right(1, 0, 4500), day)
    sweep(edit city, right(1, 5000, 10_000), day)
  }

  return_trip(edit city, right(1, 4500, 5000), 8)
  spot = right(1, 4500, 5000)
  expect misses(city) == [(spot, 2)]
  expect misses(city, 7, 7) == [(spot, 1)] and misses(city, 14, 14) == [(spot, 1)]

  sweep(edit city, right(1, 0, 10_000), 1)
  expect misses(city) == [(spot, 1)]
}

test "the longest frequency excuses a gap for just that long, from the earliest day" {
  var city = weekly_street()
  city.set_frequency(right(1, 0, 10_000), Day.max_value())
  sweep(edit city, right(1, 0, 10_000), Day.min_value())
  for day in [i32(-2), -1, Day.max_value()] { sweep(edit city, right(1, 500, 10_000), day) }

  expect misses(city, Day.min_value(), -2) == []
  expect misses(city, -2, Day.max_value()) == [(right(1, 0, 500), 2)]
}

// This asks the overdue list what was due, and not the model, which restates the rule.
test "a round has missed just the curb that it leaves overdue for the next day" (seed: u64) {
  var rng = random.new(seed), city = Coverage(30)
  city.add_street(1, 30, 10, 20)
  for _ in 0..4 {
    city.set_frequency(right(1, rng.below(31), rng.below(31)), i32(1 + rng.below(7)))
  }

  var day: Day = 0
  for _ in 0..20 {
    day += i32(1 + rng.below(2))
    for _ in 0..=rng.below(3) {
      from = rng.below(30)
      sweep(edit city, right(1, from, from + 1 + rng.below(30 - from)), day)
    }

    expect Set.of(misses(city, day, day).flat_map(spot => centimeters(spot.0)))
      == Set.of(overdue(city, day + 1).flat_map(stretch => centimeters(stretch)))
  }
}
