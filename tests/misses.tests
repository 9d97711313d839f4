// Examples of the rule that a gap only counts as a miss if its curb was due.

import random
import ../curbs { Coverage }
import ../src/places { Stretch }
import ../src/status { Day }
import ./weekly_street { misses, return_trip, right, round, weekly_street }

test "the weekly end of a daily street isn't missed between its rounds" {
  var city = weekly_street()
  city.set_frequency(right(0, 8500), 1)
  is_newest_first = each(false, true)
  for index in 0..=28 {
    day = i32(if is_newest_first { 28 - index } else { index })
    round(edit city, 0, if day % 7 == 0 { 10_000 } else { 8500 }, day)
  }

  expect misses(city) == [] and misses(city, first_day: 3) == []

  end = right(8500, 10_000)
  city.set_frequency(end, 6)
  expect misses(city) == [(end, 4)]

  city.set_frequency(end, 1)
  expect misses(city) == [(end, 24)]

  city.set_frequency(end, 7)
  city.forget_misses_before(3)
  expect misses(city) == [(end, 4)]

  // The forgotten round excuses nothing, even if it's reported again.
  round(edit city, 0, 10_000, 0)
  expect misses(city) == [(end, 4)]
}

test "a late report of an earlier round excuses a gap, and a return trip doesn't" {
  var city = weekly_street()
  round(edit city, 0, 10_000, 0)
  for day in [i32(6), 7, 14] {
    round(edit city, 0, 4500, day)
    round(edit city, 5000, 10_000, day)
  }

  return_trip(edit city, 4500, 5000, 8)
  spot = right(4500, 5000)
  expect misses(city) == [(spot, 2)]
  expect misses(city, 7, 7) == [(spot, 1)] and misses(city, 14, 14) == [(spot, 1)]

  round(edit city, 0, 10_000, 1)
  expect misses(city) == [(spot, 1)]
}

test "the longest frequency excuses a gap for just that long, from the earliest day" {
  var city = weekly_street()
  city.set_frequency(right(0, 10_000), Day.max_value())
  round(edit city, 0, 10_000, Day.min_value())
  for day in [i32(-2), -1, Day.max_value()] { round(edit city, 500, 10_000, day) }

  expect misses(city, Day.min_value(), -2) == []
  expect misses(city, -2, Day.max_value()) == [(right(0, 500), 2)]
}

fn centimeters(stretches: [Stretch]) -> Set<Int> {
  Set.of(stretches.flat_map(stretch => List.filled_by(stretch.to - stretch.from, at => {
    stretch.from + at
  })))
}

// This asks the overdue list what was due, and not the model, which restates the rule.
test "a round has missed just the curb that it leaves overdue for the next day" (seed: u64) {
  var rng = random.new(seed), city = Coverage(30)
  city.add_street(1, 30, 10, 20)
  for _ in 0..4 {
    city.set_frequency(right(rng.below(31), rng.below(31)), i32(1 + rng.below(7)))
  }

  var day: Day = 0
  for _ in 0..20 {
    day += i32(1 + rng.below(2))
    for _ in 0..=rng.below(3) {
      from = rng.below(30)
      round(edit city, from, from + 1 + rng.below(30 - from), day)
    }

    expect centimeters(misses(city, day, day).map(spot => spot.0))
      == centimeters(city.overdue(day + 1).map(section => section.stretch))
  }
}
