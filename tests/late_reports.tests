// Reports that were measured on an earlier map, and arrive after it has been edited.

import random
import ../curbs { Coverage }
import ../src/places { max_length }
import ./helpers/examples { dates, left, misses, overdue, right, sweep, weekly_street }
import ./helpers/history { History, day_count }

test "a late report on an earlier map lands on the curb that was swept" {
  var city = weekly_street()
  driven_on = city.map_version()
  city.split(1, 3000, 15, 2)
  city.reverse(2)
  city.remeasure(1, 6000)
  sweep(edit city, left(2, 6000, 7000), 100)

  sweep(edit city, right(1, 1000, 5000), 90, on_map: driven_on)
  expect dates(city, 1) == [(right(1, 2000, 6000), 90)]
  expect dates(city, 2) == [(left(2, 5000, 6000), 90), (left(2, 6000, 7000), 100)]
}

test "a late report finds a street whose id now belongs to another" {
  var city = weekly_street()
  city.add_street(2, 500, 20, 30)
  driven_on = city.map_version()
  city.join(1, 2)
  city.add_street(2, 9000, 40, 50)

  expect sweep(edit city, right(2, 0, 501), 90, on_map: driven_on) fails :outside_street

  (without_it, no_map) = (driven_on + each(-1, 1), each(-1, driven_on + 3))
  expect sweep(edit city, right(2, 0, 500), 90, on_map: without_it) fails :unknown_street
  expect sweep(edit city, right(1, 0, 500), 90, on_map: no_map) fails :unknown_version

  sweep(edit city, right(2, 0, 500), 90, on_map: driven_on)
  expect dates(city, 1) == [(right(1, 10_000, 10_500), 90)] and dates(city, 2) == []
}

test "a late report has no gap where its street was once split" {
  var city = weekly_street()
  city.split(1, 5005, 15, 2)
  city.join(1, 2)
  city.remeasure(1, 1000)
  sweep(edit city, right(1, 0, 10_000), 100, on_map: 1)
  expect overdue(city, 100) == []
}

// The proofs leave out calls that panic, so this takes the arithmetic to its limits.
test "a late report crosses every kind of edit on the longest street" {
  var city = Coverage(max_length)
  city.add_street(1, max_length, 10, 20)
  city.split(1, each(1, max_length - 1), 15, 2)
  city.join(1, 2)
  city.reverse(1)
  city.remeasure(1, max_length - 1)
  city.remeasure(1, max_length)
  city.set_frequency(left(1, 0, max_length), i32.max_value())

  day = each(i32.min_value(), i32.max_value())
  sweep(edit city, right(1, 10, max_length), day, on_map: 1)
  expect dates(city, 1) == [(left(1, 0, max_length - 11), day)]
  expect misses(city, i32.min_value(), i32.max_value())
    == [(left(1, max_length - 11, max_length), 1)]
  expect Coverage.load(city.save()) == city
}

test "a report that's repeated after a split doesn't make a miss of curb that was off its route" {
  var city = weekly_street()
  sweep(edit city, right(1, 0, 5000), 7, on_map: 1)
  city.split(1, 6000, 15, 2)
  expect misses(city) == []

  sweep(edit city, right(1, 0, 5000), 7, on_map: 1)
  expect misses(city) == []
}

test "a gap that became a street before it was reported is overdue, but isn't a miss" {
  var city = weekly_street()
  city.split(1, 4000, 15, 2)
  city.split(2, 500, 16, 3)
  sweep(edit city, right(1, 0, 4000), 7, on_map: 1)
  sweep(edit city, right(1, 4500, 10_000), 7, on_map: 1)
  expect overdue(city, 7) == [right(2, 0, 500)] and misses(city) == []
}

test "a route's end is a miss if the street was split near it before it was reported" {
  var city = weekly_street()
  city.split(1, 6000, 15, 2)
  sweep(edit city, right(1, 0, 5000), 7, on_map: 1)
  expect misses(city) == [(right(1, 5000, 6000), 1)]
}

// Prompt reports leave overdue just what was skipped, so the late ones can neither clear that nor
// add to it.
test "the same curb is overdue whether reports come before edits or after them" (seed: u64) {
  var prompt = History(seed)
  prompt.add_street()
  for _ in 0..6 { prompt.city.set_frequency(prompt.any_stretch(1), 2) }

  var late = copy prompt
  for _ in 0..12 { prompt.report(1) }

  var rng = random.new(seed +% 1)
  (prompt.rng, late.rng) = (random.new(seed +% 2), random.new(seed +% 2))
  for report in prompt.reports.reversed() {
    if rng.below(3) > 0 {
      prompt.edit_street()
      late.edit_street()
    }

    late.city.report(report, day_count)
  }

  // By then all curb that has a frequency is overdue, and so is listed with its date.
  expect late.city.overdue(2 * day_count) == prompt.city.overdue(2 * day_count)
}

test "repeating reports changes nothing, whatever has happened since" (seed: u64) {
  var history = History(seed)
  history.add_street()
  for _ in 0..72 {
    history.step()
    saved = history.city.save()
    for report in history.reports { history.city.report(report, day_count) }
    expect history.city.save() == saved
  }
}
