// Examples of forgetting old rounds, and of the reports that come after that.

import ../curbs { Coverage }
import ./helpers/examples { dates, misses, right, sweep, sweep_around, weekly_street }

test "forgetting old misses keeps the later ones, and every sweep date" {
  var city = weekly_street()
  sweep_around(edit city, right(1, 4000, 4500), 7)
  sweep_around(edit city, right(1, 6000, 6500), 8)
  before = dates(city, 1)
  city.forget_misses_before(8)
  expect misses(city) == [(right(1, 6000, 6500), 1)] and dates(city, 1) == before
}

test "a report that's repeated after its day was forgotten doesn't invent a miss" {
  var city = weekly_street()
  sweep(edit city, right(1, 0, 500), 7)
  sweep(edit city, right(1, 500, 10_000), 7)
  city.forget_misses_before(8)
  city = Coverage.load(city.save())
  sweep(edit city, right(1, 500, 10_000), 7)
  expect misses(city) == []
}

test "a report of a forgotten day still dates its curb" {
  var city = weekly_street()
  sweep(edit city, right(1, 0, 500), 7)
  city.forget_misses_before(8)
  sweep(edit city, right(1, 500, 10_000), 7)
  expect dates(city, 1) == [(right(1, 0, 10_000), 7)]
}

test "forgetting up to a date far in the future doesn't hide the misses to come" {
  var city = weekly_street()
  sweep_around(edit city, right(1, 4000, 4500), 7)
  city.forget_misses_before(i32.max_value())
  sweep_around(edit city, right(1, 6000, 6500), 8)
  expect misses(city) == [(right(1, 6000, 6500), 1)]
}
