// Examples of forgetting old rounds, and of the reports that come after that.

import ../curbs { Coverage }
import ./helpers/examples { dates, misses, overdue, right, sweep, sweep_around, weekly_street }

test "forgetting old misses keeps the later ones, and every sweep date" {
  var city = weekly_street()
  sweep_around(edit city, right(1, 4000, 4500), 7)
  sweep_around(edit city, right(1, 6000, 6500), 8)
  before = dates(city, 1)
  city.forget_misses_before(8)
  expect misses(city) == [(right(1, 6000, 6500), 1)] and dates(city, 1) == before
}

test "a report that's repeated after its day was forgotten doesn't invent a miss" {
  var city = weekly_street()
  sweep(edit city, right(1, 0, 500), 7)
  sweep(edit city, right(1, 500, 10_000), 7)
  city.forget_misses_before(8)
  city = Coverage.load(city.save())
  sweep(edit city, right(1, 500, 10_000), 7)
  expect misses(city) == []
}

test "a report of a forgotten day still dates its curb" {
  var city = weekly_street()
  sweep(edit city, right(1, 0, 500), 7)
  city.forget_misses_before(8)
  sweep(edit city, right(1, 500, 10_000), 7)
  expect dates(city, 1) == [(right(1, 0, 10_000), 7)]
}

test "forgetting up to a date far in the future doesn't hide the misses to come" {
  var city = weekly_street()
  sweep_around(edit city, right(1, 4000, 4500), 7)
  city.forget_misses_before(i32.max_value())
  sweep_around(edit city, right(1, 6000, 6500), 8)
  expect misses(city) == [(right(1, 6000, 6500), 1)]
}

test "the first day that's kept still excuses a miss, and one that's forgotten doesn't" {
  var city = weekly_street()
  sweep(edit city, right(1, 0, 10_000), 0)
  sweep_around(edit city, right(1, 4500, 5000), 6)
  city.forget_misses_before(0)
  expect misses(city, 6, 28) == []

  city.forget_misses_before(1)
  expect misses(city, 6, 28) == [(right(1, 4500, 5000), 1)]
}

test "forgetting a round that's dated far ahead ends new misses on every street" {
  var city = weekly_street()
  city.add_street(2, 10_000, 10, 20)
  city.set_frequency(right(2, 0, 10_000), 7)
  sweep(edit city, right(1, 0, 10_000), 7000, on_map: 1)
  city.forget_misses_before(7001)
  sweep_around(edit city, right(2, 4500, 5000), 7)
  expect overdue(city, 7) == [right(2, 4500, 5000)] and misses(city, 0, 28) == []
}
