// Examples of making streets one-way, and of editing them. runs.tests has how they're driven.

import ../curbs { Coverage }
import ../src/traffic { Traffic }
import ./helpers/examples { weekly_street }
import ./helpers/saves { parts_of }

test "a street is two-way until it's set otherwise, which makes no new map" {
  var city = weekly_street()
  expect parts_of(city).streets[1].traffic == :two_way
  expect city.set_traffic(99, :start_to_end) fails :unknown_street

  city.set_traffic(1, each(:start_to_end, :end_to_start))
  expect city != weekly_street() and city.map_version() == 1
  expect Coverage.load(city.save()) == city

  city.set_traffic(1, :two_way)
  expect city == weekly_street()
}

test "one-way traffic follows a street's edits" {
  var city = weekly_street()
  city.set_traffic(1, :start_to_end)
  city.split(1, 3000, 15, 2)
  expect parts_of(city).streets[1].traffic == :start_to_end
    and parts_of(city).streets[2].traffic == :start_to_end

  city.remeasure(2, 500)
  city.join(1, 2)
  expect parts_of(city).streets[1].traffic == :start_to_end

  city.reverse(1)
  expect parts_of(city).streets[1].traffic == :end_to_start
}

test "streets are only joined if their traffic is the same" {
  var city = weekly_street()
  city.add_street(2, 500, 20, 30)
  (first, second) = (each(Traffic.all), each(Traffic.all))
  city.set_traffic(1, first)
  city.set_traffic(2, second)
  before = copy city
  if first == second {
    city.join(1, 2)
    expect parts_of(city).streets[1].traffic == first
  } else {
    expect city.join(1, 2) fails :traffic_differs
    expect city == before
  }
}
