// Examples of joining overdue stretches into return trips.

import ../curbs { Coverage }
import ../src/places { Stretch }
import ../src/trips { TripOptions }
import ./helpers/examples {
  city_with_tied_cars, left, longest_miss, overdue, right, tied_cars, weekly_street,
}

fn trips(city: Coverage, max_gap: Int, min_length: Int = 0) -> List<List<Stretch>> {
  trips = city.return_trips(100, TripOptions { max_gap, min_length })
  trips.map(trip => trip.sections.map(section => section.stretch))
}

// Streets 1 and 3 end at the two ends of street 2, and street 4 meets no other.
fn city_with_overdue(stretches: [Stretch]) -> Coverage {
  var city = Coverage(longest_miss)
  city.add_street(1, 10_000, 10, 20)
  city.add_street(2, 1000, 20, 30)
  city.add_street(3, 10_000, 40, 30)
  city.add_street(4, 10_000, 50, 60)
  for stretch in stretches { city.set_frequency(stretch, 7) }
  city
}

test "stretches on either curb are worth a trip together, but not alone" {
  stretches: List<Stretch> = [left(1, 0, 500), left(1, 3000, 3500), right(1, 1500, 2000)]
  city = city_with_overdue(stretches)
  expect trips(city, 1000, min_length: 1500) == [stretches]
  expect trips(city, 1000, min_length: 1501) == []
  expect trips(city, 999, min_length: 501) == []
  expect overdue(city, 100) == stretches
}

test "a trip can drive through a clean street, but not to one that isn't connected" {
  (a, b, apart) = (left(1, 9000, 9900), right(3, 9000, 9800), left(4, 0, 1000))
  city = city_with_overdue([a, b, apart])
  expect trips(city, each(1300, Int.max_value())) == [[a, b], [apart]]
  expect trips(city, 1299) == [[apart], [a], [b]]
}

test "a trip can still turn off where two streets were joined" {
  var city = city_with_overdue([left(1, 9000, 9900)])
  city.add_street(5, 1000, 20, 70)
  city.set_frequency(left(5, 100, 200), 7)
  city.join(1, 2)
  expect trips(city, 200) == [[left(1, 9000, 9900), left(5, 100, 200)]]
}

test "a clean city needs no trips, and negative options are refused" {
  expect trips(Coverage(0), 5) == [] and trips(city_with_overdue([]), 5) == []
  expect trips(weekly_street(), -1) fails :bad_option
  expect trips(weekly_street(), 0, min_length: -1) fails :bad_option
}

test "trips that tie are in order of street and side, however they were added and reported" {
  tied = city_with_tied_cars().return_trips(7, TripOptions { max_gap: 0, min_length: 0 })
  expect tied.map(trip => trip.length) == [500, 500, 500, 500]
  expect tied.flat_map(trip => trip.sections.map(section => section.stretch)) == tied_cars
}
