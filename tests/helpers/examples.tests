// The street that most examples start from, and short ways to report sweeps and to read answers.

import ../../curbs { Coverage }
import ../../src/missed_spots { MissQuery }
import ../../src/places { Side, StreetId, Stretch }
import ../../src/report { Report }
import ../../src/status { Day }

pub const longest_miss = 2000

pub fn left(street: StreetId, from: Int, to: Int) -> Stretch {
  Stretch { street, side: :left, from, to }
}

pub fn right(street: StreetId, from: Int, to: Int) -> Stretch {
  Stretch { street, side: :right, from, to }
}

pub fn centimeters(stretch: Stretch) -> List<Stretch> {
  List.filled_by(stretch.to - stretch.from, offset => {
    Stretch { ..stretch, from: stretch.from + offset, to: stretch.from + offset + 1 }
  })
}

// Street 1 runs for 100 m from junction 10 to 20, and one of its curbs has to be swept weekly.
pub fn weekly_street(side: Side = :right) -> Coverage {
  var city = Coverage(longest_miss)
  city.add_street(1, 10_000, 10, 20)
  city.set_frequency(Stretch { street: 1, side, from: 0, to: 10_000 }, 7)
  city
}

// Reports part of a regular round on the day that it happened. It's on the current map by default.
pub fn sweep(edit city: Coverage, stretch: Stretch, day: Day, on_map: Int? = none) {
  city.report(Report { stretch, day, map_version: on_map else city.map_version() }, day)
}

pub fn return_trip(edit city: Coverage, stretch: Stretch, day: Day, on_map: Int? = none) {
  map_version = on_map else city.map_version()
  city.report(Report { stretch, day, map_version, is_return_trip: true }, day)
}

// Sweeps all of a curb, apart from where a car stands.
pub fn sweep_around(edit city: Coverage, car: Stretch, day: Day) {
  sweep(edit city, Stretch { ..car, from: 0, to: car.from }, day)
  sweep(edit city, Stretch { ..car, from: car.to, to: city.street_length(car.street) }, day)
}

pub fn overdue(city: Coverage, today: Day) -> List<Stretch> {
  city.overdue(today).map(section => section.stretch)
}

pub fn overdue_dates(city: Coverage, today: Day) -> List<(Stretch, Day?)> {
  city.overdue(today).map(section => (section.stretch, section.status.last_swept))
}

// Leaves out the curb that was never swept.
pub fn dates(city: Coverage, id: StreetId) -> List<(Stretch, Day)> {
  city.sections(id).filter_map(section => (section.stretch, try section.status.last_swept))
}

pub fn misses(
  city: Coverage,
  first_day: Day = 0,
  last_day: Day = 999,
  min_times: Int = 1,
) -> List<(Stretch, Int)> {
  city.missed_spots(MissQuery { first_day, last_day, min_times })
    .map(spot => (spot.stretch, spot.times))
}

// These are all the same length, and are in order of street and side.
pub const tied_cars: List<Stretch> = [
  left(1, 8000, 8500),
  right(1, 4500, 5000),
  left(2, 8000, 8500),
  right(2, 4500, 5000),
]

// Two streets that don't meet, whose curbs were swept around those cars on day 7. The streets are
// added and the curbs are reported in the opposite order.
pub fn city_with_tied_cars() -> Coverage {
  var city = Coverage(longest_miss)
  city.add_street(2, 10_000, 30, 40)
  city.add_street(1, 10_000, 10, 20)
  for car in tied_cars.reversed() {
    city.set_frequency(Stretch { ..car, from: 0, to: 10_000 }, 7)
    sweep_around(edit city, car, 7)
  }

  city
}
