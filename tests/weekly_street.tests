// The street that the examples of misses, shrinking and early saves start from.

import ../curbs { Coverage, Report }
import ../src/diary { MissQuery }
import ../src/places { Stretch }
import ../src/status { Day }

pub fn right(from: Int, to: Int, street: Int = 1) -> Stretch {
  Stretch { street, side: :right, from, to }
}

// Street 1 is 100 m long, and its right curb has to be swept weekly.
pub fn weekly_street() -> Coverage {
  var city = Coverage(2000)
  city.add_street(1, 10_000, 10, 20)
  city.set_frequency(right(0, 10_000), 7)
  city
}

// Reports part of a regular round of that curb, on the first map.
pub fn round(edit city: Coverage, from: Int, to: Int, day: Day) {
  city.report(Report { stretch: right(from, to), day, map_version: 1 }, day)
}

pub fn return_trip(edit city: Coverage, from: Int, to: Int, day: Day) {
  city.report(Report { stretch: right(from, to), day, map_version: 1, is_return_trip: true }, day)
}

pub fn misses(city: Coverage, first_day: Day = 0, last_day: Day = 28) -> List<(Stretch, Int)> {
  city.missed_spots(MissQuery { first_day, last_day, min_times: 1 })
    .map(spot => (spot.stretch, spot.times))
}
