// What a caller says about a sweep.

import ./places { Stretch }
import ./status { Day }

// One stretch that a sweeper covered.
pub data Report {
  stretch: Stretch,
  day: Day,
  // The version of the map that the stretch was measured on. It's carried through any later edits.
  map_version: Int,
  // A return trip only aims at certain spots, so the curb that it leaves out hasn't been missed.
  is_return_trip: Bool = false,
}
