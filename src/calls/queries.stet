// The calls that read the record, and find work in it.

part of curbs

// Returns a street's length in centimeters.
export fn Coverage.street_length(self, id: StreetId) -> Int fails Problem {
  claim @length_of(id) == if succeeds { result } else { none }

  @street(id).length()
}

// Returns the last sweep and the frequency of all of a street's left curb, and then of its right.
export fn Coverage.sections(self, id: StreetId) -> List<Section> fails Problem {
  claim succeeds == @streets.has(id)
  claim if succeeds {
    every section in result { section.is_true_of(@streets) }
  }

  // Each of its centimeters is listed once.
  claim every street: StreetId, side: Side, at: Int {
    if succeeds {
      times_listed(result, street, side, at)
        == Int(street == id and @status_at(id, side, at) is not none)
    }
  }

  @street(id).sections(id)
}

// Returns how many centimeters of curb have ever been swept, counting each one once.
export fn Coverage.swept_length(self) -> Int {
  claim result == @swept_cells()

  var total = 0
  for _, street in @streets { total += street.swept_length() }
  total
}

// Returns the curb that has a frequency and hasn't been swept within it, in order of street, side
// and distance.
export fn Coverage.overdue(self, today: Day) -> List<Section> {
  // Each overdue centimeter is listed once, and no other is.
  claim every id: StreetId, side: Side, at: Int {
    times_listed(result, id, side, at) == Int(@is_overdue(today, id, side, at))
  }

  claim every section in result {
    section.status.is_overdue(today) and section.is_true_of(@streets)
  }

  ids = @streets.keys().sorted()
  var overdue = List<Section>()
  for index, id in ids {
    invariant every done: StreetId, side: Side, at: Int {
      times_listed(overdue, done, side, at)
        == Int(ids[..index].has(done) and @is_overdue(today, done, side, at))
    }

    overdue.append(@streets[id].overdue(id, today))
  }

  overdue
}

// Joins nearby overdue stretches into trips, and returns the worthwhile ones, the longest first.
// Neither option can be negative. Planning a trip clears nothing, so report it once it's driven.
export fn Coverage.return_trips(self, today: Day, options: TripOptions) -> List<Trip>
    fails Problem {
  claim succeeds == (options.max_gap >= 0 and options.min_length >= 0)

  // A trip has only overdue curb, its length is that curb's, and there's enough of it.
  claim if succeeds {
    every trip in result {
      trip.adds_up() and trip.length >= options.min_length and every section in trip.sections {
        section.status.is_overdue(today) and section.is_true_of(@streets)
      }
    }
  }

  // No centimeter is counted twice, whether in one trip or in two.
  claim every id: StreetId, side: Side, at: Int {
    if succeeds { times_visited(result, id, side, at) <= 1 }
  }

  // Overdue curb is only left out because its trip is too short.
  claim every id: StreetId, side: Side, at: Int {
    if succeeds and options.min_length == 0 and @is_overdue(today, id, side, at) {
      times_visited(result, id, side, at) == 1
    }
  }

  if options.max_gap < 0 or options.min_length < 0 { fail :bad_option }
  plan_trips(@overdue(today), @streets, options)
}

// Plans runs from the yard and back. Each keeps going to the nearest block side that's worth a
// visit, for as long as it can still get home. No length can be negative. Planning clears nothing,
// so report a run once it's driven, as a return trip on the plan's map version.
export fn Coverage.plan_runs(self, today: Day, options: RunOptions) -> Plan fails Problem {
  claim succeeds
    == (options.max_distance >= 0
      and options.min_length >= 0
      and options.min_visit_length >= 0
      and any _, street in @streets { street.has_junction(options.yard) })
  claim if succeeds { result.map_version == @map_version() }

  // Each leg is a whole block, goes with the traffic, and only sweeps curb that it can reach.
  claim if succeeds {
    every run in result.runs {
      every leg in run.legs { leg.can_be_driven(@streets) }
    }
  }

  // A run's totals are those of its legs, it's within the limit, and it's worthwhile.
  claim if succeeds {
    every run in result.runs {
      run.adds_up() and run.distance <= options.max_distance and run.length >= options.min_length
    }
  }

  // Each stretch has its true date and frequency.
  claim if succeeds {
    (every left in result.left_over { left.section.is_true_of(@streets) })
      and every run in result.runs {
        every leg in run.legs {
          every section in leg.sections { section.is_true_of(@streets) }
        }
      }
  }

  // A stretch that's marked too short is shorter than the visit length. So if that's 0, none is.
  claim if succeeds {
    every left in result.left_over { left.is_marked_fairly(options) }
  }

  // Every overdue centimeter is in the plan exactly once, and no other curb is.
  claim every id: StreetId, side: Side, at: Int {
    if succeeds {
      times_in_runs(result.runs, id, side, at) + times_left_over(result.left_over, id, side, at)
        == Int(@is_overdue(today, id, side, at))
    }
  }

  if options.max_distance < 0 or options.min_length < 0 or options.min_visit_length < 0 {
    fail :bad_option
  }

  map = BlockMap.of(@streets)
  yard = map.place_of(options.yard) else fail :unknown_junction
  (runs, left_over) = make_runs(@overdue(today), map, yard, options)
  Plan { map_version: @map_version(), runs, left_over }
}

// Returns the spots that regular rounds missed repeatedly when they were due, the worst first. Curb
// whose frequency is now n days wasn't due if a round had swept it in the n - 1 days before.
// `min_times` has to be at least 1, and the first day can't be after the last.
export fn Coverage.missed_spots(self, query: MissQuery) -> List<MissedSpot> fails Problem {
  claim succeeds == (query.min_times >= 1 and query.first_day <= query.last_day)

  // Each centimeter that was missed often enough is listed once, and no other is.
  claim every id: StreetId, side: Side, at: Int {
    if succeeds {
      times_spotted(result, id, side, at)
        == Int(@times_missed(query, id, side, at) >= query.min_times)
    }
  }

  // A spot's number is that of its worst centimeter.
  claim if succeeds {
    every spot in result {
      Stretch { street, side, from, to } = spot.stretch
      (any at in from..to { @times_missed(query, street, side, at) == spot.times })
        and every at in from..to { @times_missed(query, street, side, at) <= spot.times }
    }
  }

  if query.min_times < 1 or query.first_day > query.last_day { fail :bad_option }

  prove every id: StreetId, side: Side, at: Int {
    if @streets.get(id) is some(street) {
      @times_missed(query, id, side, at) == street.times_missed(query, side, at)
    }
  }

  ids = @streets.keys().sorted()
  var spots = List<MissedSpot>()
  for index, id in ids {
    invariant every spot in spots {
      @streets.get(spot.stretch.street) is some(street) and street.agrees_with_spot(spot, query)
    }

    invariant every done: StreetId, side: Side, at: Int {
      times_spotted(spots, done, side, at)
        == Int(ids[..index].has(done) and @streets[done].is_often_missed(query, side, at))
    }

    spots.append(@streets[id].missed_spots(id, query))
  }

  spots.sorted_by(spot => -spot.times)
}
