// The calls that describe streets, and say how often their curbs have to be swept.

part of curbs

// Adds a two-way street from one junction to another. It hasn't been swept, and has no frequency.
export fn Coverage.add_street(
  edit self,
  id: StreetId,
  length: Int,
  start: JunctionId,
  end: JunctionId,
) fails Problem {
  claim fails == (old @streets.has(id) or not 1 <= length <= max_length)
  claim if fails { identical(self, old self) }

  claim every street: StreetId {
    @ends_of(street)
      == if succeeds and street == id { (start, end) } else { (old self).ends_of(street) }
  }

  claim every street: StreetId {
    @traffic_of(street)
      == if succeeds and street == id { Traffic.two_way } else { (old self).traffic_of(street) }
  }

  // The new curbs are blank, and all others are as they were.
  claim every street: StreetId, side: Side, at: Int {
    @status_at(street, side, at)
      == if succeeds and street == id and 0 <= at < length {
        Status {}
      } else {
        (old self).status_at(street, side, at)
      }
  }

  // No report on an earlier map lands on it, even if its id was in use there.
  claim every report: Report, rounding: Rounding, street: StreetId, side: Side, at: Int {
    if succeeds and report.map_version <= (old self).map_version() {
      @is_reported(report, rounding, street, side, at)
        == (street != id and (old self).is_reported(report, rounding, street, side, at))
    }
  }

  if @streets.has(id) { fail :street_exists }
  @streets[id] = Street(checked_length(length), start, end)
  @edits.push(:added(id))
}

// Says that a street passes through a junction partway along, so that a trip can turn off there.
export fn Coverage.add_junction(edit self, id: StreetId, at: Int, junction: JunctionId)
    fails Problem {
  claim succeeds == old (@streets.get(id) is some(street) and 0 <= at <= street.length())
  claim if fails { identical(self, old self) }
  claim every street: StreetId, side: Side, place: Int {
    @status_at(street, side, place) == (old self).status_at(street, side, place)
  }

  if not 0 <= at <= @street_length(id) { fail :outside_street }
  @streets[id].add_crossing(Crossing { junction, at })
}

// Makes a street one-way, or two-way again. That makes no new version of the map.
export fn Coverage.set_traffic(edit self, id: StreetId, traffic: Traffic) fails Problem {
  claim succeeds == old @streets.has(id)
  claim if fails { identical(self, old self) }
  claim every street: StreetId {
    @traffic_of(street)
      == if succeeds and street == id { traffic } else { (old self).traffic_of(street) }
  }

  claim every street: StreetId, side: Side, at: Int {
    @status_at(street, side, at) == (old self).status_at(street, side, at)
  }

  edit street = @streets.get(id) else fail :unknown_street
  street.traffic = traffic
}

// Requires a stretch to be swept at least once in this many days, whatever it required before.
export fn Coverage.set_frequency(edit self, stretch: Stretch, every_days: i32) fails Problem {
  claim succeeds == (every_days >= 1 and (old self).has_curb(stretch))
  claim if fails { identical(self, old self) }
  claim if succeeds { @has_new_frequency(old self, stretch, every_days) }

  @replace_frequency(stretch, Frequency.of(every_days) else fail :bad_frequency)
}

// Stops requiring a stretch to be swept. It keeps its history.
export fn Coverage.clear_frequency(edit self, stretch: Stretch) fails Problem {
  claim succeeds == (old self).has_curb(stretch)
  claim if fails { identical(self, old self) }
  claim if succeeds { @has_new_frequency(old self, stretch, none) }

  @replace_frequency(stretch, none)
}

// Whether the stretch now has this frequency, and no other frequency or any sweep date has changed.
spec fn Coverage.has_new_frequency(
  self,
  earlier: Coverage,
  stretch: Stretch,
  every_days: Frequency?,
) -> Bool {
  every id: StreetId, side: Side, at: Int {
    @status_at(id, side, at)
      == if earlier.status_at(id, side, at) is some(was) and stretch.covers(id, side, at) {
        Status { ..was, every_days }
      } else {
        earlier.status_at(id, side, at)
      }
  }
}

fn Coverage.replace_frequency(edit self, stretch: Stretch, every_days: Frequency?) fails Problem {
  claim succeeds == (old self).has_curb(stretch)
  claim if succeeds { @has_new_frequency(old self, stretch, every_days) }

  Stretch { street, side, from, to } = checked_stretch(stretch, @street_length(stretch.street))
  @streets[street].set_frequency(side, from, to, every_days)
}
