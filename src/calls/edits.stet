// The calls that split, join, reverse and remeasure streets.

part of curbs

// Cuts a street in two at a junction. The part before the cut keeps its id, and the rest becomes
// the street `new_id`, which is measured from the cut.
export fn Coverage.split(edit self, id: StreetId, cut: Int, junction: JunctionId, new_id: StreetId)
    fails Problem {
  claim succeeds
    == old (@streets.get(id) is some(street)
      and 0 < cut < street.length()
      and not @streets.has(new_id))
  claim if fails { identical(self, old self) }
  claim @swept_cells() == (old self).swept_cells()

  // Each centimeter keeps its side and its status.
  claim every street: StreetId, side: Side, at: Int {
    if succeeds and (old self).status_at(street, side, at) is some(was) {
      was
        == if street == id and at >= cut {
          @status_at(new_id, side, at - cut)
        } else {
          @status_at(street, side, at)
        }
    }
  }

  // It keeps its misses too, and the sweeps that excuse them.
  claim every day: Day, street: StreetId, side: Side, at: Int {
    if succeeds and (old self).status_at(street, side, at) is not none {
      (old self).outcome(day, street, side, at)
        == if street == id and at >= cut {
          @outcome(day, new_id, side, at - cut)
        } else {
          @outcome(day, street, side, at)
        }
    }
  }

  // The same late reports land on it.
  claim every report: Report, rounding: Rounding, street: StreetId, side: Side, at: Int {
    if succeeds
        and report.map_version <= (old self).map_version()
        and (old self).status_at(street, side, at) is not none {
      (old self).is_reported(report, rounding, street, side, at)
        == if street == id and at >= cut {
          @is_reported(report, rounding, new_id, side, at - cut)
        } else {
          @is_reported(report, rounding, street, side, at)
        }
    }
  }

  // There's no other curb than that.
  claim every street: StreetId {
    if succeeds {
      @length_of(street)
        == if street == id {
          cut
        } else if street == new_id {
          (old @streets)[id].length() - cut
        } else {
          (old self).length_of(street)
        }
    }
  }

  // Both parts run the same way as the whole did.
  claim if succeeds {
    @ends_of(id) == ((old @streets)[id].start, junction)
      and @ends_of(new_id) == (junction, (old @streets)[id].end)
  }

  // So does their traffic.
  claim if succeeds {
    @traffic_of(id) == (old self).traffic_of(id) and @traffic_of(new_id) == @traffic_of(id)
  }

  claim every other: StreetId {
    other == id or other == new_id or identical(@streets.get(other), (old @streets).get(other))
  }

  whole = @street(id)
  if not 0 < cut < whole.length() { fail :outside_street }
  if @streets.has(new_id) { fail :street_exists }

  (first, second) = whole.split(cut, junction)
  @edits.push(:split(Split { id, length: whole.length(), cut, new_id }))
  @streets[id] = first
  @streets[new_id] = second
}

// Extends a street by the street `next_id`, which then no longer exists. That one has to start at
// the junction where the first ends, so reverse it beforehand if it runs the other way. Both
// have to be two-way, or one-way in the same direction.
export fn Coverage.join(edit self, id: StreetId, next_id: StreetId) fails Problem {
  claim succeeds
    == old (id != next_id
      and @streets.get(id) is some(first)
      and @streets.get(next_id) is some(next)
      and first.end == next.start
      and first.traffic == next.traffic
      and first.length() + next.length() <= max_length)
  claim if fails { identical(self, old self) }
  claim @swept_cells() == (old self).swept_cells()

  // Each centimeter keeps its side and its status.
  claim every street: StreetId, side: Side, at: Int {
    if succeeds and (old self).status_at(street, side, at) is some(was) {
      was
        == if street == next_id {
          @status_at(id, side, (old @streets)[id].length() + at)
        } else {
          @status_at(street, side, at)
        }
    }
  }

  // It keeps its misses too, and the sweeps that excuse them.
  claim every day: Day, street: StreetId, side: Side, at: Int {
    if succeeds and (old self).status_at(street, side, at) is not none {
      (old self).outcome(day, street, side, at)
        == if street == next_id {
          @outcome(day, id, side, (old @streets)[id].length() + at)
        } else {
          @outcome(day, street, side, at)
        }
    }
  }

  // The same late reports land on it.
  claim every report: Report, rounding: Rounding, street: StreetId, side: Side, at: Int {
    if succeeds
        and report.map_version <= (old self).map_version()
        and (old self).status_at(street, side, at) is not none {
      (old self).is_reported(report, rounding, street, side, at)
        == if street == next_id {
          @is_reported(report, rounding, id, side, (old @streets)[id].length() + at)
        } else {
          @is_reported(report, rounding, street, side, at)
        }
    }
  }

  // There's no other curb than that.
  claim every street: StreetId {
    if succeeds {
      @length_of(street)
        == if street == next_id {
          none
        } else if street == id {
          (old @streets)[id].length() + (old @streets)[next_id].length()
        } else {
          (old self).length_of(street)
        }
    }
  }

  // The whole runs the same way as both parts did.
  claim if succeeds {
    @ends_of(id) == ((old @streets)[id].start, (old @streets)[next_id].end)
  }

  // So does its traffic.
  claim if succeeds {
    @traffic_of(id) == (old self).traffic_of(id)
      and @traffic_of(id) == (old self).traffic_of(next_id)
  }

  claim every other: StreetId {
    other == id or other == next_id or identical(@streets.get(other), (old @streets).get(other))
  }

  first = @street(id)
  next = @street(next_id)

  // Joining streets that run against each other would swap the curbs of one of them.
  if id == next_id or first.end != next.start { fail :not_end_to_start }
  if first.length() + next.length() > max_length { fail :bad_length }
  if first.traffic != next.traffic { fail :traffic_differs }

  join = Join { id, length: first.length(), next_id, next_length: next.length() }
  @streets[id] = first.followed_by(next)
  @streets.swap_remove(next_id)
  @edits.push(:joined(join))
}

// Measures a street from its other end. That also swaps which of its curbs is called left.
export fn Coverage.reverse(edit self, id: StreetId) fails Problem {
  claim succeeds == old @streets.has(id)
  claim if fails { identical(self, old self) }
  claim @swept_cells() == (old self).swept_cells()

  // Each centimeter keeps its status, under the new name for the same physical curb.
  claim every street: StreetId, side: Side, at: Int {
    if succeeds and (old self).status_at(street, side, at) is some(was) {
      was
        == if street == id {
          @status_at(id, side.opposite(), @streets[id].length() - 1 - at)
        } else {
          @status_at(street, side, at)
        }
    }
  }

  // It keeps its misses too, and the sweeps that excuse them.
  claim every day: Day, street: StreetId, side: Side, at: Int {
    if succeeds and (old self).status_at(street, side, at) is not none {
      (old self).outcome(day, street, side, at)
        == if street == id {
          @outcome(day, id, side.opposite(), @streets[id].length() - 1 - at)
        } else {
          @outcome(day, street, side, at)
        }
    }
  }

  // The same late reports land on it.
  claim every report: Report, rounding: Rounding, street: StreetId, side: Side, at: Int {
    if succeeds
        and report.map_version <= (old self).map_version()
        and (old self).status_at(street, side, at) is not none {
      (old self).is_reported(report, rounding, street, side, at)
        == if street == id {
          @is_reported(report, rounding, id, side.opposite(), @streets[id].length() - 1 - at)
        } else {
          @is_reported(report, rounding, street, side, at)
        }
    }
  }

  // There's no other curb than that.
  claim every street: StreetId { @length_of(street) == (old self).length_of(street) }

  // Its ends change places, or a later join could attach it backward.
  claim if succeeds {
    @ends_of(id) == ((old @streets)[id].end, (old @streets)[id].start)
  }

  // Whatever could be driven still can, under its new distances, and nothing else.
  claim every from: Int, to: Int {
    if succeeds {
      length = @streets[id].length()
      @streets[id].traffic.allows(length - from, length - to)
        == (old @streets)[id].traffic.allows(from, to)
    }
  }

  claim every other: StreetId {
    other == id or identical(@streets.get(other), (old @streets).get(other))
  }

  @streets[id] = @street(id).reversed()
  @edits.push(:reversed(id, @streets[id].length()))
}

// Gives a street a new length, and scales everything along it in proportion, rounding toward its
// start. To remeasure just part of one, split that off, remeasure it and join it again.
export fn Coverage.remeasure(edit self, id: StreetId, length: Int) fails Problem {
  spec was_street = (old @streets)[id]
  spec scaling = Scale { old_length: was_street.length(), new_length: length }

  claim succeeds == (old @streets.has(id) and 1 <= length <= max_length)
  claim if fails { identical(self, old self) } else { @streets[id].length() == length }

  // However short a skipped stretch is, it stays on its side, and stays overdue.
  claim every street: StreetId, side: Side, at: Int {
    if succeeds and (old self).status_at(street, side, at) is some(was) {
      if street == id {
        @status_at(id, side, at * length / (old @streets)[id].length()) is some(now)
          and now.is_as_urgent_as(was)
      } else {
        @status_at(street, side, at) == was
      }
    }
  }

  // Each new centimeter has the date and frequency of a former one at the same place on the same
  // curb, and none of the others there was overdue sooner.
  claim every side: Side, at: Int {
    if succeeds and @status_at(id, side, at) is some(now) {
      is_worst_of(now, was_street.cells(side), scaling.source_from(at), scaling.source_to(at))
    }
  }

  // A round swept it or missed it if it did so to all of those, and not if it did to none.
  claim every day: Day, side: Side, at: Int {
    if succeeds and 0 <= at < length {
      any former_at in scaling.source_from(at)..scaling.source_to(at) {
        @outcome(day, id, side, at) == (old self).outcome(day, id, side, former_at)
      }
    }
  }

  // A late report covers it whole if it covered all of them, and touches it if it covered any.
  claim every report: Report, rounding: Rounding, street: StreetId, side: Side, at: Int {
    if succeeds
        and report.map_version <= (old self).map_version()
        and @status_at(street, side, at) is not none {
      @is_reported(report, rounding, street, side, at)
        == if street == id and rounding is :inward {
          every former_at in scaling.source_from(at)..scaling.source_to(at) {
            (old self).is_reported(report, rounding, id, side, former_at)
          }
        } else if street == id {
          any former_at in scaling.source_from(at)..scaling.source_to(at) {
            (old self).is_reported(report, rounding, id, side, former_at)
          }
        } else {
          (old self).is_reported(report, rounding, street, side, at)
        }
    }
  }

  // The other streets are as they were.
  claim every other: StreetId {
    other == id or identical(@streets.get(other), (old @streets).get(other))
  }

  scale = Scale { old_length: @street(id).length(), new_length: checked_length(length) }
  if scale.shrinks() { @former_curbs.keep(@map_version(), @streets[id]) }
  @streets[id] = @streets[id].remeasured(scale)
  @edits.push(:remeasured(id, scale))
}
