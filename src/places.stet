// How callers name places. Every distance is in whole centimeters from a street's start.

// The caller's own number for a street.
pub type StreetId = Int

// The caller's own number for a point at which streets start or end.
pub type JunctionId = Int

// A side of a street, as seen from its start, whichever way the sweeper drove.
pub type Side = left | right

pub fn Side.opposite(self) -> Side {
  claim result != self

  if self is :left { :right } else { :left }
}

// The curb between two distances along a street, in centimeters. They may be given in either
// order. In a result, `from` is the smaller.
pub data Stretch { street: StreetId, side: Side, from: Int, to: Int }

pub fn Stretch.ascending(self) -> Stretch {
  Stretch { ..self, from: min(@from, @to), to: max(@from, @to) }
}

// Whether the stretch includes the centimeter that begins at `at`.
pub spec fn Stretch.covers(self, street: StreetId, side: Side, at: Int) -> Bool {
  @street == street and @side == side and (@from <= at < @to or @to <= at < @from)
}

// Sorts stretches that don't overlap, and makes one of any that meet end to end.
pub fn merged(stretches: [Stretch]) -> List<Stretch> {
  var joined = List<Stretch>()
  for next in stretches.sorted_by(each => (each.street, each.side is :right, each.from)) {
    if joined.last() is some(last)
        and (last.street, last.side, last.to) == (next.street, next.side, next.from) {
      joined[joined.size - 1].to = next.to
    } else {
      joined.push(next)
    }
  }

  joined
}
