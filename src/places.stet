// How callers name places. Every distance is in whole centimeters from a street's start.

// The longest street, in centimeters. It's over 21,000 km, and lets a distance fit in 32 bits.
export const max_length = 2_147_483_647

// The caller's own number for a street.
pub type StreetId = Int

// The caller's own number for a point at which streets start or end.
pub type JunctionId = Int

// A side of a street, as seen from its start, whichever way the sweeper drove.
pub type Side = left | right

pub fn Side.opposite(self) -> Side {
  claim result != self

  if self is :left { :right } else { :left }
}

// The curb between two distances along a street, in centimeters. They may be given in either
// order. In a result, `from` is the smaller.
pub data Stretch { street: StreetId, side: Side, from: Int, to: Int }

pub fn Stretch.ascending(self) -> Stretch {
  Stretch { ..self, from: min(@from, @to), to: max(@from, @to) }
}

// Whether the stretch includes the centimeter that begins at `at`.
pub spec fn Stretch.covers(self, street: StreetId, side: Side, at: Int) -> Bool {
  @street == street and @side == side and (@from <= at < @to or @to <= at < @from)
}

// Whether that centimeter is within `reach` of one that the stretch includes.
pub spec fn Stretch.is_near(self, street: StreetId, side: Side, at: Int, reach: Int) -> Bool {
  @street == street and @side == side and @from < @to and @from - reach <= at < @to + reach
}

// Whether it runs forward, and lies on a street of this length.
pub spec fn Stretch.fits(self, length: Size?) -> Bool {
  length is some(end) and 0 <= @from <= @to <= end
}

// Whether any of the stretches includes that centimeter.
pub spec fn is_covered(stretches: [Stretch], street: StreetId, side: Side, at: Int) -> Bool {
  any stretch in stretches { stretch.covers(street, side, at) }
}

// The key that sorts a distance on this stretch's street and side.
pub fn Stretch.key(self, at: Int) -> (StreetId, Bool, Int) { (@street, @side is :right, at) }

// Whether the stretches are in order, and no two overlap or touch.
pub spec fn are_apart(stretches: [Stretch]) -> Bool {
  every later, next in stretches {
    next.from <= next.to
      and every earlier in stretches[..later] { earlier.key(earlier.to) < next.key(next.from) }
  }
}

// If none of the stretches touch, an unbroken part of them lies in just one.
pub proof fn one_stretch_covers_all(
  stretches: [Stretch],
  street: StreetId,
  side: Side,
  from: Int,
  to: Int,
) {
  require are_apart(stretches), from < to
  claim (every at in from..to { is_covered(stretches, street, side, at) })
    == any stretch in stretches {
      stretch.covers(street, side, from) and stretch.covers(street, side, to - 1)
    }

  if stretches.first_where(stretch => stretch.covers(street, side, from)) is some(first) {
    prove not is_covered(stretches, street, side, first.to)
  }
}

// Sorts stretches, and makes one of any that overlap or meet end to end.
pub fn merged(stretches: [Stretch]) -> List<Stretch> {
  proved require every stretch in stretches { stretch.from <= stretch.to }
  claim are_apart(result)
  claim every street: StreetId, side: Side, at: Int {
    is_covered(result, street, side, at) == is_covered(stretches, street, side, at)
  }

  claim every whole in result {
    (any part in stretches { part.street == whole.street and part.from == whole.from })
      and any part in stretches { part.street == whole.street and part.to == whole.to }
  }

  in_order = stretches.sorted_by(each => each.key(each.from))
  var joined = List<Stretch>()
  for index, next in in_order {
    invariant every street: StreetId, side: Side, at: Int {
      is_covered(joined, street, side, at) == is_covered(in_order[..index], street, side, at)
    }

    invariant if joined.last() is some(last) {
      every later in in_order[index..] { last.key(last.from) <= later.key(later.from) }
    }

    if joined.last() is some(last) and last.key(last.to) >= next.key(next.from) {
      joined[joined.size - 1].to = max(last.to, next.to)
    } else {
      joined.push(next)
    }
  }

  joined
}
