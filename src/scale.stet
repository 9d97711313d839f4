// Converts distances along a street that has been remeasured.
//
// The former centimeters in from..to become the new ones in down(from)..up(to). If the street
// grows, `down` and `up` are equal, and each new centimeter comes from one former one. If it
// shrinks, some neighbors have to share a new centimeter, so that none of them disappears.

pub data Scale { old_length: Size, new_length: Size } where old_length > 0 and new_length > 0

// Whether a stretch gets a new centimeter only if it had all of the former ones, or if it had any.
pub type Rounding = inward | outward

pub fn Scale.shrinks(self) -> Bool { @new_length < @old_length }

// The new centimeter at `at` stands for the former ones in source_from(at)..source_to(at).
pub spec fn Scale.source_from(self, at: Int) -> Int {
  opaque

  claim result < @source_to(at)
  claim if at >= 0 { result >= 0 }

  // They reach into that centimeter, when the street is scaled without rounding.
  claim (result + 1) * @new_length > at * @old_length

  min(@source_to(at - 1), @source_to(at) - 1)
}

pub spec fn Scale.source_to(self, at: Int) -> Int {
  opaque

  claim (result - 1) * @new_length < (at + 1) * @old_length <= result * @new_length
  claim if at < @new_length { result <= @old_length }

  ((at + 1) * @old_length).ceil_div(@new_length)
}

// Returns the ends of the former curb that the new centimeter at `at` stands for.
pub fn Scale.sources(self, at: Size) -> (Size, Size) {
  claim result.0 == @source_from(at) and result.1 == @source_to(at)

  to = ((at + 1) * @old_length).ceil_div(@new_length)
  (min((at * @old_length).ceil_div(@new_length), to - 1), to)
}

// No former centimeter disappears.
pub proof fn Scale.has_a_new_centimeter(self, at: Size) {
  spec new_at = at * @new_length / @old_length

  claim @source_from(new_at) <= at < @source_to(new_at)
  claim if at < @old_length { 0 <= new_at < @new_length }
}

// Where the new curb begins that stands for the former curb after `at`.
pub fn Scale.down(self, at: Size) -> Size {
  claim every new_at: Int { (new_at < result) == (@source_to(new_at) <= at) }

  at * @new_length / @old_length
}

// Where the new curb ends that stands for the former curb before `at`.
pub fn Scale.up(self, at: Size) -> Size {
  claim every new_at: Size { (new_at < result) == (@source_from(new_at) < at) }
  claim if at == @old_length { result == @new_length }

  if at == 0 { 0 } else { max(@down(at), @down(at - 1) + 1) }
}

// Returns the new ends of the former curb in from..to. They may cross if nothing is left of it.
pub fn Scale.ends(self, from: Size, to: Size, rounding: Rounding) -> (Size, Size) {
  claim every at: Size {
    (result.0 <= at < result.1) == match rounding {
      :inward => from <= @source_from(at) and @source_to(at) <= to
      :outward => max(from, @source_from(at)) < min(to, @source_to(at))
    }
  }

  claim if to <= @old_length { result.1 <= @new_length }

  if rounding is :outward and from < to { (@down(from), @up(to)) } else { (@up(from), @down(to)) }
}
