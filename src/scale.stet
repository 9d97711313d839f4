// Converts distances along a street that has been remeasured.
//
// The old centimeters in from..to become the new ones in down(from)..up(to). If the street grows,
// `down` and `up` are equal, and each new centimeter comes from one old one. If it shrinks, some
// neighbors have to share a new centimeter, so that none of them disappears.

pub data Scale { old_length: Size, new_length: Size } where old_length > 0 and new_length > 0

// Where the new curb begins that stands for the old curb after `at`.
pub fn Scale.down(self, at: Size) -> Size { at * @new_length / @old_length }

// Where the new curb ends that stands for the old curb before `at`.
pub fn Scale.up(self, at: Size) -> Size {
  if at == 0 { 0 } else { max(@down(at), @down(at - 1) + 1) }
}
