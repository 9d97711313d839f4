// Remembers each edit to the map, so that a stretch that was measured on an earlier map can be
// found on the current one.

part carrying, carrying_lemmas, saving/saved_edit_log

import ./places { Side, StreetId, Stretch, are_apart, is_covered, merged, one_stretch_covers_all }
import ./report { Report }
import ./scale { Rounding, Scale }
import ./street { Street }

// Each length is the street's from before the edit.
pub data Split { id: StreetId, length: Size, cut: Size, new_id: StreetId }
pub data Join { id: StreetId, length: Size, next_id: StreetId, next_length: Size }

pub type Edit =
  | added(StreetId)
  | split(Split)
  | joined(Join)
  | reversed(StreetId, Size)
  | remeasured(StreetId, Scale)

// Lists the streets that the edit affects.
fn Edit.streets(self) -> List<StreetId> {
  match self {
    :split(split) => [split.id, split.new_id]
    :joined(join) => [join.id, join.next_id]
    :added(id) | :reversed(id, _) | :remeasured(id, _) => [id]
  }
}

spec fn Edit.affects(self, id: StreetId) -> Bool {
  match self {
    :split(split) => id == split.id or id == split.new_id
    :joined(join) => id == join.id or id == join.next_id
    :added(street) | :reversed(street, _) | :remeasured(street, _) => id == street
  }
}

// The length that one of its streets had before, or none if that street is new.
fn Edit.old_length(self, id: StreetId) -> Size? {
  match self {
    :added(_) => none
    :split(split) => if id == split.id { split.length } else { none }
    :joined(join) => if id == join.id { join.length } else { join.next_length }
    :reversed(_, length) => length
    :remeasured(_, scale) => scale.old_length
  }
}

// Whether one of its streets has this length afterward, where none means that it's gone.
fn Edit.leaves(self, id: StreetId, length: Size?) -> Bool {
  match self {
    :added(_) => length is not none
    :split(split) => split.id != split.new_id
      and split.cut <= split.length
      and length is some(part)
      and part == if id == split.id { split.cut } else { split.length - split.cut }
    :joined(join) => join.id != join.next_id
      and if id == join.id {
        length is some(whole) and whole == join.length + join.next_length
      } else {
        length is none
      }
    :reversed(_, old_length) => length == old_length
    :remeasured(_, scale) => length == scale.new_length
  }
}

// Some centimeters of one curb.
pub spec data Origin { street: StreetId, side: Side, from: Int, to: Int }

spec fn Origin.is_in(self, stretch: Stretch, rounding: Rounding) -> Bool {
  match rounding {
    :inward => stretch.covers(@street, @side, @from) and stretch.covers(@street, @side, @to - 1)
    :outward => stretch.from < @to and stretch.covers(@street, @side, max(@from, stretch.from))
  }
}

spec fn centimeter(street: StreetId, side: Side, at: Int) -> Origin {
  Origin { street, side, from: at, to: at + 1 }
}

// Where a centimeter lay before the edit, or none if it's on a new street or on none at all.
pub spec fn Edit.origin(self, street: StreetId, side: Side, at: Int) -> Origin? {
  claim if result is some(origin) {
    origin.from < origin.to and @affects(origin.street) == @affects(street)
  }

  if not @affects(street) { return centimeter(street, side, at) }
  if at < 0 { return none }

  match self {
    :split(split) if street == split.id and at < split.cut => centimeter(street, side, at)
    :split(split) if street != split.id and split.cut + at < split.length =>
      centimeter(split.id, side, split.cut + at)
    :joined(join) if street == join.id and at < join.length => centimeter(street, side, at)
    :joined(join) if street == join.id and at - join.length < join.next_length =>
      centimeter(join.next_id, side, at - join.length)
    :reversed(_, length) if at < length => centimeter(street, side.opposite(), length - 1 - at)
    :remeasured(_, scale) if at < scale.new_length => Origin {
      street,
      side,
      from: scale.source_from(at),
      to: scale.source_to(at),
    }
    else => none
  }
}

// Whether what became a centimeter, over these edits, lay in a stretch from before them. That's all
// of it when rounding inward, and any of it when rounding outward.
pub spec fn reaches(
  edits: [Edit],
  stretch: Stretch,
  rounding: Rounding,
  street: StreetId,
  side: Side,
  at: Int,
) -> Bool {
  last = edits.last() else return stretch.covers(street, side, at)
  origin = last.origin(street, side, at) else return false
  match rounding {
    :inward => every was in origin.from..origin.to {
      reaches(edits[..edits.size - 1], stretch, rounding, origin.street, origin.side, was)
    }
    :outward => any was in origin.from..origin.to {
      reaches(edits[..edits.size - 1], stretch, rounding, origin.street, origin.side, was)
    }
  }
}

// Whether the edit can be made to a map that has this stretch.
spec fn Edit.allows(self, stretch: Stretch) -> Bool {
  is_possible = match self {
    :split(split) => split.id != split.new_id and split.cut <= split.length
    :joined(join) => join.id != join.next_id
    else => true
  }

  is_possible
    and 0 <= stretch.from <= stretch.to
    and (not @affects(stretch.street) or stretch.fits(@old_length(stretch.street)))
}

// Returns where a swept stretch lies after the edit.
fn Edit.carry(self, stretch: Stretch, rounding: Rounding) -> List<Stretch> {
  claim every piece in result {
    (piece.side != stretch.side) == (self is :reversed(id, _) and id == stretch.street)
  }

  claim if self is not :remeasured(_, _) and stretch.from <= stretch.to {
    result.sum(piece => piece.to - piece.from) == stretch.to - stretch.from
  }

  claim every piece in result { piece.from < piece.to }
  claim every id: StreetId, curb: Side, at: Int {
    if @allows(stretch) {
      is_covered(result, id, curb, at)
        == (@origin(id, curb, at) is some(origin) and origin.is_in(stretch, rounding))
    }
  }

  claim every piece in result {
    if @affects(piece.street) {
      every length: Size? {
        if @allows(stretch) and @leaves(piece.street, length) { piece.fits(length) }
      }
    } else {
      piece == stretch
    }
  }

  Stretch { street, side, from, to } = stretch
  pieces: List<Stretch> = match self {
    :split(Split { id, cut, new_id, .. }) if id == street => [
      Stretch { street, side, from, to: min(to, cut) },
      Stretch { street: new_id, side, from: max(from, cut) - cut, to: to - cut },
    ]
    :joined(Join { id, length, next_id, .. }) if next_id == street => [
      Stretch { street: id, side, from: length + from, to: length + to },
    ]
    :reversed(id, length) if id == street => [
      Stretch { street, side: side.opposite(), from: length - to, to: length - from },
    ]
    :remeasured(id, scale) if id == street => {
      (new_from, new_to) = scale.ends(from, to, rounding)
      [Stretch { street, side, from: new_from, to: new_to }]
    }
    else => [stretch]
  }

  pieces.filter(piece => piece.from < piece.to)
}

// Returns where the pieces lie after the edit. Those that meet again are merged, or a remeasurement
// could round a gap between them.
fn Edit.carry_all(self, pieces: [Stretch], rounding: Rounding) -> List<Stretch> {
  proved require are_apart(pieces) and every piece in pieces { @allows(piece) }
  claim are_apart(result)
  claim every id: StreetId, side: Side, at: Int {
    is_covered(result, id, side, at) == @lands_on(pieces, rounding, id, side, at)
  }

  claim every piece in result {
    if @affects(piece.street) {
      every length: Size? {
        if @leaves(piece.street, length) { piece.fits(length) }
      }
    } else {
      piece.from >= 0 and any was in pieces { was.street == piece.street and was.to == piece.to }
    }
  }

  carried = pieces.flat_map(piece => @carry(piece, rounding))
  prove every id: StreetId, side: Side, at: Int {
    is_covered(carried, id, side, at) == @lands_on(pieces, rounding, id, side, at)
  } by {
    prove is_covered(carried, id, side, at)
      == any piece in pieces { is_covered(@carry(piece, rounding), id, side, at) }
    if @origin(id, side, at) is some(origin) {
      one_stretch_covers_all(pieces, origin.street, origin.side, origin.from, origin.to)
    }
  }

  merged(carried)
}

// Whether the pieces cover what the edit turns into a centimeter.
spec fn Edit.lands_on(
  self,
  pieces: [Stretch],
  rounding: Rounding,
  street: StreetId,
  side: Side,
  at: Int,
) -> Bool {
  origin = @origin(street, side, at) else return false
  match rounding {
    :inward => every was in origin.from..origin.to {
      is_covered(pieces, origin.street, origin.side, was)
    }
    :outward => any was in origin.from..origin.to {
      is_covered(pieces, origin.street, origin.side, was)
    }
  }
}

// Map version n is the map as it was after the first n edits.
pub type EditLog {
  pub readonly edits: List<Edit> = [],
  // The positions in `edits` of those that affect each street, in order.
  by_street: Map<StreetId, List<Size>> = Map(),
}
  // The index is in order, and has only the edits of each street.
  claim every id, positions in @by_street {
    every later, position in positions {
      position < @edits.size
        and @edits[position].affects(id)
        and every earlier in positions[..later] { earlier <= position }
    }
  }
  // It leaves none out.
  claim every position, change in @edits {
    every id: StreetId {
      if change.affects(id) {
        @by_street.get(id) is some(positions) and positions.has(position)
      }
    }
  }

pub fn EditLog.new() -> EditLog { EditLog {} }

pub fn EditLog.version(self) -> Size { @edits.size }

pub fn EditLog.push(edit self, change: Edit) {
  claim @edits == old @edits + [change]

  for id in change.streets() { @by_street.get_or_insert(id, []).push(@edits.size) }
  @edits.push(change)
}

// Finds the first edit of a street since a version.
fn EditLog.next_edit(self, id: StreetId, version: Size) -> Size? {
  claim if result is some(position) {
    version <= position < @version() and @edits[position].affects(id)
  }

  claim every position in version..(result else @version()) { not @edits[position].affects(id) }

  if version == @version() { return none }

  positions = try @by_street.get(id)
  positions.get(positions.partition_point(position => position < version))
}

// A street's length before some edits, given what it is after them.
pub spec fn length_before(edits: [Edit], id: StreetId, length_after: Size?) -> Size? {
  first = edits.first_where(change => change.affects(id)) else return length_after
  first.old_length(id)
}

// Returns a street's length in a version, or none if it wasn't on that map.
pub fn EditLog.length_in(self, version: Size, id: StreetId, length_now: Size?) -> Size? {
  require version <= @version()
  claim never panics
  claim result == length_before(@edits[version..], id, length_now)

  position = @next_edit(id, version) else return length_now
  @edits[position].old_length(id)
}

// Whether each edit leaves its streets as the next edit finds them, or as they are now.
pub fn EditLog.leads_to(self, streets: Map<StreetId, Street>) -> Bool {
  claim never panics
  claim terminates
  claim result == is_history_of(@edits, streets)

  for position, change in @edits {
    invariant every done in 0..position { is_step_of(@edits, done, streets) }

    leaves_all = change.streets()
      .all(id => change.leaves(id, @length_in(position + 1, id, streets.get(id)?.length())))
    prove leaves_all == is_step_of(@edits, position, streets)
    if not leaves_all { return false }
  }

  true
}

pub spec fn is_history_of(edits: [Edit], streets: Map<StreetId, Street>) -> Bool {
  every position in 0..edits.size { is_step_of(edits, position, streets) }
}

spec fn is_step_of(edits: [Edit], position: Int, streets: Map<StreetId, Street>) -> Bool {
  change = edits.get(position) else return false
  every id: StreetId {
    if change.affects(id) {
      change.leaves(id, length_before(edits[position + 1..], id, streets.get(id)?.length()))
    }
  }
}
