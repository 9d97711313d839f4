// Remembers each edit to the map, so that a stretch that was measured on an earlier map can be
// found on the current one.

import ./places { StreetId, Stretch, merged }
import ./scale { Scale }
import ./street { Street }

// Each length is the street's from before the edit.
pub data Split { id: StreetId, length: Size, cut: Size, new_id: StreetId }
pub data Join { id: StreetId, length: Size, next_id: StreetId, next_length: Size }

pub type Edit =
  | added(StreetId)
  | split(Split)
  | joined(Join)
  | reversed(StreetId, Size)
  | remeasured(StreetId, Scale)

// Lists the streets that the edit affects.
fn Edit.streets(self) -> List<StreetId> {
  match self {
    :split(split) => [split.id, split.new_id]
    :joined(join) => [join.id, join.next_id]
    :added(id) | :reversed(id, _) | :remeasured(id, _) => [id]
  }
}

spec fn Edit.affects(self, id: StreetId) -> Bool {
  match self {
    :split(split) => id == split.id or id == split.new_id
    :joined(join) => id == join.id or id == join.next_id
    :added(street) | :reversed(street, _) | :remeasured(street, _) => id == street
  }
}

// The length that one of its streets had before, or none if that street is new.
fn Edit.old_length(self, id: StreetId) -> Size? {
  match self {
    :added(_) => none
    :split(split) => if id == split.id { split.length } else { none }
    :joined(join) => if id == join.id { join.length } else { join.next_length }
    :reversed(_, length) => length
    :remeasured(_, scale) => scale.old_length
  }
}

// Whether one of its streets has this length afterward, where none means that it's gone.
fn Edit.leaves(self, id: StreetId, length: Size?) -> Bool {
  match self {
    :added(_) => length is not none
    :split(split) => split.id != split.new_id
      and split.cut <= split.length
      and length is some(part)
      and part == if id == split.id { split.cut } else { split.length - split.cut }
    :joined(join) => join.id != join.next_id
      and if id == join.id {
        length is some(whole) and whole == join.length + join.next_length
      } else {
        length is none
      }
    :reversed(_, old_length) => length == old_length
    :remeasured(_, scale) => length == scale.new_length
  }
}

// Returns where a swept stretch lies after the edit.
fn Edit.carry(self, stretch: Stretch) -> List<Stretch> {
  claim every piece in result {
    (piece.side != stretch.side) == (self is :reversed(id, _) and id == stretch.street)
  }

  claim if self is not :remeasured(_, _) and stretch.from <= stretch.to {
    result.sum(piece => piece.to - piece.from) == stretch.to - stretch.from
  }

  Stretch { street, side, from, to } = stretch
  pieces: List<Stretch> = match self {
    :split(Split { id, cut, new_id, .. }) if id == street => [
      Stretch { street, side, from, to: min(to, cut) },
      Stretch { street: new_id, side, from: max(from, cut) - cut, to: to - cut },
    ]
    :joined(Join { id, length, next_id, .. }) if next_id == street => [
      Stretch { street: id, side, from: length + from, to: length + to },
    ]
    :reversed(id, length) if id == street => [
      Stretch { street, side: side.opposite(), from: length - to, to: length - from },
    ]
    // This rounds inward, since a centimeter that was partly skipped hasn't been covered.
    :remeasured(id, scale) if id == street => [
      Stretch { street, side, from: scale.up(from), to: scale.down(to) },
    ]
    else => [stretch]
  }

  pieces.filter(piece => piece.from < piece.to)
}

// Map version n is the map as it was after the first n edits.
pub type EditLog {
  pub readonly edits: List<Edit> = [],
  // The positions in `edits` of those that affect each street, in order.
  by_street: Map<StreetId, List<Size>> = Map(),
}
  claim every id, positions in @by_street {
    every later, position in positions {
      position < @edits.size
        and @edits[position].affects(id)
        and every earlier in positions[..later] { earlier <= position }
    }
  }
  claim every position, change in @edits {
    every id: StreetId {
      if change.affects(id) {
        @by_street.get(id) is some(positions) and positions.has(position)
      }
    }
  }

// Only the edits are saved, since the index follows from them.
pub EditLog is StandIn {
  fn stand_in(self) -> List<Edit> { copy @edits }

  fn from_stand_in(take edits: List<Edit>) -> EditLog? {
    var log = EditLog.new()
    for change in edits { log.push(change) }
    log
  }
}

pub fn EditLog.new() -> EditLog { EditLog {} }

pub fn EditLog.version(self) -> Size { @edits.size }

pub fn EditLog.push(edit self, change: Edit) {
  claim @edits == old @edits + [change]

  for id in change.streets() { @by_street.get_or_insert(id, []).push(@edits.size) }
  @edits.push(change)
}

// Finds the first edit of a street since a version.
fn EditLog.next_edit(self, id: StreetId, version: Size) -> Size? {
  claim if result is some(position) {
    version <= position < @version() and @edits[position].affects(id)
  }

  claim every position in version..(result else @version()) { not @edits[position].affects(id) }

  if version == @version() { return none }

  positions = try @by_street.get(id)
  positions.get(positions.partition_point(position => position < version))
}

// A street's length before some edits, given what it is after them.
pub spec fn length_before(edits: [Edit], id: StreetId, length_after: Size?) -> Size? {
  first = edits.first_where(change => change.affects(id)) else return length_after
  first.old_length(id)
}

// Returns a street's length in a version, or none if it wasn't on that map.
pub fn EditLog.length_in(self, version: Size, id: StreetId, length_now: Size?) -> Size? {
  require version <= @version()
  claim never panics
  claim result == length_before(@edits[version..], id, length_now)

  position = @next_edit(id, version) else return length_now
  @edits[position].old_length(id)
}

// Whether each edit leaves its streets as the next edit finds them, or as they are now.
pub fn EditLog.leads_to(self, streets: Map<StreetId, Street>) -> Bool {
  claim never panics
  claim terminates
  claim result == is_history_of(@edits, streets)

  for position, change in @edits {
    invariant every done in 0..position { is_step_of(@edits, done, streets) }

    leaves_all = change.streets()
      .all(id => change.leaves(id, @length_in(position + 1, id, streets.get(id)?.length())))
    prove leaves_all == is_step_of(@edits, position, streets)
    if not leaves_all { return false }
  }

  true
}

pub spec fn is_history_of(edits: [Edit], streets: Map<StreetId, Street>) -> Bool {
  every position in 0..edits.size { is_step_of(edits, position, streets) }
}

spec fn is_step_of(edits: [Edit], position: Int, streets: Map<StreetId, Street>) -> Bool {
  change = edits.get(position) else return false
  every id: StreetId {
    if change.affects(id) {
      change.leaves(id, length_before(edits[position + 1..], id, streets.get(id)?.length()))
    }
  }
}

// Returns where a swept stretch of an earlier version lies on the current map.
pub fn EditLog.carry(self, stretch: Stretch, measured_in: Size) -> List<Stretch> {
  claim if measured_in == @version() { result == [stretch] }

  var pieces: List<Stretch> = [stretch], version = measured_in
  while pieces.filter_map(piece => @next_edit(piece.street, version)).min() is some(position) {
    invariant if measured_in == @version() { version == measured_in and pieces == [stretch] }

    // Pieces that meet again are merged, or a remeasurement could round a gap between them.
    pieces = merged(pieces.flat_map(piece => @edits[position].carry(piece)))
    version = position + 1
  }

  pieces
}
