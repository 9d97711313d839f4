// Remembers each edit to the map, so that a stretch that was measured on an earlier map can be
// found on the current one.

import ./places { StreetId, Stretch, merged }
import ./scale { Scale }

// Each length is the street's from before the edit.
pub data Split { id: StreetId, length: Size, cut: Size, new_id: StreetId }
pub data Join { id: StreetId, length: Size, next_id: StreetId, next_length: Size }

pub type Edit =
  | added(StreetId)
  | split(Split)
  | joined(Join)
  | reversed(StreetId, Size)
  | remeasured(StreetId, Scale)

// Lists the streets that the edit affects, each with its length before, or none if it's new.
fn Edit.old_lengths(self) -> List<(StreetId, Size?)> {
  match self {
    :added(id) => [(id, none)]
    :split(split) => [(split.id, split.length), (split.new_id, none)]
    :joined(join) => [(join.id, join.length), (join.next_id, join.next_length)]
    :reversed(id, length) => [(id, length)]
    :remeasured(id, scale) => [(id, scale.old_length)]
  }
}

// Returns where a swept stretch lies after the edit.
fn Edit.carry(self, stretch: Stretch) -> List<Stretch> {
  claim every piece in result {
    (piece.side != stretch.side) == (self is :reversed(id, _) and id == stretch.street)
  }

  claim if self is not :remeasured(_, _) and stretch.from <= stretch.to {
    result.sum(piece => piece.to - piece.from) == stretch.to - stretch.from
  }

  Stretch { street, side, from, to } = stretch
  pieces: List<Stretch> = match self {
    :split(Split { id, cut, new_id, .. }) if id == street => [
      Stretch { street, side, from, to: min(to, cut) },
      Stretch { street: new_id, side, from: max(from, cut) - cut, to: to - cut },
    ]
    :joined(Join { id, length, next_id, .. }) if next_id == street => [
      Stretch { street: id, side, from: length + from, to: length + to },
    ]
    :reversed(id, length) if id == street => [
      Stretch { street, side: side.opposite(), from: length - to, to: length - from },
    ]
    // This rounds inward, since a centimeter that was partly skipped hasn't been covered.
    :remeasured(id, scale) if id == street => [
      Stretch { street, side, from: scale.up(from), to: scale.down(to) },
    ]
    else => [stretch]
  }

  pieces.filter(piece => piece.from < piece.to)
}

// Map version n is the map as it was after the first n edits.
pub type EditLog {
  edits: List<Edit> = [],
  // The positions in `edits` of those that affect each street, in order.
  by_street: Map<StreetId, List<Size>> = Map(),
}

// Only the edits are saved, since the index follows from them.
pub EditLog is StandIn {
  fn stand_in(self) -> List<Edit> { copy @edits }

  fn from_stand_in(take edits: List<Edit>) -> EditLog? {
    var log = EditLog.new()
    for change in edits { log.push(change) }
    log
  }
}

pub fn EditLog.new() -> EditLog { EditLog {} }

pub fn EditLog.version(self) -> Size { @edits.size }

pub fn EditLog.push(edit self, change: Edit) {
  for (id, _) in change.old_lengths() { @by_street.get_or_insert(id, []).push(@edits.size) }
  @edits.push(change)
}

// Finds the first edit of a street since a version.
fn EditLog.next_edit(self, id: StreetId, version: Size) -> Size? {
  if version == @version() { return none }

  positions = try @by_street.get(id)
  positions.get(positions.partition_point(position => position < version))
}

// Returns a street's length in a version, or none if it wasn't on that map.
pub fn EditLog.length_in(self, version: Size, id: StreetId, length_now: Size?) -> Size? {
  position = @next_edit(id, version) else return length_now
  (_, length) = @edits[position].old_lengths().first_where(((street, _)) => street == id)
    else panic("an edit is indexed by the streets that it affects")
  length
}

// Returns where a swept stretch of an earlier version lies on the current map.
pub fn EditLog.carry(self, stretch: Stretch, measured_in: Size) -> List<Stretch> {
  claim if measured_in == @version() { result == [stretch] }

  var pieces: List<Stretch> = [stretch], version = measured_in
  while pieces.filter_map(piece => @next_edit(piece.street, version)).min() is some(position) {
    invariant if measured_in == @version() { version == measured_in and pieces == [stretch] }

    // Pieces that meet again are merged, or a remeasurement could round a gap between them.
    pieces = merged(pieces.flat_map(piece => @edits[position].carry(piece)))
    version = position + 1
  }

  pieces
}
