// The lemmas for carrying a report through the edit log.

part of edit_log

// Pieces on the map before an edit suit that edit, and those that it doesn't affect still fit.
proof fn edit_finds_pieces(
  edits: [Edit],
  streets: Map<StreetId, Street>,
  pieces: [Stretch],
  position: Size,
) {
  require position < edits.size, is_step_of(edits, position, streets)
  require lie_on_map(pieces, edits[position..], streets)
  claim every piece in pieces { edits[position].allows(piece) }
  claim every piece in pieces {
    edits[position].affects(piece.street)
      or piece.fits(
        length_before(edits[position + 1..], piece.street, streets.get(piece.street)?.length())
      )
  }

  prove edits[position].affects(edits[position].streets()[0])
}

// Carrying the pieces through one more edit keeps them equal to what the stretch reaches.
proof fn one_more_edit(
  edits: [Edit],
  stretch: Stretch,
  rounding: Rounding,
  before: [Stretch],
  after: [Stretch],
) {
  require edits.size > 0, is_reach_of(before, edits[..edits.size - 1], stretch, rounding)
  require every id: StreetId, side: Side, at: Int {
    is_covered(after, id, side, at)
      == edits[edits.size - 1].lands_on(before, rounding, id, side, at)
  }

  claim is_reach_of(after, edits, stretch, rounding)
}

// Edits of other streets don't move the pieces.
proof fn EditLog.skipping_edits(
  self,
  cursor: Cursor,
  until: Size,
  report: Report,
  rounding: Rounding,
  streets: Map<StreetId, Street>,
) {
  spec pieces = cursor.pieces

  require @locates(cursor, report, rounding, streets), @leaves_alone(cursor, until)
  decreases until - cursor.version

  claim @locates(Cursor { ..cursor, version: until }, report, rounding, streets)

  if cursor.version < until {
    @skipping_edits(cursor, until - 1, report, rounding, streets)
    prove every id: StreetId, side: Side, at: Int {
      is_covered(pieces, id, side, at) == @edits[until - 1].lands_on(pieces, rounding, id, side, at)
    }

    one_more_edit(@edits[report.map_version..until], report.stretch, rounding, pieces, pieces)
  }
}

// If a stretch reaches all of a part on a later map, it reaches all that the part goes on to.
pub proof fn reaching_onward(
  edits: [Edit],
  stretch: Stretch,
  part: Stretch,
  first: Size,
  middle: Size,
  last: Size,
) {
  require first <= middle <= last <= edits.size
  require every id: StreetId, side: Side, at: Int {
    if part.covers(id, side, at) {
      reaches(edits[first..middle], stretch, :outward, id, side, at)
    }
  }

  decreases last - middle
  claim every id: StreetId, side: Side, at: Int {
    if reaches(edits[middle..last], part, :inward, id, side, at) {
      reaches(edits[first..last], stretch, :outward, id, side, at)
    }
  }

  if middle < last {
    reaching_onward(edits, stretch, part, first, middle, last - 1)
  }
}
