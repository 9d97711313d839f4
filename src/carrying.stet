// Carries a report through the log, from the map that it names to the current one, `streets`.
//
// Where a street shrank, a report may cover only part of a centimeter. That's enough to show that
// it wasn't missed, but not to date it. So `touched_by` rounds outward, and `covered_by` inward.

part of edit_log

// Returns the curb that a report covered any part of.
pub fn EditLog.touched_by(
  self,
  report: Report,
  streets: ProofOnly<Map<StreetId, Street>>,
) -> List<Stretch> {
  proved require @has_map_for(report, streets) and is_history_of(@edits, streets)
  claim if report.map_version == @version() { result == [report.stretch] }
  claim every piece in result { piece.fits(streets.get(piece.street)?.length()) }
  claim is_reach_of(result, @edits[report.map_version..], report.stretch, :outward)

  var cursor = Cursor { pieces: [report.stretch], version: report.map_version }
  while @next_edit_of(cursor) is some(position) {
    // The cursor always has just where the report lies, on the map that it has got to.
    invariant @locates(cursor, report, :outward, streets)

    cursor = @carry_past(cursor, position, :outward, proof_only(report), streets)
  }

  proof @skipping_edits(cursor, @version(), report, :outward, streets)
  cursor.pieces
}

// The curb that a report covered whole.
pub data CoveredCurb {
  // Where it lies on the current map.
  pieces: List<Stretch>,
  // Where it lay before each remeasurement on the way.
  passages: List<Passage>,
}

// A piece of a stretch, as it lay on a version of the map whose next edit remeasured its street.
pub data Passage { piece: Stretch, version: Size, scale: Scale }

pub fn EditLog.covered_by(
  self,
  report: Report,
  streets: ProofOnly<Map<StreetId, Street>>,
) -> CoveredCurb {
  proved require @has_map_for(report, streets) and is_history_of(@edits, streets)
  claim if report.map_version == @version() { result.pieces == [report.stretch] }
  claim every piece in result.pieces { piece.fits(streets.get(piece.street)?.length()) }
  claim is_reach_of(result.pieces, @edits[report.map_version..], report.stretch, :inward)
  claim every passage in result.passages { @has_passage(passage, report, :inward) }

  var cursor = Cursor { pieces: [report.stretch], version: report.map_version }
  var passages = List<Passage>()
  while @next_edit_of(cursor) is some(position) {
    invariant @locates(cursor, report, :inward, streets)

    proof @skipping_edits(cursor, position, report, :inward, streets)
    if @edits[position] is :remeasured(id, scale) {
      for piece in cursor.pieces {
        if piece.street == id and piece.from < piece.to {
          passages.push(Passage { piece, version: position, scale })
        }
      }
    }

    cursor = @carry_past(cursor, position, :inward, proof_only(report), streets)
  }

  proof @skipping_edits(cursor, @version(), report, :inward, streets)
  CoveredCurb { pieces: cursor.pieces, passages }
}

// Where a report lies, on the version of the map that it has been carried to so far.
data Cursor { pieces: List<Stretch>, version: Size }

// Finds the next edit that affects any of the pieces.
fn EditLog.next_edit_of(self, cursor: Cursor) -> Size? {
  proved require cursor.version <= @version()
  claim if result is some(position) { position < @version() }
  claim @leaves_alone(cursor, result else @version())

  cursor.pieces.filter_map(piece => @next_edit(piece.street, cursor.version)).min()
}

// Returns where the report lies after the next edit that affects it, which is at `position`.
fn EditLog.carry_past(
  self,
  cursor: Cursor,
  position: Size,
  rounding: Rounding,
  report: ProofOnly<Report>,
  streets: ProofOnly<Map<StreetId, Street>>,
) -> Cursor {
  proved require is_history_of(@edits, streets) and @locates(cursor, report, rounding, streets)
  proved require position < @version() and @leaves_alone(cursor, position)
  claim @locates(result, report, rounding, streets)

  proof @skipping_edits(cursor, position, report, rounding, streets)
  proof edit_finds_pieces(@edits, streets, cursor.pieces, position)
  pieces = @edits[position].carry_all(cursor.pieces, rounding)
  spec so_far = @edits[report.map_version..position + 1]
  proof one_more_edit(so_far, report.stretch, rounding, cursor.pieces, pieces)
  Cursor { pieces, version: position + 1 }
}

// Whether the cursor's pieces are just where the report lies on the cursor's map.
spec fn EditLog.locates(
  self,
  cursor: Cursor,
  report: Report,
  rounding: Rounding,
  streets: Map<StreetId, Street>,
) -> Bool {
  0 <= report.map_version <= cursor.version <= @version()
    and are_apart(cursor.pieces)
    and lie_on_map(cursor.pieces, @edits[cursor.version..], streets)
    and is_reach_of(
      cursor.pieces,
      @edits[report.map_version..cursor.version],
      report.stretch,
      rounding,
    )
}

// Whether no edit affects the pieces, from the cursor's map to a later one.
spec fn EditLog.leaves_alone(self, cursor: Cursor, until: Size) -> Bool {
  cursor.version <= until <= @version() and every piece in cursor.pieces {
    every position in cursor.version..until { not @edits[position].affects(piece.street) }
  }
}

// Whether a passage is true of the log, and of a stretch that was measured on an earlier map.
pub spec fn EditLog.has_passage(
  self,
  passage: Passage,
  report: Report,
  rounding: Rounding,
) -> Bool {
  Passage { piece, version, scale } = passage
  0 <= report.map_version <= version < @version()
    and @edits[version] == :remeasured(piece.street, scale)
    and 0 <= piece.from < piece.to <= scale.old_length
    and every at in piece.from..piece.to {
      reaches(
        @edits[report.map_version..version],
        report.stretch,
        rounding,
        piece.street,
        piece.side,
        at,
      )
    }
}

// Whether a report fits the map that it names, and its distances are in order.
pub spec fn EditLog.has_map_for(self, report: Report, streets: Map<StreetId, Street>) -> Bool {
  0 <= report.map_version <= @version()
    and lie_on_map([report.stretch], @edits[report.map_version..], streets)
}

// Whether the pieces fit the map that these edits turn into `streets`.
pub spec fn lie_on_map(pieces: [Stretch], edits: [Edit], streets: Map<StreetId, Street>) -> Bool {
  every piece in pieces {
    piece.fits(length_before(edits, piece.street, streets.get(piece.street)?.length()))
  }
}

// Whether the pieces cover just what the stretch reaches after these edits.
pub spec fn is_reach_of(
  pieces: [Stretch],
  edits: [Edit],
  stretch: Stretch,
  rounding: Rounding,
) -> Bool {
  every id: StreetId, side: Side, at: Int {
    is_covered(pieces, id, side, at) == reaches(edits, stretch, rounding, id, side, at)
  }
}
