// The terms and the lemma for `FormerCurbs.follow`.

part of former_curbs

// Whether `other` is the sweep itself, or a shared centimeter that it touched and finished.
spec fn FormerCurbs.follows_from(
  self,
  other: Sweep,
  sweep: Sweep,
  log: EditLog,
  streets: Map<StreetId, Street>,
) -> Bool {
  other == sweep
    or (other.day <= sweep.day
      and @vouches_for(other, log.edits)
      and other.is_reached_by(sweep, log, streets))
}

spec fn Sweep.is_reached_by(
  self,
  sweep: Sweep,
  log: EditLog,
  streets: Map<StreetId, Street>,
) -> Bool {
  Stretch { street, side, from, .. } = @stretch
  sweep.version <= @version <= log.version()
    and lie_on_map([@stretch], log.edits[@version..], streets)
    and reaches(log.edits[sweep.version..@version], sweep.stretch, :outward, street, side, from)
}

// Whether a sweep is of one centimeter that part of the passage went into.
spec fn Sweep.is_end_of(self, passage: Passage) -> Bool {
  Passage { piece, version, scale } = passage
  at = @stretch.from
  @version == version + 1
    and @stretch == Stretch { ..piece, from: at, to: @stretch.to }
    and 0 <= at < scale.new_length
    and @stretch.to == at + 1
    and max(piece.from, scale.source_from(at)) < min(piece.to, scale.source_to(at))
}

proof fn finished_is_reached(
  log: EditLog,
  streets: Map<StreetId, Street>,
  sweep: Sweep,
  passage: Passage,
  shared: Sweep,
) {
  require is_history_of(log.edits, streets), shared.is_end_of(passage)
  require log.has_passage(passage, sweep.stretch, sweep.version, :outward)
  claim shared.is_reached_by(sweep, log, streets)

  Passage { piece, version, scale } = passage
  was = max(piece.from, scale.source_from(shared.stretch.from))
  prove reaches(
    log.edits[sweep.version..version],
    sweep.stretch,
    :outward,
    piece.street,
    piece.side,
    was,
  )
}
