// The terms and the lemma for `FormerCurbs.apply_report`.

part of former_curbs

// Whether `other` is the report itself, or a shared centimeter that it touched and finished.
spec fn FormerCurbs.is_or_was_finished_by(
  self,
  other: Report,
  report: Report,
  log: EditLog,
  streets: Map<StreetId, Street>,
) -> Bool {
  other == report
    or (other.day <= report.day
      and @has_finished(other, log.edits)
      and is_reached_by(other, report, log, streets))
}

spec fn is_reached_by(
  shared: Report,
  report: Report,
  log: EditLog,
  streets: Map<StreetId, Street>,
) -> Bool {
  Stretch { street, side, from, .. } = shared.stretch
  0 <= report.map_version <= shared.map_version <= log.version()
    and lie_on_map([shared.stretch], log.edits[shared.map_version..], streets)
    and reaches(
      log.edits[report.map_version..shared.map_version],
      report.stretch,
      :outward,
      street,
      side,
      from,
    )
}

// Whether a report is of one centimeter that part of the passage went into.
spec fn is_end_of(shared: Report, passage: Passage) -> Bool {
  Passage { piece, version, scale } = passage
  at = shared.stretch.from
  shared.map_version == version + 1
    and shared.stretch == Stretch { ..piece, from: at, to: shared.stretch.to }
    and 0 <= at < scale.new_length
    and shared.stretch.to == at + 1
    and max(piece.from, scale.source_from(at)) < min(piece.to, scale.source_to(at))
}

proof fn finished_is_reached(
  log: EditLog,
  streets: Map<StreetId, Street>,
  report: Report,
  passage: Passage,
  shared: Report,
) {
  require is_history_of(log.edits, streets), is_end_of(shared, passage)
  require log.has_passage(passage, report, :outward)
  claim is_reached_by(shared, report, log, streets)

  Passage { piece, version, scale } = passage
  was = max(piece.from, scale.source_from(shared.stretch.from))
  prove reaches(
    log.edits[report.map_version..version],
    report.stretch,
    :outward,
    piece.street,
    piece.side,
    was,
  )
}
