// Keeps a street's curbs as they were before each time that it shrank, for late reports to date.
//
// When a street shrinks, some of its centimeters are *shared*: they stand for several *former*
// ones. A late report that ends inside a shared centimeter can't date it, since the rest may have
// been skipped. So it dates the former curb. A shared centimeter is *finished* once its former ones
// have all been swept, by any reports, and that counts as a report of it with their oldest date.

part former_curbs_lemmas

import bytes { Bytes }
import ./edit_log {
  CoveredCurb, Edit, EditLog, Passage, is_history_of, lie_on_map, reaches, reaching_onward,
}
import ./places { Side, StreetId, Stretch }
import ./report { Report }
import ./scale { Scale }
import ./status { Day }
import ./street { Street }
import ./strip { Strip }

// Each is kept under its side, and the version of the map that it was last on.
pub type FormerCurbs { curbs: Map<(Size, Side), Strip> = Map() }

pub FormerCurbs is Bytes

pub fn FormerCurbs.new() -> FormerCurbs { FormerCurbs {} }

// Whether each curb is as long as the street that was remeasured in its version.
pub spec fn FormerCurbs.suits(self, edits: [Edit]) -> Bool {
  every key, curb in @curbs {
    edits.get(key.0) is some(:remeasured(_, scale)) and scale.old_length == curb.length
  }
}

pub fn FormerCurbs.keep(edit self, version: Size, street: Street) {
  @curbs[(version, :left)] = street.curb(:left)
  @curbs[(version, :right)] = street.curb(:right)
}

// Whether a report is of one shared centimeter that's finished: its former ones that had a
// frequency are all on record as swept on the report's day or later.
spec fn FormerCurbs.has_finished(self, shared: Report, edits: [Edit]) -> Bool {
  Stretch { street, side, from, to } = shared.stretch
  edits.get(shared.map_version - 1) is some(:remeasured(id, scale))
    and id == street
    and 0 <= from
    and to == from + 1
    and @curbs.get((shared.map_version - 1, side)) is some(curb)
    and curb.is_swept_since(scale.source_from(from), scale.source_to(from), shared.day)
}

// Whether a current centimeter lies wholly in a shared one that's finished as of that day.
pub spec fn FormerCurbs.is_in_finished(
  self,
  edits: [Edit],
  day: Day,
  id: StreetId,
  side: Side,
  at: Int,
) -> Bool {
  any shared: Report {
    shared.day == day
      and @has_finished(shared, edits)
      and reaches(edits[shared.map_version..], shared.stretch, :inward, id, side, at)
  }
}

// Dates the former curbs that a report crosses, and returns what it dates on the current map, which
// is `streets`. That includes any shared centimeters that it finishes, which may get an older day.
pub fn FormerCurbs.apply_report(
  edit self,
  report: Report,
  log: EditLog,
  streets: ProofOnly<Map<StreetId, Street>>,
) -> List<(Stretch, Day)> {
  spec since = log.edits[report.map_version..]

  proved require log.has_map_for(report, streets)
  proved require is_history_of(log.edits, streets) and @suits(log.edits)
  claim @suits(log.edits)
  claim every (piece, day) in result {
    piece.fits(streets.get(piece.street)?.length()) and day <= report.day
  }

  // Whatever the report covered whole gets its day.
  claim every id: StreetId, side: Side, at: Int {
    if reaches(since, report.stretch, :inward, id, side, at) {
      any (piece, day) in result { piece.covers(id, side, at) and day == report.day }
    }
  }

  // Anything else that's dated was partly covered, and none of it is still skipped.
  claim every (piece, day) in result {
    every at in piece.from..piece.to {
      reaches(since, report.stretch, :outward, piece.street, piece.side, at)
        and (reaches(since, report.stretch, :inward, piece.street, piece.side, at)
          or @is_in_finished(log.edits, day, piece.street, piece.side, at))
    }
  }

  // A shared centimeter that's finished becomes a report of its own, on the map just after its
  // shrink. That has to be carried to the current map too, and may finish others if the street
  // shrank again, so those reports wait here for their turn.
  //
  // The loop ends because each report adds at most two for each of its passages, and those are on a
  // later map than its own. One on the current map has no passages.
  var pending: List<Report> = [report], dated = List<(Stretch, Day)>()

  // For each piece that's dated, the report that it came from.
  spec var sources: [Report] = []
  while pending.pop() is some(next) {
    invariant every other in pending { @is_or_was_finished_by(other, report, log, streets) }
    invariant every other in sources { @is_or_was_finished_by(other, report, log, streets) }
    invariant sources.size == dated.size and every index, (piece, day) in dated {
      day == sources[index].day
        and piece.fits(streets.get(piece.street)?.length())
        and every at in piece.from..piece.to {
          reaches(
            log.edits[sources[index].map_version..],
            sources[index].stretch,
            :inward,
            piece.street,
            piece.side,
            at,
          )
        }
    }

    invariant pending == [report] or every id: StreetId, side: Side, at: Int {
      if reaches(since, report.stretch, :inward, id, side, at) {
        any (piece, day) in dated { piece.covers(id, side, at) and day == report.day }
      }
    }

    CoveredCurb { pieces, passages } = log.covered_by(next, streets)
    dated += pieces.map(piece => (piece, next.day))
    spec sources = sources + pieces.map(_ => next)

    for passage in passages {
      invariant @is_or_was_finished_by(next, report, log, streets)
      invariant every other in pending { @is_or_was_finished_by(other, report, log, streets) }
      invariant every other in sources { @is_or_was_finished_by(other, report, log, streets) }

      finished = @apply_passage(passage, next.day, proof_only(log))
      prove every shared in finished { @is_or_was_finished_by(shared, report, log, streets) } by {
        reaching_onward(
          log.edits, report.stretch, next.stretch, report.map_version, next.map_version,
          passage.version,
        )
        finished_is_reached(log, streets, report, passage, shared)
      }

      pending += finished
    }
  }

  prove every index, (piece, day) in dated {
    every at in piece.from..piece.to {
      reaches(since, report.stretch, :outward, piece.street, piece.side, at)
        and (reaches(since, report.stretch, :inward, piece.street, piece.side, at)
          or @is_in_finished(log.edits, day, piece.street, piece.side, at))
    }
  } by {
    reaching_onward(
      log.edits,
      report.stretch,
      sources[index].stretch,
      report.map_version,
      sources[index].map_version,
      log.version(),
    )
  }

  dated
}

// Sweeps the former curb that a passage lies on, and returns a report for each shared centimeter
// that this finishes. Only those at its two ends can be partly covered.
fn FormerCurbs.apply_passage(
  edit self,
  passage: Passage,
  day: Day,
  log: ProofOnly<EditLog>,
) -> List<Report> {
  proved require @suits(log.edits)
  proved require log.edits.get(passage.version) == :remeasured(passage.piece.street, passage.scale)
  proved require 0 <= passage.piece.from < passage.piece.to <= passage.scale.old_length
  claim @suits(log.edits)
  claim every shared: Report {
    if (old self).has_finished(shared, log.edits) { @has_finished(shared, log.edits) }
  }

  claim every shared in result {
    shared.day <= day and is_end_of(shared, passage) and @has_finished(shared, log.edits)
  }

  Passage { piece, version, scale } = passage

  // It wasn't kept if the street grew, or if it shrank under an earlier version of the library.
  edit curb = @curbs.get((version, piece.side)) else return []
  finished = sweep_and_find_finished(edit curb, scale, piece.from, piece.to, day)
  finished.map(((at, oldest)) => Report {
    stretch: Stretch { ..piece, from: at, to: at + 1 },
    map_version: version + 1,
    day: oldest,
  })
}

// Sweeps from..to of a former curb. Returns each shared centimeter that this covers only part of,
// but finishes with a newer date than before, along with that date.
fn sweep_and_find_finished(
  edit curb: Strip,
  scale: Scale,
  from: Size,
  to: Size,
  day: Day,
) -> List<(Size, Day)> {
  proved require from < to <= curb.length == scale.old_length
  claim curb.length == old curb.length
  claim every at, cell in (old curb).cells() {
    curb.cells()[at] == if from <= at < to { cell.after_sweep(day) } else { cell }
  }

  claim every first: Int, end: Int, since: Day {
    if (old curb).is_swept_since(first, end, since) { curb.is_swept_since(first, end, since) }
  }

  claim every (at, oldest) in result {
    at < scale.new_length
      and max(from, scale.source_from(at)) < min(to, scale.source_to(at))
      and oldest <= day
      and curb.is_swept_since(scale.source_from(at), scale.source_to(at), oldest)
  }

  proof scale.has_a_new_centimeter(from)
  proof scale.has_a_new_centimeter(to - 1)
  var shared = List<(Size, Day?)>()
  for at in [scale.down(from), scale.down(to - 1)] {
    invariant every (done, before) in shared {
      done < scale.new_length
        and max(from, scale.source_from(done)) < min(to, scale.source_to(done))
        and every since: Day {
          (before is some(oldest) and since <= oldest)
            == curb.is_swept_since(scale.source_from(done), scale.source_to(done), since)
        }
    }

    (first, end) = scale.sources(at)
    if first < from or to < end { shared.push_unique((at, curb.oldest_sweep(first, end))) }
  }

  curb.update(from, to, status => status.after_sweep(day))
  prove every first: Int, end: Int, since: Day {
    if (old curb).is_swept_since(first, end, since) { curb.is_swept_since(first, end, since) }
  }

  var finished = List<(Size, Day)>()
  for (at, before) in shared {
    (first, end) = scale.sources(at)
    oldest = curb.oldest_sweep(first, end) else continue

    // If the oldest date is after this report's day, then this report didn't change it.
    prove curb.is_swept_since(first, end, oldest)
    prove if before is some(was) { (old curb).is_swept_since(first, end, was) and was <= oldest }
    prove oldest <= day or (old curb).is_swept_since(first, end, oldest)
    if before != oldest { finished.push((at, oldest)) }
  }

  finished
}
