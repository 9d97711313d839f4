// The steps of `Coverage.report`.

part of curbs

// Checks a report against today's date and the map that it names, and puts its distances in order.
fn Coverage.checked_report(self, report: Report, today: Day) -> Report fails Problem {
  claim succeeds == (report.day <= today and @had_curb(report.map_version, report.stretch))
  claim if succeeds {
    result == Report { ..report, stretch: report.stretch.ascending() }
      and @edits.has_map_for(result, @streets)
  }

  Report { stretch, day, map_version, .. } = report

  // No later report could correct such a date, so it would hide the curb until then.
  if day > today { fail :future_date }
  if not 0 <= map_version <= @map_version() { fail :unknown_version }

  length_now = @streets.get(stretch.street)?.length()
  length = @edits.length_in(map_version, stretch.street, length_now) else fail :unknown_street
  Report { ..report, stretch: checked_stretch(stretch, length) }
}

// What a report does to the record of its day's round. It dates its curb in any case.
type RoundEffect = nothing | adds_sweep | adds_sweep_and_misses

fn Coverage.effect_on_round(self, report: Report) -> RoundEffect {
  if report.is_return_trip { return :nothing }

  // Without the rest of its day's round, curb that was swept beside this would look missed.
  if @last_forgotten is some(last) and report.day <= last { return :nothing }

  // It may repeat a report that an early save lost or rounded. Then the gaps beside it may only be
  // in the record, or be the work of later edits. What it covered was swept in either case.
  if @last_early_sweep is some(last) and report.day <= last { return :adds_sweep }

  :adds_sweep_and_misses
}

// Adds a report to its day's round. A centimeter that it only partly covered wasn't missed, or
// rounding would put a miss between two reports that touch.
fn Coverage.note_round(edit self, report: Report, longest_miss: Size) {
  proved require @edits.has_map_for(report, @streets)
  claim every id: StreetId { @length_of(id) == (old self).length_of(id) }
  claim every id: StreetId, side: Side, at: Int {
    @status_at(id, side, at) == (old self).status_at(id, side, at)
  }

  claim every day: Day, id: StreetId, side: Side, at: Int {
    spec (was, now) = ((old self).outcome(day, id, side, at), @outcome(day, id, side, at))
    if day == report.day and (old self).is_reported(report, :outward, id, side, at) {
      now is :swept
    } else {
      now == was or (was is :not_passed and now is :missed)
    }
  }

  claim every day: Day, id: StreetId, side: Side, at: Int {
    if @status_at(id, side, at) is not none
        and @outcome(day, id, side, at) is :missed
        and (old self).outcome(day, id, side, at) is not :missed {
      day == report.day and any near in at - longest_miss..=at + longest_miss {
        (old self).is_reported(report, :outward, id, side, near)
      }
    }
  }

  round = @edits.touched_by(report, proof_only(@streets))
  prove every id: StreetId, side: Side, at: Int {
    is_covered(round, id, side, at) == @is_reported(report, :outward, id, side, at)
  }

  prove every id: StreetId, side: Side, at: Int {
    every piece in round {
      if piece.is_near(id, side, at, longest_miss) {
        any near in at - longest_miss..=at + longest_miss {
          @is_reported(report, :outward, id, side, near)
        }
      }
    }
  } by {
    prove if piece.is_near(id, side, at, longest_miss) {
      is_covered(round, id, side, at.clamp(piece.from, piece.to - 1))
    }
  }

  for index, piece in round {
    invariant every id: StreetId, side: Side, at: Int {
      @status_at(id, side, at) == (old self).status_at(id, side, at)
    }

    invariant every id: StreetId { @length_of(id) == (old self).length_of(id) }

    invariant every day: Day, id: StreetId, side: Side, at: Int {
      spec (was, now) = ((old self).outcome(day, id, side, at), @outcome(day, id, side, at))
      if day == report.day and is_covered(round[..index], id, side, at) {
        now is :swept
      } else {
        now == was or (was is :not_passed and now is :missed)
      }
    }

    invariant every day: Day, id: StreetId, side: Side, at: Int {
      if @status_at(id, side, at) is not none
          and @outcome(day, id, side, at) is :missed
          and (old self).outcome(day, id, side, at) is not :missed {
        day == report.day and any done in round { done.is_near(id, side, at, longest_miss) }
      }
    }

    @streets[piece.street].note_round(piece.side, piece.from, piece.to, report.day, longest_miss)
  }
}

// Dates the curb that a report covered. A centimeter that it only partly covered waits for the
// rest.
fn Coverage.date_curb(edit self, report: Report) {
  proved require @edits.has_map_for(report, @streets)
  claim every id: StreetId { @length_of(id) == (old self).length_of(id) }
  claim every id: StreetId, side: Side, at: Int {
    if (old self).status_at(id, side, at) is some(was) {
      if (old self).is_reported(report, :inward, id, side, at) {
        @status_at(id, side, at) == was.after_sweep(report.day)
      } else if @status_at(id, side, at) != was {
        (old self).is_reported(report, :outward, id, side, at)
          and @status_at(id, side, at)?.last_swept is some(day)
          and @status_at(id, side, at) == was.after_sweep(day)
          and day <= report.day
          and @former_curbs.is_in_finished(@edits.edits, day, id, side, at)
      }
    }
  }

  dated = @former_curbs.apply_report(report, @edits, proof_only(@streets))
  for index, (piece, swept_on) in dated {
    invariant every id: StreetId, side: Side, at: Int {
      if (old self).status_at(id, side, at) is some(was) {
        @status_at(id, side, at) is some(now)
          and is_dated_by(now, was, dated[..index], id, side, at)
      }
    }

    invariant every id: StreetId { @length_of(id) == (old self).length_of(id) }
    invariant every day: Day, id: StreetId, side: Side, at: Int {
      @outcome(day, id, side, at) == (old self).outcome(day, id, side, at)
    }

    @streets[piece.street].sweep(piece.side, piece.from, piece.to, swept_on)
  }
}

// Whether a centimeter has kept its frequency, and has the newest of its own date and those of the
// pieces that cover it.
spec fn is_dated_by(
  now: Status,
  was: Status,
  pieces: [(Stretch, Day)],
  id: StreetId,
  side: Side,
  at: Int,
) -> Bool {
  (now == was or any (piece, day) in pieces {
    piece.covers(id, side, at) and now.last_swept == day and now == was.after_sweep(day)
  })
    and every (piece, day) in pieces {
      if piece.covers(id, side, at) { now.last_swept is some(last) and last >= day }
    }
}
