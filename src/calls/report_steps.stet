// The steps of `Coverage.report`.

part of curbs

spec fn Coverage.has_map_for(self, sweep: Sweep) -> Bool {
  sweep.version <= @map_version()
    and lie_on_map([sweep.stretch], @edits.edits[sweep.version..], @streets)
}

spec fn Coverage.is_reached(
  self,
  sweep: Sweep,
  rounding: Rounding,
  id: StreetId,
  side: Side,
  at: Int,
) -> Bool {
  sweep.version <= @map_version()
    and reaches(@edits.edits[sweep.version..], sweep.stretch, rounding, id, side, at)
}

// Adds a sweep to its day's round. A centimeter that it only partly covered wasn't missed, or
// rounding would put a miss between two reports that touch.
fn Coverage.note_round(edit self, sweep: Sweep, longest_miss: Size) {
  proved require @has_map_for(sweep)
  claim every id: StreetId { @length_of(id) == (old self).length_of(id) }
  claim every id: StreetId, side: Side, at: Int {
    @status_at(id, side, at) == (old self).status_at(id, side, at)
  }

  claim every day: Day, id: StreetId, side: Side, at: Int {
    if day == sweep.day and (old self).is_reached(sweep, :outward, id, side, at) {
      @has_sweep(day, id, side, at)
    } else {
      @has_sweep(day, id, side, at) == (old self).has_sweep(day, id, side, at)
        and (@has_miss(day, id, side, at) or not (old self).has_miss(day, id, side, at))
    }
  }

  claim every day: Day, id: StreetId, side: Side, at: Int {
    if @status_at(id, side, at) is not none
        and @has_miss(day, id, side, at)
        and not (old self).has_miss(day, id, side, at) {
      day == sweep.day and any near in at - longest_miss..=at + longest_miss {
        (old self).is_reached(sweep, :outward, id, side, near)
      }
    }
  }

  (round, _) = @edits.carry(sweep.stretch, sweep.version, :outward, proof_only(@streets))
  prove every id: StreetId, side: Side, at: Int {
    every piece in round {
      if piece.is_near(id, side, at, longest_miss) {
        any near in at - longest_miss..=at + longest_miss {
          @is_reached(sweep, :outward, id, side, near)
        }
      }
    }
  } by {
    prove if piece.is_near(id, side, at, longest_miss) {
      is_covered(round, id, side, at.clamp(piece.from, piece.to - 1))
    }
  }

  for index, piece in round {
    invariant every id: StreetId, side: Side, at: Int {
      @status_at(id, side, at) == (old self).status_at(id, side, at)
    }

    invariant every id: StreetId { @length_of(id) == (old self).length_of(id) }

    invariant every day: Day, id: StreetId, side: Side, at: Int {
      if day == sweep.day and is_covered(round[..index], id, side, at) {
        @has_sweep(day, id, side, at)
      } else {
        @has_sweep(day, id, side, at) == (old self).has_sweep(day, id, side, at)
          and (@has_miss(day, id, side, at) or not (old self).has_miss(day, id, side, at))
      }
    }

    invariant every day: Day, id: StreetId, side: Side, at: Int {
      if @status_at(id, side, at) is not none
          and @has_miss(day, id, side, at)
          and not (old self).has_miss(day, id, side, at) {
        day == sweep.day and any done in round { done.is_near(id, side, at, longest_miss) }
      }
    }

    @streets[piece.street].note_round(piece.side, piece.from, piece.to, sweep.day, longest_miss)
  }
}

// Dates the curb that a sweep covered. A centimeter that it only partly covered waits for the rest.
fn Coverage.date_curb(edit self, sweep: Sweep) {
  proved require @has_map_for(sweep)
  claim every id: StreetId { @length_of(id) == (old self).length_of(id) }
  claim every id: StreetId, side: Side, at: Int {
    if (old self).status_at(id, side, at) is some(was) {
      if (old self).is_reached(sweep, :inward, id, side, at) {
        @status_at(id, side, at) == was.after_sweep(sweep.day)
      } else if @status_at(id, side, at) != was {
        (old self).is_reached(sweep, :outward, id, side, at)
          and @status_at(id, side, at)?.last_swept is some(day)
          and @status_at(id, side, at) == was.after_sweep(day)
          and day <= sweep.day
          and @former_curbs.justifies(@edits.edits, day, id, side, at)
      }
    }
  }

  dated = @former_curbs.follow(sweep, @edits, proof_only(@streets))
  for index, (piece, swept_on) in dated {
    invariant every id: StreetId, side: Side, at: Int {
      if (old self).status_at(id, side, at) is some(was) {
        @status_at(id, side, at) is some(now)
          and is_dated_by(now, was, dated[..index], id, side, at)
      }
    }

    invariant every id: StreetId { @length_of(id) == (old self).length_of(id) }
    invariant every day: Day, id: StreetId, side: Side, at: Int {
      @outcome(day, id, side, at) == (old self).outcome(day, id, side, at)
    }

    @streets[piece.street].sweep(piece.side, piece.from, piece.to, swept_on)
  }
}

// Whether a centimeter has kept its frequency, and has the newest of its own date and those of the
// pieces that cover it.
spec fn is_dated_by(
  now: Status,
  was: Status,
  pieces: [(Stretch, Day)],
  id: StreetId,
  side: Side,
  at: Int,
) -> Bool {
  (now == was or any (piece, day) in pieces {
    piece.covers(id, side, at) and now.last_swept == day and now == was.after_sweep(day)
  })
    and every (piece, day) in pieces {
      if piece.covers(id, side, at) { now.last_swept is some(last) and last >= day }
    }
}

fn Coverage.counts_misses(self, report: Report) -> Bool {
  // Without the rest of its day's round, curb that was swept beside this would look missed.
  is_forgotten = @last_forgotten is some(last) and report.day <= last
  not report.is_return_trip and not is_forgotten
}

// Checks a stretch against the map that it was measured on, and returns it in ascending order.
fn Coverage.checked_on_map(self, stretch: Stretch, version: Int) -> Stretch fails Problem {
  claim succeeds == @had_curb(version, stretch)
  claim if succeeds {
    result == stretch.ascending() and lie_on_map([result], @edits.edits[version..], @streets)
  }

  if not 0 <= version <= @map_version() { fail :unknown_version }

  length_now = @streets.get(stretch.street)?.length()
  length = @edits.length_in(version, stretch.street, length_now) else fail :unknown_street
  checked_stretch(stretch, length)
}
