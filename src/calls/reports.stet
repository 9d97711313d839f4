// The calls that record sweeps, and forget old rounds.

part of curbs

// Records a sweep. Reports may come in any order, and one that's repeated doesn't count twice.
export fn Coverage.report(edit self, report: Report, today: Day) fails Problem {
  claim if fails { identical(self, old self) }

  // It's accepted if it fits the map that it names, whatever has been edited since.
  claim succeeds
    == (report.day <= today and (old self).had_curb(report.map_version, report.stretch))
  claim if report.day <= today and report.map_version == @map_version() {
    succeeds == (old self).has_curb(report.stretch)
  }

  // A late report never replaces a newer sweep date.
  claim every id: StreetId, side: Side, at: Int {
    if (old self).status_at(id, side, at)?.last_swept is some(was) {
      @status_at(id, side, at)?.last_swept is some(now) and now >= was
    }
  }

  // A report on the current map sweeps all of its stretch, and nothing else.
  claim every id: StreetId, side: Side, at: Int {
    if succeeds
        and report.map_version == @map_version()
        and (old self).status_at(id, side, at) is some(was) {
      @status_at(id, side, at)
        == if report.stretch.covers(id, side, at) { was.after_sweep(report.day) } else { was }
    }
  }

  // On any map, it sweeps all of the curb that it covered whole, and none that it didn't touch.
  claim every id: StreetId, side: Side, at: Int {
    if succeeds
        and (old self).status_at(id, side, at) is some(was)
        and (old self).is_reported(report, :inward, id, side, at) {
      @status_at(id, side, at) == was.after_sweep(report.day)
    } else if @status_at(id, side, at) != (old self).status_at(id, side, at) {
      // A centimeter that it only partly covered needs all of its former ones to have been swept.
      succeeds
        and (old self).is_reported(report, :outward, id, side, at)
        and (old self).status_at(id, side, at) is some(was)
        and @status_at(id, side, at)?.last_swept is some(day)
        and @status_at(id, side, at) == was.after_sweep(day)
        and day <= report.day
        and @former_curbs.is_in_finished(@edits.edits, day, id, side, at)
    }
  }

  // Only a regular round is recorded as a sweep, which takes away that day's miss and can excuse a
  // later one. Anywhere else, the only change can be a new miss.
  claim every day: Day, id: StreetId, side: Side, at: Int {
    spec (was, now) = ((old self).outcome(day, id, side, at), @outcome(day, id, side, at))
    if succeeds
        and (old self).is_round(report, day)
        and (old self).is_reported(report, :outward, id, side, at) {
      now is :swept
    } else {
      now == was or (was is :not_passed and now is :missed)
    }
  }

  // A miss is only added by that day's round, near what it swept on the same curb.
  claim every day: Day, id: StreetId, side: Side, at: Int {
    if @status_at(id, side, at) is not none
        and @outcome(day, id, side, at) is :missed
        and (old self).outcome(day, id, side, at) is not :missed {
      (old self).is_round(report, day) and any near in at - @longest_miss..=at + @longest_miss {
        (old self).is_reported(report, :outward, id, side, near)
      }
    }
  }

  // It adds none if it may be a repeat of one that an early save had.
  claim every day: Day, id: StreetId, side: Side, at: Int {
    if @last_early_sweep is some(last)
        and report.day <= last
        and @status_at(id, side, at) is not none {
      (old self).outcome(day, id, side, at) is :missed or @outcome(day, id, side, at) is not :missed
    }
  }

  checked = @checked_report(report, today)
  match @effect_on_round(checked) {
    :nothing => {}
    // No gap is as short as 0 cm, so none becomes a miss.
    :adds_sweep => @note_round(checked, longest_miss: 0)
    :adds_sweep_and_misses => @note_round(checked, @longest_miss)
  }

  @date_curb(checked)
}

// Drops the day-by-day history that `missed_spots` reads, which otherwise grows with every round.
// From then on, a report that's no newer than a dropped round only dates its curb.
export fn Coverage.forget_misses_before(edit self, day: Day) {
  // Every sweep date and frequency is kept.
  claim every id: StreetId, side: Side, at: Int {
    @status_at(id, side, at) == (old self).status_at(id, side, at)
  }

  // So is every round from that day on, and no other.
  claim every swept_on: Day, id: StreetId, side: Side, at: Int {
    @outcome(swept_on, id, side, at)
      == if swept_on >= day { (old self).outcome(swept_on, id, side, at) } else { :not_passed }
  }

  // No round that's dropped counts again, or a repeat of part of it would make misses of the rest.
  claim every swept_on: Day, id: StreetId, side: Side, at: Int {
    if swept_on < day and (old self).outcome(swept_on, id, side, at) is :swept {
      @is_forgotten(swept_on)
    }
  }

  claim every other: Day { @is_forgotten(other) or not (old self).is_forgotten(other) }

  // Rounds from that day on still count, unless they were forgotten already.
  claim @last_forgotten == old @last_forgotten or (@last_forgotten is some(last) and last < day)
  claim @longest_miss == old @longest_miss

  for _, edit street in @streets {
    invariant every swept_on: Day, id: StreetId, side: Side, at: Int {
      if swept_on < day
          and not _rest.has(id)
          and (old self).outcome(swept_on, id, side, at) is :swept {
        @last_forgotten is some(last) and swept_on <= last
      }
    }

    if street.last_round_before(day) is some(last) {
      @last_forgotten = max(@last_forgotten else last, last)
    }

    street.forget_misses_before(day)
  }
}
