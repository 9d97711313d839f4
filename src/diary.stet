// Where the regular sweepers went on one street each day, and so which spots they missed.

import bytes { Bytes }
import ./marks { Mark, Marks }
import ./places { Side, Stretch }
import ./scale { Scale }
import ./status { Day }

pub type Diary {
  swept: Marks,
  // All that was swept, and also the gaps in it that are short enough to be misses. Those are
  // judged when they're reported, so that a later split or join can't turn one into the other.
  passed: Marks,
}
  // Misses are counted as passes minus sweeps, which relies on this.
  claim @passed.includes(@swept)

pub Diary is Bytes

pub spec fn Diary.has_miss(self, day: Day, side: Side, at: Int) -> Bool {
  @passed.has(day, side, at) and not @swept.has(day, side, at)
}

pub spec fn Diary.fits(self, length: Int) -> Bool { @swept.fits(length) and @passed.fits(length) }

pub fn Diary.new() -> Diary { Diary { swept: Marks.new(), passed: Marks.new() } }

pub fn Diary.add(edit self, sweep: Mark, street_length: Size, longest_miss: Size) {
  require sweep.from <= sweep.to <= street_length
  claim if (old self).fits(street_length) { @fits(street_length) }

  // What's swept wasn't missed, and no other miss is taken away.
  claim every day: Day, side: Side, at: Int {
    if sweep.covers(day, side, at) {
      not @has_miss(day, side, at)
    } else {
      @has_miss(day, side, at) or not (old self).has_miss(day, side, at)
    }
  }

  // A new miss is on the sweep's own day and side, and near it.
  claim every day: Day, side: Side, at: Int {
    if 0 <= at < street_length
        and @has_miss(day, side, at)
        and not (old self).has_miss(day, side, at) {
      sweep.from < sweep.to
        and day == sweep.day
        and side == sweep.side
        and sweep.from - longest_miss <= at < sweep.to + longest_miss
    }
  }

  if sweep.from == sweep.to { return }

  var pass = sweep
  if sweep.from <= longest_miss { pass.from = 0 }
  if street_length - sweep.to <= longest_miss { pass.to = u32(street_length) }
  @passed.add(pass, longest_miss)
  @swept.add(sweep, 0)
}

pub fn Diary.last_round_before(self, day: Day) -> Day? {
  @passed.items.last_where(mark => mark.day < day)?.day
}

pub fn Diary.forget_before(edit self, day: Day) {
  @swept.forget_before(day)
  @passed.forget_before(day)
}

pub fn Diary.between(self, from: Size, to: Size) -> Diary {
  Diary { swept: @swept.between(from, to), passed: @passed.between(from, to) }
}

pub fn Diary.followed_by(self, next: Diary, offset: Size) -> Diary {
  Diary {
    swept: @swept.followed_by(next.swept, offset),
    passed: @passed.followed_by(next.passed, offset),
  }
}

pub fn Diary.reversed(self, length: Size) -> Diary {
  Diary { swept: @swept.reversed(length), passed: @passed.reversed(length) }
}

pub fn Diary.remeasured(self, scale: Scale) -> Diary {
  claim every day: Day, side: Side, at: Size {
    any was in scale.source_from(at)..scale.source_to(at) {
      @has_miss(day, side, was) == result.has_miss(day, side, at)
    }
  } by {
    (from, to) = (scale.source_from(at), scale.source_to(at))
    prove result.has_miss(day, side, at)
      == (@passed.has_all(day, side, from, to) and not @swept.has_all(day, side, from, to))
    prove if @swept.has_all(day, side, from, to) { not @has_miss(day, side, from) }
  }

  Diary { swept: @swept.remeasured(scale), passed: @passed.remeasured(scale) }
}

// Asks for the curb that was missed on at least `min_times` of the days from the first to the last.
pub data MissQuery { first_day: Day, last_day: Day, min_times: Int }

pub data MissedSpot {
  // Every centimeter of it was missed often enough.
  stretch: Stretch,
  // The number of days on which its worst centimeter was missed.
  times: Int,
}

// Returns the spots inside a stretch of this street that meet the query, in order.
pub fn Diary.missed_spots(self, within: Stretch, query: MissQuery) -> List<MissedSpot> {
  require query.min_times > 0

  var spots = List<MissedSpot>(), from = within.from, times = 0
  for step in @steps(within.side, query) {
    to = step.at.clamp(within.from, within.to)
    if from < to and times >= query.min_times {
      add_spot(edit spots, MissedSpot { stretch: Stretch { ..within, from, to }, times })
    }

    from = to
    times += step.change
  }

  spots
}

// A point at which the number of misses changes.
data Step { at: Int, change: Int }

// A centimeter's misses are its passes minus its sweeps.
fn Diary.steps(self, side: Side, query: MissQuery) -> List<Step> {
  steps = steps_of(@passed, 1, side, query) + steps_of(@swept, -1, side, query)
  steps.sorted_by(step => step.at)
}

fn steps_of(marks: Marks, change: Int, side: Side, query: MissQuery) -> List<Step> {
  wanted =
    marks.items.filter(mark => mark.side == side and query.first_day <= mark.day <= query.last_day)
  wanted.flat_map(mark => [Step { at: mark.from, change }, Step { at: mark.to, change: -change }])
}

// A car never parks in just the same place twice, so neighbors with different counts are one spot.
fn add_spot(edit spots: List<MissedSpot>, spot: MissedSpot) {
  if edit spots.last() is some(last) and last.stretch.to == spot.stretch.from {
    last.stretch.to = spot.stretch.to
    last.times = max(last.times, spot.times)
  } else {
    spots.push(spot)
  }
}
