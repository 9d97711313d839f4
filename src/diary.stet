// Where the regular sweepers went on one street each day, and so which spots they missed.

import bytes { Bytes }
import ./marks { Mark, Marks }
import ./places { Side, StreetId, Stretch }
import ./scale { Scale }
import ./status { Day }
import ./strip { Span }

pub type Diary {
  swept: Marks,
  // All that was swept, and also the gaps in it that are short enough to be misses. Those are
  // judged when they're reported, so that a later split or join can't turn one into the other.
  passed: Marks,
}
  // Misses are counted as passes minus sweeps, which relies on this.
  claim @passed.includes(@swept)

pub Diary is Bytes

pub spec fn Diary.has_sweep(self, day: Day, side: Side, at: Int) -> Bool {
  @swept.has(day, side, at)
}

pub spec fn Diary.has_miss(self, day: Day, side: Side, at: Int) -> Bool {
  @passed.has(day, side, at) and not @swept.has(day, side, at)
}

// On how many of the days from `first` to `last` a centimeter was missed.
pub spec fn Diary.times_missed(self, first: Day, last: Day, side: Side, at: Int) -> Int {
  range_list(first, last + 1).count(day => @has_miss(i32(day), side, at))
}

pub spec fn Diary.fits(self, length: Int) -> Bool { @swept.fits(length) and @passed.fits(length) }

pub fn Diary.new() -> Diary { Diary { swept: Marks.new(), passed: Marks.new() } }

pub fn Diary.add(edit self, sweep: Mark, street_length: Size, longest_miss: Size) {
  require sweep.from <= sweep.to <= street_length
  claim if (old self).fits(street_length) { @fits(street_length) }

  claim every day: Day, side: Side, at: Int {
    @has_sweep(day, side, at)
      == (sweep.covers(day, side, at) or (old self).has_sweep(day, side, at))
  }

  // What's swept wasn't missed, and no other miss is taken away.
  claim every day: Day, side: Side, at: Int {
    if sweep.covers(day, side, at) {
      not @has_miss(day, side, at)
    } else {
      @has_miss(day, side, at) or not (old self).has_miss(day, side, at)
    }
  }

  // A new miss is on the sweep's own day and side, and near it.
  claim every day: Day, side: Side, at: Int {
    if 0 <= at < street_length
        and @has_miss(day, side, at)
        and not (old self).has_miss(day, side, at) {
      sweep.from < sweep.to
        and day == sweep.day
        and side == sweep.side
        and sweep.from - longest_miss <= at < sweep.to + longest_miss
    }
  }

  // A repeat isn't judged again, since an edit may have moved the street's ends.
  claim if (old @swept).has_all(sweep.day, sweep.side, sweep.from, sweep.to) { self == old self }

  if sweep.from == sweep.to or @swept.includes_mark(sweep) { return }

  var pass = sweep
  if sweep.from <= longest_miss { pass.from = 0 }
  if street_length - sweep.to <= longest_miss { pass.to = u32(street_length) }
  @passed.add(pass, longest_miss)
  @swept.add(sweep, 0)
}

pub fn Diary.last_round_before(self, day: Day) -> Day? {
  claim if result is some(last) { last < day }
  claim every swept_on: Day, side: Side, at: Int {
    if swept_on < day and @has_sweep(swept_on, side, at) {
      result is some(last) and swept_on <= last
    }
  }

  @passed.items.last_where(mark => mark.day < day)?.day
}

pub fn Diary.forget_before(edit self, day: Day) {
  @swept.forget_before(day)
  @passed.forget_before(day)
}

pub fn Diary.between(self, from: Size, to: Size) -> Diary {
  Diary { swept: @swept.between(from, to), passed: @passed.between(from, to) }
}

pub fn Diary.followed_by(self, next: Diary, offset: Size) -> Diary {
  Diary {
    swept: @swept.followed_by(next.swept, offset),
    passed: @passed.followed_by(next.passed, offset),
  }
}

pub fn Diary.reversed(self, length: Size) -> Diary {
  Diary { swept: @swept.reversed(length), passed: @passed.reversed(length) }
}

pub fn Diary.remeasured(self, scale: Scale) -> Diary {
  claim every day: Day, side: Side, at: Size {
    any was in scale.source_from(at)..scale.source_to(at) {
      @has_miss(day, side, was) == result.has_miss(day, side, at)
    }
  }

  Diary { swept: @swept.remeasured(scale), passed: @passed.remeasured(scale) }
}

// Asks for the curb that was missed on at least `min_times` of the days from the first to the last.
pub data MissQuery { first_day: Day, last_day: Day, min_times: Int }

pub data MissedSpot {
  // Every centimeter of it was missed often enough.
  stretch: Stretch,
  // The number of days on which its worst centimeter was missed.
  times: Int,
}

// How many of the spots include a centimeter.
pub spec fn times_spotted(spots: [MissedSpot], id: StreetId, side: Side, at: Int) -> Int {
  spots.count(spot => spot.stretch.covers(id, side, at))
}

pub spec fn Diary.meets(self, query: MissQuery, side: Side, at: Int) -> Bool {
  @times_missed(query.first_day, query.last_day, side, at) >= query.min_times
}

// Whether the spot's number is the most times that any of its centimeters was missed.
pub spec fn Diary.agrees_with(self, spot: MissedSpot, query: MissQuery) -> Bool {
  Stretch { side, from, to, .. } = spot.stretch
  (any at in from..to {
    @times_missed(query.first_day, query.last_day, side, at) == spot.times
  })
    and every at in from..to {
      @times_missed(query.first_day, query.last_day, side, at) <= spot.times
    }
}

// How many of the spans say that a centimeter doesn't have to be swept.
pub spec fn exemptions(spans: [Span], at: Int) -> Int {
  spans.count(span => span.status.every_days is none and span.from <= at < span.to)
}

// Returns the spots inside a stretch of this street that meet the query, in order. It leaves out
// the spans that have no frequency.
pub fn Diary.missed_spots(
  self,
  within: Stretch,
  spans: [Span],
  query: MissQuery,
) -> List<MissedSpot> {
  require query.min_times > 0
  require within.from <= within.to
  proved require every span in spans { span.from <= span.to }
  claim every spot in result {
    spot.stretch.street == within.street and @agrees_with(spot, query)
  }

  claim every id: StreetId, side: Side, at: Int {
    times_spotted(result, id, side, at)
      == Int(within.covers(id, side, at) and exemptions(spans, at) == 0 and @meets(query, side, at))
  }

  steps = @steps(within.side, spans, query)
  var spots = List<MissedSpot>(), from = within.from, times = 0
  for index, step in steps {
    invariant from
      == if index == 0 { within.from } else { steps[index - 1].at.clamp(within.from, within.to) }

    // This is the level from there to the next step.
    invariant times == steps[..index].sum(done => done.change)

    invariant every id: StreetId, side: Side, at: Int {
      times_spotted(spots, id, side, at) == Int(
        within.covers(id, side, at)
          and at < from
          and exemptions(spans, at) == 0
          and @meets(query, side, at)
      )
    }

    to = step.at.clamp(within.from, within.to)
    prove every at in from..to {
      times
        == @times_missed(query.first_day, query.last_day, within.side, at)
          - all_days * exemptions(spans, at)
    } by {
      level_between(steps, index, at)
    }

    if from < to and times >= query.min_times {
      prove @times_missed(query.first_day, query.last_day, within.side, from) == times
      add_spot(edit spots, MissedSpot { stretch: Stretch { ..within, from, to }, times })
    }

    from = to
    times += step.change
  }

  prove every at in from..within.to { level(steps, at) == 0 }

  spots
}

// The number of dates that there are. Nothing can be missed more often.
const all_days = 1 << 32

// A point at which the number of misses changes.
data Step { at: Int, change: Int }

// How much the steps have added by the centimeter at `at`.
spec fn level(steps: [Step], at: Int) -> Int {
  steps.sum(step => if step.at <= at { step.change } else { 0 })
}

// Between two steps, the level is what those before have added.
proof fn level_between(steps: [Step], count: Size, at: Int) {
  require count <= steps.size
  require every step in steps[..count] { step.at <= at }
  require every step in steps[count..] { step.at > at }
  claim level(steps, at) == steps[..count].sum(step => step.change)
}

// A centimeter's misses are its passes minus its sweeps. If it has no frequency, it's let off for
// all days, so that it meets no query.
fn Diary.steps(self, side: Side, spans: [Span], query: MissQuery) -> List<Step> {
  proved require every span in spans { span.from <= span.to }
  claim result.sum(step => step.change) == 0
  claim every later, next in result {
    every step in result[..later] { step.at <= next.at }
  }

  claim every at: Int {
    level(result, at)
      == @times_missed(query.first_day, query.last_day, side, at) - all_days * exemptions(spans, at)
  } by {
    @misses_are_passes_minus_sweeps(query.first_day, query.last_day, side, at)
  }

  steps =
    steps_of(@passed, 1, side, query) + steps_of(@swept, -1, side, query) + exempt_steps(spans)
  steps.sorted_by(step => step.at)
}

proof fn Diary.misses_are_passes_minus_sweeps(self, first: Day, last: Day, side: Side, at: Int) {
  decreases last - first
  claim @times_missed(first, last, side, at)
    == @passed.depth(first, last, side, at) - @swept.depth(first, last, side, at)

  @passed.depth_of_one_day(last, side, at)
  @swept.depth_of_one_day(last, side, at)
  if first < last {
    @misses_are_passes_minus_sweeps(first, last - 1, side, at)
    prove @passed.depth(first, last, side, at)
      == @passed.depth(first, last - 1, side, at) + @passed.depth(last, last, side, at)
    prove @swept.depth(first, last, side, at)
      == @swept.depth(first, last - 1, side, at) + @swept.depth(last, last, side, at)
  }
}

fn steps_of(marks: Marks, change: Int, side: Side, query: MissQuery) -> List<Step> {
  claim result.sum(step => step.change) == 0
  claim every at: Int {
    level(result, at) == change * marks.depth(query.first_day, query.last_day, side, at)
  }

  var steps = List<Step>()
  for index, mark in marks.items {
    invariant every at: Int {
      level(steps, at)
        == change * marks.items[..index].count(
          done => done.side == side
            and query.first_day <= done.day <= query.last_day
            and done.from <= at < done.to
        )
    }

    if mark.side == side and query.first_day <= mark.day <= query.last_day {
      steps.push(Step { at: mark.from, change })
      steps.push(Step { at: mark.to, change: -change })
    }
  }

  steps
}

fn exempt_steps(spans: [Span]) -> List<Step> {
  proved require every span in spans { span.from <= span.to }
  claim result.sum(step => step.change) == 0
  claim every at: Int { level(result, at) == -all_days * exemptions(spans, at) }

  var steps = List<Step>()
  for span in spans {
    if span.status.every_days is none {
      steps.push(Step { at: span.from, change: -all_days })
      steps.push(Step { at: span.to, change: all_days })
    }
  }

  steps
}

// A car never parks in just the same place twice, so neighbors with different counts are one spot.
fn add_spot(edit spots: List<MissedSpot>, spot: MissedSpot) {
  proved require spot.stretch.from < spot.stretch.to
  proved require every other in spots {
    other.stretch.street == spot.stretch.street
      and other.stretch.side == spot.stretch.side
      and other.stretch.from < other.stretch.to
  }

  claim every id: StreetId, side: Side, at: Int {
    times_spotted(spots, id, side, at)
      == times_spotted(old spots, id, side, at) + Int(spot.stretch.covers(id, side, at))
  }

  if edit spots.last() is some(last) and last.stretch.to == spot.stretch.from {
    last.stretch.to = spot.stretch.to
    last.times = max(last.times, spot.times)
  } else {
    spots.push(spot)
  }
}
