// The regular rounds of one street, day by day, and the spots that they keep missing.

part saved_diary

import bytes { Bytes }
import ./marks { Mark, Marks }
import ./places { Side, StreetId, Stretch }
import ./round { Round }
import ./scale { Scale }
import ./status { Day }
import ./strip { Span }

// Each day is kept apart, so that what a report costs doesn't depend on the other days.
pub type Diary { rounds: Map<Day, Round> = Map() }

pub spec fn Diary.has_sweep(self, day: Day, side: Side, at: Int) -> Bool {
  @rounds.get(day) is some(round) and round.swept.has(side, at)
}

pub spec fn Diary.has_miss(self, day: Day, side: Side, at: Int) -> Bool {
  @rounds.get(day) is some(round) and round.has_miss(side, at)
}

// On how many of the days from `first` to `last` a centimeter was missed.
pub spec fn Diary.times_missed(self, first: Day, last: Day, side: Side, at: Int) -> Int {
  range_list(first, last + 1).count(day => @has_miss(i32(day), side, at))
}

pub spec fn Diary.fits(self, length: Int) -> Bool {
  every _, round in @rounds { round.fits(length) }
}

pub fn Diary.new() -> Diary { Diary {} }

pub fn Diary.add(edit self, day: Day, sweep: Mark, street_length: Size, longest_miss: Size) {
  require sweep.from <= sweep.to <= street_length
  claim if (old self).fits(street_length) { @fits(street_length) }

  if sweep.from == sweep.to { return }
  @rounds.get_or_insert(day, Round()).add(sweep, street_length, longest_miss)
}

pub fn Diary.last_round_before(self, day: Day) -> Day? {
  claim if result is some(last) { last < day }
  claim every swept_on: Day, side: Side, at: Int {
    if swept_on < day and @has_sweep(swept_on, side, at) {
      result is some(last) and swept_on <= last
    }
  }

  @rounds.keys().filter(other => other < day).max()
}

pub fn Diary.forget_before(edit self, first_kept: Day) {
  @rounds.retain((day, _) => day >= first_kept)
}

pub fn Diary.between(self, from: Size, to: Size) -> Diary {
  require from <= to
  claim result.fits(to - from)
  claim every day: Day, side: Side, at: Size {
    result.has_miss(day, side, at) == (from + at < to and @has_miss(day, side, from + at))
  }

  var rounds = Map<Day, Round>()
  for day, round in @rounds {
    invariant every done: Day, side: Side, at: Size {
      (rounds.get(done) is some(part) and part.has_miss(side, at))
        == (not _rest.has(done) and from + at < to and @has_miss(done, side, from + at))
    }

    inside = round.between(from, to)
    if not inside.is_empty() { rounds[day] = inside }
  }

  Diary { rounds }
}

pub fn Diary.followed_by(self, next: Diary, offset: Size) -> Diary {
  proved require @fits(offset)
  claim every length: Size {
    if next.fits(length) { result.fits(offset + length) }
  }

  claim every day: Day, side: Side, at: Size {
    result.has_miss(day, side, at)
      == if at < offset { @has_miss(day, side, at) } else { next.has_miss(day, side, at - offset) }
  }

  var rounds = @rounds.filter((day, _) => not next.rounds.has(day))
  for day, round in next.rounds {
    invariant every done: Day, side: Side, at: Size {
      (rounds.get(done) is some(whole) and whole.has_miss(side, at))
        == (not _rest.has(done)
          and if at < offset {
            @has_miss(done, side, at)
          } else {
            next.has_miss(done, side, at - offset)
          })
    }

    rounds[day] = (@rounds.get(day) else Round()).followed_by(round, offset)
  }

  Diary { rounds }
}

pub fn Diary.reversed(self, length: Size) -> Diary {
  claim result.fits(length)
  claim every day: Day, side: Side, at: Size {
    result.has_miss(day, side, at) == @has_miss(day, side.opposite(), length - 1 - at)
  }

  var rounds = Map<Day, Round>()
  for day, round in @rounds { rounds[day] = round.reversed(length) }

  Diary { rounds }
}

pub fn Diary.remeasured(self, scale: Scale) -> Diary {
  claim if @fits(scale.old_length) { result.fits(scale.new_length) }
  claim every day: Day, side: Side, at: Size {
    any was in scale.source_from(at)..scale.source_to(at) {
      @has_miss(day, side, was) == result.has_miss(day, side, at)
    }
  }

  var rounds = Map<Day, Round>()
  for day, round in @rounds {
    invariant every done: Day, side: Side, at: Size {
      if @rounds.has(done) and not _rest.has(done) {
        rounds.get(done) is some(scaled) and any was in scale.source_from(at)..scale.source_to(at) {
          @has_miss(done, side, was) == scaled.has_miss(side, at)
        }
      } else {
        not rounds.has(done)
      }
    }

    rounds[day] = round.remeasured(scale)
  }

  Diary { rounds }
}

// Asks for the curb that was missed on at least `min_times` of the days from the first to the last.
pub data MissQuery { first_day: Day, last_day: Day, min_times: Int }

pub data MissedSpot {
  // Every centimeter of it was missed often enough.
  stretch: Stretch,
  // The number of days on which its worst centimeter was missed.
  times: Int,
}

// How many of the spots include a centimeter.
pub spec fn times_spotted(spots: [MissedSpot], id: StreetId, side: Side, at: Int) -> Int {
  spots.count(spot => spot.stretch.covers(id, side, at))
}

pub spec fn Diary.meets(self, query: MissQuery, side: Side, at: Int) -> Bool {
  @times_missed(query.first_day, query.last_day, side, at) >= query.min_times
}

// Whether the spot's number is the most times that any of its centimeters was missed.
pub spec fn Diary.agrees_with(self, spot: MissedSpot, query: MissQuery) -> Bool {
  Stretch { side, from, to, .. } = spot.stretch
  (any at in from..to {
    @times_missed(query.first_day, query.last_day, side, at) == spot.times
  })
    and every at in from..to {
      @times_missed(query.first_day, query.last_day, side, at) <= spot.times
    }
}

// How many of the spans say that a centimeter doesn't have to be swept.
pub spec fn exemptions(spans: [Span], at: Int) -> Int {
  spans.count(span => span.status.every_days is none and span.from <= at < span.to)
}

// Returns the spots inside a stretch of this street that meet the query, in order. It leaves out
// the spans that have no frequency.
pub fn Diary.missed_spots(
  self,
  within: Stretch,
  spans: [Span],
  query: MissQuery,
) -> List<MissedSpot> {
  require query.min_times > 0
  require within.from <= within.to
  proved require every span in spans { span.from <= span.to }
  claim every spot in result {
    spot.stretch.street == within.street and @agrees_with(spot, query)
  }

  claim every id: StreetId, side: Side, at: Int {
    times_spotted(result, id, side, at)
      == Int(within.covers(id, side, at) and exemptions(spans, at) == 0 and @meets(query, side, at))
  }

  steps = @steps(within.side, spans, query)
  var spots = List<MissedSpot>(), from = within.from, times = 0
  for index, step in steps {
    invariant from
      == if index == 0 { within.from } else { steps[index - 1].at.clamp(within.from, within.to) }

    // This is the level from there to the next step.
    invariant times == steps[..index].sum(done => done.change)

    invariant every id: StreetId, side: Side, at: Int {
      times_spotted(spots, id, side, at) == Int(
        within.covers(id, side, at)
          and at < from
          and exemptions(spans, at) == 0
          and @meets(query, side, at)
      )
    }

    to = step.at.clamp(within.from, within.to)
    prove every at in from..to {
      times
        == @times_missed(query.first_day, query.last_day, within.side, at)
          - all_days * exemptions(spans, at)
    } by {
      level_between(steps, index, at)
    }

    if from < to and times >= query.min_times {
      prove @times_missed(query.first_day, query.last_day, within.side, from) == times
      add_spot(edit spots, MissedSpot { stretch: Stretch { ..within, from, to }, times })
    }

    from = to
    times += step.change
  }

  prove every at in from..within.to { level(steps, at) == 0 }

  spots
}

// The number of dates that there are. Nothing can be missed more often.
const all_days = 1 << 32

// A point at which the number of misses changes.
data Step { at: Int, change: Int }

// How much the steps have added by the centimeter at `at`.
spec fn level(steps: [Step], at: Int) -> Int {
  steps.sum(step => if step.at <= at { step.change } else { 0 })
}

// Between two steps, the level is what those before have added.
proof fn level_between(steps: [Step], count: Size, at: Int) {
  require count <= steps.size
  require every step in steps[..count] { step.at <= at }
  require every step in steps[count..] { step.at > at }
  claim level(steps, at) == steps[..count].sum(step => step.change)
}

// A centimeter's misses are its passes minus its sweeps. If it has no frequency, it's let off for
// all days, so that it meets no query.
fn Diary.steps(self, side: Side, spans: [Span], query: MissQuery) -> List<Step> {
  proved require every span in spans { span.from <= span.to }
  claim result.sum(step => step.change) == 0
  claim every later, next in result {
    every step in result[..later] { step.at <= next.at }
  }

  claim every at: Int {
    level(result, at)
      == @times_missed(query.first_day, query.last_day, side, at) - all_days * exemptions(spans, at)
  }

  days = @rounds.keys().filter(day => query.first_day <= day <= query.last_day)
  var steps = exempt_steps(spans)
  for index, day in days {
    invariant steps.sum(step => step.change) == 0
    invariant every at: Int {
      level(steps, at)
        == days[..index].count(done => @has_miss(done, side, at)) - all_days * exemptions(spans, at)
    }

    steps += steps_of(@rounds[day].passed, 1, side) + steps_of(@rounds[day].swept, -1, side)
  }

  prove every at: Int {
    days.count(day => @has_miss(day, side, at))
      == @times_missed(query.first_day, query.last_day, side, at)
  } by {
    @only_rounds_miss(query.first_day, query.last_day, side, at)
  }

  steps.sorted_by(step => step.at)
}

// So to count misses, it's enough to go through the days that had a round.
proof fn Diary.only_rounds_miss(self, first: Day, last: Day, side: Side, at: Int) {
  spec days = @rounds.keys()

  decreases last - first

  claim @times_missed(first, last, side, at)
    == days.count(day => first <= day <= last and @has_miss(day, side, at))

  prove days.count(day => day == last and @has_miss(day, side, at))
    == Int(@has_miss(last, side, at))
  if first < last { @only_rounds_miss(first, last - 1, side, at) }
}

fn steps_of(marks: Marks, change: Int, side: Side) -> List<Step> {
  claim result.sum(step => step.change) == 0
  claim every at: Int { level(result, at) == change * Int(marks.has(side, at)) } by {
    marks.marks_once(side, at)
  }

  var steps = List<Step>()
  for index, mark in marks.items {
    invariant every at: Int {
      level(steps, at) == change * marks.items[..index].count(done => done.covers(side, at))
    }

    if mark.side == side {
      steps.push(Step { at: mark.from, change })
      steps.push(Step { at: mark.to, change: -change })
    }
  }

  steps
}

fn exempt_steps(spans: [Span]) -> List<Step> {
  proved require every span in spans { span.from <= span.to }
  claim result.sum(step => step.change) == 0
  claim every at: Int { level(result, at) == -all_days * exemptions(spans, at) }

  var steps = List<Step>()
  for span in spans {
    if span.status.every_days is none {
      steps.push(Step { at: span.from, change: -all_days })
      steps.push(Step { at: span.to, change: all_days })
    }
  }

  steps
}

// A car never parks in just the same place twice, so neighbors with different counts are one spot.
fn add_spot(edit spots: List<MissedSpot>, spot: MissedSpot) {
  proved require spot.stretch.from < spot.stretch.to
  proved require every other in spots {
    other.stretch.street == spot.stretch.street
      and other.stretch.side == spot.stretch.side
      and other.stretch.from < other.stretch.to
  }

  claim every id: StreetId, side: Side, at: Int {
    times_spotted(spots, id, side, at)
      == times_spotted(old spots, id, side, at) + Int(spot.stretch.covers(id, side, at))
  }

  if edit spots.last() is some(last) and last.stretch.to == spot.stretch.from {
    last.stretch.to = spot.stretch.to
    last.times = max(last.times, spot.times)
  } else {
    spots.push(spot)
  }
}
