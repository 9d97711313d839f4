// The regular rounds of one street, day by day, and the spots that they keep missing.

part saved_diary

import bytes { Bytes }
import ./marks { Mark, Marks }
import ./places { Side, StreetId, Stretch }
import ./round { Outcome, Round }
import ./scale { Scale }
import ./status { Day, Status }
import ./strip { Strip }

// Each day is kept apart, so that what a report costs doesn't depend on the other days.
pub type Diary { rounds: Map<Day, Round> = Map() }

pub spec fn Diary.outcome(self, day: Day, side: Side, at: Int) -> Outcome {
  @rounds.get(day)?.outcome(side, at) else :not_passed
}

pub spec fn Diary.fits(self, length: Int) -> Bool {
  every _, round in @rounds { round.fits(length) }
}

pub fn Diary.new() -> Diary { Diary {} }

pub fn Diary.add(edit self, day: Day, sweep: Mark, street_length: Size, longest_miss: Size) {
  require sweep.from <= sweep.to <= street_length
  claim if (old self).fits(street_length) { @fits(street_length) }

  if sweep.from == sweep.to { return }
  @rounds.get_or_insert(day, Round()).add(sweep, street_length, longest_miss)
}

pub fn Diary.days(self) -> List<Day> { @rounds.keys() }

pub fn Diary.last_round_before(self, day: Day) -> Day? {
  claim if result is some(last) { last < day }
  claim every swept_on: Day, side: Side, at: Int {
    if swept_on < day and @outcome(swept_on, side, at) is :swept {
      result is some(last) and swept_on <= last
    }
  }

  @rounds.keys().filter(other => other < day).max()
}

pub fn Diary.forget_before(edit self, first_kept: Day) {
  @rounds.retain((day, _) => day >= first_kept)
}

pub fn Diary.between(self, from: Size, to: Size) -> Diary {
  require from <= to
  claim result.fits(to - from)
  claim every day: Day, side: Side, at: Size {
    result.outcome(day, side, at)
      == if from + at < to { @outcome(day, side, from + at) } else { :not_passed }
  }

  var rounds = Map<Day, Round>()
  for day, round in @rounds {
    invariant every done: Day, side: Side, at: Size {
      Diary { rounds }.outcome(done, side, at)
        == if from + at < to and not _rest.has(done) {
          @outcome(done, side, from + at)
        } else {
          :not_passed
        }
    }

    inside = round.between(from, to)
    if not inside.is_empty() { rounds[day] = inside }
  }

  Diary { rounds }
}

pub fn Diary.followed_by(self, next: Diary, offset: Size) -> Diary {
  proved require @fits(offset)
  claim every length: Size {
    if next.fits(length) { result.fits(offset + length) }
  }

  claim every day: Day, side: Side, at: Size {
    result.outcome(day, side, at)
      == if at < offset { @outcome(day, side, at) } else { next.outcome(day, side, at - offset) }
  }

  var rounds = @rounds.filter((day, _) => not next.rounds.has(day))
  for day, round in next.rounds {
    // The proof passes without this, but only by a long search.
    invariant every length: Size {
      if next.fits(length) { Diary { rounds }.fits(offset + length) }
    }

    invariant every done: Day, side: Side, at: Size {
      Diary { rounds }.outcome(done, side, at)
        == if _rest.has(done) {
          :not_passed
        } else if at < offset {
          @outcome(done, side, at)
        } else {
          next.outcome(done, side, at - offset)
        }
    }

    rounds[day] = (@rounds.get(day) else Round()).followed_by(round, offset)
  }

  Diary { rounds }
}

pub fn Diary.reversed(self, length: Size) -> Diary {
  claim result.fits(length)
  claim every day: Day, side: Side, at: Size {
    result.outcome(day, side, at) == @outcome(day, side.opposite(), length - 1 - at)
  }

  var rounds = Map<Day, Round>()
  for day, round in @rounds { rounds[day] = round.reversed(length) }

  Diary { rounds }
}

pub fn Diary.remeasured(self, scale: Scale) -> Diary {
  claim if @fits(scale.old_length) { result.fits(scale.new_length) }
  claim every day: Day, side: Side, at: Size {
    any was in scale.source_from(at)..scale.source_to(at) {
      @outcome(day, side, was) == result.outcome(day, side, at)
    }
  } by {
    prove @rounds.has(day)
      or @outcome(day, side, scale.source_from(at)) == result.outcome(day, side, at)
    cases @rounds.has(day)
  }

  var rounds = Map<Day, Round>()
  for day, round in @rounds {
    invariant if @fits(scale.old_length) { Diary { rounds }.fits(scale.new_length) }
    invariant every done: Day, side: Side, at: Size {
      if @rounds.has(done) and not _rest.has(done) {
        rounds.get(done) is some(scaled) and any was in scale.source_from(at)..scale.source_to(at) {
          @outcome(done, side, was) == scaled.outcome(side, at)
        }
      } else {
        not rounds.has(done)
      }
    }

    rounds[day] = round.remeasured(scale)
  }

  Diary { rounds }
}

// Asks for the curb that was missed on at least `min_times` of the days from the first to the last.
pub data MissQuery { first_day: Day, last_day: Day, min_times: Int }

pub data MissedSpot {
  // Every centimeter of it was missed often enough.
  stretch: Stretch,
  // The number of days on which its worst centimeter was missed.
  times: Int,
}

// How many of the spots include a centimeter.
pub spec fn times_spotted(spots: [MissedSpot], id: StreetId, side: Side, at: Int) -> Int {
  spots.count(spot => spot.stretch.covers(id, side, at))
}

// Whether a centimeter was missed on a day when it was due, by the frequency that `curb` gives it.
pub spec fn Diary.counts_miss(self, day: Day, curb: Strip, side: Side, at: Int) -> Bool {
  every_days = curb.cells().get(at)?.every_days else return false
  @outcome(day, side, at) is :missed and every earlier: Day {
    not (day - every_days < earlier < day and @outcome(earlier, side, at) is :swept)
  }
}

// On how many of a query's days that happened.
pub spec fn Diary.times_missed(self, query: MissQuery, curb: Strip, side: Side, at: Int) -> Int {
  range_list(query.first_day, query.last_day + 1)
    .count(day => @counts_miss(i32(day), curb, side, at))
}

// Whether the spot's number is the most times that any of its centimeters was missed.
pub spec fn Diary.agrees_with(self, spot: MissedSpot, query: MissQuery, curb: Strip) -> Bool {
  Stretch { side, from, to, .. } = spot.stretch
  (any at in from..to { @times_missed(query, curb, side, at) == spot.times })
    and every at in from..to { @times_missed(query, curb, side, at) <= spot.times }
}

// Returns the spots on one side of this street that meet the query, in order. `curb` is that side.
pub fn Diary.missed_spots(
  self,
  street: StreetId,
  side: Side,
  curb: Strip,
  query: MissQuery,
) -> List<MissedSpot> {
  require query.min_times > 0
  proved require @fits(curb.length)
  claim every spot in result {
    spot.stretch.street == street and spot.stretch.side == side and @agrees_with(spot, query, curb)
  }

  claim every id: StreetId, other: Side, at: Int {
    times_spotted(result, id, other, at) == Int(
      id == street and other == side and @times_missed(query, curb, side, at) >= query.min_times
    )
  }

  steps = @steps(side, curb, query)
  var spots = List<MissedSpot>(), from = Int.min_value(), times = 0
  for index, step in steps {
    invariant from == if index == 0 { Int.min_value() } else { steps[index - 1].at }

    // This is the level from there to the next step.
    invariant times == steps[..index].sum(done => done.change)

    invariant every id: StreetId, other: Side, at: Int {
      times_spotted(spots, id, other, at) == Int(
        id == street
          and other == side
          and at < from
          and @times_missed(query, curb, side, at) >= query.min_times
      )
    }

    to = step.at
    prove every at in from..to { times == @times_missed(query, curb, side, at) } by {
      level_between(steps, index, at)
    }

    if from < to and times >= query.min_times {
      prove @times_missed(query, curb, side, from) == times
      add_spot(edit spots, MissedSpot { stretch: Stretch { street, side, from, to }, times })
    }

    from = to
    times += step.change
  }

  prove every at: Int { at < from or level(steps, at) == 0 }

  spots
}

// A point at which the number of misses changes.
data Step { at: Int, change: Int }

// How much the steps have added by the centimeter at `at`.
spec fn level(steps: [Step], at: Int) -> Int {
  steps.sum(step => if step.at <= at { step.change } else { 0 })
}

// Between two steps, the level is what those before have added.
proof fn level_between(steps: [Step], count: Size, at: Int) {
  require count <= steps.size
  require every step in steps[..count] { step.at <= at }
  require every step in steps[count..] { step.at > at }
  claim level(steps, at) == steps[..count].sum(step => step.change)
}

// Replays the rounds on a curb that nothing else sweeps. Whatever a round passed, and left due,
// is a miss that counts.
fn Diary.steps(self, side: Side, curb: Strip, query: MissQuery) -> List<Step> {
  proved require @fits(curb.length)
  claim result.sum(step => step.change) == 0
  claim every later, next in result {
    every step in result[..later] { step.at <= next.at }
  }

  claim every at: Int { level(result, at) == @times_missed(query, curb, side, at) }

  // A round from before the query can still excuse a miss in it.
  longest_wait = curb.longest_frequency()
  days =
    @rounds.keys().filter(day => query.first_day - longest_wait < day <= query.last_day).sorted()

  var replayed = curb, steps = List<Step>()
  replayed.update(0, curb.length, status => Status { ..status, last_swept: none })
  for index, day in days {
    invariant replayed.length == curb.length and steps.sum(step => step.change) == 0
    invariant every at, cell in replayed.cells() {
      cell.every_days == curb.cells()[at].every_days
        and @is_last_sweep(cell.last_swept, days[..index], side, at)
    }

    invariant every at: Int {
      level(steps, at) == days[..index].count(
        done => done >= query.first_day and @counts_miss(done, curb, side, at)
      )
    }

    round = @rounds[day]
    replayed = replayed.after_sweeps(round.swept, side, day)
    if day < query.first_day { continue }

    prove every at, cell in replayed.cells() {
      @is_last_sweep(cell.last_swept, days[..index + 1], side, at)
    }

    prove every at, cell in replayed.cells() {
      @counts_miss(day, curb, side, at) == (round.passed.has(side, at) and cell.is_due(day))
    }

    add_steps(edit steps, round.passed, side, replayed, day)
  }

  prove every at: Int { level(steps, at) == @times_missed(query, curb, side, at) } by {
    @only_rounds_miss(query, curb, side, at)
  }

  steps.sort_by_int(step => step.at)
  steps
}

// Whether `last` is the latest of these days on which a centimeter was swept.
spec fn Diary.is_last_sweep(self, last: Day?, days: [Day], side: Side, at: Int) -> Bool {
  (if last is some(day) { days.has(day) and @outcome(day, side, at) is :swept })
    and every day in days {
      if @outcome(day, side, at) is :swept { last is some(latest) and day <= latest }
    }
}

// To count misses, it's enough to go through the days that had a round.
proof fn Diary.only_rounds_miss(self, query: MissQuery, curb: Strip, side: Side, at: Int) {
  spec (days, first, last) = (@rounds.keys(), query.first_day, query.last_day)

  decreases last - first

  claim @times_missed(query, curb, side, at)
    == days.count(day => first <= day <= last and @counts_miss(day, curb, side, at))

  prove days.count(day => day == last and @counts_miss(day, curb, side, at))
    == Int(@counts_miss(last, curb, side, at))
  if first < last {
    @only_rounds_miss(MissQuery { ..query, last_day: last - 1 }, curb, side, at)
  }
}

// Raises the level by one wherever a side is marked, and is due on that day.
fn add_steps(edit steps: List<Step>, marks: Marks, side: Side, curb: Strip, day: Day) {
  proved require marks.fits(curb.length)
  claim steps.sum(step => step.change) == (old steps).sum(step => step.change)
  claim every at: Int {
    level(steps, at)
      == level(old steps, at) + Int(marks.has(side, at) and curb.cells()[at].is_due(day))
  } by {
    marks.marks_once(side, at)
  }

  for index, mark in marks.items {
    invariant every at: Int {
      level(steps, at)
        == level(old steps, at)
          + if curb.cells().get(at) is some(cell) and cell.is_due(day) {
            marks.items[..index].count(done => done.covers(side, at))
          } else {
            0
          }
    }

    if mark.side != side { continue }

    spec before = steps
    spans = curb.spans_over(mark.from, mark.to)
    for count, span in spans {
      invariant every at: Int {
        level(steps, at)
          == level(before, at)
            + if mark.covers(side, at) and curb.cells()[at].is_due(day) {
              spans[..count].count(done => done.from <= at < done.to)
            } else {
              0
            }
      }

      if span.status.is_due(day) {
        raise(edit steps, max(span.from, mark.from), min(span.to, mark.to))
      }
    }
  }
}

// Raises the level by one in from..to. Stretches that touch share their steps, for less to sort.
fn raise(edit steps: List<Step>, from: Int, to: Int) {
  proved require from <= to
  claim steps.sum(step => step.change) == (old steps).sum(step => step.change)
  claim every at: Int {
    level(steps, at) == level(old steps, at) + Int(from <= at < to)
  }

  if steps.last() == Step { at: from, change: -1 } {
    steps.pop()
  } else {
    steps.push(Step { at: from, change: 1 })
  }

  steps.push(Step { at: to, change: -1 })
}

// A car never parks in just the same place twice, so neighbors with different counts are one spot.
fn add_spot(edit spots: List<MissedSpot>, spot: MissedSpot) {
  proved require spot.stretch.from < spot.stretch.to
  proved require every other in spots {
    other.stretch.street == spot.stretch.street
      and other.stretch.side == spot.stretch.side
      and other.stretch.from < other.stretch.to
  }

  claim every id: StreetId, side: Side, at: Int {
    times_spotted(spots, id, side, at)
      == times_spotted(old spots, id, side, at) + Int(spot.stretch.covers(id, side, at))
  }

  if edit spots.last() is some(last) and last.stretch.to == spot.stretch.from {
    last.stretch.to = spot.stretch.to
    last.times = max(last.times, spot.times)
  } else {
    spots.push(spot)
  }
}
