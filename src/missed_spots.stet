// Counts how often each centimeter of a curb was missed, and lists the spots where that's often.
//
// A street can have billions of centimeters, so the counts are kept as the points where they
// change. Each miss adds one where it begins, and takes one away where it ends.

import ./diary { Diary }
import ./marks { Marks }
import ./places { Side, StreetId, Stretch }
import ./status { Day, Status }
import ./strip { Strip }

// Asks for the curb that was missed on at least `min_times` of the days from the first to the last.
pub data MissQuery { first_day: Day, last_day: Day, min_times: Int }

pub data MissedSpot {
  // Every centimeter of it was missed often enough.
  stretch: Stretch,
  // The number of days on which its worst centimeter was missed.
  times: Int,
}

// How many of the spots include a centimeter.
pub spec fn times_spotted(spots: [MissedSpot], id: StreetId, side: Side, at: Int) -> Int {
  spots.count(spot => spot.stretch.covers(id, side, at))
}

// Whether a centimeter was missed on a day when it was due, by the frequency that `curb` gives it.
pub spec fn is_missed_when_due(diary: Diary, day: Day, curb: Strip, side: Side, at: Int) -> Bool {
  every_days = curb.cells().get(at)?.every_days else return false
  diary.outcome(day, side, at) is :missed and every earlier: Day {
    not (day - every_days < earlier < day and diary.outcome(earlier, side, at) is :swept)
  }
}

// On how many of a query's days that happened.
pub spec fn times_missed(diary: Diary, query: MissQuery, curb: Strip, side: Side, at: Int) -> Int {
  range_list(query.first_day, query.last_day + 1)
    .count(day => is_missed_when_due(diary, i32(day), curb, side, at))
}

// Whether the spot's number is the most times that any of its centimeters was missed.
pub spec fn has_true_count(diary: Diary, spot: MissedSpot, query: MissQuery, curb: Strip) -> Bool {
  Stretch { side, from, to, .. } = spot.stretch
  (any at in from..to { times_missed(diary, query, curb, side, at) == spot.times })
    and every at in from..to { times_missed(diary, query, curb, side, at) <= spot.times }
}

// Returns the spots on one side of this street that meet the query, in order. `curb` is that side.
pub fn find_spots(
  diary: Diary,
  street: StreetId,
  side: Side,
  curb: Strip,
  query: MissQuery,
) -> List<MissedSpot> {
  require query.min_times > 0
  proved require diary.fits(curb.length)
  claim every spot in result {
    spot.stretch.street == street
      and spot.stretch.side == side
      and has_true_count(diary, spot, query, curb)
  }

  claim every id: StreetId, other: Side, at: Int {
    times_spotted(result, id, other, at) == Int(
      id == street
        and other == side
        and times_missed(diary, query, curb, side, at) >= query.min_times
    )
  }

  changes = count_all_misses(diary, side, curb, query)
  var spots = List<MissedSpot>(), from = Int.min_value(), times = 0
  for index, change in changes {
    invariant from == if index == 0 { Int.min_value() } else { changes[index - 1].at }

    // This is the count from there to the next change.
    invariant times == changes[..index].sum(done => done.amount)

    // The proof passes without this, but only by a long search.
    invariant every spot in spots { has_true_count(diary, spot, query, curb) }

    invariant every id: StreetId, other: Side, at: Int {
      times_spotted(spots, id, other, at) == Int(
        id == street
          and other == side
          and at < from
          and times_missed(diary, query, curb, side, at) >= query.min_times
      )
    }

    to = change.at
    prove every at in from..to { times == times_missed(diary, query, curb, side, at) } by {
      count_between_changes(changes, index, at)
    }

    if from < to and times >= query.min_times {
      prove times_missed(diary, query, curb, side, from) == times
      add_spot(edit spots, MissedSpot { stretch: Stretch { street, side, from, to }, times })
    }

    from = to
    times += change.amount
  }

  prove every at: Int { at < from or miss_count(changes, at) == 0 }

  spots
}

// A point at which the number of misses changes.
data CountChange { at: Int, amount: Int }

// The number of misses that the changes give the centimeter at `at`.
spec fn miss_count(changes: [CountChange], at: Int) -> Int {
  changes.sum(change => if change.at <= at { change.amount } else { 0 })
}

// Between two changes, the count is what those before have added.
proof fn count_between_changes(changes: [CountChange], count: Size, at: Int) {
  require count <= changes.size
  require every change in changes[..count] { change.at <= at }
  require every change in changes[count..] { change.at > at }
  claim miss_count(changes, at) == changes[..count].sum(change => change.amount)
}

// Returns where the number of misses changes, in order. It replays the rounds on a curb that
// nothing else sweeps. Whatever a round passed, and left due, is a miss that counts.
fn count_all_misses(diary: Diary, side: Side, curb: Strip, query: MissQuery) -> List<CountChange> {
  proved require diary.fits(curb.length)
  claim result.sum(change => change.amount) == 0
  claim every later, next in result {
    every change in result[..later] { change.at <= next.at }
  }

  claim every at: Int {
    miss_count(result, at) == times_missed(diary, query, curb, side, at)
  }

  // A round from before the query can still excuse a miss in it.
  longest_wait = curb.longest_frequency()
  days = diary.days().filter(day => query.first_day - longest_wait < day <= query.last_day).sorted()

  var replayed = curb, changes = List<CountChange>()
  replayed.update(0, curb.length, status => Status { ..status, last_swept: none })
  for index, day in days {
    invariant replayed.length == curb.length and changes.sum(change => change.amount) == 0
    invariant every at, cell in replayed.cells() {
      cell.every_days == curb.cells()[at].every_days
        and is_last_sweep(diary, cell.last_swept, days[..index], side, at)
    }

    invariant every at: Int {
      miss_count(changes, at) == days[..index].count(
        done => done >= query.first_day and is_missed_when_due(diary, done, curb, side, at)
      )
    }

    round = diary.round_on(day)
    replayed = replayed.after_sweeps(round.swept, side, day)
    if day < query.first_day { continue }

    prove every at, cell in replayed.cells() {
      is_last_sweep(diary, cell.last_swept, days[..index + 1], side, at)
    }

    prove every at, cell in replayed.cells() {
      is_missed_when_due(diary, day, curb, side, at)
        == (round.passed.has(side, at) and cell.is_due(day))
    }

    count_due_marks(edit changes, round.passed, side, replayed, day)
  }

  prove every at: Int {
    miss_count(changes, at) == times_missed(diary, query, curb, side, at)
  } by {
    only_rounds_miss(diary, query, curb, side, at)
  }

  changes.sort_by_int(change => change.at)
  changes
}

// Whether `last` is the latest of these days on which a centimeter was swept.
spec fn is_last_sweep(diary: Diary, last: Day?, days: [Day], side: Side, at: Int) -> Bool {
  (if last is some(day) { days.has(day) and diary.outcome(day, side, at) is :swept })
    and every day in days {
      if diary.outcome(day, side, at) is :swept { last is some(latest) and day <= latest }
    }
}

// To count misses, it's enough to go through the days that had a round.
proof fn only_rounds_miss(diary: Diary, query: MissQuery, curb: Strip, side: Side, at: Int) {
  spec (days, first, last) = (diary.days(), query.first_day, query.last_day)

  decreases last - first

  claim times_missed(diary, query, curb, side, at)
    == days.count(day => first <= day <= last and is_missed_when_due(diary, day, curb, side, at))

  prove days.count(day => day == last and is_missed_when_due(diary, day, curb, side, at))
    == Int(is_missed_when_due(diary, last, curb, side, at))
  if first < last {
    only_rounds_miss(diary, MissQuery { ..query, last_day: last - 1 }, curb, side, at)
  }
}

// Counts one miss wherever a side is marked, and is due on that day.
fn count_due_marks(
  edit changes: List<CountChange>,
  marks: Marks,
  side: Side,
  curb: Strip,
  day: Day,
) {
  proved require marks.fits(curb.length)
  claim changes.sum(change => change.amount) == (old changes).sum(change => change.amount)
  claim every at: Int {
    miss_count(changes, at)
      == miss_count(old changes, at) + Int(marks.has(side, at) and curb.cells()[at].is_due(day))
  } by {
    marks.marks_once(side, at)
  }

  for index, mark in marks.items {
    invariant every at: Int {
      miss_count(changes, at)
        == miss_count(old changes, at)
          + if curb.cells().get(at) is some(cell) and cell.is_due(day) {
            marks.items[..index].count(done => done.covers(side, at))
          } else {
            0
          }
    }

    if mark.side != side { continue }

    spec before = changes
    spans = curb.spans_over(mark.from, mark.to)
    for count, span in spans {
      invariant every at: Int {
        miss_count(changes, at)
          == miss_count(before, at)
            + if mark.covers(side, at) and curb.cells()[at].is_due(day) {
              spans[..count].count(done => done.from <= at < done.to)
            } else {
              0
            }
      }

      if span.status.is_due(day) {
        count_miss(edit changes, max(span.from, mark.from), min(span.to, mark.to))
      }
    }
  }
}

// Counts one miss in from..to. Stretches that touch share their changes, for less to sort.
fn count_miss(edit changes: List<CountChange>, from: Int, to: Int) {
  proved require from <= to
  claim changes.sum(change => change.amount) == (old changes).sum(change => change.amount)
  claim every at: Int {
    miss_count(changes, at) == miss_count(old changes, at) + Int(from <= at < to)
  }

  if changes.last() == CountChange { at: from, amount: -1 } {
    changes.pop()
  } else {
    changes.push(CountChange { at: from, amount: 1 })
  }

  changes.push(CountChange { at: to, amount: -1 })
}

// A car never parks in just the same place twice, so neighbors with different counts are one spot.
fn add_spot(edit spots: List<MissedSpot>, spot: MissedSpot) {
  proved require spot.stretch.from < spot.stretch.to
  proved require every other in spots {
    other.stretch.street == spot.stretch.street
      and other.stretch.side == spot.stretch.side
      and other.stretch.from < other.stretch.to
  }

  claim every id: StreetId, side: Side, at: Int {
    times_spotted(spots, id, side, at)
      == times_spotted(old spots, id, side, at) + Int(spot.stretch.covers(id, side, at))
  }

  if edit spots.last() is some(last) and last.stretch.to == spot.stretch.from {
    last.stretch.to = spot.stretch.to
    last.times = max(last.times, spot.times)
  } else {
    spots.push(spot)
  }
}
