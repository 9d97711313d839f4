// The regular rounds of one street, day by day, and how they follow its edits.

part saving/saved_diary

import bytes { Bytes }
import ./marks { Mark, Marks }
import ./places { Side }
import ./round { Outcome, Round }
import ./scale { Scale }
import ./status { Day }

// Each day is kept apart, so that what a report costs doesn't depend on the other days.
pub type Diary { rounds: Map<Day, Round> = Map() }

pub spec fn Diary.outcome(self, day: Day, side: Side, at: Int) -> Outcome {
  @rounds.get(day)?.outcome(side, at) else :not_passed
}

pub spec fn Diary.fits(self, length: Int) -> Bool {
  every _, round in @rounds { round.fits(length) }
}

pub fn Diary.new() -> Diary { Diary {} }

pub fn Diary.add(edit self, day: Day, sweep: Mark, street_length: Size, longest_miss: Size) {
  require sweep.from <= sweep.to <= street_length
  claim if (old self).fits(street_length) { @fits(street_length) }

  if sweep.from == sweep.to { return }
  @rounds.get_or_insert(day, Round()).add(sweep, street_length, longest_miss)
}

pub fn Diary.days(self) -> List<Day> { @rounds.keys() }

// There has to have been a round that day.
pub fn Diary.round_on(self, day: Day) -> read Round { @rounds[day] }

pub fn Diary.last_round_before(self, day: Day) -> Day? {
  claim if result is some(last) { last < day }
  claim every swept_on: Day, side: Side, at: Int {
    if swept_on < day and @outcome(swept_on, side, at) is :swept {
      result is some(last) and swept_on <= last
    }
  }

  @rounds.keys().filter(other => other < day).max()
}

pub fn Diary.forget_before(edit self, first_kept: Day) {
  @rounds.retain((day, _) => day >= first_kept)
}

pub fn Diary.between(self, from: Size, to: Size) -> Diary {
  require from <= to
  claim result.fits(to - from)
  claim every day: Day, side: Side, at: Size {
    result.outcome(day, side, at)
      == if from + at < to { @outcome(day, side, from + at) } else { :not_passed }
  }

  var rounds = Map<Day, Round>()
  for day, round in @rounds {
    invariant every done: Day, side: Side, at: Size {
      Diary { rounds }.outcome(done, side, at)
        == if from + at < to and not _rest.has(done) {
          @outcome(done, side, from + at)
        } else {
          :not_passed
        }
    }

    inside = round.between(from, to)
    if not inside.is_empty() { rounds[day] = inside }
  }

  Diary { rounds }
}

pub fn Diary.followed_by(self, next: Diary, offset: Size) -> Diary {
  proved require @fits(offset)
  claim every length: Size {
    if next.fits(length) { result.fits(offset + length) }
  }

  claim every day: Day, side: Side, at: Size {
    result.outcome(day, side, at)
      == if at < offset { @outcome(day, side, at) } else { next.outcome(day, side, at - offset) }
  }

  var rounds = @rounds.filter((day, _) => not next.rounds.has(day))
  for day, round in next.rounds {
    // The proof passes without this, but only by a long search.
    invariant every length: Size {
      if next.fits(length) { Diary { rounds }.fits(offset + length) }
    }

    invariant every done: Day, side: Side, at: Size {
      Diary { rounds }.outcome(done, side, at)
        == if _rest.has(done) {
          :not_passed
        } else if at < offset {
          @outcome(done, side, at)
        } else {
          next.outcome(done, side, at - offset)
        }
    }

    rounds[day] = (@rounds.get(day) else Round()).followed_by(round, offset)
  }

  Diary { rounds }
}

pub fn Diary.reversed(self, length: Size) -> Diary {
  claim result.fits(length)
  claim every day: Day, side: Side, at: Size {
    result.outcome(day, side, at) == @outcome(day, side.opposite(), length - 1 - at)
  }

  var rounds = Map<Day, Round>()
  for day, round in @rounds { rounds[day] = round.reversed(length) }

  Diary { rounds }
}

pub fn Diary.remeasured(self, scale: Scale) -> Diary {
  claim if @fits(scale.old_length) { result.fits(scale.new_length) }
  claim every day: Day, side: Side, at: Size {
    any was in scale.source_from(at)..scale.source_to(at) {
      @outcome(day, side, was) == result.outcome(day, side, at)
    }
  } by {
    prove @rounds.has(day)
      or @outcome(day, side, scale.source_from(at)) == result.outcome(day, side, at)
    cases @rounds.has(day)
  }

  var rounds = Map<Day, Round>()
  for day, round in @rounds {
    invariant if @fits(scale.old_length) { Diary { rounds }.fits(scale.new_length) }
    invariant every done: Day, side: Side, at: Size {
      if @rounds.has(done) and not _rest.has(done) {
        rounds.get(done) is some(scaled) and any was in scale.source_from(at)..scale.source_to(at) {
          @outcome(done, side, was) == scaled.outcome(side, at)
        }
      } else {
        not rounds.has(done)
      }
    }

    rounds[day] = round.remeasured(scale)
  }

  Diary { rounds }
}
