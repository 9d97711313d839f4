// Where the regular sweepers went on one street on one day, and so which spots they missed.

import ./marks { Mark, Marks }
import ./places { Side }
import ./scale { Scale }

pub type Round {
  pub readonly swept: Marks = Marks.new(),
  // All that was swept, and also the gaps in it that are short enough to be misses. Those are
  // judged when they're reported, so that a later split or join can't turn one into the other.
  pub readonly passed: Marks = Marks.new(),
}
  claim @passed.includes(@swept)

// What a round did at one centimeter.
pub type Outcome = not_passed | missed | swept

pub spec fn Round.outcome(self, side: Side, at: Int) -> Outcome {
  if @swept.has(side, at) { :swept } else if @passed.has(side, at) { :missed } else { :not_passed }
}

pub spec fn Round.fits(self, length: Int) -> Bool { @swept.fits(length) and @passed.fits(length) }

pub fn Round.new() -> Round { Round {} }

// Returns none if anything was swept without being passed.
pub fn Round.of(take swept: Marks, take passed: Marks) -> Round? {
  if passed.includes(swept) { Round { swept, passed } } else { none }
}

pub fn Round.is_empty(self) -> Bool {
  claim every side: Side, at: Int { not result or @outcome(side, at) is :not_passed }

  @passed.items.is_empty()
}

pub fn Round.add(edit self, sweep: Mark, street_length: Size, longest_miss: Size) {
  require sweep.from < sweep.to <= street_length
  claim if (old self).fits(street_length) { @fits(street_length) }

  claim every side: Side, at: Int {
    @swept.has(side, at) == (sweep.covers(side, at) or (old @swept).has(side, at))
  }

  // What's swept wasn't missed, and no other miss is taken away.
  claim every side: Side, at: Int {
    if sweep.covers(side, at) {
      @outcome(side, at) is not :missed
    } else {
      @outcome(side, at) is :missed or (old self).outcome(side, at) is not :missed
    }
  }

  // A new miss is on the sweep's own side, and near it.
  claim every side: Side, at: Int {
    if 0 <= at < street_length
        and @outcome(side, at) is :missed
        and (old self).outcome(side, at) is not :missed {
      side == sweep.side and sweep.from - longest_miss <= at < sweep.to + longest_miss
    }
  }

  // A repeat isn't judged again, since an edit may have moved the street's ends.
  claim if (old @swept).has_all(sweep.side, sweep.from, sweep.to) { self == old self }

  if @swept.includes_mark(sweep) { return }

  var pass = sweep
  if sweep.from <= longest_miss { pass.from = 0 }
  if street_length - sweep.to <= longest_miss { pass.to = u32(street_length) }
  @passed.add(pass, longest_miss)
  @swept.add(sweep, 0)
}

pub fn Round.between(self, from: Size, to: Size) -> Round {
  claim every side: Side, at: Size {
    result.outcome(side, at) == if from + at < to { @outcome(side, from + at) } else { :not_passed }
  }

  Round { swept: @swept.between(from, to), passed: @passed.between(from, to) }
}

pub fn Round.followed_by(self, next: Round, offset: Size) -> Round {
  proved require @fits(offset)
  claim every side: Side, at: Size {
    result.outcome(side, at)
      == if at < offset { @outcome(side, at) } else { next.outcome(side, at - offset) }
  }

  Round {
    swept: @swept.followed_by(next.swept, offset),
    passed: @passed.followed_by(next.passed, offset),
  }
}

pub fn Round.reversed(self, length: Size) -> Round {
  Round { swept: @swept.reversed(length), passed: @passed.reversed(length) }
}

pub fn Round.remeasured(self, scale: Scale) -> Round {
  claim if @fits(scale.old_length) { result.fits(scale.new_length) }
  claim every side: Side, at: Size {
    any was in scale.source_from(at)..scale.source_to(at) {
      @outcome(side, was) == result.outcome(side, at)
    }
  } by {
    prove if result.outcome(side, at) is :not_passed {
      @outcome(side, scale.source_from(at)) is :not_passed
    }
  }

  Round { swept: @swept.remeasured(scale), passed: @passed.remeasured(scale) }
}
