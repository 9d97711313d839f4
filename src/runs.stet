// Plans runs from the yard and back, which a driver can follow block by block.

import ./blocks { BlockMap, Course, Leg, Move, Place, times_swept }
import ./places { JunctionId, Side, StreetId, Stretch }
import ./router { Choice, Router }
import ./street { Section, Street, times_listed }

pub data RunOptions {
  // The junction at which each run starts and ends.
  yard: JunctionId,
  // The most that a run may drive, in centimeters.
  max_distance: Int,
  // A run is worthwhile if it has at least this many centimeters of overdue curb, besides slivers.
  min_length: Int,
  // A block side is worth a visit if it has at least this many centimeters of overdue curb. If it
  // has less, its stretches are slivers, and a run only sweeps them if it's passing anyway.
  min_visit_length: Int = 0,
}

pub data Run {
  // How far it drives, in centimeters.
  distance: Int,
  // How many centimeters of overdue curb it sweeps, including slivers.
  length: Int,
  // Each block that it drives, in order.
  legs: List<Leg>,
}

pub spec fn Run.adds_up(self) -> Bool {
  @distance == @legs.sum(leg => max(leg.leaves_at - leg.enters_at, leg.enters_at - leg.leaves_at))
    and @length
      == @legs.sum(leg => leg.sections.sum(section => section.stretch.to - section.stretch.from))
}

spec fn Run.is_sound(self, streets: Map<StreetId, Street>) -> Bool {
  @adds_up() and every leg in @legs { leg.is_sound(streets) }
}

// Why curb is left over. It's not worthwhile if it was in a run that had too little overdue curb.
// It's too short if it's a sliver that no run sweeps, whether or not one could reach it.
pub type Reason = out_of_reach | not_worthwhile | too_short

pub data LeftOver { section: Section, reason: Reason }

// Whether it's only marked as too short if it's shorter than the visit length.
pub spec fn LeftOver.is_marked_fairly(self, options: RunOptions) -> Bool {
  Stretch { from, to, .. } = @section.stretch
  @reason is not :too_short or 0 < to - from < options.min_visit_length
}

pub data Plan {
  // The version of the map that its distances are on. Give this when you report a run.
  map_version: Int,
  // The first has the curb that fell due earliest, leaving slivers aside.
  runs: List<Run>,
  // The overdue curb that's in none of the runs, in order of street, side and distance.
  left_over: List<LeftOver>,
}

// These count the sections that include a centimeter.

spec fn Run.times_listed(self, id: StreetId, side: Side, at: Int) -> Int {
  @legs.sum(leg => times_listed(leg.sections, id, side, at))
}

pub spec fn times_in_runs(runs: [Run], id: StreetId, side: Side, at: Int) -> Int {
  runs.sum(run => run.times_listed(id, side, at))
}

pub spec fn times_left_over(left_over: [LeftOver], id: StreetId, side: Side, at: Int) -> Int {
  left_over.count(left => left.section.stretch.covers(id, side, at))
}

// Returns the worthwhile runs, and the curb that's left over.
pub fn make_runs(
  overdue: [Section],
  map: BlockMap,
  yard: Place,
  options: RunOptions,
) -> (List<Run>, List<LeftOver>) {
  proved require every section in overdue { section.is_true_of(map.streets) }
  claim every run in result.0 {
    run.adds_up()
      and run.distance <= options.max_distance
      and run.length >= options.min_length
      and every leg in run.legs { leg.is_sound(map.streets) }
  }

  claim every left in result.1 {
    left.section.is_true_of(map.streets) and left.is_marked_fairly(options)
  }

  claim every id: StreetId, side: Side, at: Int {
    times_in_runs(result.0, id, side, at) + times_left_over(result.1, id, side, at)
      == times_listed(overdue, id, side, at)
  }

  var sweeps = map.sweeps(overdue)
  var slivers = split_off_slivers(edit sweeps, options.min_visit_length)

  // A sliver is no longer than all of its side's overdue curb.
  prove every sliver in slivers {
    every section in sliver.leg.sections {
      section.stretch.to - section.stretch.from <= total_length(sliver.leg.sections)
    }
  }

  // The runs are settled without the slivers, so those have no say in them.
  var (runs, left_over) = route_runs(sweeps, map, yard, options)
  sweep_in_passing(edit runs, edit slivers, map.streets)
  left_over.append(leave(slivers.map(sliver => sliver.leg), :too_short))
  left_over.sort_by(left => left.section.stretch.key(left.section.stretch.from))
  (runs, left_over)
}

// Returns the worthwhile runs for these sweeps in order, and the curb that those leave.
fn route_runs(
  take sweeps: List<Move>,
  map: BlockMap,
  yard: Place,
  options: RunOptions,
) -> (List<Run>, List<LeftOver>) {
  proved require every sweep in sweeps { sweep.leg.is_sound(map.streets) }
  claim every run in result.0 {
    run.is_sound(map.streets)
      and run.distance <= options.max_distance
      and run.length >= options.min_length
  }

  claim every left in result.1 {
    left.section.is_true_of(map.streets) and left.reason is not :too_short
  }

  claim every id: StreetId, side: Side, at: Int {
    times_in_runs(result.0, id, side, at) + times_left_over(result.1, id, side, at)
      == times_swept(old sweeps, id, side, at)
  }

  drives = map.drives()
  var router = Router(map.place_limit(), drives, sweeps, yard, options.max_distance)
  var runs = List<Run>(), left_over = List<LeftOver>()
  while router.next_route() is some(route) {
    invariant every id: StreetId, side: Side, at: Int {
      times_in_runs(runs, id, side, at)
          + times_left_over(left_over, id, side, at)
          + times_swept(sweeps, id, side, at)
        == times_swept(old sweeps, id, side, at)
    }

    run = follow(route, drives, edit sweeps, yard, map.streets)
    if run.distance > options.max_distance { panic("a route is within the limit") }

    if run.length >= options.min_length {
      runs.push(run)
    } else {
      left_over.append(leave(run.legs, :not_worthwhile))
    }
  }

  left_over.append(leave(sweeps.map(sweep => sweep.leg), :out_of_reach))
  runs.sort_by_int(run => run.earliest_deadline())
  (runs, left_over)
}

// Makes a run of a route. Its sections are moved out of `sweeps`, so that no other run has them.
fn follow(
  route: [Choice],
  drives: [Move],
  edit sweeps: [Move],
  yard: Place,
  streets: ProofOnly<Map<StreetId, Street>>,
) -> Run {
  proved require every drive in drives {
    drive.leg.sections.is_empty() and drive.leg.is_sound(streets)
  }

  proved require every sweep in sweeps { sweep.leg.is_sound(streets) }
  claim result.adds_up() and every leg in result.legs { leg.is_sound(streets) }
  claim every sweep in sweeps { sweep.leg.is_sound(streets) }
  claim every id: StreetId, side: Side, at: Int {
    result.times_listed(id, side, at) + times_swept(sweeps, id, side, at)
      == times_swept(old sweeps, id, side, at)
  }

  var run = Run { distance: 0, length: 0, legs: [] }, place = yard
  for choice in route {
    // What the run gains, the sweeps lose.
    invariant every id: StreetId, side: Side, at: Int {
      run.times_listed(id, side, at) + times_swept(sweeps, id, side, at)
        == times_swept(old sweeps, id, side, at)
    }

    Move { leg, start, end } = match choice {
      :drive(index) => drives[index]
      :sweep(index) => take_sections(edit sweeps[index])
    }

    if start != place { panic("each move starts where the last one ended") }
    place = end
    run.distance += leg.distance()
    run.length += leg.length()
    run.legs.push(leg)
  }

  if place != yard { panic("a route ends at the yard") }
  run
}

fn take_sections(edit sweep: Move) -> Move {
  replace(edit sweep, Move { ..sweep, leg: Leg { ..sweep.leg, sections: [] } })
}

fn leave(legs: [Leg], reason: Reason) -> List<LeftOver> {
  claim every left in result {
    left.reason == reason and any leg in legs { leg.sections.has(left.section) }
  }

  claim every id: StreetId, side: Side, at: Int {
    times_left_over(result, id, side, at)
      == legs.sum(leg => times_listed(leg.sections, id, side, at))
  }

  legs.flat_map(leg => leg.sections.map(section => LeftOver { section, reason }))
}

fn Run.earliest_deadline(self) -> Int {
  deadlines = @legs.flat_map(leg => leg.sections.map(section => section.status.deadline()))
  deadlines.min() else panic("a run sweeps something")
}

spec fn total_length(sections: [Section]) -> Int {
  sections.sum(section => section.stretch.to - section.stretch.from)
}

// Takes out the sweeps that aren't worth a visit, and returns them.
fn split_off_slivers(edit sweeps: List<Move>, min_visit_length: Int) -> List<Move> {
  claim every sliver in result {
    (old sweeps).has(sliver) and total_length(sliver.leg.sections) < min_visit_length
  }

  claim every sweep in sweeps {
    (old sweeps).has(sweep) and total_length(sweep.leg.sections) >= min_visit_length
  }

  claim every id: StreetId, side: Side, at: Int {
    times_swept(result, id, side, at) + times_swept(sweeps, id, side, at)
      == times_swept(old sweeps, id, side, at)
  }

  slivers = sweeps.filter(sweep => sweep.leg.length() < min_visit_length)
  sweeps.retain(sweep => sweep.leg.length() >= min_visit_length)
  slivers
}

// The positions of the slivers on each course. A one-way block can have two, and its left is first.
type SliverIndex = Map<Course, List<Size>>

spec fn is_index_of(on_course: SliverIndex, slivers: [Move]) -> Bool {
  every course, sides in on_course {
    every side in sides { side < slivers.size and slivers[side].leg.course() == course }
  }
}

// Whether it drives the same blocks as the other, and still sweeps whatever that did.
spec fn Run.only_adds_to(self, other: Run) -> Bool {
  @distance == other.distance
    and @length >= other.length
    and @legs.size == other.legs.size
    and every index, leg in other.legs {
      @legs[index].course() == leg.course() and (leg.sections.is_empty() or @legs[index] == leg)
    }
}

// Moves slivers onto the first leg that can sweep them.
fn sweep_in_passing(
  edit runs: [Run],
  edit slivers: [Move],
  streets: ProofOnly<Map<StreetId, Street>>,
) {
  proved require every run in runs { run.is_sound(streets) }
  proved require every sliver in slivers { sliver.leg.is_sound(streets) }

  // A sliver never makes a run drive any farther.
  claim every index, run in runs {
    run.only_adds_to((old runs)[index]) and run.is_sound(streets)
  }

  claim are_whole_or_taken(slivers, old slivers)
  claim every id: StreetId, side: Side, at: Int {
    times_in_runs(runs, id, side, at) + times_swept(slivers, id, side, at)
      == times_in_runs(old runs, id, side, at) + times_swept(old slivers, id, side, at)
  }

  var on_course = SliverIndex()
  for index, sliver in slivers {
    invariant is_index_of(on_course, slivers)

    on_course.get_or_insert(sliver.leg.course(), []).push(index)
  }

  for edit run in runs {
    // What the runs gain, the slivers lose.
    invariant every id: StreetId, side: Side, at: Int {
      times_in_runs(runs, id, side, at) + times_swept(slivers, id, side, at)
        == times_in_runs(old runs, id, side, at) + times_swept(old slivers, id, side, at)
    }

    run.take_slivers(edit slivers, on_course, streets)
  }
}

fn Run.take_slivers(
  edit self,
  edit slivers: [Move],
  on_course: SliverIndex,
  streets: ProofOnly<Map<StreetId, Street>>,
) {
  proved require @is_sound(streets) and is_index_of(on_course, slivers)
  proved require every sliver in slivers { sliver.leg.is_sound(streets) }
  claim @only_adds_to(old self) and @is_sound(streets) and are_whole_or_taken(slivers, old slivers)
  claim every id: StreetId, side: Side, at: Int {
    @times_listed(id, side, at) + times_swept(slivers, id, side, at)
      == (old self).times_listed(id, side, at) + times_swept(old slivers, id, side, at)
  }

  for index in 0..@legs.size {
    invariant @only_adds_to(old self)
      and @is_sound(streets)
      and are_whole_or_taken(slivers, old slivers)
    invariant every id: StreetId, side: Side, at: Int {
      @times_listed(id, side, at) + times_swept(slivers, id, side, at)
        == (old self).times_listed(id, side, at) + times_swept(old slivers, id, side, at)
    }

    // A leg sweeps one side at most.
    if not @legs[index].sections.is_empty() { continue }

    sides = on_course.get(@legs[index].course()) else continue
    first = sides.first_where(side => not slivers[side].leg.sections.is_empty()) else continue
    @sweep_on(index, take_sections(edit slivers[first]).leg)
  }
}

// Puts a leg that sweeps in the place of one that only drives.
fn Run.sweep_on(edit self, index: Size, take leg: Leg) {
  proved require index < @legs.size and @adds_up()
  proved require @legs[index].sections.is_empty() and @legs[index].course() == leg.course()
  proved require every section in leg.sections { section.stretch.from <= section.stretch.to }
  claim @adds_up() and @only_adds_to(old self)
  claim every at, each in @legs {
    each == if at == index { leg } else { (old @legs)[at] }
  }

  claim every id: StreetId, side: Side, at: Int {
    @times_listed(id, side, at)
      == (old self).times_listed(id, side, at) + times_listed(leg.sections, id, side, at)
  }

  @length += leg.length()
  @legs[index] = leg
}

// Whether each is as it was, or has had all of its sections taken.
spec fn are_whole_or_taken(slivers: [Move], before: [Move]) -> Bool {
  slivers.size == before.size and every index, sliver in slivers {
    sliver.leg.course() == before[index].leg.course()
      and (sliver.leg.sections.is_empty() or sliver.leg.sections == before[index].leg.sections)
  }
}
