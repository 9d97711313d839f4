// Plans runs from the yard and back, which a driver can follow block by block.

import ./blocks { BlockMap, Leg, Move, Place, is_true_of, times_swept }
import ./places { JunctionId, Side, StreetId }
import ./router { Choice, Router }
import ./street { Section, Street, times_listed }

pub data RunOptions {
  // The junction at which each run starts and ends.
  yard: JunctionId,
  // The most that a run may drive, in centimeters.
  max_distance: Int,
  // A run is worthwhile if it has at least this many centimeters of overdue curb, besides slivers.
  min_length: Int,
  // A block side is worth a visit if it has at least this many centimeters of overdue curb. If it
  // has less, its stretches are slivers, and a run only sweeps them if it's passing anyway.
  min_visit_length: Int = 0,
}

pub data Run {
  // How far it drives, in centimeters.
  distance: Int,
  // How many centimeters of overdue curb it sweeps, including slivers.
  length: Int,
  // Each block that it drives, in order.
  legs: List<Leg>,
}

pub spec fn Run.adds_up(self) -> Bool {
  @distance == @legs.sum(leg => max(leg.leaves_at - leg.enters_at, leg.enters_at - leg.leaves_at))
    and @length
      == @legs.sum(leg => leg.sections.sum(section => section.stretch.to - section.stretch.from))
}

// Why curb is left over. It's not worthwhile if it was in a run that had too little overdue curb.
// It's too short if it's a sliver that no run sweeps, whether or not one could reach it.
pub type Reason = out_of_reach | not_worthwhile | too_short

pub data LeftOver { section: Section, reason: Reason }

pub data Plan {
  // The version of the map that its distances are on. Give this when you report a run.
  map_version: Int,
  // The first has the curb that fell due earliest, leaving slivers aside.
  runs: List<Run>,
  // The overdue curb that's in none of the runs, in order of street, side and distance.
  left_over: List<LeftOver>,
}

// These count the sections that include a centimeter.

spec fn Run.times_listed(self, id: StreetId, side: Side, at: Int) -> Int {
  @legs.sum(leg => times_listed(leg.sections, id, side, at))
}

pub spec fn times_in_runs(runs: [Run], id: StreetId, side: Side, at: Int) -> Int {
  runs.sum(run => run.times_listed(id, side, at))
}

pub spec fn times_left_over(left_over: [LeftOver], id: StreetId, side: Side, at: Int) -> Int {
  left_over.count(left => left.section.stretch.covers(id, side, at))
}

// Returns the worthwhile runs, and the curb that's left over.
pub fn make_runs(
  overdue: [Section],
  map: BlockMap,
  yard: Place,
  options: RunOptions,
) -> (List<Run>, List<LeftOver>) {
  proved require every section in overdue { is_true_of(section, map.streets) }
  claim every run in result.0 {
    run.adds_up()
      and run.distance <= options.max_distance
      and run.length >= options.min_length
      and every leg in run.legs { leg.is_sound(map.streets) }
  }

  claim every left in result.1 { is_true_of(left.section, map.streets) }
  claim every id: StreetId, side: Side, at: Int {
    times_in_runs(result.0, id, side, at) + times_left_over(result.1, id, side, at)
      == times_listed(overdue, id, side, at)
  }

  drives = map.drives()
  var sweeps = map.sweeps(overdue)
  var slivers = sweeps.filter(sweep => sweep.leg.length() < options.min_visit_length)
  sweeps.retain(sweep => sweep.leg.length() >= options.min_visit_length)

  var router = Router(map.place_limit(), drives, sweeps, yard, options.max_distance)
  var runs = List<Run>(), left_over = List<LeftOver>()
  while router.next_route() is some(route) {
    invariant every left in left_over { is_true_of(left.section, map.streets) }
    invariant every id: StreetId, side: Side, at: Int {
      times_in_runs(runs, id, side, at)
          + times_left_over(left_over, id, side, at)
          + times_swept(sweeps, id, side, at)
          + times_swept(slivers, id, side, at)
        == times_listed(overdue, id, side, at)
    }

    run = follow(route, drives, edit sweeps, yard, map.streets)
    if run.distance > options.max_distance { panic("a route is within the limit") }

    if run.length >= options.min_length {
      runs.push(run)
    } else {
      left_over.append(leave(run.legs, :not_worthwhile))
    }
  }

  left_over.append(leave(sweeps.map(sweep => sweep.leg), :out_of_reach))
  runs.sort_by_int(run => run.earliest_deadline())

  // This comes after the runs are settled, so slivers have no say in them.
  sweep_in_passing(edit runs, edit slivers)
  left_over.append(leave(slivers.map(sliver => sliver.leg), :too_short))
  left_over.sort_by(left => left.section.stretch.key(left.section.stretch.from))
  (runs, left_over)
}

// Makes a run of a route. Its sections are moved out of `sweeps`, so that no other run has them.
fn follow(
  route: [Choice],
  drives: [Move],
  edit sweeps: [Move],
  yard: Place,
  streets: ProofOnly<Map<StreetId, Street>>,
) -> Run {
  proved require every drive in drives {
    drive.leg.sections.is_empty() and drive.leg.is_sound(streets)
  }

  proved require every sweep in sweeps { sweep.leg.is_sound(streets) }
  claim result.adds_up() and every leg in result.legs { leg.is_sound(streets) }
  claim every sweep in sweeps { sweep.leg.is_sound(streets) }
  claim every id: StreetId, side: Side, at: Int {
    result.times_listed(id, side, at) + times_swept(sweeps, id, side, at)
      == times_swept(old sweeps, id, side, at)
  }

  var run = Run { distance: 0, length: 0, legs: [] }, place = yard
  for choice in route {
    invariant every id: StreetId, side: Side, at: Int {
      run.times_listed(id, side, at) + times_swept(sweeps, id, side, at)
        == times_swept(old sweeps, id, side, at)
    }

    Move { leg, start, end } = match choice {
      :drive(index) => drives[index]
      :sweep(index) => take_sections(edit sweeps[index])
    }

    if start != place { panic("each move starts where the last one ended") }
    place = end
    run.distance += leg.distance()
    run.length += leg.length()
    run.legs.push(leg)
  }

  if place != yard { panic("a route ends at the yard") }
  run
}

// Moves slivers onto the first leg that can sweep them. A leg sweeps one side at most, so that's a
// leg on their course that has no other curb.
fn sweep_in_passing(edit runs: [Run], edit slivers: [Move]) {
  var on_course = Map<(StreetId, Int, Int), List<Size>>()
  for index, sliver in slivers { on_course.get_or_insert(sliver.leg.course(), []).push(index) }

  for edit run in runs {
    for edit leg in run.legs {
      if not leg.sections.is_empty() { continue }

      sides = on_course.get(leg.course()) else continue
      side = sides.first_where(index => not slivers[index].leg.sections.is_empty()) else continue
      leg.sections = take_sections(edit slivers[side]).leg.sections
      run.length += leg.length()
    }
  }
}

fn take_sections(edit sweep: Move) -> Move {
  replace(edit sweep, Move { ..sweep, leg: Leg { ..sweep.leg, sections: [] } })
}

fn leave(legs: [Leg], reason: Reason) -> List<LeftOver> {
  claim every left in result {
    any leg in legs { leg.sections.has(left.section) }
  }

  claim every id: StreetId, side: Side, at: Int {
    times_left_over(result, id, side, at)
      == legs.sum(leg => times_listed(leg.sections, id, side, at))
  }

  legs.flat_map(leg => leg.sections.map(section => LeftOver { section, reason }))
}

fn Run.earliest_deadline(self) -> Int {
  deadlines = @legs.flat_map(leg => leg.sections.map(section => section.status.deadline()))
  deadlines.min() else panic("a run sweeps something")
}
