// Compares each kind of answer that the library gives with the model's, at one point in a history.

import ../../curbs { Coverage }
import ../../src/blocks { Leg }
import ../../src/missed_spots { MissQuery }
import ../../src/places { Side, Stretch }
import ../../src/runs { Plan, Run, RunOptions }
import ../../src/status { Day, Status }
import ../../src/street { Section }
import ../../src/trips { TripOptions }
import ./examples { centimeters }
import ./history { History, day_count }
import ./model { Cell }
import ./run_model { ModelRun, Spot, drive, junction_limit, model_plan, sliver_spots }

// Lists each centimeter, and checks that no section is empty or is cut in two for no reason.
fn statuses(sections: [Section]) -> List<(Stretch, Status)> {
  for index, Section { stretch, status } in sections {
    expect stretch.from < stretch.to
    if sections.get(index + 1) is some(next) and next.status == status {
      expect next.stretch != Stretch { ..stretch, from: stretch.to, to: next.stretch.to }
    }
  }

  sections.flat_map(section => centimeters(section.stretch).map(place => (place, section.status)))
}

// Lists the model's centimeters in the order of the library's answers.
fn cells(history: History) -> List<(Stretch, Cell)> {
  var cells = List<(Stretch, Cell)>()
  for street in history.model.roads.keys().sorted() {
    for side in Side.all {
      for at, cell in history.model.roads[street].curb(side) {
        cells.push((Stretch { street, side, from: at, to: at + 1 }, cell))
      }
    }
  }

  cells
}

fn statuses_where(history: History, is_wanted: fn(Cell) -> Bool) -> List<(Stretch, Status)> {
  wanted = cells(history).filter(((_, cell)) => is_wanted(cell))
  wanted.map(
    ((place, cell)) => (place, Status { last_swept: cell.last_swept, every_days: cell.every_days })
  )
}

pub fn compare_statuses(history: History, today: Day) {
  sections = history.model.roads.keys().sorted().flat_map(id => history.city.sections(id))
  expect statuses(sections) == statuses_where(history, _ => true)
  expect statuses(history.city.overdue(today))
    == statuses_where(history, cell => cell.is_overdue(today))
  expect history.city.swept_length()
    == cells(history).count(((_, cell)) => cell.last_swept is not none)
  expect history.city.map_version() == history.model.version
}

pub fn compare_misses(edit history: History) {
  (first_day, last_day) = (i32(history.rng.below(3)), i32(day_count - history.rng.below(4)))
  min_times = 1 + history.rng.below(2)
  var times = Map<Stretch, Int>()
  for (place, cell) in cells(history) {
    missed = cell.times_missed(first_day, last_day)
    if missed >= min_times and cell.every_days is not none { times[place] = missed }
  }

  spots = history.city.missed_spots(MissQuery { first_day, last_day, min_times })
  places = spots.flat_map(spot => centimeters(spot.stretch))
  expect places.size == times.size and Set.of(places) == Set.of(times.keys())
  expect spots.map(spot => -spot.times).is_sorted()
  for spot in spots {
    expect centimeters(spot.stretch).map(place => times[place]).max() == spot.times

    // A spot that stopped short of its neighbor would be listed in pieces.
    expect not times.has(Stretch { ..spot.stretch, from: spot.stretch.to, to: spot.stretch.to + 1 })
  }
}

pub fn compare_trips(edit history: History, today: Day) {
  options = TripOptions { max_gap: history.rng.below(8), min_length: history.rng.below(6) }
  var groups = List<List<(Stretch, Status)>>()
  for (place, status) in statuses_where(history, cell => cell.is_overdue(today)) {
    near = history.model.points_near(place, options.max_gap)
    reached = groups.filter(group => group.any(((other, _)) => {
      near.has((other.street, other.from)) or near.has((other.street, other.to))
    }))

    groups.retain(group => not reached.has(group))
    groups.push(reached.flat_map(group => group) + [(place, status)])
  }

  groups.retain(group => group.size >= options.min_length)
  trips = history.city.return_trips(today, options)
  expect trips.map(trip => trip.length) == groups.map(group => Int(group.size)).sorted().reversed()
  for group in groups {
    in_order = group.sorted_by(((place, _)) => (place.street, Int(place.side), place.from))
    expect trips.any(trip => statuses(trip.sections) == in_order)
  }
}

// Lists a leg's centimeters in the order met, provided that its sections are in that order.
fn spots_met(leg: Leg) -> List<Spot> {
  if leg.enters_at < leg.leaves_at {
    statuses(leg.sections)
  } else {
    statuses(leg.sections.reversed()).reversed()
  }
}

fn as_modeled(run: Run) -> ModelRun {
  sweeping = run.legs.filter(leg => not leg.sections.is_empty())
  sweeps = sweeping.map(leg => (leg.street, leg.enters_at, leg.leaves_at, spots_met(leg)))
  ModelRun { distance: run.distance, sweeps }
}

// Each run's distance, and the blocks that it drives.
fn routes(plan: Plan) -> List<(Int, List<Leg>)> {
  plan.runs.map(run => (run.distance, run.legs.map(leg => Leg { ..leg, sections: [] })))
}

pub fn compare_runs(edit history: History, today: Day) {
  (yard, max_distance) =
    (history.rng.below(junction_limit), history.rng.below(1 + history.rng.below(150)))
  options = RunOptions {
    yard,
    max_distance,
    min_length: history.rng.below(1 + history.rng.below(16)),
  }

  compare_plan(history, today, options)

  min_visit_length = 1 + history.rng.below(7)
  compare_plan(history, today, RunOptions { ..options, min_visit_length })
}

fn compare_plan(history: History, today: Day, options: RunOptions) {
  yard = options.yard
  if not history.model.roads.any((_, road) => road.junctions.any(junction => junction.id == yard)) {
    expect history.city.plan_runs(today, options) fails :unknown_junction
    return
  }

  plan = history.city.plan_runs(today, options)
  for run in plan.runs { drive(history.model, run, options) }

  overdue = statuses_where(history, cell => cell.is_overdue(today))
  left_over =
    plan.left_over.flat_map(left => statuses([left.section]).map(spot => (spot, left.reason)))
  expect (plan.runs.map(run => as_modeled(run)), left_over)
    == model_plan(history.model, overdue, options, routes(plan).map(((_, legs)) => legs))
  expect plan.map_version == history.model.version

  // A section that's left over only ends where its status or its block does.
  for left in plan.left_over {
    Section { stretch, status } = left.section
    junctions = history.model.roads[stretch.street].junctions
    expect not junctions.any(junction => stretch.from < junction.at < stretch.to)
    if not junctions.any(junction => junction.at == stretch.to) {
      expect not overdue.has((Stretch { ..stretch, from: stretch.to, to: stretch.to + 1 }, status))
    }
  }

  expect Coverage.load(history.city.save()).plan_runs(today, options) == plan

  // The runs drive just as they would if the slivers weren't overdue.
  var without = copy history.city
  for (curb, _) in sliver_spots(history.model, overdue, options) { without.clear_frequency(curb) }
  plain = without.plan_runs(today, RunOptions { ..options, min_visit_length: 0 })
  expect routes(plan) == routes(plain)
}
