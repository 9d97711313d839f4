// Plans runs on the model in the plainest way, and follows a run's legs as a driver would.

import ../../src/blocks { Leg }
import ../../src/places { Side, Stretch }
import ../../src/runs { Reason, Run, RunOptions }
import ../../src/status { Status }
import ./model { Model }

// The tests' junctions are numbered below this.
pub const junction_limit = 10

const no_way = 1_000_000

// One overdue centimeter.
pub type Spot = (Stretch, Status)

// A drive through a block from one junction to another, and the curb that it sweeps.
data Pass { street: Int, enters_at: Int, leaves_at: Int, start: Int, end: Int, spots: List<Spot> }

// It leaves out the ways between its sweeps, since any shortest one will do.
pub data ModelRun { distance: Int, sweeps: List<(Int, Int, Int, List<Spot>)> }

fn Pass.distance(self) -> Int { (@leaves_at - @enters_at).abs() }

// Returns the drive between two distances, if that's one whole block and goes with the traffic.
fn pass(model: Model, street: Int, enters_at: Int, leaves_at: Int) -> Pass? {
  road = model.roads[street]
  start = try road.junctions.first_where(junction => junction.at == enters_at)
  end = try road.junctions.first_where(junction => junction.at == leaves_at)
  (low, high) = (min(enters_at, leaves_at), max(enters_at, leaves_at))
  if low == high or road.junctions.any(junction => low < junction.at < high) { return none }
  if road.traffic == if enters_at < leaves_at { :end_to_start } else { :start_to_end } {
    return none
  }

  Pass { street, enters_at, leaves_at, start: start.id, end: end.id, spots: [] }
}

fn passes(model: Model, street: Int) -> List<Pass> {
  stops = Set.of(model.roads[street].junctions.map(junction => junction.at)).keys().sorted()
  stops.flat_map(from => stops.filter_map(to => pass(model, street, from, to)))
}

fn Pass.reaches(self, model: Model, curb: Stretch) -> Bool {
  on_its_right: Side = if @enters_at < @leaves_at { :right } else { :left }
  curb.street == @street
    and min(@enters_at, @leaves_at) <= curb.from < curb.to <= max(@enters_at, @leaves_at)
    and (curb.side == on_its_right or model.roads[@street].traffic is not :two_way)
}

// The driving distance from each junction to each other. It's 0 if they're one place.
fn distances(model: Model) -> List<List<Int>> {
  var ways = List.filled(junction_limit, List.filled(junction_limit, no_way))
  for street, road in model.roads {
    for one in passes(model, street) {
      ways[one.start][one.end] = min(ways[one.start][one.end], one.distance())
    }

    for a in road.junctions {
      for b in road.junctions {
        if a.at == b.at { ways[a.id][b.id] = 0 }
      }
    }
  }

  for via in 0..junction_limit {
    for a in 0..junction_limit {
      for b in 0..junction_limit { ways[a][b] = min(ways[a][b], ways[a][via] + ways[via][b]) }
    }
  }

  ways
}

// Lists a pass for each block side that has overdue curb.
fn sides_to_sweep(model: Model, overdue: [Spot]) -> List<Pass> {
  var sides = List<Pass>()
  for street, _ in model.roads {
    for one in passes(model, street) {
      for side in Side.all {
        spots = overdue.filter(((curb, _)) => curb.side == side and one.reaches(model, curb))
        as_met = spots.sorted_by(((curb, _)) => (curb.from - one.enters_at).abs())
        if not spots.is_empty() { sides.push(Pass { ..one, spots: as_met }) }
      }
    }
  }

  sides
}

fn slivers(model: Model, overdue: [Spot], options: RunOptions) -> List<Pass> {
  sides_to_sweep(model, overdue).filter(side => side.spots.size < options.min_visit_length)
}

pub fn sliver_spots(model: Model, overdue: [Spot], options: RunOptions) -> List<Spot> {
  slivers(model, overdue, options).flat_map(side => side.spots)
}

fn ModelRun.spots(self) -> List<Spot> { @sweeps.flat_map(sweep => sweep.3) }

// The tests' days are all 0 or more.
fn fell_due(status: Status) -> Int {
  if (status.last_swept, status.every_days) is (some(last), some(days)) { last + days } else { -1 }
}

// Follows a run's legs, and adds the slivers that it passes while it isn't sweeping anything else.
fn ModelRun.with_slivers(self, legs: [Leg], edit unswept: List<Pass>) -> ModelRun {
  var run = ModelRun { distance: @distance, sweeps: [] }, to_come = @sweeps.reversed()
  for Leg { street, enters_at, leaves_at, .. } in legs {
    driven = (street, enters_at, leaves_at)
    if to_come.last() is some(next) and (next.0, next.1, next.2) == driven {
      run.sweeps.push(next)
      _ = to_come.pop()
      continue
    }

    passed = unswept.filter(side => (side.street, side.enters_at, side.leaves_at) == driven)
    sliver = passed.min_by(side => side.spots[0].0.side is :right) else continue
    run.sweeps.push((street, enters_at, leaves_at, sliver.spots))
    unswept.retain(side => side != sliver)
  }

  expect to_come.is_empty()
  run
}

// Any shortest way will do, so `routes` says which blocks the library's runs drive.
pub fn model_plan(
  model: Model,
  overdue: [Spot],
  options: RunOptions,
  routes: [List<Leg>],
) -> (List<ModelRun>, List<(Spot, Reason)>) {
  ways = distances(model)
  in_slivers = sliver_spots(model, overdue, options)
  var untaken = sides_to_sweep(model, overdue.filter(spot => not in_slivers.has(spot)))
  var made = List<ModelRun>()
  loop {
    var run = ModelRun { distance: 0, sweeps: [] }, here = options.yard
    loop {
      possible = untaken.filter(side => {
        run.distance + ways[here][side.start] + side.distance() + ways[side.end][options.yard]
          <= options.max_distance
      })

      next = possible.min_by(side => {
        (curb, _) = side.spots[0]
        (ways[here][side.start], side.street, curb.side is :right, curb.from)
      }) else break

      run.distance += ways[here][next.start] + next.distance()
      run.sweeps.push((next.street, next.enters_at, next.leaves_at, next.spots))
      untaken.retain(side => side != next)
      here = next.end
    }

    if run.sweeps.is_empty() { break }
    made.push(ModelRun { ..run, distance: run.distance + ways[here][options.yard] })
  }

  var kept = made.filter(run => run.spots().size >= options.min_length)
  kept.sort_by(run => run.spots().map(((_, status)) => fell_due(status)).sorted()[0])
  expect routes.size == kept.size

  var unswept = slivers(model, overdue, options)
  for index, edit run in kept { run = run.with_slivers(routes[index], edit unswept) }

  (in_kept, in_made) = (kept.flat_map(run => run.spots()), made.flat_map(run => run.spots()))
  left_over = overdue.filter(spot => not in_kept.has(spot)).map(spot => {
    if in_slivers.has(spot) { return (spot, Reason.too_short) }
    (spot, if in_made.has(spot) { Reason.not_worthwhile } else { Reason.out_of_reach })
  })

  (kept, left_over)
}

// Checks that a driver can follow the run, without asking how it was chosen.
pub fn drive(model: Model, run: Run, options: RunOptions) {
  ways = distances(model)
  var here = options.yard, driven = 0, swept = 0
  for Leg { street, enters_at, leaves_at, sections } in run.legs {
    next = pass(model, street, enters_at, leaves_at) else panic("that leg can't be driven")
    expect ways[here][next.start] == 0
    for section in sections {
      expect next.reaches(model, section.stretch)
        and section.stretch.side == sections[0].stretch.side
      swept += section.stretch.to - section.stretch.from
    }

    driven += next.distance()
    here = next.end
  }

  expect ways[here][options.yard] == 0
  expect run.distance == driven and driven <= options.max_distance and run.length == swept
}
