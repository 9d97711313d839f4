// Takes the library and the model through the same random history, and compares all their answers.

import random
import ../curbs { Coverage, Report }
import ../src/blocks { Leg }
import ../src/diary { MissQuery }
import ../src/places { Side, Stretch, max_length }
import ../src/runs { Plan, Run, RunOptions }
import ../src/status { Day, Frequency, Status }
import ../src/street { Section }
import ../src/traffic { Traffic }
import ../src/trips { TripOptions }
import ./helpers/saves { saved_by_first_version }
import ./helpers/model { Cell, Model, longest_miss }
import ./helpers/run_model { ModelRun, Spot, drive, junction_limit, model_plan, sliver_spots }

const day_count = 8

type Trial {
  rng: random.Rng,
  city: Coverage,
  model: Model = Model {},
  // The length of each street, in each version of the map.
  maps: List<Map<Int, Int>> = [Map()],
  reports: List<Report> = [],
}

fn Trial.any_street(edit self, version: Int) -> (Int, Int) {
  ids = @maps[version].keys()
  id = ids[@rng.below(ids.size)]
  (id, @maps[version][id])
}

fn Trial.any_stretch(edit self, version: Int) -> Stretch {
  (street, length) = @any_street(version)
  side = Side.all[@rng.below(2)]
  Stretch { street, side, from: @rng.below(length + 1), to: @rng.below(length + 1) }
}

// It's the lowest, so that the ids of joined streets come back.
fn Trial.unused_id(self) -> Int {
  var id = 0
  while @model.roads.has(id) { id += 1 }
  id
}

fn Trial.add_street(edit self, junction_count: Int = 4) {
  (id, length) = (@unused_id(), 1 + @rng.below(14))
  (start, end) = (@rng.below(junction_count), @rng.below(junction_count))
  @city.add_street(id, length, start, end)
  @model.add_street(id, length, start, end)
  @remember_map()
}

fn Trial.add_junction(edit self) {
  (id, length) = @any_street(@model.version)
  (at, junction) = (@rng.below(length + 1), @rng.below(8))
  @city.add_junction(id, at, junction)
  @model.add_junction(id, at, junction)
}

fn Trial.set_traffic(edit self) {
  (id, _) = @any_street(@model.version)
  traffic = Traffic.all[@rng.below(3)]
  @city.set_traffic(id, traffic)
  @model.roads[id].traffic = traffic
}

fn Trial.edit_street(edit self) {
  (id, length) = @any_street(@model.version)
  match @rng.below(4) {
    0 => {
      if length == 1 { return }
      (cut, junction, new_id) = (1 + @rng.below(length - 1), @rng.below(8), @unused_id())
      @city.split(id, cut, junction, new_id)
      @model.split(id, cut, junction, new_id)
    }
    1 => {
      next_id = @model.roads.keys().first_where(other => {
        other != id and @model.roads[other].start == @model.roads[id].end
      }) else return

      if @model.roads[id].traffic != @model.roads[next_id].traffic {
        expect @city.join(id, next_id) fails :traffic_differs
        @city.set_traffic(next_id, @model.roads[id].traffic)
      }

      @city.join(id, next_id)
      @model.join(id, next_id)
    }
    2 => {
      @city.reverse(id)
      @model.reverse(id)
    }
    else => {
      new_length = 1 + @rng.below(14)
      @city.remeasure(id, new_length)
      @model.remeasure(id, new_length)
    }
  }

  @remember_map()
}

fn Trial.remember_map(edit self) {
  @maps.push(Map.of_pairs(@model.roads.map((id, road) => (id, road.left.size))))
}

fn Trial.set_frequency(edit self) {
  stretch = @any_stretch(@model.version)
  every_days = Frequency.of(i32(@rng.below(5)))
  if every_days is some(days) {
    @city.set_frequency(stretch, days)
  } else {
    @city.clear_frequency(stretch)
  }

  @model.set_frequency(stretch, every_days)
}

fn Trial.report(edit self, map_version: Int) {
  (stretch, day) = (@any_stretch(map_version), i32(@rng.below(day_count)))
  is_return_trip = @rng.below(5) == 0
  report = Report { stretch, day, map_version, is_return_trip }
  @city.report(report, day_count)
  @reports.push(report)
  @model.report(stretch, day, map_version)
  if not is_return_trip { @model.note_round(stretch, day, map_version) }
}

// Early days are likelier, so that most histories go on to have misses.
fn Trial.forget_misses(edit self) {
  day = i32(@rng.below(1 + @rng.below(day_count + 2)))
  @city.forget_misses_before(day)
  @model.forget_misses_before(day)
}

// Returns a number that's just outside low..=high, or as far outside as it can be.
fn Trial.outside(edit self, low: Int, high: Int) -> Int {
  [low - 1, high + 1, Int.min_value(), Int.max_value()][@rng.below(4)]
}

// Returns an id that isn't on a version of the map, though it may be on an earlier or later one.
fn Trial.absent_street(edit self, version: Int) -> Int {
  var id = @rng.below(4)
  while @maps[version].has(id) { id += 1 }
  id
}

fn Trial.overlong_stretch(edit self, version: Int) -> Stretch {
  stretch = @any_stretch(version)
  at = @outside(0, @maps[version][stretch.street])
  if @rng.below(2) == 0 { Stretch { ..stretch, from: at } } else { Stretch { ..stretch, to: at } }
}

fn Trial.try_bad_edits(edit self) {
  (id, length) = @any_street(@model.version)
  (other, _) = @any_street(@model.version)
  absent = @absent_street(@model.version)
  expect @city.add_street(id, 5, 0, 1) fails :street_exists
  expect @city.add_street(absent, @outside(1, max_length), 0, 1) fails :bad_length
  expect @city.add_junction(absent, 0, 1) fails :unknown_street
  expect @city.add_junction(id, @outside(0, length), 1) fails :outside_street
  expect @city.set_traffic(absent, :two_way) fails :unknown_street
  expect @city.split(absent, 1, 1, @unused_id()) fails :unknown_street
  expect @city.split(id, @outside(1, length - 1), 1, absent) fails :outside_street
  if length > 1 { expect @city.split(id, 1, 1, other) fails :street_exists }

  expect @city.join(id, absent) fails :unknown_street
  expect @city.join(absent, id) fails :unknown_street
  if other == id or @model.roads[other].start != @model.roads[id].end {
    expect @city.join(id, other) fails :not_end_to_start
  }

  expect @city.reverse(absent) fails :unknown_street
  expect @city.remeasure(absent, 5) fails :unknown_street
  expect @city.remeasure(id, @outside(1, max_length)) fails :bad_length
}

fn Trial.try_bad_frequencies(edit self) {
  (stretch, overlong) = (@any_stretch(@model.version), @overlong_stretch(@model.version))
  absent = Stretch { ..stretch, street: @absent_street(@model.version) }
  expect @city.set_frequency(stretch, i32(-@rng.below(2))) fails :bad_frequency
  expect @city.set_frequency(overlong, 1) fails :outside_street
  expect @city.set_frequency(absent, 1) fails :unknown_street
  expect @city.clear_frequency(overlong) fails :outside_street
  expect @city.clear_frequency(absent) fails :unknown_street
}

// Each of these is judged on the map that it names, and may fit the current one.
fn Trial.try_bad_reports(edit self) {
  map_version = 1 + @rng.below(@model.version)
  good = Report { stretch: @any_stretch(map_version), day: day_count, map_version }
  overlong = Report { ..good, stretch: @overlong_stretch(map_version) }
  absent = Report {
    ..good,
    stretch: Stretch { ..good.stretch, street: @absent_street(map_version) },
  }

  unmapped = Report { ..good, map_version: @outside(0, @model.version) }
  expect @city.report(good, day_count - 1) fails :future_date
  expect @city.report(overlong, day_count) fails :outside_street
  expect @city.report(absent, day_count) fails :unknown_street
  expect @city.report(Report { ..good, map_version: 0 }, day_count) fails :unknown_street
  expect @city.report(unmapped, day_count) fails :unknown_version
}

fn Trial.try_bad_calls(edit self) {
  saved = @city.save()
  @try_bad_edits()
  @try_bad_frequencies()
  @try_bad_reports()
  expect @city.save() == saved
}

fn Trial.step(edit self) {
  match @rng.below(25) {
    0 => @add_street()
    1..=5 => @edit_street()
    6..=9 => @set_frequency()
    10..=14 => @report(1 + @rng.below(@model.version))
    15 => @city = Coverage.load(@city.save())
    16 => @add_junction()
    17 => @forget_misses()
    18..=19 => @try_bad_calls()
    20 => @set_traffic()
    else => @report(@model.version)
  }
}

fn centimeters(stretch: Stretch) -> List<Stretch> {
  List.filled_by(stretch.to - stretch.from, offset => {
    Stretch { ..stretch, from: stretch.from + offset, to: stretch.from + offset + 1 }
  })
}

// Lists each centimeter, and checks that no section is empty or is cut in two for no reason.
fn statuses(sections: [Section]) -> List<(Stretch, Status)> {
  for index, Section { stretch, status } in sections {
    expect stretch.from < stretch.to
    if sections.get(index + 1) is some(next) and next.status == status {
      expect next.stretch != Stretch { ..stretch, from: stretch.to, to: next.stretch.to }
    }
  }

  sections.flat_map(section => centimeters(section.stretch).map(place => (place, section.status)))
}

// Lists the model's centimeters in the order of the library's answers.
fn Trial.cells(self) -> List<(Stretch, Cell)> {
  var cells = List<(Stretch, Cell)>()
  for street in @model.roads.keys().sorted() {
    for side in Side.all {
      for at, cell in @model.roads[street].curb(side) {
        cells.push((Stretch { street, side, from: at, to: at + 1 }, cell))
      }
    }
  }

  cells
}

fn Trial.statuses_where(self, is_wanted: fn(Cell) -> Bool) -> List<(Stretch, Status)> {
  wanted = @cells().filter(((_, cell)) => is_wanted(cell))
  wanted.map(
    ((place, cell)) => (place, Status { last_swept: cell.last_swept, every_days: cell.every_days })
  )
}

fn Trial.compare_statuses(self, today: Day) {
  sections = @model.roads.keys().sorted().flat_map(id => @city.sections(id))
  expect statuses(sections) == @statuses_where(_ => true)
  expect statuses(@city.overdue(today)) == @statuses_where(cell => cell.is_overdue(today))
  expect @city.swept_length() == @cells().count(((_, cell)) => cell.last_swept is not none)
  expect @city.map_version() == @model.version
}

fn Trial.compare_misses(edit self) {
  (first_day, last_day) = (i32(@rng.below(3)), i32(day_count - @rng.below(4)))
  min_times = 1 + @rng.below(2)
  var times = Map<Stretch, Int>()
  for (place, cell) in @cells() {
    missed = cell.times_missed(first_day, last_day)
    if missed >= min_times and cell.every_days is not none { times[place] = missed }
  }

  spots = @city.missed_spots(MissQuery { first_day, last_day, min_times })
  places = spots.flat_map(spot => centimeters(spot.stretch))
  expect places.size == times.size and Set.of(places) == Set.of(times.keys())
  expect spots.map(spot => -spot.times).is_sorted()
  for spot in spots {
    expect centimeters(spot.stretch).map(place => times[place]).max() == spot.times

    // A spot that stopped short of its neighbor would be listed in pieces.
    expect not times.has(Stretch { ..spot.stretch, from: spot.stretch.to, to: spot.stretch.to + 1 })
  }
}

fn Trial.compare_trips(edit self, today: Day) {
  options = TripOptions { max_gap: @rng.below(8), min_length: @rng.below(6) }
  var groups = List<List<(Stretch, Status)>>()
  for (place, status) in @statuses_where(cell => cell.is_overdue(today)) {
    near = @model.points_near(place, options.max_gap)
    reached = groups.filter(group => group.any(((other, _)) => {
      near.has((other.street, other.from)) or near.has((other.street, other.to))
    }))

    groups.retain(group => not reached.has(group))
    groups.push(reached.flat_map(group => group) + [(place, status)])
  }

  groups.retain(group => group.size >= options.min_length)
  trips = @city.return_trips(today, options)
  expect trips.map(trip => trip.length) == groups.map(group => Int(group.size)).sorted().reversed()
  for group in groups {
    in_order = group.sorted_by(((place, _)) => (place.street, Int(place.side), place.from))
    expect trips.any(trip => statuses(trip.sections) == in_order)
  }
}

// Lists a leg's centimeters in the order met, provided that its sections are in that order.
fn spots_met(leg: Leg) -> List<Spot> {
  if leg.enters_at < leg.leaves_at {
    statuses(leg.sections)
  } else {
    statuses(leg.sections.reversed()).reversed()
  }
}

fn as_modeled(run: Run) -> ModelRun {
  sweeping = run.legs.filter(leg => not leg.sections.is_empty())
  sweeps = sweeping.map(leg => (leg.street, leg.enters_at, leg.leaves_at, spots_met(leg)))
  ModelRun { distance: run.distance, sweeps }
}

// Each run's distance, and the blocks that it drives.
fn routes(plan: Plan) -> List<(Int, List<Leg>)> {
  plan.runs.map(run => (run.distance, run.legs.map(leg => Leg { ..leg, sections: [] })))
}

fn Trial.compare_runs(edit self, today: Day) {
  (yard, max_distance) = (@rng.below(junction_limit), @rng.below(1 + @rng.below(150)))
  options = RunOptions { yard, max_distance, min_length: @rng.below(1 + @rng.below(16)) }
  @compare_plan(today, options)
  @compare_plan(today, RunOptions { ..options, min_visit_length: 1 + @rng.below(7) })
}

fn Trial.compare_plan(self, today: Day, options: RunOptions) {
  yard = options.yard
  if not @model.roads.any((_, road) => road.junctions.any(junction => junction.id == yard)) {
    expect @city.plan_runs(today, options) fails :unknown_junction
    return
  }

  plan = @city.plan_runs(today, options)
  for run in plan.runs { drive(@model, run, options) }

  overdue = @statuses_where(cell => cell.is_overdue(today))
  left_over =
    plan.left_over.flat_map(left => statuses([left.section]).map(spot => (spot, left.reason)))
  expect (plan.runs.map(run => as_modeled(run)), left_over)
    == model_plan(@model, overdue, options, routes(plan).map(((_, legs)) => legs))
  expect plan.map_version == @model.version

  // A section that's left over only ends where its status or its block does.
  for left in plan.left_over {
    Section { stretch, status } = left.section
    junctions = @model.roads[stretch.street].junctions
    expect not junctions.any(junction => stretch.from < junction.at < stretch.to)
    if not junctions.any(junction => junction.at == stretch.to) {
      expect not overdue.has((Stretch { ..stretch, from: stretch.to, to: stretch.to + 1 }, status))
    }
  }

  expect Coverage.load(@city.save()).plan_runs(today, options) == plan

  // The runs drive just as they would if the slivers weren't overdue.
  var without = copy @city
  for (curb, _) in sliver_spots(@model, overdue, options) { without.clear_frequency(curb) }
  plain = without.plan_runs(today, RunOptions { ..options, min_visit_length: 0 })
  expect routes(plan) == routes(plain)
}

test "the library agrees with the model" (seed: u64) {
  var trial = Trial { rng: random.new(seed), city: Coverage(longest_miss) }
  trial.add_street()
  for step in 0..72 {
    trial.step()
    today = i32(step % (day_count + 5))
    trial.compare_statuses(today)
    trial.compare_trips(today)
    trial.compare_misses()
    trial.compare_runs(today)
  }
}

// Most histories have too few streets, and too little overdue curb, to give a run much choice.
test "runs in a tangled town agree with the model" (seed: u64) {
  var trial = Trial { rng: random.new(seed), city: Coverage(longest_miss) }
  for _ in 0..12 { trial.add_street(junction_limit) }

  for _ in 0..12 {
    for _ in 0..4 { trial.set_frequency() }
    for _ in 0..4 { trial.report(trial.model.version) }
    trial.set_traffic()
    trial.step()
    for _ in 0..3 { trial.compare_runs(day_count) }
  }
}

// This doesn't ask the model, which could share a mistake in how distances are rounded.
test "a round that skipped nothing has no misses, however it's reported and edited" (seed: u64) {
  var trial = Trial { rng: random.new(seed), city: Coverage(longest_miss) }
  trial.add_street()
  length = trial.city.street_length(0)
  curb = Stretch { street: 0, side: :left, from: 0, to: length }
  trial.city.set_frequency(curb, 1)

  var reports = List<Report>()
  for day in 0..day_count {
    stops = (List.filled_by(3, _ => Int(trial.rng.below(length))) + [0, length]).sorted()
    for index in 1..stops.size {
      stretch = Stretch { ..curb, from: stops[index - 1], to: stops[index] }
      reports.push(Report { stretch, day: i32(day), map_version: 1 })
    }
  }

  trial.rng.shuffle(edit reports)
  for report in reports {
    if trial.rng.below(3) == 0 { trial.edit_street() }
    trial.city.report(report, day_count)
  }

  expect trial.city.missed_spots(MissQuery { first_day: 0, last_day: day_count, min_times: 1 })
    == []
}

// Most histories have too little curb with a frequency, and too few late reports, to test this.
test "late reports on streets that keep changing agree with the model" (seed: u64) {
  var trial = Trial { rng: random.new(seed), city: Coverage(longest_miss) }
  trial.add_street()
  for _ in 0..8 { trial.set_frequency() }

  for _ in 0..20 {
    trial.edit_street()
    trial.set_frequency()
    for _ in 0..6 {
      trial.report(1 + trial.rng.below(trial.model.version))
      trial.compare_statuses(day_count)
    }
  }
}

// This doesn't ask the model either. Prompt reports leave overdue just what was skipped, so the
// late ones can neither clear that nor add to it.
test "the same curb is overdue whether reports come before edits or after them" (seed: u64) {
  var prompt = Trial { rng: random.new(seed), city: Coverage(longest_miss) }
  prompt.add_street()
  for _ in 0..6 { prompt.city.set_frequency(prompt.any_stretch(1), 2) }

  var late = copy prompt
  for _ in 0..12 { prompt.report(1) }

  var rng = random.new(seed +% 1)
  (prompt.rng, late.rng) = (random.new(seed +% 2), random.new(seed +% 2))
  for report in prompt.reports.reversed() {
    if rng.below(3) > 0 {
      prompt.edit_street()
      late.edit_street()
    }

    late.city.report(report, day_count)
  }

  // By then all curb that has a frequency is overdue, and so is listed with its date.
  expect late.city.overdue(2 * day_count) == prompt.city.overdue(2 * day_count)
}

test "repeating reports changes nothing, whatever has happened since" (seed: u64) {
  var trial = Trial { rng: random.new(seed), city: Coverage(longest_miss) }
  trial.add_street()
  for _ in 0..72 {
    trial.step()
    saved = trial.city.save()
    for report in trial.reports { trial.city.report(report, day_count) }
    expect trial.city.save() == saved
  }
}

test "a history that goes on from the first version's save agrees with the model" (seed: u64) {
  var trial = Trial { rng: random.new(seed), city: Coverage(longest_miss) }
  trial.add_street()
  for _ in 0..trial.rng.below(40) { trial.step() }

  trial.city = Coverage.load(saved_by_first_version(trial.city, 0))
  trial.model.load_from_first_version()
  for _ in 0..40 {
    trial.step()
    trial.compare_statuses(day_count)
    trial.compare_misses()
  }
}

// Lists every miss on record, by making all curb daily.
fn Trial.all_misses(edit self) -> Set<(Day, Stretch)> {
  for street, length in @maps[@model.version] {
    for side in Side.all {
      @city.set_frequency(Stretch { street, side, from: 0, to: length }, 1)
    }
  }

  var misses = Set<(Day, Stretch)>()
  for day in i32(0)..day_count {
    for spot in @city.missed_spots(MissQuery { first_day: day, last_day: day, min_times: 1 }) {
      for place in centimeters(spot.stretch) { misses.add((day, place)) }
    }
  }

  misses
}

test "repeating reports adds no miss, whatever an early save has lost" (seed: u64) {
  var trial = Trial { rng: random.new(seed), city: Coverage(longest_miss) }
  trial.add_street()
  for _ in 0..72 { trial.step() }

  // The rule goes by the save's newest sweep, so this keeps that from being rounded away.
  (street, _) = trial.any_street(trial.model.version)
  stretch = Stretch { street, side: :left, from: 0, to: 1 }
  trial.city.report(
    Report { stretch, day: day_count - 1, map_version: trial.model.version },
    day_count,
  )

  trial.city = Coverage.load(saved_by_first_version(trial.city, u32(trial.rng.below(2))))
  trial.model.load_from_first_version()
  for _ in 0..trial.rng.below(4) { trial.edit_street() }

  before = trial.all_misses()
  for report in trial.reports { trial.city.report(report, day_count) }
  expect before.has_all(trial.all_misses())
}
