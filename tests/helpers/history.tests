// Draws a random history of calls, and takes the library and the model through it together.

import random
import ../../curbs { Coverage }
import ../../src/places { Side, Stretch, max_length }
import ../../src/report { Report }
import ../../src/status { Frequency }
import ../../src/traffic { Traffic }
import ./model { Model, longest_miss }

pub const day_count = 8

pub data History {
  rng: random.Rng,
  city: Coverage,
  model: Model = Model {},
  // The length of each street, in each version of the map.
  maps: List<Map<Int, Int>> = [Map()],
  reports: List<Report> = [],
}

pub fn History.new(seed: u64) -> History {
  History { rng: random.new(seed), city: Coverage(longest_miss) }
}

pub fn History.any_street(edit self, version: Int) -> (Int, Int) {
  ids = @maps[version].keys()
  id = ids[@rng.below(ids.size)]
  (id, @maps[version][id])
}

pub fn History.any_stretch(edit self, version: Int) -> Stretch {
  (street, length) = @any_street(version)
  side = Side.all[@rng.below(2)]
  Stretch { street, side, from: @rng.below(length + 1), to: @rng.below(length + 1) }
}

// It's the lowest, so that the ids of joined streets come back.
fn History.unused_id(self) -> Int {
  var id = 0
  while @model.roads.has(id) { id += 1 }
  id
}

pub fn History.add_street(edit self, junction_count: Int = 4) {
  (id, length) = (@unused_id(), 1 + @rng.below(14))
  (start, end) = (@rng.below(junction_count), @rng.below(junction_count))
  @city.add_street(id, length, start, end)
  @model.add_street(id, length, start, end)
  @remember_map()
}

fn History.add_junction(edit self) {
  (id, length) = @any_street(@model.version)
  (at, junction) = (@rng.below(length + 1), @rng.below(8))
  @city.add_junction(id, at, junction)
  @model.add_junction(id, at, junction)
}

pub fn History.set_traffic(edit self) {
  (id, _) = @any_street(@model.version)
  traffic = Traffic.all[@rng.below(3)]
  @city.set_traffic(id, traffic)
  @model.roads[id].traffic = traffic
}

pub fn History.edit_street(edit self) {
  (id, length) = @any_street(@model.version)
  match @rng.below(4) {
    0 => {
      if length == 1 { return }
      (cut, junction, new_id) = (1 + @rng.below(length - 1), @rng.below(8), @unused_id())
      @city.split(id, cut, junction, new_id)
      @model.split(id, cut, junction, new_id)
    }
    1 => {
      next_id = @model.roads.keys().first_where(other => {
        other != id and @model.roads[other].start == @model.roads[id].end
      }) else return

      if @model.roads[id].traffic != @model.roads[next_id].traffic {
        expect @city.join(id, next_id) fails :traffic_differs
        @city.set_traffic(next_id, @model.roads[id].traffic)
      }

      @city.join(id, next_id)
      @model.join(id, next_id)
    }
    2 => {
      @city.reverse(id)
      @model.reverse(id)
    }
    else => {
      new_length = 1 + @rng.below(14)
      @city.remeasure(id, new_length)
      @model.remeasure(id, new_length)
    }
  }

  @remember_map()
}

fn History.remember_map(edit self) {
  @maps.push(Map.of_pairs(@model.roads.map((id, road) => (id, road.left.size))))
}

pub fn History.set_frequency(edit self) {
  stretch = @any_stretch(@model.version)
  every_days = Frequency.of(i32(@rng.below(5)))
  if every_days is some(days) {
    @city.set_frequency(stretch, days)
  } else {
    @city.clear_frequency(stretch)
  }

  @model.set_frequency(stretch, every_days)
}

pub fn History.report(edit self, map_version: Int) {
  (stretch, day) = (@any_stretch(map_version), i32(@rng.below(day_count)))
  is_return_trip = @rng.below(5) == 0
  report = Report { stretch, day, map_version, is_return_trip }
  @city.report(report, day_count)
  @reports.push(report)
  @model.report(stretch, day, map_version)
  if not is_return_trip { @model.note_round(stretch, day, map_version) }
}

// Early days are likelier, so that most histories go on to have misses.
fn History.forget_misses(edit self) {
  day = i32(@rng.below(1 + @rng.below(day_count + 2)))
  @city.forget_misses_before(day)
  @model.forget_misses_before(day)
}

// Returns a number that's just outside low..=high, or as far outside as it can be.
fn History.outside(edit self, low: Int, high: Int) -> Int {
  [low - 1, high + 1, Int.min_value(), Int.max_value()][@rng.below(4)]
}

// Returns an id that isn't on a version of the map, though it may be on an earlier or later one.
fn History.absent_street(edit self, version: Int) -> Int {
  var id = @rng.below(4)
  while @maps[version].has(id) { id += 1 }
  id
}

fn History.overlong_stretch(edit self, version: Int) -> Stretch {
  stretch = @any_stretch(version)
  at = @outside(0, @maps[version][stretch.street])
  if @rng.below(2) == 0 { Stretch { ..stretch, from: at } } else { Stretch { ..stretch, to: at } }
}

fn History.try_bad_edits(edit self) {
  (id, length) = @any_street(@model.version)
  (other, _) = @any_street(@model.version)
  absent = @absent_street(@model.version)
  expect @city.add_street(id, 5, 0, 1) fails :street_exists
  expect @city.add_street(absent, @outside(1, max_length), 0, 1) fails :bad_length
  expect @city.add_junction(absent, 0, 1) fails :unknown_street
  expect @city.add_junction(id, @outside(0, length), 1) fails :outside_street
  expect @city.set_traffic(absent, :two_way) fails :unknown_street
  expect @city.split(absent, 1, 1, @unused_id()) fails :unknown_street
  expect @city.split(id, @outside(1, length - 1), 1, absent) fails :outside_street
  if length > 1 { expect @city.split(id, 1, 1, other) fails :street_exists }

  expect @city.join(id, absent) fails :unknown_street
  expect @city.join(absent, id) fails :unknown_street
  if other == id or @model.roads[other].start != @model.roads[id].end {
    expect @city.join(id, other) fails :not_end_to_start
  }

  expect @city.reverse(absent) fails :unknown_street
  expect @city.remeasure(absent, 5) fails :unknown_street
  expect @city.remeasure(id, @outside(1, max_length)) fails :bad_length
}

fn History.try_bad_frequencies(edit self) {
  (stretch, overlong) = (@any_stretch(@model.version), @overlong_stretch(@model.version))
  absent = Stretch { ..stretch, street: @absent_street(@model.version) }
  expect @city.set_frequency(stretch, i32(-@rng.below(2))) fails :bad_frequency
  expect @city.set_frequency(overlong, 1) fails :outside_street
  expect @city.set_frequency(absent, 1) fails :unknown_street
  expect @city.clear_frequency(overlong) fails :outside_street
  expect @city.clear_frequency(absent) fails :unknown_street
}

// Each of these is judged on the map that it names, and may fit the current one.
fn History.try_bad_reports(edit self) {
  map_version = 1 + @rng.below(@model.version)
  good = Report { stretch: @any_stretch(map_version), day: day_count, map_version }
  overlong = Report { ..good, stretch: @overlong_stretch(map_version) }
  absent = Report {
    ..good,
    stretch: Stretch { ..good.stretch, street: @absent_street(map_version) },
  }

  unmapped = Report { ..good, map_version: @outside(0, @model.version) }
  expect @city.report(good, day_count - 1) fails :future_date
  expect @city.report(overlong, day_count) fails :outside_street
  expect @city.report(absent, day_count) fails :unknown_street
  expect @city.report(Report { ..good, map_version: 0 }, day_count) fails :unknown_street
  expect @city.report(unmapped, day_count) fails :unknown_version
}

fn History.try_bad_calls(edit self) {
  saved = @city.save()
  @try_bad_edits()
  @try_bad_frequencies()
  @try_bad_reports()
  expect @city.save() == saved
}

pub fn History.step(edit self) {
  match @rng.below(25) {
    0 => @add_street()
    1..=5 => @edit_street()
    6..=9 => @set_frequency()
    10..=14 => @report(1 + @rng.below(@model.version))
    15 => @city = Coverage.load(@city.save())
    16 => @add_junction()
    17 => @forget_misses()
    18..=19 => @try_bad_calls()
    20 => @set_traffic()
    else => @report(@model.version)
  }
}
