// A slow and plain version of the library, which has a record for each centimeter of curb.

import ../../src/places { Side, Stretch }
import ../../src/status { Day, Frequency }
import ../../src/traffic { Traffic }

pub const longest_miss = 3

// What one version of the map calls a centimeter.
pub data Name { version: Int, street: Int, side: Side, at: Int }

// A centimeter keeps every name that it has had, so a late report needs no conversion.
pub data Cell {
  last_swept: Day? = none,
  every_days: Frequency? = none,
  names: List<Name> = [],
  // The days on which a regular round swept it, and those on which one swept it or went around it.
  swept_on: Set<Day> = Set(),
  passed_on: Set<Day> = Set(),
}

pub data Junction { id: Int, at: Int }

// Its junctions include those at its ends.
pub data Road {
  start: Int,
  end: Int,
  junctions: List<Junction>,
  left: List<Cell>,
  right: List<Cell>,
  traffic: Traffic = :two_way,
}

// A centimeter that stands for several former ones, and those of them that had a frequency.
pub data Share { name: Name, parts: List<Cell> }

pub data Model {
  roads: Map<Int, Road> = Map(),
  version: Int = 0,
  forgotten_days: Set<Day> = Set(),
  // Those whose parts all had the same frequency, oldest first.
  shares: List<Share> = [],
  // The newest sweep in the first version's save, if it came from one.
  newest_early_sweep: Day? = none,
}

pub fn Road.curb(self, side: Side) -> edit List<Cell> {
  if side is :left { @left } else { @right }
}

pub fn Cell.is_overdue(self, today: Int) -> Bool {
  @every_days is some(days) and not (@last_swept is some(last) and today <= last + days)
}

fn Name.is_inside(self, stretch: Stretch) -> Bool {
  @street == stretch.street
    and @side == stretch.side
    and min(stretch.from, stretch.to) <= @at < max(stretch.from, stretch.to)
}

fn Cell.is_inside(self, stretch: Stretch, version: Int) -> Bool {
  @names.all(name => name.version != version or name.is_inside(stretch))
}

fn Cell.is_partly_inside(self, stretch: Stretch, version: Int) -> Bool {
  @names.any(name => name.version == version and name.is_inside(stretch))
}

fn Model.publish_map(edit self) {
  @version += 1
  for street, edit road in @roads {
    for side in Side.all {
      for at, edit cell in road.curb(side) {
        cell.names.push(Name { version: @version, street, side, at })
      }
    }
  }
}

pub fn Model.add_street(edit self, id: Int, length: Int, start: Int, end: Int) {
  // On earlier maps it has a name that no report uses, since none of those can have covered it.
  names = List.filled_by(@version + 1, version => Name { version, street: -1, side: :left, at: 0 })
  cells = List.filled(length, Cell { names })
  junctions = [Junction { id: start, at: 0 }, Junction { id: end, at: length }]
  @roads[id] = Road { start, end, junctions, left: cells, right: cells }
  @publish_map()
}

pub fn Model.add_junction(edit self, id: Int, at: Int, junction: Int) {
  @roads[id].junctions.push(Junction { id: junction, at })
}

pub fn Model.split(edit self, id: Int, cut: Int, junction: Int, new_id: Int) {
  @roads[id].junctions.push(Junction { id: junction, at: cut })
  Road { start, end, junctions, left, right, traffic } = copy @roads[id]
  near = junctions.filter(each => each.at <= cut)
  far = junctions.filter(each => each.at >= cut).map(each => Junction { ..each, at: each.at - cut })
  @roads[id] = Road {
    start,
    end: junction,
    junctions: near,
    left: left[..cut],
    right: right[..cut],
    traffic,
  }

  @roads[new_id] = Road {
    start: junction,
    end,
    junctions: far,
    left: left[cut..],
    right: right[cut..],
    traffic,
  }

  @publish_map()
}

pub fn Model.join(edit self, id: Int, next_id: Int) {
  next = @roads.swap_remove(next_id) else panic("the test names a real street")
  edit road = @roads[id]
  road.junctions += next.junctions.map(each => Junction { ..each, at: road.left.size + each.at })
  road.left += next.left
  road.right += next.right
  road.end = next.end
  @publish_map()
}

pub fn Model.reverse(edit self, id: Int) {
  edit road = @roads[id]
  (road.start, road.end) = (road.end, road.start)
  (road.left, road.right) = (road.right.reversed(), road.left.reversed())
  for edit junction in road.junctions { junction.at = road.left.size - junction.at }
  if road.traffic is not :two_way {
    road.traffic = if road.traffic is :start_to_end { :end_to_start } else { :start_to_end }
  }

  @publish_map()
}

pub fn Model.remeasure(edit self, id: Int, length: Int) {
  old_length = @roads[id].left.size
  for edit junction in @roads[id].junctions { junction.at = junction.at * length / old_length }

  for side in Side.all {
    cells = @roads[id].curb(side)
    var scaled = List<Cell>(), sources = Map<Int, List<Cell>>()
    for at, cell in cells {
      sources.get_or_insert(at * length / cells.size, []).push(cell)
      if at * length / cells.size < scaled.size {
        scaled[scaled.size - 1] = shared(scaled[scaled.size - 1], cell)
      } else {
        scaled.push(cell)
      }

      while scaled.size < (at + 1) * length / cells.size { scaled.push(cell) }
    }

    for at, former_cells in sources {
      parts = former_cells.filter(cell => cell.every_days is not none)
      if former_cells.size > 1 and Set.of(parts.filter_map(cell => cell.every_days)).size == 1 {
        @shares.push(Share { name: Name { version: @version + 1, street: id, side, at }, parts })
      }
    }

    @roads[id].curb(side) = scaled
  }

  @publish_map()
}

// The tests' days and frequencies are small, so 100 days are enough to tell which is worse off.
fn shared(a: Cell, b: Cell) -> Cell {
  worst_first = [a, b].sorted_by(cell => {
    var days_clean = 0
    for today in 0..100 {
      if not cell.is_overdue(today) { days_clean += 1 }
    }

    (days_clean, cell.last_swept else -1)
  })

  Cell {
    ..worst_first[0],
    names: Set.of(a.names + b.names).keys(),
    swept_on: a.swept_on.union(b.swept_on),
    passed_on: a.passed_on.union(b.passed_on),
  }
}

pub fn Model.set_frequency(edit self, stretch: Stretch, every_days: Frequency?) {
  for edit cell in @roads[stretch.street].curb(stretch.side) {
    if cell.is_inside(stretch, @version) { cell.every_days = every_days }
  }
}

pub fn Model.report(edit self, stretch: Stretch, day: Day, version: Int) {
  @sweep(stretch, day, version)

  for index in 0..@shares.size {
    name = @shares[index].name
    days = @shares[index].parts.filter_map(part => part.last_swept)
    if days.size == @shares[index].parts.size and days.min() is some(oldest) {
      place = Stretch { street: name.street, side: name.side, from: name.at, to: name.at + 1 }
      @sweep(place, oldest, name.version)
    }
  }
}

fn Model.sweep(edit self, stretch: Stretch, day: Day, version: Int) {
  for _, edit road in @roads {
    for side in Side.all { sweep_cells(edit road.curb(side), stretch, day, version) }
  }

  for edit share in @shares {
    if version < share.name.version { sweep_cells(edit share.parts, stretch, day, version) }
  }
}

fn sweep_cells(edit cells: [Cell], stretch: Stretch, day: Day, version: Int) {
  for edit cell in cells {
    if not cell.is_inside(stretch, version) { continue }
    if not (cell.last_swept is some(last) and last > day) { cell.last_swept = day }
  }
}

pub fn Model.note_round(edit self, stretch: Stretch, day: Day, version: Int) {
  if @forgotten_days.any(forgotten => forgotten >= day) { return }

  for _, edit road in @roads {
    for side in Side.all {
      edit cells = road.curb(side)
      is_reported = cells.map(cell => cell.is_partly_inside(stretch, version))
      places = List.filled_by(cells.size, at => at)
      for piece in places.split_where(at => not is_reported[at]) {
        if @newest_early_sweep is some(newest) and day <= newest {
          for at in piece {
            cells[at].swept_on.add(day)
            cells[at].passed_on.add(day)
          }
        }

        if piece.all(at => cells[at].swept_on.has(day)) { continue }
        for at in piece { note_sweep(edit cells, at, day) }
      }
    }
  }
}

// The sweeper passed all between this cell and any near one that it passed, or a near street end.
fn note_sweep(edit cells: [Cell], at: Int, day: Day) {
  cells[at].swept_on.add(day)
  cells[at].passed_on.add(day)
  for other in at - longest_miss - 1..=at + longest_miss + 1 {
    if other == -1
        or other == cells.size
        or (cells.get(other) is some(cell) and cell.passed_on.has(day)) {
      for between in min(at, other) + 1..max(at, other) { cells[between].passed_on.add(day) }
    }
  }
}

pub fn Model.forget_misses_before(edit self, first_kept: Day) {
  for _, edit road in @roads {
    for side in Side.all {
      for edit cell in road.curb(side) {
        @forgotten_days.extend(cell.passed_on.keys().filter(day => day < first_kept))
        cell.swept_on.retain(day => day >= first_kept)
        cell.passed_on.retain(day => day >= first_kept)
      }
    }
  }
}

// Loses what the first version didn't save.
pub fn Model.load_from_first_version(edit self) {
  (@forgotten_days, @shares) = (Set(), [])
  var days = List<Day>()
  for _, edit road in @roads {
    road.traffic = :two_way
    for cell in road.left + road.right {
      if cell.last_swept is some(day) { days.push(day) }
      days += cell.passed_on.keys()
    }
  }

  @newest_early_sweep = days.max()
}

pub fn Cell.times_missed(self, first_day: Day, last_day: Day) -> Int {
  every_days = @every_days else return 0
  @passed_on.difference(@swept_on).count(day => {
    is_excused = @swept_on.any(earlier => 1 <= day - earlier <= every_days - 1)
    first_day <= day <= last_day and not is_excused
  })
}

// Walks up to this many centimeters from a stretch, and returns each street and distance reached.
pub fn Model.points_near(self, stretch: Stretch, steps: Int) -> Set<(Int, Int)> {
  var points = Set<(Int, Int)>()
  for at in stretch.from..=stretch.to { @visit(edit points, stretch.street, at) }

  for _ in 0..steps {
    for (street, at) in points.keys() {
      @visit(edit points, street, at - 1)
      @visit(edit points, street, at + 1)
    }
  }

  points
}

// Adds a point, and the same point on each street that meets it there.
fn Model.visit(self, edit points: Set<(Int, Int)>, street: Int, at: Int) {
  if not 0 <= at <= @roads[street].left.size or points.has((street, at)) { return }

  points.add((street, at))
  for here in @roads[street].junctions.filter(junction => junction.at == at) {
    for other, road in @roads {
      for there in road.junctions {
        if there.id == here.id { @visit(edit points, other, there.at) }
      }
    }
  }
}
