// A street's two curbs, and where it lies in the map.

import bytes { Bytes }
import ./diary { Diary }
import ./marks { Mark }
import ./missed_spots {
  MissQuery, MissedSpot, find_spots, has_true_count, times_missed, times_spotted,
}
import ./places { JunctionId, Side, StreetId, Stretch, max_length }
import ./round { Outcome }
import ./scale { Scale }
import ./status { Day, Frequency, Status }
import ./strip { Strip, is_worst_of }
import ./traffic { Traffic }

pub type Street {
  pub readonly start: JunctionId,
  pub readonly end: JunctionId,
  // Its other junctions, in no order.
  crossings: List<Crossing> = [],
  left: Strip,
  right: Strip,
  diary: Diary = Diary.new(),
  pub traffic: Traffic = :two_way,
}
  claim @left.length == @right.length
  claim 0 < @left.length <= max_length
  claim every crossing in @crossings { crossing.at <= @left.length }
  claim @diary.fits(@left.length)

pub Street is Bytes

// A junction, and how far along a street it lies.
pub data Crossing { junction: JunctionId, at: Size }

// A stretch that has the same last sweep and the same frequency all along it.
pub data Section { stretch: Stretch, status: Status }

// Whether its street is one of these, and agrees with it.
pub spec fn Section.is_true_of(self, streets: Map<StreetId, Street>) -> Bool {
  streets.get(@stretch.street) is some(street) and street.agrees_with(self)
}

// How many of the sections include a centimeter.
pub spec fn times_listed(sections: [Section], id: StreetId, side: Side, at: Int) -> Int {
  sections.count(section => section.stretch.covers(id, side, at))
}

pub fn Street.new(length: Size, start: JunctionId, end: JunctionId) -> Street {
  require 0 < length <= max_length

  Street { start, end, left: Strip.blank(length), right: Strip.blank(length) }
}

pub fn Street.length(self) -> Size { @left.length }

pub fn Street.curb(self, side: Side) -> edit Strip {
  if side is :left { @left } else { @right }
}

// The status of each centimeter of one side.
pub spec fn Street.cells(self, side: Side) -> [Status] {
  claim result.size == @length()

  @curb(side).cells()
}

pub spec fn Street.outcome(self, day: Day, side: Side, at: Int) -> Outcome {
  @diary.outcome(day, side, at)
}

// How many centimeters of its curbs have ever been swept.
pub spec fn Street.swept_cells(self) -> Int {
  @cells(:left).count(cell => cell.is_swept()) + @cells(:right).count(cell => cell.is_swept())
}

pub fn Street.swept_length(self) -> Int {
  claim result == @swept_cells()

  @left.swept_length() + @right.swept_length()
}

pub fn Street.add_crossing(edit self, crossing: Crossing) {
  require crossing.at <= @length()

  @crossings.push_unique(crossing)
}

pub spec fn Street.has_junction(self, junction: JunctionId) -> Bool {
  junction == @start
    or junction == @end
    or any crossing in @crossings { crossing.junction == junction }
}

pub spec fn Street.has_junction_at(self, at: Int) -> Bool {
  at == 0 or at == @length() or any crossing in @crossings { crossing.at == at }
}

// Whether there's a junction at both distances, and none between them.
pub spec fn Street.has_block(self, from: Int, to: Int) -> Bool {
  from < to
    and @has_junction_at(from)
    and @has_junction_at(to)
    and every crossing in @crossings { not from < crossing.at < to }
}

// Lists every place at which it can meet another street, including its ends.
pub fn Street.junctions(self) -> List<Crossing> {
  @crossings + [Crossing { junction: @start, at: 0 }, Crossing { junction: @end, at: @length() }]
}

pub fn Street.set_frequency(edit self, side: Side, from: Size, to: Size, every_days: Frequency?) {
  @curb(side).update(from, to, status => Status { ..status, every_days })
}

pub fn Street.sweep(edit self, side: Side, from: Size, to: Size, day: Day) {
  @curb(side).update(from, to, status => status.after_sweep(day))
}

// Notes a sweep on a regular round, whose short gaps count as misses.
pub fn Street.note_round(
  edit self,
  side: Side,
  from: Size,
  to: Size,
  day: Day,
  longest_miss: Size,
) {
  require from <= to <= @length()

  // What it covers is swept. The only other change is a new miss near it.
  claim every round_day: Day, curb: Side, at: Int {
    spec (was, now) = ((old self).outcome(round_day, curb, at), @outcome(round_day, curb, at))
    spec is_same_round = round_day == day and curb == side
    if is_same_round and from <= at < to {
      now is :swept
    } else if now != was {
      was is :not_passed
        and now is :missed
        and if 0 <= at < @length() {
          is_same_round and from < to and from - longest_miss <= at < to + longest_miss
        }
    }
  }

  @diary.add(day, Mark { side, from: u32(from), to: u32(to) }, @length(), longest_miss)
}

// The day of its newest sweep. A remeasurement can leave that in the diary, but on no curb.
pub fn Street.newest_sweep(self) -> Day? {
  dates = (@left.spans + @right.spans).filter_map(span => span.status.last_swept)
  (dates + @diary.days()).max()
}

pub fn Street.last_round_before(self, day: Day) -> Day? { @diary.last_round_before(day) }

pub fn Street.forget_misses_before(edit self, first_kept: Day) {
  claim every day: Day, side: Side, at: Int {
    @outcome(day, side, at)
      == if day >= first_kept { (old self).outcome(day, side, at) } else { :not_passed }
  }

  @diary.forget_before(first_kept)
}

// Returns the parts before and after a junction that lies `at` this distance.
pub fn Street.split(self, at: Size, junction: JunctionId) -> (Street, Street) {
  require 0 < at < @length()
  claim result.0.length() == at
  claim every side: Side { result.0.cells(side) + result.1.cells(side) == @cells(side) }
  claim result.0.swept_cells() + result.1.swept_cells() == @swept_cells()

  (
    Street { ..@between(0, at), end: junction },
    Street { ..@between(at, @length()), start: junction },
  )
}

fn Street.between(self, from: Size, to: Size) -> Street {
  require from < to <= @length()

  inside = @crossings.filter(crossing => from <= crossing.at <= to)
  Street {
    ..self,
    crossings: moved(inside, at => at - from),
    left: @left.between(from, to),
    right: @right.between(from, to),
    diary: @diary.between(from, to),
  }
}

pub fn Street.followed_by(self, next: Street) -> Street {
  require @length() + next.length() <= max_length and @traffic == next.traffic
  claim every side: Side { result.cells(side) == @cells(side) + next.cells(side) }
  claim result.swept_cells() == @swept_cells() + next.swept_cells()
  claim every day: Day, side: Side, at: Size {
    result.outcome(day, side, at)
      == if at < @length() {
        @outcome(day, side, at)
      } else {
        next.outcome(day, side, at - @length())
      }
  }

  // Other streets may still meet this one where the two were joined.
  seam = Crossing { junction: @end, at: @length() }
  crossings = @crossings + [seam] + moved(next.crossings, at => @length() + at)
  Street {
    start: @start,
    end: next.end,
    crossings: Set.of(crossings).keys(),
    left: @left.followed_by(next.left),
    right: @right.followed_by(next.right),
    diary: @diary.followed_by(next.diary, @length()),
    traffic: @traffic,
  }
}

// Seen from the other end, the curb that was on the left is on the right.
pub fn Street.reversed(self) -> Street {
  claim every side: Side { result.cells(side.opposite()) == @cells(side).reversed() }
  claim result.swept_cells() == @swept_cells()

  Street {
    start: @end,
    end: @start,
    crossings: moved(@crossings, at => @length() - at),
    left: @right.reversed(),
    right: @left.reversed(),
    diary: @diary.reversed(@length()),
    traffic: @traffic.reversed(),
  }
}

pub fn Street.remeasured(self, scale: Scale) -> Street {
  require scale.old_length == @length() and scale.new_length <= max_length
  claim every side: Side {
    every at, now in result.cells(side) {
      is_worst_of(now, @cells(side), scale.source_from(at), scale.source_to(at))
    }
  }

  claim every day: Day, side: Side, at: Size {
    (any was in scale.source_from(at)..scale.source_to(at) {
      @outcome(day, side, was) == result.outcome(day, side, at)
    })
  }

  Street {
    ..self,
    crossings: moved(@crossings, at => scale.down(at)),
    left: @left.remeasured(scale),
    right: @right.remeasured(scale),
    diary: @diary.remeasured(scale),
  }
}

fn moved(crossings: [Crossing], place: fn(Size) -> Int) -> List<Crossing> {
  crossings.map(crossing => Crossing { ..crossing, at: place(crossing.at) })
}

// Whether all of the section lies on this street, and has the status that it gives.
pub spec fn Street.agrees_with(self, section: Section) -> Bool {
  Stretch { side, from, to, .. } = section.stretch
  0 <= from <= to <= @length() and every at in from..to { @cells(side)[at] == section.status }
}

// Lists the whole of the left curb and then the right, from the street's start.
pub fn Street.sections(self, id: StreetId) -> List<Section> {
  claim every section in result { section.stretch.street == id and @agrees_with(section) }
  claim every side: Side {
    every at in 0..@length() {
      any section in result { section.stretch.covers(id, side, at) }
    }
  }

  claim every street: StreetId, side: Side, at: Int {
    times_listed(result, street, side, at) <= Int(street == id)
  }

  @side_sections(id, :left) + @side_sections(id, :right)
}

pub fn Street.overdue(self, id: StreetId, today: Day) -> List<Section> {
  claim every section in result { section.stretch.street == id and @agrees_with(section) }
  claim every section in result { section.status.is_overdue(today) }
  claim every street: StreetId, side: Side, at: Int {
    times_listed(result, street, side, at)
      == Int(street == id and @cells(side).get(at) is some(status) and status.is_overdue(today))
  }

  @sections(id).filter(section => section.status.is_overdue(today))
}

fn Street.side_sections(self, id: StreetId, side: Side) -> List<Section> {
  claim every section in result { section.stretch.street == id and @agrees_with(section) }
  claim every at in 0..@length() {
    any section in result { section.stretch.covers(id, side, at) }
  }

  claim every street: StreetId, other: Side, at: Int {
    times_listed(result, street, other, at) <= Int(street == id and other == side)
  }

  proof @curb(side).spans_describe_cells()
  @curb(side).spans.map(span => Section {
    stretch: Stretch { street: id, side, from: span.from, to: span.to },
    status: span.status,
  })
}

pub spec fn Street.times_missed(self, query: MissQuery, side: Side, at: Int) -> Int {
  times_missed(@diary, query, @curb(side), side, at)
}

pub spec fn Street.is_often_missed(self, query: MissQuery, side: Side, at: Int) -> Bool {
  @times_missed(query, side, at) >= query.min_times
}

pub spec fn Street.agrees_with_spot(self, spot: MissedSpot, query: MissQuery) -> Bool {
  has_true_count(@diary, spot, query, @curb(spot.stretch.side))
}

// Leaves out curb that wasn't due. So it never lists curb with no frequency, such as a driveway.
pub fn Street.missed_spots(self, id: StreetId, query: MissQuery) -> List<MissedSpot> {
  claim every spot in result { spot.stretch.street == id and @agrees_with_spot(spot, query) }
  claim every street: StreetId, side: Side, at: Int {
    times_spotted(result, street, side, at)
      == Int(street == id and @is_often_missed(query, side, at))
  }

  find_spots(@diary, id, :left, @left, query) + find_spots(@diary, id, :right, @right, query)
}
