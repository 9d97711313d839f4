// A set of centimeters along a street's curbs, for each day.

import bytes { Bytes }
import ./places { Side }
import ./scale { Scale }
import ./status { Day }

// A city has millions of these, so their distances are kept in 32 bits.
pub data Mark { day: Day, side: Side, from: u32, to: u32 }

pub spec fn Mark.covers(self, day: Day, side: Side, at: Int) -> Bool {
  @day == day and @side == side and @from <= at < @to
}

spec fn Mark.covers_all(self, day: Day, side: Side, from: Int, to: Int) -> Bool {
  @day == day and @side == side and @from <= from and to <= @to
}

fn Mark.moved_to(self, from: Int, to: Int) -> Mark { Mark { ..self, from: u32(from), to: u32(to) } }

// The key that sorts a distance on this mark's day and side.
fn Mark.key(self, at: Int) -> (Day, Bool, Int) { (@day, @side is :right, at) }

// Whether it's on an earlier day or side than `other`, or ends with a gap before that begins.
spec fn Mark.is_before(self, other: Mark) -> Bool { @key(@to) < other.key(other.from) }

// The marks are in order of their keys. None is empty, and no two overlap or touch.
pub type Marks { pub readonly items: List<Mark> }
  claim every mark in @items { mark.from < mark.to }
  claim every index in 1..@items.size { @items[index - 1].is_before(@items[index]) }

// The type only compares neighbors, since its claims are tested whenever a record is loaded.
proof fn Marks.all_are_apart(self) {
  claim every later in 0..@items.size {
    every earlier in 0..later { @items[earlier].is_before(@items[later]) }
  }
}

pub Marks is Bytes

pub spec fn Marks.has(self, day: Day, side: Side, at: Int) -> Bool {
  any mark in @items { mark.covers(day, side, at) }
}

pub spec fn Marks.has_all(self, day: Day, side: Side, from: Int, to: Int) -> Bool {
  every at in from..to { @has(day, side, at) }
}

// Since no two marks touch, an unbroken stretch lies in just one.
proof fn Marks.one_mark_has_all(self, day: Day, side: Side, from: Int, to: Int) {
  require from < to
  claim @has_all(day, side, from, to) == any mark in @items { mark.covers_all(day, side, from, to) }

  if @items.first_where(mark => mark.covers(day, side, from)) is some(first) {
    prove not @has(day, side, first.to)
  }
}

// How many of the marks that are dated from `first` to `last` cover a centimeter.
pub spec fn Marks.depth(self, first: Int, last: Int, side: Side, at: Int) -> Int {
  @items.count(
    mark => mark.side == side and first <= mark.day <= last and mark.from <= at < mark.to
  )
}

// No centimeter is marked twice on one day.
pub proof fn Marks.depth_of_one_day(self, day: Day, side: Side, at: Int) {
  claim @depth(day, day, side, at) == Int(@has(day, side, at))

  prove every size in 0..=@items.size {
    @items[..size].count(mark => mark.covers(day, side, at)) <= 1
  }
}

pub spec fn Marks.fits(self, length: Int) -> Bool {
  every mark in @items { mark.to <= length }
}

// Whether it has every centimeter of a mark.
pub fn Marks.includes_mark(self, mark: Mark) -> Bool {
  require mark.from < mark.to
  claim result == @has_all(mark.day, mark.side, mark.from, mark.to)

  proof @one_mark_has_all(mark.day, mark.side, mark.from, mark.to)
  next = @items.partition_point(item => item.key(item.to) < mark.key(mark.to))
  @items.get(next) is some(item) and item.key(item.from) <= mark.key(mark.from)
}

// Whether it has every centimeter that `other` has.
pub fn Marks.includes(self, other: Marks) -> Bool {
  claim never panics
  claim terminates
  claim result == every day: Day, side: Side, at: Int {
    if other.has(day, side, at) { @has(day, side, at) }
  }

  var next: Size = 0
  for index, mark in other.items {
    invariant every later in other.items[index..] {
      every item in @items[..next] { item.key(item.to) < later.key(later.to) }
    }

    while @items.get(next) is some(item) and item.key(item.to) < mark.key(mark.to) {
      decreases @items.size - next

      next += 1
    }

    proof @one_mark_has_all(mark.day, mark.side, mark.from, mark.to)
    if not (@items.get(next) is some(item) and item.key(item.from) <= mark.key(mark.from)) {
      return false
    }
  }

  true
}

pub fn Marks.new() -> Marks { Marks { items: [] } }

// Puts marks in order, merges those that overlap or touch, and drops those that are empty.
fn Marks.of(marks: [Mark]) -> Marks {
  claim every item in result.items {
    any mark in marks { item.to == mark.to }
  }

  claim every day: Day, side: Side, at: Int {
    result.has(day, side, at) == any mark in marks { mark.covers(day, side, at) }
  }

  in_order = marks.sorted_by(mark => mark.key(mark.from))
  var items = List<Mark>()
  for index, mark in in_order {
    invariant every day: Day, side: Side, at: Int {
      (any item in items { item.covers(day, side, at) })
        == any done in in_order[..index] { done.covers(day, side, at) }
    }

    invariant if items.last() is some(last) {
      every next in in_order[index..] { last.key(last.from) <= next.key(next.from) }
    }

    if mark.from >= mark.to { continue }
    if items.last() is some(last) and last.key(last.to) >= mark.key(mark.from) {
      items[items.size - 1].to = max(last.to, mark.to)
    } else {
      items.push(mark)
    }
  }

  Marks { items }
}

// Adds a mark, and fills any gap of up to `bridge` between it and another of its day and side.
pub fn Marks.add(edit self, mark: Mark, bridge: Size) {
  require mark.from < mark.to
  claim every length: Size {
    if (old self).fits(length) and mark.to <= length { @fits(length) }
  }

  // All of the mark is added, and nothing is lost.
  claim every day: Day, side: Side, at: Int {
    if mark.covers(day, side, at) or (old self).has(day, side, at) { @has(day, side, at) }
  }

  // Anything else that's added is on its day and side, and within `bridge` of it.
  claim every day: Day, side: Side, at: Int {
    if @has(day, side, at) and not (old self).has(day, side, at) {
      day == mark.day and side == mark.side and mark.from - bridge <= at < mark.to + bridge
    }
  }

  proof @all_are_apart()
  first = @items.partition_point(item => item.key(item.to) < mark.key(mark.from - bridge))
  end = @items.partition_point(item => item.key(item.from) <= mark.key(mark.to + bridge))
  prove every item in @items[..first] { item.key(item.to) < mark.key(mark.from - bridge) }
  prove every item in @items[first..] { item.key(item.to) >= mark.key(mark.from - bridge) }
  prove every item in @items[..end] { item.key(item.from) <= mark.key(mark.to + bridge) }
  prove every item in @items[end..] { item.key(item.from) > mark.key(mark.to + bridge) }
  var whole = mark
  for index, near in @items[first..end] {
    invariant whole.day == mark.day and whole.side == mark.side
    invariant whole.from == if index == 0 { mark.from } else { min(mark.from, @items[first].from) }
    invariant whole.to
      == if index == 0 { mark.to } else { max(mark.to, @items[first + index - 1].to) }

    whole = whole.moved_to(min(whole.from, near.from), max(whole.to, near.to))
  }

  prove every near in @items[first..end] {
    near.day == whole.day
      and near.side == whole.side
      and whole.from <= near.from
      and near.to <= whole.to
  }

  @items.remove_range(first, end)
  @items.insert(first, whole)
  prove @items == (old @items)[..first] + [whole] + (old @items)[end..]
  prove @items[first] == whole
  prove every index in 0..first { @items[index] == (old @items)[index] }
  prove every index in end..(old @items).size {
    @items[index - end + first + 1] == (old @items)[index]
  }
}

pub fn Marks.forget_before(edit self, first_kept: Day) {
  claim every day: Day, side: Side, at: Int {
    @has(day, side, at) == (day >= first_kept and (old self).has(day, side, at))
  }

  @items.retain(mark => mark.day >= first_kept)
}

// Returns what lies in from..to, measured from `from`.
pub fn Marks.between(self, from: Size, to: Size) -> Marks {
  require from <= to
  claim every day: Day, side: Side, at: Size {
    result.has(day, side, at) == (from + at < to and @has(day, side, from + at))
  }

  Marks.of(
    @items.map(
      mark => mark.moved_to(
        Int(mark.from).clamp(from, to) - from,
        Int(mark.to).clamp(from, to) - from,
      )
    )
  )
}

// Adds the marks of a street that begins `offset` along this one.
pub fn Marks.followed_by(self, next: Marks, offset: Size) -> Marks {
  claim every day: Day, side: Side, at: Size {
    result.has(day, side, at) == (@has(day, side, at) or next.has(day, side, at - offset))
  }

  Marks.of(@items + next.items.map(mark => mark.moved_to(offset + mark.from, offset + mark.to)))
}

pub fn Marks.reversed(self, length: Size) -> Marks {
  claim every day: Day, side: Side, at: Size {
    result.has(day, side, at) == @has(day, side.opposite(), length - 1 - at)
  }

  Marks.of(@items.map(mark => Mark {
    ..mark.moved_to(length - mark.to, length - mark.from),
    side: mark.side.opposite(),
  }))
}

// Rounds outward, so that no gap opens between a mark and one that's added beside it later.
pub fn Marks.remeasured(self, scale: Scale) -> Marks {
  claim every day: Day, side: Side, at: Size {
    result.has(day, side, at)
      == any was in scale.source_from(at)..scale.source_to(at) { @has(day, side, was) }
  }

  prove every at: Size {
    every mark in @items {
      spec was = max(Int(mark.from), scale.source_from(at))
      if was < mark.to { @has(mark.day, mark.side, was) }
    }
  }

  Marks.of(@items.map(mark => {
    (from, to) = scale.ends(mark.from, mark.to, :outward)
    mark.moved_to(from, to)
  }))
}
