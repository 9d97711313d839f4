// A set of centimeters along a street's curbs.

import ./places { Side }
import ./scale { Scale }

// A city has millions of these, so their distances are kept in 32 bits.
pub data Mark { side: Side, from: u32, to: u32 }

pub spec fn Mark.covers(self, side: Side, at: Int) -> Bool { @side == side and @from <= at < @to }

spec fn Mark.covers_all(self, side: Side, from: Int, to: Int) -> Bool {
  @side == side and @from <= from and to <= @to
}

fn Mark.moved_to(self, from: Int, to: Int) -> Mark { Mark { ..self, from: u32(from), to: u32(to) } }

// The key that sorts a distance on this mark's side.
fn Mark.key(self, at: Int) -> (Bool, Int) { (@side is :right, at) }

// Whether it's on an earlier side than `other`, or ends with a gap before that begins.
fn Mark.is_before(self, other: Mark) -> Bool { @key(@to) < other.key(other.from) }

// The marks are in order of their keys. None is empty, and no two overlap or touch.
pub type Marks { pub readonly items: List<Mark> }
  claim every mark in @items { mark.from < mark.to }
  claim every index in 1..@items.size { @items[index - 1].is_before(@items[index]) }

// The type only compares neighbors, since that's tested whenever a record is loaded.
pub proof fn Marks.all_are_apart(self) {
  claim every later in 0..@items.size {
    every earlier in 0..later { @items[earlier].is_before(@items[later]) }
  }
}

pub spec fn Marks.has(self, side: Side, at: Int) -> Bool {
  any mark in @items { mark.covers(side, at) }
}

pub spec fn Marks.has_all(self, side: Side, from: Int, to: Int) -> Bool {
  every at in from..to { @has(side, at) }
}

// Since no two marks touch, an unbroken stretch lies in just one.
proof fn Marks.one_mark_has_all(self, side: Side, from: Int, to: Int) {
  require from < to
  claim @has_all(side, from, to) == any mark in @items { mark.covers_all(side, from, to) }

  if @items.first_where(mark => mark.covers(side, from)) is some(first) {
    prove not @has(side, first.to)
  }
}

// No centimeter is marked twice.
pub proof fn Marks.marks_once(self, side: Side, at: Int) {
  claim @items.count(mark => mark.covers(side, at)) == Int(@has(side, at))

  prove every size in 0..=@items.size { @items[..size].count(mark => mark.covers(side, at)) <= 1 }
}

pub spec fn Marks.fits(self, length: Int) -> Bool {
  every mark in @items { mark.to <= length }
}

// Whether it has every centimeter of a mark.
pub fn Marks.includes_mark(self, mark: Mark) -> Bool {
  require mark.from < mark.to
  claim result == @has_all(mark.side, mark.from, mark.to)

  proof @one_mark_has_all(mark.side, mark.from, mark.to)
  next = @items.partition_point(item => item.key(item.to) < mark.key(mark.to))
  @items.get(next) is some(item) and item.key(item.from) <= mark.key(mark.from)
}

// Whether it has every centimeter that `other` has.
pub fn Marks.includes(self, other: Marks) -> Bool {
  claim never panics
  claim terminates
  claim result == every side: Side, at: Int {
    if other.has(side, at) { @has(side, at) }
  }

  var next: Size = 0
  for index, mark in other.items {
    invariant every later in other.items[index..] {
      every item in @items[..next] { item.key(item.to) < later.key(later.to) }
    }

    while @items.get(next) is some(item) and item.key(item.to) < mark.key(mark.to) {
      decreases @items.size - next

      next += 1
    }

    proof @one_mark_has_all(mark.side, mark.from, mark.to)
    if not (@items.get(next) is some(item) and item.key(item.from) <= mark.key(mark.from)) {
      return false
    }
  }

  true
}

pub fn Marks.new() -> Marks { Marks { items: [] } }

// Returns none unless the marks are already in order and apart, and none is empty.
pub fn Marks.checked(take items: List<Mark>) -> Marks? {
  for index, mark in items {
    if mark.from >= mark.to or (index > 0 and not items[index - 1].is_before(mark)) { return none }
  }

  Marks { items }
}

// Puts marks in order, merges those that overlap or touch, and drops those that are empty.
fn Marks.of(take marks: List<Mark>) -> Marks {
  claim every item in result.items {
    any mark in old marks { item.to == mark.to }
  }

  claim every side: Side, at: Int {
    result.has(side, at) == any mark in old marks { mark.covers(side, at) }
  }

  in_order = marks.sorted_by(mark => mark.key(mark.from))
  var items = List<Mark>()
  items.reserve_exact(in_order.size)
  for index, mark in in_order {
    invariant every side: Side, at: Int {
      (any item in items { item.covers(side, at) })
        == any done in in_order[..index] { done.covers(side, at) }
    }

    invariant if items.last() is some(last) {
      every next in in_order[index..] { last.key(last.from) <= next.key(next.from) }
    }

    if mark.from >= mark.to { continue }
    if items.last() is some(last) and last.key(last.to) >= mark.key(mark.from) {
      items[items.size - 1].to = max(last.to, mark.to)
    } else {
      items.push(mark)
    }
  }

  Marks { items }
}

// Adds a mark, and fills any gap of up to `bridge` between it and another of its side.
pub fn Marks.add(edit self, mark: Mark, bridge: Size) {
  require mark.from < mark.to
  claim every length: Size {
    if (old self).fits(length) and mark.to <= length { @fits(length) }
  }

  // All of the mark is added, and nothing is lost.
  claim every side: Side, at: Int {
    if mark.covers(side, at) or (old self).has(side, at) { @has(side, at) }
  }

  // Anything else that's added is on its side, and within `bridge` of it.
  claim every side: Side, at: Int {
    if @has(side, at) and not (old self).has(side, at) {
      side == mark.side and mark.from - bridge <= at < mark.to + bridge
    }
  }

  proof @all_are_apart()
  first = @items.partition_point(item => item.key(item.to) < mark.key(mark.from - bridge))
  end = @items.partition_point(item => item.key(item.from) <= mark.key(mark.to + bridge))
  prove every item in @items[..first] { item.key(item.to) < mark.key(mark.from - bridge) }
  prove every item in @items[first..] { item.key(item.to) >= mark.key(mark.from - bridge) }
  prove every item in @items[..end] { item.key(item.from) <= mark.key(mark.to + bridge) }
  prove every item in @items[end..] { item.key(item.from) > mark.key(mark.to + bridge) }
  var whole = mark
  for index, near in @items[first..end] {
    invariant whole.from == if index == 0 { mark.from } else { min(mark.from, @items[first].from) }
    invariant whole.to
      == if index == 0 { mark.to } else { max(mark.to, @items[first + index - 1].to) }

    whole = whole.moved_to(min(whole.from, near.from), max(whole.to, near.to))
  }

  prove every near in @items[first..end] {
    near.side == whole.side and whole.from <= near.from and near.to <= whole.to
  }

  @items.remove_range(first, end)
  @items.insert(first, whole)
  prove @items == (old @items)[..first] + [whole] + (old @items)[end..]
}

// Returns what lies in from..to, measured from `from`.
pub fn Marks.between(self, from: Size, to: Size) -> Marks {
  require from <= to
  claim every side: Side, at: Size {
    result.has(side, at) == (from + at < to and @has(side, from + at))
  }

  Marks.of(
    @items.map(
      mark => mark.moved_to(
        Int(mark.from).clamp(from, to) - from,
        Int(mark.to).clamp(from, to) - from,
      )
    )
  )
}

// Adds the marks of a street that begins `offset` along this one.
pub fn Marks.followed_by(self, next: Marks, offset: Size) -> Marks {
  claim every side: Side, at: Size {
    result.has(side, at) == (@has(side, at) or next.has(side, at - offset))
  }

  Marks.of(@items + next.items.map(mark => mark.moved_to(offset + mark.from, offset + mark.to)))
}

pub fn Marks.reversed(self, length: Size) -> Marks {
  claim every side: Side, at: Size {
    result.has(side, at) == @has(side.opposite(), length - 1 - at)
  }

  Marks.of(@items.map(mark => Mark {
    ..mark.moved_to(length - mark.to, length - mark.from),
    side: mark.side.opposite(),
  }))
}

// Rounds outward, so that no gap opens between a mark and one that's added beside it later.
pub fn Marks.remeasured(self, scale: Scale) -> Marks {
  claim if @fits(scale.old_length) { result.fits(scale.new_length) }
  claim every side: Side, at: Size {
    result.has(side, at)
      == any was in scale.source_from(at)..scale.source_to(at) { @has(side, was) }
  }

  prove every at: Size {
    every mark in @items {
      spec was = max(Int(mark.from), scale.source_from(at))
      if was < mark.to { @has(mark.side, was) }
    }
  }

  Marks.of(@items.map(mark => {
    (from, to) = scale.ends(mark.from, mark.to, :outward)
    mark.moved_to(from, to)
  }))
}
