// A set of centimeters along a street's curbs, for each day.

import bytes { Bytes }
import ./places { Side }
import ./scale { Scale }
import ./status { Day }

// A city has millions of these, so their distances are kept in 32 bits.
pub data Mark { day: Day, side: Side, from: u32, to: u32 }

pub spec fn Mark.covers(self, day: Day, side: Side, at: Int) -> Bool {
  @day == day and @side == side and @from <= at < @to
}

fn Mark.moved_to(self, from: Int, to: Int) -> Mark { Mark { ..self, from: u32(from), to: u32(to) } }

// The key that sorts a distance on this mark's day and side.
fn Mark.key(self, at: Int) -> (Day, Bool, Int) { (@day, @side is :right, at) }

// The marks are in order of their keys. None is empty, and no two overlap or touch.
pub type Marks { pub readonly items: List<Mark> }

pub Marks is Bytes

pub spec fn Marks.has(self, day: Day, side: Side, at: Int) -> Bool {
  any mark in @items { mark.covers(day, side, at) }
}

pub spec fn Marks.fits(self, length: Int) -> Bool {
  every mark in @items { mark.to <= length }
}

pub fn Marks.new() -> Marks { Marks { items: [] } }

// Puts marks in order, merges those that touch and drops those that are empty.
fn Marks.of(marks: [Mark]) -> Marks {
  claim every item in result.items {
    any mark in marks { item.to == mark.to }
  }

  claim every day: Day, side: Side, at: Int {
    result.has(day, side, at) == any mark in marks { mark.covers(day, side, at) }
  }

  in_order = marks.sorted_by(mark => mark.key(mark.from))
  var items = List<Mark>()
  for index, mark in in_order {
    invariant every day: Day, side: Side, at: Int {
      (any item in items { item.covers(day, side, at) })
        == any done in in_order[..index] { done.covers(day, side, at) }
    }

    invariant every item in items { item.from < item.to }

    if mark.from >= mark.to { continue }
    if items.last() is some(last) and last.key(last.to) == mark.key(mark.from) {
      items[items.size - 1].to = mark.to
    } else {
      items.push(mark)
    }
  }

  Marks { items }
}

// Adds a mark, and fills any gap of up to `bridge` between it and another of its day and side.
pub fn Marks.add(edit self, mark: Mark, bridge: Size) {
  require mark.from < mark.to
  claim every length: Size {
    if (old self).fits(length) and mark.to <= length { @fits(length) }
  }

  first = @items.partition_point(item => item.key(item.to) < mark.key(mark.from - bridge))
  end = @items.partition_point(item => item.key(item.from) <= mark.key(mark.to + bridge))
  var whole = mark
  for near in @items[first..end] {
    whole = whole.moved_to(min(whole.from, near.from), max(whole.to, near.to))
  }

  @items.remove_range(first, end)
  @items.insert(first, whole)
}

pub fn Marks.forget_before(edit self, first_kept: Day) {
  claim every day: Day, side: Side, at: Int {
    @has(day, side, at) == (day >= first_kept and (old self).has(day, side, at))
  }

  @items.retain(mark => mark.day >= first_kept)
}

// Returns what lies in from..to, measured from `from`.
pub fn Marks.between(self, from: Size, to: Size) -> Marks {
  require from <= to
  claim every day: Day, side: Side, at: Size {
    result.has(day, side, at) == (from + at < to and @has(day, side, from + at))
  }

  Marks.of(
    @items.map(
      mark => mark.moved_to(
        Int(mark.from).clamp(from, to) - from,
        Int(mark.to).clamp(from, to) - from,
      )
    )
  )
}

// Adds the marks of a street that begins `offset` along this one.
pub fn Marks.followed_by(self, next: Marks, offset: Size) -> Marks {
  claim every day: Day, side: Side, at: Size {
    result.has(day, side, at) == (@has(day, side, at) or next.has(day, side, at - offset))
  }

  Marks.of(@items + next.items.map(mark => mark.moved_to(offset + mark.from, offset + mark.to)))
}

pub fn Marks.reversed(self, length: Size) -> Marks {
  claim every day: Day, side: Side, at: Size {
    result.has(day, side, at) == @has(day, side.opposite(), length - 1 - at)
  }

  Marks.of(@items.map(mark => Mark {
    ..mark.moved_to(length - mark.to, length - mark.from),
    side: mark.side.opposite(),
  }))
}

// Rounds inward, so that no gap closes.
pub fn Marks.remeasured(self, scale: Scale) -> Marks {
  Marks.of(@items.map(mark => mark.moved_to(scale.up(mark.from), scale.down(mark.to))))
}
