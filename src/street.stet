// A street's two curbs, and where it lies in the map.

import ./places { JunctionId, Side, StreetId, Stretch }
import ./status { Day, Frequency, Status }
import ./strip { Strip }

pub type Street {
  pub readonly start: JunctionId,
  pub readonly end: JunctionId,
  left: Strip,
  right: Strip,
}
  claim @left.length == @right.length

// A stretch that has the same last sweep and the same frequency all along it.
pub data Section { stretch: Stretch, status: Status }

pub fn Street.new(length: Size, start: JunctionId, end: JunctionId) -> Street {
  Street { start, end, left: Strip.blank(length), right: Strip.blank(length) }
}

pub fn Street.length(self) -> Size { @left.length }

fn Street.curb(self, side: Side) -> edit Strip {
  if side is :left { @left } else { @right }
}

// The status of each centimeter of one side.
pub spec fn Street.cells(self, side: Side) -> [Status] {
  claim result.size == @length()

  @curb(side).cells()
}

pub fn Street.swept_length(self) -> Int { @left.swept_length() + @right.swept_length() }

pub fn Street.set_frequency(edit self, side: Side, from: Size, to: Size, every_days: Frequency?) {
  edit curb = @curb(side)
  curb = curb.changed(from, to, status => Status { ..status, every_days })
}

pub fn Street.sweep(edit self, side: Side, from: Size, to: Size, day: Day) {
  edit curb = @curb(side)
  curb = curb.changed(from, to, status => status.after_sweep(day))
}

// Whether all of the section lies on this street, and has the status that it gives.
pub spec fn Street.agrees_with(self, section: Section) -> Bool {
  Stretch { side, from, to, .. } = section.stretch
  0 <= from <= to <= @length() and every at in from..to { @cells(side)[at] == section.status }
}

// Lists the whole of the left curb and then the right, from the street's start.
pub fn Street.sections(self, id: StreetId) -> List<Section> {
  claim every section in result { section.stretch.street == id and @agrees_with(section) }
  claim every side: Side {
    every at in 0..@length() {
      any section in result { section.stretch.covers(id, side, at) }
    }
  }

  @side_sections(id, :left) + @side_sections(id, :right)
}

pub fn Street.overdue(self, id: StreetId, today: Day) -> List<Section> {
  claim every section in result { section.stretch.street == id and @agrees_with(section) }
  claim every section in result { section.status.is_overdue(today) }
  claim every side: Side, at: Int {
    if @cells(side).get(at) is some(status) and status.is_overdue(today) {
      any section in result { section.stretch.covers(id, side, at) }
    }
  }

  @sections(id).filter(section => section.status.is_overdue(today))
}

fn Street.side_sections(self, id: StreetId, side: Side) -> List<Section> {
  claim every section in result { section.stretch.street == id and @agrees_with(section) }
  claim every at in 0..@length() {
    any section in result { section.stretch.covers(id, side, at) }
  }

  @curb(side).spans().map(span => Section {
    stretch: Stretch { street: id, side, from: span.from, to: span.to },
    status: span.status,
  })
}
