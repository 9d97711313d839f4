// A street's two curbs, and where it lies in the map.

import ./places { JunctionId, Side, StreetId, Stretch }
import ./status { Day, Frequency, Status }
import ./strip { Strip }

pub type Street {
  pub readonly start: JunctionId,
  pub readonly end: JunctionId,
  left: Strip,
  right: Strip,
}
  claim @left.length == @right.length

// A stretch that has the same last sweep and the same frequency all along it.
pub data Section { stretch: Stretch, status: Status }

pub fn Street.new(length: Size, start: JunctionId, end: JunctionId) -> Street {
  Street { start, end, left: Strip.blank(length), right: Strip.blank(length) }
}

pub fn Street.length(self) -> Size { @left.length }

fn Street.curb(self, side: Side) -> edit Strip {
  if side is :left { @left } else { @right }
}

// The status of each centimeter of one side.
pub spec fn Street.cells(self, side: Side) -> [Status] {
  claim result.size == @length()

  @curb(side).cells()
}

pub fn Street.swept_length(self) -> Int { @left.swept_length() + @right.swept_length() }

pub fn Street.set_frequency(edit self, side: Side, from: Size, to: Size, every_days: Frequency?) {
  edit curb = @curb(side)
  curb = curb.changed(from, to, status => Status { ..status, every_days })
}

pub fn Street.sweep(edit self, side: Side, from: Size, to: Size, day: Day) {
  edit curb = @curb(side)
  curb = curb.changed(from, to, status => status.after_sweep(day))
}

// Lists the whole of the left curb and then the right, from the street's start.
pub fn Street.sections(self, id: StreetId) -> List<Section> {
  var sections = List<Section>()
  for side in Side.all {
    var from = 0
    for run in @curb(side).runs {
      stretch = Stretch { street: id, side, from, to: from + run.length }
      sections.push(Section { stretch, status: run.status })
      from = stretch.to
    }
  }

  sections
}
