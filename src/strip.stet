// The status of every centimeter along a curb, stored as runs of equal ones.

import bytes { Bytes }
import ./scale { Scale }
import ./status { Status, more_urgent }

pub data Run { length: Size, status: Status } where length > 0

pub type Strip { pub readonly runs: List<Run> = [], pub readonly length: Size = 0 }
  claim @length == @runs.sum(run => run.length)

pub Strip is Bytes

// The strip written out, with an item for each centimeter. The claims are in terms of this.
pub spec fn Strip.cells(self) -> [Status] {
  claim result.size == @length

  cells_of(@runs)
}

spec fn cells_of(runs: [Run]) -> [Status] {
  claim result.size == runs.sum(run => run.length)

  last = runs.last() else return []
  cells_of(runs[..runs.size - 1]) + repeated(last.status, last.length)
}

pub spec fn repeated(status: Status, count: Int) -> [Status] {
  claim result.size == max(count, 0)
  claim every cell in result { cell == status }

  if count <= 0 { [] } else { repeated(status, count - 1) + [status] }
}

// Returns a curb that has never been swept, and has no frequency.
pub fn Strip.blank(length: Size) -> Strip {
  claim result.cells() == repeated(Status {}, length)

  var strip = Strip {}
  strip.push(Status {}, length)
  strip
}

fn Strip.push(edit self, status: Status, length: Size) {
  claim @cells() == (old self).cells() + repeated(status, length)

  if length == 0 { return }
  @length += length
  if @runs.last() is some(last) and last.status == status {
    @runs[@runs.size - 1].length += length
  } else {
    @runs.push(Run { length, status })
  }
}

// Returns a copy in which `change` has been applied to the centimeters in from..to.
pub fn Strip.changed(self, from: Size, to: Size, change: pure fn(Status) -> Status) -> Strip {
  require from <= to
  claim result.length == @length
  claim every at, cell in @cells() {
    result.cells()[at] == if from <= at < to { change(cell) } else { cell }
  }

  var strip = Strip {}
  for index, run in @runs {
    invariant strip.length == cells_of(@runs[..index]).size
    invariant every at, cell in cells_of(@runs[..index]) {
      strip.cells()[at] == if from <= at < to { change(cell) } else { cell }
    }

    (start, end) = (strip.length, strip.length + run.length)
    (inside_from, inside_to) = (from.clamp(start, end), to.clamp(start, end))
    strip.push(run.status, inside_from - start)
    strip.push(change(run.status), inside_to - inside_from)
    strip.push(run.status, end - inside_to)
  }

  strip
}

// Returns the centimeters in from..to.
pub fn Strip.between(self, from: Size, to: Size) -> Strip {
  require from <= to <= @length
  claim result.cells() == @cells()[from..to]

  var strip = Strip {}, end = 0
  for index, run in @runs {
    invariant end == cells_of(@runs[..index]).size
    invariant strip.cells() == cells_of(@runs[..index])[min(from, end)..min(to, end)]

    start = end
    end += run.length
    strip.push(run.status, end.clamp(from, to) - start.clamp(from, to))
  }

  strip
}

pub fn Strip.followed_by(self, next: Strip) -> Strip {
  claim result.cells() == @cells() + next.cells()

  var strip = self
  for run in next.runs { strip.push(run.status, run.length) }

  strip
}

pub fn Strip.reversed(self) -> Strip {
  claim result.cells() == @cells().reversed()

  proof cells_of_reversed(@runs)
  Strip { runs: @runs.reversed(), length: @length }
}

proof fn cells_of_reversed(runs: [Run]) {
  claim cells_of(runs.reversed()) == cells_of(runs).reversed()

  if runs.last() is some(last) {
    cells_of_reversed(runs[..runs.size - 1])
    prove runs.reversed() == [last] + runs[..runs.size - 1].reversed()
    cells_of_joined([last], runs[..runs.size - 1].reversed())
  }
}

proof fn cells_of_joined(first: [Run], second: [Run]) {
  claim cells_of(first + second) == cells_of(first) + cells_of(second)
}

// Stretches or shrinks the strip evenly. A centimeter that stands for several old ones gets the
// status of the most urgent.
pub fn Strip.remeasured(self, scale: Scale) -> Strip {
  require scale.old_length == @length
  claim result.length == scale.new_length
  claim every at, cell in @cells() {
    result.cells().get(at * scale.new_length / @length) is some(now) and now.is_as_urgent_as(cell)
  }

  claim every at, now in result.cells() {
    is_worst_of(now, @cells(), scale.source_from(at), scale.source_to(at))
  }

  var strip = Strip {}, from: Size = 0
  for index, run in @runs {
    invariant from == cells_of(@runs[..index]).size and strip.length == scale.up(from)
    invariant every at, now in strip.cells() {
      is_worst_of(now, @cells(), scale.source_from(at), min(scale.source_to(at), from))
    }

    proof cells_of_joined(@runs[..index + 1], @runs[index + 1..])
    prove every at in from..from + run.length { @cells()[at] == run.status }
    strip.push_overlapping(run.status, scale.down(from), scale.up(from + run.length))
    prove every at, now in strip.cells() {
      is_worst_of(now, @cells(), scale.source_from(at), min(scale.source_to(at), from + run.length))
    } by {
      if at >= scale.down(from) {
        prove @cells()[max(from, scale.source_from(at))] == run.status
      }
    }

    from += run.length
  }

  prove every at, cell in @cells() {
    strip.cells().get(at * scale.new_length / @length) is some(now) and now.is_as_urgent_as(cell)
  } by {
    scale.has_a_new_centimeter(at)
    prove strip.length == scale.new_length
  }

  strip
}

// Whether `status` is that of one of the cells in from..to, and none of those is more urgent.
pub spec fn is_worst_of(status: Status, cells: [Status], from: Int, to: Int) -> Bool {
  0 <= from < to <= cells.size
    and (any at in from..to { cells[at] == status })
    and every at in from..to { status.is_as_urgent_as(cells[at]) }
}

// Adds a run over from..to, which may begin on the strip's last centimeter.
fn Strip.push_overlapping(edit self, status: Status, from: Size, to: Size) {
  require @length - 1 <= from <= @length <= to
  claim @length == to
  claim every at, cell in (old self).cells() { @cells()[at].is_as_urgent_as(cell) }
  claim every at in from..to { @cells()[at].is_as_urgent_as(status) }
  claim every at, cell in @cells() {
    (old self).cells().get(at) == cell or (at >= from and cell == status)
  }

  if from < @length {
    shared = more_urgent(@pop_centimeter(), status)
    @push(shared, 1)
  }

  @push(status, to - @length)
}

fn Strip.pop_centimeter(edit self) -> Status {
  require @length > 0
  claim @cells() + [result] == (old self).cells()

  last = @runs.pop() else panic("a strip that has a length has a run")
  @length -= last.length
  @push(last.status, last.length - 1)
  last.status
}

pub data Span { from: Size, to: Size, status: Status }

// Returns the runs, with where each begins and ends.
pub fn Strip.spans(self) -> List<Span> {
  claim describes(result, @cells())
  claim every at: Int { result.count(span => span.from <= at < span.to) <= 1 }

  var spans = List<Span>(), from: Size = 0
  for index, run in @runs {
    invariant from == cells_of(@runs[..index]).size and describes(spans, cells_of(@runs[..index]))

    spans.push(Span { from, to: from + run.length, status: run.status })
    from += run.length
  }

  spans
}

// Whether each span is true of the cells, and each cell is in a span.
pub spec fn describes(spans: [Span], cells: [Status]) -> Bool {
  are_true = every span in spans {
    span.from <= span.to <= cells.size
      and every at in span.from..span.to { cells[at] == span.status }
  }

  are_true and every at in 0..cells.size {
    any span in spans { span.from <= at < span.to }
  }
}

// Counts the centimeters that have ever been swept.
pub fn Strip.swept_length(self) -> Int {
  claim result == @cells().count(cell => cell.is_swept())

  @runs.sum(run => if run.status.is_swept() { run.length } else { 0 })
}
