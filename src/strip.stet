// The status of every centimeter along a curb, stored as spans of equal ones.

part saving/saved_strip

import bytes { Bytes }
import ./marks { Marks }
import ./places { Side, max_length }
import ./scale { Scale }
import ./status { Day, Status, more_urgent }

// Adding a span moves all of the later ones, so their distances are kept in 32 bits.
pub data Span { from: u32, to: u32, status: Status }

pub type Strip { pub readonly spans: List<Span> = [], pub readonly length: Size = 0 }
  claim is_chain(@spans, 0, @length)

// Whether the spans run from one distance to the other with no gap, and none is empty.
spec fn is_chain(spans: [Span], from: Int, to: Int) -> Bool {
  to == reach(spans, spans.size, from) and every index, span in spans {
    span.from == reach(spans, index, from) and span.from < span.to
  }
}

// Where the first `count` spans end, in a chain that begins at `from`.
spec fn reach(spans: [Span], count: Int, from: Int) -> Int {
  if spans.get(count - 1) is some(last) { last.to } else { from }
}

// The strip written out, with an item for each centimeter. The claims are in terms of this.
pub spec fn Strip.cells(self) -> [Status] {
  opaque

  claim result.size == @length

  cells_of_chain(@spans, 0, @length)
  cells_of(@spans)
}

pub proof fn Strip.spans_describe_cells(self) {
  claim describes(@spans, @cells())
  claim every at: Int { @spans.count(span => span.from <= at < span.to) <= 1 }

  cells_of_chain(@spans, 0, @length)
}

spec fn cells_of(spans: [Span]) -> [Status] {
  last = spans.last() else return []
  cells_of(spans[..spans.size - 1]) + repeated(last.status, last.to - last.from)
}

// Each centimeter of a chain is in just one span, and has that span's status.
proof fn cells_of_chain(spans: [Span], from: Int, to: Int) {
  require is_chain(spans, from, to)
  claim cells_of(spans).size == to - from
  claim every at: Int {
    spans.count(span => span.from <= at < span.to) == Int(from <= at < to)
  }

  claim every span in spans {
    from <= span.from
      and span.to <= to
      and every at in span.from..span.to { cells_of(spans)[at - from] == span.status }
  }

  claim every later, next in spans {
    every span in spans[..later] { span.to <= next.from }
  }

  if spans.last() is some(last) { cells_of_chain(spans[..spans.size - 1], from, last.from) }
}

proof fn cells_of_joined(first: [Span], second: [Span]) {
  claim cells_of(first + second) == cells_of(first) + cells_of(second)
}

pub spec fn repeated(status: Status, count: Int) -> [Status] {
  claim result.size == max(count, 0)
  claim every cell in result { cell == status }

  if count <= 0 { [] } else { repeated(status, count - 1) + [status] }
}

// Returns a curb that has never been swept, and has no frequency.
pub fn Strip.blank(length: Size) -> Strip {
  claim result.cells() == repeated(Status {}, length)

  var strip = Strip {}
  strip.push(Status {}, length)
  strip
}

fn Strip.push(edit self, status: Status, length: Size) {
  claim @cells() == (old self).cells() + repeated(status, length)

  push_span(edit @spans, Span { from: u32(@length), to: u32(@length + length), status })
  @length += length
}

// Adds a span that begins where the last one ends, and makes one of them if they're alike.
fn push_span(edit spans: List<Span>, span: Span) {
  proved require span.from <= span.to
  proved require if spans.last() is some(last) { last.from <= last.to == span.from }
  claim cells_of(spans) == cells_of(old spans) + repeated(span.status, span.to - span.from)
  claim every from: Size {
    if is_chain(old spans, from, span.from) { is_chain(spans, from, span.to) }
  }

  if span.from == span.to { return }
  if spans.last() is some(last) and last.status == span.status {
    spans[spans.size - 1].to = span.to
  } else {
    spans.push(span)
  }
}

// Applies `change` to the centimeters in from..to. A curb can have thousands of spans, so this
// only rebuilds those that the stretch overlaps or touches.
pub fn Strip.update(edit self, from: Size, to: Size, change: pure fn(Status) -> Status) {
  require from <= to
  claim @length == old @length
  claim every at, cell in (old self).cells() {
    @cells()[at] == if from <= at < to { change(cell) } else { cell }
  }

  proof cells_of_chain(@spans, 0, @length)
  first = @spans.partition_point(span => span.to < from)
  end = @spans.partition_point(span => span.from <= to)
  spec (start, stop) = (reach(@spans, first, 0), reach(@spans, end, 0))
  spec was = @cells()

  var changed = List<Span>()
  for index, span in @spans[first..end] {
    invariant is_chain(changed, start, reach(@spans, first + index, 0))
    invariant cells_of(changed).size == reach(@spans, first + index, 0) - start
    invariant every at in start..reach(@spans, first + index, 0) {
      cells_of(changed)[at - start] == if from <= at < to { change(was[at]) } else { was[at] }
    }

    inside_from = u32(from.clamp(span.from, span.to))
    inside_to = u32(to.clamp(span.from, span.to))
    push_span(edit changed, Span { ..span, to: inside_from })
    push_span(edit changed, Span { from: inside_from, to: inside_to, status: change(span.status) })
    push_span(edit changed, Span { ..span, from: inside_to })
  }

  prove start == 0 or start < from
  prove stop == @length or to < stop
  proof replacing_spans(@spans, @length, first, end, changed)
  @spans.replace_range(first, end, changed)
}

// Part of a chain can be replaced by another that has the same ends.
proof fn replacing_spans(spans: [Span], length: Int, first: Size, end: Size, part: [Span]) {
  spec (start, stop) = (reach(spans, first, 0), reach(spans, end, 0))
  spec replaced = spans[..first] + part + spans[end..]

  require first <= end <= spans.size, is_chain(spans, 0, length), is_chain(part, start, stop)

  claim is_chain(replaced, 0, length)
  claim 0 <= start <= stop <= cells_of(spans).size
  claim cells_of(replaced) == cells_of(spans)[..start] + cells_of(part) + cells_of(spans)[stop..]

  cells_of_chain(spans[..first], 0, start)
  cells_of_chain(spans[..end], 0, stop)
  cells_of_joined(spans[..first], spans[first..])
  cells_of_joined(spans[..end], spans[end..])
  cells_of_joined(spans[..first], part)
}

// Returns the spans that overlap from..to.
pub fn Strip.spans_over(self, from: Size, to: Size) -> [Span] {
  require from <= to <= @length
  claim every span in result {
    span.from < span.to <= @length
      and every at in span.from..span.to { @cells()[at] == span.status }
  }

  claim every span in result { span.from < to and from < span.to }
  claim every at in from..to { result.count(span => span.from <= at < span.to) == 1 }
  claim if from < to {
    result.size > 0
      and result[0].from <= from
      and to <= result[result.size - 1].to
      and is_chain(result, result[0].from, result[result.size - 1].to)
  }

  proof cells_of_chain(@spans, 0, @length)
  first = @spans.partition_point(span => span.to <= from)
  end = @spans.partition_point(span => span.from < to)
  @spans[first..end]
}

// Adds the centimeters in from..to of another strip, with `change` applied to each.
fn Strip.push_part(
  edit self,
  source: Strip,
  from: Size,
  to: Size,
  change: pure fn(Status) -> Status,
) {
  require from <= to <= source.length
  claim @length == old @length + to - from
  claim every at, cell in @cells() {
    cell
      == if at < old @length {
        (old self).cells()[at]
      } else {
        change(source.cells()[from + at - old @length])
      }
  }

  if from == to { return }
  spans = source.spans_over(from, to)
  for index, span in spans {
    invariant @length == old @length + reach(spans, index, from).clamp(from, to) - from

    @push(change(span.status), min(to, span.to) - max(from, span.from))
  }
}

// Returns a copy in which all of a side's marks have been swept, in one pass.
pub fn Strip.after_sweeps(self, marks: Marks, side: Side, day: Day) -> Strip {
  proved require marks.fits(@length)
  claim result.length == @length
  claim every at, cell in @cells() {
    result.cells()[at] == if marks.has(side, at) { cell.after_sweep(day) } else { cell }
  }

  var strip = Strip {}
  strip.spans.reserve(@spans.size + 2 * marks.items.size)
  for mark in marks.items {
    if mark.side != side { continue }
    strip.push_part(self, strip.length, mark.from, status => status)
    strip.push_part(self, mark.from, mark.to, status => status.after_sweep(day))
  }

  strip.push_part(self, strip.length, @length, status => status)
  strip
}

// Returns the centimeters in from..to.
pub fn Strip.between(self, from: Size, to: Size) -> Strip {
  require from <= to <= @length
  claim result.cells() == @cells()[from..to]

  var strip = Strip {}
  strip.push_part(self, from, to, status => status)
  strip
}

pub fn Strip.followed_by(self, next: Strip) -> Strip {
  claim result.cells() == @cells() + next.cells()

  var strip = self
  for span in next.spans { strip.push(span.status, span.to - span.from) }

  strip
}

pub fn Strip.reversed(self) -> Strip {
  claim result.cells() == @cells().reversed()

  proof @spans_describe_cells()
  var strip = Strip {}
  for index, span in reverse @spans {
    invariant strip.cells() == @cells()[reach(@spans, index, 0)..].reversed()

    strip.push(span.status, span.to - span.from)
  }

  strip
}

// Stretches or shrinks the strip evenly. A centimeter that stands for several former ones gets the
// status of the most urgent.
pub fn Strip.remeasured(self, scale: Scale) -> Strip {
  require scale.old_length == @length
  claim result.length == scale.new_length
  claim every at, cell in @cells() {
    result.cells().get(at * scale.new_length / @length) is some(now) and now.is_as_urgent_as(cell)
  }

  claim every at, now in result.cells() {
    is_worst_of(now, @cells(), scale.source_from(at), scale.source_to(at))
  }

  proof @spans_describe_cells()
  var strip = Strip {}
  for index, span in @spans {
    invariant strip.length == scale.up(reach(@spans, index, 0))
    invariant every at, now in strip.cells() {
      is_worst_of(
        now,
        @cells(),
        scale.source_from(at),
        min(scale.source_to(at), reach(@spans, index, 0)),
      )
    }

    prove every at in span.from..span.to { @cells()[at] == span.status }
    strip.push_overlapping(span.status, scale.down(span.from), scale.up(span.to))
    prove every at, now in strip.cells() {
      is_worst_of(now, @cells(), scale.source_from(at), min(scale.source_to(at), span.to))
    } by {
      if at >= scale.down(span.from) {
        prove @cells()[max(span.from, scale.source_from(at))] == span.status
      }
    }
  }

  prove every at, cell in @cells() {
    strip.cells().get(at * scale.new_length / @length) is some(now) and now.is_as_urgent_as(cell)
  } by {
    scale.has_a_new_centimeter(at)
    prove strip.length == scale.new_length
  }

  strip
}

// Whether `status` is that of one of the cells in from..to, and none of those is more urgent.
pub spec fn is_worst_of(status: Status, cells: [Status], from: Int, to: Int) -> Bool {
  0 <= from < to <= cells.size
    and (any at in from..to { cells[at] == status })
    and every at in from..to { status.is_as_urgent_as(cells[at]) }
}

// Adds a span over from..to, which may begin on the strip's last centimeter.
fn Strip.push_overlapping(edit self, status: Status, from: Size, to: Size) {
  require @length - 1 <= from <= @length <= to
  claim @length == to
  claim every at, cell in (old self).cells() { @cells()[at].is_as_urgent_as(cell) }
  claim every at in from..to { @cells()[at].is_as_urgent_as(status) }
  claim every at, cell in @cells() {
    (old self).cells().get(at) == cell or (at >= from and cell == status)
  }

  if from < @length {
    shared = more_urgent(@pop_centimeter(), status)
    @push(shared, 1)
  }

  @push(status, to - @length)
}

fn Strip.pop_centimeter(edit self) -> Status {
  require @length > 0
  claim @cells() + [result] == (old self).cells()

  last = @spans.pop() else panic("a strip that has a length has a span")
  @length = last.from
  @push(last.status, last.to - last.from - 1)
  last.status
}

// Whether each span is true of the cells, and each cell is in a span.
pub spec fn describes(spans: [Span], cells: [Status]) -> Bool {
  are_true = every span in spans {
    span.from <= span.to <= cells.size
      and every at in span.from..span.to { cells[at] == span.status }
  }

  are_true and every at in 0..cells.size {
    any span in spans { span.from <= at < span.to }
  }
}

// Whether the centimeters in from..to that have a frequency were all swept on that day or later.
// There has to be at least one, and their frequencies have to be the same.
pub spec fn Strip.is_swept_since(self, from: Int, to: Int, day: Day) -> Bool {
  0 <= from <= to <= @length and any first in from..to {
    @cells()[first].every_days is some(days) and every at in from..to {
      Status { last_swept, every_days } = @cells()[at]
      every_days is none or (every_days == days and last_swept is some(last) and last >= day)
    }
  }
}

// Returns the latest day for which that's so, if there is one.
pub fn Strip.oldest_sweep(self, from: Size, to: Size) -> Day? {
  require from < to <= @length
  claim every day: Day {
    (result is some(oldest) and day <= oldest) == @is_swept_since(from, to, day)
  }

  spans = @spans_over(from, to)
  prove every span in spans { @cells()[max(from, span.from)] == span.status }
  prove every at in from..to {
    any span in spans { @cells()[at] == span.status }
  }

  required = spans.map(span => span.status).filter(status => status.every_days is not none)
  prove every status in required {
    any at in from..to { @cells()[at] == status }
  }

  prove every at in from..to {
    @cells()[at].every_days is none or required.has(@cells()[at])
  }

  if required.any(status => not status.is_swept() or status.every_days != required[0].every_days) {
    return none
  }

  required.filter_map(status => status.last_swept).min()
}

// The most days that any centimeter may go between sweeps, or 0 if none has a frequency.
pub fn Strip.longest_frequency(self) -> Int {
  claim every cell in @cells() {
    if cell.every_days is some(days) { days <= result }
  }

  proof @spans_describe_cells()
  @spans.filter_map(span => span.status.every_days).max() else 0
}

// Counts the centimeters that have ever been swept.
pub fn Strip.swept_length(self) -> Int {
  claim result == @cells().count(cell => cell.is_swept())

  @spans.sum(span => if span.status.is_swept() { Int(span.to - span.from) } else { 0 })
}
