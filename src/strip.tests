fn Strip.lengths(self) -> List<Int> { @spans.map(span => span.to - span.from) }

test "a change cuts a span, and equal neighbors merge again" {
  var strip = Strip.blank(10)
  strip.update(3, 7, status => status.after_sweep(1))
  expect strip.lengths() == [3, 4, 3] and strip.swept_length() == 4

  var whole = copy strip
  whole.update(0, 10, status => status.after_sweep(1))
  expect whole.lengths() == [10] and whole.swept_length() == 10

  // The neighbors are outside the change this time.
  strip.update(3, 7, _ => Status {})
  expect strip == Strip.blank(10)
}

test "a saved strip is refused unless its spans add up to its length" {
  spans: List<SavedSpan> = [
    SavedSpan { length: 4, status: Status {} },
    SavedSpan { length: 6, status: Status {} },
  ]
  expect Strip.from_stand_in(SavedStrip { spans, length: 10 }) == Strip.blank(10)
  expect Strip.from_stand_in(SavedStrip { spans, length: each(0, 9, 11) }) is none
}
