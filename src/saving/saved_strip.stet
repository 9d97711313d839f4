// A strip is saved as the length and status of each span, in order.

part of strip

data SavedSpan { length: Size, status: Status } where length > 0
data SavedStrip { spans: List<SavedSpan> = [], length: Size = 0 }

// Saves have always called the spans "runs".
pub SavedStrip is Bytes { spans as "runs" }

pub Strip is StandIn {
  fn stand_in(self) -> SavedStrip {
    spans = @spans.map(span => SavedSpan { length: span.to - span.from, status: span.status })
    SavedStrip { spans, length: @length }
  }

  fn from_stand_in(take saved: SavedStrip) -> Strip? {
    if saved.length > max_length { return none }

    var strip = Strip {}
    for span in saved.spans {
      if span.length > saved.length - strip.length { return none }
      strip.push(span.status, span.length)
    }

    if strip.length == saved.length { strip } else { none }
  }
}
