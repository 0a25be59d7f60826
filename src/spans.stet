// Positions in a file, and ranges of them.
import json { Json }

// The largest whole number that every JSON reader keeps exactly. It's 8 PiB, less a byte.
pub const max_length = (1 << 53) - 1

pub type Offset = Int where 0 <= it <= max_length

// The bytes from `start` up to but not including `end`. It's never empty.
pub data Span { start: Offset, end: Offset } where start < end, "must end after it starts"
pub Span is Json

pub const everything = Span { start: 0, end: max_length }

// Returns none if there are no bytes between them.
pub fn between(start: Offset, end: Offset) -> Span? {
  if start < end { Span { start, end } } else { none }
}

pub fn Span.size(self) -> Offset { @end - @start }

pub fn Span.overlap(self, other: Span) -> Span? {
  between(max(@start, other.start), min(@end, other.end))
}

// Adds a span, joining it to the last one if they meet. It mustn't start before that one does.
pub fn extend(edit spans: List<Span>, span: Span) {
  if spans.last() is some(last) and span.start <= last.end {
    spans[spans.size - 1] = Span { start: last.start, end: max(last.end, span.end) }
  } else {
    spans.push(span)
  }
}

// The same bytes in the fewest spans, in order.
pub fn joined(spans: [Span]) -> List<Span> {
  var result = List<Span>()
  for span in spans.sorted_by(span => span.start) { extend(edit result, span) }
  result
}
