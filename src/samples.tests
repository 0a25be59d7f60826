// Helpers for tests that compare spans with a plain list that has an item for each byte.
import ./spans { Span }

// With so few bytes, generated spans often overlap or meet.
pub const tiny_size = 40

pub type TinyOffset = Int where 0 <= it < tiny_size
pub type TinySize = Int where 1 <= it <= tiny_size
pub data TinySpan { start: TinyOffset, size: TinySize }

pub fn TinySpan.span(self) -> Span { span(@start, min(@start + @size, tiny_size)) }

pub fn span(start: Int, end: Int) -> Span { Span { start, end } }

// The longest spans of positions below `size` that pass the test.
pub fn spans_where(size: Int, is_wanted: fn(Int) -> Bool) -> List<Span> {
  var found = List<Span>(), start = 0
  for at in 0..=size {
    if at < size and is_wanted(at) { continue }
    if start < at { found.push(span(start, at)) }
    start = at + 1
  }

  found
}
