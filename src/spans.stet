// Positions in a file, and ranges of them.
part proofs/first_spans

import json { Json }

// The largest whole number that every JSON reader keeps exactly. It's 8 PiB, less a byte.
pub const max_length = (1 << 53) - 1

pub type Offset = Int where 0 <= it <= max_length

// The bytes from `start` up to but not including `end`. It's never empty.
pub data Span { start: Offset, end: Offset } where start < end, "must end after it starts"
pub Span is Json

pub const everything = Span { start: 0, end: max_length }

// Returns none if there are no bytes between them.
pub fn between(start: Offset, end: Offset) -> Span? {
  if start < end { Span { start, end } } else { none }
}

pub fn Span.size(self) -> Offset { @end - @start }

pub fn total_size(spans: [Span]) -> Int { spans.sum(it => it.size()) }

pub spec fn Span.has(self, at: Int) -> Bool { @start <= at < @end }

pub spec fn covers(spans: [Span], at: Int) -> Bool {
  any span in spans { span.has(at) }
}

// They're in order, and no two overlap or meet.
pub spec fn are_apart(spans: [Span]) -> Bool {
  every j in 0..spans.size {
    every i in 0..j { spans[i].end < spans[j].start }
  }
}

// A list of at most `limit` spans is full before it gets to `at`.
pub spec fn is_full_before(spans: [Span], limit: Int, at: Int) -> Bool {
  spans.size == limit and every span in spans { span.end < at }
}

// They're the first `limit` spans of the wanted bytes, in order, and each is as long as it can be.
pub spec fn are_first(spans: [Span], limit: Int, is_wanted: fn(Int) -> Bool) -> Bool {
  are_apart(spans) and spans.size <= limit and every at: Int {
    covers(spans, at) == (is_wanted(at) and not is_full_before(spans, limit, at))
  }
}

pub fn Span.contains(self, other: Span) -> Bool { @start <= other.start and other.end <= @end }

pub fn Span.overlap(self, other: Span) -> Span? {
  between(max(@start, other.start), min(@end, other.end))
}

// Adds a span, joining it to the last one if they meet. It mustn't start before that one does.
pub fn extend(edit spans: List<Span>, span: Span) {
  claim if are_apart(old spans) and every earlier in old spans { earlier.start <= span.start } {
    are_apart(spans) and every it in spans { it.start <= span.start }
  }

  claim if every earlier in old spans { earlier.start <= span.start } {
    every at: Int { covers(spans, at) == (covers(old spans, at) or span.has(at)) }
  }

  if spans.last() is some(last) and span.start <= last.end {
    spans[spans.size - 1] = Span { start: last.start, end: max(last.end, span.end) }
  } else {
    spans.push(span)
  }
}

// Drops all but the first `limit` spans.
pub fn keep_first(edit spans: List<Span>, limit: Int) {
  claim if are_apart(old spans) { are_apart(spans) and spans.size <= limit }
  claim if are_apart(old spans) {
    every at: Int {
      covers(spans, at) == (covers(old spans, at) and not is_full_before(spans, limit, at))
    }
  }

  // The list is full before any byte from the first dropped span on, so a search that has found one
  // span too many can stop.
  claim if are_apart(old spans) and old spans.size > limit {
    dropped = (old spans)[limit]
    covers(old spans, dropped.start)
      and every at: Int { at < dropped.start or is_full_before(spans, limit, at) }
  }

  claim spans == (old spans)[..min(limit, old spans.size)]

  spans.truncate(limit)
}

// The same bytes in the fewest spans, in order.
pub fn joined(spans: [Span]) -> List<Span> {
  claim are_apart(result)
  claim every at: Int { covers(result, at) == covers(spans, at) }

  in_order = spans.sorted_by(span => span.start)
  var out = List<Span>()
  for done, span in in_order {
    invariant every it in out { done > 0 and it.start <= in_order[done - 1].start }
    invariant every at: Int { covers(out, at) == covers(in_order[..done], at) }

    extend(edit out, span)
  }

  out
}
