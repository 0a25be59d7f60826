// What a writer sends.
import json { Json }
import ./spans { max_length, Offset, Span }

pub data Write { at: Offset, bytes: List<u8> }
  where 1 <= bytes.size <= max_length - at, "must have some bytes, and end within the longest file"

pub data Resize { length: Offset }

pub type Edit = write(Write) | clear(Span) | resize(Resize)
pub Edit is Json { tag = :member("op") }

pub fn Write.span(self) -> Span { Span { start: @at, end: @at + @bytes.size } }
