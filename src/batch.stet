// What a writer sends, and what that depends on.
import json { Json }
import ./spans { max_length, Offset, Span }

pub type Revision = Int where it >= 0

const max_items = 1_000

// This is part of the API, and has nothing to do with the blocks that bytes are saved in.
const sparse_block_size = 4_096

pub type Reads = List<Span> where it.size <= max_items, "can have at most 1,000 ranges"
pub type Edits = List<Edit> where 1 <= it.size <= max_items, "must have 1 to 1,000 edits"

// `base` is the revision that the writer last read. `reads` and `reads_length` are what they looked
// at to decide on the edits.
pub data Batch is Json {
  base: Revision,
  reads: Reads = [],
  reads_length: Bool = false,
  edits: Edits,
}

// A sparse write leaves a hole for each whole block of zeros, and stores the rest.
pub data Write { at: Offset, bytes: List<u8>, sparse: Bool = false }
  where 1 <= bytes.size <= max_length - at, "must have some bytes, and end within the longest file"

pub data Resize { length: Offset }

pub type Edit = write(Write) | clear(Span) | resize(Resize)
pub Edit is Json { tag = :member("op") }

pub fn Write.span(self) -> Span { Span { start: @at, end: @at + @bytes.size } }

// The byte's block lies wholly within this sparse write, which has only zeros for it.
pub spec fn Write.skips(self, at: Int) -> Bool {
  first = at - at % 4_096 - @at
  @sparse
    and at >= 0
    and 0 <= first <= @bytes.size - 4_096
    and every i in first..first + 4_096 { @bytes[i] == 0 }
}

// The parts of its span that it doesn't skip.
pub fn Write.stored(self) -> List<Span> {
  claim spans.are_apart(result)
  claim every at: Int {
    spans.covers(result, at) == (@span().has(at) and not @skips(at))
  }

  whole = @span()
  if not @sparse { return [whole] }

  var found = List<Span>(), done = whole.start
  while done < whole.end {
    invariant done == whole.start or done == whole.end or done % sparse_block_size == 0
    invariant spans.are_apart(found) and every it in found { it.start <= done }

    // It has found all that's stored before `done`.
    invariant every at: Int {
      spans.covers(found, at) == (whole.start <= at < done and not @skips(at))
    }

    end = min(done - done % sparse_block_size + sparse_block_size, whole.end)
    part = @bytes[done - @at..end - @at]
    is_skipped = part.size == sparse_block_size and part.all(byte => byte == 0)
    if not is_skipped { spans.extend(edit found, Span { start: done, end }) }
    done = end
  }

  found
}

// Setting the length overrides all that's past it.
pub spec fn would_write(each_edit: Edit, at: Int) -> Bool {
  match each_edit {
    :write(write) => write.at <= at < write.at + write.bytes.size
    :clear(span) => span.start <= at < span.end
    :resize(resize) => resize.length <= at < max_length
  }
}

// The next three say what edits do to a file, as SPEC.md and NOTES.md have it. `length` and `byte`
// are what it had before them, and a byte that's none is in a hole.

pub spec fn length_after(edits: [Edit], length: Int) -> Int {
  last = edits.last() else return length
  before = length_after(edits[..edits.size - 1], length)
  match last {
    :write(write) => max(before, write.at + write.bytes.size)
    :clear(_) => before
    :resize(resize) => resize.length
  }
}

pub spec fn byte_after(edits: [Edit], at: Int, byte: u8?) -> u8? {
  last = edits.last() else return byte
  if not would_write(last, at) { return byte_after(edits[..edits.size - 1], at, byte) }
  if last is :write(write) and not write.skips(at) { write.bytes[at - write.at] } else { none }
}

// Whatever was there before, a write reads back as it was sent. Only a sparse one leaves holes.
pub proof fn write_reads_back(edits: [Edit], at: Int, byte: u8?) {
  claim if edits.last() is some(:write(write)) and write.span().has(at) {
    (byte_after(edits, at, byte) else 0) == write.bytes[at - write.at]
      and (write.sparse or byte_after(edits, at, byte) is not none)
  }
}

// How many of its bytes it doesn't skip.
pub spec fn Write.count_stored(self) -> Int {
  range_list(0, max_length).count(at => @span().has(at) and not @skips(at))
}

pub spec fn count_stored(edits: [Edit]) -> Int {
  edits.sum(it => if it is :write(write) { write.count_stored() } else { 0 })
}

// Whether one of them stores this byte, clears or skips it while it's occupied, or cuts it off.
pub spec fn changes_byte(edits: [Edit], at: Int, byte: u8?, length: Int) -> Bool {
  claim if result {
    any it in edits { would_write(it, at) }
  }

  claim if not result and (byte is none or at < length <= max_length) {
    byte_after(edits, at, byte) == byte and (byte is none or at < length_after(edits, length))
  }

  last = edits.last() else return false
  earlier = edits[..edits.size - 1]
  changes_byte(earlier, at, byte, length)
    or (would_write(last, at) and match last {
      :write(write) => not write.skips(at) or byte_after(earlier, at, byte) is not none
      :clear(_) => byte_after(earlier, at, byte) is not none
      :resize(_) => at < length_after(earlier, length)
    })
}

// Whether the batch read this byte or would write it.
pub spec fn Batch.touches(self, at: Int) -> Bool {
  spans.covers(@reads, at) or any it in @edits { would_write(it, at) }
}

pub spec fn Batch.touches_length(self) -> Bool {
  @reads_length or any it in @edits { it is :resize(_) }
}

pub fn Batch.footprint(self) -> List<Span> {
  claim spans.are_apart(result)
  claim every at: Int { spans.covers(result, at) == @touches(at) }

  var touched: List<Span> = copy @reads
  for each_edit in @edits {
    match each_edit {
      :write(write) => touched.push(write.span())
      :clear(span) => touched.push(span)
      :resize(resize) => if spans.between(resize.length, max_length) is some(tail) {
        touched.push(tail)
      }
    }
  }

  spans.joined(touched)
}

// A write past the end only makes the file long enough, which it can do from any length.
pub fn Batch.depends_on_length(self) -> Bool { @reads_length or @edits.any(it => it is :resize(_)) }
