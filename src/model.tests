// A slow, plain file to test the real one against. It's written from SPEC.md and NOTES.md, has an
// item for every byte, and calls none of the server's code.
import ./batch { Edit, Resize, Write }
import ./samples { TinyOffset, TinySpan, spans_where, tiny_size }
import ./spans { Span }

pub type TinyEdit = write(TinySpan, u8) | clear(TinySpan) | resize(TinyOffset)

pub fn TinyEdit.full(self) -> Edit {
  match self {
    :write(tiny, first) => {
      size = min(1 + tiny.size / 4, tiny_size - tiny.start)
      :write(Write { at: tiny.start, bytes: List.filled_by(size, i => u8.wrap(first + i)) })
    }
    :clear(tiny) => :clear(tiny.span())
    :resize(length) => :resize(Resize { length })
  }
}

// A byte that's none is in a hole.
pub data Model { bytes: List<u8?> = [], revision: Int = 0 }

pub fn Model.apply(edit self, edits: [Edit]) {
  for each_edit in edits {
    match each_edit {
      :write(write) => for i, byte in write.bytes {
        while @bytes.size <= write.at + i { @bytes.push(none) }
        @bytes[write.at + i] = byte
      }
      :clear(span) => for at in span.start..min(span.end, @bytes.size) { @bytes[at] = none }
      :resize(resize) => {
        while @bytes.size < resize.length { @bytes.push(none) }
        while @bytes.size > resize.length { _ = @bytes.pop() }
      }
    }
  }

  @revision += 1
}

pub fn Model.read(self) -> List<u8> { @bytes.map(byte => byte else 0) }
pub fn Model.occupied(self) -> Int { @bytes.count(byte => byte is not none) }

pub fn Model.stretches(self) -> List<Span> {
  spans_where(@bytes.size, at => @bytes[at] is not none)
}
