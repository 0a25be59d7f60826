// A slow, plain file to test the real one against. It's written from SPEC.md and NOTES.md, has an
// item for every byte, and calls none of the server's code.
import ./batch { Batch, Edit, Resize, Write }
import ./samples { TinyOffset, TinySpan, span, spans_where, tiny_size }
import ./spans { Span }

pub type TinyEdit = write(TinySpan, u8) | clear(TinySpan) | resize(TinyOffset)

pub fn TinyEdit.full(self) -> Edit {
  match self {
    :write(tiny, first) => {
      size = min(1 + tiny.size / 4, tiny_size - tiny.start)
      :write(Write { at: tiny.start, bytes: List.filled_by(size, i => u8.wrap(first + i)) })
    }
    :clear(tiny) => :clear(tiny.span())
    :resize(length) => :resize(Resize { length })
  }
}

pub type Age = Int where 0 <= it <= 4

// `age` is how many revisions its writer is behind.
pub data TinyBatch {
  age: Age,
  read: TinySpan?,
  reads_length: Bool,
  first: TinyEdit,
  more: (TinyEdit?, TinyEdit?),
}

pub fn TinyBatch.full(self, revision: Int) -> Batch {
  edits = [some(@first), @more.0, @more.1].filter_map(it => it.map(tiny => tiny.full()))
  reads = [@read].filter_map(it => it.map(tiny => tiny.span()))
  Batch { base: max(revision - @age, 0), reads, reads_length: @reads_length, edits }
}

// The same batch in a larger file, with each of its offsets moved to `place(offset)`. That has to
// keep them in order.
pub fn spread_out(batch: Batch, place: fn(Int) -> Int) -> Batch {
  reads = batch.reads.map(it => span(place(it.start), place(it.end)))
  edits = batch.edits.map(each_edit => match each_edit {
    :write(write) => {
      (at, end) = (place(write.at), place(write.at + write.bytes.size))
      Edit.write(Write { at, bytes: List.filled_by(end - at, i => u8.wrap(write.bytes[0] + i)) })
    }
    :clear(it) => Edit.clear(span(place(it.start), place(it.end)))
    :resize(resize) => Edit.resize(Resize { length: place(resize.length) })
  })

  Batch { ..batch, reads, edits }
}

pub data LogEntry { changed: Set<Int>, length_changed: Bool }

// Each byte that's written gets a new `serial`, which stays with it in every copy.
pub data Byte { value: u8, serial: Int }

// A snapshot is a whole copy of the file.
pub data FullCopy { name: Text, revision: Int, bytes: List<Byte?> }

// A byte that's none is in a hole. The log has an entry for each batch that was accepted.
// No edit may reach past `max_size`.
pub data Model {
  max_size: Int = tiny_size,
  bytes: List<Byte?> = [],
  log: List<LogEntry> = [],
  snapshots: List<FullCopy> = [],
  written: Int = 0,
}

pub fn Model.revision(self) -> Int { @log.size }

// The numbers of the blocks for which a sparse write has 4,096 zeros.
fn skipped_blocks(each_edit: Edit) -> Set<Int> {
  var zeros = Map<Int, Int>()
  if each_edit is :write(write) and write.sparse {
    for i, byte in write.bytes {
      if byte == 0 { zeros.increment((write.at + i) / 4_096) }
    }
  }

  Set.of(zeros.keys().filter(block => zeros.get(block) == 4_096))
}

pub fn Model.apply(edit self, edits: [Edit]) {
  old_length = @bytes.size
  var changed = Set<Int>()
  for each_edit in edits {
    skipped = skipped_blocks(each_edit)
    match each_edit {
      :write(write) => for i, byte in write.bytes {
        while @bytes.size <= write.at + i { @bytes.push(none) }
        if skipped.has((write.at + i) / 4_096) {
          if @bytes[write.at + i] is not none { changed.add(write.at + i) }
          @bytes[write.at + i] = none
        } else {
          @bytes[write.at + i] = Byte { value: byte, serial: @written }
          @written += 1
          changed.add(write.at + i)
        }
      }
      :clear(span) => for at in span.start..min(span.end, @bytes.size) {
        if @bytes[at] is not none { changed.add(at) }
        @bytes[at] = none
      }
      :resize(resize) => {
        while @bytes.size < resize.length { @bytes.push(none) }
        while @bytes.size > resize.length {
          _ = @bytes.pop()
          changed.add(@bytes.size)
        }
      }
    }
  }

  @log.push(LogEntry { changed, length_changed: @bytes.size != old_length })
}

fn Model.has_changed(self, at: Int, since: Int) -> Bool {
  @log[since..].any(entry => entry.changed.has(at))
}

pub fn Model.changes(self, since: Int) -> List<Span> {
  spans_where(@max_size, at => @has_changed(at, since))
}

pub fn Model.conflicting_bytes(self, batch: Batch) -> List<Span> {
  spans_where(@max_size, at => {
    was_read = batch.reads.any(span => span.start <= at < span.end)
    would_write = batch.edits.any(each_edit => match each_edit {
      :write(write) => write.at <= at < write.at + write.bytes.size
      :clear(span) => span.start <= at < span.end
      :resize(resize) => at >= resize.length
    })

    (was_read or would_write) and @has_changed(at, batch.base)
  })
}

pub fn Model.has_length_conflict(self, batch: Batch) -> Bool {
  uses_length = batch.reads_length or batch.edits.any(it => it is :resize(_))
  uses_length and @log[batch.base..].any(entry => entry.length_changed)
}

pub fn Model.read(self) -> List<u8> { @bytes.map(byte => byte?.value else 0) }
pub fn Model.occupied(self) -> Int { @bytes.count(byte => byte is not none) }

pub fn Model.stretches(self) -> List<Span> {
  spans_where(@bytes.size, at => @bytes[at] is not none)
}

pub fn Model.take_snapshot(edit self, name: Str) {
  @snapshots.push(FullCopy { name, revision: @revision(), bytes: @bytes })
}

// A model to read a snapshot from.
pub fn FullCopy.file(self) -> Model { Model { bytes: @bytes } }

// Each byte that the file or a snapshot has, along with its offset.
pub fn Model.used_bytes(self) -> Map<Int, (Int, u8)> {
  var found = Map<Int, (Int, u8)>()
  for bytes in [copy @bytes] + @snapshots.map(it => it.bytes) {
    for at, byte in bytes {
      if byte is some(it) { found[it.serial] = (at, it.value) }
    }
  }

  found
}

pub fn Model.kept(self) -> Int { @used_bytes().size - @occupied() }

// What a restore is refused for: each byte that has changed since `base`, and the length.
pub fn Model.restore_conflict(self, base: Int) -> (List<Span>, Bool) {
  (@changes(base), @log[base..].any(entry => entry.length_changed))
}

pub fn Model.restore(edit self, index: Int) {
  wanted = @snapshots[index].bytes
  var changed = Set<Int>()
  for at in 0..max(@bytes.size, wanted.size) {
    is_cut_off = at >= wanted.size
    if is_cut_off or (@bytes.get(at) else none) != wanted[at] { changed.add(at) }
  }

  @log.push(LogEntry { changed, length_changed: @bytes.size != wanted.size })
  @bytes = wanted
}
