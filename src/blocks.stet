// The bytes that were written to each file, in aligned blocks on disk. A block keeps only the
// pieces that were written, so scattered bytes take little room. A file can have several bytes for
// one offset, each in a different layer.
import server/store
import ./runs { Run }
import ./spans { max_length, Offset, Span }

pub type BlockSize = Int where 1 <= it <= 1 << 20

pub const usual_block_size = 16_384

// A file that has never had a snapshot has no other layer. Data from before there were snapshots is
// all in this one, and its keys name no layer. Such a folder has to open as it is, without its rows
// being rewritten, so the base layer is still saved that way, here and in sweeping.stet.
pub const base_layer = 0

pub data Piece { start: Offset, bytes: List<u8> }

pub type Blocks {
  // The base layer, by the file's id and the block's first offset, as old data has it. No block is
  // empty.
  rows: store.Table<(Text, Int), List<Piece>, store.OnDisk> = store.Table(),
  // The others, by the file's id, the layer and the block's first offset.
  layered_rows: store.Table<(Text, Int, Int), List<Piece>, store.OnDisk> = store.Table(),
  // This is saved, since the keys depend on it.
  block_size: BlockSize = usual_block_size,
}

pub Blocks is store.Tables { may edit }

pub fn Blocks.new(block_size: BlockSize = usual_block_size) -> Blocks { Blocks { block_size } }

pub fn Blocks.count(self) -> Int { @rows.size() + @layered_rows.size() }

spec fn Blocks.row(self, file: Str, layer: Int, start: Int) -> List<Piece>? {
  if layer == base_layer {
    @rows.row((file, start))
  } else {
    @layered_rows.row((file, layer, start))
  }
}

fn Blocks.get(self, file: Str, layer: Int, start: Int) -> List<Piece>? {
  claim result == @row(file, layer, start)

  if layer == base_layer {
    @rows.get((file, start))
  } else {
    @layered_rows.get((file, layer, start))
  }
}

fn Blocks.set(edit self, file: Str, layer: Int, start: Int, take pieces: List<Piece>?) {
  match take pieces {
    some(it) if layer == base_layer => @rows.put((file, start), it)
    some(it) => @layered_rows.put((file, layer, start), it)
    none if layer == base_layer => @rows.remove((file, start))
    none => @layered_rows.remove((file, layer, start))
  }
}

// Where the block that holds this byte starts.
spec fn Blocks.start_for(self, at: Int) -> Int { at - at % @block_size }

spec fn Piece.has(self, at: Int) -> Bool { @start <= at < @start + @bytes.size }

// The byte that the pieces have there, or else `otherwise`.
spec fn byte_in(pieces: [Piece], at: Int, otherwise: u8) -> u8 {
  claim if every piece in pieces { not piece.has(at) } { result == otherwise }

  last = pieces.last() else return otherwise
  if last.has(at) {
    last.bytes[at - last.start]
  } else {
    byte_in(pieces[..pieces.size - 1], at, otherwise)
  }
}

// What the blocks mean: the byte that's kept for this offset, or 0 if there's none.
pub spec fn Blocks.byte(self, file: Str, layer: Int, at: Int) -> u8 {
  if 0 <= at < max_length and @row(file, layer, @start_for(at)) is some(pieces) {
    byte_in(pieces, at, 0)
  } else {
    0
  }
}

// No piece reaches outside its block.
pub spec fn Blocks.is_valid(self) -> Bool {
  every file: Text, layer: Int, start: Int, at: Int {
    if @row(file, layer, start) is some(pieces) and any piece in pieces { piece.has(at) } {
      @start_for(at) == start
    }
  }
}

pub spec fn Blocks.is_block(self, block: Span) -> Bool {
  every at in 0..max_length { block.has(at) == (@start_for(at) == block.start) }
}

// The block that holds this byte.
pub fn Blocks.block_at(self, at: Offset) -> Span {
  claim result.has(at) or at == max_length
  claim @is_block(result)
  claim every later in at..max_length { result.start <= @start_for(later) <= later }

  start = at - at % @block_size
  Span { start, end: min(start + @block_size, max_length) }
}

// The blocks that hold any of these bytes.
pub fn Blocks.whole_blocks(self, span: Span) -> Span {
  Span { start: @block_at(span.start).start, end: @block_at(span.end - 1).end }
}

// The bytes that a layer keeps for `window`, with zeros where there are none.
pub fn Blocks.read(self, file: Str, layer: Int, window: Span) -> List<u8> {
  claim result.size == window.size()
  claim if @is_valid() {
    every at in window.start..window.end { result[at - window.start] == @byte(file, layer, at) }
  }

  var bytes = List.filled(window.size(), u8(0)), done = window.start
  while done < window.end {
    invariant bytes.size == window.size() and window.start <= done
    invariant if @is_valid() {
      every at in window.start..window.end {
        if at < done {
          bytes[at - window.start] == @byte(file, layer, at)
        } else {
          bytes[at - window.start] == 0
        }
      }
    }

    invariant done == window.start or every at in 0..max_length {
      if at < done { @start_for(at) < @start_for(done) or done == max_length }
    }

    block = @block_at(done)
    if @get(file, layer, block.start) is some(pieces) { copy_pieces(pieces, edit bytes, window) }
    done = block.end
  }

  bytes
}

// The bytes of `window`, each from the layer that `sources` labels it with, or 0 if it has none.
pub fn Blocks.gather(self, file: Str, window: Span, sources: [Run]) -> List<u8> {
  claim result.size == window.size()
  claim if @is_valid() and runs.are_in_order(sources) {
    every at in window.start..window.end {
      result[at - window.start]
        == if runs.label_at(sources, at) is some(layer) { @byte(file, layer, at) } else { 0 }
    }
  }

  // Thousands of runs may share a block, so it's read once for all of those in a layer.
  var bytes = List.filled(window.size(), u8(0)), loaded: Run? = none, kept = List<u8>()
  by_layer = sources.sorted_by(it => it.label)
  for done, run in by_layer {
    invariant if loaded is some(last) {
      kept.size == last.span.size()
        and if @is_valid() {
          every at in last.span.start..last.span.end {
            kept[at - last.span.start] == @byte(file, last.label, at)
          }
        }
    }

    invariant if @is_valid() and runs.are_in_order(sources) {
      every at in window.start..window.end {
        bytes[at - window.start]
          == if runs.covers(by_layer[..done], at) and runs.label_at(sources, at) is some(layer) {
            @byte(file, layer, at)
          } else {
            0
          }
      }
    }

    source = if loaded is some(last) and last.label == run.label and last.span.contains(run.span) {
      last.span
    } else {
      rest_of_block = Span { ..run.span, end: @block_at(run.span.end - 1).end }
      kept = @read(file, run.label, rest_of_block)
      loaded = Run { ..run, span: rest_of_block }
      rest_of_block
    }

    wanted = kept[run.span.start - source.start..run.span.end - source.start]
    copy_overlap(wanted, run.span, edit bytes, window)
  }

  bytes
}

pub fn Blocks.write(edit self, file: Str, layer: Int, target: Span, bytes: [u8]) {
  require bytes.size == target.size()
  claim if (old self).is_valid() { @is_valid() }
  claim every id: Text, it: Int, at: Int {
    @byte(id, it, at)
      == if id == file and it == layer and target.has(at) {
        bytes[at - target.start]
      } else {
        (old self).byte(id, it, at)
      }
  }

  var done = target.start
  while done < target.end {
    invariant every id: Text, it: Int, at: Int {
      @byte(id, it, at)
        == if id == file and it == layer and target.start <= at < done {
          bytes[at - target.start]
        } else {
          (old self).byte(id, it, at)
        }
    }

    block = @block_at(done)
    pieces = @get(file, layer, block.start) else []
    var whole = List.filled(block.size(), u8(0))
    copy_pieces(pieces, edit whole, block)
    copy_overlap(bytes, target, edit whole, block)

    written = Span { start: max(block.start, target.start), end: min(block.end, target.end) }
    kept = pieces.map(piece => piece.span()) + [written]
    @put_block(file, layer, block, whole, spans.joined(kept))
    done = written.end
  }
}

// Drops all of a block's bytes but those in `kept`, which have to be in order and inside it.
pub fn Blocks.keep_only(edit self, file: Str, layer: Int, block: Span, kept: [Span]) {
  spec fits = (old self).is_valid() and (old self).is_block(block)
  claim if fits { @is_valid() }
  claim if fits {
    every id: Text, it: Int, at: Int {
      @byte(id, it, at)
        == if id == file and it == layer and block.has(at) and not spans.covers(kept, at) {
          0
        } else {
          (old self).byte(id, it, at)
        }
    }
  }

  if kept.is_empty() { return @set(file, layer, block.start, none) }
  @put_block(file, layer, block, @read(file, layer, block), kept)
}

// Removes up to `limit` of the file's blocks, and returns how many that was.
pub fn Blocks.remove_some(edit self, file: Str, limit: Int) -> Int {
  claim if (old self).is_valid() { @is_valid() }
  claim every id: Text, layer: Int, at: Int {
    if id != file { @byte(id, layer, at) == (old self).byte(id, layer, at) }
  }

  claim result >= 0
  claim if result < limit {
    every layer: Int, at: Int { @byte(file, layer, at) == 0 }
  }

  count = @rows.remove_range(:under(file), limit).size
  count + @layered_rows.remove_range(:under(file), limit - count).size
}

// Saves the parts of `whole` that are in `kept`.
fn Blocks.put_block(edit self, file: Str, layer: Int, block: Span, whole: [u8], kept: [Span]) {
  require whole.size == block.size()
  claim @block_size == old @block_size
  claim if (old self).is_block(block) and (old self).is_valid() { @is_valid() }
  claim if (old self).is_block(block) {
    every id: Text, it: Int, at: Int {
      @byte(id, it, at)
        == if id != file or it != layer or not block.has(at) {
          (old self).byte(id, it, at)
        } else if spans.covers(kept, at) {
          whole[at - block.start]
        } else {
          0
        }
    }
  }

  @set(file, layer, block.start, cut_out(whole, block, kept))
}

fn Piece.span(self) -> Span { Span { start: @start, end: @start + @bytes.size } }

fn cut_out(whole: [u8], block: Span, kept: [Span]) -> List<Piece> {
  require whole.size == block.size()
  claim every piece in result {
    block.start <= piece.start and piece.start + piece.bytes.size <= block.end
  }

  claim every at in block.start..block.end {
    byte_in(result, at, 0) == if spans.covers(kept, at) { whole[at - block.start] } else { 0 }
  }

  var pieces = List<Piece>()
  for span in kept {
    pieces.push(Piece {
      start: span.start,
      bytes: whole[span.start - block.start..span.end - block.start],
    })
  }

  pieces
}

// `target` holds the bytes of `window`. This copies in those that the pieces have.
fn copy_pieces(pieces: [Piece], edit target: [u8], window: Span) {
  require target.size == window.size()
  claim every at in window.start..window.end {
    target[at - window.start] == byte_in(pieces, at, (old target)[at - window.start])
  }

  for piece in pieces { copy_overlap(piece.bytes, piece.span(), edit target, window) }
}

// `source` and `target` hold two spans of the same file. This copies the bytes that are in both.
pub fn copy_overlap(source: [u8], source_span: Span, edit target: [u8], target_span: Span) {
  require source.size == source_span.size(), target.size == target_span.size()
  claim every at in target_span.start..target_span.end {
    target[at - target_span.start]
      == if source_span.has(at) {
        source[at - source_span.start]
      } else {
        (old target)[at - target_span.start]
      }
  }

  both = source_span.overlap(target_span) else return
  target[both.start - target_span.start..both.end - target_span.start].copy_from(
    source[both.start - source_span.start..both.end - source_span.start]
  )
}
