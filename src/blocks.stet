// The bytes that were written to each file, in aligned blocks on disk. A block keeps only the
// pieces that were written, so scattered bytes take little room.
import server/store
import ./spans { max_length, Offset, Span }

pub type BlockSize = Int where 1 <= it <= 1 << 20

const usual_block_size = 16_384

pub data Piece { start: Offset, bytes: List<u8> }

pub type Blocks {
  // By the file's id and the block's first offset. No block is empty.
  rows: store.Table<(Text, Int), List<Piece>, store.OnDisk> = store.Table(),
  // This is saved, since the keys depend on it.
  block_size: BlockSize = usual_block_size,
}

pub Blocks is store.Tables { may edit }

pub fn Blocks.new(block_size: BlockSize = usual_block_size) -> Blocks { Blocks { block_size } }

// The block that holds this byte.
pub fn Blocks.block_at(self, at: Offset) -> Span {
  start = at - at % @block_size
  Span { start, end: min(start + @block_size, max_length) }
}

// The bytes that are kept for `window`, with zeros where there are none.
pub fn Blocks.read(self, file: Str, window: Span) -> List<u8> {
  var bytes = List.filled(window.size(), u8(0))
  first = @block_at(window.start)
  for row in @rows.all().from((file, first.start)).before((file, window.end)) {
    for piece in row.value() { copy_overlap(piece.bytes, piece.span(), edit bytes, window) }
  }

  bytes
}

pub fn Blocks.write(edit self, file: Str, target: Span, bytes: [u8]) {
  require bytes.size == target.size()

  var at = target.start
  while at < target.end {
    block = @block_at(at)
    var whole = List.filled(block.size(), u8(0))
    var kept: List<Span> = [Span { start: at, end: min(block.end, target.end) }]
    for piece in @rows.get((file, block.start)) else [] {
      copy_overlap(piece.bytes, piece.span(), edit whole, block)
      kept.push(piece.span())
    }

    copy_overlap(bytes, target, edit whole, block)
    @rows.put((file, block.start), cut_out(whole, block, spans.joined(kept)))
    at = block.end
  }
}

// Drops all of a block's bytes but those in `kept`, which have to be in order and inside it.
pub fn Blocks.keep_only(edit self, file: Str, block: Span, kept: [Span]) {
  if kept.is_empty() { return @rows.remove((file, block.start)) }
  pieces = cut_out(@read(file, block), block, kept)
  @rows.put((file, block.start), pieces)
}

// Removes up to `limit` of the file's blocks, and returns how many that was.
pub fn Blocks.remove_some(edit self, file: Str, limit: Int) -> Int {
  @rows.remove_range(:under(file), limit).size
}

fn Piece.span(self) -> Span { Span { start: @start, end: @start + @bytes.size } }

fn cut_out(whole: [u8], block: Span, kept: [Span]) -> List<Piece> {
  kept.map(span => Piece {
    start: span.start,
    bytes: whole[span.start - block.start..span.end - block.start],
  })
}

// `source` and `target` hold two spans of the same file. This copies the bytes that are in both.
pub fn copy_overlap(source: [u8], source_span: Span, edit target: [u8], target_span: Span) {
  require source.size == source_span.size(), target.size == target_span.size()

  both = source_span.overlap(target_span) else return
  target[both.start - target_span.start..both.end - target_span.start].copy_from(
    source[both.start - source_span.start..both.end - source_span.start]
  )
}
