// What's in each file, and how edits change it. Nothing here knows who is asking.
import server/store
import ./batch { Edit, Write }
import ./blocks { Blocks }
import ./range_map { RangeMap }
import ./spans { Offset, Span }

// What's known of a file as a whole. Its row holds this, and passes it in with the file's id.
pub data Summary { revision: Int = 0, length: Offset = 0, occupied: Offset = 0 }

pub type Contents {
  // This alone says which bytes are occupied. Blocks may still hold bytes that have been cleared.
  stretches: RangeMap = RangeMap(),
  blocks: Blocks = Blocks(),
}

pub Contents is store.Tables { may edit }

// The only label in a map that's used as a set.
const present = 1

// The first `limit` occupied stretches, cut to fit `window`.
pub fn Contents.stretches_in(
  self,
  file: Str,
  window: Span,
  limit: Int = Int.max_value(),
) -> List<Span> {
  @stretches.find(file, window, above: present - 1, limit)
}

pub fn Contents.read(self, file: Str, window: Span) -> List<u8> {
  only_occupied(@blocks.read(file, window), window, @stretches_in(file, window))
}

// Returns the bytes of `window`, with zeros in place of those outside `stretches`.
fn only_occupied(kept: [u8], window: Span, stretches: [Span]) -> List<u8> {
  var bytes = List.filled(kept.size, u8(0))
  for stretch in stretches {
    (start, end) = (stretch.start - window.start, stretch.end - window.start)
    bytes[start..end].copy_from(kept[start..end])
  }

  bytes
}

// Makes the edits in order, as the file's next revision.
pub fn Contents.apply(edit self, file: Str, edit summary: Summary, edits: [Edit]) {
  for each_edit in edits {
    match each_edit {
      :write(write) => @write(file, edit summary, write)
      :clear(span) => @clear(file, edit summary, span)
      :resize(resize) => {
        if spans.between(resize.length, summary.length) is some(tail) {
          @clear(file, edit summary, tail)
        }

        summary.length = resize.length
      }
    }
  }

  summary.revision += 1
}

fn Contents.write(edit self, file: Str, edit summary: Summary, write: Write) {
  span = write.span()
  summary.occupied += span.size() - @stretches_in(file, span).sum(it => it.size())
  summary.length = max(summary.length, span.end)
  @stretches.paint(file, [span], present)
  @blocks.write(file, span, write.bytes)
}

fn Contents.clear(edit self, file: Str, edit summary: Summary, span: Span) {
  freed = @stretches_in(file, span)
  summary.occupied -= freed.sum(it => it.size())
  @stretches.paint(file, freed, none)
}
