// What's in each file, and how edits change it. Nothing here knows who is asking.
import error
import server/store
import ./batch { Batch, Edit, Revision, Write }
import ./blocks { Blocks }
import ./range_map { RangeMap }
import ./spans { max_length, Offset, Span }

// What's known of a file as a whole. Its row holds this, and passes it in with the file's id.
pub data Summary {
  revision: Revision = 0,
  length: Offset = 0,
  occupied: Offset = 0,
  resized_in: Revision = 0,   // the last revision that changed the length
  oldest_base: Revision = 0,  // what changed in this revision or before has been forgotten
}

pub fn Summary.was_resized_after(self, revision: Revision) -> Bool { @resized_in > revision }

// Why a revision can't be compared with the file as it is now.
pub type BadRevision = not_reached | forgotten

pub fn BadRevision.error(self) -> error.Error {
  match self {
    :not_reached => error.bad_request("The file has no such revision.", code: "unknown_revision")
    :forgotten => error.new(410, "That revision is too old. Read the file again.", code: "too_old")
  }
}

// What has changed, of the things that a batch depends on.
pub data Conflict { ranges: List<Span>, length_changed: Bool }

// The most ranges that a Conflict names.
const max_conflict_ranges = 100

// The quota doesn't count a file's maps, so these bound them. That also bounds the work of a batch
// that clears everything, which other writers have to wait for.
pub data Limits {
  stretches: Size = 250_000,
  // A revision can be built on until more than this many ranges have changed after it.
  remembered_ranges: Size = 300_000,
}

pub data TooManyStretches {}

pub type Contents {
  // This alone says which bytes are occupied. Blocks may still hold bytes that have been cleared.
  stretches: RangeMap = RangeMap(),
  blocks: Blocks = Blocks(),
  // Labels each byte with the last revision that changed it.
  history: RangeMap = RangeMap(),
  // The cleared ranges whose bytes may still be in blocks.
  unswept: RangeMap = RangeMap(),
}

pub Contents is store.Tables { may edit }

pub fn Contents.new() -> Contents { Contents {} }

// The only label in a map that's used as a set.
const present = 1

// The first `limit` occupied stretches, cut to fit `window`.
pub fn Contents.stretches_in(
  self,
  file: Str,
  window: Span,
  limit: Int = Int.max_value(),
) -> List<Span> {
  @stretches.find(file, window, above: present - 1, limit)
}

pub fn Contents.read(self, file: Str, window: Span) -> List<u8> {
  only_occupied(@blocks.read(file, window), window, @stretches_in(file, window))
}

// Returns the bytes of `window`, with zeros in place of those outside `stretches`.
fn only_occupied(kept: [u8], window: Span, stretches: [Span]) -> List<u8> {
  claim result.size == kept.size
  claim every i in 0..kept.size {
    result[i] == if spans.covers(stretches, window.start + i) { kept[i] } else { 0 }
  }

  var bytes = List.filled(kept.size, u8(0))
  for stretch in stretches {
    (start, end) = (stretch.start - window.start, stretch.end - window.start)
    bytes[start..end].copy_from(kept[start..end])
  }

  bytes
}

fn Summary.check_known(self, revision: Revision) {
  if revision > @revision { fail BadRevision.not_reached }
  if revision < @oldest_base { fail BadRevision.forgotten }
}

// The first `limit` ranges of `window` that have changed after the revision `since`.
pub fn Contents.changes_in(
  self,
  file: Str,
  summary: Summary,
  window: Span,
  since: Revision,
  limit: Int,
) -> List<Span> {
  summary.check_known(since)
  if since == summary.revision { return [] }
  @history.find(file, window, above: since, limit)
}

// Makes the batch the file's next revision, unless something that it depends on has changed.
// TooManyStretches is only known once the edits are made, so the caller has to discard them.
pub fn Contents.commit(
  edit self,
  file: Str,
  edit summary: Summary,
  batch: Batch,
  limits: Limits = Limits {},
) {
  claim if fails Conflict(_) { identical(self, old self) and summary == old summary }
  claim if succeeds { summary.revision == old summary.revision + 1 }
  claim if succeeds {
    old summary.oldest_base <= batch.base <= old summary.revision
  }

  claim if succeeds and (batch.reads_length or batch.edits.any(it => it is :resize(_))) {
    old summary.resized_in <= batch.base
  }

  summary.check_known(batch.base)
  var ranges = List<Span>()
  for span in batch.footprint() {
    room = max_conflict_ranges - ranges.size
    if room == 0 { break }
    ranges.append(@changes_in(file, summary, span, batch.base, room))
  }

  length_changed = batch.depends_on_length() and summary.was_resized_after(batch.base)
  if length_changed or not ranges.is_empty() { fail Conflict { ranges, length_changed } }

  @apply(file, edit summary, batch.edits)
  if @stretches.run_count(file) > limits.stretches { fail TooManyStretches {} }

  // This rewrites the whole history, so it waits until half of that can go.
  if @history.run_count(file) > 2 * limits.remembered_ranges {
    summary.oldest_base = @history.erase_lowest(file, keep: limits.remembered_ranges)
  }
}

fn Contents.apply(edit self, file: Str, edit summary: Summary, edits: [Edit]) {
  old_length = summary.length
  var changed = List<Span>()
  for each_edit in edits {
    changed.append(match each_edit {
      :write(write) => @write(file, edit summary, write)
      :clear(span) => @clear(file, edit summary, span)
      :resize(resize) => @resize(file, edit summary, resize.length)
    })
  }

  summary.revision += 1
  if summary.length != old_length { summary.resized_in = summary.revision }
  @history.paint(file, spans.joined(changed), summary.revision)
}

// Each of the three edits returns the ranges that it changed.

fn Contents.write(edit self, file: Str, edit summary: Summary, write: Write) -> List<Span> {
  span = write.span()
  summary.occupied += span.size() - @stretches_in(file, span).sum(it => it.size())
  summary.length = max(summary.length, span.end)
  @stretches.paint(file, [span], present)
  @blocks.write(file, span, write.bytes)
  [span]
}

fn Contents.clear(edit self, file: Str, edit summary: Summary, span: Span) -> List<Span> {
  freed = @stretches_in(file, span)
  summary.occupied -= freed.sum(it => it.size())
  @stretches.paint(file, freed, none)
  @unswept.paint(file, freed, present)
  freed
}

// Holes that are cut off have changed too, or a late write into one would undo the shrinking.
fn Contents.resize(edit self, file: Str, edit summary: Summary, length: Offset) -> List<Span> {
  cut_off = spans.between(length, summary.length)
  summary.length = length
  tail = cut_off else return []
  _ = @clear(file, edit summary, tail)
  [tail]
}

pub fn Contents.needs_sweep(self, file: Str) -> Bool { @unswept.run_count(file) > 0 }

// Drops the cleared bytes from up to `max_blocks` blocks. It goes by the stretches as they are now,
// since a cleared range may have been written again.
pub fn Contents.sweep(edit self, file: Str, max_blocks: Int) {
  var done: Offset = 0
  for _ in 0..max_blocks {
    rest = spans.between(done, max_length) else break
    next = @unswept.find(file, rest, above: present - 1, limit: 1).first() else break
    block = @blocks.block_at(next.start)
    @blocks.keep_only(file, block, @stretches_in(file, block))
    done = block.end
  }

  if spans.between(0, done) is some(swept) { @unswept.paint(file, [swept], none) }
}

// Removes up to `limit` of a deleted file's rows from each table. Returns false if there were none.
pub fn Contents.remove_some(edit self, file: Str, limit: Int) -> Bool {
  Contents { stretches: _, blocks: _, history: _, unswept: _ } = self  // Add any new table below.
  removed = @stretches.remove_some(file, limit)
    + @blocks.remove_some(file, limit)
    + @history.remove_some(file, limit)
    + @unswept.remove_some(file, limit)
  removed > 0
}
