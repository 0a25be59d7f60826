// What's in each file, and how edits change it. Nothing here knows who is asking.
part edits
part meaning
part moving
part restoring
part sources
part sweeping
part versions
part proofs/counting
part proofs/keeping
part proofs/overriding

import server/store
import ./batch { Batch, changes_byte, count_stored, Edit, Resize, Revision, Write }
import ./blocks { base_layer, Blocks }
import ./range_map { RangeMap }
import ./runs { Run }
import ./spans { max_length, Offset, Span }

// What's known of a file as a whole. Its row holds this, and passes it in with the file's id.
pub data Summary {
  revision: Revision = 0,
  length: Offset = 0,
  occupied: Offset = 0,
  resized_in: Revision = 0,     // the last revision that changed the length
  oldest_base: Revision = 0,    // what changed in this revision or before has been forgotten
  kept: Size = 0,               // the bytes that only its snapshots have
  snapshots_taken: Offset = 0,  // including those that have been deleted
}

// What its owner is charged for.
pub fn Summary.used(self) -> Int { @occupied + @kept }

pub fn Summary.was_resized_after(self, revision: Revision) -> Bool { @resized_in > revision }

// Why a revision can't be compared with the file as it is now.
pub type BadRevision = not_reached | forgotten

// What has changed, of the things that a batch depends on.
pub data Conflict { ranges: List<Span>, length_changed: Bool }

// The most ranges that a Conflict names.
const max_conflict_ranges = 100

// The quota doesn't count a file's maps, so these bound two of them: its stretches and its history.
// Nothing bounds the layers and overrides that edits under a snapshot add to, or so the work of
// clearing the file. request_limits.stet allows for that.
pub data Limits {
  stretches: Size = 250_000,
  // A revision can be built on until the history has more than this many runs after it. A change
  // adds one, or two if it splits an earlier one.
  remembered_ranges: Size = 300_000,
}

pub data TooManyStretches {}

pub type Contents {
  // This alone says which bytes are occupied. Blocks may still hold bytes that have been cleared.
  stretches: RangeMap = RangeMap(),
  blocks: Blocks = Blocks(),
  // Labels each byte with the last revision that changed it.
  history: RangeMap = RangeMap(),
  // For each layer, the ranges whose bytes may still be in blocks, though nothing has them.
  unswept: RangeMap = RangeMap(),
  // By file, the layers besides the base that have any such ranges.
  unswept_layers: store.Table<(Text, Int), ()> = store.Table(),
  // Labels each occupied byte with its layer, unless that's the base.
  layers: RangeMap = RangeMap(),
  snapshots: store.Table<Text, List<Snapshot>> = store.Table(),
  // For each snapshot, its sources where they differ from the next version's.
  overrides: RangeMap = RangeMap(),
}

pub Contents is store.Tables { may edit }

pub fn Contents.new() -> Contents { Contents {} }

// The only label in a map that's used as a set.
const present = 1

// The first `limit` occupied stretches, cut to fit `window`.
pub fn Contents.stretches_in(
  self,
  file: Str,
  window: Span,
  limit: Int = Int.max_value(),
  number: Int = current,
) -> List<Span> {
  claim if @is_valid() {
    spans.are_first(result, limit, at => window.has(at) and @byte_of(file, number, at) is not none)
  }

  if number == current {
    return @stretches.find(file, window, above: present - 1, limit)
  }

  // A snapshot has no list of its own to walk, so this looks at ever larger parts of it.
  var found = List<Span>(), done = window.start, size = 4_096
  while done < window.end and found.size <= limit {
    invariant window.start <= done <= window.end and size > 0
    invariant if @is_valid() {
      spans.are_apart(found) and every span in found { span.start < done }
    }

    invariant if @is_valid() {
      every at: Int {
        spans.covers(found, at) == (window.start <= at < done and @source(file, number, at) != hole)
      }
    }

    part = @first_part(file, number, Span { start: done, end: min(done + size, window.end) })
    sources = @sources_in(file, number, runs.labeled([part], hole))
    prove every run in sources {
      if @is_valid() { done <= run.span.start }
    } by {
      prove runs.covers(sources, run.span.start)
        and runs.label_at(sources, run.span.start) is not none
    }

    runs.collect(edit found, sources, part, above: hole)
    (done, size) = (part.end, 4 * part.size())
    prove if @is_valid() {
      every span in found { spans.covers(found, span.start) and span.start < done }
    }
  }

  spec all = found
  prove if @is_valid() and all.size > limit >= 0 {
    spans.covers(all, all[limit].start) and all[limit].start < done
  }

  prove if @is_valid() and all.size > limit >= 0 {
    every at: Int {
      spans.is_full_before(all[..limit], limit, at) or at < all[limit].start
    }
  }

  spans.keep_first(edit found, limit)
  found
}

pub fn Contents.read(self, file: Str, window: Span, number: Int = current) -> List<u8> {
  claim if @is_valid() { @holds(file, number, window, result) }

  var bytes = List<u8>()
  while bytes.size < window.size() {
    invariant if @is_valid() {
      every at in window.start..window.start + bytes.size {
        bytes[at - window.start] == (@byte_of(file, number, at) else 0)
      }
    }

    part = @first_part(file, number, Span { ..window, start: window.start + bytes.size })
    sources = @sources_in(file, number, runs.labeled([part], hole))
    bytes.append(@blocks.gather(file, part, without(sources, hole)))
  }

  bytes
}

pub fn Summary.check_known(self, revision: Revision) {
  if revision > @revision { fail BadRevision.not_reached }
  if revision < @oldest_base { fail BadRevision.forgotten }
}

// The first `limit` ranges of `window` that have changed after the revision `since`.
pub fn Contents.changes_in(
  self,
  file: Str,
  summary: Summary,
  window: Span,
  since: Revision,
  limit: Size,
) -> List<Span> {
  claim (fails BadRevision.not_reached) == (since > summary.revision)
  claim succeeds == summary.knows(since)
  claim if succeeds and @is_valid() and @agrees_with(file, summary) {
    spans.are_first(result, limit, at => window.has(at) and @has_changed(file, at, since))
  }

  summary.check_known(since)
  if since == summary.revision { return [] }
  @history.find(file, window, above: since, limit)
}

// Fails unless the batch can be made on the file as it is now.
fn Contents.check_batch(self, file: Str, summary: Summary, batch: Batch) {
  spec is_sound = @is_valid() and @agrees_with(file, summary)
  claim (fails BadRevision(_)) == not summary.knows(batch.base)
  claim if succeeds { not summary.is_length_stale(batch) }
  claim if is_sound and succeeds {
    every at: Int { not @is_stale(file, batch, at) }
  }

  claim if is_sound and fails Conflict(conflict) { @is_conflict(file, summary, batch, conflict) }

  summary.check_known(batch.base)
  footprint = batch.footprint()
  var ranges = List<Span>()
  for done, span in footprint {
    invariant if is_sound {
      every it in ranges { done > 0 and it.end <= footprint[done - 1].end }
    }

    invariant if is_sound {
      spans.are_first(
        ranges,
        max_conflict_ranges,
        at => spans.covers(footprint[..done], at) and @has_changed(file, at, batch.base),
      )
    }

    room = max_conflict_ranges - ranges.size
    if room == 0 { break }
    found = @changes_in(file, summary, span, batch.base, room)
    prove if is_sound {
      every it in found {
        spans.covers(found, it.start) and spans.covers(found, it.end - 1)
      }
    }

    ranges.append(found)
  }

  length_changed = batch.depends_on_length() and summary.was_resized_after(batch.base)
  if length_changed or not ranges.is_empty() { fail Conflict { ranges, length_changed } }
}

// Makes the batch the file's next revision, unless something that it depends on has changed.
// TooManyStretches is only known once the edits are made, so the caller has to discard them.
pub fn Contents.commit(
  edit self,
  file: Str,
  edit summary: Summary,
  batch: Batch,
  limits: Limits = Limits {},
) {
  spec was = old self
  spec before = old summary
  spec is_sound = was.is_valid() and was.agrees_with(file, before)

  // No stale batch is accepted, and no other is called a conflict.
  claim (fails BadRevision(_)) == not before.knows(batch.base)
  claim if succeeds { not before.is_length_stale(batch) }
  claim if is_sound and succeeds {
    every at: Int { not was.is_stale(file, batch, at) }
  }

  claim if is_sound and fails Conflict(conflict) { was.is_conflict(file, before, batch, conflict) }
  claim if fails Conflict(_) { identical(self, was) and summary == before }
  claim if fails TooManyStretches(_) { @stretches.run_count(file) > limits.stretches }
  claim if succeeds { summary.revision == before.revision + 1 }

  // An accepted batch does what it says, to this file alone, and the history shows that.
  claim if is_sound and succeeds { @is_edited(file, summary, was, before, batch.edits) }
  claim if is_sound and succeeds {
    @has_recorded(
      file,
      summary,
      was,
      before,
      at => changes_byte(batch.edits, at, was.byte(file, at), before.length),
    )
  }

  claim if is_sound and succeeds { @differs_only_in(was, file) }
  claim if is_sound and succeeds { @keeps_snapshots(file, summary, was, before) }
  claim if is_sound and succeeds { @follows(file, summary, was, before) }
  claim if is_sound and succeeds { @is_valid() and @agrees_with(file, summary) }

  // Nothing is charged for what a write skips.
  claim if is_sound and succeeds { summary.used() <= before.used() + count_stored(batch.edits) }

  // Nobody's edit is lost: what has changed since the base stays as it is. And nothing becomes
  // different without the history's saying so.
  claim if is_sound and succeeds {
    every at: Int {
      if @byte(file, at) != was.byte(file, at) {
        not was.has_changed(file, at, batch.base)
          and every since in summary.oldest_base..summary.revision { @has_changed(file, at, since) }
      }
    }
  }

  @check_batch(file, summary, batch)
  @apply(file, edit summary, batch.edits)
  if @stretches.run_count(file) > limits.stretches { fail TooManyStretches {} }
  @trim_history(file, edit summary, keep: limits.remembered_ranges)
}

// Forgets all but the newest `keep` ranges. That rewrites the whole history, so it waits until half
// of it can go.
fn Contents.trim_history(edit self, file: Str, edit summary: Summary, keep: Size) {
  spec was = old self
  spec is_sound = was.is_valid() and was.agrees_with(file, old summary)
  claim summary == Summary { ..old summary, oldest_base: summary.oldest_base }
  claim identical(self, Contents { ..was, history: @history })
  claim if is_sound {
    @is_valid() and @agrees_with(file, summary) and @differs_only_in(was, file)
  }

  claim @has_same_bytes(was, file)
  claim if is_sound { summary.oldest_base >= old summary.oldest_base }
  claim if is_sound {
    every at: Int, since: Int {
      if since >= summary.oldest_base {
        @has_changed(file, at, since) == was.has_changed(file, at, since)
      }
    }
  }

  // allow(slow-guard): the `require` is one lookup in memory, made once for each trim
  if @history.run_count(file) > 2 * keep { summary.oldest_base = @history.erase_lowest(file, keep) }
  prove every id: Text { @has_same_sources(was, id) }
}
