// What the tables say about a file, a byte at a time. Claims are written in these terms.
part of contents

// The pages and blocks are well formed.
pub spec fn Contents.is_valid(self) -> Bool {
  @stretches.is_valid() and @blocks.is_valid() and @history.is_valid() and @unswept.is_valid()
}

pub spec fn Contents.is_occupied(self, file: Str, at: Int) -> Bool {
  @stretches.is_above(file, at, present - 1)
}

pub spec fn Contents.count_occupied(self, file: Str) -> Int {
  opaque
  range_list(0, max_length).count(at => @is_occupied(file, at))
}

// It's none in a hole.
pub spec fn Contents.byte(self, file: Str, at: Int) -> u8? {
  if @is_occupied(file, at) { @blocks.byte(file, base_layer, at) } else { none }
}

// `bytes` is what the file has in `window`, with zeros for its holes.
pub spec fn Contents.holds(self, file: Str, window: Span, bytes: [u8]) -> Bool {
  bytes.size == window.end - window.start and every at in window.start..window.end {
    bytes[at - window.start] == (@byte(file, at) else 0)
  }
}

// The history says that this byte has changed after the revision `since`.
pub spec fn Contents.has_changed(self, file: Str, at: Int, since: Int) -> Bool {
  @history.is_above(file, at, since)
}

// The file has had this revision, and hasn't forgotten what changed after it.
pub spec fn Summary.knows(self, revision: Int) -> Bool { @oldest_base <= revision <= @revision }

// The summary is true of the file.
pub spec fn Contents.agrees_with(self, file: Str, summary: Summary) -> Bool {
  @measures_up_to(file, summary) and @is_history_within(file, summary)
}

spec fn Contents.measures_up_to(self, file: Str, summary: Summary) -> Bool {
  summary.occupied == @count_occupied(file) and every at: Int {
    if @is_occupied(file, at) { 0 <= at < summary.length }
  }
}

spec fn Contents.is_history_within(self, file: Str, summary: Summary) -> Bool {
  summary.oldest_base <= summary.revision
    and summary.resized_in <= summary.revision
    and every at: Int, revision: Int {
      if @history.has_label(file, at, revision) {
        summary.oldest_base < revision <= summary.revision
      }
    }
}

// The file has no occupied bytes and no history, like one that has just been created.
pub spec fn Contents.is_blank(self, file: Str) -> Bool {
  (every at: Int { not @is_occupied(file, at) })
    and every at: Int, revision: Int { not @history.has_label(file, at, revision) }
}

// The file has the same bytes, holes and history in both.
pub spec fn Contents.is_same_for(self, other: Contents, file: Str) -> Bool {
  (every at: Int { @byte(file, at) == other.byte(file, at) }) and every at: Int, revision: Int {
    @history.has_label(file, at, revision) == other.history.has_label(file, at, revision)
  }
}

pub spec fn Contents.differs_only_in(self, other: Contents, file: Str) -> Bool {
  every id: Text { id == file or @is_same_for(other, id) }
}

// From `was` to now, the file's bytes only became different in new revisions, and its history has
// kept every change that a revision which is still known needs to be told of.
pub spec fn Contents.follows(
  self,
  file: Str,
  summary: Summary,
  was: Contents,
  before: Summary,
) -> Bool {
  summary.revision >= before.revision
    and summary.oldest_base >= before.oldest_base
    and summary.resized_in >= before.resized_in
    and (summary.length == before.length or summary.resized_in > before.revision)
    and every since in summary.oldest_base..=before.revision {
      every at: Int {
        if was.has_changed(file, at, since) or @byte(file, at) != was.byte(file, at) {
          @has_changed(file, at, since)
        }
      }
    }
}

// The file's bytes and length are what the edits make of those that it had in `was`.
spec fn Contents.is_edited(
  self,
  file: Str,
  summary: Summary,
  was: Contents,
  before: Summary,
  edits: [Edit],
) -> Bool {
  summary.length == batch.length_after(edits, before.length) and every at: Int {
    @byte(file, at) == batch.byte_after(edits, at, was.byte(file, at))
  }
}

// For each earlier revision that's still known, the history has gained just what the edits changed.
spec fn Contents.has_recorded(
  self,
  file: Str,
  summary: Summary,
  was: Contents,
  before: Summary,
  edits: [Edit],
) -> Bool {
  summary.revision == before.revision + 1
    and summary.oldest_base >= before.oldest_base
    and summary.resized_in
      == (if summary.length == before.length { before.resized_in } else { summary.revision })
    and every since in summary.oldest_base..summary.revision {
      every at: Int {
        @has_changed(file, at, since)
          == (was.has_changed(file, at, since)
            or batch.changes_byte(edits, at, was.byte(file, at), before.length))
      }
    }
}

// The batch read this byte or would write it, and it has changed since the batch's base.
spec fn Contents.is_stale(self, file: Str, batch: Batch, at: Int) -> Bool {
  batch.touches(at) and @has_changed(file, at, batch.base)
}

spec fn Summary.is_length_stale(self, batch: Batch) -> Bool {
  batch.touches_length() and @resized_in > batch.base
}

// Something is stale, and `conflict` says exactly what, up to the first 100 ranges.
spec fn Contents.is_conflict(
  self,
  file: Str,
  summary: Summary,
  batch: Batch,
  conflict: Conflict,
) -> Bool {
  (conflict.length_changed or conflict.ranges.size > 0)
    and conflict.length_changed == summary.is_length_stale(batch)
    and spans.are_first(conflict.ranges, 100, at => @is_stale(file, batch, at))
}
