// What the tables say about a file, a byte at a time. Claims are written in these terms.
part of contents

// The pages, blocks and lists are well formed.
pub spec fn Contents.is_valid(self) -> Bool {
  @stretches.is_valid()
    and @blocks.is_valid()
    and @history.is_valid()
    and @unswept.is_valid()
    and @has_valid_sources()
}

spec fn Contents.has_valid_sources(self) -> Bool {
  opaque
  @layers.is_valid()
    and @overrides.is_valid()
    and (every file: Text { are_oldest_first(@listed(file)) })
    and (every file: Text, at: Int { (@layers.label_at(file, at) else base_layer) >= base_layer })
    and every file: Text, number: Int, at: Int {
      if @override_at(file, number, at) is some(source) {
        source >= hole and @is_snapshot(file, number)
      }
    }
}

spec fn are_oldest_first(snapshots: [Snapshot]) -> Bool {
  every j in 0..snapshots.size {
    0 < snapshots[j].version.number < current
      and every i in 0..j { snapshots[i].version.number < snapshots[j].version.number }
  }
}

pub spec fn Contents.listed(self, file: Str) -> List<Snapshot> { @snapshots.row(file) else [] }

pub spec fn Contents.is_snapshot(self, file: Str, number: Int) -> Bool {
  any snapshot in @listed(file) { snapshot.version.number == number }
}

pub spec fn Contents.has_name(self, file: Str, name: Str) -> Bool {
  any snapshot in @listed(file) { snapshot.name == name }
}

spec fn Contents.override_at(self, file: Str, number: Int, at: Int) -> Int? {
  @overrides.label_at(try key_of(file, number), at)
}

// The override of the oldest snapshot from `number` on that has one for this byte.
spec fn Contents.first_override(self, file: Str, number: Int, at: Int) -> Int? {
  opaque

  claim if number >= Int.min_value() and result is some(source) { @is_override(file, source, at) }
  decreases current - number

  if number >= current { return none }
  @override_at(file, number, at) else @first_override(file, number + 1, at)
}

spec fn Contents.own_source(self, file: Str, at: Int) -> Int {
  if @is_occupied(file, at) {
    max(@layers.label_at(file, at) else base_layer, base_layer)
  } else {
    hole
  }
}

// The layer that a version has this byte from, or `hole`.
spec fn Contents.source(self, file: Str, number: Int, at: Int) -> Int {
  if number >= current { return @own_source(file, at) }
  @first_override(file, number, at) else @own_source(file, at)
}

// A snapshot has this layer's byte, and the file doesn't.
spec fn Contents.is_kept(self, file: Str, layer: Int, at: Int) -> Bool {
  layer != @own_source(file, at) and @is_held(file, layer, at)
}

spec fn Contents.is_held(self, file: Str, source: Int, at: Int) -> Bool {
  any number: Int {
    @is_snapshot(file, number) and @source(file, number, at) == source
  }
}

// How many of the bytes that were written at this offset only snapshots have.
spec fn Contents.count_kept_at(self, file: Str, at: Int) -> Int {
  opaque
  range_list(0, current).count(layer => @is_kept(file, layer, at))
}

pub spec fn Contents.count_kept(self, file: Str) -> Int {
  opaque
  range_list(0, max_length).sum(at => @count_kept_at(file, at))
}

pub spec fn Contents.is_occupied(self, file: Str, at: Int) -> Bool {
  @stretches.is_above(file, at, absent)
}

pub spec fn Contents.count_occupied(self, file: Str) -> Int {
  opaque
  range_list(0, max_length).count(at => @is_occupied(file, at))
}

// It's none in a hole.
pub spec fn Contents.byte(self, file: Str, at: Int) -> u8? { @byte_of(file, current, at) }

pub spec fn Contents.byte_of(self, file: Str, number: Int, at: Int) -> u8? {
  source = @source(file, number, at)
  if source == hole { none } else { @blocks.byte(file, source, at) }
}

// `bytes` is what a version has in `window`, with zeros for its holes.
pub spec fn Contents.holds(self, file: Str, number: Int, window: Span, bytes: [u8]) -> Bool {
  bytes.size == window.end - window.start and every at in window.start..window.end {
    bytes[at - window.start] == (@byte_of(file, number, at) else 0)
  }
}

// The history says that this byte has changed after the revision `since`.
pub spec fn Contents.has_changed(self, file: Str, at: Int, since: Int) -> Bool {
  @history.is_above(file, at, since)
}

// The file has had this revision, and hasn't forgotten what changed after it.
pub spec fn Summary.knows(self, revision: Int) -> Bool { @oldest_base <= revision <= @revision }

// The summary is true of the file.
pub spec fn Contents.agrees_with(self, file: Str, summary: Summary) -> Bool {
  @measures_up_to(file, summary) and @is_history_within(file, summary)
}

spec fn Contents.measures_up_to(self, file: Str, summary: Summary) -> Bool {
  @adds_up_to(file, summary) and every at: Int {
    if @is_occupied(file, at) { 0 <= at < summary.length }
  }
}

// The counts are right, no version has a layer that began after it, and no snapshot has a byte past
// its end.
spec fn Contents.adds_up_to(self, file: Str, summary: Summary) -> Bool {
  opaque
  summary.occupied == @count_occupied(file)
    and summary.kept == @count_kept(file)
    and @has_layers_up_to(file, summary.snapshots_taken)
    and every snapshot in @listed(file) {
      snapshot.version.number <= summary.snapshots_taken and every at: Int {
        source = @source(file, snapshot.version.number, at)
        source < snapshot.version.number and (source == hole or 0 <= at < snapshot.version.length)
      }
    }
}

spec fn Contents.has_layers_up_to(self, file: Str, last: Int) -> Bool {
  every at: Int {
    if @layers.label_at(file, at) is some(layer) { base_layer < layer <= last }
  }
}

spec fn Contents.is_history_within(self, file: Str, summary: Summary) -> Bool {
  summary.oldest_base <= summary.revision
    and summary.resized_in <= summary.revision
    and every at: Int, revision: Int {
      if @history.has_label(file, at, revision) {
        summary.oldest_base < revision <= summary.revision
      }
    }
}

// The file has no occupied bytes, history or snapshots, like one that has just been created.
pub spec fn Contents.is_blank(self, file: Str) -> Bool {
  @listed(file).is_empty()
    and (every at: Int {
      not @is_occupied(file, at) and @layers.label_at(file, at) is none
    })
    and every at: Int, revision: Int { not @history.has_label(file, at, revision) }
}

spec fn Contents.has_same_sources(self, other: Contents, file: Str) -> Bool {
  @listed(file) == other.listed(file)
    and (every at: Int {
      @is_occupied(file, at) == other.is_occupied(file, at)
        and @layers.label_at(file, at) == other.layers.label_at(file, at)
    })
    and every number: Int, at: Int {
      @override_at(file, number, at) == other.override_at(file, number, at)
    }
}

spec fn Contents.has_same_bytes(self, other: Contents, file: Str) -> Bool {
  opaque
  @has_same_sources(other, file) and every number: Int, at: Int {
    @byte_of(file, number, at) == other.byte_of(file, number, at)
  }
}

// The file has the same snapshots in both, with the same bytes and holes.
pub spec fn Contents.has_same_snapshots(self, other: Contents, file: Str) -> Bool {
  @listed(file) == other.listed(file) and @reads_as_before(other, file, current)
}

// Each of the file's snapshots up to `last` was there in `was`, with the same bytes and holes.
pub spec fn Contents.reads_as_before(self, was: Contents, file: Str, last: Int) -> Bool {
  every snapshot in @listed(file) {
    number = snapshot.version.number
    number > last
      or (was.listed(file).has(snapshot)
        and every at: Int { @byte_of(file, number, at) == was.byte_of(file, number, at) })
  }
}

// The file has the same bytes, holes, history and snapshots in both.
pub spec fn Contents.is_same_for(self, other: Contents, file: Str) -> Bool {
  @has_same_bytes(other, file) and every at: Int, revision: Int {
    @history.has_label(file, at, revision) == other.history.has_label(file, at, revision)
  }
}

pub spec fn Contents.differs_only_in(self, other: Contents, file: Str) -> Bool {
  every id: Text { id == file or @is_same_for(other, id) }
}

// From `was` to now, the file's bytes only became different in new revisions, and its history has
// kept every change that a revision which is still known needs to be told of.
pub spec fn Contents.follows(
  self,
  file: Str,
  summary: Summary,
  was: Contents,
  before: Summary,
) -> Bool {
  summary.revision >= before.revision
    and summary.oldest_base >= before.oldest_base
    and summary.resized_in >= before.resized_in
    and (summary.length == before.length or summary.resized_in > before.revision)
    and every since in summary.oldest_base..=before.revision {
      every at: Int {
        if was.has_changed(file, at, since) or @byte(file, at) != was.byte(file, at) {
          @has_changed(file, at, since)
        }
      }
    }
}

// From `was` to now, old snapshots are as they were, and a new one is the file as it was.
pub spec fn Contents.keeps_snapshots(
  self,
  file: Str,
  summary: Summary,
  was: Contents,
  before: Summary,
) -> Bool {
  opaque
  summary.snapshots_taken >= before.snapshots_taken
    and @reads_as_before(was, file, before.snapshots_taken)
    and every snapshot in @listed(file) {
      number = snapshot.version.number
      number <= before.snapshots_taken
        or (snapshot.version == before.version(number)
          and every at: Int { @byte_of(file, number, at) == was.byte(file, at) })
    }
}

// A new snapshot names this member as its taker. One that's gone was theirs, or else the file is.
pub spec fn Contents.is_fair(self, file: Str, was: Contents, member: Str, is_owner: Bool) -> Bool {
  opaque
  (every it in @listed(file) { was.listed(file).has(it) or it.by == member })
    and every it in was.listed(file) { @listed(file).has(it) or it.by == member or is_owner }
}

// The file's bytes and length are what the edits make of those that it had in `was`.
spec fn Contents.is_edited(
  self,
  file: Str,
  summary: Summary,
  was: Contents,
  before: Summary,
  edits: [Edit],
) -> Bool {
  @has_same_snapshots(was, file)
    and summary.snapshots_taken == before.snapshots_taken
    and summary.length == batch.length_after(edits, before.length)
    and every at: Int {
      @byte(file, at) == batch.byte_after(edits, at, was.byte(file, at))
    }
}

// For each earlier revision that's still known, the history has gained just the changed bytes.
spec fn Contents.has_recorded(
  self,
  file: Str,
  summary: Summary,
  was: Contents,
  before: Summary,
  is_changed: fn(Int) -> Bool,
) -> Bool {
  summary.revision == before.revision + 1
    and summary.oldest_base >= before.oldest_base
    and summary.resized_in
      == (if summary.length == before.length { before.resized_in } else { summary.revision })
    and every since in summary.oldest_base..summary.revision {
      every at: Int {
        @has_changed(file, at, since) == (was.has_changed(file, at, since) or is_changed(at))
      }
    }
}

// Restoring a version to a file of this length would cut the byte off, or else the two have
// neither the same written byte there nor both a hole.
spec fn Contents.restoring_changes(
  self,
  file: Str,
  version: Version,
  length: Int,
  at: Int,
) -> Bool {
  version.length <= at < length or @source(file, version.number, at) != @own_source(file, at)
}

// The batch read this byte or would write it, and it has changed since the batch's base.
spec fn Contents.is_stale(self, file: Str, batch: Batch, at: Int) -> Bool {
  batch.touches(at) and @has_changed(file, at, batch.base)
}

spec fn Summary.is_length_stale(self, batch: Batch) -> Bool {
  batch.touches_length() and @resized_in > batch.base
}

// Something is stale, and `conflict` says exactly what, up to the first 100 ranges.
spec fn Contents.is_conflict(
  self,
  file: Str,
  summary: Summary,
  batch: Batch,
  conflict: Conflict,
) -> Bool {
  (conflict.length_changed or conflict.ranges.size > 0)
    and conflict.length_changed == summary.is_length_stale(batch)
    and spans.are_first(conflict.ranges, 100, at => @is_stale(file, batch, at))
}
