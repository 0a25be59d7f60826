// Which layer each byte of a file or a snapshot is kept in. That's its source, and two versions
// share a byte just when they have the same source for it.
//
// A snapshot only records its overrides: where its sources differ from those of the next snapshot,
// or of the file if it's the newest. So taking one copies nothing, and an edit updates only one.
part of contents

// These are labels too, and are below every layer.
const hole = -1
const inherited = -2

// The key of a map that belongs to one of a file's snapshots or layers.
fn key_for(file: Str, number: Int) -> Text { "{number}/{file}" }

// No snapshot has a byte in this layer, so writing there can't disturb one.
fn Contents.writable_layer(self, file: Str) -> Int {
  @snapshot_before(file, current) else base_layer
}

// Labels each byte of `targets` with a version's source for it, or `inherited` if that's the
// file's own.
fn Contents.overrides_in(self, file: Str, number: Int, targets: [Run]) -> List<Run> {
  var found = runs.relabeled(targets, [], (_, _) => inherited)
  for snapshot in reverse @snapshots_of(file) {
    if snapshot.version.number < number { break }
    key = key_for(file, snapshot.version.number)
    found = @overrides.relabel(key, found, (later, own) => own else later)
  }

  found
}

// Labels each byte of `targets` with a version's source for it.
fn Contents.sources_in(self, file: Str, number: Int, targets: [Run]) -> List<Run> {
  with_holes = @stretches.relabel(file, @overrides_in(file, number, targets), (source, stretch) => {
    if source == inherited and (stretch else 0) < present { hole } else { source }
  })

  @layers.relabel(file, with_holes, (source, layer) => {
    if source == inherited { layer else base_layer } else { source }
  })
}

// Gives the file these sources, and leaves its snapshots as they were. Returns the ranges whose
// sources were different.
fn Contents.set_sources(edit self, file: Str, edit summary: Summary, wanted: [Run]) -> List<Span> {
  before = runs.relabeled(@sources_in(file, current, wanted), wanted, unless_same)
  after = runs.relabeled(before, wanted, (_, source) => source)
  if @snapshot_before(file, current) is some(newest) {
    @set_overrides(file, newest, @sources_in(file, newest, after), after)
  }

  filled = runs.spans_where(before, source => source == hole)
  emptied = runs.spans_where(after, source => source == hole)
  @stretches.paint(file, filled, present)
  @stretches.paint(file, emptied, none)
  summary.occupied += spans.total_size(filled) - spans.total_size(emptied)
  if summary.snapshots_taken > 0 {
    @layers.paint_runs(file, runs.relabeled(after, [], (it, _) => max(it, base_layer)), base_layer)
  }

  displaced = runs.spans_where(before, source => source != hole)
  dropped = @leave_to_sweeper(file, @in_no_override(file, before))
  writable = @writable_layer(file)
  brought_back = runs.spans_where(after, source => source != hole and source != writable)
  summary.kept += spans.total_size(displaced) - dropped - spans.total_size(brought_back)
  proof if (old self).is_valid() { count_moves(old self, self, file, filled, emptied) }
  runs.spans_where(after, _ => true)
}

fn unless_same(source: Int, other: Int?) -> Int? {
  if other == source { none } else { source }
}

fn without(sources: [Run], unwanted: Int) -> List<Run> {
  runs.relabeled(sources, [], (source, _) => unless_same(source, unwanted))
}

// Records a snapshot's `own` sources for some bytes, given the `next` version's for them. Where
// they agree nothing is recorded, or edits that cancel out could fill the disk.
fn Contents.set_overrides(edit self, file: Str, number: Int, own: [Run], next: [Run]) {
  differences =
    runs.relabeled(own, next, (source, other) => unless_same(source, other) else inherited)
  @overrides.paint_runs(key_for(file, number), differences, inherited)
}

// Those of `sources` that aren't holes, and that no snapshot has as an override.
fn Contents.in_no_override(self, file: Str, sources: [Run]) -> List<Run> {
  var left = without(sources, hole)
  for snapshot in reverse @snapshots_of(file) {
    left = @overrides.relabel(key_for(file, snapshot.version.number), left, unless_same)
  }

  left
}

// Those of `sources` that aren't holes, and that neither the file nor any snapshot has.
fn Contents.unused(self, file: Str, sources: [Run]) -> List<Run> {
  @in_no_override(file, runs.relabeled(sources, @sources_in(file, current, sources), unless_same))
}
