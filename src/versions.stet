// A file's snapshots.
part of contents

// The number of the file as it is now. A snapshot's is lower, and counts up from 1.
pub const current = 1 << 53

// A file as it is now, or as a snapshot has it.
pub data Version { number: Int, revision: Revision, length: Offset, occupied: Offset }

pub fn Summary.version(self, number: Int = current) -> Version {
  Version { number, revision: @revision, length: @length, occupied: @occupied }
}

// `by` is the id of the member who took it.
pub data Snapshot { name: Text, by: Text, version: Version }

const max_snapshots = 50

pub type NotTaken = name_in_use | too_many

// They're listed oldest first.
pub fn Contents.snapshots_of(self, file: Str) -> List<Snapshot> { @snapshots.get(file) else [] }

pub fn Contents.snapshot_named(self, file: Str, name: Str) -> Snapshot? {
  @snapshots_of(file).first_where(it => it.name == name)
}

pub fn Contents.has_snapshot(self, file: Str, number: Int) -> Bool {
  @snapshots_of(file).any(it => it.version.number == number)
}

pub fn Contents.take_snapshot(
  edit self,
  file: Str,
  edit summary: Summary,
  name: Str,
  by: Str,
) -> Snapshot {
  earlier = @snapshots_of(file)
  if earlier.any(it => it.name == name) { fail NotTaken.name_in_use }
  if earlier.size >= max_snapshots { fail NotTaken.too_many }

  summary.snapshots_taken += 1
  snapshot = Snapshot { name, by, version: summary.version(summary.snapshots_taken) }
  @snapshots.put(file, earlier + [snapshot])
  snapshot
}

pub fn Contents.delete_snapshot(edit self, file: Str, edit summary: Summary, number: Int) {
  // Elsewhere it has the next version's bytes, so nothing there is freed or has to be handed on.
  key = key_for(file, number)
  own = @overrides.relabel(key, runs.labeled([spans.everything], hole), (_, source) => source)
  if @snapshot_before(file, number) is some(previous) {
    @set_overrides(
      file,
      previous,
      @sources_in(file, previous, own),
      @sources_in(file, number + 1, own),
    )
  }

  _ = @overrides.remove_some(key, Int.max_value())
  @snapshots.put(file, @snapshots_of(file).filter(it => it.version.number != number))
  summary.kept -= @leave_to_sweeper(file, @unused(file, own))
}

// Makes a snapshot the file's next revision, unless anything has changed since `base`.
pub fn Contents.restore(
  edit self,
  file: Str,
  edit summary: Summary,
  version: Version,
  base: Revision,
  limits: Limits = Limits {},
) {
  resize = Edit.resize(Resize { length: version.length })
  @check_batch(file, summary, Batch {
    base,
    reads: [spans.everything],
    reads_length: true,
    edits: [resize],
  })

  overrides = @overrides_in(file, version.number, runs.labeled([spans.everything], hole))
  old_length = summary.length
  var changed = @set_sources(file, edit summary, without(overrides, inherited))
  if spans.between(version.length, old_length) is some(cut_off) { changed.push(cut_off) }
  summary.length = version.length
  @record(file, edit summary, old_length, changed)
  @trim_history(file, edit summary, keep: limits.remembered_ranges)
}

// The number of the newest snapshot that's older than this version.
fn Contents.snapshot_before(self, file: Str, number: Int) -> Int? {
  @snapshots_of(file).last_where(it => it.version.number < number)?.version.number
}
