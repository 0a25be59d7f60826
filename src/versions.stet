// A file's snapshots, and how they're taken and deleted.
part of contents

// The number of the file as it is now. A snapshot's is lower, and counts up from 1.
pub const current = 1 << 53

// A file as it is now, or as a snapshot has it.
pub data Version { number: Int, revision: Revision, length: Offset, occupied: Offset }

pub fn Summary.version(self, number: Int = current) -> Version {
  Version { number, revision: @revision, length: @length, occupied: @occupied }
}

// `by` is the id of the member who took it.
pub data Snapshot { name: Text, by: Text, version: Version }

const max_snapshots = 50

pub type NotTaken = name_in_use | too_many

// They're listed oldest first.
pub fn Contents.snapshots_of(self, file: Str) -> List<Snapshot> { @snapshots.get(file) else [] }

pub fn Contents.snapshot_named(self, file: Str, name: Str) -> Snapshot? {
  @snapshots_of(file).first_where(it => it.name == name)
}

pub fn Contents.has_snapshot(self, file: Str, number: Int) -> Bool {
  @snapshots_of(file).any(it => it.version.number == number)
}

pub fn Contents.take_snapshot(
  edit self,
  file: Str,
  edit summary: Summary,
  name: Str,
  by: Str,
) -> Snapshot {
  spec was = old self
  spec before = old summary
  spec is_sound = was.is_valid() and was.agrees_with(file, before)
  claim (fails NotTaken.name_in_use) == any it in was.listed(file) { it.name == name }
  claim succeeds
    == (was.listed(file).size < 50 and every it in was.listed(file) { it.name != name })
  claim if succeeds {
    summary == Summary { ..before, snapshots_taken: summary.snapshots_taken }
      and summary.snapshots_taken == before.snapshots_taken + 1
      and @listed(file) == was.listed(file) + [result]
      and result.name == name
      and result.by == by
      and result.version == before.version(summary.snapshots_taken)
  }

  // The snapshot has the file's bytes and holes, and nothing else changes.
  claim if is_sound and succeeds {
    every at: Int {
      @byte_of(file, result.version.number, at) == was.byte(file, at)
    }
  }

  claim identical(self, Contents { ..was, snapshots: @snapshots })
  claim if is_sound and succeeds {
    every number: Int, at: Int { @byte_of(file, number, at) == was.byte_of(file, number, at) }
  }

  claim if is_sound and succeeds {
    @is_valid() and @agrees_with(file, summary) and @differs_only_in(was, file)
  }

  claim if is_sound and succeeds {
    @follows(file, summary, was, before) and @keeps_snapshots(file, summary, was, before)
  }

  claim if succeeds {
    every is_owner: Bool { @is_fair(file, was, by, is_owner) }
  }

  earlier = @snapshots_of(file)
  if earlier.any(it => it.name == name) { fail NotTaken.name_in_use }
  if earlier.size >= max_snapshots { fail NotTaken.too_many }

  summary.snapshots_taken += 1
  snapshot = Snapshot { name, by, version: summary.version(summary.snapshots_taken) }
  @snapshots.put(file, earlier + [snapshot])

  proof if is_sound {
    prove every id: Text { id == file or @has_same_sources(was, id) }
    taking_changes_no_source(was, self, file, summary.snapshots_taken)
  }

  snapshot
}

pub fn Contents.delete_snapshot(edit self, file: Str, edit summary: Summary, number: Int) {
  spec was = old self
  spec is_sound =
    was.is_valid() and was.agrees_with(file, old summary) and was.is_snapshot(file, number)
  claim summary == Summary { ..old summary, kept: summary.kept }
    and summary.kept <= old summary.kept
  claim @listed(file) == was.listed(file).filter(it => it.version.number != number)

  // The file and its other snapshots are left as they were.
  claim identical(@history, was.history)
  claim if is_sound {
    @reads_as_before(was, file, current) and every at: Int { @byte(file, at) == was.byte(file, at) }
  }

  claim if is_sound {
    @is_valid() and @agrees_with(file, summary) and @differs_only_in(was, file)
  }

  claim if is_sound {
    @follows(file, summary, was, old summary) and @keeps_snapshots(file, summary, was, old summary)
  }

  claim every it in was.listed(file) {
    if is_sound and it.version.number == number {
      every member: Text, is_owner: Bool {
        @is_fair(file, was, member, is_owner) == (it.by == member or is_owner)
      }
    }
  }

  // Elsewhere it has the next version's bytes, so nothing there is freed or has to be handed on.
  everything = runs.marked([spans.everything])
  own = @overrides.relabel(key_for(file, number), everything, (_, source) => source)
  prove if is_sound {
    runs.are_in_order(own)
      and every at: Int { runs.label_at(own, at) == was.override_at(file, number, at) }
  }

  @unlink(file, number, own)
  spec unlinked = self
  dropped = @unused(file, own)
  freed = runs.spans_where(dropped, _ => true)
  summary.kept -= spans.total_size(freed)

  proof if is_sound {
    deleting_frees_overrides(was, self, file, number, freed)
    prove @agrees_with(file, summary)
  }

  @leave_to_sweeper(file, dropped)
  prove every id: Text { @has_same_sources(unlinked, id) }
}

// Takes a snapshot off the list. The one before it can no longer inherit its `own` overrides.
fn Contents.unlink(edit self, file: Str, number: Int, own: [Run]) {
  spec was = old self
  spec fits = was.is_valid()
    and was.is_snapshot(file, number)
    and runs.are_in_order(own)
    and every at: Int { runs.label_at(own, at) == was.override_at(file, number, at) }
  claim identical(self, Contents { ..was, snapshots: @snapshots, overrides: @overrides })
  claim @listed(file) == was.listed(file).filter(it => it.version.number != number)
  claim if fits {
    @is_valid() and every id: Text { id == file or @has_same_sources(was, id) }
  }

  claim if fits { @has_unlinked(was, file, number) }

  older = @snapshot_before(file, number)
  if older is some(previous) {
    @set_overrides(
      file,
      previous,
      @sources_in(file, previous, own),
      @sources_in(file, number + 1, own),
    )
  }

  spec merged = self
  prove if fits {
    merged.is_valid() and merged.has_handed_on(was, file, number, older)
  }

  _ = @remove_overrides(file, number, Int.max_value())
  spec emptied = self
  @snapshots.put(file, @snapshots_of(file).filter(it => it.version.number != number))

  proof if fits {
    prove every it: Int, at: Int {
      @override_at(file, it, at) == emptied.override_at(file, it, at)
    }

    prove every it: Int, at: Int {
      @override_at(file, it, at)
        == if it == number { none } else { merged.override_at(file, it, at) }
    }

    prove are_oldest_first(@listed(file))
    prove @has_valid_sources()
    unlinking_changes_no_source(was, merged, self, file, number, older)
  }
}

// The number of the newest snapshot that's older than this version.
fn Contents.snapshot_before(self, file: Str, number: Int) -> Int? {
  claim if result is some(found) { found < number and @is_snapshot(file, found) }
  claim if are_oldest_first(@listed(file)) {
    every other: Int {
      if other < number and @is_snapshot(file, other) { result is some(found) and other <= found }
    }
  }

  @snapshots_of(file).last_where(it => it.version.number < number)?.version.number
}
