// Going back to a snapshot.
part of contents

// Makes a snapshot the file's next revision, unless anything has changed since `base`.
pub fn Contents.restore(
  edit self,
  file: Str,
  edit summary: Summary,
  version: Version,
  base: Revision,
  limits: Limits = Limits {},
) {
  spec was = old self
  spec before = old summary
  spec is_sound = was.is_valid()
    and was.agrees_with(file, before)
    and any it in was.listed(file) { it.version == version }

  // No edit since the base is lost, and only such an edit is called a conflict.
  claim (fails BadRevision(_)) == not before.knows(base)
  claim if is_sound and succeeds {
    before.resized_in <= base and every at in 0..max_length { not was.has_changed(file, at, base) }
  }

  claim if is_sound and fails Conflict(conflict) {
    (conflict.length_changed or conflict.ranges.size > 0)
      and conflict.length_changed == (before.resized_in > base)
      and spans.are_first(
        conflict.ranges,
        100,
        at => 0 <= at < max_length and was.has_changed(file, at, base),
      )
  }

  claim if fails { identical(self, was) and summary == before }

  // The file gets the snapshot's bytes, holes and length at no cost, and the history shows that.
  claim if is_sound and succeeds {
    summary.length == version.length
      and every at: Int { @byte(file, at) == was.byte_of(file, version.number, at) }
  }

  claim if is_sound and succeeds { summary.used() <= before.used() }
  claim if is_sound and succeeds {
    @has_recorded(
      file,
      summary,
      was,
      before,
      at => was.restoring_changes(file, version, before.length, at),
    )
  }

  claim if is_sound and succeeds {
    @has_same_snapshots(was, file) and summary.snapshots_taken == before.snapshots_taken
  }

  claim if is_sound and succeeds {
    @is_valid() and @agrees_with(file, summary) and @differs_only_in(was, file)
  }

  claim if is_sound and succeeds { @follows(file, summary, was, before) }
  claim if is_sound and succeeds { @keeps_snapshots(file, summary, was, before) }

  // A restore replaces the whole file, so it depends on every byte and on the length.
  @check_unchanged(file, summary, base, [spans.everything], depends_on_length: true)
  @bring_back(file, edit summary, version)
  @trim_history(file, edit summary, keep: limits.remembered_ranges)
}

fn Contents.bring_back(edit self, file: Str, edit summary: Summary, version: Version) {
  spec was = old self
  spec before = old summary
  spec is_sound = was.is_valid()
    and was.agrees_with(file, before)
    and any it in was.listed(file) { it.version == version }
  claim summary.length == version.length and summary.snapshots_taken == before.snapshots_taken
  claim if is_sound {
    every at: Int { @byte(file, at) == was.byte_of(file, version.number, at) }
  }

  claim if is_sound {
    summary.used() <= before.used() and @has_same_snapshots(was, file)
  }

  claim if is_sound {
    @has_recorded(
      file,
      summary,
      was,
      before,
      at => was.restoring_changes(file, version, before.length, at),
    )
  }

  claim if is_sound {
    @is_valid() and @agrees_with(file, summary) and @differs_only_in(was, file)
  }

  overrides = @overrides_in(file, version.number, runs.marked([spans.everything]))
  old_length = summary.length
  wanted = without(overrides, inherited)
  prove if is_sound {
    every at: Int {
      (runs.label_at(wanted, at) else was.own_source(file, at))
        == was.source(file, version.number, at)
    }
  }

  prove if is_sound { was.may_take(file, wanted) }
  var changed = @set_sources(file, edit summary, wanted)
  if spans.between(version.length, old_length) is some(cut_off) { changed.push(cut_off) }
  summary.length = version.length
  prove if is_sound {
    @measures_up_to(file, summary)
      and @differs_only_in(was, file)
      and @has_same_snapshots(was, file)
  }

  @record(file, edit summary, old_length, changed)
}
