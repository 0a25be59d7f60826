// Which layer each byte of a file or a snapshot is kept in. That's its source, and two versions
// share a byte just when they have the same source for it.
//
// A snapshot only records its overrides: where its sources differ from those of the next snapshot,
// or of the file if it's the newest. So taking one copies nothing, and an edit updates only one.
part of contents

// These are labels too. They're below every layer, so a byte is occupied if it's above `hole`.
const hole = -1
const inherited = -2

// The key of a map that belongs to one of a file's snapshots or layers.
fn key_for(file: Str, number: Int) -> Text {
  claim key_of(file, number) == some(result)

  "{number}/{file}"
}

// No snapshot has a byte in this layer, so writing there can't disturb one.
fn Contents.writable_layer(self, file: Str) -> Int {
  @snapshot_before(file, current) else base_layer
}

// Labels each byte of `targets` with a version's source for it, or `inherited` if that's the
// file's own.
fn Contents.overrides_in(self, file: Str, number: Int, targets: [Run]) -> List<Run> {
  spec fits = @has_valid_sources() and runs.are_in_order(targets)
  claim if fits { @lists_overrides(file, number, targets, result) }

  var found = runs.relabeled(targets, [], (_, _) => inherited)
  snapshots = @snapshots_of(file)
  spec var done: Int = max(number, current)
  for i, snapshot in reverse snapshots {
    invariant done >= number
      and done
        == if i < snapshots.size { snapshots[i].version.number } else { max(number, current) }
    invariant if fits { @lists_overrides(file, done, targets, found) }

    if snapshot.version.number < number { break }
    key = key_for(file, snapshot.version.number)
    found = @overrides.relabel(key, found, (later, own) => own else later)
    proof if fits {
      gap_has_no_overrides(self, file, snapshot.version.number + 1, done)
    }

    spec done = snapshot.version.number
  }

  proof if fits { gap_has_no_overrides(self, file, number, done) }
  found
}

spec fn Contents.lists_overrides(
  self,
  file: Str,
  number: Int,
  targets: [Run],
  found: [Run],
) -> Bool {
  runs.are_in_order(found) and every at: Int {
    runs.label_at(found, at)
      == if runs.label_at(targets, at) is none {
        none
      } else {
        some(@first_override(file, number, at) else inherited)
      }
  }
}

// Labels each byte of `targets` with a version's source for it, in place of the label that it had.
fn Contents.sources_in(self, file: Str, number: Int, targets: [Run]) -> List<Run> {
  spec fits = @is_valid() and runs.are_in_order(targets)
  claim if fits { runs.are_in_order(result) }
  claim if fits {
    every at: Int {
      runs.label_at(result, at)
        == if runs.label_at(targets, at) is none { none } else { some(@source(file, number, at)) }
    }
  }

  with_holes = @stretches.relabel(file, @overrides_in(file, number, targets), (source, stretch) => {
    if source == inherited and (stretch else absent) < present { hole } else { source }
  })

  @layers.relabel(file, with_holes, (source, layer) => {
    if source == inherited { layer else base_layer } else { source }
  })
}

// The start of `window`, cut so that a version's sources for it take little memory, however finely
// the file has been edited. Its stretches have a limit of their own.
fn Contents.bounded_prefix(self, file: Str, number: Int, window: Span) -> Span {
  claim result.start == window.start and result.end <= window.end

  var prefix = @layers.bounded_prefix(file, window)
  for snapshot in @snapshots_of(file) {
    if snapshot.version.number >= number {
      prefix = @overrides.bounded_prefix(key_for(file, snapshot.version.number), prefix)
    }
  }

  prefix
}

fn unless_same(source: Int, other: Int?) -> Int? {
  if other == source { none } else { source }
}

fn without(sources: [Run], unwanted: Int) -> List<Run> {
  claim if runs.are_in_order(sources) {
    runs.are_in_order(result) and every at: Int {
      runs.label_at(result, at)
        == if runs.label_at(sources, at) == some(unwanted) {
          none
        } else {
          runs.label_at(sources, at)
        }
    }
  }

  runs.relabeled(sources, [], (source, _) => unless_same(source, unwanted))
}

// Records a snapshot's `own` sources for some bytes, given the `next` version's for them. Where
// they agree nothing is recorded, or edits that cancel out could fill the disk.
fn Contents.set_overrides(edit self, file: Str, number: Int, own: [Run], next: [Run]) {
  spec was = old self
  spec fits = was.is_valid()
    and was.is_snapshot(file, number)
    and runs.are_in_order(own)
    and runs.are_in_order(next)
    and every at: Int { (runs.label_at(own, at) else hole) >= hole }
  claim identical(self, Contents { ..was, overrides: @overrides })
  claim if fits { @is_valid() }
  claim if fits {
    every id: Text, it: Int, at: Int {
      @override_at(id, it, at)
        == if id == file and it == number and runs.label_at(own, at) is some(source) {
          unless_same(source, runs.label_at(next, at))
        } else {
          was.override_at(id, it, at)
        }
    }
  }

  differences =
    runs.relabeled(own, next, (source, other) => unless_same(source, other) else inherited)
  @overrides.paint_runs(key_for(file, number), differences, inherited)
}

// Those of `sources` that aren't holes, and that no snapshot has as an override.
fn Contents.in_no_override(self, file: Str, sources: [Run]) -> List<Run> {
  spec fits = @has_valid_sources() and runs.are_in_order(sources)
  claim if fits { runs.are_in_order(result) }
  claim if fits {
    every at: Int {
      runs.label_at(result, at)
        == if runs.label_at(sources, at) is some(source)
            and source != hole
            and not @is_override(file, source, at) {
              some(source)
            } else {
              none
            }
    }
  }

  var left = without(sources, hole)
  snapshots = @snapshots_of(file)
  for i, snapshot in reverse snapshots {
    invariant if fits { runs.are_in_order(left) }
    invariant if fits {
      every at: Int {
        runs.label_at(left, at)
          == if runs.label_at(sources, at) is some(source)
              and source != hole
              and every j in i..snapshots.size {
                @override_at(file, snapshots[j].version.number, at) != some(source)
              } {
                some(source)
              } else {
                none
              }
      }
    }

    left = @overrides.relabel(key_for(file, snapshot.version.number), left, unless_same)
  }

  left
}

// Those of `sources` that aren't holes, and that neither the file nor any snapshot has.
fn Contents.unused(self, file: Str, sources: [Run]) -> List<Run> {
  spec fits = @is_valid() and runs.are_in_order(sources)
  claim if fits { runs.are_in_order(result) }
  claim if fits {
    every at: Int {
      runs.label_at(result, at)
        == if runs.label_at(sources, at) is some(source)
            and source != hole
            and source != @own_source(file, at)
            and not @is_held(file, source, at) {
              some(source)
            } else {
              none
            }
    }
  }

  proof if fits { overrides_are_held(self, file) }
  @in_no_override(file, runs.relabeled(sources, @sources_in(file, current, sources), unless_same))
}
