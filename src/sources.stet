// Which layer each byte of a file or a snapshot is kept in. That's its source, and two versions
// share a byte just when they have the same source for it.
//
// A snapshot only records its overrides: where its sources differ from those of the next snapshot,
// or of the file if it's the newest. So taking one copies nothing, and an edit updates only one.
part of contents

// These are labels too, and are below every layer.
const hole = -1
const inherited = -2

// The key of a map that belongs to one of a file's snapshots or layers.
fn key_for(file: Str, number: Int) -> Text {
  claim key_of(file, number) == some(result)

  "{number}/{file}"
}

// No snapshot has a byte in this layer, so writing there can't disturb one.
fn Contents.writable_layer(self, file: Str) -> Int {
  @snapshot_before(file, current) else base_layer
}

// Labels each byte of `targets` with a version's source for it, or `inherited` if that's the
// file's own.
fn Contents.overrides_in(self, file: Str, number: Int, targets: [Run]) -> List<Run> {
  spec fits = @has_valid_sources() and runs.are_in_order(targets)
  claim if fits { @lists_overrides(file, number, targets, result) }

  var found = runs.relabeled(targets, [], (_, _) => inherited)
  snapshots = @snapshots_of(file)
  spec var done: Int = max(number, current)
  for i, snapshot in reverse snapshots {
    invariant done >= number
      and done
        == if i < snapshots.size { snapshots[i].version.number } else { max(number, current) }
    invariant if fits { @lists_overrides(file, done, targets, found) }

    if snapshot.version.number < number { break }
    key = key_for(file, snapshot.version.number)
    found = @overrides.relabel(key, found, (later, own) => own else later)
    proof if fits {
      gap_has_no_overrides(self, file, snapshot.version.number + 1, done)
    }

    spec done = snapshot.version.number
  }

  proof if fits { gap_has_no_overrides(self, file, number, done) }
  found
}

spec fn Contents.lists_overrides(
  self,
  file: Str,
  number: Int,
  targets: [Run],
  found: [Run],
) -> Bool {
  runs.are_in_order(found) and every at: Int {
    runs.label_at(found, at)
      == if runs.label_at(targets, at) is none {
        none
      } else {
        some(@first_override(file, number, at) else inherited)
      }
  }
}

// Labels each byte of `targets` with a version's source for it.
fn Contents.sources_in(self, file: Str, number: Int, targets: [Run]) -> List<Run> {
  spec fits = @is_valid() and runs.are_in_order(targets)
  claim if fits { runs.are_in_order(result) }
  claim if fits {
    every at: Int {
      runs.label_at(result, at)
        == if runs.label_at(targets, at) is none { none } else { some(@source(file, number, at)) }
    }
  }

  with_holes = @stretches.relabel(file, @overrides_in(file, number, targets), (source, stretch) => {
    if source == inherited and (stretch else 0) < present { hole } else { source }
  })

  @layers.relabel(file, with_holes, (source, layer) => {
    if source == inherited { layer else base_layer } else { source }
  })
}

// Gives the file these sources, and leaves its snapshots as they were. Each is a hole, the writable
// layer or a snapshot's source. Returns the ranges whose sources were different.
fn Contents.set_sources(edit self, file: Str, edit summary: Summary, wanted: [Run]) -> List<Span> {
  spec was = old self
  spec is_sound =
    was.is_valid() and was.adds_up_to(file, old summary) and was.may_take(file, wanted)
  claim summary == Summary { ..old summary, occupied: summary.occupied, kept: summary.kept }
  claim identical(@blocks, was.blocks) and identical(@history, was.history)
  claim if is_sound {
    @is_valid() and @has_moved(was, file, wanted) and @adds_up_to(file, summary)
  }

  // Only a new write costs anything.
  claim if is_sound and every at: Int {
    runs.label_at(wanted, at) is not some(source) or not was.is_writable(file, source)
  } {
    summary.used() <= (old summary).used()
  }

  claim if is_sound {
    every at: Int {
      spans.covers(result, at) == (@own_source(file, at) != was.own_source(file, at))
    }
  }

  before = runs.relabeled(@sources_in(file, current, wanted), wanted, unless_same)
  after = runs.relabeled(before, wanted, (_, source) => source)
  prove if is_sound {
    every at: Int {
      is_moved = runs.label_at(wanted, at) is some(source) and source != was.own_source(file, at)
      runs.label_at(before, at) == (if is_moved { some(was.own_source(file, at)) } else { none })
        and runs.label_at(after, at) == if is_moved { runs.label_at(wanted, at) } else { none }
    }
  }

  prove if is_sound { was.may_take(file, after) }
  @move_sources(file, edit summary, before, after)

  dropped = @in_no_override(file, before)
  writable = @writable_layer(file)
  displaced = runs.spans_where(before, source => source != hole)
  freed = runs.spans_where(dropped, _ => true)
  brought_back = runs.spans_where(after, source => source != hole and source != writable)
  summary.kept += spans.total_size(displaced)
    - spans.total_size(freed)
    - spans.total_size(brought_back)
  spec moved = self
  proof if is_sound {
    overrides_are_held(moved, file)
    prove every source: Int, at: Int {
      moved.is_held(file, source, at) == was.is_held(file, source, at)
    }

    prove was.is_writable(file, writable)

    prove every at: Int {
      moved.count_kept_at(file, at) - was.count_kept_at(file, at)
        == Int(spans.covers(displaced, at))
          - Int(spans.covers(freed, at))
          - Int(spans.covers(brought_back, at))
    } by {
      two_layers_move(was, moved, file, at, was.own_source(file, at), moved.own_source(file, at))
    }

    kept_count_moves(was, moved, file, displaced, freed, brought_back)
    prove moved.adds_up_to(file, summary) and moved.has_moved(was, file, wanted)
    if every at: Int { runs.label_at(wanted, at) != some(writable) } {
      no_offset_costs_more(was, moved, file)
    }
  }

  @leave_to_sweeper(file, dropped)
  proof if is_sound { same_sources_agree(moved, self, file) }
  runs.spans_where(after, _ => true)
}

spec fn Contents.may_take(self, file: Str, wanted: [Run]) -> Bool {
  runs.are_in_order(wanted) and every at: Int {
    if runs.label_at(wanted, at) is some(source) {
      source == hole or @is_writable(file, source) or @is_held(file, source, at)
    }
  }
}

spec fn Contents.is_writable(self, file: Str, layer: Int) -> Bool {
  (layer == base_layer or @is_snapshot(file, layer)) and every number: Int {
    if @is_snapshot(file, number) { number <= layer }
  }
}

// The file has the wanted sources, and all else is as it was.
spec fn Contents.has_moved(self, was: Contents, file: Str, wanted: [Run]) -> Bool {
  identical(@snapshots, was.snapshots)
    and (every id: Text { id == file or @has_same_sources(was, id) })
    and (every at: Int {
      @own_source(file, at) == (runs.label_at(wanted, at) else was.own_source(file, at))
    })
    and every number: Int, at: Int {
      if was.is_snapshot(file, number) { @source(file, number, at) == was.source(file, number, at) }
    }
}

// `before` has the file's sources for the bytes of `after`, and they all differ.
spec fn Contents.is_move(self, file: Str, before: [Run], after: [Run]) -> Bool {
  runs.are_in_order(before) and @may_take(file, after) and every at: Int {
    runs.label_at(after, at) != some(@own_source(file, at))
      and runs.label_at(before, at)
        == if runs.label_at(after, at) is none { none } else { some(@own_source(file, at)) }
  }
}

fn Contents.move_sources(edit self, file: Str, edit summary: Summary, before: [Run], after: [Run]) {
  spec was = old self
  spec is_sound =
    was.is_valid() and was.adds_up_to(file, old summary) and was.is_move(file, before, after)
  claim summary == Summary { ..old summary, occupied: summary.occupied }
  claim identical(@blocks, was.blocks) and identical(@history, was.history)
  claim if is_sound { @is_valid() and @has_moved(was, file, after) }
  claim if is_sound {
    summary.occupied == @count_occupied(file) and @has_layers_up_to(file, summary.snapshots_taken)
  }

  newest = @snapshot_before(file, current)
  if newest is some(number) {
    @set_overrides(file, number, @sources_in(file, number, after), after)
  }

  prove if is_sound {
    every at: Int {
      if runs.label_at(after, at) is some(source) { hole <= source <= summary.snapshots_taken }
    }
  }

  @set_own_sources(file, edit summary, before, after)
  proof if is_sound and newest is some(number) {
    inherits_from(was, file, number, current)
    inherits_from(self, file, number, current)
    older_sources_agree(was, self, file, number)
  }
}

fn Contents.set_own_sources(
  edit self,
  file: Str,
  edit summary: Summary,
  before: [Run],
  after: [Run],
) {
  spec was = old self
  spec fits = was.is_valid()
    and was.has_layers_up_to(file, old summary.snapshots_taken)
    and runs.are_in_order(before)
    and runs.are_in_order(after)
    and every at: Int {
      match runs.label_at(after, at) {
        some(source) => hole <= source <= old summary.snapshots_taken
          and source != was.own_source(file, at)
          and runs.label_at(before, at) == some(was.own_source(file, at))
        none => runs.label_at(before, at) is none
      }
    }

  claim summary == Summary { ..old summary, occupied: summary.occupied }
  claim identical(self, Contents { ..was, stretches: @stretches, layers: @layers })
  claim if fits {
    @is_valid() and @has_layers_up_to(file, summary.snapshots_taken)
  }

  claim if fits {
    every id: Text { id == file or @has_same_sources(was, id) }
  }

  claim if fits {
    every at: Int {
      @own_source(file, at) == (runs.label_at(after, at) else was.own_source(file, at))
    }
  }

  claim if fits {
    summary.occupied - old summary.occupied == @count_occupied(file) - was.count_occupied(file)
  }

  filled = runs.spans_where(before, source => source == hole)
  emptied = runs.spans_where(after, source => source == hole)
  @stretches.paint(file, filled, present)
  @stretches.paint(file, emptied, none)
  summary.occupied += spans.total_size(filled) - spans.total_size(emptied)
  if summary.snapshots_taken > 0 {
    @layers.paint_runs(file, runs.relabeled(after, [], (it, _) => max(it, base_layer)), base_layer)
  }

  proof if fits { count_moves(was, self, file, filled, emptied) }
}

fn unless_same(source: Int, other: Int?) -> Int? {
  if other == source { none } else { source }
}

fn without(sources: [Run], unwanted: Int) -> List<Run> {
  claim if runs.are_in_order(sources) {
    runs.are_in_order(result) and every at: Int {
      runs.label_at(result, at)
        == if runs.label_at(sources, at) == some(unwanted) {
          none
        } else {
          runs.label_at(sources, at)
        }
    }
  }

  runs.relabeled(sources, [], (source, _) => unless_same(source, unwanted))
}

// Records a snapshot's `own` sources for some bytes, given the `next` version's for them. Where
// they agree nothing is recorded, or edits that cancel out could fill the disk.
fn Contents.set_overrides(edit self, file: Str, number: Int, own: [Run], next: [Run]) {
  spec was = old self
  spec fits = was.is_valid()
    and was.is_snapshot(file, number)
    and runs.are_in_order(own)
    and runs.are_in_order(next)
    and every at: Int { (runs.label_at(own, at) else hole) >= hole }
  claim identical(self, Contents { ..was, overrides: @overrides })
  claim if fits { @is_valid() }
  claim if fits {
    every id: Text, it: Int, at: Int {
      @override_at(id, it, at)
        == if id == file and it == number and runs.label_at(own, at) is some(source) {
          unless_same(source, runs.label_at(next, at))
        } else {
          was.override_at(id, it, at)
        }
    }
  }

  differences =
    runs.relabeled(own, next, (source, other) => unless_same(source, other) else inherited)
  @overrides.paint_runs(key_for(file, number), differences, inherited)
}

// Those of `sources` that aren't holes, and that no snapshot has as an override.
fn Contents.in_no_override(self, file: Str, sources: [Run]) -> List<Run> {
  spec fits = @has_valid_sources() and runs.are_in_order(sources)
  claim if fits { runs.are_in_order(result) }
  claim if fits {
    every at: Int {
      runs.label_at(result, at)
        == if runs.label_at(sources, at) is some(source)
            and source != hole
            and not @is_override(file, source, at) {
              some(source)
            } else {
              none
            }
    }
  }

  var left = without(sources, hole)
  snapshots = @snapshots_of(file)
  for i, snapshot in reverse snapshots {
    invariant if fits { runs.are_in_order(left) }
    invariant if fits {
      every at: Int {
        runs.label_at(left, at)
          == if runs.label_at(sources, at) is some(source)
              and source != hole
              and every j in i..snapshots.size {
                @override_at(file, snapshots[j].version.number, at) != some(source)
              } {
                some(source)
              } else {
                none
              }
      }
    }

    left = @overrides.relabel(key_for(file, snapshot.version.number), left, unless_same)
  }

  left
}

// Those of `sources` that aren't holes, and that neither the file nor any snapshot has.
fn Contents.unused(self, file: Str, sources: [Run]) -> List<Run> {
  spec fits = @is_valid() and runs.are_in_order(sources)
  claim if fits { runs.are_in_order(result) }
  claim if fits {
    every at: Int {
      runs.label_at(result, at)
        == if runs.label_at(sources, at) is some(source)
            and source != hole
            and source != @own_source(file, at)
            and not @is_held(file, source, at) {
              some(source)
            } else {
              none
            }
    }
  }

  proof if fits { overrides_are_held(self, file) }
  @in_no_override(file, runs.relabeled(sources, @sources_in(file, current, sources), unless_same))
}
