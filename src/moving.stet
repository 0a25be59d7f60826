// Every edit and restore comes down to giving some of the file's bytes other sources.
part of contents

// Gives the file these sources, and leaves its snapshots as they were. Each is a hole, the writable
// layer or a snapshot's source. Returns the ranges whose sources were different.
fn Contents.set_sources(edit self, file: Str, edit summary: Summary, wanted: [Run]) -> List<Span> {
  spec was = old self
  spec is_sound =
    was.is_valid() and was.adds_up_to(file, old summary) and was.may_take(file, wanted)
  claim summary == Summary { ..old summary, occupied: summary.occupied, kept: summary.kept }
  claim identical(@blocks, was.blocks) and identical(@history, was.history)
  claim if is_sound {
    @is_valid() and @has_moved(was, file, wanted) and @adds_up_to(file, summary)
  }

  // Only a new write costs anything.
  claim if is_sound and every at: Int {
    runs.label_at(wanted, at) is not some(source) or not was.is_writable(file, source)
  } {
    summary.used() <= (old summary).used()
  }

  claim if is_sound {
    summary.used() <= (old summary).used() + count_filled(wanted)
  }

  claim if is_sound {
    every at: Int {
      spans.covers(result, at) == (@own_source(file, at) != was.own_source(file, at))
    }
  }

  before = runs.relabeled(@sources_in(file, current, wanted), wanted, unless_same)
  after = runs.relabeled(before, wanted, (_, source) => source)
  prove if is_sound {
    every at: Int {
      is_moved = runs.label_at(wanted, at) is some(source) and source != was.own_source(file, at)
      runs.label_at(before, at) == (if is_moved { some(was.own_source(file, at)) } else { none })
        and runs.label_at(after, at) == if is_moved { runs.label_at(wanted, at) } else { none }
    }
  }

  prove if is_sound { was.may_take(file, after) }
  @move_sources(file, edit summary, before, after)

  // Each byte that the file has let go of is now either kept or freed.
  dropped = @in_no_override(file, before)
  writable = @writable_layer(file)
  displaced = runs.spans_where(before, source => source != hole)
  freed = runs.spans_where(dropped, _ => true)
  brought_back = runs.spans_where(after, source => source != hole and source != writable)
  summary.kept += spans.total_size(displaced)
    - spans.total_size(freed)
    - spans.total_size(brought_back)
  spec moved = self
  proof if is_sound {
    prove was.is_writable(file, writable)
    moving_keeps_what_is_held(was, moved, file, old summary, writable)
    kept_count_moves(was, moved, file, displaced, freed, brought_back)
    prove moved.adds_up_to(file, summary) and moved.has_moved(was, file, wanted)
    only_filled_offsets_cost_more(was, moved, file, wanted)
    if every at: Int { runs.label_at(wanted, at) != some(writable) } {
      no_offset_costs_more(was, moved, file)
    }
  }

  @leave_to_sweeper(file, dropped)
  proof if is_sound { same_sources_agree(moved, self, file) }
  runs.spans_where(after, _ => true)
}

// How many bytes these sources have that aren't holes.
spec fn count_filled(sources: [Run]) -> Int {
  range_list(0, max_length).count(at => (runs.label_at(sources, at) else hole) != hole)
}

spec fn Contents.may_take(self, file: Str, wanted: [Run]) -> Bool {
  runs.are_in_order(wanted) and every at: Int {
    if runs.label_at(wanted, at) is some(source) {
      source == hole or @is_writable(file, source) or @is_held(file, source, at)
    }
  }
}

spec fn Contents.is_writable(self, file: Str, layer: Int) -> Bool {
  (layer == base_layer or @is_snapshot(file, layer)) and every number: Int {
    if @is_snapshot(file, number) { number <= layer }
  }
}

// The file has the wanted sources, and all else is as it was.
spec fn Contents.has_moved(self, was: Contents, file: Str, wanted: [Run]) -> Bool {
  identical(@snapshots, was.snapshots)
    and (every id: Text { id == file or @has_same_sources(was, id) })
    and (every at: Int {
      @own_source(file, at) == (runs.label_at(wanted, at) else was.own_source(file, at))
    })
    and every number: Int, at: Int {
      if was.is_snapshot(file, number) { @source(file, number, at) == was.source(file, number, at) }
    }
}

// `before` has the file's sources for the bytes of `after`, and they all differ.
spec fn Contents.is_move(self, file: Str, before: [Run], after: [Run]) -> Bool {
  runs.are_in_order(before) and @may_take(file, after) and every at: Int {
    runs.label_at(after, at) != some(@own_source(file, at))
      and runs.label_at(before, at)
        == if runs.label_at(after, at) is none { none } else { some(@own_source(file, at)) }
  }
}

// The newest snapshot records what the file had, since it can no longer inherit that.
fn Contents.move_sources(edit self, file: Str, edit summary: Summary, before: [Run], after: [Run]) {
  spec was = old self
  spec is_sound =
    was.is_valid() and was.adds_up_to(file, old summary) and was.is_move(file, before, after)
  claim summary == Summary { ..old summary, occupied: summary.occupied }
  claim identical(@blocks, was.blocks) and identical(@history, was.history)
  claim if is_sound { @is_valid() and @has_moved(was, file, after) }
  claim if is_sound {
    summary.occupied == @count_occupied(file) and @has_layers_up_to(file, summary.snapshots_taken)
  }

  newest = @snapshot_before(file, current)
  if newest is some(number) {
    @set_overrides(file, number, @sources_in(file, number, after), after)
  }

  prove if is_sound {
    every at: Int {
      if runs.label_at(after, at) is some(source) { hole <= source <= summary.snapshots_taken }
    }
  }

  @set_own_sources(file, edit summary, before, after)
  proof if is_sound and newest is some(number) {
    inherits_from(was, file, number, current)
    inherits_from(self, file, number, current)
    older_sources_agree(was, self, file, number)
  }
}

fn Contents.set_own_sources(
  edit self,
  file: Str,
  edit summary: Summary,
  before: [Run],
  after: [Run],
) {
  spec was = old self
  spec fits = was.is_valid()
    and was.has_layers_up_to(file, old summary.snapshots_taken)
    and runs.are_in_order(before)
    and runs.are_in_order(after)
    and every at: Int {
      match runs.label_at(after, at) {
        some(source) => hole <= source <= old summary.snapshots_taken
          and source != was.own_source(file, at)
          and runs.label_at(before, at) == some(was.own_source(file, at))
        none => runs.label_at(before, at) is none
      }
    }

  claim summary == Summary { ..old summary, occupied: summary.occupied }
  claim identical(self, Contents { ..was, stretches: @stretches, layers: @layers })
  claim if fits {
    @is_valid() and @has_layers_up_to(file, summary.snapshots_taken)
  }

  claim if fits {
    every id: Text { id == file or @has_same_sources(was, id) }
  }

  claim if fits {
    every at: Int {
      @own_source(file, at) == (runs.label_at(after, at) else was.own_source(file, at))
    }
  }

  claim if fits {
    summary.occupied - old summary.occupied == @count_occupied(file) - was.count_occupied(file)
  }

  filled = runs.spans_where(before, source => source == hole)
  emptied = runs.spans_where(after, source => source == hole)
  @stretches.paint(file, filled, present)
  @stretches.erase(file, emptied)
  summary.occupied += spans.total_size(filled) - spans.total_size(emptied)
  if summary.snapshots_taken > 0 {
    // Neither a hole nor a byte of the base layer has a label here, so both are erased.
    @layers.paint_runs(file, runs.relabeled(after, [], (it, _) => max(it, base_layer)), base_layer)
  }

  proof if fits { count_moves(was, self, file, filled, emptied) }
}
