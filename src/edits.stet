// How a batch becomes a file's next revision.
part of contents

pub data TooManyStretches {}

// Makes the batch the file's next revision, unless something that it depends on has changed.
// TooManyStretches is only known once the edits are made, so the caller has to discard them.
pub fn Contents.commit(
  edit self,
  file: Str,
  edit summary: Summary,
  batch: Batch,
  limits: Limits = Limits {},
) {
  spec was = old self
  spec before = old summary
  spec is_sound = was.is_valid() and was.agrees_with(file, before)

  // No stale batch is accepted, and no other is called a conflict.
  claim (fails BadRevision(_)) == not before.knows(batch.base)
  claim if succeeds { not before.is_length_stale(batch) }
  claim if is_sound and succeeds {
    every at: Int { not was.is_stale(file, batch, at) }
  }

  claim if is_sound and fails Conflict(conflict) { was.is_conflict(file, before, batch, conflict) }
  claim if fails Conflict(_) { identical(self, was) and summary == before }
  claim if fails TooManyStretches(_) { @stretches.run_count(file) > limits.stretches }
  claim if succeeds { summary.revision == before.revision + 1 }

  // An accepted batch does what it says, to this file alone, and the history shows that.
  claim if is_sound and succeeds { @is_edited(file, summary, was, before, batch.edits) }
  claim if is_sound and succeeds {
    @has_recorded(
      file,
      summary,
      was,
      before,
      at => changes_byte(batch.edits, at, was.byte(file, at), before.length),
    )
  }

  claim if is_sound and succeeds { @differs_only_in(was, file) }
  claim if is_sound and succeeds { @keeps_snapshots(file, summary, was, before) }
  claim if is_sound and succeeds { @follows(file, summary, was, before) }
  claim if is_sound and succeeds { @is_valid() and @agrees_with(file, summary) }

  // Nothing is charged for what a write skips.
  claim if is_sound and succeeds { summary.used() <= before.used() + count_stored(batch.edits) }

  // Nobody's edit is lost: what has changed since the base stays as it is. And nothing becomes
  // different without the history's saying so.
  claim if is_sound and succeeds {
    every at: Int {
      if @byte(file, at) != was.byte(file, at) {
        not was.has_changed(file, at, batch.base)
          and every since in summary.oldest_base..summary.revision { @has_changed(file, at, since) }
      }
    }
  }

  @check_batch(file, summary, batch)
  @apply(file, edit summary, batch.edits)
  if @stretches.run_count(file) > limits.stretches { fail TooManyStretches {} }
  @trim_history(file, edit summary, keep: limits.remembered_ranges)
}

fn Contents.apply(edit self, file: Str, edit summary: Summary, edits: [Edit]) {
  spec was = old self
  spec before = old summary
  spec is_sound = was.is_valid() and was.agrees_with(file, before)
  claim summary.revision == before.revision + 1
  claim if is_sound { @is_edited(file, summary, was, before, edits) }
  claim if is_sound {
    @has_recorded(
      file,
      summary,
      was,
      before,
      at => batch.changes_byte(edits, at, was.byte(file, at), before.length),
    )
  }

  claim if is_sound {
    @is_valid() and @agrees_with(file, summary) and @differs_only_in(was, file)
  }

  claim if is_sound { summary.used() <= before.used() + count_stored(edits) }

  old_length = summary.length
  var changed = List<Span>()
  for done, each_edit in edits {
    invariant if is_sound { @is_partway(file, summary, was, before) }
    invariant if is_sound { @is_edited(file, summary, was, before, edits[..done]) }
    invariant if is_sound {
      summary.used() <= before.used() + count_stored(edits[..done])
    }

    invariant if is_sound {
      every at: Int {
        spans.covers(changed, at)
          == batch.changes_byte(edits[..done], at, was.byte(file, at), before.length)
      }
    }

    more = match each_edit {
      :write(write) => @write(file, edit summary, write)
      :clear(span) => @clear(file, edit summary, span)
      :resize(resize) => @resize(file, edit summary, resize.length)
    }

    prove if is_sound {
      every at: Int {
        (spans.covers(changed, at) or spans.covers(more, at))
          == batch.changes_byte(edits[..done + 1], at, was.byte(file, at), before.length)
      }
    }

    changed.append(more)
  }

  @record(file, edit summary, old_length, changed)
}

// What holds between one edit and the next. The history and the revision come after them all.
spec fn Contents.is_partway(
  self,
  file: Str,
  summary: Summary,
  was: Contents,
  before: Summary,
) -> Bool {
  @is_valid()
    and @measures_up_to(file, summary)
    and @differs_only_in(was, file)
    and @has_same_snapshots(was, file)
    and identical(@history, was.history)
    and summary == Summary {
      ..before,
      length: summary.length,
      occupied: summary.occupied,
      kept: summary.kept,
    }
}

// Each of the three edits returns the ranges that it changed.

// What a write skips becomes a hole, so that it reads as zeros whatever was there.
fn Contents.write(edit self, file: Str, edit summary: Summary, write: Write) -> List<Span> {
  spec was = old self
  spec is_sound = was.is_valid() and was.measures_up_to(file, old summary)
  claim if is_sound { @is_partway(file, summary, was, old summary) }
  claim if is_sound {
    every at: Int {
      @byte(file, at)
        == if not write.span().has(at) {
          was.byte(file, at)
        } else if write.skips(at) {
          none
        } else {
          some(write.bytes[at - write.at])
        }
    }
  }

  claim if is_sound {
    summary.used() <= (old summary).used() + write.count_stored()
  }

  claim summary.length == max(old summary.length, write.span().end)
  claim if is_sound {
    every at: Int {
      spans.covers(result, at)
        == (write.span().has(at) and (not write.skips(at) or was.is_occupied(file, at)))
    }
  }

  span = write.span()
  layer = @writable_layer(file)
  stored = write.stored()
  wanted = runs.painted(runs.labeled([span], hole), runs.labeled(stored, layer), none)
  prove every at: Int {
    runs.label_at(wanted, at)
      == if not span.has(at) { none } else if write.skips(at) { some(hole) } else { some(layer) }
  }

  replaced = @set_sources(file, edit summary, wanted)
  spec moved = self
  for done, part in stored {
    invariant if is_sound { @blocks.is_valid() }
    invariant every id: Text, it: Int, at: Int {
      @blocks.byte(id, it, at)
        == if id == file and it == layer and spans.covers(stored[..done], at) {
          write.bytes[at - write.at]
        } else {
          was.blocks.byte(id, it, at)
        }
    }

    @blocks.write(file, layer, part, write.bytes[part.start - write.at..part.end - write.at])
  }

  summary.length = max(summary.length, span.end)

  proof if is_sound {
    prove was.is_writable(file, layer) and was.may_take(file, wanted)
    prove every id: Text { @has_same_sources(moved, id) }
    prove every id: Text {
      if id != file { @has_same_bytes(was, id) }
    } by {
      used_bytes_agree(was, self, id)
    }

    prove every number: Int, at: Int {
      if was.is_snapshot(file, number) {
        @source(file, number, at) == was.source(file, number, at)
          and was.source(file, number, at) < layer
      }
    }

    prove @has_same_snapshots(was, file)
    prove @adds_up_to(file, summary)
    prove every at: Int { @is_occupied(file, at) == (@own_source(file, at) != hole) }
  }

  spans.joined(stored + replaced)
}

fn Contents.clear(edit self, file: Str, edit summary: Summary, span: Span) -> List<Span> {
  spec was = old self
  spec is_sound = was.is_valid() and was.measures_up_to(file, old summary)
  claim if is_sound { @is_partway(file, summary, was, old summary) }
  claim if is_sound {
    every at: Int {
      @byte(file, at) == if span.has(at) { none } else { was.byte(file, at) }
    }
  }

  claim if is_sound {
    every at: Int {
      spans.covers(result, at) == (span.has(at) and was.is_occupied(file, at))
    }
  }

  claim if is_sound { summary.used() <= (old summary).used() }

  @set_sources(file, edit summary, runs.labeled([span], hole))
}

// Holes that are cut off have changed too, or a late write into one would undo the shrinking.
fn Contents.resize(edit self, file: Str, edit summary: Summary, length: Offset) -> List<Span> {
  spec was = old self
  spec is_sound = was.is_valid() and was.measures_up_to(file, old summary)
  claim if is_sound { @is_partway(file, summary, was, old summary) }
  claim if is_sound {
    every at: Int {
      @byte(file, at) == if at >= length { none } else { was.byte(file, at) }
    }
  }

  claim if is_sound { summary.used() <= (old summary).used() }
  claim summary.length == length
  claim every at: Int {
    spans.covers(result, at) == (length <= at < old summary.length)
  }

  cut_off = spans.between(length, summary.length)
  if cut_off is some(tail) { _ = @clear(file, edit summary, tail) }
  summary.length = length
  if cut_off is some(tail) { [tail] } else { [] }
}
