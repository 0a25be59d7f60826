// Whether anything that a writer depends on has changed since their base.
part of contents

// What has changed, of the things that a batch depends on.
pub data Conflict { ranges: List<Span>, length_changed: Bool }

// The most ranges that a Conflict names.
const max_conflict_ranges = 100

// Fails unless the batch can be made on the file as it is now.
fn Contents.check_batch(self, file: Str, summary: Summary, batch: Batch) {
  spec is_sound = @is_valid() and @agrees_with(file, summary)
  claim (fails BadRevision(_)) == not summary.knows(batch.base)
  claim if succeeds { not summary.is_length_stale(batch) }
  claim if is_sound and succeeds {
    every at: Int { not @is_stale(file, batch, at) }
  }

  claim if is_sound and fails Conflict(conflict) { @is_conflict(file, summary, batch, conflict) }

  @check_unchanged(file, summary, batch.base, batch.footprint(), batch.depends_on_length())
}

// Fails if a byte of `footprint` has changed since `base`, or if the length has and that matters.
// The spans have to be in order, and not overlap or meet.
fn Contents.check_unchanged(
  self,
  file: Str,
  summary: Summary,
  base: Revision,
  footprint: [Span],
  depends_on_length: Bool,
) {
  spec is_sound = @is_valid() and @agrees_with(file, summary) and spans.are_apart(footprint)
  spec is_length_stale = depends_on_length and summary.resized_in > base
  claim (fails BadRevision(_)) == not summary.knows(base)
  claim if succeeds { not is_length_stale }
  claim if is_sound and succeeds {
    every at: Int {
      not (spans.covers(footprint, at) and @has_changed(file, at, base))
    }
  }

  claim if is_sound and fails Conflict(conflict) {
    (conflict.length_changed or conflict.ranges.size > 0)
      and conflict.length_changed == is_length_stale
      and spans.are_first(
        conflict.ranges,
        100,
        at => spans.covers(footprint, at) and @has_changed(file, at, base),
      )
  }

  summary.check_known(base)
  var ranges = List<Span>()
  for done, span in footprint {
    invariant if is_sound {
      every it in ranges { done > 0 and it.end <= footprint[done - 1].end }
    }

    invariant if is_sound {
      spans.are_first(
        ranges,
        max_conflict_ranges,
        at => spans.covers(footprint[..done], at) and @has_changed(file, at, base),
      )
    }

    room = max_conflict_ranges - ranges.size
    if room == 0 { break }
    found = @changes_in(file, summary, span, base, room)
    prove if is_sound {
      every it in found {
        spans.covers(found, it.start) and spans.covers(found, it.end - 1)
      }
    }

    ranges.append(found)
  }

  length_changed = depends_on_length and summary.was_resized_after(base)
  if length_changed or not ranges.is_empty() { fail Conflict { ranges, length_changed } }
}
