// Whether anything that a writer depends on has changed since their base.
part of contents

// What has changed, of the things that a batch depends on.
pub data Conflict { ranges: List<Span>, length_changed: Bool }

// The most ranges that a Conflict names.
const max_conflict_ranges = 100

// Fails unless the batch can be made on the file as it is now.
fn Contents.check_batch(self, file: Str, summary: Summary, batch: Batch) {
  spec is_sound = @is_valid() and @agrees_with(file, summary)
  claim (fails BadRevision(_)) == not summary.knows(batch.base)
  claim if succeeds { not summary.is_length_stale(batch) }
  claim if is_sound and succeeds {
    every at: Int { not @is_stale(file, batch, at) }
  }

  claim if is_sound and fails Conflict(conflict) { @is_conflict(file, summary, batch, conflict) }

  summary.check_known(batch.base)
  footprint = batch.footprint()
  var ranges = List<Span>()
  for done, span in footprint {
    invariant if is_sound {
      every it in ranges { done > 0 and it.end <= footprint[done - 1].end }
    }

    invariant if is_sound {
      spans.are_first(
        ranges,
        max_conflict_ranges,
        at => spans.covers(footprint[..done], at) and @has_changed(file, at, batch.base),
      )
    }

    room = max_conflict_ranges - ranges.size
    if room == 0 { break }
    found = @changes_in(file, summary, span, batch.base, room)
    prove if is_sound {
      every it in found {
        spans.covers(found, it.start) and spans.covers(found, it.end - 1)
      }
    }

    ranges.append(found)
  }

  length_changed = batch.depends_on_length() and summary.was_resized_after(batch.base)
  if length_changed or not ranges.is_empty() { fail Conflict { ranges, length_changed } }
}
