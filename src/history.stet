// Which bytes each revision changed: how that's looked up, recorded and forgotten.
part of contents

// Why a revision can't be compared with the file as it is now.
pub type BadRevision = not_reached | forgotten

pub fn Summary.check_known(self, revision: Revision) {
  if revision > @revision { fail BadRevision.not_reached }
  if revision < @oldest_base { fail BadRevision.forgotten }
}

// The first `limit` ranges of `window` that have changed after the revision `since`.
pub fn Contents.changes_in(
  self,
  file: Str,
  summary: Summary,
  window: Span,
  since: Revision,
  limit: Size,
) -> List<Span> {
  claim (fails BadRevision.not_reached) == (since > summary.revision)
  claim succeeds == summary.knows(since)
  claim if succeeds and @is_valid() and @agrees_with(file, summary) {
    spans.are_first(result, limit, at => window.has(at) and @has_changed(file, at, since))
  }

  summary.check_known(since)
  if since == summary.revision { return [] }
  @history.find(file, window, above: since, limit)
}

// Ends a revision, in which these ranges changed.
fn Contents.record(
  edit self,
  file: Str,
  edit summary: Summary,
  old_length: Offset,
  changed: [Span],
) {
  spec was = old self
  spec is_sound = was.is_valid()
    and was.measures_up_to(file, old summary)
    and was.is_history_within(file, old summary)
  claim identical(self, Contents { ..was, history: @history })
  claim summary == Summary {
    ..old summary,
    revision: summary.revision,
    resized_in: if summary.length == old_length {
      old summary.resized_in
    } else {
      summary.revision
    },
  }

  claim summary.revision == old summary.revision + 1
  claim if is_sound {
    @is_valid() and @agrees_with(file, summary) and @differs_only_in(was, file)
  }

  claim if is_sound { @has_same_bytes(was, file) }
  claim if is_sound {
    every at: Int, since: Int {
      if since < summary.revision {
        @has_changed(file, at, since)
          == (was.has_changed(file, at, since) or spans.covers(changed, at))
      }
    }
  }

  summary.revision += 1
  if summary.length != old_length { summary.resized_in = summary.revision }
  @history.paint(file, spans.joined(changed), summary.revision)
  prove every id: Text { @has_same_sources(was, id) }
}

// Forgets all but the newest `keep` ranges. That rewrites the whole history, so it waits until half
// of it can go.
fn Contents.trim_history(edit self, file: Str, edit summary: Summary, keep: Size) {
  spec was = old self
  spec is_sound = was.is_valid() and was.agrees_with(file, old summary)
  claim summary == Summary { ..old summary, oldest_base: summary.oldest_base }
  claim identical(self, Contents { ..was, history: @history })
  claim if is_sound {
    @is_valid() and @agrees_with(file, summary) and @differs_only_in(was, file)
  }

  claim @has_same_bytes(was, file)
  claim if is_sound { summary.oldest_base >= old summary.oldest_base }
  claim if is_sound {
    every at: Int, since: Int {
      if since >= summary.oldest_base {
        @has_changed(file, at, since) == was.has_changed(file, at, since)
      }
    }
  }

  // allow(slow-guard): the `require` is one lookup in memory, made once for each trim
  if @history.run_count(file) > 2 * keep { summary.oldest_base = @history.erase_lowest(file, keep) }
  prove every id: Text { @has_same_sources(was, id) }
}
