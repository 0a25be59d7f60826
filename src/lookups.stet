// Reading the bytes and the stretches of a file or a snapshot.
part of contents

// The first `limit` occupied stretches, cut to fit `window`.
pub fn Contents.stretches_in(
  self,
  file: Str,
  window: Span,
  limit: Int = Int.max_value(),
  number: Int = current,
) -> List<Span> {
  claim if @is_valid() {
    spans.are_first(result, limit, at => window.has(at) and @byte_of(file, number, at) is not none)
  }

  if number == current {
    @stretches.find(file, window, above: absent, limit)
  } else {
    @snapshot_stretches_in(file, window, limit, number)
  }
}

// A snapshot has no list of its own to walk, so this looks at ever larger pieces of it.
fn Contents.snapshot_stretches_in(
  self,
  file: Str,
  window: Span,
  limit: Int,
  number: Int,
) -> List<Span> {
  claim if @is_valid() {
    spans.are_first(result, limit, at => window.has(at) and @byte_of(file, number, at) is not none)
  }

  var found = List<Span>(), done = window.start, size = 4_096
  while done < window.end and found.size <= limit {
    invariant window.start <= done <= window.end and size > 0
    invariant if @is_valid() {
      spans.are_apart(found) and every span in found { span.start < done }
    }

    invariant if @is_valid() {
      every at: Int {
        spans.covers(found, at) == (window.start <= at < done and @source(file, number, at) != hole)
      }
    }

    prefix = @bounded_prefix(file, number, Span { start: done, end: min(done + size, window.end) })
    sources = @sources_in(file, number, runs.marked([prefix]))
    prove every run in sources {
      if @is_valid() { done <= run.span.start }
    } by {
      prove runs.covers(sources, run.span.start)
        and runs.label_at(sources, run.span.start) is not none
    }

    runs.collect(edit found, sources, prefix, above: hole)
    (done, size) = (prefix.end, 4 * prefix.size())
    prove if @is_valid() {
      every span in found { spans.covers(found, span.start) and span.start < done }
    }
  }

  spans.keep_first(edit found, limit)
  found
}

pub fn Contents.read(self, file: Str, window: Span, number: Int = current) -> List<u8> {
  claim if @is_valid() { @holds(file, number, window, result) }

  var bytes = List<u8>()
  while bytes.size < window.size() {
    invariant if @is_valid() {
      every at in window.start..window.start + bytes.size {
        bytes[at - window.start] == (@byte_of(file, number, at) else 0)
      }
    }

    prefix = @bounded_prefix(file, number, Span { ..window, start: window.start + bytes.size })
    sources = @sources_in(file, number, runs.marked([prefix]))
    bytes.append(@blocks.gather(file, prefix, without(sources, hole)))
  }

  bytes
}
