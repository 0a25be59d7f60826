// The route that sends a file's bytes. A range may be far larger than memory, so it's read a part
// at a time. No snapshot is held meanwhile, since a slow client could then stall the store.
import error
import server/http { Request, SignedIn }
import server/verbs { Verbs }
import ./access
import ./batch { Revision }
import ./contents { Summary }
import ./spans { Span }
import ./state { database, State }

pub fn add_routes(edit router: http.Router<Text>) {
  router.stream("GET /files/:id/bytes", download)
}

const part_size = 1 << 20

// `window` is none if there are no bytes to send.
pub data Opening {
  name: Text,
  summary: Summary,
  answer: http.ConditionalResult,
  window: Span?,
  first_part: List<u8>,
}

fn download(caller: SignedIn<Text>, edit out: http.Stream, request: Request, id: Str) {
  opening = database.read(request, state => open(state, caller.id, request, id))
  Summary { revision, length, .. } = opening.summary
  version = version_of(opening.summary)
  match opening.answer {
    :full | :partial(_, _) => {}
    :unsatisfiable => fail http.range_error(length)
    :not_modified | :precondition_failed => return out.send(opening.answer.empty_response(version))
  }

  head = http.download(opening.name, [])
    .header("etag", version.etag())
    .header("accept-ranges", "bytes")
    .header("x-revision", "{revision}")
  window = opening.window else return out.send(head)

  out.send_with(head, to => {
    if opening.answer is :full {
      to.set_length(length)
    } else {
      to.set_range(window.start, window.end, length)
    }

    to.add(opening.first_part)
    for start in window.start + part_size..window.end by part_size {
      part = first_part_of(Span { start, end: window.end })
      to.add(database.read(request, state => read_unchanged(state, caller.id, id, part, revision)))
    }
  })
}

// The first part is read along with the revision, so a read of one part can't be interrupted.
pub fn open(state: State, member: Str, request: Request, id: Str) -> Opening {
  claim succeeds == (state.roles.row((member, id)) is not none)
  claim if succeeds { state.files.row(id)?.summary == some(result.summary) }
  claim if succeeds and state.is_valid() and result.window is some(window) {
    state.contents.holds(id, first_part_of(window), result.first_part)
  }

  file = access.file(state, member, id, :see)
  answer = request.check_preconditions(version_of(file.summary))
  window = match answer {
    :full => spans.between(0, file.summary.length)
    :partial(start, end) => spans.between(start, end)
    :not_modified | :precondition_failed | :unsatisfiable => none
  }

  first_part = if window is some(wanted) {
    state.contents.read(id, first_part_of(wanted))
  } else {
    []
  }

  Opening { name: file.name, summary: file.summary, answer, window, first_part }
}

// Failing here cuts the download short, which is better than mixing two revisions in it.
pub fn read_unchanged(
  state: State,
  member: Str,
  id: Str,
  part: Span,
  revision: Revision,
) -> List<u8> {
  claim if succeeds { state.roles.row((member, id)) is not none }
  claim if state.is_valid() {
    succeeds
      == (state.roles.row((member, id)) is not none
        and state.files.row(id) is some(file)
        and file.summary.knows(revision)
        and every at in part.start..part.end { not state.contents.has_changed(id, at, revision) })
  }

  claim if succeeds and state.is_valid() { state.contents.holds(id, part, result) }

  // The bytes are those that the file had at `revision`, in any earlier state.
  claim every earlier: State {
    if succeeds
        and state.is_valid()
        and state.follows(earlier, id)
        and earlier.files.row(id)?.summary.revision == some(revision) {
      earlier.contents.holds(id, part, result)
    }
  }

  summary = access.file(state, member, id, :see).summary
  changes = state.contents.changes_in(id, summary, part, revision, limit: 1) catch bad {
    fail bad.error()
  }

  prove every span in changes { spans.covers(changes, span.start) }
  if not changes.is_empty() {
    fail error.conflict("The range changed while it was being sent.")
  }

  state.contents.read(id, part)
}

fn first_part_of(window: Span) -> Span {
  Span { ..window, end: min(window.start + part_size, window.end) }
}

fn version_of(summary: Summary) -> http.Version {
  http.Version { tag: "{summary.revision}", size: summary.length }
}
