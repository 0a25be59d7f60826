// The route that sends a file's bytes. A range may be far larger than memory, so it's read a part
// at a time. No view of the store is held meanwhile, since a slow client could then stall it.
import error
import server/http { Request, SignedIn }
import server/verbs { Verbs }
import ./access
import ./batch { Revision }
import ./contents { current, Version }
import ./refusals
import ./request_limits { download_part_size }
import ./spans { Span }
import ./state { database, State }

pub fn add_routes(edit router: http.Router<Text>) {
  router.with(request_limits.each_part, group => group.stream("GET /files/:id/bytes", download))
}

data Wanted { snapshot: Text? = none }

// An empty name isn't taken for none, which would pass the file off as a snapshot.
Wanted is http.Query { null_is_none = false }

// `window` is none if there are no bytes to send.
pub data Opening {
  name: Text,
  version: Version,
  answer: http.ConditionalResult,
  window: Span?,
  first_part: List<u8>,
}

fn download(
  caller: SignedIn<Text>,
  edit out: http.Stream,
  request: Request,
  id: Str,
  wanted: Wanted,
) {
  opening = database.read(request, state => open(state, caller.id, request, id, wanted.snapshot))
  Version { number, revision, length, .. } = opening.version
  version = http_version(opening.version)
  match opening.answer {
    :full | :partial(_, _) => {}
    :unsatisfiable => fail http.range_error(length)
    :not_modified | :precondition_failed => return out.send(opening.answer.empty_response(version))
  }

  head = http.download(opening.name, [])
    .header("etag", version.etag())
    .header("accept-ranges", "bytes")
    .header("x-revision", "{revision}")
  window = opening.window else return out.send(head)

  out.send_with(head, to => {
    if opening.answer is :full {
      to.set_length(length)
    } else {
      to.set_range(window.start, window.end, length)
    }

    to.add(opening.first_part)
    for start in window.start + download_part_size..window.end by download_part_size {
      part = first_part_of(Span { start, end: window.end })
      to.add(database.read(request, state => {
        if number == current {
          read_unchanged(state, caller.id, id, part, revision)
        } else {
          read_snapshot(state, caller.id, id, part, number)
        }
      }))
    }
  })
}

// The first part is read along with the revision, so a read of one part can't be interrupted.
pub fn open(state: State, member: Str, request: Request, id: Str, snapshot: Text?) -> Opening {
  claim succeeds == access.may_read(state, member, id, snapshot)
  claim if succeeds { access.is_named(state, id, snapshot, result.version) }

  claim if succeeds and state.is_valid() and result.window is some(window) {
    state.contents.holds(id, result.version.number, first_part_of(window), result.first_part)
  }

  file = access.file(state, member, id, :see)
  version = access.version(state, member, id, snapshot)
  answer = request.check_preconditions(http_version(version))
  window = match answer {
    :full => spans.between(0, version.length)
    :partial(start, end) => spans.between(start, end)
    :not_modified | :precondition_failed | :unsatisfiable => none
  }

  first_part = if window is some(wanted) {
    state.contents.read(id, first_part_of(wanted), version.number)
  } else {
    []
  }

  Opening { name: file.name, version, answer, window, first_part }
}

// Failing here cuts the download short, which is better than mixing two revisions in it.
pub fn read_unchanged(
  state: State,
  member: Str,
  id: Str,
  part: Span,
  revision: Revision,
) -> List<u8> {
  claim if succeeds { state.roles.row((member, id)) is not none }
  claim if state.is_valid() {
    succeeds
      == (state.roles.row((member, id)) is not none
        and state.files.row(id) is some(file)
        and file.summary.knows(revision)
        and every at in part.start..part.end { not state.contents.has_changed(id, at, revision) })
  }

  claim if succeeds and state.is_valid() { state.contents.holds(id, current, part, result) }

  // The bytes are those that the file had at `revision`, in any earlier state.
  claim every earlier: State {
    if succeeds
        and state.is_valid()
        and state.follows(earlier, id)
        and earlier.files.row(id)?.summary.revision == some(revision) {
      earlier.contents.holds(id, current, part, result)
    }
  }

  summary = access.file(state, member, id, :see).summary
  changes = state.contents.changes_in(id, summary, part, revision, limit: 1) catch bad {
    fail refusals.bad_revision(bad)
  }

  prove every span in changes { spans.covers(changes, span.start) }
  if not changes.is_empty() {
    fail error.conflict("The range changed while it was being sent.")
  }

  state.contents.read(id, part)
}

// It goes by the snapshot's number, since its name may have been given to another.
pub fn read_snapshot(state: State, member: Str, id: Str, part: Span, number: Int) -> List<u8> {
  claim succeeds
    == (state.roles.row((member, id)) is not none and state.contents.is_snapshot(id, number))
  claim if succeeds and state.is_valid() { state.contents.holds(id, number, part, result) }

  // The bytes are those that the snapshot had in any earlier state.
  claim every earlier: State {
    if succeeds
        and state.is_valid()
        and earlier.is_valid()
        and state.keeps_snapshots(earlier, id)
        and earlier.contents.is_snapshot(id, number) {
      earlier.contents.holds(id, number, part, result)
    }
  }

  _ = access.file(state, member, id, :see)
  if not state.contents.has_snapshot(id, number) { fail error.not_found() }
  state.contents.read(id, part, number)
}

fn first_part_of(window: Span) -> Span {
  Span { ..window, end: min(window.start + download_part_size, window.end) }
}

fn http_version(version: Version) -> http.Version {
  http.Version { tag: "{version.revision}", size: version.length }
}
