// The routes that say where a file has data, and where it has changed.
import json { Json }
import server/http { Request, SignedIn }
import server/verbs { Verbs }
import ./access
import ./batch { Revision }
import ./spans { max_length, Offset, Span }
import ./state { database }

pub fn add_routes(edit router: http.Router<Text>) {
  router.read("GET /files/:id/stretches", list_stretches)
  router.read("GET /files/:id/changes", list_changes)
}

type Start = Int where 0 <= it < max_length
type PageSize = Int where 1 <= it <= 10_000

// Takes up to one span more than `limit`, and returns a page of them and where the next one starts.
fn page_of(found: [Span], limit: PageSize) -> (List<Span>, Offset?) {
  (found.first_items(limit), found.get(limit)?.start)
}

data WantedStretches is http.Query { from: Start = 0, limit: PageSize = 1_000 }

data Stretches { revision: Int, length: Int, stretches: List<Span>, next: Offset? }
Stretches is Json { writes_null = true }

fn list_stretches(
  caller: SignedIn<Text>,
  request: Request,
  id: Str,
  wanted: WantedStretches,
) -> Stretches {
  database.read(request, state => {
    summary = access.file(state, caller.id, id, :see).summary
    window = Span { start: wanted.from, end: max_length }
    found = state.contents.stretches_in(id, window, wanted.limit + 1)
    (stretches, next) = page_of(found, wanted.limit)
    Stretches { revision: summary.revision, length: summary.length, stretches, next }
  })
}

data WantedChanges is http.Query { since: Revision, from: Start = 0, limit: PageSize = 1_000 }

data Changes { revision: Int, length: Int, length_changed: Bool, ranges: List<Span>, next: Offset? }
Changes is Json { writes_null = true }

fn list_changes(
  caller: SignedIn<Text>,
  request: Request,
  id: Str,
  wanted: WantedChanges,
) -> Changes {
  database.read(request, state => {
    summary = access.file(state, caller.id, id, :see).summary
    window = Span { start: wanted.from, end: max_length }
    found = state.contents.changes_in(
      id,
      summary,
      window,
      wanted.since,
      wanted.limit + 1,
    ) catch bad {
      fail bad.error()
    }

    (ranges, next) = page_of(found, wanted.limit)
    length_changed = summary.was_resized_after(wanted.since)
    Changes { revision: summary.revision, length: summary.length, length_changed, ranges, next }
  })
}
