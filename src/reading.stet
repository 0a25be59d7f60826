// The routes that say where a file has data, and where it has changed.
import json { Json }
import server/http { Request, SignedIn }
import server/verbs { Verbs }
import ./access
import ./batch { Revision }
import ./contents { Version }
import ./refusals
import ./request_limits
import ./spans { max_length, Offset, Span }
import ./state { database, State }

pub fn add_routes(edit router: http.Router<Text>) {
  router.with(request_limits.past_any_edits, group => {
    group.read("GET /files/:id/stretches", list_stretches)
  })

  router.read("GET /files/:id/changes", list_changes)
}

type PageSize = Int where 1 <= it <= 10_000

// `page` is the first `limit` spans of the wanted bytes, and `next` is the first wanted byte that
// it leaves out, if there is one.
spec fn is_page(page: [Span], next: Offset?, limit: Int, is_wanted: fn(Int) -> Bool) -> Bool {
  spans.are_first(page, limit, is_wanted)
    and (if next is some(at) { is_wanted(at) and not spans.covers(page, at) })
    and every at: Int {
      if is_wanted(at) and not spans.covers(page, at) { next is some(start) and start <= at }
    }
}

// Takes up to one span more than `limit`, and returns a page of them and where the next one starts.
fn page_of(found: [Span], limit: PageSize) -> (List<Span>, Offset?) {
  claim if spans.are_apart(found) {
    is_page(result.0, result.1, limit, at => spans.covers(found, at))
  }

  claim result.0 == found.first_items(limit) and result.1 == found.get(limit)?.start

  (found.first_items(limit), found.get(limit)?.start)
}

pub data WantedStretches { from: Offset = 0, limit: PageSize = 1_000, snapshot: Text? = none }

// An empty name isn't taken for none, which would pass the file off as a snapshot.
pub WantedStretches is http.Query { null_is_none = false }

pub data Stretches { revision: Int, length: Int, stretches: List<Span>, next: Offset? }
Stretches is Json { writes_null = true }

fn list_stretches(
  caller: SignedIn<Text>,
  request: Request,
  id: Str,
  wanted: WantedStretches,
) -> Stretches {
  database.read(request, state => stretches_for(state, caller.id, id, wanted))
}

pub fn stretches_for(state: State, member: Str, id: Str, wanted: WantedStretches) -> Stretches {
  claim succeeds == access.may_read(state, member, id, wanted.snapshot)
  claim if succeeds {
    any it: Version {
      access.is_named(state, id, wanted.snapshot, it)
        and result.revision == it.revision
        and result.length == it.length
        and (not state.is_valid()
          or is_page(
            result.stretches,
            result.next,
            wanted.limit,
            at => at >= wanted.from and state.contents.byte_of(id, it.number, at) is not none,
          ))
    }
  }

  version = access.version(state, member, id, wanted.snapshot)
  found = if spans.between(wanted.from, max_length) is some(window) {
    state.contents.stretches_in(id, window, wanted.limit + 1, version.number)
  } else {
    []
  }

  (stretches, next) = page_of(found, wanted.limit)
  Stretches { revision: version.revision, length: version.length, stretches, next }
}

pub data WantedChanges is http.Query { since: Revision, from: Offset = 0, limit: PageSize = 1_000 }

pub data Changes {
  revision: Int,
  length: Int,
  length_changed: Bool,
  ranges: List<Span>,
  next: Offset?,
}

Changes is Json { writes_null = true }

fn list_changes(
  caller: SignedIn<Text>,
  request: Request,
  id: Str,
  wanted: WantedChanges,
) -> Changes {
  database.read(request, state => changes_for(state, caller.id, id, wanted))
}

pub fn changes_for(state: State, member: Str, id: Str, wanted: WantedChanges) -> Changes {
  claim succeeds
    == (state.roles.row((member, id)) is not none
      and state.files.row(id) is some(file)
      and file.summary.knows(wanted.since))
  claim if succeeds {
    state.files.row(id) is some(file)
      and result.revision == file.summary.revision
      and result.length == file.summary.length
      and result.length_changed == (file.summary.resized_in > wanted.since)
  }

  claim if succeeds and state.is_valid() {
    is_page(
      result.ranges,
      result.next,
      wanted.limit,
      at => wanted.from <= at < max_length and state.contents.has_changed(id, at, wanted.since),
    )
  }

  summary = access.file(state, member, id, :see).summary
  found = {
    summary.check_known(wanted.since)
    if spans.between(wanted.from, max_length) is some(window) {
      state.contents.changes_in(id, summary, window, wanted.since, wanted.limit + 1)
    } else {
      []
    }
  } catch bad {
    fail refusals.bad_revision(bad)
  }

  (ranges, next) = page_of(found, wanted.limit)
  length_changed = summary.was_resized_after(wanted.since)
  Changes { revision: summary.revision, length: summary.length, length_changed, ranges, next }
}
