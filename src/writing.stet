// The routes that make a new revision, from a writer's batch or from a snapshot.
import json { Json }
import server/http { Request, Response, SignedIn }
import server/saved_state { Tx }
import server/verbs { Verbs }
import ./access
import ./batch { Batch, Revision }
import ./contents { BadRevision, Conflict, Summary, TooManyStretches }
import ./quota { Quota }
import ./refusals
import ./request_limits
import ./state { database, State }
import ./sweeper

pub fn add_routes(edit router: http.Router<Text>) {
  router.with(request_limits.batch, group => group.write("POST /files/:id/batches", commit))
  router.with(request_limits.whole_file, group => {
    group.write("POST /files/:id/snapshots/:name/restore", restore)
  })
}

data Committed is Json { revision: Int, length: Int, occupied: Int }

fn commit(caller: SignedIn<Text>, request: Request, id: Str, batch: Batch) -> Response {
  allowed = quota.current()
  was_sweeping = sweeper.is_busy()
  response =
    database.write(request, caller, (state, tx) => make(edit state, edit tx, id, batch, allowed))
  if was_sweeping and response.status == 200 { sweeper.keep_up(batch.edits) }
  response
}

// The check and the edits are one change, which is discarded if the response is a refusal.
fn make(edit state: State, edit tx: Tx, id: Str, batch: Batch, allowed: Quota) -> Response {
  before = access.file(state, tx.user_id, id, :change).summary
  var summary = copy before
  state.contents.commit(id, edit summary, batch) catch e {
    match e {
      Conflict(conflict) => return refusals.conflict(conflict, summary.revision)
      BadRevision(bad) => fail refusals.bad_revision(bad)
      TooManyStretches(_) => fail refusals.too_fragmented()
    }
  }

  // Clearing is how a writer makes room, so it may use the store's reserve.
  only_frees = summary.occupied < before.occupied
    and not batch.edits.any(it => it is :write(write) and not write.stored().is_empty())
  if only_frees { tx.allow_when_full() }
  accept(edit state, tx, id, summary, allowed)
}

data Restore is Json { base: Revision }

fn restore(
  caller: SignedIn<Text>,
  request: Request,
  id: Str,
  name: Str,
  wanted: Restore,
) -> Response {
  allowed = quota.current()
  database.write(
    request,
    caller,
    (state, tx) => go_back(edit state, edit tx, id, name, wanted.base, allowed),
  )
}

fn go_back(
  edit state: State,
  edit tx: Tx,
  id: Str,
  name: Str,
  base: Revision,
  allowed: Quota,
) -> Response {
  version = access.snapshot(state, tx.user_id, id, name, :change).version
  before = access.file(state, tx.user_id, id, :change).summary
  var summary = copy before
  state.contents.restore(id, edit summary, version, base) catch e {
    match e {
      Conflict(conflict) => return refusals.conflict(conflict, summary.revision)
      BadRevision(bad) => fail refusals.bad_revision(bad)
    }
  }

  if summary.used() < before.used() { tx.allow_when_full() }
  accept(edit state, tx, id, summary, allowed)
}

fn accept(edit state: State, tx: Tx, id: Str, summary: Summary, allowed: Quota) -> Response {
  state.settle(id, summary, allowed)
  state.schedule_sweep(id, tx.now)
  Summary { revision, length, occupied, .. } = summary
  http.json_of(200, Committed { revision, length, occupied })
}
