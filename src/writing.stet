// The route that takes a writer's batch.
import server/http { Request, Response, SignedIn }
import server/saved_state { Tx }
import server/verbs { Verbs }
import ./batch { Batch }
import ./changing
import ./quota { Quota }
import ./request_limits
import ./state { database, State }
import ./sweeper

pub fn add_routes(edit router: http.Router<Text>) {
  router.with(request_limits.batch, group => group.write("POST /files/:id/batches", commit))
}

fn commit(caller: SignedIn<Text>, request: Request, id: Str, batch: Batch) -> Response {
  allowed = quota.current()
  was_sweeping = sweeper.is_busy()
  response =
    database.write(request, caller, (state, tx) => make(edit state, edit tx, id, batch, allowed))
  if was_sweeping and response.status == 200 { sweeper.keep_up(batch.edits) }
  response
}

fn make(edit state: State, edit tx: Tx, id: Str, batch: Batch, allowed: Quota) -> Response {
  changing.revise(
    edit state,
    edit tx,
    id,
    allowed,
    make: (contents, summary) => contents.commit(id, edit summary, batch),
    makes_room: (before, after) => after.occupied < before.occupied and not stores_bytes(batch),
  )
}

fn stores_bytes(batch: Batch) -> Bool {
  batch.edits.any(it => it is :write(write) and not write.stored().is_empty())
}
