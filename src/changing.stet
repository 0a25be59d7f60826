// The steps that every change to a file's bytes or snapshots goes through.
import error
import json { Json }
import server/http { Response }
import server/saved_state { Tx }
import ./access
import ./contents { BadRevision, Conflict, Contents, Summary, TooManyStretches }
import ./quota { Quota }
import ./refusals
import ./state { State }

// If the caller may write the file, this has `make` change it, charges its owner for the difference
// and leaves what was freed to the sweeper.
pub fn change<T, E>(
  edit state: State,
  tx: Tx,
  id: Str,
  allowed: Quota,
  make: fn(edit Contents, edit Summary) -> T fails E,
) -> T {
  var summary = access.file(state, tx.user_id, id, :change).summary
  made = make(edit state.contents, edit summary)
  state.settle(id, summary, allowed)
  state.schedule_sweep(id, tx.now)
  made
}

data Committed is Json { revision: Int, length: Int, occupied: Int }

// A change that makes a new revision, as a batch or a restore does. The store discards all of it if
// the response is a refusal. `makes_room` compares the file before and after, and if it's true the
// change may use the store's reserve, which is how a writer gets out of a full disk.
pub fn revise(
  edit state: State,
  edit tx: Tx,
  id: Str,
  allowed: Quota,
  make: fn(edit Contents, edit Summary) fails Conflict | BadRevision | TooManyStretches,
  makes_room: fn(Summary, Summary) -> Bool,
) -> Response {
  before = access.file(state, tx.user_id, id, :change).summary
  after = change(edit state, tx, id, allowed, (contents, summary) => {
    make(edit contents, edit summary)
    copy summary
  }) catch e {
    match e {
      Conflict(conflict) => return refusals.conflict(conflict, before.revision)
      BadRevision(bad) => fail refusals.bad_revision(bad)
      TooManyStretches(_) => fail refusals.too_fragmented()
      error.Error(refusal) => fail refusal
    }
  }

  if makes_room(before, after) { tx.allow_when_full() }
  Summary { revision, length, occupied, .. } = after
  http.json_of(200, Committed { revision, length, occupied })
}
