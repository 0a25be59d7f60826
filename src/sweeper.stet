// Gives back the disk space of cleared bytes and deleted files. One request can free gigabytes, and
// other writers would wait while it removed them, so that's done here, a little at a time.
import server/http
import server/jobs
import server/saved_state { Tx }
import ./state { database, State }

const rows_per_step = 256

pub fn start(edit router: http.Router<Text>) {
  router.background(() => jobs.when_due(database, state => state.sweeps.times(it => it.due), step))
}

fn step(edit state: State, edit tx: Tx, id: Str) {
  // A full disk is when this matters most.
  claim Tx.allow_when_full called

  tx.allow_when_full()
  has_more = if state.files.has(id) {
    state.contents.sweep(id, rows_per_step)
    state.contents.needs_sweep(id)
  } else {
    state.contents.remove_some(id, rows_per_step)
  }

  if has_more { state.sweeps.put(id, tx.now + 1ms) } else { state.sweeps.remove(id) }
}
