// Gives back the disk space of cleared bytes and deleted files. One request can free gigabytes, and
// other writers would wait while it removed them, so that's done here, a little at a time.
import server/http
import server/jobs
import server/rules
import server/saved_state { Tx }
import ./batch { Edit }
import ./blocks
import ./state { database, State }

const rows_per_step = 256

pub fn start(edit router: http.Router<Text>) {
  router.background(() => jobs.when_due(database, state => state.sweeps.times(it => it.due), step))
}

fn step(edit state: State, edit tx: Tx, id: Str) {
  _ = sweep_some(edit state, edit tx, id, rows_per_step)
}

// Sweeps up to `limit` rows of a file that's waiting, and returns how many that was.
fn sweep_some(edit state: State, edit tx: Tx, id: Str, limit: Int) -> Int {
  // A full disk is when this matters most.
  claim Tx.allow_when_full called

  tx.allow_when_full()
  (count, has_more) = if state.files.has(id) {
    (state.contents.sweep(id, limit), state.contents.needs_sweep(id))
  } else {
    removed = state.contents.remove_some(id, limit)
    (removed, removed > 0)
  }

  if has_more { state.sweeps.put(id, tx.now + 1ms) } else { state.sweeps.remove(id) }
  count
}

pub fn is_busy() -> Bool { database.state().sweeps.size() > 0 }

// The job gets one turn among all of the writers', so it can't keep up with many. While it's busy,
// each of them does a share of its work. That's in changes of its own, so that no batch is refused
// for the size of what others left.
pub fn keep_up(edits: [Edit]) {
  var owed = share_for(edits)
  while owed > 0 {
    // The batch is saved whatever happens here. The job retries a step that fails, and logs it.
    owed = database.change(
      rules.no_caller(),
      (state, tx) => work_off(edit state, edit tx, owed),
    ) catch _ {
      return
    }
  }
}

// The most blocks that these edits can add to the disk, or leave partly cleared.
pub fn share_for(edits: [Edit]) -> Int {
  written = edits.sum(it => if it is :write(write) { write.bytes.size } else { 0 })
  2 * edits.size + written / blocks.usual_block_size
}

// Does a step of the file that has waited longest, and returns how many rows are still owed.
pub fn work_off(edit state: State, edit tx: Tx, owed: Int) -> Int {
  require owed > 0

  id = state.sweeps.all_by(it => it.due.index).limit(1).keys().first() else return 0
  owed - max(sweep_some(edit state, edit tx, id, min(owed, rows_per_step)), 1)
}
