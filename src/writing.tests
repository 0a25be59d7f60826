// The background sweeper gets one turn for each of the writers', so enough of them leave it almost
// none. In these tests it gets none at all.
import server/saved_state
import ./batch { Edit, Write }
import ./blocks { usual_block_size }
import ./samples { span }

fn send(edit state: State, id: Str, edits: [Edit], allowed: Quota) {
  base = access.file(state, "ann", id, :change).summary.revision
  var tx = saved_state.fake_tx("ann", Moment.epoch())
  expect make(edit state, edit tx, id, Batch { base, edits }, allowed).status == 200
}

test "writing and clearing in one batch doesn't fill the disk" {
  var state = State {}
  state.create("f", "ann", "disk.img")
  size = 4 * usual_block_size
  for at in 0..20 * size by size {
    write = Edit.write(Write { at, bytes: List.filled(size, u8(1)) })
    send(edit state, "f", [write, :clear(span(at, at + size))], Quota { bytes: 0 })
    expect state.contents.block_count() <= 4
  }
}
