// The background sweeper gets one turn for each of the writers', so enough of them leave it almost
// none. In these tests it gets none at all.
import server/saved_state
import ./access
import ./batch { Edit, Write }
import ./blocks { usual_block_size }
import ./model { TinyEdit }
import ./samples { span, tiny_size }
import ./spans

// Makes the changes that `commit` does.
fn send(edit state: State, id: Str, edits: [Edit], allowed: Quota) {
  base = access.file(state, "ann", id, :change).summary.revision
  var tx = saved_state.fake_tx("ann", Moment.epoch())
  var owed = if state.sweeps.size() > 0 { sweeper.share_for(edits) } else { 0 }
  expect make(edit state, edit tx, id, Batch { base, edits }, allowed).status == 200
  while owed > 0 { owed = sweeper.work_off(edit state, edit tx, owed) }
}

test "writing and clearing in one batch doesn't fill the disk" {
  var state = State {}
  state.create("f", "ann", "disk.img")
  size = 4 * usual_block_size
  for at in 0..20 * size by size {
    write = Edit.write(Write { at, bytes: List.filled(size, u8(1)) })
    send(edit state, "f", [write, :clear(span(at, at + size))], Quota { bytes: 0 })
    expect state.contents.block_count() <= 4
  }
}

// The blocks that have an occupied byte, and so have to be kept.
fn needed_blocks(state: State) -> Int {
  var needed = Set<(Text, Int)>()
  for id in state.files.all().keys() {
    for it in state.contents.stretches_in(id, spans.everything) {
      for block in it.start / usual_block_size..=(it.end - 1) / usual_block_size {
        needed.add((id, block))
      }
    }
  }

  needed.size
}

type Slot = Int where 0 <= it <= 1
type Step = batch(Slot, TinyEdit, TinyEdit?) | delete(Slot)
type Round = List<Step> where it.size <= 5

// A round of requests is repeated at ever higher offsets, and a deleted file is replaced.
test "writers can't add to the blocks that are waiting to be swept" (round: Round) {
  var state = State {}, ids: List<Text> = ["first", "second"], most_needed = 0
  for id in ids { state.create(id, "ann", "disk.img") }

  // The last batch's own blocks may still be waiting. It has two edits, of at most 7 blocks each.
  var allowance = 14
  for lap in 0..12 {
    for i, step in round {
      match step {
        :batch(slot, first, second) => {
          edits = [some(first), second].filter_map(it => it.map(tiny => tiny.full()))
          batch = model.spread_out(Batch { base: 0, edits }, at => (lap * tiny_size + at) * 8_000)
          send(edit state, ids[slot], batch.edits, Quota { bytes: 1 << 30 })
        }
        :delete(slot) => {
          state.delete(ids[slot], Moment.epoch())
          ids[slot] = "{lap}-{i}"
          state.create(ids[slot], "ann", "disk.img")
          allowance += 2  // Its last pages and its place in the queue each use up a turn.
        }
      }

      most_needed = max(most_needed, needed_blocks(state))
      expect state.contents.block_count() <= most_needed + allowance
    }
  }
}

test "overwriting a file between one snapshot and the next doesn't fill the disk" {
  var state = State {}
  state.create("f", "ann", "disk.img")
  (size, allowed) = (4 * usual_block_size, Quota { bytes: 8 * usual_block_size })
  is_restored = each(true, false)
  for _ in 0..20 {
    var summary = access.file(state, "ann", "f", :change).summary
    version = state.contents.take_snapshot("f", edit summary, "nightly", by: "ann").version
    state.settle("f", summary, allowed)
    send(edit state, "f", [:write(Write { at: 0, bytes: List.filled(size, u8(1)) })], allowed)

    summary = access.file(state, "ann", "f", :change).summary
    if is_restored {
      state.contents.restore("f", edit summary, version, copy summary.revision)
    }

    state.contents.delete_snapshot("f", edit summary, version.number)
    state.settle("f", summary, allowed)
    state.schedule_sweep("f", Moment.epoch())
    expect state.contents.block_count() <= 8
  }
}
