import ./batch { Batch, Edit, Write }
import ./contents { Summary }
import ./samples { span }
import ./state { File }

// Ann's file "f" had "ab" in each of 300 blocks, and all but the first byte has been cleared.
fn cleared_state() -> State {
  var state = State {}, summary = Summary {}
  writes = List.filled_by(300, i => Edit.write(Write { at: i << 20, bytes: "ab".bytes }))
  state.contents.commit("f", edit summary, Batch { base: 0, edits: writes })
  state.contents.commit("f", edit summary, Batch { base: 1, edits: [:clear(span(1, 1 << 40))] })
  state.files.put("f", File { owner: "ann", name: "disk.img", summary })
  state.sweeps.put("f", Moment.epoch())
  state
}

// Returns how many steps it took.
fn finish(edit state: State) -> Int {
  var steps = 0
  while state.sweeps.get("f") is some(due) {
    var tx = saved_state.fake_tx("", due)
    step(edit state, edit tx, "f")
    expect state.sweeps.get("f") != due
    steps += 1
  }

  steps
}

test "the sweeper comes back until a file is swept" {
  var state = cleared_state()
  expect finish(edit state) == 2 and not state.contents.needs_sweep("f")
  expect state.contents.read("f", span(0, 2)) == "a\0".bytes
}

test "the sweeper comes back until a deleted file is gone" {
  var state = cleared_state()
  state.files.remove("f")
  expect finish(edit state) == 3 and state.contents.remove_some("f", 1) == 0
}
