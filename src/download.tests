import ./batch { Batch, Write }
import ./contents { Limits, Summary }
import ./quota { Quota }
import ./samples { span }

// Ann's file "f" has had an "x" written at each of the offsets 0 to 4, in revisions 1 to 5. It has
// forgotten what changed in the first three. Its only snapshot was taken at revision 1.
fn forgetful_state() -> State {
  var state = State {}, summary = Summary {}
  state.create("f", "ann", "disk.img")
  for at in 0..5 {
    batch = Batch { base: at, edits: [:write(Write { at, bytes: "x".bytes })] }
    state.contents.commit("f", edit summary, batch, Limits { remembered_ranges: 2 })
    if at == 0 {
      _ = state.contents.take_snapshot("f", edit summary, "one", by: "ann")
    }
  }

  state.settle("f", summary, Quota { bytes: 5 })
  state
}

test "a download whose revision has been forgotten is cut short" {
  state = forgetful_state()
  expect read_unchanged(state, "ann", "f", span(0, 3), revision: 3) == "xxx".bytes
  expect read_unchanged(state, "ann", "f", span(0, 3), revision: 2) fails error.Error {
    status: 410,
    ..,
  }
}

test "a snapshot never gets too old" {
  expect read_snapshot(forgetful_state(), "ann", "f", span(0, 1), number: 1) == "x".bytes
}
