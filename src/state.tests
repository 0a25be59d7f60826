// These tests break each rule in `State.rules` on purpose. The routes never do, so nothing else
// would notice if a rule were weakened or removed.
import ./batch { Batch, Edit, Write }
import ./spans

// Returns whether the rules let `user_id` make this edit, starting from a State in which Ann has
// the file "0", which Wim may write and Rae may read.
fn is_allowed(user_id: Str, make_edit: fn(edit State)) -> Bool {
  var before = State {}
  put_file(edit before, "ann", 0)
  before.roles.put(("wim", "0"), :writer)
  before.roles.put(("rae", "0"), :reader)
  var after = copy before, tx = saved_state.fake_tx(user_id, Moment.epoch())
  make_edit(edit after)
  saved_state.run_rules(before, after, edit tx)
  tx.broken_rule is none
}

fn put_file(edit state: State, owner: Str, number: Int) {
  state.create("{number}", owner, "disk.img")
}

test "a file belongs to the member who created it" {
  expect is_allowed("bo", state => put_file(edit state, "bo", 1))
  expect not is_allowed("bo", state => put_file(edit state, "ann", 1))
}

test "a file keeps its owner, whoever tries to take it or give it away" {
  (user, owner) = (each("ann", "wim"), each("ann", "wim"))
  is_kept = is_allowed(user, state => _ = state.files.update("0", file => { file.owner = owner }))
  expect is_kept == (owner == "ann")
}

test "a member has at most 1,000 files" {
  expect is_allowed("ann", state => for i in 1..1_000 { put_file(edit state, "ann", i) })
  expect not is_allowed("ann", state => for i in 1..1_001 { put_file(edit state, "ann", i) })
}

test "a member is charged for their files' occupied and kept bytes" {
  summary = each(Summary { length: 9, occupied: 3 }, Summary { kept: 3 })
  expect is_allowed("ann", state => state.settle("0", summary, Quota { bytes: 3 }) catch _ {
    panic("it fits")
  })

  expect not is_allowed("ann", state => state.usage.put("ann", 3))
  expect not is_allowed("ann", state => _ =
    state.files.update("0", file => { file.summary = summary }))
}

test "only a writer can change a file, and only its owner can delete it" {
  user = each("ann", "wim", "rae", "bo")
  may_change =
    is_allowed(user, state => _ = state.files.update("0", file => { file.summary.revision = 1 }))
  expect may_change == (user is "ann" | "wim")
  may_delete = is_allowed(user, state => {
    state.files.remove("0")
    state.sweeps.put("0", Moment.epoch())
  })

  expect may_delete == (user == "ann")
}

test "cleared and deleted bytes are given to the sweeper" {
  (is_deleted, is_scheduled) = (each(true, false), each(true, false))
  is_kept = is_allowed("ann", state => {
    if is_deleted {
      state.files.remove("0")
    } else {
      write_and_clear(edit state) catch _ { panic("it fits") }
    }

    if is_scheduled { state.sweeps.put("0", Moment.epoch()) }
  })

  expect is_kept == is_scheduled
}

fn write_and_clear(edit state: State) {
  var summary = Summary {}
  edits: List<Edit> = [:write(Write { at: 0, bytes: [1] }), :clear(spans.everything)]
  state.contents.commit("0", edit summary, Batch { base: 0, edits })
  state.settle("0", summary, Quota { bytes: 0 })
}

test "only its owner can share a file" {
  user = each("ann", "wim", "rae", "bo")
  expect is_allowed(user, state => state.roles.put(("bo", "0"), :writer)) == (user == "ann")
  expect is_allowed(user, state => state.roles.remove(("rae", "0"))) == (user is "ann" | "rae")
}

test "a file has at most 1,000 members" {
  expect is_allowed("ann", state => for i in 3..1_000 { state.roles.put(("{i}", "0"), :reader) })
  expect not is_allowed(
    "ann",
    state => for i in 3..1_001 { state.roles.put(("{i}", "0"), :reader) },
  )
}
