// These tests break each rule in `State.rules` on purpose. The routes never do, so nothing else
// would notice if a rule were weakened or removed.

// Returns whether the rules let `user_id` make this edit, starting from a State in which Ann has
// the file "0".
fn is_allowed(user_id: Str, make_edit: fn(edit State)) -> Bool {
  var before = State {}
  put_file(edit before, "ann", 0)
  var after = copy before, tx = saved_state.fake_tx(user_id, Moment.epoch())
  make_edit(edit after)
  saved_state.run_rules(before, after, edit tx)
  tx.broken_rule is none
}

fn put_file(edit state: State, owner: Str, number: Int) {
  state.files.put("{number}", File { owner, name: "disk.img" })
}

test "a file belongs to the member who created it" {
  expect is_allowed("bo", state => put_file(edit state, "bo", 1))
  expect not is_allowed("bo", state => put_file(edit state, "ann", 1))
}

test "a member has at most 1,000 files" {
  expect is_allowed("ann", state => for i in 1..1_000 { put_file(edit state, "ann", i) })
  expect not is_allowed("ann", state => for i in 1..1_001 { put_file(edit state, "ann", i) })
}

test "a member is charged for their files' occupied bytes" {
  summary = Summary { length: 9, occupied: 3 }
  expect is_allowed("ann", state => state.settle("0", summary, Quota { bytes: 3 }) catch _ {
    panic("it fits")
  })

  expect not is_allowed("ann", state => state.usage.put("ann", 3))
  expect not is_allowed("ann", state => _ =
    state.files.update("0", file => { file.summary = summary }))
}
