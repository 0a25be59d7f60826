// Going back to a snapshot (rules 2 and 6).
import tasks
import server/scenarios { kill, start }
import /src/main { with_server }
import ./helpers {
  Team, bytes_of, changes, clear, cost, delete_snapshot, first_text, is_refused, new_team, restore,
  second_text, send, snapshot_names, take_snapshot, team_with_text, team_with_two_snapshots, used,
  write,
}

with scenarios

test "a restore needs an up-to-date base, and changes only the bytes that differ" {
  with_server(["QUOTA_BYTES=20"], () => {
    Team { ann, bo, cy, file, .. } = team_with_two_snapshots()
    earlier = send(ann, file, 2, [write(12, "qyz"), write(40, "123456")]).int_at("revision")
    latest = send(ann, file, earlier, [clear(10, 12)]).int_at("revision")
    expect cost(ann, file) == (9, 20)

    stale = restore(bo, file, "one", earlier)
    expect is_refused(stale, 409, "conflict") and stale.int_at("revision") == latest
    expect stale.json_at("ranges") == `[{"start":10,"end":12}]`
    expect stale.json_at("length_changed") == "false"
    expect is_refused(restore(bo, file, "one", latest + 1), 400, "unknown_revision")

    restored = restore(bo, file, "one", latest)
    expect restored.status() == 200 and restored.body == `{"revision":5,"length":18,"occupied":8}`
    expect bytes_of(cy, file) == first_text and cost(ann, file) == (3, 11)
    expect changes(ann, file, since: latest) == ([(10, 15), (16, 46)], true)

    // So a colleague who hasn't seen the restore can still write the byte between those ranges.
    expect send(ann, file, latest, [write(14, "E")]).status() == 409
    expect send(ann, file, latest, [write(15, "F")]).int_at("revision") == 6 and used(ann) == 12
  })
}

test "a later snapshot can be restored after an earlier one, and both outlast that and a kill" {
  with_server(() => {
    Team { ann, bo, cy, file, .. } = team_with_two_snapshots()
    gone_back = restore(bo, file, "one", 2).int_at("revision")
    edited = send(ann, file, gone_back, [write(15, "F")]).int_at("revision")

    restored = restore(ann, file, "two", edited)
    expect restored.body == `{"revision":5,"length":31,"occupied":7}`
    expect cost(ann, file) == (4, 11) and bytes_of(cy, file) == second_text
    expect changes(ann, file, since: edited) == ([(12, 14), (15, 18), (30, 31)], true)

    latest = restored.int_at("revision")
    expect restore(ann, file, "two", latest).int_at("revision") == latest + 1
    expect changes(ann, file, since: latest) == ([], false)

    kill()
    start([])
    expect snapshot_names(ann, file) == ["one", "two"]
    expect bytes_of(cy, file, "one") == first_text and bytes_of(cy, file, "two") == second_text

    expect delete_snapshot(bo, file, "one").status() == 204 and cost(ann, file) == (0, 7)
    expect bytes_of(cy, file) == second_text and bytes_of(cy, file, "two") == second_text
  })
}

test "a restore takes whichever snapshot has the name by then" {
  with_server(() => {
    Team { ann, bo, file, .. } = team_with_text()
    _ = take_snapshot(bo, file, "s")
    _ = send(bo, file, 1, [write(0, "X")])
    expect delete_snapshot(bo, file, "s").status() == 204
    _ = take_snapshot(bo, file, "s")

    expect restore(ann, file, "s", 2).body == `{"revision":3,"length":6,"occupied":6}`
    expect bytes_of(ann, file) == "Xbcdef" and cost(ann, file) == (0, 6)
    expect changes(ann, file, since: 2) == ([], false)
  })
}

test "a restore that races with an edit doesn't lose it" {
  with_server(() => {
    Team { ann, bo, file, .. } = new_team()
    _ = send(ann, file, 0, [write(0, "ab")])
    _ = take_snapshot(ann, file, "one")
    _ = send(ann, file, 1, [write(0, "X")])
    at = each(0, 1)
    (restored, edited) = simulate(
      only: [],
      () => tasks.all(
        () => restore(ann, file, "one", 2),
        () => send(bo, file, 2, [write(at, "Y")]),
      ),
    )

    outcome = (at, restored.status(), edited.status(), bytes_of(ann, file))
    expect outcome is (0, 200, 409, "ab")
      | (0, 409, 200, "Yb")
      | (1, 200, 200, "aY")
      | (1, 409, 200, "XY")
  })
}
