// What an owner is charged for (rule 5). What sparse writes cost is in sparse_writes.tests.
import tasks
import server/scenarios { kill, start, wait }
import /src/main { with_server }
import ./helpers {
  Team, clear, cost, fetch, is_refused, new_file, new_member, new_team, read_statuses, resize, send,
  take_snapshot, team_with_two_snapshots, used, write,
}

with scenarios

test "only occupied bytes count toward the quota" {
  with_server(["QUOTA_BYTES=10"], () => {
    ann = new_member("ann")
    (file, other) = (new_file(ann), new_file(ann))
    _ = send(ann, file, 0, [resize(1 << 50), write(0, "abcd"), write(2, "efgh")])
    _ = send(ann, other, 0, [write(1 << 40, "abcd")])
    expect ann.get("/usage").body == `{"used":10,"quota":10}`

    refused = send(ann, file, 1, [write(0, "XX"), write(9, "x")])
    expect refused.status() == 413 and refused.text_at("error") == "over_quota"
    expect fetch(ann, file, "0-9").body == "abefgh\0\0\0\0" and used(ann) == 10

    // Only the end of the batch counts.
    expect send(ann, file, 1, [write(9, "x"), clear(0, 2)]).status() == 200 and used(ann) == 9

    kill()
    start(["QUOTA_BYTES=2"])
    expect send(ann, file, 2, [write(2, "E")]).status() == 200
    expect send(ann, file, 3, [write(0, "a")]).status() == 413
    expect send(ann, file, 3, [resize(3)]).status() == 200 and used(ann) == 5
  })
}

test "two batches can't both take the last of the quota" {
  with_server(["QUOTA_BYTES=5"], () => {
    ann = new_member("ann")
    paths = [new_file(ann), new_file(ann)]
    statuses = simulate(
      only: [],
      () => tasks.map_index(2, i => send(ann, paths[i], 0, [write(0, "abc")]).status()),
    )
    expect statuses.sorted() == [200, 413] and used(ann) == 3
  })
}

test "deleting a file frees its quota" {
  with_server(() => {
    ann = new_member("ann")
    (deleted, kept) = (new_file(ann), new_file(ann))
    for file in [deleted, kept] { _ = send(ann, file, 0, [write(0, "ab")]) }
    expect ann.delete(deleted).status() == 204
    expect read_statuses(ann, deleted) == [404; 4] and used(ann) == 2

    wait(1s)  // The sweeper runs.
    expect ann.get("{kept}/bytes").body == "ab"
  })
}

test "taking a snapshot is free even over quota, but overwriting its bytes isn't" {
  with_server(() => {
    Team { ann, file, .. } = new_team()
    _ = send(ann, file, 0, [write(0, "abcd")])
    start(["QUOTA_BYTES=2"])
    expect take_snapshot(ann, file, "one").status() == 201 and cost(ann, file) == (0, 4)
    expect is_refused(send(ann, file, 1, [write(0, "a")]), 413, "over_quota")
    expect send(ann, file, 1, [resize(1)]).status() == 200 and cost(ann, file) == (3, 4)
    expect ann.delete(file).status() == 204 and used(ann) == 0
  })
}

test "overwriting a byte takes more of the quota only if a snapshot has it" {
  with_server(["QUOTA_BYTES=20"], () => {
    Team { ann, file, .. } = team_with_two_snapshots()
    for base in [2, 3] {
      expect send(ann, file, base, [write(12, "xyz")]).int_at("revision") == base + 1
      expect cost(ann, file) == (7, 14)
    }

    expect send(ann, file, 4, [write(40, "123456")]).int_at("revision") == 5 and used(ann) == 20
    expect is_refused(send(ann, file, 5, [write(10, "a")]), 413, "over_quota")
    expect send(ann, file, 5, [write(12, "q")]).int_at("revision") == 6
    expect send(ann, file, 6, [clear(10, 12)]).body == `{"revision":7,"length":46,"occupied":11}`
    expect cost(ann, file) == (9, 20)
  })
}
