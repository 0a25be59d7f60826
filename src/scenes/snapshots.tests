// Taking, listing, reading and deleting snapshots (rule 10).
import tasks
import server/scenarios { Reply, TestClient, power_loss, start, wait }
import /src/main { with_server }
import ./helpers {
  Team, bytes_of, clear, cost, delete_snapshot, first_text, is_refused, new_file, new_member,
  new_team, resize, restore, revision, second_text, send, share, snapshot_names, take_snapshot,
  team_with_text, team_with_two_snapshots, used, write, zeros,
}

with scenarios

test "a file's snapshots are listed oldest first, to every member" {
  with_server(() => {
    Team { ann, bo, eve, file, .. } = new_team()
    expect ann.get("{file}/snapshots").body == `{"snapshots":[]}`
    first = take_snapshot(bo, file, "z")
    _ = send(ann, file, 0, [write(2, "abc")])
    second = take_snapshot(ann, file, "Z")
    expect first.body == `{"name":"z","revision":0,"length":0,"occupied":0,"by":"bo"}`
    expect second.body == `{"name":"Z","revision":1,"length":5,"occupied":3,"by":"ann"}`

    _ = share(ann, file, "eve", "reader")
    expect eve.get("{file}/snapshots").json_at("snapshots") == "[{first.body},{second.body}]"
    expect snapshot_names(ann, new_file(ann)) == []
  })
}

test "a snapshot keeps the bytes that a writer replaces, at the owner's expense" {
  with_server(() => {
    Team { ann, bo, cy, file, .. } = new_team()
    _ = send(ann, file, 0, [write(10, "abcdefgh")])
    taken = take_snapshot(bo, file, "one")
    expect taken.status() == 201
    expect taken.body == `{"name":"one","revision":1,"length":18,"occupied":8,"by":"bo"}`
    expect revision(ann, file) == 1 and cost(ann, file) == (0, 8)

    edited = send(bo, file, 1, [write(12, "XY"), clear(16, 18), write(30, "Z")])
    expect edited.body == `{"revision":2,"length":31,"occupied":7}`
    expect cost(ann, file) == (4, 11) and used(bo) == 0

    download = cy.get("{file}/bytes?snapshot=one")
    expect download.body == first_text and download.header("x-revision") == "1"
    expect cy.get("{file}/stretches?snapshot=one").json_at("stretches") == `[{"start":10,"end":18}]`
    expect cy.with_header("range", "bytes=18-").get("{file}/bytes?snapshot=one").status() == 416
  })
}

test "a snapshot's name is 1 to 64 plain characters" {
  with_server(() => {
    ann = new_member("ann")
    file = new_file(ann)
    for name in ["", ".a", "-a", "_a", "a b", "a/b", "é", "aé", "a\n", "a\0", "a".repeat(65)] {
      expect take_snapshot(ann, file, name).status() == 400
    }

    good: List<Text> = ["7", "a..", "A-b_c.9", "a".repeat(64)]
    for name in good { expect take_snapshot(ann, file, name).status() == 201 }
    expect snapshot_names(ann, file) == good
  })
}

test "a name that's taken, malformed or missing is refused, and changes nothing" {
  with_server(() => {
    Team { ann, cy, file, .. } = team_with_two_snapshots()
    expect is_refused(take_snapshot(ann, file, "one"), 409, "taken")
    for name in ["", ".a", "a b", "a".repeat(65)] {
      expect take_snapshot(ann, file, name).status() == 400
    }

    missing = [
      ann.get("{file}/bytes?snapshot=One"),
      ann.get("{file}/bytes?snapshot="),
      restore(ann, file, "three", 2),
      delete_snapshot(ann, file, "three"),
    ]
    for reply in missing { expect is_refused(reply, 404, "not_found") }
    expect snapshot_names(ann, file) == ["one", "two"] and bytes_of(cy, file) == second_text
  })
}

test "a deleted snapshot's name can be used again" {
  with_server(() => {
    Team { ann, bo, cy, file, .. } = team_with_two_snapshots()
    _ = delete_snapshot(bo, file, "one")
    expect send(ann, file, 2, [clear(0, 31)]).int_at("occupied") == 0 and cost(ann, file) == (7, 7)
    expect take_snapshot(ann, file, "one").status() == 201
    expect bytes_of(cy, file, "one") == zeros(31)
    expect ann.get("{file}/stretches?snapshot=one").json_at("stretches") == "[]"
  })
}

test "a file has at most 50 snapshots, which are deleted with it" {
  with_server(() => {
    Team { ann, file, .. } = team_with_two_snapshots()
    for i in 0..48 { expect take_snapshot(ann, file, "{i}").status() == 201 }
    expect is_refused(take_snapshot(ann, file, "more"), 409, "too_many_snapshots")
    expect is_refused(take_snapshot(ann, file, "one"), 409, "taken")

    expect ann.delete(file).status() == 204 and used(ann) == 0
    expect ann.get("{file}/bytes?snapshot=two").status() == 404
  })
}

fn without_dates(reply: Reply) -> (Int, Text, List<u8>) {
  headers = reply.header_text.lines().filter(it => it.cut(':').0 is not "date" | "x-request-id")
  (reply.status(), headers.join("\n"), reply.bytes())
}

test "a snapshot is read as the file would have been, headers included" {
  with_server(() => {
    Team { ann, cy, file, .. } = new_team()
    _ = send(ann, file, 0, [write(2, "abcdef"), clear(4, 5), resize(12)])
    _ = take_snapshot(ann, file, "one")
    (header, value) = each(
      ("accept", "*/*"),
      ("range", "bytes=3-20"),
      ("range", "bytes=12-"),
      ("if-none-match", `"1"`),
      ("if-match", `"2"`),
    )
    reader = cy.with_header(header, value)
    routes = ["bytes?", "stretches?", "stretches?from=3&limit=1&"]
    before = routes.map(route => reader.get("{file}/{route}"))

    _ = send(ann, file, 1, [write(0, "xyz"), resize(5), write(20, "q")])
    for i, route in routes {
      expect without_dates(reader.get("{file}/{route}snapshot=one")) == without_dates(before[i])
    }
  })
}

test "a snapshot that the file doesn't have isn't read as the file" {
  with_server(() => {
    ann = new_member("ann")
    (file, other) = (new_file(ann), new_file(ann))
    _ = take_snapshot(ann, file, "one")
    _ = take_snapshot(ann, other, "two")
    for query in ["snapshot=One", "snapshot=two", "snapshot=", "snapshot", "snapshot=a+b"] {
      for route in ["bytes", "stretches"] {
        expect is_refused(ann.get("{file}/{route}?{query}"), 404, "not_found")
      }
    }
  })
}

test "of members who take snapshots at once, only one gets a name, or the last place" {
  with_server(() => {
    Team { ann, bo, file, .. } = new_team()
    (earlier, names) = each((0, ["same", "same"]), (49, ["one", "other"]))
    for i in 0..earlier { _ = take_snapshot(ann, file, "{i}") }
    statuses = simulate(only: [], () => tasks.map_index(2, i => {
      take_snapshot(if i == 0 { ann } else { bo }, file, names[i]).status()
    }))

    expect statuses.sorted() == [201, 409] and snapshot_names(ann, file).size == earlier + 1
  })
}

test "a snapshot that's taken while a writer and the sweeper are busy is of one revision" {
  with_server(() => {
    Team { ann, bo, cy, file, .. } = new_team()
    _ = send(ann, file, 0, [write(0, "abcd")])
    _ = take_snapshot(ann, file, "old")
    (taken, _) = simulate(
      only: [],
      () => tasks.all(
        () => {
          _ = delete_snapshot(ann, file, "old")
          take_snapshot(ann, file, "new")
        },
        () => (send(bo, file, 1, [write(0, "XY")]), send(bo, file, 2, [clear(1, 3)])),
      ),
    )

    wait(1s)
    outcome = (taken.int_at("revision"), bytes_of(cy, file, "new"), used(ann))
    expect outcome is (1, "abcd", 5) | (2, "XYcd", 4) | (3, "X\0\0d", 2)
    expect bytes_of(cy, file) == "X\0\0d"
  })
}

test "a key repeats the taking of a snapshot once that's accepted, but not a refusal" {
  with_server(() => {
    Team { ann, file, .. } = team_with_text()
    keyed = ann.with_header("idempotency-key", "k")
    _ = take_snapshot(ann, file, "s")
    expect is_refused(take_snapshot(keyed, file, "s"), 409, "taken")

    _ = delete_snapshot(ann, file, "s")
    (first, again) = (take_snapshot(keyed, file, "s"), take_snapshot(keyed, file, "s"))
    expect first.status() == 201 and again.status() == 201 and again.body == first.body
    expect snapshot_names(ann, file) == ["s"]
  })
}

type SnapshotRequest = take_two | restore_one | delete_one

fn SnapshotRequest.send(self, client: TestClient, file: Str) -> Reply {
  match self {
    :take_two => take_snapshot(client, file, "two")
    :restore_one => restore(client, file, "one", 2)
    :delete_one => delete_snapshot(client, file, "one")
  }
}

fn snapshot_outcome(client: TestClient, file: Str) -> Text {
  names = snapshot_names(client, file).join(" and ")
  "{bytes_of(client, file)}, {used(client)} used, {names}"
}

test "whatever fails, taking, restoring and deleting are kept once acknowledged, and can be retried" {
  with_server(() => {
    ann = new_member("ann")
    file = new_file(ann)
    _ = send(ann, file, 0, [write(0, "abc")])
    _ = take_snapshot(ann, file, "one")
    _ = send(ann, file, 1, [write(1, "XYZ")])
    before = snapshot_outcome(ann, file)

    keyed = ann.with_header("idempotency-key", "key")
    (request, status, after) = each(
      (SnapshotRequest.take_two, 201, "aXYZ, 6 used, one and two"),
      (SnapshotRequest.restore_one, 200, "abc, 3 used, one"),
      (SnapshotRequest.delete_one, 204, "aXYZ, 4 used, "),
    )
    reply = simulate(() => request.send(keyed, file))
    power_loss()
    start([])
    outcome = snapshot_outcome(ann, file)
    expect outcome == after or (outcome == before and reply.end != :status(status))

    for _ in 0..2 { expect request.send(keyed, file).status() == status }
    expect snapshot_outcome(ann, file) == after
  })
}
