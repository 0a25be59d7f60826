// What an owner, a writer, a reader and a stranger may do with a file and its snapshots (rule 7).
import server/scenarios { TestClient, anonymous }
import /src/main { with_server }
import ./helpers {
  Team, bytes_of, delete_snapshot, is_refused, new_file, new_member, new_team, read_statuses,
  resize, restore, second_text, send, share, snapshot_names, take_snapshot, team_with_two_snapshots,
  used, write,
}

with scenarios

test "a stranger can neither read nor write a file" {
  with_server(() => {
    (ann, bo) = (new_member("ann"), new_member("bo"))
    file = new_file(ann)
    _ = send(ann, file, 0, [write(0, "secret")])
    expect read_statuses(bo, file) == [404; 4] and read_statuses(anonymous(), file) == [401; 4]
    expect send(bo, file, 1, [resize(0)]).status() == 404 and bo.delete(file).status() == 404
  })
}

test "a reader reads, a writer writes at the owner's expense, and the owner manages" {
  with_server(() => {
    (ann, bo) = (new_member("ann"), new_member("bo"))
    file = new_file(ann)
    expect share(bo, file, "bo", "writer").status() == 404
      and bo.get("/files").int_at("files.size") == 0

    expect share(ann, file, "bo", "reader").status() == 204
    expect read_statuses(bo, file) == [200; 4] and send(bo, file, 0, [resize(9)]).status() == 403
    expect bo.get("/files").text_at("files.0.role") == "reader"

    expect share(ann, file, "bo", "writer").status() == 204
    expect send(bo, file, 0, [write(0, "abc")]).status() == 200 and used(ann) == 3 and used(bo) == 0
    expect share(bo, file, "ann", "reader").status() == 403 and bo.delete(file).status() == 403
    expect bo.delete("{file}/members/ann").status() == 403
    expect bo.get("{file}/members").contains(`{"name":"ann","role":"owner"}`)

    expect share(ann, file, "bo", "owner").status() == 400
      and share(ann, file, "nobody", "reader").status() == 404
    expect share(ann, file, "ann", "reader").status() == 409
      and ann.delete("{file}/members/ann").status() == 409
  })
}

test "access ends when a member is removed or leaves, or the file is deleted" {
  with_server(() => {
    (ann, bo) = (new_member("ann"), new_member("bo"))
    file = new_file(ann)
    _ = share(ann, file, "bo", "writer")
    (client, path) = each((ann, "{file}/members/bo"), (bo, "{file}/members/bo"), (ann, file))
    expect client.delete(path).status() == 204
    expect read_statuses(bo, file) == [404; 4] and send(bo, file, 0, [resize(9)]).status() == 404
    expect bo.get("/files").int_at("files.size") == 0
  })
}

// What the client gets from the three routes that write snapshots, and the three that read them.
fn snapshot_replies(client: TestClient, file: Str) -> List<(Int, Text)> {
  replies = [
    take_snapshot(client, file, "three"),
    restore(client, file, "one", 2),
    delete_snapshot(client, file, "one"),
    client.get("{file}/snapshots"),
    client.get("{file}/bytes?snapshot=one"),
    client.get("{file}/stretches?snapshot=one"),
  ]
  replies.map(it => (it.status(), copy it.body))
}

test "a reader can only read snapshots, and a stranger learns nothing of them" {
  with_server(() => {
    Team { ann, bo, cy, eve, file } = team_with_two_snapshots()
    expect snapshot_replies(cy, file).map(it => it.0) == [403, 403, 403, 200, 200, 200]
    expect is_refused(delete_snapshot(bo, file, "two"), 403, "not_allowed")
    hidden = snapshot_replies(eve, file)
    expect hidden.all(it => it.0 == 404) and hidden == snapshot_replies(eve, "/files/no-such-id")
    expect snapshot_names(ann, file) == ["one", "two"] and bytes_of(cy, file) == second_text
  })
}

test "a writer can delete only their own snapshots, and only while they're a writer" {
  with_server(() => {
    Team { ann, bo, file, .. } = new_team()
    _ = take_snapshot(ann, file, "anns")
    for name in ["one", "two"] { _ = take_snapshot(bo, file, name) }
    expect is_refused(delete_snapshot(bo, file, "anns"), 403, "not_allowed")
    expect delete_snapshot(bo, file, "one").status() == 204
    expect is_refused(delete_snapshot(bo, file, "one"), 404, "not_found")

    _ = share(ann, file, "bo", "reader")
    for name in ["two", "missing"] {
      expect is_refused(delete_snapshot(bo, file, name), 403, "not_allowed")
    }

    _ = ann.delete("{file}/members/bo")
    expect ann.get("{file}/snapshots").text_at("snapshots.1.by") == "bo"
    expect delete_snapshot(ann, file, "two").status() == 204
      and snapshot_names(ann, file) == ["anns"]
  })
}
