// What still works when the server's disk is full.
import server/scenarios { TestClient, start }
import /src/main { with_server }
import ./helpers {
  Team, clear, cost, delete_snapshot, fill_disk, image, new_file, new_member, new_team, resize,
  restore, send, share, sparse_write, take_snapshot, team_with_text, used, write, zeros,
}

with scenarios

test "on a full disk, a member can free bytes and end access, but not write" {
  with_server(() => {
    (ann, _) = (new_member("ann"), new_member("bo"))
    file = new_file(ann)
    _ = send(ann, file, 0, [write(0, "abcdef")])
    _ = share(ann, file, "bo", "reader")
    fill_disk()

    for edits in [[write(9, "x")], [resize(99)]] {
      expect send(ann, file, 1, edits).status() == 507
    }

    expect send(ann, file, 1, [clear(0, 5), write(9, "x")]).status() == 507
    expect send(ann, file, 1, [each(clear(4, 6), resize(4))]).status() == 200 and used(ann) == 4
    expect ann.delete("{file}/members/bo").status() == 204
    expect ann.delete(file).status() == 204 and used(ann) == 0
  })
}

test "on a full disk, an owner can't cut off only holes, or make a writer a reader" {
  with_server(() => {
    Team { ann, file, .. } = team_with_text()
    _ = send(ann, file, 1, [resize(1_000)])
    fill_disk()

    expect send(ann, file, 2, [resize(500)]).status() == 507
    expect share(ann, file, "bo", "reader").status() == 507
    expect send(ann, file, 2, [resize(5)]).status() == 200
  })
}

test "on a full disk, a member can cut a scattered file off, or clear a few ranges at a time" {
  with_server(() => {
    ann = new_member("ann")
    file = new_file(ann)
    _ = send(ann, file, 0, [write(0, "x".repeat(100))])
    _ = send(ann, file, 1, List.filled_by(1_000, i => write((i + 1) << 20, "x")))
    fill_disk()
    expect send(ann, file, 2, [write(0, "y")]).status() == 507

    expect send(ann, file, 2, List.filled_by(10, i => clear(2 * i, 2 * i + 1))).status() == 200
    expect send(ann, file, 3, [resize(0)]).status() == 200 and used(ann) == 0
  })
}

test "on a full disk, a sparse write works only if it frees bytes and stores none" {
  with_server(() => {
    ann = new_member("ann")
    file = new_file(ann)
    _ = send(ann, file, 0, [write(0, image())])
    fill_disk()

    for refused in [sparse_write(0, zeros(8_193)), sparse_write(16_384, zeros(4_096))] {
      expect send(ann, file, 1, [refused]).status() == 507
    }

    expect send(ann, file, 1, [sparse_write(0, zeros(8_192))]).status() == 200
    expect used(ann) == 8_192
  })
}

test "on a full disk, a member can shrink a file and delete its snapshot, but not take one" {
  with_server(() => {
    ann = new_member("ann")
    file = new_file(ann)
    _ = send(ann, file, 0, [write(0, "abcdef")])
    _ = take_snapshot(ann, file, "one")
    fill_disk()

    expect take_snapshot(ann, file, "two").status() == 507
    expect send(ann, file, 1, [resize(2)]).status() == 200 and used(ann) == 6
    expect delete_snapshot(ann, file, "one").status() == 204 and used(ann) == 2
  })
}

test "a restore works over quota, and on a full disk if it frees bytes" {
  with_server(() => {
    Team { ann, bo, file, .. } = new_team()
    _ = send(ann, file, 0, [write(0, "abcd")])
    _ = take_snapshot(ann, file, "one")
    _ = send(ann, file, 1, [resize(0), write(9, "xy")])
    start(["QUOTA_BYTES=1"])
    fill_disk()

    expect restore(bo, file, "one", 2).body == `{"revision":3,"length":4,"occupied":4}`
    expect cost(ann, file) == (0, 4) and restore(bo, file, "one", 3).status() == 507
  })
}

// Returns a file that has been cut off on a full disk. Its snapshots "one" and "two" each added a
// byte at `count` places.
fn cut_off_on_full_disk(ann: TestClient, count: Int) -> Text {
  file = new_file(ann)
  for turn, name in ["one", "two"] {
    edits = List.filled_by(count, i => write((i << 20) + 2 * turn, "x"))
    for part in edits.chunks(1_000) { _ = send(ann, file, 0, part) }
    _ = take_snapshot(ann, file, name)
  }

  fill_disk()
  base = ann.get(file).int_at("revision")
  expect send(ann, file, base, [write(9, "y")]).status() == 507
  expect send(ann, file, base, [resize(0)]).status() == 200 and used(ann) == 2 * count
  file
}

test "on a full disk, a member can cut off a scattered file that has snapshots, and free its bytes" {
  with_server(() => {
    ann = new_member("ann")
    file = cut_off_on_full_disk(ann, 1_000)
    for name in each(["one", "two"], ["two", "one"]) {
      expect delete_snapshot(ann, file, name).status() == 204
    }

    expect used(ann) == 0
  })
}

test "on a full disk, a file can be deleted when there's no room to delete its snapshot" {
  with_server(() => {
    ann = new_member("ann")
    file = cut_off_on_full_disk(ann, 2_000)

    // After this one the store takes only changes that remove more than they add. The next would
    // swap 4,000 overrides for 4,000 ranges to sweep, so it's the file that has to go.
    expect delete_snapshot(ann, file, "one").status() == 204
    expect delete_snapshot(ann, file, "two").status() == 507 and used(ann) == 4_000
    expect ann.delete(file).status() == 204 and used(ann) == 0
  })
}
