// Writes that skip their blocks of zeros (rules 1 and 5).
import tasks
import server/scenarios { kill, power_loss, start }
import /src/main { with_server }
import ./helpers {
  Team, bytes_of, changes, clear, cost, delete_snapshot, image, is_refused, is_still_on_disk,
  new_file, new_member, new_team, resize, revision, send, sparse_write, stretches, take_snapshot,
  used, with_field, write, zeros,
}

with scenarios

test "a sparse write stores only the blocks that aren't all zeros" {
  with_server(() => {
    Team { ann, cy, file, .. } = new_team()
    expect send(ann, file, 0, [sparse_write(0, image())]).body
      == `{"revision":1,"length":16384,"occupied":4096}`
    expect used(ann) == 4_096 and stretches(ann, file) == [(4_096, 8_192)]
    expect changes(ann, file, since: 0) == ([(4_096, 8_192)], true)
      and bytes_of(cy, file) == image()

    kill()
    start([])
    expect bytes_of(cy, file) == image()
  })
}

test "a sparse write stores a part of a block, even if another write has the rest" {
  with_server(() => {
    Team { ann, file, .. } = new_team()
    expect send(ann, file, 0, [sparse_write(1_000, zeros(10_000))]).body
      == `{"revision":1,"length":11000,"occupied":5904}`
    expect stretches(ann, file) == [(1_000, 4_096), (8_192, 11_000)]

    halves = [sparse_write(16_384, zeros(2_048)), sparse_write(18_432, zeros(2_048))]
    expect send(ann, file, 1, halves).body == `{"revision":2,"length":20480,"occupied":10000}`
  })
}

test "a sparse write that skips every block changes only the length" {
  with_server(() => {
    Team { ann, bo, file, .. } = new_team()
    empty = sparse_write(1_099_511_627_776, zeros(8_192))
    expect send(ann, file, 0, [empty]).body == `{"revision":1,"length":1099511635968,"occupied":0}`
    expect stretches(ann, file) == [] and changes(ann, file, since: 0) == ([], true)
    expect send(ann, file, 1, [empty]).int_at("revision") == 2
    expect changes(ann, file, since: 1) == ([], false)
    expect send(bo, file, 0, [write(1_099_511_627_776, "x")]).body
      == `{"revision":3,"length":1099511635968,"occupied":1}`
  })
}

test "a sparse write is one edit, however many blocks it skips" {
  with_server(() => {
    Team { ann, file, .. } = new_team()
    striped = sparse_write(0, ("A".repeat(4_096) + zeros(4_096)).repeat(512))
    edits = [striped] + List.filled_by(999, i => write(8_000_000 + 2 * i, "x"))
    expect send(ann, file, 0, edits).body == `{"revision":1,"length":8001997,"occupied":2098151}`
    expect stretches(ann, file).size == 1_511
  })
}

test "only a write can be sparse, and that's true or false" {
  with_server(() => {
    Team { ann, file, .. } = new_team()
    for value in ["1", `"true"`, "null"] {
      expect send(ann, file, 0, [with_field(write(0, "x"), "sparse", value)]).status() == 400
    }

    for value in ["true", "false", "null"] {
      for other in [clear(0, 1), resize(1)] {
        expect send(ann, file, 0, [with_field(other, "sparse", value)]).status() == 400
      }
    }

    expect revision(ann, file) == 0
  })
}

test "a skipped block loses the bytes that it had, and just those have changed" {
  with_server(() => {
    Team { ann, bo, cy, file, .. } = new_team()
    _ = send(ann, file, 0, [write(10, "no longer wanted"), write(9_000, "\0\0")])
    expect send(bo, file, 1, [sparse_write(0, image())]).int_at("occupied") == 4_096
    expect bytes_of(cy, file) == image() and stretches(ann, file) == [(4_096, 8_192)]
    expect changes(ann, file, since: 1) == ([(10, 26), (4_096, 8_192), (9_000, 9_002)], true)
    expect cost(ann, file) == (0, 4_096) and not is_still_on_disk("no longer wanted")
    expect is_refused(send(ann, file, 1, [write(10, "x")]), 409, "conflict")
  })
}

test "only the blocks that a sparse write stores count toward the quota" {
  with_server(["QUOTA_BYTES=5000"], () => {
    Team { ann, file, .. } = new_team()
    for plain in [write(0, image()), with_field(write(0, image()), "sparse", "false")] {
      expect is_refused(send(ann, file, 0, [plain]), 413, "over_quota")
    }

    expect send(ann, file, 0, [sparse_write(0, image())]).status() == 200
    expect used(ann) == 4_096
    expect is_refused(send(ann, file, 1, [sparse_write(16_384, image())]), 413, "over_quota")
    expect revision(ann, file) == 1 and ann.get(file).int_at("length") == 16_384
  })
}

test "a sparse write leaves a snapshot as it was" {
  with_server(() => {
    Team { ann, bo, cy, file, .. } = new_team()
    _ = send(ann, file, 0, [sparse_write(0, image())])
    _ = take_snapshot(ann, file, "s")
    written = send(bo, file, 1, [sparse_write(4_096, "B".repeat(4_096) + zeros(4_096))])
    expect written.int_at("occupied") == 4_096 and cost(ann, file) == (4_096, 8_192)
    expect changes(ann, file, since: 1) == ([(4_096, 8_192)], false)
      and bytes_of(cy, file, "s") == image()
  })
}

test "skipping bytes that a snapshot has costs nothing more, even over quota" {
  with_server(() => {
    Team { ann, bo, cy, file, .. } = new_team()
    _ = send(ann, file, 0, [write(0, image())])
    _ = take_snapshot(ann, file, "s")
    kill()
    start(["QUOTA_BYTES=1"])
    expect send(bo, file, 1, [sparse_write(0, zeros(20_480))]).int_at("occupied") == 0
    expect cost(ann, file) == (16_384, 16_384) and bytes_of(cy, file, "s") == image()
    expect delete_snapshot(ann, file, "s").status() == 204 and used(ann) == 0
  })
}

test "a late sparse write can't wipe out an edit in a block that it would skip" {
  with_server(() => {
    Team { ann, bo, cy, file, .. } = new_team()
    _ = send(bo, file, 0, [write(10, "x")])
    refused = send(ann, file, 0, [sparse_write(0, image())])
    expect refused.status() == 409 and refused.json_at("ranges") == `[{"start":10,"end":11}]`
    expect bytes_of(cy, file) == zeros(10) + "x"
  })
}

test "of a sparse write and a write to a block that it skips, neither is lost" {
  with_server(() => {
    Team { ann, bo, cy, file, .. } = new_team()
    (upload, small) = simulate(
      only: [],
      () => tasks.all(
        () => send(ann, file, 0, [sparse_write(0, image())]).status(),
        () => send(bo, file, 0, [write(0, "x")]).status(),
      ),
    )

    expect small == 200 and (upload == 200 or upload == 409)
    expect bytes_of(cy, file) == if upload == 200 { "x" + image()[1..] } else { "x" }
  })
}

test "whatever fails, a sparse write is whole, and is kept once acknowledged" {
  with_server(() => {
    ann = new_member("ann")
    file = new_file(ann)
    _ = send(ann, file, 0, [write(0, "old")])
    reply = simulate(() => send(ann, file, 1, [sparse_write(0, image())]))
    power_loss()
    start([])

    found = (bytes_of(ann, file), used(ann))
    expect found == (image(), 4_096) or (found == ("old", 3) and reply.end is not :status(200))
  })
}
