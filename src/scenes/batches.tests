// When a batch is refused, and that an accepted one is whole and durable (rules 2, 3 and 4).
import tasks
import server/scenarios { Reply, TestClient, power_loss, start }
import /src/main { with_server }
import ./helpers {
  Team, batch, bytes_of, changes, clear, new_file, new_member, resize, revision, send,
  take_snapshot, team_with_text, with_field, write, zeros,
}

with scenarios

test "a malformed batch is refused" {
  with_server(() => {
    ann = new_member("ann")
    file = new_file(ann)
    longest = (1 << 53) - 1
    bad_edits = [
      write(-1, "a"),
      write(0, ""),
      write(longest, "a"),
      clear(5, 5),
      resize(longest + 1),
    ]
    for bad in bad_edits { expect send(ann, file, 0, [bad]).status() == 400 }
    for count in [0, 1_001] {
      expect send(ann, file, 0, List.filled(count, resize(1))).status() == 400
    }

    for base in [-1, 1] { expect send(ann, file, base, [resize(1)]).status() == 400 }
    expect send(ann, file, 0, [write(longest - 1, "a")]).int_at("length") == longest
  })
}

test "a batch with an unknown field is refused" {
  with_server(() => {
    Team { ann, file, .. } = team_with_text()
    _ = take_snapshot(ann, file, "s")
    mistyped = with_field(batch(1, [write(0, "X")]), "read", "[]")
    expect ann.post("{file}/batches", mistyped).status() == 400 and revision(ann, file) == 1
  })
}

test "a conflict names its bytes, and none of the batch is done" {
  with_server(() => {
    ann = new_member("ann")
    file = new_file(ann)
    _ = send(ann, file, 0, [write(5, "abc")])
    before = ann.get(file).body

    refused = send(ann, file, 0, [write(100, "fine"), write(7, "xy")])
    expect refused.status() == 409 and refused.text_at("error") == "conflict"
    expect refused.json_at("ranges") == `[{"start":7,"end":8}]` and refused.int_at("revision") == 1

    for (field, value) in [("reads", `[{"start":0,"end":6}]`), ("reads_length", "true")] {
      body = with_field(batch(0, [write(100, "fine")]), field, value)
      expect ann.post("{file}/batches", body).status() == 409
    }

    expect ann.get(file).body == before
  })
}

test "a conflict names its first 100 ranges" {
  with_server(() => {
    ann = new_member("ann")
    file = new_file(ann)
    writes = List.filled_by(101, i => write(2 * i, "x"))
    _ = send(ann, file, 0, writes)

    refused = send(ann, file, 0, each([clear(0, 1_000)], writes.reversed()))
    expect refused.int_at("ranges.size") == 100 and refused.int_at("ranges.99.start") == 198
  })
}

test "a batch that shrinks a file and grows it back changes its bytes, but not its length" {
  with_server(() => {
    Team { ann, bo, file, .. } = team_with_text()
    expect send(ann, file, 1, [resize(4), resize(6)]).body
      == `{"revision":2,"length":6,"occupied":4}`
    expect changes(ann, file, since: 1) == ([(4, 6)], false)

    late = with_field(batch(1, [write(0, "X")]), "reads_length", "true")
    expect bo.post("{file}/batches", late).status() == 200
    expect bytes_of(ann, file) == "Xbcd" + zeros(2)
  })
}

test "of batches sent at once, only those that overlap exclude each other" {
  with_server(() => {
    ann = new_member("ann")
    file = new_file(ann)
    edits = [write(0, "aa"), write(1, "bb"), write(3, "cc"), write(5, "dd")]
    statuses =
      simulate(only: [], () => tasks.map_index(4, i => send(ann, file, 0, [edits[i]]).status()))
    expect statuses[..2].sorted() == [200, 409] and statuses[2..] == [200, 200]
    expect ann.get(file).int_at("occupied") == 6
  })
}

// Each of these writes the same letter in two places, which are far apart.
fn write_pair(client: TestClient, file: Str, i: Int) -> Reply {
  send(client.with_header("idempotency-key", "key-{i}"), file, 0, [
    write(i, "x"),
    write(100_000 + i, "x"),
  ])
}

test "whatever fails, a batch is whole, is kept once acknowledged, and can be retried" {
  with_server(() => {
    ann = new_member("ann")
    file = new_file(ann)
    replies = simulate(() => tasks.map_index(2, i => write_pair(ann, file, i)))

    bytes = ann.get("{file}/bytes").bytes()
    for i, reply in replies {
      is_saved = bytes.get(i) == 'x'
      expect is_saved == (bytes.get(100_000 + i) == 'x')
      if reply.end is :status(200) { expect is_saved }
    }

    for i in 0..2 { expect write_pair(ann, file, i).status() == 200 }
    power_loss()
    start([])
    expect ann.get(file).int_at("revision") == 2 and ann.get(file).int_at("occupied") == 4
    expect send(ann, file, 0, [write(1, "y")]).status() == 409
  })
}
