// Runs the built server at its limits: the longest file, the largest batch, the most stretches and
// the longest history.
import json { Json }
import web
import /src/batch { Batch, Edit, Resize, Write }
import /src/spans { max_length, Span }
import ./helpers/driver {
  check, commit, fetch, fill_with_stretches, join, kill, new_file, start, stop, Stretches,
  write_byte,
}

data Changes is Json { ranges: List<Span> }

fn status_of(api: web.Client, id: Str, batch: Batch) -> u16? {
  request = web.Request { method: "POST", body: :json(json.encode(batch)) }
  api.send("/files/{id}/batches", request).status()
}

fn try_most_stretches(api: web.Client) {
  id = new_file(api)
  fill_with_stretches(api, id)
  page = api.get_json<Stretches>("/files/{id}/stretches?limit=10000")
  check(page.stretches.size == 10_000 and page.next == 10_000 << 30, "a page is full")
  check(
    api.get_json<Changes>("/files/{id}/changes?since=249").ranges.size == 1_000,
    "changes are found",
  )

  one_more = Batch { base: 250, edits: [write_byte(5)] }
  check(status_of(api, id, one_more) == 413, "one more stretch is refused")
  check(commit(api, id, 250, [:clear(spans.everything)]).occupied == 0, "one batch clears them all")
}

// Revision 1 writes one long range. The next 300 rewrite every other byte of it, which cuts its
// history into 600,001 ranges, so the oldest are forgotten.
fn try_longest_history(api: web.Client) {
  id = new_file(api)
  _ = commit(api, id, 0, [:write(Write { at: 0, bytes: List.filled(600_001, u8(2)) })])
  for done in 0..300 {
    _ = commit(
      api,
      id,
      done + 1,
      List.filled_by(1_000, i => write_byte(2 * (done * 1_000 + i) + 1)),
    )
  }

  // Exactly 300,000 ranges have changed since revision 1.
  late = Batch { base: 1, edits: [write_byte(1)] }
  check(status_of(api, id, late) == 409, "the oldest change that's kept still conflicts")
  check(status_of(api, id, Batch { base: 1, edits: [write_byte(0)] }) == 200, "others don't")
  check(status_of(api, id, Batch { ..late, base: 0 }) == 410, "an older base is too old")
  forgotten = api.send("/files/{id}/changes?since=0", web.Request {})
  check(forgotten.status() == 410, "its changes are forgotten")
}

// The largest sparse write has every other block empty. It's made over one with the opposite
// blocks.
fn try_largest_sparse_write(api: web.Client) {
  (id, count) = (new_file(api), 1_535)
  for turn in 0..2 {
    bytes = List.filled_by(count * 4_096, i => u8((i / 4_096 + turn) % 2))
    summary = commit(api, id, turn, [:write(Write { at: 0, bytes, sparse: true })])
    check(summary.occupied == (count + turn) / 2 * 4_096, "only the blocks of ones are stored")
    check(fetch(api, id, "0-") == bytes, "it reads back")
  }
}

fn main() {
  var server = start()
  api = join()

  // As base64, these bytes all but fill a request.
  bytes = List.filled_by(6_290_000, i => u8(1 + i % 251))
  (id, at) = (new_file(api), max_length - bytes.size)
  check(
    commit(api, id, 0, [:write(Write { at, bytes })]).length == max_length,
    "the file is as long as any",
  )

  kill(server)
  server = start()
  hole_size = 100 << 20
  tail = fetch(api, id, "{at - hole_size}-")
  check(
    tail[..hole_size].all(byte => byte == 0) and tail[hole_size..] == bytes,
    "it survives a kill",
  )

  _ = commit(api, id, 1, [
    :resize(Resize { length: at + 1 }),
    :resize(Resize { length: max_length }),
  ])
  check(
    fetch(api, id, "{at}-") == [1] + List.filled(bytes.size - 1, u8(0)),
    "it grows back as zeros",
  )

  try_largest_sparse_write(api)
  try_most_stretches(api)
  try_longest_history(api)
  stop(server)
}
