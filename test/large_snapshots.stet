// Runs the built server with the most snapshots, and backs up a large file while it's edited.
import web
import /src/batch { Write }
import /src/spans { Span }
import ./helpers/driver {
  change, check, delete_snapshot, details, emptying, fetch, fill_with_stretches, join, new_file,
  restore, start, stop, Stretches, take_snapshot, used, write_byte,
}

// A file with the most stretches has 1,000 of them overwritten after each of 50 snapshots.
fn try_most_snapshots(api: web.Client) {
  (id, used_before) = (new_file(api), used(api))
  fill_with_stretches(api, id)
  for taken in 0..50 {
    take_snapshot(api, id, "{taken}")
    change(api, id, List.filled_by(1_000, i => write_byte((250 * i + taken) << 30)))
  }

  change(api, id, [emptying])
  check(details(api, id).kept == 299_000, "each byte that a snapshot has is kept once")
  page = api.get_json<Stretches>("/files/{id}/stretches?limit=10000&snapshot=0")
  check(page.stretches.size == 10_000 and page.next == 10_000 << 30, "the oldest is listed")
  check(restore(api, id, "0").occupied == 250_000, "the oldest is restored")
  for taken in 0..50 { delete_snapshot(api, id, "{taken * 7 % 50}") }
  check(used(api) == used_before + 250_000, "only the file is charged for")
}

fn write_random(api: web.Client, id: Str, span: Span) -> List<u8> {
  var written = List<u8>()
  for at in span.start..span.end by 1 << 20 {
    bytes = Random.bytes(1 << 20)
    change(api, id, [:write(Write { at, bytes })])
    written.extend(bytes)
  }

  written
}

// The download is far larger than the network's buffers, so most of it is read after the edits.
fn try_busy_backup(api: web.Client) {
  (id, used_before, size) = (new_file(api), used(api), 64 << 20)
  original = write_random(api, id, Span { start: 0, end: size })
  take_snapshot(api, id, "nightly")
  var download = api.open("/files/{id}/bytes?snapshot=nightly", web.Request { max_body: size })
  _ = write_random(api, id, Span { start: size / 2, end: size })
  change(api, id, [emptying])

  var received = List<u8>(), piece = List<u8>()
  while download.next(edit piece) { received.extend(piece) }
  check(received == original, "the download has the original bytes")

  _ = restore(api, id, "nightly")
  check(fetch(api, id, "0-") == original, "the file has them again")
  check(details(api, id).kept == 0 and used(api) == used_before + size, "they're charged once")
  change(api, id, [emptying])
  delete_snapshot(api, id, "nightly")
  check(used(api) == used_before, "they stop counting at once")
}

fn main() {
  server = start()
  api = join()
  try_most_snapshots(api)
  try_busy_backup(api)
  stop(server)
}
