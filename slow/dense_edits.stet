// Downloads snapshots after half a million edits within one MiB. README.md says how to run this.
import web
import /test/by_turns
import /test/helpers/driver {
  check, download, fill, join, new_file, scatter, start, stop, take_snapshot,
}

const mib = 1 << 20

fn try_downloads(api: web.Client, id: Str) {
  for name in ["s0", "s49"] {
    check(download(api, id, name) == "a".repeat(2 * mib), "the snapshot is downloaded")
    request = web.Request { headers: [("range", "bytes={mib}-")] }
    half = api.request("/files/{id}/bytes?snapshot={name}", request)
    check(half.status == 206 and half.body == "a".repeat(mib), "so is its edited half")
  }
}

fn main() {
  var server = start()
  api = join()
  id = new_file(api)
  fill(api, id, 0, 2 * mib)
  for taken in 0..50 { take_snapshot(api, id, "s{taken}") }
  scatter(api, id, mib, stride: 2, count: 500_000)
  try_downloads(api, id)

  stop(server)
  server = start()
  try_downloads(api, id)

  by_turns.try_downloads(api, stride: 2, count: 524_000)
  stop(server)
}
