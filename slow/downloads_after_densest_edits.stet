// Downloads snapshots after every other byte of a MiB has been edited, first once, and then under
// each of 50 snapshots. README.md says how to run this.
import web
import /test/helpers/driver {
  check, download, fill, join, new_file, scatter, start, stop, take_snapshot,
}
import /test/helpers/worst_download { try_worst_download }

const mib = 1 << 20

fn try_downloads(api: web.Client, id: Str) {
  for name in ["s0", "s49"] {
    check(download(api, id, name) == "a".repeat(2 * mib), "the snapshot is downloaded")
    request = web.Request { headers: [("range", "bytes={mib}-")] }
    half = api.request("/files/{id}/bytes?snapshot={name}", request)
    check(half.status == 206 and half.body == "a".repeat(mib), "so is its edited half")
  }
}

fn main() {
  var server = start()
  api = join()
  id = new_file(api)
  fill(api, id, 0, 2 * mib)
  for taken in 0..50 { take_snapshot(api, id, "s{taken}") }
  scatter(api, id, mib, stride: 2, count: 500_000)
  try_downloads(api, id)

  stop(server)
  server = start()
  try_downloads(api, id)

  try_worst_download(api, stride: 2, count: 524_000)
  stop(server)
}
