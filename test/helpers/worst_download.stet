// The most work that edits can make for a download: each of 50 snapshots differs from the next at
// every one of the edited places, which are all in one part.
import web
import ./driver { check, download, fetch, fill, new_file, restore, scatter, take_snapshot }

// Edits `count` places that are `stride` bytes apart, and downloads the file and some snapshots.
pub fn try_worst_download(api: web.Client, stride: Int, count: Int) {
  id = new_file(api)
  fill(api, id, 0, stride * count)
  take_snapshot(api, id, "0")
  scatter(api, id, 0, stride, count)
  take_snapshot(api, id, "1")
  for taken in 2..50 {
    _ = restore(api, id, "{taken % 2}")
    take_snapshot(api, id, "{taken}")
  }

  versions = ["a".repeat(stride * count), ("b" + "a".repeat(stride - 1)).repeat(count)]
  check(fetch(api, id, "0-") == versions[1], "the file is downloaded")
  for taken in 0..50 by 7 {
    check(download(api, id, "{taken}") == versions[taken % 2], "each snapshot is downloaded")
  }
}
