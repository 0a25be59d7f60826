// Downloads a file and its snapshots after every 16th byte of a MiB has changed under each of 50
// snapshots. slow/downloads_after_densest_edits.stet tries every other byte.
import ./helpers/driver { join, start, stop }
import ./helpers/worst_download { try_worst_download }

fn main() {
  server = start()
  try_worst_download(join(), stride: 16, count: 65_000)
  stop(server)
}
