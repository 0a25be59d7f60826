// Runs the built server on data folders that earlier programs wrote. Each is as that program left
// it, without the two files that only set disk space aside.
import error
import io
import json { Json }
import web
import ./helpers/driver {
  check, details, Details, download, log_in, start, stop, take_snapshot, used,
}

// Ann and eve have each made bo a writer of a "disk.img", and he has written "hello" in eve's.
const before_owners = embed "before_owners/"

// Ann wrote "abcdefgh" at 10 and "far" at 20,000. She then cleared 12 to 14 and cut off the last
// byte, and in revision 3 she wrote "F" at 15.
const before_snapshots = embed "before_snapshots/"

data FileList is Json { files: List<Details> }

// Starts the server on a copy of the files, and calls `visit` as this member.
fn with_old_data(files: [(Str, [u8])], member: Str, visit: fn(web.Client) fails error.Error) {
  folder = io.Folder.open_or_create("data")
  folder.make_folders("store")
  for (name, bytes) in files { folder.save(name, bytes) }

  server = start()
  visit(log_in(member))
  stop(server)
  io.remove_tree("data")
}

fn check_owners(api: web.Client) {
  [anns, eves] = api.get_json<FileList>("/files").files else panic("bo should have two files")
  check(anns.owner == "Ann" and eves.owner == "eve", "each file names its owner")
  for file in [anns, eves] {
    check(file.name == "disk.img" and file.role == "writer", "its other details are kept")
    check(details(api, file.id) == file, "asking by id gives the same")
  }

  check(api.request("/files/{eves.id}/bytes", web.Request {}).body == "hello", "its bytes are kept")
}

fn check_snapshots(api: web.Client) {
  [file] = api.get_json<FileList>("/files").files else panic("ann should have one file")
  id = file.id
  check(file.revision == 3 and file.kept == 0, "its revision is kept")
  check(used(api) == 8, "her usage is kept")
  check(
    api.request("/files/{id}/snapshots", web.Request {}).body == `{"snapshots":[]}`,
    "it has no snapshots",
  )

  changes = `"ranges":[{"start":12,"end":14},{"start":15,"end":16},{"start":20002,"end":20003}]`
  check(
    api.request("/files/{id}/changes?since=1", web.Request {}).body.contains(changes),
    "its changes are kept",
  )
  old_bytes = "{"\0".repeat(10)}ab\0\0eFgh{"\0".repeat(19_982)}fa"
  check(api.request("/files/{id}/bytes", web.Request {}).body == old_bytes, "its bytes are kept")

  take_snapshot(api, id, "old")
  _ = api.post_json<json.RawJson>(
    "/files/{id}/batches",
    `{"base":3,"edits":[{"op":"write","at":11,"bytes":"Qg=="}]}`,
  )
  check(details(api, id).kept == 1, "one byte is kept")
  check(
    api.request("/files/{id}/bytes", web.Request {}).body == old_bytes.replace("b", "B"),
    "the file has the new byte",
  )
  check(download(api, id, "old") == old_bytes, "the snapshot has the old one")
}

fn main() {
  with_old_data(before_owners, "bo", check_owners)
  with_old_data(before_snapshots, "ann", check_snapshots)
}
