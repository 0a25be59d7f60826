// Runs the built server on a data folder from before a file's details named its owner. In it, Ann
// and eve have each made bo a writer of a "disk.img", and he has written "hello" in eve's.
import exec
import io
import json { Json }
import settings
import web

// The folder as that program left it, without the two files that only set disk space aside.
const old_files = embed "before_owners/"

data LoggedIn is Json { token: Text }
data Details is Json { id: Text, name: Text, owner: Text, role: Text }
data FileList is Json { files: List<Details> }

fn check(holds: Bool, what: Str) {
  if not holds { panic("expected that {what}") }
}

fn main() {
  folder = io.Folder.open_or_create("data")
  folder.make_folders("store")
  for (name, bytes) in old_files { folder.save(name, bytes) }

  program = settings.program("PROGRAM") else panic("PROGRAM isn't set")
  options = exec.Start { output: :pipe, error: :inherit, overrides: exec.any_environment() }
  :started(server) = exec.start(program, options) else panic("the server didn't start")
  check(Exec.stream(server, :output)?.next() is not none, "the server starts")

  url = settings.url("URL") else panic("URL isn't set")
  var api = web.Client { site: web.site(url) }
  token = api.post_json<LoggedIn>("/login", `{"name":"bo","password":"a long password"}`).token
  api.auth = web.bearer_from_secret(copy token, url)

  [anns, eves] = api.get_json<FileList>("/files").files else panic("bo should have two files")
  check(anns.owner == "Ann" and eves.owner == "eve", "each file names its owner")
  for file in [anns, eves] {
    check(file.name == "disk.img" and file.role == "writer", "its other details are kept")
    check(api.get_json<Details>("/files/{file.id}") == file, "asking by id gives the same")
  }

  check(api.request("/files/{eves.id}/bytes", web.Request {}).body == "hello", "its bytes are kept")
  check(exec.stop(server, :term, 10s) is :exited(0), "the server stops cleanly")
}
