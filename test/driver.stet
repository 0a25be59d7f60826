// What the scripts that try large inputs use to drive the built server.
import exec
import json { Json }
import settings
import web
import /src/batch { Batch, Edit, Write }
import /src/spans { Span }

data Joined is Json { token: Text }
data Created is Json { id: Text }
pub data Summary is Json { revision: Int, length: Int, occupied: Int }
pub data Stretches is Json { stretches: List<Span>, next: Int? }

pub fn check(holds: Bool, what: Str) {
  if not holds { panic("expected that {what}") }
}

// Starts the server, and waits until it says that it's ready.
pub fn start() -> exec.Child {
  program = settings.program("PROGRAM") else panic("PROGRAM isn't set")
  options = exec.Start { output: :pipe, error: :inherit, overrides: exec.any_environment() }
  :started(server) = exec.start(program, options) else panic("the server didn't start")
  check(Exec.stream(server, :output)?.next() is not none, "the server starts")
  server
}

pub fn join() -> web.Client {
  url = settings.url("URL") else panic("URL isn't set")
  var api = web.Client { site: web.site(url) }
  token = api.post_json<Joined>("/join", `{"name":"ann","password":"a long password"}`).token
  api.auth = web.bearer_from_secret(copy token, url)
  api
}

pub fn new_file(api: web.Client) -> Text {
  api.post_json<Created>("/files", `{"name":"disk.img"}`).id
}

pub fn commit(api: web.Client, id: Str, base: Int, edits: List<Edit>) -> Summary {
  api.post_json<Summary>("/files/{id}/batches", json.encode(Batch { base, edits }))
}

pub fn write_byte(at: Int) -> Edit { :write(Write { at, bytes: [1] }) }

pub fn fetch(api: web.Client, id: Str, range: Str) -> List<u8> {
  request = web.Request { headers: [("range", "bytes={range}")], max_body: 1 << 30 }
  api.request("/files/{id}/bytes", request).body
}

pub fn fill_with_stretches(api: web.Client, id: Str) {
  for revision in 0..250 {
    edits = List.filled_by(1_000, i => write_byte((revision * 1_000 + i) << 30))
    _ = commit(api, id, revision, edits)
  }
}
