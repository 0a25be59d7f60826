// What the scripts use to drive the built server. A script starts in an empty folder, with the
// program's path in PROGRAM and its address in URL.
import exec
import json { Json }
import settings
import web
import /src/batch { Batch, Edit, Resize, Write }
import /src/spans { Span }

data LoggedIn is Json { token: Text }
data Created is Json { id: Text }
data Usage is Json { used: Int }
pub data Details is Json { id: Text, name: Text, owner: Text, role: Text, revision: Int, kept: Int }
pub data Summary is Json { revision: Int, length: Int, occupied: Int }
pub data Stretches is Json { stretches: List<Span>, next: Int? }

pub fn check(holds: Bool, what: Str) {
  if not holds { panic("expected that {what}") }
}

pub fn program() -> exec.Command { settings.program("PROGRAM") else panic("PROGRAM isn't set") }

// The server gets this script's environment, and these variables too.
pub fn start_options(variables: List<exec.EnvVar>) -> exec.Start {
  exec.Start { settings: variables, overrides: exec.any_environment() }
}

// Starts the server, and waits until it says that it's ready.
pub fn start(variables: List<exec.EnvVar> = []) -> exec.Child {
  options = exec.Start { ..start_options(variables), output: :pipe, error: :inherit }
  :started(server) = exec.start(program(), options) else panic("the server didn't start")
  check(Exec.stream(server, :output)?.next() is not none, "the server starts")
  server
}

pub fn stop(server: exec.Child, time_allowed: Duration = 10s) {
  check(exec.stop(server, :term, time_allowed) is :exited(0), "the server stops cleanly")
}

pub fn kill(server: exec.Child) { _ = exec.stop(server, :kill, 0s) }

pub fn join() -> web.Client { sign_in("/join", "ann") }
pub fn log_in(name: Str) -> web.Client { sign_in("/login", name) }

fn sign_in(route: Url, name: Str) -> web.Client {
  url = settings.url("URL") else panic("URL isn't set")
  var api = web.Client { site: web.site(url), timeout: 2m }
  body = json.object().put("name", name).put("password", "a long password").finish()
  api.auth = web.bearer_from_secret(api.post_json<LoggedIn>(route, body).token, url)
  api
}

pub fn new_file(api: web.Client) -> Text {
  api.post_json<Created>("/files", `{"name":"disk.img"}`).id
}

pub fn commit(api: web.Client, id: Str, base: Int, edits: List<Edit>) -> Summary {
  api.post_json<Summary>("/files/{id}/batches", json.encode(Batch { base, edits }))
}

pub fn write_byte(at: Int) -> Edit { :write(Write { at, bytes: [1] }) }

pub fn fetch(api: web.Client, id: Str, range: Str) -> List<u8> {
  request = web.Request { headers: [("range", "bytes={range}")], max_body: 1 << 30 }
  api.request("/files/{id}/bytes", request).body
}

pub fn fill_with_stretches(api: web.Client, id: Str) {
  for revision in 0..250 {
    edits = List.filled_by(1_000, i => write_byte((revision * 1_000 + i) << 30))
    _ = commit(api, id, revision, edits)
  }
}

pub fn take_snapshot(api: web.Client, id: Str, name: Str) {
  _ = api.post_json<Summary>("/files/{id}/snapshots", json.object().put("name", name).finish())
}

pub fn delete_snapshot(api: web.Client, id: Str, name: Str) {
  _ = api.request("/files/{id}/snapshots/{name}", web.Request { method: "DELETE" })
}

pub fn details(api: web.Client, id: Str) -> Details { api.get_json<Details>("/files/{id}") }

pub fn restore(api: web.Client, id: Str, name: Str) -> Summary {
  body = json.object().put("base", details(api, id).revision).finish()
  api.post_json<Summary>("/files/{id}/snapshots/{name}/restore", body)
}

pub fn change(api: web.Client, id: Str, edits: List<Edit>) {
  _ = commit(api, id, details(api, id).revision, edits)
}

pub fn used(api: web.Client) -> Int { api.get_json<Usage>("/usage").used }

pub const emptying = Edit.resize(Resize { length: 0 })

// Writes `size` bytes of "a" from `start` on.
pub fn fill(api: web.Client, id: Str, start: Int, size: Int) {
  for done in 0..size by 4 << 20 {
    bytes = List.filled(min(4 << 20, size - done), u8('a'))
    change(api, id, [:write(Write { at: start + done, bytes })])
  }
}

// Writes "b" at `count` places, which is a multiple of 1,000.
pub fn scatter(api: web.Client, id: Str, start: Int, stride: Int, count: Int) {
  for done in 0..count by 1_000 {
    edits = List.filled_by(1_000, i => {
      Edit.write(Write { at: start + stride * (done + i), bytes: ['b'] })
    })

    change(api, id, edits)
  }
}

pub fn download(api: web.Client, id: Str, snapshot: Str) -> List<u8> {
  api.request("/files/{id}/bytes?snapshot={snapshot}", web.Request {}).body
}
