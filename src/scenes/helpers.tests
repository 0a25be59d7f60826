// What the scenes in this folder share. A request's helper takes the client first, and then the
// file's path. A helper that only one file needs is in that file, above the tests that use it.
import codec
import json
import server/scenarios { Reply, TestClient, anonymous, as_user, wait }
import /src/spans { Span }

// Accounts

pub fn password_of(name: Str) -> Text { "{name.lower_ascii()} password" }

// The body of a join or a login.
pub fn credentials(name: Str, password: Str? = none) -> Text {
  json.object().put("name", name).put("password", password else password_of(name)).finish()
}

pub fn join(name: Str, code: Str? = none, password: Str? = none) -> Reply {
  var body = credentials(name, password)
  if code is some(text) { body = with_field(body, "code", json.quote(text)) }
  anonymous().post("/join", body)
}

pub fn log_in(name: Str) -> Reply { anonymous().post("/login", credentials(name)) }

// A client for a member who has just joined.
pub fn new_member(name: Str, code: Str? = none) -> TestClient {
  as_user(name).with_login(join(name, code))
}

pub fn used(client: TestClient) -> Int { client.get("/usage").int_at("used") }

// Files

// Returns the new file's path.
pub fn new_file(client: TestClient, name: Str = "disk.img") -> Text {
  "/files/{client.post("/files", json.object().put("name", name).finish()).text_at("id")}"
}

pub fn share(client: TestClient, file: Str, name: Str, role: Str) -> Reply {
  client.put("{file}/members/{name}", json.object().put("role", role).finish())
}

pub fn revision(client: TestClient, file: Str) -> Int { client.get(file).int_at("revision") }

// The file's `kept`, and its owner's `used`.
pub fn cost(owner: TestClient, file: Str) -> (Int, Int) {
  (owner.get(file).int_at("kept"), used(owner))
}

// Ann owns the file, Bo is its writer, Cy is its reader and Eve is a stranger.
pub data Team { ann: TestClient, bo: TestClient, cy: TestClient, eve: TestClient, file: Text }

pub fn new_team() -> Team {
  (ann, bo, cy, eve) = (new_member("ann"), new_member("bo"), new_member("cy"), new_member("eve"))
  file = new_file(ann)
  expect share(ann, file, "bo", "writer").status() == 204
  expect share(ann, file, "cy", "reader").status() == 204
  Team { ann, bo, cy, eve, file }
}

// Ann has written "abcdef" at 0, in revision 1.
pub fn team_with_text() -> Team {
  team = new_team()
  expect send(team.ann, team.file, 0, [write(0, "abcdef")]).status() == 200
  team
}

// Writing

pub fn write(at: Int, text: Str) -> Text {
  json.object().put("op", "write").put("at", at).put("bytes", codec.base64(text)).finish()
}

pub fn sparse_write(at: Int, text: Str) -> Text { with_field(write(at, text), "sparse", "true") }

// Four blocks, of which a sparse write stores only the second.
pub fn image() -> Text { zeros(4_096) + "A" + zeros(12_287) }

pub fn clear(start: Int, end: Int) -> Text {
  json.object().put("op", "clear").put("start", start).put("end", end).finish()
}

pub fn resize(length: Int) -> Text {
  json.object().put("op", "resize").put("length", length).finish()
}

pub fn batch(base: Int, edits: [Text]) -> Text {
  "\{\"base\":{base},\"edits\":[{edits.join(",")}]}"
}

pub fn send(client: TestClient, file: Str, base: Int, edits: [Text]) -> Reply {
  client.post("{file}/batches", batch(base, edits))
}

// Adds a field to a JSON object. `value` is JSON too, so it can be of the wrong type.
pub fn with_field(object: Str, name: Str, value: Str) -> Text {
  "{object.trim_suffix("}")},\"{name}\":{value}}"
}

// Reading

pub fn zeros(count: Int) -> Text { "\0".repeat(count) }

pub fn bytes_of(client: TestClient, file: Str, snapshot: Str? = none) -> Text {
  client.get("{file}/bytes{snapshot.map(name => "?snapshot={name}") else ""}").body
}

// `range` is as in a Range header, so it includes its last byte.
pub fn fetch(client: TestClient, file: Str, range: Str) -> Reply {
  client.with_header("range", "bytes={range}").get("{file}/bytes")
}

pub fn stretches(client: TestClient, file: Str) -> List<(Int, Int)> {
  ranges_at(client.get("{file}/stretches?limit=10000"), "stretches")
}

// The ranges that have changed, and whether the length has.
pub fn changes(client: TestClient, file: Str, since: Int) -> (List<(Int, Int)>, Bool) {
  reply = client.get("{file}/changes?since={since}")
  (ranges_at(reply, "ranges"), reply.json_at("length_changed") == "true")
}

fn ranges_at(reply: Reply, field: Str) -> List<(Int, Int)> {
  json.decode<List<Span>>(reply.json_at(field)).map(it => (it.start, it.end))
}

// What the client gets for the file's details, bytes, stretches and changes.
pub fn read_statuses(client: TestClient, file: Str) -> List<Int> {
  routes = ["", "/bytes", "/stretches", "/changes?since=0"]
  routes.map(route => Int(client.get("{file}{route}").status()))
}

pub fn is_refused(reply: Reply, status: Int, code: Str) -> Bool {
  reply.status() == status and reply.text_at("error") == code
}

// Snapshots

pub fn take_snapshot(client: TestClient, file: Str, name: Str) -> Reply {
  client.post("{file}/snapshots", json.object().put("name", name).finish())
}

pub fn restore(client: TestClient, file: Str, name: Str, base: Int) -> Reply {
  client.post("{file}/snapshots/{name}/restore", json.object().put("base", base).finish())
}

pub fn delete_snapshot(client: TestClient, file: Str, name: Str) -> Reply {
  client.delete("{file}/snapshots/{name}")
}

pub fn snapshot_names(client: TestClient, file: Str) -> List<Text> {
  list = client.get("{file}/snapshots")
  List.filled_by(list.int_at("snapshots.size"), i => list.text_at("snapshots.{i}.name"))
}

// What the snapshots of `team_with_two_snapshots` read.
pub const first_text: Text = zeros(10) + "abcdefgh"
pub const second_text: Text = zeros(10) + "abXYef" + zeros(14) + "Z"

// Bo has taken "one" at revision 1, and Ann has taken "two" at revision 2, which the file is still
// at. It has 7 occupied bytes, and "one" keeps 4 more.
pub fn team_with_two_snapshots() -> Team {
  team = new_team()
  Team { ann, bo, file, .. } = team
  _ = send(ann, file, 0, [write(10, "abcdefgh")])
  _ = take_snapshot(bo, file, "one")
  _ = send(bo, file, 1, [write(12, "XY"), clear(16, 18), write(30, "Z")])
  expect take_snapshot(ann, file, "two").int_at("revision") == 2
  team
}

// The server's disk

// Leaves the server with nothing but the store's reserve.
pub fn fill_disk() {
  wait(1m)  // The store sets its reserve aside.
  scenarios.main_host().edit_disk(disk => { disk.free_bytes = 0 })
}

// The store rewrites its files within a day, and only then drops the rows that were removed.
pub fn is_still_on_disk(text: Str) -> Bool {
  wait(48h)
  scenarios.count_files_containing(text) > 0
}
