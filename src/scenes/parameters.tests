// Which query parameters each route takes (rule 11).
import server/scenarios { Reply, TestClient, anonymous }
import /src/main { with_server }
import ./helpers {
  Team, batch, bytes_of, credentials, delete_snapshot, is_refused, log_in, new_team, revision, send,
  take_snapshot, team_with_text, used, write,
}

with scenarios

// The file reads "new", and its snapshot "s" reads "old".
fn team_with_snapshot() -> Team {
  team = new_team()
  Team { ann, file, .. } = team
  _ = send(ann, file, 0, [write(0, "old")])
  _ = take_snapshot(ann, file, "s")
  _ = send(ann, file, 1, [write(0, "new")])
  team
}

test "naming a snapshot where a route doesn't take one is refused, and loses nothing" {
  with_server(() => {
    Team { ann, cy, file, .. } = team_with_snapshot()
    for query in ["snapshot=s", "snapshot="] { expect ann.delete("{file}?{query}").status() == 400 }
    for target in ["bytes?snapshots=s", "bytes?Snapshot=s", "changes?since=0&snapshot=s"] {
      expect ann.get("{file}/{target}").status() == 400
    }

    expect ann.post("{file}/batches?snapshot=s", batch(2, [write(0, "bad")])).status() == 400
    expect revision(ann, file) == 2
      and bytes_of(cy, file) == "new"
      and bytes_of(cy, file, "s") == "old"
    expect used(ann) == 6
  })
}

test "a route's own parameters work together, and another tells a stranger nothing" {
  with_server(() => {
    Team { ann, cy, eve, file, .. } = team_with_snapshot()
    page = ann.get("{file}/stretches?from=1&limit=1&snapshot=s")
    expect page.int_at("revision") == 1 and page.json_at("stretches") == `[{"start":1,"end":3}]`
    expect ann.get("{file}/changes?since=1&from=0&limit=5").json_at("ranges")
      == `[{"start":0,"end":3}]`
    for query in ["%73napshot=s", "&snapshot=s&"] {
      expect ann.get("{file}/bytes?{query}").body == "old"
    }

    expect ann.call("HEAD", "{file}/bytes?snapshot=s", "").header("x-revision") == "1"
    expect ann.call("HEAD", "{file}/bytes?snapshots=s", "").status() == 400
    expect anonymous().get("/healthz?probe=1").status() == 200

    real = eve.delete("{file}?snapshot=s")
    made_up = eve.delete("/files/{"0".repeat(32)}?snapshot=s")
    expect real.status() == 400 and made_up.status() == 400 and real.body == made_up.body
    expect anonymous().delete("{file}?snapshot=s").status() == 401

    expect delete_snapshot(ann, file, "s").status() == 204 and bytes_of(cy, file) == "new"
  })
}

test "a parameter that's out of range, missing or given twice is refused" {
  with_server(() => {
    Team { ann, file, .. } = team_with_text()
    _ = take_snapshot(ann, file, "s")
    bad = ["stretches?limit=0", "stretches?limit=10001", "changes", "bytes?snapshot=s&snapshot=s"]
    for target in bad { expect ann.get("{file}/{target}").status() == 400 }
    expect ann.get("/files?limit=1001").status() == 400
    expect revision(ann, file) == 1 and ann.get("{file}/stretches?limit=10000").status() == 200
  })
}

const readme: [u8] = embed "../../README.md"

// Each route in README.md's table, with the names after its `?`.
fn documented_routes() -> List<(Text, List<Text>)> {
  var found = List<(Text, List<Text>)>()
  for row in readme.utf8_lossy().lines() {
    if not row.starts_with("| `") { continue }
    for quoted in row.split('`') {
      if not ["GET /", "POST /", "PUT /", "DELETE /"].any(it => quoted.starts_with(it)) { continue }
      (route, query) = quoted.cut('?')
      found.push((route, query.map(it => it.split('&').map(name => copy name)) else []))
    }
  }

  found
}

// A body with which the route would work, on the file of `team_with_snapshot`.
fn good_body(route: Str) -> Text {
  match route {
    "POST /join" => credentials("dee")
    "POST /login" => credentials("ann")
    "POST /files" | "POST /files/:id/snapshots" => `{"name":"other"}`
    "POST /files/:id/batches" => batch(2, [write(0, "bad")])
    "POST /files/:id/snapshots/:name/restore" => `{"base":2}`
    "PUT /files/:id/members/:name" => `{"role":"writer"}`
    else => ""
  }
}

// Ann's request to a route, which is as README.md has it.
fn call(ann: TestClient, file: Str, route: Str, query: Str) -> Reply {
  (method, pattern) = route.cut(' ')
  path = (pattern else panic("a route has a path"))
    .replace("/files/:id", file)
    .replace("snapshots/:name", "snapshots/s")
    .replace("members/:name", "members/cy")
  ann.call(method, "{path}?{query}", good_body(route))
}

// All that Ann can see, and whether Dee has joined.
fn outlook(ann: TestClient, file: Str) -> List<Text> {
  of_file = ["bytes", "snapshots", "members"].map(it => ann.get("{file}/{it}").body)
  of_file + [ann.get("/files").body, ann.get("/usage").body, log_in("dee").body]
}

test "each route takes the parameters in README.md's table, and any other changes nothing" {
  routes = documented_routes()
  expect routes.size == 19
  (route, taken) = routes[each(0..routes.size)]
  others = Set.of(routes.flat_map(it => it.1)).keys().filter(it => not taken.has(it))
  near_misses = taken.flat_map(it => [it.upper_ascii(), "{it}s", "{it}+", "{it}[]", "x;{it}"])
  good = taken
    .map(it => match it {
      "snapshot" => "snapshot=s"
      "from" if route == "GET /files" => "from="
      else => "{it}=1"
    })
    .join("&")

  with_server(() => {
    Team { ann, file, .. } = team_with_snapshot()
    before = outlook(ann, file)
    for name in others + near_misses + ["id", "name", "code", "base", "%zz", "%ff", "?", "=hush"] {
      for query in ["{name}=hush&{good}", "{good}&{name}=", "{good}&{name}"] {
        refusal = call(ann, file, route, query)
        expect is_refused(refusal, 400, "unknown_parameter") and not refusal.contains("hush")
      }
    }

    expect outlook(ann, file) == before
    expect call(ann, file, route, good).status() is 200 | 201 | 204
  })
}
