// A scene runs the real server on a simulated network, disk and clock. The ones here try every
// route at once. Those of a single rule are in scenes/, in a file for each subject. A rule's number
// there is the one in NOTES.md.
import tasks
import server/access_test { Customer }
import server/request_search
import server/scenarios { Reply, TestClient, anonymous, kill, power_loss, start }
import server/two_worlds
import ./scenes/helpers {
  Team, batch, bytes_of, changes, clear, cost, credentials, delete_snapshot, image, is_refused,
  is_still_on_disk, log_in, new_file, new_member, new_team, resize, restore, revision, send, share,
  sparse_write, stretches, take_snapshot, used, with_field, write, zeros,
}

pub fn with_server(settings: [Str] = [], autostart: Bool = true, scene: fn()) {
  scenarios.run(main, autostart, settings, scene)
}

// The next two tests find each route by themselves, starting from this customer. The written bytes
// leave out the customer's name. They're in base64, so the access test would replay them unchanged
// on another customer's own file, and take that for a leak.
fn set_up_customer(name: Str) -> Customer {
  (owner, colleague) = (new_member(name), new_member("{name}2"))
  file = new_file(owner, name)
  _ = share(owner, file, "{name}2", "writer")
  _ = send(owner, file, 0, [write(2, "abcdef"), clear(3, 4), resize(50)])
  _ = send(colleague, file, 1, [resize(40)])
  _ = take_snapshot(owner, file, "first")
  _ = send(owner, file, 2, [write(15, "gh"), sparse_write(17, "i")])
  _ = owner.post(
    "{file}/batches",
    `{"base":2,"reads":[{"start":0,"end":2},{"start":9,"end":12}],"reads_length":true,"edits":[{"op":"clear","start":20,"end":30}]}`,
  )
  _ = restore(owner, file, "first", 4)
  _ = owner.get("{file}/changes?since=0")
  for route in ["bytes", "stretches"] { _ = owner.get("{file}/{route}?snapshot=first") }
  removal = owner.new_request("DELETE", "{file}/members/{name}2", "")
  Customer { people: [owner], leavers: [(colleague, removal)] }
}

test "each route keeps customers apart" with scenarios {
  set_time_limit(5m)

  // An owner may share a file with any member, and take that back.
  access_test.run(with_server, set_up_customer, [
    :shared_input("PUT /files/:id/members/:name", "name"),
    :shared_input("DELETE /files/:id/members/:name", "name"),
  ])
}

// Bo has a file of his own, so that he has replies to compare.
test "a stranger can't tell what's in a file, or whether it exists" with scenarios {
  two_worlds.run(with_server, worlds => {
    (ann, bo, _) = (new_member("ann"), new_member("bo"), new_member("cy"))
    own = new_file(bo, "own.img")
    _ = send(bo, own, 0, [write(0, "mine")])
    _ = worlds.secretly(owner: ann, outsiders: [bo, anonymous()], () => {
      created = ann.post("/files", `{"name":"secret.img"}`)
      file = "/files/{created.text_at("id")}"
      _ = share(ann, file, "cy", "reader")
      _ = send(ann, file, 0, [write(2, "secret"), clear(3, 4), resize(50)])
      _ = take_snapshot(ann, file, "hidden")
      created
    })

    _ = send(bo, own, 1, [write(2, "more"), clear(3, 4)])
    worlds.also_get(["/files?limit=1", "{own}/changes?since=0"])
  })
}

test "no sequence of requests breaks a rule" (seed: request_search.Seed) with scenarios {
  request_search.run(with_server, seed, set_up_customer)
}

test "a sparse write stores only the blocks that aren't all zeros" with scenarios {
  with_server(() => {
    Team { ann, cy, file, .. } = new_team()
    expect send(ann, file, 0, [sparse_write(0, image())]).body
      == `{"revision":1,"length":16384,"occupied":4096}`
    expect used(ann) == 4_096 and stretches(ann, file) == [(4_096, 8_192)]
    expect changes(ann, file, since: 0) == ([(4_096, 8_192)], true)
      and bytes_of(cy, file) == image()

    kill()
    start([])
    expect bytes_of(cy, file) == image()
  })
}

test "a sparse write stores a part of a block, even if another write has the rest" with scenarios {
  with_server(() => {
    Team { ann, file, .. } = new_team()
    expect send(ann, file, 0, [sparse_write(1_000, zeros(10_000))]).body
      == `{"revision":1,"length":11000,"occupied":5904}`
    expect stretches(ann, file) == [(1_000, 4_096), (8_192, 11_000)]

    halves = [sparse_write(16_384, zeros(2_048)), sparse_write(18_432, zeros(2_048))]
    expect send(ann, file, 1, halves).body == `{"revision":2,"length":20480,"occupied":10000}`
  })
}

test "a sparse write that skips every block changes only the length" with scenarios {
  with_server(() => {
    Team { ann, bo, file, .. } = new_team()
    empty = sparse_write(1_099_511_627_776, zeros(8_192))
    expect send(ann, file, 0, [empty]).body == `{"revision":1,"length":1099511635968,"occupied":0}`
    expect stretches(ann, file) == [] and changes(ann, file, since: 0) == ([], true)
    expect send(ann, file, 1, [empty]).int_at("revision") == 2
    expect changes(ann, file, since: 1) == ([], false)
    expect send(bo, file, 0, [write(1_099_511_627_776, "x")]).body
      == `{"revision":3,"length":1099511635968,"occupied":1}`
  })
}

test "only the blocks that a sparse write stores count toward the quota" with scenarios {
  with_server(["QUOTA_BYTES=5000"], () => {
    Team { ann, file, .. } = new_team()
    for plain in [write(0, image()), with_field(write(0, image()), "sparse", "false")] {
      expect is_refused(send(ann, file, 0, [plain]), 413, "over_quota")
    }

    expect send(ann, file, 0, [sparse_write(0, image())]).status() == 200
    expect used(ann) == 4_096
    expect is_refused(send(ann, file, 1, [sparse_write(16_384, image())]), 413, "over_quota")
    expect revision(ann, file) == 1 and ann.get(file).int_at("length") == 16_384
  })
}

test "a sparse write is one edit, however many blocks it skips" with scenarios {
  with_server(() => {
    Team { ann, file, .. } = new_team()
    striped = sparse_write(0, ("A".repeat(4_096) + zeros(4_096)).repeat(512))
    edits = [striped] + List.filled_by(999, i => write(8_000_000 + 2 * i, "x"))
    expect send(ann, file, 0, edits).body == `{"revision":1,"length":8001997,"occupied":2098151}`
    expect stretches(ann, file).size == 1_511
  })
}

test "a sparse write leaves a snapshot as it was" with scenarios {
  with_server(() => {
    Team { ann, bo, cy, file, .. } = new_team()
    _ = send(ann, file, 0, [sparse_write(0, image())])
    _ = take_snapshot(ann, file, "s")
    written = send(bo, file, 1, [sparse_write(4_096, "B".repeat(4_096) + zeros(4_096))])
    expect written.int_at("occupied") == 4_096 and cost(ann, file) == (4_096, 8_192)
    expect changes(ann, file, since: 1) == ([(4_096, 8_192)], false)
      and bytes_of(cy, file, "s") == image()
  })
}

test "only a write can be sparse, and that's true or false" with scenarios {
  with_server(() => {
    Team { ann, file, .. } = new_team()
    for value in ["1", `"true"`, "null"] {
      expect send(ann, file, 0, [with_field(write(0, "x"), "sparse", value)]).status() == 400
    }

    for value in ["true", "false", "null"] {
      for other in [clear(0, 1), resize(1)] {
        expect send(ann, file, 0, [with_field(other, "sparse", value)]).status() == 400
      }
    }

    expect revision(ann, file) == 0
  })
}

test "a skipped block loses the bytes that it had, and just those have changed" with scenarios {
  with_server(() => {
    Team { ann, bo, cy, file, .. } = new_team()
    _ = send(ann, file, 0, [write(10, "no longer wanted"), write(9_000, "\0\0")])
    expect send(bo, file, 1, [sparse_write(0, image())]).int_at("occupied") == 4_096
    expect bytes_of(cy, file) == image() and stretches(ann, file) == [(4_096, 8_192)]
    expect changes(ann, file, since: 1) == ([(10, 26), (4_096, 8_192), (9_000, 9_002)], true)
    expect cost(ann, file) == (0, 4_096) and not is_still_on_disk("no longer wanted")
    expect is_refused(send(ann, file, 1, [write(10, "x")]), 409, "conflict")
  })
}

test "a late sparse write can't wipe out an edit in a block that it would skip" with scenarios {
  with_server(() => {
    Team { ann, bo, cy, file, .. } = new_team()
    _ = send(bo, file, 0, [write(10, "x")])
    refused = send(ann, file, 0, [sparse_write(0, image())])
    expect refused.status() == 409 and refused.json_at("ranges") == `[{"start":10,"end":11}]`
    expect bytes_of(cy, file) == zeros(10) + "x"
  })
}

test "skipping bytes that a snapshot has costs nothing more, even over quota" with scenarios {
  with_server(() => {
    Team { ann, bo, cy, file, .. } = new_team()
    _ = send(ann, file, 0, [write(0, image())])
    _ = take_snapshot(ann, file, "s")
    kill()
    start(["QUOTA_BYTES=1"])
    expect send(bo, file, 1, [sparse_write(0, zeros(20_480))]).int_at("occupied") == 0
    expect cost(ann, file) == (16_384, 16_384) and bytes_of(cy, file, "s") == image()
    expect delete_snapshot(ann, file, "s").status() == 204 and used(ann) == 0
  })
}

test "of a sparse write and a write to a block that it skips, neither is lost" with scenarios {
  with_server(() => {
    Team { ann, bo, cy, file, .. } = new_team()
    (upload, small) = simulate(
      only: [],
      () => tasks.all(
        () => send(ann, file, 0, [sparse_write(0, image())]).status(),
        () => send(bo, file, 0, [write(0, "x")]).status(),
      ),
    )

    expect small == 200 and (upload == 200 or upload == 409)
    expect bytes_of(cy, file) == if upload == 200 { "x" + image()[1..] } else { "x" }
  })
}

test "whatever fails, a sparse write is whole, and is kept once acknowledged" with scenarios {
  with_server(() => {
    ann = new_member("ann")
    file = new_file(ann)
    _ = send(ann, file, 0, [write(0, "old")])
    reply = simulate(() => send(ann, file, 1, [sparse_write(0, image())]))
    power_loss()
    start([])

    found = (bytes_of(ann, file), used(ann))
    expect found == (image(), 4_096) or (found == ("old", 3) and reply.end is not :status(200))
  })
}

// The file reads "new", and its snapshot "s" reads "old".
fn team_with_snapshot() -> Team {
  team = new_team()
  Team { ann, file, .. } = team
  _ = send(ann, file, 0, [write(0, "old")])
  _ = take_snapshot(ann, file, "s")
  _ = send(ann, file, 1, [write(0, "new")])
  team
}

test "naming a snapshot where a route doesn't take one is refused, and loses nothing"
    with scenarios {
  with_server(() => {
    Team { ann, cy, file, .. } = team_with_snapshot()
    for query in ["snapshot=s", "snapshot="] { expect ann.delete("{file}?{query}").status() == 400 }
    for target in ["bytes?snapshots=s", "bytes?Snapshot=s", "changes?since=0&snapshot=s"] {
      expect ann.get("{file}/{target}").status() == 400
    }

    expect ann.post("{file}/batches?snapshot=s", batch(2, [write(0, "bad")])).status() == 400
    expect revision(ann, file) == 2
      and bytes_of(cy, file) == "new"
      and bytes_of(cy, file, "s") == "old"
    expect used(ann) == 6
  })
}

test "a route's own parameters work together, and another tells a stranger nothing" with scenarios {
  with_server(() => {
    Team { ann, cy, eve, file, .. } = team_with_snapshot()
    page = ann.get("{file}/stretches?from=1&limit=1&snapshot=s")
    expect page.int_at("revision") == 1 and page.json_at("stretches") == `[{"start":1,"end":3}]`
    expect ann.get("{file}/changes?since=1&from=0&limit=5").json_at("ranges")
      == `[{"start":0,"end":3}]`
    for query in ["%73napshot=s", "&snapshot=s&"] {
      expect ann.get("{file}/bytes?{query}").body == "old"
    }

    expect ann.call("HEAD", "{file}/bytes?snapshot=s", "").header("x-revision") == "1"
    expect ann.call("HEAD", "{file}/bytes?snapshots=s", "").status() == 400
    expect anonymous().get("/healthz?probe=1").status() == 200

    real = eve.delete("{file}?snapshot=s")
    made_up = eve.delete("/files/{"0".repeat(32)}?snapshot=s")
    expect real.status() == 400 and made_up.status() == 400 and real.body == made_up.body
    expect anonymous().delete("{file}?snapshot=s").status() == 401

    expect delete_snapshot(ann, file, "s").status() == 204 and bytes_of(cy, file) == "new"
  })
}

const readme: [u8] = embed "../README.md"

// Each route in README.md's table, with the names after its `?`.
fn documented_routes() -> List<(Text, List<Text>)> {
  var found = List<(Text, List<Text>)>()
  for row in readme.utf8_lossy().lines() {
    if not row.starts_with("| `") { continue }
    for quoted in row.split('`') {
      if not ["GET /", "POST /", "PUT /", "DELETE /"].any(it => quoted.starts_with(it)) { continue }
      (route, query) = quoted.cut('?')
      found.push((route, query.map(it => it.split('&').map(name => copy name)) else []))
    }
  }

  found
}

// A body with which the route would work, on the file of `team_with_snapshot`.
fn good_body(route: Str) -> Text {
  match route {
    "POST /join" => credentials("dee")
    "POST /login" => credentials("ann")
    "POST /files" | "POST /files/:id/snapshots" => `{"name":"other"}`
    "POST /files/:id/batches" => batch(2, [write(0, "bad")])
    "POST /files/:id/snapshots/:name/restore" => `{"base":2}`
    "PUT /files/:id/members/:name" => `{"role":"writer"}`
    else => ""
  }
}

// Ann's request to a route, which is as README.md has it.
fn call(ann: TestClient, file: Str, route: Str, query: Str) -> Reply {
  (method, pattern) = route.cut(' ')
  path = (pattern else panic("a route has a path"))
    .replace("/files/:id", file)
    .replace("snapshots/:name", "snapshots/s")
    .replace("members/:name", "members/cy")
  ann.call(method, "{path}?{query}", good_body(route))
}

// All that Ann can see, and whether Dee has joined.
fn outlook(ann: TestClient, file: Str) -> List<Text> {
  of_file = ["bytes", "snapshots", "members"].map(it => ann.get("{file}/{it}").body)
  of_file + [ann.get("/files").body, ann.get("/usage").body, log_in("dee").body]
}

test "each route takes the parameters in README.md's table, and any other changes nothing"
    with scenarios {
  routes = documented_routes()
  expect routes.size == 19
  (route, taken) = routes[each(0..routes.size)]
  others = Set.of(routes.flat_map(it => it.1)).keys().filter(it => not taken.has(it))
  near_misses = taken.flat_map(it => [it.upper_ascii(), "{it}s", "{it}+", "{it}[]", "x;{it}"])
  good = taken
    .map(it => match it {
      "snapshot" => "snapshot=s"
      "from" if route == "GET /files" => "from="
      else => "{it}=1"
    })
    .join("&")

  with_server(() => {
    Team { ann, file, .. } = team_with_snapshot()
    before = outlook(ann, file)
    for name in others + near_misses + ["id", "name", "code", "base", "%zz", "%ff", "?", "=hush"] {
      for query in ["{name}=hush&{good}", "{good}&{name}=", "{good}&{name}"] {
        refusal = call(ann, file, route, query)
        expect is_refused(refusal, 400, "unknown_parameter") and not refusal.contains("hush")
      }
    }

    expect outlook(ann, file) == before
    expect call(ann, file, route, good).status() is 200 | 201 | 204
  })
}
