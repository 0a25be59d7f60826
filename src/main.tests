// A scene runs the real server on a simulated network, disk and clock. The ones here try every
// route at once. Those of a single rule are in scenes/, in a file for each subject. A rule's number
// there is the one in NOTES.md.
import server/access_test { Customer }
import server/request_search
import server/scenarios { anonymous }
import server/two_worlds
import ./scenes/helpers {
  clear, new_file, new_member, resize, restore, send, share, sparse_write, take_snapshot, write,
}

pub fn with_server(settings: [Str] = [], autostart: Bool = true, scene: fn()) {
  scenarios.run(main, autostart, settings, scene)
}

// The next two tests find each route by themselves, starting from this customer. The written bytes
// leave out the customer's name. They're in base64, so the access test would replay them unchanged
// on another customer's own file, and take that for a leak.
fn set_up_customer(name: Str) -> Customer {
  (owner, colleague) = (new_member(name), new_member("{name}2"))
  file = new_file(owner, name)
  _ = share(owner, file, "{name}2", "writer")
  _ = send(owner, file, 0, [write(2, "abcdef"), clear(3, 4), resize(50)])
  _ = send(colleague, file, 1, [resize(40)])
  _ = take_snapshot(owner, file, "first")
  _ = send(owner, file, 2, [write(15, "gh"), sparse_write(17, "i")])
  _ = owner.post(
    "{file}/batches",
    `{"base":2,"reads":[{"start":0,"end":2},{"start":9,"end":12}],"reads_length":true,"edits":[{"op":"clear","start":20,"end":30}]}`,
  )
  _ = restore(owner, file, "first", 4)
  _ = owner.get("{file}/changes?since=0")
  for route in ["bytes", "stretches"] { _ = owner.get("{file}/{route}?snapshot=first") }
  removal = owner.new_request("DELETE", "{file}/members/{name}2", "")
  Customer { people: [owner], leavers: [(colleague, removal)] }
}

test "each route keeps customers apart" with scenarios {
  set_time_limit(5m)

  // An owner may share a file with any member, and take that back.
  access_test.run(with_server, set_up_customer, [
    :shared_input("PUT /files/:id/members/:name", "name"),
    :shared_input("DELETE /files/:id/members/:name", "name"),
  ])
}

// Bo has a file of his own, so that he has replies to compare.
test "a stranger can't tell what's in a file, or whether it exists" with scenarios {
  two_worlds.run(with_server, worlds => {
    (ann, bo, _) = (new_member("ann"), new_member("bo"), new_member("cy"))
    own = new_file(bo, "own.img")
    _ = send(bo, own, 0, [write(0, "mine")])
    _ = worlds.secretly(owner: ann, outsiders: [bo, anonymous()], () => {
      created = ann.post("/files", `{"name":"secret.img"}`)
      file = "/files/{created.text_at("id")}"
      _ = share(ann, file, "cy", "reader")
      _ = send(ann, file, 0, [write(2, "secret"), clear(3, 4), resize(50)])
      _ = take_snapshot(ann, file, "hidden")
      created
    })

    _ = send(bo, own, 1, [write(2, "more"), clear(3, 4)])
    worlds.also_get(["/files?limit=1", "{own}/changes?since=0"])
  })
}

test "no sequence of requests breaks a rule" (seed: request_search.Seed) with scenarios {
  request_search.run(with_server, seed, set_up_customer)
}
