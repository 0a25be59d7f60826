// Creating and listing files, and the owner that their details name (rule 9).
import tasks
import server/scenarios { anonymous, as_user }
import /src/main { with_server }
import ./helpers { join, log_in, new_file, new_member, send, share, write }

with scenarios

test "a member creates a file, which needs a name" {
  with_server(() => {
    ann = new_member("ann")
    created = ann.post("/files", `{"name":"disk.img"}`)
    expect created.status() == 201 and created.text_at("name") == "disk.img"
    expect ann.post("/files", `{"name":""}`).status() == 400
    expect anonymous().post("/files", `{"name":"disk.img"}`).status() == 401
  })
}

test "files are listed in pages" {
  with_server(() => {
    ann = new_member("ann")
    for name in ["a", "b", "c"] { _ = new_file(ann, name) }
    first = ann.get("/files?limit=2")
    rest = ann.get("/files?limit=2&from={first.text_at("next")}")
    expect first.int_at("files.size") == 2 and rest.int_at("files.size") == 1
    expect rest.json_at("next") == "null"
  })
}

test "a new file names its owner as the list of members does" {
  with_server(() => {
    _ = join("Ann", "anything")
    ann = as_user("Ann").with_login(log_in(each("Ann", "ann")))
    created = ann.post("/files", `{"name":"disk.img"}`)
    id = created.text_at("id")
    details = `"name":"disk.img","owner":"Ann","role":"owner","revision":0,"length":0,"occupied":0`
    expect created.body == "\{\"id\":\"{id}\",{details},\"kept\":0}"
    expect ann.get("/files/{id}/members").text_at("members.0.name") == "Ann"
  })
}

test "files with the same name are told apart by their owners" {
  code = "correct horse battery"
  with_server(["JOIN_CODE={code}"], () => {
    people = ["Ann", "bo", "eve"].map(name => new_member(name, code))
    [ann, bo, eve] = people else panic("there are three")
    owners = Map.of_pairs([(new_file(ann), "Ann"), (new_file(eve), "eve")])
    [anns, eves] = owners.keys() else panic("there are two")
    expect share(ann, anns, "bo", "writer").status() == 204
      and share(eve, eves, "bo", "writer").status() == 204
    expect send(bo, anns, 0, [write(0, "abc")]).status() == 200  // That doesn't make it his.

    list = bo.get("/files")
    expect list.int_at("files.size") == 2
    for i in 0..2 {
      file = "/files/{list.text_at("files.{i}.id")}"
      expect list.text_at("files.{i}.owner") == owners.get(file)
      expect list.text_at("files.{i}.name") == "disk.img"
        and list.text_at("files.{i}.role") == "writer"
      expect bo.get(file).body == list.json_at("files.{i}")
    }

    hidden = eve.get(anns)
    expect hidden.status() == 404 and hidden.body == eve.get("/files/no-such-id").body
  })
}

test "a list that races with a newcomer's share names every owner" {
  with_server(() => {
    bo = new_member("bo")
    _ = new_file(bo)
    (_, lists) = simulate(
      only: [],
      () => tasks.all(
        () => {
          eve = new_member("eve")
          share(eve, new_file(eve), "bo", "reader").status()
        },
        () => List.filled_by(4, _ => bo.get("/files")),
      ),
    )

    for list in lists + [bo.get("/files")] {
      owners = List.filled_by(list.int_at("files.size"), i => list.text_at("files.{i}.owner"))
      expect owners.sorted() is ["bo"] | ["bo", "eve"]
    }
  })
}
