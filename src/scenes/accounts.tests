// Joining, logging in and logging out. The code that a join may need is in join_code.tests.
import server/scenarios { anonymous, as_user, kill, start }
import /src/main { with_server }
import ./helpers { join, log_in, new_file, new_member, share, team_with_text, used }

with scenarios

test "a member can join and log in by a form" {
  with_server(() => {
    for route in ["/join", "/login"] {
      reply = anonymous().post(route, "name=ann&password=a+long+password", :form)
      expect used(as_user("ann").with_login(reply)) == 0
    }
  })
}

test "logging out ends that token and no other, even after a restart" {
  with_server(() => {
    first = team_with_text().ann
    second = as_user("ann").with_login(log_in("ann"))
    expect first.post("/logout", "").status() == 204
    expect first.get("/usage").status() == 401 and used(second) == 6

    kill()
    start([])
    expect first.get("/usage").status() == 401 and used(second) == 6
  })
}

test "an email address is refused as a name, since nothing here can confirm it" {
  with_server(() => {
    refused = join("bo@example.com")
    expect refused.status() == 400 and refused.text_at("error") == "bad_name"
    expect log_in("bo@example.com").status() == 401
  })
}

// Each printable ASCII character and a few others, at the start, middle and end of a name.
fn odd_names() -> List<Text> {
  characters = List.filled_by(95, i => Char(u8(' ' + i))) + "éİß＠".char_list()
  characters.flat_map(it => ["{it}bo", "b{it}o.org", "bo{it}"])
}

test "whoever can join can be given a file by their name, and be removed" {
  with_server(() => {
    ann = new_member("ann")
    file = new_file(ann)
    var refused = 0
    for name in odd_names() {
      joined = join(name)
      if joined.status() != 200 {
        expect joined.text_at("error") is "bad_name" | "taken"
        refused += 1
        continue
      }

      (newcomer, in_path) = (as_user(name).with_login(joined), name.percent_encode())
      expect share(ann, file, in_path, "reader").status() == 204
        and newcomer.get(file).status() == 200
      expect ann.delete("{file}/members/{in_path}").status() == 204
      expect newcomer.get(file).status() == 404
    }

    // A third or so differ from another only in case.
    expect refused < odd_names().size / 2
  })
}
