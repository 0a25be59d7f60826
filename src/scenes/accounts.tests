// Joining, logging in and logging out. The code that a join may need is in join_code.tests.
import server/scenarios { anonymous, as_user, kill, start, wait }
import /src/main { with_server }
import ./helpers {
  credentials, is_refused, join, log_in, new_file, new_member, share, team_with_text, used,
}

with scenarios

test "a member can join and log in by a form" {
  with_server(() => {
    for route in ["/join", "/login"] {
      reply = anonymous().post(route, "name=ann&password=a+long+password", :form)
      expect used(as_user("ann").with_login(reply)) == 0
    }
  })
}

test "logging out ends that token and no other, even after a restart" {
  with_server(() => {
    first = team_with_text().ann
    second = as_user("ann").with_login(log_in("ann"))
    expect first.post("/logout", "").status() == 204
    expect first.get("/usage").status() == 401 and used(second) == 6

    kill()
    start([])
    expect first.get("/usage").status() == 401 and used(second) == 6
  })
}

test "a token lasts 30 days, even if it's in use" {
  with_server(() => {
    ann = new_member("ann")
    scenarios.move_clock(30 * 24h - 1h)
    expect ann.get("/usage").status() == 200
    scenarios.move_clock(2h)
    expect ann.get("/usage").status() == 401
  })
}

test "a member's 21st login ends their least recently used token" {
  with_server(() => {
    var clients = [new_member("ann")] + List.filled_by(19, _ => {
      wait(1h)
      as_user("ann").with_login(log_in("ann"))
    })

    expect used(clients[0]) == 0  // The second is now the least recently used.
    clients.push(as_user("ann").with_login(log_in("ann")))
    for i, client in clients {
      expect client.get("/usage").status() == if i == 1 { 401 } else { 200 }
    }
  })
}

test "a key doesn't repeat a join, a login or a logout" {
  with_server(() => {
    keyed = anonymous().with_header("idempotency-key", "k")
    expect keyed.post("/join", credentials("ann")).status() == 200
    expect is_refused(keyed.post("/join", credentials("ann")), 409, "taken")

    logins = List.filled_by(2, _ => keyed.post("/login", credentials("ann")))
    expect logins[0].text_at("token") != logins[1].text_at("token")

    ann = keyed.with_login(logins[0])
    expect List.filled_by(2, _ => ann.post("/logout", "").status()) == [204, 401]
  })
}

test "an email address is refused as a name, since nothing here can confirm it" {
  with_server(() => {
    refused = join("bo@example.com")
    expect refused.status() == 400 and refused.text_at("error") == "bad_name"
    expect log_in("bo@example.com").status() == 401
  })
}

// Each printable ASCII character and a few others, at the start, middle and end of a name.
fn odd_names() -> List<Text> {
  characters = List.filled_by(95, i => Char(u8(' ' + i))) + "éİß＠".char_list()
  characters.flat_map(it => ["{it}bo", "b{it}o.org", "bo{it}"])
}

test "whoever can join can be given a file by their name, and be removed" {
  with_server(() => {
    ann = new_member("ann")
    file = new_file(ann)
    var refused = 0
    for name in odd_names() {
      joined = join(name)
      if joined.status() != 200 {
        expect joined.text_at("error") is "bad_name" | "taken"
        refused += 1
        continue
      }

      (newcomer, in_path) = (as_user(name).with_login(joined), name.percent_encode())
      expect share(ann, file, in_path, "reader").status() == 204
        and newcomer.get(file).status() == 200
      expect ann.delete("{file}/members/{in_path}").status() == 204
      expect newcomer.get(file).status() == 404
    }

    // A third or so differ from another only in case.
    expect refused < odd_names().size / 2
  })
}
