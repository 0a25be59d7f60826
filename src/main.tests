// These tests run the real server on a simulated network, disk and clock.
import server/access_test { Customer }
import server/request_search
import server/scenarios { TestClient, anonymous, as_user }

fn with_server(scenario: fn()) { scenarios.run(main, scenario) }

fn enter(route: Str, name: Str) -> TestClient {
  as_user(name).with_login(anonymous().post(route, "name={name}&password={name}+password", :form))
}

fn sign_up(name: Str) -> TestClient { enter("/join", name) }

test "a member creates a file, which needs a name" with scenarios {
  with_server(() => {
    ann = sign_up("ann")
    created = ann.post("/files", `{"name":"disk.img"}`)
    expect created.status() == 201 and created.text_at("name") == "disk.img"
    expect ann.post("/files", `{"name":""}`).status() == 400
    expect anonymous().post("/files", `{"name":"disk.img"}`).status() == 401
  })
}

// The next two tests find each route by themselves, starting from this customer.
fn set_up_customer(name: Str) -> Customer {
  (owner, spare) = (sign_up(name), enter("/login", name))
  Customer { people: [owner], leavers: [(spare, spare.new_request("POST", "/logout", ""))] }
}

test "each route keeps customers apart" with scenarios {
  set_time_limit(5m)
  access_test.run(with_server, set_up_customer)
}

test "no sequence of requests breaks a rule" (seed: request_search.Seed) with scenarios {
  request_search.run(with_server, seed, set_up_customer)
}
