// Who may join while JOIN_CODE is set, and that the code stays secret (rule 8).
import json
import tasks
import server/scenarios { Reply, anonymous, as_user, start }
import /src/main { with_server }
import ./helpers {
  bytes_of, credentials, is_refused, join, log_in, new_file, new_member, send, share, with_field,
  write,
}

with scenarios

const team_code = "correct horse battery"

fn with_code(scene: fn()) { with_server(["JOIN_CODE={team_code}"], scene) }

// `code` is in JSON, so it needn't be text.
fn join_with_json(name: Str, code: Str) -> Reply {
  anonymous().post("/join", with_field(credentials(name), "code", code))
}

fn is_bad_code(reply: Reply) -> Bool { is_refused(reply, 403, "bad_code") }

test "with no code set, anyone may join, and a code is ignored" {
  with_server(() => {
    joined = join_with_json("Ann", each(`"anything"`, `""`, `"\u0000"`, "7", "null", "[]"))
    expect joined.status() == 200
      and as_user("Ann").with_login(joined).get("/usage").status() == 200
  })
}

test "with a code set, only exactly that text makes an account" {
  with_code(() => {
    near_misses = [
      "",
      "correct horse batter",
      "correct horse battery ",
      " correct horse battery",
      "Correct horse battery",
      "correct horse battery\n",
      "correct horse battery\0",
    ]
    for code in near_misses { expect is_bad_code(join("bo", code)) }
    for code in ["7", "null", "true", "\{}", `["correct horse battery"]`] {
      expect is_bad_code(join_with_json("bo", code))
    }

    expect is_bad_code(join("bo"))
    expect log_in("bo").status() == 401 and log_in("bo").body == log_in("nobody").body
    expect join("bo", team_code).status() == 200 and log_in("bo").status() == 200
  })
}

test "a number isn't a code, even with the right digits" {
  with_server(["JOIN_CODE=1234567890123456"], () => {
    expect is_bad_code(join_with_json("bo", "1234567890123456"))
    expect join("bo", "1234567890123456").status() == 200
  })
}

test "a form needs the code too" {
  with_code(() => {
    form = "name=bo&password=a+long+password"
    for code in ["", "&code=", "&code=wrong", "&code=%ff"] {
      expect is_bad_code(anonymous().post("/join", form + code, :form))
    }

    expect anonymous().post("/join", "{form}&code=correct+horse+battery", :form).status() == 200
  })
}

test "a body that has no fields has no code, which only matters if one is set" {
  with_server(() => {
    (body, kind) = (each("[]", "7", "\{", "", "words"), each(scenarios.BodyType.all))
    refused = anonymous().post("/join", body, kind)
    expect refused.status() == 400 and refused.text_at("error") == "bad_name"

    start(["JOIN_CODE={team_code}"])
    expect is_bad_code(anonymous().post("/join", body, kind))
  })
}

test "a bad code is refused before the name or the password is looked at" {
  with_code(() => {
    _ = join("Ann", team_code)
    refusal = join("bo", "wrong").body
    cases = [
      ("ann", "a long password", 409, "taken"),
      ("bo@example.com", "a long password", 400, "bad_name"),
      ("cy", "x", 400, "bad_password"),
    ]
    for (name, password, status, why) in cases {
      stranger = join(name, "wrong", password)
      expect is_bad_code(stranger) and stranger.body == refusal
      colleague = join(name, team_code, password)
      expect colleague.status() == status and colleague.text_at("error") == why
    }

    for body in ["\{}", `{"name":7,"code":"wrong"}`, `{"name":"cy","code":"wrong"}`] {
      expect anonymous().post("/join", body).body == refusal
    }
  })
}

test "strangers who try at the same time neither get in nor keep a colleague out" {
  with_code(() => {
    codes = ["wrong", team_code, ""]
    statuses = simulate(only: [], () => tasks.map_index(3, i => join("bo", codes[i]).status()))
    expect statuses == [403, 200, 403]
  })
}

test "setting, changing and removing the code leaves accounts, tokens and files alone" {
  with_server(() => {
    ann = new_member("Ann")
    file = new_file(ann)
    _ = send(ann, file, 0, [write(0, "abc")])

    start(["JOIN_CODE={team_code}"])
    expect is_bad_code(join("bo")) and log_in("Ann").status() == 200
    bo = new_member("bo", team_code)
    expect share(ann, file, "bo", "reader").status() == 204

    start(["JOIN_CODE=0123456789abcdef"])
    expect is_bad_code(join("dee", team_code))
    expect join("dee", "0123456789abcdef").status() == 200
    expect bytes_of(bo, file) == "abc"

    start(["JOIN_CODE="])  // In a scene, this unsets it.
    expect join("fay").status() == 200 and bytes_of(bo, file) == "abc"
    for name in ["Ann", "bo", "dee"] { expect log_in(name).status() == 200 }
  })
}

test "no code, right or wrong, reaches a reply, the log or the disk" {
  with_server(autostart: false, () => {
    since = scenarios.checkpoint()
    start(["JOIN_CODE={team_code}"])
    codes = [team_code, "a mistaken code"]
    for code in codes {
      keyed = anonymous().with_header("idempotency-key", "key")
      body = with_field(credentials("colleague"), "code", json.quote(code))
      replies = [
        keyed.post("/join", body),
        keyed.post("/join", body),
        keyed.post("/join", body.trim_suffix("}")),
        join("colleague", code),
        join("bo@example.com", code),
        join("cy", code, "x"),
        join_with_json("cy", "\{\"{code}\":1}"),
      ]
      for reply in replies { expect not reply.contains(code) }
    }

    scenarios.send_sigterm()
    expect since.was_logged("POST /join") and scenarios.count_writes_containing("colleague") > 0
    for code in codes {
      expect since.places_reached(code) == [] and not since.output().contains(code)
      expect scenarios.count_writes_containing(code) == 0
    }
  })
}
