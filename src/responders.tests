import json
import server/scenarios { anonymous, count_writes_containing, kill, start }
import ./main
import ./scene { new_responder, staff, with_key, with_server }

with scenarios

// A responder is known but isn't staff, so a staff route tells a good key from a bad one.
test "a key works until it's revoked, and only its hash is saved" {
  with_server(() => {
    key = staff().post("/responders", `{"name":"medic-1"}`).text_at("key")
    expect staff().post("/responders", `{"name":"medic-1"}`).status() == 409
    expect count_writes_containing(key) == 0 and count_writes_containing("medic-1") > 0
    kill()
    start([])

    expect with_key("medic-1", key).get("/responders").status() == 403
    expect staff().get("/responders").text_at("responders.0.issued_by") == "sam"
    expect staff().delete("/responders/medic-1").status() == 204
    expect with_key("medic-1", key).get("/responders").status() == 401
    expect staff().delete("/responders/medic-1").status() == 404
  })
}

test "responders come in pages of 200, in order of name" {
  with_server(() => {
    for i in 0..=200 { _ = new_responder("r{i.zero_pad(3)}") }
    first = staff().get("/responders")
    expect first.int_at("responders.size") == 200
    for i in 0..200 {
      expect first.text_at("responders.{i}.name") == "r{i.zero_pad(3)}"
    }

    rest = staff().get("/responders?from={first.text_at("next")}")
    expect rest.int_at("responders.size") == 1 and rest.text_at("responders.0.name") == "r200"
    expect not rest.body.contains("next")
  })
}

test "only staff issue keys, even to a responder with a staff member's name" {
  with_server(() => {
    expect anonymous().post("/responders", `{"name":"me"}`).status() == 401
    expect new_responder("sam").post("/responders", `{"name":"me"}`).status() == 403
  })
}

test "a name that no path could revoke is refused" {
  with_server(() => {
    for body in [`{"name":"."}`, `{"name":".."}`, `{"name":"a/b"}`, `{"name":""}`] {
      expect staff().post("/responders", body).status() == 400
    }
  })
}

test "the server doesn't start if a staff member's name would pass for a responder's" {
  (name, starts) = each(("responder:medic", false), ("responder", true), ("duty:sam", true))
  tokens = json.object().put("a-long-token-for-sam", name).finish()
  scenarios.run(main.main, autostart: false, settings: ["STAFF_TOKENS={tokens}"], () => {
    since = scenarios.checkpoint()
    _ = scenarios.start_command("")
    scenarios.wait(5s)
    expect since.exit_codes() == if starts { [] } else { [1] }
    expect since.was_logged("can't begin with responder:") == not starts
  })
}
