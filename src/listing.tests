import tasks
import server/scenarios { anonymous }
import ./scene { new_draft, new_responder, put_budget, release, staff, with_server }

with scenarios

test "the list has each current notice, and no draft or withdrawn one" {
  with_server(() => {
    for name in ["flood", "flood", "fire"] { release(name, [("text", "Go")], "important") }
    for name in ["flood", "quake"] { _ = new_draft(name) }
    expect staff().delete("/notices/fire/versions/1").status() == 204

    listed = anonymous().get("/notices")
    expect listed.int_at("notices.size") == 1 and listed.int_at("notices.0.version") == 2
    expect listed.text_at("notices.0.title") == "About flood"
    expect listed.text_at("notices.0.urgency") == "important"
  })
}

test "a long list comes in pages" {
  with_server(() => {
    for i in 100..151 { release("street-{i}", [("text", "Go")]) }
    first = anonymous().get("/notices")
    expect first.int_at("notices.size") == 50
    expect anonymous().get("/notices?from={first.text_at("next")}").text_at("notices.0.name")
      == "street-150"
  })
}

test "a crowd for the list is held to the public's share" {
  with_server(() => {
    expect put_budget(10_000, 50).status() == 200
    medic = new_responder("medic")
    statuses = tasks.map_index(
      101,
      i => (if i == 100 { medic } else { anonymous() }).get("/notices").status(),
    )

    // Each costs 266 bytes, and 4.1 s of the share is 20,500. The last one in may overrun that.
    expect statuses[..100].count(status => status == 200) == 78 and statuses[100] == 200
  })
}
