import json
import tasks
import server/scenarios { anonymous, wait }
import ./scene {
  in_browser, new_draft, new_draft_in, new_responder, numbered, publish_draft, release, set_budget,
  staff, upload_in, with_server,
}

with scenarios

test "the list has each current notice, and no draft or withdrawn one" {
  with_server(() => {
    for name in ["flood", "flood", "fire"] { release(name, [("text", "Go")], "important") }
    for name in ["flood", "quake"] { _ = new_draft(name) }
    expect staff().delete("/notices/fire/versions/1").status() == 204

    listed = anonymous().get("/notices")
    expect listed.int_at("notices.size") == 1 and listed.int_at("notices.0.version") == 2
    expect listed.text_at("notices.0.title") == "About flood"
    expect listed.text_at("notices.0.urgency") == "important"
  })
}

test "a long list comes in pages" {
  with_server(() => {
    for i in 100..151 { release("street-{i}", [("text", "Go")]) }
    first = anonymous().get("/notices")
    expect first.int_at("notices.size") == 50
    expect anonymous().get("/notices?from={first.text_at("next")}").text_at("notices.0.name")
      == "street-150"
  })
}

test "a crowd for the list is held to the public's share" {
  with_server(() => {
    set_budget(10_000, 50)
    medic = new_responder("medic")
    statuses = tasks.map_index(
      101,
      i => (if i == 100 { medic } else { anonymous() }).get("/notices").status(),
    )

    // Each costs 266 bytes, so 4 begin within 0.1 s and the credit. The allowance lets in one more.
    expect statuses[..100].count(status => status == 200) == 5 and statuses[100] == 200
  })
}

test "browsers that are turned away from the list get JSON, and never a page" {
  with_server(() => {
    set_budget(10_000, 50)
    replies = tasks.map_index(100, _ => in_browser(anonymous()).get("/notices"))
    refused = replies.filter(reply => reply.status() != 200)
    expect 0 < refused.size < 100
    for reply in refused {
      expect reply.status() == 503 and reply.body == `{"error":"busy"}`
      expect reply.header("retry-after").to_int() is some(seconds) and seconds > 0
      expect not reply.header_text.contains("refresh:")
    }
  })
}

test "some people still get the list in a long line of retry replies" {
  with_server(() => {
    set_budget(50_000, 30)
    release("flood", [("text", numbered("go", 1_000))])
    (notices, lists) = tasks.all(
      () => tasks.map_index(500, _ => anonymous().get("/notices/flood").status()),
      () => {
        wait(1s)
        tasks.map_index(100, _ => anonymous().get("/notices").status())
      },
    )

    // Each counts as about 640 bytes, and 2 s of the allowance is 2,916. The last may overrun that.
    expect notices.has(503) and lists.count(status => status == 200) == 5
  })
}

test "the list gives each notice's languages once, with the main one first" {
  with_server(() => {
    release("bins", [("text", "Tuesday")])
    number = new_draft_in("ES", "evac")
    for i, tag in ["zh-Hant", "es", "en", "zh-Hans", "en"] {
      expect upload_in(tag, "evac", number, "text-{i}", "Go").status() == 201
    }

    expect publish_draft("evac", number).status() == 200
    listed = anonymous().get("/notices")
    expect listed.json_at("notices.0.languages") == "[]"
    expect listed.json_at("notices.1.languages") == `["es","en","zh-hans","zh-hant"]`
  })
}

// Each character of the titles takes six bytes in JSON.
test "the largest page of the list is sent, or gets a retry time, when the line is long" {
  set_time_limit(2m)
  with_server(() => {
    tags = List.filled_by(64, i => "abcdefgh-abcdefgh-abcdefgh-{i.zero_pad(8)}")
    draft = json.object()
      .put("title", "\u{1}".repeat(200))
      .put("urgency", "routine")
      .put("language", tags[0])
      .finish()
    for i in 0..50 {
      name = "{i}".pad_end(80, '_')
      expect staff().post("/notices/{name}/versions", draft).status() == 201
      for tag in tags { expect upload_in(tag, name, 1, tag, "Go").status() == 201 }
      expect publish_draft(name, 1).status() == 200
    }

    set_budget(100_000, 30)
    (_, lists) = tasks.all(
      () => tasks.map_index(100, _ => anonymous().get("/notices/missing")),
      () => {
        wait(10ms)
        tasks.map_index(2, _ => anonymous().get("/notices"))
      },
    )

    expect lists.map(reply => reply.status()).sorted() == [200, 503]
    expect lists.any(reply => reply.body.size > 180_000 and reply.int_at("notices.size") == 50)
  })
}
