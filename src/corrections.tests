// Scenes in which staff replace a notice while people are waiting for it.
import tasks
import server/scenarios { Reply, TestClient, anonymous, wait }
import ./catalog { Urgency }
import ./scene {
  expect_within, in_browser, is_page, new_draft, numbered, publish_draft, release, resuming,
  set_budget, set_tenth_budget, staff, steadily_timed, tenth_share, upload, with_server,
}

with scenarios

fn first_text() -> Text { numbered("old", 2_000) }

fn second_text() -> Text { numbered("new", 2_000) }

fn set_up() {
  release("evac", [("text", first_text())])
  expect upload("evac", new_draft("evac"), "text", second_text()).status() == 201
}

fn publish_second() { expect publish_draft("evac", 2).status() == 200 }

fn delete_first() {
  expect staff().delete("/notices/evac/versions/1").status() == 204
}

fn refreshes(reply: Reply) -> Bool {
  reply.status() == 503 and reply.header("refresh") == reply.header("retry-after")
}

test "browsers that are waiting when a notice is corrected get the new text or retry" {
  set_time_limit(2m)
  is_deleted = each(true, false)
  with_server(() => {
    set_tenth_budget()
    set_up()
    began = Clock.monotonic()
    (arrivals, published_at) = tasks.all(
      () => steadily_timed(80, 25s, _ => in_browser(anonymous()).get("/notices/evac")),
      () => {
        wait(15s)
        publish_second()
        at = Clock.monotonic() - began
        if is_deleted { delete_first() }
        at
      },
    )

    for each in arrivals {
      expect each.reply.body == second_text()
        or (each.reply.body == first_text() and each.at <= published_at + 10ms)
        or refreshes(each.reply)
    }

    expect arrivals.any(each => each.reply.body == second_text())
    expect_within(tenth_share, arrivals)
  })
}

// Sixty people begin a map, so the client is still waiting when `change` comes.
fn changed_while_waiting(client: TestClient, change: concurrent fn()) -> Reply {
  release("big", [("map", numbered("map", 3_000_000))])
  tasks.all(
    () => {
      wait(3s)
      client.get("/notices/evac")
    },
    () => tasks.map_index(60, _ => anonymous().with_timeout(8s).get("/notices/big")),
    () => {
      wait(3500ms)
      change()
    },
  ).0
}

test "a browser that's waiting when a new version comes gets the retry page" {
  with_server(() => {
    set_up()
    reply = changed_while_waiting(in_browser(anonymous()), publish_second)
    expect refreshes(reply) and is_page(reply)
  })
}

fn expect_one_request_as_richest() {
  status = staff().get("/status")
  expect status.text_at("public.notices.1.name") == "evac"
  expect status.json_at("public.notices.1.requests")
    == `{"richest":1,"lighter_for_demand":0,"lighter_for_queue":0,"lighter_for_streams":0,`
      + `"resumed":0,"told_to_retry":0,"retry_for_streams":0}`
}

test "that page has the new title, and the status counts the request once, as it was let in" {
  with_server(() => {
    for title in ["Stay home", "Leave now"] {
      expect upload("evac", new_draft("evac", title: title), "text", first_text()).status() == 201
    }

    expect publish_draft("evac", 1).status() == 200
    reply = changed_while_waiting(in_browser(anonymous()), () => {
      publish_second()
      wait(2s)
      expect_one_request_as_richest()
    })

    expect refreshes(reply) and is_page(reply)
    expect reply.body.contains("Leave now") and not reply.body.contains("Stay home")
    wait(2s)
    expect_one_request_as_richest()
  })
}

test "a browser that's waiting when the notice is withdrawn gets 404" {
  with_server(() => {
    set_up()
    expect changed_while_waiting(in_browser(anonymous()), delete_first).status() == 404
  })
}

test "a resume that's waiting outlasts a new version, and gets 410 if its own is deleted" {
  is_deleted = each(true, false)
  with_server(() => {
    set_up()
    client = resuming(anonymous(), anonymous().get("/notices/evac"), "100-")
    reply = changed_while_waiting(client, () => {
      if is_deleted { delete_first() } else { publish_second() }
    })

    expect if is_deleted { reply.status() == 410 } else { reply.body == first_text()[100..] }
  })
}

type Change = publish | publish_and_delete | delete_and_publish | delete

fn Change.make(self) {
  if self is :delete | :delete_and_publish { delete_first() }
  if self is not :delete { publish_second() }
  if self is :publish_and_delete { delete_first() }
}

type FileSize = Int where 1 <= it <= 3_000
type Millisecond = Int where 0 <= it <= 3_000

// Returns what has arrived on the connection and hasn't been read yet.
fn unread(connection: Int) -> Text { scenarios.write_bytes("{connection}", [], 1ms).body }

// A piece is 500 bytes here, so downloads wait at every stage: for a place, in the queue and for a
// turn.
test "whenever a notice is replaced, no new download begins with the old version afterward" (
  change: Change,
  after: Millisecond,
  size: FileSize,
  urgency: Urgency,
  is_responder: Bool,
  has_range: Bool,
) {
  set_time_limit(5m)
  with_server(() => {
    set_budget(20_000, 50)
    release("evac", [("text", numbered("old", size))], urgency.name)
    expect upload("evac", new_draft("evac"), "text", numbered("new", size)).status() == 201
    key = staff().post("/responders", `{"name":"medic"}`).text_at("key")
    request = "GET /notices/evac HTTP/1.1\r\nhost: localhost\r\naccept: text/html\r\n"
      + (if is_responder { "authorization: Bearer {key}\r\n" } else { "" })
      + (if has_range { "range: bytes=0-\r\n\r\n" } else { "\r\n" })
    at_once = tasks.map_index(60, i => scenarios.write_bytes("{i}", request, 0s).body)

    wait(after * 1ms)
    change.make()
    has_begun = tasks.map_index(60, i => not (at_once[i] + unread(i)).is_empty())
    wait(15s)
    for i in 0..60 {
      if has_begun[i] { continue }
      reply = unread(i)
      if reply.starts_with("HTTP/1.1 404") {
        expect change is :delete | :delete_and_publish
      } else {
        expect reply.contains("notice-version: 2")
          or (reply.starts_with("HTTP/1.1 503") and reply.contains("refresh:") != has_range)
      }
    }
  })
}
