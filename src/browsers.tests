// Scenes of what a browser gets when it's told to retry.
import html
import tasks
import server/scenarios { Reply, TestClient, anonymous, wait }
import ./scene {
  add_edition, edition_or_retry, history, in_browser, new_draft_in, new_responder, numbered,
  publish_draft, release, release_in, resuming, set_budget, staff, wishing, with_server,
}

with scenarios

fn browser() -> TestClient { in_browser(anonymous()) }

// Returns the draft's number.
fn draft_roads(title: Str) -> Int {
  number = new_draft_in("en", "roads", "routine", title)
  add_edition("roads", number, "text-en", 900)
  add_edition("roads", number, "text-es", 1_000)
  number
}

fn with_notices(scene: fn()) {
  with_server(() => {
    expect publish_draft("roads", draft_roads("Roads closed")).status() == 200
    release("evac", [("map", numbered("map", 3_000_000))])
    scene()
  })
}

// Sixty clients begin the map at once, and hang up after `time`. `steps` begins 3 s after they do.
fn in_crowd(client: TestClient, time: Duration, steps: concurrent fn()) {
  _ = tasks.all(
    () => tasks.map_index(60, _ => client.with_timeout(time).get("/notices/evac")),
    () => {
      wait(3s)
      steps()
    },
  )
}

fn while_busy(steps: concurrent fn()) { with_notices(() => in_crowd(anonymous(), 20s, steps)) }

// Returns each of the page's tags, and the text between them.
fn outline(page: Str) -> Text {
  html.tokens(page)
    .map(token => match token {
      :start(tag) => "[{tag.name}]"
      :end(name) => "[/{name}]"
      :text(text) => text
      :comment(_) => ""
    })
    .join("")
}

fn expect_page(reply: Reply, title: Str) {
  seconds = reply.header("retry-after")
  expect reply.status() == 503 and seconds.to_int() is some(number) and number > 0
  expect reply.header("content-type") == "text/html; charset=utf-8"
  expect reply.header("cache-control") == "no-store" and reply.header("refresh") == seconds
  advice = "We're very busy. Keep this page open, and it will try again in {seconds} seconds."
  expect outline(reply.body) == "[meta][link][p]{title}[/p][p]{advice}[/p]"
}

fn has_refresh(reply: Reply) -> Bool { reply.header_text.contains("refresh:") }

fn expect_json(reply: Reply, body: Str = `{"error":"busy"}`) {
  expect reply.status() == 503 and reply.header("content-type") == "application/json"
  expect reply.body == body and not has_refresh(reply)
}

test "a browser gets a page with the title and the time, which counts as a retry time" {
  while_busy(() => {
    reply = browser().get("/notices/roads")
    expect_page(reply, "Roads closed")
    expect reply.body.contains("width=device-width") and reply.body.contains("rel=icon href=data:,")

    wait(2s)
    status = staff().get("/status")
    expect status.text_at("public.notices.1.name") == "roads"
    expect status.text_at("public.notices.1.language") == "en"
    expect status.int_at("public.notices.1.requests.told_to_retry") == 1
  })
}

test "only a client that names text/html gets the page" {
  while_busy(() => {
    for accept in ["TEXT/HTML", "application/json, text/html;q=0.1", ";;, text/html"] {
      expect_page(anonymous().with_header("accept", accept).get("/notices/roads"), "Roads closed")
      wait(1s)
    }

    expect_json(anonymous().get("/notices/roads"))
    for accept in ["*/*", "text/*", "application/json", "text/html;q=0"] {
      wait(1s)
      expect_json(anonymous().with_header("accept", accept).get("/notices/roads"))
    }
  })
}

test "Accept may come on several lines, and beside bytes that aren't text" {
  while_busy(() => {
    request = concat([
      "GET /notices/roads HTTP/1.1\r\nhost: localhost\r\naccept: text/",
      [0xf1],
      "\r\naccept: text/html\r\n\r\n",
    ])

    expect scenarios.write_bytes("reader", request, 1s).contains("Roads closed")
  })
}

test "a browser's HEAD, resume, range and request for a missing notice get no page" {
  with_notices(() => {
    began = anonymous().get("/notices/roads")
    in_crowd(anonymous(), 10s, () => {
      expect_json(browser().call("HEAD", "/notices/roads", ""), "")
      wait(1s)
      expect_json(resuming(browser(), began, "100-").get("/notices/roads"))
      wait(1s)
      expect_json(browser().with_header("range", "bytes=0-99").get("/notices/roads"))
      wait(1s)
      missing = browser().get("/notices/fire")
      expect missing.status() == 404 and not has_refresh(missing)
      expect missing.body == anonymous().get("/notices/fire").body
    })
  })
}

test "the page has the current version's title, and never as markup" {
  while_busy(() => {
    title = `<b>Río & "Main"</b> closed`
    number = draft_roads(title)
    expect_page(browser().get("/notices/roads"), "Roads closed")
    expect publish_draft("roads", number).status() == 200
    wait(1s)
    expect_page(browser().get("/notices/roads"), title)
  })
}

test "a browser that asks again after the crowd has gone gets the notice in its language" {
  with_notices(() => {
    in_crowd(anonymous(), 4s, () => {
      expect_page(browser().get("/notices/roads?lang=es"), "Roads closed")
    })

    wait(5s)
    reply = browser().get("/notices/roads?lang=es")
    expect reply.status() == 200 and reply.body == numbered("text-es", 1_000)
    expect not has_refresh(reply)
  })
}

test "a responder's browser gets the page only when responders are busy" {
  while_busy(() => {
    medic = new_responder("medic")
    reply = in_browser(medic).get("/notices/roads")
    expect reply.status() == 200 and reply.body == numbered("text-en", 900)
    in_crowd(medic, 5s, () => expect_page(in_browser(medic).get("/notices/roads"), "Roads closed"))
  })
}

test "a crowd of browsers whose pages are left open all get the notice in their own language" {
  with_server(() => {
    set_budget(20_000, 50)
    expect publish_draft("roads", draft_roads("Roads closed")).status() == 200
    tries = tasks.map_index(100, i => {
      language = if i % 2 == 0 { "en" } else { "es" }
      var reply = browser().get("/notices/roads?lang={language}"), count = 1
      while reply.status() == 503 {
        wait((reply.header("refresh").to_int() else panic("Refresh isn't a number")) * 1s)
        reply = browser().get("/notices/roads?lang={language}")
        count += 1
      }

      expect reply.header("notice-edition") == "text-{language}"
      count
    })

    expect tries.count(count => count > 1) > 50
  })
}

// A more urgent crowd lengthens the queue, and one of the reader's editions is itself HTML.
test "at any load, a browser gets the edition and the language that another client would" {
  (crowd, edition) = each((0, "map-es"), (8, "page-es"), (15, "text-es"), (60, "retry"))
  reader = each(wishing("es"), in_browser(wishing("es")))
  with_server(() => {
    set_budget(20_000, 50)
    release("atlas", [("text", numbered("at", 500))])
    release_in(
      "en",
      "evac",
      [("map-en", 9_000), ("map-es", 30_000), ("text-es", 1_000)],
      "important",
    )
    uploader =
      staff().with_header("content-type", "text/html").with_header("content-language", "es")
    path = "/notices/evac/versions/1/editions/page-es"
    expect uploader.call_with_bytes("PUT", path, numbered("page", 4_000)).status() == 201

    (_, reply) = tasks.all(
      () => tasks.map_index(crowd, _ => anonymous().get("/notices/atlas")),
      () => {
        wait(10ms)
        reader.get("/notices/evac")
      },
    )

    expect edition_or_retry(reply) == edition
  })
}

test "a page counts in the history as any retry time does" {
  client = each(anonymous(), browser())
  while_busy(() => {
    expect client.get("/notices/roads").status() == 503
    wait(40s)
    expect history(["notice"]).last() == "roads"
    expect history(["why"]).last() is some(why) and why.ends_with("and 1 a time to retry.")
  })
}
