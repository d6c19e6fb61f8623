// Helpers for the tests that run the real server on a simulated network, disk and clock.
import json
import tasks
import server/scenarios { Reply, TestClient, anonymous, as_user, wait }
import ./main

const staff_token = "a-long-token-for-sam"

pub const staff_routes: List<(Text, Text)> = [
  ("GET", "/notices/flood/versions"),
  ("POST", "/notices/flood/versions"),
  ("PUT", "/notices/flood/versions/2/editions/map"),
  ("POST", "/notices/flood/versions/2/publish"),
  ("PATCH", "/notices/flood/versions/1"),
  ("DELETE", "/notices/flood/versions/1"),
  ("GET", "/responders"),
  ("POST", "/responders"),
  ("DELETE", "/responders/flood"),
  ("GET", "/budget"),
  ("PUT", "/budget"),
  ("GET", "/status"),
  ("GET", "/history"),
]

pub fn with_server(scene: fn()) { with_settings([], scene) }

pub fn with_settings(settings: [Str], scene: fn()) {
  tokens = "STAFF_TOKENS=sam:{staff_token}"
  scenarios.run(main.main, settings: [tokens[..]] + settings, scene)
}

pub fn with_key(name: Str, key: Str) -> TestClient {
  as_user(name).with_header("authorization", "Bearer {key}")
}

pub fn staff() -> TestClient { with_key("sam", staff_token) }

pub fn new_responder(name: Str) -> TestClient {
  reply = staff().post("/responders", json.object().put("name", name).finish())
  with_key("responder {name}", reply.text_at("key"))
}

// Returns the new draft's number.
pub fn new_draft(name: Str, urgency: Str = "critical", title: Str? = none) -> Int {
  body = json.object().put("title", title else "About {name}").put("urgency", urgency).finish()
  staff().post("/notices/{name}/versions", body).int_at("number")
}

pub fn upload(name: Str, number: Int, edition: Str, contents: Str) -> Reply {
  staff().put("/notices/{name}/versions/{number}/editions/{edition}", contents, :text)
}

pub fn publish_draft(name: Str, number: Int) -> Reply {
  staff().post("/notices/{name}/versions/{number}/publish", "")
}

// Publishes a new version, whose editions are each a name and the file's contents.
pub fn release(name: Str, editions: [(Str, Str)], urgency: Str = "critical") {
  number = new_draft(name, urgency)
  for (edition, contents) in editions {
    expect upload(name, number, edition, contents).status() == 201
  }

  expect publish_draft(name, number).status() == 200
}

// Returns the new draft's number.
pub fn new_draft_in(
  main_language: Str,
  name: Str,
  urgency: Str = "critical",
  title: Str? = none,
) -> Int {
  body = json.object().put("title", title else "About {name}").put("urgency", urgency)
  staff()
    .post("/notices/{name}/versions", body.put("language", main_language).finish())
    .int_at("number")
}

pub fn upload_in(language: Str, name: Str, number: Int, edition: Str, contents: Str) -> Reply {
  staff()
    .with_header("content-language", language)
    .call_with_bytes("PUT", "/notices/{name}/versions/{number}/editions/{edition}", contents)
}

// Adds an edition such as "text-es", which has this size and whose words are its own name.
pub fn add_edition(name: Str, number: Int, edition: Str, size: Int) {
  language = edition.cut('-').1 else panic("the edition's name has no language")
  expect upload_in(language, name, number, edition, numbered(edition, size)).status() == 201
}

// Publishes a new version, whose editions are as `add_edition` makes them.
pub fn release_in(
  main_language: Str,
  name: Str,
  editions: [(Str, Int)],
  urgency: Str = "critical",
) {
  number = new_draft_in(main_language, name, urgency)
  for (edition, size) in editions { add_edition(name, number, edition, size) }
  expect publish_draft(name, number).status() == 200
}

pub fn release_evac() {
  release_in("en", "evac", [
    ("map-en", 3_000_000),
    ("text-en", 2_000),
    ("map-es", 3_100_000),
    ("text-es", 2_300),
  ])
}

pub fn wishing(accept_language: Str) -> TestClient {
  anonymous().with_header("accept-language", accept_language)
}

pub fn in_browser(client: TestClient) -> TestClient {
  client.with_header("accept", "text/html,application/xhtml+xml,application/xml;q=0.9,*/*;q=0.8")
}

pub fn is_page(reply: Reply) -> Bool { reply.body.contains("Keep this page open") }

// For a download that races with one new version, which may cost it one retry.
pub fn get_past_correction(client: TestClient, path: Str) -> Reply {
  reply = client.get(path)
  if reply.status() == 503 { client.get(path) } else { reply }
}

// A HEAD names the edition on offer and its tag, and isn't demand. `name` may have a query.
pub fn look_at(name: Str, client: TestClient = anonymous()) -> Reply {
  client.call("HEAD", "/notices/{name}", "")
}

pub fn edition_or_retry(reply: Reply) -> Text {
  if reply.status() == 503 { "retry" } else { reply.header("notice-edition") }
}

pub fn on_offer(name: Str, client: TestClient = anonymous()) -> Text {
  edition_or_retry(look_at(name, client))
}

// Returns these fields of each row of a list in a reply to staff, as JSON without its quotes.
pub fn rows(path: Str, list: Str, fields: [Str]) -> List<Text> {
  reply = staff().get(path)
  List.filled_by(reply.int_at("{list}.size"), i => {
    fields.map(field => reply.json_at("{list}.{i}.{field}")).join(" ").replace("\"", "")
  })
}

// Oldest first.
pub fn history(fields: [Str]) -> List<Text> { rows("/history", "entries", fields).reversed() }

// Returns a file of `size` bytes that doesn't repeat itself, so a piece out of place shows.
pub fn numbered(word: Str, size: Int) -> Text {
  var text = ""
  while text.size < size { text.add("{word}{text.size} ") }
  text.truncate(size)
  text
}

// Returns a client that continues the download that `began` was the reply to.
pub fn resuming(client: TestClient, began: Reply, range: Str) -> TestClient {
  client.with_header("if-range", began.header("etag")).with_header("range", "bytes={range}")
}

pub fn put_budget(bytes_per_second: Int, responder_percent: Int) -> Reply {
  body = json.object().put("bytes_per_second", bytes_per_second)
  staff().put("/budget", body.put("responder_percent", responder_percent).finish())
}

pub fn set_budget(bytes_per_second: Int, responder_percent: Int) {
  expect put_budget(bytes_per_second, responder_percent).status() == 200
}

// A scene on a tenth of the first budget has its crowds and its larger files cut to match, and the
// scripts in slow/ have the same cases at their full size. The public's piece is 4,375 bytes.
pub fn set_tenth_budget() { set_budget(125_000, 30) }

// The public's share of that.
pub const tenth_share = 87_500

// Each client asks for the notice, and reads none of the reply. Their connections are numbered.
pub fn stall(name: Str, count: Int, first_number: Int = 0) {
  request = "GET /notices/{name} HTTP/1.1\r\nhost: localhost\r\n\r\n"
  _ = tasks.map_index(count, i => scenarios.write("{name} {first_number + i}", request, 0s))
  wait(1s)
}

// `at` is the time since the first request.
pub data Arrival { at: Duration, reply: Reply }

pub fn timed(ask: fn() -> Reply) -> Arrival {
  began = Clock.monotonic()
  reply = ask()
  Arrival { at: Clock.monotonic() - began, reply }
}

// Calls `ask` this many times a second, without waiting for the replies, and returns them all in
// the order that they were asked for. It's given each call's number.
pub fn steadily_timed(
  per_second: Int,
  time: Duration,
  ask: concurrent fn(Int) -> Reply,
) -> List<Arrival> {
  began = Clock.monotonic()
  tasks.map_index(per_second * time.seconds(), i => {
    wait(began + i * 1s / per_second - Clock.monotonic())
    reply = ask(i)
    Arrival { at: Clock.monotonic() - began, reply }
  })
}

pub fn steadily(per_second: Int, time: Duration, ask: concurrent fn() -> Reply) -> List<Reply> {
  steadily_timed(per_second, time, _ => ask()).map(arrival => arrival.reply)
}

// `header_text` has the status line, but not the two line breaks that end the headers.
pub fn size_of(reply: Reply) -> Int { reply.header_text.size + 4 + reply.bytes().size }

// Returns the bytes of the replies that carried an edition.
pub fn notice_bytes(arrivals: [Arrival]) -> Int {
  arrivals
    .map(each => each.reply)
    .filter(reply => reply.header_text.contains("notice-edition:") and not reply.body.is_empty())
    .sum(size_of)
}

// The most that `rate` allows in this time, with the credit of 0.1 s.
pub fn allowed_bytes(rate: Int, time: Duration) -> Int {
  (time + 100ms).micros() * rate / 1_000_000
}

pub fn expect_within(share: Int, arrivals: [Arrival]) {
  var total = 0
  for arrival in arrivals.sorted_by(each => each.at) {
    total += size_of(arrival.reply)
    expect total <= allowed_bytes(share, arrival.at)
  }
}
