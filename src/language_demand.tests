// Scenes in which the languages of one notice share the link.
import tasks
import server/scenarios { TestClient, anonymous, kill, start, wait }
import ./scene {
  new_responder, release, release_evac, release_in, resuming, staff, wishing, with_server,
}

with scenarios

// Each counts as demand for a whole edition, and thirty maps are more than the share.
fn thirty_ask(client: TestClient, name: Str = "evac") {
  _ = tasks.map_index(30, _ => client.with_header("range", "bytes=0-0").get("/notices/{name}"))
}

fn on_offer(language: Str, client: TestClient = anonymous()) -> Text {
  client.call("HEAD", "/notices/evac?lang={language}", "").header("notice-edition")
}

// Returns these fields of each row of a list in a reply to staff, as JSON without its quotes.
fn rows(path: Str, list: Str, fields: [Str]) -> List<Text> {
  reply = staff().get(path)
  List.filled_by(reply.int_at("{list}.size"), i => {
    fields.map(field => reply.json_at("{list}.{i}.{field}")).join(" ").replace("\"", "")
  })
}

fn history() -> List<Text> {
  rows("/history", "entries", ["notice", "language", "event", "offered"]).reversed()
}

fn status() -> List<Text> {
  rows("/status", "public.notices", ["name", "language", "richest", "offered"])
}

test "a surge in one language lowers only that one's ceiling, and a restart keeps it so" {
  with_server(() => {
    release_evac()
    thirty_ask(wishing("es"))
    wait(3s)
    for _ in 0..2 {
      expect history() == ["evac es reduced text-es"]
      expect status() == ["evac es map-es text-es"]
      expect on_offer("es") == "text-es" and on_offer("en") == "map-en"
      kill()
      start([])
    }
  })
}

test "languages that are reduced in the same second each have an entry and a row" {
  with_server(() => {
    release_evac()
    release("flood", [("map", "m".repeat(1_000_000)), ("text", "Go")])
    _ = tasks.all(
      () => thirty_ask(wishing("fr")),
      () => thirty_ask(wishing("es-MX")),
      () => thirty_ask(wishing("es"), "flood"),
    )

    wait(3s)
    expect history()
      == ["evac en reduced text-en", "evac es reduced text-es", "flood null reduced text"]
    expect Set.of(rows("/history", "entries", ["at"])).size == 1
    expect status() == ["evac en map-en text-en", "evac es map-es text-es", "flood null map text"]
    expect rows("/status", "public.notices", ["requests.richest"]) == ["30", "30", "30"]
  })
}

test "a request counts at its own language's sizes" {
  with_server(() => {
    release_in("en", "evac", [("map-en", 3_000_000), ("map-es", 800_000), ("text-es", 2_300)])
    thirty_ask(wishing("es"))
    wait(3s)
    expect history() == [] and status() == ["evac es map-es map-es"]
  })
}

test "ceilings carry over to a new version by language" {
  with_server(() => {
    release_evac()
    thirty_ask(wishing("es"))
    wait(3s)
    release_in("es", "evac", [
      ("map-en", 9_000),
      ("text-en", 10),
      ("map-es", 9_000),
      ("text-es", 10),
    ])
    for _ in 0..2 {
      expect on_offer("es") == "text-es" and on_offer("en") == "map-en"
      wait(2s)
    }
  })
}

// The responders' share is 11,250,000 bytes in 30 s, which is three of the maps and not four.
test "resumes of a language that's gone still count, at the notice's urgency" {
  set_time_limit(2m)
  with_server(() => {
    release_evac()
    medic = new_responder("medic")
    began = medic.call("HEAD", "/notices/evac?lang=es", "")
    release_in("en", "evac", [("map-en", 3_000_000), ("text-en", 2_000)])
    for _ in 0..3 {
      expect resuming(medic, began, "1-").get("/notices/evac").header("content-language") == "es"
      expect staff().get("/status").int_at("responders.notices.size") == 0
    }

    _ = medic.with_header("range", "bytes=0-0").get("/notices/evac")
    wait(2s)
    expect on_offer("en", medic) == "text-en"
  })
}
