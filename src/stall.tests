// Scenes in which downloaders stop reading, and so hold streams while the link is idle.
import tasks
import server/scenarios { anonymous, wait }
import ./catalog { Urgency }
import ./scene {
  history, new_responder, numbered, release, resuming, set_budget, staff, stall, with_server,
}

with scenarios

// A scene's server has 4,096 streams, and the public may hold half of those for downloads.
const more_than_fit = 2_100

fn map() -> Text { numbered("map", 200_000) }

fn text() -> Text { numbered("go", 1_500) }

// On this budget there's never a queue. Each urgency has a notice that's only a map, and one that's
// only text.
fn set_up() {
  set_budget(100_000_000_000, 30)
  for urgency in Urgency.all {
    release("{urgency.name}-map", [("map", map())], urgency.name)
    release("{urgency.name}-text", [("text", text())], urgency.name)
  }
}

fn status_of(name: Str) -> Int { anonymous().get("/notices/{name}").status() }

// The connection is named "medic".
fn stall_responder(name: Str) {
  key = staff().post("/responders", `{"name":"medic"}`).text_at("key")
  request = "GET /notices/{name} HTTP/1.1\r\nhost: localhost\r\nauthorization: Bearer {key}"
  _ = scenarios.write("medic", "{request}\r\n\r\n", 0s)
}

test "a stalled crowd leaves streams for each more urgent notice, plain text and responders" {
  stalled = each(Urgency.all)
  with_server(() => {
    set_up()
    medic = new_responder("medic")
    stall("{stalled.name}-map", more_than_fit)
    for urgency in Urgency.all {
      rank = Int(urgency) - Int(stalled)
      expect status_of("{urgency.name}-map") == if rank > 0 { 200 } else { 503 }
      expect status_of("{urgency.name}-text") == if rank >= 0 { 200 } else { 503 }
      expect medic.get("/notices/{urgency.name}-map").body == map()
    }

    expect anonymous().get("/notices").status() == 200
  })
}

test "beside a stalled crowd, another map gets in while under 8 of the public are downloading it" {
  with_server(() => {
    set_up()
    release("shelters", [("map", map())])
    stall("critical-map", more_than_fit)
    stall("shelters", 7)
    stall_responder("shelters")
    expect anonymous().get("/notices/shelters").body == map()

    stall("shelters", 1, 7)
    expect status_of("shelters") == 503
    scenarios.close("shelters 0")
    wait(1s)
    expect status_of("shelters") == 200
  })
}

test "a few who stall on each of many maps leave streams for plain text and more urgent notices" {
  stalled = each(Urgency.all)
  with_server(() => {
    set_up()
    for i in 0..40 { release("zone-{i}", [("map", map())], stalled.name) }
    stall("{stalled.name}-map", more_than_fit)
    _ = tasks.map_index(40, i => stall("zone-{i}", 8))
    for urgency in Urgency.all {
      rank = Int(urgency) - Int(stalled)
      expect status_of("{urgency.name}-text") == if rank >= 0 { 200 } else { 503 }
      expect status_of("{urgency.name}-map") == if rank > 0 { 200 } else { 503 }
    }
  })
}

test "when stalled clients hold a map's streams, the notice steps down and a resume waits" {
  with_server(() => {
    set_up()
    release("flood", [("map", map()), ("text", text())])
    began = anonymous().get("/notices/flood")
    stall("flood", more_than_fit)

    expect anonymous().get("/notices/flood").body == text()
    expect resuming(anonymous(), began, "100-").get("/notices/flood").status() == 503
    expect resuming(anonymous(), began, "-100").get("/notices/flood").body == map().last_bytes(100)
  })
}

test "the status and the history blame open downloads, and not a queue" {
  with_server(() => {
    set_up()
    release("flood", [("map", map()), ("text", text())], "routine")
    began = anonymous().get("/notices/flood")
    stall("routine-map", 1_408)  // That's 11/16 of 2,048.
    for _ in 0..3 { expect anonymous().get("/notices/flood").body == text() }
    expect resuming(anonymous(), began, "1-").get("/notices/flood").status() == 503
    stall("important-map", 128)
    expect status_of("flood") == 503
    wait(1s)

    expect staff().get("/status").json_at("public.notices.0.requests")
      == `{"richest":1,"lighter_for_demand":0,"lighter_for_queue":0,"lighter_for_streams":3,`
        + `"resumed":0,"told_to_retry":2,"retry_for_streams":2}`
    wait(30s)
    expect history(["why"]) == [
      "In 30 s, too many open downloads gave 3 a lighter edition than was on offer, "
        + "and 2 a time to retry.",
    ]
  })
}

test "clients who hang up give their streams back" {
  with_server(() => {
    set_up()
    stall("routine-map", more_than_fit)
    for i in 0..more_than_fit { scenarios.close("routine-map {i}") }
    wait(1s)
    expect anonymous().get("/notices/routine-map").body == map()
  })
}

// The stalled clients never stop coming, and each is cut off when it has taken nothing for 10 s.
test "while 100 more clients stall each second, people who read get every notice" {
  set_time_limit(2m)
  stalled = each(Urgency.routine, :critical)
  with_server(() => {
    set_up()
    for second in 0..30 {
      stall("{stalled.name}-map", 100, second * 100)
      for urgency in Urgency.all {
        expect anonymous().get("/notices/{urgency.name}-text").body == text()
      }
    }
  })
}

test "a stalled crowd that holds every stream is cut off after 10 s, and can resume" {
  stalled = each(Urgency.all)
  with_server(() => {
    set_up()
    began = anonymous().get("/notices/{stalled.name}-map")
    stall("{stalled.name}-map", more_than_fit)
    wait(8s)
    expect status_of("routine-map") == 503
    wait(2s)
    expect anonymous().get("/notices/routine-map").body == map()
    expect resuming(anonymous(), began, "100-").get("/notices/{stalled.name}-map").body
      == map()[100..]
  })
}

// Reads what's left on the connection, and returns whether the map arrived to its end.
fn gets_whole_map(connection: Str) -> Bool {
  scenarios.write_bytes(connection, [], 1s).body.ends_with(map())
}

test "a client who pauses keeps their download while streams are free, and a responder always does" {
  with_server(() => {
    set_up()
    stall("critical-map", 1)
    wait(45s)
    expect gets_whole_map("critical-map 0")

    stall_responder("routine-map")
    wait(5s)
    stall("routine-map", more_than_fit)
    wait(20s)
    expect gets_whole_map("medic")
  })
}
