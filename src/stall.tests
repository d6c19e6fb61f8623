// Scenes in which downloaders stop reading, and so hold streams while the link is idle.
import tasks
import server/scenarios { anonymous, wait }
import ./catalog { Urgency }
import ./scene { new_responder, numbered, put_budget, release, resuming, staff, with_server }

with scenarios

// A scene's server has 4,096 streams, and the public may hold half of those for downloads.
const more_than_fit = 2_100

fn map() -> Text { numbered("map", 200_000) }

fn text() -> Text { numbered("go", 1_500) }

// On this budget there's never a queue. Each urgency has a notice that's only a map, and one that's
// only text.
fn set_up() {
  expect put_budget(100_000_000_000, 30).status() == 200
  for urgency in Urgency.all {
    release("{urgency.name}-map", [("map", map())], urgency.name)
    release("{urgency.name}-text", [("text", text())], urgency.name)
  }
}

// Each client asks for the notice, and reads none of the reply.
fn stall(name: Str, count: Int) {
  request = "GET /notices/{name} HTTP/1.1\r\nhost: localhost\r\n\r\n"
  _ = tasks.map_index(count, i => scenarios.write("{name} {i}", request, 0s))
  wait(1s)
}

fn status_of(name: Str) -> Int { anonymous().get("/notices/{name}").status() }

test "a stalled crowd leaves streams for each more urgent notice, plain text and responders" {
  stalled = each(Urgency.all)
  with_server(() => {
    set_up()
    medic = new_responder("medic")
    stall("{stalled.name}-map", more_than_fit)
    for urgency in Urgency.all {
      rank = Int(urgency) - Int(stalled)
      expect status_of("{urgency.name}-map") == if rank > 0 { 200 } else { 503 }
      expect status_of("{urgency.name}-text") == if rank >= 0 { 200 } else { 503 }
      expect medic.get("/notices/{urgency.name}-map").body == map()
    }

    expect anonymous().get("/notices").status() == 200
  })
}

test "when stalled clients hold a map's streams, the notice steps down and a resume waits" {
  with_server(() => {
    set_up()
    release("flood", [("map", map()), ("text", text())])
    began = anonymous().get("/notices/flood")
    stall("flood", more_than_fit)

    expect anonymous().get("/notices/flood").body == text()
    expect resuming(anonymous(), began, "100-").get("/notices/flood").status() == 503
    expect resuming(anonymous(), began, "-100").get("/notices/flood").body == map().last_bytes(100)
  })
}

test "clients who hang up give their streams back" {
  with_server(() => {
    set_up()
    stall("routine-map", more_than_fit)
    for i in 0..more_than_fit { scenarios.close("routine-map {i}") }
    wait(1s)
    expect anonymous().get("/notices/routine-map").body == map()
  })
}
