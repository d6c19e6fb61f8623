// Scenes of what resumes do to the ceilings.
import tasks
import server/scenarios { Reply, TestClient, anonymous, wait }
import ./budget { Audience }
import ./catalog { Urgency }
import ./scene {
  history, look_at, new_responder, numbered, on_offer, release, resuming, set_budget, size_of,
  staff, with_server,
}

with scenarios

fn map() -> Text { numbered("map", 3_000_000) }

fn release_map(name: Str, urgency: Str = "critical") {
  release(name, [("map", map()), ("text", numbered("go", 2_000))], urgency)
}

// Returns the reason for each reduction in the history.
fn reductions() -> List<Text> {
  history(["event", "why"]).filter_map(entry => copy try entry.strip_prefix("reduced "))
}

test "four one-byte resumes of a map show in the status, and cost nobody the map" {
  with_server(() => {
    release_map("crew")
    medic = new_responder("medic")
    client = resuming(medic, look_at("crew", medic), "5-5")
    for _ in 0..4 { expect client.get("/notices/crew").status() == 206 }
    wait(3s)

    expect staff().get("/status").int_at("responders.notices.0.requests.resumed") == 4
    expect reductions() == []
    expect new_responder("engine").get("/notices/crew").body == map()
  })
}

// The responders' share sends 300,000 bytes in 0.8 s.
test "a crew that has to resume after every 300,000 bytes costs nobody the map" {
  with_server(() => {
    release_map("crew")
    medic = new_responder("medic").with_timeout(850ms)
    began = look_at("crew", medic)
    var got = copy medic.get("/notices/crew").body.first_bytes(300_000)
    while got.size < 3_000_000 {
      got.add(resuming(medic, began, "{got.size}-").get("/notices/crew").body.first_bytes(300_000))
    }

    wait(3s)
    expect got == map() and reductions() == []
    expect new_responder("engine").get("/notices/crew").body == map()
  })
}

// For `time`, two responders fill their share with resumes of `crew`. `scene` begins after 40 s,
// and is given a third.
fn beside_resumes(time: Duration, scene: concurrent fn(TestClient)) {
  medic = new_responder("medic")
  client = resuming(medic, look_at("crew", medic), "1-")
  until = Clock.monotonic() + time
  _ = tasks.all(
    () => tasks.map_index(2, _ => {
      while Clock.monotonic() < until { expect client.get("/notices/crew").status() == 206 }
    }),
    () => {
      wait(40s)
      scene(new_responder("engine"))
    },
  )
}

test "resumes that fill the share take the map from new downloads, and the history says so" {
  set_time_limit(2m)
  with_server(() => {
    release_map("crew")
    beside_resumes(125s, engine => {
      _ = engine.with_timeout(3s).get("/notices/crew")
      [why] = reductions() else panic("there isn't one reduction")
      expect why.starts_with("At 1 request in 30 s, map takes 100,017 bytes/s.")

      // The share is 11,250,000 bytes in 30 s, and the new download had a third of the last second.
      taken = why.cut_text("Resumes of notices at least this urgent took ").1?.cut(' ').0
      expect taken?.replace(",", "").to_int() is some(bytes) and 11_100_000 <= bytes <= 11_300_000
      for _ in 0..80 {
        expect on_offer("crew", engine) == "text"
        wait(1s)
      }
    })
  })
}

test "resumes of a routine notice that fill the share don't lower a critical one's ceiling" {
  set_time_limit(2m)
  with_server(() => {
    release_map("crew", "routine")
    release_map("flood")
    beside_resumes(70s, engine => {
      expect engine.get("/notices/flood").body == map()
      expect on_offer("flood", engine) == "map" and reductions() == []
    })
  })
}

type Clients = Int where 1 <= it <= 30
type Asked = Int where 1 <= it <= 30_000
type Patience = Int where 1 <= it <= 4

// These clients all resume at once, and hang up after `seconds`. Some may be told to retry.
data Burst { clients: Clients, bytes: Asked, seconds: Patience }
type Bursts = List<Burst> where it.size <= 4

// What has become of the resumed version.
type Fate = current | superseded | withdrawn

// Returns the replies that carried any of the edition.
fn Burst.send(self, client: TestClient, began: Reply) -> List<Reply> {
  hasty = resuming(client, began, "-{@bytes}").with_timeout(@seconds * 1s)
  tasks
    .map_index(@clients, _ => hasty.get("/notices/crew"))
    .filter(reply => reply.header_text.contains("content-range:"))
}

// Each share is 300,000 bytes in 30 s. Once the resumes have ended, one download begins of a map
// that only just fits beside the bytes that arrived, or only just doesn't.
test "whatever is resumed, refused or broken off, just the bytes that were sent count" (
  bursts: Bursts,
  urgencies: (Urgency, Urgency),
  fate: Fate,
  audience: Audience,
  is_over: Bool,
  is_long_ago: Bool,
) {
  set_time_limit(5m)
  with_server(() => {
    set_budget(20_000, 50)
    client = if audience is :public { anonymous() } else { new_responder("medic") }
    release("crew", [("map", numbered("map", 30_000))], urgencies.0.name)
    began = look_at("crew", client)
    if fate is not :current { release("crew", [("text", "Go")], urgencies.0.name) }
    if fate is :withdrawn { _ = staff().delete("/notices/crew/versions/2") }
    sent = bursts.flat_map(burst => burst.send(client, began))
    if is_long_ago { wait(31s) }

    ranked = if fate is :withdrawn { Urgency.routine } else { urgencies.0 }
    counted = if is_long_ago or Int(ranked) < Int(urgencies.1) { [] } else { sent }
    room = 300_000 - 512 - counted.sum(size_of)

    // Each reply may be charged 150 bytes over its size.
    size = if is_over { room + 1 } else { room - 150 * counted.size }
    release("flood", [("map", numbered("map", size)), ("text", "Go")], urgencies.1.name)
    _ = client.with_timeout(1s).get("/notices/flood")
    wait(2s)

    expect (reductions().size == 1) == is_over
    expect reductions().all(why => why.contains("Resumes") == not counted.is_empty())
  })
}
