// Scenes of what resumes do to the ceilings.
import tasks
import server/scenarios { Reply, TestClient, wait }
import ./scene { new_responder, numbered, release, resuming, staff, with_server }

with scenarios

fn map() -> Text { numbered("map", 3_000_000) }

fn release_map(name: Str, urgency: Str = "critical") {
  release(name, [("map", map()), ("text", numbered("go", 2_000))], urgency)
}

// A HEAD names the edition on offer and its tag, and isn't demand.
fn look_at(client: TestClient, name: Str) -> Reply { client.call("HEAD", "/notices/{name}", "") }

fn on_offer(client: TestClient, name: Str) -> Text {
  look_at(client, name).header("notice-edition")
}

// Returns the reason for each reduction in the history, newest first.
fn reductions() -> List<Text> {
  listed = staff().get("/history")
  List
    .filled_by(listed.int_at("entries.size"), i => "entries.{i}")
    .filter(entry => listed.text_at("{entry}.event") == "reduced")
    .map(entry => listed.text_at("{entry}.why"))
}

test "four one-byte resumes of a map show in the status, and cost nobody the map" {
  with_server(() => {
    release_map("crew")
    medic = new_responder("medic")
    client = resuming(medic, look_at(medic, "crew"), "5-5")
    for _ in 0..4 { expect client.get("/notices/crew").status() == 206 }
    wait(3s)

    expect staff().get("/status").int_at("responders.notices.0.requests.resumed") == 4
    expect reductions() == []
    expect new_responder("engine").get("/notices/crew").body == map()
  })
}

// The responders' share sends 300,000 bytes in 0.8 s.
test "a crew that has to resume after every 300,000 bytes costs nobody the map" {
  with_server(() => {
    release_map("crew")
    medic = new_responder("medic").with_timeout(850ms)
    began = look_at(medic, "crew")
    var got = copy medic.get("/notices/crew").body.first_bytes(300_000)
    while got.size < 3_000_000 {
      got.add(resuming(medic, began, "{got.size}-").get("/notices/crew").body.first_bytes(300_000))
    }

    wait(3s)
    expect got == map() and reductions() == []
    expect new_responder("engine").get("/notices/crew").body == map()
  })
}

// Two responders fill their share with resumes of `crew`. `scene` begins after 40 s, and is given a
// third.
fn beside_resumes(scene: concurrent fn(TestClient)) {
  medic = new_responder("medic")
  client = resuming(medic, look_at(medic, "crew"), "1-")
  _ = tasks.race(
    () => _ = tasks.map_index(2, _ => loop { expect client.get("/notices/crew").status() == 206 }),
    () => {
      wait(40s)
      scene(new_responder("engine"))
    },
  )
}

test "resumes that fill the share take the map from new downloads, and the history says so" {
  set_time_limit(2m)
  with_server(() => {
    release_map("crew")
    beside_resumes(engine => {
      _ = engine.with_timeout(3s).get("/notices/crew")
      [why] = reductions() else panic("there isn't one reduction")
      expect why.starts_with("At 1 request in 30 s, map takes 100,017 bytes/s.")
      expect why.contains("Resumes of this notice and of those at least as urgent took 11,2")
      for _ in 0..80 {
        expect on_offer(engine, "crew") == "text"
        wait(1s)
      }
    })
  })
}

test "resumes of a routine notice that fill the share don't lower a critical one's ceiling" {
  set_time_limit(2m)
  with_server(() => {
    release_map("crew", "routine")
    release_map("flood")
    beside_resumes(engine => {
      expect engine.get("/notices/flood").body == map()
      expect on_offer(engine, "flood") == "map" and reductions() == []
    })
  })
}
