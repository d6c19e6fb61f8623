// Scenes in which the languages of one notice share the link.
import tasks
import server/scenarios { TestClient, consistently, kill, start, wait }
import ./scene {
  add_edition, history, new_draft_in, new_responder, on_offer, publish_draft, release, release_evac,
  release_in, resuming, rows, set_budget, staff, wishing, with_server,
}

with scenarios

// Each counts as demand for a whole edition, and thirty maps are more than the share.
fn thirty_ask(client: TestClient, name: Str = "evac") {
  _ = tasks.map_index(30, _ => client.with_header("range", "bytes=0-0").get("/notices/{name}"))
}

fn after_spanish_surge() {
  release_evac()
  thirty_ask(wishing("es"))
  wait(3s)
}

fn moves() -> List<Text> { history(["notice", "language", "event", "offered"]) }

fn status() -> List<Text> {
  rows("/status", "public.notices", ["name", "language", "richest", "offered"])
}

test "a surge in one language lowers only that one's ceiling, and a restart keeps it so" {
  with_server(() => {
    after_spanish_surge()
    for _ in 0..2 {
      expect moves() == ["evac es reduced text-es"]
      expect status() == ["evac es map-es text-es"]
      expect on_offer("evac?lang=es") == "text-es" and on_offer("evac?lang=en") == "map-en"
      kill()
      start([])
    }
  })
}

test "languages that are reduced in the same second each have an entry and a row" {
  with_server(() => {
    release_evac()
    release("flood", [("map", "m".repeat(1_000_000)), ("text", "Go")])
    _ = tasks.all(
      () => thirty_ask(wishing("fr")),
      () => thirty_ask(wishing("es-MX")),
      () => thirty_ask(wishing("es"), "flood"),
    )

    wait(3s)
    expect moves()
      == ["evac en reduced text-en", "evac es reduced text-es", "flood null reduced text"]
    expect Set.of(history(["at"])).size == 1
    expect status() == ["evac en map-en text-en", "evac es map-es text-es", "flood null map text"]
    expect rows("/status", "public.notices", ["requests.richest"]) == ["30", "30", "30"]
  })
}

test "a request counts at its own language's sizes" {
  with_server(() => {
    release_in("en", "evac", [("map-en", 3_000_000), ("map-es", 800_000), ("text-es", 2_300)])
    thirty_ask(wishing("es"))
    wait(3s)
    expect moves() == [] and status() == ["evac es map-es map-es"]
  })
}

test "ceilings carry over to a new version by language" {
  with_server(() => {
    after_spanish_surge()
    release_in("es", "evac", [
      ("map-en", 9_000),
      ("text-en", 10),
      ("map-es", 9_000),
      ("text-es", 10),
    ])
    for _ in 0..2 {
      expect on_offer("evac?lang=es") == "text-es" and on_offer("evac?lang=en") == "map-en"
      wait(2s)
    }
  })
}

// The responders' share is 11,250,000 bytes in 30 s, which is three of the maps and not four.
test "resumes of a language that's gone still count, at the notice's urgency" {
  set_time_limit(2m)
  with_server(() => {
    release_evac()
    medic = new_responder("medic")
    began = medic.call("HEAD", "/notices/evac?lang=es", "")
    release_in("en", "evac", [("map-en", 3_000_000), ("text-en", 2_000)])
    for _ in 0..3 {
      expect resuming(medic, began, "1-").get("/notices/evac").header("content-language") == "es"
      expect staff().get("/status").int_at("responders.notices.size") == 0
    }

    _ = medic.with_header("range", "bytes=0-0").get("/notices/evac")
    wait(2s)
    expect on_offer("evac?lang=en", medic) == "text-en"
  })
}

test "a translation that arrives in a surge starts at its text, for that audience, and rises" {
  restarts_after = each(forever, 0s, 3s)
  with_server(() => {
    after_spanish_surge()
    add_edition("evac", 1, "text-vi", 2_500)
    add_edition("evac", 1, "map-vi", 3_000_000)
    expect on_offer("evac?lang=vi") == "text-vi"
      and on_offer("evac?lang=vi", new_responder("medic")) == "map-vi"
    if restarts_after < forever {
      wait(restarts_after)
      kill()
      start([])
    }

    expect consistently(
      13s,
      () => on_offer("evac?lang=vi") == "text-vi" and on_offer("evac?lang=en") == "map-en",
    )
    expect status() == ["evac es map-es text-es", "evac vi map-vi text-vi"]
    wait(7s)
    expect on_offer("evac?lang=vi") == "map-vi"

    // A restart forgets the Spanish requests, so then that map comes back too.
    spanish: List<Text> = if restarts_after < forever { ["evac es restored map-es"] } else { [] }
    expect moves() == ["evac es reduced text-es"] + spanish + ["evac vi restored map-vi"]
  })
}

type Wording = en | es | vi

type Step =
  | surge(Wording)
  | translate(Wording)
  | publish(Set<Wording>)
  | withdraw
  | review
  | restart

type Steps = List<Step> where it.size <= 6

fn release_with(languages: [Text]) {
  if languages == [""] {
    return release("evac", [("map-", "m".repeat(20_000)), ("text-", "t".repeat(100))])
  }

  number = new_draft_in(languages[0], "evac")
  for language in languages { add_small(number, language) }
  expect publish_draft("evac", number).status() == 200
}

fn add_small(number: Int, language: Str) {
  add_edition("evac", number, "text-{language}", 100)
  add_edition("evac", number, "map-{language}", 20_000)
}

// The model is the set of languages that are held to their text, in which "" is no language.
// The share is 525,000 bytes in 30 s. No step takes over 2.1 s, so no ceiling has time to rise.
test "through any changes, a language keeps its ceiling or starts under the lowest" (
  first: Set<Wording>,
  surged: Wording,
  steps: Steps,
) {
  set_time_limit(5m)
  with_server(() => {
    set_budget(35_000, 50)
    var languages = List<Text>(), held = Set<Text>(), last = 0
    for step in [Step.publish(first), :surge(surged)] + steps {
      var next = copy languages
      match step {
        :surge(wish) => if not languages.is_empty() {
          thirty_ask(wishing(wish.name))
          held.add(if languages.has(wish.name) { wish.name } else { languages[0] })
          wait(1100ms)
        }
        :translate(added) => if languages.any(each => each != "")
            and not languages.has(added.name) {
          add_small(last, added.name)
          next.push(added.name)
        }
        :publish(chosen) => {
          next = if chosen.is_empty() { [""] } else { chosen.map(each => each.name) }
          release_with(next)
          last += 1
        }
        :withdraw => {
          _ = staff().delete("/notices/evac/versions/{last}")
          next = []
        }
        :review => wait(1s)
        :restart => {
          wait(2s)
          kill()
          start([])
        }
      }

      held = Set.of(
        next.filter(each => held.has(each) or (not languages.has(each) and not held.is_empty()))
      )
      languages = next
      for language in languages {
        expect on_offer("evac?lang={language}")
          == if held.has(language) { "text-{language}" } else { "map-{language}" }
      }
    }
  })
}
