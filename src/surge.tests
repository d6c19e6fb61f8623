// Scenes in which far more people ask than the budget can serve.
import tasks
import server/scenarios { Reply, anonymous, kill, set_disk_fault, start, wait }
import ./scene {
  edition_or_retry, history, new_responder, numbered, on_offer, release, resuming, set_budget,
  staff, with_server,
}

with scenarios

// Each audience gets 10,000 bytes a second, which is ten of the texts with their headers.
fn set_up() {
  set_budget(20_000, 50)
  release_flood("old")
}

fn release_flood(word: Str) {
  release("flood", [
    ("map", numbered(word, 30_000)),
    ("leaflet", numbered(word, 4_000)),
    ("text", numbered(word, 488)),
  ])
}

fn crowd(size: Int, path: Str) -> List<Reply> { tasks.map_index(size, _ => anonymous().get(path)) }

test "a sudden crowd gets lighter editions and then retry times, and a responder gets the map" {
  with_server(() => {
    set_up()
    medic = new_responder("medic")
    (replies, for_medic) = tasks.all(
      () => crowd(120, "/notices/flood"),
      () => {
        wait(10ms)
        medic.get("/notices/flood")
      },
    )

    expect edition_or_retry(for_medic) == "map"
    expect Set.of(replies.map(edition_or_retry)) == Set.of(["map", "leaflet", "text", "retry"])
    delays = replies
      .filter(reply => reply.status() == 503)
      .map(reply => reply.header("retry-after").to_int())
    expect delays.all(delay => delay is some(seconds) and 4 <= seconds <= 15)
    expect Set.of(delays).size > 3
  })
}

test "a crowd for a routine notice leaves room for a critical one" {
  with_server(() => {
    set_up()
    release("bins", [("text", numbered("bins", 488))], "routine")
    (bins, flood) = tasks.all(
      () => crowd(60, "/notices/bins"),
      () => {
        wait(10ms)
        crowd(10, "/notices/flood")
      },
    )

    expect bins.any(reply => reply.status() == 503) and flood.all(reply => reply.status() == 200)
  })
}

test "a crowd is never given the old text of a notice whose new version is only a map" {
  with_server(() => {
    set_up()
    map = numbered("new", 2_000)
    release("flood", [("map", map)])
    replies = crowd(80, "/notices/flood")
    expect replies.any(reply => reply.status() == 503)
    expect replies.all(reply => reply.status() == 503 or reply.body == map)
  })
}

test "a resume in a crowd waits for its own edition" {
  with_server(() => {
    set_up()
    began = anonymous().get("/notices/flood")
    client = resuming(anonymous(), began, "100-")
    (_, refused) = tasks.all(
      () => crowd(60, "/notices/flood"),
      () => {
        wait(10ms)
        client.get("/notices/flood")
      },
    )

    expect refused.status() == 503
    expect client.get("/notices/flood").body == began.body[100..]
  })
}

test "a resume queues no higher than its notice now ranks" {
  (next_urgency, is_withdrawn, status) =
    each(("critical", false, 206), ("routine", false, 503), ("critical", true, 503))
  with_server(() => {
    set_up()
    release("roads", [("text", numbered("roads", 488))], "important")
    client = resuming(anonymous(), anonymous().get("/notices/flood"), "-100")
    release("flood", [("text", "All clear")], next_urgency)
    if is_withdrawn {
      expect staff().delete("/notices/flood/versions/2").status() == 204
    }

    (roads, rest) = tasks.all(
      () => crowd(60, "/notices/roads"),
      () => {
        wait(10ms)
        client.get("/notices/flood")
      },
    )

    expect roads.any(reply => reply.status() == 503) and rest.status() == status
  })
}

test "after a surge the editions come back one at a time, and responders never lost theirs" {
  with_server(() => {
    set_up()
    medic = new_responder("medic")
    began = Clock.monotonic()
    _ = crowd(120, "/notices/flood")

    // The surge counts for 30 s, and each step then takes 15 s.
    for (at, edition) in [
      (10s, "text"),
      (43s, "text"),
      (47s, "leaflet"),
      (58s, "leaflet"),
      (62s, "map"),
    ] {
      wait(began + at - Clock.monotonic())
      expect on_offer("flood") == edition and on_offer("flood", medic) == "map"
    }
  })
}

test "a steady demand settles on the edition that fits, and a new version keeps to it" {
  with_server(() => {
    set_up()
    replies = tasks.map_index(60, second => {
      wait(second * 1s)
      if second == 40 { release_flood("new") }
      anonymous().get("/notices/flood")
    })

    expect replies[20..40].all(reply => reply.body == numbered("old", 4_000))
    expect replies[40..].all(reply => reply.body == numbered("new", 4_000))
  })
}

test "a larger crowd is spread over more time" {
  with_server(() => {
    set_up()
    set_budget(10_000, 90)
    (_, late) = tasks.all(
      () => crowd(100, "/notices/flood"),
      () => {
        wait(1500ms)
        crowd(20, "/notices/flood")
      },
    )

    refused = late.filter(reply => reply.status() == 503)
    expect refused.any(
      reply => reply.header("retry-after").to_int() is some(seconds) and seconds > 50
    )
  })
}

test "the status shows what's on offer, and how each recent request was answered" {
  with_server(() => {
    set_up()
    outcomes = crowd(120, "/notices/flood").map(edition_or_retry)
    expect edition_or_retry(anonymous().get("/notices/flood")) == "text"
    wait(1s)

    status = staff().get("/status")
    expect status.text_at("public.notices.0.richest") == "map"
    expect status.text_at("public.notices.0.offered") == "text"
    for (field, count) in [
      ("richest", outcomes.count(each => each == "map")),
      ("lighter_for_queue", outcomes.count(each => each is "leaflet" | "text")),
      ("told_to_retry", outcomes.count(each => each == "retry")),
      ("lighter_for_demand", 1),
    ] {
      expect status.int_at("public.notices.0.requests.{field}") == count
    }

    expect status.int_at("responders.notices.size") == 0
    expect anonymous().get("/status").status() == 401
    wait(1m)
    expect staff().get("/status").int_at("public.notices.size") == 0
  })
}

test "the history says what was reduced and why, and outlasts a crash" {
  with_server(() => {
    set_up()
    refused = crowd(120, "/notices/flood").count(reply => reply.status() == 503)
    wait(70s)
    kill()
    start([])

    expect history(["event"]) == ["reduced", "crowded", "restored", "restored"]
    expect history(["offered"]) == ["text", "text", "leaflet", "map"]
    why = history(["why"])
    expect why[0]
      == "At 120 requests in 30 s, map takes 122,048 bytes/s. "
        + "The share is 10,000 bytes/s, and other notices take 0."
    expect why[1].starts_with("In 30 s, a long queue gave")
    expect why[1].ends_with("and {refused} a time to retry.") and not why[1].contains("open")
    expect anonymous().get("/history").status() == 401
  })
}

test "with a full disk it still steps down, and saves the history once there's room" {
  with_server(() => {
    set_up()
    set_disk_fault(:full)
    began = Clock.monotonic()
    _ = crowd(120, "/notices/flood")
    wait(2s)
    expect on_offer("flood") == "text" and history(["event"]).is_empty()

    // The first restoration is due at 45 s.
    set_disk_fault(:ok)
    wait(began + 44s - Clock.monotonic())
    expect history(["event"]) == ["reduced", "crowded"]
  })
}

test "a restart keeps the ceilings, and they still rise a step at a time" {
  with_server(() => {
    set_up()
    _ = crowd(120, "/notices/flood")
    for edition in ["text", "leaflet", "map"] {
      kill()
      start([])
      expect on_offer("flood") == edition
      wait(18s)
    }
  })
}

test "a withdrawn notice's ceiling doesn't come back at a restart" {
  with_server(() => {
    set_up()
    _ = crowd(120, "/notices/flood")
    expect staff().delete("/notices/flood/versions/1").status() == 204
    wait(3s)
    release_flood("new")
    kill()
    start([])
    expect on_offer("flood") == "map"
  })
}

type Step = surge | withdraw | publish | pause
type Steps = List<Step> where it.size <= 5

// The restart comes once the offer has stood for 2 s, which is time for it to be saved.
test "whatever came before, a restart doesn't change what's on offer" (steps: Steps) {
  set_time_limit(5m)
  with_server(() => {
    set_up()
    var last = 1
    for step in [Step.surge] + steps + [Step.publish] {
      match step {
        :surge => _ = crowd(120, "/notices/flood")
        :withdraw => _ = staff().delete("/notices/flood/versions/{last}")
        :publish => {
          release_flood("new")
          last += 1
        }
        :pause => wait(20s)
      }

      wait(2s)
    }

    var offered = ""
    while offered != on_offer("flood") {
      offered = on_offer("flood")
      wait(2s)
    }

    kill()
    start([])
    expect on_offer("flood") == offered
  })
}
