// Scenes in which long downloads of a notice are under way, and others want its lightest edition.
import tasks
import server/scenarios { anonymous, wait }
import ./catalog { Urgency }
import ./scene {
  numbered, release, release_in, set_budget, set_tenth_budget, stall, steadily, upload, with_server,
}

with scenarios

test "eight who are downloading the Spanish map don't let a crowd in English shut out its leaflet" {
  set_time_limit(3m)
  with_server(() => {
    set_tenth_budget()
    release_in("en", "evac", [
      ("map-en", 300_000),
      ("text-en", 2_000),
      ("map-es", 310_000),
      ("leaflet-es", 6_000),
    ])

    (maps, _, spanish) = tasks.all(
      () => tasks.map_index(8, _ => anonymous().with_timeout(10m).get("/notices/evac?lang=es")),
      () => {
        wait(300ms)
        steadily(80, 2m, () => anonymous().get("/notices/evac")).size
      },
      () => {
        wait(300ms)
        steadily(2, 2m, () => anonymous().get("/notices/evac?lang=es"))
      },
    )

    expect spanish[60..].count(reply => reply.body == numbered("leaflet-es", 6_000)) >= 30
    expect maps.all(reply => reply.body == numbered("map-es", 310_000))
  })
}

test "sixty who are downloading an old version don't keep out its correction, and still finish" {
  set_time_limit(3m)
  with_server(() => {
    set_budget(2_500_000, 30)
    (map, leaflet) = (numbered("map", 3_000_000), numbered("leaflet", 60_000))
    release("evac", [("map", map)])
    (maps, corrections) = tasks.all(
      () => tasks.map_index(60, _ => anonymous().with_timeout(10m).get("/notices/evac")),
      () => {
        wait(3s)
        set_budget(1_250_000, 30)
        release("evac", [("leaflet", leaflet)])
        wait(5s)
        steadily(1, 1m, () => anonymous().get("/notices/evac"))
      },
    )

    expect corrections.count(reply => reply.body == leaflet) >= 30

    // The last few find the queue full, and never begin.
    expect maps.count(reply => reply.body == map) >= 54
    expect maps.all(reply => reply.body == map or reply.status() == 503)
  })
}

type Count = Int where 8 <= it <= 200

// A piece is 1,250 bytes here.
type LightSize = Int where 1 <= it <= 5_000

// How the map that's being downloaded comes to have a lighter edition beside it.
type Lighter = in_same_version | in_new_version(Urgency)

// The maps get in while there's no queue, as slow readers do, and then they're all read at once.
test "however many are downloading the map, a few who want the lightest edition get it" (
  count: Count,
  urgency: Urgency,
  lighter: Lighter,
  size: LightSize,
  has_other_crowd: Bool,
) {
  set_time_limit(5m)
  with_server(() => {
    set_budget(100_000_000_000, 30)
    release("evac", [("map", numbered("map", 300_000))], urgency.name)
    stall("evac", count)
    light = numbered("light", size)
    now_ranked = if lighter is :in_new_version(ranked) { ranked } else { urgency }
    if lighter is :in_same_version {
      expect upload("evac", 1, "light", light).status() == 201
    } else {
      release("evac", [("light", light)], now_ranked.name)
    }

    release("roads", [("text", numbered("roads", 1_000))], now_ranked.name)
    set_budget(50_000, 50)
    (rests, _, replies) = tasks.all(
      () => tasks.map_index(count, i => {
        scenarios.write_bytes_until("evac {i}", [], 45s, _ => false)
      }),
      () => steadily(
        if has_other_crowd { 25 } else { 0 },
        40s,
        () => anonymous().get("/notices/roads"),
      ),
      () => {
        wait(15s)
        steadily(1, 5s, () => anonymous().with_timeout(25s).get("/notices/evac"))
      },
    )

    expect replies.count(reply => reply.body == light) >= 3
    expect not rests.any(rest => rest.is_closed())
  })
}
