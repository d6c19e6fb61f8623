// Scenes in which long downloads of a notice are under way, and others want its lightest edition.
import tasks
import server/scenarios { anonymous, wait }
import ./scene { numbered, put_budget, release, release_in, steadily, with_server }

with scenarios

// This is a tenth of the first budget, and of the crowd and the larger files in slow/missed.py.
test "eight who are downloading the Spanish map don't let a crowd in English shut out its leaflet" {
  set_time_limit(3m)
  with_server(() => {
    expect put_budget(125_000, 30).status() == 200
    release_in("en", "evac", [
      ("map-en", 300_000),
      ("text-en", 2_000),
      ("map-es", 310_000),
      ("leaflet-es", 6_000),
    ])

    (maps, _, spanish) = tasks.all(
      () => tasks.map_index(8, _ => anonymous().with_timeout(10m).get("/notices/evac?lang=es")),
      () => {
        wait(300ms)
        steadily(80, 2m, () => anonymous().get("/notices/evac")).size
      },
      () => {
        wait(300ms)
        steadily(2, 2m, () => anonymous().get("/notices/evac?lang=es"))
      },
    )

    expect spanish[60..].count(reply => reply.body == numbered("leaflet-es", 6_000)) >= 30
    expect maps.all(reply => reply.body == numbered("map-es", 310_000))
  })
}

test "sixty who are downloading an old version don't keep out its correction, and still finish" {
  set_time_limit(3m)
  with_server(() => {
    expect put_budget(2_500_000, 30).status() == 200
    (map, leaflet) = (numbered("map", 3_000_000), numbered("leaflet", 60_000))
    release("evac", [("map", map)])
    (has_map, corrections) = tasks.all(
      () => tasks.map_index(60, i => {
        wait(i * 20ms)
        anonymous().with_timeout(10m).get("/notices/evac").body == map
      }),
      () => {
        wait(3s)
        expect put_budget(1_250_000, 30).status() == 200
        release("evac", [("leaflet", leaflet)])
        wait(5s)
        steadily(1, 1m, () => anonymous().get("/notices/evac"))
      },
    )

    expect corrections.count(reply => reply.body == leaflet) >= 30
    expect has_map.count(is_whole => is_whole) == 60
  })
}
