import server/scenarios { anonymous, wait }
import ./scene {
  new_responder, numbered, put_budget, release, set_budget, staff, timed, with_server,
}

with scenarios

// With its headers, this is 40,000 bytes: 2 s of the responders' share, or 0.5 s of the public's.
fn set_up() -> Text {
  map = numbered("map", 40_000 - 512)
  set_budget(100_000, 20)
  release("flood", [("map", map)])
  map
}

test "a crowd gets its own share and no more, and doesn't slow a responder" {
  with_server(() => {
    map = set_up()
    medic = new_responder("medic")
    expect 1900ms <= timed(() => medic.get("/notices/flood")).at <= 2s
    wait(1s)

    got = tasks.map_index(11, i => {
      timed(() => (if i == 10 { medic } else { anonymous() }).get("/notices/flood"))
    })

    expect got.all(each => each.reply.body == map)
    expect 1900ms <= got[10].at <= 2s and got[10].reply.header("notice-share") == "responders"
    expect got[..10].map(each => each.at).max() is some(slowest) and 4900ms <= slowest <= 5s
  })
}

test "staff and a wrong key download as the public" {
  with_server(() => {
    _ = set_up()
    for client in [staff(), scene.with_key("eve", "a-key-that-was-never-issued")] {
      expect client.get("/notices/flood").header("notice-share") == "public"
    }
  })
}

test "a new budget applies to a download that's under way" {
  with_server(() => {
    map = set_up()
    medic = new_responder("medic")
    (got, _) = tasks.all(
      () => timed(() => medic.get("/notices/flood")),
      () => {
        wait(1s)
        put_budget(10_000, 20)
      },
    )

    expect got.reply.body == map and 9s <= got.at <= 11s
  })
}

test "a download under way outlasts a new version, and breaks off if its own is deleted" {
  with_server(() => {
    map = set_up()
    medic = new_responder("medic")
    (whole, _) = tasks.all(
      () => medic.get("/notices/flood"),
      () => {
        wait(1s)
        release("flood", [("map", numbered("new", 40_000))])
      },
    )
    expect whole.body == map

    (broken, _) = tasks.all(
      () => medic.get("/notices/flood"),
      () => {
        wait(1s)
        staff().delete("/notices/flood/versions/2")
      },
    )
    expect broken.end is not :status(_)
  })
}
