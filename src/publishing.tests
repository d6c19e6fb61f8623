import tasks
import server/scenarios { anonymous, kill, power_loss, start }
import ./scene { new_draft, staff, upload, with_server }

with scenarios

const draft = `{"title":"Leave now","urgency":"critical"}`

test "drafts are numbered for each notice, and outlast a crash" {
  with_server(() => {
    expect staff().post("/notices/flood/versions", draft).int_at("number") == 1
    kill()
    start([])
    expect staff().post("/notices/flood/versions", draft).int_at("number") == 2
    expect staff().post("/notices/fire/versions", draft).int_at("number") == 1
  })
}

test "a draft needs staff, a plain name, a title and an urgency" {
  with_server(() => {
    expect anonymous().post("/notices/flood/versions", draft).status() == 401
    expect staff().post("/notices/Flood%20Map/versions", draft).status() == 404
    expect staff().post("/notices/flood/versions", draft.replace("Leave now", "")).status() == 400
    expect staff().post("/notices/flood/versions", `{"title":"Leave now"}`).status() == 400
  })
}

test "editions are listed from the richest down, and outlast a power failure" {
  with_server(() => {
    number = new_draft("flood")
    expect upload("flood", number, "text", "abc").status() == 201
    expect upload("flood", number, "map", "m".repeat(40_000)).status() == 201
    power_loss()
    start([])

    listed = staff().get("/notices/flood/versions")
    expect listed.int_at("versions.0.editions.0.size") == 40_000
    expect listed.text_at("versions.0.editions.1.sha256").starts_with("ba7816bf8f01cfea")
    expect anonymous().get("/notices/flood/versions").status() == 401
  })
}

test "an edition can't be empty, replaced, a seventeenth, or of a version that isn't there" {
  with_server(() => {
    number = new_draft("flood")
    expect upload("flood", number, "text", "").status() == 400
    expect upload("flood", number + 1, "text", "a").status() == 404
    for i in 0..16 {
      expect upload("flood", number, "text-{i}", "a").status() == 201
    }

    expect upload("flood", number, "text-0", "b").text_at("error") == "edition_exists"
    expect upload("flood", number, "map", "b").text_at("error") == "too_many_editions"
  })
}

test "of two uploads under one name at once, only one is kept" {
  with_server(() => {
    number = new_draft("flood")
    statuses = simulate(only: [], () => {
      tasks.map_index(2, i => upload("flood", number, "text", "try {i}").status())
    })

    expect statuses.sorted() == [201, 409]
  })
}
