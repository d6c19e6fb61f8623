import tasks
import server/scenarios { anonymous, kill, power_loss, start }
import ./scene {
  new_draft, new_draft_in, publish_draft, release, rows, staff, upload, upload_in, with_server,
}

with scenarios

const draft = `{"title":"Leave now","urgency":"critical"}`

test "drafts are numbered for each notice, and outlast a crash" {
  with_server(() => {
    expect staff().post("/notices/flood/versions", draft).int_at("number") == 1
    kill()
    start([])
    expect staff().post("/notices/flood/versions", draft).int_at("number") == 2
    expect staff().post("/notices/fire/versions", draft).int_at("number") == 1
  })
}

test "a notice's versions come in pages of 50, newest first" {
  with_server(() => {
    for _ in 0..51 { _ = new_draft("evac") }
    first = staff().get("/notices/evac/versions")
    expect first.int_at("versions.size") == 50
    for i in 0..50 { expect first.int_at("versions.{i}.number") == 51 - i }

    rest = staff().get("/notices/evac/versions?from={first.text_at("next")}")
    expect rest.int_at("versions.size") == 1 and rest.int_at("versions.0.number") == 1
    expect not rest.body.contains("next")
  })
}

test "a draft needs staff, a plain name, a title and an urgency" {
  with_server(() => {
    expect anonymous().post("/notices/flood/versions", draft).status() == 401
    expect staff().post("/notices/Flood%20Map/versions", draft).status() == 404
    expect staff().post("/notices/flood/versions", draft.replace("Leave now", "")).status() == 400
    expect staff().post("/notices/flood/versions", `{"title":"Leave now"}`).status() == 400
  })
}

test "editions are listed from the richest down, and outlast a power failure" {
  with_server(() => {
    number = new_draft("flood")
    expect upload("flood", number, "text", "abc").status() == 201
    expect upload("flood", number, "map", "m".repeat(40_000)).status() == 201
    power_loss()
    start([])

    listed = staff().get("/notices/flood/versions")
    expect listed.int_at("versions.0.editions.0.size") == 40_000
    expect listed.text_at("versions.0.editions.1.sha256").starts_with("ba7816bf8f01cfea")
    expect anonymous().get("/notices/flood/versions").status() == 401
  })
}

test "an edition can't be empty, replaced, a seventeenth, or of a version that isn't there" {
  with_server(() => {
    number = new_draft("flood")
    expect upload("flood", number, "text", "").status() == 400
    expect upload("flood", number + 1, "text", "a").status() == 404
    for i in 0..16 {
      expect upload("flood", number, "text-{i}", "a").status() == 201
    }

    expect upload("flood", number, "text-0", "b").text_at("error") == "edition_exists"
    expect upload("flood", number, "map", "b").text_at("error") == "too_many_editions"
  })
}

test "of two uploads under one name at once, only one is kept" {
  with_server(() => {
    number = new_draft("flood")
    statuses = simulate(only: [], () => {
      tasks.map_index(2, i => upload("flood", number, "text", "try {i}").status())
    })

    expect statuses.sorted() == [201, 409]
  })
}

fn statuses_of(name: Str) -> List<Text> { rows("/notices/{name}/versions", "versions", ["status"]) }

test "publishing supersedes the last version, and can't be turned back" {
  with_server(() => {
    release("flood", [("text", "one")])
    skipped = new_draft("flood")
    expect publish_draft("flood", skipped).text_at("error") == "no_editions"
    expect upload("flood", skipped, "text", "two").status() == 201
    release("flood", [("text", "three")])

    for number in [1, skipped] { expect publish_draft("flood", number).status() == 409 }
    expect publish_draft("flood", 3).status() == 200
    expect statuses_of("flood") == ["current", "draft", "superseded"]
  })
}

test "deleting the current version brings back neither the last one nor its number" {
  with_server(() => {
    for text in ["one", "two"] { release("flood", [("text", text)]) }
    expect staff().delete("/notices/flood/versions/2").status() == 204
    expect statuses_of("flood") == ["superseded"]
    expect publish_draft("flood", 1).status() == 409
    expect new_draft("flood") == 3
  })
}

test "staff can change a version's urgency" {
  with_server(() => {
    release("flood", [("text", "one")], "routine")
    expect staff().patch("/notices/flood/versions/1", `{"urgency":"important"}`).status() == 200
    expect staff().get("/notices/flood/versions").text_at("versions.0.urgency") == "important"
  })
}

// The store erases removed rows from its files within a day.
fn stays_on_disk(text: Str) -> Bool {
  scenarios.wait(48h)
  scenarios.count_files_containing(text) > 0
}

// An edition of 4,200,000 bytes has more chunks than one change may remove.
test "deleting a version of any size frees its bytes and no others, even across a power failure" {
  set_time_limit(2m)
  versions: List<List<Int>> = [[8], [16_384, 16_385], [4_200_000, 1, 40_000]]
  sizes = each(versions)
  with_server(() => {
    number = new_draft("flood")
    for size in sizes {
      path = "/notices/flood/versions/{number}/editions/e{size}"
      expect staff().call_with_bytes("PUT", path, "Outdated".repeat(size / 8 + 1)[..size]).status()
        == 201
    }

    expect publish_draft("flood", number).status() == 200
    release("flood", [("text", "Leave now")])
    expect staff().delete("/notices/flood/versions/{number}").status() == 204
    power_loss()
    start([])

    expect not stays_on_disk("Outdated") and stays_on_disk("Leave now")
    expect anonymous().get("/notices/flood").body == "Leave now"
  })
}

test "a deleted version's bytes are freed once a failing disk works again" {
  with_server(() => {
    release("flood", [("text", "Stay home")])
    expect staff().delete("/notices/flood/versions/1").status() == 204
    scenarios.set_disk_fault(:full)
    scenarios.wait(5s)
    expect anonymous().get("/notices/flood").status() == 404

    scenarios.set_disk_fault(:ok)
    expect not stays_on_disk("Stay home")
  })
}

test "the rest of an interrupted upload isn't kept as if it were the whole file" {
  with_server(() => {
    release("flood", [("text", "Stay")])
    rest = staff().with_header("content-range", "bytes 7-25/26")
    path = "/notices/flood/versions/1/editions/leaflet"
    expect rest.call_with_bytes("PUT", path, "take the north road").status() == 400
    expect anonymous().get("/notices/flood").body == "Stay"
  })
}

type Offset = Int where 0 <= it <= 2
type Coding = unstated | identity | gzip

test "an upload is kept just if its body is the whole file, as it's to be sent" (
  cut_from_start: Offset,
  cut_from_end: Offset,
  coding: Coding,
) {
  with_server(() => {
    file = "Do not take the north road"
    (first, upto) = (cut_from_start, file.size - cut_from_end)
    var client = staff()
    if coding is not :unstated { client = client.with_header("content-encoding", coding.name) }
    client = client.with_header("content-range", "bytes {first}-{upto - 1}/{file.size}")
    path = "/notices/flood/versions/{new_draft("flood")}/editions/text"
    status = client.call_with_bytes("PUT", path, file[first..upto]).status()

    expect status
      == if coding is :gzip { 415 } else if file[first..upto] == file { 201 } else { 400 }
    expect publish_draft("flood", 1).status() == if status == 201 { 200 } else { 409 }
    expect status != 201 or anonymous().get("/notices/flood").body == file
  })
}

test "an edition is in the language that it names, or else the main one, in lower case" {
  with_server(() => {
    number = new_draft_in("EN-gb", "evac")
    expect upload("evac", number, "text", "Leave now").status() == 201
    expect publish_draft("evac", number).status() == 200
    expect upload_in("zh-Hans", "evac", number, "text-zh", "Go").status() == 201
    power_loss()
    start([])

    listed = staff().get("/notices/evac/versions")
    expect listed.text_at("versions.0.language") == "en-gb"
    expect listed.text_at("versions.0.editions.0.language") == "en-gb"
    expect listed.text_at("versions.0.editions.1.language") == "zh-hans"
  })
}

test "a draft or an upload whose language isn't one tag is a bad request" {
  bad = each("e_s", "en, es", "", "*", "es-", "portuguese")
  with_server(() => {
    expect staff()
        .post("/notices/evac/versions", draft.replace("}", `,"language":"` + bad + `"}`))
        .status()
      == 400

    // The space keeps the test's client from leaving out an empty header.
    expect upload_in(" {bad}", "evac", new_draft_in("en", "evac"), "text", "Go").status() == 400
  })
}

test "a version with no main language shows null, and takes no translation" {
  with_server(() => {
    release("flood", [("text", "Leave now")])
    expect upload_in("es", "flood", 1, "text-es", "Salga").status() == 409

    listed = staff().get("/notices/flood/versions")
    expect listed.json_at("versions.0.language") == "null"
    expect listed.json_at("versions.0.editions.0.language") == "null"
    expect listed.int_at("versions.0.editions.size") == 1 and not listed.body.contains("next")
  })
}

test "publishing needs an edition in the main language, and no two languages share a name" {
  with_server(() => {
    number = new_draft_in("en", "evac")
    expect upload_in("es", "evac", number, "text-es", "Salga").status() == 201
    expect publish_draft("evac", number).status() == 409
    expect upload_in("EN", "evac", number, "text", "Leave").status() == 201
    expect upload_in("es", "evac", number, "text", "Salga").status() == 409
    expect publish_draft("evac", number).status() == 200
  })
}

test "a version takes 16 editions in a language, and 64 in all" {
  with_server(() => {
    number = new_draft_in("en", "evac")
    for tag in ["en", "es", "vi", "ko"] {
      for i in 0..16 {
        expect upload_in(tag, "evac", number, "{tag}-{i}", "a").status() == 201
      }

      expect upload_in(tag, "evac", number, "more", "a").status() == 409
    }

    expect upload_in("fr", "evac", number, "more", "a").status() == 409
  })
}

// Newest first.
fn missing_from(name: Str) -> List<Text> {
  listed = staff().get("/notices/{name}/versions")
  List.filled_by(
    listed.int_at("versions.size"),
    i => listed.json_at("versions.{i}.missing_languages"),
  )
}

fn draft_with(languages: [Str]) -> Int {
  number = new_draft_in("en", "evac")
  for tag in languages {
    expect upload_in(tag, "evac", number, tag, "Go").status() == 201
  }

  number
}

test "a version lacks languages only against the latest earlier published one that's stored" {
  with_server(() => {
    expect publish_draft("evac", draft_with(["vi", "en", "es"])).status() == 200
    _ = draft_with(["fr"])
    expect publish_draft("evac", draft_with(["ko", "en"])).json_at("missing_languages")
      == `["es","vi"]`
    _ = new_draft("evac")
    expect missing_from("evac") == [`["en","ko"]`, `["es","vi"]`, `["en","es","vi"]`, "[]"]
    expect upload_in("es", "evac", 3, "es", "Salga").json_at("missing_languages") == `["vi"]`

    expect staff().delete("/notices/evac/versions/3").status() == 204
    expect missing_from("evac")[0] == `["en","es","vi"]`
    expect staff().delete("/notices/evac/versions/1").status() == 204
    expect missing_from("evac") == ["[]", "[]"]
  })
}

test "a notice doesn't miss another notice's languages" {
  with_server(() => {
    expect publish_draft("evac", draft_with(["en", "es"])).status() == 200
    for name in ["eva", "evac-2", "flood"] {
      for _ in 0..2 { _ = new_draft(name) }
      expect missing_from(name) == ["[]", "[]"]
    }
  })
}
