// Scenes of which language a reader is sent.
import tasks
import server/scenarios { Reply, anonymous, kill, start, wait }
import ./scene {
  add_edition, edition_or_retry, get_past_correction, new_draft_in, numbered, publish_draft,
  release, release_evac, release_in, resuming, set_budget, staff, wishing, with_server,
}

with scenarios

test "a reader gets the first wish that can be met, and otherwise the main language" {
  with_server(() => {
    release_evac()
    for edition in ["text-zh-hans", "text-zh-hant"] { add_edition("evac", 1, edition, 1_500) }
    expect anonymous().get("/notices").json_at("notices.0.languages")
      == `["en","es","zh-hans","zh-hant"]`
    expect anonymous().call("HEAD", "/notices/evac", "").header("notice-edition") == "map-en"

    for (query, accepted, language) in [
      ("", "es-MX,en;q=0.8", "es"),
      ("", "fr, en;q=0.5, ES;q=0.9", "es"),
      ("", "es;q=0, *", "en"),
      ("", "zh-Hant-TW", "zh-hant"),
      ("", "zh", "zh-hans"),
      ("", ";;, e_s, es;q=high", "en"),
      ("?lang=en", "es", "en"),
      ("?lang=fr", "es", "es"),
      ("?lang=!", "es", "es"),
      ("?lang=%zz&lang=%ff&lang=", "es", "es"),
      ("?lang=fr&lang=zh", "es", "zh-hans"),
    ] {
      path = "/notices/evac{query}"
      begun = wishing(accepted).with_header("range", "bytes=0-2").get(path)
      for reply in [wishing(accepted).call("HEAD", path, ""), begun] {
        expect reply.header("content-language") == language
        expect reply.header("notice-edition").ends_with("-{language}")
      }
    }
  })
}

test "wishes may come on several lines, and beside bytes that aren't text" {
  with_server(() => {
    release_in("en", "evac", [("text-en", 20), ("text-es", 20)])
    request = concat([
      "GET /notices/evac HTTP/1.1\r\nhost: localhost\r\naccept-language: fr, espa",
      [0xf1],
      "ol\r\naccept-language: es\r\n\r\n",
    ])

    reply = scenarios.write_bytes("reader", request, 1s)
    expect reply.contains("content-language: es\r\n")
  })
}

test "a version with no main language is sent as it is, whatever is wished" {
  with_server(() => {
    release("flood", [("english", "Leave now"), ("spanish", "Salga ahora")])
    reply = wishing("en").get("/notices/flood?lang=en")
    expect reply.body == "Salga ahora" and not reply.contains("content-language")
  })
}

test "a new version that lacks a language is sent in the main one, and a resume keeps its own" {
  with_server(() => {
    release_evac()
    began = wishing("es").with_header("range", "bytes=0-999").get("/notices/evac")
    number = new_draft_in("en", "evac")
    add_edition("evac", number, "text-en", 500)
    expect staff().get("/notices/evac/versions").json_at("versions.0.missing_languages") == `["es"]`
    expect publish_draft("evac", number).status() == 200
    expect wishing("es").get("/notices/evac").body == numbered("text-en", 500)

    rest = resuming(anonymous(), began, "1000-").get("/notices/evac?lang=en")
    expect began.body + rest.body == numbered("map-es", 3_100_000)
    expect rest.header("content-language") == "es" and rest.header("notice-status") == "superseded"

    add_edition("evac", number, "text-es", 600)
    expect staff().get("/notices/evac/versions").json_at("versions.0.missing_languages") == "[]"
    expect wishing("es").get("/notices/evac").body == numbered("text-es", 600)
  })
}

test "a client that has one language is still sent another" {
  with_server(() => {
    release_in("en", "evac", [("text-en", 20), ("text-es", 20)])
    poller =
      anonymous().with_header("if-none-match", anonymous().get("/notices/evac").header("etag"))
    expect poller.get("/notices/evac").status() == 304
    expect poller.get("/notices/evac?lang=es").body == numbered("text-es", 20)
  })
}

// Here and below, the share is 10,000 bytes a second, so a piece is 500.
test "in a crowd, a reader steps down within their language, and then gets a retry time" {
  with_server(() => {
    set_budget(20_000, 50)
    release_in("en", "evac", [("text-en", 100), ("map-vi", 30_000), ("leaflet-vi", 4_000)])
    replies = tasks.map_index(120, _ => wishing("vi, en").get("/notices/evac"))
    expect Set.of(replies.map(edition_or_retry)) == Set.of(["map-vi", "leaflet-vi", "retry"])
  })
}

// Returns the reply to `ask`, which comes while a crowd for another notice has filled the queue.
fn in_long_queue(ask: concurrent fn() -> Reply) -> Reply {
  release("roads", [("text", numbered("roads", 100))])
  tasks.all(
    () => tasks.map_index(120, _ => anonymous().get("/notices/roads")),
    () => {
      wait(200ms)
      ask()
    },
  ).1
}

test "a resume is measured against the lightest edition of its own version and language" {
  (bytes, status) = each((4_000, 206), (4_001, 503))
  with_server(() => {
    set_budget(20_000, 50)
    release_in("en", "evac", [("text-en", 100), ("map-vi", 30_000), ("leaflet-vi", 4_000)])
    began = wishing("vi").call("HEAD", "/notices/evac", "")
    release_in("en", "evac", [("text-en", 100), ("text-vi", 100)])
    client = resuming(wishing("en"), began, "-{bytes}")
    expect in_long_queue(() => client.get("/notices/evac")).status() == status
  })
}

test "downloads that race with a new version and its translation each get a current text, whole" {
  set_time_limit(2m)
  with_server(() => {
    release_in("en", "evac", [("old-en", 900), ("old-es", 900)])
    began = wishing("es").get("/notices/evac")
    add_edition("evac", new_draft_in("en", "evac"), "new-en", 900)
    (during, rest, _) = simulate(
      only: [],
      () => tasks.all(
        () => List.filled_by(3, _ => get_past_correction(wishing("es"), "/notices/evac").body),
        () => resuming(wishing("en"), began, "7-").get("/notices/evac"),
        () => {
          expect publish_draft("evac", 2).status() == 200
          add_edition("evac", 2, "new-es", 900)
        },
      ),
    )

    in_turn = ["old-es", "new-en", "new-es"].map(edition => numbered(edition, 900))
    expect during.map(body => in_turn.find(body) else panic("that's no edition")).is_sorted()
    expect rest.body == in_turn[0][7..] and wishing("es").get("/notices/evac").body == in_turn[2]
  })
}

type Wording = en | es | vi
type EditionSize = Int where 60 <= it <= 5_000

type Step =
  | publish(Wording)
  | add(Wording, EditionSize)
  | download(Wording)
  | surge
  | resume
  | crash

type Steps = List<Step> where it.size <= 12

// The model is the current version's main language, and its files by language.
test "through any history, a reader gets the current version in their language if it has that" (
  steps: Steps,
) {
  set_time_limit(5m)
  with_server(() => {
    set_budget(20_000, 50)
    var main = Wording.en, last = 0, files = List<(Wording, Text)>(), begun = List<Reply>()
    for i, step in [Step.publish(:en), :add(:es, 900), :download(:es)] + steps {
      var wished = List<Wording>()
      match step {
        :publish(language) => {
          release_in(language.name, "evac", [("e{i}-{language.name}", 1_000)])
          (main, last) = (language, last + 1)
          files = [(language, numbered("e{i}-{language.name}", 1_000))]
        }
        :add(language, size) => {
          add_edition("evac", last, "e{i}-{language.name}", size)
          files.push((language, numbered("e{i}-{language.name}", size)))
        }
        :download(language) => wished = [language]
        :surge => wished = List.filled_by(60, n => Wording.all[n % 3])
        :resume => for began in begun {
          rest = resuming(wishing(main.name), began, "50-").get("/notices/evac")
          expect rest.body == began.body[50..]
          expect rest.header("content-language") == began.header("content-language")
        }
        :crash => {
          kill()
          start([])
        }
      }

      replies = tasks.map(wished, wish => wishing(wish.name).get("/notices/evac"))
      for n, reply in replies {
        if step is :surge and reply.status() == 503 { continue }
        due = if files.any(file => file.0 == wished[n]) { wished[n] } else { main }
        expect reply.header("content-language") == due.name and files.has((due, reply.body))
        if n == 0 { begun.push(reply) }
      }
    }
  })
}

test "readers of Traditional Chinese get it, however either side names it" {
  (simplified, traditional, query, accept_language, sent) = each(
    ("zh-Hans", "zh-Hant", "", "zh-TW,zh;q=0.9", "zh-hant"),
    ("zh-Hans", "zh-Hant", "", "zh-HK", "zh-hant"),
    ("zh-Hans", "zh-Hant", "?lang=zh-mo", "en", "zh-hant"),
    ("zh-Hans", "zh-Hant", "", "zh-CN", "zh-hans"),
    ("zh-Hans", "zh-Hant", "", "zh", "zh-hans"),
    ("zh-CN", "zh-TW", "", "zh-HK", "zh-tw"),
    ("zh-CN", "zh-TW", "", "zh-Hant", "zh-tw"),
    ("zh-CN", "zh-TW", "", "zh-Hans", "zh-cn"),
    ("zh-Hans", "", "", "zh-TW", "zh-hans"),
  )

  with_server(() => {
    release_in("en", "evac", [("text-en", 2_000)])
    for tag in [simplified, traditional].filter(tag => not tag.is_empty()) {
      add_edition("evac", 1, "text-{tag.lower_ascii()}", 2_000)
    }

    reply = wishing(accept_language).get("/notices/evac{query}")
    expect reply.header("content-language") == sent and reply.body == numbered("text-{sent}", 2_000)
  })
}
