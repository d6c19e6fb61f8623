// Tests of the whole server: who may call what, generated requests, races and failures.
import tasks
import server/access_test { Customer }
import server/request_search
import server/scenarios { anonymous, kill, start, wait }
import ./scene {
  get_past_correction, new_draft, new_responder, numbered, publish_draft, put_budget, release,
  resuming, set_budget, staff, staff_routes, upload, with_server,
}

with scenarios

fn set_up_team(name: Str) -> Customer {
  release(name, [("map", "The map for {name}"), ("text", "Go, {name}")])
  expect upload(name, new_draft(name), "text", "A draft for {name}").status() == 201
  set_budget(1_000_000, 30)
  Customer {
    people: [new_responder(name)],
    staff: [staff()],
    staff_only: ["/notices/:name/versions/*", "/responders/*", "/budget", "/status", "/history"],
  }
}

test "only staff get past the staff's routes" {
  with_server(() => {
    responder = set_up_team("flood").people[0]
    for (method, path) in staff_routes {
      expect anonymous().call(method, path, "").status() == 401
      expect responder.call(method, path, "").status() == 403
    }
  })
}

test "no sequence of requests breaks a rule" (seed: request_search.Seed) {
  set_time_limit(5m)
  request_search.run(with_server, seed, set_up_team)
}

test "whatever fails, a notice is one whole version, and is the new one if staff were told so" {
  set_time_limit(5m)
  with_server(() => {
    release("flood", [("text", "Stay home")])
    (number, map) = (new_draft("flood"), numbered("new", 20_000))
    published = simulate(() => {
      _ = upload("flood", number, "map", map)
      publish_draft("flood", number)
    })

    body = anonymous().get("/notices/flood").body
    expect body == map or (body == "Stay home" and published.end is not :status(200))
  })
}

type Change = budget | rank | withdrawal | new_key | revocation

test "whatever fails, a change that staff were told of outlasts a power failure" {
  set_time_limit(5m)
  change = each(Change.all)
  with_server(() => {
    release("flood", [("text", "Leave now")])
    medic = new_responder("medic")
    told = simulate(() => match change {
      :budget => put_budget(777_000, 40)
      :rank => staff().patch("/notices/flood/versions/1", `{"urgency":"routine"}`)
      :withdrawal => staff().delete("/notices/flood/versions/1")
      :new_key => staff().post("/responders", `{"name":"engine"}`)
      :revocation => staff().delete("/responders/medic")
    })

    scenarios.power_loss()
    start([])
    if told.end is not :status(200..=299) { return }
    expect match change {
      :budget => staff().get("/budget").int_at("bytes_per_second") == 777_000
      :rank => anonymous().get("/notices").text_at("notices.0.urgency") == "routine"
      :withdrawal => anonymous().get("/notices/flood").status() == 404
      :new_key => share_of(scene.with_key("engine", told.text_at("key"))) == "responders"
      :revocation => share_of(medic) == "public"
    }
  })
}

fn share_of(client: scenarios.TestClient) -> Text {
  client.get("/notices/flood").header("notice-share")
}

test "downloads that race with a new version each get one version, whole" {
  set_time_limit(2m)
  with_server(() => {
    texts = [numbered("old", 20_000), numbered("new", 20_000)]
    release("flood", [("text", texts[0])])
    began = anonymous().get("/notices/flood")
    expect upload("flood", new_draft("flood"), "text", texts[1]).status() == 201

    (during, rest, after) = simulate(
      only: [],
      () => tasks.all(
        () => get_past_correction(anonymous(), "/notices/flood"),
        () => resuming(anonymous(), began, "7-").get("/notices/flood"),
        () => {
          expect publish_draft("flood", 2).status() == 200
          anonymous().get("/notices/flood")
        },
      ),
    )

    expect during.body == texts[if during.header("notice-version") == "1" { 0 } else { 1 }]
    expect rest.body == texts[0][7..] and after.body == texts[1]
  })
}

type Step = publish | add_edition | withdraw | surge | download | resume | pause | crash
type Steps = List<Step> where it.size <= 12

// The model is a map of the files that were uploaded, and the number of the last version.
test "through any history, a download is current and a resume is the same file" (steps: Steps) {
  set_time_limit(5m)
  with_server(() => {
    set_budget(20_000, 50)
    var files = Map<(Int, Text), Text>(), last = 0, is_withdrawn = true
    var begun = List<scenarios.Reply>(), deleted = Set<Text>()
    for i, step in [Step.publish, :download] + steps {
      match step {
        :publish => {
          last += 1
          is_withdrawn = false
          files[(last, "map")] = numbered("v{last}-map", 5_000)
          release("flood", [("map", numbered("v{last}-map", 5_000))])
        }
        :add_edition => if not is_withdrawn {
          files[(last, "text-{i}")] = numbered("v{last}-text", 100 + i)
          expect upload("flood", last, "text-{i}", numbered("v{last}-text", 100 + i)).status()
            == 201
        }
        :withdraw => if not is_withdrawn {
          expect staff().delete("/notices/flood/versions/{last}").status() == 204
          is_withdrawn = true
          deleted.add("{last}")
        }
        :download | :surge => {
          replies = tasks.map_index(
            if step is :surge { 50 } else { 1 },
            _ => anonymous().get("/notices/flood"),
          )
          for reply in replies {
            if is_withdrawn {
              expect reply.status() == 404
            } else if step is :download or reply.status() != 503 {
              expect files.get((last, reply.header("notice-edition"))) == reply.body
            }
          }

          if not is_withdrawn and replies[0].status() == 200 { begun.push(replies[0]) }
        }
        :resume => for began in begun {
          rest = resuming(anonymous(), began, "50-").get("/notices/flood")
          if deleted.has(began.header("notice-version")) {
            expect rest.status() == 410
          } else {
            expect rest.body == began.body[50..]
          }
        }
        :pause => wait(20s)
        :crash => {
          kill()
          start([])
        }
      }
    }
  })
}
