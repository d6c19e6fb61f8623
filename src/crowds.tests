// Scenes in which a crowd wants one notice, and a few people want another that's just as urgent.
import tasks
import server/scenarios { Reply, TestClient, anonymous, wait }
import ./budget { Audience }
import ./catalog { Urgency }
import ./scene {
  add_edition, allowed_bytes, new_responder, numbered, release, release_in, resuming, set_budget,
  set_tenth_budget, size_of, steadily, tenth_share, upload, with_server,
}

with scenarios

fn set_up(evac_size: Int, urgency: Str) {
  set_tenth_budget()
  release("evac", [("text", numbered("go", evac_size))], urgency)
  release("shelters", [("list", numbered("at", 6_000))], urgency)
}

// The crowd asks for a minute, and from the 10th second on, 2 a second ask for the other notice.
fn crowd_and_others(per_second: Int, wanted: Str, other: Str) -> (List<Reply>, List<Reply>) {
  tasks.all(
    () => steadily(per_second, 1m, () => anonymous().get("/notices/{wanted}")),
    () => {
      wait(10s)
      steadily(2, 50s, () => anonymous().get("/notices/{other}"))
    },
  )
}

test "a crowd for one notice doesn't shut out a shelter list of two pieces" {
  set_time_limit(2m)
  (urgency, evac_size, per_second) = each(
    ("critical", 2_000, 80),
    ("routine", 2_000, 80),
    ("critical", 300, 150),
    ("critical", 300_000, 80),
  )

  with_server(() => {
    set_up(evac_size, urgency)
    began = Clock.monotonic()
    (evac, shelters) = crowd_and_others(per_second, "evac", "shelters")
    allowed = allowed_bytes(tenth_share, Clock.monotonic() - began)

    list = numbered("at", 6_000)
    expect shelters.count(reply => reply.body == list) >= 10
    expect evac.filter(reply => reply.header_text.contains("notice-edition:")).sum(size_of)
      > tenth_share * 60 / 2
    expect evac.sum(size_of) + shelters.sum(size_of) <= allowed
  })
}

test "a crowd for the shelter list turns nobody away from plain text" {
  set_time_limit(2m)
  with_server(() => {
    set_up(2_000, "critical")
    (_, evac) = crowd_and_others(80, "shelters", "evac")
    expect evac.size == 100 and evac.all(reply => reply.body == numbered("go", 2_000))
  })
}

test "a crowd in one language doesn't shut out another, nor is that one's reader sent the crowd's" {
  set_time_limit(2m)
  suffix = each("", "-abcdefgh-abcdefgh-abcdefgh-abcde")
  (en, es, vi) = ("en{suffix}", "es{suffix}", "vi{suffix}")
  with_server(() => {
    set_tenth_budget()
    release_in(en, "evac", [
      ("map-{en}", 300_000),
      ("text-{en}", 2_000),
      ("map-{es}", 310_000),
      ("text-{es}", 2_300),
    ])
    add_edition("evac", 1, "list-{vi}", 6_000)
    began = Clock.monotonic()
    (crowd, few) = crowd_and_others(80, "evac", "evac?lang=vi")
    expect crowd.sum(size_of) + few.sum(size_of)
      <= allowed_bytes(tenth_share, Clock.monotonic() - began)

    list = numbered("list-{vi}", 6_000)
    expect few.count(reply => reply.body == list) >= 10
    expect few.all(reply => reply.body == list or reply.status() == 503)
  })
}

// On a share of 25,000 bytes a second, that's one to four pieces.
type FileSize = Int where 1 <= it <= 5_000

// How some people ask for a notice whose lightest edition has this size.
data Wish { size: FileSize, has_map: Bool, is_resume: Bool }

// Publishes the notice, and returns a client who wants all of its lightest edition.
fn Wish.prepare(self, client: TestClient, name: Str, urgency: Urgency) -> TestClient {
  release(name, [("light", numbered(name, @size))], urgency.name)
  began = client.get("/notices/{name}")
  if @has_map {
    expect upload(name, 1, "map", numbered("map", 200_000)).status() == 201
  }

  if @is_resume { resuming(client, began, "0-") } else { client }
}

// The crowd asks for more than fits, even of the smallest file. One of the others may still arrive
// just as a piece of an earlier one has filled the queue.
test "whatever a crowd wants, most of a few who want an equally urgent notice get it" (
  crowd: Wish,
  others: Wish,
  urgency: Urgency,
  audience: Audience,
) {
  set_time_limit(5m)
  with_server(() => {
    set_budget(50_000, 50)
    client = if audience is :public { anonymous() } else { new_responder("medic") }
    in_crowd = crowd.prepare(client, "evac", urgency)
    other = others.prepare(client, "shelters", urgency)
    (_, replies) = tasks.all(
      () => steadily(70, 16s, () => in_crowd.get("/notices/evac")),
      () => {
        wait(8s)
        steadily(1, 8s, () => other.get("/notices/shelters"))
      },
    )

    expect replies.count(reply => reply.body == numbered("shelters", others.size)) >= 6
  })
}

test "HEADs that are waiting don't make a crowd of a notice" {
  with_server(() => {
    set_up(2_000, "critical")
    _ = tasks.all(
      () => steadily(80, 8s, () => anonymous().get("/notices/evac")),
      () => {
        wait(6s)
        tasks.map_index(100, _ => anonymous().call("HEAD", "/notices/shelters", ""))
      },
      () => {
        wait(6100ms)
        expect anonymous().get("/notices/shelters").body == numbered("at", 6_000)
      },
    )
  })
}

// One piece for each of those who are let in would be 12 s of queue.
test "crowds for many large notices leave the queue to plain text of their urgency" {
  set_time_limit(2m)
  urgency = each(Urgency.all)
  with_server(() => {
    set_up(2_000, urgency.name)
    for i in 0..30 {
      release("zone-{i}", [("map", numbered("map", 20_000))], urgency.name)
    }

    (_, evac) = tasks.all(
      () => tasks.map_index(30, i => {
        steadily(4, 10s, () => anonymous().with_timeout(10s).get("/notices/zone-{i}"))
      }),
      () => steadily(5, 10s, () => anonymous().get("/notices/evac")),
    )

    expect evac.all(reply => reply.body == numbered("go", 2_000))
  })
}
