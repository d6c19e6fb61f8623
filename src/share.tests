// Scenes that count every byte that a crowd is sent as it arrives, and hold the total to the share.
import tasks
import server/scenarios { Reply, TestClient, anonymous, wait }
import ./catalog { Urgency }
import ./requests { Ask, Setting }
import ./scene {
  Arrival, allowed_bytes, expect_within, new_responder, notice_bytes, numbered, release, set_budget,
  set_tenth_budget, size_of, staff, stall, steadily, tenth_share, timed, with_server,
}

with scenarios

// This is of a budget of 50,000, with 30% for responders.
const public_share = 35_000

// For `time`, each of `count` clients asks again as soon as it's answered, and then hangs up.
// Returns the replies, with as much of each client's last as had arrived.
fn flood(
  client: TestClient,
  count: Int,
  time: Duration,
  ask: concurrent fn(TestClient, Int) -> Reply,
) -> List<Arrival> {
  began = Clock.monotonic()
  by_client = tasks.map_index(count, i => {
    var arrivals = List<Arrival>(), at = 0s

    // No client's part of the share is near 100 replies, and stopping there lets a failure show
    // soon.
    while at < time and arrivals.size < 100 {
      reply = ask(client.with_timeout(time - at + 1ms), i)
      at = Clock.monotonic() - began
      expect reply.end is :status(_) or at >= time
      if not reply.header_text.is_empty() { arrivals.push(Arrival { at, reply }) }
    }

    arrivals
  })

  by_client.flat_map(arrivals => arrivals)
}

fn whole_replies(arrivals: [Arrival]) -> List<Reply> {
  arrivals.map(each => each.reply).filter(reply => reply.end is :status(_))
}

fn statuses(arrivals: [Arrival]) -> Set<Int> {
  Set.of(whole_replies(arrivals).map(reply => reply.status()))
}

test "ten clients that fetch a short text with long names are within the share" {
  (name, edition, range) = each(
    ("evacuation-order-north-valley-zones-a-to-c", "plain-text-english.txt", ""),
    ("n".repeat(80), "e".repeat(80), ""),
    ("n".repeat(80), "e".repeat(80), "bytes=0-0"),
  )

  with_server(() => {
    set_budget(50_000, 30)
    release(name, [(edition, numbered("go", 160))])
    client = if range.is_empty() { anonymous() } else { anonymous().with_header("range", range) }
    arrivals = flood(client, 10, 10s, (asker, _) => asker.get("/notices/{name}"))
    expect_within(public_share, arrivals)
    expect statuses(arrivals) == Set.of([if range.is_empty() { 200 } else { 206 }])
  })
}

fn withdraw(name: Str) {
  release(name, [("text", "Go")])
  expect staff().delete("/notices/{name}/versions/1").status() == 204
}

test "500 clients that ask again at once are within the share, and don't slow a responder" {
  set_time_limit(2m)
  with_server(() => {
    set_budget(50_000, 30)
    release("flood", [("map", numbered("map", 20_000)), ("text", numbered("go", 2_000))])
    medic = new_responder("medic")
    (arrivals, for_medic) = tasks.all(
      () => flood(anonymous(), 500, 20s, (client, _) => client.get("/notices/flood")),
      () => {
        wait(10s)
        timed(() => medic.get("/notices/flood"))
      },
    )

    expect_within(public_share, arrivals)
    expect notice_bytes(arrivals) >= 175_000 and statuses(arrivals) == Set.of([200, 503])
    for refused in whole_replies(arrivals).filter(reply => reply.status() == 503) {
      expect refused.text_at("error") == "busy"
      expect refused.header("retry-after").to_int() is some(seconds) and seconds > 0
    }

    expect for_medic.reply.body == numbered("map", 20_000) and for_medic.at < 1300ms
  })
}

// Rule 4 keeps a less urgent notice out until the stalled clients are cut off, which takes 10 s.
test "beside a stalled crowd, those who read are within the share, and a quarter of it is notices" {
  set_time_limit(2m)
  (stalled, wanted, since) =
    each(("routine", "critical", 0s), ("routine", "routine", 0s), ("critical", "routine", 10s))
  with_server(() => {
    set_budget(100_000_000_000, 30)
    release("atlas", [("map", numbered("map", 200_000))], stalled)
    release("flood", [("text", numbered("go", 1_500))], wanted)
    stall("atlas", 2_100)
    set_budget(50_000, 30)

    arrivals = flood(anonymous(), 300, 30s, (client, _) => client.get("/notices/flood"))
    expect_within(public_share, arrivals)
    expect notice_bytes(arrivals.filter(each => each.at >= since))
      >= public_share * (30s - since).seconds() / 4
  })
}

test "100 clients that repeat a request for a short reply are within the share" {
  set_time_limit(2m)
  status = each(200, 304, 404, 428, 410, 416)
  with_server(() => {
    set_budget(50_000, 30)
    release("flood", [("text", numbered("go", 2_000))])
    withdraw("fire")
    tag = anonymous().get("/notices/flood").header("etag")
    wait(1s)

    arrivals = flood(anonymous(), 100, 10s, (client, _) => {
      from_5 = client.with_header("range", "bytes=5-")
      past_end = client.with_header("range", "bytes=2000-")
      match status {
        200 => client.call("HEAD", "/notices/flood", "")
        304 => client.with_header("if-none-match", tag).get("/notices/flood")
        404 => client.get("/notices/fire")
        428 => from_5.get("/notices/flood")
        410 => from_5.with_header("if-range", `"1-unknown"`).get("/notices/flood")
        else => past_end.with_header("if-range", tag).get("/notices/flood")
      }
    })

    expect_within(public_share, arrivals)
    expect statuses(arrivals) == Set.of([status])
  })
}

test "a flood for a withdrawn notice doesn't keep anyone from a current one" {
  with_server(() => {
    set_budget(50_000, 30)
    release("flood", [("text", numbered("go", 2_000))])
    withdraw("fire")
    (_, got) = tasks.all(
      () => flood(anonymous(), 100, 10s, (client, _) => client.get("/notices/fire")),
      () => {
        wait(5s)
        timed(() => anonymous().get("/notices/flood"))
      },
    )

    expect got.reply.body == numbered("go", 2_000) and got.at < 300ms
  })
}

test "strangers who try a staff route in a surge are within the share, and don't hold up staff" {
  set_time_limit(2m)
  path = each("/status", "/notices/evac/versions")
  with_server(() => {
    set_tenth_budget()
    release("evac", [("text", numbered("go", 2_000))])
    began = Clock.monotonic()
    (notices, strangers, for_staff) = tasks.all(
      () => steadily(80, 20s, () => anonymous().get("/notices/evac")),
      () => steadily(100, 20s, () => anonymous().with_timeout(10ms).get(path)),
      () => steadily(2, 20s, () => staff().with_timeout(10ms).get("/status")),
    )

    allowed = allowed_bytes(tenth_share, Clock.monotonic() - began)
    expect strangers.all(reply => reply.status() == 401)
    expect for_staff.all(reply => reply.status() == 200)
    expect notices.sum(size_of) + strangers.sum(size_of) <= allowed
    expect notices.filter(reply => reply.status() == 200).sum(size_of) >= allowed / 4
  })
}

type Asks = List<Ask> where 1 <= it.size <= 4

// On this share, 20 clients who want the notice are asking for more than fits, and are told to
// retry.
test "whatever a crowd asks, it's within its share, and a quarter of that is notices" (
  setting: Setting,
  asks: Asks,
) {
  set_time_limit(5m)
  setting.with_notice(2_000, (client, path, began) => {
    arrivals = flood(client, 40, 20s, (asker, i) => {
      ask = if i % 2 == 0 { Ask.whole } else { asks[i / 2 % asks.size] }
      ask.send(asker, path, began)
    })

    expect_within(2_000, arrivals)
    expect notice_bytes(arrivals) >= 2_000 * 20 / 4
  })
}

test "no flood of another kind of request takes the quarter from a notice of any urgency" {
  set_time_limit(5m)
  (ask, urgency) = (each(Ask.all), each(Urgency.all))
  setting = Setting {
    caller: :guest,
    name_size: 10,
    edition_name_size: 10,
    file_size: 200,
    media: :plain,
    wording: :unstated,
    urgency,
    is_behind_tls: false,
  }

  setting.with_notice(2_000, (client, path, began) => {
    arrivals = flood(client, 60, 60s, (asker, i) => {
      (if i % 3 == 0 { Ask.whole } else { ask }).send(asker, path, began)
    })

    expect_within(2_000, arrivals)
    expect notice_bytes(arrivals) >= 2_000 * 60 / 4
  })
}
