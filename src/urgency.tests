// Scenes in which a less urgent notice is asked for beside a more urgent one.
import tasks
import server/scenarios { Reply, anonymous, wait }
import ./catalog { Urgency }
import ./scene {
  history, numbered, release, resuming, set_budget, set_tenth_budget, staff, steadily, upload,
  with_server,
}

with scenarios

fn set_up(has_map: Bool) {
  set_tenth_budget()
  release("atlas", [("map", numbered("atlas", 3_000_000))], "routine")
  release("evac", [("text", numbered("go", 2_000))])
  if has_map {
    expect upload("evac", 1, "map", numbered("map", 30_000)).status() == 201
  }
}

fn ask_for_atlas(count: Int, interval: Duration) {
  _ = tasks.map_index(count, i => {
    wait(i * interval)
    anonymous().with_timeout(5ms).get("/notices/atlas")
  })
}

fn retry_times(replies: [Reply]) -> List<Int> {
  replies
    .filter(reply => reply.status() == 503)
    .map(reply => reply.header("retry-after").to_int() else panic("it isn't a number"))
    .sorted()
}

test "requests for a routine atlas don't cost a critical notice its map" {
  with_server(() => {
    set_up(has_map: true)
    (_, replies) = tasks.all(
      () => ask_for_atlas(4, 25s),
      () => tasks.map_index(50, i => {
        wait(i * 2s)
        anonymous().get("/notices/evac")
      }),
    )

    expect replies.all(reply => reply.body == numbered("map", 30_000))
    expect not staff().get("/history").contains("reduced")
  })
}

test "requests for a routine atlas don't spread out a critical notice's retry times" {
  set_time_limit(2m)
  with_server(() => {
    set_up(has_map: false)
    (_, replies) = tasks.all(
      () => {
        wait(10s)
        ask_for_atlas(17, 3s)
      },
      () => steadily(40, 1m, () => anonymous().get("/notices/evac")),
    )

    times = retry_times(replies[40 * 35..])
    expect times[times.size / 2] <= 25 and times.all(seconds => seconds <= 40)
  })
}

test "the history leaves a less urgent atlas out of what other notices take" {
  (urgency, taken) = each(("routine", "0"), ("critical", "200,017"))
  with_server(() => {
    release("atlas", [("map", "a".repeat(6_000_000))], urgency)
    release("evac", [("map", "m".repeat(30_000_000)), ("text", numbered("go", 2_000))])
    for name in ["atlas", "evac"] {
      expect anonymous().with_header("range", "bytes=0-0").get("/notices/{name}").status() == 206
    }

    wait(3s)
    expect history(["notice", "event", "offered"]) == ["evac reduced text"]
    expect history(["why"]) == [
      "At 1 request in 30 s, map takes 1,000,017 bytes/s. "
        + "The share is 875,000 bytes/s, and other notices take {taken}.",
    ]
  })
}

test "a routine notice's plain text still comes before a critical notice's map" {
  set_time_limit(2m)
  with_server(() => {
    set_up(has_map: true)
    release("roads", [("text", numbered("roads", 2_000))], "routine")
    (_, replies) = tasks.all(
      () => steadily(30, 40s, () => anonymous().get("/notices/roads")),
      () => steadily(1, 40s, () => anonymous().get("/notices/evac")),
    )

    expect replies[35..].all(reply => reply.header("notice-edition") == "text")
  })
}

// The other notice's requests would take over 3 minutes to clear, and the crowd's under 10 s. The
// queue adds up to 5 s.
test "a retry time is spread by just the notices that are at least as urgent" {
  set_time_limit(2m)
  (asked, other, is_resume) = (each(Urgency.all), each(Urgency.all), each(false, true))
  with_server(() => {
    set_budget(20_000, 50)
    release("evac", [("text", numbered("go", 488))], asked.name)
    release("atlas", [("map", numbered("atlas", 200_000))], other.name)
    began = anonymous().get("/notices/evac")
    for _ in 0..10 {
      _ = anonymous().with_header("range", "bytes=0-0").get("/notices/atlas")
    }

    wait(2s)

    client = if is_resume { resuming(anonymous(), began, "1-") } else { anonymous() }
    (replies, lists) = tasks.all(
      () => tasks.map_index(80, _ => client.get("/notices/evac")),
      () => tasks.map_index(40, _ => anonymous().get("/notices")),
    )

    expect retry_times(replies).any(seconds => seconds > 15) == (Int(other) >= Int(asked))
    expect retry_times(lists).any(seconds => seconds > 15)
  })
}
