// Scenes in which a less urgent notice is asked for beside a more urgent one.
import tasks
import server/scenarios { Reply, anonymous, wait }
import ./scene { numbered, put_budget, release, staff, steadily, upload, with_server }

with scenarios

// This is a tenth of the first budget, and the crowds and the larger files are cut to match.
// slow/missed.py has the same cases at their full size.
fn set_up(has_map: Bool) {
  expect put_budget(125_000, 30).status() == 200
  release("atlas", [("map", numbered("atlas", 3_000_000))], "routine")
  release("evac", [("text", numbered("go", 2_000))])
  if has_map {
    expect upload("evac", 1, "map", numbered("map", 30_000)).status() == 201
  }
}

fn ask_for_atlas(count: Int, interval: Duration) {
  _ = tasks.map_index(count, i => {
    wait(i * interval)
    anonymous().with_timeout(5ms).get("/notices/atlas")
  })
}

fn retry_times(replies: [Reply]) -> List<Int> {
  replies
    .filter(reply => reply.status() == 503)
    .map(reply => reply.header("retry-after").to_int() else panic("it isn't a number"))
    .sorted()
}

test "requests for a routine atlas don't cost a critical notice its map" {
  with_server(() => {
    set_up(has_map: true)
    (_, replies) = tasks.all(
      () => ask_for_atlas(4, 25s),
      () => tasks.map_index(50, i => {
        wait(i * 2s)
        anonymous().get("/notices/evac")
      }),
    )

    expect replies.all(reply => reply.body == numbered("map", 30_000))
    expect not staff().get("/history").contains("reduced")
  })
}

test "requests for a routine atlas don't spread out a critical notice's retry times" {
  set_time_limit(2m)
  with_server(() => {
    set_up(has_map: false)
    (_, replies) = tasks.all(
      () => {
        wait(10s)
        ask_for_atlas(17, 3s)
      },
      () => steadily(40, 1m, () => anonymous().get("/notices/evac")),
    )

    times = retry_times(replies[40 * 35..])
    expect times[times.size / 2] <= 25 and times.all(seconds => seconds <= 40)
  })
}

test "a routine notice's plain text still comes before a critical notice's map" {
  set_time_limit(2m)
  with_server(() => {
    set_up(has_map: true)
    release("roads", [("text", numbered("roads", 2_000))], "routine")
    (_, replies) = tasks.all(
      () => steadily(30, 40s, () => anonymous().get("/notices/roads")),
      () => steadily(1, 40s, () => anonymous().get("/notices/evac")),
    )

    expect replies[35..].all(reply => reply.header("notice-edition") == "text")
  })
}
