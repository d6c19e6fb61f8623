// Scenes in which a crowd wants one notice, and a few people want another that's just as urgent.
import tasks
import server/scenarios { Reply, anonymous, wait }
import ./scene { allowed_bytes, numbered, put_budget, release, size_of, steadily, with_server }

with scenarios

// This is a tenth of the first budget's, and the crowds and the larger files are cut to match. A
// piece is 4,375 bytes. slow/crowds.py has the same cases at their full size.
const public_share = 87_500

fn set_up(evac_size: Int, urgency: Str) {
  expect put_budget(125_000, 30).status() == 200
  release("evac", [("text", numbered("go", evac_size))], urgency)
  release("shelters", [("list", numbered("at", 6_000))], urgency)
}

// The crowd asks for a minute, and from the 10th second on, 2 a second ask for the other notice.
fn crowd_and_others(per_second: Int, wanted: Str, other: Str) -> (List<Reply>, List<Reply>) {
  tasks.all(
    () => steadily(per_second, 1m, () => anonymous().get("/notices/{wanted}")),
    () => {
      wait(10s)
      steadily(2, 50s, () => anonymous().get("/notices/{other}"))
    },
  )
}

test "a crowd for one notice doesn't shut out a shelter list of two pieces" {
  set_time_limit(2m)
  (urgency, evac_size, per_second) = each(
    ("critical", 2_000, 80),
    ("routine", 2_000, 80),
    ("critical", 300, 150),
    ("critical", 300_000, 80),
  )

  with_server(() => {
    set_up(evac_size, urgency)
    began = Clock.monotonic()
    (evac, shelters) = crowd_and_others(per_second, "evac", "shelters")
    allowed = allowed_bytes(public_share, Clock.monotonic() - began)

    list = numbered("at", 6_000)
    expect shelters.count(reply => reply.body == list) >= 10
    expect evac.filter(reply => reply.header_text.contains("notice-edition:")).sum(size_of)
      > public_share * 60 / 2
    expect evac.sum(size_of) + shelters.sum(size_of) <= allowed
  })
}

test "a crowd for the shelter list turns nobody away from plain text" {
  set_time_limit(2m)
  with_server(() => {
    set_up(2_000, "critical")
    (_, evac) = crowd_and_others(80, "shelters", "evac")
    expect evac.size == 100 and evac.all(reply => reply.body == numbered("go", 2_000))
  })
}
