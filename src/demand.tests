// These tests check that a review gives the plan and the ceilings the right numbers.
import ./budget { Budget }
import ./catalog { Edition, Notice, Urgency, Version }

// With its headers, each edition costs 1,000 or 10,000 bytes.
const text_size = 488
const map_size = 9_488

// In a window, the public's share is 900,000 bytes and the responders' is 300,000.
fn state_with(notices: [(Str, Urgency)]) -> State {
  var state = State { budget: Budget { bytes_per_second: 40_000, responder_percent: 25 } }
  editions = [
    Edition { name: "text", tag: "1-a", media_type: "", size: text_size, sha256: "" },
    Edition { name: "map", tag: "1-b", media_type: "", size: map_size, sha256: "" },
  ]

  for (name, urgency) in notices {
    state.notices.put(name, Notice { last_drafted: 1, last_published: 1 })
    version = Version { title: "Go", urgency, editions, published_at: Moment.epoch() }
    state.versions.put((name, 1), version)
  }

  state
}

fn Demand.ask(edit self, topic: Topic, requests: Int) {
  for _ in 0..requests { @count(topic, :richest) }
}

fn Demand.offers_map(self, topic: Topic) -> Bool { @ceiling(topic).allows(map_size) }

test "each audience keeps the map for just as many requests as its own share can carry" {
  (audience, most) = each((Audience.public, 90), (Audience.responders, 30))
  (state, topic) = (state_with([("flood", :critical)]), Topic { audience, name: "flood" })
  var demand = Demand {}
  demand.ask(topic, most)
  demand.review(state, Moment.epoch())
  expect demand.offers_map(topic)

  demand.ask(topic, 1)
  demand.review(state, Moment.epoch())
  expect not demand.offers_map(topic)
}

test "when only one map fits, the more urgent notice keeps it, whatever their names" {
  (more, less) = each(("a", "b"), ("b", "a"))
  state = state_with([(more, :important), (less, :routine)])
  topics = [more, less].map(name => Topic { audience: :public, name })
  var demand = Demand {}
  for topic in topics { demand.ask(topic, 60) }
  demand.review(state, Moment.epoch())
  expect topics.map(topic => demand.offers_map(topic)) == [true, false]
}

// 67 maps are just under 75% of the share.
test "the map comes back only if demand for it would leave a quarter of the share free" {
  (requests, comes_back) = each((67, true), (68, false))
  (state, topic) = (state_with([("flood", :critical)]), Topic { audience: :public, name: "flood" })
  var demand = Demand {}
  demand.set_ceiling(topic, [none], Ceiling { max_bytes: text_size })
  demand.ask(topic, requests)
  for _ in 0..15 {
    expect not demand.offers_map(topic)
    demand.review(state, Moment.epoch())
  }

  expect demand.offers_map(topic) == comes_back
}

test "the map comes back only if resumes leave room for it, with a quarter of the share free" {
  (bytes_a_second, comes_back) = each((22_166, true), (22_167, false))
  (state, topic) = (state_with([("flood", :critical)]), Topic { audience: :public, name: "flood" })
  var demand = Demand {}
  for second in 0..45 {
    if second == 30 {
      demand.set_ceiling(topic, [none], Ceiling { max_bytes: text_size })
      demand.ask(topic, 1)
    }

    demand.count_resumed(topic, bytes_a_second)
    demand.review(state, Moment.epoch())
  }

  expect demand.offers_map(topic) == comes_back
}

test "resumed bytes count for 30 reviews, in their own audience" {
  (state, topic) = (state_with([("flood", :critical)]), Topic { audience: :public, name: "flood" })
  var demand = Demand {}
  demand.count_resumed(topic, 700)
  for _ in 0..30 {
    demand.review(state, Moment.epoch())
    expect demand.resumed(state, :public) == ByUrgency { critical: 700 }
    expect demand.resumed(state, :responders) == ByUrgency {}
  }

  demand.review(state, Moment.epoch())
  expect demand.resumed_bytes.is_empty()
}

test "in another notice's surge, asking to resume lowers no ceiling, but lengthens retry times" {
  outcome = each(Outcome.resumed, :resume_refused(:queue))
  state = state_with([("flood", :critical), ("crew", :critical)])
  (flood, crew) =
    (Topic { audience: :public, name: "flood" }, Topic { audience: :public, name: "crew" })
  var demand = Demand {}
  demand.ask(flood, 1_200)
  for _ in 0..300 { demand.count(crew, outcome) }
  demand.review(state, Moment.epoch())
  expect demand.offers_map(crew) and not demand.offers_map(flood)
  expect demand.time_to_clear(:public, :critical) == 50s
}

// The public's piece is 1,500 bytes, and the responders' is 500.
type LargeSize = Int where 1_501 <= it <= 50_000_000
type Requests = Int where 0 <= it <= 100

// What's asked for in one second, and how many quiet seconds follow.
data Burst { for_notice: Requests, for_large: Requests, pause: Requests }
type Bursts = List<Burst> where it.size <= 3

// The large notice has plain text too, but in another language.
test "a notice's ceiling is the same with or without a less urgent one's large files" (
  bursts: Bursts,
  size: LargeSize,
  audience: Audience,
) {
  (more, less) = each(
    (Urgency.critical, Urgency.routine),
    (Urgency.critical, Urgency.important),
    (Urgency.important, Urgency.routine),
  )

  var state = state_with([("flood", more)])
  editions = [
    Edition { name: "text", tag: "1-c", media_type: "", size: 1, sha256: "", language: "en" },
    Edition { name: "map", tag: "1-d", media_type: "", size, sha256: "", language: "es" },
  ]

  state.notices.put("atlas", Notice { last_drafted: 1, last_published: 1 })
  state.versions.put(("atlas", 1), Version {
    title: "At",
    urgency: less,
    editions,
    published_at: Moment.epoch(),
    language: "en",
  })

  flood = Topic { audience, name: "flood" }
  var alone = Demand {}, beside = Demand {}
  for burst in bursts {
    alone.ask(flood, burst.for_notice)
    beside.ask(flood, burst.for_notice)
    beside.ask(Topic { audience, name: "atlas", language: "es" }, burst.for_large)
    for _ in 0..=burst.pause {
      alone.review(state, Moment.epoch())
      beside.review(state, Moment.epoch())
      expect beside.ceiling(flood) == alone.ceiling(flood)
    }
  }
}
