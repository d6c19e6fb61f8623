// These tests check that a review gives the plan and the ceilings the right numbers.
import ./budget { Budget }
import ./catalog { Edition, Notice, Urgency, Version }

// With its headers, each edition costs 1,000 or 10,000 bytes.
const text_size = 488
const map_size = 9_488

// In a window, the public's share is 900,000 bytes and the responders' is 300,000.
fn state_with(notices: [(Str, Urgency)]) -> State {
  var state = State { budget: Budget { bytes_per_second: 40_000, responder_percent: 25 } }
  editions = [
    Edition { name: "text", tag: "1-a", media_type: "", size: text_size, sha256: "" },
    Edition { name: "map", tag: "1-b", media_type: "", size: map_size, sha256: "" },
  ]

  for (name, urgency) in notices {
    state.notices.put(name, Notice { last_drafted: 1, last_published: 1 })
    version = Version { title: "Go", urgency, editions, published_at: Moment.epoch() }
    state.versions.put((name, 1), version)
  }

  state
}

fn Demand.ask(edit self, topic: Topic, requests: Int) {
  for _ in 0..requests { @count(topic, :richest) }
}

fn Demand.offers_map(self, topic: Topic) -> Bool { @ceiling(topic).allows(map_size) }

test "each audience keeps the map for just as many requests as its own share can carry" {
  (audience, most) = each((Audience.public, 90), (Audience.responders, 30))
  (state, topic) = (state_with([("flood", :critical)]), Topic { audience, name: "flood" })
  var demand = Demand {}
  demand.ask(topic, most)
  demand.review(state, Moment.epoch())
  expect demand.offers_map(topic)

  demand.ask(topic, 1)
  demand.review(state, Moment.epoch())
  expect not demand.offers_map(topic)
}

test "when only one map fits, the more urgent notice keeps it, whatever their names" {
  (more, less) = each(("a", "b"), ("b", "a"))
  state = state_with([(more, :important), (less, :routine)])
  topics = [more, less].map(name => Topic { audience: :public, name })
  var demand = Demand {}
  for topic in topics { demand.ask(topic, 60) }
  demand.review(state, Moment.epoch())
  expect topics.map(topic => demand.offers_map(topic)) == [true, false]
}

// 67 maps are just under 75% of the share.
test "the map comes back only if demand for it would leave a quarter of the share free" {
  (requests, comes_back) = each((67, true), (68, false))
  (state, topic) = (state_with([("flood", :critical)]), Topic { audience: :public, name: "flood" })
  var demand = Demand {}
  demand.watches.put(topic, Watch { ceiling: Ceiling { max_bytes: text_size } })
  demand.ask(topic, requests)
  for _ in 0..15 {
    expect not demand.offers_map(topic)
    demand.review(state, Moment.epoch())
  }

  expect demand.offers_map(topic) == comes_back
}
