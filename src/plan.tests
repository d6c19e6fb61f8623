// With its headers, each edition costs 1,000, 10,000 or 100,000 bytes.
const sizes: Sizes = [488, 9_488, 99_488]

fn costs(demand: [(Urgency, Size)], capacity: Int, resumed: ByUrgency = ByUrgency {}) -> List<Int> {
  loads = demand.map(((urgency, requests)) => Load { urgency, requests, sizes })
  divide(loads, capacity, resumed).map(grant => grant.size + header_bytes)
}

test "one notice gets the richest edition that fits, and the lightest if none does" {
  expect costs([(:routine, 10)], 1_000_000) == [100_000]
  expect costs([(:routine, 10)], 999_999) == [10_000]
  expect costs([(:routine, 10)], 99_999) == [1_000]
  expect costs([(:routine, 10)], 0) == [1_000]
  expect costs([], 0).is_empty()
}

test "the more urgent notice gets its map first, but not out of the other's text" {
  expect costs([(:routine, 10), (:critical, 10)], 1_010_000) == [1_000, 100_000]
  expect costs([(:routine, 10), (:critical, 10)], 1_009_999) == [10_000, 10_000]
}

test "notices of equal urgency climb together" {
  expect costs([(:critical, 10), (:critical, 10)], 1_010_000) == [10_000, 10_000]
}

test "a notice that few want can use what a popular one can't" {
  expect costs([(:critical, 1_000), (:routine, 1)], 2_000_000) == [1_000, 100_000]
}

test "resumed bytes count against notices of their own urgency and below" {
  demand: List<(Urgency, Size)> = [(:routine, 1), (:important, 1), (:critical, 1)]
  expect costs(demand, 400_000, ByUrgency { critical: 100_000 }) == [100_000, 100_000, 100_000]
  expect costs(demand, 400_000, ByUrgency { critical: 100_001 }) == [10_000, 100_000, 100_000]
  expect costs(demand, 400_000, ByUrgency { routine: 400_000 }) == [1_000, 100_000, 100_000]
  expect costs(demand, 400_000, ByUrgency { important: 400_000 }) == [1_000, 1_000, 100_000]
  expect costs(demand, 400_000, ByUrgency { critical: 400_000 }) == [1_000, 1_000, 1_000]
}

test "a notice that lacks text counts against notices of its own urgency and below" {
  for urgency in Urgency.all {
    atlas = Load { urgency, requests: 1, sizes: [30_000_000], lacks_text: true }
    others = Urgency.all.map(each => Load { urgency: each, requests: 1, sizes })
    grants = divide(others + [atlas], 400_000, ByUrgency {})
    for each in Urgency.all {
      expect grants[Int(each)].size == if Int(each) > Int(urgency) { 99_488 } else { 488 }
    }
  }
}

test "no notice is left lighter than it needs to be" (demand: List<(Urgency, u8)>, capacity: u32) {
  given = costs(demand.map(((urgency, requests)) => (urgency, Int(requests))), capacity)
  var used = 0
  for i, cost in given { used += cost * demand[i].1 }
  for i, cost in given {
    expect cost == 100_000 or used + 9 * cost * demand[i].1 > capacity
  }
}
