// Scenes in which other traffic could fill the queue, and keep a notice out of it.
import tasks
import server/scenarios { anonymous, wait }
import ./catalog { Urgency }
import ./scene { numbered, release, set_budget, stall, steadily, with_server }

with scenarios

type Millisecond = Int where 1 <= it <= 200
data Waiter { piece_ms: Millisecond, leaves_after_ms: Millisecond? }
type Waiters = List<Waiter> where it.size <= 12

test "pieces reach the front in order, and nobody waits for one that has left" (waiters: Waiters) {
  with Queue = Queues.new() {
    began = Clock.monotonic()
    reached_at = tasks.map(waiters, waiter => {
      (time, patience) = (waiter.piece_ms * 1ms, waiter.leaves_after_ms.map(ms => ms * 1ms))
      _ticket = try tasks.limit_waits(patience else forever, () => wait_for_front(:public, time))
      at = Clock.monotonic() - began
      _ = tasks.sleep(time)
      some(at)
    })

    var ahead = 0s
    for i, waiter in waiters {
      expect reached_at[i] is not none or waiter.leaves_after_ms is not none
      at = reached_at[i] else continue
      expect at <= ahead
      ahead += waiter.piece_ms * 1ms
    }

    expect reached_at.filter_map(at => at).is_sorted() and Queue.time_behind_front(:public) == 0s
  }
}

test "routine downloads that began on a larger budget don't keep a critical notice out" {
  with_server(() => {
    set_budget(20_000_000, 30)
    map = numbered("map", 300_000)
    release("bins", [("map", map)], "routine")
    release("flood", [("text", "Leave now")])
    (maps, reply) = tasks.all(
      () => tasks.map_index(100, _ => anonymous().with_timeout(40s).get("/notices/bins")),
      () => {
        wait(100ms)
        set_budget(1_250_000, 30)
        wait(5s)
        anonymous().get("/notices/flood")
      },
    )

    expect reply.status() == 200 and reply.body == "Leave now"
    expect maps.all(each => each.body == map)
  })
}

type CrowdSize = Int where 0 <= it <= 100
type Budget = Int where 10_000 <= it <= 1_250_000

// Each crowd gets in while there's no queue, as slow readers do, and then they all read at once.
test "whatever is under way, plain text and any more urgent notice get in" (
  sizes: [CrowdSize; 3],
  budget: Budget,
) {
  set_time_limit(5m)
  with_server(() => {
    set_budget(100_000_000_000, 30)
    var readers = List<Text>(), most_urgent = Urgency.routine
    for urgency in Urgency.all {
      release("{urgency.name}-map", [("map", numbered("map", 1_000_000))], urgency.name)
      release("{urgency.name}-text", [("text", "Leave now")], urgency.name)
      stall("{urgency.name}-map", sizes[Int(urgency)])
      for i in 0..sizes[Int(urgency)] {
        readers.push("{urgency.name}-map {i}")
        most_urgent = urgency
      }
    }

    set_budget(budget, 30)
    _ = tasks.all(
      () => tasks.map(readers, reader => scenarios.write_bytes(reader, [], 12s).body.size),
      () => {
        wait(1s)
        for urgency in Urgency.all.filter(each => Int(each) >= Int(most_urgent)) {
          expect anonymous().get("/notices/{urgency.name}-text").body == "Leave now"
          expect urgency == most_urgent
            or anonymous().call("HEAD", "/notices/{urgency.name}-map", "").status() == 200
        }
      },
    )
  })
}

test "a crowd for the list doesn't keep people from a notice that's on it" {
  with_server(() => {
    set_budget(50_000, 30)
    for i in 0..20 { release("zone-{i}", [("text", "Leave now")], "important") }
    (_, reply) = tasks.all(
      () => steadily(40, 10s, () => anonymous().get("/notices")),
      () => {
        wait(8s)
        anonymous().get("/notices/zone-1")
      },
    )

    expect reply.status() == 200 and reply.body == "Leave now"
  })
}
