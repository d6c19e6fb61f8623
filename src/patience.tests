// Scenes in which people give up on a reply, or hang up at once.
import tasks
import server/scenarios { Reply, TestClient, anonymous, wait }
import ./catalog { Urgency }
import ./scene {
  Arrival, expect_within, in_browser, numbered, release, release_in, set_budget, set_tenth_budget,
  size_of, steadily, steadily_timed, tenth_share, with_server,
}

with scenarios

// New people ask for `evac` until `time` is up, and each gives up for good after `patience`. A
// scene's time limit is on the whole reply, so the first few, who are sent the map, have none.
fn surge(
  client: TestClient,
  per_second: Int,
  time: Duration,
  patience: Duration,
  obeys_retry_after: Bool,
) -> List<Arrival> {
  began = Clock.monotonic()
  by_person = tasks.map_index(per_second * time.seconds(), i => {
    var arrivals = List<Arrival>(), due = i * 1s / per_second
    while due < time {
      wait(began + due - Clock.monotonic())
      limit = if i < 20 { time - due } else { patience }
      reply = client.with_timeout(limit).get("/notices/evac")
      at = Clock.monotonic() - began
      if not reply.header_text.is_empty() { arrivals.push(Arrival { at, reply }) }
      if not obeys_retry_after or reply.end is not :status(503) { break }
      due = at + (reply.header("retry-after").to_int() else panic("it isn't a number")) * 1s
    }

    arrivals
  })

  by_person.flat_map(arrivals => arrivals)
}

fn whole_bytes(text: Str, arrivals: [Arrival], from: Duration, until: Duration) -> Int {
  arrivals
    .filter(each => from <= each.at <= until and each.reply.body == text)
    .sum(each => size_of(each.reply))
}

test "in a surge of people who give up, a quarter of the share still reaches them as text" {
  set_time_limit(3m)
  (client, per_second, patience, obeys_retry_after) = each(
    (anonymous(), 200, 10s, true),
    (anonymous(), 120, 5s, true),
    (in_browser(anonymous()), 130, 10s, false),
  )

  with_server(() => {
    set_tenth_budget()
    text = numbered("go", 2_000)
    release("evac", [("map", numbered("map", 300_000)), ("text", text)])
    arrivals = surge(client, per_second, 1m, patience, obeys_retry_after)
    expect whole_bytes(text, arrivals, 20s, 1m) >= tenth_share * 40 / 4
    expect_within(tenth_share, arrivals)
  })
}

test "once a surge has settled, everyone in it is answered within 5 s" {
  set_time_limit(2m)
  (client, size) = (each(anonymous(), in_browser(anonymous())), each(1, 4_375))
  with_server(() => {
    set_tenth_budget()
    release("evac", [("text", numbered("go", size))])
    replies = steadily(250, 22s, () => client.with_timeout(5s).get("/notices/evac"))
    expect replies[250 * 12..].all(reply => reply.end is :status(200 | 503))
  })
}

fn ask_and_stay(language: Str) -> List<Reply> {
  wait(10s)
  steadily(2, 50s, () => anonymous().get("/notices/evac?lang={language}"))
}

test "callers who hang up at once don't shut out those who stay, in either language" {
  set_time_limit(2m)
  with_server(() => {
    set_tenth_budget()
    release_in("en", "evac", [("text-en", 2_000), ("text-es", 2_000)])
    (_, en, es) = tasks.all(
      () => steadily(80, 1m, () => anonymous().with_timeout(5ms).get("/notices/evac")),
      () => ask_and_stay("en"),
      () => ask_and_stay("es"),
    )

    expect es.count(reply => reply.body == numbered("text-es", 2_000)) >= 50
    expect en.count(reply => reply.body == numbered("text-en", 2_000)) >= 15
  })
}

// On this share, that's any file of one piece, so all of it comes with its first byte.
const small_share = 25_000
type TextSize = Int where 1 <= it <= 1_250
type Milliseconds = Int where 1 <= it <= 5_000

// What half of a crowd does, while the other half waits 5 s for the notice.
type Others = wait_too | ask_for_missing | hang_up_at_once | give_up(Milliseconds)

// What the person with this number does. The two halves are mixed unevenly, so that neither always
// arrives just as a gap opens.
fn Others.or_waiting(self, number: Int) -> Others {
  if number * number / 7 % 2 == 0 { :wait_too } else { self }
}

// The library misses some hang-ups in the first 2 ms, while a simulation delays the request's
// start. Those can't be told from readers, so they're left to `give_up`.
fn Others.ask(self, client: TestClient) -> Reply {
  match self {
    :wait_too => client.with_timeout(5s).get("/notices/evac")
    :ask_for_missing => client.get("/notices/missing")
    :hang_up_at_once => client.with_timeout(5ms).get("/notices/evac")
    :give_up(after) => client.with_timeout(after * 1ms).get("/notices/evac")
  }
}

// Someone who gives up just before their first byte costs as much as a reader, so beside those,
// the ones who wait are only sure of their own half of the quarter.
test "whatever others do, those who wait 5 s get a quarter of the share" (
  others: Others,
  size: TextSize,
  urgency: Urgency,
  is_browser: Bool,
) {
  set_time_limit(5m)
  with_server(() => {
    set_budget(50_000, 50)
    text = numbered("go", size)
    release("evac", [("text", text)], urgency.name)
    client = if is_browser { in_browser(anonymous()) } else { anonymous() }
    arrivals = steadily_timed(60, 30s, i => others.or_waiting(i).ask(client))
    expect_within(small_share, arrivals.filter(each => not each.reply.header_text.is_empty()))

    var waited = List<Arrival>()
    for i, arrival in arrivals {
      if others.or_waiting(i) is :wait_too { waited.push(arrival) }
    }

    for from in [5s, 10s, 15s, 20s] {
      expect whole_bytes(text, waited, from, from + 10s)
        >= small_share * 10 / if others is :give_up(_) { 8 } else { 4 }
    }
  })
}
