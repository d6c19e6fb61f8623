// Scenes that count every byte of every reply as it arrives, and hold the total to the share.
import tasks
import server/scenarios { Reply, TestClient, anonymous }
import ./scene { numbered, put_budget, release, with_server }

with scenarios

const public_share = 35_000

fn set_small_budget() { expect put_budget(50_000, 30).status() == 200 }

// `header_text` has the status line, but not the two line breaks that end the headers.
fn size_of(reply: Reply) -> Int { reply.header_text.size + 4 + reply.bytes().size }

// The most that `rate` allows in this time, with the credit of 0.1 s.
fn allowed_bytes(rate: Int, time: Duration) -> Int { (time + 100ms).micros() * rate / 1_000_000 }

// `at` is the time since the first request.
data Arrival { at: Duration, reply: Reply }

// For `time`, each client asks again as soon as it's answered. Returns the replies as they came.
fn flood(clients: Int, time: Duration, ask: concurrent fn(Int) -> Reply) -> List<Arrival> {
  began = Clock.monotonic()
  by_client = tasks.map_index(clients, i => {
    var arrivals = List<Arrival>()
    while Clock.monotonic() < began + time {
      reply = ask(i)
      arrivals.push(Arrival { at: Clock.monotonic() - began, reply })
    }

    arrivals
  })

  by_client.flat_map(arrivals => arrivals).sorted_by(arrival => arrival.at)
}

fn expect_within(share: Int, arrivals: [Arrival]) {
  var total = 0
  for arrival in arrivals {
    total += size_of(arrival.reply)
    expect total <= allowed_bytes(share, arrival.at)
  }
}

test "ten clients that fetch a short text with long names are within the share" {
  (name, edition, range) = each(
    ("evacuation-order-north-valley-zones-a-to-c", "plain-text-english.txt", ""),
    ("n".repeat(80), "e".repeat(80), ""),
    ("n".repeat(80), "e".repeat(80), "bytes=0-0"),
  )

  with_server(() => {
    set_small_budget()
    release(name, [(edition, numbered("go", 160))])
    client = if range.is_empty() { anonymous() } else { anonymous().with_header("range", range) }
    arrivals = flood(10, 10s, _ => client.get("/notices/{name}"))
    expect_within(public_share, arrivals)
    expect arrivals.all(arrival => arrival.reply.status() is 200 | 206)
  })
}
