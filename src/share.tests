// Scenes that count every byte of every reply as it arrives, and hold the total to the share.
import tasks
import server/scenarios { Reply, TestClient, anonymous, wait }
import ./scene {
  new_draft, new_responder, numbered, publish_draft, put_budget, release, resuming, staff, with_key,
  with_server, with_settings,
}

with scenarios

const public_share = 35_000

fn set_small_budget() { expect put_budget(50_000, 30).status() == 200 }

// `header_text` has the status line, but not the two line breaks that end the headers.
fn size_of(reply: Reply) -> Int { reply.header_text.size + 4 + reply.bytes().size }

// The most that `rate` allows in this time, with the credit of 0.1 s.
fn allowed_bytes(rate: Int, time: Duration) -> Int { (time + 100ms).micros() * rate / 1_000_000 }

// `at` is the time since the first request.
data Arrival { at: Duration, reply: Reply }

// For `time`, each client asks again as soon as it's answered. Returns the replies as they came.
fn flood(clients: Int, time: Duration, ask: concurrent fn(Int) -> Reply) -> List<Arrival> {
  began = Clock.monotonic()
  by_client = tasks.map_index(clients, i => {
    var arrivals = List<Arrival>()
    while Clock.monotonic() < began + time {
      reply = ask(i)
      arrivals.push(Arrival { at: Clock.monotonic() - began, reply })
    }

    arrivals
  })

  by_client.flat_map(arrivals => arrivals).sorted_by(arrival => arrival.at)
}

fn expect_within(share: Int, arrivals: [Arrival]) {
  var total = 0
  for arrival in arrivals {
    total += size_of(arrival.reply)
    expect total <= allowed_bytes(share, arrival.at)
  }
}

test "ten clients that fetch a short text with long names are within the share" {
  (name, edition, range) = each(
    ("evacuation-order-north-valley-zones-a-to-c", "plain-text-english.txt", ""),
    ("n".repeat(80), "e".repeat(80), ""),
    ("n".repeat(80), "e".repeat(80), "bytes=0-0"),
  )

  with_server(() => {
    set_small_budget()
    release(name, [(edition, numbered("go", 160))])
    client = if range.is_empty() { anonymous() } else { anonymous().with_header("range", range) }
    arrivals = flood(10, 10s, _ => client.get("/notices/{name}"))
    expect_within(public_share, arrivals)
    expect arrivals.all(arrival => arrival.reply.status() is 200 | 206)
  })
}

type Caller = guest | wrong_key | staff_member | responder
type NameSize = Int where 1 <= it <= 80
type FileSize = Int where 1 <= it <= 200

table Media | content_type: Str {
  plain     | "text/plain; charset=utf-8"
  page      | "text/html"
  drawing   | "image/svg+xml"
  pdf       | "application/pdf"
  office    | "application/vnd.openxmlformats-officedocument.wordprocessingml.document"
}

// All that a reply's headers can depend on, besides what was asked.
data Setting {
  caller: Caller,
  name_size: NameSize,
  edition_name_size: NameSize,
  file_size: FileSize,
  media: Media,
  is_behind_tls: Bool,
}

type Ask = whole | first_byte | resume | list

// `began` is the reply to an earlier download of the notice.
fn Ask.send(self, client: TestClient, path: Str, began: Reply) -> Reply {
  match self {
    :whole => client.get(path)
    :first_byte => client.with_header("range", "bytes=0-0").get(path)
    :resume => resuming(client, began, "-1").get(path)
    :list => client.get("/notices")
  }
}

// Publishes the notice, and returns its path.
fn Setting.publish(self) -> Text {
  name = "n".repeat(@name_size)
  edition = "/notices/{name}/versions/{new_draft(name)}/editions/{"e".repeat(@edition_name_size)}"
  uploader = staff().with_header("content-type", @media.content_type)
  expect uploader.call_with_bytes("PUT", edition, numbered("go", @file_size)).status() == 201
  expect publish_draft(name, 1).status() == 200
  "/notices/{name}"
}

fn Setting.client(self) -> TestClient {
  match @caller {
    :guest => anonymous()
    :wrong_key => with_key("eve", "a-key-that-was-never-issued")
    :staff_member => staff()
    :responder => new_responder("r".repeat(@name_size))
  }
}

// The caller's share is 100 bytes a second, so the time that a reply takes shows what it was
// charged. The other share is 99 times that, so a charge to the wrong one shows too.
test "any reply is charged its real size or a little more, to its own share" (setting: Setting) {
  set_time_limit(5m)
  with_settings(if setting.is_behind_tls { ["STET_BEHIND_PROXY=https"] } else { [] }, () => {
    (path, client) = (setting.publish(), setting.client())
    began = client.get(path)
    expect put_budget(10_000, if setting.caller is :responder { 1 } else { 99 }).status() == 200
    for ask in Ask.all {
      wait(1s)
      asked_at = Clock.monotonic()
      size = size_of(ask.send(client, path, began))
      charged = allowed_bytes(100, Clock.monotonic() - asked_at)
      expect size <= charged <= size + 150
    }
  })
}
