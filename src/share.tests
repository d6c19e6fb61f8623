// Scenes that count every byte of every reply as it arrives, and hold the total to the share.
import tasks
import server/scenarios { Reply, TestClient, anonymous, wait }
import ./catalog { Urgency }
import ./scene {
  Arrival, add_edition, allowed_bytes, expect_within, in_browser, new_draft, new_draft_in,
  new_responder, numbered, publish_draft, release, resuming, set_budget, set_tenth_budget, size_of,
  staff, staff_routes, stall, steadily, steadily_timed, tenth_share, timed, with_key, with_server,
  with_settings,
}

with scenarios

// This is of a budget of 50,000, with 30% for responders.
const public_share = 35_000

// For `time`, each of `count` clients asks again as soon as it's answered, and then hangs up.
// Returns the replies, with as much of each client's last as had arrived.
fn flood(
  client: TestClient,
  count: Int,
  time: Duration,
  ask: concurrent fn(TestClient, Int) -> Reply,
) -> List<Arrival> {
  began = Clock.monotonic()
  by_client = tasks.map_index(count, i => {
    var arrivals = List<Arrival>(), at = 0s

    // No client's part of the share is near 100 replies, and stopping there lets a failure show
    // soon.
    while at < time and arrivals.size < 100 {
      reply = ask(client.with_timeout(time - at + 1ms), i)
      at = Clock.monotonic() - began
      expect reply.end is :status(_) or at >= time
      if not reply.header_text.is_empty() { arrivals.push(Arrival { at, reply }) }
    }

    arrivals
  })

  by_client.flat_map(arrivals => arrivals)
}

fn whole_replies(arrivals: [Arrival]) -> List<Reply> {
  arrivals.map(each => each.reply).filter(reply => reply.end is :status(_))
}

fn statuses(arrivals: [Arrival]) -> Set<Int> {
  Set.of(whole_replies(arrivals).map(reply => reply.status()))
}

test "ten clients that fetch a short text with long names are within the share" {
  (name, edition, range) = each(
    ("evacuation-order-north-valley-zones-a-to-c", "plain-text-english.txt", ""),
    ("n".repeat(80), "e".repeat(80), ""),
    ("n".repeat(80), "e".repeat(80), "bytes=0-0"),
  )

  with_server(() => {
    set_budget(50_000, 30)
    release(name, [(edition, numbered("go", 160))])
    client = if range.is_empty() { anonymous() } else { anonymous().with_header("range", range) }
    arrivals = flood(client, 10, 10s, (asker, _) => asker.get("/notices/{name}"))
    expect_within(public_share, arrivals)
    expect statuses(arrivals) == Set.of([if range.is_empty() { 200 } else { 206 }])
  })
}

fn release_flood() {
  release("flood", [("map", numbered("map", 20_000)), ("text", numbered("go", 2_000))])
}

fn withdraw(name: Str) {
  release(name, [("text", "Go")])
  expect staff().delete("/notices/{name}/versions/1").status() == 204
}

// Returns the bytes of the replies that carried an edition.
fn notice_bytes(arrivals: [Arrival]) -> Int {
  arrivals
    .map(each => each.reply)
    .filter(reply => reply.header_text.contains("notice-edition:") and not reply.body.is_empty())
    .sum(size_of)
}

test "500 clients that ask again at once are within the share, and don't slow a responder" {
  set_time_limit(2m)
  with_server(() => {
    set_budget(50_000, 30)
    release_flood()
    medic = new_responder("medic")
    (arrivals, for_medic) = tasks.all(
      () => flood(anonymous(), 500, 20s, (client, _) => client.get("/notices/flood")),
      () => {
        wait(10s)
        timed(() => medic.get("/notices/flood"))
      },
    )

    expect_within(public_share, arrivals)
    expect notice_bytes(arrivals) >= 175_000 and statuses(arrivals) == Set.of([200, 503])
    for refused in whole_replies(arrivals).filter(reply => reply.status() == 503) {
      expect refused.text_at("error") == "busy"
      expect refused.header("retry-after").to_int() is some(seconds) and seconds > 0
    }

    expect for_medic.reply.body == numbered("map", 20_000) and for_medic.at < 1300ms
  })
}

// Rule 4 keeps a less urgent notice out until the stalled clients are cut off, which takes 10 s.
test "beside a stalled crowd, those who read are within the share, and a quarter of it is notices" {
  set_time_limit(2m)
  (stalled, wanted, since) =
    each(("routine", "critical", 0s), ("routine", "routine", 0s), ("critical", "routine", 10s))
  with_server(() => {
    set_budget(100_000_000_000, 30)
    release("atlas", [("map", numbered("map", 200_000))], stalled)
    release("flood", [("text", numbered("go", 1_500))], wanted)
    stall("atlas", 2_100)
    set_budget(50_000, 30)

    arrivals = flood(anonymous(), 300, 30s, (client, _) => client.get("/notices/flood"))
    expect_within(public_share, arrivals)
    expect notice_bytes(arrivals.filter(each => each.at >= since))
      >= public_share * (30s - since).seconds() / 4
  })
}

test "100 clients that repeat a request for a short reply are within the share" {
  set_time_limit(2m)
  status = each(200, 304, 404, 428, 410, 416)
  with_server(() => {
    set_budget(50_000, 30)
    release("flood", [("text", numbered("go", 2_000))])
    withdraw("fire")
    tag = anonymous().get("/notices/flood").header("etag")
    wait(1s)

    arrivals = flood(anonymous(), 100, 10s, (client, _) => {
      from_5 = client.with_header("range", "bytes=5-")
      past_end = client.with_header("range", "bytes=2000-")
      match status {
        200 => client.call("HEAD", "/notices/flood", "")
        304 => client.with_header("if-none-match", tag).get("/notices/flood")
        404 => client.get("/notices/fire")
        428 => from_5.get("/notices/flood")
        410 => from_5.with_header("if-range", `"1-unknown"`).get("/notices/flood")
        else => past_end.with_header("if-range", tag).get("/notices/flood")
      }
    })

    expect_within(public_share, arrivals)
    expect statuses(arrivals) == Set.of([status])
  })
}

test "a flood for a withdrawn notice doesn't keep anyone from a current one" {
  with_server(() => {
    set_budget(50_000, 30)
    release("flood", [("text", numbered("go", 2_000))])
    withdraw("fire")
    (_, got) = tasks.all(
      () => flood(anonymous(), 100, 10s, (client, _) => client.get("/notices/fire")),
      () => {
        wait(5s)
        timed(() => anonymous().get("/notices/flood"))
      },
    )

    expect got.reply.body == numbered("go", 2_000) and got.at < 300ms
  })
}

test "replies to other paths and malformed requests are counted, and staff's and /healthz aren't" {
  (client, path, is_counted) = each(
    (anonymous(), "/favicon.ico", true),
    (anonymous(), "//notices/flood", true),
    (anonymous().with_header("expect", "the-unexpected"), "/notices/flood", true),
    (anonymous().with_header("host", "two hosts"), "/notices", true),
    (anonymous(), "/healthz", false),
    (anonymous(), "/budget", true),
    (staff(), "/notices/flood/versions", false),
  )

  with_server(() => {
    set_budget(50_000, 30)
    began = Clock.monotonic()
    replies = tasks.map_index(100, _ => client.get(path))
    expect Clock.monotonic() - began < 50ms

    sent = replies.sum(size_of) + size_of(anonymous().get("/notices/flood"))
    expect (sent <= allowed_bytes(public_share, Clock.monotonic() - began)) == is_counted
  })
}

test "strangers who try a staff route in a surge are within the share, and don't hold up staff" {
  set_time_limit(2m)
  path = each("/status", "/notices/evac/versions")
  with_server(() => {
    set_tenth_budget()
    release("evac", [("text", numbered("go", 2_000))])
    began = Clock.monotonic()
    (notices, strangers, for_staff) = tasks.all(
      () => steadily(80, 20s, () => anonymous().get("/notices/evac")),
      () => steadily(100, 20s, () => anonymous().with_timeout(10ms).get(path)),
      () => steadily(2, 20s, () => staff().with_timeout(10ms).get("/status")),
    )

    allowed = allowed_bytes(tenth_share, Clock.monotonic() - began)
    expect strangers.all(reply => reply.status() == 401)
    expect for_staff.all(reply => reply.status() == 200)
    expect notices.sum(size_of) + strangers.sum(size_of) <= allowed
    expect notices.filter(reply => reply.status() == 200).sum(size_of) >= allowed / 4
  })
}

// Each of its characters takes six bytes in a page.
const longest_title: Text = "\"".repeat(200)

fn release_titled(title: Str) {
  add_edition("evac", new_draft_in("en", "evac", title: title), "text-en", 2_000)
  expect publish_draft("evac", 1).status() == 200
}

fn is_page(reply: Reply) -> Bool { reply.body.contains("Keep this page open") }

// This is the limit in README.md, on the first budget.
test "2,800 browsers a second are within the share, and each retries by itself" {
  set_time_limit(2m)
  title = each("Go now", longest_title[..])
  with_server(() => {
    release_titled(title)
    arrivals = steadily_timed(2_800, 2s, _ => in_browser(anonymous()).get("/notices/evac"))
    expect_within(875_000, arrivals)
    expect notice_bytes(arrivals) >= 875_000 * 2 / 4

    refused = arrivals.map(each => each.reply).filter(reply => reply.status() != 200)
    for reply in refused {
      seconds = reply.header("retry-after")
      expect reply.status() == 503 and reply.header("refresh") == seconds
      expect reply.header("cache-control") == "no-store"
      expect is_page(reply) or (reply.body == "Wait {seconds}s" and size_of(reply) <= 205)
    }

    expect refused.any(is_page) and not refused.all(is_page)
  })
}

test "while their pages fit in the share, all of the browsers in a surge get one" {
  set_time_limit(2m)
  with_server(() => {
    release_titled("Go now")
    replies = steadily(1_100, 4s, () => in_browser(anonymous()).get("/notices/evac"))
    refused = replies.filter(reply => reply.status() != 200)
    expect refused.size > 1_500 and refused.all(is_page)
  })
}

test "pages leave room for the replies that can't wait" {
  set_time_limit(2m)
  with_server(() => {
    set_tenth_budget()
    release("evac", [("text", numbered("go", 2_000))])
    began = Clock.monotonic()
    (browsers, strangers) = tasks.all(
      () => steadily(110, 20s, () => in_browser(anonymous()).get("/notices/evac")),
      () => steadily(100, 20s, () => anonymous().get("/status")),
    )

    expect browsers.sum(size_of) + strangers.sum(size_of)
      <= allowed_bytes(tenth_share, Clock.monotonic() - began)
  })
}

// The share is 100 bytes a second, so the wait for the next reply shows what was charged.
test "whatever the path and its query, the reply is charged at least its real size" {
  path = each("//notices/flood", "/notices//flood", "//", "/notices/flood/", "/notices/..", "/a%zz")
  query = each("", "?" + "q".repeat(1_000), "?" + "é".repeat(200))
  with_server(() => {
    set_budget(10_000, 99)
    began = Clock.monotonic()
    sent = size_of(anonymous().get("{path}{query}"))
    next = size_of(anonymous().get("/notices/flood"))
    expect sent > 100 and sent + next <= allowed_bytes(100, Clock.monotonic() - began)
  })
}

test "a flood for other paths leaves no long queue behind it" {
  with_server(() => {
    set_budget(50_000, 30)
    for _ in 0..20 {
      _ = tasks.map_index(100, _ => anonymous().get("/favicon.ico"))
    }

    // All of its replies would take 15 s.
    expect timed(() => anonymous().get("/notices/fire")).at < 1100ms
  })
}

test "short replies that are waiting don't hold up a shutdown" {
  with_server(() => {
    set_budget(10_000, 99)
    since = scenarios.checkpoint()
    _ = tasks.all(
      () => tasks.map_index(20, _ => anonymous().get("/notices/fire")),
      () => {
        wait(1s)
        scenarios.send_sigterm()
        expect scenarios.becomes_true(10s, () => since.exit_codes() == [0])
      },
    )
  })
}

test "on a quiet service, a short reply comes at once" {
  with_server(() => {
    release_flood()
    tag = anonymous().get("/notices/flood").header("etag")
    for (status, got) in [
      (200, timed(() => anonymous().call("HEAD", "/notices/flood", ""))),
      (304, timed(() => anonymous().with_header("if-none-match", tag).get("/notices/flood"))),
      (404, timed(() => anonymous().get("/notices/fire"))),
    ] {
      expect got.reply.status() == status and got.at < 10ms
    }
  })
}

type Caller = guest | wrong_key | staff_member | responder
type NameSize = Int where 1 <= it <= 80
type FileSize = Int where 1 <= it <= 200

table Media | content_type: Str {
  plain     | "text/plain; charset=utf-8"
  page      | "text/html"
  drawing   | "image/svg+xml"
  pdf       | "application/pdf"
  office    | "application/vnd.openxmlformats-officedocument.wordprocessingml.document"
}

table Wording | language: Str? {
  unstated    | none
  short_tag   | "en"
  longest_tag | "abcdefgh-abcdefgh-abcdefgh-abcdefgh"
}

// All that a reply's headers and its place in the queue can depend on, besides what was asked.
data Setting {
  caller: Caller,
  name_size: NameSize,
  edition_name_size: NameSize,
  file_size: FileSize,
  media: Media,
  wording: Wording,
  urgency: Urgency,
  is_behind_tls: Bool,
}

type Ask =
  | whole
  | first_byte
  | resume
  | list
  | head
  | head_of_list
  | unchanged
  | wrong_match
  | no_tag
  | unknown_tag
  | past_end
  | two_ranges
  | missing
  | head_of_missing
  | bad_name
  | bad_path
  | bad_query
  | large_body
  | other_owner

// `began` is the reply to an earlier download of the notice.
fn Ask.send(self, client: TestClient, path: Str, began: Reply) -> Reply {
  match self {
    :whole => client.get(path)
    :first_byte => client.with_header("range", "bytes=0-0").get(path)
    :resume => resuming(client, began, "-1").get(path)
    :list => client.get("/notices")
    :head => client.call("HEAD", path, "")
    :head_of_list => client.call("HEAD", "/notices", "")
    :unchanged => client.with_header("if-none-match", began.header("etag")).get(path)
    :wrong_match => client.with_header("if-match", `"other"`).get(path)
    :no_tag => client.with_header("range", "bytes=5-").get(path)
    :unknown_tag =>
      client.with_header("range", "bytes=5-").with_header("if-range", `"1-x"`).get(path)
    :past_end => resuming(client, began, "999-").get(path)
    :two_ranges => resuming(client, began, "0-0,2-").get(path)
    :missing => client.get("/notices/missing")
    :head_of_missing => client.call("HEAD", "/notices/missing", "")
    :bad_name => client.get("/notices/NOT-A-NAME")
    :bad_path => client.get("/notices/a%2Fb")
    :bad_query => client.get("/notices?from=a&from=b")
    :large_body => client.call("GET", path, "x".repeat(70_000))
    :other_owner => client.with_header("stet-owner", "someone-else").get(path)
  }
}

// Publishes the notice, and returns its path.
fn Setting.publish(self) -> Text {
  name = "n".repeat(@name_size)
  number = match @wording.language {
    some(tag) => new_draft_in(tag, name, @urgency.name)
    none => new_draft(name, @urgency.name)
  }

  edition = "/notices/{name}/versions/{number}/editions/{"e".repeat(@edition_name_size)}"
  uploader = staff().with_header("content-type", @media.content_type)
  expect uploader.call_with_bytes("PUT", edition, numbered("go", @file_size)).status() == 201
  expect publish_draft(name, 1).status() == 200
  "/notices/{name}"
}

fn Caller.client(self, responder_name: Str) -> TestClient {
  match self {
    :guest => anonymous()
    :wrong_key => with_key("eve", "a-key-that-was-never-issued")
    :staff_member => staff()
    :responder => new_responder(responder_name)
  }
}

// Runs `scene` on an idle server where the caller's share is `share` of 10,000 bytes a second. It's
// given the caller, the notice's path, and the reply to an earlier download.
fn Setting.with_notice(self, share: Int, scene: fn(TestClient, Str, Reply)) {
  with_settings(if @is_behind_tls { ["STET_BEHIND_PROXY=https"] } else { [] }, () => {
    (path, client) = (@publish(), @caller.client("r".repeat(@name_size)))
    began = client.get(path)
    percent = share / 100
    set_budget(10_000, if @caller is :responder { percent } else { 100 - percent })
    wait(1s)
    scene(client, path, began)
  })
}

// The caller's share is 100 bytes a second, so the time that a reply takes shows what it was
// charged. The other share is 99 times that, so a charge to the wrong one shows too.
test "any reply is charged its real size or a little more, to its own share" (setting: Setting) {
  set_time_limit(5m)
  setting.with_notice(100, (client, path, began) => {
    for ask in Ask.all {
      wait(1s)
      asked_at = Clock.monotonic()
      size = size_of(ask.send(client, path, began))
      charged = allowed_bytes(100, Clock.monotonic() - asked_at)
      expect size <= charged <= size + 150
    }
  })
}

// How a request to a staff route is made.
type Manner =
  | plain
  | head
  | bad_name
  | bad_path
  | other_owner
  | other_site
  | large_body
  | malformed
  | wrong_method

fn Manner.send(self, client: TestClient, method: Str, path: Str) -> Reply {
  match self {
    :plain => client.call(method, path, "")
    :head => client.call(if method == "GET" { "HEAD" } else { method }, path, "")
    :bad_name => client.call(method, path.replace("flood", "NOT-A-NAME"), "")
    :bad_path => client.call(method, path.replace("flood", "a%2Fb"), "")
    :other_owner => client.with_header("stet-owner", "someone-else").call(method, path, "")
    :other_site => client.with_header("origin", "https://other.example").call(method, path, "")
    :large_body => client.call(method, path, "x".repeat(70_000))
    :wrong_method => client.call("OPTIONS", path, "")
    :malformed => client.with_header("expect", "the-unexpected").call(method, path, "")
  }
}

// The public's share is 100 bytes a second, so the wait for its next reply shows what was charged.
// A malformed request, or one that matches no route, counts whoever made it.
test "a staff route's reply comes at once, and is charged to the public unless it's to staff" {
  set_time_limit(2m)
  (caller, is_behind_tls) = (each(Caller.all), each(false, true))
  with_settings(if is_behind_tls { ["STET_BEHIND_PROXY=https"] } else { [] }, () => {
    client = caller.client("medic")
    set_budget(10_000, 99)
    alone = timed(() => anonymous().get("/notices/fire")).at
    for (method, path) in staff_routes {
      for manner in Manner.all {
        wait(1s)
        got = timed(() => manner.send(client, method, path))
        delay = got.at + timed(() => anonymous().get("/notices/fire")).at - alone
        (size, charged) = (size_of(got.reply), delay.ms() / 10)
        expect got.at < 10ms
        if caller is :staff_member and manner is not (:malformed | :wrong_method) {
          expect charged == 0
        } else {
          expect got.reply.status() >= 400 and size <= charged <= size + 150
        }
      }
    }
  })
}

// A download's headers keep this share's content busy, so the retry reply has two thirds of it.
fn expect_charged_retry(client: TestClient, path: Str, most_bytes: Int) -> Reply {
  (_, refused) = tasks.all(
    () => client.get(path),
    () => {
      wait(100ms)
      timed(() => client.get(path))
    },
  )

  size = size_of(refused.reply)
  expect refused.reply.status() == 503 and size <= most_bytes
  expect size <= refused.at.ms() * 100 * 2 / 3 / 1_000 <= size + 5
  refused.reply
}

test "a retry reply is small, and is charged its real size" (setting: Setting) {
  set_time_limit(5m)
  setting.with_notice(100, (client, path, _) => { _ = expect_charged_retry(client, path, 205) })
}

test "a page is small besides its title, and is charged its real size" (setting: Setting) {
  set_time_limit(5m)
  setting.with_notice(100, (client, path, _) => {
    expect is_page(expect_charged_retry(in_browser(client), path, 500 + setting.name_size))
  })
}

type Asks = List<Ask> where 1 <= it.size <= 4

// On this share, 20 clients who want the notice are asking for more than fits, and are told to
// retry.
test "whatever a crowd asks, it's within its share, and a quarter of that is notices" (
  setting: Setting,
  asks: Asks,
) {
  set_time_limit(5m)
  setting.with_notice(2_000, (client, path, began) => {
    arrivals = flood(client, 40, 20s, (asker, i) => {
      ask = if i % 2 == 0 { Ask.whole } else { asks[i / 2 % asks.size] }
      ask.send(asker, path, began)
    })

    expect_within(2_000, arrivals)
    expect notice_bytes(arrivals) >= 2_000 * 20 / 4
  })
}

test "no flood of another kind of request takes the quarter from a notice of any urgency" {
  set_time_limit(5m)
  (ask, urgency) = (each(Ask.all), each(Urgency.all))
  setting = Setting {
    caller: :guest,
    name_size: 10,
    edition_name_size: 10,
    file_size: 200,
    media: :plain,
    wording: :unstated,
    urgency,
    is_behind_tls: false,
  }

  setting.with_notice(2_000, (client, path, began) => {
    arrivals = flood(client, 60, 60s, (asker, i) => {
      (if i % 3 == 0 { Ask.whole } else { ask }).send(asker, path, began)
    })

    expect_within(2_000, arrivals)
    expect notice_bytes(arrivals) >= 2_000 * 60 / 4
  })
}
