// Scenes that compare what each kind of reply is charged with the bytes that arrive.
import tasks
import server/scenarios { Reply, TestClient, anonymous, wait }
import ./requests { Ask, Caller, Setting }
import ./scene {
  allowed_bytes, in_browser, is_page, set_budget, size_of, staff, staff_routes, timed, with_server,
  with_settings,
}

with scenarios

test "replies to other paths and malformed requests are counted, and staff's and /healthz aren't" {
  (client, path, is_counted) = each(
    (anonymous(), "/favicon.ico", true),
    (anonymous(), "//notices/flood", true),
    (anonymous().with_header("expect", "the-unexpected"), "/notices/flood", true),
    (anonymous().with_header("host", "two hosts"), "/notices", true),
    (anonymous(), "/healthz", false),
    (anonymous(), "/budget", true),
    (staff(), "/notices/flood/versions", false),
  )

  with_server(() => {
    set_budget(50_000, 30)
    began = Clock.monotonic()
    replies = tasks.map_index(100, _ => client.get(path))
    expect Clock.monotonic() - began < 50ms

    sent = replies.sum(size_of) + size_of(anonymous().get("/notices/flood"))
    expect (sent <= allowed_bytes(35_000, Clock.monotonic() - began)) == is_counted
  })
}

// The share is 100 bytes a second, so the wait for the next reply shows what was charged.
test "whatever the path and its query, the reply is charged at least its real size" {
  path = each("//notices/flood", "/notices//flood", "//", "/notices/flood/", "/notices/..", "/a%zz")
  query = each("", "?" + "q".repeat(1_000), "?" + "é".repeat(200))
  with_server(() => {
    set_budget(10_000, 99)
    began = Clock.monotonic()
    sent = size_of(anonymous().get("{path}{query}"))
    next = size_of(anonymous().get("/notices/flood"))
    expect sent > 100 and sent + next <= allowed_bytes(100, Clock.monotonic() - began)
  })
}

// The caller's share is 100 bytes a second, so the time that a reply takes shows what it was
// charged. The other share is 99 times that, so a charge to the wrong one shows too.
test "any reply is charged its real size or a little more, to its own share" (setting: Setting) {
  set_time_limit(5m)
  setting.with_notice(100, (client, path, began) => {
    for ask in Ask.all {
      wait(1s)
      asked_at = Clock.monotonic()
      size = size_of(ask.send(client, path, began))
      charged = allowed_bytes(100, Clock.monotonic() - asked_at)
      expect size <= charged <= size + 150
    }
  })
}

// How a request to a staff route is made.
type Manner =
  | plain
  | head
  | bad_name
  | bad_path
  | other_owner
  | other_site
  | large_body
  | malformed
  | wrong_method

fn Manner.send(self, client: TestClient, method: Str, path: Str) -> Reply {
  match self {
    :plain => client.call(method, path, "")
    :head => client.call(if method == "GET" { "HEAD" } else { method }, path, "")
    :bad_name => client.call(method, path.replace("flood", "NOT-A-NAME"), "")
    :bad_path => client.call(method, path.replace("flood", "a%2Fb"), "")
    :other_owner => client.with_header("stet-owner", "someone-else").call(method, path, "")
    :other_site => client.with_header("origin", "https://other.example").call(method, path, "")
    :large_body => client.call(method, path, "x".repeat(70_000))
    :wrong_method => client.call("OPTIONS", path, "")
    :malformed => client.with_header("expect", "the-unexpected").call(method, path, "")
  }
}

// The public's share is 100 bytes a second, so the wait for its next reply shows what was charged.
// A malformed request, or one that matches no route, counts whoever made it.
test "a staff route's reply comes at once, and is charged to the public unless it's to staff" {
  set_time_limit(2m)
  (caller, is_behind_tls) = (each(Caller.all), each(false, true))
  with_settings(if is_behind_tls { ["STET_BEHIND_PROXY=https"] } else { [] }, () => {
    client = caller.client("medic")
    set_budget(10_000, 99)
    alone = timed(() => anonymous().get("/notices/fire")).at
    for (method, path) in staff_routes {
      for manner in Manner.all {
        wait(1s)
        got = timed(() => manner.send(client, method, path))
        delay = got.at + timed(() => anonymous().get("/notices/fire")).at - alone
        (size, charged) = (size_of(got.reply), delay.ms() / 10)
        expect got.at < 10ms
        if caller is :staff_member and manner is not (:malformed | :wrong_method) {
          expect charged == 0
        } else {
          expect got.reply.status() >= 400 and size <= charged <= size + 150
        }
      }
    }
  })
}

// A download's headers keep this share's content busy, so the retry reply has two thirds of it.
fn expect_charged_retry(client: TestClient, path: Str, most_bytes: Int) -> Reply {
  (_, refused) = tasks.all(
    () => client.get(path),
    () => {
      wait(100ms)
      timed(() => client.get(path))
    },
  )

  size = size_of(refused.reply)
  expect refused.reply.status() == 503 and size <= most_bytes
  expect size <= refused.at.ms() * 100 * 2 / 3 / 1_000 <= size + 5
  refused.reply
}

test "a retry reply is small, and is charged its real size" (setting: Setting) {
  set_time_limit(5m)
  setting.with_notice(100, (client, path, _) => { _ = expect_charged_retry(client, path, 205) })
}

test "a page is small besides its title, and is charged its real size" (setting: Setting) {
  set_time_limit(5m)
  setting.with_notice(100, (client, path, _) => {
    expect is_page(expect_charged_retry(in_browser(client), path, 500 + setting.name_size))
  })
}
