// Scenes in which there are more browsers than retry pages fit in the share.
import tasks
import server/scenarios { anonymous, wait }
import ./scene {
  add_edition, allowed_bytes, expect_within, in_browser, is_page, new_draft_in, notice_bytes,
  numbered, publish_draft, release, set_tenth_budget, size_of, steadily, steadily_timed,
  tenth_share, with_server,
}

with scenarios

// Each of its characters takes six bytes in a page.
const longest_title: Text = "\"".repeat(200)

fn release_titled(title: Str) {
  add_edition("evac", new_draft_in("en", "evac", title: title), "text-en", 2_000)
  expect publish_draft("evac", 1).status() == 200
}

// This is the limit in README.md, on the first budget.
test "2,800 browsers a second are within the share, and each retries by itself" {
  set_time_limit(2m)
  title = each("Go now", longest_title[..])
  with_server(() => {
    release_titled(title)
    arrivals = steadily_timed(2_800, 2s, _ => in_browser(anonymous()).get("/notices/evac"))
    expect_within(875_000, arrivals)
    expect notice_bytes(arrivals) >= 875_000 * 2 / 4

    refused = arrivals.map(each => each.reply).filter(reply => reply.status() != 200)
    for reply in refused {
      seconds = reply.header("retry-after")
      expect reply.status() == 503 and reply.header("refresh") == seconds
      expect reply.header("cache-control") == "no-store"
      expect is_page(reply) or (reply.body == "Wait {seconds}s" and size_of(reply) <= 205)
    }

    expect refused.any(is_page) and not refused.all(is_page)
  })
}

test "while their pages fit in the share, all of the browsers in a surge get one" {
  set_time_limit(2m)
  with_server(() => {
    release_titled("Go now")
    replies = steadily(1_100, 4s, () => in_browser(anonymous()).get("/notices/evac"))
    refused = replies.filter(reply => reply.status() != 200)
    expect refused.size > 1_500 and refused.all(is_page)
  })
}

test "pages leave room for the replies that can't wait" {
  set_time_limit(2m)
  with_server(() => {
    set_tenth_budget()
    release("evac", [("text", numbered("go", 2_000))])
    began = Clock.monotonic()
    (browsers, strangers) = tasks.all(
      () => steadily(110, 20s, () => in_browser(anonymous()).get("/notices/evac")),
      () => steadily(100, 20s, () => anonymous().get("/status")),
    )

    expect browsers.sum(size_of) + strangers.sum(size_of)
      <= allowed_bytes(tenth_share, Clock.monotonic() - began)
  })
}
