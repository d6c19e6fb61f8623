// Words the replies that tell a caller when to try again. src/transfer.stet sends them.
import shared_state
import server/http { Response }
import ./budget { Audience }
import ./catalog { Urgency }
import ./demand { Traffic }
import ./lanes
import ./link { Link }
import ./pacing
import ./retry_page
import ./state { database }
import ./streams

// About what a retry reply in JSON is charged.
const json_reply_bytes = 200

// The retry times are spread at random, so that a crowd doesn't come back all at once. The larger
// the crowd that's at least this urgent, the wider the spread. `page_title` is for a browser, which
// gets a page and not JSON.
pub fn reply(audience: Audience, urgency: Urgency, page_title: Str?) -> Response {
  // However busy it is, a browser gets a reply that refreshes itself, and nobody else does. If
  // that's the page, it's given the title and the same number of seconds.
  claim last busy(after, refreshes, _, _) returned built
    and identical(built, result)
    and refreshes == (page_title is not none)
    and (not refreshes
      or last has_room_for_page(_) returned false
      or (last retry_page.html(shown, said) returned _ and shown == page_title and said == after))

  to_clear = shared_state.read(Traffic, demand => demand.time_to_clear(audience, urgency))
  spread = to_clear.clamp(10s, 5m)
  seconds = lanes.lane_of(audience).wait.seconds() + 1 + Random.below(spread.seconds())
  title = page_title else return busy_in_json(seconds)
  if has_room_for_page(audience) {
    page = retry_page.html(title, seconds).text()
    return busy(seconds, refreshes: true, "text/html; charset=utf-8", page)
  }

  // This is no larger than the JSON, so browsers don't lower the limits in README.md.
  busy(seconds, refreshes: true, "text/plain", "Wait {seconds}s")
}

// The library answers even a caller who has hung up, in place of the reply that was waiting. That
// reply's turn pays for this one.
pub fn parting_reply() -> Response { busy_in_json(1) }

// A page holds up the line for longer than other retry replies do, and the public goes over its
// share if too many have to wait. So pages stop once half that many could arrive behind them, or
// the line is halfway to where `charge_unpaced` stops counting. Responders can always wait.
fn has_room_for_page(audience: Audience) -> Bool {
  if audience is :responders { return true }
  one_reply = link.airtime(json_reply_bytes, database.state().budget.rate(audience))
  longest_line = min(one_reply * streams.for_public(:short), pacing.longest_unpaced_backlog)
  Link.backlog(audience, :short, Clock.monotonic()) <= longest_line / 2
}

fn busy_in_json(seconds: Int) -> Response {
  busy(seconds, refreshes: false, "application/json", `{"error":"busy"}`)
}

// A surge is mostly these, so they do without the library's usual headers. A Refresh has no
// address, so the browser asks for the same one again, with any `?lang=`.
fn busy(seconds: Int, refreshes: Bool, content_type: Str, body: Str) -> Response {
  claim before http.any_response(_, headers, _) {
    headers.has(("retry-after", "{seconds}")) and headers.has(("refresh", "{seconds}")) == refreshes
  }

  retry_after = "{seconds}"
  headers: [(Str, Str); 4] = [
    ("content-type", content_type),
    ("cache-control", "no-store"),
    ("retry-after", retry_after),
    ("refresh", retry_after),
  ]

  http.any_response(503, if refreshes { headers[..] } else { headers[..3] }, body)
}
