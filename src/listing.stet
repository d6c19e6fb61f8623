// The list of current notices. It's public traffic too, so it's paced, but never in the notices'
// line.
import json { Json }
import server/http { IfSignedIn, Request }
import server/verbs { Verbs }
import ./allowance { Allowance }
import ./budget { Audience }
import ./catalog { Urgency, Version }
import ./choice { Lane }
import ./lanes
import ./language { Language }
import ./link { Link }
import ./responders
import ./state { State, database }
import ./streams { Fullness }
import ./transfer { Delivery }

// Lists get in freely only while the line of short replies and the streams are within these.
const quiet_line = 100ms
const half_full: Fullness = 32

pub fn add_routes(edit router: http.Router<Text>) { router.stream("GET /notices", list) }

data NoticeView is Json {
  name: Text,
  title: Text,
  urgency: Urgency,
  version: Int,
  published_at: Moment?,
  languages: List<Language>,
}

data NoticePage is Json { notices: List<NoticeView>, next: Text? }
data Wanted is http.Query { from: Text = "" }

fn list(visitor: IfSignedIn<Text>, edit out: http.Stream, request: Request, wanted: Wanted) {
  claim before Link.book(lane, _, _, _, _) { lane == responders.audience_of(visitor) }
  claim never uses http.Stream.send except [transfer.send_retry_time, transfer.send_content]
  claim never uses network except [transfer.send_content]

  audience = responders.audience_of(visitor)
  body = database.read(request, state => json.encode(page_of(state, wanted.from)))

  // It's how people find a critical notice, so it may have any stream that one could.
  lane = lanes.lane_of(audience)
  limits = choice.limits_of(:critical, if lane.is_one_piece(body.size) { :text } else { :large })
  was_sent = lets_in(audience, lane, body.size)
    and streams.try_with_stream(request, audience, limits.fullness, () => {
      send(edit out, request, audience, body)
    }) is some(:sent)

  // Its retry times go by the demand for every notice.
  if not was_sent {
    transfer.send_retry_time(edit out, request, audience, :routine)
  }
}

// A list waits with the short replies. Those go over the share if too many of them have to wait, so
// once their line is long, or half of the streams are held, lists have only their allowance.
fn lets_in(audience: Audience, lane: Lane, bytes: Int) -> Bool {
  now = Clock.monotonic()
  is_quiet = Link.backlog(audience, :short, now) <= quiet_line and lane.fullness < half_full
  is_quiet or Allowance.try_spend(audience, lane.rate, bytes + budget.header_bytes, now)
}

fn send(edit out: http.Stream, request: Request, audience: Audience, body: [u8]) -> Delivery {
  head = http.json(200, "").header("cache-control", "no-store")
  transfer.send_content(edit out, request, audience, head, :list(body), none)
}

fn page_of(state: State, cursor: Str) -> NoticePage {
  page = state.notices.all().page(cursor, 50, (name, _) => {
    current = try state.current(name)
    NoticeView {
      name,
      title: current.version.title,
      urgency: current.version.urgency,
      version: current.number,
      published_at: current.version.published_at,
      languages: main_language_first(current.version),
    }
  })

  NoticePage { notices: page.items, next: page.next }
}

fn main_language_first(version: Version) -> List<Language> {
  version.languages().sorted_by(each => each != version.language)
}
