// The route by which anyone downloads a notice, or resumes a download.
import error
import shared_state
import server/http { IfSignedIn, Request, Response }
import server/verbs { Verbs }
import ./accept
import ./budget { Audience }
import ./catalog { Edition, Name, Version }
import ./ceiling { Ceiling }
import ./choice { Candidate }
import ./content { Admission }
import ./demand { Crowding, Outcome, Topic, Traffic }
import ./lanes
import ./language { Language }
import ./link { Link }
import ./responders
import ./state { State, database }
import ./streams
import ./transfer { Delivery, Span }
import ./under_way { File, UnderWay }
import ./wishes

pub fn add_routes(edit router: http.Router<Text>) { router.stream("GET /notices/:name", download) }

fn download(visitor: IfSignedIn<Text>, edit out: http.Stream, request: Request, name: Name) {
  // Every turn is booked in the caller's own lane.
  claim before Link.book(lane, _, _, _, _) { lane == responders.audience_of(visitor) }

  // It replies only by the functions that are proved to wait.
  claim never uses http.Stream.send except [
    transfer.send_short,
    transfer.send_retry_time,
    transfer.send_content,
  ]
  claim never uses network except [transfer.send_content]

  // A resume is sent the edition that was found for its tag. Any other request is sent an edition
  // of the version that was looked up as current.
  claim before send(_, _, admitted, _) {
    last resumed_tag(_) returned wanted and match wanted {
      some(tag) => admitted.edition.tag == tag
        and last State.find_edition(_, asked, _) returned some(found)
        and asked == name
        and (found.0.number, found.0.status) == (admitted.number, admitted.status)
        and found.1 == admitted.edition
      none => last State.current(_, asked) returned some(current)
        and asked == name
        and (current.number, current.status) == (admitted.number, admitted.status)
        and current.version.editions.has(admitted.edition)
    }
  }

  // Only a resume is spared the check that its version is still current.
  claim before send(_, _, admitted, _) {
    last resumed_tag(_) returned wanted and admitted.is_resume == (wanted is not none)
  }

  // A download counts among the few of the notice and the language that it's really in.
  claim before send(_, _, admitted, _) {
    admitted.topic.name == name and admitted.topic.language == admitted.edition.language
  }

  // The part that's sent is the range that the request asks of that edition.
  claim before send(_, _, admitted, part) {
    last Request.check_preconditions(_, checked) returned answer
      and checked is some(version)
      and version.tag == admitted.edition.tag
      and version.size == admitted.edition.size
      and match part {
        some(span) => answer == :partial(span.first, span.upto)
        none => answer is :full and last resumed_tag(_) returned none
      }
  }

  claim never uses transfer.send_content except [send]

  audience = responders.audience_of(visitor)
  match resumed_tag(request) {
    some(tag) => resume(edit out, request, audience, name, tag)
    none => begin(edit out, request, audience, name)
  }
}

// Returns the tag of the edition that the request continues, or none if it begins a download.
fn resumed_tag(request: Request) -> Text? {
  if request.method == "HEAD" { return none }  // HTTP has its Range ignored.
  range = try request.header("range")

  // Most clients send If-Range, and Firefox sends If-Match.
  quoted = request.header("if-range") else request.header("if-match")
  if quoted is none and range.starts_with("bytes=0-") { return none }

  // Without a tag, any edition would be a guess. So would a 200, since some clients skip as many
  // of its bytes as they already have, and join the rest on.
  if quoted?.strip_prefix("\"")?.strip_suffix("\"") is some(tag) { return tag }
  fail error.new(428, "to resume, send the download's ETag as If-Range", code: "etag_required")
}

fn language_for(request: Request, version: Version) -> Language? {
  claim if succeeds and version.language is not none {
    last wishes.read returned wished and result == version.language_for(wished)
  }

  if version.language is none { return none }
  query = request.target().cut('?').1 else ""
  version.language_for(wishes.read(query, request.header_bytes("accept-language") else []))
}

fn lightest_file(number: Int, version: Version) -> File {
  File { number, size: version.lightest()?.size else panic("the version has no edition") }
}

fn begin(edit out: http.Stream, request: Request, audience: Audience, name: Name) {
  // It goes by this audience's lane, and by its downloads of this notice in the reader's language.
  // Only the downloads of its own lightest edition can make a crowd of that.
  claim before choice.choose(offered, _, _, given) {
    last lanes.lane_of(whose) returned _
      and whose == audience
      and last State.current(_, _) returned some(found)
      and last language_for(_, _) returned settled
      and last UnderWay.count(wanted, file) returned counts
      and wanted == Topic { audience, name, language: settled }
      and given == counts
      and file.number == found.number
      and offered.editions.any(each => each.size == file.size)
      and offered.editions.all(each => each.size >= file.size)
  }

  // It sends what was chosen for that lane, and asks for a stream under that edition's limits.
  claim before streams.try_with_stream<Delivery>(_, whose, held_under, _) {
    whose == audience
      and last lanes.lane_of(_) returned seen
      and last choice.choose(offered, _, given, counts) returned some(chosen)
      and given == seen
      and held_under
        == choice.limits_of(
          offered.urgency,
          seen.standing(offered, choice.new_download(offered, chosen, counts)),
        ).fullness
  }

  claim before send(_, _, admitted, _) {
    last choice.choose(offered, _, seen, counts) returned some(chosen)
      and admitted.edition == chosen
      and admitted.urgency == offered.urgency
      and admitted.standing == seen.standing(offered, choice.new_download(offered, chosen, counts))
  }

  // Whatever the load, it chooses among just the editions in the reader's language.
  claim before choice.choose(offered) {
    last State.current(_, _) returned some(found)
      and last language_for(_, whole) returned settled
      and whole == found.version
      and offered == whole.in_language(settled)
  }

  claim before send(_, _, admitted, _) {
    last language_for(_, _) returned settled and admitted.edition.language == settled
  }

  // It turns a request away only if nothing was chosen, or the stream was gone. One whose version
  // was replaced while it waited isn't counted again.
  claim before tell_to_retry(_, _, _, outcome, _) {
    match outcome {
      some(_) => last choice.choose returned none or streams.try_with_stream<Delivery> returned none
      none => send returned :replaced
    }
  }

  // A page never has the title of a draft or of an older version.
  claim before tell_to_retry(_, _, _, _, title) {
    last State.current(_, asked) returned some(found)
      and asked == name
      and title == found.version.title
  }

  current = error.found(database.state().current(name))
  topic = Topic { audience, name, language: language_for(request, current.version) }
  version = current.version.in_language(topic.language)
  ceiling = shared_state.read(Traffic, demand => demand.ceiling(topic))
  counts = UnderWay.count(topic, lightest_file(current.number, version))
  lane = lanes.lane_of(audience)
  given_streams = choice.choose(version, ceiling, lane.with_free_streams(), counts)
  choice_now = choice.choose(version, ceiling, lane, counts)
  cause: Crowding = if choice_now == given_streams { :queue } else { :streams }
  edition = choice_now
    else return tell_to_retry(edit out, request, topic, :told_to_retry(cause), version.title)

  span = match request.check_preconditions(http_version(edition)) {
    :full => none
    :partial(first, upto) => some(Span { first, upto })
    other => return send_no_file(edit out, request, topic, edition, other)
  }

  admission = Admission {
    topic,
    number: current.number,
    status: current.status,
    edition,
    urgency: version.urgency,
    standing: lane.standing(version, choice.new_download(version, edition, counts)),
  }

  match try_send(edit out, request, admission, span, outcome_of(version, ceiling, edition, cause)) {
    some(:sent) => {}
    some(:replaced) => {
      correction = error.found(database.state().current(name))
      tell_to_retry(edit out, request, topic, none, correction.version.title)
    }
    none => tell_to_retry(edit out, request, topic, :told_to_retry(:streams), version.title)
  }
}

fn resume(edit out: http.Stream, request: Request, audience: Audience, name: Name, tag: Str) {
  // It's judged by the bytes that it asks for, at the urgency that `resume_urgency` gave, and by
  // this audience's downloads in its own language.
  claim before send(_, _, admitted, part) {
    last choice.may_resume(own, rest, _) returned true
      and last State.find_edition returned some(found)
      and own == found.0.version.in_language(admitted.edition.language)
      and part is some(asked)
      and rest.bytes == asked.upto - asked.first
      and last choice.resume_urgency(resumed, _) returned ranked
      and resumed == own
      and rest.urgency == ranked
      and last UnderWay.count(wanted, _) returned counts
      and wanted == Topic { audience, name, language: admitted.edition.language }
      and rest.rivals
        == counts.of_lightest
          + if found.0.status is :current
              and own.editions.all(each => each.size >= admitted.edition.size) {
                0
              } else {
                counts.of_others
              }
  }

  // It gets in only if this audience's lane admits that, and under those limits.
  claim before send(_, _, admitted, _) {
    last lanes.lane_of(whose) returned seen
      and whose == audience
      and last choice.may_resume(own, rest, _) returned true
      and seen.admits(own, rest)
      and admitted.urgency == rest.urgency
      and admitted.standing == seen.standing(own, rest)
  }

  claim before streams.try_with_stream<Delivery>(_, whose, held_under, _) {
    whose == audience
      and last choice.may_resume(own, rest, seen) returned true
      and held_under == choice.limits_of(rest.urgency, seen.standing(own, rest)).fullness
  }

  (published, edition) = database.state().find_edition(name, tag) else fail content.gone()
  topic = Topic { audience, name, language: edition.language }
  span = match request.check_preconditions(http_version(edition)) {
    :full => fail error.bad_request("ask for one range of bytes", code: "bad_range")
    :partial(first, upto) => Span { first, upto }
    other => return send_no_file(edit out, request, topic, edition, other)
  }

  version = published.version.in_language(edition.language)
  lightest = lightest_file(published.number, version)
  is_current_lightest = published.status is :current and edition.size == lightest.size
  rivals = UnderWay.count(topic, lightest).rivals(is_current_lightest)
  lane = lanes.lane_of(audience)
  urgency = choice.resume_urgency(version, database.state().current(topic.name)?.version)
  rest = Candidate { urgency, bytes: span.upto - span.first, rivals }
  admission = Admission {
    topic,
    number: published.number,
    status: published.status,
    edition,
    urgency,
    standing: lane.standing(version, rest),
    is_resume: true,
  }

  may_resume = choice.may_resume(version, rest, lane)
  if may_resume and try_send(edit out, request, admission, span, :resumed) is not none { return }
  is_queue_short = choice.may_resume(version, rest, lane.with_free_streams())
  cause: Crowding = if is_queue_short { :streams } else { :queue }
  tell_to_retry(edit out, request, topic, :resume_refused(cause), none)
}

// Counts a download that has been let in, and sends it. Returns none, and does neither, if its
// stream has just been taken.
fn try_send(
  edit out: http.Stream,
  request: Request,
  admission: Admission,
  part: Span?,
  outcome: Outcome,
) -> Delivery? {
  streams.try_with_stream(request, admission.topic.audience, admission.limits().fullness, () => {
    count(request, admission.topic, outcome)
    send(edit out, request, admission, part)
  })
}

// `outcome` is none if the request has been counted already. `title` is none for a resume, which
// never gets a page.
fn tell_to_retry(
  edit out: http.Stream,
  request: Request,
  topic: Topic,
  outcome: Outcome?,
  title: Str?,
) {
  claim before transfer.send_retry_time(_, _, _, _, passed) {
    last wants_page(_) returned is_wanted and passed == (if is_wanted { title } else { none })
  }

  if outcome is some(refusal) { count(request, topic, refusal) }
  page_title = if wants_page(request) { title } else { none }
  urgency = database.state().urgency_of(topic.name) else :routine
  transfer.send_retry_time(edit out, request, topic.audience, urgency, page_title)
}

fn wants_page(request: Request) -> Bool {
  request.method == "GET"
    and request.header_bytes("range") is none
    and accept.names_html(request.header_bytes("accept") else [])
}

// Sends a 304, a 412 or a 416.
fn send_no_file(
  edit out: http.Stream,
  request: Request,
  topic: Topic,
  edition: Edition,
  why: http.ConditionalResult,
) {
  transfer.send_short(edit out, request, topic.audience, why.empty_response(http_version(edition)))
}

fn outcome_of(version: Version, ceiling: Ceiling, sent: Edition, cause: Crowding) -> Outcome {
  richer = version.editions.filter(each => each.size > sent.size)
  if richer.is_empty() { return :richest }
  if richer.any(each => ceiling.allows(each.size)) { :lighter(cause) } else { :lighter_for_demand }
}

// A HEAD isn't demand, or a monitor that checks a large map would have it reduced.
fn count(request: Request, topic: Topic, outcome: Outcome) {
  if request.method != "HEAD" {
    shared_state.change(Traffic, (demand, _) => demand.count(topic, outcome))
  }
}

fn http_version(edition: Edition) -> http.Version {
  http.Version { tag: edition.tag, size: edition.size }
}

// Sends the whole edition if `part` is none.
fn send(edit out: http.Stream, request: Request, admission: Admission, part: Span?) -> Delivery {
  claim before transfer.send_content(_, _, _, head, body, span) {
    body == :edition(admission)
      and span == part
      and last labeled(_, named) returned headers
      and named == admission
      and identical(head, headers)
  }

  Admission { topic, edition, .. } = admission

  // The library only sends part of a file such as an SVG as an attachment.
  file_name = "{topic.name}-{edition.name}"
  file = match part {
    none => http.user_file(edition.media_type, []).as_inline(file_name)
    some(_) => http.user_file_download(edition.media_type, file_name, [])
  }

  head = labeled(file, admission)
  counted_as = File { number: admission.number, size: edition.size }
  _download = if request.method == "HEAD" { none } else { some(under_way.begin(topic, counted_as)) }
  transfer.send_content(edit out, request, topic.audience, head, :edition(admission), part)
}

// No cache may keep a download, or it could show it again once it's superseded.
fn labeled(take head: Response, admission: Admission) -> Response {
  claim before Response.header(_, name, value) {
    name != http.HeaderToSet.of("etag") or value == "\"{admission.edition.tag}\""
  }

  claim Response.header(name: http.HeaderToSet.of("etag")) called

  claim before Response.header(_, name, value) {
    name != http.HeaderToSet.of("content-language") or admission.edition.language == value
  }

  claim admission.edition.language is none
    or Response.header(name: http.HeaderToSet.of("content-language")) called

  if admission.edition.language is some(tag) { head = head.header("content-language", tag) }
  head
    .header("cache-control", "no-store")
    .header("accept-ranges", "bytes")
    .header("etag", "\"{admission.edition.tag}\"")
    .header("notice-version", "{admission.number}")
    .header("notice-status", admission.status.name)
    .header("notice-edition", admission.edition.name)
    .header("notice-share", admission.topic.audience.name)
}
