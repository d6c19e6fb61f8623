// The route by which anyone downloads a notice, or resumes a download.
import error
import server/http { IfSignedIn, Request, Response }
import server/verbs { Verbs }
import ./budget { Audience }
import ./catalog { Edition, Name }
import ./choice
import ./responders
import ./state { Published, database }
import ./transfer

pub fn add_routes(edit router: http.Router<Text>) { router.stream("GET /notices/:name", download) }

// Who is asking for which notice.
data Ask { audience: Audience, name: Text }

fn download(visitor: IfSignedIn<Text>, edit out: http.Stream, request: Request, name: Name) {
  ask = Ask { audience: responders.audience_of(visitor), name }
  match resumed_tag(request) {
    some(tag) => resume(edit out, request, ask, tag)
    none => begin(edit out, request, ask)
  }
}

// Returns the tag of the edition that the request continues, or none if it begins a download.
fn resumed_tag(request: Request) -> Text? {
  range = try request.header("range")

  // Most clients send If-Range, and Firefox sends If-Match.
  quoted = request.header("if-range") else request.header("if-match")
  if quoted is none and range.starts_with("bytes=0-") { return none }

  // Without a tag, any edition would be a guess. So would a 200, since some clients skip as many
  // of its bytes as they already have, and join the rest on.
  if quoted?.strip_prefix("\"")?.strip_suffix("\"") is some(tag) { return tag }
  fail error.new(428, "to resume, send the download's ETag as If-Range", code: "etag_required")
}

fn begin(edit out: http.Stream, request: Request, ask: Ask) {
  current = error.found(database.state().current(ask.name))
  lane = transfer.lane_of(ask.audience)
  edition = choice.choose(current.version, lane) else return out.send(transfer.retry_later(lane))
  span = match request.check_preconditions(http_version(edition)) {
    :full => none
    :partial(first, upto) => some(Span { first, upto })
    other => return out.send(other.empty_response(http_version(edition)))
  }

  send(edit out, request, ask, current, edition, span)
}

fn resume(edit out: http.Stream, request: Request, ask: Ask, tag: Str) {
  (published, edition) = database.state().find_edition(ask.name, tag) else fail gone()
  span = match request.check_preconditions(http_version(edition)) {
    :full => fail error.bad_request("ask for one range of bytes", code: "bad_range")
    :partial(first, upto) => Span { first, upto }
    other => return out.send(other.empty_response(http_version(edition)))
  }

  lane = transfer.lane_of(ask.audience)
  if not choice.may_resume(published.version, span.upto - span.first, lane) {
    return out.send(transfer.retry_later(lane))
  }

  send(edit out, request, ask, published, edition, span)
}

// The bytes from `first` up to but not including `upto`.
data Span { first: Int, upto: Int }

fn http_version(edition: Edition) -> http.Version {
  http.Version { tag: edition.tag, size: edition.size }
}

// Sends the whole edition if `part` is none.
fn send(
  edit out: http.Stream,
  request: Request,
  ask: Ask,
  published: Published,
  edition: Edition,
  part: Span?,
) {
  // The library only sends part of a file such as an SVG as an attachment.
  file_name = "{ask.name}-{edition.name}"
  head = match part {
    none => http.user_file(edition.media_type, []).as_inline(file_name)
    some(_) => http.user_file_download(edition.media_type, file_name, [])
  }

  (first, upto) = (part?.first else 0, part?.upto else edition.size)
  out.send_with(labeled(head, ask, published, edition), to => {
    if part is none { to.set_length(upto) } else { to.set_range(first, upto, edition.size) }
    transfer.send_body(edit to, ask.audience, upto - first, (offset, count) => {
      database.read(request, state => state.bytes_of(edition.tag, first + offset, count))
        else fail gone()
    })
  })
}

// No cache may keep a download, or it could show it again once it's superseded.
fn labeled(take head: Response, ask: Ask, published: Published, edition: Edition) -> Response {
  head
    .header("cache-control", "no-store")
    .header("accept-ranges", "bytes")
    .header("etag", "\"{edition.tag}\"")
    .header("notice-version", "{published.number}")
    .header("notice-status", published.status.name)
    .header("notice-edition", edition.name)
    .header("notice-share", ask.audience.name)
}

fn gone() -> error.Error {
  error.new(410, "that edition is gone, so start the download again", code: "edition_gone")
}
