// The route by which anyone downloads a notice, or resumes a download.
import error
import server/http { Anyone, Request, Response }
import server/verbs { Verbs }
import ./catalog { Edition, Name }
import ./state { Published, chunk_bytes, database }

pub fn add_routes(edit router: http.Router<Text>) { router.stream("GET /notices/:name", download) }

fn download(_: Anyone, edit out: http.Stream, request: Request, name: Name) {
  match resumed_tag(request) {
    some(tag) => resume(edit out, request, name, tag)
    none => begin(edit out, request, name)
  }
}

// Returns the tag of the edition that the request continues, or none if it begins a download.
fn resumed_tag(request: Request) -> Text? {
  range = try request.header("range")

  // Most clients send If-Range, and Firefox sends If-Match.
  quoted = request.header("if-range") else request.header("if-match")
  if quoted is none and range.starts_with("bytes=0-") { return none }

  // Without a tag, any edition would be a guess. So would a 200, since some clients skip as many
  // of its bytes as they already have, and join the rest on.
  if quoted?.strip_prefix("\"")?.strip_suffix("\"") is some(tag) { return tag }
  fail error.new(428, "to resume, send the download's ETag as If-Range", code: "etag_required")
}

fn begin(edit out: http.Stream, request: Request, name: Str) {
  current = error.found(database.state().current(name))
  edition = current.version.editions.max_by(each => each.size) else panic("it has no editions")
  span = match request.check_preconditions(http_version(edition)) {
    :full => none
    :partial(first, upto) => some(Span { first, upto })
    other => return out.send(other.empty_response(http_version(edition)))
  }

  send(edit out, request, name, current, edition, span)
}

fn resume(edit out: http.Stream, request: Request, name: Str, tag: Str) {
  (published, edition) = database.state().find_edition(name, tag) else fail gone()
  span = match request.check_preconditions(http_version(edition)) {
    :full => fail error.bad_request("ask for one range of bytes", code: "bad_range")
    :partial(first, upto) => Span { first, upto }
    other => return out.send(other.empty_response(http_version(edition)))
  }

  send(edit out, request, name, published, edition, span)
}

// The bytes from `first` up to but not including `upto`.
data Span { first: Int, upto: Int }

fn http_version(edition: Edition) -> http.Version {
  http.Version { tag: edition.tag, size: edition.size }
}

// Sends the whole edition if `part` is none.
fn send(
  edit out: http.Stream,
  request: Request,
  name: Str,
  published: Published,
  edition: Edition,
  part: Span?,
) {
  // The library only sends part of a file such as an SVG as an attachment.
  file_name = "{name}-{edition.name}"
  head = match part {
    none => http.user_file(edition.media_type, []).as_inline(file_name)
    some(_) => http.user_file_download(edition.media_type, file_name, [])
  }

  (first, upto) = (part?.first else 0, part?.upto else edition.size)
  out.send_with(labeled(head, published, edition), to => {
    if part is none { to.set_length(upto) } else { to.set_range(first, upto, edition.size) }
    while first + to.size_so_far < upto {
      at = first + to.size_so_far
      to.add(bytes_from(request, edition, at).first_items(upto - at))
    }
  })
}

// No cache may keep a download, or it could show it again once it's superseded.
fn labeled(take head: Response, published: Published, edition: Edition) -> Response {
  head
    .header("cache-control", "no-store")
    .header("accept-ranges", "bytes")
    .header("etag", "\"{edition.tag}\"")
    .header("notice-version", "{published.number}")
    .header("notice-status", published.status.name)
    .header("notice-edition", edition.name)
}

// Returns the edition's bytes from `at` to the end of that chunk. It fails if staff have deleted
// the version meanwhile, which breaks the download off.
fn bytes_from(request: Request, edition: Edition, at: Int) -> List<u8> {
  database.read(request, state => {
    chunk = state.chunks.get((edition.tag, at / chunk_bytes)) else fail gone()
    copy chunk.bytes[at % chunk_bytes..]
  })
}

fn gone() -> error.Error {
  error.new(410, "that edition is gone, so start the download again", code: "edition_gone")
}
