// The route by which anyone downloads a notice.
import error
import server/http { Anyone, Request, Response }
import server/verbs { Verbs }
import ./catalog { Edition, Name, Status }
import ./state { chunk_bytes, database }

pub fn add_routes(edit router: http.Router<Text>) { router.stream("GET /notices/:name", download) }

fn download(_: Anyone, edit out: http.Stream, request: Request, name: Name) {
  current = error.found(database.state().current(name))
  edition = current.version.editions.max_by(each => each.size) else panic("it has no editions")
  head = http.user_file(edition.media_type, []).as_inline("{name}-{edition.name}")
  out.send_with(labeled(head, current.number, :current, edition), to => {
    to.set_length(edition.size)
    while to.size_so_far < edition.size { to.add(bytes_from(request, edition, to.size_so_far)) }
  })
}

// No cache may keep a download, or it could show it again once it's superseded.
fn labeled(take head: Response, number: Int, status: Status, edition: Edition) -> Response {
  head
    .header("cache-control", "no-store")
    .header("etag", "\"{edition.tag}\"")
    .header("notice-version", "{number}")
    .header("notice-status", status.name)
    .header("notice-edition", edition.name)
}

// Returns the edition's bytes from `at` to the end of that chunk. It fails if staff have deleted
// the version meanwhile, which breaks the download off.
fn bytes_from(request: Request, edition: Edition, at: Int) -> List<u8> {
  database.read(request, state => {
    chunk = state.chunks.get((edition.tag, at / chunk_bytes)) else fail gone()
    copy chunk.bytes[at % chunk_bytes..]
  })
}

fn gone() -> error.Error {
  error.new(410, "that edition is gone, so start the download again", code: "edition_gone")
}
