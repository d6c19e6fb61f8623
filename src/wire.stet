// How many bytes a reply takes on the link. The library adds headers as it sends, and doesn't say
// which, so this allows for each that it may add. src/charges.tests compares the result with the
// bytes that arrive.
import error
import server/http { Request, Response }

// A Response can't list its headers, so a new one has to be named here.
const header_names: List<Text> = [
  "accept-ranges", "cache-control", "content-disposition", "content-language", "content-range",
  "content-security-policy", "content-type", "etag", "notice-edition", "notice-share",
  "notice-status", "notice-version", "referrer-policy", "refresh", "retry-after",
  "x-content-type-options",
]

pub fn header_bytes(name: Str, value: Str) -> Int { name.size + value.size + ": \r\n".size }

// Returns at least the size of the status line and the headers.
pub fn head_bytes(request: Request, response: Response, body_size: Int) -> Int {
  bare_head_bytes(request, response, body_size) + added_bytes(response)
}

// For a response that holds its whole body.
pub fn reply_bytes(request: Request, response: Response) -> Int {
  bare_reply_bytes(request, response) + added_bytes(response)
}

// For one from `http.any_response`, to which the library adds only what HTTP needs.
pub fn bare_reply_bytes(request: Request, response: Response) -> Int {
  body = response.bytes() else panic("a reply about notices holds a token")
  bare_head_bytes(request, response, body.size)
    + if request.method == "HEAD" { 0 } else { body.size }
}

pub fn failure_bytes(request: Request, failure: error.Error) -> Int {
  // These may get a retry time, a request's id, or the name of the account that's signed in.
  has_more = failure.status >= 500 or http.refusal_of(failure) is some(:too_many | :wrong_account)
  reply_bytes(request, http.coded_errors(request, failure))
    + (if has_more { 130 } else { 0 })
    + (if failure.status == 401 { `realm="api", `.size } else { 0 })
}

// For a redirect to the request's own address, in which a byte that isn't ASCII is written as
// three.
pub fn redirect_bytes(request: Request) -> Int {
  target = request.target()
  reply_bytes(request, http.empty(308))
    + header_bytes("location", target)
    + 2 * target.bytes.count(byte => byte >= 128)
}

// The response's own headers and those that HTTP needs, with the longest status line that it can
// have.
fn bare_head_bytes(request: Request, response: Response, body_size: Int) -> Int {
  "HTTP/1.1 416 Range Not Satisfiable\r\n\r\n".size
    + header_names.filter_map(name => header_bytes(name, try response.get_header(name))).sum()
    + header_bytes("date", "Fri, 08 Jan 2027 09:00:00 GMT")
    + header_bytes("content-length", "{body_size}")
    + header_bytes("connection", "close")
    + if request.has_body() { "HTTP/1.1 100 Continue\r\n\r\n".size } else { 0 }
}

fn added_bytes(response: Response) -> Int {
  // This goes to a caller with a wrong key, whom a handler can't tell from a guest.
  var bytes = header_bytes("www-authenticate", `Bearer error="invalid_token"`)
  if response.get_header("cache-control") is none {
    bytes += header_bytes("cache-control", "no-store")
  }

  if response.get_header("content-type") is not none
      and response.get_header("x-content-type-options") is none {
    bytes += header_bytes("x-content-type-options", "nosniff")
  }

  // A file of a type that the library doesn't know gets a second policy.
  if response.get_header("content-security-policy") is not none {
    bytes += header_bytes("content-security-policy", "sandbox; default-src 'none'")
  }

  if Env.get("STET_BEHIND_PROXY") is some(proxy) and proxy.starts_with("https") {
    bytes += header_bytes("strict-transport-security", "max-age=31536000")
  }

  bytes
}
