// Reads whether a request's Accept header asks for a web page. Nothing here can fail, since a bad
// header mustn't cost anyone their retry time.
import ./wishes

const token_letters =
  ascii_set_where(c => c is 'a'..='z' | 'A'..='Z' | '0'..='9' or "!#$%&'*+-.^_`|~".has(c))

// Wildcards don't count, since nearly every client sends one.
pub fn names_html(accept: [u8]) -> Bool {
  with_quotes_emptied(accept).split(',').any(item => is_html(item))
}

// Reads one item, such as "text/html;charset=utf-8;q=0.9".
fn is_html(item: [u8]) -> Bool {
  (media_type, rest) = item.cut(';')
  if not media_type.trim().equals_no_case_ascii("text/html") { return false }

  var weight: Int? = none
  for parameter in (rest else []).split(';') {
    if parameter.trim().is_empty() { continue }
    (name, some(value)) = parameter.trim().cut('=') else return false
    if not is_token(name) or not (is_token(value) or value == `""`.bytes) { return false }
    if name.equals_no_case_ascii("q") {
      if weight is not none { return false }
      weight = wishes.thousandths(value.utf8_lossy()) else return false
    }
  }

  weight != 0
}

fn is_token(bytes: [u8]) -> Bool {
  not bytes.is_empty() and bytes.all(byte => token_letters.has(byte))
}

// A parameter's value may be in quotes, and a comma or a semicolon there separates nothing. A quote
// that's never closed is left as it is, so it spoils only its own item.
fn with_quotes_emptied(header: [u8]) -> List<u8> {
  var kept = List<u8>(), rest = header
  while rest.cut_bytes(`="`) is (before, some(quoted)) and closing_quote(quoted) is some(end) {
    kept.extend(before)
    kept.extend(`=""`)
    rest = quoted[end + 1..]
  }

  kept.extend(rest)
  kept
}

fn closing_quote(quoted: [u8]) -> Int? {
  var at = 0
  while at < quoted.size {
    if quoted[at] == '"' { return at }
    at += if quoted[at] == '\\' { 2 } else { 1 }
  }

  none
}
