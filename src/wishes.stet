// Reads which languages a request wishes for, and settles on one. Nothing here can fail, since a
// bad wish must never cost anyone the notice.
import url
import ./language { Language }

// Returns the wishes, best first. `query` is the text after the `?`.
pub fn read(query: Str, accept_language: [u8]) -> List<Language> {
  asked = url.parse_query(query).filter_map(param => {
    if param.name == "lang" { language.parse(param.value) } else { none }
  })

  accepted = accept_language.split(',').filter_map(item => weighted(try item.utf8()))
  asked
    + accepted.filter(each => each.weight > 0).sorted_by(each => -each.weight).map(each => each.tag)
}

// `weight` is its `q`, in thousandths.
data Weighted { tag: Language, weight: Int }

// Reads one item of Accept-Language, such as "es-MX;q=0.8".
fn weighted(item: Str) -> Weighted? {
  (name, parameter) = item.cut(';')
  tag = try language.parse(name.trim())
  written = parameter else return Weighted { tag, weight: 1_000 }
  Weighted { tag, weight: try thousandths(try written.trim().lower_ascii().strip_prefix("q=")) }
}

// Reads the value of a `q`, or returns none if it isn't written as HTTP has it.
pub fn thousandths(q: Str) -> Int? {
  (whole, fraction) = q.cut('.')
  decimals = fraction else ""
  if whole.size != 1 or decimals.size > 3 { return none }
  value = try "{whole}{decimals.pad_end(3, '0')}".parse_digits(10)
  if value <= 1_000 { Int(value) } else { none }
}

// Returns the language for the first wish that any of them can meet, or none if there isn't one.
pub fn best_match(wishes: [Language], languages: [Language]) -> Language? {
  claim if result is some(chosen) { languages.has(chosen) }
  claim if wishes.first() is some(first) and languages.has(first) { result == first }

  // A request can hold thousands of wishes, so they aren't compared with each language in turn.
  first_parts = Set.of(languages.map(each => first_part(each)))
  wish = try wishes.first_where(each => first_parts.has(first_part(each)))
  if languages.has(wish) { return wish }
  wants_traditional = is_traditional(wish)
  languages.min_by(each => {
    (-shared_parts(each, wish), not (wants_traditional and is_traditional(each)), each[..])
  })
}

// Browsers name Traditional Chinese by its region, and staff often name it by its script.
fn is_traditional(tag: Str) -> Bool {
  tag.split('-').list() is ["zh", "hant" | "tw" | "hk" | "mo", ..]
}

fn first_part(tag: Str) -> Str { tag.cut('-').0 }

// Returns how many leading parts the two have in common.
fn shared_parts(one: Str, other: Str) -> Int {
  (ours, theirs) = (one.split('-').list(), other.split('-').list())
  var count = 0
  while count < min(ours.size, theirs.size) and ours[count] == theirs[count] { count += 1 }
  count
}
