// What staff publish. A notice has numbered versions, and each version has its own editions.
import json { Json }
import ./language { Language }
import ./wishes

const name_letters = ascii_set("abcdefghijklmnopqrstuvwxyz0123456789-_.")

// The name of a notice, an edition or a responder. It's safe in a path and in a header.
pub type Name = Text
  where is_name(it), "must be 1 to 80 of a-z, 0-9, '-', '_' and '.', and not begin with '.'"

fn is_name(text: Str) -> Bool {
  1 <= text.size <= 80
    and not text.starts_with(".")
    and text.bytes.all(byte => name_letters.has(byte))
}

pub type Title = Text where 1 <= it.char_count() <= 200

// In rising order.
pub type Urgency = routine | important | critical
pub Urgency is Json

pub fn Urgency.at_most(self, other: Urgency) -> Urgency {
  if Int(other) < Int(self) { other } else { self }
}

// What one version may hold.
const max_editions_in_language = 16
const max_editions = 64
const max_version_bytes = 800_000_000

// An edition is saved in one change, and the store limits that to 64 MiB.
pub const max_edition_bytes = 50_000_000
pub type EditionSize = Int where 1 <= it <= max_edition_bytes

// One file of a version, such as a map or plain text. `tag` is its ETag, which no other has.
// It has a language just if its version has a main one.
pub data Edition {
  name: Name,
  tag: Text,
  media_type: Text,
  size: EditionSize,
  sha256: Text,
  language: Language? = none,
}

pub fn new_tag(version_number: Int, unique_id: Str) -> Text { "{version_number}-{unique_id}" }

pub fn version_number_in(tag: Str) -> Int? { tag.cut('-').0.to_int() }

// A version is a draft until it has `published_at`. `language` is its main one.
pub data Version {
  title: Title,
  urgency: Urgency,
  editions: List<Edition> = [],
  published_at: Moment? = none,
  language: Language? = none,
} where published_at is none or editions.any(each => each.language == language)

pub fn Version.has_language(self, wanted: Language?) -> Bool {
  @editions.any(each => each.language == wanted)
}

// The languages that it has an edition in, in alphabetical order.
pub fn Version.languages(self) -> List<Language> {
  var found = @editions.filter_map(each => each.language).sorted()
  found.dedup()
  found
}

// What its readers are divided by, which is `none` alone if it has no main language.
pub fn Version.served_in(self) -> List<Language?> {
  if @language is none { [none] } else { @languages().map(each => some(each)) }
}

// Returns the language for a reader with these wishes. It takes no account of load.
pub fn Version.language_for(self, wished: [Language]) -> Language? {
  // A reader gets their first wish if it has that, and always gets a language that it has.
  claim if wished.first() is some(first) and @has_language(first) { result == first }
  claim @published_at is none or @has_language(result)

  wishes.best_match(wished, @languages()) else @language
}

// Returns the version as its readers in one language see it, with only that language's editions.
pub fn Version.in_language(self, language: Language?) -> Version {
  require @has_language(language)

  claim result.urgency == @urgency and result.title == @title
  claim every each in result.editions { each.language == language and @editions.has(each) }
  claim every each in @editions { each.language != language or result.editions.has(each) }

  Version { ..self, language, editions: @editions.filter(each => each.language == language) }
}

pub fn Version.has_room_for_edition(self, language: Language?) -> Bool {
  @editions.size < max_editions
    and @editions.count(each => each.language == language) < max_editions_in_language
}

pub fn Version.has_room_for_bytes(self, size: EditionSize) -> Bool {
  @editions.sum(each => each.size) + size <= max_version_bytes
}

pub fn Version.lightest(self) -> read Edition? { @editions.min_by(each => each.size) }

// Lightest first.
pub fn Version.sizes(self) -> List<EditionSize> { @editions.map(each => each.size).sorted() }

// The highest numbers that a notice has used, or 0. They outlast a deleted version, so its number
// is never used again, and the version before it doesn't come back.
pub data Notice { last_drafted: Int = 0, last_published: Int = 0 }

pub type Status = draft | current | superseded
pub Status is Json

pub fn Notice.status_of(self, number: Int, version: Version) -> Status {
  if version.published_at is none { return :draft }
  if number == @last_published { :current } else { :superseded }
}
