// The stored data, and the rules that every change to it follows.
import error
import server/saved_state { Tx }
import server/store
import ./budget { Budget }
import ./catalog { Edition, EditionSize, Notice, Status, Urgency, Version }
import ./history { Entry }
import ./language { Language }

pub const responder_role = 1
pub const staff_role = 2

pub const chunk_bytes = 16_384
pub data Chunk { bytes: List<u8> }

// A change reads each chunk that it removes, while every other change waits. This many are 4 MB.
const max_removed_chunks = 256

pub data Responder { key_hash: Text, issued_by: Text }
pub data ResponderIndexes { key_hash: store.Index<Text> }

pub ResponderIndexes is store.Indexes<Text, Responder> {
  fn add_keys(edit self, _name: Text, responder: Responder) {
    @key_hash.add_unique(responder.key_hash)
  }
}

// A notice's ceilings for one audience, as in `ceiling.Ceilings`.
pub data SavedCeilings { by_language: List<SavedCeiling> }
pub data SavedCeiling { language: Language?, max_bytes: EditionSize? }

pub SavedCeilings is store.Row {
  version = 2

  // Before notices had languages, a row was one size.
  fn upgrade(take old: EditionSize) -> SavedCeilings {
    SavedCeilings { by_language: [SavedCeiling { language: none, max_bytes: old }] }
  }
}

pub type State {
  pub budget: Budget = budget.initial,
  pub notices: store.Table<Text, Notice> = store.Table(),
  // The key is the notice's name and the version's number.
  pub versions: store.Table<(Text, Int), Version> = store.Table(),
  // The editions' bytes, by tag and position. They're rows and not uploaded files, so that a
  // download can read them a little at a time, at the pace that the budget allows.
  pub chunks: store.Table<(Text, Int), Chunk, store.OnDisk> = store.Table(),
  // The tags of deleted editions, and how many chunks each still has for `sweep` to remove.
  pub discarded: store.Table<Text, Int> = store.Table(),
  pub responders: store.Table<Text, Responder, store.InMemory, ResponderIndexes> = store.Table(),
  pub history: store.Table<history.Key, Entry> = store.Table(),
  // The ceilings as of a second ago, by audience and notice, for the next start.
  pub ceilings: store.Table<(Text, Text), SavedCeilings> = store.Table(),
}

pub State is store.Tables { history as store.key_version(2, by: history.upgrade_key) }

pub const database = saved_state.Database<State>.new()

// A version that's current or superseded.
pub data Published { number: Int, status: Status, version: Version }

fn State.published(self, name: Str, number: Int) -> Published? {
  version = try @versions.get((name, number))
  status = (try @notices.get(name)).status_of(number, version)
  if status is :draft { none } else { Published { number, status, version } }
}

pub fn State.current(self, name: Str) -> Published? {
  // It's the version that was published last, and never a draft or an older one.
  claim if result is some(found) {
    @notices.row(name)?.last_published == found.number
      and @versions.row((name, found.number)) == found.version
      and found.version.published_at is not none
  }

  claim if @notices.row(name) is some(notice)
      and @versions.row((name, notice.last_published)) is some(last) {
    (result is none) == (last.published_at is none)
  }

  @published(name, (try @notices.get(name)).last_published)
}

// Returns the current version's urgency, without copying its editions as `current` does.
pub fn State.urgency_of(self, name: Str) -> Urgency? {
  @versions.get((name, (try @notices.get(name)).last_published))?.urgency
}

// Returns that urgency, unless this is the current version.
pub fn State.superseded_by(self, name: Str, number: Int) -> Urgency? {
  if @notices.get(name)?.last_published == number { none } else { @urgency_of(name) }
}

// Returns the current version of each of these notices that has one.
pub fn State.current_versions(self, names: Set<Text>) -> Map<Text, Published> {
  Map.of_pairs(names.keys().filter_map(name => (name, try @current(name))))
}

// Finds the edition that a download began with, even if its version is now superseded.
pub fn State.find_edition(self, name: Str, tag: Str) -> (Published, Edition)? {
  claim if result is some((found, same)) {
    same.tag == tag
      and found.version.editions.has(same)
      and found.version.published_at is not none
      and @versions.row((name, found.number)) == found.version
  }

  published = try @published(name, try catalog.version_number_in(tag))
  edition = try published.version.editions.first_where(each => each.tag == tag)
  (published, edition)
}

// Returns the languages of the latest published version before this one that's still stored.
pub fn State.languages_before(self, name: Str, number: Int) -> List<Language> {
  var found = List<Language>()
  @versions.scan_reverse(name, (name, number), (_, earlier) => {
    if earlier.published_at is none { return true }
    found = earlier.languages()
    false
  })

  found
}

spec fn State.byte_of(self, tag: Text, at: Int) -> u8? {
  (try @chunks.row((tag, at / chunk_bytes))).bytes.get(at % chunk_bytes)
}

// Returns `count` bytes from inside an edition, or none if its version has been deleted.
pub fn State.bytes_of(self, tag: Str, first: Int, count: Int) -> List<u8>? {
  claim if result is some(found) and first >= 0 {
    found.size == max(count, 0) and every i, byte in found { @byte_of(tag, first + i) == byte }
  }

  claim if @discarded.row(tag) is not none { result is none }

  if @discarded.has(tag) { return none }
  var bytes = List<u8>()
  while bytes.size < count {
    at = first + bytes.size
    chunk = try @chunks.get((tag, at / chunk_bytes))
    bytes.extend(
      chunk.bytes[at % chunk_bytes..min(at % chunk_bytes + count - bytes.size, chunk_bytes)]
    )
  }

  bytes
}

// Removes some of the chunks of one deleted edition, if there is one.
pub fn State.sweep(edit self) {
  [(tag, count)] = @discarded.all().limit(1).to_list() else return
  left = max(count - max_removed_chunks, 0)
  for index in left..count { @chunks.remove((tag, index)) }
  if left == 0 { @discarded.remove(tag) } else { @discarded.put(tag, left) }
}

// Returns whether just these ceilings are saved.
pub fn State.has_ceilings(self, rows: [((Text, Text), SavedCeilings)]) -> Bool {
  @ceilings.size() == rows.size and rows.all(((key, row)) => @ceilings.get(key) == row)
}

// Adds the entries to the history, and then drops its oldest until `max_entries` are left.
pub fn State.record(edit self, entries: [Entry], max_entries: Size) {
  for entry in entries { @history.put(entry.key(), entry) }
  excess = max(@history.size() - max_entries, 0)
  for key in @history.all().limit(excess).keys() { @history.remove(key) }
}

pub State is saved_state.Stored {
  fn check_caller(self, user: saved_state.AppUser, _now: Moment) {
    hash = user.key_hash else return
    if @responders.find(it => it.key_hash, hash) is none {
      fail error.new(401, code: "key_revoked")
    }
  }

  fn rules(before: State, after: State, edit tx: Tx) {
    State { budget: _, notices, versions, chunks, discarded, responders, history: _, ceilings: _ } =
      after

    // Upkeep may only clear away what staff have deleted.
    is_staff = tx.role >= staff_role
    by_staff = notices.all_changes(before.notices, (_, _, _) => is_staff)
      and versions.all_changes(before.versions, (_, _, _) => is_staff)
      and discarded.all_changes(before.discarded, (_, was, _) => is_staff or was is not none)
      and chunks.all_changes(before.chunks, ((tag, _), _, now) => {
        is_staff or (now is none and before.discarded.has(tag))
      })

    tx.guard_rule("only staff change notices", by_staff)

    keys_by_staff = responders.all_changes(before.responders, (_, _, _) => is_staff)
    tx.guard_rule("only staff issue and revoke keys", keys_by_staff)
    tx.guard_rule("only staff change the budget", is_staff or after.budget == before.budget)

    moves_forward = notices.all_changes(before.notices, (_, was, now) => {
      earlier = was else return true
      now is some(later) and later.last_published >= earlier.last_published
    })

    kept_order = tx.keeps_rule("a notice never goes back to an older version", moves_forward)
    proved require kept_order

    keeps_editions = versions.all_changes(before.versions, (_, was, now) => {
      if was is some(earlier) and now is some(later) {
        earlier.editions.all(edition => later.editions.has(edition))
      } else {
        true
      }
    })

    kept_editions = tx.keeps_rule("a version's editions are never replaced", keeps_editions)
    proved require kept_editions

    keeps_bytes = chunks.all_changes(before.chunks, (_, was, now) => was is none or now is none)
    tx.guard_rule("an edition's bytes are never rewritten", keeps_bytes)

    is_quick = before.chunks.size() - chunks.size() <= max_removed_chunks
    tx.guard_rule("a change removes only a few chunks", is_quick)
  }
}
