// The routes by which staff prepare and publish notices.
import codec
import error
import json { Json }
import sha256
import shared_state
import server/http { Request, Response, Staff }
import server/verbs { Verbs }
import ./catalog { Edition, EditionSize, Name, Notice, Status, Title, Urgency, Version }
import ./demand { Traffic }
import ./language { Language, Tag }
import ./state { Chunk, State, chunk_bytes, database }

const upload_limits = http.Options {
  max_body: catalog.max_edition_bytes,
  memory: 512 << 20,
  cpu: 10s,
  time_limit: 5m,
}

pub fn add_routes(edit router: http.Router<Text>) {
  router.read("GET /notices/:name/versions", list_versions)
  router.write("POST /notices/:name/versions", add_draft)
  router.write("POST /notices/:name/versions/:number/publish", publish)
  router.write("PATCH /notices/:name/versions/:number", rank)
  router.write("DELETE /notices/:name/versions/:number", delete_version)
  router.with(upload_limits, group => {
    group.write("PUT /notices/:name/versions/:number/editions/:edition", add_edition)
  })
}

data EditionView { name: Text, language: Text?, media_type: Text, size: Int, sha256: Text }
EditionView is Json { writes_null = true }

data VersionView {
  number: Int,
  status: Status,
  title: Text,
  urgency: Urgency,
  language: Text?,
  missing_languages: List<Language>,
  editions: List<EditionView>,
}

VersionView is Json { writes_null = true }

fn view(state: State, name: Str, number: Int, version: Version) -> VersionView {
  notice = state.notices.get(name) else panic("a version has no notice")
  status = notice.status_of(number, version)
  editions = version.editions.sorted_by(each => -each.size).map(each => EditionView {
    name: each.name,
    language: each.language,
    media_type: each.media_type,
    size: each.size,
    sha256: each.sha256,
  })

  VersionView {
    number,
    status,
    title: version.title,
    urgency: version.urgency,
    language: version.language,
    missing_languages: state.languages_before(name, number)
      .filter(each => not version.has_language(each)),
    editions,
  }
}

data Wanted is http.Query { from: Text = "" }
data VersionPage is Json { versions: List<VersionView>, next: Text? }

fn list_versions(_: Staff<Text>, request: Request, name: Name, wanted: Wanted) -> VersionPage {
  database.read(request, state => {
    newest_first = state.versions.all().under(name).reversed()
    page = newest_first.page(wanted.from, 50, ((_, number), version) => {
      view(state, name, number, version)
    })

    VersionPage { versions: page.items, next: page.next }
  })
}

data NewDraft is Json { title: Title, urgency: Urgency, language: Tag? }

fn add_draft(caller: Staff<Text>, request: Request, name: Name, new: NewDraft) -> Response {
  database.write(request, caller, (state, _) => {
    notice = state.notices.get(name) else Notice {}
    number = notice.last_drafted + 1
    state.notices.put(name, Notice { ..notice, last_drafted: number })
    version = Version {
      title: new.title,
      urgency: new.urgency,
      language: new.language?.lower_ascii(),
    }

    state.versions.insert((name, number), version)
    http.json_of(201, view(state, name, number, version))
  })
}

fn add_edition(
  caller: Staff<Text>,
  request: Request,
  name: Name,
  number: Int,
  edition: Name,
  body: http.Body,
) -> Response {
  size = EditionSize.of(body.bytes.size) else fail error.bad_request("the file is empty")
  check_is_whole_file(request, size)
  media_type = request.header("content-type") else "application/octet-stream"
  error.check(media_type.size <= 200, "the content type is too long")
  named = language_of_upload(request)
  digest = request.compute(() => codec.hex(sha256.sha256(body.bytes)))

  database.write(request, caller, (state, tx) => {
    var version = error.found(state.versions.get((name, number)))
    if version.editions.any(each => each.name == edition) {
      fail error.conflict("an edition can't be replaced, so add a version", code: "edition_exists")
    }

    if named is not none and version.language is none {
      fail error.conflict("this version has no main language", code: "no_main_language")
    }

    written_in = named else version.language
    if not version.has_room_for_edition(written_in) {
      fail error.conflict("this version has too many editions", code: "too_many_editions")
    }

    if not version.has_room_for_bytes(size) {
      fail error.conflict("this version would be too large", code: "too_many_bytes")
    }

    tag = catalog.new_tag(number, tx.new_id())
    for index, bytes in body.bytes.chunks(chunk_bytes) {
      state.chunks.insert((tag, index), Chunk { bytes })
    }

    version.editions.push(Edition {
      name: edition,
      tag,
      media_type,
      size,
      sha256: digest,
      language: written_in,
    })

    state.versions.put((name, number), version)
    http.json_of(201, view(state, name, number, version))
  })
}

fn language_of_upload(request: Request) -> Language? {
  named = try request.header("content-language")
  language.parse(named) else fail error.bad_request("give one language tag", code: "bad_language")
}

// The body is sent on as it is, so it can't be a part of the file, or a compressed form of it.
fn check_is_whole_file(request: Request, size: EditionSize) {
  if request.header("content-encoding") is some(coding) and coding.lower_ascii() != "identity" {
    fail error.new(415, "send the file without a content encoding", code: "encoded_upload")
  }

  if request.header("content-range") is some(range) and range != "bytes 0-{size - 1}/{size}" {
    fail error.bad_request("an upload can't be resumed, so send all of it", code: "partial_upload")
  }
}

// All of the version's editions take the place of the last one's in this one change.
fn publish(caller: Staff<Text>, request: Request, name: Name, number: Int) -> Response {
  reply = database.write(request, caller, (state, tx) => {
    notice = error.found(state.notices.get(name))
    var version = error.found(state.versions.get((name, number)))
    if number < notice.last_published {
      fail error.conflict("a later version has been published", code: "superseded")
    }

    if version.editions.is_empty() {
      fail error.conflict("upload an edition first", code: "no_editions")
    }

    if not version.has_language(version.language) {
      fail error.conflict("upload an edition in the main language", code: "no_main_edition")
    }

    version.published_at = version.published_at else tx.now
    state.versions.put((name, number), version)
    state.notices.put(name, Notice { ..notice, last_published: number })
    http.json_of(200, view(state, name, number, version))
  })

  carry_ceilings_over()
  reply
}

fn carry_ceilings_over() {
  saved = database.state()
  shared_state.change(Traffic, (traffic, _) => traffic.follow(saved))
}

data Ranking is Json { urgency: Urgency }

fn rank(caller: Staff<Text>, request: Request, name: Name, number: Int, new: Ranking) -> Response {
  database.write(request, caller, (state, _) => {
    var version = error.found(state.versions.get((name, number)))
    version.urgency = new.urgency
    state.versions.put((name, number), version)
    http.json_of(200, view(state, name, number, version))
  })
}

// Deleting the current version withdraws the notice, until another is published. The editions'
// bytes are too many for one change, so they're removed later.
fn delete_version(caller: Staff<Text>, request: Request, name: Name, number: Int) -> Response {
  reply = database.write(request, caller, (state, _) => {
    version = error.found(state.versions.get((name, number)))
    for edition in version.editions {
      state.discarded.put(edition.tag, edition.size.ceil_div(chunk_bytes))
    }

    state.versions.remove((name, number))
    http.empty(204)
  })

  carry_ceilings_over()
  reply
}
