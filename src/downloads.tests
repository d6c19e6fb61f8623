import server/scenarios { Reply, anonymous, kill, start, wait }
import ./scene { new_draft, numbered, publish_draft, release, resuming, staff, upload, with_server }

with scenarios

test "a quiet service sends the richest edition, whole, even after a crash" {
  with_server(() => {
    map = numbered("map", 40_001)
    release("flood", [("text", "Leave now"), ("map", map), ("leaflet", numbered("leaflet", 900))])
    kill()
    start([])

    reply = anonymous().get("/notices/flood")
    expect reply.status() == 200 and reply.body == map
    expect reply.header("notice-edition") == "map" and reply.header("notice-version") == "1"
    expect reply.header("content-length") == "40001"
    expect reply.header("cache-control").contains("no-store")
  })
}

test "only the current version is sent: never a draft, and nothing once it's withdrawn" {
  with_server(() => {
    expect upload("flood", new_draft("flood"), "text", "a draft").status() == 201
    expect anonymous().get("/notices/flood").status() == 404

    for text in ["Stay home", "Leave now"] { release("flood", [("text", text)]) }
    expect upload("flood", new_draft("flood"), "text", "a later draft").status() == 201
    expect anonymous().get("/notices/flood").body == "Leave now"

    expect staff().delete("/notices/flood/versions/3").status() == 204
    expect anonymous().get("/notices/flood").status() == 404
  })
}

test "an uploaded page can't run as part of the site" {
  with_server(() => {
    release("flood", [("text", "Go")])
    page = staff().with_header("content-type", "text/html")
    expect page.call_with_bytes("PUT", "/notices/flood/versions/1/editions/page", "<b>Go</b>")
        .status()
      == 201

    reply = anonymous().get("/notices/flood")
    expect reply.body == "<b>Go</b>" and reply.header("content-type").starts_with("text/plain")
  })
}

fn upload_as(media_type: Str?) -> Reply {
  uploader = match media_type {
    some(stated) => staff().with_header("content-type", stated)
    none => staff()
  }

  uploader.call_with_bytes("PUT", "/notices/n0/versions/{new_draft("n0")}/editions/e", "Leave now")
}

// Returns the content types of a download and of its resume.
fn types_sent(uploaded_as: Str?) -> (Text, Text) {
  expect upload_as(uploaded_as).status() == 201
  number = staff().get("/notices/n0/versions").int_at("versions.0.number")
  expect publish_draft("n0", number).status() == 200
  began = anonymous().get("/notices/n0")
  rest = resuming(anonymous(), began, "5-").get("/notices/n0")
  (began.header("content-type"), rest.header("content-type"))
}

test "an edition keeps just the type that it was uploaded with, unless it's XML that's sent whole" {
  with_server(() => {
    for stated in ["text/plain; charset=utf-8", "text/plain"] {
      expect types_sent(stated) == (stated, stated)
    }

    expect types_sent(none) == ("application/octet-stream", "application/octet-stream")
    expect types_sent("application/cap+xml") == ("text/plain", "application/cap+xml")
  })
}

test "an upload's type may have 200 characters, and no more" {
  with_server(() => {
    expect upload_as("text/".pad_end(200, 'x')).status() == 201
    expect upload_as("text/".pad_end(201, 'x')).status() == 400
  })
}

test "a download is shown inline and a resume is an attachment, under one file name" {
  with_server(() => {
    release("n0", [("e", "Leave now")])
    began = anonymous().get("/notices/n0")
    rest = resuming(anonymous(), began, "5-").get("/notices/n0")
    expect began.header("content-disposition").starts_with(`inline; filename="n0-e"`)
    expect rest.header("content-disposition").starts_with(`attachment; filename="n0-e"`)
  })
}

test "of editions of one size, the first that was uploaded is sent, and is the one in the status" {
  with_server(() => {
    release("evac", [("m", "mmmmm"), ("z", "zzzzz"), ("a", "aaaaa")])
    expect anonymous().get("/notices/evac").header("notice-edition") == "m"
    wait(2s)

    status = staff().get("/status")
    expect status.text_at("public.notices.0.richest") == "m"
    expect status.text_at("public.notices.0.offered") == "m"
  })
}

test "any part of a download can be resumed, across the edges of its chunks" {
  with_server(() => {
    map = numbered("map", 40_000)
    release("flood", [("map", map)])
    began = anonymous().get("/notices/flood")
    edges = [0, 1, 16_383, 16_384, 16_385, 32_768, 39_999]
    for first in edges {
      for last in edges.filter(last => last >= first) {
        rest = resuming(anonymous(), began, "{first}-{last}").get("/notices/flood")
        expect rest.status() == 206 and rest.body == map[first..last + 1]
        expect rest.header("content-range") == "bytes {first}-{last}/40000"
      }
    }

    expect resuming(anonymous(), began, "-5").get("/notices/flood").body == map[39_995..]
    expect resuming(anonymous(), began, "40000-").get("/notices/flood").status() == 416
    expect resuming(anonymous(), began, "1-2,5-6").get("/notices/flood").status() == 400
  })
}

test "a resume keeps its edition past a richer one, a new version and a restart" {
  with_server(() => {
    release("flood", [("text", "Stay home tonight")])
    began = anonymous().get("/notices/flood")
    chrome = resuming(anonymous(), began, "5-")
    firefox =
      anonymous().with_header("if-match", began.header("etag")).with_header("range", "bytes=5-")

    expect upload("flood", 1, "map", numbered("map", 900)).status() == 201
    expect chrome.get("/notices/flood").body == "home tonight"

    release("flood", [("text", "Leave at once now")])
    kill()
    start([])
    for browser in [chrome, firefox] {
      rest = browser.get("/notices/flood")
      expect rest.body == "home tonight" and rest.header("notice-status") == "superseded"
    }

    // Without a range it's a new download.
    fresh = anonymous().with_header("if-range", began.header("etag")).get("/notices/flood")
    expect fresh.body == "Leave at once now"

    expect staff().delete("/notices/flood/versions/1").status() == 204
    expect chrome.get("/notices/flood").status() == 410
  })
}

test "a resume that doesn't name one of the notice's editions is refused" {
  with_server(() => {
    for name in ["flood", "fire"] { release(name, [("text", "Leave now")]) }
    began = anonymous().get("/notices/fire")
    expect resuming(anonymous(), began, "5-").get("/notices/flood").status() == 410

    unnamed = anonymous().with_header("range", "bytes=5-")
    expect unnamed.get("/notices/flood").status() == 428
    by_date = unnamed.with_header("if-range", "Mon, 01 Mar 2027 09:00:00 GMT")
    expect by_date.get("/notices/flood").status() == 428

    // A range from the first byte has nothing to be joined to.
    expect anonymous().with_header("range", "bytes=0-4").get("/notices/flood").body == "Leave"
    expect anonymous().with_header("range", "bytes=0-0,5-").get("/notices/flood").body
      == "Leave now"
  })
}

test "a client that has the edition isn't sent it again" {
  with_server(() => {
    release("flood", [("text", "Stay home")])
    poller =
      anonymous().with_header("if-none-match", anonymous().get("/notices/flood").header("etag"))
    expect poller.get("/notices/flood").status() == 304
    release("flood", [("text", "Leave now")])
    expect poller.get("/notices/flood").body == "Leave now"
  })
}

test "a HEAD with a resume's headers isn't a bad request" {
  with_server(() => {
    release("flood", [("text", "Leave now")])
    client = resuming(anonymous(), anonymous().get("/notices/flood"), "5-")
    expect client.call("HEAD", "/notices/flood", "").status() == 200
  })
}

test "a HEAD describes the edition on offer, whatever range it names" {
  range = each("0-", "0-3", "5-", "-2", "99-", "1-2,4-5")
  named = each("nothing", "current", "superseded", "unknown")
  with_server(() => {
    var tags = Map<Text, Text>()
    tags["unknown"] = `"1-x"`
    for status in ["superseded", "current"] {
      release("flood", [("text", "Leave now")])
      tags[status] = anonymous().get("/notices/flood").header("etag")
    }

    var client = anonymous().with_header("range", "bytes={range}")
    if tags.get(named) is some(tag) { client = client.with_header("if-range", tag) }
    reply = client.call("HEAD", "/notices/flood", "")
    expect reply.status() == 200 and reply.header("content-length") == "9"
    expect reply.header("etag") == tags.get("current")
  })
}
