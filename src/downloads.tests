import server/scenarios { anonymous, kill, start }
import ./scene { new_draft, numbered, release, staff, upload, with_server }

with scenarios

test "a quiet service sends the richest edition, whole, even after a crash" {
  with_server(() => {
    map = numbered("map", 40_001)
    release("flood", [("text", "Leave now"), ("map", map), ("leaflet", numbered("leaflet", 900))])
    kill()
    start([])

    reply = anonymous().get("/notices/flood")
    expect reply.status() == 200 and reply.body == map
    expect reply.header("notice-edition") == "map" and reply.header("notice-version") == "1"
    expect reply.header("content-length") == "40001"
    expect reply.header("cache-control").contains("no-store")
  })
}

test "only the current version is sent: never a draft, and nothing once it's withdrawn" {
  with_server(() => {
    expect upload("flood", new_draft("flood"), "text", "a draft").status() == 201
    expect anonymous().get("/notices/flood").status() == 404

    for text in ["Stay home", "Leave now"] { release("flood", [("text", text)]) }
    expect upload("flood", new_draft("flood"), "text", "a later draft").status() == 201
    expect anonymous().get("/notices/flood").body == "Leave now"

    expect staff().delete("/notices/flood/versions/3").status() == 204
    expect anonymous().get("/notices/flood").status() == 404
  })
}

test "an uploaded page can't run as part of the site" {
  with_server(() => {
    release("flood", [("text", "Go")])
    page = staff().with_header("content-type", "text/html")
    expect page.call_with_bytes("PUT", "/notices/flood/versions/1/editions/page", "<b>Go</b>")
        .status()
      == 201

    reply = anonymous().get("/notices/flood")
    expect reply.body == "<b>Go</b>" and reply.header("content-type").starts_with("text/plain")
  })
}
