import server/scenarios { anonymous, kill, start }
import ./scene { staff, with_server }

with scenarios

const draft = `{"title":"Leave now","urgency":"critical"}`

test "drafts are numbered for each notice, and outlast a crash" {
  with_server(() => {
    expect staff().post("/notices/flood/versions", draft).int_at("number") == 1
    kill()
    start([])
    expect staff().post("/notices/flood/versions", draft).int_at("number") == 2
    expect staff().post("/notices/fire/versions", draft).int_at("number") == 1
  })
}

test "a draft needs staff, a plain name, a title and an urgency" {
  with_server(() => {
    expect anonymous().post("/notices/flood/versions", draft).status() == 401
    expect staff().post("/notices/Flood%20Map/versions", draft).status() == 404
    expect staff().post("/notices/flood/versions", draft.replace("Leave now", "")).status() == 400
    expect staff().post("/notices/flood/versions", `{"title":"Leave now"}`).status() == 400
  })
}
