import server/scenarios { anonymous, kill, start }
import ./scene { new_responder, put_budget, staff, with_server }

with scenarios

test "staff set the budget, within its range, and it outlasts a crash" {
  with_server(() => {
    expect staff().get("/budget").int_at("bytes_per_second") == 1_250_000
    expect put_budget(20_000, 40).status() == 200
    for (bytes, percent) in [(9_999, 40), (20_000, 0), (20_000, 100)] {
      expect put_budget(bytes, percent).status() == 400
    }

    greedy = `{"bytes_per_second":20000,"responder_percent":99}`
    expect anonymous().put("/budget", greedy).status() == 401
    expect new_responder("medic").put("/budget", greedy).status() == 403

    kill()
    start([])
    expect staff().get("/budget").body == `{"bytes_per_second":20000,"responder_percent":40}`
  })
}
