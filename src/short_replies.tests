// Scenes of how long a short reply waits.
import tasks
import server/scenarios { anonymous, wait }
import ./scene { numbered, release, set_budget, timed, with_server }

with scenarios

test "a flood for other paths leaves no long queue behind it" {
  with_server(() => {
    set_budget(50_000, 30)
    for _ in 0..20 {
      _ = tasks.map_index(100, _ => anonymous().get("/favicon.ico"))
    }

    // All of its replies would take 15 s.
    expect timed(() => anonymous().get("/notices/fire")).at < 1100ms
  })
}

test "short replies that are waiting don't hold up a shutdown" {
  with_server(() => {
    set_budget(10_000, 99)
    since = scenarios.checkpoint()
    _ = tasks.all(
      () => tasks.map_index(20, _ => anonymous().get("/notices/fire")),
      () => {
        wait(1s)
        scenarios.send_sigterm()
        expect scenarios.becomes_true(10s, () => since.exit_codes() == [0])
      },
    )
  })
}

test "on a quiet service, a short reply comes at once" {
  with_server(() => {
    release("flood", [("map", numbered("map", 20_000)), ("text", numbered("go", 2_000))])
    tag = anonymous().get("/notices/flood").header("etag")
    for (status, got) in [
      (200, timed(() => anonymous().call("HEAD", "/notices/flood", ""))),
      (304, timed(() => anonymous().with_header("if-none-match", tag).get("/notices/flood"))),
      (404, timed(() => anonymous().get("/notices/fire"))),
    ] {
      expect got.reply.status() == status and got.at < 10ms
    }
  })
}
