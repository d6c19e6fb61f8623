// Scenes in which other traffic could fill the queue, and keep a notice out of it.
import tasks
import server/scenarios { anonymous, wait }
import ./scene { numbered, put_budget, release, with_server }

with scenarios

test "routine downloads that began on a larger budget don't keep a critical notice out" {
  with_server(() => {
    expect put_budget(20_000_000, 30).status() == 200
    release("bins", [("map", numbered("map", 300_000))], "routine")
    release("flood", [("text", "Leave now")])
    (_, reply) = tasks.all(
      () => tasks.map_index(100, _ => anonymous().with_timeout(20s).get("/notices/bins")),
      () => {
        wait(100ms)
        expect put_budget(1_250_000, 30).status() == 200
        wait(5s)
        anonymous().get("/notices/flood")
      },
    )

    expect reply.status() == 200 and reply.body == "Leave now"
  })
}
