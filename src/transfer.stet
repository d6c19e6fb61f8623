// Sends a response's body at the pace that its audience's share allows.
import error
import json
import shared_state
import tasks
import server/http { BodyWriter, Response }
import server/slots
import ./budget { Audience }
import ./choice { Lane }
import ./demand { Traffic }
import ./link { Booked, Link }
import ./state { database }

// A client that stops reading takes no bytes, but keeps one of the server's streams. So the public
// may hold only half of those. Returns false, without calling `respond`, if it already does.
pub fn try_with_stream(audience: Audience, respond: fn() fails error.Error) -> Bool {
  if audience is :responders {
    respond()
    return true
  }

  capacity = http.capacity() else panic("the server isn't running")
  limit = slots.Limit { name: "public downloads", max_per_key: capacity.max_long_running / 2 }
  slots.try_run(limit, "", respond) is not none
}

pub fn lane_of(audience: Audience) -> Lane {
  Lane {
    rate: database.state().budget.rate(audience),
    wait: Link.wait(audience, Clock.monotonic()),
  }
}

// The retry times are spread at random, so that a crowd doesn't come back all at once. The larger
// the crowd, the wider the spread.
pub fn retry_later(audience: Audience) -> Response {
  spread = shared_state.read(Traffic, demand => demand.time_to_clear(audience)).clamp(10s, 5m)
  seconds = lane_of(audience).wait.seconds() + 1 + Random.below(spread.seconds())
  body = json.object().put("error", "busy").put("message", "try again in {seconds} s").finish()
  http.json(503, body).header("retry-after", "{seconds}")
}

// `read` is given an offset into the body and a count, and returns that many bytes. The headers,
// which take `head_bytes`, go with the first piece.
pub fn send_body(
  edit to: BodyWriter,
  audience: Audience,
  head_bytes: Size,
  size: Int,
  read: fn(Int, Int) -> List<u8> fails error.Error,
) {
  // Each piece has waited for a turn of its own, in this audience's lane, that covers its size.
  claim before BodyWriter.add_now(_, piece) {
    last wait_for_turn(lane, booked) returned _ and lane == audience and piece.size <= booked
  }

  claim before BodyWriter.add_now(_, _) { BodyWriter.add_now.calls.size < wait_for_turn.calls.size }

  var sent = 0
  while sent < size {
    count = min(size - sent, link.piece_bytes(database.state().budget.rate(audience)))
    wait_for_turn(audience, if sent == 0 { head_bytes + count } else { count })
    piece = read(sent, count)
    if piece.size != count { panic("a piece isn't the size that was booked") }
    to.add_now(piece)
    sent += count
  }
}

fn wait_for_turn(audience: Audience, bytes: Booked) {
  claim before Link.book(lane, _, booked, _) { lane == audience and booked == bytes }
  claim if succeeds { Link.book called }

  now = Clock.monotonic()
  turn = Link.book(audience, database.state().budget, bytes, now)
  if tasks.sleep(max(turn - now, 0s)) is not :woke {
    fail error.stopped("the download was stopped")
  }
}
