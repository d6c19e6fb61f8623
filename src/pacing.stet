// Makes a reply wait until its audience's share has room for it. A piece of an edition goes through
// up to four stages, in this order, and stays in each until it's through them all.
//
// 1. It's next in line. This stage holds only as many pieces as there are places. So however many
//    downloads are under way, a piece that skips it gets one of the next free places.
// 2. It has a place. Each urgency has its own, which are taken in turn. So all of its downloads go
//    on, and they fill only their part of the queue.
// 3. It's in the `Queue`, whose length decides who else gets in. A hang-up here costs nothing.
// 4. At the front of that, it books a turn on the `Link`, which can't be given back. It's sent when
//    the turn comes.
//
// Short replies and pieces of a list have only the last stage, in a line of their own.
import error
import tasks
import server/http { Request }
import server/saved_state
import server/slots
import ./budget { Audience }
import ./catalog { Urgency }
import ./choice
import ./lanes
import ./link { Booked, Kind, Link }
import ./queue
import ./retry
import ./state { State, database }
import ./streams
import ./wire

// Making up for a flood long after its bytes have gone would help nobody.
pub const longest_unpaced_backlog = 1s

// Where a piece begins to wait. `Content.first_stage` chooses it.
pub type Stage = next_in_line(Urgency) | place(Urgency) | queue | short_line

// Returns how many more of the `size` bytes may now be sent, after `head_bytes` of headers.
pub fn wait_for_piece(
  audience: Audience,
  from: Stage,
  head_bytes: Size,
  size: Int,
  sent: Int,
) -> Int {
  kind: Kind = if from is :short_line { :short } else { :content }
  in_line = if from is :next_in_line(urgency) { some(urgency) } else { none }
  in_place = if from is :place(urgency) { some(urgency) } else { in_line }
  with_slot("next in line", audience, in_line, () => {
    with_slot("places", audience, in_place, () => {
      lane = lanes.lane_of(audience)
      most = if kind is :content { lane.piece_of(size) } else { link.piece_bytes(lane.rate) }
      count = min(size - sent, most)
      wait_for_turn(audience, kind, head_bytes + count)
      if tasks.is_canceled() { fail stopped() }
      count
    })
  })
}

// Either of the first two stages. A piece that skips it has no urgency here.
fn with_slot(
  stage: Str,
  audience: Audience,
  ranked: Urgency?,
  wait: fn() -> Int fails error.Error,
) -> Int {
  urgency = ranked else return wait()
  slots.run_when_free(
    "{audience.name} {urgency.name} {stage}",
    () => choice.places_in_queue(urgency, database.state().budget.rate(audience)),
    forever,
    wait,
  ) else fail stopped()
}

// The last two stages.
fn wait_for_turn(audience: Audience, kind: Kind, bytes: Booked) {
  claim before Link.book(lane, line, _, booked, _) {
    lane == audience and line == kind and booked == bytes
  }

  claim before queue.wait_for_front(whose, _) { whose == audience }
  claim before Link.book(_, _, limits, _, _) {
    last saved_state.Database<State>.state returned saved and limits == saved.budget
  }

  claim if succeeds {
    Link.book called and last Link.time_left(_, _) returned left and left == 0s
  }

  limits = database.state().budget
  _ticket = match kind {
    :short => none
    :content => {
      stretch = Link.stretch(audience, Clock.monotonic())
      time = link.stretched(link.airtime(bytes, limits.rate(audience)), stretch)
      some(queue.wait_for_front(audience, time) else fail stopped())
    }
  }

  turn = Link.book(audience, kind, limits, bytes, Clock.monotonic())
  loop {
    left = Link.time_left(turn, Clock.monotonic())
    if left == 0s { return }
    sleep_through_hang_up(left)
  }
}

// If hanging up ended the wait for a turn, it would be a way to get a reply out of turn, or to book
// any number of turns. This may return early, so that it doesn't hold up a shutdown.
fn sleep_through_hang_up(time: Duration) {
  if tasks.is_canceled() and http.is_stopping() { fail error.stopped("the server is stopping") }
  _ = tasks.uncanceled(forever, () => tasks.sleep(min(time, 500ms)))
}

fn stopped() -> error.Error { error.stopped("the download was stopped") }

// Returns when a short reply may be sent. If there's no room for it to wait, that's at once.
pub fn pace_short(request: Request, audience: Audience, reply_bytes: Booked) {
  claim before wait_for_turn(lane, line, booked) {
    lane == audience and line is :short and booked >= reply_bytes
  }

  // Only a reply to the public goes without its turn, and only if there was no stream to wait in.
  claim if succeeds {
    wait_for_turn returned _ or charge_unpaced(audience: :public) called
  }

  claim before charge_unpaced(_, charged) {
    audience is :public and charged >= reply_bytes and last slots.try_run<()> returned none
  }

  bytes = max(reply_bytes, wire.bare_reply_bytes(request, retry.parting_reply()))
  if audience is :responders { return wait_for_turn(audience, :short, bytes) }

  limit = slots.Limit { name: "public short replies", max_per_key: streams.for_public(:short) }
  waited = slots.try_run(limit, "", () => wait_for_turn(audience, :short, bytes))
  if waited is none { charge_unpaced(audience, bytes) }
}

// For a reply that's sent without waiting, so that the others make room for it.
pub fn charge_unpaced(audience: Audience, bytes: Booked) {
  now = Clock.monotonic()
  if Link.backlog(audience, :short, now) < longest_unpaced_backlog {
    _ = Link.book(audience, :short, database.state().budget, bytes, now)
  }
}
