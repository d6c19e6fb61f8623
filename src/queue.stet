// The pieces of editions that are waiting for a lane, in the order that they came. A turn that has
// been booked can't be given back, so only those at the front book one. A caller who hangs up
// further back costs nobody anything.
import tasks { Notify }
import ./budget { Audience }

// The front holds this much, so that the next turn is booked well before the last has come.
const front_time = 100ms

// The queue only takes this long when a flood of short replies has just slowed it. The oldest
// callers are then about to give up, and would do so after booking their turns. So they go to the
// back, once, and the turns go to those who will still be there at 5 s.
const long_wait = 4400ms

// Some pieces, and how long each is expected to hold up those after it.
type Pieces { times: Map<Notify, Duration> = Map(), total: Duration = 0s }

fn Pieces.add(edit self, key: Notify, time: Duration) {
  @times[key] = time
  @total += time
}

fn Pieces.remove(edit self, key: Notify) -> Duration? {
  time = try @times.swap_remove(key)
  @total -= time
  time
}

// Pieces are only behind the front while it's full. `order` has those, and some that have left.
type Waiting {
  front: Pieces = Pieces {},
  behind: Pieces = Pieces {},
  order: Deque<Notify> = Deque(),
}

fn Waiting.move_up(edit self) {
  while @front.total < front_time and @order.pop_front() is some(key) {
    @front.add(key, @behind.remove(key) else continue)
    key.wake_all()
  }
}

pub type Queues { by_audience: [Waiting; 2] = [Waiting {}, Waiting {}] }

pub locked port Queue = Queues { time_behind_front, is_at_front, join, leave }

pub fn Queues.new() -> Queues { Queues {} }

pub fn Queues.time_behind_front(self, audience: Audience) -> Duration {
  @by_audience[Int(audience)].behind.total
}

pub fn Queues.is_at_front(self, audience: Audience, key: Notify) -> Bool {
  @by_audience[Int(audience)].front.times.has(key)
}

pub fn Queues.join(edit self, audience: Audience, key: Notify, time: Duration) {
  edit waiting = @by_audience[Int(audience)]
  if waiting.front.total < front_time { return waiting.front.add(key, time) }
  waiting.behind.add(key, time)
  waiting.order.push_back(key)
}

pub fn Queues.leave(edit self, audience: Audience, key: Notify) {
  edit waiting = @by_audience[Int(audience)]
  _ = waiting.front.remove(key) else waiting.behind.remove(key)
  waiting.move_up()
}

// One piece, which is in the queue until this is dropped, however the request ends.
pub unique type Ticket { audience: Audience, key: Notify } cleanup Queue.leave(audience, key)

// Keep the ticket until the piece's turn has come. Returns none if the wait is canceled.
pub fn wait_for_front(audience: Audience, time: Duration) -> Ticket? {
  join_and_wait(audience, time, long_wait) else join_and_wait(audience, time, forever)
}

fn join_and_wait(audience: Audience, time: Duration, timeout: Duration) -> Ticket? {
  if tasks.is_canceled() { return none }
  key = Notify.new()
  ticket = Ticket { audience, key }
  Queue.join(audience, key, time)
  if key.wait_until(timeout, () => Queue.is_at_front(audience, key)) { ticket } else { none }
}
