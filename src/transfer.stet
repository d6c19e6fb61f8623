// Sends each reply at the pace that its audience's share allows.
import error
import shared_state
import tasks
import server/http { BodyWriter, Request, Response }
import server/saved_state
import server/slots
import ./budget { Audience }
import ./catalog { Edition, Urgency }
import ./choice { Limits, Standing }
import ./demand { Topic, Traffic }
import ./lanes
import ./link { Booked, Kind, Link }
import ./queue { Ticket }
import ./retry
import ./stall
import ./state { State, database }
import ./streams
import ./wire

// Making up for a flood long after its bytes have gone would help nobody.
pub const longest_unpaced_backlog = 1s

// `page_title` is for a browser, which gets a page and not JSON.
pub fn send_retry_time(
  edit out: http.Stream,
  request: Request,
  audience: Audience,
  urgency: Urgency,
  page_title: Str? = none,
) {
  claim before http.Stream.send(_, sent) {
    any wire.bare_reply_bytes(_, counted) returned size {
      identical(counted, sent) and has_paced(audience, size)
    }
  }

  claim before http.Stream.send(_, sent) {
    last retry.reply(_, _, title) returned built and title == page_title and identical(built, sent)
  }

  reply = retry.reply(audience, urgency, page_title)
  pace_short(request, audience, wire.bare_reply_bytes(request, reply))
  out.send(reply)
}

pub fn send_short(
  edit out: http.Stream,
  request: Request,
  audience: Audience,
  take reply: Response,
) {
  claim before http.Stream.send(_, sent) {
    last wire.reply_bytes(_, counted) returned size
      and identical(counted, sent)
      and has_paced(audience, size)
  }

  pace_short(request, audience, wire.reply_bytes(request, reply))
  out.send(reply)
}

spec fn has_paced(audience: Audience, bytes: Int) -> Bool {
  last pace_short(_, lane, booked) returned _ and lane == audience and booked >= bytes
}

// Returns when a short reply may be sent. If there's no room for it to wait, that's at once.
pub fn pace_short(request: Request, audience: Audience, reply_bytes: Booked) {
  claim before wait_for_turn(lane, line, booked) {
    lane == audience and line is :short and booked >= reply_bytes
  }

  // Only a reply to the public goes without its turn, and only if there was no stream to wait in.
  claim if succeeds {
    wait_for_turn returned _ or charge_unpaced(audience: :public) called
  }

  claim before charge_unpaced(_, charged) {
    audience is :public and charged >= reply_bytes and last slots.try_run<()> returned none
  }

  bytes = max(reply_bytes, wire.bare_reply_bytes(request, retry.parting_reply()))
  if audience is :responders { return wait_for_turn(audience, :short, bytes) }

  limit = slots.Limit { name: "public short replies", max_per_key: streams.for_public(:short) }
  waited = slots.try_run(limit, "", () => wait_for_turn(audience, :short, bytes))
  if waited is none { charge_unpaced(audience, bytes) }
}

// For a reply that's sent without waiting, so that the others make room for it.
pub fn charge_unpaced(audience: Audience, bytes: Booked) {
  now = Clock.monotonic()
  if Link.backlog(audience, :short, now) < longest_unpaced_backlog {
    _ = Link.book(audience, :short, database.state().budget, bytes, now)
  }
}

// The bytes from `first` up to but not including `upto`.
pub data Span { first: Int, upto: Int }

// What a download got in under. `number` is its version's.
pub data Admission {
  topic: Topic,
  number: Int,
  urgency: Urgency,
  standing: Standing,
  is_resume: Bool = false,
}

pub fn Admission.limits(self) -> Limits { choice.limits_of(@urgency, @standing) }

pub type Content = edition(Edition, Admission) | list(List<u8>)

fn Content.size(self) -> Int {
  match self {
    :edition(edition, _) => edition.size
    :list(bytes) => bytes.size
  }
}

// Returns none if the edition has been deleted.
fn Content.read(self, request: Request, first: Int, count: Int) -> List<u8>? {
  claim if succeeds and result is some(piece) and self is :edition(edition, _) {
    any State.bytes_of(_, tag, offset, size) returned some(bytes) {
      tag == edition.tag and offset == first and size == count and bytes == piece
    }
  }

  match self {
    :edition(edition, _) =>
      database.read(request, state => state.bytes_of(edition.tag, first, count))
    :list(bytes) => copy bytes[first..first + count]
  }
}

pub fn gone() -> error.Error {
  error.new(410, "that edition is gone, so start the download again", code: "edition_gone")
}

fn stopped() -> error.Error { error.stopped("the download was stopped") }

// Sends all of `content`, or else `part` of it. If a new download's version stops being current
// before its first byte, this fails with 409 and has sent nothing.
pub fn send_content(
  edit out: http.Stream,
  request: Request,
  audience: Audience,
  take head: Response,
  content: Content,
  part: Span?,
) {
  claim before http.Stream.start_response(_, _, _) {
    request.method != "HEAD"
      or (last wire.head_bytes returned counted and has_paced(audience, counted))
  }

  claim before send_body(_, _, _, charged, _, _) {
    last wire.head_bytes(_, counted, _) returned head_size
      and identical(counted, old head)
      and head_size <= charged
  }

  claim never uses BodyWriter.add_now except [send_body]
  claim before http.Stream.send_with(_, sent, _) { identical(sent, old head) }

  // The reply's headers promise just the bytes that go in its body.
  claim before send_body(_, _, _, _, sent, span) {
    sent == content and match part {
      some(asked) => span == asked
        and BodyWriter.set_range(first: asked.first, upto: asked.upto, size: content.size()) called
      none => span.first == 0
        and span.upto == content.size()
        and BodyWriter.set_length(n: content.size()) called
    }
  }

  size = content.size()
  (first, upto) = (part?.first else 0, part?.upto else size)
  range_bytes = wire.header_bytes("content-range", "bytes {first}-{upto}/{size}")
  head_bytes = wire.head_bytes(request, head, upto - first)
    + if part is none { 0 } else { range_bytes }
  if request.method == "HEAD" {
    pace_short(request, audience, head_bytes)
    _ = out.start_response(head, size)
    return
  }

  out.send_with(head, to => {
    if part is none { to.set_length(size) } else { to.set_range(first, upto, size) }
    send_body(edit to, request, audience, head_bytes, content, Span { first, upto })
  })
}

// The headers go with the first piece.
fn send_body(
  edit to: BodyWriter,
  request: Request,
  audience: Audience,
  head_bytes: Size,
  content: Content,
  span: Span,
) {
  // Each piece has waited for a turn of its own, in this audience's lane, that covers its size, and
  // the first's covers the headers too.
  claim before BodyWriter.add_now(_, piece) {
    last wait_for_turn(lane, _, booked) returned _
      and lane == audience
      and piece.size + (if BodyWriter.add_now.calls.size == 0 { head_bytes } else { 0 }) <= booked
  }

  claim before BodyWriter.add_now(_, _) { BodyWriter.add_now.calls.size < wait_for_turn.calls.size }

  // Only editions use the line that's sure of a third of the lane, and they use no other.
  claim before wait_for_turn(_, line, _) { (line is :content) == (content is :edition(_, _)) }

  // Each piece is read from `content`, beginning where the last one ended, and is sent once.
  claim before Content.read(source, _, first, count) {
    source == content
      and first + count <= span.upto
      and is_read_up_to(span, first)
      and Content.read.calls.size == BodyWriter.add_now.calls.size
  }

  claim before BodyWriter.add_now(_, piece) {
    last Content.read(_, _, _, count) returned some(bytes)
      and piece == bytes
      and piece.size == count
      and Content.read.calls.size == BodyWriter.add_now.calls.size + 1
  }

  // A new download begins only if its version was still current once its first piece was ready.
  claim before BodyWriter.add_now(_, _) {
    if BodyWriter.add_now.calls.size == 0 and content is :edition(_, admission) {
      admission.is_resume
        or (last State.current(_, name) returned some(current)
          and name == admission.topic.name
          and current.number == admission.number)
    }
  }

  claim before State.current(_, _) { Content.read.calls.size > BodyWriter.add_now.calls.size }

  claim if succeeds and span.first <= span.upto {
    is_read_up_to(span, span.upto) and Content.read.calls.size == BodyWriter.add_now.calls.size
  }

  size = span.upto - span.first
  var sent = 0
  while sent < size {
    invariant sent <= max(size, 0)
    invariant is_read_up_to(span, span.first + sent)
      and Content.read.calls.size == BodyWriter.add_now.calls.size

    // A large file that got in under plain text's limit takes a place even for its first piece.
    // Otherwise a few downloads each of many notices could fill the queue, and keep plain text out.
    with_piece = if sent == 0 { head_bytes } else { 0 }
    count = match content {
      :list(_) => wait_for_piece(audience, :short, with_piece, size, sent)
      :edition(_, admission) if sent == 0 and admission.standing is not :large_for_few =>
        wait_for_piece(audience, :content, with_piece, size, sent)
      :edition(_, admission) => with_place_in_queue(
        admission,
        () => wait_for_piece(audience, :content, with_piece, size, sent),
      )
    }

    found = content.read(request, span.first + sent, count)
    if sent == 0 { check_still_current(content) }
    piece = found else fail gone()
    if piece.size != count { panic("a piece isn't the size that was booked") }
    tasks.cancel_when(() => to.add_now(piece), () => stall.wait_until_in_the_way(audience))
    count_if_resumed(content, with_piece + count)
    sent += count
  }
}

fn check_still_current(content: Content) {
  :edition(_, admission) = content else return
  if admission.is_resume { return }
  if database.state().current(admission.topic.name)?.number != admission.number {
    fail error.conflict(code: "replaced")
  }
}

// A new download has already counted in full, and a resume counts only for what it has been sent.
fn count_if_resumed(content: Content, bytes: Size) {
  if content is :edition(_, admission) and admission.is_resume {
    shared_state.change(Traffic, (demand, _) => demand.count_resumed(admission.topic, bytes))
  }
}

// Returns how many more of the `size` bytes may now be sent.
fn wait_for_piece(audience: Audience, line: Kind, head_bytes: Size, size: Int, sent: Int) -> Int {
  lane = lanes.lane_of(audience)
  most = if line is :content { lane.piece_of(size) } else { link.piece_bytes(lane.rate) }
  count = min(size - sent, most)
  wait_for_turn(audience, line, head_bytes + count)
  if tasks.is_canceled() { fail stopped() }
  count
}

// Downloads of one urgency take their places in turn, so all of them go on. A superseded version's
// rank no higher than the current one, or they could fill the queue past its limit.
fn with_place_in_queue(admission: Admission, wait: fn() -> Int fails error.Error) -> Int {
  Topic { audience, name, .. } = admission.topic
  newer = database.state().superseded_by(name, admission.number)
  urgency = admission.urgency.at_most(newer else admission.urgency)
  if admission.standing is :large_for_few and newer is none {
    return with_slot("places", audience, urgency, wait)
  }

  // The rest wait further back, so that however many they are, a few get the next free places.
  with_slot("next in line", audience, urgency, () => with_slot("places", audience, urgency, wait))
}

fn with_slot(
  kind: Str,
  audience: Audience,
  urgency: Urgency,
  wait: fn() -> Int fails error.Error,
) -> Int {
  slots.run_when_free(
    "{audience.name} {urgency.name} {kind}",
    () => choice.places_in_queue(urgency, database.state().budget.rate(audience)),
    forever,
    wait,
  ) else fail stopped()
}

spec fn is_read_up_to(span: Span, end: Int) -> Bool {
  (Content.read.calls.size == 0 and end == span.first)
    or (last Content.read(_, _, first, count) returned _ and end == first + count)
}

fn wait_for_turn(audience: Audience, kind: Kind, bytes: Booked) {
  claim before Link.book(lane, line, _, booked, _) {
    lane == audience and line == kind and booked == bytes
  }

  claim before Link.book(_, _, limits, _, _) {
    last saved_state.Database<State>.state returned saved and limits == saved.budget
  }

  claim if succeeds {
    Link.book called and last Link.time_left(_, _) returned left and left == 0s
  }

  limits = database.state().budget
  _ticket = match kind {
    :content => some(wait_in_queue(audience, link.airtime(bytes, limits.rate(audience))))
    :short => none
  }

  turn = Link.book(audience, kind, limits, bytes, Clock.monotonic())
  loop {
    left = Link.time_left(turn, Clock.monotonic())
    if left == 0s { return }
    sleep_through_hang_up(left)
  }
}

fn wait_in_queue(audience: Audience, airtime: Duration) -> Ticket {
  claim before queue.wait_for_front(whose, _) { whose == audience }

  time = link.stretched(airtime, Link.stretch(audience, Clock.monotonic()))
  queue.wait_for_front(audience, time) else fail stopped()
}

// If hanging up ended the wait for a turn, it would be a way to get a reply out of turn, or to book
// any number of turns. This may return early, so that it doesn't hold up a shutdown.
fn sleep_through_hang_up(time: Duration) {
  if tasks.is_canceled() and http.is_stopping() { fail error.stopped("the server is stopping") }
  _ = tasks.uncanceled(forever, () => tasks.sleep(min(time, 500ms)))
}
