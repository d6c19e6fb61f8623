// Sends each reply at the pace that its audience's share allows.
import error
import shared_state
import tasks
import server/http { BodyWriter, Request, Response }
import ./budget { Audience }
import ./catalog { Edition, Urgency }
import ./choice { Limits, Standing }
import ./demand { Topic, Traffic }
import ./pacing { Stage }
import ./retry
import ./stall
import ./state { State, database }
import ./wire

// `page_title` is for a browser, which gets a page and not JSON.
pub fn send_retry_time(
  edit out: http.Stream,
  request: Request,
  audience: Audience,
  urgency: Urgency,
  page_title: Str? = none,
) {
  claim before http.Stream.send(_, sent) {
    any wire.bare_reply_bytes(_, counted) returned size {
      identical(counted, sent) and has_paced(audience, size)
    }
  }

  claim before http.Stream.send(_, sent) {
    last retry.reply(_, _, title) returned built and title == page_title and identical(built, sent)
  }

  reply = retry.reply(audience, urgency, page_title)
  pacing.pace_short(request, audience, wire.bare_reply_bytes(request, reply))
  out.send(reply)
}

pub fn send_short(
  edit out: http.Stream,
  request: Request,
  audience: Audience,
  take reply: Response,
) {
  claim before http.Stream.send(_, sent) {
    last wire.reply_bytes(_, counted) returned size
      and identical(counted, sent)
      and has_paced(audience, size)
  }

  pacing.pace_short(request, audience, wire.reply_bytes(request, reply))
  out.send(reply)
}

spec fn has_paced(audience: Audience, bytes: Int) -> Bool {
  last pacing.pace_short(_, lane, booked) returned _ and lane == audience and booked >= bytes
}

// The bytes from `first` up to but not including `upto`.
pub data Span { first: Int, upto: Int }

// What a download got in under. `number` is its version's.
pub data Admission {
  topic: Topic,
  number: Int,
  urgency: Urgency,
  standing: Standing,
  is_resume: Bool = false,
}

pub fn Admission.limits(self) -> Limits { choice.limits_of(@urgency, @standing) }

pub type Content = edition(Edition, Admission) | list(List<u8>)

fn Content.size(self) -> Int {
  match self {
    :edition(edition, _) => edition.size
    :list(bytes) => bytes.size
  }
}

// Returns none if the edition has been deleted.
fn Content.read(self, request: Request, first: Int, count: Int) -> List<u8>? {
  claim if succeeds and result is some(piece) and self is :edition(edition, _) {
    any State.bytes_of(_, tag, offset, size) returned some(bytes) {
      tag == edition.tag and offset == first and size == count and bytes == piece
    }
  }

  match self {
    :edition(edition, _) =>
      database.read(request, state => state.bytes_of(edition.tag, first, count))
    :list(bytes) => copy bytes[first..first + count]
  }
}

pub fn gone() -> error.Error {
  error.new(410, "that edition is gone, so start the download again", code: "edition_gone")
}

// Sends all of `content`, or else `part` of it. If a new download's version stops being current
// before its first byte, this fails with 409 and has sent nothing.
pub fn send_content(
  edit out: http.Stream,
  request: Request,
  audience: Audience,
  take head: Response,
  content: Content,
  part: Span?,
) {
  claim before http.Stream.start_response(_, _, _) {
    request.method != "HEAD"
      or (last wire.head_bytes returned counted and has_paced(audience, counted))
  }

  claim before send_body(_, _, _, charged, _, _) {
    last wire.head_bytes(_, counted, _) returned head_size
      and identical(counted, old head)
      and head_size <= charged
  }

  claim never uses BodyWriter.add_now except [send_body]
  claim before http.Stream.send_with(_, sent, _) { identical(sent, old head) }

  // The reply's headers promise just the bytes that go in its body.
  claim before send_body(_, _, _, _, sent, span) {
    sent == content and match part {
      some(asked) => span == asked
        and BodyWriter.set_range(first: asked.first, upto: asked.upto, size: content.size()) called
      none => span.first == 0
        and span.upto == content.size()
        and BodyWriter.set_length(n: content.size()) called
    }
  }

  size = content.size()
  (first, upto) = (part?.first else 0, part?.upto else size)
  range_bytes = wire.header_bytes("content-range", "bytes {first}-{upto}/{size}")
  head_bytes = wire.head_bytes(request, head, upto - first)
    + if part is none { 0 } else { range_bytes }
  if request.method == "HEAD" {
    pacing.pace_short(request, audience, head_bytes)
    _ = out.start_response(head, size)
    return
  }

  out.send_with(head, to => {
    if part is none { to.set_length(size) } else { to.set_range(first, upto, size) }
    send_body(edit to, request, audience, head_bytes, content, Span { first, upto })
  })
}

// The headers go with the first piece.
fn send_body(
  edit to: BodyWriter,
  request: Request,
  audience: Audience,
  head_bytes: Size,
  content: Content,
  span: Span,
) {
  // Each piece has waited for a turn of its own, in this audience's lane, that covers its size, and
  // the first's covers the headers too.
  claim before BodyWriter.add_now(_, piece) {
    last pacing.wait_for_turn(lane, _, booked) returned _
      and lane == audience
      and piece.size + (if BodyWriter.add_now.calls.size == 0 { head_bytes } else { 0 }) <= booked
  }

  claim before BodyWriter.add_now(_, _) {
    BodyWriter.add_now.calls.size < pacing.wait_for_turn.calls.size
  }

  // Only editions use the line that's sure of a third of the lane, and they use no other.
  claim before pacing.wait_for_turn(_, line, _) {
    (line is :content) == (content is :edition(_, _))
  }

  // Each piece is read from `content`, beginning where the last one ended, and is sent once.
  claim before Content.read(source, _, first, count) {
    source == content
      and first + count <= span.upto
      and is_read_up_to(span, first)
      and Content.read.calls.size == BodyWriter.add_now.calls.size
  }

  claim before BodyWriter.add_now(_, piece) {
    last Content.read(_, _, _, count) returned some(bytes)
      and piece == bytes
      and piece.size == count
      and Content.read.calls.size == BodyWriter.add_now.calls.size + 1
  }

  // A new download begins only if its version was still current once its first piece was ready.
  claim before BodyWriter.add_now(_, _) {
    if BodyWriter.add_now.calls.size == 0 and content is :edition(_, admission) {
      admission.is_resume
        or (last State.current(_, name) returned some(current)
          and name == admission.topic.name
          and current.number == admission.number)
    }
  }

  claim before State.current(_, _) { Content.read.calls.size > BodyWriter.add_now.calls.size }

  claim if succeeds and span.first <= span.upto {
    is_read_up_to(span, span.upto) and Content.read.calls.size == BodyWriter.add_now.calls.size
  }

  size = span.upto - span.first
  var sent = 0
  while sent < size {
    invariant sent <= max(size, 0)
    invariant is_read_up_to(span, span.first + sent)
      and Content.read.calls.size == BodyWriter.add_now.calls.size

    with_piece = if sent == 0 { head_bytes } else { 0 }
    count = pacing.wait_for_piece(audience, content.first_stage(sent == 0), with_piece, size, sent)
    found = content.read(request, span.first + sent, count)
    if sent == 0 { check_still_current(content) }
    piece = found else fail gone()
    if piece.size != count { panic("a piece isn't the size that was booked") }
    tasks.cancel_when(() => to.add_now(piece), () => stall.wait_until_in_the_way(audience))
    count_if_resumed(content, with_piece + count)
    sent += count
  }
}

fn check_still_current(content: Content) {
  :edition(_, admission) = content else return
  if admission.is_resume { return }
  if database.state().current(admission.topic.name)?.number != admission.number {
    fail error.conflict(code: "replaced")
  }
}

// A new download has already counted in full, and a resume counts only for what it has been sent.
fn count_if_resumed(content: Content, bytes: Size) {
  if content is :edition(_, admission) and admission.is_resume {
    shared_state.change(Traffic, (demand, _) => demand.count_resumed(admission.topic, bytes))
  }
}

// A download's first piece has just been let in, so it needs no place. The exception is a large
// file that got in under plain text's limit. Otherwise a few downloads each of many notices could
// fill the queue, and keep plain text out.
fn Content.first_stage(self, is_first_piece: Bool) -> Stage {
  :edition(_, admission) = self else return :short_line
  is_for_few = admission.standing is :large_for_few
  if is_first_piece and not is_for_few { return :queue }

  // A superseded version ranks no higher than the current one, or it could fill the queue past that
  // one's limit.
  newer = database.state().superseded_by(admission.topic.name, admission.number)
  urgency = admission.urgency.at_most(newer else admission.urgency)
  if is_for_few and newer is none { :place(urgency) } else { :next_in_line(urgency) }
}

spec fn is_read_up_to(span: Span, end: Int) -> Bool {
  (Content.read.calls.size == 0 and end == span.first)
    or (last Content.read(_, _, first, count) returned _ and end == first + count)
}
