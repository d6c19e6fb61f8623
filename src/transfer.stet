// Sends each reply at the pace that its audience's share allows.
import tasks
import server/http { BodyWriter, Request, Response }
import ./budget { Audience }
import ./catalog { Urgency }
import ./content { Content, gone }
import ./pacing
import ./retry
import ./stall
import ./state { State }
import ./wire

// `page_title` is for a browser, which gets a page and not JSON.
pub fn send_retry_time(
  edit out: http.Stream,
  request: Request,
  audience: Audience,
  urgency: Urgency,
  page_title: Str? = none,
) {
  claim before http.Stream.send(_, sent) {
    any wire.bare_reply_bytes(_, counted) returned size {
      identical(counted, sent) and has_paced(audience, size)
    }
  }

  claim before http.Stream.send(_, sent) {
    last retry.reply(_, _, title) returned built and title == page_title and identical(built, sent)
  }

  reply = retry.reply(audience, urgency, page_title)
  pacing.pace_short(request, audience, wire.bare_reply_bytes(request, reply))
  out.send(reply)
}

pub fn send_short(
  edit out: http.Stream,
  request: Request,
  audience: Audience,
  take reply: Response,
) {
  claim before http.Stream.send(_, sent) {
    last wire.reply_bytes(_, counted) returned size
      and identical(counted, sent)
      and has_paced(audience, size)
  }

  pacing.pace_short(request, audience, wire.reply_bytes(request, reply))
  out.send(reply)
}

spec fn has_paced(audience: Audience, bytes: Int) -> Bool {
  last pacing.pace_short(_, lane, booked) returned _ and lane == audience and booked >= bytes
}

// The bytes from `first` up to but not including `upto`.
pub data Span { first: Int, upto: Int }

// A new download whose version stops being current before its first byte is `replaced`, and has
// been sent nothing.
pub type Delivery = sent | replaced

// How `send_body` stops for one of those. If it just returned, the library would send the headers.
type Replaced {}

// Sends all of `content`, or else `part` of it.
pub fn send_content(
  edit out: http.Stream,
  request: Request,
  audience: Audience,
  take head: Response,
  content: Content,
  part: Span?,
) -> Delivery {
  claim before http.Stream.start_response(_, _, _) {
    request.method != "HEAD"
      or (last wire.head_bytes returned counted and has_paced(audience, counted))
  }

  claim before send_body(_, _, _, charged, _, _) {
    last wire.head_bytes(_, counted, _) returned head_size
      and identical(counted, old head)
      and head_size <= charged
  }

  claim never uses BodyWriter.add_now except [send_body]
  claim before http.Stream.send_with(_, sent, _) { identical(sent, old head) }

  // The reply's headers promise just the bytes that go in its body.
  claim before send_body(_, _, _, _, sent, span) {
    sent == content and match part {
      some(asked) => span == asked
        and BodyWriter.set_range(first: asked.first, upto: asked.upto, size: content.size()) called
      none => span.first == 0
        and span.upto == content.size()
        and BodyWriter.set_length(n: content.size()) called
    }
  }

  size = content.size()
  (first, upto) = (part?.first else 0, part?.upto else size)
  range_bytes = wire.header_bytes("content-range", "bytes {first}-{upto}/{size}")
  head_bytes = wire.head_bytes(request, head, upto - first)
    + if part is none { 0 } else { range_bytes }
  if request.method == "HEAD" {
    pacing.pace_short(request, audience, head_bytes)
    _ = out.start_response(head, size)
    return :sent
  }

  out.send_with(head, to => {
    if part is none { to.set_length(size) } else { to.set_range(first, upto, size) }
    send_body(edit to, request, audience, head_bytes, content, Span { first, upto })
  }) catch Replaced {} {
    return :replaced
  }

  :sent
}

// The headers go with the first piece.
fn send_body(
  edit to: BodyWriter,
  request: Request,
  audience: Audience,
  head_bytes: Size,
  content: Content,
  span: Span,
) {
  // Each piece has waited for a turn of its own, in this audience's lane, that covers its size, and
  // the first's covers the headers too.
  claim before BodyWriter.add_now(_, piece) {
    last pacing.wait_for_turn(lane, _, booked) returned _
      and lane == audience
      and piece.size + (if BodyWriter.add_now.calls.size == 0 { head_bytes } else { 0 }) <= booked
  }

  claim before BodyWriter.add_now(_, _) {
    BodyWriter.add_now.calls.size < pacing.wait_for_turn.calls.size
  }

  // Only editions use the line that's sure of a third of the lane, and they use no other.
  claim before pacing.wait_for_turn(_, line, _) { (line is :content) == (content is :edition(_)) }

  // Each piece is read from `content`, beginning where the last one ended, and is sent once.
  claim before Content.read(source, _, first, count) {
    source == content
      and first + count <= span.upto
      and is_read_up_to(span, first)
      and Content.read.calls.size == BodyWriter.add_now.calls.size
  }

  claim before BodyWriter.add_now(_, piece) {
    last Content.read(_, _, _, count) returned some(bytes)
      and piece == bytes
      and piece.size == count
      and Content.read.calls.size == BodyWriter.add_now.calls.size + 1
  }

  // A new download begins only if its version was still current once its first piece was ready.
  claim before BodyWriter.add_now(_, _) {
    if BodyWriter.add_now.calls.size == 0 and content is :edition(admission) {
      admission.is_resume
        or (last State.current(_, name) returned some(current)
          and name == admission.topic.name
          and current.number == admission.number)
    }
  }

  claim before State.current(_, _) { Content.read.calls.size > BodyWriter.add_now.calls.size }

  claim if succeeds and span.first <= span.upto {
    is_read_up_to(span, span.upto) and Content.read.calls.size == BodyWriter.add_now.calls.size
  }

  size = span.upto - span.first
  var sent = 0
  while sent < size {
    invariant sent <= max(size, 0)
    invariant is_read_up_to(span, span.first + sent)
      and Content.read.calls.size == BodyWriter.add_now.calls.size

    with_piece = if sent == 0 { head_bytes } else { 0 }
    count = pacing.wait_for_piece(audience, content.first_stage(sent == 0), with_piece, size, sent)
    found = content.read(request, span.first + sent, count)
    if sent == 0 and content.is_replaced() { fail Replaced {} }
    piece = found else fail gone()
    if piece.size != count { panic("a piece isn't the size that was booked") }
    tasks.cancel_when(() => to.add_now(piece), () => stall.wait_until_in_the_way(audience))
    content.count_sent(with_piece + count)
    sent += count
  }
}

spec fn is_read_up_to(span: Span, end: Int) -> Bool {
  (Content.read.calls.size == 0 and end == span.first)
    or (last Content.read(_, _, first, count) returned _ and end == first + count)
}
