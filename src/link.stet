// The outgoing link, as one lane for each audience. Before a piece of a response is sent, it books
// the time that it takes at its lane's rate, and it waits until the lane has given it that time. So
// replies take turns, and one whose client has stalled holds nobody up.
must not panic

import ./budget { Audience, Budget, Rate }

// A lane may use this much of its idle past. That makes up for timers that fire late, and lets a
// quiet service answer at once.
pub const credit = 100ms

pub const max_piece_bytes = 65_536

// A piece, and the headers that may go with it.
pub type Booked = Int where 0 <= it <= 2 * max_piece_bytes

// Each kind has its own line in a lane. Content is an edition, and lists wait with the short
// replies. While both lines are waiting, content gets a third of the lane. That leaves it a quarter
// in real bytes, although headers are charged at a little over their size.
pub type Kind = content | short

// All the time that has ever been booked in a line, and how much of that it has been given.
type Line { booked: Duration = 0s, served: Duration = 0s }
  claim 0s <= @served <= @booked

fn Line.backlog(self) -> Duration { @booked - @served }

// How long content takes, as a percentage of its airtime, since short replies take the rest.
pub type Stretch = Int where 100 <= it <= 300

// The stretch that was measured at `at`, when the short line had been given `short_served` in all.
type Gauge {
  stretch: Stretch = 100,
  at: MonotonicTime = MonotonicTime.distant_past(),
  short_served: Duration = 0s,
}

// The lane's time before `used_until` has been given out, or has gone unused for too long.
type Lines {
  content: Line = Line {},
  short: Line = Line {},
  used_until: MonotonicTime = MonotonicTime.distant_past(),
  gauge: Gauge = Gauge {},
}

fn Lines.of(self, kind: Kind) -> edit Line {
  match kind {
    :content => @content
    :short => @short
  }
}

// Gives out the time that has passed.
fn Lines.serve(edit self, now: MonotonicTime) {
  // However many short replies are waiting, content gets a third of the time, or all that it needs.
  claim @content.backlog() == 0s
    or 3 * (@content.served - old @content.served).micros() >= (now - old @used_until).micros()

  // No time goes unused while either line is waiting.
  claim @used_until >= now or (@content.backlog() == 0s and @short.backlog() == 0s)

  spare = max(now - @used_until, 0s)
  for_short = min(@short.backlog(), max(spare / 3 * 2, spare - @content.backlog()))
  for_content = min(@content.backlog(), spare - for_short)
  @short.served += for_short
  @content.served += for_content
  @used_until = max(@used_until + for_short + for_content, now - credit)
}

pub type Lanes { public: Lines = Lines {}, responders: Lines = Lines {} }

pub locked port Link = Lanes { backlog, stretch, book, time_left }

pub fn Lanes.new() -> Lanes { Lanes {} }

fn Lanes.of(self, audience: Audience) -> edit Lines {
  match audience {
    :public => @public
    :responders => @responders
  }
}

// A piece takes at most 50 ms, so that a short notice isn't stuck for long behind a map.
pub fn piece_bytes(rate: Rate) -> Int { min(rate / 20, max_piece_bytes) }

pub fn is_one_piece(bytes: Int, rate: Rate) -> Bool { bytes <= piece_bytes(rate) }

pub fn airtime(bytes: Booked, rate: Rate) -> Duration {
  claim result.micros() * rate >= bytes * 1_000_000 > (result.micros() - 1) * rate

  (bytes * 1_000_000).ceil_div(rate) * 1us
}

pub fn stretched(time: Duration, stretch: Stretch) -> Duration { time * stretch / 100 }

// A place in a line. It comes when that line has been served `after` in all.
pub type Turn { audience: Audience, kind: Kind, after: Duration }

// Returns how long the line would take to clear if it had the lane to itself.
pub fn Lanes.backlog(edit self, audience: Audience, kind: Kind, now: MonotonicTime) -> Duration {
  claim audience is :responders or @responders == old @responders

  edit lines = @of(audience)
  lines.serve(now)
  lines.of(kind).backlog()
}

// It's measured over a second or more, so that one short reply makes little difference. It rises at
// once, and falls by only 10 a second. A queue that grew back any faster would have no room for a
// while afterward, which would bring a new flood of retry replies, and so on without end.
pub fn Lanes.stretch(edit self, audience: Audience, now: MonotonicTime) -> Stretch {
  claim audience is :responders or @responders == old @responders

  edit lines = @of(audience)
  lines.serve(now)
  elapsed = (now - lines.gauge.at).ms()
  if elapsed >= 1_000 {
    for_short = (lines.short.served - lines.gauge.short_served).ms()

    // Content is sure of a third, even if short replies have had more while it didn't need that.
    measured = (elapsed * 100 / max(elapsed - for_short, 1)).clamp(100, 300)
    stretch = max(measured, lines.gauge.stretch - elapsed / 100)
    lines.gauge = Gauge { stretch, at: now, short_served: lines.short.served }
  }

  lines.gauge.stretch
}

// Returns the turn at which the bytes may be sent.
pub fn Lanes.book(
  edit self,
  audience: Audience,
  kind: Kind,
  limits: Budget,
  bytes: Booked,
  now: MonotonicTime,
) -> Turn {
  claim every other: Audience { other == audience or @of(other) == (old self).of(other) }
  claim result.audience == audience and result.kind == kind
  claim result.after
    == (old self).of(audience).of(kind).booked + airtime(bytes, limits.rate(audience))

  edit lines = @of(audience)
  lines.serve(now)
  lines.of(kind).booked += airtime(bytes, limits.rate(audience))
  Turn { audience, kind, after: lines.of(kind).booked }
}

// Returns 0s if the turn has come. Otherwise it's when to ask again, since what's booked later in
// the other line can put the turn off.
pub fn Lanes.time_left(edit self, turn: Turn, now: MonotonicTime) -> Duration {
  claim (result == 0s) == (turn.after <= @of(turn.audience).of(turn.kind).served)
  claim turn.audience is :responders or @responders == old @responders

  edit lines = @of(turn.audience)
  lines.serve(now)
  ahead = max(turn.after - lines.of(turn.kind).served, 0s)
  match turn.kind {
    :content => ahead + min(lines.short.backlog(), ahead * 2)
    :short => ahead + min(lines.content.backlog(), ahead / 2)
  }
}

// The rest only states the rules, and the server doesn't call it.

// `limits` is the budget at the time.
pub data Booking {
  audience: Audience,
  kind: Kind,
  limits: Budget,
  bytes: Booked,
  at: MonotonicTime,
}

// A responder waits just as long, whatever is in the public's lane.
pub fn responders_never_wait_for_the_public(
  quiet: Lanes,
  busy: Lanes,
  booking: Booking,
  now: MonotonicTime,
) -> ProofOnly<Bool> {
  require quiet.responders == busy.responders
  claim result

  var first = copy quiet, second = copy busy
  first_turn = first.book(:responders, booking.kind, booking.limits, booking.bytes, booking.at)
  second_turn = second.book(:responders, booking.kind, booking.limits, booking.bytes, booking.at)
  first_wait = first.time_left(first_turn, now)
  second_wait = second.time_left(second_turn, now)
  proof_only(first_wait == second_wait and first.responders == second.responders)
}

// Whatever is booked from `from` on, the public's turns that have come by `until` take no more than
// that time and the credit, each at the share that it was booked under. So they fit in `rate`, if
// that's the most that the share has been. Those are the turns up to `last_content` and
// `last_short`. Asking about a turn changes a lane just as booking 0 bytes does.
pub fn public_keeps_to_its_share(
  start: Lanes,
  rate: Rate,
  bookings: [Booking],
  from: MonotonicTime,
  until: MonotonicTime,
  last_content: Duration,
  last_short: Duration,
) -> ProofOnly<Bool> {
  require from <= until, start.public.used_until <= until
  require bookings.all(each => from <= each.at <= until and each.limits.rate(:public) <= rate)
  require last_content < forever, last_short < forever
  claim result

  spec content_before = start.public.content.booked.micros()
  spec short_before = start.public.short.booked.micros()
  spec var sent = 0
  spec var content_micros = 0
  spec var short_micros = 0
  var lanes = copy start
  for booking in bookings {
    invariant sent * 1_000_000 <= (content_micros + short_micros) * rate
    invariant 0
      <= content_micros
      <= max(min(lanes.public.content.booked, last_content).micros() - content_before, 0)
    invariant 0
      <= short_micros
      <= max(min(lanes.public.short.booked, last_short).micros() - short_before, 0)
    invariant lanes.public.content.booked.micros() >= content_before
      and lanes.public.short.booked.micros() >= short_before
    invariant lanes.public.used_until <= until
    invariant lanes.public == start.public
      or max(lanes.public.content.served.micros() - content_before, 0)
          + max(lanes.public.short.served.micros() - short_before, 0)
        <= (lanes.public.used_until - from).micros() + credit.micros()

    turn = lanes.book(booking.audience, booking.kind, booking.limits, booking.bytes, booking.at)
    spec last = if booking.kind is :content { last_content } else { last_short }
    spec counts = booking.audience is :public and turn.after <= last
    spec micros = if counts {
      airtime(booking.bytes, booking.limits.rate(:public)).micros()
    } else {
      0
    }

    spec sent += if counts { booking.bytes } else { 0 }
    spec content_micros += if booking.kind is :content { micros } else { 0 }
    spec short_micros += if booking.kind is :short { micros } else { 0 }
  }

  have_come =
    last_content <= lanes.public.content.served and last_short <= lanes.public.short.served
  spec allowed = (until - from).micros() + credit.micros()
  proof_only(
    not have_come
      or (content_micros + short_micros <= allowed and sent * 1_000_000 <= allowed * rate)
  )
}
