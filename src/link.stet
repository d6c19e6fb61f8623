// The outgoing link, as one lane for each audience. Before a piece of a response is sent, it books
// the time that it takes at its lane's rate, and it waits until the lane has given it that time. So
// replies take turns, and one whose client has stalled holds nobody up.
must not panic

import ./budget { Audience, Budget, Rate }

// A lane may use this much of its idle past. That makes up for timers that fire late, and lets a
// quiet service answer at once.
pub const credit = 100ms

pub const max_piece_bytes = 65_536

// A piece, and the headers that may go with it.
pub type Booked = Int where 0 <= it <= 2 * max_piece_bytes

// Each kind has its own line in a lane. Content is an edition or a list, and a short reply has
// neither. While both lines are waiting, content gets a third of the lane. That leaves it a quarter
// in real bytes, although headers are charged at a little over their size.
pub type Kind = content | short

// All the time that has ever been booked in a line, and how much of that it has been given.
type Line { booked: Duration = 0s, served: Duration = 0s }
  claim 0s <= @served <= @booked

fn Line.backlog(self) -> Duration { @booked - @served }

// The lane's time before `used_until` has been given out, or has gone unused for too long.
type Lines {
  content: Line = Line {},
  short: Line = Line {},
  used_until: MonotonicTime = MonotonicTime.distant_past(),
}

fn Lines.of(self, kind: Kind) -> edit Line {
  match kind {
    :content => @content
    :short => @short
  }
}

// Gives out the time that has passed.
fn Lines.serve(edit self, now: MonotonicTime) {
  spare = max(now - @used_until, 0s)
  for_short = min(@short.backlog(), max(spare / 3 * 2, spare - @content.backlog()))
  for_content = min(@content.backlog(), spare - for_short)
  @short.served += for_short
  @content.served += for_content
  @used_until = max(@used_until + for_short + for_content, now - credit)
}

pub type Lanes { public: Lines = Lines {}, responders: Lines = Lines {} }

pub locked port Link = Lanes { backlog, book, time_left }

pub fn Lanes.new() -> Lanes { Lanes {} }

fn Lanes.of(self, audience: Audience) -> edit Lines {
  match audience {
    :public => @public
    :responders => @responders
  }
}

// A piece takes at most 50 ms, so that a short notice isn't stuck for long behind a map.
pub fn piece_bytes(rate: Rate) -> Int { min(rate / 20, max_piece_bytes) }

pub fn airtime(bytes: Booked, rate: Rate) -> Duration {
  claim result.micros() * rate >= bytes * 1_000_000 > (result.micros() - 1) * rate

  (bytes * 1_000_000).ceil_div(rate) * 1us
}

// A place in a line. It comes when that line has been served `after` in all.
pub type Turn { audience: Audience, kind: Kind, after: Duration }

// Returns how long the line would take to clear if it had the lane to itself.
pub fn Lanes.backlog(edit self, audience: Audience, kind: Kind, now: MonotonicTime) -> Duration {
  edit lines = @of(audience)
  lines.serve(now)
  lines.of(kind).backlog()
}

// Returns the turn at which the bytes may be sent.
pub fn Lanes.book(
  edit self,
  audience: Audience,
  kind: Kind,
  limits: Budget,
  bytes: Booked,
  now: MonotonicTime,
) -> Turn {
  edit lines = @of(audience)
  lines.serve(now)
  lines.of(kind).booked += airtime(bytes, limits.rate(audience))
  Turn { audience, kind, after: lines.of(kind).booked }
}

// Returns 0s if the turn has come. Otherwise it's when to ask again, since what's booked later in
// the other line can put the turn off.
pub fn Lanes.time_left(edit self, turn: Turn, now: MonotonicTime) -> Duration {
  edit lines = @of(turn.audience)
  lines.serve(now)
  ahead = max(turn.after - lines.of(turn.kind).served, 0s)
  match turn.kind {
    :content => ahead + min(lines.short.backlog(), ahead * 2)
    :short => ahead + min(lines.content.backlog(), ahead / 2)
  }
}
