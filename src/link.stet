// The outgoing link, as one lane for each audience. Before a piece of a response is sent, it books
// the time that it takes at its lane's rate, and it waits until that time is over. So downloads
// take turns, and one whose client has stalled holds nobody up.
must not panic

import ./budget { Audience, Budget, Rate }

// A lane may book this far into its idle past. That makes up for timers that fire late, and lets a
// quiet service answer at once.
pub const credit = 100ms

pub const max_piece_bytes = 65_536

// A piece, and the headers that may go with it.
pub type Booked = Int where 0 <= it <= 2 * max_piece_bytes

// Each field is when that lane's last booking ends.
pub type Lanes {
  public: MonotonicTime = MonotonicTime.distant_past(),
  responders: MonotonicTime = MonotonicTime.distant_past(),
}

pub locked port Link = Lanes { book, wait }

pub fn Lanes.new() -> Lanes { Lanes {} }

// A piece takes at most 50 ms, so that a short notice isn't stuck for long behind a map.
pub fn piece_bytes(rate: Rate) -> Int { min(rate / 20, max_piece_bytes) }

pub fn airtime(bytes: Booked, rate: Rate) -> Duration {
  claim result.micros() * rate >= bytes * 1_000_000 > (result.micros() - 1) * rate

  (bytes * 1_000_000).ceil_div(rate) * 1us
}

fn Lanes.free_at(self, audience: Audience) -> MonotonicTime {
  match audience {
    :public => @public
    :responders => @responders
  }
}

// Returns how long a piece that's booked now has to queue behind the others.
pub fn Lanes.wait(self, audience: Audience, now: MonotonicTime) -> Duration {
  max(@free_at(audience) - now, 0s)
}

// Returns when the bytes may be sent.
pub fn Lanes.book(
  edit self,
  audience: Audience,
  limits: Budget,
  bytes: Booked,
  now: MonotonicTime,
) -> MonotonicTime {
  // A turn depends only on its own lane, and leaves the other as it was.
  claim result
    == max((old self).free_at(audience), now - credit) + airtime(bytes, limits.rate(audience))
  claim @free_at(audience) == result
  claim every other: Audience {
    other == audience or @free_at(other) == (old self).free_at(other)
  }

  turn = max(@free_at(audience), now - credit) + airtime(bytes, limits.rate(audience))
  match audience {
    :public => @public = turn
    :responders => @responders = turn
  }

  turn
}

pub data Booking { audience: Audience, bytes: Booked, at: MonotonicTime }

// Whatever is booked from `from` on, the public's turns up to `until` add up to no more than its
// share of that time and the credit. This only states the rule, and the server doesn't call it.
pub fn public_keeps_to_its_share(
  start: Lanes,
  limits: Budget,
  bookings: [Booking],
  from: MonotonicTime,
  until: MonotonicTime,
) -> ProofOnly<Bool> {
  require from <= until < MonotonicTime.distant_future(), bookings.all(each => each.at >= from)
  claim result

  spec rate = limits.rate(:public)
  spec var sent = 0
  spec var micros_booked = 0
  var lanes = copy start
  for booking in bookings {
    invariant sent * 1_000_000 <= micros_booked * rate
    invariant micros_booked == 0
      or micros_booked <= (min(lanes.public, until) - (from - credit)).micros()

    turn = lanes.book(booking.audience, limits, booking.bytes, booking.at)
    spec counts = booking.audience is :public and turn <= until
    spec sent += if counts { booking.bytes } else { 0 }
    spec micros_booked += if counts { airtime(booking.bytes, rate).micros() } else { 0 }
  }

  proof_only(sent * 1_000_000 <= (until - from + credit).micros() * rate)
}
