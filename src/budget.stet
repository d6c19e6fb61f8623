// How many bytes the service may send, and how those are split.
import json { Json }

pub type Audience = public | responders
pub Audience is Json

pub type BytesPerSecond = Int where 10_000 <= it <= 100_000_000_000
pub type Percent = Int where 1 <= it <= 99

// One audience's share, in bytes a second.
pub type Rate = Int where 100 <= it <= 100_000_000_000

pub data Budget is Json { bytes_per_second: BytesPerSecond, responder_percent: Percent }

// A 10 Mbit/s link, until an operator says otherwise.
pub const initial = Budget { bytes_per_second: 1_250_000, responder_percent: 30 }

// What a plan allows for a download's headers, which can outweigh a notice in plain text. What a
// reply is really charged for them comes from src/wire.stet.
pub const header_bytes = 512

pub fn Budget.rate(self, audience: Audience) -> Rate {
  reserved = (@bytes_per_second * @responder_percent).ceil_div(100)
  match audience {
    :public => @bytes_per_second - reserved
    :responders => reserved
  }
}

// The two shares make up the budget, and rounding never takes from the responders'.
pub proof fn responders_get_their_percent(budget: Budget) {
  claim budget.rate(:public) + budget.rate(:responders) == budget.bytes_per_second
  claim budget.rate(:responders) * 100 >= budget.bytes_per_second * budget.responder_percent
}

expect initial.rate(:public) == 875_000
expect Budget { bytes_per_second: 10_001, responder_percent: 99 }.rate(:responders) == 9_901
