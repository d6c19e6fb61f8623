// The small part of each share that lists may take however busy their line is. It lets some people
// find a notice in a surge, and adds little to the wait for a retry reply.
import ./budget { Audience, Rate }

const one_part_in = 24

// This many seconds' allowance may be spent at once.
const burst = 2s

// What has been spent is paid off at `paid_at`, if the share stays at `rate`.
data Account { rate: Rate? = none, paid_at: MonotonicTime = MonotonicTime.distant_past() }

pub type Accounts { by_audience: [Account; 2] = [Account {}, Account {}] }

pub locked port Allowance = Accounts { try_spend }

pub fn Accounts.new() -> Accounts { Accounts {} }

// Returns false if the audience's lists have had their part. A new budget starts afresh.
pub fn Accounts.try_spend(
  edit self,
  audience: Audience,
  rate: Rate,
  bytes: Size,
  now: MonotonicTime,
) -> Bool {
  edit account = @by_audience[Int(audience)]
  from = if account.rate == rate { max(account.paid_at, now) } else { now }
  if from > now + burst { return false }
  airtime = (bytes * 1_000_000).ceil_div(rate) * 1us
  account = Account { rate, paid_at: from + airtime * one_part_in }
  true
}

test "a flood gets a 24th of its own share, and a new budget isn't held to the last one's debt" {
  var accounts = Accounts.new(), spent = 0
  began = Clock.monotonic()
  for ms in 0..20_000 {
    if accounts.try_spend(:public, 24_000, 100, began + ms * 1ms) { spent += 100 }
  }

  expect spent == (20 + 2) * 1_000
  expect accounts.try_spend(:responders, 24_000, 100_000, began)
  expect not accounts.try_spend(:responders, 24_000, 100, began + 1m)
  expect accounts.try_spend(:responders, 48_000, 100, began + 1m)
}
