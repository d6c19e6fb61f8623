const limits = Budget { bytes_per_second: 10_000, responder_percent: 20 }

test "bookings queue up in their own lane, and idle time isn't saved up" {
  var lanes = Lanes.new()
  now = Clock.monotonic()
  expect lanes.book(:public, limits, 800, now) == now
  expect lanes.book(:public, limits, 8_000, now) == now + 1s
  expect lanes.book(:responders, limits, 2_200, now) == now + 1s
  expect lanes.book(:public, limits, 8_800, now + 1h) == now + 1h + 1s
}
