const limits = Budget { bytes_per_second: 10_000, responder_percent: 20 }

// Books the bytes, and returns how long they have to wait.
fn Lanes.queue(
  edit self,
  audience: Audience,
  kind: Kind,
  bytes: Booked,
  now: MonotonicTime,
) -> Duration {
  turn = @book(audience, kind, limits, bytes, now)
  @time_left(turn, now)
}

test "bookings queue up in their own lane, and idle time isn't saved up" {
  var lanes = Lanes.new()
  (kind, now) = (each(Kind.all), Clock.monotonic())
  expect lanes.queue(:public, kind, 800, now) == 0s
  expect lanes.queue(:public, kind, 8_000, now) == 1s
  expect lanes.queue(:responders, kind, 2_200, now) == 1s
  expect lanes.queue(:public, kind, 8_800, now + 1h) == 1s
}

test "content gets a third of the lane while short replies wait, and then all of it" {
  var lanes = Lanes.new()
  now = Clock.monotonic()
  expect lanes.queue(:public, :short, 800, now) == 0s
  short = lanes.book(:public, :short, limits, 32_000, now)
  expect lanes.time_left(short, now) == 4s
  expect lanes.queue(:public, :content, 8_000, now) == 3s
  last = lanes.book(:public, :content, limits, 16_000, now)
  expect lanes.time_left(last, now) == 7s
  expect lanes.time_left(short, now + 3s) == 3s
  expect lanes.time_left(last, now + 7s) == 0s
}

test "the stretch rises at once with the short replies' part of the lane, and falls slowly" {
  var lanes = Lanes.new()
  now = Clock.monotonic()
  expect lanes.stretch(:public, now) == 100
  _ = lanes.book(:public, :short, limits, 4_000, now)
  expect lanes.stretch(:public, now + 1s) == 200
  _ = lanes.book(:public, :short, limits, 8_000, now + 1s)
  expect lanes.stretch(:public, now + 2s) == 300 and lanes.stretch(:responders, now + 2s) == 100
  expect lanes.stretch(:public, now + 7s) == 250
  expect lanes.stretch(:public, now + 1m) == 100
}
