const sizes: Sizes = [100, 2_000, 30_000]

fn after_seconds(
  start: Ceiling,
  seconds: Int,
  affordable: EditionSize,
  comfortable: EditionSize,
) -> Ceiling {
  var ceiling = start
  for _ in 0..seconds { ceiling = ceiling.next(sizes, affordable, comfortable) }
  ceiling
}

test "it drops all the way at once, and climbs a step every 15 seconds" {
  dropped = after_seconds(Ceiling {}, 1, 100, 100)
  offers =
    [0, 14, 15, 29, 30].map(seconds => after_seconds(dropped, seconds, 30_000, 30_000).offer(sizes))
  expect offers == [100, 100, 2_000, 2_000, 30_000]
  expect after_seconds(dropped, 30, 30_000, 30_000) == Ceiling {}
}

test "one busy second starts the wait again" {
  almost = after_seconds(Ceiling { max_bytes: 100 }, 14, 30_000, 30_000)
  expect after_seconds(almost, 1, 2_000, 100) == Ceiling { max_bytes: 100 }
}

test "an edition that only just fits is kept, but isn't restored" {
  expect after_seconds(Ceiling {}, 100, 30_000, 2_000).offer(sizes) == 30_000
  expect after_seconds(Ceiling { max_bytes: 2_000 }, 100, 30_000, 2_000).offer(sizes) == 2_000
}

test "a ceiling from an earlier version still applies, and is lifted in time" {
  expect Ceiling { max_bytes: 50 }.offer(sizes) == 100
  expect after_seconds(Ceiling { max_bytes: 50 }, 15, 30_000, 30_000).offer(sizes) == 2_000
  expect after_seconds(Ceiling { max_bytes: 90_000 }, 15, 30_000, 30_000) == Ceiling {}
}
