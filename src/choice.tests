import ./catalog { EditionSize }

fn version_of(urgency: Urgency, sizes: [EditionSize]) -> Version {
  editions =
    sizes.map(size => Edition { name: "e{size}", tag: "", media_type: "", size, sha256: "" })
  Version { title: "Leave now", urgency, editions }
}

// At this rate a piece is 5,000 bytes, so the editions take 20, 1 and 200 turns.
fn chosen_size(urgency: Urgency, wait: Duration) -> Int? {
  choose(
    version_of(urgency, [100_000, 900, 1_000_000]),
    Ceiling {},
    Lane { rate: 100_000, wait },
    Counts {},
  )?.size
}

test chosen_size {
  :routine, 150ms    => 1_000_000
  :routine, 151ms    => 100_000
  :routine, 501ms    => 900
  :routine, 1s       => 900
  :routine, 1001ms   => none
  :important, 2s     => 900
  :important, 2001ms => none
  :critical, 1500ms  => 100_000
  :critical, 1501ms  => 900
  :critical, 4s      => 900
  :critical, 4001ms  => none
}

fn gets_in(size: EditionSize, under_way: Size, wait: Duration) -> Bool {
  lane = Lane { rate: 100_000, wait }
  choose(version_of(:critical, [size]), Ceiling {}, lane, Counts { of_lightest: under_way })
    is not none
}

// A crowd for a large file leaves room for plain text, and any crowd leaves room for a few.
test gets_in {
  1_000_000, 8, 2s     => true
  1_000_000, 8, 2001ms => false
  1_000_000, 7, 4s     => true
  1_000_000, 0, 4001ms => false
  5_000, 8, 3900ms     => true
  5_000, 8, 3901ms     => false
  5_000, 7, 4s         => true
}

// This is the first budget's share, on which a piece is 43,750 bytes.
fn crowd_size_of(urgency: Urgency, size: EditionSize, stretch: Stretch) -> Int {
  Lane { rate: 875_000, wait: 0s, stretch }.crowd_size(version_of(urgency, [size, 3_000_000]))
}

test crowd_size_of {
  :critical, 43_750, 300  => 8
  :important, 43_750, 100 => 8
  :important, 43_750, 300 => 6
  :routine, 10_000, 300   => 8
  :routine, 43_750, 100   => 6
  :routine, 43_750, 300   => 2
  :routine, 43_751, 300   => 8
}

fn gets_to_resume(version: Version, bytes: Size, rivals: Int, wait: Duration) -> Bool {
  may_resume(version, Candidate { urgency: :critical, bytes, rivals }, Lane { rate: 100_000, wait })
}

test "in a crowd's queue, a few may have the lightest edition, or resume as much of a richer one" {
  version = version_of(:critical, [60_000, 1_000_000])
  lane = Lane { rate: 100_000, wait: 4s }
  expect choose(version, Ceiling {}, lane, Counts { of_lightest: 7 })?.size == 60_000
  expect gets_to_resume(version, 60_000, rivals: 7, 4s)
  expect not gets_to_resume(version, 60_001, rivals: 7, 4s)
  expect not gets_to_resume(version, 60_000, rivals: 8, 4s)
}

test "in a queue, the end of a map can be resumed but not most of it" {
  version = version_of(:critical, [900, 1_000_000])
  expect gets_to_resume(version, 150_000, rivals: 0, 1s)
  expect not gets_to_resume(version, 999_999, rivals: 0, 1s)
  expect gets_to_resume(version, 900, rivals: 0, 4s)
  expect not gets_to_resume(version, 900, rivals: 0, 4001ms)
}
