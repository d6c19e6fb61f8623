import ./catalog { EditionSize }

fn version_of(urgency: Urgency, sizes: [EditionSize]) -> Version {
  editions =
    sizes.map(size => Edition { name: "e{size}", tag: "", media_type: "", size, sha256: "" })
  Version { title: "Leave now", urgency, editions }
}

// At this rate a piece is 5,000 bytes, so the editions take 20, 1 and 200 turns.
fn chosen_size(urgency: Urgency, wait: Duration) -> Int? {
  choose(
    version_of(urgency, [100_000, 900, 1_000_000]),
    Ceiling {},
    Lane { rate: 100_000, wait },
  )?.size
}

test chosen_size {
  :routine, 150ms    => 1_000_000
  :routine, 151ms    => 100_000
  :routine, 501ms    => 900
  :routine, 1s       => 900
  :routine, 1001ms   => none
  :important, 2s     => 900
  :important, 2001ms => none
  :critical, 1500ms  => 100_000
  :critical, 1501ms  => 900
  :critical, 4s      => 900
  :critical, 4001ms  => none
}

test "a notice with only a large edition leaves room in the queue for plain text" {
  only_map = version_of(:critical, [1_000_000])
  expect choose(only_map, Ceiling {}, Lane { rate: 100_000, wait: 2s }) is not none
  expect choose(only_map, Ceiling {}, Lane { rate: 100_000, wait: 2001ms }) is none
}

test "in a queue, the end of a map can be resumed but not most of it" {
  version = version_of(:critical, [900, 1_000_000])
  expect may_resume(version, :critical, 150_000, Lane { rate: 100_000, wait: 1s })
  expect not may_resume(version, :critical, 999_999, Lane { rate: 100_000, wait: 1s })
  expect may_resume(version, :critical, 900, Lane { rate: 100_000, wait: 4s })
  expect not may_resume(version, :critical, 900, Lane { rate: 100_000, wait: 4001ms })
}
