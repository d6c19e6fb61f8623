import cores

test "cores that race for the last streams don't overrun the limit" {
  with Streams = Holders.new() {
    got = simulate(only: [], () => cores.map([1, 2, 3, 4], _ => {
      Streams.try_add(Notify.new(), 4, 32)
    }))

    expect got.count(has_one => has_one) == 2 and Streams.fullness(4) == 32
  }
}

test "a stream is held until its hold is dropped" {
  with Streams = Holders.new() {
    for _ in 0..3 {
      first = try_hold(2, 64)
      second = try_hold(2, 64)
      expect try_hold(2, 64) is none
      expect first is not none and second is not none
    }

    expect Streams.fullness(2) == 0
  }
}
