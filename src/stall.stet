// Decides when a client who has stopped reading is cut off.
import tasks
import ./budget { Audience }
import ./lanes

// The system reports a client's progress in steps of up to 256 KB, so with much less than this, a
// phone that's reading steadily would look stalled.
const stall_time = 10s

// Returns when a client who still hasn't taken a piece has to give up their stream. That's only
// while streams are short, since on a bad connection they may yet come back.
pub fn wait_until_in_the_way(audience: Audience) {
  var pause = stall_time
  while tasks.sleep(pause) is :woke {
    if lanes.lane_of(audience).is_short_of_streams() { return }
    pause = 1s
  }
}
