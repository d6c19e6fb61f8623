// Decides what one request gets: which edition, or when to try again.
import ./budget { Rate }
import ./catalog { Edition, Urgency, Version }
import ./ceiling { Ceiling }
import ./link
import ./streams { Sixteenths }

// The state of an audience's lane. `wait` is how long a piece that's booked now has to queue behind
// other content. Short replies are left out of it, so that they can't get anyone turned away.
// `fullness` is how many of its streams the audience holds, and is always 0 for responders.
pub data Lane { rate: Rate, wait: Duration, fullness: Sixteenths = 0 }

// The most time that a download of a richer edition should spend queuing behind others.
const patience = 30s

// A download gets in only while the queue and the streams that are held are under its limits.
pub data Limits { wait: Duration, fullness: Sixteenths }

// A download of several pieces rejoins the queue after each one, and keeps its stream for as long
// as its client takes to read it. So its limits are lower, or a few large files could shut out
// plain text for minutes. Even so, they're never below those of a less urgent notice.
table limits_of(urgency: Urgency, is_one_piece: Bool) -> Limits {
  :routine   | false => Limits { wait: 500ms, fullness: 11 }
  :routine   | true  => Limits { wait: 1s, fullness: 12 }
  :important | false => Limits { wait: 1s, fullness: 13 }
  :important | true  => Limits { wait: 2s, fullness: 14 }
  :critical  | false => Limits { wait: 2s, fullness: 15 }
  :critical  | true  => Limits { wait: 4s, fullness: 16 }
}

pub fn Lane.limits(self, urgency: Urgency, bytes: Int) -> Limits {
  limits_of(urgency, bytes <= link.piece_bytes(@rate))
}

pub fn Lane.admits(self, urgency: Urgency, bytes: Int) -> Bool {
  limits = @limits(urgency, bytes)
  @wait <= limits.wait and @fullness < limits.fullness
}

// How many downloads of one urgency may have a piece after their first in the queue. More than that
// can be under way after a cut in the budget, or when slow readers catch up. It's just enough to
// keep the queue over their own limit, so that no more like them get in meanwhile.
pub fn places_in_queue(urgency: Urgency, rate: Rate) -> Int {
  claim result * piece_time(rate).micros() > limits_of(urgency, false).wait.micros()

  (limits_of(urgency, false).wait + 100ms).micros() / piece_time(rate).micros()
}

fn piece_time(rate: Rate) -> Duration { link.airtime(link.piece_bytes(rate), rate) }

pub fn Lane.is_short_of_streams(self) -> Bool {
  // It's true just when some download would be turned away for want of a stream.
  claim result == any urgency in Urgency.all {
    @fullness >= limits_of(urgency, false).fullness
      or @fullness >= limits_of(urgency, true).fullness
  }

  @fullness >= limits_of(:routine, false).fullness
}

// What a request would have got in this lane shows whether a lack of streams held it back.
pub fn Lane.with_free_streams(self) -> Lane { Lane { ..self, fullness: 0 } }

fn Lane.has_room_for(self, urgency: Urgency, bytes: Int) -> Bool {
  @admits(urgency, bytes) and @wait * bytes.ceil_div(link.piece_bytes(@rate)) <= patience
}

// Returns the richest edition that's under the ceiling and that there's room for, or else the
// lightest. Returns none if the client has to retry.
pub fn choose(version: Version, ceiling: Ceiling, lane: Lane) -> Edition? {
  claim if result is some(chosen) { version.editions.has(chosen) }
  claim (result is none)
    == not version.editions.any(each => lane.admits(version.urgency, each.size))
  claim if result is some(chosen) {
    every other in version.editions {
      if other.size < chosen.size {
        ceiling.allows(chosen.size) and lane.has_room_for(version.urgency, chosen.size)
      }
    }
  }

  claim if result is some(chosen) {
    every other in version.editions {
      if ceiling.allows(other.size) and lane.has_room_for(version.urgency, other.size) {
        other.size <= chosen.size
      }
    }
  }

  lightest = try version.editions.min_by(each => each.size)
  if not lane.admits(version.urgency, lightest.size) { return none }
  fitting = version.editions.filter(
    each => ceiling.allows(each.size) and lane.has_room_for(version.urgency, each.size)
  )
  fitting.max_by(each => each.size) else lightest
}

// A superseded version queues no higher than its notice now ranks. `current` is none if the notice
// has been withdrawn.
pub fn resume_urgency(resumed: Version, current: Version?) -> Urgency {
  claim Int(result) == min(Int(resumed.urgency), Int(current?.urgency else :routine))

  now = current?.urgency else :routine
  if Int(now) < Int(resumed.urgency) { now } else { resumed.urgency }
}

// A resume can't step down, so it waits until its remaining `bytes` would get in as a new download.
// Otherwise anyone could get a map in a surge by asking for all but its first byte.
pub fn may_resume(version: Version, urgency: Urgency, bytes: Int, lane: Lane) -> Bool {
  is_light = version.editions.all(each => bytes <= each.size)
  if is_light { lane.admits(urgency, bytes) } else { lane.has_room_for(urgency, bytes) }
}

// Whatever their sizes, a notice isn't turned away while a less urgent one would get in.
pub proof fn urgent_notices_come_first(
  more: Version,
  less: Version,
  ceilings: (Ceiling, Ceiling),
  lane: Lane,
) {
  require Int(more.urgency) > Int(less.urgency), not more.editions.is_empty()

  claim if choose(less, ceilings.0, lane) is not none { choose(more, ceilings.1, lane) is not none }
}

// Nor is it turned away while any part of any version of a less urgent notice could be resumed.
pub proof fn urgent_notices_come_before_resumes(
  more: Version,
  less: Version,
  resumed: Version,
  bytes: Int,
  ceiling: Ceiling,
  lane: Lane,
) {
  require Int(more.urgency) > Int(less.urgency), not more.editions.is_empty()

  claim if may_resume(resumed, resume_urgency(resumed, less), bytes, lane) {
    choose(more, ceiling, lane) is not none
  }
}

// However many downloads of a notice stall, they leave a sixteenth of the streams to each more
// urgent one. Those of several pieces leave as much to plain text of their own urgency.
pub proof fn streams_are_left(lane: Lane, stalled: (Urgency, Int), wanted: (Urgency, Int)) {
  spec piece = link.piece_bytes(lane.rate)
  claim if Int(wanted.0) > Int(stalled.0)
      or (wanted.0 == stalled.0 and wanted.1 <= piece < stalled.1) {
    lane.limits(wanted.0, wanted.1).fullness > lane.limits(stalled.0, stalled.1).fullness
  }
}

spec fn time_in_places(urgency: Urgency, rate: Rate) -> Int {
  places_in_queue(urgency, rate) * piece_time(rate).micros()
}

// With all of their places taken, downloads under way leave room in the queue for each more urgent
// notice, and for plain text of their own urgency.
pub proof fn queue_is_left(rate: Rate) {
  spec routine = time_in_places(:routine, rate)
  spec up_to_important = routine + time_in_places(:important, rate)
  spec up_to_critical = up_to_important + time_in_places(:critical, rate)
  claim routine < limits_of(:routine, true).wait.micros()
    and routine < limits_of(:important, false).wait.micros()
  claim up_to_important < limits_of(:important, true).wait.micros()
    and up_to_important < limits_of(:critical, false).wait.micros()
  claim up_to_critical < limits_of(:critical, true).wait.micros()
}

// No edition is too large ever to be sent.
pub proof fn an_idle_lane_turns_nobody_away(version: Version, edition: Edition, rate: Rate) {
  require version.editions.has(edition)

  claim choose(version, Ceiling {}, Lane { rate, wait: 0s }) is some(chosen)
    and chosen.size >= edition.size
  claim every bytes in 1..=edition.size {
    every urgency: Urgency { may_resume(version, urgency, bytes, Lane { rate, wait: 0s }) }
  }
}
