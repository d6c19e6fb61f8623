// Decides what one request gets: which edition, or when to try again.
import ./budget { Rate }
import ./catalog { Edition, Urgency, Version }
import ./ceiling { Ceiling }
import ./link

// The state of an audience's lane. `wait` is how long a piece that's booked now has to queue behind
// other content. Short replies are left out of it, so that they can't get anyone turned away.
pub data Lane { rate: Rate, wait: Duration }

// The most time that a download of a richer edition should spend queuing behind others.
const patience = 30s

// A download of several pieces rejoins the queue after each one. So it gets in only up to half of
// the limit, or a few large files could keep the queue full and shut out plain text for minutes.
// Each limit is twice the last, so that even then the more urgent notice comes first.
pub fn Lane.admits(self, urgency: Urgency, bytes: Int) -> Bool {
  limit = match urgency {
    :routine => 1s
    :important => 2s
    :critical => 4s
  }

  @wait <= if bytes <= link.piece_bytes(@rate) { limit } else { limit / 2 }
}

fn Lane.has_room_for(self, urgency: Urgency, bytes: Int) -> Bool {
  @admits(urgency, bytes) and @wait * bytes.ceil_div(link.piece_bytes(@rate)) <= patience
}

// Returns the richest edition that's under the ceiling and that there's room for, or else the
// lightest. Returns none if the client has to retry.
pub fn choose(version: Version, ceiling: Ceiling, lane: Lane) -> Edition? {
  claim if result is some(chosen) { version.editions.has(chosen) }
  claim (result is none)
    == not version.editions.any(each => lane.admits(version.urgency, each.size))
  claim if result is some(chosen) {
    every other in version.editions {
      if other.size < chosen.size {
        ceiling.allows(chosen.size) and lane.has_room_for(version.urgency, chosen.size)
      }
    }
  }

  claim if result is some(chosen) {
    every other in version.editions {
      if ceiling.allows(other.size) and lane.has_room_for(version.urgency, other.size) {
        other.size <= chosen.size
      }
    }
  }

  lightest = try version.editions.min_by(each => each.size)
  if not lane.admits(version.urgency, lightest.size) { return none }
  fitting = version.editions.filter(
    each => ceiling.allows(each.size) and lane.has_room_for(version.urgency, each.size)
  )
  fitting.max_by(each => each.size) else lightest
}

// A resume can't step down, so it waits until its remaining `bytes` would get in as a new download.
// Otherwise anyone could get a map in a surge by asking for all but its first byte.
pub fn may_resume(version: Version, bytes: Int, lane: Lane) -> Bool {
  is_light = version.editions.all(each => bytes <= each.size)
  if is_light {
    lane.admits(version.urgency, bytes)
  } else {
    lane.has_room_for(version.urgency, bytes)
  }
}

// Whatever their sizes, a notice isn't turned away while a less urgent one would get in.
pub proof fn urgent_notices_come_first(
  more: Version,
  less: Version,
  ceilings: (Ceiling, Ceiling),
  lane: Lane,
) {
  require Int(more.urgency) > Int(less.urgency), not more.editions.is_empty()

  claim if choose(less, ceilings.0, lane) is not none { choose(more, ceilings.1, lane) is not none }
}

// No edition is too large ever to be sent.
pub proof fn an_idle_lane_turns_nobody_away(version: Version, edition: Edition, rate: Rate) {
  require version.editions.has(edition)

  claim choose(version, Ceiling {}, Lane { rate, wait: 0s }) is some(chosen)
    and chosen.size >= edition.size
  claim every bytes in 1..=edition.size { may_resume(version, bytes, Lane { rate, wait: 0s }) }
}
