// Decides what one request gets: which edition, or when to try again. Its language is settled by
// then. So each language is a notice of its own here, and a version has only that one's editions.
import ./budget { Rate }
import ./catalog { Edition, Urgency, Version }
import ./ceiling { Ceiling }
import ./link { Stretch }
import ./streams { Fullness }

// The state of an audience's lane. `wait` is how long a piece that comes now has to queue behind
// other content. Short replies only stretch it, so on their own they can't get anyone turned away.
// `fullness` is how many of its streams the audience holds, and is always 0 for responders.
pub data Lane { rate: Rate, wait: Duration, stretch: Stretch = 100, fullness: Fullness = 0 }

// An audience's downloads of one notice that are under way. The first are of one version's lightest
// edition, and the rest are of any other edition or version.
pub data Counts { of_lightest: Size = 0, of_others: Size = 0 }

// Returns how many count toward a crowd. Only its own can make one of the current version's
// lightest edition, and for any other they all do.
pub fn Counts.rivals(self, is_current_lightest: Bool) -> Int {
  if is_current_lightest { @of_lightest } else { @of_lightest + @of_others }
}

// A download that's asking to get in, for this many bytes of one of a version's editions.
pub data Candidate { urgency: Urgency, bytes: Size, rivals: Int }

// `version` is the current one.
pub fn new_download(version: Version, edition: Edition, counts: Counts) -> Candidate {
  claim result.urgency == version.urgency and result.bytes == edition.size
  claim result.rivals
    == counts.of_lightest + if is_light(version, edition.size) { 0 } else { counts.of_others }

  rivals = counts.rivals(is_light(version, edition.size))
  Candidate { urgency: version.urgency, bytes: edition.size, rivals }
}

// The most time that a download of a richer edition should spend queuing behind others.
const patience = 30s

// How far past the limit for large files their later pieces may fill the queue.
const places_margin = 100ms

// The most by which a crowd's plain text stops short of its limit. Downloads under way leave it no
// more room than this.
const longest_overrun = 100ms

// How readily a download gets in, among those of its urgency. Text is any file of one piece.
pub type Standing = large | text_for_crowd | large_for_few | text

// A light download is of no more than the lightest edition's size.
table standing_of(is_one_piece: Bool, has_crowd: Bool, is_light: Bool) -> Standing {
  true  | false | _    => :text
  true  | true  | _    => :text_for_crowd
  false | false | true => :large_for_few
  false | _     | _    => :large
}

// A download gets in only while the queue and the streams that are held are under its limits.
pub data Limits { wait: Duration, fullness: Fullness }

// A download of several pieces rejoins the queue after each one, and keeps its stream for as long
// as its client takes to read it. So its limits are lower, or a few large files could shut out
// plain text for minutes. Even so, they're never below those of a less urgent notice.
//
// A crowd fills the lane to its own limits, and takes each gap as soon as it opens. So those stop
// short of the limits for a notice that only a few are downloading.
pub table limits_of(urgency: Urgency, standing: Standing) -> Limits {
  :routine   | :large          => Limits { wait: 500ms, fullness: 44 }
  :routine   | :text_for_crowd => Limits { wait: 900ms, fullness: 46 }
  :routine   | :large_for_few  => Limits { wait: 1s, fullness: 47 }
  :routine   | :text           => Limits { wait: 1s, fullness: 48 }
  :important | :large          => Limits { wait: 1s, fullness: 52 }
  :important | :text_for_crowd => Limits { wait: 1900ms, fullness: 54 }
  :important | :large_for_few  => Limits { wait: 2s, fullness: 55 }
  :important | :text           => Limits { wait: 2s, fullness: 56 }
  :critical  | :large          => Limits { wait: 2s, fullness: 60 }
  :critical  | :text_for_crowd => Limits { wait: 3900ms, fullness: 62 }
  :critical  | :large_for_few  => Limits { wait: 4s, fullness: 63 }
  :critical  | :text           => Limits { wait: 4s, fullness: 64 }
}

pub fn Lane.is_one_piece(self, bytes: Int) -> Bool { link.is_one_piece(bytes, @rate) }

fn is_light(version: Version, bytes: Int) -> Bool {
  version.editions.all(each => bytes <= each.size)
}

// A notice has a crowd once it has this many downloads under way. Until then it has only a few.
// That's 8, unless fewer of its plain text would fill the part of the queue that large files leave.
// Its crowd would then never reach 8, and would take the room that's left for a few.
fn Lane.crowd_size(self, version: Version) -> Int {
  claim 1 <= result <= 8
  claim result == 8 or version.editions.any(each => each.size <= link.piece_bytes(@rate))

  size = version.lightest()?.size else return 8
  if not @is_one_piece(size) { return 8 }
  room = limits_of(version.urgency, :text_for_crowd).wait - time_for_places(version.urgency)
  room.micros().ceil_div(link.stretched(@text_airtime(size), @stretch).micros()).clamp(1, 8)
}

fn Lane.text_airtime(self, bytes: Size) -> Duration {
  require bytes <= link.piece_bytes(@rate)

  link.airtime(bytes + budget.header_bytes, @rate)
}

pub fn Lane.standing(self, version: Version, candidate: Candidate) -> Standing {
  claim (result is :text | :text_for_crowd) == (candidate.bytes <= link.piece_bytes(@rate))
  claim if candidate.rivals >= @crowd_size(version) {
    result is :large | :text_for_crowd
  } else {
    result is not :text_for_crowd
  }

  has_crowd = candidate.rivals >= @crowd_size(version)
  standing_of(@is_one_piece(candidate.bytes), has_crowd, is_light(version, candidate.bytes))
}

pub fn Lane.admits(self, version: Version, candidate: Candidate) -> Bool {
  standing = @standing(version, candidate)
  limits = limits_of(candidate.urgency, standing)
  overrun = if standing is :text_for_crowd { @overrun(candidate.bytes) } else { 0s }
  @wait + overrun <= limits.wait and @fullness < limits.fullness
}

// A file of one piece is sent whole, however long the stretch makes that. So a crowd's has to stop
// this much sooner, or it would take the room that's left for a few.
fn Lane.overrun(self, bytes: Size) -> Duration {
  require bytes <= link.piece_bytes(@rate)
  claim 0s <= result <= 100ms

  time = @text_airtime(bytes)
  min(link.stretched(time, @stretch) - time, longest_overrun)
}

// Returns how many bytes to send at a time, of a download of this size. A larger file's pieces
// shrink with the stretch, so that they take no more of the queue than on a quiet lane.
pub fn Lane.piece_of(self, size: Int) -> Int {
  if @is_one_piece(size) { size } else { (link.piece_bytes(@rate) * 100).ceil_div(@stretch) }
}

// How many downloads of one urgency may have a piece after their first in the queue. More than that
// can be under way after a cut in the budget, or when slow readers catch up. It's just enough to
// keep the queue over the limit for large files, so that no more of those get in meanwhile.
pub fn places_in_queue(urgency: Urgency, rate: Rate) -> Int {
  claim result * piece_time(rate).micros() > limits_of(urgency, :large).wait.micros()

  time_for_places(urgency).micros() / piece_time(rate).micros()
}

fn time_for_places(urgency: Urgency) -> Duration { limits_of(urgency, :large).wait + places_margin }

fn piece_time(rate: Rate) -> Duration { link.airtime(link.piece_bytes(rate), rate) }

pub fn Lane.is_short_of_streams(self) -> Bool {
  // It's true just when some download would be turned away for want of a stream.
  claim result == any urgency in Urgency.all {
    any standing in Standing.all { @fullness >= limits_of(urgency, standing).fullness }
  }

  @fullness >= limits_of(:routine, :large).fullness
}

// What a request would have got in this lane shows whether a lack of streams held it back.
pub fn Lane.with_free_streams(self) -> Lane { Lane { ..self, fullness: 0 } }

fn Lane.has_room_for(self, version: Version, candidate: Candidate) -> Bool {
  @admits(version, candidate)
    and @wait * candidate.bytes.ceil_div(link.piece_bytes(@rate)) <= patience
}

// Returns the richest edition that's under the ceiling and that there's room for, or else the
// lightest. Returns none if the client has to retry.
pub fn choose(version: Version, ceiling: Ceiling, lane: Lane, counts: Counts) -> Edition? {
  claim if result is some(chosen) { version.editions.has(chosen) }
  claim (result is none)
    == not version.editions.any(each => lane.admits(version, new_download(version, each, counts)))
  claim if result is some(chosen) {
    every other in version.editions {
      if other.size < chosen.size {
        ceiling.allows(chosen.size)
          and lane.has_room_for(version, new_download(version, chosen, counts))
      }
    }
  }

  claim if result is some(chosen) {
    every other in version.editions {
      if ceiling.allows(other.size)
          and lane.has_room_for(version, new_download(version, other, counts)) {
        other.size <= chosen.size
      }
    }
  }

  lightest = try version.lightest()
  if not lane.admits(version, new_download(version, lightest, counts)) { return none }
  fitting = version.editions.filter(each => {
    ceiling.allows(each.size) and lane.has_room_for(version, new_download(version, each, counts))
  })

  fitting.max_by(each => each.size) else lightest
}

// A superseded version queues no higher than its notice now ranks. `current` is none if the notice
// has been withdrawn.
pub fn resume_urgency(resumed: Version, current: Version?) -> Urgency {
  claim Int(result) == min(Int(resumed.urgency), Int(current?.urgency else :routine))

  resumed.urgency.at_most(current?.urgency else :routine)
}

// A resume can't step down, so it waits until its remaining bytes would get in as a new download.
// Otherwise anyone could get a map in a surge by asking for all but its first byte.
pub fn may_resume(version: Version, rest: Candidate, lane: Lane) -> Bool {
  if is_light(version, rest.bytes) {
    lane.admits(version, rest)
  } else {
    lane.has_room_for(version, rest)
  }
}

// Whatever their sizes and their crowds, a notice isn't turned away while a less urgent one would
// get in.
pub proof fn urgent_notices_come_first(
  more: Version,
  less: Version,
  ceilings: (Ceiling, Ceiling),
  lane: Lane,
  counts: (Counts, Counts),
) {
  require Int(more.urgency) > Int(less.urgency), not more.editions.is_empty()

  claim if choose(less, ceilings.0, lane, counts.0) is not none {
    choose(more, ceilings.1, lane, counts.1) is not none
  }
}

// Nor is it turned away while any part of any version of a less urgent notice could be resumed.
pub proof fn urgent_notices_come_before_resumes(
  more: Version,
  less: Version,
  resumed: Version,
  rest: Candidate,
  ceiling: Ceiling,
  lane: Lane,
  counts: Counts,
) {
  require Int(more.urgency) > Int(less.urgency), not more.editions.is_empty()
  require rest.urgency == resume_urgency(resumed, less)

  claim if may_resume(resumed, rest, lane) { choose(more, ceiling, lane, counts) is not none }
}

// Whatever their sizes, a crowd for one notice is turned away well before an equally urgent notice
// whose lightest edition only a few are downloading. `after` is the lane once the last of the
// crowd has got in. Each pair has the crowd's, and then the other notice's.
pub proof fn a_crowd_leaves_room(
  crowded: Version,
  other: Version,
  counts: (Counts, Counts),
  resumes: (Candidate, Candidate),
  ceiling: Ceiling,
  before: Lane,
  after: Lane,
) {
  require crowded.urgency == other.urgency, not other.editions.is_empty()
  require resumes.0.urgency == crowded.urgency, resumes.1.urgency == other.urgency
  require min(counts.0.of_lightest, resumes.0.rivals) >= before.crowd_size(crowded)
  require max(counts.1.of_lightest, resumes.1.rivals) < after.crowd_size(other)
  require after.wait <= before.wait + 100ms, after.fullness <= before.fullness + 1

  claim if choose(crowded, ceiling, before, counts.0) is not none
      or may_resume(crowded, resumes.0, before) {
    choose(other, ceiling, after, counts.1) is not none
      and (other.editions.any(each => each.size < resumes.1.bytes)
        or may_resume(other, resumes.1, after))
  }
}

// However many downloads of its other editions and versions are under way, a notice is turned away
// only where it would be without them.
pub proof fn other_downloads_shut_nobody_out(
  version: Version,
  ceiling: Ceiling,
  lane: Lane,
  counts: Counts,
  of_others: Size,
) {
  claim if choose(version, ceiling, lane, counts) is not none {
    choose(version, ceiling, lane, Counts { ..counts, of_others }) is not none
  }
}

// How few are downloading a notice makes no difference to a richer edition of several pieces.
pub proof fn richer_editions_keep_their_limits(version: Version, richer: Candidate, lane: Lane) {
  require richer.bytes > link.piece_bytes(lane.rate)
  require version.editions.any(each => each.size < richer.bytes)

  claim lane.standing(version, richer) is :large
}

// However many downloads stall, they leave a sixteenth of the streams to each more urgent notice.
// Those of several pieces leave as much to plain text of their own urgency, or a 64th if they're
// spread over many notices.
pub proof fn streams_are_left(stalled: (Urgency, Standing), wanted: (Urgency, Standing)) {
  spec left = limits_of(wanted.0, wanted.1).fullness - limits_of(stalled.0, stalled.1).fullness
  claim if Int(wanted.0) > Int(stalled.0) { left >= 4 }
  claim if wanted.0 == stalled.0 and stalled.1 is :large {
    (wanted.1 is not :text or left >= 4) and (wanted.1 is not :text_for_crowd or left >= 2)
  }

  claim if wanted == (stalled.0, :text) and stalled.1 is :large_for_few { left >= 1 }
}

spec fn time_in_places(urgency: Urgency, rate: Rate) -> Int {
  places_in_queue(urgency, rate) * piece_time(rate).micros()
}

// With all of their places taken, downloads under way leave room in the queue for each more urgent
// notice, and for plain text of their own urgency, even with the longest overrun.
pub proof fn queue_is_left(rate: Rate) {
  spec routine = time_in_places(:routine, rate)
  spec up_to_important = routine + time_in_places(:important, rate)
  spec up_to_critical = up_to_important + time_in_places(:critical, rate)
  spec overrun = 100ms.micros()
  claim routine + overrun <= limits_of(:routine, :text_for_crowd).wait.micros()
    and routine < limits_of(:important, :large).wait.micros()
  claim up_to_important + overrun <= limits_of(:important, :text_for_crowd).wait.micros()
    and up_to_important < limits_of(:critical, :large).wait.micros()
  claim up_to_critical + overrun <= limits_of(:critical, :text_for_crowd).wait.micros()
}

// No edition is too large ever to be sent.
pub proof fn an_idle_lane_turns_nobody_away(version: Version, edition: Edition, rate: Rate) {
  require version.editions.has(edition)

  spec idle = Lane { rate, wait: 0s }
  claim choose(version, Ceiling {}, idle, Counts {}) is some(chosen) and chosen.size >= edition.size
  claim every bytes in 1..=edition.size {
    every urgency: Urgency {
      may_resume(version, Candidate { urgency, bytes, rivals: 0 }, idle)
    }
  }
}
