// Counts the server's streams that the public holds for downloads and lists. A client keeps its
// stream while it waits, or if it reads slowly, so they can run out while the link is idle.
import error
import tasks { Notify }
import server/http { Request }
import ./budget { Audience }
import ./link { Kind }

// A client keeps one of the server's streams while it waits, or if it stops reading. So the public
// may hold only half of those for content, and 3/8 for short replies, and the rest are always there
// for responders.
pub fn for_public(kind: Kind) -> Size {
  all = (http.capacity() else panic("the server isn't running")).max_long_running
  match kind {
    :content => all / 2
    :short => all * 3 / 8
  }
}

// A part of the streams that the public may hold for content, in 64ths.
pub type Fullness = Int where 0 <= it <= 64

pub type Holders { keys: Set<Notify> = Set() }

pub locked port Streams = Holders { fullness, try_add, remove }

pub fn Holders.new() -> Holders { Holders {} }

// Returns how much of `capacity` is held, rounded down.
pub fn Holders.fullness(self, capacity: Size) -> Fullness {
  claim every limit in 1..=64 { (result < limit) == (@keys.size * 64 < capacity * limit) }

  if @keys.size >= capacity { 64 } else { @keys.size * 64 / capacity }
}

// Returns false if `limit` is already held.
pub fn Holders.try_add(edit self, key: Notify, capacity: Size, limit: Fullness) -> Bool {
  claim result == ((old self).fullness(capacity) < limit)
  claim if result { @keys.has(key) and @keys.size <= capacity } else { @keys == old @keys }

  if @fullness(capacity) >= limit { return false }
  @keys.add(key)
  true
}

pub fn Holders.remove(edit self, key: Notify) { _ = @keys.swap_remove(key) }

// One stream, which is given back when this is dropped, however the request ends.
unique type Hold { key: Notify } cleanup Streams.remove(key)

fn try_hold(capacity: Size, limit: Fullness) -> Hold? {
  hold = Hold { key: Notify.new() }
  if Streams.try_add(hold.key, capacity, limit) { hold } else { none }
}

// Send a download or a list inside this. Returns none, without calling `respond`, if other requests
// have taken the streams up to `limit` since the lane was read.
pub fn try_with_stream<T>(
  request: Request,
  audience: Audience,
  limit: Fullness,
  respond: fn() -> T fails error.Error,
) -> T? {
  claim if succeeds and audience is :responders { result is not none }
  claim before try_hold(_, held_under) { held_under == limit } except [respond]

  if audience is :responders or request.method == "HEAD" { return some(respond()) }
  _hold = try_hold(for_public(:content), limit) else return none
  some(respond())
}
