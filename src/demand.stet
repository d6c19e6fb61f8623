// Counts the recent requests for each notice, and once a second moves the ceilings to suit them.
// It's all in memory, so that a slow or full disk can't stop the service from stepping down.
import json { Json }
import shared_state { SharedState, Table, Visitor }
import ./budget { Audience }
import ./ceiling { Ceiling }
import ./plan { Load }
import ./state { State }

pub const window_seconds = 30

// A richer edition comes back only if demand for it would fit in this much of the share.
const comfortable_percent = 75

// How a request was answered. A lighter edition is due to the ceiling, which follows demand, or to
// the queue at that moment.
pub type Outcome = richest | lighter_for_demand | lighter_for_queue | resumed | told_to_retry

pub data Tally is Json {
  richest: Size = 0,
  lighter_for_demand: Size = 0,
  lighter_for_queue: Size = 0,
  resumed: Size = 0,
  told_to_retry: Size = 0,
}

pub fn Tally.requests(self) -> Size {
  @richest + @lighter_for_demand + @lighter_for_queue + @resumed + @told_to_retry
}

fn Tally.count(edit self, outcome: Outcome) {
  match outcome {
    :richest => @richest += 1
    :lighter_for_demand => @lighter_for_demand += 1
    :lighter_for_queue => @lighter_for_queue += 1
    :resumed => @resumed += 1
    :told_to_retry => @told_to_retry += 1
  }
}

fn sum_of(tallies: [Tally]) -> Tally {
  Tally {
    richest: tallies.sum(each => each.richest),
    lighter_for_demand: tallies.sum(each => each.lighter_for_demand),
    lighter_for_queue: tallies.sum(each => each.lighter_for_queue),
    resumed: tallies.sum(each => each.resumed),
    told_to_retry: tallies.sum(each => each.told_to_retry),
  }
}

// An audience and the name of a notice.
pub data Topic { audience: Audience, name: Text }

type Watch {
  this_second: Tally = Tally {},
  past_seconds: List<Tally> = [],
  ceiling: Ceiling = Ceiling {},
}

// A topic is watched while it has recent requests or a ceiling.
pub type Demand {
  watches: Table<Topic, Watch> = Table(),
  // How long each audience's share would take to give every recent request its lightest edition.
  seconds_to_clear: [Int; 2] = [0, 0],
}

pub locked port Traffic = SharedState<Demand>

pub fn new() -> SharedState<Demand> { shared_state.new(Demand {}, Demand.visit_tables) }

fn Demand.visit_tables(edit self, edit visitor: Visitor) { @watches.visit(edit visitor) }

pub fn Demand.count(edit self, topic: Topic, outcome: Outcome) {
  @watches.get_or_insert(topic, Watch {}).this_second.count(outcome)
}

pub fn Demand.ceiling(self, topic: Topic) -> Ceiling {
  @watches.get(topic)?.ceiling else Ceiling {}
}

pub fn Demand.time_to_clear(self, audience: Audience) -> Duration {
  @seconds_to_clear[Int(audience)] * 1s
}

// Returns each of the audience's watched notices, with its requests in the last window.
pub fn Demand.recent(self, audience: Audience) -> List<(Topic, Tally)> {
  @topics_of(audience).map(topic => (topic, sum_of(@watches.at(topic).past_seconds)))
}

fn Demand.topics_of(self, audience: Audience) -> List<Topic> {
  @watches.keys_where((topic, _) => topic.audience == audience).sorted_by(topic => topic.name[..])
}

// Call this once a second.
pub fn Demand.review(edit self, state: State) {
  @watches.retain((topic, _) => state.current(topic.name) is not none)
  for audience in Audience.all { @review_audience(state, audience) }
  @watches.retain(
    (_, watch) => watch.ceiling != Ceiling {} or sum_of(watch.past_seconds) != Tally {}
  )
}

fn Demand.review_audience(edit self, state: State, audience: Audience) {
  topics = @topics_of(audience)
  var loads = List<Load>()
  for topic in topics {
    edit watch = @watches.at_to_edit(topic)
    watch.past_seconds.push(replace(edit watch.this_second, Tally {}))
    if watch.past_seconds.size > window_seconds { watch.past_seconds.remove(0) }
    current = state.current(topic.name) else panic("a withdrawn notice is still watched")
    requests = sum_of(watch.past_seconds).requests()
    loads.push(Load { urgency: current.version.urgency, requests, sizes: current.version.sizes() })
  }

  rate = state.budget.rate(audience)
  capacity = rate * window_seconds
  affordable = plan.divide(loads, capacity)
  comfortable = plan.divide(loads, capacity * comfortable_percent / 100)
  @seconds_to_clear[Int(audience)] = plan.least_bytes(loads) / rate
  for i, topic in topics {
    edit watch = @watches.at_to_edit(topic)
    watch.ceiling = watch.ceiling.next(loads[i].sizes, affordable[i].size, comfortable[i].size)
  }
}
