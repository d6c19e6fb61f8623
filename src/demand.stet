// Counts the recent requests for each language of each notice, and once a second moves the ceilings
// to suit them. It works in memory, so that a slow or full disk can't stop it from stepping down.
import json { Json }
import shared_state { Queue, SharedState, Table, Visitor }
import ./budget { Audience, Rate }
import ./catalog { EditionSize, Urgency, Version }
import ./ceiling { Ceiling, Ceilings }
import ./history { Entry, Event, Reading }
import ./language { Language }
import ./link
import ./plan { Load, ByUrgency }
import ./state { Published, SavedCeiling, SavedCeilings, State }

pub const window_seconds = 30

// A richer edition comes back only if demand for it would fit in this much of the share.
const comfortable_percent = 75

// While the disk is failing, this many entries wait for it. Any more are only logged.
const max_unsaved = 10_000

// What kept a request from the edition on offer: the queue at that moment, or a lack of streams.
pub type Crowding = queue | streams

// How a request was answered. A lighter edition is due to the ceiling, which follows demand, or to
// crowding.
pub type Outcome =
  | richest
  | lighter_for_demand
  | lighter(Crowding)
  | resumed
  | told_to_retry(Crowding)
  | resume_refused(Crowding)

// `retry_for_streams` and `resumes_refused` each count some of those in `told_to_retry`.
pub data Tally {
  richest: Size = 0,
  lighter_for_demand: Size = 0,
  lighter_for_queue: Size = 0,
  lighter_for_streams: Size = 0,
  resumed: Size = 0,
  told_to_retry: Size = 0,
  retry_for_streams: Size = 0,
  resumes_refused: Size = 0,
}

pub Tally is Json { skip resumes_refused }

pub fn Tally.requests(self) -> Size {
  lighter = @lighter_for_demand + @lighter_for_queue + @lighter_for_streams
  @richest + lighter + @resumed + @told_to_retry
}

fn Tally.new_downloads(self) -> Size { @requests() - @resumed - @resumes_refused }

fn Tally.count(edit self, outcome: Outcome) {
  // Every request counts once, however it was answered.
  claim if @requests() returns count and (old self).requests() returns earlier {
    count == earlier + 1
  }

  // A resume never counts as a new download, and any other request does.
  claim if @new_downloads() returns count and (old self).new_downloads() returns earlier {
    count == earlier + if outcome is :resumed | :resume_refused(_) { 0 } else { 1 }
  }

  match outcome {
    :richest => @richest += 1
    :lighter_for_demand => @lighter_for_demand += 1
    :lighter(:queue) => @lighter_for_queue += 1
    :lighter(:streams) => @lighter_for_streams += 1
    :resumed => @resumed += 1
    :told_to_retry(cause) | :resume_refused(cause) => {
      @told_to_retry += 1
      if cause is :streams { @retry_for_streams += 1 }
      if outcome is :resume_refused(_) { @resumes_refused += 1 }
    }
  }
}

fn sum_of(tallies: [Tally]) -> Tally {
  Tally {
    richest: tallies.sum(each => each.richest),
    lighter_for_demand: tallies.sum(each => each.lighter_for_demand),
    lighter_for_queue: tallies.sum(each => each.lighter_for_queue),
    lighter_for_streams: tallies.sum(each => each.lighter_for_streams),
    resumed: tallies.sum(each => each.resumed),
    told_to_retry: tallies.sum(each => each.told_to_retry),
    retry_for_streams: tallies.sum(each => each.retry_for_streams),
    resumes_refused: tallies.sum(each => each.resumes_refused),
  }
}

// An audience, the name of a notice and one of its languages.
pub data Topic { audience: Audience, name: Text, language: Language? = none }

// What was counted in each second of the window.
type Window<T> { this_second: T, past_seconds: List<T> = [] }

fn Window.end_second(edit self, take nothing: T) {
  @past_seconds.push(replace(edit @this_second, nothing))
  if @past_seconds.size > window_seconds { _ = @past_seconds.remove(0) }
}

// A topic is watched while it has recent requests or a ceiling.
pub type Demand {
  requests: Table<Topic, Window<Tally>> = Table(),
  // By audience and notice, for as long as any of the notice's languages has a ceiling.
  ceilings: Table<(Audience, Text), Ceilings> = Table(),
  // These are kept apart, since a resume can go on after its notice has stopped being watched.
  resumed_bytes: Table<Topic, Window<Size>> = Table(),
  // By audience and urgency, how long the share would take to give the lightest edition to every
  // recent request that's at least that urgent.
  seconds_to_clear: [ByUrgency; 2] = [ByUrgency {}; 2],
  reviews: Size = 0,
  unsaved: Queue<Entry> = Queue(),
}

pub locked port Traffic = SharedState<Demand>

// It begins with the saved ceilings, so that a restart in a surge doesn't bring the maps back.
pub fn new(state: State) -> SharedState<Demand> {
  var demand = Demand {}
  for ((audience_name, name), saved) in state.ceilings.all().to_list() {
    audience = Audience.from_name(audience_name) else panic("a ceiling has an unknown audience")
    by_language =
      Map.of(saved.by_language, each => (each.language, Ceiling { max_bytes: each.max_bytes }))
    demand.ceilings.put((audience, name), Ceilings { by_language })
  }

  demand.follow(state)
  shared_state.new(demand, Demand.visit_tables)
}

fn Demand.visit_tables(edit self, edit visitor: Visitor) {
  @requests.visit(edit visitor)
  @ceilings.visit(edit visitor)
  @resumed_bytes.visit(edit visitor)
  @unsaved.visit(edit visitor)
}

pub fn Demand.count(edit self, topic: Topic, outcome: Outcome) {
  @requests.get_or_insert(topic, Window { this_second: Tally {} }).this_second.count(outcome)
}

// Call this when the bytes have been sent.
pub fn Demand.count_resumed(edit self, topic: Topic, bytes: Size) {
  @resumed_bytes.get_or_insert(topic, Window { this_second: 0 }).this_second += bytes
}

pub fn Demand.ceiling(self, topic: Topic) -> Ceiling {
  @ceilings.get((topic.audience, topic.name))?.of(topic.language) else Ceiling {}
}

// `languages` are all those that the topic's notice has.
fn Demand.set_ceiling(edit self, topic: Topic, languages: [Language?], ceiling: Ceiling) {
  edit ceilings =
    @ceilings.get_or_insert((topic.audience, topic.name), Ceilings {}.carried_to(languages))
  ceilings.by_language[topic.language] = ceiling
}

fn Demand.tally(self, topic: Topic) -> Tally {
  sum_of((@requests.get(topic) else return Tally {}).past_seconds)
}

pub fn Demand.time_to_clear(self, audience: Audience, urgency: Urgency) -> Duration {
  @seconds_to_clear[Int(audience)].of(urgency) * 1s
}

// Returns each of the audience's watched topics, with its ceiling and its requests in the last
// window.
pub fn Demand.recent(self, audience: Audience) -> List<(Topic, Ceiling, Tally)> {
  @topics_of(audience).map(topic => (topic, @ceiling(topic), @tally(topic)))
}

fn Demand.topics_of(self, audience: Audience) -> List<Topic> {
  var topics = Set.of(@requests.keys())
  @ceilings.each(((whose, name), ceilings) => {
    for language, ceiling in ceilings.by_language {
      if ceiling.max_bytes is not none { topics.add(Topic { audience: whose, name, language }) }
    }
  })

  topics.keys()
    .filter(topic => topic.audience == audience)
    .sorted_by(topic => (topic.name, topic.language else ""))
}

// Oldest first.
pub fn Demand.unsaved_entries(self) -> List<Entry> {
  var entries = List<Entry>()
  @unsaved.each(entry => entries.push(entry))
  entries
}

// Returns the rows for `State.ceilings`.
pub fn Demand.ceilings_to_save(self) -> List<((Text, Text), SavedCeilings)> {
  @ceilings.keys().map(((audience, name)) => {
    by_language = @ceilings.at((audience, name)).by_language
      .map((language, ceiling) => SavedCeiling { language, max_bytes: ceiling.max_bytes })
    ((audience.name, name), SavedCeilings { by_language })
  })
}

pub fn Demand.mark_saved(edit self, count: Size) {
  for _ in 0..count { @unsaved.pop_front() }
}

// Keeps to the languages that each notice now has, and forgets any others. Call this as soon as a
// notice may have lost one, since that one is new if it comes back. A gain can wait for the review.
pub fn Demand.follow(edit self, state: State) {
  names = Set.of(@requests.keys().map(topic => topic.name) + @ceilings.keys().map(key => key.1))
  current = state.current_versions(names)
  @requests.retain(
    (topic, _) => current.get(topic.name)?.version.has_language(topic.language) else false
  )
  for key in @ceilings.keys() {
    languages = current.get(key.1)?.version.served_in() else []
    @ceilings.put(key, @ceilings.at(key).carried_to(languages))
  }
}

// Call this once a second.
pub fn Demand.review(edit self, state: State, now: Moment) {
  @reviews += 1
  @follow(state)
  for topic in @requests.keys() { @requests.at_to_edit(topic).end_second(Tally {}) }
  for topic in @resumed_bytes.keys() { @resumed_bytes.at_to_edit(topic).end_second(0) }
  for audience in Audience.all { @review_audience(state, audience, now) }
  @resumed_bytes.retain((_, window) => window.past_seconds.sum() > 0)
  @requests.retain((_, window) => sum_of(window.past_seconds) != Tally {})
  @ceilings.retain((_, ceilings) => ceilings.lowest() is not none)
}

// Returns the bytes that resumes were sent in the window. A withdrawn notice's earlier versions can
// still be resumed, and rank as routine.
fn Demand.resumed(self, state: State, audience: Audience) -> ByUrgency {
  topics = @resumed_bytes.keys_where((each, _) => each.audience == audience)
  current = state.current_versions(Set.of(topics.map(topic => topic.name)))
  var resumed = ByUrgency {}
  for topic in topics {
    urgency = current.get(topic.name)?.version.urgency else :routine
    resumed.of(urgency) += @resumed_bytes.at(topic).past_seconds.sum()
  }

  resumed
}

// A topic as a review sees it. `notice` has only the editions in its language.
data Watched { topic: Topic, notice: Published, tally: Tally, load: Load }

// The sizes of the editions that fit a topic's demand, and that fit it with room to spare.
// `reading` is the reason that the history gives for a move.
data Planned { affordable: EditionSize, comfortable: EditionSize, reading: Reading }

fn Demand.review_audience(edit self, state: State, audience: Audience, now: Moment) {
  share = state.budget.rate(audience)
  topics = @topics_of(audience)
  current = state.current_versions(Set.of(topics.map(topic => topic.name)))
  watched = topics.map(topic => @watch(topic, current[topic.name], share))
  plans = plan_for(watched, share, @resumed(state, audience))
  @seconds_to_clear[Int(audience)] = seconds_to_clear(watched, share)
  for i, each in watched {
    @move_ceiling(each, plans[i], current[each.topic.name].version, now)
    if @reviews % window_seconds == 0 { @note_crowding(each, now) }
  }
}

fn Demand.watch(self, topic: Topic, current: Published, share: Rate) -> Watched {
  (version, tally) = (current.version.in_language(topic.language), @tally(topic))

  // allow(slow-guard): a language has at most 16 editions.
  load = Load {
    urgency: version.urgency,
    requests: tally.new_downloads(),
    sizes: version.sizes(),
    lacks_text: not version.editions.any(each => link.is_one_piece(each.size, share)),
  }

  Watched { topic, notice: Published { ..current, version }, tally, load }
}

// Returns a plan for each topic.
fn plan_for(watched: [Watched], share: Rate, resumed: ByUrgency) -> List<Planned> {
  loads = watched.map(each => each.load)
  affordable = plan.divide(loads, share * window_seconds, resumed)
  comfortable = plan.divide(loads, share * window_seconds * comfortable_percent / 100, resumed)
  granted = affordable.sum(grant => grant.bytes())
  yielded = plan.by_urgency(urgency => plan.bytes_that_yield_to(urgency, loads))
  List.filled_by(loads.size, i => Planned {
    affordable: affordable[i].size,
    comfortable: comfortable[i].size,
    reading: Reading {
      seconds: window_seconds,
      requests: loads[i].requests,
      share,
      bytes_for_others: granted - affordable[i].bytes() - yielded.of(loads[i].urgency),
      resumed_bytes: resumed.at_least(loads[i].urgency),
    },
  })
}

// Unlike the plan, this counts each resume as a request.
fn seconds_to_clear(watched: [Watched], share: Rate) -> ByUrgency {
  var bytes = ByUrgency {}
  for each in watched {
    bytes.of(each.load.urgency) += plan.least_bytes([
      Load { ..each.load, requests: each.tally.requests() },
    ])
  }

  plan.by_urgency(urgency => bytes.at_least(urgency) / share)
}

// `whole` is the current version, in all of its languages.
fn Demand.move_ceiling(edit self, watched: Watched, planned: Planned, whole: Version, now: Moment) {
  // A topic that's watched only for its resumes is left as one that nobody has asked for.
  was = @ceiling(watched.topic)
  if watched.load.requests == 0 and was.max_bytes is none { return }

  next = was.next(watched.load.sizes, planned.affordable, planned.comfortable)
  if next != was { @set_ceiling(watched.topic, whole.served_in(), next) }
  if next.max_bytes != was.max_bytes { @note_move(watched, was, planned.reading, now) }
}

fn Demand.note_move(edit self, watched: Watched, was: Ceiling, reading: Reading, now: Moment) {
  version = watched.notice.version
  (before, after) = (was.edition_of(version), @ceiling(watched.topic).edition_of(version))
  if after.size < before.size {
    @note(watched, :reduced, reading.explain(before.name, before.size), now)
  } else {
    @note(watched, :restored, reading.explain(after.name, after.size), now)
  }
}

fn Demand.note_crowding(edit self, watched: Watched, now: Moment) {
  tally = watched.tally
  retry_for_queue = tally.told_to_retry - tally.retry_for_streams
  sentences = [
    ("a long queue", tally.lighter_for_queue, retry_for_queue),
    ("too many open downloads", tally.lighter_for_streams, tally.retry_for_streams),
  ].filter_map(((cause, lighter, retried)) => {
    history.explain_crowding(window_seconds, cause, lighter, retried)
  })

  if not sentences.is_empty() { @note(watched, :crowded, sentences.join(" "), now) }
}

fn Demand.note(edit self, watched: Watched, event: Event, why: Str, at: Moment) {
  Watched { topic, notice, .. } = watched
  offered = @ceiling(topic).edition_of(notice.version).name
  if @unsaved.size() >= max_unsaved {
    what = topic.language.map(tag => "{topic.name} in {tag}") else topic.name
    return Log.line("not saved in the history: {what} {event.name} for {topic.audience.name}")
  }

  @unsaved.push_back(Entry {
    at,
    audience: topic.audience,
    notice: topic.name,
    language: topic.language,
    version: notice.number,
    event,
    offered,
    why,
  })
}
