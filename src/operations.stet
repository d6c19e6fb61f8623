// The routes by which operators set the budget, and see what it led to.
import json { Json }
import shared_state
import server/http { Request, Response, Staff }
import server/verbs { Verbs }
import ./budget { Audience, Budget }
import ./catalog { Urgency }
import ./ceiling { Ceiling }
import ./demand { Tally, Traffic }
import ./history { Event }
import ./lanes
import ./state { database }

pub fn add_routes(edit router: http.Router<Text>) {
  router.read("GET /status", show_status)
  router.read("GET /history", list_history)
  router.read("GET /budget", show_budget)

  // allow(mass-assignment): an operator sets the whole budget.
  router.write("PUT /budget", set_budget)
}

fn show_budget(_: Staff<Text>) -> Budget { database.state().budget }

fn set_budget(caller: Staff<Text>, request: Request, new: Budget) -> Response {
  database.write(request, caller, (state, _) => {
    state.budget = new
    http.json_of(200, new)
  })
}

data NoticeStatus {
  name: Text,
  language: Text?,
  urgency: Urgency,
  richest: Text,
  offered: Text,
  calm_seconds: Int,
  requests: Tally,
}

NoticeStatus is Json { writes_null = true }

data ShareStatus is Json { bytes_per_second: Int, queue_ms: Int, notices: List<NoticeStatus> }
data Status is Json { window_seconds: Int, public: ShareStatus, responders: ShareStatus }

fn show_status(_: Staff<Text>) -> Status {
  Status {
    window_seconds: demand.window_seconds,
    public: share_status(:public),
    responders: share_status(:responders),
  }
}

fn share_status(audience: Audience) -> ShareStatus {
  recent = shared_state.read(Traffic, traffic => traffic.recent(audience))
  current = database.state().current_versions(Set.of(recent.map(((topic, _, _)) => topic.name)))
  notices = recent.filter_map(((topic, limit, requests)) => {
    whole = (try current.get(topic.name)).version
    if not whole.has_language(topic.language) { return none }
    version = whole.in_language(topic.language)
    NoticeStatus {
      name: topic.name,
      language: topic.language,
      urgency: version.urgency,
      richest: Ceiling {}.edition_of(version).name,
      offered: limit.edition_of(version).name,
      calm_seconds: limit.calm_seconds,
      requests,
    }
  })

  lane = lanes.lane_of(audience)
  ShareStatus { bytes_per_second: lane.rate, queue_ms: lane.wait.ms(), notices }
}

data EntryView {
  at: Moment,
  audience: Audience,
  notice: Text,
  language: Text?,
  version: Int,
  event: Event,
  offered: Text,
  why: Text,
}

EntryView is Json { writes_null = true }

data Wanted is http.Query { from: Text = "" }
data HistoryPage is Json { entries: List<EntryView>, next: Text? }

fn list_history(_: Staff<Text>, request: Request, wanted: Wanted) -> HistoryPage {
  database.read(request, state => {
    page = state.history.all().reversed().page(wanted.from, 100, (_, entry) => EntryView {
      at: entry.at,
      audience: entry.audience,
      notice: entry.notice,
      language: entry.language,
      version: entry.version,
      event: entry.event,
      offered: entry.offered,
      why: entry.why,
    })

    HistoryPage { entries: page.items, next: page.next }
  })
}
