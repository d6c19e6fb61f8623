// A file service for emergency notices, which steps down to lighter editions when it's busy.
// NOTES.md lists what must always hold, and README.md says what checks each of those rules.
import cores
import settings
import system
import server/config
import server/http
import server/saved_state
import server/saved_state_disk
import ./allowance { Accounts, Allowance }
import ./demand { Traffic }
import ./downloads
import ./link { Lanes, Link }
import ./listing
import ./operations
import ./publishing
import ./queue { Queue, Queues }
import ./refusals
import ./responders
import ./state { database, staff_role }
import ./streams { Holders, Streams }
import ./under_way { Downloads, UnderWay }
import ./upkeep

fn add_routes(edit router: http.Router<Text>) {
  // Only staff may call a route that writes.
  claim before http.Router.adds(_, route, _) { route.entry is :staff or not route.writes }

  downloads.add_routes(edit router)
  listing.add_routes(edit router)
  operations.add_routes(edit router)
  publishing.add_routes(edit router)
  responders.add_routes(edit router)
  upkeep.add_tasks(edit router)
  router.health("/healthz", () => true)
}

fn main() {
  system.private_file_modes()
  host = settings.host("HOST") else "127.0.0.1"
  port = settings.port("PORT") else 8080
  staff = config.tokens_from_env("STAFF_TOKENS")
  http_config = http.Config {
    max_body: 65_536,
    staff_role,
    logged_params: ["name", "number", "edition"],
  }

  // Check the settings first, since opening the data may upgrade it, and that can't be undone.
  http_config.validate(host)
  responders.check_staff_names(staff)
  with saved_state.Store = saved_state_disk.open(database) {
    // These are outside `cores.each`, so that all of the cores share one budget.
    with Link = Lanes.new(),
        Queue = Queues.new(),
        Allowance = Accounts.new(),
        Streams = Holders.new(),
        UnderWay = Downloads.new(),
        Traffic = demand.new(database.state()) {
      cores.each(config.core_count(port), _ => {
        http.serve(
          host,
          port,
          http_config,
          request => responders.sign_in(staff, request),
          refusals.respond,
          add_routes,
          store: database.upkeep(),
          order: refusals.Paced {},
        )
      })
    }
  }
}
