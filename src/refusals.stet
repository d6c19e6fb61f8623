// Counts the replies to failed requests against the shares.
import error
import server/http { Order, Request, Response }
import ./responders
import ./transfer
import ./wire

// Makes a request for notices that fails wait its turn, as any other short reply does. That's done
// around the route and not in its handler, since the library refuses some before the handler runs.
pub data Paced {}

pub Paced is Order<Text> {
  fn answer(self, edit arrived: http.Arrived<Text>, steps: http.OrderSteps<Text>) -> Response {
    route = arrived.pattern(arrived.require_route()) catch _ { "" }
    if not is_for_notices(route) { return http.UsualOrder {}.answer(edit arrived, steps) }

    // The caller is forgotten once the route has run. If this fails, the route fails the same way.
    audience = responders.audience_of_id(arrived.caller() catch _ { none })
    http.UsualOrder {}.answer(edit arrived, steps) catch failure {
      transfer.pace_short(audience, wire.failure_bytes(arrived.request(), failure))
      fail failure
    }
  }
}

// Words every failure. One for an unknown path, or for a request that's refused before `Paced` sees
// it, is charged to the public. It can't wait, since it would hold a slot that staff's requests
// need.
pub fn respond(request: Request, failure: error.Error) -> Response {
  is_early = http.refusal_of(failure) is some(:malformed | :wrong_host | :too_slow)
  if request.route().is_empty() or (is_for_notices(request.route()) and is_early) {
    transfer.charge_unpaced(:public, wire.failure_bytes(request, failure))
  }

  http.coded_errors(request, failure)
}

fn is_for_notices(route: Str) -> Bool { route is "/notices" | "/notices/:name" }
