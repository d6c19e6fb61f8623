// Makes a request for notices that fails wait its turn, as any other short reply does. That's done
// around the route and not in its handler, since the library refuses some before the handler runs.
import server/http { Order }
import ./responders
import ./transfer
import ./wire

pub data Paced {}

pub Paced is Order<Text> {
  fn answer(self, edit arrived: http.Arrived<Text>, steps: http.OrderSteps<Text>) -> http.Response {
    route = arrived.pattern(arrived.require_route()) catch _ { "" }
    if not is_for_notices(route) { return http.UsualOrder {}.answer(edit arrived, steps) }

    // The caller is forgotten once the route has run. If this fails, the route fails the same way.
    audience = responders.audience_of_id(arrived.caller() catch _ { none })
    http.UsualOrder {}.answer(edit arrived, steps) catch failure {
      transfer.pace_short(audience, wire.failure_bytes(arrived.request(), failure))
      fail failure
    }
  }
}

fn is_for_notices(route: Str) -> Bool { route is "/notices" | "/notices/:name" }
