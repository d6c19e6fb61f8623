// Counts the replies to failed requests against the shares.
import error
import tasks
import server/http { Order, Request, Response }
import ./pacing
import ./responders
import ./retry
import ./wire

// Makes a request for notices that fails wait its turn, as any other short reply does, and counts
// the refusals on staff's routes. That's done around the route and not in its handler, since the
// library refuses some before the handler runs.
pub data Paced {}

pub Paced is Order<Text> {
  fn answer(self, edit arrived: http.Arrived<Text>, steps: http.OrderSteps<Text>) -> Response {
    // A request for notices fails only after waiting, in the lane of whoever was signed in.
    claim if fails {
      after is_for_notices(_) returned true { pace_failure called }
    }

    // No other request waits, so staff's never do.
    claim before pace_failure(_, _, _) { last is_for_notices(_) returned true }

    claim before pace_failure(_, id, _) {
      last http.Arrived<Text>.caller returned known and id == known
        or http.Arrived.caller failed _ and id is none
    }

    route: Text = arrived.pattern(arrived.require_route()) catch _ { "" }

    // The caller is forgotten once the route has run. If this fails, the route fails the same way.
    caller = arrived.caller() catch _ { none }
    http.UsualOrder {}.answer(edit arrived, steps) catch failure {
      if is_for_notices(route) {
        pace_failure(arrived.request(), caller, failure)
      } else {
        count_failure(arrived.request(), route, caller, failure)
      }

      fail failure
    }
  }
}

fn pace_failure(request: Request, caller: Str?, failure: error.Error) {
  claim if succeeds { pacing.pace_short returned _ }
  claim before pacing.pace_short(_, lane, booked) {
    lane == responders.audience_of_id(caller)
      and (last has_hung_up(_) returned true
        or (last wire.failure_bytes returned size and size <= booked))
  }

  // Any turn covers the parting reply.
  bytes = if has_hung_up(failure) { 0 } else { wire.failure_bytes(request, failure) }
  pacing.pace_short(request, responders.audience_of_id(caller), bytes)
}

// Such a caller is sent the parting reply in place of the failure.
fn has_hung_up(failure: error.Error) -> Bool { failure.status >= 500 and tasks.is_canceled() }

// Counts what `respond` can't. It doesn't know who is staff, and it doesn't see the failure for a
// doubled slash, which the library turns into a redirect.
fn count_failure(request: Request, route: Str, caller: Str?, failure: error.Error) {
  if http.refusal_of(failure) is some(:bad_path) and request.path.contains("//") {
    pacing.charge_unpaced(:public, wire.redirect_bytes(request))
  } else if not responders.is_staff(caller) and not counts_whoever_asked(route, failure) {
    pacing.charge_unpaced(:public, wire.failure_bytes(request, failure))
  }
}

// Words every failure, and accounts for those that `Paced` didn't see. Their callers aren't known,
// so they count as the public.
pub fn respond(request: Request, failure: error.Error) -> Response {
  is_notice = is_for_notices(request.route())

  // The caller hung up while waiting, and `Paced` saw the turn through.
  if is_notice and has_hung_up(failure) { return retry.parting_reply() }

  // The library gives up on a caller who has hung up before their request begins.
  if is_notice and failure.status == 504 {
    pacing.pace_short(request, :public, 0) catch _ {}  // It only fails at a shutdown.
    return retry.parting_reply()
  }

  // These can't wait, since they may hold a slot that staff's requests need.
  if counts_whoever_asked(request.route(), failure) {
    pacing.charge_unpaced(:public, wire.failure_bytes(request, failure))
  }

  http.coded_errors(request, failure)
}

// Whether the failure has no route, or is one that the library can make without calling `Paced`.
// On a staff route that leaves out a handler's crash, since only staff get that far.
fn counts_whoever_asked(route: Str, failure: error.Error) -> Bool {
  route.is_empty()
    or http.refusal_of(failure) is some(:malformed | :wrong_host | :too_slow)
    or if is_for_notices(route) { failure.status >= 500 } else { failure.status is 503 | 504 }
}

fn is_for_notices(route: Str) -> Bool { route is "/notices" | "/notices/:name" }
