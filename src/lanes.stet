// Reads how busy an audience's lane is, from the link, the queue and the streams.
import ./budget { Audience }
import ./choice { Lane }
import ./demand { Topic }
import ./link { Link }
import ./queue { Queue }
import ./state { database }
import ./streams { Streams }
import ./under_way { File, UnderWay }

pub fn lane_of(audience: Audience) -> Lane {
  // A responder is never turned away for the public's queue or its streams.
  claim before Link.backlog(whose, _, _) { whose == audience }
  claim before Queue.time_behind_front(whose) { whose == audience }
  claim audience is :public or result.fullness == 0

  now = Clock.monotonic()
  stretch = Link.stretch(audience, now)
  at_front = link.stretched(Link.backlog(audience, :content, now), stretch)
  Lane {
    rate: database.state().budget.rate(audience),
    wait: at_front + Queue.time_behind_front(audience),
    stretch,
    fullness: if audience is :public { Streams.fullness(streams.for_public(:content)) } else { 0 },
  }
}

// The lane as it is for a download of one notice. `lightest` is the current version's lightest
// edition, or none for a resume of any other.
pub fn lane_for(topic: Topic, lightest: File?) -> Lane {
  claim last lane_of(whose) returned lane
    and whose == topic.audience
    and result
      == Lane { ..lane, under_way: result.under_way, others_under_way: result.others_under_way }
  claim last UnderWay.count(counted, file) returned counts
    and counted == topic
    and file == lightest
    and (result.under_way, result.others_under_way) == counts

  (under_way, others_under_way) = UnderWay.count(topic, lightest)
  Lane { ..lane_of(topic.audience), under_way, others_under_way }
}
