// Reads how busy an audience's lane is, from the link, the queue and the streams.
import ./budget { Audience }
import ./choice { Lane }
import ./link { Link }
import ./queue { Queue }
import ./state { database }
import ./streams { Streams }

pub fn lane_of(audience: Audience) -> Lane {
  // A responder is never turned away for the public's queue or its streams.
  claim before Link.backlog(whose, _, _) { whose == audience }
  claim before Queue.time_behind_front(whose) { whose == audience }
  claim audience is :public or result.fullness == 0

  now = Clock.monotonic()
  stretch = Link.stretch(audience, now)
  at_front = link.stretched(Link.backlog(audience, :content, now), stretch)
  Lane {
    rate: database.state().budget.rate(audience),
    wait: at_front + Queue.time_behind_front(audience),
    stretch,
    fullness: if audience is :public { Streams.fullness(streams.for_public(:content)) } else { 0 },
  }
}
