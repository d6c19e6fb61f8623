// What a long reply carries, and the rules that follow it as it's sent a piece at a time.
import error
import shared_state
import server/http { Request }
import ./catalog { Edition, Status, Urgency }
import ./choice { Limits, Standing }
import ./demand { Topic, Traffic }
import ./pacing { Stage }
import ./state { State, database }

// What a download was let in for, and under which limits. `number` and `status` are its version's,
// as of when the request arrived.
pub data Admission {
  topic: Topic,
  number: Int,
  status: Status,
  edition: Edition,
  urgency: Urgency,
  standing: Standing,
  is_resume: Bool = false,
}

pub fn Admission.limits(self) -> Limits { choice.limits_of(@urgency, @standing) }

pub type Content = edition(Admission) | list(List<u8>)

pub fn Content.size(self) -> Int {
  match self {
    :edition(admission) => admission.edition.size
    :list(bytes) => bytes.size
  }
}

// A download's first piece has just been let in, so it needs no place. The exception is a large
// file that got in under plain text's limit. Otherwise a few downloads each of many notices could
// fill the queue, and keep plain text out.
pub fn Content.first_stage(self, is_first_piece: Bool) -> Stage {
  :edition(admission) = self else return :short_line
  is_for_few = admission.standing is :large_for_few
  if is_first_piece and not is_for_few { return :queue }

  // A superseded version ranks no higher than the current one, or it could fill the queue past that
  // one's limit.
  newer = database.state().superseded_by(admission.topic.name, admission.number)
  urgency = admission.urgency.at_most(newer else admission.urgency)
  if is_for_few and newer is none { :place(urgency) } else { :next_in_line(urgency) }
}

// Returns none if the edition has been deleted.
pub fn Content.read(self, request: Request, first: Int, count: Int) -> List<u8>? {
  claim if succeeds and result is some(piece) and self is :edition(admission) {
    any State.bytes_of(_, tag, offset, size) returned some(bytes) {
      tag == admission.edition.tag and offset == first and size == count and bytes == piece
    }
  }

  match self {
    :edition(admission) =>
      database.read(request, state => state.bytes_of(admission.edition.tag, first, count))
    :list(bytes) => copy bytes[first..first + count]
  }
}

pub fn gone() -> error.Error {
  error.new(410, "that edition is gone, so start the download again", code: "edition_gone")
}

// Whether it's a new download whose version is no longer current.
pub fn Content.is_replaced(self) -> Bool {
  self is :edition(admission)
    and not admission.is_resume
    and database.state().current(admission.topic.name)?.number != admission.number
}

// A new download has already counted in full, and a resume counts only for what it has been sent.
pub fn Content.count_sent(self, bytes: Size) {
  if self is :edition(admission) and admission.is_resume {
    shared_state.change(Traffic, (demand, _) => demand.count_resumed(admission.topic, bytes))
  }
}
