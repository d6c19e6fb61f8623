// Divides an audience's bytes among the notices that it's asking for.
import ./budget { header_bytes }
import ./catalog { EditionSize, Urgency }

// The sizes of a version's editions, lightest first.
pub type Sizes = List<EditionSize> where not it.is_empty() and it.is_sorted()

// The recent demand for one notice. Resumes aren't among its `requests`. It lacks text if it has no
// edition of one piece, and then it doesn't count against a more urgent notice.
pub data Load { urgency: Urgency, requests: Size, sizes: Sizes, lacks_text: Bool = false }

// A number for each urgency.
pub data ByUrgency { routine: Size = 0, important: Size = 0, critical: Size = 0 }

pub fn by_urgency(number_for: fn(Urgency) -> Size) -> ByUrgency {
  ByUrgency {
    routine: number_for(:routine),
    important: number_for(:important),
    critical: number_for(:critical),
  }
}

pub fn ByUrgency.of(self, urgency: Urgency) -> edit Size {
  match urgency {
    :routine => @routine
    :important => @important
    :critical => @critical
  }
}

// Returns the total for this urgency and any above it.
pub fn ByUrgency.at_least(self, urgency: Urgency) -> Int {
  match urgency {
    :routine => @routine + @important + @critical
    :important => @important + @critical
    :critical => @critical
  }
}

// The edition that all of a notice's requests can have.
pub data Grant { requests: Size, size: EditionSize }

pub fn Grant.bytes(self) -> Int { @requests * (@size + header_bytes) }

spec fn total(grants: [Grant]) -> Int {
  grants.sum(grant => grant.requests * (grant.size + header_bytes))
}

// What the grants would take if every notice that ranks under `rank` had its lightest edition.
spec fn total_from(rank: Int, loads: [Load], grants: [Grant]) -> Int {
  range_list(0, min(loads.size, grants.size)).sum(i => {
    size = if Int(loads[i].urgency) >= rank { grants[i].size } else { loads[i].sizes[0] }
    loads[i].requests * (size + header_bytes)
  })
}

// The part of that which is for notices that lack text and rank under `rank`.
spec fn textless_under(rank: Int, loads: [Load]) -> Int {
  loads.sum(load => if load.lacks_text and Int(load.urgency) < rank {
    load.requests * (load.sizes[0] + header_bytes)
  } else {
    0
  })
}

// What's left for notices of this urgency, beside the grants and the resumes that rank as high, and
// the plain text of those that don't.
spec fn left_for(
  urgency: Urgency,
  loads: [Load],
  grants: [Grant],
  capacity: Int,
  resumed: ByUrgency,
) -> Int {
  rank = Int(urgency)
  capacity
    - (total_from(rank, loads, grants) - textless_under(rank, loads))
    - resumed.critical
    - (if rank <= 1 { resumed.important } else { 0 })
    - (if rank == 0 { resumed.routine } else { 0 })
}

// Whether each edition that's richer than the grant, among the first `steps`, needs over `spare`.
spec fn is_stuck(load: Load, grant: Grant, steps: Int, spare: Int) -> Bool {
  every step in 0..min(steps, load.sizes.size) {
    load.sizes[step] <= grant.size or load.requests * (load.sizes[step] - grant.size) > spare
  }
}

// Returns what it takes to give every request its lightest edition.
pub fn least_bytes(loads: [Load]) -> Int {
  loads.sum(load => load.requests * (load.sizes[0] + header_bytes))
}

// Returns the part of `least_bytes` that doesn't count against a notice of this urgency.
pub fn bytes_that_yield_to(urgency: Urgency, loads: [Load]) -> Int {
  claim result == textless_under(Int(urgency), loads)

  loads.sum(load => if load.lacks_text and Int(load.urgency) < Int(urgency) {
    least_bytes([load])
  } else {
    0
  })
}

// Returns a grant for each load. Everyone gets the lightest edition before anyone gets more, except
// that a notice that lacks text yields to more urgent ones. What's left goes to the most urgent
// notices first, and those of equal urgency climb a step each in turn. `resumed` is the bytes that
// resumes were recently sent, which never count against a more urgent notice.
pub fn divide(loads: [Load], capacity: Int, resumed: ByUrgency) -> List<Grant> {
  claim result.size == loads.size
  claim every i, load in loads {
    result[i].requests == load.requests and load.sizes.has(result[i].size)
  }

  claim total(result) <= max(capacity + textless_under(2, loads), least_bytes(loads))

  // A notice has a richer edition only if resumes and everyone's plain text leave room for it.
  claim every i, load in loads {
    result[i].size == load.sizes[0] or left_for(load.urgency, loads, result, capacity, resumed) >= 0
  }

  // It goes without one only if that wouldn't fit, even with every less urgent notice on its
  // plain text, or on nothing if it has none, and never resumed.
  claim every i, load in loads {
    is_stuck(
      load,
      result[i],
      load.sizes.size,
      left_for(load.urgency, loads, result, capacity, resumed),
    )
  }

  var grants = loads.map(load => Grant { requests: load.requests, size: load.sizes[0] })
  var spare = capacity - least_bytes(loads)
  spec least_spare = min(spare, -textless_under(2, loads))
  most_editions = loads.map(load => load.sizes.size).max() else 0
  for at, urgency in reverse Urgency.all {
    invariant total(grants) + spare == capacity and spare >= least_spare
    invariant grants.size == loads.size
    invariant every j, other in loads {
      grants[j].requests == other.requests and other.sizes.has(grants[j].size)
    }

    invariant every j, other in loads {
      Int(other.urgency) >= at or grants[j].size == other.sizes[0]
    }

    invariant every rank in 0..=at { total_from(rank, loads, grants) + spare == capacity }
    invariant every j, other in loads {
      Int(other.urgency) < at
        or is_stuck(
          other,
          grants[j],
          other.sizes.size,
          left_for(other.urgency, loads, grants, capacity, resumed),
        )
    }

    invariant every j, other in loads {
      grants[j].size == other.sizes[0]
        or left_for(other.urgency, loads, grants, capacity, resumed) >= 0
    }

    taken = resumed.at_least(urgency) - bytes_that_yield_to(urgency, loads)
    spec at_start = grants
    for step in 1..most_editions {
      invariant every j, other in loads {
        other.urgency != urgency or is_stuck(other, grants[j], step, spare - taken)
      }

      for i, load in loads {
        invariant total(grants) + spare == capacity and spare >= least_spare
        invariant grants.size == loads.size
        invariant every j, other in loads {
          grants[j].requests == other.requests and other.sizes.has(grants[j].size)
        }

        invariant every j, other in loads { other.urgency == urgency or grants[j] == at_start[j] }
        invariant every rank in 0..=at { total_from(rank, loads, grants) + spare == capacity }
        invariant every rank in at + 1..3 {
          total_from(rank, loads, grants) == total_from(rank, loads, at_start)
        }

        invariant every j, other in loads {
          other.urgency != urgency
            or (is_stuck(other, grants[j], if j < i { step + 1 } else { step }, spare - taken)
              and grants[j].size
                <= other.sizes[min(if j < i { step } else { step - 1 }, other.sizes.size - 1)])
        }

        invariant every j, other in loads {
          other.urgency != urgency or grants[j].size == other.sizes[0] or spare >= taken
        }

        if load.urgency != urgency or step >= load.sizes.size { continue }
        extra = load.requests * (load.sizes[step] - grants[i].size)
        if extra <= spare - taken {
          grants[i].size = load.sizes[step]
          spare -= extra
        }
      }
    }
  }

  grants
}
