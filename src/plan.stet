// Divides an audience's bytes among the notices that it's asking for.
import ./budget { header_bytes }
import ./catalog { EditionSize, Urgency, max_editions }

// The sizes of a version's editions, lightest first.
pub type Sizes = List<EditionSize> where not it.is_empty() and it.is_sorted()

// The recent demand for one notice.
pub data Load { urgency: Urgency, requests: Size, sizes: Sizes }

// The edition that all of a notice's requests can have.
pub data Grant { requests: Size, size: EditionSize }

pub fn Grant.bytes(self) -> Int { @requests * (@size + header_bytes) }

spec fn total(grants: [Grant]) -> Int {
  grants.sum(grant => grant.requests * (grant.size + header_bytes))
}

// Returns what it takes to give every request its lightest edition.
pub fn least_bytes(loads: [Load]) -> Int {
  loads.sum(load => load.requests * (load.sizes[0] + header_bytes))
}

// Returns a grant for each load. Everyone gets the lightest edition before anyone gets more. What's
// left goes to the most urgent notices first, and those of equal urgency climb a step each in turn.
pub fn divide(loads: [Load], capacity: Int) -> List<Grant> {
  claim result.size == loads.size
  claim every i, load in loads {
    result[i].requests == load.requests and load.sizes.has(result[i].size)
  }

  claim total(result) <= max(capacity, least_bytes(loads))

  var grants = loads.map(load => Grant { requests: load.requests, size: load.sizes[0] })
  var spare = capacity - least_bytes(loads)
  spec spare_at_first = spare
  for urgency in reverse Urgency.all {
    invariant total(grants) + spare == capacity and spare >= min(spare_at_first, 0)

    for step in 1..max_editions {
      for i, load in loads {
        invariant total(grants) + spare == capacity and spare >= min(spare_at_first, 0)

        if load.urgency != urgency or step >= load.sizes.size { continue }
        extra = load.requests * (load.sizes[step] - grants[i].size)
        if extra <= spare {
          grants[i].size = load.sizes[step]
          spare -= extra
        }
      }
    }
  }

  grants
}
