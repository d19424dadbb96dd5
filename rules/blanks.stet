// What keeps the generated names of anonymous things apart. These are only for claims.

import ../model/positions { Position }
import ../model/statements { Triple }
import ../model/terms { Term }

// Whether the triples use only the generated numbers after `low`, up to and including `high`.
pub spec fn numbered_within(triples: [Triple], low: Int, high: Int) -> Bool {
  every triple in triples {
    is_within(triple.subject, low, high) and is_within(triple.value, low, high)
  }
}

pub spec fn is_within(term: Term, low: Int, high: Int) -> Bool {
  if term is :blank(:generated(number)) { low < number <= high } else { true }
}

// A bracket or a list cell that isn't the statement's subject first appears as the value of the
// triple that leads to it. This says that its name is new there, so no other triple leads to it.
pub spec fn are_introduced_once(triples: [Triple]) -> Bool {
  every at, triple in triples {
    triple.value is not :blank(:generated(_))
      or (triple.subject != triple.value and every earlier in triples[..at] {
        earlier.subject != triple.value and earlier.value != triple.value
      })
  }
}

// Whether each generated name has just one origin, so that what's said inside one bracket can't be
// said of another.
pub spec fn have_one_origin(triples: [Triple]) -> Bool {
  every a in triples {
    every b in triples {
      agree(a.subject, a.origin.subject, b.subject, b.origin.subject)
        and agree(a.subject, a.origin.subject, b.value, b.origin.value)
        and agree(a.value, a.origin.value, b.value, b.origin.value)
    }
  }
}

spec fn agree(a: Term, origin_of_a: Position, b: Term, origin_of_b: Position) -> Bool {
  a is not :blank(:generated(_)) or a != b or origin_of_a == origin_of_b
}
