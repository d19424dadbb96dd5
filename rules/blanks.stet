// What keeps the generated names of anonymous things apart. These are only for claims.

import ../types/positions { Position }
import ../types/statements { Triple }
import ../types/terms { Blank, Stem, Term }

// An anonymous thing's number, with or without a stem.
pub spec fn number_of(term: Term) -> Int? {
  if term is :blank(:generated(number) | :stemmed(_, number)) { number } else { none }
}

// Whether a document that's read with this stem, or with none, may have this blank.
pub spec fn suits(blank: Blank, stem: Stem?) -> Bool {
  match blank {
    :generated(_) => stem is none
    :stemmed(own, _) => stem == own
    :written(label) => stem is none or not terms.is_lookalike(label)
    :lookalike(label) => stem is not none and terms.is_lookalike(label)
  }
}

// Whether the triples use only the generated numbers after `low`, up to and including `high`.
pub spec fn numbered_within(triples: [Triple], low: Int, high: Int) -> Bool {
  every triple in triples {
    is_within(triple.subject, low, high) and is_within(triple.value, low, high)
  }
}

pub spec fn is_within(term: Term, low: Int, high: Int) -> Bool {
  if number_of(term) is some(number) { low < number <= high } else { true }
}

// A bracket or a list cell that isn't the statement's subject first appears as the value of the
// triple that leads to it. This says that its name is new there, so no other triple leads to it.
pub spec fn are_introduced_once(triples: [Triple]) -> Bool {
  every at, triple in triples {
    number_of(triple.value) is none
      or (triple.subject != triple.value and every earlier in triples[..at] {
        earlier.subject != triple.value and earlier.value != triple.value
      })
  }
}

// Whether each generated name has just one origin, so that what's said inside one bracket can't be
// said of another.
pub spec fn have_one_origin(triples: [Triple]) -> Bool {
  every a in triples {
    every b in triples {
      agree(a.subject, a.origin.subject, b.subject, b.origin.subject)
        and agree(a.subject, a.origin.subject, b.value, b.origin.value)
        and agree(a.value, a.origin.value, b.value, b.origin.value)
    }
  }
}

spec fn agree(a: Term, origin_of_a: Position, b: Term, origin_of_b: Position) -> Bool {
  number_of(a) is none or a != b or origin_of_a == origin_of_b
}

// In one document, different blanks never print alike. Numbers start at 1.
pub proof fn labels_never_collide(a: Blank, b: Blank, stem: Stem?) {
  require suits(a, stem), suits(b, stem)
  require not is_below_one(a), not is_below_one(b)
  claim (a.label() == b.label()) == (a == b)
}

spec fn is_below_one(blank: Blank) -> Bool { blank is :stemmed(_, number) and number < 1 }

// Nor do the anonymous things of two documents, if their stems differ or only one has a stem.
pub proof fn stems_never_collide(a: Blank, stem_of_a: Stem?, b: Blank, stem_of_b: Stem?) {
  require suits(a, stem_of_a), suits(b, stem_of_b), stem_of_a != stem_of_b
  require number_of(:blank(a)) is not none, number_of(:blank(b)) is not none
  claim a != b and a.label() != b.label()
}

// Among documents that each have a stem, no anonymous thing is like a label that's written in any.
pub proof fn written_labels_never_collide(
  made: Blank,
  stem_of_made: Stem,
  written: Blank,
  stem_of_written: Stem,
) {
  require suits(made, stem_of_made), suits(written, stem_of_written)
  require number_of(:blank(made)) is some(number) and number >= 1
  require number_of(:blank(written)) is none
  claim made != written and made.label() != written.label()
}
