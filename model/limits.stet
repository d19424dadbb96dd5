// How much a statement, or the declarations in force, may expand to.

import ./statements { Triple }
import ./terms { Term }

// A number of bytes.
pub type Limit = Int where it >= 0

// What a triple counts for against a limit.
pub fn size_of(triple: Triple) -> Int {
  term_size(triple.subject) + triple.property.size + term_size(triple.value)
}

fn term_size(term: Term) -> Int {
  match term {
    :iri(text) | :blank(:written(text)) => text.size
    :blank(:generated(_)) => 0
    :literal(literal) =>
      literal.value.size + literal.datatype.size + (literal.language?.size else 0)
  }
}
