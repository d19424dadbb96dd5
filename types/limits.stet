// How much a statement, or the declarations in force, may expand to.

import ./positions { Position }
import ./problems { Problem }
import ./statements { Triple }
import ./terms { Term }

// A number of bytes.
pub type Limit = Int where it >= 0

// Returns the new total, or fails if what's written at `position` would take it past the limit.
pub fn add(total: Int, size: Int, limit: Limit, position: Position) -> Int fails Problem {
  proved require total >= 0, size >= 0
  claim fails == (total + size > limit)

  if size > limit - total { fail Problem { reason: :too_large(limit), position } }
  total + size
}

// What a triple counts for against a limit.
pub fn size_of(triple: Triple) -> Int {
  graph_size = if triple.graph is some(graph) { term_size(graph.name) } else { 0 }
  term_size(triple.subject) + triple.property.size + term_size(triple.value) + graph_size
}

fn term_size(term: Term) -> Int {
  match term {
    :iri(text) | :blank(:written(text) | :lookalike(text)) => text.size
    :blank(:generated(_) | :stemmed(_, _)) => 0
    :literal(literal) =>
      literal.value.size + literal.datatype.size + (literal.language?.size else 0)
  }
}
