// What the reader gives back.

import ./positions { Position, Span }
import ./problems { Problem }
import ./terms { Term }

// One statement of the input. `span` runs from its first token to its last. The one that reports
// an unmatched `{` has no tokens, and its span is empty, at the input's end.
pub data Statement {
  content: Content,
  span: Span,
  graph_origin: Position? = none,  // If it opens a named graph, where the name was written.
}

pub type Content =
  | facts(List<Triple>)
  | prefix(Text, Text)  // A prefix without its colon, and the namespace that it now stands for.
  | base(Text)
  | broken(Problem)
  | opening(Frozen<Graph>?)  // In TriG, a graph's `{` and any name. The default graph is none.
  | closing                  // In TriG, a graph's `}`.

// A complete fact. The subject is never a literal, and the property is an IRI.
pub data Triple {
  subject: Term,
  property: Text,
  value: Term,
  origin: Origin,
  graph: Frozen<Graph>? = none,  // The default graph is none. A graph's facts share one copy.
}

// A named graph. Its name is an IRI or a blank. Graphs compare by name, so this has no position.
pub data Graph { name: Term }

// Where each part of a triple starts. Triples that share a subject or a property share its
// position. An anonymous thing is at its `[`, and a list at its `(`. A list's later cells, and the
// properties `first` and `rest`, are at the item that they lead to, and its end is at the `)`.
pub data Origin {
  subject: Position,
  property: Position,
  value: Position,
  graph: Position? = none,  // Where its graph's name was written. The default graph has none.
}

// Prints one line of N-Triples, or of N-Quads if it's in a named graph, with no line break.
Triple is Shown {
  fn text(self) -> Text {
    property = terms.iri_text(@property)
    graph = @graph else return "{@subject} {property} {@value} ."
    "{@subject} {property} {@value} {graph.name} ."
  }
}
