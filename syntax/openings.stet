// Reads the tokens of a statement that opens a graph in TriG.

import ../types/problems { Problem }
import ../types/statements { Graph }
import ../types/terms { Term }
import ../rules/blanks
import ../rules/graphs
import ./input { Input }
import ./places { Destination }
import ./scope { Scope }
import ./tokens { Token }

// Whether the statement is meant as an opening. Any other that ends with `{` is read as facts, so
// that its problem is the first thing that's wrong with those.
pub fn is_opening(tokens: [Token]) -> Bool {
  match tokens {
    [first, ..] if first.kind is :keyword_graph | :open_brace => true
    [_, last] => last.kind is :open_brace
    [first, second, last] =>
      first.kind is :open_bracket and second.kind is :close_bracket and last.kind is :open_brace
    else => false
  }
}

// Returns the graph that it opens. If its name is `[]`, that gets `next_number`.
pub fn read(take input: Input, scope: Scope, next_number: Int) -> Destination fails Problem {
  proved require input.at == 0
  claim if succeeds { graphs.is_opened_by(input.tokens, scope, result) }
  claim if succeeds
      and result.graph is some(graph)
      and blanks.number_of(graph.name) is some(number) {
    number == next_number
  }

  if input.eat(:open_brace) { return Destination {} }
  _ = input.eat(:keyword_graph)
  origin = input.position()
  name = if input.eat(:open_bracket) {
    if not input.eat(:close_bracket) { fail input.unexpected(:close_bracket) }
    Term.blank(terms.anonymous(next_number, scope.stem))
  } else {
    input.read_name(scope, :graph)
  }

  if not input.eat(:open_brace) { fail input.unexpected(:open_brace) }
  Destination { graph: Frozen.of(Graph { name }), origin }
}
