// Reads the tokens of a statement that opens a graph in TriG.

import ../model/positions { Position }
import ../model/problems { Problem }
import ../model/statements { Content, Graph }
import ../model/terms { Term }
import ../rules/blanks
import ../rules/graphs
import ./input { Input }
import ./scope { Scope }
import ./tokens { Token }

// Whether the statement is meant as an opening. Any other that ends with `{` is read as facts, so
// that its problem is the first thing that's wrong with those.
pub fn is_opening(tokens: [Token]) -> Bool {
  match tokens {
    [first, ..] if first.kind is :keyword_graph | :open_brace => true
    [_, last] => last.kind is :open_brace
    [first, second, last] =>
      first.kind is :open_bracket and second.kind is :close_bracket and last.kind is :open_brace
    else => false
  }
}

// Returns the graph, or none for the default graph. If its name is `[]`, that gets `next_number`.
pub fn read(take input: Input, scope: Scope, next_number: Int) -> Frozen<Graph>? fails Problem {
  proved require input.at == 0
  claim if succeeds { graphs.is_opened_by(input.tokens, scope, result) }
  claim if succeeds and result is some(graph) and blanks.number_of(graph.name) is some(number) {
    number == next_number
  }

  if input.eat(:open_brace) { return none }
  _ = input.eat(:keyword_graph)
  name = if input.eat(:open_bracket) {
    if not input.eat(:close_bracket) { fail input.unexpected(:close_bracket) }
    Term.blank(terms.anonymous(next_number, scope.stem))
  } else {
    input.read_name(scope, :graph)
  }

  if not input.eat(:open_brace) { fail input.unexpected(:open_brace) }
  Frozen.of(Graph { name })
}

// Returns where the graph's name was written, if the statement has opened a named graph.
pub fn origin(tokens: [Token], content: Content) -> Position? {
  if content is not :opening(some(_)) { return none }
  tokens.first_where(token => token.kind is not :keyword_graph)?.span.start
}
