// Which graph a statement's tokens name. These are only for claims.

import ../model/statements { Graph, Statement, Triple }
import ../model/terms { Term }
import ../syntax/braces { Destination }
import ../syntax/scope { Scope }
import ../syntax/tokens { Token }
import ./names

pub spec fn are_all_in(triples: [Triple], destination: Destination) -> Bool {
  every triple in triples { is_in(triple, destination) }
}

pub spec fn is_in(triple: Triple, destination: Destination) -> Bool {
  triple.graph == destination.graph and triple.origin.graph == destination.origin
}

// Whether the tokens are `{`, `name {` or `GRAPH name {`, and this is the graph that they name.
pub spec fn is_opened_by(tokens: [Token], scope: Scope, graph: Frozen<Graph>?) -> Bool {
  named = graph else return tokens.first()?.kind == :open_brace
  at = start_of_name(tokens)
  if names.is_generated(named.name, scope) {
    tokens.get(at)?.kind == :open_bracket
      and tokens.get(at + 1)?.kind == :close_bracket
      and tokens.get(at + 2)?.kind == :open_brace
  } else {
    is_name_at(tokens, at, scope, named.name) and tokens.get(at + 1)?.kind == :open_brace
  }
}

// Whether the statement has its name's position if it opens a named graph, and otherwise none.
pub spec fn has_origin(tokens: [Token], statement: Statement) -> Bool {
  if statement.content is not :opening(some(_)) { return statement.graph_origin is none }
  statement.graph_origin == tokens.get(start_of_name(tokens))?.span.start
}

spec fn start_of_name(tokens: [Token]) -> Int {
  if tokens.first()?.kind == :keyword_graph { 1 } else { 0 }
}

// Whether the tokens are just this fact's subject, property, value and graph name, and a period.
pub spec fn is_quad(tokens: [Token], scope: Scope, triple: Triple) -> Bool {
  is_name_at(tokens, 0, scope, triple.subject)
    and names.is_name_at(tokens, 1, scope, triple.property)
    and is_value_at(tokens, 2, scope, triple.value)
    and ends_quad(tokens, after_value(tokens, 2), scope, triple)
}

pub spec fn is_value_at(tokens: [Token], at: Int, scope: Scope, term: Term) -> Bool {
  :literal(literal) = term else return is_name_at(tokens, at, scope, term)
  tokens.get(at)?.kind is some(:string(_)) and names.is_literal_at(tokens, at, scope, literal)
}

// A string's value goes on to its language tag or its datatype.
pub spec fn after_value(tokens: [Token], at: Int) -> Int {
  match (tokens.get(at)?.kind, tokens.get(at + 1)?.kind) {
    (some(:string(_)), some(:at_word(_))) => at + 2
    (some(:string(_)), some(:carets)) => at + 3
    else => at + 1
  }
}

spec fn ends_quad(tokens: [Token], at: Int, scope: Scope, triple: Triple) -> Bool {
  named = triple.graph else return triple.origin.graph is none and is_last_period(tokens, at)
  is_name_at(tokens, at, scope, named.name)
    and tokens.get(at)?.span.start == triple.origin.graph
    and is_last_period(tokens, at + 1)
}

spec fn is_last_period(tokens: [Token], at: Int) -> Bool {
  tokens.get(at)?.kind == :period and at == tokens.size - 1
}

// Whether the token is this IRI or this label.
pub spec fn is_name_at(tokens: [Token], at: Int, scope: Scope, term: Term) -> Bool {
  names.suits(term, scope) and match term {
    :iri(iri) => names.is_name_at(tokens, at, scope, iri)
    :blank(:written(label) | :lookalike(label)) =>
      tokens.get(at)?.kind is some(:label(written)) and label == written
    :blank(:generated(_) | :stemmed(_, _)) | :literal(_) => false
  }
}

// Two facts' graphs are equal just when they have the same name, or are both the default graph.
pub proof fn graphs_compare_by_name(a: Triple, b: Triple) {
  claim (a.graph == b.graph) == (a.graph?.name == b.graph?.name)
}
