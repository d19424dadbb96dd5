// Which graph a statement's tokens name. These are only for claims.

import ../types/statements { Graph, Statement, Triple }
import ../types/terms { Term }
import ../syntax/places { Destination }
import ../syntax/scope { Scope }
import ../syntax/tokens { Token }
import ./names

pub spec fn are_all_in(triples: [Triple], destination: Destination) -> Bool {
  every triple in triples { is_in(triple, destination) }
}

pub spec fn is_in(triple: Triple, destination: Destination) -> Bool {
  triple.graph == destination.graph and triple.origin.graph == destination.origin
}

// The graph that a statement says that it opens, if it's an opening.
pub spec fn opened_by(statement: Statement) -> Destination? {
  :opening(graph) = statement.content else return none
  Destination { graph, origin: statement.graph_origin }
}

// Whether the tokens are `{`, `name {` or `GRAPH name {`, and the destination has the graph that
// they name, and that name's position.
pub spec fn is_opened_by(tokens: [Token], scope: Scope, destination: Destination) -> Bool {
  first = tokens.first()?.kind
  named = destination.graph else return first == :open_brace and destination.origin is none
  at = if first == :keyword_graph { 1 } else { 0 }
  has_name = if names.is_generated(named.name, scope) {
    tokens.get(at)?.kind == :open_bracket
      and tokens.get(at + 1)?.kind == :close_bracket
      and tokens.get(at + 2)?.kind == :open_brace
  } else {
    names.is_iri_or_label_at(tokens, at, scope, named.name)
      and tokens.get(at + 1)?.kind == :open_brace
  }

  has_name and destination.origin == tokens.get(at)?.span.start
}

// Whether the tokens are just this fact's subject, property, value and graph name, and a period.
pub spec fn is_quad(tokens: [Token], scope: Scope, triple: Triple) -> Bool {
  names.is_iri_or_label_at(tokens, 0, scope, triple.subject)
    and names.is_iri_at(tokens, 1, scope, triple.property)
    and is_value_at(tokens, 2, scope, triple.value)
    and ends_quad(tokens, after_value(tokens, 2), scope, triple)
}

pub spec fn is_value_at(tokens: [Token], at: Int, scope: Scope, term: Term) -> Bool {
  :literal(literal) = term else return names.is_iri_or_label_at(tokens, at, scope, term)
  tokens.get(at)?.kind is some(:string(_)) and names.is_literal_at(tokens, at, scope, literal)
}

// A string's value goes on to its language tag or its datatype.
pub spec fn after_value(tokens: [Token], at: Int) -> Int {
  match (tokens.get(at)?.kind, tokens.get(at + 1)?.kind) {
    (some(:string(_)), some(:at_word(_))) => at + 2
    (some(:string(_)), some(:carets)) => at + 3
    else => at + 1
  }
}

spec fn ends_quad(tokens: [Token], at: Int, scope: Scope, triple: Triple) -> Bool {
  named = triple.graph else return triple.origin.graph is none and is_last_period(tokens, at)
  names.is_iri_or_label_at(tokens, at, scope, named.name)
    and tokens.get(at)?.span.start == triple.origin.graph
    and is_last_period(tokens, at + 1)
}

spec fn is_last_period(tokens: [Token], at: Int) -> Bool {
  tokens.get(at)?.kind == :period and at == tokens.size - 1
}

// Two facts' graphs are equal just when they have the same name, or are both the default graph.
pub proof fn graphs_compare_by_name(a: Triple, b: Triple) {
  claim (a.graph == b.graph) == (a.graph?.name == b.graph?.name)
}
