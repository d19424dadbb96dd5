// What triples and declarations count for against a limit. These are only for claims.

import ../types/limits { Limit }
import ../types/statements { Triple }
import ../types/terms { Term }
import ../syntax/scope { Scope }

pub spec fn fits(size: Int, limit: Limit?) -> Bool {
  if limit is some(most) { size <= most } else { true }
}

pub spec fn of_facts(triples: [Triple]) -> Int { triples.sum(triple => of_triple(triple)) }

pub spec fn of_triple(triple: Triple) -> Int {
  of_term(triple.subject) + triple.property.size + of_term(triple.value) + of_graph(triple)
}

spec fn of_graph(triple: Triple) -> Int {
  graph = triple.graph else return 0
  of_term(graph.name)
}

spec fn of_term(term: Term) -> Int {
  match term {
    :iri(iri) => iri.size
    :blank(:written(label) | :lookalike(label)) => label.size
    :blank(:generated(_) | :stemmed(_, _)) => 0
    :literal(literal) => literal.value.size + literal.datatype.size + of_text(literal.language)
  }
}

pub spec fn of_scope(scope: Scope) -> Int { of_prefixes(scope.prefixes) + of_text(scope.base) }

// What the scope would add up to if this prefix had this namespace.
pub spec fn with_prefix(scope: Scope, prefix: Str, namespace: Str) -> Int {
  earlier = scope.prefixes.get(prefix) else return of_scope(scope) + prefix.size + namespace.size
  of_scope(scope) - earlier.size + namespace.size
}

pub spec fn with_base(scope: Scope, base: Str) -> Int { of_prefixes(scope.prefixes) + base.size }

spec fn of_prefixes(prefixes: Map<Text, Text>) -> Int {
  prefixes.entry_list().sum(entry => entry.key.size + entry.value.size)
}

spec fn of_text(text: Text?) -> Int { text?.size else 0 }
