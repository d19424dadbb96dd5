// Reads the tokens of one line of N-Quads, which abbreviates nothing.

import ../types/limits { Limit }
import ../types/problems { Problem }
import ../types/statements { Graph, Origin, Triple }
import ../types/terms { Term }
import ../rules/graphs
import ../rules/names
import ../rules/sizes
import ./input { Input }
import ./scope { Scope }

// N-Quads can't declare a prefix, so the scope refuses every prefixed name.
pub fn read(take input: Input, scope: Scope, limit: Limit?) -> Triple fails Problem {
  proved require input.at == 0
  claim if succeeds { graphs.is_quad(input.tokens, scope, result) }
  claim if succeeds {
    names.may_give_facts(input.tokens, scope, needs_period: true)
  }

  claim if succeeds { names.is_as_written(input.tokens, scope, result) }
  claim if succeeds { sizes.fits(sizes.of_triple(result), limit) }

  var triple = read_triple(edit input, scope)

  // The size is a problem at the value, so it comes before any mistake in what follows.
  check_size(triple, limit)
  if not input.eat(:period) {
    triple.origin.graph = input.position()
    triple.graph = Frozen.of(Graph { name: input.read_name(scope, :graph_or_period) })
    check_size(triple, limit)
    if not input.eat(:period) { fail input.unexpected(:period) }
  }

  if input.remaining() > 0 { fail input.unexpected(:line_end) }
  triple
}

fn read_triple(edit input: Input, scope: Scope) -> Triple fails Problem {
  at_subject = input.position()
  subject = input.read_name(scope, :subject)
  at_property = input.position()
  property = input.read_iri(scope, :property)
  origin = Origin { subject: at_subject, property: at_property, value: input.position() }
  Triple { subject, property, value: read_value(edit input, scope), origin }
}

fn read_value(edit input: Input, scope: Scope) -> Term fails Problem {
  if input.peek() is some(:string(_)) and input.read_literal(scope) is some(literal) {
    return :literal(literal)
  }

  input.read_name(scope, :value)
}

fn check_size(triple: Triple, limit: Limit?) fails Problem {
  if limit is some(most) {
    _ = limits.add(0, limits.size_of(triple), most, triple.origin.value)
  }
}
