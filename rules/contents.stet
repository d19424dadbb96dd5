// What a statement has to say, given its tokens. These are only for claims.

import ../types/limits { Limit }
import ../types/problems { Problem }
import ../types/statements { Content, Statement, Triple }
import ../syntax/places { Destination, Place }
import ../syntax/document { Document }
import ../syntax/scope { Base, Scope }
import ../syntax/tokens { RawStatement, Token }
import ./graphs
import ./names
import ./sizes

// Whether this is what the statement's tokens say in this place, under the declarations before it.
pub spec fn is_reported(
  before: Document,
  raw: RawStatement,
  place: Place,
  statement: Statement,
) -> Bool {
  tokens = raw.tokens
  content = statement.content
  if content is not :opening(_) and statement.graph_origin is not none { return false }
  if before.format == :nquads {
    :facts([triple]) = content else return content is :broken(_)
    return graphs.is_quad(tokens, before.scope, triple)
      and are_stated(tokens, before.scope, true, [triple])
  }

  match place {
    :outside => is_reported_outside(tokens, before.scope, before.limit, statement)
    :graph(_) if tokens.first()?.kind == :close_brace => content is :closing
    :graph(destination) => {
      :facts(triples) = content else return content is :broken(_)
      are_stated(tokens, before.scope, not raw.is_before_closing, triples)
        and graphs.are_all_in(triples, destination)
    }
    :broken_graph => content is :broken(Problem { reason: :in_broken_graph, position })
      and tokens.first()?.span.start == position
  }
}

spec fn is_reported_outside(
  tokens: [Token],
  scope: Scope,
  limit: Limit?,
  statement: Statement,
) -> Bool {
  content = statement.content
  if declared_prefix(tokens) is some((name, written)) {
    namespace = scope.resolved(written) else return content is :broken(_)
    if not sizes.fits(sizes.with_prefix(scope, name, namespace), limit) {
      is_too_large_at(tokens[2], limit, content)
    } else {
      content is :prefix(prefix, reported) and prefix == name and reported == namespace
    }
  } else if declared_base(tokens) is some(written) {
    iri = scope.resolved(written) else return content is :broken(_)
    if Base.of(iri) is none {
      content is :broken(_)
    } else if not sizes.fits(sizes.with_base(scope, iri), limit) {
      is_too_large_at(tokens[1], limit, content)
    } else {
      content is :base(base) and base == iri
    }
  } else if graphs.opened_by(statement) is some(destination) {
    graphs.is_opened_by(tokens, scope, destination)
  } else {
    :facts(triples) = content else return content is :broken(_)
    are_stated(tokens, scope, true, triples) and graphs.are_all_in(triples, Destination {})
  }
}

spec fn are_stated(tokens: [Token], scope: Scope, needs_period: Bool, triples: [Triple]) -> Bool {
  names.may_give_facts(tokens, scope, needs_period)
    and every triple in triples { names.is_as_written(tokens, scope, triple) }
}

spec fn is_too_large_at(token: Token, limit: Limit?, content: Content) -> Bool {
  content is :broken(Problem { reason: :too_large(reported), position })
    and limit == reported
    and position == token.span.start
}

// The prefix and the IRI, if the tokens start with `PREFIX name: <iri>` or `@prefix name: <iri> .`
spec fn declared_prefix(tokens: [Token]) -> (Text, Text)? {
  [keyword, name, iri, ..] = tokens else return none
  (:prefixed(prefix, ""), :iri(written)) = (name.kind, iri.kind) else return none
  has_period = tokens.get(3)?.kind == :period
  is_whole = keyword.kind == :keyword_prefix or (keyword.kind == :at_word("prefix") and has_period)
  if is_whole { (prefix, written) } else { none }
}

// The IRI, if the tokens start with `BASE <iri>` or `@base <iri> .`
spec fn declared_base(tokens: [Token]) -> Text? {
  [keyword, iri, ..] = tokens else return none
  :iri(written) = iri.kind else return none
  has_period = tokens.get(2)?.kind == :period
  is_whole = keyword.kind == :keyword_base or (keyword.kind == :at_word("base") and has_period)
  if is_whole { written } else { none }
}
