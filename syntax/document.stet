// Reads whole statements in order, and keeps what one passes on to those after it.

import ../model/formats { Format }
import ../model/limits { Limit }
import ../model/positions { Position }
import ../model/problems { Problem }
import ../model/statements { Content, Triple }
import ../model/terms { Stem }
import ../rules/blanks
import ../rules/graphs
import ../rules/names
import ../rules/sizes
import ./braces { Destination, Place }
import ./facts
import ./input { Input }
import ./openings
import ./quads
import ./scope { Base, Scope }
import ./tokens { RawStatement, Token }

pub type Document {
  pub readonly scope: Scope,
  pub readonly generated_count: Int,
  pub readonly limit: Limit?,
  pub readonly format: Format,
  // What the declarations in force add up to. It's only kept if there's a limit.
  declared_size: Int,
}
  claim @limit is none or @declared_size == sizes.of_scope(@scope)

  // Only a base that the caller gave can be past the limit, and then nothing is added to it.
  claim sizes.fits(sizes.of_scope(@scope), @limit) or @scope.prefixes.is_empty()

pub fn Document.new(take base: Base?, limit: Limit?, format: Format, take stem: Stem?) -> Document {
  declared_size = base?.size else 0
  Document { scope: Scope { base, stem }, generated_count: 0, limit, format, declared_size }
}

// Whether this is the state that a statement with this content should leave.
pub spec fn Document.follows(self, before: Document, content: Content) -> Bool {
  @limit == before.limit
    and @format == before.format
    and @scope.stem == before.scope.stem
    and match content {
      :broken(_) => identical(self, before)
      :facts(triples) => identical(@scope, before.scope)
        and @generated_count >= before.generated_count
        and blanks.numbered_within(triples, before.generated_count, @generated_count)
        and blanks.are_introduced_once(triples)
        and blanks.have_one_origin(triples)
        and sizes.fits(sizes.of_facts(triples), @limit)
      :opening(graph) => identical(@scope, before.scope)
        and if graph is some(named) and blanks.number_of(named.name) is some(number) {
          number == before.generated_count + 1 and @generated_count == number
        } else {
          @generated_count == before.generated_count
        }
      :closing => identical(self, before)
      :base(base) => @scope.base == base
        and sizes.fits(sizes.of_scope(@scope), @limit)
        and identical(@scope.prefixes, before.scope.prefixes)
        and @generated_count == before.generated_count
      :prefix(prefix, namespace) => @scope.base == before.scope.base
        and sizes.fits(sizes.of_scope(@scope), @limit)
        and @generated_count == before.generated_count
        and @scope.prefixes.get(prefix) == namespace
        and every other: Text {
          other == prefix or @scope.prefixes.get(other) == before.scope.prefixes.get(other)
        }
    }
}

// Whether this is what the statement's tokens say in this place, under the declarations before it.
pub spec fn Document.reports(self, raw: RawStatement, place: Place, content: Content) -> Bool {
  tokens = raw.tokens
  if @format == :nquads {
    :facts([triple]) = content else return content is :broken(_)
    return graphs.is_quad(tokens, @scope, triple) and are_stated(tokens, @scope, true, [triple])
  }

  match place {
    :outside => is_reported_outside(tokens, @scope, @limit, content)
    :graph(_) if tokens.first()?.kind == :close_brace => content is :closing
    :graph(destination) => {
      :facts(triples) = content else return content is :broken(_)
      are_stated(tokens, @scope, not raw.is_before_closing, triples)
        and graphs.are_all_in(triples, destination)
    }
    :broken_graph => content is :broken(Problem { reason: :in_broken_graph, position })
      and tokens.first()?.span.start == position
  }
}

spec fn is_reported_outside(
  tokens: [Token],
  scope: Scope,
  limit: Limit?,
  content: Content,
) -> Bool {
  if declared_prefix(tokens) is some((name, written)) {
    namespace = scope.resolved(written) else return content is :broken(_)
    if not sizes.fits(sizes.with_prefix(scope, name, namespace), limit) {
      is_too_large_at(tokens[2], limit, content)
    } else {
      content is :prefix(prefix, reported) and prefix == name and reported == namespace
    }
  } else if declared_base(tokens) is some(written) {
    iri = scope.resolved(written) else return content is :broken(_)
    if Base.of(iri) is none {
      content is :broken(_)
    } else if not sizes.fits(sizes.with_base(scope, iri), limit) {
      is_too_large_at(tokens[1], limit, content)
    } else {
      content is :base(base) and base == iri
    }
  } else if content is :opening(graph) {
    graphs.is_opened_by(tokens, scope, graph)
  } else {
    :facts(triples) = content else return content is :broken(_)
    are_stated(tokens, scope, true, triples) and graphs.are_all_in(triples, Destination {})
  }
}

spec fn are_stated(tokens: [Token], scope: Scope, needs_period: Bool, triples: [Triple]) -> Bool {
  names.may_give_facts(tokens, scope, needs_period)
    and every triple in triples { names.is_as_written(tokens, scope, triple) }
}

spec fn is_too_large_at(token: Token, limit: Limit?, content: Content) -> Bool {
  content is :broken(Problem { reason: :too_large(reported), position })
    and limit == reported
    and position == token.span.start
}

// The prefix and the IRI, if the tokens start with `PREFIX name: <iri>` or `@prefix name: <iri> .`
spec fn declared_prefix(tokens: [Token]) -> (Text, Text)? {
  [keyword, name, iri, ..] = tokens else return none
  (:prefixed(prefix, ""), :iri(written)) = (name.kind, iri.kind) else return none
  has_period = tokens.get(3)?.kind == :period
  is_whole = keyword.kind == :keyword_prefix or (keyword.kind == :at_word("prefix") and has_period)
  if is_whole { (prefix, written) } else { none }
}

// The IRI, if the tokens start with `BASE <iri>` or `@base <iri> .`
spec fn declared_base(tokens: [Token]) -> Text? {
  [keyword, iri, ..] = tokens else return none
  :iri(written) = iri.kind else return none
  has_period = tokens.get(2)?.kind == :period
  is_whole = keyword.kind == :keyword_base or (keyword.kind == :at_word("base") and has_period)
  if is_whole { written } else { none }
}

// Each branch reads its statement to the end before it changes anything.
pub fn Document.read(edit self, raw: RawStatement, place: Place) -> Content fails Problem {
  proved require 0 <= @generated_count <= Int.max_value() - raw.tokens.size
  claim if fails {
    identical(self, old self)
  } else {
    @follows(old self, result) and result is not :broken(_)
  }

  claim @generated_count <= old @generated_count + raw.tokens.size
  claim if succeeds { (old self).reports(raw, place, result) }

  claim if fails problem { @reports(raw, place, :broken(problem)) }

  input = Input.new(raw.tokens)
  if @format == :nquads { return :facts([quads.read(input, @scope, @limit)]) }
  is_closing = input.peek() is some(:close_brace)
  match place {
    :outside if is_closing => fail Problem { reason: :unopened_graph, position: input.position() }
    :outside => @read_outside(input)
    :graph(_) if is_closing => :closing
    :graph(destination) => @read_facts(input, destination, needs_period: not raw.is_before_closing)
    :broken_graph => fail Problem { reason: :in_broken_graph, position: input.position() }
  }
}

fn Document.read_outside(edit self, take input: Input) -> Content fails Problem {
  proved require 0 <= @generated_count <= Int.max_value() - input.tokens.size, input.at == 0

  if input.eat(:at_word("prefix")) { return @declare_prefix(input, needs_period: true) }
  if input.eat(:keyword_prefix) { return @declare_prefix(input, needs_period: false) }
  if input.eat(:at_word("base")) { return @declare_base(input, needs_period: true) }
  if input.eat(:keyword_base) { return @declare_base(input, needs_period: false) }
  if openings.is_opening(input.tokens) { return @open_graph(input) }
  @read_facts(input, Destination {}, needs_period: true)
}

fn Document.open_graph(edit self, take input: Input) -> Content fails Problem {
  proved require 0 <= @generated_count <= Int.max_value() - input.tokens.size, input.at == 0

  graph = openings.read(input, @scope, @generated_count + 1)
  if graph?.name is some(:blank(:generated(number) | :stemmed(_, number))) {
    @generated_count = number
  }

  :opening(graph)
}

fn Document.read_facts(
  edit self,
  take input: Input,
  destination: Destination,
  needs_period: Bool,
) -> Content fails Problem {
  proved require 0 <= @generated_count <= Int.max_value() - input.tokens.size, input.at == 0

  expansion = facts.expand(input, @scope, @generated_count, @limit, destination, needs_period)
  @generated_count = expansion.generated_count
  :facts(expansion.triples)
}

fn Document.declare_prefix(edit self, take input: Input, needs_period: Bool) -> Content
    fails Problem {
  some(:prefixed(prefix, "")) = input.peek() else fail input.unexpected(:prefix)
  input.skip()
  position = input.position()
  namespace = input.read_bracketed_iri(@scope, :iri)
  size = @size_with_prefix(prefix, namespace, position)
  if needs_period and not input.eat(:period) { fail input.unexpected(:period) }
  @declared_size = size
  @scope.prefixes[prefix] = namespace
  :prefix(prefix, namespace)
}

fn Document.declare_base(edit self, take input: Input, needs_period: Bool) -> Content
    fails Problem {
  position = input.position()
  iri = input.read_bracketed_iri(@scope, :iri)
  base = Base.of(iri) else fail Problem { reason: :unresolvable_iri, position }
  size = @size_with_base(base, position)
  if needs_period and not input.eat(:period) { fail input.unexpected(:period) }
  @declared_size = size
  @scope.base = base
  :base(base)
}

// These return what `declared_size` would be with the declaration in force, or fail if that's too
// large.
fn Document.size_with_prefix(self, prefix: Str, namespace: Str, position: Position) -> Int
    fails Problem {
  limit = @limit else return @declared_size
  replaced = @scope.prefixes.get(prefix).map(earlier => prefix.size + earlier.size) else 0
  limits.add(@declared_size - replaced, prefix.size + namespace.size, limit, position)
}

fn Document.size_with_base(self, base: Str, position: Position) -> Int fails Problem {
  limit = @limit else return @declared_size
  replaced = @scope.base?.size else 0
  limits.add(@declared_size - replaced, base.size, limit, position)
}
