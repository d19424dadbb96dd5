// Reads whole statements in order, and keeps what one passes on to those after it.

import ../types/formats { Format }
import ../types/limits { Limit }
import ../types/positions { Position, Span }
import ../types/problems { Problem }
import ../types/statements { Content, Statement }
import ../types/terms { Stem }
import ../rules/changes
import ../rules/contents
import ../rules/sizes
import ./facts
import ./input { Input }
import ./openings
import ./places { Destination, Place }
import ./quads
import ./scope { Base, Scope }
import ./tokens { RawStatement }

pub type Document {
  pub readonly scope: Scope,
  pub readonly generated_count: Int,
  pub readonly limit: Limit?,
  pub readonly format: Format,
  // What the declarations in force add up to. It's only kept if there's a limit.
  declared_size: Int,
}
  claim @limit is none or @declared_size == sizes.of_scope(@scope)

  // Only a base that the caller gave can be past the limit, and then nothing is added to it.
  claim sizes.fits(sizes.of_scope(@scope), @limit) or @scope.prefixes.is_empty()

pub fn Document.new(take base: Base?, limit: Limit?, format: Format, take stem: Stem?) -> Document {
  declared_size = base?.size else 0
  Document { scope: Scope { base, stem }, generated_count: 0, limit, format, declared_size }
}

// What a statement comes to. An opening keeps its graph's name and position together, as the facts
// inside it will need them.
pub type Outcome = opening(Destination) | other(Content)

pub fn Outcome.opened(self) -> Destination? {
  if self is :opening(destination) { destination } else { none }
}

pub fn Outcome.into_statement(take self, span: Span) -> Statement {
  match take self {
    :opening(opened) => Statement {
      content: :opening(opened.graph),
      span,
      graph_origin: opened.origin,
    }
    :other(content) => Statement { content, span }
  }
}

// Each branch reads its statement to the end before it changes anything.
pub fn Document.read(edit self, raw: RawStatement, place: Place) -> Outcome fails Problem {
  proved require 0 <= @generated_count <= Int.max_value() - raw.tokens.size
  claim @generated_count <= old @generated_count + raw.tokens.size
  claim if fails problem {
    identical(self, old self) and contents.is_reported(self, raw, place, Statement {
      content: :broken(problem),
      span: raw.span(),
    })
  }

  claim if succeeds {
    statement = result.into_statement(raw.span())
    changes.are_right(old self, self, statement.content)
      and contents.is_reported(old self, raw, place, statement)
      and result is not :other(:broken(_) | :opening(_))
  }

  input = Input.new(raw.tokens)
  if @format == :nquads { return :other(:facts([quads.read(input, @scope, @limit)])) }
  is_closing = input.peek() is some(:close_brace)
  match place {
    :outside if is_closing => fail Problem { reason: :unopened_graph, position: input.position() }
    :outside => @read_outside(input)
    :graph(_) if is_closing => :other(:closing)
    :graph(destination) => @read_facts(input, destination, needs_period: not raw.is_before_closing)
    :broken_graph => fail Problem { reason: :in_broken_graph, position: input.position() }
  }
}

fn Document.read_outside(edit self, take input: Input) -> Outcome fails Problem {
  proved require 0 <= @generated_count <= Int.max_value() - input.tokens.size, input.at == 0

  if input.eat(:at_word("prefix")) { return @declare_prefix(input, needs_period: true) }
  if input.eat(:keyword_prefix) { return @declare_prefix(input, needs_period: false) }
  if input.eat(:at_word("base")) { return @declare_base(input, needs_period: true) }
  if input.eat(:keyword_base) { return @declare_base(input, needs_period: false) }
  if openings.is_opening(input.tokens) { return @open_graph(input) }
  @read_facts(input, Destination {}, needs_period: true)
}

fn Document.open_graph(edit self, take input: Input) -> Outcome fails Problem {
  proved require 0 <= @generated_count <= Int.max_value() - input.tokens.size, input.at == 0

  opened = openings.read(input, @scope, @generated_count + 1)
  if opened.graph?.name is some(:blank(:generated(number) | :stemmed(_, number))) {
    @generated_count = number
  }

  :opening(opened)
}

fn Document.read_facts(
  edit self,
  take input: Input,
  destination: Destination,
  needs_period: Bool,
) -> Outcome fails Problem {
  proved require 0 <= @generated_count <= Int.max_value() - input.tokens.size, input.at == 0

  expansion = facts.expand(input, @scope, @generated_count, @limit, destination, needs_period)
  @generated_count = expansion.generated_count
  :other(:facts(expansion.triples))
}

fn Document.declare_prefix(edit self, take input: Input, needs_period: Bool) -> Outcome
    fails Problem {
  some(:prefixed(prefix, "")) = input.peek() else fail input.unexpected(:prefix)
  input.skip()
  position = input.position()
  namespace = input.read_bracketed_iri(@scope, :iri)
  size = @size_with_prefix(prefix, namespace, position)
  if needs_period and not input.eat(:period) { fail input.unexpected(:period) }
  @declared_size = size
  @scope.prefixes[prefix] = namespace
  :other(:prefix(prefix, namespace))
}

fn Document.declare_base(edit self, take input: Input, needs_period: Bool) -> Outcome
    fails Problem {
  position = input.position()
  iri = input.read_bracketed_iri(@scope, :iri)
  base = Base.of(iri) else fail Problem { reason: :unresolvable_iri, position }
  size = @size_with_base(base, position)
  if needs_period and not input.eat(:period) { fail input.unexpected(:period) }
  @declared_size = size
  @scope.base = base
  :other(:base(base))
}

// These return what `declared_size` would be with the declaration in force, or fail if that's too
// large.
fn Document.size_with_prefix(self, prefix: Str, namespace: Str, position: Position) -> Int
    fails Problem {
  limit = @limit else return @declared_size
  replaced = @scope.prefixes.get(prefix).map(earlier => prefix.size + earlier.size) else 0
  limits.add(@declared_size - replaced, prefix.size + namespace.size, limit, position)
}

fn Document.size_with_base(self, base: Str, position: Position) -> Int fails Problem {
  limit = @limit else return @declared_size
  replaced = @scope.base?.size else 0
  limits.add(@declared_size - replaced, base.size, limit, position)
}
