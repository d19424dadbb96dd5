// A position in the tokens of one statement.

import ../types/positions { Position }
import ../types/problems { Expected, Problem }
import ../types/terms { Literal, Term, rdf, xsd }
import ../rules/names
import ./scope { Scope }
import ./tokens { Kind, Token }

pub type Input { pub readonly tokens: [Token], pub readonly at: Size }
  where not tokens.is_empty() and at <= tokens.size
  claim every method { @tokens == old @tokens and @at >= old @at }

pub fn Input.new(tokens: [Token]) -> Input {
  require not tokens.is_empty()

  Input { tokens, at: 0 }
}

pub fn Input.remaining(self) -> Size { @tokens.size - @at }

pub fn Input.peek(self) -> read Kind? { (try @tokens.get(@at)).kind }

// Returns where the next token starts, or where the statement ends if there are no more.
pub fn Input.position(self) -> Position {
  @tokens.get(@at)?.span.start else @tokens[@tokens.size - 1].span.end
}

// Moves past the token that `peek` has just returned.
pub fn Input.skip(edit self) {
  require @peek() is not none
  claim @remaining() < old @remaining()

  @at += 1
}

// Moves past the next token if it's of this kind, and returns whether it was. Inlining turns each
// comparison into a test for the caller's one kind.
pub inline fn Input.eat(edit self, kind: Kind) -> Bool {
  claim @remaining() <= old @remaining()
  claim not result or @remaining() < old @remaining()

  is_next = @peek() == kind
  if is_next { @skip() }
  is_next
}

// Reads a blank's label, an IRI in angle brackets or a prefixed name.
pub fn Input.read_name(edit self, scope: Scope, expected: Expected) -> Term fails Problem {
  claim if succeeds { @remaining() < old @remaining() }
  claim if succeeds {
    @at == old @at + 1 and names.is_iri_or_label_at(@tokens, old @at, scope, result)
  }

  some(:label(label)) = @peek() else return :iri(@read_iri(scope, expected))
  @skip()
  :blank(terms.labeled(label, scope.stem))
}

// Reads an IRI in angle brackets or a prefixed name, and returns it in full.
pub fn Input.read_iri(edit self, scope: Scope, expected: Expected) -> Text fails Problem {
  claim if succeeds { @remaining() < old @remaining() }
  claim if succeeds {
    @at == old @at + 1 and names.is_iri_at(@tokens, old @at, scope, result)
  }

  some(:prefixed(prefix, local)) = @peek() else return @read_bracketed_iri(scope, expected)
  iri = scope.expand(prefix, local) catch reason { fail Problem { reason, position: @position() } }
  @skip()
  iri
}

pub fn Input.read_bracketed_iri(edit self, scope: Scope, expected: Expected) -> Text fails Problem {
  claim if succeeds { @remaining() < old @remaining() }
  claim if succeeds {
    @at == old @at + 1 and names.is_iri_at(@tokens, old @at, scope, result)
  }

  some(:iri(written)) = @peek() else fail @unexpected(expected)
  iri = scope.resolve(written) catch reason { fail Problem { reason, position: @position() } }
  @skip()
  iri
}

// Returns none, and reads nothing, if the next token doesn't start a literal.
pub fn Input.read_literal(edit self, scope: Scope) -> Literal? fails Problem {
  claim if succeeds {
    if result is some(literal) {
      names.is_literal_at(@tokens, old @at, scope, literal)
    } else {
      @at == old @at
    }
  }

  claim if succeeds { @remaining() <= old @remaining() }
  claim if succeeds { result is none or @remaining() < old @remaining() }

  var literal = match try @peek() {
    :string(value) => Literal { value }
    :number(value, number_type) => Literal { value, datatype: "{xsd}{number_type.name}" }
    :boolean(value) => Literal { value: "{value}", datatype: "{xsd}boolean" }
    else => return none
  }

  is_string = @peek() is some(:string(_))
  @skip()
  if is_string and @peek() is some(:at_word(language)) {
    literal.language = language
    literal.datatype = "{rdf}langString"
    @skip()
  } else if is_string and @eat(:carets) {
    literal.datatype = @read_iri(scope, :datatype)
  }

  literal
}

// Returns the problem with the next token, given that it isn't what the grammar needs there.
pub fn Input.unexpected(self, expected: Expected) -> Problem {
  reason = if @peek() is some(:invalid(why)) { why } else { :expected(expected) }
  Problem { reason, position: @position() }
}
