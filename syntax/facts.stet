// Expands the tokens of one statement into its triples.

import /model/positions { Position }
import /model/problems { Expected, Problem }
import /model/statements { Origin, Triple }
import /model/terms { Literal, Term, rdf, xsd }
import ./input { Input }
import ./scope { Scope }

pub fn expand(take input: Input, scope: Scope) -> List<Triple> fails Problem {
  var expander = Expander { input, scope }
  expander.read_statement()
  expander.triples
}

type Expander { input: Input, scope: read Scope, triples: List<Triple> = [] }

// A term and where it was written.
type Mention { term: Term, position: Position }
type Property { iri: Text, position: Position }

// The subject and property that the next value belongs to.
type Slot { subject: Mention, property: Property }

fn Expander.read_statement(edit self) fails Problem {
  subject = @read_node(:subject)
  var slot = Slot { subject, property: @read_property() }
  loop {
    @add(slot, @read_value())
    if not @advance(edit slot) { return }
  }
}

// Reads what follows a value, and readies the slot for the next. Returns false if there's no next.
fn Expander.advance(edit self, edit slot: Slot) -> Bool fails Problem {
  if @input.eat(:comma) { return true }
  var has_semicolon = false
  while @input.eat(:semicolon) { has_semicolon = true }
  if @input.eat(:period) { return false }
  if not has_semicolon { fail @input.unexpected(:separator_or_period) }
  slot.property = @read_property()
  true
}

fn Expander.add(edit self, slot: Slot, take value: Mention) {
  origin = Origin {
    subject: slot.subject.position,
    property: slot.property.position,
    value: value.position,
  }

  @triples.push(Triple {
    subject: slot.subject.term,
    property: slot.property.iri,
    value: value.term,
    origin,
  })
}

fn Expander.read_property(edit self) -> Property fails Problem {
  position = @input.position()
  iri = if @input.eat(:keyword_a) { "{rdf}type" } else { @input.read_iri(@scope, :property) }
  Property { iri, position }
}

fn Expander.read_value(edit self) -> Mention fails Problem {
  position = @input.position()
  literal = @read_literal() else return @read_node(:value)
  Mention { term: :literal(literal), position }
}

// Reads anything that can be a subject.
fn Expander.read_node(edit self, expected: Expected) -> Mention fails Problem {
  position = @input.position()
  term = if @input.peek() is some(:label(label)) {
    @input.skip()
    Term.blank(:written(label))
  } else {
    Term.iri(@input.read_iri(@scope, expected))
  }

  Mention { term, position }
}

// Returns none, and reads nothing, if the next token doesn't start a literal.
fn Expander.read_literal(edit self) -> Literal? fails Problem {
  var literal = match try @input.peek() {
    :string(value) => Literal { value }
    :number(value, number_type) => Literal { value, datatype: "{xsd}{number_type.name}" }
    :boolean(value) => Literal { value: "{value}", datatype: "{xsd}boolean" }
    else => return none
  }

  is_string = @input.peek() is some(:string(_))
  @input.skip()
  if is_string and @input.peek() is some(:at_word(language)) {
    literal.language = language
    literal.datatype = "{rdf}langString"
    @input.skip()
  } else if is_string and @input.eat(:carets) {
    literal.datatype = @input.read_iri(@scope, :datatype)
  }

  literal
}
