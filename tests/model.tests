// Writes generated documents in every abbreviation, works out their facts from the tree that they
// were written from, and compares those with what the reader gives. The model calls none of the
// package's code.

import triples { Position, Reader, Statement }
import ./grammar { Role, Token }

const rdf = "http://www.w3.org/1999/02/22-rdf-syntax-ns#"
const xsd = "http://www.w3.org/2001/XMLSchema#"

table Prefix | written: Str {
  empty      | ""
  dotted     | "e.x"
}

table Namespace | iri: Str {
  one           | "http://one.org/"
  two           | "urn:two#"
}

table Local | written: Str | meaning: Str {
  blank     | ""           | ""
  dotted    | "a.b"        | "a.b"
  escaped   | `1\.`        | "1."
}

table Label      | written: Str | printed: Str {
  dotted         | "_:a.b"      | "_:a.b"
  like_generated | "_:_1"       | "_:__1"
}

table Constant | written: Str                   | value: Str | datatype: Str {
  integer      | "7"                            | "7"        | "integer"
  decimal      | "-.50"                         | "-.50"     | "decimal"
  double       | "1.e3"                         | "1.e3"     | "double"
  boolean      | "true"                         | "true"     | "boolean"
  long         | "'''a .\n# b'''^^<{xsd}token>" | `a .\n# b` | "token"
}

table Gap | written: Str {
  space   | " "
  line    | "\r\n"
  returns | "\n\r\r\t"
  comment | " # it's. é\n"
}

// Each of these breaks a statement wherever it's put.
table Mistake | written: Str     | role: Role {
  word        | "not.a.name"     | :invalid(:bad_word)
  iri         | "<a. b>"         | :invalid(:bad_iri)
  escape      | `"a😀. \q"`      | :invalid(:bad_escape)
  prefix      | "undeclared:a.b" | :name(:unknown_prefix("undeclared"))
  bracket     | "]"              | :mark
  paren       | "("              | :mark
}

type Name = prefixed(Prefix, Local) | full(Namespace)
type Verb = a | named(Name)
type Node = named(Name) | labeled(Label) | brackets(List<Pair>) | list(List<Value>)
type Value = node(Node) | constant(Constant) | tagged
data Pair { verb: Verb, first: Value, more: List<Value> }

data Facts { subject: Node, first: Pair, more: List<Pair> }

type Step = declare(Prefix, Namespace, Bool) | facts(Facts) | broken(Facts, Mistake, u8)

// One statement as it's being written. Each fact has the indexes of its parts' tokens.
data Draft {
  prefixes: Map<Prefix, Namespace>,
  generated: Int,
  tokens: List<Token> = [],
  facts: List<Fact> = [],
}

data Part { printed: Text, token: Size }
data Fact { subject: Part, property: Part, value: Part }

fn Draft.write(edit self, written: Str, role: Role, printed: Str = "") -> Part {
  @tokens.push(Token { written, role })
  Part { printed, token: @tokens.size - 1 }
}

fn Draft.mark(edit self, written: Str) { _ = @write(written, :mark) }

fn Draft.fresh(edit self) -> Text {
  @generated += 1
  "_:_{@generated}"
}

fn Draft.name(edit self, name: Name) -> Part {
  match name {
    :full(namespace) => @write("<{namespace.iri}>", :name(none), "<{namespace.iri}>")
    :prefixed(prefix, local) => {
      namespace = @prefixes.get(prefix)
      role: Role = :name(if namespace is none { :unknown_prefix(prefix.written) } else { none })
      @write("{prefix.written}:{local.written}", role, "<{namespace?.iri else "?"}{local.meaning}>")
    }
  }
}

// Writes a value, and the fact that links to it, if there is one, before those inside it.
fn Draft.value(edit self, value: Value, link: (Part, Part)?) -> Part {
  part = match value {
    :tagged => @write(`"1. \u00e9"@fr-CA`, :literal, `"1. é"@fr-CA`)
    :constant(constant) =>
      @write(constant.written, :literal, "\"{constant.value}\"^^<{xsd}{constant.datatype}>")
    :node(:named(name)) => @name(name)
    :node(:labeled(label)) => @write(label.written, :label, label.printed)
    :node(:brackets(_)) => @write("[", :mark, @fresh())
    :node(:list(items)) =>
      @write("(", :mark, if items.is_empty() { "<{rdf}nil>" } else { @fresh() })
  }

  if link is some((subject, property)) { @facts.push(Fact { subject, property, value: part }) }
  if value is :node(:brackets(pairs)) {
    @pairs(part, pairs)
    @mark("]")
  } else if value is :node(:list(items)) {
    @items(part, items)
    @mark(")")
  }

  part
}

fn Draft.items(edit self, cell: Part, items: [Value]) {
  [item, ..] = items else return
  _ = @value(item, (cell, Part { printed: "<{rdf}first>", token: @tokens.size }))
  token = @tokens.size
  next = Part { printed: if items.size == 1 { "<{rdf}nil>" } else { @fresh() }, token }
  @facts.push(Fact { subject: cell, property: Part { printed: "<{rdf}rest>", token }, value: next })
  @items(next, items[1..])
}

fn Draft.pairs(edit self, subject: Part, pairs: [Pair]) {
  for index, pair in pairs {
    if index > 0 { @mark(";") }
    property = if pair.verb is :named(name) {
      @name(name)
    } else {
      @write("a", :mark, "<{rdf}type>")
    }

    _ = @value(pair.first, (subject, property))
    for value in pair.more {
      @mark(",")
      _ = @value(value, (subject, property))
    }
  }
}

fn Draft.statement(edit self, facts: Facts) {
  @pairs(@value(:node(facts.subject), none), [facts.first] + facts.more)
  @mark(".")
}

// A document, and a line for each thing that reading it should give.
data Model {
  text: Text = "",
  expected: List<Text> = [],
  prefixes: Map<Prefix, Namespace> = Map(),
  generated: Int = 0,
}

fn Model.add(edit self, step: Step, gap: Gap) {
  var draft = Draft { prefixes: @prefixes, generated: @generated }
  match step {
    :declare(prefix, namespace, has_period) => {
      draft.mark(if has_period { "@prefix" } else { "PREFIX" })
      draft.mark("{prefix.written}:")
      draft.mark("<{namespace.iri}>")
      if has_period { draft.mark(".") }
      @prefixes[prefix] = namespace
    }
    :facts(facts) => draft.statement(facts)
    :broken(facts, mistake, place) => {
      draft.statement(facts)
      draft.tokens.insert(Int(place) % draft.tokens.size, Token {
        written: mistake.written,
        role: mistake.role,
      })
    }
  }

  var places = List<Text>()
  for token in draft.tokens {
    // A period needs no space before it.
    if token.written != "." { @text.add(gap.written) }
    places.push(@end())
    @text.add(token.written)
  }

  @expected.push("statement {places[0]} to {@end()}")
  if step is not :declare(_, _, _) and grammar.first_fault(draft.tokens) is some(fault) {
    @expected.push("broken at {places[fault.token]}: {fault.reason}")
    return
  }

  expect step is not :broken(_, _, _)
  @generated = draft.generated
  for fact in draft.facts {
    parts = [fact.subject, fact.property, fact.value]
    @expected.push(
      "{parts.map(part => part.printed).join(" ")} . at {parts.map(part => places[part.token]).join(" ")}"
    )
  }
}

// Returns the place just after the text so far, worked out afresh from all of it.
fn Model.end(self) -> Text {
  lines = @text.trim_prefix("\u{feff}").replace("\r\n", "\n").replace("\r", "\n")
  column = (lines.cut_last('\n').1 else lines).char_count() + 1
  "{lines.count("\n") + 1}:{column}@{@text.size}"
}

fn place(position: Position) -> Text { "{position.line}:{position.column}@{position.offset}" }

fn describe(statement: Statement) -> List<Text> {
  var lines: List<Text> = ["statement {place(statement.span.start)} to {place(statement.span.end)}"]
  match statement.content {
    :facts(facts) => for triple in facts {
      origin = triple.origin
      lines.push(
        "{triple} at {[origin.subject, origin.property, origin.value].map(place).join(" ")}"
      )
    }
    :prefix(_, _) | :base(_) => {}
    :broken(problem) => lines.push("broken at {place(problem.position)}: {problem.reason}")
  }

  lines
}

fn read_in_chunks(document: [u8], chunk_size: Size) -> List<Statement> {
  var reader = Reader.new(), found = List<Statement>()
  for chunk in document.chunks(chunk_size) {
    reader.push(chunk)
    if reader.next() is some(statement) { found.push(statement) }
  }

  reader.finish()
  found + (take reader).list()
}

type ChunkSize = Int where 1 <= it <= 40

test "the reader agrees with the model" (
  steps: List<(Step, Gap)>,
  starts_declared: Bool,
  has_byte_order_mark: Bool,
  chunk_size: ChunkSize,
) {
  var model = Model { text: if has_byte_order_mark { "\u{feff}" } else { "" } }
  if starts_declared {
    for prefix in Prefix.all { model.add(:declare(prefix, :one, true), :space) }
  }

  for (step, gap) in steps { model.add(step, gap) }
  expect triples.read(model.text).list().flat_map(describe) == model.expected
  expect read_in_chunks(model.text, chunk_size) == triples.read(model.text).list()
}

test "printed triples read back the same" (value: Text, constant: Constant, name: Local) {
  literal = triples.Term.literal(triples.Literal { value })
  first = triples.parse("PREFIX : <x:> :{name.written} a {literal}, {constant.written} .")
  expect first[0].value == literal
  lines = first.map(triple => "{triple}")
  expect triples.parse(lines.join("\n")).map(triple => "{triple}") == lines
}
