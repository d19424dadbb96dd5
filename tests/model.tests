// Writes generated documents in every abbreviation, works out their facts from the tree that they
// were written from, and compares those with what the reader gives. The model calls none of the
// package's code.

import triples { Reader, Statement }

const rdf = "http://www.w3.org/1999/02/22-rdf-syntax-ns#"
const xsd = "http://www.w3.org/2001/XMLSchema#"

table Prefix | written: Str {
  empty      | ""
  dotted     | "e.x"
}

table Namespace | iri: Str {
  one           | "http://one.org/"
  two           | "urn:two#"
}

table Local | written: Str | meaning: Str {
  blank     | ""           | ""
  dotted    | "a.b"        | "a.b"
  escaped   | `1\.`        | "1."
}

table Label      | written: Str | printed: Str {
  dotted         | "_:a.b"      | "_:a.b"
  like_generated | "_:_1"       | "_:__1"
}

table Constant | written: Str                   | value: Str | datatype: Str {
  integer      | "7"                            | "7"        | "integer"
  decimal      | "-.50"                         | "-.50"     | "decimal"
  double       | "1.e3"                         | "1.e3"     | "double"
  boolean      | "true"                         | "true"     | "boolean"
  long         | "'''a .\n# b'''^^<{xsd}token>" | `a .\n# b` | "token"
}

table Gap | written: Str {
  space   | " "
  line    | "\r\n"
  comment | " # it's. é\n"
}

// Each of these breaks a statement wherever it's put.
table Mistake | written: Str {
  word        | "not.a.name"
  iri         | "<a. b>"
  escape      | `"a. \q"`
  prefix      | "undeclared:a.b"
  bracket     | "]"
  paren       | "("
}

type Name = prefixed(Prefix, Local) | full(Namespace)
type Verb = a | named(Name)
type Node = named(Name) | labeled(Label) | brackets(List<Pair>) | list(List<Value>)
type Value = node(Node) | constant(Constant) | tagged
data Pair { verb: Verb, first: Value, more: List<Value> }

data Facts { subject: Node, first: Pair, more: List<Pair> }

type Step = declare(Prefix, Namespace, Bool) | facts(Facts) | broken(Facts, Mistake, u8)

// One statement as it's being written. Each fact has the indexes of its parts' tokens.
data Draft {
  prefixes: Map<Prefix, Namespace>,
  generated: Int,
  tokens: List<Text> = [],
  facts: List<Fact> = [],
  has_unknown_prefix: Bool = false,
}

data Part { printed: Text, token: Size }
data Fact { subject: Part, property: Part, value: Part }

fn Draft.write(edit self, written: Str, printed: Str = "") -> Part {
  @tokens.push(written)
  Part { printed, token: @tokens.size - 1 }
}

fn Draft.mark(edit self, written: Str) { _ = @write(written) }

fn Draft.fresh(edit self) -> Text {
  @generated += 1
  "_:_{@generated}"
}

fn Draft.name(edit self, name: Name) -> Part {
  match name {
    :full(namespace) => @write("<{namespace.iri}>", "<{namespace.iri}>")
    :prefixed(prefix, local) => {
      namespace = @prefixes.get(prefix)
      if namespace is none { @has_unknown_prefix = true }
      @write("{prefix.written}:{local.written}", "<{namespace?.iri else "?"}{local.meaning}>")
    }
  }
}

// Writes a value, and the fact that links to it, if there is one, before those inside it.
fn Draft.value(edit self, value: Value, link: (Part, Part)?) -> Part {
  part = match value {
    :tagged => @write(`"1. \u00e9"@fr-CA`, `"1. é"@fr-CA`)
    :constant(constant) =>
      @write(constant.written, "\"{constant.value}\"^^<{xsd}{constant.datatype}>")
    :node(:named(name)) => @name(name)
    :node(:labeled(label)) => @write(label.written, label.printed)
    :node(:brackets(_)) => @write("[", @fresh())
    :node(:list(items)) => @write("(", if items.is_empty() { "<{rdf}nil>" } else { @fresh() })
  }

  if link is some((subject, property)) { @facts.push(Fact { subject, property, value: part }) }
  if value is :node(:brackets(pairs)) {
    @pairs(part, pairs)
    @mark("]")
  } else if value is :node(:list(items)) {
    @items(part, items)
    @mark(")")
  }

  part
}

fn Draft.items(edit self, cell: Part, items: [Value]) {
  [item, ..] = items else return
  _ = @value(item, (cell, Part { printed: "<{rdf}first>", token: @tokens.size }))
  token = @tokens.size
  next = Part { printed: if items.size == 1 { "<{rdf}nil>" } else { @fresh() }, token }
  @facts.push(Fact { subject: cell, property: Part { printed: "<{rdf}rest>", token }, value: next })
  @items(next, items[1..])
}

fn Draft.pairs(edit self, subject: Part, pairs: [Pair]) {
  for index, pair in pairs {
    if index > 0 { @mark(";") }
    property = if pair.verb is :named(name) { @name(name) } else { @write("a", "<{rdf}type>") }
    _ = @value(pair.first, (subject, property))
    for value in pair.more {
      @mark(",")
      _ = @value(value, (subject, property))
    }
  }
}

fn Draft.statement(edit self, facts: Facts) {
  @pairs(@value(:node(facts.subject), none), [facts.first] + facts.more)
  @mark(".")
}

// A document, and a line for each thing that reading it should give.
data Model {
  text: Text = "",
  expected: List<Text> = [],
  prefixes: Map<Prefix, Namespace> = Map(),
  generated: Int = 0,
}

fn Model.add(edit self, step: Step, gap: Gap) {
  var draft = Draft { prefixes: @prefixes, generated: @generated }
  match step {
    :declare(prefix, namespace, has_period) => {
      draft.tokens = [
        if has_period { "@prefix" } else { "PREFIX" },
        "{prefix.written}:",
        "<{namespace.iri}>",
      ]
      if has_period { draft.mark(".") }
      @prefixes[prefix] = namespace
    }
    :facts(facts) => draft.statement(facts)
    :broken(facts, mistake, place) => {
      draft.statement(facts)
      draft.tokens.insert(Int(place) % draft.tokens.size, mistake.written)
    }
  }

  var offsets = List<Int>()
  for token in draft.tokens {
    // A period needs no space before it.
    if token != "." { @text.add(gap.written) }
    offsets.push(@text.size)
    @text.add(token)
  }

  @expected.push("statement {offsets[0]} to {@text.size}")
  if step is :broken(_, _, _) or draft.has_unknown_prefix {
    @expected.push("broken")
    return
  }

  @generated = draft.generated
  for fact in draft.facts {
    parts = [fact.subject, fact.property, fact.value]
    @expected.push(
      "{parts.map(part => part.printed).join(" ")} . at {parts.map(part => offsets[part.token])}"
    )
  }
}

fn describe(statement: Statement) -> List<Text> {
  var lines: List<Text> = ["statement {statement.span.start.offset} to {statement.span.end.offset}"]
  if statement.content is :broken(_) { lines.push("broken") }
  if statement.content is :facts(facts) {
    for triple in facts {
      origin = triple.origin
      lines.push(
        "{triple} at [{origin.subject.offset}, {origin.property.offset}, {origin.value.offset}]"
      )
    }
  }

  lines
}

fn read_in_chunks(document: [u8], chunk_size: Size) -> List<Statement> {
  var reader = Reader.new(), found = List<Statement>()
  for chunk in document.chunks(chunk_size) {
    reader.push(chunk)
    if reader.next() is some(statement) { found.push(statement) }
  }

  reader.finish()
  found + (take reader).list()
}

type ChunkSize = Int where 1 <= it <= 40

test "the reader agrees with the model" (
  steps: List<(Step, Gap)>,
  starts_declared: Bool,
  chunk_size: ChunkSize,
) {
  var model = Model {}
  if starts_declared {
    for prefix in Prefix.all { model.add(:declare(prefix, :one, true), :space) }
  }

  for (step, gap) in steps { model.add(step, gap) }
  expect triples.read(model.text).list().flat_map(describe) == model.expected
  expect read_in_chunks(model.text, chunk_size) == triples.read(model.text).list()
}

test "printed triples read back the same" (value: Text, constant: Constant, name: Local) {
  literal = triples.Term.literal(triples.Literal { value })
  first = triples.parse("PREFIX : <x:> :{name.written} a {literal}, {constant.written} .")
  expect first[0].value == literal
  lines = first.map(triple => "{triple}")
  expect triples.parse(lines.join("\n")).map(triple => "{triple}") == lines
}
