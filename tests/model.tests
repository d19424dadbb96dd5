// Writes generated documents in every abbreviation, works out their facts from the tree that they
// were written from, and compares those with what the reader gives. The model calls none of the
// package's code.

import triples { Position, Reader, Statement }
import ./grammar { Role, Token }

const rdf = "http://www.w3.org/1999/02/22-rdf-syntax-ns#"
const xsd = "http://www.w3.org/2001/XMLSchema#"

table Prefix | written: Str {
  empty      | ""
  dotted     | "e.x"
}

table Iri   | written: Str {
  one       | "http://one.org/a/"
  two       | "urn:two/b/#"
  below     | "c.d/"
  escaped   | `\u00e9/`
  same      | ""
  malformed | "1:e/"
}

table Local | written: Str | meaning: Str {
  blank     | ""           | ""
  dotted    | "a.b"        | "a.b"
  escaped   | `1\.`        | "1."
}

table Label      | written: Str | printed: Str {
  dotted         | "_:a.b"      | "_:a.b"
  like_generated | "_:_1"       | "_:__1"
}

table Constant | written: Str                   | value: Str | datatype: Str {
  integer      | "7"                            | "7"        | "integer"
  decimal      | "-.50"                         | "-.50"     | "decimal"
  double       | "1.e3"                         | "1.e3"     | "double"
  boolean      | "true"                         | "true"     | "boolean"
  long         | "'''a .\n# b'''^^<{xsd}token>" | `a .\n# b` | "token"
}

table Gap | written: Str {
  space   | " "
  line    | "\r\n"
  returns | "\n\r\r\t"
  comment | " # it's. é\n"
}

// Each of these breaks a statement wherever it's put.
table Mistake | written: Str     | role: Role {
  word        | "not.a.name"     | :invalid(:bad_word)
  iri         | "<a. b>"         | :invalid(:bad_iri)
  escape      | `"a😀. \q"`      | :invalid(:bad_escape)
  prefix      | "undeclared:a.b" | :name(:unknown_prefix("undeclared"))
  bracket     | "]"              | :mark
  paren       | "("              | :mark
}

type Name = prefixed(Prefix, Local) | full(Iri)
type Verb = a | named(Name)
type Node = named(Name) | labeled(Label) | brackets(List<Pair>) | list(List<Value>)
type Value = node(Node) | constant(Constant) | tagged
data Pair { verb: Verb, first: Value, more: List<Value> }

data Facts { subject: Node, first: Pair, more: List<Pair> }

// The Bool says whether a declaration is in the style that has an @ and a period.
type Plan = prefix(Prefix, Iri, Bool) | base(Iri, Bool) | facts(Facts)

// The number picks a token to put the mistake before. `replace` also removes that token, if it's
// in a declaration.
type Damage = nothing | insert(Mistake, u8) | replace(Mistake, u8)

data Step { plan: Plan, damage: Damage = :nothing, gap: Gap = :space }

// What a good statement passes on to the next.
data State { base: Text?, prefixes: Map<Prefix, Text> = Map(), generated: Int = 0 }

// Every base here ends with a slash, apart from any fragment, so resolving is just joining.
fn State.resolve(self, iri: Iri) -> Text? {
  decoded = iri.written.replace(`\u00e9`, "é")
  if iri is :one | :two { return decoded }
  base = @base else return decoded
  if iri == :malformed { none } else { base.trim_suffix("#") + decoded }
}

// One statement as it's being written. Each fact has the indexes of its parts' tokens.
data Draft {
  state: State,
  tokens: List<Token> = [],
  facts: List<Fact> = [],
  declared: Text? = none,
}

data Part { printed: Text, token: Size }
data Fact { subject: Part, property: Part, value: Part }

fn Draft.write(edit self, written: Str, role: Role, printed: Str = "") -> Part {
  @tokens.push(Token { written, role })
  Part { printed, token: @tokens.size - 1 }
}

fn Draft.mark(edit self, written: Str) { _ = @write(written, :mark) }

fn Draft.fresh(edit self) -> Text {
  @state.generated += 1
  "_:_{@state.generated}"
}

fn Draft.iri(edit self, iri: Iri) -> Part {
  meaning = @state.resolve(iri) else return @write("<{iri.written}>", :name(:unresolvable_iri))
  is_left_relative = @state.base is none and iri is not :one | :two
  @write("<{iri.written}>", if is_left_relative { :relative } else { :name(none) }, "<{meaning}>")
}

fn Draft.name(edit self, name: Name) -> Part {
  match name {
    :full(iri) => @iri(iri)
    :prefixed(prefix, local) => {
      namespace = @state.prefixes.get(prefix)
      role: Role = :name(if namespace is none { :unknown_prefix(prefix.written) } else { none })
      @write("{prefix.written}:{local.written}", role, "<{namespace else "?"}{local.meaning}>")
    }
  }
}

// Writes a value, and the fact that links to it, if there is one, before those inside it.
fn Draft.value(edit self, value: Value, link: (Part, Part)?) -> Part {
  part = match value {
    :tagged => @write(`"1. \u00e9"@fr-CA`, :literal, `"1. é"@fr-CA`)
    :constant(constant) =>
      @write(constant.written, :literal, "\"{constant.value}\"^^<{xsd}{constant.datatype}>")
    :node(:named(name)) => @name(name)
    :node(:labeled(label)) => @write(label.written, :label, label.printed)
    :node(:brackets(_)) => @write("[", :mark, @fresh())
    :node(:list(items)) =>
      @write("(", :mark, if items.is_empty() { "<{rdf}nil>" } else { @fresh() })
  }

  if link is some((subject, property)) { @facts.push(Fact { subject, property, value: part }) }
  if value is :node(:brackets(pairs)) {
    @pairs(part, pairs)
    @mark("]")
  } else if value is :node(:list(items)) {
    @items(part, items)
    @mark(")")
  }

  part
}

fn Draft.items(edit self, cell: Part, items: [Value]) {
  [item, ..] = items else return
  _ = @value(item, (cell, Part { printed: "<{rdf}first>", token: @tokens.size }))
  token = @tokens.size
  next = Part { printed: if items.size == 1 { "<{rdf}nil>" } else { @fresh() }, token }
  @facts.push(Fact { subject: cell, property: Part { printed: "<{rdf}rest>", token }, value: next })
  @items(next, items[1..])
}

fn Draft.pairs(edit self, subject: Part, pairs: [Pair]) {
  for index, pair in pairs {
    if index > 0 { @mark(";") }
    property = if pair.verb is :named(name) {
      @name(name)
    } else {
      @write("a", :mark, "<{rdf}type>")
    }

    _ = @value(pair.first, (subject, property))
    for value in pair.more {
      @mark(",")
      _ = @value(value, (subject, property))
    }
  }
}

fn Draft.statement(edit self, plan: Plan) {
  match plan {
    :prefix(prefix, iri, has_period) => {
      @mark(if has_period { "@prefix" } else { "PREFIX" })
      _ = @name(:prefixed(prefix, :blank))
      @declared = "prefix {prefix.written}: {@iri(iri).printed}"
      @state.prefixes[prefix] = @state.resolve(iri) else "?"
    }
    :base(iri, has_period) => {
      @mark(if has_period { "@base" } else { "BASE" })
      @declared = "base {@iri(iri).printed}"
      @state.base = @state.resolve(iri)
    }
    :facts(facts) => @pairs(@value(:node(facts.subject), none), [facts.first] + facts.more)
  }

  if plan.has_period() { @mark(".") }
}

fn Plan.has_period(self) -> Bool { self is not :prefix(_, _, false) | :base(_, false) }

// Leaves the period last, and PREFIX or BASE first, since those say where the statement ends.
fn Draft.damage(edit self, plan: Plan, damage: Damage) {
  (:insert(mistake, pick) | :replace(mistake, pick)) = damage else return
  first = if plan.has_period() { 0 } else { 1 }
  at = first + Int(pick) % (@tokens.size - first)
  if damage is :replace(_, _) and plan is not :facts(_) and @tokens[at].written != "." {
    _ = @tokens.remove(at)
  }

  @tokens.insert(at, Token { written: mistake.written, role: mistake.role })
}

// A document, and a line for each thing that reading it should give.
data Model { state: State, text: Text, expected: List<Text> = [] }

fn Model.add(edit self, step: Step) {
  var draft = Draft { state: @state }
  draft.statement(step.plan)
  draft.damage(step.plan, step.damage)

  // A damaged PREFIX or BASE ends with its line.
  is_one_line = step.damage != :nothing and not step.plan.has_period()
  places = @write(draft.tokens, if is_one_line { :space } else { step.gap })
  @expected.push("statement {places[0]} to {@end()}")
  if is_one_line { @text.add("\n") }
  if grammar.first_fault(draft.tokens) is some(fault) {
    @expected.push("broken at {places[fault.token]}: {fault.reason}")
    return
  }

  expect step.damage == :nothing
  @state = draft.state
  if draft.declared is some(declared) { @expected.push(declared) }
  for fact in draft.facts {
    parts = [fact.subject, fact.property, fact.value]
    printed = parts.map(part => part.printed).join(" ")
    @expected.push("{printed} . at {parts.map(part => places[part.token]).join(" ")}")
  }
}

// Returns where each token starts.
fn Model.write(edit self, tokens: [Token], gap: Gap) -> List<Text> {
  var places = List<Text>()
  for token in tokens {
    // A period needs no space before it.
    if token.written != "." { @text.add(gap.written) }
    places.push(@end())
    @text.add(token.written)
  }

  places
}

// Returns the place just after the text so far, worked out afresh from all of it.
fn Model.end(self) -> Text {
  lines = @text.trim_prefix("\u{feff}").replace("\r\n", "\n").replace("\r", "\n")
  column = (lines.cut_last('\n').1 else lines).char_count() + 1
  "{lines.count("\n") + 1}:{column}@{@text.size}"
}

fn place(position: Position) -> Text { "{position.line}:{position.column}@{position.offset}" }

fn describe(statement: Statement) -> List<Text> {
  var lines: List<Text> = ["statement {place(statement.span.start)} to {place(statement.span.end)}"]
  match statement.content {
    :facts(facts) => for triple in facts {
      origin = triple.origin
      lines.push(
        "{triple} at {[origin.subject, origin.property, origin.value].map(place).join(" ")}"
      )
    }
    :prefix(prefix, namespace) => lines.push("prefix {prefix}: <{namespace}>")
    :base(base) => lines.push("base <{base}>")
    :broken(problem) => lines.push("broken at {place(problem.position)}: {problem.reason}")
  }

  lines
}

fn read_in_chunks(document: [u8], base: triples.Base?, chunk_size: Size) -> List<Statement> {
  var reader = Reader.new(base), found = List<Statement>()
  for chunk in document.chunks(chunk_size) {
    reader.push(chunk)
    if reader.next() is some(statement) { found.push(statement) }
  }

  reader.finish()
  found + (take reader).list()
}

type ChunkSize = Int where 1 <= it <= 40

test "the reader agrees with the model" (
  steps: List<Step>,
  starts_declared: Bool,
  starts_with_base: Bool,
  has_byte_order_mark: Bool,
  chunk_size: ChunkSize,
) {
  base: triples.Base? = if starts_with_base { "x:/given/" } else { none }
  var model = Model {
    state: State { base },
    text: if has_byte_order_mark { "\u{feff}" } else { "" },
  }

  if starts_declared {
    for prefix in Prefix.all { model.add(Step { plan: :prefix(prefix, :one, true) }) }
  }

  for step in steps { model.add(step) }
  statements = triples.read(model.text, base).list()
  expect statements.flat_map(describe) == model.expected
  expect read_in_chunks(model.text, base, chunk_size) == statements
}

test "printed triples read back the same" (value: Text, constant: Constant, name: Local) {
  literal = triples.Term.literal(triples.Literal { value })
  first = triples.parse("PREFIX : <x:> :{name.written} a {literal}, {constant.written} .")
  expect first[0].value == literal
  lines = first.map(triple => "{triple}")
  expect triples.parse(lines.join("\n")).map(triple => "{triple}") == lines
}
