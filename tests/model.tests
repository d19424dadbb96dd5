// Writes generated documents in every abbreviation, works out their facts from the tree that they
// were written from, and compares those with what the reader gives. The model calls none of the
// package's code.

import triples { Format, Limit, Position, Reader, Reason, Statement, Stem, Term, Triple }
import ./grammar { Role, Setting, Token, rdf }

const xsd = "http://www.w3.org/2001/XMLSchema#"

table Prefix | written: Str {
  empty      | ""
  dotted     | "e.x"
}

table Iri   | written: Str {
  one       | "http://one.org/a/"
  two       | "urn:two/b/#"
  below     | "c.d/"
  escaped   | `\u00e9/`
  same      | ""
  malformed | "1:e/"
}

table Local | written: Str | meaning: Str {
  empty     | ""           | ""
  dotted    | "a.b"        | "a.b"
  wide      | "é.語"       | "é.語"
  escaped   | `1\.`        | "1."
}

// The last column is for when there's a stem, which is `cat`.
table Label      | written: Str | printed: Str | printed_beside_stem: Str {
  dotted         | "_:a.b"      | "_:a.b"      | "_:a.b"
  like_generated | "_:_1"       | "_:__1"      | "_:__1"
  like_stemmed   | "_:cat_1"    | "_:cat_1"    | "_:_cat_1"
  other_stem     | "_:dog_1"    | "_:dog_1"    | "_:_dog_1"
  no_stem        | "_:a_b_1"    | "_:a_b_1"    | "_:a_b_1"
}

table Constant | written: Str                   | value: Str | datatype: Str {
  integer      | "7"                            | "7"        | "integer"
  decimal      | "-.50"                         | "-.50"     | "decimal"
  double       | "1.e3"                         | "1.e3"     | "double"
  boolean      | "true"                         | "true"     | "boolean"
  long         | "'''a .\n# b'''^^<{xsd}token>" | `a .\n# b` | "token"
  one_line     | "'''a''. #'''^^<{xsd}token>"   | "a''. #"   | "token"
}

table Gap | written: Str {
  space   | " "
  line    | "\r\n"
  returns | "\n\r\r\t"
  comment | " # it's. é\n"
}

// Each of these breaks a statement wherever it's put.
table Mistake | written: Str     | role: Role {
  word        | "not.a.name"     | :invalid(:bad_word)
  iri         | "<a. b>"         | :invalid(:bad_iri)
  escape      | `"a😀. \q"`      | :invalid(:bad_escape)
  prefix      | "undeclared:a.b" | :name(:unknown_prefix("undeclared"))
  bracket     | "]"              | :mark
  paren       | "("              | :mark
}

// Each of these takes the rest of its line, whose periods end nothing.
table Unclosed | written: Str           | reason: Reason {
  string       | `"a . 'b' <c> \" # d.` | :unclosed_string
  other_quote  | `'a . "b" .5\`         | :unclosed_string
  iri          | `<a . "b" # c.`        | :unclosed_iri
}

type Name = prefixed(Prefix, Local) | full(Iri)
type Verb = a | named(Name)
type Node = named(Name) | labeled(Label) | brackets(List<Pair>) | list(List<Value>)
type Value = node(Node) | constant(Constant) | tagged
data Pair { verb: Verb, first: Value, more: List<Value> }

data Facts { subject: Node, first: Pair, more: List<Pair> }

// The Bool says whether a declaration is in the style that has an @ and a period.
type Plan = prefix(Prefix, Iri, Bool) | base(Iri, Bool) | facts(Facts)

// The number picks the token where it happens.
type Damage =
  | insert(Mistake, u8)
  | replace(Mistake, u8)             // Only a declaration loses the token.
  | leave_open(Unclosed, u8)         // The statement goes on in the next line.
  | leave_open_at_end(Unclosed, u8)  // The line ends with a period that stands alone.

// These damage the last statement, and take the rest of the input.
type Ending = cut_off(u8) | in_long_string(u8)

data Step { plan: Plan, damage: Damage? = none, gap: Gap = :space }

type GraphName = named(Name) | labeled(Label) | anonymous

// The Bool says whether it starts with GRAPH.
data Opening { name: (Bool, GraphName)?, damage: Damage? = none }

// Nothing makes the braces pair up. The step that a closing holds comes just before it, with no
// period.
type TrigStep = plain(Step) | opening(Opening) | closing(Step?) | graph(Opening, List<Step>, Step?)

data Quad { subject: GraphName, property: Iri, value: Value, graph: GraphName?, damage: Damage? }
type QuadStep = plain(Step) | quad(Quad)

// What a good statement passes on to the next.
data State { base: Text?, stem: Stem?, prefixes: Map<Prefix, Text> = Map(), generated: Int = 0 }

// Every base here ends with a slash, apart from any fragment, so resolving is just joining.
fn State.resolve(self, iri: Iri) -> Text? {
  decoded = iri.written.replace(`\u00e9`, "é")
  if iri is :one | :two { return decoded }
  base = @base else return decoded
  if iri == :malformed { none } else { base.trim_suffix("#") + decoded }
}

fn State.declared_size(self) -> Int {
  sizes = @prefixes.map((prefix, namespace) => prefix.written.size + namespace.size)
  sizes.sum() + (@base?.size else 0)
}

// One statement as it's being written. Each fact has the indexes of its parts' tokens.
data Draft {
  state: State,
  tokens: List<Token> = [],
  facts: List<Fact> = [],
  declared: Text? = none,
  graph: Part? = none,  // The name that an opening or a quad has.
  is_before_closing: Bool = false,
}

data Part { printed: Text, token: Size }
data Fact { subject: Part, property: Part, value: Part }

fn Draft.write(edit self, written: Str, role: Role, printed: Str = "", size: Int = 0) -> Part {
  @tokens.push(Token { written, role, printed, size })
  Part { printed, token: @tokens.size - 1 }
}

fn Draft.mark(edit self, written: Str) { _ = @write(written, :mark) }

fn Draft.fresh(edit self) -> Text {
  @state.generated += 1
  "_:{@state.stem else ""}_{@state.generated}"
}

fn Draft.iri(edit self, iri: Iri) -> Part {
  meaning = @state.resolve(iri) else return @write("<{iri.written}>", :name(:unresolvable_iri))
  is_left_relative = @state.base is none and iri is not :one | :two
  role: Role = if is_left_relative { :relative } else { :name(none) }
  @write("<{iri.written}>", role, "<{meaning}>", meaning.size)
}

fn Draft.name(edit self, name: Name) -> Part {
  match name {
    :full(iri) => @iri(iri)
    :prefixed(prefix, local) => {
      namespace = @state.prefixes.get(prefix)
      role: Role = :name(if namespace is none { :unknown_prefix(prefix.written) } else { none })
      meaning = "{namespace else "?"}{local.meaning}"
      @write("{prefix.written}:{local.written}", role, "<{meaning}>", meaning.size)
    }
  }
}

// Writes a value, and the fact that links to it, if there is one, before those inside it.
fn Draft.value(edit self, value: Value, link: (Part, Part)?) -> Part {
  part = match value {
    :tagged => {
      size = "1. é".size + "{rdf}langString".size + "fr-CA".size
      @write(`"1. \u00e9"@fr-CA`, :literal, `"1. é"@fr-CA`, size)
    }
    :constant(constant) => {
      datatype = "{xsd}{constant.datatype}"
      size = constant.value.replace(`\n`, "\n").size + datatype.size
      @write(constant.written, :literal, "\"{constant.value}\"^^<{datatype}>", size)
    }
    :node(:named(name)) => @name(name)
    :node(:labeled(label)) => {
      printed = if @state.stem is none { label.printed } else { label.printed_beside_stem }
      @write(label.written, :label, printed, label.written.size - "_:".size)
    }
    :node(:brackets(_)) => @write("[", :mark, @fresh())
    :node(:list(items)) =>
      @write("(", :mark, if items.is_empty() { "<{rdf}nil>" } else { @fresh() })
  }

  if link is some((subject, property)) { @facts.push(Fact { subject, property, value: part }) }
  if value is :node(:brackets(pairs)) {
    @pairs(part, pairs)
    @mark("]")
  } else if value is :node(:list(items)) {
    @items(part, items)
    @mark(")")
  }

  part
}

fn Draft.items(edit self, cell: Part, items: [Value]) {
  [item, ..] = items else return
  _ = @value(item, (cell, Part { printed: "<{rdf}first>", token: @tokens.size }))
  token = @tokens.size
  next = Part { printed: if items.size == 1 { "<{rdf}nil>" } else { @fresh() }, token }
  @facts.push(Fact { subject: cell, property: Part { printed: "<{rdf}rest>", token }, value: next })
  @items(next, items[1..])
}

fn Draft.pairs(edit self, subject: Part, pairs: [Pair]) {
  for index, pair in pairs {
    if index > 0 { @mark(";") }
    property = if pair.verb is :named(name) {
      @name(name)
    } else {
      @write("a", :mark, "<{rdf}type>")
    }

    _ = @value(pair.first, (subject, property))
    for value in pair.more {
      @mark(",")
      _ = @value(value, (subject, property))
    }
  }
}

fn Draft.statement(edit self, plan: Plan) {
  match plan {
    :prefix(prefix, iri, has_period) => {
      @mark(if has_period { "@prefix" } else { "PREFIX" })
      _ = @name(:prefixed(prefix, :empty))
      @declared = "prefix {prefix.written}: {@iri(iri).printed}"
      @state.prefixes[prefix] = @state.resolve(iri) else "?"
    }
    :base(iri, has_period) => {
      @mark(if has_period { "@base" } else { "BASE" })
      @declared = "base {@iri(iri).printed}"
      @state.base = @state.resolve(iri)
    }
    :facts(facts) => @pairs(@value(:node(facts.subject), none), [facts.first] + facts.more)
  }

  if plan.has_period() { @mark(".") }
}

fn Draft.graph_name(edit self, name: GraphName) -> Part {
  node: Node = match name {
    :named(named) => :named(named)
    :labeled(label) => :labeled(label)
    :anonymous => :brackets([])
  }

  @value(:node(node), none)
}

fn Plan.has_period(self) -> Bool { self is not :prefix(_, _, false) | :base(_, false) }

// Leaves the period or brace last, and PREFIX or BASE first, since those say where the statement
// ends.
fn Draft.damage(edit self, damage: Damage) {
  has_end = not @starts_with_keyword()
  end: Text = if has_end { copy @tokens[@tokens.size - 1].written } else { "." }
  (:insert(_, pick) | :replace(_, pick) | :leave_open(_, pick) | :leave_open_at_end(_, pick)) =
    damage
  first = if has_end { 0 } else { 1 }
  at = first + Int(pick) % (@tokens.size - first)
  match damage {
    :insert(mistake, _) => @tokens.insert(at, mistake.token())
    :replace(mistake, _) => {
      if @declared is not none and @tokens[at].written != "." { _ = @tokens.remove(at) }
      @tokens.insert(at, mistake.token())
    }
    :leave_open(unclosed, _) => {
      if not has_end { @tokens.truncate(at) }
      @tokens.insert(at, Token { ..unclosed.token(), ends_line: true })
    }
    :leave_open_at_end(unclosed, _) => {
      @tokens.truncate(at)
      @tokens.push(Token { ..unclosed.token(), written: "{unclosed.written} " })
      @tokens.push(Token { written: end, role: :mark, ends_line: true })
    }
  }

  // A damaged PREFIX or BASE ends with its line.
  if not has_end { @tokens[@tokens.size - 1].ends_line = true }
}

fn Draft.starts_with_keyword(self) -> Bool { @tokens[0].written is "PREFIX" | "BASE" }

fn Mistake.token(self) -> Token { Token { written: @written, role: @role } }

fn Unclosed.token(self) -> Token { Token { written: @written, role: :invalid(@reason) } }

// A graph's name as it prints, where it was written, and what it counts for.
data Named { printed: Text, place: Text, size: Int }

// A `{` that isn't matched yet.
data Brace { place: Text, is_good: Bool, name: Named? }

// A document, and a line for each thing that reading it should give.
data Model {
  base: triples.Base?,
  limit: Limit?,
  format: Format,
  stem: Stem?,
  state: State,
  text: Text,
  braces: List<Brace> = [],
  line: List<Token> = [],  // In N-Quads, the tokens of a line that hasn't ended.
  expected: List<Text> = [],
}

data Start { is_declared: Bool, has_base: Bool, has_stem: Bool, has_byte_order_mark: Bool }

fn Model.new(start: Start, limit: Limit?, format: Format) -> Model {
  base: triples.Base? = if start.has_base { "x:/given/" } else { none }
  text = if start.has_byte_order_mark { "\u{feff}" } else { "" }
  stem: Stem? = if start.has_stem { "cat" } else { none }
  var model = Model { base, limit, format, stem, state: State { base, stem }, text }
  if start.is_declared {
    for prefix in Prefix.all { model.add(Step { plan: :prefix(prefix, :one, true) }) }
  }

  model
}

fn Model.add(edit self, step: Step) { @write(@draft(step), step.gap_between_tokens()) }

fn Step.gap_between_tokens(self) -> Gap {
  if @damage is none or @plan.has_period() { @gap } else { :space }
}

fn Model.draft(self, step: Step) -> Draft {
  var draft = Draft { state: @state }
  draft.statement(step.plan)
  damage = step.damage else return draft
  draft.damage(damage)
  expect grammar.first_fault(draft.tokens, Setting {}) is not none
  draft
}

fn Model.add_trig(edit self, step: TrigStep) {
  match step {
    :plain(plain) => @add(plain)
    :opening(opening) => @open(opening)
    :closing(last) => @close(last)
    :graph(opening, steps, last) => {
      @open(opening)
      for inner in steps { @add(inner) }
      @close(last)
    }
  }
}

fn Model.open(edit self, opening: Opening) {
  var draft = Draft { state: @state }
  if opening.name is some((has_keyword, name)) {
    if has_keyword { draft.mark("GRAPH") }
    draft.graph = draft.graph_name(name)
  }

  draft.mark(`{`)
  if opening.damage is some(damage) { draft.damage(damage) }
  @write(draft, :line)
}

fn Model.close(edit self, last: Step?) {
  if last is some(step) {
    var draft = Draft { ..@draft(step), is_before_closing: true }
    if draft.tokens.last()?.written == "." { _ = draft.tokens.pop() }
    @write(draft, step.gap_between_tokens())
  }

  brace = Token { written: "}", role: :mark, ends_line: last?.damage is not none }
  @write(Draft { state: @state, tokens: [brace] }, :space)
}

fn Model.add_quad(edit self, quad: Quad) {
  var draft = Draft { state: @state }
  link = (draft.graph_name(quad.subject), draft.iri(quad.property))
  _ = draft.value(quad.value, link)
  if quad.graph is some(name) { draft.graph = draft.graph_name(name) }
  draft.mark(".")
  if quad.damage is some(damage) { draft.damage(damage) }
  @write(draft, :space)
}

fn Model.add_last(edit self, plan: Plan, ending: Ending) {
  var draft = Draft { state: @state }
  draft.statement(plan)
  (:cut_off(pick) | :in_long_string(pick)) = ending
  draft.tokens.truncate(1 + Int(pick) % (draft.tokens.size - 1))
  if ending is :in_long_string(_) {
    draft.tokens.push(Token {
      written: "'''a'' .\n<s> <p> <o> .\n",
      role: :invalid(:unclosed_string),
    })
  }

  expect grammar.first_fault(draft.tokens, Setting {}) is not none
  @write(draft, :space)
}

fn Model.write(edit self, draft: Draft, gap: Gap) {
  if @format != :nquads { return @write_statement(draft, gap) }

  // Only the lines count, whatever statements the tokens were meant to make.
  for token in draft.tokens {
    if token.written != "." { @separate(gap) }
    (start, rest) = token.written.cut('\n')
    cut = Token { written: start, role: :invalid(:unclosed_string), ends_line: true }
    @line.push(if rest is none { token } else { cut })
    if @line[@line.size - 1].ends_line { @write_line() }
  }
}

// In N-Quads, every gap but a space ends the line.
fn Model.separate(edit self, gap: Gap) {
  if gap == :space { return }
  @write_line()
  @text.add(gap.written)
}

fn Model.write_line(edit self) {
  if @line.is_empty() { return }
  var draft = Draft { state: @state, tokens: replace(edit @line, []) }
  parts =
    List.filled_by(draft.tokens.size, token => Part { printed: draft.tokens[token].printed, token })
  if parts is [subject, property, value, ..] { draft.facts.push(Fact { subject, property, value }) }
  if parts is [_, _, _, graph, _] { draft.graph = graph }
  @write_statement(draft, :space)
}

fn Model.write_statement(edit self, draft: Draft, gap: Gap) {
  var places = List<Text>(), end = ""
  for token in draft.tokens {
    // A period or a brace needs no space before it.
    if token.written is not "." | `{` | "}" { @text.add(gap.written) }
    places.push(@end())
    @text.add(token.written)
    end = @end()
    if token.ends_line { @text.add("\n") }
  }

  @expected.push("statement {places[0]} to {end}")
  fault = @first_fault(draft)
  name = if fault is none { draft.graph_named(places) } else { none }
  if fault is some(found) {
    @expected.push("broken at {places.get(found.token) else end}: {found.reason}")
  } else {
    @accept(draft, places, name)
  }

  match draft.tokens[draft.tokens.size - 1].written {
    `{` => @braces.push(Brace { place: places[places.size - 1], is_good: fault is none, name })
    "}" => _ = @braces.pop()
    else => {}
  }
}

fn Draft.graph_named(self, places: [Text]) -> Named? {
  part = try @graph
  Named { printed: part.printed, place: places[part.token], size: @tokens[part.token].size }
}

fn Model.first_fault(self, draft: Draft) -> grammar.Fault? {
  at_start = grammar.Fault { reason: :in_broken_graph, token: 0 }
  if @braces.any(brace => not brace.is_good) { return at_start }
  if draft.tokens[0].written == "}" {
    return if @braces.is_empty() {
      grammar.Fault { ..at_start, reason: :unopened_graph }
    } else {
      none
    }
  }

  graph_size = @braces.last().map(brace => brace.name?.size else 0)
  setting = Setting { format: @format, graph_size, is_before_closing: draft.is_before_closing }
  grammar.first_fault(draft.tokens, setting, @limit, draft.state.declared_size())
}

fn Model.accept(edit self, draft: Draft, places: [Text], name: Named?) {
  @state = draft.state
  if draft.declared is some(declared) { @expected.push(declared) }
  graph = name else @braces.last()?.name
  (printed_graph, graph_place) = if graph is some(named) {
    (" {named.printed}", " {named.place}")
  } else {
    ("", "")
  }

  last = draft.tokens[draft.tokens.size - 1].written
  if last == `{` { @expected.push("opening{printed_graph} at{graph_place}") }
  if last == "}" { @expected.push("closing") }
  for fact in draft.facts {
    parts = [fact.subject, fact.property, fact.value]
    printed = parts.map(part => part.printed).join(" ")
    origins = parts.map(part => places[part.token]).join(" ")
    @expected.push("{printed}{printed_graph} . at {origins}{graph_place}")
  }
}

fn Model.finish(edit self, last: (Plan, Ending)?) {
  if last is some((plan, ending)) { @add_last(plan, ending) }
  @write_line()
  outermost = @braces.first() else return
  @expected.push("statement {@end()} to {@end()}")
  @expected.push("broken at {outermost.place}: {Reason.unclosed_graph}")
}

// Returns the place just after the text so far, worked out afresh from all of it.
fn Model.end(self) -> Text {
  lines = @text.trim_prefix("\u{feff}").replace("\r\n", "\n").replace("\r", "\n")
  column = (lines.cut_last('\n').1 else lines).char_count() + 1
  "{lines.count("\n") + 1}:{column}@{@text.size}"
}

fn place(position: Position) -> Text { "{position.line}:{position.column}@{position.offset}" }

fn place_of(origin: Position?) -> Text {
  if origin is some(position) { " {place(position)}" } else { "" }
}

fn describe(statement: Statement) -> List<Text> {
  var lines: List<Text> = ["statement {place(statement.span.start)} to {place(statement.span.end)}"]
  match statement.content {
    :facts(facts) => for triple in facts {
      origin = triple.origin
      places = [origin.subject, origin.property, origin.value].map(place).join(" ")
      lines.push("{triple} at {places}{place_of(origin.graph)}")
    }
    :prefix(prefix, namespace) => lines.push("prefix {prefix}: <{namespace}>")
    :base(base) => lines.push("base <{base}>")
    :opening(none) => lines.push("opening at{place_of(statement.graph_origin)}")
    :opening(some(graph)) => lines.push("opening {graph.name} at{place_of(statement.graph_origin)}")
    :closing => lines.push("closing")
    :broken(problem) => lines.push("broken at {place(problem.position)}: {problem.reason}")
  }

  lines
}

fn read_in_chunks(model: Model, chunk_size: Size) -> List<Statement> {
  var reader = Reader.new(model.base, model.limit, model.format, model.stem)
  var found = List<Statement>()
  for chunk in model.text.bytes.chunks(chunk_size) {
    reader.push(chunk)
    if reader.next() is some(statement) { found.push(statement) }
  }

  reader.finish()
  found + (take reader).list()
}

fn is_too_large(statement: Statement) -> Bool {
  statement.content is :broken(problem) and problem.reason is :too_large(_)
}

type ChunkSize = Int where 1 <= it <= 40

fn compare(
  start: Start,
  steps: [Step],
  last: (Plan, Ending)?,
  chunk_size: ChunkSize,
  limit: Limit? = none,
) {
  var model = Model.new(start, limit, :turtle)
  for step in steps { model.add(step) }
  model.finish(last)
  check(model, chunk_size)

  // These documents have no braces, so TriG has to give just the same.
  check(Model { ..model, format: :trig }, chunk_size)
}

fn check(model: Model, chunk_size: ChunkSize) {
  Model { text, base, limit, format, stem, .. } = model
  statements = triples.read(text, base, limit, format, stem).list()
  expect statements.flat_map(describe) == model.expected
  expect read_in_chunks(model, chunk_size) == statements
  if not statements.any(is_too_large) {
    expect statements == triples.read(text, base, none, format, stem).list()
  }

  var all = List<Triple>()
  for statement in statements {
    if statement.content is :facts(facts) { all.extend(facts) }
    if statement.content is :broken(first) {
      expect triples.parse(text, base, limit, format, stem) fails problem and problem == first
      return
    }
  }

  expect triples.parse(text, base, limit, format, stem) == all
}

test "the reader agrees with the model" (
  start: Start,
  plans: List<(Plan, Gap)>,
  chunk_size: ChunkSize,
) {
  compare(start, plans.map(((plan, gap)) => Step { plan, gap }), none, chunk_size)
}

test "the reader agrees with the model on damaged documents" (
  start: Start,
  steps: List<Step>,
  last: (Plan, Ending)?,
  chunk_size: ChunkSize,
) {
  compare(start, steps, last, chunk_size)
}

// The first limit is near what the declarations add up to, and the second near a statement's facts.
test "the reader agrees with the model under a limit" (
  start: Start,
  steps: List<Step>,
  last: (Plan, Ending)?,
  chunk_size: ChunkSize,
  limit: u8,
) {
  compare(start, steps, last, chunk_size, each(Int(limit) % 80, 40 + 3 * Int(limit)))
}

fn trig_model(start: Start, steps: [TrigStep], last: (Plan, Ending)?, limit: Limit?) -> Model {
  var model = Model.new(start, limit, :trig)
  for step in steps { model.add_trig(step) }
  model.finish(last)
  model
}

test "the reader agrees with the model on TriG" (
  start: Start,
  steps: List<TrigStep>,
  last: (Plan, Ending)?,
  chunk_size: ChunkSize,
  limit: u8?,
) {
  check(trig_model(start, steps, last, limit.map(it => 40 + 3 * Int(it))), chunk_size)
}

// Most of the documents above soon have a broken opening. These have facts in good graphs.
test "the reader agrees with the model on good graphs, which read back the same as N-Quads" (
  graphs: List<((Bool, GraphName)?, List<Facts>, Facts?)>,
  has_stem: Bool,
  chunk_size: ChunkSize,
  limit: u8,
) {
  steps = graphs.map(
    ((name, inner, last)) => TrigStep.graph(
      Opening { name },
      inner.map(facts => Step { plan: :facts(facts) }),
      last.map(facts => Step { plan: :facts(facts) }),
    )
  )

  start = Start { is_declared: true, has_base: false, has_stem, has_byte_order_mark: false }
  check(trig_model(start, steps, none, 40 + 3 * Int(limit)), chunk_size)
  model = trig_model(start, steps, none, none)
  check(model, chunk_size)

  facts = triples.parse(model.text, format: :trig, stem: model.stem)
  read_back = triples.parse(facts.map(fact => "{fact}").join("\n"), format: :nquads)
  expect read_back.map(fact => terms_of(fact, term => term))
    == facts.map(fact => terms_of(fact, as_written))
}

fn terms_of(fact: Triple, change: fn(Term) -> Term) -> List<Term> {
  var terms: List<Term> = [fact.subject, :iri(fact.property), fact.value]
  if fact.graph is some(graph) { terms.push(graph.name) }
  terms.map(change)
}

fn as_written(term: Term) -> Term {
  if term is :blank(blank) { :blank(:written(blank.label())) } else { term }
}

test "the reader agrees with the model on N-Quads" (
  start: Start,
  steps: List<(Gap, QuadStep)>,
  last: (Plan, Ending)?,
  chunk_size: ChunkSize,
  limit: u8?,
) {
  var model = Model.new(start, limit.map(it => Int(it) % 100), :nquads)
  for (gap, step) in steps {
    model.separate(gap)
    match step {
      :plain(plain) => model.add(plain)
      :quad(quad) => model.add_quad(quad)
    }
  }

  model.finish(last)
  check(model, chunk_size)
}

test "printed triples read back the same" (value: Text, constant: Constant, name: Local) {
  literal = triples.Term.literal(triples.Literal { value })
  first = triples.parse("PREFIX : <x:> :{name.written} a {literal}, {constant.written} .")
  expect first[0].value == literal
  lines = first.map(triple => "{triple}")
  expect triples.parse(lines.join("\n")).map(triple => "{triple}") == lines
}
