// Writes generated documents in every abbreviation, works out their facts from the tree that they
// were written from, and compares those with what the reader gives. The model calls none of the
// package's code.

import triples { Format, Limit, Position, Reader, Reason, Statement, Stem, Term, Triple }
import ./model/drafts { Draft, Fact, Part, State }
import ./model/grammar { Setting, Token }
import ./model/plans {
  Constant, Ending, Facts, Gap, GraphName, Local, Opening, Plan, Prefix, QuadStep, Start, Step,
  TrigStep,
}

// A graph's name as it prints, where it was written, and what it counts for.
data Named { printed: Text, place: Text, size: Int }

// A `{` that isn't matched yet.
data Brace { place: Text, is_good: Bool, name: Named? }

// A document, and a line for each thing that reading it should give.
data Model {
  base: triples.Base?,
  limit: Limit?,
  format: Format,
  stem: Stem?,
  state: State,
  text: Text,
  braces: List<Brace> = [],
  line: List<Token> = [],  // In N-Quads, the tokens of a line that hasn't ended.
  expected: List<Text> = [],
}

fn Model.new(start: Start, limit: Limit?, format: Format) -> Model {
  base: triples.Base? = if start.has_base { "x:/given/" } else { none }
  text = if start.has_byte_order_mark { "\u{feff}" } else { "" }
  stem: Stem? = if start.has_stem { "cat" } else { none }
  var model = Model { base, limit, format, stem, state: State { base, stem }, text }
  if start.is_declared {
    for prefix in Prefix.all { model.add(Step { plan: :prefix(prefix, :one, true) }) }
  }

  model
}

fn Model.add(edit self, step: Step) {
  @write(drafts.of_step(@state, step), step.gap_between_tokens())
}

fn Model.add_trig(edit self, step: TrigStep) {
  match step {
    :plain(plain) => @add(plain)
    :opening(opening) => @open(opening)
    :closing(last) => @close(last)
    :graph(opening, steps, last) => {
      @open(opening)
      for inner in steps { @add(inner) }
      @close(last)
    }
  }
}

fn Model.open(edit self, opening: Opening) { @write(drafts.of_opening(@state, opening), :line) }

fn Model.close(edit self, last: Step?) {
  if last is some(step) {
    var draft = Draft { ..drafts.of_step(@state, step), is_before_closing: true }
    if draft.tokens.last()?.written == "." { _ = draft.tokens.pop() }
    @write(draft, step.gap_between_tokens())
  }

  brace = Token { written: "}", role: :mark, ends_line: last?.damage is not none }
  @write(Draft { state: @state, tokens: [brace] }, :space)
}

fn Model.write(edit self, draft: Draft, gap: Gap) {
  if @format != :nquads { return @write_statement(draft, gap) }

  // Only the lines count, whatever statements the tokens were meant to make.
  for token in draft.tokens {
    if token.written != "." { @separate(gap) }
    (start, rest) = token.written.cut('\n')
    cut = Token { written: start, role: :invalid(:unclosed_string), ends_line: true }
    @line.push(if rest is none { token } else { cut })
    if @line[@line.size - 1].ends_line { @write_line() }
  }
}

// In N-Quads, every gap but a space ends the line.
fn Model.separate(edit self, gap: Gap) {
  if gap == :space { return }
  @write_line()
  @text.add(gap.written)
}

fn Model.write_line(edit self) {
  if @line.is_empty() { return }
  var draft = Draft { state: @state, tokens: replace(edit @line, []) }
  parts =
    List.filled_by(draft.tokens.size, token => Part { printed: draft.tokens[token].printed, token })
  if parts is [subject, property, value, ..] { draft.facts.push(Fact { subject, property, value }) }
  if parts is [_, _, _, graph, _] { draft.graph = graph }
  @write_statement(draft, :space)
}

fn Model.write_statement(edit self, draft: Draft, gap: Gap) {
  var places = List<Text>(), end = ""
  for token in draft.tokens {
    // A period or a brace needs no space before it.
    if token.written is not "." | `{` | "}" { @text.add(gap.written) }
    places.push(@end())
    @text.add(token.written)
    end = @end()
    if token.ends_line { @text.add("\n") }
  }

  @expected.push("statement {places[0]} to {end}")
  fault = @first_fault(draft)
  name = if fault is none { graph_named(draft, places) } else { none }
  if fault is some(found) {
    @expected.push("broken at {places.get(found.token) else end}: {found.reason}")
  } else {
    @accept(draft, places, name)
  }

  match draft.tokens[draft.tokens.size - 1].written {
    `{` => @braces.push(Brace { place: places[places.size - 1], is_good: fault is none, name })
    "}" => _ = @braces.pop()
    else => {}
  }
}

fn graph_named(draft: Draft, places: [Text]) -> Named? {
  part = try draft.graph
  Named { printed: part.printed, place: places[part.token], size: draft.tokens[part.token].size }
}

fn Model.first_fault(self, draft: Draft) -> grammar.Fault? {
  at_start = grammar.Fault { reason: :in_broken_graph, token: 0 }
  if @braces.any(brace => not brace.is_good) { return at_start }
  if draft.tokens[0].written == "}" {
    return if @braces.is_empty() {
      grammar.Fault { ..at_start, reason: :unopened_graph }
    } else {
      none
    }
  }

  graph_size = @braces.last().map(brace => brace.name?.size else 0)
  setting = Setting { format: @format, graph_size, is_before_closing: draft.is_before_closing }
  grammar.first_fault(draft.tokens, setting, @limit, draft.state.declared_size())
}

fn Model.accept(edit self, draft: Draft, places: [Text], name: Named?) {
  @state = draft.state
  if draft.declared is some(declared) { @expected.push(declared) }
  graph = name else @braces.last()?.name
  (printed_graph, graph_place) = if graph is some(named) {
    (" {named.printed}", " {named.place}")
  } else {
    ("", "")
  }

  last = draft.tokens[draft.tokens.size - 1].written
  if last == `{` { @expected.push("opening{printed_graph} at{graph_place}") }
  if last == "}" { @expected.push("closing") }
  for fact in draft.facts {
    parts = [fact.subject, fact.property, fact.value]
    printed = parts.map(part => part.printed).join(" ")
    origins = parts.map(part => places[part.token]).join(" ")
    @expected.push("{printed}{printed_graph} . at {origins}{graph_place}")
  }
}

fn Model.finish(edit self, last: (Plan, Ending)?) {
  if last is some((plan, ending)) { @write(drafts.of_last(@state, plan, ending), :space) }
  @write_line()
  outermost = @braces.first() else return
  @expected.push("statement {@end()} to {@end()}")
  @expected.push("broken at {outermost.place}: {Reason.unclosed_graph}")
}

// Returns the place just after the text so far, worked out afresh from all of it.
fn Model.end(self) -> Text {
  lines = @text.trim_prefix("\u{feff}").replace("\r\n", "\n").replace("\r", "\n")
  column = (lines.cut_last('\n').1 else lines).char_count() + 1
  "{lines.count("\n") + 1}:{column}@{@text.size}"
}

fn place(position: Position) -> Text { "{position.line}:{position.column}@{position.offset}" }

fn place_of(origin: Position?) -> Text {
  if origin is some(position) { " {place(position)}" } else { "" }
}

fn describe(statement: Statement) -> List<Text> {
  var lines: List<Text> = ["statement {place(statement.span.start)} to {place(statement.span.end)}"]
  match statement.content {
    :facts(facts) => for triple in facts {
      origin = triple.origin
      places = [origin.subject, origin.property, origin.value].map(place).join(" ")
      lines.push("{triple} at {places}{place_of(origin.graph)}")
    }
    :prefix(prefix, namespace) => lines.push("prefix {prefix}: <{namespace}>")
    :base(base) => lines.push("base <{base}>")
    :opening(none) => lines.push("opening at{place_of(statement.graph_origin)}")
    :opening(some(graph)) => lines.push("opening {graph.name} at{place_of(statement.graph_origin)}")
    :closing => lines.push("closing")
    :broken(problem) => lines.push("broken at {place(problem.position)}: {problem.reason}")
  }

  lines
}

fn read_in_chunks(model: Model, chunk_size: Size) -> List<Statement> {
  var reader = Reader.new(model.base, model.limit, model.format, model.stem)
  var found = List<Statement>()
  for chunk in model.text.bytes.chunks(chunk_size) {
    reader.push(chunk)
    if reader.next() is some(statement) { found.push(statement) }
  }

  reader.finish()
  found + (take reader).list()
}

fn is_too_large(statement: Statement) -> Bool {
  statement.content is :broken(problem) and problem.reason is :too_large(_)
}

type ChunkSize = Int where 1 <= it <= 40

fn compare(
  start: Start,
  steps: [Step],
  last: (Plan, Ending)?,
  chunk_size: ChunkSize,
  limit: Limit? = none,
) {
  var model = Model.new(start, limit, :turtle)
  for step in steps { model.add(step) }
  model.finish(last)
  check(model, chunk_size)

  // These documents have no braces, so TriG has to give just the same.
  check(Model { ..model, format: :trig }, chunk_size)
}

fn check(model: Model, chunk_size: ChunkSize) {
  Model { text, base, limit, format, stem, .. } = model
  statements = triples.read(text, base, limit, format, stem).list()
  expect statements.flat_map(describe) == model.expected
  expect read_in_chunks(model, chunk_size) == statements
  if not statements.any(is_too_large) {
    expect statements == triples.read(text, base, none, format, stem).list()
  }

  var all = List<Triple>()
  for statement in statements {
    if statement.content is :facts(facts) { all.extend(facts) }
    if statement.content is :broken(first) {
      expect triples.parse(text, base, limit, format, stem) fails problem and problem == first
      return
    }
  }

  expect triples.parse(text, base, limit, format, stem) == all
}

test "the reader agrees with the model" (
  start: Start,
  plans: List<(Plan, Gap)>,
  chunk_size: ChunkSize,
) {
  compare(start, plans.map(((plan, gap)) => Step { plan, gap }), none, chunk_size)
}

test "the reader agrees with the model on damaged documents" (
  start: Start,
  steps: List<Step>,
  last: (Plan, Ending)?,
  chunk_size: ChunkSize,
) {
  compare(start, steps, last, chunk_size)
}

// The first limit is near what the declarations add up to, and the second near a statement's facts.
test "the reader agrees with the model under a limit" (
  start: Start,
  steps: List<Step>,
  last: (Plan, Ending)?,
  chunk_size: ChunkSize,
  limit: u8,
) {
  compare(start, steps, last, chunk_size, each(Int(limit) % 80, 40 + 3 * Int(limit)))
}

fn trig_model(start: Start, steps: [TrigStep], last: (Plan, Ending)?, limit: Limit?) -> Model {
  var model = Model.new(start, limit, :trig)
  for step in steps { model.add_trig(step) }
  model.finish(last)
  model
}

test "the reader agrees with the model on TriG" (
  start: Start,
  steps: List<TrigStep>,
  last: (Plan, Ending)?,
  chunk_size: ChunkSize,
  limit: u8?,
) {
  check(trig_model(start, steps, last, limit.map(it => 40 + 3 * Int(it))), chunk_size)
}

// Most of the documents above soon have a broken opening. These have facts in good graphs.
test "the reader agrees with the model on good graphs, which read back the same as N-Quads" (
  graphs: List<((Bool, GraphName)?, List<Facts>, Facts?)>,
  has_stem: Bool,
  chunk_size: ChunkSize,
  limit: u8,
) {
  steps = graphs.map(
    ((name, inner, last)) => TrigStep.graph(
      Opening { name },
      inner.map(facts => Step { plan: :facts(facts) }),
      last.map(facts => Step { plan: :facts(facts) }),
    )
  )

  start = Start { is_declared: true, has_base: false, has_stem, has_byte_order_mark: false }
  check(trig_model(start, steps, none, 40 + 3 * Int(limit)), chunk_size)
  model = trig_model(start, steps, none, none)
  check(model, chunk_size)

  facts = triples.parse(model.text, format: :trig, stem: model.stem)
  read_back = triples.parse(facts.map(fact => "{fact}").join("\n"), format: :nquads)
  expect read_back.map(fact => terms_of(fact, term => term))
    == facts.map(fact => terms_of(fact, as_written))
}

fn terms_of(fact: Triple, change: fn(Term) -> Term) -> List<Term> {
  var terms: List<Term> = [fact.subject, :iri(fact.property), fact.value]
  if fact.graph is some(graph) { terms.push(graph.name) }
  terms.map(change)
}

fn as_written(term: Term) -> Term {
  if term is :blank(blank) { :blank(:written(blank.label())) } else { term }
}

test "the reader agrees with the model on N-Quads" (
  start: Start,
  steps: List<(Gap, QuadStep)>,
  last: (Plan, Ending)?,
  chunk_size: ChunkSize,
  limit: u8?,
) {
  var model = Model.new(start, limit.map(it => Int(it) % 100), :nquads)
  for (gap, step) in steps {
    model.separate(gap)
    match step {
      :plain(plain) => model.add(plain)
      :quad(quad) => model.write(drafts.of_quad(model.state, quad), :space)
    }
  }

  model.finish(last)
  check(model, chunk_size)
}

test "printed triples read back the same" (value: Text, constant: Constant, name: Local) {
  literal = triples.Term.literal(triples.Literal { value })
  first = triples.parse("PREFIX : <x:> :{name.written} a {literal}, {constant.written} .")
  expect first[0].value == literal
  lines = first.map(triple => "{triple}")
  expect triples.parse(lines.join("\n")).map(triple => "{triple}") == lines
}
