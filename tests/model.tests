// Compares what the reader gives for generated documents with what the model expects. The model is
// in model/, and calls none of the package's code. It goes through these steps:
// - plans describes a document, as a tree that a test can draw.
// - drafts turns each statement of that into tokens, in every abbreviation, and its facts.
// - turtle and quads say which tokens make a statement, and documents writes them on a page.
// - answers works out what each statement should give, and grammar finds its first fault.

import triples { Limit, Position, Reader, Statement, Term, Triple }
import ./model/documents { Model }
import ./model/plans {
  Constant, Ending, Facts, Gap, GraphName, Local, Opening, Plan, QuadStep, Start, Step, TrigStep,
}
import ./model/quads
import ./model/turtle

// These print a statement in the form that model/answers.tests gives.
fn place(position: Position) -> Text { "{position.line}:{position.column}@{position.offset}" }

fn place_of(origin: Position?) -> Text {
  if origin is some(position) { " {place(position)}" } else { "" }
}

fn describe(statement: Statement) -> List<Text> {
  var lines: List<Text> = ["statement {place(statement.span.start)} to {place(statement.span.end)}"]
  match statement.content {
    :facts(facts) => for triple in facts {
      origin = triple.origin
      places = [origin.subject, origin.property, origin.value].map(place).join(" ")
      lines.push("{triple} at {places}{place_of(origin.graph)}")
    }
    :prefix(prefix, namespace) => lines.push("prefix {prefix}: <{namespace}>")
    :base(base) => lines.push("base <{base}>")
    :opening(none) => lines.push("opening at{place_of(statement.graph_origin)}")
    :opening(some(graph)) => lines.push("opening {graph.name} at{place_of(statement.graph_origin)}")
    :closing => lines.push("closing")
    :broken(problem) => lines.push("broken at {place(problem.position)}: {problem.reason}")
  }

  lines
}

// Takes only one statement after each chunk, so that chunks and the end arrive while statements are
// still waiting. A caller may do that, and `outline` in helpers.tests only tries taking them all.
fn read_lagging(model: Model, chunk_size: Size) -> List<Statement> {
  var reader = Reader.new(model.base, model.limit, model.format, model.stem)
  var found = List<Statement>()
  for chunk in model.page.text.bytes.chunks(chunk_size) {
    reader.push(chunk)
    if reader.next() is some(statement) { found.push(statement) }
  }

  reader.finish()
  found + (take reader).list()
}

fn is_too_large(statement: Statement) -> Bool {
  statement.content is :broken(problem) and problem.reason is :too_large(_)
}

type ChunkSize = Int where 1 <= it <= 40

fn compare(
  start: Start,
  steps: [Step],
  last: (Plan, Ending)?,
  chunk_size: ChunkSize,
  limit: Limit? = none,
) {
  model = turtle.write(start, steps, last, limit)
  check(model, chunk_size)

  // These documents have no braces, so TriG has to give just the same.
  check(Model { ..model, format: :trig }, chunk_size)
}

fn check(model: Model, chunk_size: ChunkSize) {
  Model { base, limit, format, stem, .. } = model
  text = model.page.text
  statements = triples.read(text, base, limit, format, stem).list()
  expect statements.flat_map(describe) == model.answers.expected
  expect read_lagging(model, chunk_size) == statements
  if not statements.any(is_too_large) {
    expect statements == triples.read(text, base, none, format, stem).list()
  }

  var all = List<Triple>()
  for statement in statements {
    if statement.content is :facts(facts) { all.extend(facts) }
    if statement.content is :broken(first) {
      expect triples.parse(text, base, limit, format, stem) fails problem and problem == first
      return
    }
  }

  expect triples.parse(text, base, limit, format, stem) == all
}

test "the reader agrees with the model" (
  start: Start,
  plans: List<(Plan, Gap)>,
  chunk_size: ChunkSize,
) {
  compare(start, plans.map(((plan, gap)) => Step { plan, gap }), none, chunk_size)
}

test "the reader agrees with the model on damaged documents" (
  start: Start,
  steps: List<Step>,
  last: (Plan, Ending)?,
  chunk_size: ChunkSize,
) {
  compare(start, steps, last, chunk_size)
}

// The first limit is near what the declarations add up to, and the second near a statement's facts.
test "the reader agrees with the model under a limit" (
  start: Start,
  steps: List<Step>,
  last: (Plan, Ending)?,
  chunk_size: ChunkSize,
  limit: u8,
) {
  compare(start, steps, last, chunk_size, each(Int(limit) % 80, 40 + 3 * Int(limit)))
}

test "the reader agrees with the model on TriG" (
  start: Start,
  steps: List<TrigStep>,
  last: (Plan, Ending)?,
  chunk_size: ChunkSize,
  limit: u8?,
) {
  check(turtle.write_trig(start, steps, last, limit.map(it => 40 + 3 * Int(it))), chunk_size)
}

// Most of the documents above soon have a broken opening. These have facts in good graphs.
test "the reader agrees with the model on good graphs, which read back the same as N-Quads" (
  graphs: List<((Bool, GraphName)?, List<Facts>, Facts?)>,
  has_stem: Bool,
  chunk_size: ChunkSize,
  limit: u8,
) {
  steps = graphs.map(
    ((name, inner, last)) => TrigStep.graph(
      Opening { name },
      inner.map(facts => Step { plan: :facts(facts) }),
      last.map(facts => Step { plan: :facts(facts) }),
    )
  )

  start = Start { is_declared: true, has_base: false, has_stem, has_byte_order_mark: false }
  check(turtle.write_trig(start, steps, none, 40 + 3 * Int(limit)), chunk_size)
  model = turtle.write_trig(start, steps, none, none)
  check(model, chunk_size)

  facts = triples.parse(model.page.text, format: :trig, stem: model.stem)
  read_back = triples.parse(facts.map(fact => "{fact}").join("\n"), format: :nquads)
  expect read_back.map(fact => terms_of(fact, term => term))
    == facts.map(fact => terms_of(fact, as_written))
}

fn terms_of(fact: Triple, change: fn(Term) -> Term) -> List<Term> {
  var terms: List<Term> = [fact.subject, :iri(fact.property), fact.value]
  if fact.graph is some(graph) { terms.push(graph.name) }
  terms.map(change)
}

fn as_written(term: Term) -> Term {
  if term is :blank(blank) { :blank(:written(blank.label())) } else { term }
}

test "the reader agrees with the model on N-Quads" (
  start: Start,
  steps: List<(Gap, QuadStep)>,
  last: (Plan, Ending)?,
  chunk_size: ChunkSize,
  limit: u8?,
) {
  check(quads.write(start, steps, last, limit.map(it => Int(it) % 100)), chunk_size)
}

test "printed triples read back the same" (value: Text, constant: Constant, name: Local) {
  literal = triples.Term.literal(triples.Literal { value })
  first = triples.parse("PREFIX : <x:> :{name.written} a {literal}, {constant.written} .")
  expect first[0].value == literal
  lines = first.map(triple => "{triple}")
  expect triples.parse(lines.join("\n")).map(triple => "{triple}") == lines
}
