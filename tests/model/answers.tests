// Works out what reading each statement should give, from its draft and where it was written.

import triples { Format, Limit, Reason }
import ./drafts { Draft, State }
import ./grammar { Setting }
import ./page { Places }

// A graph's name as it prints, where it was written, and what it counts for.
data Named { printed: Text, place: Text, size: Int }

// A `{` that isn't matched yet.
data Brace { place: Text, is_good: Bool, name: Named? }

// `expected` has a line for each thing that the statements so far should give.
pub type Answers {
  limit: Limit?,
  format: Format,
  pub readonly state: State,
  braces: List<Brace> = [],
  pub readonly expected: List<Text> = [],
}

pub fn Answers.new(limit: Limit?, format: Format, state: State) -> Answers {
  Answers { limit, format, state }
}

pub fn Answers.add(edit self, draft: Draft, written_at: Places) {
  Places { starts: places, end } = written_at
  @expected.push("statement {places[0]} to {end}")
  fault = @first_fault(draft)
  name = if fault is none { graph_named(draft, places) } else { none }
  if fault is some(found) {
    @expected.push("broken at {places.get(found.token) else end}: {found.reason}")
  } else {
    @accept(draft, places, name)
  }

  match draft.tokens[draft.tokens.size - 1].written {
    `{` => @braces.push(Brace { place: places[places.size - 1], is_good: fault is none, name })
    "}" => _ = @braces.pop()
    else => {}
  }
}

fn graph_named(draft: Draft, places: [Text]) -> Named? {
  part = try draft.graph
  Named { printed: part.printed, place: places[part.token], size: draft.tokens[part.token].size }
}

fn Answers.first_fault(self, draft: Draft) -> grammar.Fault? {
  at_start = grammar.Fault { reason: :in_broken_graph, token: 0 }
  if @braces.any(brace => not brace.is_good) { return at_start }
  if draft.tokens[0].written == "}" {
    return if @braces.is_empty() {
      grammar.Fault { ..at_start, reason: :unopened_graph }
    } else {
      none
    }
  }

  graph_size = @braces.last().map(brace => brace.name?.size else 0)
  setting = Setting { format: @format, graph_size, is_before_closing: draft.is_before_closing }
  grammar.first_fault(draft.tokens, setting, @limit, draft.state.declared_size())
}

fn Answers.accept(edit self, draft: Draft, places: [Text], name: Named?) {
  @state = draft.state
  if draft.declared is some(declared) { @expected.push(declared) }
  graph = name else @braces.last()?.name
  (printed_graph, graph_place) = if graph is some(named) {
    (" {named.printed}", " {named.place}")
  } else {
    ("", "")
  }

  last = draft.tokens[draft.tokens.size - 1].written
  if last == `{` { @expected.push("opening{printed_graph} at{graph_place}") }
  if last == "}" { @expected.push("closing") }
  for fact in draft.facts {
    parts = [fact.subject, fact.property, fact.value]
    printed = parts.map(part => part.printed).join(" ")
    origins = parts.map(part => places[part.token]).join(" ")
    @expected.push("{printed}{printed_graph} . at {origins}{graph_place}")
  }
}

// `end` is the place where the document ends.
pub fn Answers.finish(edit self, end: Str) {
  outermost = @braces.first() else return
  @expected.push("statement {end} to {end}")
  @expected.push("broken at {outermost.place}: {Reason.unclosed_graph}")
}
