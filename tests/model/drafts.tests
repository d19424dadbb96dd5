// Turns the plan of one statement into its tokens, and the facts that they stand for.

import triples { Stem }
import ./grammar { Role, Setting, Token, rdf }
import ./plans {
  Damage, Ending, GraphName, Iri, Mistake, Name, Node, Opening, Pair, Plan, Prefix, Quad, Step,
  Unclosed, Value, xsd,
}

// What a good statement passes on to the next.
pub data State { base: Text?, stem: Stem?, prefixes: Map<Prefix, Text> = Map(), generated: Int = 0 }

// Every base here ends with a slash, apart from any fragment, so resolving is just joining.
fn State.resolve(self, iri: Iri) -> Text? {
  decoded = iri.written.replace(`\u00e9`, "é")
  if iri is :one | :two { return decoded }
  base = @base else return decoded
  if iri == :malformed { none } else { base.trim_suffix("#") + decoded }
}

pub fn State.declared_size(self) -> Int {
  sizes = @prefixes.map((prefix, namespace) => prefix.written.size + namespace.size)
  sizes.sum() + (@base?.size else 0)
}

// One statement as it's being written. Each fact has the indexes of its parts' tokens.
pub data Draft {
  state: State,
  tokens: List<Token> = [],
  facts: List<Fact> = [],
  declared: Text? = none,
  graph: Part? = none,  // The name that an opening or a quad has.
  is_before_closing: Bool = false,
}

pub data Part { printed: Text, token: Size }
pub data Fact { subject: Part, property: Part, value: Part }

pub fn of_step(state: State, step: Step) -> Draft {
  var draft = Draft { state }
  draft.statement(step.plan)
  damage = step.damage else return draft
  draft.damage(damage)
  expect grammar.first_fault(draft.tokens, Setting {}) is not none
  draft
}

pub fn of_opening(state: State, opening: Opening) -> Draft {
  var draft = Draft { state }
  if opening.name is some((has_keyword, name)) {
    if has_keyword { draft.mark("GRAPH") }
    draft.graph = draft.graph_name(name)
  }

  draft.mark(`{`)
  if opening.damage is some(damage) { draft.damage(damage) }
  draft
}

pub fn of_quad(state: State, quad: Quad) -> Draft {
  var draft = Draft { state }
  link = (draft.graph_name(quad.subject), draft.iri(quad.property))
  _ = draft.value(quad.value, link)
  if quad.graph is some(name) { draft.graph = draft.graph_name(name) }
  draft.mark(".")
  if quad.damage is some(damage) { draft.damage(damage) }
  draft
}

// The document's last statement, which never ends.
pub fn of_last(state: State, plan: Plan, ending: Ending) -> Draft {
  var draft = Draft { state }
  draft.statement(plan)
  (:cut_off(pick) | :in_long_string(pick)) = ending
  draft.tokens.truncate(1 + Int(pick) % (draft.tokens.size - 1))
  if ending is :in_long_string(_) {
    draft.tokens.push(Token {
      written: "'''a'' .\n<s> <p> <o> .\n",
      role: :invalid(:unclosed_string),
    })
  }

  expect grammar.first_fault(draft.tokens, Setting {}) is not none
  draft
}

fn Draft.write(edit self, written: Str, role: Role, printed: Str = "", size: Int = 0) -> Part {
  @tokens.push(Token { written, role, printed, size })
  Part { printed, token: @tokens.size - 1 }
}

fn Draft.mark(edit self, written: Str) { _ = @write(written, :mark) }

fn Draft.fresh(edit self) -> Text {
  @state.generated += 1
  "_:{@state.stem else ""}_{@state.generated}"
}

fn Draft.iri(edit self, iri: Iri) -> Part {
  meaning = @state.resolve(iri) else return @write("<{iri.written}>", :name(:unresolvable_iri))
  is_left_relative = @state.base is none and iri is not :one | :two
  role: Role = if is_left_relative { :relative } else { :name(none) }
  @write("<{iri.written}>", role, "<{meaning}>", meaning.size)
}

fn Draft.name(edit self, name: Name) -> Part {
  match name {
    :full(iri) => @iri(iri)
    :prefixed(prefix, local) => {
      namespace = @state.prefixes.get(prefix)
      role: Role = :name(if namespace is none { :unknown_prefix(prefix.written) } else { none })
      meaning = "{namespace else "?"}{local.meaning}"
      @write("{prefix.written}:{local.written}", role, "<{meaning}>", meaning.size)
    }
  }
}

// Writes a value, and the fact that links to it, if there is one, before those inside it.
fn Draft.value(edit self, value: Value, link: (Part, Part)?) -> Part {
  part = match value {
    :tagged => {
      size = "1. é".size + "{rdf}langString".size + "fr-CA".size
      @write(`"1. \u00e9"@fr-CA`, :literal, `"1. é"@fr-CA`, size)
    }
    :constant(constant) => {
      datatype = "{xsd}{constant.datatype}"
      size = constant.value.replace(`\n`, "\n").size + datatype.size
      @write(constant.written, :literal, "\"{constant.value}\"^^<{datatype}>", size)
    }
    :node(:named(name)) => @name(name)
    :node(:labeled(label)) => {
      printed = if @state.stem is none { label.printed } else { label.printed_beside_stem }
      @write(label.written, :label, printed, label.written.size - "_:".size)
    }
    :node(:brackets(_)) => @write("[", :mark, @fresh())
    :node(:list(items)) =>
      @write("(", :mark, if items.is_empty() { "<{rdf}nil>" } else { @fresh() })
  }

  if link is some((subject, property)) { @facts.push(Fact { subject, property, value: part }) }
  if value is :node(:brackets(pairs)) {
    @pairs(part, pairs)
    @mark("]")
  } else if value is :node(:list(items)) {
    @items(part, items)
    @mark(")")
  }

  part
}

fn Draft.items(edit self, cell: Part, items: [Value]) {
  [item, ..] = items else return
  _ = @value(item, (cell, Part { printed: "<{rdf}first>", token: @tokens.size }))
  token = @tokens.size
  next = Part { printed: if items.size == 1 { "<{rdf}nil>" } else { @fresh() }, token }
  @facts.push(Fact { subject: cell, property: Part { printed: "<{rdf}rest>", token }, value: next })
  @items(next, items[1..])
}

fn Draft.pairs(edit self, subject: Part, pairs: [Pair]) {
  for index, pair in pairs {
    if index > 0 { @mark(";") }
    property = if pair.verb is :named(name) {
      @name(name)
    } else {
      @write("a", :mark, "<{rdf}type>")
    }

    _ = @value(pair.first, (subject, property))
    for value in pair.more {
      @mark(",")
      _ = @value(value, (subject, property))
    }
  }
}

fn Draft.statement(edit self, plan: Plan) {
  match plan {
    :prefix(prefix, iri, has_period) => {
      @mark(if has_period { "@prefix" } else { "PREFIX" })
      _ = @name(:prefixed(prefix, :empty))
      @declared = "prefix {prefix.written}: {@iri(iri).printed}"
      @state.prefixes[prefix] = @state.resolve(iri) else "?"
    }
    :base(iri, has_period) => {
      @mark(if has_period { "@base" } else { "BASE" })
      @declared = "base {@iri(iri).printed}"
      @state.base = @state.resolve(iri)
    }
    :facts(facts) => @pairs(@value(:node(facts.subject), none), [facts.first] + facts.more)
  }

  if plan.has_period() { @mark(".") }
}

fn Draft.graph_name(edit self, name: GraphName) -> Part {
  node: Node = match name {
    :named(named) => :named(named)
    :labeled(label) => :labeled(label)
    :anonymous => :brackets([])
  }

  @value(:node(node), none)
}

// Leaves the period or brace last, and PREFIX or BASE first, since those say where the statement
// ends.
fn Draft.damage(edit self, damage: Damage) {
  has_end = not @starts_with_keyword()
  end: Text = if has_end { copy @tokens[@tokens.size - 1].written } else { "." }
  (:insert(_, pick) | :replace(_, pick) | :leave_open(_, pick) | :leave_open_at_end(_, pick)) =
    damage
  first = if has_end { 0 } else { 1 }
  at = first + Int(pick) % (@tokens.size - first)
  match damage {
    :insert(mistake, _) => @tokens.insert(at, mistake_token(mistake))
    :replace(mistake, _) => {
      if @declared is not none and @tokens[at].written != "." { _ = @tokens.remove(at) }
      @tokens.insert(at, mistake_token(mistake))
    }
    :leave_open(unclosed, _) => {
      if not has_end { @tokens.truncate(at) }
      @tokens.insert(at, Token { ..unclosed_token(unclosed), ends_line: true })
    }
    :leave_open_at_end(unclosed, _) => {
      @tokens.truncate(at)
      @tokens.push(Token { ..unclosed_token(unclosed), written: "{unclosed.written} " })
      @tokens.push(Token { written: end, role: :mark, ends_line: true })
    }
  }

  // A damaged PREFIX or BASE ends with its line.
  if not has_end { @tokens[@tokens.size - 1].ends_line = true }
}

fn Draft.starts_with_keyword(self) -> Bool { @tokens[0].written is "PREFIX" | "BASE" }

fn mistake_token(mistake: Mistake) -> Token {
  Token { written: mistake.written, role: mistake.role }
}

fn unclosed_token(unclosed: Unclosed) -> Token {
  Token { written: unclosed.written, role: :invalid(unclosed.reason) }
}
