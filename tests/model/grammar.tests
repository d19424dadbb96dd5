// Finds the first thing that's wrong with a statement, by a plain recursive reading of its format's
// grammar. It works on the tokens that the model wrote, and calls none of the package's code.

import triples { Expected, Format, Limit, Reason }

pub const rdf = "http://www.w3.org/1999/02/22-rdf-syntax-ns#"

// A mark is punctuation or a keyword. A name holds why it has no meaning, if it has none. An IRI
// that has no base to be resolved against is `relative`.
pub type Role = mark | name(Reason?) | relative | label | literal | invalid(Reason)

// `size` is what a name, a label or a literal counts for against a limit.
pub data Token {
  written: Text,
  role: Role,
  printed: Text = "",
  size: Int = 0,
  ends_line: Bool = false,
}

// `token` is the index of the token at fault, or the number of tokens if they stop too soon.
pub data Fault { reason: Reason, token: Size }

// What's around a statement. `graph_size` is that of the name of the graph that it's in, if any.
pub data Setting {
  format: Format = :turtle,
  graph_size: Int? = none,
  is_before_closing: Bool = false,
}

// If the statement is a declaration, `declared_size` is what all of them would add up to with it.
pub fn first_fault(
  tokens: [Token],
  setting: Setting,
  limit: Limit? = none,
  declared_size: Int = 0,
) -> Fault? {
  var checker = Checker { tokens, setting, limit, declared_size }
  checker.statement() catch fault { return fault }
  expect checker.at == tokens.size
  none
}

type Checker {
  tokens: [Token],
  setting: Setting,
  limit: Limit?,
  declared_size: Int,
  at: Size = 0,
  total: Int = 0,
}

fn Checker.statement(edit self) fails Fault {
  if @setting.format == :nquads { return @line() }
  if @setting.graph_size is not none { return @facts() }
  if @is_next("GRAPH") or @is_next(`{`) or @is_one_term_and_brace() { return @opening() }
  has_period = @is_next("@prefix") or @is_next("@base")
  if @eat("@prefix") or @eat("PREFIX") {
    if not @written().ends_with(":") { fail @unexpected(:prefix) }
    @at += 1
  } else if @eat("@base") or @eat("BASE") {
    if @role() == :relative { fail Fault { reason: :unresolvable_iri, token: @at } }
  } else {
    return @facts()
  }

  if not @written().starts_with("<") { fail @unexpected(:iri) }
  _ = @name(:iri)
  @count(@declared_size)
  if has_period and not @eat(".") { fail @unexpected(:period) }
}

fn Checker.is_one_term_and_brace(self) -> Bool {
  @tokens.map(token => token.written) is [_, `{`] | ["[", "]", `{`]
    and @written() is not "@prefix" | "PREFIX" | "@base" | "BASE"
}

fn Checker.opening(edit self) fails Fault {
  if @eat(`{`) { return }
  _ = @eat("GRAPH")
  if not @eat("[") {
    _ = @name_or_label(:graph)
  } else if not @eat("]") {
    fail @unexpected(:close_bracket)
  }

  if not @eat(`{`) { fail @unexpected(:open_brace) }
}

fn Checker.line(edit self) fails Fault {
  @quad()
  if @at < @tokens.size { fail @unexpected(:line_end) }
}

fn Checker.quad(edit self) fails Fault {
  link = @name_or_label(:subject) + @name(:property)
  is_string = @role() == :literal and @written()[0] is '"' | '\''
  @count(link + if is_string { @take_size() } else { @name_or_label(:value) })
  if @eat(".") { return }
  @count(@name_or_label(:graph_or_period)) catch fault {
    fail if fault.reason is :too_large(_) { Fault { ..fault, token: 2 } } else { fault }
  }

  if not @eat(".") { fail @unexpected(:period) }
}

fn Checker.facts(edit self) fails Fault {
  can_stand_alone = @is_next("[") and @tokens.get(@at + 1)?.written != "]"
  subject = @node(:subject, none)
  if not (can_stand_alone and @eat_closer(".")) { @pairs(subject, ".", :separator_or_period) }
}

// `subject` is the subject's size.
fn Checker.pairs(edit self, subject: Int, closer: Str, expected: Expected) fails Fault {
  property = if @eat("a") { "{rdf}type".size } else { @name(:property) }
  link = subject + property + @graph_size()
  @value(:value, link)
  while @eat(",") { @value(:value, link) }
  if @eat_closer(closer) { return }
  if not @is_next(";") { fail @unexpected(expected) }
  while @eat(";") {}
  if not @eat_closer(closer) { @pairs(subject, closer, expected) }
}

// `link` is the size of the triples whose value is written here, apart from that value.
fn Checker.value(edit self, expected: Expected, link: Int) fails Fault {
  if @role() == :literal { @count(link + @take_size()) } else { _ = @node(expected, link) }
}

// Returns the node's own size.
fn Checker.node(edit self, expected: Expected, link: Int?) -> Int fails Fault {
  opening = @written()
  size = if @eat("[") or @eat("(") {
    if opening == "(" and @is_next(")") { "{rdf}nil".size } else { 0 }
  } else {
    @name_or_label(expected)
  }

  if link is some(others) { @count(others + size) }
  if opening == "[" and not @eat("]") { @pairs(0, "]", :separator_or_bracket) }
  if opening == "(" and not @eat(")") { @items() }
  size
}

fn Checker.items(edit self) fails Fault {
  @value(:value_or_list_end, "{rdf}first".size + @graph_size())
  while not @eat(")") {
    @value(:value_or_list_end, "{rdf}rest".size + "{rdf}first".size + 2 * @graph_size())
  }

  @count("{rdf}rest".size + "{rdf}nil".size + @graph_size())
}

// Returns the name's size.
fn Checker.name(edit self, expected: Expected) -> Int fails Fault {
  match @role() {
    some(:name(none) | :relative) => @take_size()
    some(:name(some(reason))) => fail Fault { reason, token: @at }
    else => fail @unexpected(expected)
  }
}

fn Checker.name_or_label(edit self, expected: Expected) -> Int fails Fault {
  if @role() == :label { @take_size() } else { @name(expected) }
}

fn Checker.graph_size(self) -> Int { @setting.graph_size else 0 }

fn Checker.take_size(edit self) -> Int {
  @at += 1
  @tokens[@at - 1].size
}

// Adds to the statement's total, at the token that has just been read.
fn Checker.count(edit self, size: Int) fails Fault {
  @total += size
  if @limit is some(limit) and @total > limit {
    fail Fault { reason: :too_large(limit), token: @at - 1 }
  }
}

fn Checker.role(self) -> Role? { @tokens.get(@at)?.role }

fn Checker.written(self) -> Text { @tokens.get(@at)?.written else "" }

fn Checker.is_next(self, written: Str) -> Bool { @written() == written }

fn Checker.eat(edit self, written: Str) -> Bool {
  is_next = @is_next(written)
  if is_next { @at += 1 }
  is_next
}

fn Checker.eat_closer(edit self, closer: Str) -> Bool {
  is_last_in_graph = @setting.graph_size is not none and @setting.is_before_closing
  @eat(closer) or (closer == "." and is_last_in_graph and @at == @tokens.size)
}

fn Checker.unexpected(self, expected: Expected) -> Fault {
  reason = if @role() is some(:invalid(why)) { why } else { :expected(expected) }
  Fault { reason, token: @at }
}
