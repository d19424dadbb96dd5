// Finds the first thing that's wrong with a statement, by a plain recursive reading of Turtle's
// grammar. It works on the tokens that the model wrote, and calls none of the package's code.

import triples { Expected, Limit, Reason }

pub const rdf = "http://www.w3.org/1999/02/22-rdf-syntax-ns#"

// A mark is punctuation or a keyword. A name holds why it has no meaning, if it has none. An IRI
// that has no base to be resolved against is `relative`.
pub type Role = mark | name(Reason?) | relative | label | literal | invalid(Reason)

// `size` is what a name, a label or a literal counts for against a limit.
pub data Token { written: Text, role: Role, size: Int = 0, ends_line: Bool = false }

// `token` is the index of the token at fault, or the number of tokens if they stop too soon.
pub data Fault { reason: Reason, token: Size }

// If the statement is a declaration, `declared_size` is what all of them would add up to with it.
pub fn first_fault(tokens: [Token], limit: Limit? = none, declared_size: Int = 0) -> Fault? {
  var checker = Checker { tokens, limit, declared_size }
  checker.statement() catch fault { return fault }
  expect checker.at == tokens.size
  none
}

type Checker { tokens: [Token], limit: Limit?, declared_size: Int, at: Size = 0, total: Int = 0 }

fn Checker.statement(edit self) fails Fault {
  has_period = @is_next("@prefix") or @is_next("@base")
  if @eat("@prefix") or @eat("PREFIX") {
    if not @written().ends_with(":") { fail @unexpected(:prefix) }
    @at += 1
  } else if @eat("@base") or @eat("BASE") {
    if @role() == :relative { fail Fault { reason: :unresolvable_iri, token: @at } }
  } else {
    return @facts()
  }

  if not @written().starts_with("<") { fail @unexpected(:iri) }
  _ = @name(:iri)
  @count(@declared_size)
  if has_period and not @eat(".") { fail @unexpected(:period) }
}

fn Checker.facts(edit self) fails Fault {
  can_stand_alone = @is_next("[") and @tokens.get(@at + 1)?.written != "]"
  subject = @node(:subject, none)
  if not (can_stand_alone and @eat(".")) { @pairs(subject, ".", :separator_or_period) }
}

// `subject` is the subject's size.
fn Checker.pairs(edit self, subject: Int, closer: Str, expected: Expected) fails Fault {
  property = if @eat("a") { "{rdf}type".size } else { @name(:property) }
  @value(:value, subject + property)
  while @eat(",") { @value(:value, subject + property) }
  if @eat(closer) { return }
  if not @is_next(";") { fail @unexpected(expected) }
  while @eat(";") {}
  if not @eat(closer) { @pairs(subject, closer, expected) }
}

// `link` is the size of the triples whose value is written here, apart from that value.
fn Checker.value(edit self, expected: Expected, link: Int) fails Fault {
  if @role() == :literal { @count(link + @take_size()) } else { _ = @node(expected, link) }
}

// Returns the node's own size.
fn Checker.node(edit self, expected: Expected, link: Int?) -> Int fails Fault {
  opening = @written()
  size = if @eat("[") or @eat("(") {
    if opening == "(" and @is_next(")") { "{rdf}nil".size } else { 0 }
  } else if @role() == :label {
    @take_size()
  } else {
    @name(expected)
  }

  if link is some(others) { @count(others + size) }
  if opening == "[" and not @eat("]") { @pairs(0, "]", :separator_or_bracket) }
  if opening == "(" and not @eat(")") { @items() }
  size
}

fn Checker.items(edit self) fails Fault {
  @value(:value_or_list_end, "{rdf}first".size)
  while not @eat(")") {
    @value(:value_or_list_end, "{rdf}rest".size + "{rdf}first".size)
  }

  @count("{rdf}rest".size + "{rdf}nil".size)
}

// Returns the name's size.
fn Checker.name(edit self, expected: Expected) -> Int fails Fault {
  match @role() {
    some(:name(none) | :relative) => @take_size()
    some(:name(some(reason))) => fail Fault { reason, token: @at }
    else => fail @unexpected(expected)
  }
}

fn Checker.take_size(edit self) -> Int {
  @at += 1
  @tokens[@at - 1].size
}

// Adds to the statement's total, at the token that has just been read.
fn Checker.count(edit self, size: Int) fails Fault {
  @total += size
  if @limit is some(limit) and @total > limit {
    fail Fault { reason: :too_large(limit), token: @at - 1 }
  }
}

fn Checker.role(self) -> Role? { @tokens.get(@at)?.role }

fn Checker.written(self) -> Text { @tokens.get(@at)?.written else "" }

fn Checker.is_next(self, written: Str) -> Bool { @written() == written }

fn Checker.eat(edit self, written: Str) -> Bool {
  is_next = @is_next(written)
  if is_next { @at += 1 }
  is_next
}

fn Checker.unexpected(self, expected: Expected) -> Fault {
  reason = if @role() is some(:invalid(why)) { why } else { :expected(expected) }
  Fault { reason, token: @at }
}
