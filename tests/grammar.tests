// Finds the first thing that's wrong with a statement, by a plain recursive reading of Turtle's
// grammar. It works on the tokens that the model wrote, and calls none of the package's code.

import triples { Expected, Reason }

// A mark is punctuation or a keyword. A name holds why it has no meaning, if it has none. An IRI
// that has no base to be resolved against is `relative`.
pub type Role = mark | name(Reason?) | relative | label | literal | invalid(Reason)

pub data Token { written: Text, role: Role, ends_line: Bool = false }

// `token` is the index of the token at fault, or the number of tokens if they stop too soon.
pub data Fault { reason: Reason, token: Size }

pub fn first_fault(tokens: [Token]) -> Fault? {
  var checker = Checker { tokens }
  checker.statement() catch fault { return fault }
  expect checker.at == tokens.size
  none
}

type Checker { tokens: [Token], at: Size = 0 }

fn Checker.statement(edit self) fails Fault {
  has_period = @is_next("@prefix") or @is_next("@base")
  if @eat("@prefix") or @eat("PREFIX") {
    if not @written().ends_with(":") { fail @unexpected(:prefix) }
    @at += 1
  } else if @eat("@base") or @eat("BASE") {
    if @role() == :relative { fail Fault { reason: :unresolvable_iri, token: @at } }
  } else {
    return @facts()
  }

  if not @written().starts_with("<") { fail @unexpected(:iri) }
  @name(:iri)
  if has_period and not @eat(".") { fail @unexpected(:period) }
}

fn Checker.facts(edit self) fails Fault {
  can_stand_alone = @is_next("[") and @tokens.get(@at + 1)?.written != "]"
  @node(:subject)
  if not (can_stand_alone and @eat(".")) { @pairs(".", :separator_or_period) }
}

fn Checker.pairs(edit self, closer: Str, expected: Expected) fails Fault {
  if not @eat("a") { @name(:property) }
  @value(:value)
  while @eat(",") { @value(:value) }
  if @eat(closer) { return }
  if not @is_next(";") { fail @unexpected(expected) }
  while @eat(";") {}
  if not @eat(closer) { @pairs(closer, expected) }
}

fn Checker.value(edit self, expected: Expected) fails Fault {
  if @role() == :literal { @at += 1 } else { @node(expected) }
}

fn Checker.node(edit self, expected: Expected) fails Fault {
  if @eat("[") {
    if not @eat("]") { @pairs("]", :separator_or_bracket) }
  } else if @eat("(") {
    while not @eat(")") { @value(:value_or_list_end) }
  } else if @role() == :label {
    @at += 1
  } else {
    @name(expected)
  }
}

fn Checker.name(edit self, expected: Expected) fails Fault {
  match @role() {
    some(:name(none) | :relative) => @at += 1
    some(:name(some(reason))) => fail Fault { reason, token: @at }
    else => fail @unexpected(expected)
  }
}

fn Checker.role(self) -> Role? { @tokens.get(@at)?.role }

fn Checker.written(self) -> Text { @tokens.get(@at)?.written else "" }

fn Checker.is_next(self, written: Str) -> Bool { @written() == written }

fn Checker.eat(edit self, written: Str) -> Bool {
  is_next = @is_next(written)
  if is_next { @at += 1 }
  is_next
}

fn Checker.unexpected(self, expected: Expected) -> Fault {
  reason = if @role() is some(:invalid(why)) { why } else { :expected(expected) }
  Fault { reason, token: @at }
}
