// Describes documents. The tests draw values of these types, and the model writes them out.

import triples { Reason }
import ./grammar { Role }

pub const xsd = "http://www.w3.org/2001/XMLSchema#"

pub table Prefix | written: Str {
  empty          | ""
  dotted         | "e.x"
}

pub table Iri | written: Str {
  one         | "http://one.org/a/"
  two         | "urn:two/b/#"
  below       | "c.d/"
  escaped     | `\u00e9/`
  same        | ""
  malformed   | "1:e/"
}

pub table Local | written: Str | meaning: Str {
  empty         | ""           | ""
  dotted        | "a.b"        | "a.b"
  wide          | "é.語"       | "é.語"
  escaped       | `1\.`        | "1."
}

// The last column is for when there's a stem, which is `cat`.
pub table Label  | written: Str | printed: Str | printed_beside_stem: Str {
  dotted         | "_:a.b"      | "_:a.b"      | "_:a.b"
  like_generated | "_:_1"       | "_:__1"      | "_:__1"
  like_stemmed   | "_:cat_1"    | "_:cat_1"    | "_:_cat_1"
  other_stem     | "_:dog_1"    | "_:dog_1"    | "_:_dog_1"
  no_stem        | "_:a_b_1"    | "_:a_b_1"    | "_:a_b_1"
}

pub table Constant | written: Str                   | value: Str | datatype: Str {
  integer          | "7"                            | "7"        | "integer"
  decimal          | "-.50"                         | "-.50"     | "decimal"
  double           | "1.e3"                         | "1.e3"     | "double"
  boolean          | "true"                         | "true"     | "boolean"
  long             | "'''a .\n# b'''^^<{xsd}token>" | `a .\n# b` | "token"
  one_line         | "'''a''. #'''^^<{xsd}token>"   | "a''. #"   | "token"
}

pub table Gap | written: Str {
  space       | " "
  line        | "\r\n"
  returns     | "\n\r\r\t"
  comment     | " # it's. é\n"
}

// Each of these breaks a statement wherever it's put.
pub table Mistake | written: Str     | role: Role {
  word            | "not.a.name"     | :invalid(:bad_word)
  iri             | "<a. b>"         | :invalid(:bad_iri)
  escape          | `"a😀. \q"`      | :invalid(:bad_escape)
  prefix          | "undeclared:a.b" | :name(:unknown_prefix("undeclared"))
  bracket         | "]"              | :mark
  paren           | "("              | :mark
}

// Each of these takes the rest of its line, whose periods end nothing.
pub table Unclosed | written: Str           | reason: Reason {
  string           | `"a . 'b' <c> \" # d.` | :unclosed_string
  other_quote      | `'a . "b" .5\`         | :unclosed_string
  iri              | `<a . "b" # c.`        | :unclosed_iri
}

pub type Name = prefixed(Prefix, Local) | full(Iri)
pub type Verb = a | named(Name)
pub type Node = named(Name) | labeled(Label) | brackets(List<Pair>) | list(List<Value>)
pub type Value = node(Node) | constant(Constant) | tagged
pub data Pair { verb: Verb, first: Value, more: List<Value> }

pub data Facts { subject: Node, first: Pair, more: List<Pair> }

// The Bool says whether a declaration is in the style that has an @ and a period.
pub type Plan = prefix(Prefix, Iri, Bool) | base(Iri, Bool) | facts(Facts)

pub fn Plan.has_period(self) -> Bool { self is not :prefix(_, _, false) | :base(_, false) }

// The number picks the token where it happens.
pub type Damage =
  | insert(Mistake, u8)
  | replace(Mistake, u8)             // Only a declaration loses the token.
  | leave_open(Unclosed, u8)         // The statement goes on in the next line.
  | leave_open_at_end(Unclosed, u8)  // The line ends with a period that stands alone.

// These damage the last statement, and take the rest of the input.
pub type Ending = cut_off(u8) | in_long_string(u8)

pub data Step { plan: Plan, damage: Damage? = none, gap: Gap = :space }

// A damaged PREFIX or BASE has to stay on one line, since it ends with that.
pub fn Step.gap_between_tokens(self) -> Gap {
  if @damage is none or @plan.has_period() { @gap } else { :space }
}

pub type GraphName = named(Name) | labeled(Label) | anonymous

// The Bool says whether it starts with GRAPH.
pub data Opening { name: (Bool, GraphName)?, damage: Damage? = none }

// Nothing makes the braces pair up. The step that a closing holds comes just before it, with no
// period.
pub type TrigStep =
  | plain(Step)
  | opening(Opening)
  | closing(Step?)
  | graph(Opening, List<Step>, Step?)

pub data Quad {
  subject: GraphName,
  property: Iri,
  value: Value,
  graph: GraphName?,
  damage: Damage?,
}

pub type QuadStep = plain(Step) | quad(Quad)

pub data Start { is_declared: Bool, has_base: Bool, has_stem: Bool, has_byte_order_mark: Bool }

// The steps that come before those that were drawn.
pub fn Start.declarations(self) -> List<Step> {
  if @is_declared {
    Prefix.all.map(prefix => Step { plan: :prefix(prefix, :one, true) })
  } else {
    []
  }
}
