// Why a statement is broken.

import ./limits { Limit }
import ./positions { Position }

// The first thing that's wrong with a statement. `position` is the start of the token at fault, or
// the statement's end if it stops too soon. For `:unclosed_graph`, it's the outermost unmatched
// `{`.
pub data Problem { reason: Reason, position: Position }

pub type Reason =
  | invalid_utf8
  | unclosed_string
  | unclosed_iri
  | bad_escape
  | bad_iri
  | bad_word
  | unknown_prefix(Text)
  | unresolvable_iri
  | expected(Expected)
  | too_large(Limit)
  | in_broken_graph
  | unclosed_graph
  | unopened_graph

pub table Expected     | description: Str {
  subject              | "a subject"
  property             | "a property"
  value                | "a value"
  datatype             | "a datatype"
  prefix               | "a prefix such as 'ex:'"
  iri                  | "an IRI in angle brackets"
  period               | "'.'"
  separator_or_period  | "',', ';' or '.'"
  separator_or_bracket | "',', ';' or ']'"
  value_or_list_end    | "a value or ')'"
  graph_or_period      | "a graph's name or '.'"
  graph                | "a graph's name"
  close_bracket        | "']'"
  open_brace           | `'{'`
  line_end             | "the end of the line"
}

Problem is Shown {
  fn text(self) -> Text { "{@position}: {@reason}" }
}

Reason is Shown {
  fn text(self) -> Text {
    match self {
      :invalid_utf8 => "this isn't valid UTF-8"
      :unclosed_string => "this string isn't closed"
      :unclosed_iri => "this IRI has no closing '>'"
      :bad_escape => "this has an invalid backslash escape"
      :bad_iri => "this IRI has a space or another character that isn't allowed"
      :bad_word => "this isn't a name, a number or a keyword"
      :unknown_prefix(prefix) => "the prefix '{prefix}:' hasn't been declared"
      :unresolvable_iri => "this can't be resolved to an absolute IRI"
      :expected(what) => "expected {what.description}"
      :too_large(limit) => "this goes past the {limit}-byte limit"
      :in_broken_graph => "this is in a graph whose opening is broken"
      :unclosed_graph => `this '{' has no closing '}'`
      :unopened_graph => `this '}' has no opening '{'`
    }
  }
}
