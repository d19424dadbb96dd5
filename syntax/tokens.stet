// The tokens that statements are made of.

import ../types/positions { Span }
import ../types/problems { Reason }

pub data Token { kind: Kind, span: Span }

pub type Tokens = List<Token> where not it.is_empty()

// A statement that hasn't been parsed yet. `is_before_closing` says whether a `}` ended it.
pub data RawStatement { tokens: Tokens, is_before_closing: Bool = false }

pub fn RawStatement.span(self) -> Span {
  Span { start: @tokens[0].span.start, end: @tokens[@tokens.size - 1].span.end }
}

pub type NumberType = integer | decimal | double

pub type Kind =
  | iri(Text)
  | prefixed(Text, Text)  // A prefix without its colon, and a local name.
  | label(Text)
  | string(Text)
  | number(Text, NumberType)
  | boolean(Bool)
  | at_word(Text)  // A language tag, `@prefix` or `@base`, without the @.
  | keyword_a
  | keyword_prefix
  | keyword_base
  | carets
  | period
  | semicolon
  | comma
  | open_bracket
  | close_bracket
  | open_list
  | close_list
  | keyword_graph  // Only TriG has these three.
  | open_brace
  | close_brace
  | line_break  // Only N-Quads has this. It's one byte, so CR LF is two.
  | invalid(Reason)
