// Splits N-Quads, where a statement is all the tokens of a line, whatever they are.
// rules/lines.stet has the rule.

import ../rules/delimiters
import ../rules/lines
import ./lexer { Lexer, are_read_from }
import ./tokens { RawStatement, Token, Tokens }

// `pending` has the tokens of the line that hasn't ended yet.
pub type LineSplitter { pub readonly pending: List<Token> = [] }

pub fn LineSplitter.new() -> LineSplitter { LineSplitter {} }

// Whether the lexer is still on the pending tokens' line, and that's a later one than the latest
// statement's, which ended at `from`. No free period has been skipped on either side of them.
pub spec fn LineSplitter.is_reading(self, lexer: Lexer, text: [u8], from: Int) -> Bool {
  start = @pending.first()?.span.start.offset else lexer.offset()
  end = @pending.last()?.span.end.offset else lexer.offset()
  lexer.is_reading(text)
    and lexer.format == :nquads
    and 0 <= from <= start <= end <= lexer.offset()
    and (start == text.size or lines.is_on_new_line(text, from, start))
    and lines.has_no_break(text, start, lexer.offset())
    and delimiters.has_none(text, from, start, :nquads)
    and delimiters.has_none(text, end, lexer.offset(), :nquads)
    and are_read_from(text, @pending, start, end, :nquads)
}

// Takes the next token, and returns a statement if one has ended.
pub fn LineSplitter.add(edit self, take token: Token) -> RawStatement? {
  if token.kind is :line_break { return @end_line() }
  @pending.push(token)
  none
}

// Returns the line's statement, or none if it has no tokens. The input's end also ends a line.
pub fn LineSplitter.end_line(edit self) -> RawStatement? {
  claim @pending.is_empty(), (result is none) == old @pending.is_empty()
  claim (result?.tokens else []) == old @pending

  RawStatement { tokens: try Tokens.of(replace(edit @pending, [])) }
}
