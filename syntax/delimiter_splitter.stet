// Splits Turtle and TriG, where a statement ends at a period or a brace.
// rules/delimiters.stet has the rule.

import ../rules/delimiters { is_delimiter }
import ./lexer { Lexer, are_read_from }
import ./tokens { Kind, RawStatement, Token, Tokens }

// `pending` has the tokens of the statement that hasn't ended yet.
pub type DelimiterSplitter { pub readonly pending: List<Token> = [] }
  claim every token in @pending { not is_delimiter(token.kind) }

pub fn DelimiterSplitter.new() -> DelimiterSplitter { DelimiterSplitter {} }

// Whether the lexer has passed no free delimiter since `from`, where the latest statement ended.
pub spec fn DelimiterSplitter.is_reading(self, lexer: Lexer, text: [u8], from: Int) -> Bool {
  start = @pending.first()?.span.start.offset else lexer.offset()
  end = @pending.last()?.span.end.offset else lexer.offset()
  lexer.is_reading(text)
    and 0 <= from <= start <= end <= lexer.offset()
    and delimiters.has_none(text, from, lexer.offset(), lexer.format)
    and are_read_from(text, @pending, start, end, lexer.format)
}

// Takes the token that the lexer has just given, and returns a statement if one has ended. A token
// that only shows where it ended goes back to the lexer, to start the next.
pub fn DelimiterSplitter.add(edit self, take token: Token, edit lexer: Lexer) -> RawStatement? {
  claim lexer.unread() == old lexer.unread()
  claim result is not none or lexer.ready.size == old lexer.ready.size

  // No token is lost, and a statement ends at its first delimiter, or just before it if that's a
  // `}`. Only PREFIX and BASE end sooner.
  claim (result?.tokens else []) + @pending + lexer.ready.items()
    == old @pending + [token] + (old lexer).ready.items()
  claim if token.kind == :period {
    @pending.is_empty() and result?.tokens == old @pending + [token]
  }

  claim if is_delimiter(token.kind) { result is not none }
  claim if result is some(raw) {
    tokens = raw.tokens
    (is_delimiter(tokens[tokens.size - 1].kind)
        or tokens[0].kind is :keyword_prefix | :keyword_base
        or raw.is_before_closing)
      and raw.is_before_closing == (token.kind == :close_brace and not (old @pending).is_empty())
      and (tokens.size == 1 or tokens[tokens.size - 1].kind != :close_brace)
      and every each in tokens[..tokens.size - 1] { not is_delimiter(each.kind) }
  }

  // A good PREFIX or BASE ends at its IRI, on whatever lines it's written.
  spec so_far = old @pending + [old token]
  claim if delimiters.is_declaration_so_far(so_far) {
    if token.kind is :iri(_) { result?.tokens == so_far } else { result is none }
  }

  is_before_closing = token.kind is :close_brace and not @pending.is_empty()
  if is_before_closing or follows_broken_declaration(@pending, token) {
    lexer.put_back(token)
    return RawStatement { tokens: replace(edit @pending, []), is_before_closing }
  }

  is_last = token.kind is :period | :open_brace | :close_brace
    or (token.kind is :iri(_) and continues_declaration(@pending, token.kind))

  @pending.push(token)
  if is_last { RawStatement { tokens: replace(edit @pending, []) } } else { none }
}

// At the end of the input, returns the statement that it cut off, if there is one.
pub fn DelimiterSplitter.finish(edit self) -> RawStatement? {
  claim @pending.is_empty(), (result is none) == old @pending.is_empty()
  claim (result?.tokens else []) == old @pending

  RawStatement { tokens: try Tokens.of(replace(edit @pending, [])) }
}

// PREFIX and BASE have no period, so a broken one ends with its line. Waiting for a period would
// lose the declarations and the statement after it.
fn follows_broken_declaration(pending: [Token], next: Token) -> Bool {
  first = pending.first() else return false
  first.kind is :keyword_prefix | :keyword_base
    and next.span.start.line > pending[pending.size - 1].span.end.line
    and next.kind != :period
    and not continues_declaration(pending, next.kind)
}

// Whether these tokens are a good start of `PREFIX name: <iri>` or `BASE <iri>`.
fn continues_declaration(pending: [Token], next: Kind) -> Bool {
  match (pending, next) {
    ([first], :iri(_)) => first.kind == :keyword_base
    ([first], :prefixed(_, "")) => first.kind == :keyword_prefix
    ([first, name], :iri(_)) => first.kind == :keyword_prefix and name.kind is :prefixed(_, "")
    else => false
  }
}
