// Groups tokens into statements. It does that before they're parsed, so a broken statement ends
// where a good one would, and resuming after it takes no search.

import ../model/formats { Format }
import ../rules/delimiters { is_delimiter }
import ./lexer { Lexer }
import ./tokens { Kind, RawStatement, Token, Tokens }

pub type Splitter { pub readonly format: Format, pub readonly pending: List<Token> = [] }
  claim @format == :nquads or every token in @pending { not is_delimiter(token.kind) }
  claim every method { @format == old @format }

pub fn Splitter.new(format: Format) -> Splitter { Splitter { format } }

// Whether the tokens are `PREFIX name: <iri>` or `BASE <iri>`, or the start of one.
spec fn starts_declaration(tokens: [Token]) -> Bool {
  match tokens.map(token => token.kind) {
    [:keyword_prefix | :keyword_base] | [:keyword_base, :iri(_)] => true
    [:keyword_prefix, :prefixed(_, "")] | [:keyword_prefix, :prefixed(_, ""), :iri(_)] => true
    else => false
  }
}

// Takes the token that the lexer has just given, and returns a statement if one has ended.
pub fn Splitter.add(edit self, take token: Token, edit lexer: Lexer) -> RawStatement? {
  if @format == :nquads { @add_to_line(token) } else { @add_to_statement(token, edit lexer) }
}

// In N-Quads, a statement is all the tokens of a line, whatever they are.
fn Splitter.add_to_line(edit self, take token: Token) -> RawStatement? {
  proved require @format == :nquads

  if token.kind is :line_break { return @finish() }
  @pending.push(token)
  none
}

// A token that only shows that the statement has ended goes back to the lexer, to start the next.
fn Splitter.add_to_statement(edit self, take token: Token, edit lexer: Lexer) -> RawStatement? {
  proved require @format != :nquads

  // No token is lost, and a statement ends at its first delimiter, or just before it if that's a
  // `}`. Only PREFIX and BASE end sooner.
  claim (result?.tokens else []) + @pending + lexer.ready.items()
    == old @pending + [token] + (old lexer).ready.items()
  claim if token.kind == :period { result?.tokens == old @pending + [token] }
  claim if is_delimiter(token.kind) { result is not none }
  claim if result is some(raw) {
    tokens = raw.tokens
    (is_delimiter(tokens[tokens.size - 1].kind)
        or tokens[0].kind is :keyword_prefix | :keyword_base
        or raw.is_before_closing)
      and raw.is_before_closing == (token.kind == :close_brace and not (old @pending).is_empty())
      and (tokens.size == 1 or tokens[tokens.size - 1].kind != :close_brace)
      and every each in tokens[..tokens.size - 1] { not is_delimiter(each.kind) }
  }

  // A good PREFIX or BASE ends at its IRI, on whatever lines it's written.
  spec so_far = old @pending + [old token]
  claim if starts_declaration(so_far) {
    if token.kind is :iri(_) { result?.tokens == so_far } else { result is none }
  }

  is_before_closing = token.kind is :close_brace and not @pending.is_empty()
  if is_before_closing or follows_broken_declaration(@pending, token) {
    lexer.put_back(token)
    return RawStatement { tokens: replace(edit @pending, []), is_before_closing }
  }

  is_last = token.kind is :period | :open_brace | :close_brace
    or (token.kind is :iri(_) and continues_declaration(@pending, token.kind))

  @pending.push(token)
  if is_last { RawStatement { tokens: replace(edit @pending, []) } } else { none }
}

// Returns the statement that ends with the input, or in N-Quads with its line.
pub fn Splitter.finish(edit self) -> RawStatement? {
  claim @pending.is_empty(), (result is none) == old @pending.is_empty()
  claim (result?.tokens else []) == old @pending

  RawStatement { tokens: try Tokens.of(replace(edit @pending, [])) }
}

// PREFIX and BASE have no period, so a broken one ends with its line. Waiting for a period would
// lose the declarations and the statement after it.
fn follows_broken_declaration(pending: [Token], next: Token) -> Bool {
  first = pending.first() else return false
  first.kind is :keyword_prefix | :keyword_base
    and next.span.start.line > pending[pending.size - 1].span.end.line
    and next.kind != :period
    and not continues_declaration(pending, next.kind)
}

// Whether these tokens are a good start of `PREFIX name: <iri>` or `BASE <iri>`.
fn continues_declaration(pending: [Token], next: Kind) -> Bool {
  match (pending, next) {
    ([first], :iri(_)) => first.kind == :keyword_base
    ([first], :prefixed(_, "")) => first.kind == :keyword_prefix
    ([first, name], :iri(_)) => first.kind == :keyword_prefix and name.kind is :prefixed(_, "")
    else => false
  }
}
