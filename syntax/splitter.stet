// Groups tokens into statements. It does that before they're parsed, so a broken statement ends
// where a good one would, and resuming after it takes no search.

import ../model/formats { Format }
import ../rules/delimiters { is_delimiter }
import ./tokens { Kind, Token }

pub type Tokens = List<Token> where not it.is_empty()

pub type Splitter { pub readonly format: Format, pub readonly pending: List<Token> = [] }
  claim @format == :nquads
    or @has_brace()
    or every token in @pending { not is_delimiter(token.kind) }
  claim every method { @format == old @format }

// Whether a brace is waiting, which came just after the end of the statement before it.
pub spec fn Splitter.has_brace(self) -> Bool {
  @pending is [only] and only.kind is :open_brace | :close_brace
}

pub fn Splitter.new(format: Format) -> Splitter { Splitter { format } }

// Whether the tokens are `PREFIX name: <iri>` or `BASE <iri>`, or the start of one.
spec fn starts_declaration(tokens: [Token]) -> Bool {
  match tokens.map(token => token.kind) {
    [:keyword_prefix | :keyword_base] | [:keyword_base, :iri(_)] => true
    [:keyword_prefix, :prefixed(_, "")] | [:keyword_prefix, :prefixed(_, ""), :iri(_)] => true
    else => false
  }
}

// Takes the next token, and returns a statement's tokens if one has ended.
pub fn Splitter.add(edit self, take token: Token) -> Tokens? {
  proved require @format == :nquads or not @has_brace()

  if @format == :nquads { @add_to_line(token) } else { @add_to_statement(token) }
}

// In N-Quads, a statement is all the tokens of a line, whatever they are.
fn Splitter.add_to_line(edit self, take token: Token) -> Tokens? {
  proved require @format == :nquads

  if token.kind is :line_break { return @finish() }
  @pending.push(token)
  none
}

fn Splitter.add_to_statement(edit self, take token: Token) -> Tokens? {
  proved require @format != :nquads, not @has_brace()

  // No token is lost, and a statement ends at its first delimiter, or just before it if that's a
  // `}`. Only PREFIX and BASE end sooner.
  claim (result else []) + @pending == old @pending + [token]
  claim if token.kind == :period { @pending.is_empty() }
  claim if is_delimiter(token.kind) { result is not none }
  claim if result is some(tokens) {
    (is_delimiter(tokens[tokens.size - 1].kind)
        or tokens[0].kind is :keyword_prefix | :keyword_base
        or @is_at_closing())
      and (tokens.size == 1 or tokens[tokens.size - 1].kind != :close_brace)
      and every each in tokens[..tokens.size - 1] { not is_delimiter(each.kind) }
  }

  // A good PREFIX or BASE ends at its IRI, on whatever lines it's written.
  spec so_far = old @pending + [old token]
  claim if starts_declaration(so_far) {
    if token.kind is :iri(_) { result == so_far } else { result is none }
  }

  claim @pending.size + (if result is some(tokens) { tokens.size } else { 0 })
    == old @pending.size + 1

  is_closing = token.kind is :close_brace and not @pending.is_empty()
  if is_closing or follows_broken_declaration(@pending, token) {
    return replace(edit @pending, [token])
  }

  is_last = token.kind is :period | :open_brace | :close_brace
    or (token.kind is :iri(_) and continues_declaration(@pending, token.kind))

  @pending.push(token)
  if is_last { replace(edit @pending, []) } else { none }
}

// A brace that comes just after the end of a statement is all of the next. Call this before `add`.
pub fn Splitter.take_brace(edit self) -> Tokens? {
  [only] = @pending else return none
  if only.kind is :open_brace | :close_brace { replace(edit @pending, []) } else { none }
}

// Whether the statement that was just returned ended before a `}`.
pub fn Splitter.is_at_closing(self) -> Bool { @pending is [only] and only.kind is :close_brace }

// Returns the tokens of a statement that ends with the input, or in N-Quads with its line.
pub fn Splitter.finish(edit self) -> Tokens? {
  claim @pending.is_empty(), (result is none) == old @pending.is_empty()
  claim (result else []) == old @pending

  Tokens.of(replace(edit @pending, []))
}

// PREFIX and BASE have no period, so a broken one ends with its line. Waiting for a period would
// lose the declarations and the statement after it.
fn follows_broken_declaration(pending: [Token], next: Token) -> Bool {
  first = pending.first() else return false
  first.kind is :keyword_prefix | :keyword_base
    and next.span.start.line > pending[pending.size - 1].span.end.line
    and next.kind != :period
    and not continues_declaration(pending, next.kind)
}

// Whether these tokens are a good start of `PREFIX name: <iri>` or `BASE <iri>`.
fn continues_declaration(pending: [Token], next: Kind) -> Bool {
  match (pending, next) {
    ([first], :iri(_)) => first.kind == :keyword_base
    ([first], :prefixed(_, "")) => first.kind == :keyword_prefix
    ([first, name], :iri(_)) => first.kind == :keyword_prefix and name.kind is :prefixed(_, "")
    else => false
  }
}
