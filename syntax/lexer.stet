// Turns chunks of bytes into tokens with positions. What's wrong becomes an `:invalid` token.

import ../types/formats { Format }
import ../types/positions { Position, Span }
import ../rules/delimiters
import ../rules/lines
import ../rules/spelling
import ../rules/terminals
import ./lexemes { Lexeme, Shape }
import ./quoted
import ./tokens { Kind, RawStatement, Token }
import ./words

const byte_order_mark = "\u{feff}"

// This keeps offsets, lines and columns within an Int.
const max_document_size = 1 << 62

pub type Lexer {
  pub readonly format: Format,
  buffer: List<u8> = [],
  consumed: Size = 0,
  searched: Size = 0,  // How much of an unfinished lexeme is known not to hold its end.
  cursor: Cursor = Cursor {},
  pub readonly ready: Deque<Token> = Deque(),
  pub readonly is_finished: Bool = false,
} where consumed + searched <= buffer.size
  claim @cursor.is_valid() and @size() <= max_document_size
  claim every method { @format == old @format }

// How many bytes have been pushed.
pub spec fn Lexer.size(self) -> Int { @cursor.position.offset + @unread() }

// The most tokens that the input so far can still give.
pub spec fn Lexer.backlog(self) -> Int { @ready.size + @unread() }

// Where the input that hasn't been given as tokens starts.
pub spec fn Lexer.offset(self) -> Int {
  @ready.items().first()?.span.start.offset else @cursor.position.offset
}

// Whether the bytes that were pushed could be the start of this document, and all that has been
// worked out from them is true of it.
pub spec fn Lexer.is_reading(self, document: [u8]) -> Bool {
  opaque
  start = @cursor.position.offset
  0 <= start <= document.size
    and lexemes.may_become(@buffer[@consumed..], @is_finished, document[start..])
    and lexemes.can_skip(document[start..], @searched, @format)
    and (start == 0 or start >= delimiters.first_start(document))
    and delimiters.can_resume(document, start, @format)
    and are_adjacent(@ready.items(), @offset(), start)
    and every token in @ready.items() { is_read_from(document, token, @format) }
}

// Whether the statement's tokens are the document's, and any `}` that ended it comes next.
pub spec fn Lexer.has_read(self, document: [u8], raw: RawStatement) -> Bool {
  are_read_from(document, raw.tokens, raw.span().start.offset, raw.span().end.offset, @format)
    and (not raw.is_before_closing or delimiters.is_closing(document, @offset(), @format))
}

pub spec fn is_read_from(document: [u8], token: Token, format: Format) -> Bool {
  delimiters.is_respected(document, token, format)
    and spelling.is_spelled(document, token)
    and (format != :nquads
      or token.kind == :line_break
      or lines.has_no_break(document, token.span.start.offset, token.span.end.offset))
    and (format == :trig or token.kind is not :open_brace | :close_brace)
    and (token.kind is not :keyword_prefix | :keyword_base
      or delimiters.starts_with_keyword(document, token.span.start.offset, format))
}

// Whether there's nothing between these places that needs a token to end a statement.
pub spec fn is_gap(document: [u8], start: Int, end: Int, format: Format) -> Bool {
  delimiters.has_none(document, start, end, format)
    and (format != :nquads or lines.has_no_break(document, start, end))
}

// Whether the tokens are all read from between these places in the document, in order.
pub spec fn are_read_from(
  document: [u8],
  tokens: [Token],
  start: Int,
  end: Int,
  format: Format,
) -> Bool {
  every index, token in tokens {
    is_read_from(document, token, format)
      and start <= token.span.start.offset
      and token.span.end.offset <= end
      and (index == 0 or tokens[index - 1].span.end.offset <= token.span.start.offset)
  }
}

// Whether the tokens cover all from `start` to `end`, in order.
spec fn are_adjacent(tokens: [Token], start: Int, end: Int) -> Bool {
  (tokens.last()?.span.end.offset else start) == end and every index, token in tokens {
    token.span.start.offset == (if index == 0 { start } else { tokens[index - 1].span.end.offset })
  }
}

pub fn Lexer.unread(self) -> Size { @buffer.size - @consumed }

// The place after all the input that has been read.
pub fn Lexer.position(self) -> Position {
  claim every document: List<u8> {
    if @is_reading(document) and @offset() == document.size { result.offset == document.size }
  }

  @cursor.position
}

pub fn Lexer.new(format: Format) -> Lexer {
  claim result.offset() == 0 and result.size() == 0 and not result.is_finished
  claim result.format == format
  claim every document: List<u8> { result.is_reading(document) }

  Lexer { format }
}

pub fn Lexer.has_room_for(self, chunk: [u8]) -> Bool {
  @cursor.position.offset <= max_document_size - chunk.size - @unread()
}

pub fn Lexer.push(edit self, chunk: [u8]) {
  proved require @has_room_for(chunk)
  claim @offset() == old @offset() and @size() == old @size() + chunk.size
  claim every document: List<u8> {
    if (old self).is_reading(document)
        and not @is_finished
        and appears_at(document, chunk, old @size()) {
      @is_reading(document)
    }
  }

  // Waiting until half is consumed keeps the bytes that are moved in proportion to those read.
  if @consumed > @buffer.size / 2 { @buffer.remove_range(0, replace(edit @consumed, 0)) }
  @buffer.extend(chunk)
}

pub fn Lexer.finish(edit self) {
  claim every document: List<u8> {
    if (old self).is_reading(document) and document.size == @size() { @is_reading(document) }
  }

  @is_finished = true
}

// Returns none if the input so far holds no more whole tokens.
pub fn Lexer.next(edit self) -> Token? {
  claim @size() == old @size()
  claim @unread() <= old @unread()
  claim @unread() < old @unread()
    or @ready.size + (if result is none { 0 } else { 1 }) == old @ready.size
  claim @backlog() + (if result is none { 0 } else { 1 }) <= old @backlog()
  claim every document: List<u8> {
    if (old self).is_reading(document) {
      @is_reading(document)
        and if result is some(token) {
          is_gap(document, old @offset(), token.span.start.offset, @format)
            and is_read_from(document, token, @format)
            and @offset() == token.span.end.offset
        } else {
          is_gap(document, old @offset(), @offset(), @format)
            and (not @is_finished or @offset() == document.size)
        }
    }
  }

  while @ready.is_empty() and @consumed < @buffer.size {
    decreases @unread()
    invariant @unread() < old @unread()
      or (@unread() == old @unread() and @ready.size == old @ready.size)
    invariant every document: List<u8> {
      if (old self).is_reading(document) {
        @is_reading(document) and is_gap(document, old @offset(), @offset(), @format)
      }
    }

    if not @read_lexeme() { return none }
  }

  @ready.pop_front()
}

// Takes back the token that `next` has just returned, and returns it again at the next call.
pub fn Lexer.put_back(edit self, take token: Token) {
  claim @offset() == token.span.start.offset
  claim every document: List<u8> {
    if (old self).is_reading(document)
        and is_read_from(document, token, @format)
        and token.span.end.offset == old @offset() {
      @is_reading(document)
    }
  }

  @ready.push_front(token)
}

// Moves past the next lexeme, and readies its tokens. Returns false if its end hasn't arrived.
fn Lexer.read_lexeme(edit self) -> Bool {
  require @ready.is_empty(), @consumed < @buffer.size
  claim @unread() <= old @unread()
  claim not result or @unread() < old @unread()
  claim result or @ready.size == 0
  claim result or not @is_finished
  claim @backlog() <= old @backlog() and @size() == old @size()
  claim every document: List<u8> {
    if (old self).is_reading(document) {
      @is_reading(document) and is_gap(document, old @offset(), @offset(), @format)
    }
  }

  spec start = @cursor.position.offset
  input = @buffer[@consumed..]
  if @cursor.position.offset == 0 and input.starts_with(byte_order_mark) {
    @cursor.position.offset = byte_order_mark.size
    @searched = 0
    @consumed += byte_order_mark.size
    return true
  }

  match lexemes.find(input, @searched, @is_finished, @format) {
    :needs_more(searched) => {
      @searched = searched
      false
    }
    :found(lexeme) => {
      spec end = start + lexeme.size

      // The whole document has the same lexeme here, and so the same free delimiters in it.
      prove every document: List<u8> {
        if (old self).is_reading(document) {
          lexemes.Search.found(lexeme).is_right_for(document[start..], @format)
            and document[start..end] == input[..lexeme.size]
            and start >= delimiters.first_start(document)
        }
      }

      prove every document: List<u8> {
        if (old self).is_reading(document) {
          delimiters.can_resume(document, end, @format) and every at in start..end {
            delimiters.is_free(document, at, @format)
              == delimiters.is_free_in(lexeme.shape, input[..lexeme.size], at - start, @format)
          }
        }
      } by {
        if (old self).is_reading(document) and lexeme.shape == :white_space {
          delimiters.passes_white_space(document, start, end, @format)
        }
      }

      add_tokens(edit @ready, edit @cursor, lexeme, input[..lexeme.size], @format)
      @searched = 0
      @consumed += lexeme.size
      true
    }
  }
}

// Whether these are the tokens of the lexeme that has these bytes, and starts at this offset.
spec fn are_tokens_of(
  tokens: [Token],
  shape: Shape,
  bytes: [u8],
  start: Int,
  format: Format,
) -> Bool {
  if shape is :white_space | :comment { return tokens.is_empty() }
  are_adjacent(tokens, start, start + bytes.size)
    and every token in tokens { is_token_of(token, shape, bytes, start, format) }
}

spec fn is_token_of(token: Token, shape: Shape, bytes: [u8], start: Int, format: Format) -> Bool {
  from = token.span.start.offset - start
  to = token.span.end.offset - start
  0 <= from < to <= bytes.size
    and spelling.spells(bytes[from..to], token.kind)
    and (shape != :mark or token.kind == :line_break or not lines.is_break(bytes[0]))
    and (format == :trig or token.kind is not :open_brace | :close_brace)
    and (not delimiters.is_delimiter(token.kind) or to == from + 1)
    and (token.kind is not :keyword_prefix | :keyword_base
      or (shape == :word and terminals.starts_declaration(bytes[from..], format)))
    and every at in from..to {
      delimiters.is_free_in(shape, bytes, at, format) == delimiters.is_delimiter(token.kind)
    }
}

fn add_tokens(
  edit ready: Deque<Token>,
  edit cursor: Cursor,
  lexeme: Lexeme,
  bytes: [u8],
  format: Format,
) {
  proved require lexeme.is_whole(bytes, format), lexeme.size == bytes.size, cursor.can_pass(bytes)
  proved require ready.is_empty()
  claim are_tokens_of(ready.items(), lexeme.shape, bytes, old cursor.position.offset, format)
  claim cursor.has_passed(old cursor, bytes)
  claim ready.size <= old ready.size + bytes.size

  kind = match lexeme.shape {
    :white_space | :comment => {
      _ = cursor.pass(bytes)
      return
    }
    :word => return add_word(edit ready, edit cursor, bytes, format)
    :mark => mark(bytes[0])
    :iri => if lexeme.is_closed { iri(bytes) } else { Kind.invalid(:unclosed_iri) }
    :string | :long_string if not lexeme.is_closed => Kind.invalid(:unclosed_string)
    :string => string(bytes, 1)
    :long_string => string(bytes, 3)
  }

  ready.push_back(Token { kind, span: cursor.pass(bytes) })
}

fn add_word(edit ready: Deque<Token>, edit cursor: Cursor, word: [u8], format: Format) {
  proved require cursor.can_pass(word)
  proved require ready.is_empty()
  claim are_tokens_of(ready.items(), :word, word, old cursor.position.offset, format)
  claim cursor.has_passed(old cursor, word)
  claim ready.size <= old ready.size + word.size

  var rest = word
  pieces = words.split(word, format)
  for index, piece in pieces {
    invariant rest.size == word.size - words.total_size(pieces[..index])
    invariant are_adjacent(ready.items(), old cursor.position.offset, cursor.position.offset)
    invariant rest.size <= word.size
      and cursor.has_passed(old cursor, word[..word.size - rest.size])

    span = cursor.pass(rest[..piece.size])
    rest = rest[piece.size..]
    ready.push_back(Token { kind: piece.kind, span })
  }
}

fn iri(bytes: [u8]) -> Kind {
  require bytes.size >= 2

  :iri(quoted.decode_iri(bytes[1..bytes.size - 1]) catch reason { return :invalid(reason) })
}

fn string(bytes: [u8], quote_size: Size) -> Kind {
  require bytes.size >= 2 * quote_size

  body = bytes[quote_size..bytes.size - quote_size]
  :string(quoted.decode_string(body) catch reason { return :invalid(reason) })
}

fn mark(byte: u8) -> Kind {
  proved require any format: Format { lexemes.is_mark(byte, format) }

  match byte {
    '.' => :period
    ';' => :semicolon
    ',' => :comma
    '[' => :open_bracket
    ']' => :close_bracket
    '(' => :open_list
    ')' => :close_list
    '{' => :open_brace
    '}' => :close_brace
    '\r' | '\n' => :line_break
    else => never
  }
}

// A line ends at LF, CR or CR LF, and the two bytes of a CR LF may be in different chunks.
type Cursor { position: Position = Position {}, is_after_return: Bool = false }

spec fn Cursor.is_valid(self) -> Bool {
  0 < @position.line <= @position.offset + 1 and 0 < @position.column <= @position.offset + 1
}

spec fn Cursor.can_pass(self, bytes: [u8]) -> Bool {
  @is_valid() and @position.offset + bytes.size <= max_document_size
}

spec fn Cursor.has_passed(self, before: Cursor, bytes: [u8]) -> Bool {
  @is_valid() and @position.offset == before.position.offset + bytes.size
}

// Moves past the bytes, and returns where they were.
fn Cursor.pass(edit self, bytes: [u8]) -> Span {
  proved require @can_pass(bytes)
  require max(@position.line, @position.column) <= Int.max_value() - bytes.size
  claim @has_passed(old self, bytes)

  start = @position
  for passed, byte in bytes {
    invariant start.line <= @position.line <= start.line + passed
    invariant @position.column <= max(start.column, 1) + passed
    invariant @position.column > 0

    if byte == '\r' or (byte == '\n' and not @is_after_return) {
      @position.line += 1
      @position.column = 1
    } else if byte != '\n' and not is_continuation(byte) {
      @position.column += 1
    }

    @is_after_return = byte == '\r'
  }

  @position.offset += bytes.size
  Span { start, end: @position }
}

fn is_continuation(byte: u8) -> Bool { byte is 0x80..=0xbf }
