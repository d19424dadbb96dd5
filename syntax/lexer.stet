// Turns chunks of bytes into tokens with positions. What's wrong becomes an `:invalid` token.

import ../model/positions { Position, Span }
import ./lexemes { Lexeme }
import ./quoted
import ./tokens { Kind, Token }
import ./words

const byte_order_mark = "\u{feff}"

pub type Lexer {
  buffer: List<u8> = [],
  consumed: Size = 0,
  searched: Size = 0,  // How much of an unfinished lexeme is known not to hold its end.
  cursor: Cursor = Cursor {},
  ready: Deque<Token> = Deque(),
  pub readonly is_finished: Bool = false,
} where consumed + searched <= buffer.size

// The most tokens that the input so far can still give.
pub spec fn Lexer.backlog(self) -> Int { @ready.size + @buffer.size - @consumed }

pub fn Lexer.new() -> Lexer { Lexer {} }

pub fn Lexer.push(edit self, chunk: [u8]) {
  // Waiting until half is consumed keeps the bytes that are moved in proportion to those read.
  if @consumed > @buffer.size / 2 { @buffer.remove_range(0, replace(edit @consumed, 0)) }
  @buffer.extend(chunk)
}

pub fn Lexer.finish(edit self) { @is_finished = true }

// Returns none if the input so far holds no more whole tokens.
pub fn Lexer.next(edit self) -> Token? {
  claim @backlog() + (if result is none { 0 } else { 1 }) <= old @backlog()

  while @ready.is_empty() and @consumed < @buffer.size {
    decreases @buffer.size - @consumed
    invariant @backlog() <= old @backlog()

    input = @buffer[@consumed..]
    if @cursor.position.offset == 0 and input.starts_with(byte_order_mark) {
      @cursor.position.offset = byte_order_mark.size
      @searched = 0
      @consumed += byte_order_mark.size
      continue
    }

    match lexemes.find(input, @searched, @is_finished) {
      :needs_more(searched) => {
        @searched = searched
        return none
      }
      :found(lexeme) => {
        add_tokens(edit @ready, edit @cursor, lexeme, input[..lexeme.size])
        @searched = 0
        @consumed += lexeme.size
      }
    }
  }

  @ready.pop_front()
}

fn add_tokens(edit ready: Deque<Token>, edit cursor: Cursor, lexeme: Lexeme, bytes: [u8]) {
  proved require lexeme.is_whole(), lexeme.size == bytes.size
  claim ready.size <= old ready.size + bytes.size

  kind = match lexeme.shape {
    :blank | :comment => {
      _ = cursor.pass(bytes)
      return
    }
    :word => return add_word(edit ready, edit cursor, bytes)
    :mark => mark(bytes[0])
    :iri => if lexeme.is_closed { iri(bytes) } else { Kind.invalid(:unclosed_iri) }
    :string | :long_string if not lexeme.is_closed => Kind.invalid(:unclosed_string)
    :string => string(bytes, 1)
    :long_string => string(bytes, 3)
  }

  ready.push_back(Token { kind, span: cursor.pass(bytes) })
}

fn add_word(edit ready: Deque<Token>, edit cursor: Cursor, word: [u8]) {
  claim ready.size <= old ready.size + word.size

  var rest = word
  pieces = words.split(word)
  for index, piece in pieces {
    invariant rest.size == pieces[index..].sum(each => each.size)

    span = cursor.pass(rest[..piece.size])
    rest = rest[piece.size..]
    ready.push_back(Token { kind: piece.kind, span })
  }
}

fn iri(bytes: [u8]) -> Kind {
  require bytes.size >= 2

  :iri(quoted.decode_iri(bytes[1..bytes.size - 1]) catch reason { return :invalid(reason) })
}

fn string(bytes: [u8], quote_size: Size) -> Kind {
  require bytes.size >= 2 * quote_size

  body = bytes[quote_size..bytes.size - quote_size]
  :string(quoted.decode_string(body) catch reason { return :invalid(reason) })
}

fn mark(byte: u8) -> Kind {
  match byte {
    '.' => :period
    ';' => :semicolon
    ',' => :comma
    '[' => :open_bracket
    ']' => :close_bracket
    '(' => :open_list
    ')' => :close_list
    else => panic("each mark that lexemes.find returns has a token")
  }
}

// A line ends at LF, CR or CR LF, and the two bytes of a CR LF may be in different chunks.
type Cursor { position: Position = Position {}, is_after_return: Bool = false }

// Moves past the bytes, and returns where they were.
fn Cursor.pass(edit self, bytes: [u8]) -> Span {
  start = @position
  for byte in bytes {
    if byte == '\r' or (byte == '\n' and not @is_after_return) {
      @position.line += 1
      @position.column = 1
    } else if byte != '\n' and not is_continuation(byte) {
      @position.column += 1
    }

    @is_after_return = byte == '\r'
  }

  @position.offset =
    @position.offset.checked_add(bytes.size) else panic("a document is under 8 EiB")
  Span { start, end: @position }
}

fn is_continuation(byte: u8) -> Bool { byte is 0x80..=0xbf }
