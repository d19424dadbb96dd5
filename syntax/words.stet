// Splits a word into names, numbers, keywords and periods, by the terminals of Turtle's grammar.

import ../types/formats { Format }
import ../rules/delimiters
import ../rules/spelling
import ../rules/terminals
import ./tokens { Kind, NumberType }

const digits = ascii_set("0123456789")
const letters = ascii_set_where(c => c.is_letter())
const letters_and_digits = ascii_set_where(c => c.is_letter() or c.is_digit())
const escapable_in_name = ascii_set("_~.-!$&'()*+,;=/?#@%")

pub data Piece { kind: Kind, size: Size } where size > 0

// Whether the piece holds what's written here, and is a period just if it covers a free one.
pub spec fn Piece.fits(self, word: [u8], start: Int, format: Format) -> Bool {
  0 <= start <= word.size - @size
    and spelling.spells(word[start..start + @size], @kind)
    and (@kind != :period or @size == 1)
    and @kind is not :open_brace | :close_brace
    and (@kind is not :keyword_prefix | :keyword_base
      or terminals.starts_declaration(word[start..], format))
    and every at in start..start + @size {
      delimiters.is_free_in_word(word, at, format) == (@kind == :period)
    }
}

pub spec fn total_size(pieces: [Piece]) -> Int { pieces.sum(piece => piece.size) }

// If any part of the word is wrong then all of it is, apart from a final period. Otherwise
// `ex:a./b` would end a statement in the middle of what its author meant as one name.
pub fn split(word: [u8], format: Format) -> List<Piece> {
  claim total_size(result) == word.size
  claim result.size <= word.size
  claim every index, piece in result { piece.fits(word, total_size(result[..index]), format) }

  text = word.utf8() else return refuse(word, :invalid(:invalid_utf8))
  var pieces = List<Piece>(), rest = text
  while not rest.is_empty() {
    spec done = word.size - rest.size
    spec is_good = delimiters.is_good_from(word, 0, format)

    decreases rest.size
    invariant done >= 0 and done == total_size(pieces) and rest.bytes == word[done..]
    invariant is_good == delimiters.is_good_from(word, done, format)
    invariant every at in done..word.size {
      delimiters.is_terminal_period(word, 0, at, format)
        == delimiters.is_terminal_period(word, done, at, format)
    }

    invariant if is_good {
      every index, piece in pieces { piece.fits(word, total_size(pieces[..index]), format) }
    }

    piece = first_piece(rest, format) else return refuse(word, :invalid(:bad_word))
    rest = rest[piece.size..]
    pieces.push(piece)
  }

  pieces
}

fn refuse(word: [u8], take kind: Kind) -> List<Piece> {
  proved require word != "", word != "."

  if word.ends_with(".") and not word.ends_with(`\.`) {
    [Piece { kind, size: word.size - 1 }, Piece { kind: :period, size: 1 }]
  } else {
    [Piece { kind, size: word.size }]
  }
}

fn first_piece(text: Str, format: Format) -> Piece? {
  claim if result is some(piece) { text.is_boundary(piece.size) }
  claim result?.size == terminals.first_size(text.bytes, format)
  claim if result is some(piece) { spelling.spells(text.bytes[..piece.size], piece.kind) }
  claim if result is some(piece) {
    (piece.kind == :period) == (piece.size == 1 and text[0] == '.')
      and piece.kind is not :open_brace | :close_brace
  }

  match text.bytes {
    ['0'..='9' | '+' | '-', ..] | ['.', '0'..='9', ..] => number(text)
    ['.', ..] => Piece { kind: :period, size: 1 }
    ['^', '^', ..] => Piece { kind: :carets, size: 2 }
    ['@', ..] => at_word(text)
    ['_', ':', ..] => label(text)
    else => name_or_keyword(text, format)
  }
}

fn number(text: Str) -> Piece? {
  claim if result is some(piece) {
    piece.size <= text.size and terminals.is_number(text.bytes[..piece.size])
  }

  claim every size in (result?.size else 0) + 1..=text.size {
    not terminals.is_number(text.bytes[..size])
  }

  claim if result is some(piece) { spelling.spells(text.bytes[..piece.size], piece.kind) }

  whole_start = after_sign(text, 0)
  whole_end = text.skip(whole_start, digits)
  fraction_end = if text.get(whole_end) == '.' {
    text.skip(whole_end + 1, digits)
  } else {
    whole_end
  }

  has_fraction = fraction_end > whole_end + 1
  if whole_end == whole_start and not has_fraction { return none }

  // The period in `1.e3` is the number's, but the one in `1.` is the statement's.
  (size, type_of_number) = if exponent_end(text, fraction_end) is some(end) {
    (end, NumberType.double)
  } else if has_fraction {
    (fraction_end, NumberType.decimal)
  } else {
    (whole_end, NumberType.integer)
  }

  Piece { kind: :number(text[..size], type_of_number), size }
}

fn exponent_end(text: Str, at: Size) -> Size? {
  if try text.get(at) is not 'e' | 'E' { return none }
  start = after_sign(text, at + 1)
  end = text.skip(start, digits)
  if end > start { end } else { none }
}

fn after_sign(text: Str, at: Size) -> Size {
  if text.get(at) is some('+' | '-') { at + 1 } else { at }
}

fn at_word(text: Str) -> Piece? {
  require text.starts_with("@")
  claim if result is some(piece) {
    piece.size <= text.size and terminals.is_tag(text.bytes[..piece.size])
  }

  claim every size in (result?.size else 0) + 1..=text.size {
    not terminals.is_tag(text.bytes[..size])
  }

  var end = text.skip(1, letters)
  if end == 1 { return none }
  while text.get(end) == '-' and text.get(end + 1) is some(next) and letters_and_digits.has(next) {
    end = text.skip(end + 2, letters_and_digits)
  }

  Piece { kind: :at_word(text[1..end]), size: end }
}

fn label(text: Str) -> Piece? {
  require text.starts_with("_:")
  claim if result is some(piece) {
    piece.size <= text.size and terminals.is_label(text.bytes[..piece.size])
  }

  claim every size in (result?.size else 0) + 1..=text.size {
    not terminals.is_label(text.bytes[..size])
  }

  rest = text[2..]
  if not can_start_label(try rest.chars.first()) { return none }
  name = leading_name(rest)
  Piece { kind: :label(name), size: 2 + name.size }
}

fn name_or_keyword(text: Str, format: Format) -> Piece? {
  proved require text.get(0) is not some('0'..='9' | '+' | '-' | '.' | '@')
  proved require text.bytes is not ['^', '^', ..] | ['_', ':', ..]
  claim result?.size == terminals.first_size(text.bytes, format)

  name = leading_name(text)
  if name.chars.first() is some(first) and not can_start_prefix(first) { return none }
  rest = text[name.size..].strip_prefix(":") else {
    // With no colon after it, nothing longer than the name is a terminal.
    prove terminals.longest(text.bytes, text.size) == name.size
    return leading_keyword(name, format)
  }

  written = leading_local_name(rest)
  local = written.replace(`\`, "")
  size = name.size + 1 + written.size
  prove terminals.is_prefixed_name(text.bytes[..size])
  prove every end in size + 1..=text.size { not terminals.is_name(text.bytes[..end]) }
  prove terminals.longest(text.bytes, text.size) == size
  prove not terminals.is_prefix(text.bytes[..size])
  Piece { kind: :prefixed(name, local), size }
}

// In `true.PREFIX` the period ends a statement, since no colon follows to make all of it a prefix.
fn leading_keyword(name: Str, format: Format) -> Piece? {
  claim result?.size == terminals.keyword_size(name.bytes, format)

  (first, rest) = name.cut('.')
  if rest is some(next)
      and keyword(next, format) is not some(:keyword_prefix | :keyword_base | :keyword_graph) {
    return none
  }

  Piece { kind: try keyword(first, format), size: first.size }
}

fn keyword(name: Str, format: Format) -> Kind? {
  match name {
    "a" => :keyword_a
    "true" => :boolean(true)
    "false" => :boolean(false)
    _ if name.equals_no_case_ascii("prefix") => :keyword_prefix
    _ if name.equals_no_case_ascii("base") => :keyword_base
    _ if format == :trig and name.equals_no_case_ascii("graph") => :keyword_graph
    else => none
  }
}

// Returns the longest run of name characters and periods that doesn't end with a period.
fn leading_name(text: Str) -> Str {
  claim result.size <= text.size
    and result.bytes == text.bytes[..result.size]
    and text.is_boundary(result.size)
  claim terminals.is_dotted(result.bytes)
  claim every end in result.size + 1..=text.size { not terminals.is_dotted(text.bytes[..end]) }

  var rest = text, size = 0
  while rest.next_char() is some(char) and (char == '.' or is_name_char(char)) {
    spec done = text.size - rest.size

    invariant size <= done <= text.size and rest.bytes == text.bytes[done..]
    invariant every at in size..done { text[at] == '.' }

    if char != '.' { size = text.size - rest.size }
  }

  text[..size]
}

// A local name may also have colons, percent escapes and backslash escapes.
fn leading_local_name(text: Str) -> Str {
  claim result.size <= text.size
    and result.bytes == text.bytes[..result.size]
    and text.is_boundary(result.size)
  claim terminals.is_local_name(result.bytes)
  claim every end in result.size + 1..=text.size { not terminals.is_local_name(text.bytes[..end]) }

  first = text.chars.first() else return ""
  if not can_start_label(first) and first is not ':' | '%' | '\\' { return "" }

  var rest = text, size = 0
  while rest.next_char() is some(char) {
    spec done = text.size - rest.size

    invariant size <= done <= text.size and rest.bytes == text.bytes[done..]
    invariant text.is_boundary(size) and text.is_boundary(done)
    invariant terminals.is_local_name(text.bytes[..size])
      and not terminals.is_escaped(text.bytes, size)
    invariant every at in size..done { text[at] == '.' }

    match (char, rest.bytes) {
      ('.', _) => continue
      ('%', [high, low, ..]) if is_hex(high) and is_hex(low) => rest = rest[2..]
      ('\\', [escaped, ..]) if escapable_in_name.has(escaped) => rest = rest[1..]
      else => if char != ':' and not is_name_char(char) { break }
    }

    size = text.size - rest.size
  }

  text[..size]
}

fn is_hex(byte: u8) -> Bool { byte is '0'..='9' | 'a'..='f' | 'A'..='F' }

// PN_CHARS_BASE in the grammar.
fn can_start_prefix(char: Char) -> Bool {
  claim result == terminals.starts_prefix(Int(char))

  match Int(char) {
    0x41..=0x5a | 0x61..=0x7a | 0xc0..=0xd6 | 0xd8..=0xf6 | 0xf8..=0x2ff | 0x370..=0x37d => true
    0x37f..=0x1fff | 0x200c..=0x200d | 0x2070..=0x218f | 0x2c00..=0x2fef | 0x3001..=0xd7ff => true
    0xf900..=0xfdcf | 0xfdf0..=0xfffd | 0x10000..=0xeffff => true
    else => false
  }
}

fn can_start_label(char: Char) -> Bool { can_start_prefix(char) or char is '_' | '0'..='9' }

// PN_CHARS in the grammar.
fn is_name_char(char: Char) -> Bool {
  can_start_label(char) or char == '-' or Int(char) is 0xb7 | 0x300..=0x36f | 0x203f..=0x2040
}
