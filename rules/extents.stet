// Where the string, IRI, comment or word at the start of a text ends. These are only for claims.
// They go a byte at a time, and see all the rest of the document at once.

import ../types/formats { Format }
import ../syntax/lexemes { Shape }
import ./lines

pub spec fn shape(text: [u8], format: Format) -> Shape {
  first = text.first() else return :white_space
  match first {
    ' ' | '\t' => :white_space
    '\r' | '\n' => if format == :nquads { :mark } else { :white_space }
    '#' => :comment
    '<' => :iri
    '"' | '\'' => if is_triple_quote(text, 0) { :long_string } else { :string }
    '.' => if text.get(1) is some('0'..='9') { :word } else { :mark }
    ';' | ',' | '[' | ']' | '(' | ')' => :mark
    else => if is_brace(first, format) { :mark } else { :word }
  }
}

pub spec fn size(text: [u8], format: Format) -> Int {
  opaque

  require text.size > 0
  claim 0 < result <= text.size
  claim format != :nquads or shape(text, format) == :mark or lines.has_no_break(text, 0, result)

  end = stop(text, opening_size(text, format), format)
  match shape(text, format) {
    :white_space | :mark => 1
    :word | :comment => end
    :long_string => if is_closed(text, format) { end + 3 } else { end }
    :iri | :string => if is_closed(text, format) {
      end + 1
    } else {
      lone_delimiter(text[..end], format) else end
    }
  }
}

// Whether a string or an IRI has its closing quote or bracket.
pub spec fn is_closed(text: [u8], format: Format) -> Bool {
  text.get(stop(text, opening_size(text, format), format)) is some(byte)
    and not lines.is_break(byte)
}

pub spec fn opening_size(text: [u8], format: Format) -> Int {
  match shape(text, format) {
    :word => 0
    :long_string => 3
    else => 1
  }
}

// The first byte from `at` on that ends the text's first lexeme and isn't escaped, or else its
// size.
pub spec fn stop(text: [u8], at: Int, format: Format) -> Int {
  decreases text.size - at
  claim min(at, text.size) <= result <= text.size
  claim is_stop(text, result, format)
  claim format != :nquads or at < 0 or lines.has_no_break(text, at, result)

  byte = text.get(at) else return text.size
  if is_stop(text, at, format) { return at }
  is_escape = byte == '\\' and shape(text, format) is :word | :string | :long_string
  next = text.get(at + 1)
  is_escapable =
    not is_white_space(next) and not (shape(text, format) == :word and is_brace(next, format))
  stop(text, if is_escape and is_escapable { at + 2 } else { at + 1 }, format)
}

pub proof fn passes_over(text: [u8], from: Int, to: Int, format: Format) {
  require 0 <= from <= to <= text.size
  require every at in from..to {
    not is_stop(text, at, format) and (text[at] != '\\' or shape(text, format) is :iri | :comment)
  }

  decreases to - from
  claim stop(text, to, format) == stop(text, from, format)

  if from < to { passes_over(text, from + 1, to, format) }
}

pub spec fn is_stop(text: [u8], at: Int, format: Format) -> Bool {
  byte = text.get(at) else return true
  match shape(text, format) {
    :white_space | :mark => true
    :word => ends_word(byte, format)
    :comment => lines.is_break(byte)
    :iri => byte == '>' or lines.is_break(byte)
    :string => byte == text[0] or lines.is_break(byte)
    :long_string => is_triple_quote(text, at) or (format == :nquads and lines.is_break(byte))
  }
}

pub spec fn ends_word(next: u8?, format: Format) -> Bool {
  byte = next else return true
  is_white_space(byte)
    or is_brace(byte, format)
    or byte is ';' | ',' | '[' | ']' | '(' | ')' | '<' | '"' | '\'' | '#'
}

spec fn is_triple_quote(text: [u8], at: Int) -> Bool {
  text.get(at) == text.first()
    and text.get(at + 1) == text.first()
    and text.get(at + 2) == text.first()
}

// Where an unclosed line has a period or a brace that stands alone at its end.
pub spec fn lone_delimiter(line: [u8], format: Format) -> Int? {
  at = try line.find_last_where(byte => not is_white_space(byte))
  is_delimiter = line[at] == '.' or is_brace(line[at], format)
  if is_delimiter and (at == 1 or line.get(at - 1) is some(' ' | '\t')) { at } else { none }
}

pub spec fn is_brace(byte: u8?, format: Format) -> Bool {
  format == :trig and byte is some('{' | '}')
}

pub spec fn is_white_space(byte: u8?) -> Bool { byte is some(' ' | '\t' | '\r' | '\n') }
