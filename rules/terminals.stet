// Which runs of bytes are a number, a name or a tag in Turtle's grammar. These are only for claims.
// They judge a whole run, and share nothing with the code that scans for its end.

import ../types/formats { Format }

// The size of the longest terminal that the text starts with. A name with no colon only counts if
// it starts with a keyword that's set apart.
pub spec fn first_size(text: [u8], format: Format) -> Int? {
  opaque

  claim if result is some(size) { 0 < size <= text.size }

  size = longest(text, text.size)
  if size == 0 {
    none
  } else if is_prefix(text[..size]) {
    keyword_size(text[..size], format)
  } else {
    size
  }
}

// A keyword is all of a name, or else the last word of a statement that a declaration or a
// GRAPH follows.
pub spec fn keyword_size(name: [u8], format: Format) -> Int? {
  if is_keyword(name, format) { return name.size }
  size = name.find('.') else return none
  if is_keyword(name[..size], format) and is_leading_keyword(name[size + 1..], format) {
    size
  } else {
    none
  }
}

pub spec fn longest(text: [u8], limit: Int) -> Int {
  require 0 <= limit <= text.size
  claim 0 <= result <= limit and (result == 0 or is_terminal(text[..result]))
  claim every size in result + 1..=limit { not is_terminal(text[..size]) }

  if limit == 0 or is_terminal(text[..limit]) { limit } else { longest(text, limit - 1) }
}

pub spec fn is_terminal(text: [u8]) -> Bool {
  text == "." or text == "^^" or is_number(text) or is_tag(text) or is_label(text) or is_name(text)
}

pub spec fn is_keyword(text: [u8], format: Format) -> Bool {
  text == "a" or text == "true" or text == "false" or is_leading_keyword(text, format)
}

pub spec fn is_leading_keyword(text: [u8], format: Format) -> Bool {
  is_declaration_keyword(text) or (format == :trig and text.equals_no_case_ascii("graph"))
}

pub spec fn is_declaration_keyword(text: [u8]) -> Bool {
  text.equals_no_case_ascii("prefix") or text.equals_no_case_ascii("base")
}

// Whether the word's first terminal is PREFIX or BASE, and not just a name with those letters.
pub spec fn starts_declaration(word: [u8], format: Format) -> Bool {
  first_size(word, format) is some(size) and is_declaration_keyword(word[..size])
}

// INTEGER, DECIMAL or DOUBLE.
pub spec fn is_number(text: [u8]) -> Bool {
  is_decimal = any point in 0..text.size - 1 { is_pointed(text, point, text.size) }
  is_double = any e in 0..text.size {
    is_mantissa(text, e) and text[e] is 'e' | 'E' and is_integer(text, e + 1, text.size)
  }

  is_integer(text, 0, text.size) or is_decimal or is_double
}

spec fn is_mantissa(text: [u8], end: Int) -> Bool {
  is_integer(text, 0, end) or any point in 0..end { is_pointed(text, point, end) }
}

spec fn is_integer(text: [u8], start: Int, end: Int) -> Bool {
  after_sign(text, start) < end and are_digits(text, after_sign(text, start), end)
}

// Whether the bytes up to `end` are a period with digits on one side or both, and perhaps a sign.
spec fn is_pointed(text: [u8], point: Int, end: Int) -> Bool {
  start = after_sign(text, 0)
  text.get(point) == '.'
    and start <= point < end
    and end - start > 1
    and are_digits(text, start, point)
    and are_digits(text, point + 1, end)
}

spec fn after_sign(text: [u8], at: Int) -> Int {
  if text.get(at) is some('+' | '-') { at + 1 } else { at }
}

spec fn are_digits(text: [u8], start: Int, end: Int) -> Bool {
  0 <= start and end <= text.size and every at in start..end { text[at] is '0'..='9' }
}

// LANGTAG, which `@prefix` and `@base` also fit.
pub spec fn is_tag(text: [u8]) -> Bool {
  text.size > 1 and text[0] == '@' and is_letter(text[1]) and every at in 1..text.size {
    match text[at] {
      '0'..='9' => any dash in 1..at { text[dash] == '-' }
      '-' => at + 1 < text.size and text[at + 1] != '-'
      else => is_letter(text[at])
    }
  }
}

spec fn is_letter(byte: u8) -> Bool { byte is 'a'..='z' | 'A'..='Z' }

// BLANK_NODE_LABEL.
pub spec fn is_label(text: [u8]) -> Bool {
  text.size > 2
    and text[0] == '_'
    and text[1] == ':'
    and starts_label(point_at(text, 2))
    and is_dotted(text[2..])
}

pub spec fn is_name(text: [u8]) -> Bool { is_prefix(text) or is_prefixed_name(text) }

// PN_PREFIX. The keywords fit this too.
pub spec fn is_prefix(text: [u8]) -> Bool { starts_prefix(point_at(text, 0)) and is_dotted(text) }

// PNAME_NS or PNAME_LN.
pub spec fn is_prefixed_name(text: [u8]) -> Bool {
  any colon in 0..text.size {
    text[colon] == ':'
      and (colon == 0 or is_prefix(text[..colon]))
      and is_local_name(text[colon + 1..])
  }
}

// Name characters and periods, with no period at the end.
pub spec fn is_dotted(text: [u8]) -> Bool {
  text.last() != '.' and every at in 0..text.size { text[at] == '.' or is_name_byte(text, at) }
}

// PN_LOCAL, or nothing.
pub spec fn is_local_name(text: [u8]) -> Bool {
  last = text.last() else return true
  (starts_label(point_at(text, 0)) or text[0] is ':' | '%' | '\\')
    and (last != '.' or is_escaped(text, text.size - 1))
    and every at in 0..text.size { is_local_byte(text, at) }
}

pub spec fn is_local_byte(text: [u8], at: Int) -> Bool {
  if is_escaped(text, at) { return is_escapable(text.get(at)) }
  match text.get(at) {
    some('.' | ':') => true
    some('\\') => is_escapable(text.get(at + 1))
    some('%') => is_hex(text.get(at + 1)) and is_hex(text.get(at + 2))
    else => is_name_byte(text, at)
  }
}

// A name can't escape a backslash, so each one in it escapes the next byte.
pub spec fn is_escaped(text: [u8], at: Int) -> Bool { text.get(at - 1) == '\\' }

spec fn is_escapable(byte: u8?) -> Bool {
  byte is some('_' | '~' | '.' | '-' | '!' | '$' | '&' | '\'' | '(' | ')' | '*' | '+' | ',' | ';')
    or byte is some('=' | '/' | '?' | '#' | '@' | '%')
}

spec fn is_hex(byte: u8?) -> Bool { byte is some('0'..='9' | 'a'..='f' | 'A'..='F') }

// Whether a name character starts here, or this byte is a later one of some character.
pub spec fn is_name_byte(text: [u8], at: Int) -> Bool {
  text.get(at) is some(0x80..=0xbf) or is_name_point(point_at(text, at))
}

// The code point that starts here, or -1 if there's no whole one.
pub spec fn point_at(text: [u8], at: Int) -> Int {
  if 0 <= at < text.size and utf8_whole(text, at) { utf8_point(text, at) } else { -1 }
}

// PN_CHARS_BASE.
pub spec fn starts_prefix(point: Int) -> Bool {
  point is 0x41..=0x5a | 0x61..=0x7a | 0xc0..=0xd6 | 0xd8..=0xf6 | 0xf8..=0x2ff | 0x370..=0x37d
    or point is 0x37f..=0x1fff | 0x200c..=0x200d | 0x2070..=0x218f | 0x2c00..=0x2fef
    or point is 0x3001..=0xd7ff | 0xf900..=0xfdcf | 0xfdf0..=0xfffd | 0x10000..=0xeffff
}

// PN_CHARS_U, or a digit.
pub spec fn starts_label(point: Int) -> Bool { starts_prefix(point) or point is 0x5f | 0x30..=0x39 }

// PN_CHARS.
pub spec fn is_name_point(point: Int) -> Bool {
  starts_label(point) or point is 0x2d | 0xb7 | 0x300..=0x36f | 0x203f..=0x2040
}
