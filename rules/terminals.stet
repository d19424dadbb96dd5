// Which runs of bytes are a number, a name or a tag in Turtle's grammar. These are only for claims.
// They judge a whole run, and share nothing with the code that scans for its end.

// INTEGER, DECIMAL or DOUBLE.
pub spec fn is_number(text: [u8]) -> Bool {
  is_decimal = any point in 0..text.size - 1 { is_pointed(text, point, text.size) }
  is_double = any e in 0..text.size {
    is_mantissa(text, e) and text[e] is 'e' | 'E' and is_integer(text, e + 1, text.size)
  }

  is_integer(text, 0, text.size) or is_decimal or is_double
}

spec fn is_mantissa(text: [u8], end: Int) -> Bool {
  is_integer(text, 0, end) or any point in 0..end { is_pointed(text, point, end) }
}

spec fn is_integer(text: [u8], start: Int, end: Int) -> Bool {
  after_sign(text, start) < end and are_digits(text, after_sign(text, start), end)
}

// Whether the bytes up to `end` are a period with digits on one side or both, and perhaps a sign.
spec fn is_pointed(text: [u8], point: Int, end: Int) -> Bool {
  start = after_sign(text, 0)
  text.get(point) == '.'
    and start <= point < end
    and end - start > 1
    and are_digits(text, start, point)
    and are_digits(text, point + 1, end)
}

spec fn after_sign(text: [u8], at: Int) -> Int {
  if text.get(at) is some('+' | '-') { at + 1 } else { at }
}

spec fn are_digits(text: [u8], start: Int, end: Int) -> Bool {
  0 <= start and end <= text.size and every at in start..end { text[at] is '0'..='9' }
}

// LANGTAG, which `@prefix` and `@base` also fit.
pub spec fn is_tag(text: [u8]) -> Bool {
  text.size > 1 and text[0] == '@' and is_letter(text[1]) and every at in 1..text.size {
    match text[at] {
      '0'..='9' => any dash in 1..at { text[dash] == '-' }
      '-' => at + 1 < text.size and text[at + 1] != '-'
      else => is_letter(text[at])
    }
  }
}

spec fn is_letter(byte: u8) -> Bool { byte is 'a'..='z' | 'A'..='Z' }
