// Decodes what's between the quotes of a string, or the angle brackets of an IRI.

import ../types/problems { Reason }
import ../types/terms

pub fn decode_string(body: [u8]) -> Text fails Reason { unescape(body, short_escape) }

pub fn decode_iri(body: [u8]) -> Text fails Reason {
  iri = unescape(body, _ => none)

  // This comes after decoding, so that an escape can't smuggle in a space or a bracket.
  if iri.find_in(terms.not_in_iri) is not none { fail Reason.bad_iri }
  iri
}

fn unescape(body: [u8], short: fn(Char) -> Char?) -> Text fails Reason {
  claim if succeeds { body.has('\\') or result == body }

  var out = "", rest = body.utf8() else fail Reason.invalid_utf8
  loop {
    decreases rest.size

    (run, after) = rest.cut('\\')
    out.add(run)
    rest = after else return out
    char = match rest.next_char() {
      some('u') => take_code_point(edit rest, 4)
      some('U') => take_code_point(edit rest, 8)
      some(letter) => short(letter)
      none => none
    }

    out.push_char(char else fail Reason.bad_escape)
  }
}

fn take_code_point(edit rest: Str, digit_count: Size) -> Char? {
  claim rest.size <= old rest.size

  digits = try rest.slice(0, digit_count)
  rest = rest[digit_count..]
  Char.of(try u32.of(try digits.parse_digits(16)))
}

table short_escape(letter: Char) -> Char? {
  't'  => '\t'
  'b'  => '\u{8}'
  'n'  => '\n'
  'r'  => '\r'
  'f'  => '\u{c}'
  '"'  => '"'
  '\'' => '\''
  '\\' => '\\'
  else => none
}
