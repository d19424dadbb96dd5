// What a token's bytes have to be, given what it holds. These are only for claims.

import ../syntax/tokens { Kind, NumberType, Token }

pub spec fn is_spelled(document: [u8], token: Token) -> Bool {
  start = token.span.start.offset
  end = token.span.end.offset
  0 <= start <= end <= document.size and spells(document[start..end], token.kind)
}

// This says nothing about a string or an IRI that has an escape, or about an invalid token.
pub spec fn spells(bytes: [u8], kind: Kind) -> Bool {
  opaque
  match kind {
    :iri(iri) => bytes.has('\\') or bytes == "<" + iri + ">"
    :prefixed(prefix, local) => bytes.size > prefix.size
      and bytes[..prefix.size] == prefix
      and bytes[prefix.size] == ':'
      and local == bytes[prefix.size + 1..].replace(`\`, "")
    :label(label) => bytes == "_:" + label
    :string(value) => bytes.has('\\') or is_quoted(bytes, value)
    :number(value, number_type) => bytes == value and number_type == type_of_number(bytes)
    :boolean(value) => if value { bytes == "true" } else { bytes == "false" }
    :at_word(word) => bytes == "@" + word
    :keyword_a => bytes == "a"
    :keyword_prefix => bytes.equals_no_case_ascii("prefix")
    :keyword_base => bytes.equals_no_case_ascii("base")
    :carets => bytes == "^^"
    :period => bytes == "."
    :semicolon => bytes == ";"
    :comma => bytes == ","
    :open_bracket => bytes == "["
    :close_bracket => bytes == "]"
    :open_list => bytes == "("
    :close_list => bytes == ")"
    :keyword_graph => bytes.equals_no_case_ascii("graph")
    :open_brace => bytes == "\{"
    :close_brace => bytes == "}"
    :line_break => bytes is ['\r' | '\n']
    :invalid(_) => true
  }
}

pub spec fn type_of_number(bytes: [u8]) -> NumberType {
  if bytes.has('e') or bytes.has('E') {
    :double
  } else if bytes.has('.') {
    :decimal
  } else {
    :integer
  }
}

spec fn is_quoted(bytes: [u8], value: [u8]) -> Bool {
  quote_size = if has_quotes(bytes, 3) { 3 } else { 1 }
  has_quotes(bytes, quote_size) and bytes[quote_size..bytes.size - quote_size] == value
}

pub spec fn has_quotes(bytes: [u8], count: Size) -> Bool {
  bytes.size >= 2 * count and every at in 0..count {
    bytes[0] is '"' | '\'' and bytes[at] == bytes[0] and bytes[bytes.size - 1 - at] == bytes[0]
  }
}
