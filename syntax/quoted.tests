test "a string's escapes are decoded" {
  expect decode_string(`a\t\b\n\r\f\"\'\\z`) == "a\t\u{8}\n\r\u{c}\"'\\z"
  expect decode_string(`\u00e9\u00E9\U0001F600é\u0000`) == "éé😀é\u{0}"
  expect decode_string(`\\u0041`) == `\u0041`
}

test "an escape that names no character is refused" {
  escape = each(`\`, `\q`, `\é`, `\u12`, `\u+123`, `\u000é`, `\uD800`, `\U00110000`, `\UFFFFFFFF`)
  expect decode_string(escape) fails :bad_escape
}

test "bytes that aren't UTF-8 are refused" {
  expect decode_string([0xc3]) fails :invalid_utf8
  expect decode_iri([0xff]) fails :invalid_utf8
}

test "an IRI has only numeric escapes, and keeps its percent signs" {
  expect decode_iri(`\u0041%20\U00000042`) == "A%20B"
  expect decode_iri(`a\n`) fails :bad_escape
}

test "an IRI can't hold a forbidden character, even as an escape" {
  iri = each("a b", "<", "\"", "\{", "}", "|", "^", "`", "\t", `\u0020`, `\u003E`, `\u005C`)
  expect decode_iri(iri) fails :bad_iri
}
