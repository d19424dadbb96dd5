fn literal(value: Str, datatype: Str = xsd_string, language: Text? = none) -> Term {
  :literal(Literal { value, datatype, language })
}

test "a term prints as N-Triples" {
  expect "{Term.iri("http://x/é")}" == "<http://x/é>"
  expect "{Term.blank(:written("ann"))}" == "_:ann"
  expect "{literal("tea")}" == `"tea"`
  expect "{literal("thé", "{rdf}langString", "fr")}" == `"thé"@fr`
  expect "{literal("1", "http://x/n")}" == `"1"^^<http://x/n>`
}

test "what would end a string or an IRI early is escaped" {
  expect "{literal("a\"b\\c\n\r\t\u{1b}")}" == `"a\"b\\c\n\r\t\u001B"`
  expect "{Term.iri("a> <b")}" == `<a\u003E\u0020\u003Cb>`
}

test "no control character is printed raw in a string" {
  printed = "{literal("a{Char(u8(each(0..128)))}b")}"
  expect printed.bytes.all(byte => byte is ' '..='~')
}

test "a written label that looks generated is kept apart" {
  expect Blank.generated(1).label() == "_1"
  expect Blank.written("_1").label() == "__1"
  expect Blank.written("__1").label() == "___1"
  expect Blank.written("1").label() == "1"
}
