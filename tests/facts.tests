import triples
import ./helpers { outline }

test "a document with no statements gives nothing" {
  expect outline(each("", " \n", "# only. a comment", "\u{feff}")) == []
}

test "semicolons repeat the subject, and commas the property" {
  expect outline("<s> <p> <a>, _:b ;; a <T> ; . _:b<p><c>.")
    == ["<s> <p> <a>", "<s> <p> _:b", "<s> <rdf:type> <T>", "_:b <p> <c>"]
}

test "literals get their types, and keep their spelling" {
  expect outline(`<s> <p> "a", 'b'@en-GB, """c"d"""^^<t>, +01, 1.50, 1E3, true.`) == [
    `<s> <p> "a"`,
    `<s> <p> "b"@en-GB`,
    `<s> <p> "c\"d"^^<t>`,
    `<s> <p> "+01"^^<xsd:integer>`,
    `<s> <p> "1.50"^^<xsd:decimal>`,
    `<s> <p> "1E3"^^<xsd:double>`,
    `<s> <p> "true"^^<xsd:boolean>`,
  ]
}

test "a tagged string has RDF's type for those" {
  :literal(literal) = triples.parse("<s> <p> 'x'@base .")[0].value else panic("not a literal")
  expect literal.language == "base"
  expect literal.datatype == "http://www.w3.org/1999/02/22-rdf-syntax-ns#langString"
}

test "a triple says where each of its parts was written" {
  origins = triples.parse("<s> <p> 1,\n  2 ;\n <q> 'x'@en .").map(triple => triple.origin)
  expect origins.map(at => "{at.subject} {at.property} {at.value}")
    == ["1:1 1:5 1:9", "1:1 1:5 2:3", "1:1 3:2 3:6"]
}

test "a statement is given as soon as it's whole" {
  var reader = triples.Reader.new()
  reader.push("<s> <p> 1.")
  expect reader.next() is none
  reader.push("5 .\n<s> <p> 2 .")
  expect reader.next()?.span.end.offset == 13
  expect reader.next() is none
  reader.finish()
  expect reader.next()?.span.start.line == 2
  expect reader.next() is none
}

test "an escaped DEL prints just as it's written" {
  line = `<s> <p> "a\u007Fb" .`
  expect triples.parse(line).map(triple => "{triple}") == [line]
}
