import triples
import ./helpers { outline }

test "a prefix applies only after its declaration, and until the next" {
  expect outline("e:s <p> e: . @prefix e: <one/> . e:s <p> e: . pReFiX e: <two#> e:s <p> ''^^e:t .")
    == [
      "! 1:1: the prefix 'e:' hasn't been declared",
      "<one/s> <p> <one/>",
      `<two#s> <p> ""^^<two#t>`,
    ]
}

test "no prefix is built in, and case matters" {
  expect outline("PREFIX e: <x> :s <p> 1 . E:s <p> 1 . <s> <p> ''^^xsd:int .") == [
    "! 1:15: the prefix ':' hasn't been declared",
    "! 1:26: the prefix 'E:' hasn't been declared",
    "! 1:50: the prefix 'xsd:' hasn't been declared",
  ]
}

test "declarations are statements too, and may span lines" {
  found = triples.read("BASE\n<x:/a/> @base <b/> . PREFIX\ne:\n<c> @prefix:<>.").list()
  expect found.map(statement => statement.content)
    == [:base("x:/a/"), :base("x:/a/b/"), :prefix("e", "x:/a/b/c"), :prefix("", "x:/a/b/")]
}

test "a name that starts like PREFIX or BASE doesn't end its statement early" {
  name = each("base", "prefix", "BASE", "baseline", "base.x")
  expect outline("@prefix {name}: <x:> .\n{name}:s {name}:p\n{name}:o .") == ["<x:s> <x:p> <x:o>"]
}

test "a later base doesn't change a prefix" {
  expect outline("BASE <x:/a/> PREFIX : <b/> BASE <y:/> :s <p> :.")
    == ["<x:/a/b/s> <y:/p> <x:/a/b/>"]
}

// Returns the one problem in a declaration, after checking that it changes nothing.
fn problem_in(broken: Str) -> Text {
  lines = outline("PREFIX e: <old/>\n{broken}\nPREFIX f: <new/>\ne:s f:p <o> .")
  expect lines.size == 2 and lines[1] == "<old/s> <new/p> <o>"
  lines[0]
}

test problem_in {
  "@prefix e: <x> <y> ." => "! 2:16: expected '.'"
  "@prefix e:a <x> ."    => "! 2:9: expected a prefix such as 'ex:'"
  "@prefix e: e:x ."     => "! 2:12: expected an IRI in angle brackets"
  "@PREFIX e: <x> ."     => "! 2:1: expected a subject"
  "@base <x:/> <y> ."    => "! 2:13: expected '.'"
  "@base <relative> ."   => "! 2:7: this can't be resolved to an absolute IRI"
  "PREFIX e <x>"         => "! 2:8: this isn't a name, a number or a keyword"
  "PREFIX e:a <x>"       => "! 2:8: expected a prefix such as 'ex:'"
  "PREFIX e: <x"         => "! 2:11: this IRI has no closing '>'"
  "PREFIX e:"            => "! 2:10: expected an IRI in angle brackets"
  "BASE 'x'\n."          => "! 2:6: expected an IRI in angle brackets"
  "BASE"                 => "! 2:5: expected an IRI in angle brackets"
}

test "a broken declaration that spans lines ends with the last of them" {
  expect problem_in("PREFIX\ne: 'x' <y>") == "! 3:4: expected an IRI in angle brackets"
  expect problem_in("BASE '''x\ny''' <z>") == "! 2:6: expected an IRI in angle brackets"
}

test "a redeclaration that a byte order mark breaks leaves the old meaning" {
  document = "@prefix e: <a:> .\n\u{feff}@prefix e: <b:> .\ne:s e:p e:o ."
  expect triples.read(document).first()?.content == :prefix("e", "a:")
  expect outline(document)
    == ["! 2:1: this isn't a name, a number or a keyword", "<a:s> <a:p> <a:o>"]
}

fn resolved(reference: Str) -> Text {
  "{triples.parse("<{reference}> a 1 .", base: "http://a/b/c/d;p?q")[0].subject}"
}

// Most of these are from RFC 3986, section 5.4.
test resolved {
  "g:h"           => "<g:h>"
  "./g"           => "<http://a/b/c/g>"
  "/g"            => "<http://a/g>"
  "//g"           => "<http://g>"
  "?y"            => "<http://a/b/c/d;p?y>"
  "#s"            => "<http://a/b/c/d;p?q#s>"
  ""              => "<http://a/b/c/d;p?q>"
  ".."            => "<http://a/b/>"
  "../../../g"    => "<http://a/g>"
  "g;x=1/../y"    => "<http://a/b/c/y>"
  "g?y/../x"      => "<http://a/b/c/g?y/../x>"
  "http:g"        => "<http:g>"
  "%2e%2e/Zürich" => "<http://a/b/c/%2e%2e/Zürich>"
  "HTTP://A/./b"  => "<HTTP://A/./b>"
}

test "a reference that isn't well formed can't be resolved" {
  expect outline("BASE <x:/> <1:a> a 1 .") == ["! 1:12: this can't be resolved to an absolute IRI"]
}

test "a mistyped scheme doesn't become a path under the base" {
  expect outline("BASE <x:/> <{each("my_app:a", "_:a", "é:a", "(http://a/")}> a 1 .")
    == ["! 1:12: this can't be resolved to an absolute IRI"]
}

test "a caller's base has to be an absolute IRI" {
  expect triples.Base.of(each("", "a/b", "/a:b", "http://a/b c")) is none
}

test "a declaration can come straight after a statement that ends with a boolean" {
  expect outline("PREFIX e: <old/> <s> <p> true.PREFIX e: <new/> e:a a e:b . e:c a e:d .")
    == [`<s> <p> "true"^^<xsd:boolean>`, "<new/a> <rdf:type> <new/b>", "<new/c> <rdf:type> <new/d>"]
}
