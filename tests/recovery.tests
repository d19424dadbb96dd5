import triples
import ./helpers { outline }

// Returns the one problem in a statement, after checking that it gives no triples and that its
// neighbors are unharmed.
fn problem_in(broken: Str) -> Text {
  lines = outline("<a> <b> <c> .\n{broken}\n<x> <y> <z> .")
  expect lines.size == 3 and lines[0] == "<a> <b> <c>" and lines[2] == "<x> <y> <z>"
  lines[1]
}

test problem_in {
  "."                     => "! 2:1: expected a subject"
  "'s' <p> <o> ."         => "! 2:1: expected a subject"
  "a <p> <o> ."           => "! 2:1: expected a subject"
  "<s> ."                 => "! 2:5: expected a property"
  "<s> _:p <o> ."         => "! 2:5: expected a property"
  "<s> <p> <o>, ."        => "! 2:14: expected a value"
  "<s> <p> a ."           => "! 2:9: expected a value"
  "<s> <p> <o> ; <q> ."   => "! 2:19: expected a value"
  "<s> <p> <o> <g> ."     => "! 2:13: expected ',', ';' or '.'"
  "<s> <p> 1@en ."        => "! 2:10: expected ',', ';' or '.'"
  "<s> <p> 'x'@en^^<t> ." => "! 2:15: expected ',', ';' or '.'"
  "<s> <p> 'x'^^'t' ."    => "! 2:14: expected a datatype"
  "<s> <p> <o>, oops."    => "! 2:14: this isn't a name, a number or a keyword"
  "<s> <p> <o o> ."       => "! 2:9: this IRI has a space or another character that isn't allowed"
  "<s> <p> <o ."          => "! 2:9: this IRI has no closing '>'"
  "<s> <p> 'o ."          => "! 2:9: this string isn't closed"
  "<s> <p> 'one\ntwo'."   => "! 2:9: this string isn't closed"
  "<s> <p> '\\q' ."       => "! 2:9: this has an invalid backslash escape"
  "[] ."                  => "! 2:4: expected a property"
  "(1) ."                 => "! 2:5: expected a property"
  "<s> [] <o> ."          => "! 2:5: expected a property"
  "<s> <p> [ ; ] ."       => "! 2:11: expected a property"
  "<s> <p> [ <q> 1 ."     => "! 2:17: expected ',', ';' or ']'"
  "<s> <p> [ <q> 1 ) ."   => "! 2:17: expected ',', ';' or ']'"
  "<s> <p> (1, 2) ."      => "! 2:11: expected a value or ')'"
  "<s> <p> (1 2 ."        => "! 2:14: expected a value or ')'"
  "<s> <p> (1)) ."        => "! 2:12: expected ',', ';' or '.'"
}

test "while a broken statement is skipped, a period inside a token doesn't end it" {
  token = each(
    "1.5",
    ".5",
    "1.e3",
    "ex:a.b",
    `ex:a\.`,
    "_:a.b",
    "<a.>",
    "<a. >",
    "'a. '",
    "'\\q. '",
    "'''a .\n'''",
    "# a.\n",
    "bad.word",
    "http://x.org/a",
    "'unclosed.\n",
  )

  expect problem_in("<s> , {token} <t> <p> <o> .") == "! 2:5: expected a property"
}

test "a statement with no period takes the next with it, and its span says so" {
  [statement] = triples.read("<s> <p> <o>\n<t> <p> <o> . # end").list() else panic("not one")
  expect statement.content is :broken(_)
  expect "{statement.span.start}-{statement.span.end}" == "1:1-2:14"
}

test "what follows a stray period is read afresh, even inside a bracket, a graph or a bad string" {
  document = each(
    "<s> <p> [ <q> <r> . <a> <b> <c> . ] .",
    "<g> \{ <s> <p> <o> . <a> <b> <c> . } <x> <y> <z> .",
    "<s> <p> 'one .\n<a> <b> <c> .\nthree' .",
  )

  lines = outline(document).map(line => if line.starts_with("!") { "!" } else { line })
  expect lines == ["!", "<a> <b> <c>", "!"]
}

test "the later lines of a broken string are read as statements" {
  expect outline("<s> <p> \"one .\n<a> <b> <c> .\nthree\" .") == [
    "! 1:9: this string isn't closed",
    "<a> <b> <c>",
    "! 3:1: this isn't a name, a number or a keyword",
  ]
}

test "after three quotes that aren't closed, the next long string is read as statements" {
  lines = outline("<s> <p> '''one .\n<t> <p> '''two . <a> <b> <c> . three''' .")
  expect lines.map(line => if line.starts_with("!") { "!" } else { line })
    == ["!", "<a> <b> <c>", "!"]
}

test "TriG that's read as Turtle gives some of a graph's facts in the default graph" {
  expect outline(`<g> { <a> <p> <x> . <b> <p> <y> . } <c> <p> <z> .`) == [
    "! 1:5: this isn't a name, a number or a keyword",
    "<b> <p> <y>",
    "! 1:35: this isn't a name, a number or a keyword",
  ]
}

test "what precedes a stray period is a good statement" {
  document = "PREFIX : <e:> :mac :maker :Apple_Inc. ; :year 1984 ."
  expect triples.read(document).first()?.content == :prefix("", "e:")
  expect outline(document) == ["<e:mac> <e:maker> <e:Apple_Inc>", "! 1:39: expected a subject"]
}

test "a statement that the input's end cuts off is broken" {
  expect outline("<s> <p> <o>, <q> ") == ["! 1:17: expected ',', ';' or '.'"]
  expect outline("<s> <p> '''a .\n<s> <p> <o> .") == ["! 1:9: this string isn't closed"]
}

test "bytes that aren't UTF-8 break only their own statement, and no comment" {
  expect outline(concat(["<s> <p> '", [0xff], "' . #", [0xff], "\n<s> <p> <o> ."]))
    == ["! 1:9: this isn't valid UTF-8", "<s> <p> <o>"]
}

test "parse fails at the first broken statement" {
  expect triples.parse("<s> <p> <o> . <s> . .") fails triples.Problem {
    reason: :expected(:property),
    ..,
  }
}
