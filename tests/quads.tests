import triples
import ./helpers { outline, outline_quads }

test "each statement of N-Quads gives one fact, in the graph that it names" {
  document = """
    <s> <p> "a"@en <g> .
    _:a <p> <o> .
    <s> <p> <o> "g" .
    <s> <p> 1 <g> .
    <s> <p> <o>, <r> .
    <s> <p> <o> _:a .
    """

  expect outline_quads(document) == [
    `<s> <p> "a"@en <g>`,
    "_:a <p> <o>",
    "! 3:13: expected a graph's name or '.'",
    "! 4:9: expected a value",
    "! 5:12: expected a graph's name or '.'",
    "<s> <p> <o> _:a",
  ]
}

test "a fact says where its graph's name was written, and prints as N-Quads" {
  facts = triples.parse("<s> <p> \"a\"@en <g> .\n_:a <p> <o> .", format: :nquads)
  expect facts.map(fact => "{fact}") == [`<s> <p> "a"@en <g> .`, "_:a <p> <o> ."]
  expect facts[0].graph is some(graph) and graph.name == :iri("g")
  expect facts[0].origin.graph is some(at) and "{at}" == "1:16"
  expect facts[1].graph is none and facts[1].origin.graph is none
}

test "facts in one graph make one group, wherever its name was written" {
  document = """
    <a> <p> <x> <g> .
    <b> <p> <y> <h> .
    <c> <p> <z> <g> .
    <d> <p> <z> .
    """

  expect outline_quads(document)
    == ["<a> <p> <x> <g>", "<b> <p> <y> <h>", "<c> <p> <z> <g>", "<d> <p> <z>"]
  facts = triples.parse(document, format: :nquads)
  expect facts.group_by(fact => fact.graph).values()
    == [[facts[0], facts[2]], [facts[1]], [facts[3]]]
  expect facts.map(fact => fact.origin.graph.map(at => "{at}")) == ["1:13", "2:13", "3:13", none]
}

test "IRIs, labels and strings are read as in Turtle" {
  expect outline("_:_s<p>'''a\\nb'''^^<t><\\u00e9>.# c.\n_:b<p>''_:g.", "x:/", format: :nquads)
    == [`_:__s <x:/p> "a\nb"^^<x:/t> <x:/é>`, `_:b <x:/p> "" _:g`]
}

// Returns the one problem in a statement, after checking that the next is unharmed.
fn problem_in(broken: Str) -> Text {
  lines = outline_quads("{broken}\n<x> <y> <z> <g> .")
  expect lines.size == 2 and lines[1] == "<x> <y> <z> <g>"
  lines[0]
}

test problem_in {
  "PREFIX e: <x:>"           => "! 1:1: expected a subject"
  "BASE <x:/>"               => "! 1:1: expected a subject"
  "@prefix e: <x:> ."        => "! 1:1: expected a subject"
  "@base <x:/> ."            => "! 1:1: expected a subject"
  "'s' <p> <o> ."            => "! 1:1: expected a subject"
  "[] <p> <o> ."             => "! 1:1: expected a subject"
  "<s> a <o> ."              => "! 1:5: expected a property"
  "<s> _:p <o> ."            => "! 1:5: expected a property"
  "<s> <p> true ."           => "! 1:9: expected a value"
  "<s> <p> () ."             => "! 1:9: expected a value"
  "<s> <p> ''^^e:t ."        => "! 1:13: the prefix 'e:' hasn't been declared"
  "<s> <p> <o> e:g ."        => "! 1:13: the prefix 'e:' hasn't been declared"
  "<s> <p> <o> ; ."          => "! 1:13: expected a graph's name or '.'"
  "<s> <p> <o> [] ."         => "! 1:13: expected a graph's name or '.'"
  "<s> <p> <o> <g ."         => "! 1:13: this IRI has no closing '>'"
  "<s> <p> <o> <g> <h> ."    => "! 1:17: expected '.'"
  `<g> { <s> <p> <o> } .`    => "! 1:5: this isn't a name, a number or a keyword"
  "<s> <p> <o> <g> "         => "! 1:16: expected '.'"
  "<s> <p> <o> <g>.."        => "! 1:17: expected the end of the line"
  "<s> <p> '''a'"            => "! 1:9: this string isn't closed"
  "BASE <x:/> <s> <p> <o> ." => "! 1:1: expected a subject"
}

test "a graph's name counts toward the limit, which is a problem at the value" {
  expect outline_quads("<s> <p> <a> <gg> .", limit: 5) == ["<s> <p> <a> <gg>"]
  expect outline_quads("<s> <p> <a> {each("<gg>", "_:gg", "<gg> <h>")} .", limit: 4)
    == ["! 1:9: this goes past the 4-byte limit"]
}

test "a graph's name that's a mistake counts for nothing" {
  expect outline_quads("<s> <p> <a> 'g' .", limit: 3) == ["! 1:13: expected a graph's name or '.'"]
  expect outline_quads("<s> <p> <a> 'g' .", limit: 2) == ["! 1:9: this goes past the 2-byte limit"]
}

test "a fact that's too large is reported before what follows its period" {
  expect outline_quads("<s> <p> <o> . <x>", limit: 2) == ["! 1:9: this goes past the 2-byte limit"]
  expect outline_quads("<s> <p> <o> . <x>", limit: 3) == ["! 1:15: expected the end of the line"]
}
