import triples { Reader }
import ./helpers { outline, outline_trig }

test "a graph opens with a name, GRAPH and a name, or a brace alone" {
  document =
    `@prefix : <x:> . :a :p :o . :g { :b :p :o . :c :p :o } graph _:h{:d :p :o}{ :e :p :o . }`
  expect outline_trig(document) == [
    "<x:a> <x:p> <x:o>",
    `<x:g> {`,
    "<x:b> <x:p> <x:o> <x:g>",
    "<x:c> <x:p> <x:o> <x:g>",
    "}",
    `_:h {`,
    "<x:d> <x:p> <x:o> _:h",
    "}",
    `{`,
    "<x:e> <x:p> <x:o>",
    "}",
  ]

  expect triples.read(document, format: :trig).first()?.content == :prefix("", "x:")
  expect triples.parse(document, format: :trig).map(fact => fact.origin.graph?.column)
    == [none, 29, 29, 62, none]
}

test "a graph that's opened twice is one graph" {
  document = `<g> { <a> <p> <x> } <g> { <b> <p> <y> }`
  expect outline_trig(document)
    == [`<g> {`, "<a> <p> <x> <g>", "}", `<g> {`, "<b> <p> <y> <g>", "}"]

  facts = triples.parse(document, format: :trig)
  statements = triples.read(document, format: :trig).list()
  expect facts[0].graph == facts[1].graph
  expect statements[each(0, 3)].content == :opening(facts[0].graph)
  expect facts.map(fact => fact.origin.graph.map(at => "{at}")) == ["1:1", "1:21"]
  expect statements.map(statement => statement.graph_origin)
    == [facts[0].origin.graph, none, none, facts[1].origin.graph, none, none]
}

test "a graph is the same however its name is written, but each anonymous one is new" {
  named = `PREFIX : <g> <g> { <a> <p> <x> } GRAPH : { <b> <p> <y> }`
  document = named + ` [] { <c> <p> <z> } [] { <d> <p> <z> }`
  expect outline_trig(document).filter(line => line.contains("<p>"))
    == ["<a> <p> <x> <g>", "<b> <p> <y> <g>", "<c> <p> <z> _:_1", "<d> <p> <z> _:_2"]

  facts = triples.parse(document, format: :trig)
  expect facts.map(fact => fact.origin.graph.map(at => "{at}")) == ["1:14", "1:40", "1:58", "1:77"]
  expect facts.group_by(fact => fact.graph).values()
    == [[facts[0], facts[1]], [facts[2]], [facts[3]]]
}

test "whole facts still differ by where their graph's name was written" {
  first = triples.parse(`<g> { <s> <p> <o> }`, format: :trig)[0]
  second = triples.parse(` <g>{ <s> <p> <o> }`, format: :trig)[0]
  expect first.graph == second.graph and first.origin.value == second.origin.value
  expect first != second
}

test "Turtle has no graphs, and only N-Quads names one after the value" {
  expect outline(`<g> { <s> <p> <o> }`) == ["! 1:5: this isn't a name, a number or a keyword"]
  expect outline("<s> <p> <o> <g> .", format: each(:turtle, :trig))
    == ["! 1:13: expected ',', ';' or '.'"]
}

test "an anonymous graph is numbered with the rest, and a label means the same throughout" {
  expect outline_trig(`[] { [] <p> _:a } <g> { _:a <p> [] }`)
    == [`_:_1 {`, "_:_2 <p> _:a _:_1", "}", `<g> {`, "_:a <p> _:_3 <g>", "}"]
}

test "a graph's last statement needs no period" {
  statement = each("<s> <p> 1", "<s> <p> ''@en ;", "[ <p> _:o ]", "(<s>) a [], (true)")
  lines = outline_trig("<g>\{{statement}}")
  expect lines == outline_trig("<g>\{{statement}.}")
    and not lines.any(line => line.starts_with("!"))
}

test "an opening, a fact and a closing each come as soon as they're whole" {
  var reader = Reader.new(format: :trig), counts = List<Int>()
  for chunk in [`<g> {`, "<a> <p> <o> . ", "<b> <p> <o> ", "}", "BASE\n\{"] {
    reader.push(chunk)
    var count = 0
    while reader.next() is not none { count += 1 }
    counts.push(count)
  }

  expect counts == [1, 1, 0, 2, 2]
}

test "a graph's name counts toward the limit once for each fact, but not in its opening" {
  document = `<gg> { <s> <p> <a>, <b> . <t> <p> <c> }`
  expect outline_trig(document, limit: 10)
    == [`<gg> {`, "<s> <p> <a> <gg>", "<s> <p> <b> <gg>", "<t> <p> <c> <gg>", "}"]
  expect outline_trig(document, limit: 9)
    == [`<gg> {`, "! 1:21: this goes past the 9-byte limit", "<t> <p> <c> <gg>", "}"]
  expect outline_trig(`<gg> { } [] { [] <> [] }`, limit: 0)
    == [`<gg> {`, "}", `_:_1 {`, "_:_2 <> _:_3 _:_1", "}"]
}
