import triples { Position, Reader, Span }
import ./helpers { outline_trig }

fn in_broken(at: Str) -> Text { "! {at}: this is in a graph whose opening is broken" }

fn unclosed(at: Str) -> Text { "! {at}: this '\{' has no closing '}'" }

test "a broken statement leaves its graph open, and ends before a closing brace" {
  expect outline_trig(
    `<g> { <a> <p> u:x . <b> <p> "}" . <c> <p> [ <q> } <d> <p> <o> } <e> <p> <o> .`
  )
    == [
      `<g> {`,
      "! 1:15: the prefix 'u:' hasn't been declared",
      `<b> <p> "}" <g>`,
      "! 1:48: expected a value",
      "}",
      "! 1:62: expected ',', ';' or '.'",
      `! 1:63: this '}' has no opening '{'`,
      "<e> <p> <o>",
    ]
}

test "all is broken from a broken opening to its closing, and then reading goes on" {
  document = `u:g { <a> <p> <o> . } <g> { <h> { <b> <p> <o> } <c> <p> <o> } <d> <p> <o> .`
  expect outline_trig(document) == [
    "! 1:1: the prefix 'u:' hasn't been declared",
    in_broken("1:7"),
    in_broken("1:21"),
    `<g> {`,
    "! 1:33: expected a property",
    in_broken("1:35"),
    in_broken("1:47"),
    "<c> <p> <o> <g>",
    "}",
    "<d> <p> <o>",
  ]

  expect triples.parse(document, format: :trig) fails problem
    and problem.reason == :unknown_prefix("u")
    and problem.position == Position {}
}

test "a brace counts if it stands alone at the end of an unclosed string or IRI" {
  document = """
    <g \{
    <a> <p> <o> .
    }
    <h> \{ PREFIX e: <x:>
    <b> <p> "oops . }
    <c> <p> <o> .
    """

  expect outline_trig(document) == [
    "! 1:1: this IRI has no closing '>'",
    in_broken("2:1"),
    in_broken("3:1"),
    `<h> {`,
    "! 4:7: expected a subject",
    "! 5:9: this string isn't closed",
    "}",
    "<c> <p> <o>",
  ]

  expect outline_trig("{document}\ne:s <p> <o> .").last()
    == "! 7:1: the prefix 'e:' hasn't been declared"
}

test "an unmatched brace is reported after the last statement" {
  document = `<g> { <a> <p> <o> . <b> <p> <o>`
  expect outline_trig(document)
    == [`<g> {`, "<a> <p> <o> <g>", "! 1:32: expected ',', ';' or '.'", unclosed("1:5")]

  var reader = Reader.new(format: :trig)
  reader.push(document)
  expect reader.next()?.content is some(:opening(_)) and reader.next()?.content is some(:facts(_))
  expect reader.next() is none
  reader.finish()
  end = Position { offset: 31, line: 1, column: 32 }
  expect reader.next()?.span.end == end and reader.next()?.span == Span { start: end, end }
  expect reader.next() is none
}

test "that report is at the input's very end, and points at the outermost brace" {
  document = "\{ } ! \{ \{ } \{ # end\n"
  expect outline_trig(document).last() == unclosed("1:7")
  expect triples.read(document, format: :trig).last()?.span.start
    == Position { offset: document.size, line: 2, column: 1 }
  expect triples.parse(`{ <s> <p> <o> .`, format: :trig) fails problem
    and problem.reason == :unclosed_graph
}

// Returns an opening's problem, after checking that it loses its graph's facts and nothing else.
fn problem_in(opening: Str) -> Text {
  lines = outline_trig("{opening}\n<a> <p> <o> . [] <p> <o> }\n[] <p> <o> .")
  expect lines.size == 5 and lines[4] == "_:_1 <p> <o>"
  expect lines[1..4].all(line => line.ends_with("whose opening is broken"))
  lines[0]
}

test problem_in {
  `GRAPH {`           => "! 1:7: expected a graph's name"
  `GRAPH GRAPH <g> {` => "! 1:7: expected a graph's name"
  `GRAPH [] <g> {`    => `! 1:10: expected '{'`
  `GRAPH [ <p> 1 ] {` => "! 1:9: expected ']'"
  "GRAPH u:g\n\{"     => "! 1:7: the prefix 'u:' hasn't been declared"
  `'g' {`             => "! 1:1: expected a graph's name"
  `a {`               => "! 1:1: expected a graph's name"
  `() {`              => "! 1:4: expected a property"
  `[ <p> 1 ] {`       => "! 1:11: expected a property"
  `<s> <p> [ {`       => "! 1:11: expected a property"
  `<s> <p> <o> <g> {` => "! 1:13: expected ',', ';' or '.'"
  `<s> <p> <o> {`     => "! 1:13: expected ',', ';' or '.'"
  `@prefix e: <x:> {` => "! 1:17: expected '.'"
  `base {`            => "! 1:6: expected an IRI in angle brackets"
  `g{`                => "! 1:1: this isn't a name, a number or a keyword"
  `e:g\{`             => "! 1:1: this isn't a name, a number or a keyword"
  `<g h> {`           => "! 1:1: this IRI has a space or another character that isn't allowed"
  "<g\n\{"            => "! 1:1: this IRI has no closing '>'"
}

test "a declaration in a graph is broken, and so is one in a broken graph" {
  declaration = each("PREFIX e: <x:>", "@prefix e: <x:> .", "BASE <x:/>", "@base <x:/>")
  lines = outline_trig("{each("", "!")}\{ {declaration} }\ne:s <p> <o> . <s> <p> <o> .")
  expect lines[1].starts_with("!")
  expect lines[3..] == ["! 2:1: the prefix 'e:' hasn't been declared", "<s> <p> <o>"]
}

test "an opening in a graph is broken, and uses up no name" {
  lines = outline_trig("<g> \{ {each("", "[]", "GRAPH []", "<h>")} \{ \{ } } [] <p> <o> }")
  expect lines[1..5].all(line => line.starts_with("!")) and lines[5..] == ["_:_1 <p> <o> <g>", "}"]
}

test "only a statement of facts can do without its period" {
  expect outline_trig(`{ [] } { <s> <p> [ <q> 1 } { . }`).filter(line => line.starts_with("!")) == [
    "! 1:5: expected a property",
    "! 1:25: expected ',', ';' or ']'",
    "! 1:30: expected a subject",
  ]
}

test "a broken statement with no brace leaves the next graph as it would be without it" {
  expect outline_trig("{each("<g>.", "PREFIX e:", "BASE 'x' <g>")}\n\{ <s> <p> <o> }")[1..]
    == [`{`, "<s> <p> <o>", "}"]
}

test "a period between a name and its brace leaves the brace to open the default graph" {
  expect outline_trig(`<g>. { <a> <p> <o> }`)
    == ["! 1:4: expected a property", `{`, "<a> <p> <o>", "}"]
}

test "a period at the end of a graph's prefixed name leaves the brace to open the default graph" {
  expect outline_trig(`PREFIX : <e:> :Acme_Inc. { <a> <p> <o> }`)
    == ["! 1:24: expected a property", `{`, "<a> <p> <o>", "}"]
}

test "a brace that's hidden in a broken string or IRI isn't guessed at" {
  expect outline_trig("<g\{\n<a> <p> <o> . <b> <p> <o> . }")
    == ["! 1:1: this IRI has no closing '>'", "<b> <p> <o>", `! 2:29: this '}' has no opening '{'`]
  expect outline_trig("<g> \{ <a> <p> 'x}\n. <b> <p> <o> .")
    == [`<g> {`, "! 1:15: this string isn't closed", "<b> <p> <o> <g>", unclosed("1:5")]
}

test "a brace that's hidden by a broken graph name doesn't decide its facts' graph" {
  expect outline_trig(`<http://e/g { <a> <b> <c> . <d> <e> <f> . }`) == [
    "! 1:1: this IRI has a space or another character that isn't allowed",
    "<d> <e> <f>",
    `! 1:43: this '}' has no opening '{'`,
  ]

  expect outline_trig("ex:data#g1 \{\n<a> <b> <c> . <d> <e> <f> . }") == [
    "! 1:1: the prefix 'ex:' hasn't been declared",
    "<d> <e> <f>",
    `! 2:29: this '}' has no opening '{'`,
  ]
}

test "the braces of a template's unfilled name count, so the next opens the default graph" {
  document = `PREFIX : <e:> :{id} { <a> <b> <c> }`
  expect triples.read(document, format: :trig).first()?.content == :prefix("", "e:")
  expect outline_trig(document)
    == [`<e:> {`, "! 1:17: this isn't a name, a number or a keyword", "}", `{`, "<a> <b> <c>", "}"]
}

test "a template with nothing in its braces is good TriG, whose facts are in the default graph" {
  document = `PREFIX : <e:> :{} { <a> <b> <c> }`
  expect triples.read(document, format: :trig).first()?.content == :prefix("", "e:")
  expect outline_trig(document) == [`<e:> {`, "}", `{`, "<a> <b> <c>", "}"]
  expect triples.parse(document, format: :trig).map(fact => "{fact}") == ["<a> <b> <c> ."]
}

test "a missing closing brace loses the next graph, and takes in the facts after that" {
  expect outline_trig(`<g> { <a> <p> <x> . <h> { <b> <p> <y> } <c> <p> <z> .`) == [
    `<g> {`,
    "<a> <p> <x> <g>",
    "! 1:25: expected a property",
    in_broken("1:27"),
    in_broken("1:39"),
    "<c> <p> <z> <g>",
    unclosed("1:5"),
  ]
}
