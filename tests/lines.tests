// In N-Quads, each line is one statement.

import triples { Reader }
import ./helpers { outline, outline_quads }

test "a line that's cut off after its subject doesn't join the next" {
  document = "<s>{each("\n", "\r", "\r\n")}<a> <b> <c> ."
  expect outline_quads(document) == ["! 1:4: expected a property", "<a> <b> <c>"]
  expect triples.parse(document, format: :nquads) fails problem
    and "{problem}" == "1:4: expected a property"
}

test "in Turtle and TriG, a statement goes on in the next line" {
  expect outline("<s>\n<b> <c> .", format: each(:turtle, :trig)) == ["<s> <b> <c>"]
}

// Returns how many statements come before the reader is told that the input has ended.
fn count_before_finish(document: Str) -> Int {
  var reader = Reader.new(format: :nquads)
  reader.push(document)
  (take reader).count()
}

test "a line that stops too soon is broken, and an empty one gives nothing" {
  lines = [
    "<s> <p> <o>",
    "",
    "# note",
    `<s> <p> "cut`,
    `<s> <p> """a`,
    `<a> <b> "c. d" <g> . # ok`,
    "<x> <y> <z> .",
  ]

  expect outline_quads(lines.join("\n")) == [
    "! 1:12: expected a graph's name or '.'",
    "! 4:9: this string isn't closed",
    "! 5:9: this string isn't closed",
    `<a> <b> "c. d" <g>`,
    "<x> <y> <z>",
  ]

  expect count_before_finish(lines.join("\n")) == 4
}

test "anything after the period breaks the whole line" {
  document = """
    <s> <p> <o> ./g .
    <a> <b> <c> . <d> <e> <f> .
    <s> <p> <o>
    .
    <x> <y> <z> .
    """

  expect outline_quads(document) == [
    "! 1:14: this isn't a name, a number or a keyword",
    "! 2:15: expected the end of the line",
    "! 3:12: expected a graph's name or '.'",
    "! 4:1: expected a subject",
    "<x> <y> <z>",
  ]

  span = triples.read(document, format: :nquads).list()[1].span
  expect "{span.start} to {span.end}" == "2:1 to 2:28"
}

test "a byte order mark is skipped before the first line, and breaks any other" {
  expect outline_quads("\u{feff}<a> <p> <x> .\n\u{feff}<b> <p> <y> .\n<c> <p> <z> .")
    == ["<a> <p> <x>", "! 2:1: this isn't a name, a number or a keyword", "<c> <p> <z>"]
}

const good_line = `_:s <p> """a. b"""^^<t> <g> . # c.`

const fragments = [
  " ",
  ".",
  "<a>",
  "_:b",
  "1",
  "<",
  "#",
  `"`,
  "'",
  `"""`,
  "'''",
  `\`,
  "@en",
  "^^",
  "BASE",
  "PREFIX e:",
  `{`,
  "}",
  "é",
]

type Fragment = Int where 0 <= it < fragments.size
type Cut = Int where 0 <= it <= good_line.size

table Break | written: Str {
  lf        | "\n"
  cr        | "\r"
  cr_lf     | "\r\n"
}

// A good line, which may be cut off, and then anything.
data Line { cut: Cut?, more: List<Fragment>, end: Break }

fn Line.text(self) -> Text {
  good_line[..@cut else good_line.size] + @more.map(pick => fragments[pick]).join("")
}

test "as soon as a line ends, it gives what it would alone, which is one statement at most" (
  lines: List<Line>,
) {
  // `padding` is the input so far with spaces for its text, so it leads to the same positions.
  var reader = Reader.new(format: :nquads), padding = ""
  for line in lines {
    text = " {line.text()}"
    alone = triples.read(padding + text, format: :nquads).list()
    expect alone.size <= 1

    reader.push(text)
    expect reader.next() is none
    for index, byte in line.end.written.bytes {
      reader.push([byte])
      expect reader.next() == if index == 0 { alone.first() } else { none }
    }

    padding.add(" ".repeat(text.size) + line.end.written)
  }

  reader.finish()
  expect reader.next() is none
}
