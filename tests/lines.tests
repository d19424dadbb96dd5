// In N-Quads, each line is one statement.

import triples { Reader }
import ./helpers { outline, quads }

test "a line that's cut off after its subject doesn't join the next" {
  document = "<s>{each("\n", "\r", "\r\n")}<a> <b> <c> ."
  expect quads(document) == ["! 1:4: expected a property", "<a> <b> <c>"]
  expect triples.parse(document, format: :nquads) fails problem
    and "{problem}" == "1:4: expected a property"
}

test "in Turtle and TriG, a statement goes on in the next line" {
  expect outline("<s>\n<b> <c> .", format: each(:turtle, :trig)) == ["<s> <b> <c>"]
}

// Returns how many statements come before the reader is told that the input has ended.
fn count_before_finish(document: Str) -> Int {
  var reader = Reader.new(format: :nquads)
  reader.push(document)
  (take reader).count()
}

test "a line that stops too soon is broken, and an empty one gives nothing" {
  lines = [
    "<s> <p> <o>",
    "",
    "# note",
    `<s> <p> "cut`,
    `<s> <p> """a`,
    `<a> <b> "c. d" <g> . # ok`,
    "<x> <y> <z> .",
  ]

  expect quads(lines.join("\n")) == [
    "! 1:12: expected a graph's name or '.'",
    "! 4:9: this string isn't closed",
    "! 5:9: this string isn't closed",
    `<a> <b> "c. d" <g>`,
    "<x> <y> <z>",
  ]

  expect count_before_finish(lines.join("\n")) == 4
}

test "anything after the period breaks the whole line" {
  document = """
    <s> <p> <o> ./g .
    <a> <b> <c> . <d> <e> <f> .
    <s> <p> <o>
    .
    <x> <y> <z> .
    """

  expect quads(document) == [
    "! 1:14: this isn't a name, a number or a keyword",
    "! 2:15: expected the end of the line",
    "! 3:12: expected a graph's name or '.'",
    "! 4:1: expected a subject",
    "<x> <y> <z>",
  ]

  span = triples.read(document, format: :nquads).list()[1].span
  expect "{span.start} to {span.end}" == "2:1 to 2:28"
}
