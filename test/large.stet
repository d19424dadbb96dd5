// Feeds the reader inputs that are very long or very deep, in small chunks. Any of these would
// overflow the stack or take hours if a step recursed, or searched the same bytes again.

import triples { Format, Reader }

const chunk_size = 61

data Counts { triples: Int = 0, broken: Int = 0 }

fn count(document: Str, format: Format) -> Counts {
  var reader = Reader.new(format: format), counts = Counts {}
  for chunk in document.bytes.chunks(chunk_size) {
    reader.push(chunk)
    drain(edit reader, edit counts)
  }

  reader.finish()
  drain(edit reader, edit counts)
  counts
}

fn drain(edit reader: Reader, edit counts: Counts) {
  while reader.next() is some(statement) {
    match statement.content {
      :facts(facts) => counts.triples += facts.size
      :prefix(_, _) | :base(_) | :opening(_) | :closing => {}
      :broken(_) => counts.broken += 1
    }
  }
}

fn check(name: Str, statements: Str, expected: Counts, format: Format = :turtle) {
  document = if format == :nquads {
    "{statements}\n<s> <p> <o> ."
  } else {
    "PREFIX : <x:/> {statements} :s :p :o ."
  }

  counts = count(document, format)
  if counts != (Counts { ..expected, triples: expected.triples + 1 }) {
    panic("{name} gave {counts}")
  }
}

fn main() {
  n = 200_000
  check("many statements", ":s :p 1.5, 'a.' .".repeat(n), Counts { triples: 2 * n })
  check("many broken statements", ":s :p 1, ! .".repeat(n), Counts { broken: n })
  check("deep brackets", ":s :p {"[ :p ".repeat(n)}1{"]".repeat(n)} .", Counts { triples: n + 1 })
  check("deep lists", ":s :p {"(".repeat(n)}1{")".repeat(n)} .", Counts { triples: 2 * n + 1 })
  check("open lists", "{"(".repeat(n)} .", Counts { broken: 1 })
  check("one word of numbers", ":s :p ({".1".repeat(n)}) .", Counts { triples: 2 * n + 1 })

  long = 50 * n
  check("a long string", ":s :p '''{"''.".repeat(long)}''' .", Counts { triples: 1 })
  check("a long name", ":s :p :{"a.".repeat(long)}", Counts { triples: 1 })
  check("a long IRI", ":s :p <{"a.".repeat(long)}> .", Counts { triples: 1 })
  check("a long comment", "#{"a.".repeat(long)}\n", Counts {})
  check("a long unclosed string", ":s :p '{"a.".repeat(long)} .\n", Counts { broken: 1 })

  check(
    "many lines",
    "<s> <p> <o> <g> .\r\n<s>\n".repeat(n),
    Counts { triples: n, broken: n },
    :nquads,
  )
  check("many empty lines", "\n".repeat(long), Counts {}, :nquads)
  check("one line of many facts", "<s> <p> <o> . ".repeat(n), Counts { broken: 1 }, :nquads)
  check("a long cut line", "<s> <p> '''{"''.".repeat(long)}''", Counts { broken: 1 }, :nquads)
}
