// Feeds the reader inputs that are very long or very deep, in small chunks. Any of these would
// overflow the stack or take hours if a step recursed, or searched the same bytes again.

import triples { Format }
import ./helpers { Counter, Counts, check }

const chunk_size = 61

// Checks what the statements give. A good fact follows them, to show that reading goes on.
fn feed(name: Str, statements: Str, expected: Counts, format: Format = :turtle) {
  document = if format == :nquads {
    "{statements}\n<s> <p> <o> ."
  } else {
    "PREFIX : <x:/> {statements} :s :p :o ."
  }

  var counter = Counter(format)
  for chunk in document.bytes.chunks(chunk_size) { counter.push(chunk) }
  check(name, counter.finish(), Counts { ..expected, triples: expected.triples + 1 })
}

fn main() {
  n = 200_000
  feed("many statements", ":s :p 1.5, 'a.' .".repeat(n), Counts { triples: 2 * n })
  feed("many broken statements", ":s :p 1, ! .".repeat(n), Counts { broken: n })
  feed("deep brackets", ":s :p {"[ :p ".repeat(n)}1{"]".repeat(n)} .", Counts { triples: n + 1 })
  feed("deep lists", ":s :p {"(".repeat(n)}1{")".repeat(n)} .", Counts { triples: 2 * n + 1 })
  feed("open lists", "{"(".repeat(n)} .", Counts { broken: 1 })
  feed("one word of numbers", ":s :p ({".1".repeat(n)}) .", Counts { triples: 2 * n + 1 })

  long = 50 * n
  feed("a long string", ":s :p '''{"''.".repeat(long)}''' .", Counts { triples: 1 })
  feed("a long name", ":s :p :{"a.".repeat(long)}", Counts { triples: 1 })
  feed("a long IRI", ":s :p <{"a.".repeat(long)}> .", Counts { triples: 1 })
  feed("a long comment", "#{"a.".repeat(long)}\n", Counts {})
  feed("a long unclosed string", ":s :p '{"a.".repeat(long)} .\n", Counts { broken: 1 })

  feed(
    "many lines",
    "<s> <p> <o> <g> .\r\n<s>\n".repeat(n),
    Counts { triples: n, in_named_graph: n, broken: n },
    :nquads,
  )
  feed("many empty lines", "\n".repeat(long), Counts {}, :nquads)
  feed("one line of many facts", "<s> <p> <o> . ".repeat(n), Counts { broken: 1 }, :nquads)
  feed("a long cut line", "<s> <p> '''{"''.".repeat(long)}''", Counts { broken: 1 }, :nquads)
}
