// Reads huge and hostile graphs in chunks. Each has to fit in 64 MB.

import ./helpers { Counter, Counts, check, within_64_mb }

const chunk_count = 2_000
const copies_in_chunk = 1_000
const n = chunk_count * copies_in_chunk

// Reads `start`, then n copies of `middle`, and then `end`.
fn check_graph(name: Str, start: Str, middle: Str, end: Str, expected: Counts) {
  found = within_64_mb(name, () => {
    var counter = Counter(:trig)
    counter.push(start)
    chunk = middle.repeat(copies_in_chunk)
    for _ in 0..chunk_count { counter.push(chunk) }
    counter.push(end)
    counter.finish()
  })

  check(name, found, expected)
}

fn main() {
  fact = "<a> <p> <o> . "
  whole = Counts { openings: 1, triples: n, in_named_graph: n, closings: 1 }
  check_graph("a huge graph", `<g> { `, fact, "}", whole)
  check_graph("a huge graph with a broken name", `u:g { `, fact, "}", Counts { broken: n + 2 })

  // Copying the name for each fact would take minutes.
  check_graph("a long name", "<{"g".repeat(4_000_000)}> \{ ", fact, "}", whole)
  check_graph("deep braces", "", `{{`, "", Counts { openings: 1, broken: 2 * n })
}
