// Reads huge and hostile graphs in chunks. Each has to fit in 64 MB.

import tasks
import triples { Reader }

const chunk_count = 2_000
const copies_in_chunk = 1_000
const n = chunk_count * copies_in_chunk

data Counts { openings: Int = 0, in_named_graph: Int = 0, closings: Int = 0, broken: Int = 0 }

// Reads `start`, then n copies of `middle`, and then `end`.
fn count(start: Str, middle: Str, end: Str) -> Counts {
  var reader = Reader.new(format: :trig), counts = Counts {}
  reader.push(start)
  chunk = middle.repeat(copies_in_chunk)
  for _ in 0..chunk_count {
    reader.push(chunk)
    drain(edit reader, edit counts)
  }

  reader.push(end)
  reader.finish()
  drain(edit reader, edit counts)
  counts
}

fn drain(edit reader: Reader, edit counts: Counts) {
  while reader.next() is some(statement) {
    match statement.content {
      :opening(_) => counts.openings += 1
      :facts(facts) => counts.in_named_graph += facts.count(fact => fact.graph is not none)
      :closing => counts.closings += 1
      :broken(_) => counts.broken += 1
      :prefix(_, _) | :base(_) => {}
    }
  }
}

fn check(name: Str, start: Str, middle: Str, end: Str, expected: Counts) {
  counts = tasks.isolated(
    limits: tasks.Limits { memory: 64 << 20 },
    () => count(start, middle, end),
  ) catch tasks.StopReport(report) {
    panic("{name} was stopped: {report}")
  }

  if counts != expected { panic("{name} gave {counts}") }
}

fn main() {
  fact = "<a> <p> <o> . "
  whole = Counts { openings: 1, in_named_graph: n, closings: 1 }
  check("a huge graph", `<g> { `, fact, "}", whole)
  check("a huge graph with a broken name", `u:g { `, fact, "}", Counts { broken: n + 2 })

  // Copying the name for each fact would take minutes.
  check("a long name", "<{"g".repeat(4_000_000)}> \{ ", fact, "}", whole)
  check("deep braces", "", `{{`, "", Counts { openings: 1, broken: 2 * n })
}
