// Reads Turtle from standard input, and prints each fact in full as a line of N-Triples. Broken
// statements are reported on standard error, and make the exit code 1.

import io
import triples { Reader }

fn main() -> u8 {
  var reader = Reader.new(), has_broken = false
  while not reader.is_finished() {
    if io.read_stdin_chunk() is some(chunk) { reader.push(chunk) } else { reader.finish() }
    while reader.next() is some(statement) {
      match statement.content {
        :facts(facts) => for triple in facts { Console.print("{triple}") }
        :prefix(_, _) | :base(_) | :opening(_) | :closing => {}
        :broken(problem) => {
          Log.line(
            "skipped lines {statement.span.start.line} to {statement.span.end.line}: {problem}"
          )
          has_broken = true
        }
      }
    }
  }

  if has_broken { 1 } else { 0 }
}
