// Reads facts from standard input, and prints each in full as a line of N-Triples or N-Quads.
// Broken statements are reported on standard error, and make the exit code 1.

import cli
import io
import triples { Format, Reader, Stem }

// Expands the facts on standard input, and prints one on each line.
data Options {
  format: Format = :turtle,  // the input's syntax
  stem: Stem?,               // what the names of anonymous things start with, as in _:STEM_1
}

Options is cli.Cli { format as "--format", stem as "--stem" }

fn main() -> u8 {
  options = cli.read<Options>("demo") catch e { return cli.report(e) }
  var reader = Reader.new(format: options.format, stem: options.stem), has_broken = false
  while not reader.is_finished() {
    if io.read_stdin_chunk() is some(chunk) { reader.push(chunk) } else { reader.finish() }
    while reader.next() is some(statement) {
      match statement.content {
        :facts(facts) => for triple in facts { Console.print("{triple}") }
        :prefix(_, _) | :base(_) | :opening(_) | :closing => {}
        :broken(problem) => {
          Log.line(
            "skipped lines {statement.span.start.line} to {statement.span.end.line}: {problem}"
          )
          has_broken = true
        }
      }
    }
  }

  if has_broken { 1 } else { 0 }
}
