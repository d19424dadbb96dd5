// Reads small documents that would expand to 800 MB. With a limit, each has to fit in 64 MB.

import triples { Content }
import ./helpers { check, within_64_mb }

const limit = 1_000_000
const n = 20_000

// Returns each run of statements that are alike, with its length.
fn summarize(document: Str) -> Text {
  var kinds = List<Text>()
  for statement in triples.read(document, limit: limit) { kinds.push(kind_of(statement.content)) }
  kinds.chunks_by(kind => kind[..]).map(run => "{run.size} {run[0]}").join(", ")
}

fn kind_of(content: Content) -> Text {
  match content {
    :facts(facts) => "with {facts.size.with_noun("triple")}"
    :prefix(_, _) => "prefix"
    :base(_) => "base"
    :opening(_) => "opening"
    :closing => "closing"
    :broken(problem) if problem.reason == :too_large(limit) => "too large"
    :broken(problem) => "{problem}"
  }
}

fn check_hostile(name: Str, document: Str, expected: Str) {
  check(name, within_64_mb(name, () => summarize(document)), expected)
}

fn lines(line: fn(Int) -> Text) -> Text { List.filled_by(n, i => line(i)).join("\n") }

fn main() {
  long = "a".repeat(40_000)
  values = "<{long}> <p> 1{", 1".repeat(n - 1)} . <s> <p> <o> ."
  check_hostile("a long subject", values, "1 too large, 1 with 1 triple")

  base = "BASE <x:/{long}>\n"
  prefixes = lines(i => "PREFIX p{i}: <>")
  check_hostile("many prefixes", base + prefixes, "1 base, 23 prefix, {n - 23} too large")

  // A short name mustn't keep the memory of a long one that it replaced, or was resolved against.
  replaced = lines(i => "PREFIX p{i}: <> PREFIX p{i}: <x:>")
  check_hostile("replaced prefixes", base + replaced, "1 base, {2 * n} prefix")
  check_hostile(
    "short values",
    "BASE <x:/{long}/> [] <../p> <../o>{", <../o>".repeat(n - 1)} .",
    "1 base, 1 with {n.with_noun("triple")}",
  )

  check_hostile(
    "deep brackets",
    "{base}[] {"<> [ ".repeat(n)}{"]".repeat(n)} .",
    "1 base, 1 too large",
  )
  check_hostile("a long list", "{base}[] a ({" <>".repeat(n)}) .", "1 base, 1 too large")
  check_hostile("long datatypes", "{base}[] a 1{", ''^^<>".repeat(n)} .", "1 base, 1 too large")
}
