# triples

A Stet package that reads abbreviated facts as a flat stream of complete triples. The syntax is RDF 1.1 Turtle, which includes N-Triples, or for named graphs TriG or N-Quads. It expands prefixes, `;`, `,`, `[ … ]`, lists and literals, says where each part was written, and carries on after a broken statement.

Add it to a program with `stet add PATH/TO/THIS/FOLDER facts/triples`.

```
import facts/triples

const catalog = """
  @prefix : <https://example.org/> .
  :dune :title "Dune"@en ; :author [ :name "F. Herbert" ] .
  :emma :title "Emma" ; shop:price 4.50 .
  :ulysses :follows :dune .
  """

fn main() {
  for statement in triples.read(catalog) {
    match statement.content {
      :facts(facts) => for triple in facts { Console.print("{triple.origin.value} {triple}") }
      :prefix(_, _) | :base(_) | :opening(_) | :closing => {}
      :broken(problem) => Console.print("{problem}")
    }
  }
}
```
```
2:14 <https://example.org/dune> <https://example.org/title> "Dune"@en .
2:34 <https://example.org/dune> <https://example.org/author> _:_1 .
2:42 _:_1 <https://example.org/name> "F. Herbert" .
3:23: the prefix 'shop:' hasn't been declared
4:19 <https://example.org/ulysses> <https://example.org/follows> <https://example.org/dune> .
```

| Call | What it does |
|-|-|
| `read(document)` | Gives each statement in turn, good or broken. |
| `parse(document)` | Returns all the triples, or fails with the first `Problem`. |
| `Reader.new()` | Reads input that arrives in chunks. `push` a chunk, and call `next` until it returns none. At the end, call `finish`, and then `next` in the same way. Pushing after `finish` panics, and so does pushing past 4 EiB, which `has_room_for` tests. |

Each also takes `base: "https://…"` to resolve relative IRIs against. With no base, they're kept as written. And each takes `limit: 1_000_000`, or any `Limit` from 0 up, to bound the bytes that a statement expands to. With none, a statement can be of any size or depth. And each takes a `Format`: `format: :trig`, `:nquads`, or the default `:turtle`. And each takes `stem: "cat"`, to name the document's anonymous things.

| Type | What it holds |
|-|-|
| `Statement` | `span`, with a `start` and an `end`, and `content`, which is `:facts(triples)`, `:prefix(name, namespace)`, `:base(iri)`, `:broken(problem)`, or in TriG `:opening(graph)` or `:closing`. If it opens a named graph, `graph_origin` is the Position of the name |
| `Triple` | `subject` and `value`, which are Terms, the `property`'s IRI, `graph`, and `origin`, with a Position for each of those four. In the default graph, `graph` and `origin.graph` are none. It prints as N-Triples, or as N-Quads if it has a graph |
| `Graph` | `name`, a Term that's an IRI or a blank. Graphs are equal just when their names are, so you can group by them. A graph's facts share it as a `Frozen<Graph>`, whose fields you read directly |
| `Term` | `:iri(text)`, `:blank(blank)` or `:literal(literal)` |
| `Blank` | `:written(label)` or `:generated(number)`. With a stem, it's `:stemmed(stem, number)` in place of `:generated`, and a few labels are `:lookalike(label)`. It prints alone just as it does in a fact, and `label()` returns the name that follows `_:` |
| `Literal` | `value` as text, the `datatype`'s IRI, and an optional `language` |
| `Position` | `offset` in bytes from 0, and `line` and `column` from 1. A column is one code point |
| `Problem` | `position`, and a `reason` such as `:unknown_prefix(name)`, `:expected(:value)` or `:too_large(limit)` |

A blank's name only has a meaning within its document, so see "Merging documents" before you put two together. With no stem, generated ones print as `_:_1`, `_:_2` and so on, and a written label that starts with an underscore prints with one more.

In Turtle and TriG, what follows a stray period is read afresh, even inside a bracket or a graph's braces, and so can give facts. `<s> <p> [ <q> <r> . <a> <b> <c> . ] .` gives `<a> <b> <c>` between two problems. If that would do harm, refuse any document that has a problem, as `parse` does.

## Named graphs
In TriG, a graph's opening and its closing `}` are statements of their own. Those between come one at a time, so a huge graph needs no more memory than a small one.

In N-Quads, each line is one statement and gives one fact, once the line or the input has ended. A line that stops too soon is broken, and so is one with anything but white space or a comment after its period. No line changes how another is read, and no string runs past its line.

```
import facts/triples

const library = `<shelf> { <dune> <by> "Herbert" } u:attic { <emma> <by> "Austen" }`

fn main() {
  for statement in triples.read(library, format: :trig) {
    match statement.content {
      :opening(some(graph)) => if statement.graph_origin is some(position) {
        Console.print("{graph.name} opens at {position}")
      }
      :facts(facts) => for triple in facts { Console.print("{triple}") }
      :opening(none) | :closing | :prefix(_, _) | :base(_) => {}
      :broken(problem) => Console.print("{problem}")
    }
  }
}
```
```
<shelf> opens at 1:1
<dune> <by> "Herbert" <shelf> .
1:35: the prefix 'u:' hasn't been declared
1:45: this is in a graph whose opening is broken
1:66: this is in a graph whose opening is broken
```

A broken statement inside a graph leaves the graph open. If a broken statement ends with `{`, all up to the matching `}` is broken too, with the reason `:in_broken_graph`. A `}` with no `{` is `:unopened_graph`. If the input ends with a `{` unmatched, an empty statement follows, whose `:unclosed_graph` points at the outermost one. The facts already given stand.

**A broken graph name can put facts in the default graph.** Only the braces that count decide a fact's graph, and if a broken statement ends with `{`, no fact comes from inside it. Nothing else is guessed at, so each of these puts facts in the default graph:

- `<http://e/g { <a> <b> <c> . <d> <e> <f> . }` and `ex:data#g1 {`, since a brace in a string, an IRI or a comment doesn't count.
- `:{id} {`, a template's unfilled name. Its own braces count, so they open and close the graph `:`, and the last `{` has no name. With nothing between them, as in `:{} {`, that's valid TriG, so no problem is reported.
- `:Acme_Inc. {`, where the period ends a broken statement, so that the `{` has no name. So it is with a `{` after a broken `PREFIX` or `BASE` has ended.

A brace that's missing or hidden can also put facts in another named graph, or lose every later graph. If that would do harm, refuse any document that has a problem, as `parse` does.

## Merging documents
Each document numbers its anonymous things from 1, so give each a stem of its own. Brackets, a list's cells and graphs named `[]` are then named by the stem, an underscore and that number.

```
import facts/triples

const shop = `<dune> <by> [ <name> "Herbert" ] .`
const library = `<emma> <by> [ <name> "Austen" ] .`

fn main() {
  merged = triples.parse(shop, stem: "shop") + triples.parse(library, stem: "lib")
  for triple in merged { Console.print("{triple}") }
}
```
```
<dune> <by> _:shop_1 .
_:shop_1 <name> "Herbert" .
<emma> <by> _:lib_1 .
_:lib_1 <name> "Austen" .
```

A `Stem` is an ASCII letter followed by ASCII letters and digits, 32 characters at most in all, and its case matters. Check one that comes from outside with `triples.Stem.of(text)`, which returns none for any other text. Passing such a text unchecked panics, before anything is read.

**Give every merged document a stem,** even one in N-Quads, or one that an earlier merge printed. With any stem, a written label that any stem could generate, such as `_:shop_1`, is `:lookalike("shop_1")`, and prints as `_:_shop_1`. With no stem it prints as `_:shop_1`, just like the shop's first anonymous thing.

**Keeping written labels apart is up to you,** since they don't get the stem. `_:ann` in two documents is the same blank, and so is `_:shop_1` in the outputs of two earlier merges.

## Dropping repeated facts
Whole facts compare with their positions, so a repeated fact doesn't equal the first, and a Set of triples keeps both. Compare just the four parts.

```
import facts/triples

const shelves = """
  <dune> <by> "Herbert" <shelf> .
  <dune> <by> "Herbert" <attic> .
  <dune> <by> "Herbert" <shelf> .
  """

fn main() {
  var seen = Set<(triples.Term, Text, triples.Term, Frozen<triples.Graph>?)>()
  for triple in triples.parse(shelves, format: :nquads) {
    is_new = seen.add((triple.subject, triple.property, triple.value, triple.graph))
    if is_new { Console.print("{triple}") }
  }
}
```
```
<dune> <by> "Herbert" <shelf> .
<dune> <by> "Herbert" <attic> .
```

## Reading a document that you don't trust
A Reader holds the unread input, the declarations, and one statement's tokens and triples, each with its names in full. So with no limit, a small document that repeats a long name can use up your memory: one of 80 KB took 800 MB. With `limit:`, a statement is broken, with the reason `:too_large(limit)`, as soon as it would take one of these past that many bytes:

- **Its own triples.** Each counts its subject, property and value, and its graph's name if it has one. An IRI counts in full, a written blank by its label, a generated one as 0, and a literal by its value, its datatype's IRI and its language tag.
- **The declarations in force,** which are the prefixes, their namespaces and the base. A base that you gave counts, but is never refused itself.

You lose that one statement, and the rest are read as usual. A graph's opening is never too large, and a Reader keeps its name until the graph closes. The limit doesn't bound these three things:

- **A statement's own text,** whose tokens and triples can take over 500 times its size. So limit the input's size too.
- **The time taken under a long base,** since each relative IRI is resolved against all of it. So limit the CPU time, with `tasks.isolated`.
- **What `parse` collects over many statements,** since each starts from 0. So use `read` or a Reader, and deal with each statement before the next, or keep a total of your own.

```
import facts/triples
import tasks

type TooLong {}

fn print_facts(document: [u8]) {
  if document.size > 500_000 { fail TooLong {} }
  tasks.isolated(limits: tasks.Limits { cpu: :total(2s) }, () => {
    for statement in triples.read(document, limit: 1_000_000) {
      match statement.content {
        :facts(facts) => for triple in facts { Console.print("{triple}") }
        :prefix(_, _) | :base(_) | :opening(_) | :closing => {}
        :broken(problem) => Console.print("{problem}")
      }
    }
  })
}

fn main() {
  print_facts("<{"a".repeat(40_000)}> <p> 1{", 1".repeat(19_999)} . <s> <p> <o> .")
}
```
```
1:40080: this goes past the 1000000-byte limit
<s> <p> <o> .
```

Choose the three numbers to suit you. If the time runs out, `tasks.isolated` fails with a `tasks.StopReport`, and the rest of the document isn't read.

## The demo
demo/main.stet streams Turtle from standard input to N-Triples, or with `--format trig` or `--format nquads` those to N-Quads. `--stem cat` gives it a stem. On a 90 MB catalog it wrote 5 million triples in 3 seconds, using 14 MB.

    stet build demo/main.stet -o tmp/demo
    tmp/demo < demo/catalog.ttl

## What's proved
These hold for `read` and a Reader, for every document in each format, however it's cut into chunks. Only "No crash" covers `parse` too. Most of the claims' terms are defined in rules/, apart from the code that they judge.

The rules share two gaps, which tests cover instead:

- They say that what you're given is right, but not that you're given everything. They'd allow a good statement to be refused, or a triple to be left out.
- They go by the tokens that the reader finds in a statement: its names, numbers, strings and punctuation. It isn't proved to find every one, so they'd allow a language tag, a graph's name or a mistake to be overlooked.

The rules are:

- **Where statements end.** In Turtle and TriG, a period inside a number, name, string, IRI or comment never ends a statement, and every other period does. In TriG the same goes for braces, and a `}` is a statement by itself. A statement only ends elsewhere if it starts with the keyword `PREFIX` or `BASE`, or if the next such mark is a `}`, or if none is left. A good `PREFIX` or `BASE` ends at its IRI. A name or number is the longest that Turtle allows, and NOTES.md says how far a broken name or string reaches.
- **Lines of N-Quads.** No statement runs past its line, and no line gives two. A line is never skipped if it has a period that's in no number, name, string, IRI or comment.
- **Graphs.** In Turtle and TriG, a fact outside all braces is in the default graph. A fact directly inside a good opening's braces is in that graph, and no facts come from inside any other braces. An opening gives the name that's written before its `{`, and it and its facts give that name's position. Two facts' graphs are equal just when they have the same name, or are both the default graph. A `{` that's never matched is always reported. A brace that's hidden in a string, IRI or comment doesn't count, as "Named graphs" warns. In N-Quads, a fact only comes from a subject, a property, a value, an optional graph name and a period, with no token after that, and it has just that graph.
- **Broken statements.** A broken statement gives no triples, and leaves the prefixes, the base and the numbering of anonymous things as they were. A statement gives no triples if it has an undeclared prefix, or a token that's found to be malformed, or lacks its period. A graph's last statement needs no period before its `}`.
- **Declarations.** A reader starts with no prefixes. Only a declaration that's reported as good changes the prefixes or the base, and it changes just the one that it declares, to the IRI that was written, once that's resolved. None is accepted inside braces, in N-Quads, or with an IRI that can't be resolved. A base is always absolute.
- **The limit.** No statement's triples add up to more than the limit, counting their graph names. No declaration leaves those in force adding up to more. A statement that would do either is broken, so it gives no triples and changes nothing.
- **Names.** Each IRI and label in a triple, and each datatype after `^^`, is the one that's written there. A prefixed name has the namespace from its prefix's latest good declaration. The only IRIs that aren't written are `rdf:type` for `a`, and a list's own `first`, `rest` and `nil`. This leaves out an IRI in angle brackets that has an escape, and resolving against the base.
- **Literals.** Each literal has the value and the language tag that are written there. Its datatype is the one that's written, or else the standard one for such a string, number or boolean. This leaves out the value of a string that has an escape.
- **Anonymous things.** Each bracket, list cell and graph named `[]` gets a number that no other in its document has. It has its document's stem if you gave one, and otherwise none. In one document, different blanks never get the same label, whether they were written or generated. Anonymous things that were read with different stems, or with one and with none, never have the same label and never compare equal. Among documents that each have a stem, no anonymous thing has the same label as a blank that's written in any of them, or compares equal to one. Two documents' written labels aren't kept apart, as "Merging documents" warns.
- **No crash.** No input makes `parse`, `read` or a Reader panic or run forever, though they can run out of memory. `push` checks its own two conditions on every call. Stet doesn't take a package's word for this, so to prove it of your program, put `claim never panics` on your function that calls the package. A file's `must not panic` line won't do that.

## What's only tested
- That a good statement, declaration or opening is accepted, that none of its tokens is overlooked, and that it gives all of its triples with the right parts together.
- That `parse` gives the facts that `read` would, with the same base, limit, format and stem, and fails at the first problem.
- Finding the mistakes inside a name, number, string or IRI, and those in the order of tokens. Where a broken `PREFIX` or `BASE` ends.
- Decoding the escapes in a string or an IRI, telling whether an IRI is relative, and resolving one against the base.
- That a statement of facts is only called too large when it is, and at the right value, and so that a limit changes nothing if nothing is too large. That the limit saves the memory.
- Lines and columns, the origins of a list's cells and of its `first`, `rest` and `nil`, most problems' reasons and positions, and printing.
- That a good Turtle document gives the same facts as TriG, that printed TriG reads back the same as N-Quads, and that a huge graph takes little memory.
- That a line of N-Quads gives just what it would alone, and that one with no period is reported.
- Which stems are refused, and how a name is spelled. That a stem changes nothing but the names, and no label that no stem could generate.
- That a statement is given as soon as it's whole, and that chunk boundaries change nothing else.

Besides examples, generated documents in each format are compared with a model, down to each line, column and problem. They have bases, limits, stems, planted mistakes, broken declarations, unclosed strings and IRIs, broken openings, stray braces, and ends that are cut off. Relative IRIs are compared with a model of RFC 3986. test/large.stet checks that very long and very deep input is read quickly, and test/hostile.stet that a limit keeps hostile documents within 64 MB. test/graphs.stet reads graphs of two million statements within 64 MB, and test/demo.sh runs the demo. test/import.sh adds the package to a new program, and runs the five examples above there. The W3C's test suite hasn't been run.

NOTES.md says how unclear cases were decided.
