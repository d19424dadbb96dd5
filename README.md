# triples

This Stet package reads facts that are written in a short form, and gives each one back in full.

A fact has three parts, and so is called a *triple*. In "Dune's author is Herbert", Dune is the *subject*, author is the *property*, and Herbert is the *value*. Catalogs and knowledge bases exchange such facts in a syntax called Turtle (RDF 1.1), which saves space by leaving out whatever repeats. The package puts all of that back, says where each part was written, and carries on after a mistake. It also reads the related syntaxes N-Triples, TriG and N-Quads.

## Reading a document
Add the package to your program with `stet add PATH/TO/THIS/FOLDER facts/triples`. This program reads a small catalog, and prints each fact after the line and column of its value.

```
import facts/triples

const catalog = """
  @prefix : <https://example.org/> .
  :dune :title "Dune"@en ; :author [ :name "F. Herbert" ] .
  :emma :title "Emma" ; shop:price 4.50 .
  :ulysses :follows :dune .
  """

fn main() {
  for statement in triples.read(catalog) {
    match statement.content {
      :facts(facts) => for triple in facts { Console.print("{triple.origin.value} {triple}") }
      :prefix(_, _) | :base(_) | :opening(_) | :closing => {}
      :broken(problem) => Console.print("{problem}")
    }
  }
}
```
```
2:14 <https://example.org/dune> <https://example.org/title> "Dune"@en .
2:34 <https://example.org/dune> <https://example.org/author> _:_1 .
2:42 _:_1 <https://example.org/name> "F. Herbert" .
3:23: the prefix 'shop:' hasn't been declared
4:19 <https://example.org/ulysses> <https://example.org/follows> <https://example.org/dune> .
```

The example shows most of the terms that this page uses:

- A *statement* is one sentence of the document, which usually ends with a period. It can give many facts, since `;` repeats the subject and `,` repeats both the subject and the property.
- An *IRI* is a name in angle brackets, much like a URL.
- A *prefix* is a short name for the start of an IRI, which is called its *namespace*. The first statement is a *declaration*, which makes `:dune` stand for `<https://example.org/dune>`.
- A *literal* is a string, a number or a boolean. It has a datatype, and a string may have a language tag such as `@en`.
- A *blank* is a thing that has no IRI. The author can write one with a *label*, as in `_:ann`. Square brackets describe an *anonymous* one, and the package names it `_:_1`, `_:_2` and so on. A list such as `( 1 2 )` becomes a chain of anonymous things, which are called its cells.
- A statement that has a mistake is *broken*. It gives one *problem* and none of its facts, which is why Emma's title is missing. Reading goes on with the next statement.

The facts are printed as N-Triples, which is Turtle with nothing left out.

### Three ways to read
- `read(document)` gives each statement in turn, whether it's good or broken.
- `parse(document)` returns all the facts, or fails with the first problem. Use it if a wrong fact would do harm, since [wrong facts can come beside a problem](#when-a-document-has-mistakes).
- `Reader.new()` is for a document that arrives in chunks, which may end anywhere. `push` a chunk, and call `next` until it returns none. At the end, call `finish`, and then call `next` in the same way. [The demo](#the-demo) does this. Pushing after `finish` panics. So does pushing more than 4 EiB in all, which you can ask about with `has_room_for`.

All three accept the same options.

| Option | What it does | Without it |
|-|-|-|
| `base: "https://…"` | It sets the *base*, which is the IRI that a relative one such as `<alice>` is resolved against. A document can also declare its own. | A relative IRI is kept as written, until the document declares a base. |
| `format: :trig` or `:nquads` | It reads a syntax that has [named graphs](#named-graphs). | The document is read as `:turtle`, which includes N-Triples. |
| `stem: "cat"` | It starts the names of anonymous things with this word, for [merging documents](#merging-documents). | Every document uses the same names. |
| `limit: 1_000_000` | It limits the bytes that a statement expands to, for [a document that you don't trust](#reading-a-document-that-you-dont-trust). A `Limit` is any number from 0 up. | A statement can be of any size or depth. |

### What you get back
| Type | What it holds |
|-|-|
| `Statement` | Its `span` has a `start` and an `end`. Its `content` is `:facts(triples)`, `:prefix(name, namespace)`, `:base(iri)` or `:broken(problem)`. TriG also has `:opening(graph)` and `:closing`. |
| `Triple` | Its `subject` and `value` are Terms, and its `property` is an IRI. Its `origin` has the Position of each of those. It may also have a [`graph`](#named-graphs). It prints as N-Triples, or as N-Quads if it has a graph. |
| `Term` | It's `:iri(text)`, `:blank(blank)` or `:literal(literal)`. |
| `Blank` | It's `:written(label)` or `:generated(number)`, and [a stem](#merging-documents) adds two more cases. It prints alone just as it does in a fact, and `label()` returns the name that follows `_:`. |
| `Literal` | It has its `value` as text, the IRI of its `datatype`, and an optional `language`. |
| `Position` | Its `offset` counts bytes from 0, and its `line` and `column` count from 1. A column is one code point. |
| `Problem` | It has a `position`, and a `reason` such as `:unknown_prefix(name)`, `:expected(:value)` or `:too_large(limit)`. |

A written label that starts with an underscore prints with one more, so that it can't be taken for an anonymous thing. A blank's name only has a meaning within its document, so read [Merging documents](#merging-documents) before you put two together.

## Named graphs
A *graph* is a group of facts, and its name is an IRI or a blank. Facts that are in no named graph are in the *default graph*, as all of Turtle's are. Two syntaxes can name a fact's graph.

**TriG** is Turtle with graphs, which are written as `name { … }`. A graph's *opening*, which ends with `{`, is a statement of its own, and so is its closing `}`. The statements between them come one at a time, so a huge graph needs no more memory than a small one.

```
import facts/triples

const library = `<shelf> { <dune> <by> "Herbert" } u:attic { <emma> <by> "Austen" }`

fn main() {
  for statement in triples.read(library, format: :trig) {
    match statement.content {
      :opening(some(graph)) => if statement.graph_origin is some(position) {
        Console.print("{graph.name} opens at {position}")
      }
      :facts(facts) => for triple in facts { Console.print("{triple}") }
      :opening(none) | :closing | :prefix(_, _) | :base(_) => {}
      :broken(problem) => Console.print("{problem}")
    }
  }
}
```
```
<shelf> opens at 1:1
<dune> <by> "Herbert" <shelf> .
1:35: the prefix 'u:' hasn't been declared
1:45: this is in a graph whose opening is broken
1:66: this is in a graph whose opening is broken
```

A broken statement inside a graph leaves the graph open. If a broken statement ends with `{`, everything up to the matching `}` is broken too, with the reason `:in_broken_graph`. A `}` with no `{` is broken with the reason `:unopened_graph`. If the input ends with a `{` unmatched, an empty statement follows, whose `:unclosed_graph` points at the outermost such brace. The facts that were already given stand.

**N-Quads** has one fact on each line, with an optional graph name before the period, as in `<dune> <by> "Herbert" <shelf> .` Each line is one statement, which you get once the line or the input has ended. A line that stops too soon is broken, and so is one with anything but white space or a comment after its period. No line changes how another is read, and no string runs past its line.

In both, a fact's `graph` is a `Frozen<Graph>`, which the graph's facts can share, and you read its `name` directly. Graphs are equal just when their names are, so you can group facts by them. The place where the name was written is a fact's `origin.graph`, and an opening's `graph_origin`. For the default graph, all three are none.

## When a document has mistakes
A broken statement gives no facts, but the package doesn't guess what its author meant, so the text around it can give wrong ones. **If that would do harm, refuse any document that has a problem, as `parse` does.** In Turtle and TriG, wrong facts can come beside a reported problem in these ways:

- **What precedes a stray period can be a good statement.** `:mac :maker :Apple_Inc. ; :year 1984 .` gives a fact about `:Apple_Inc`, without its period, and then a problem.
- **What follows a stray period is read afresh,** even inside a bracket or a graph's braces. `<s> <p> [ <q> <r> . <a> <b> <c> . ] .` gives `<a> <b> <c>` between two problems.
- **A broken redeclaration leaves the old meaning.** If a second declaration of a prefix or of the base is broken, the facts after it use the first. That happens if you join two files, and the second starts with a byte order mark and a declaration.
- **The later lines of a broken string are read as statements.** A string that isn't closed on its line ends there, unless it's in three quotes. So the three lines `<s> <p> "one .`, `<a> <b> <c> .` and `three" .` give `<a> <b> <c>` between two problems. If it's three quotes that aren't closed, the same can happen to the text of the next string that has three.
- **TriG that's read as Turtle loses its graphs.** Turtle is the default, and doesn't skip a graph as a whole. `<g> { <a> <p> <x> . <b> <p> <y> . } <c> <p> <z> .` gives the second fact in the default graph, and loses the other two.
- **A broken graph name can put facts in the default graph.** No fact comes from inside a broken statement's `{`, but only the braces that count decide a fact's graph. Each of these gets past that:
  - In `<http://e/g { <a> <b> <c> . <d> <e> <f> . }` and `ex:data#g1 {`, the `{` is hidden, since a brace in a string, an IRI or a comment doesn't count.
  - In `:Acme_Inc. {`, the period ends a broken statement, so the `{` has no name. The same goes for a `{` after a broken `PREFIX` or `BASE` has ended.
  - In `:{id} {`, which is a template's unfilled name, the first two braces open and close the graph `:`, so the last `{` has no name. With nothing between them, as in `:{} {`, that's valid TriG. **Then no problem is reported, and `parse` accepts it.**
- **A missing or hidden brace can put facts in another named graph,** or lose every later graph.

## Merging documents
Each document numbers its anonymous things from 1, so two documents use the same names for different things. To keep those apart, give each document a *stem* of its own. Its brackets, its lists' cells and its graphs named `[]` are then named by the stem, an underscore and their number. Such a blank is `:stemmed(stem, number)` in place of `:generated(number)`.

```
import facts/triples

const shop = `<dune> <by> [ <name> "Herbert" ] .`
const library = `<emma> <by> [ <name> "Austen" ] .`

fn main() {
  merged = triples.parse(shop, stem: "shop") + triples.parse(library, stem: "lib")
  for triple in merged { Console.print("{triple}") }
}
```
```
<dune> <by> _:shop_1 .
_:shop_1 <name> "Herbert" .
<emma> <by> _:lib_1 .
_:lib_1 <name> "Austen" .
```

A `Stem` is an ASCII letter followed by ASCII letters and digits, 32 characters at most in all, and its case matters. Check one that comes from outside with `triples.Stem.of(text)`, which returns none for any other text. Passing such a text unchecked panics, before anything is read.

**Give every merged document a stem,** even one in N-Quads, or one that an earlier merge printed. With any stem, a written label that any stem could generate is kept apart. For example, `_:shop_1` is then `:lookalike("shop_1")`, and prints as `_:_shop_1`. With no stem it prints as `_:shop_1`, just like the shop's first anonymous thing.

**Keeping written labels apart is up to you,** since they don't get the stem. `_:ann` in two documents is the same blank, and so is `_:shop_1` in the outputs of two earlier merges.

## Dropping repeated facts
The package keeps repeated facts. Whole facts compare with their positions, so a repeated fact doesn't equal the first, and a Set of triples keeps both. To drop the repeats, compare just the subject, the property, the value and the graph.

```
import facts/triples

const shelves = """
  <dune> <by> "Herbert" <shelf> .
  <dune> <by> "Herbert" <attic> .
  <dune> <by> "Herbert" <shelf> .
  """

fn main() {
  var seen = Set<(triples.Term, Text, triples.Term, Frozen<triples.Graph>?)>()
  for triple in triples.parse(shelves, format: :nquads) {
    is_new = seen.add((triple.subject, triple.property, triple.value, triple.graph))
    if is_new { Console.print("{triple}") }
  }
}
```
```
<dune> <by> "Herbert" <shelf> .
<dune> <by> "Herbert" <attic> .
```

## Reading a document that you don't trust
A small document that repeats a long name can use up your memory, and one of 80 KB took 800 MB. That's because a Reader holds one statement's facts with every name in full. It also holds the unread input, the declarations, and that statement's *tokens*, which are its names, numbers, strings and punctuation.

So give a `limit`. A statement is then broken, with the reason `:too_large(limit)`, as soon as it would take one of these past that many bytes:

- **Its own facts.** Each counts its subject, its property, its value and the name of any graph. An IRI counts in full, a written blank counts by its label, and an anonymous thing counts as 0. A literal counts by its value, its datatype's IRI and its language tag.
- **The declarations in force.** These are the prefixes, their namespaces and the base. A base that you gave counts, but is never refused itself.

You lose that one statement, and the rest are read as usual. A graph's opening is never too large, and a Reader keeps its name until the graph closes.

The limit doesn't bound these three things:

- **A statement's own text can be of any size,** and its tokens and facts can take over 500 times as much memory. So limit the input's size too.
- **A long base or a long namespace costs time,** since each name that uses it goes through all of it. With a namespace of 900 KB, 30,000 broken statements took 7 seconds, against 0.06 with a short one. So limit the CPU time, with `tasks.isolated`.
- **`parse` collects the facts of many statements,** and each of those starts from 0. So use `read` or a Reader, and either deal with each statement before the next or keep a total of your own.

This example sets all three limits. Choose the numbers to suit you.

```
import facts/triples
import tasks

type TooLong {}

fn print_facts(document: [u8]) {
  if document.size > 500_000 { fail TooLong {} }
  tasks.isolated(limits: tasks.Limits { cpu: :total(2s) }, () => {
    for statement in triples.read(document, limit: 1_000_000) {
      match statement.content {
        :facts(facts) => for triple in facts { Console.print("{triple}") }
        :prefix(_, _) | :base(_) | :opening(_) | :closing => {}
        :broken(problem) => Console.print("{problem}")
      }
    }
  })
}

fn main() {
  print_facts("<{"a".repeat(40_000)}> <p> 1{", 1".repeat(19_999)} . <s> <p> <o> .")
}
```
```
1:40080: this goes past the 1000000-byte limit
<s> <p> <o> .
```

If the time runs out, `tasks.isolated` fails with a `tasks.StopReport`, and the rest of the document isn't read.

## The demo
demo/main.stet reads Turtle from standard input, and prints N-Triples as it goes. With `--format trig` or `--format nquads` it reads that syntax and prints N-Quads, and `--stem cat` gives it a stem. It reports each broken statement on standard error, and then exits with code 1. On a 90 MB catalog it wrote 5 million facts in 3 seconds, using 14 MB.

    stet build demo/main.stet -o tmp/demo
    tmp/demo < demo/catalog.ttl

## What's proved
Stet's compiler proves the rules below for every document in each format, however it's cut into chunks. They hold for `read` and a Reader, and only "No crash" covers `parse` too. Most of their terms are defined in rules/, apart from the code that they judge.

The proofs have two gaps in common, which tests cover instead:

- They say that what you're given is right, but not that you're given everything. They'd allow a good statement to be refused, or a fact to be left out.
- They go by the tokens that the reader finds in a statement, and it isn't proved to find every one. So they'd allow a language tag, a graph's name or a mistake to be overlooked.

These are the rules:

- **Where statements end.** In Turtle and TriG, a period inside a number, name, string, IRI or comment never ends a statement, and every other period does. In TriG the same goes for braces, and a `}` is a statement by itself. A statement only ends elsewhere if it starts with the keyword `PREFIX` or `BASE`, or if the next such period or brace is a `}`, or if none is left. `PREFIX` and `BASE` start the declarations that have no period, and a good one ends at its IRI. A name or number is the longest that Turtle allows, and NOTES.md says how far a broken name or string reaches.
- **Lines of N-Quads.** No statement runs past its line, and no line gives two. A line is never skipped if it has a period that's in no number, name, string, IRI or comment.
- **Graphs.** In Turtle and TriG, a fact outside all braces is in the default graph. A fact directly inside a good opening's braces is in that graph, and no facts come from inside any other braces. An opening gives the name that's written before its `{`, and it and its facts give that name's position. Two facts' graphs are equal just when they have the same name, or are both the default graph. A `{` that's never matched is always reported. A brace that's hidden in a string, IRI or comment doesn't count, as [When a document has mistakes](#when-a-document-has-mistakes) warns. In N-Quads, a fact only comes from a subject, a property, a value, an optional graph name and a period, with no token after that, and it has just that graph.
- **Broken statements.** A broken statement gives no facts, and leaves the prefixes, the base and the numbering of anonymous things as they were. A statement gives no facts if it has an undeclared prefix, or a token that's found to be malformed, or lacks its period. A graph's last statement needs no period before its `}`.
- **Declarations.** A reader starts with no prefixes. Only a declaration that's reported as good changes the prefixes or the base, and it changes just the one that it declares, to the IRI that was written, once that's resolved. None is accepted inside braces, in N-Quads, or with an IRI that can't be resolved. A base is always absolute.
- **The limit.** No statement's facts add up to more than the limit, counting their graph names. No declaration leaves those in force adding up to more. A statement that would do either is broken, so it gives no facts and changes nothing.
- **Names.** Each IRI and label in a fact, and each datatype after `^^`, is the one that's written there. A prefixed name has the namespace from its prefix's latest good declaration. The only IRIs that aren't written are `rdf:type` for `a`, and a list's own `first`, `rest` and `nil`. This leaves out an IRI in angle brackets that has an escape, and resolving against the base.
- **Literals.** Each literal has the value and the language tag that are written there. Its datatype is the one that's written, or else the standard one for such a string, number or boolean. This leaves out the value of a string that has an escape.
- **Anonymous things.** Each bracket, list cell and graph named `[]` gets a number that no other in its document has. It has its document's stem if you gave one, and otherwise none. In one document, different blanks never get the same name, whether they were written or generated. Anonymous things that were read with different stems, or with one and with none, never have the same name and never compare equal. Among documents that each have a stem, no anonymous thing has the same name as a blank that's written in any of them, or compares equal to one. Two documents' written labels aren't kept apart, as [Merging documents](#merging-documents) warns.
- **No crash.** No input makes `parse`, `read` or a Reader panic or run forever, though they can run out of memory. `push` checks its own two conditions on every call. Stet doesn't take a package's word for this, so to prove it of your program, put `claim never panics` on your function that calls the package. A file's `must not panic` line won't do that.

## What's only tested
Tests check the following, but no proof does:

- A good statement, declaration or opening is accepted, and none of its tokens is overlooked. It gives all of its facts, with the right parts together.
- `parse` gives the facts that `read` would, with the same base, limit, format and stem, and it fails at the first problem.
- The mistakes inside a name, number, string or IRI are found, and so are those in the order of tokens. A broken `PREFIX` or `BASE` ends where NOTES.md says.
- The escapes in a string or an IRI are decoded correctly. A relative IRI is told from an absolute one, and is resolved correctly against the base.
- A statement of facts is only called too large when it is, and at the right value, so a limit changes nothing if nothing is too large. The limit does save the memory.
- Lines, columns and printing are right. So are most problems' reasons and positions, and the origins of a list's cells and of its `first`, `rest` and `nil`.
- A good Turtle document gives the same facts as TriG, and printed TriG reads back the same as N-Quads. A huge graph takes little memory.
- A line of N-Quads gives just what it would alone, and one with no period is reported.
- The right stems are refused, and a stem's names are spelled as this page says. A stem changes nothing but the names, and it leaves a label alone if no stem could generate it.
- A statement is given as soon as it's whole, and the places where chunks end change nothing else.

Besides trying examples, the tests generate documents in each format. They compare what those give with a *model*, which is a second and simpler way to work out the answers, down to each line, column and problem. The documents have bases, limits, stems, planted mistakes, broken declarations, unclosed strings and IRIs, broken openings, stray braces, and ends that are cut off. Relative IRIs are compared with a model of RFC 3986. The W3C's test suite hasn't been run.

`stet test` runs those tests, which are mostly in tests/. With `--scripts`, it also runs the scripts in test/, which check what only a built program can show:

- large.stet checks that very long and very deep input is read quickly.
- hostile.stet checks that a limit keeps hostile documents within 64 MB.
- graphs.stet reads graphs of two million statements within 64 MB.
- demo.sh runs the demo.
- import.sh adds the package to a new program, and runs this page's five example programs there.

NOTES.md says how unclear cases were decided, and AGENTS.md says where everything is.
