# triples

A Stet package that reads abbreviated facts as a flat stream of complete triples. The syntax is RDF 1.1 Turtle, which includes N-Triples. It expands prefixes, `;`, `,`, `[ … ]`, lists and literals, says where each part was written, and carries on after a broken statement.

Add it to a program with `stet add PATH/TO/THIS/FOLDER facts/triples`.

```
import facts/triples

const catalog = """
  @prefix : <https://example.org/> .
  :dune :title "Dune"@en ; :author [ :name "F. Herbert" ] .
  :emma :title "Emma" ; shop:price 4.50 .
  :ulysses :follows :dune .
  """

fn main() {
  for statement in triples.read(catalog) {
    match statement.content {
      :facts(facts) => for triple in facts { Console.print("{triple.origin.value} {triple}") }
      :prefix(_, _) | :base(_) => {}
      :broken(problem) => Console.print("{problem}")
    }
  }
}
```
```
2:14 <https://example.org/dune> <https://example.org/title> "Dune"@en .
2:34 <https://example.org/dune> <https://example.org/author> _:_1 .
2:42 _:_1 <https://example.org/name> "F. Herbert" .
3:23: the prefix 'shop:' hasn't been declared
4:19 <https://example.org/ulysses> <https://example.org/follows> <https://example.org/dune> .
```

| Call | What it does |
|-|-|
| `read(document)` | Gives each statement in turn, good or broken. |
| `parse(document)` | Returns all the triples, or fails with the first `Problem`. |
| `Reader.new()` | Reads input that arrives in chunks. `push` a chunk, and call `next` until it returns none. At the end, call `finish`, and then `next` in the same way. Pushing after `finish` panics, and so does pushing past 4 EiB, which `has_room_for` tests. |

Each also takes `base: "https://…"` to resolve relative IRIs against. With no base, they're kept as written.

| Type | What it holds |
|-|-|
| `Statement` | `span`, with a `start` and an `end`, and `content`, which is `:facts(triples)`, `:prefix(name, namespace)`, `:base(iri)` or `:broken(problem)` |
| `Triple` | `subject` and `value`, which are Terms, the `property`'s IRI, and `origin`, with a Position for each of the three. It prints as N-Triples |
| `Term` | `:iri(text)`, `:blank(:written(label))`, `:blank(:generated(number))` or `:literal(literal)` |
| `Literal` | `value` as text, the `datatype`'s IRI, and an optional `language` |
| `Position` | `offset` in bytes from 0, and `line` and `column` from 1. A column is one code point |
| `Problem` | `position`, and a `reason` such as `:unknown_prefix(name)` or `:expected(:value)` |

A blank's name only has a meaning within its document, so keep the blanks of different documents apart if you merge them. Generated ones print as `_:_1`, `_:_2` and so on, and a written label that starts with an underscore prints with one more.

There's no other limit on size or depth. A Reader holds the unread input, the prefixes, and one statement's tokens and triples, each with its names in full. So a statement can take over 500 times the memory of its text, and far more if it repeats a very long prefix or subject: one of 160 KB took 3 GB. Limiting the input's size isn't enough for a document that you don't trust. Read it inside `tasks.isolated(limits: tasks.Limits { cpu: :total(2s), memory: 64 << 20 }, …)`, with limits that suit you.

## The demo
demo/main.stet streams Turtle from standard input to N-Triples. On a 90 MB catalog it wrote 5 million triples in 3 seconds, using 14 MB.

    stet build demo/main.stet -o tmp/demo
    tmp/demo < demo/catalog.ttl

## What's proved
These hold for every document, however it's cut into chunks. rules/ defines most of the claims' terms, apart from the code that they judge.

- **Periods.** A period is free if it's outside every number, name, string, IRI and comment, taking the longest number or name that Turtle allows, and broken ones as NOTES.md says. Each statement ends at the first free period after the statement before it, and no free period is skipped. The only ones that end anywhere else start with `PREFIX` or `BASE`, or have no free period left. A good `PREFIX` or `BASE` ends at its IRI. Where a broken one ends before that period is only tested.
- **Broken statements.** A statement with a token that's found to be malformed, an undeclared prefix or no period gives no triples. A broken statement, whose type has no place for triples, leaves the prefixes, the base and the numbering of anonymous things as they were. Finding the mistakes inside a string or an IRI, and those in the order of tokens, is only tested.
- **Declarations.** A reader starts with no prefixes. A statement is reported as a declaration exactly when its tokens make one and its IRI can be resolved, to an absolute one for a base. It's reported with the prefix and the IRI that were written, and changes just that prefix, or just the base. No other statement changes them.
- **Names.** Each IRI and label in a triple is the one that's written at its origin, and a prefixed name has its prefix's latest namespace. That goes for a datatype after `^^` too. The exceptions are `rdf:type` for `a`, and a list's own `first`, `rest` and `nil`. Decoding the escapes in an IRI or a string, telling whether an IRI is relative, and resolving one against the base, are only tested.
- **Literals.** Each literal in a triple has the value and the language tag that are written at its origin. Its datatype is the one that's written, or else the standard one for such a string, number or boolean. That leaves out the value of a string that has an escape.
- **Anonymous things.** No two brackets or list cells share a generated number, in one statement or in two. Different blanks never get the same label, whether they were written or generated.
- **No crash.** No input makes `parse`, `read` or a Reader panic or run forever, though they can run out of memory. `push` checks its own two conditions on every call. Stet doesn't take a package's word for this, so to prove it of your program, put `claim never panics` on your function that calls the package. A file's `must not panic` line won't do that.

## What's only tested
- That a good statement is accepted, and gives all of its triples with the right parts together. The proofs above would allow one to be refused, or a token or a triple to be left out.
- Lines and columns, the origins of a list's cells and of its `first`, `rest` and `nil`, each problem's reason and position, printing, and that `parse` collects what `read` gives.
- That a statement is given as soon as it's whole, and that chunk boundaries change nothing else.

Besides examples, generated documents are compared with a model, down to each line, column and problem. They have bases, planted mistakes, broken declarations, unclosed strings and IRIs, and ends that are cut off. Relative IRIs are compared with a model of RFC 3986. test/large.stet checks that very long and very deep input is read quickly. test/import.sh adds the package to a new program, and runs the example above there. The W3C's test suite hasn't been run.

NOTES.md says how unclear cases were decided.
