# triples

A Stet package that reads abbreviated facts as a flat stream of complete triples. The syntax is RDF 1.1 Turtle, which includes N-Triples. It expands prefixes, `;`, `,`, `[ … ]`, lists and literals, says where each part was written, and carries on after a broken statement.

Add it to a program with `stet add PATH/TO/THIS/FOLDER facts/triples`.

```
import facts/triples

const catalog = """
  @prefix : <https://example.org/> .
  :dune :title "Dune"@en ; :author [ :name "F. Herbert" ] .
  :emma :title "Emma" ; shop:price 4.50 .
  :ulysses :follows :dune .
  """

fn main() {
  for statement in triples.read(catalog) {
    match statement.content {
      :facts(facts) => for triple in facts { Console.print("{triple.origin.value} {triple}") }
      :prefix(_, _) | :base(_) => {}
      :broken(problem) => Console.print("{problem}")
    }
  }
}
```
```
2:14 <https://example.org/dune> <https://example.org/title> "Dune"@en .
2:34 <https://example.org/dune> <https://example.org/author> _:_1 .
2:42 _:_1 <https://example.org/name> "F. Herbert" .
3:23: the prefix 'shop:' hasn't been declared
4:19 <https://example.org/ulysses> <https://example.org/follows> <https://example.org/dune> .
```

| Call | What it does |
|-|-|
| `read(document)` | Gives each statement in turn, good or broken. |
| `parse(document)` | Returns all the triples, or fails with the first `Problem`. |
| `Reader.new()` | Reads input that arrives in chunks. `push` a chunk, and call `next` until it returns none. At the end, call `finish`, and then `next` in the same way. Pushing after `finish` panics, and so does pushing past 4 EiB, which `has_room_for` tests. |

Each also takes `base: "https://…"` to resolve relative IRIs against. With no base, they're kept as written.

| Type | What it holds |
|-|-|
| `Statement` | `span`, with a `start` and an `end`, and `content`, which is `:facts(triples)`, `:prefix(name, namespace)`, `:base(iri)` or `:broken(problem)` |
| `Triple` | `subject` and `value`, which are Terms, the `property`'s IRI, and `origin`, with a Position for each of the three. It prints as N-Triples |
| `Term` | `:iri(text)`, `:blank(:written(label))`, `:blank(:generated(number))` or `:literal(literal)` |
| `Literal` | `value` as text, the `datatype`'s IRI, and an optional `language` |
| `Position` | `offset` in bytes from 0, and `line` and `column` from 1. A column is one code point |
| `Problem` | `position`, and a `reason` such as `:unknown_prefix(name)` or `:expected(:value)` |

A blank's name only has a meaning within its document, so keep the blanks of different documents apart if you merge them. Generated ones print as `_:_1`, `_:_2` and so on, and a written label that starts with an underscore prints with one more.

There's no other limit on size or depth. A Reader holds the unread input and one statement's triples, each with its names in full. So a statement that repeats a very long prefix or subject takes far more memory than its text.

## The demo
demo/main.stet streams Turtle from standard input to N-Triples. On a 90 MB catalog it wrote 5 million triples in 3 seconds, using 14 MB.

    stet build demo/main.stet -o tmp/demo
    tmp/demo < demo/catalog.ttl

## What's proved
- A broken statement, whose type has no place for triples, leaves the prefixes, the base and the numbering of anonymous things as they were.
- Different blanks never get the same label, whether they were written or generated. Two statements never share a generated number, and each number that's generated is higher than those before it. That each bracket and list cell takes its own is only tested.
- A reader starts with no prefixes. Only a statement that's reported as a prefix's declaration changes them, and it changes just that one. Looking up a prefix fails exactly when it isn't declared, and otherwise uses its latest namespace. That each prefixed name goes through this lookup is only tested.
- No input makes `parse`, `read` or a Reader panic or run forever, though they can run out of memory.

## What's only tested
The grammar, the positions, where a statement ends (including that a period inside a number, name or string doesn't end it), and that chunk boundaries make no difference. Besides examples, generated documents with planted mistakes are compared with a model. test/large.stet checks that reading is quick on very long and very deep input. The W3C's test suite hasn't been run.

NOTES.md says how unclear cases were decided.
