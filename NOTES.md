# Notes

## Open questions
- **Should a string's control characters from U+0080 to U+009F print as escapes too?** They print raw, which is valid N-Triples. The rule against raw control characters is taken to mean ASCII's, since escaping more would change what's printed today.

## Rules that must always hold
1. A broken statement gives me no triples at all, and changes nothing about how the rest is read.
2. After a broken statement I'm told where it was, and I still get the statements that follow.
3. Two anonymous things never get the same name, and never get a name that I wrote.
4. A prefix applies only after its declaration, and means what its latest declaration says.
5. A period inside a number, name or string never ends a statement.
6. A good statement gives me exactly the facts that it abbreviates, each with the places where it was written.
7. No input crashes the reader while there's memory for it, and how I cut the input into chunks makes no difference.
8. With a limit, I never get a statement whose facts add up to more than it, and the declarations in force never grow past it.
9. If nothing in my document is too large, I get exactly what I'd get with no limit.
10. A statement that's too large gives no triples, and changes nothing about how the rest is read.

## Other rules
### The limit
- `read`, `parse` and `Reader.new` take an optional limit, a number of bytes from 0 up. It saves the memory, and doesn't just withhold the answer.
- An IRI's size is its bytes of UTF-8, in full, with escapes decoded. A written blank's is that of its label, without `_:`, and a generated blank's is 0. A literal's is the sum of those of its value, its datatype's IRI (written or not) and its language tag.
- A statement of facts is too large if the subjects, properties and values of all its triples add up to more than the limit. Its problem is at the origin of the value of the first triple that takes the sum past the limit. Each statement starts from 0.
- A declaration is too large if, with it in force, all the prefixes (without their colons), their namespaces and the base would add up to more than the limit. What it replaces isn't counted. A base that the caller gave is counted, but is never refused itself. The problem is at the declaration's IRI.
- A statement that's too large is broken, with a reason of its own that gives the limit. If it has a mistake too, the problem is whichever comes first, and the mistake if they're at the same place.

### Syntax and broken statements
- The package reads RDF 1.1 Turtle, and so N-Triples too. RDF 1.2's additions are broken statements, and so are TriG's braces. But a graph isn't skipped as a whole: `<g> { A . B . } C .` gives B's facts with no graph, and loses A and C.
- A broken statement ends at its first period that isn't in a number, name, string or comment, even inside an open bracket. So a statement that lacks its period takes the next one with it, and the reported span covers both. What follows a stray period is read afresh, so `<s> <p> [ <q> <r> . <a> <b> <c> . ] .` gives `<a> <b> <c>` between two problems.
- A string or `<name>` that isn't closed on its line ends with that line. Its periods end nothing, except one that stands alone at the very end, as in `:a :b "oops .`. The lines after it are read as statements, even if they were meant to be in the string. A `"""` that's never closed takes the rest of the input.
- A keyword has to be set apart from a name or number after it, so `<s> a1 .`, `(true1)` and `(true.5)` are typos, though Turtle's grammar allows them. In `true.PREFIX` and `true.BASE`, the period ends the statement.
- A broken redeclaration changes nothing, so the earlier meaning stays.
- Only the keywords `PREFIX` and `BASE` start a statement that ends without a period. A name such as `base:s` doesn't.
- A broken `PREFIX` or `BASE`, which has no period, ends with the line of its last good token, or at a period if that comes first. A period that's the very next token is its own, even on a later line.
- A broken statement reports only its first problem. A period by itself, as after `PREFIX e: <x>`, is a broken statement.
- A run of characters with a mistake anywhere in it, such as `ex:a./b`, is one broken name, and only a period at its very end can end the statement.
- Three quotes always open a long string. An escape has to name a whole character, so a surrogate pair such as `\uD83D\uDE00` breaks its statement.

### Triples, names and positions
- Triples come in the order that their values were written, so a link to a bracket or a list comes before what's inside it. Repeated facts are kept.
- Absolute IRIs, numbers and language tags keep their spelling. A literal isn't checked against its datatype.
- An IRI can't hold a space, a backtick or any of `<>"{}|^\`, even as an escape. Its host and port aren't checked.
- A relative IRI such as `<alice>` is kept as written if there's no base.
- With a base, a relative IRI is resolved as in RFC 3986, and each part keeps its spelling. It breaks its statement if it has a colon before any `/`, `?` or `#`, as `<my_app:a>` does, or if the result would have no host and a path that starts with `//`. So does a relative `@base` with no base before it.
- A printed triple has no raw ASCII control character in a string, and that includes DEL.
- Bytes that aren't UTF-8 break their statement, but are ignored in a comment. Those from 0x80 to 0xBF take up no column. A leading byte order mark is skipped. A line ends at LF, CR or CR LF.
- A document can't be larger than 4 EiB, so that its positions fit in an Int.
