# Notes

## Open questions
SPEC.md is a brief, so these were decided without the owner.
- **Should one statement's size be limited?** It isn't, so a hostile document can use up a program's memory: 160 KB that repeats a long subject takes 3 GB, and twice the text takes four times that. Time grows in the same way under a very long base. README.md says how a caller can guard against it. The alternative is an optional limit, past which a statement is broken.
- **Which syntax?** The brief describes Turtle without naming it. The package reads RDF 1.1 Turtle, and so N-Triples too. RDF 1.2's additions are broken statements, and so are TriG's braces. But a graph isn't skipped as a whole: `<g> { A . B . } C .` gives B's facts with no graph, and loses A and C.
- **Is a relative name such as `<alice>` an error when there's no base?** No: it's kept as written, which loses nothing. With a base, it's resolved.
- **Where does a broken statement end?** At its first period that isn't in a number, name, string or comment, even inside an open bracket. So a statement that lacks its period takes the next one with it, and the reported span covers both. And what follows a stray period is read afresh, so `<s> <p> [ <q> <r> . <a> <b> <c> . ] .` gives `<a> <b> <c>` between two problems. Waiting for the bracket to close would let one forgotten `]` take the rest of the input.
- **Where does a string or `<name>` end if it isn't closed on its line?** At the end of that line. Its periods end nothing, except one that stands alone at the very end, as in `:a :b "oops .`, since otherwise each forgotten quote would cost the next statement too. The lines after it are read as statements, even if they were meant to be in the string. A `"""` that's never closed takes the rest of the input.
- **Is `<s> a1 .` a typo, or `<s> a 1 .`?** A typo, though Turtle's grammar allows it. A keyword has to be set apart from a name or number after it, so `(true1)` and `(true.5)` are broken too. In `true.PREFIX` and `true.BASE`, the period ends the statement.
- **Does a broken redeclaration cancel a prefix?** No: it changes nothing, so the earlier meaning stays.

## Rules that must always hold
1. A broken statement gives me no triples at all, and changes nothing about how the rest is read.
2. After a broken statement I'm told where it was, and I still get the statements that follow.
3. Two anonymous things never get the same name, and never get a name that I wrote.
4. A prefix applies only after its declaration, and means what its latest declaration says.
5. A period inside a number, name or string never ends a statement.
6. A good statement gives me exactly the facts that it abbreviates, each with the places where it was written.
7. No input crashes the reader while there's memory for it, and how I cut the input into chunks makes no difference.

## Other rules
- A broken `PREFIX` or `BASE`, which has no period, ends with the line of its last good token, or at a period if that comes first. A period that's the very next token is its own, even on a later line.
- A broken statement reports only its first problem. A period by itself, as after `PREFIX e: <x>`, is a broken statement.
- A run of characters with a mistake anywhere in it, such as `ex:a./b`, is one broken name, and only a period at its very end can end the statement.
- Three quotes always open a long string. An escape has to name a whole character, so a surrogate pair such as `\uD83D\uDE00` breaks its statement.
- Triples come in the order that their values were written, so a link to a bracket or a list comes before what's inside it. Repeated facts are kept.
- Absolute IRIs, numbers and language tags keep their spelling. A literal isn't checked against its datatype.
- An IRI can't hold a space, a backtick or any of `<>"{}|^\`, even as an escape. Its host and port aren't checked.
- A relative IRI is resolved as in RFC 3986, and each part keeps its spelling. Under a base, it breaks its statement if it has a colon before any `/`, `?` or `#`, as `<my_app:a>` does, or if the result would have no host and a path that starts with `//`. So does a relative `@base` with no base before it.
- Bytes that aren't UTF-8 break their statement, but are ignored in a comment. Those from 0x80 to 0xBF take up no column. A leading byte order mark is skipped. A line ends at LF, CR or CR LF.
- A document can't be larger than 4 EiB, so that its positions fit in an Int.
