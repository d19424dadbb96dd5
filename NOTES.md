# Notes

## Open questions
None.

## Rules that must always hold
1. A broken statement gives me no triples at all, whether it has a mistake or is too large. Apart from its braces in TriG, it changes nothing about how the rest is read.
2. After a broken statement I'm told where it was, and I still get the statements that follow.
3. Two anonymous things never print alike or compare equal, if they're in one document or were read with different stems. Nor does one print like a label that I wrote, or compare equal to it, if they're in one document or in two that each have a stem.
4. A prefix applies only after its declaration, and means what its latest declaration says.
5. A period inside a number, name or string never ends a statement.
6. A good statement gives me exactly the facts that it abbreviates, each with the places where it was written.
7. No input crashes the reader while there's memory for it, and how I cut the input into chunks makes no difference.
8. With a limit, I never get a statement whose facts add up to more than it, and the declarations in force never grow past it. If nothing is too large, I get exactly what I'd get with no limit.
9. In TriG, only the braces that count decide a fact's graph, and if a broken statement ends with `{`, no fact comes from inside it.
10. In N-Quads, only its own line decides a fact and its graph. No line changes how another is read, apart from its positions.
11. A good Turtle document gives me the same facts when I read it as TriG. Good TriG, printed and read back as N-Quads, gives the same facts in the same graphs, apart from the blanks' labels.
12. Two facts' graphs compare equal just when they have the same name, or are both the default graph.

## Other rules
### The limit
- Sizes are in bytes of UTF-8, with escapes decoded. A label counts without its `_:`, and a prefix without its colon. A literal's datatype counts whether or not it's written.
- The problem of a statement of facts that's too large is at the origin of the value of the first triple that takes the sum past the limit.
- A declaration is judged by what would be in force with it, so what it replaces isn't counted. If it's too large, the problem is at its IRI.
- If a statement is too large and has a mistake too, the problem is whichever comes first, and the mistake if they're at the same place. In N-Quads, a graph name that's itself the mistake counts as 0.

### The stem
- Given a bad stem, the demo reads nothing, says what a stem has to be, and exits with code 2.
- A stem could generate `_:cat_7` and `_:dog_7`, so with any stem those labels get an underscore. It couldn't generate `_:cat_0`, `_:cat_07`, `_:a_b_7` or a number that's past the largest Int.

### Syntax and broken statements
- Each format is that of RDF 1.1. The rules here hold in all three, except as README.md and the sections on TriG and N-Quads say.
- RDF 1.2's additions are broken statements, and so are braces in Turtle.
- A statement that lacks its period takes the next one with it, and the reported span covers both.
- A string or `<name>` that isn't closed on its line ends with that line. Its periods end nothing, except one that stands alone at the very end, as in `:a :b "oops .`. A `"""` that's never closed takes the rest of the input.
- A keyword has to be set apart from a name or number after it, so `<s> a1 .`, `(true1)` and `(true.5)` are typos, though Turtle's grammar allows them. In `true.PREFIX` and `true.BASE`, the period ends the statement.
- Only the keywords `PREFIX` and `BASE` start a statement that ends without a period. A name such as `base:s` doesn't.
- A broken `PREFIX` or `BASE`, which has no period, ends with the line of its last good token, or at a period if that comes first. A period that's the very next token is its own, even on a later line.
- A broken statement reports only its first problem. A period by itself, as after `PREFIX e: <x>`, is a broken statement.
- A run of characters with a mistake anywhere in it, such as `ex:a./b`, is one broken name, and only a period at its very end can end the statement.
- Three quotes always open a long string. An escape has to name a whole character, so a surrogate pair such as `\uD83D\uDE00` breaks its statement.

### TriG
- A graph opens with `name {`, `GRAPH name {`, or `{` alone for the default graph. A name is an IRI, a prefixed name, a label or `[]`, which is numbered with the other anonymous things.
- `GRAPH` is a keyword like `PREFIX`: its case doesn't matter, and the period in `true.GRAPH` ends a statement. But a broken `GRAPH` doesn't end with its line, since that could part it from its `{`.
- A brace ends a statement even inside a bracket, or after a backslash in a name. In a string or IRI left unclosed on its line, one counts only if it stands alone at the very end, as a period does.
- A declaration or an opening inside a graph is broken. Its problem is at the first token that a statement of facts couldn't have.
- Braces pair up, even in broken statements. After a broken statement that ends with `{`, each statement up to and including the matching `}` has its problem at its first token. Then reading goes on in whatever graph it was in before.
- The empty statement that reports an unmatched `{` is at the input's very end, after any white space and comments.

### N-Quads
- A CR ends a line with no wait for an LF. A line with only white space or a comment gives nothing.
- IRIs, labels and strings are read as in Turtle, with any base that the caller gave, but even a string in three quotes ends with its line.
- A line that stops too soon has its problem at the end of its last token.
- If a token follows the period, the line's problem is at that token, unless there's an earlier one. The reason is that token's own mistake, or else that the end of the line was expected.
- A leading byte order mark comes before the first line. One at the start of a later line breaks that line.
- Declarations, prefixed names, `a`, bare numbers and booleans, brackets, lists, braces, `;` and `,` break their statement. A prefixed name is reported as undeclared.

### Triples, names and positions
- A blank's label means the same throughout the document, in every graph and as a graph's name.
- Triples come in the order that their values were written, so a link to a bracket or a list comes before what's inside it.
- Absolute IRIs, numbers and language tags keep their spelling. A literal isn't checked against its datatype.
- An IRI can't hold a space, a backtick or any of `<>"{}|^\`, even as an escape. Its host and port aren't checked.
- With a base, a relative IRI is resolved as in RFC 3986, and each part keeps its spelling. It breaks its statement if it has a colon before any `/`, `?` or `#`, as `<my_app:a>` does, or if the result would have no host and a path that starts with `//`. So does a relative `@base` with no base before it.
- A printed triple has no raw ASCII control character in a string, and that includes DEL. U+0080 to U+009F print raw.
- Bytes that aren't UTF-8 break their statement, but are ignored in a comment. Those from 0x80 to 0xBF take up no column. A leading byte order mark is skipped. A line ends at LF, CR or CR LF.
