# Reviews

## 2027-01-09, of commit 8f08eea
**No bug found.**

### What I tried
- 100,000 generated Turtle and TriG documents, with and without a stem, and two in five with one character changed. I compared them with a parser written from the W3C grammars and RFC 3986. Facts, names, and values' lines and columns agreed, except where NOTES.md departs from the grammar: keywords that aren't set apart, and three quotes. Chunks of 1, 3 and 7 bytes, and a generous limit, changed nothing.
- 20,000 more TriG documents under three limits. Each statement of facts was refused just when it was too large, and at the right value. Their printed facts read back the same as N-Quads.
- Odd stems on the demo's command line, labels that resemble generated names, the demo piped into itself, two files joined, UTF-16, and a folder as input.
- Sixteen kinds of long or deep input, each at two sizes, of up to 24 MB. The time grew in step with the size, and none took a second.

### For the owner to decide
README.md or NOTES.md allows each of these, but they could hurt a user. The worst is first.

1. **A broken graph name can still put facts in the default graph, if it hides the `{`.** Rule 11 says that it has one exception, and these aren't it. As TriG, each gives `<d> <e> <f> .` with no graph, between two problems:
   - `<http://e/g { <a> <b> <c> . <d> <e> <f> . }`, which lacks a `>`.
   - The same graph on several lines, if the first is `<http://e/g{` or `<http://e/g { # shelf`.
   - The same with the first line `ex:data#g1 {`, where the `#` starts a comment.

   Should rule 11 name this as a second exception, or should these facts be withheld?
2. **A merge can join two different things, with no problem reported.** `[] <name> "Herbert" .` with the stem `shop`, and `_:shop_1 <name> "Austen" .` with the stem `lib`, both print the subject `_:shop_1`. That's what happens if an earlier merge's output is merged again under a stem that it used.
3. **After a broken redeclaration, facts come with the old meaning.** Join `@prefix e: <a:> .` to a file that has a byte order mark and then `@prefix e: <b:> . e:s e:p 2 .` The mark breaks the second declaration, which is reported, and the fact comes as `<a:s> <a:p> …`. A broken second `@base` does the same.
4. **Text in a broken string can become facts.** The three lines `<s> <p> "line`, `. <x> <y> <z> .` and `end" .` give `<x> <y> <z>`. So does a later, good long string that holds that text, once an earlier `"""` is left unclosed.
5. **A long prefix costs time under a limit, as a long base does.** README.md names only the base. A 900 KB namespace and then `:a :a . ` 500,000 times is 4.9 MB, and took 26 s with a limit of 1,000,000. Within README.md's sample cap of 500 KB, it took 0.3 s.
6. **A bare `Blank` prints as `written("ann")` or `generated(1)`,** and one with a stem as `_:cat_1`. NOTES.md's reason is to keep the answers from before stems. But a program that imported the package then couldn't print a `Blank` at all, since the compiler refused it. So printing `_:ann` and `_:_1` would change nothing that worked for such a program.

### What's called proved
In throwaway copies, `stet prove` still passed with each of these slips. README.md now says that these jobs are only tested.
- Every declaration, and every other statement outside braces, is refused.
- A malformed token, or a language tag, is silently dropped.
- The malformed label `_:a!` is accepted.
- `parse` ignores its base, limit, format and stem.

## 2027-01-09, of commit dd66471
**No bug found.** This looked where the review above didn't, mostly from a program that adds the package.

### What I tried
- 40,000 documents in the three formats, many of them cut short or spliced with byte order marks, bad UTF-8, NULs, lone CRs, quotes and braces. Every span and origin had the right line and column for its offset. `parse` agreed with `read`. So did a Reader that was given small or empty chunks, or that took only one statement after each. In Turtle and N-Quads, blanking out the broken statements changed no other.
- The limit on declarations, and in N-Quads, on 20,000 documents each, against sums worked out from NOTES.md.
- Every relative IRI of up to five pieces from `/`, `.`, `..`, `é`, `?`, `#` and `%2e`, under eleven odd bases, against RFC 3986.
- Strings, names, comments and runs of punctuation of up to 12 MB, pushed a byte at a time, and a million `../`. The time grew in step with the size. Eleven hostile documents within README.md's sample caps took at most 1.1 s and 109 MB, and `tasks.isolated` stopped a slow read on time.
- A Reader copied inside a string, four documents read at once, terms as a Set's keys, a caller's `claim never panics`, and TriG inside a string.
- The demo with slow or closed input, a full disk, and 200,000 problems. With no stem, it printed the same as before stems, and as fast, for 400,000 books.

A caller builds for JavaScript, but I didn't run that build.

### For the owner to decide
These are besides the six above, which are still open. Each follows from README.md or NOTES.md, but could hurt a user. The worst is first.

1. **In N-Quads, a line that's cut off after its subject makes a false fact, with no problem reported.** The two lines `<s>` and `<a> <b> <c> .` give the subject `<s>`, the property `<a>` and the value `<b>`, in the graph `<c>`. The second line's own fact is lost, and `parse` can't refuse it. The W3C's grammar keeps a statement on one line. Should this one too?
2. **What comes before a stray period is given as a good statement.** README.md only warns of what follows one.
   - `PREFIX : <e:> :mac :maker :Apple_Inc. ; :year 1984 .` gives a fact about `<e:Apple_Inc>`, and then a problem.
   - As N-Quads, `<s> <p> <o> ./g .` gives its fact in the default graph, and then a problem. That's how Turtle's grammar splits it, but neither rule 11 nor the rule on "a run of characters with a mistake" allows for a broken name that starts with a period.
3. **Facts in the same graph can have graphs that compare unequal,** since a `Graph` includes where its name was written. For two lines of N-Quads in `<g>`, `group_by(t => t.graph)` gives two groups, and a graph that's opened twice in TriG is unequal too. Comparing `graph?.name` works. Likewise a repeated fact doesn't equal the first, so a Set of triples keeps both. README.md could say so.
4. **Facts can leave their graph in three more ways,** each with a problem reported.
   - TriG that's read in the default format, Turtle: `<drafts> { <a> <p> <x> . <b> <p> <y> . <c> <p> <z> . }` gives the last two facts with no graph.
   - A template's unfilled name, as TriG: `PREFIX : <e:> :{id} { <a> <b> <c> }` gives its fact in the default graph.
   - A missing `}`: `<g> { <a> <p> 1 . <h> { <b> <p> 2 } <c> <p> 3 .` loses the fact in `<h>`, and puts the last in `<g>`.
