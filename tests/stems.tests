import triples { Blank, Format, Graph, Origin, Stem, Term, Triple }
import ./helpers { outline }

test "anonymous things get the stem, and written labels don't" {
  document = "<s> <p> [ <q> [] ] . _:ann <p> [] ."
  expect outline(document, stem: "cat")
    == ["<s> <p> _:cat_1", "_:cat_1 <q> _:cat_2", "_:ann <p> _:cat_3"]
  expect outline(document) == ["<s> <p> _:_1", "_:_1 <q> _:_2", "_:ann <p> _:_3"]

  first = triples.parse(document, stem: "cat")[0]
  expect "{first.origin.value}" == "1:9" and "{first.value}" == "_:cat_1"
  expect first.value is :blank(blank) and "{blank}" == "_:cat_1" and blank.label() == "cat_1"
}

test "with no stem, a blank is the same case as ever, and prints as its name" {
  fact = triples.parse("[] <p> _:ann .")[0]
  expect fact.subject is :blank(made) and made == :generated(1) and "{made}" == "_:_1"
  expect fact.value is :blank(ann) and ann == :written("ann") and "{ann}" == "_:ann"
}

test "a list's cells get the stem" {
  expect outline("<s> <p> ( <x> <y> ) .", stem: "L") == [
    "<s> <p> _:L_1",
    "_:L_1 <rdf:first> <x>",
    "_:L_1 <rdf:rest> _:L_2",
    "_:L_2 <rdf:first> <y>",
    "_:L_2 <rdf:rest> <rdf:nil>",
  ]
}

test "an anonymous graph gets the stem, and N-Quads has nothing to give it to" {
  expect outline(`[] { [] <p> _:a } <g> { _:a <p> [] }`, format: :trig, stem: "g2")
    == [`_:g2_1 {`, "_:g2_2 <p> _:a _:g2_1", "}", `<g> {`, "_:a <p> _:g2_3 <g>", "}"]
  expect outline("_:a <p> <o> _:b .", format: :nquads, stem: "g2") == ["_:a <p> <o> _:b"]
}

test "a broken statement uses up none of a stem's names" {
  expect outline("[] <p> u:x . [] <p> <o> .", stem: "cat")
    == ["! 1:8: the prefix 'u:' hasn't been declared", "_:cat_1 <p> <o>"]
}

fn subject_with(stem: Stem?) -> Term { triples.parse("[] <p> <o> .", stem: stem)[0].subject }

test "different stems give different things, and the same stem gives the same" {
  stems: List<Stem?> = ["a", "A", "a1", none]
  subjects = stems.map(subject_with)
  expect subjects.map(subject => "{subject}") == ["_:a_1", "_:A_1", "_:a1_1", "_:_1"]
  expect subjects.all(subject => subjects.count(other => other == subject) == 1)
  expect subject_with("a") == subjects[0]
}

test "a stem doesn't count toward the limit" {
  stem = "a".repeat(32)
  expect outline("[] <p> [] .", limit: 1, stem: stem) == ["_:{stem}_1 <p> _:{stem}_2"]
  expect outline("[] <p> [] .", limit: 0, stem: stem) == ["! 1:8: this goes past the 0-byte limit"]
}

test "a stem is a letter and then letters and digits, up to 32 in all" {
  expect Stem.of(each("", "1a", "a_b", "_a", "a.b", "a b", "é", "aé", "a-b", "a".repeat(33)))
    is none
  expect ["a", "Z", "azAZ09", "a".repeat(32)].all(text => Stem.of(text) == text)
}

test "a label that the stem could generate is kept apart, before or after that's generated" {
  expect outline("_:cat_1 <p> [] . [] <p> _:cat_2, _:cat_1, _:_cat_1, _:cat_30 .", stem: "cat") == [
    "_:_cat_1 <p> _:cat_1",
    "_:cat_2 <p> _:_cat_2",
    "_:cat_2 <p> _:_cat_1",
    "_:cat_2 <p> _:__cat_1",
    "_:cat_2 <p> _:_cat_30",
  ]

  expect outline(`_:g_1 { [] <p> _:g_1 }`, format: :trig, stem: "g")
    == [`_:_g_1 {`, "_:g_1 <p> _:_g_1 _:_g_1", "}"]
}

test "such a label keeps its text, and counts toward the limit as it was written" {
  document = "_:cat_1 <p> [] ."
  expect triples.parse(document, stem: "cat")[0].subject is :blank(blank)
    and blank == :lookalike("cat_1")
    and blank.label() == "_cat_1"
    and "{blank}" == "_:_cat_1"
  expect outline(document, limit: 6, stem: "cat") == ["_:_cat_1 <p> _:cat_1"]
  expect outline(document, limit: 5, stem: "cat") == ["! 1:13: this goes past the 5-byte limit"]
}

test "a label that can't be generated is just what it is with no stem" {
  label = each(
    "cat",
    "cat_",
    "cat_0",
    "cat_01",
    "cat_-1",
    "cat_1a",
    "cat_1_1",
    "1a_1",
    "é_1",
    "a.b_1",
    "{"a".repeat(33)}_1",
    "_1",
    "cat_{"9".repeat(19)}",
  )
  document = "_:{label} <p> <o> ."
  expect triples.parse(document, stem: "cat") == triples.parse(document)
}

test "a label that another stem could generate is kept apart too, even in N-Quads" {
  label = each("cat_1", "cat1_1", "Cat_1", "dog_1", "{"a".repeat(32)}_{Int.max_value()}")
  expect outline("_:{label} <p> _:{label} _:{label} .", format: :nquads, stem: "cat")
    == ["_:_{label} <p> _:_{label} _:_{label}"]
}

test "with no stem, a label that looks as if it had one is left alone" {
  expect outline("_:cat_1 <p> [] .") == ["_:cat_1 <p> _:_1"]
  expect outline("_:cat_1 <p> <o> _:cat_2 .", format: :nquads) == ["_:cat_1 <p> <o> _:cat_2"]
}

test "an earlier merge's names stay apart from today's anonymous things" {
  document = `_:shop_1 <name> "Austen" .`
  format = each(Format.all)
  expect outline(document, format: format, stem: "lib") == [`_:_shop_1 <name> "Austen"`]

  written = triples.parse(document, format: format, stem: "lib")[0].subject
  anonymous = triples.parse(`[] <name> "Herbert" .`, stem: "shop")[0].subject
  expect written != anonymous and "{anonymous}" == "_:shop_1"
}

test "with a stem, just the labels that some stem could generate get an underscore" {
  document = "_:shop_1 <p> _:lib_2, _:_shop_1, _:shop_0, _:shop_01, _:a_b_1, _:ann, [] ."
  others = "_:__shop_1 _:shop_0 _:shop_01 _:a_b_1 _:ann"
  expect outline(document, stem: "lib")
    == "_:_lib_2 {others} _:lib_1".words().map(value => "_:_shop_1 <p> {value}")
  expect outline(document) == "_:lib_2 {others} _:_1".words().map(value => "_:shop_1 <p> {value}")
}

test "every blank prints alone just as it does in a fact" (blank: Blank, origin: Origin) {
  term = Term.blank(blank)
  graph = Frozen.of(Graph { name: term })
  fact = Triple { subject: term, property: "p", value: term, origin, graph }
  expect "{fact}" == "{blank} <p> {blank} {blank} ."
}
