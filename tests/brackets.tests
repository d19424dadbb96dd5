import triples
import ./helpers { outline }

test "brackets describe an unnamed thing in place" {
  expect outline("<s> <p> [ <q> [], [ <r> <a> ; ] ; <t> <b> ], <c> .") == [
    "<s> <p> _:_1",
    "_:_1 <q> _:_2",
    "_:_1 <q> _:_3",
    "_:_3 <r> <a>",
    "_:_1 <t> <b>",
    "<s> <p> <c>",
  ]
}

test "brackets can be a subject, or a whole statement" {
  expect outline("[ <p> <a> ] <q> <b> . [ <p> <c> ] . [ # empty\n] <p> <d> .")
    == ["_:_1 <p> <a>", "_:_1 <q> <b>", "_:_2 <p> <c>", "_:_3 <p> <d>"]
}

test "a list becomes a chain of cells" {
  expect outline("(<a> (<b>) ()) <p> () .") == [
    "_:_1 <rdf:first> <a>",
    "_:_1 <rdf:rest> _:_2",
    "_:_2 <rdf:first> _:_3",
    "_:_3 <rdf:first> <b>",
    "_:_3 <rdf:rest> <rdf:nil>",
    "_:_2 <rdf:rest> _:_4",
    "_:_4 <rdf:first> <rdf:nil>",
    "_:_4 <rdf:rest> <rdf:nil>",
    "_:_1 <p> <rdf:nil>",
  ]
}

test "generated names differ from labels written before or after them" {
  expect outline("_:_1 <p> [] . [] <p> _:_2, _:_1 .")
    == ["_:__1 <p> _:_1", "_:_2 <p> _:__2", "_:_2 <p> _:__1"]
}

test "a broken statement gives none of its inner triples, and uses up no names" {
  expect outline("<s> <p> [ <q> (1 2) ] ! . [] <p> <o> .")
    == ["! 1:23: this isn't a name, a number or a keyword", "_:_1 <p> <o>"]
}

test "the triples of brackets and lists have positions too" {
  origins = triples.parse("[ <p> ( 1 2 ) ] .").map(triple => triple.origin)
  expect origins.map(at => (at.subject.column, at.property.column, at.value.column))
    == [(1, 3, 7), (7, 9, 9), (7, 11, 11), (11, 11, 11), (11, 13, 13)]
}
