fn kinds(word: Str, format: Format = :turtle) -> List<Kind> {
  pieces = split(word, format)
  expect pieces.sum(piece => piece.size) == word.size
  pieces.map(piece => piece.kind)
}

test "a period is a number's only if digits or an exponent follow it" {
  expect kinds("-5") == [:number("-5", :integer)]
  expect kinds("5.") == [:number("5", :integer), :period]
  expect kinds("+1.50.") == [:number("+1.50", :decimal), :period]
  expect kinds("-.5") == [:number("-.5", :decimal)]
  expect kinds("1.e3") == [:number("1.e3", :double)]
  expect kinds(".5E-3.") == [:number(".5E-3", :double), :period]
  expect kinds("1e+3") == [:number("1e+3", :double)]
  expect kinds("1.ex:a") == [:number("1", :integer), :period, :prefixed("ex", "a")]
}

test "a name keeps the periods inside it, but not those at its end" {
  expect kinds("e.x:a..b.") == [:prefixed("e.x", "a..b"), :period]
  expect kinds("_:a.b..") == [:label("a.b"), :period, :period]
  expect kinds(`ex:a\.`) == [:prefixed("ex", "a.")]
  expect kinds("ex:.") == [:prefixed("ex", ""), :period]
  expect kinds("true.x:a") == [:prefixed("true.x", "a")]
}

test "a local name may have digits, colons and escapes" {
  expect kinds(":") == [:prefixed("", "")]
  expect kinds(":1:é-·") == [:prefixed("", "1:é-·")]
  expect kinds(`ex:%2F\#\%`) == [:prefixed("ex", "%2F#%")]
  expect kinds("_:0_") == [:label("0_")]
}

test "keywords, tags and carets" {
  expect kinds("a") == [:keyword_a]
  expect kinds("a:") == [:prefixed("a", "")]
  expect kinds("false.") == [:boolean(false), :period]
  expect kinds("PreFix") == [:keyword_prefix]
  expect kinds("base") == [:keyword_base]
  expect kinds("@de-CH-1996.") == [:at_word("de-CH-1996"), :period]
  expect kinds("@prefix:") == [:at_word("prefix"), :prefixed("", "")]
  expect kinds("^^xsd:int") == [:carets, :prefixed("xsd", "int")]
}

test "GRAPH is a keyword like PREFIX, but only in TriG" {
  expect kinds(each("GRAPH", "gRaph"), :trig) == [:keyword_graph]
  expect kinds("true.GRAPH", :trig) == [:boolean(true), :period, :keyword_graph]
  expect kinds("graph:g", :trig) == [:prefixed("graph", "g")]
  expect kinds("graph1", :trig) == [:invalid(:bad_word)]
  expect kinds(each("GRAPH", "true.GRAPH", "1.graph"), each(:turtle, :nquads))
    == [:invalid(:bad_word)]
}

test "a word with any mistake is one broken token, with its periods" {
  word = each(
    "A",
    "TRUE",
    "a.b",
    "1.x",
    "1e",
    "+",
    "-.e1",
    "ex:a./b",
    "http://x.org/a.b",
    "ex.:a",
    "_x:a",
    "-x:a",
    "ex:-a",
    "ex:a%2",
    "ex:%zz.b",
    `ex:a\q.b`,
    `ex:\u0041`,
    `?\.`,
    "_:",
    "_:-a",
    "@",
    "@1",
    "@en-",
    "^",
    ":a×b",
  )

  expect kinds(word) == [:invalid(:bad_word)]
}

test "a period at the end of a broken word still ends the statement" {
  expect kinds("oops.") == [:invalid(:bad_word), :period]
  expect split([0xff, '.'], :turtle).map(piece => piece.kind) == [:invalid(:invalid_utf8), :period]
}
