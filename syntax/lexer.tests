fn tokens_in_chunks(input: [u8], chunk_size: Size, format: Format) -> List<Token> {
  var lexer = Lexer.new(format), found = List<Token>()
  for chunk in input.chunks(chunk_size) {
    lexer.push(chunk)
    while lexer.next() is some(token) { found.push(token) }
  }

  lexer.finish()
  while lexer.next() is some(token) { found.push(token) }
  found
}

fn tokens_of(input: [u8], format: Format = :turtle) -> List<Token> {
  tokens_in_chunks(input, input.size + 1, format)
}

fn kinds(input: [u8]) -> List<Kind> { tokens_of(input).map(token => token.kind) }

test "each kind of lexeme becomes its token" {
  expect kinds("<a> # x\n'b'\"\"\"c\n\"\"\"1.")
    == [:iri("a"), :string("b"), :string("c\n"), :number("1", :integer), :period]

  expect kinds("[](),;")
    == [:open_bracket, :close_bracket, :open_list, :close_list, :comma, :semicolon]
}

test "TriG has three more tokens" {
  expect tokens_of(`graph{1.}`, :trig).map(token => token.kind)
    == [:keyword_graph, :open_brace, :number("1", :integer), :period, :close_brace]
}

test "what's wrong becomes a token, and reading goes on" {
  expect kinds("<a b> '\\q' <c\n'd\n,") == [
    :invalid(:bad_iri),
    :invalid(:bad_escape),
    :invalid(:unclosed_iri),
    :invalid(:unclosed_string),
    :comma,
  ]
}

test "lines end at LF, CR and CR LF, and columns count characters" {
  found = tokens_of("\u{feff}'é😀' 1.\n,\r,\r\n\t'''\r\n''',")
  expect found.map(token => "{token.span.start}-{token.span.end}").join(" ")
    == "1:1-1:5 1:6-1:7 1:7-1:8 2:1-2:2 3:1-3:2 4:2-5:4 5:4-5:5"

  expect found.map(token => token.span.start.offset) == [3, 12, 13, 15, 17, 21, 29]
}

test "a document has room up to its last byte, which still has a position" {
  offset = max_document_size - 2
  var lexer = Lexer {
    format: :turtle,
    cursor: Cursor { position: Position { offset, line: offset + 1 } },
  }

  expect lexer.has_room_for("\n,") and not lexer.has_room_for("\n,,")
  lexer.push("\n,")
  expect lexer.has_room_for("") and not lexer.has_room_for(",")
  expect lexer.next()?.span.end == Position { offset: offset + 2, line: offset + 2, column: 2 }
}

const fragments = [
  "\"",
  "'",
  "\"\"\"",
  "'''",
  "\\",
  ".",
  " ",
  "\r",
  "\n",
  "#",
  "<",
  ">",
  "1",
  "e",
  ":",
  "é",
  ";",
  `{`,
  `}`,
  "\u{feff}",
]

type Fragment = Int where 0 <= it < fragments.size

test "where chunks end makes no difference" (picks: List<Fragment>) {
  text = picks.map(pick => fragments[pick]).join("")
  format = each(Format.all)
  for chunk_size in 1..5 {
    expect tokens_in_chunks(text, chunk_size, format) == tokens_of(text, format)
  }
}
