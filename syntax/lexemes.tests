fn first_of(text: Str) -> Text { first_in(text, :turtle) }

fn first_in_trig(text: Str) -> Text { first_in(text, :trig) }

fn first_in(text: Str, format: Format) -> Text {
  :found(lexeme) = find(text, 0, true, format) else panic("a final search always ends")
  "{if lexeme.is_closed { "" } else { "unclosed " }}{lexeme.shape.name} {text[..lexeme.size]}"
}

test first_of {
  " \t\nx"              => "white_space  \t\n"
  "# a. b\nx"           => "comment # a. b"
  ";;"                  => "mark ;"
  ".x"                  => "mark ."
  ".5."                 => "word .5."
  "ex:a.b. x"           => "word ex:a.b."
  `ex:a\#\,b#c`         => `word ex:a\#\,b`
  `ex:a\ b`             => `word ex:a\`
  "<a. #b>."            => "iri <a. #b>"
  `"a. \" 'b'".`        => `string "a. \" 'b'"`
  `'a\\'b`              => `string 'a\\'`
  `""`                  => `string ""`
  "'''a\n''.\"\"\"''''" => "long_string '''a\n''.\"\"\"'''"
  `"""a\"""" x`         => `long_string """a\""""`
}

test "an unclosed string or IRI ends with its line" {
  expect first_of("\"a. b.\nc\"") == "unclosed string \"a. b."
  expect first_of("\"a\\\nc\"") == "unclosed string \"a\\"
  expect first_of("<a.b\r>") == "unclosed iri <a.b"
  expect first_of("'''a .\nb .") == "unclosed long_string '''a .\nb ."
}

test "an unclosed string leaves out a period that stands alone at the end of its line" {
  expect first_of("\"a . b . \nc") == "unclosed string \"a . b "
  expect first_of("\".\n") == "unclosed string \""
  expect first_of("<a\t.") == "unclosed iri <a\t"
}

test first_in_trig {
  `{a`     => `mark {`
  `}}`     => `mark }`
  `ex:a.{` => "word ex:a."
  `ex:a\}` => `word ex:a\`
  `# {`    => `comment # {`
  `<a { >` => `iri <a { >`
  `"\} {"` => `string "\} {"`
  `<a { `  => "unclosed iri <a "
  `"a . }` => `unclosed string "a . `
  `"}`     => `unclosed string "`
  `"a } .` => `unclosed string "a } `
  `<a{`    => `unclosed iri <a{`
  `"a }}`  => `unclosed string "a }}`
  `"""a }` => `unclosed long_string """a }`
}

test "a brace is nothing special outside TriG" {
  format: Format = each(:turtle, :nquads)
  expect first_in(`{a.} b`, format) == `word {a.}`
  expect first_in(`"a }`, format) == `unclosed string "a }`
}

test "a search waits for what it can't know yet, and says where to go on" {
  expect find(each(".", `"`, `""`, "''"), 0, false, :turtle) == :needs_more(0)
  expect find("ex:a", 0, false, :turtle) == :needs_more(4)
  expect find(`"ab\`, 0, false, :turtle) == :needs_more(3)
  expect find(`"""ab""`, 0, false, :turtle) == :needs_more(5)
  expect find(`"""ab"""`, 5, false, :turtle) == :found(Lexeme { shape: :long_string, size: 8 })
}
