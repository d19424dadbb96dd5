import triples { Limit }
import ./helpers { outline, outline_in_one_chunk }

fn too_large(at: Str, limit: Limit) -> Text { "! {at}: this goes past the {limit}-byte limit" }

test "each statement's triples may add up to the limit, and no more" {
  document = "@prefix : <x:> . :s :p :a, :b . :t :p :c ."
  expect outline(document, limit: 18)
    == ["<x:s> <x:p> <x:a>", "<x:s> <x:p> <x:b>", "<x:t> <x:p> <x:c>"]
  expect outline(document, limit: 17) == [too_large("1:28", 17), "<x:t> <x:p> <x:c>"]
  expect triples.parse(document, limit: 17) fails problem
    and problem.reason == :too_large(17)
    and "{problem.position}" == "1:28"
}

// Returns the least limit that accepts a statement, and where it's too large with one less.
fn size_and_place(statement: Str) -> (Int, Text) {
  var limit: Limit = 0, place = ""
  loop {
    facts = triples.parse(statement, limit: limit) catch problem {
      expect problem.reason == :too_large(limit)
      place = "{problem.position}"
      limit += 1
      continue
    }

    expect facts == triples.parse(statement)
    return (limit, place)
  }
}

test size_and_place {
  `<s> <p> "é"@en .`       => (59, "1:9")
  "<s> <p> ( <a> ) ."      => (144, "1:15")
  `<\u00e9> <p> <é> .`     => (5, "1:14")
  `<s> <p> "\n"^^<t> .`    => (4, "1:9")
  "<s> <p> '' ."           => (41, "1:9")
  "<s> <p> 1.50 ."         => (46, "1:9")
  "<s> a <o> ."            => (49, "1:7")
  "_:_s <p> _:o ; <q> []." => (7, "1:20")
  "[] <> [], <> ."         => (0, "")
}

test "a statement that's too large uses up no names" {
  expect outline("[] <p> [ <q> <oooooo> ] . [] <p> _:ab .", limit: 7)
    == [too_large("1:14", 7), "_:_1 <p> _:ab"]
}

test "only a statement's first problem is reported" {
  expect outline("<s> <p> <o>, <o>, u:x .", limit: 3) == [too_large("1:14", 3)]
  expect outline("<s> <p> u:x, <o>, <o> .", limit: 3)
    == ["! 1:9: the prefix 'u:' hasn't been declared"]
}

test "a mistake in place of a list's next item comes before the link to it" {
  statement = "<s> <p> ( <a> {each(".", ", <b> ) .", "oops ) .", "u:x ) .", "")}"
  expect outline(statement, limit: 51) == outline(statement)
}

test "the link to a list's next item comes before what's wrong later in that item" {
  item = each("<b>", "[ ! ]", "''^^u:t")
  expect outline("<s> <p> ( <a> {item} ) .", limit: 51) == [too_large("1:15", 51)]
}

test "the declarations in force may add up to the limit, without what each replaces" {
  document = """
    PREFIX a: <x:1234>
    PREFIX b: <x:1>
    PREFIX a: <x:>
    PREFIX b: <x:1>
    BASE <x:/>
    BASE <abc>
    <s> a: b: .
    """

  expect outline(document, limit: 10)
    == [too_large("2:11", 10), too_large("6:6", 10), "<x:/s> <x:> <x:1>"]
}

test "a redeclaration that's too large leaves the earlier meaning" {
  expect outline("@prefix é: <x:> . @prefix é: <y:abc> . é: é: é: .", limit: 6)
    == [too_large("1:30", 6), "<x:> <x:> <x:>"]
}

test "a declaration with no period takes up no room, and its size is its first problem" {
  expect outline("@prefix a: <x:1> ; . @base <x:1> ; . PREFIX b: <x:1>", limit: 4)
    == ["! 1:18: expected '.'", "! 1:34: expected '.'"]
  expect outline("@prefix a: <x:12> ; . @base <x:123> ; .", limit: 4)
    == [too_large("1:12", 4), too_large("1:29", 4)]
}

test "a base that the caller gave is counted, but isn't refused itself" {
  expect outline("PREFIX : <y:> PREFIX a: <y:>", base: "x:/abc", limit: 8) == [too_large("1:25", 8)]
  expect outline("</> <y:> [] . PREFIX : <y:> BASE <> BASE </> PREFIX : <y:>", "x:/abc", limit: 5)
    == ["<x:/> <y:> _:_1", too_large("1:24", 5), too_large("1:34", 5)]
}

test "a limit can be any number from 0 up" {
  expect Limit.of(-1) is none
  expect outline("PREFIX : <x:> :s :p :o .", limit: Int.max_value()) == ["<x:s> <x:p> <x:o>"]
}

test "a long subject counts once for each of its values" {
  start = "<{"a".repeat(40_000)}> <p> "
  document = "{start}1{", 1".repeat(19_999)} . <s> <p> <o> ."
  column_of_25th = start.size + 24 * "1, ".size + 1
  expect outline_in_one_chunk(document, limit: 1_000_000)
    == [too_large("1:{column_of_25th}", 1_000_000), "<s> <p> <o>"]
}
