import ./helpers { outline }

const declarations = "PREFIX : <x:/> PREFIX e: <y:/>"

const values = ["<o>", "1", "1.5", "1e3", "true", "false", "''", "''@en", "''^^<t>", "[]", "()"]
const named_values = ["e:", "e:o", `e:o\.`, "_:o", "''^^e:t"]

const starts = ["<s> a 1 .", "[] a 1 .", "(1) a 1 .", "@prefix e: <z:/> .", "@base <z:/> ."]
const keyword_starts = ["PREFIX e: <z:/>", "prefix\ne: <z:/>", "BASE <z:/>", "Base<z:/>"]
const named_starts = [":s a 1 .", "e:s a 1 .", "_:s a 1 ."]

// Whether Turtle reads the period between these as part of one name.
fn is_joined(value: Str, next: Str) -> Bool {
  is_name = named_starts.has(next)
  match value {
    "true" | "false" => is_name and not next.starts_with(":")
    "e:" => false
    "_:o" => (is_name or keyword_starts.has(next)) and not next.starts_with(":")
    else => named_values.has(value) and (is_name or keyword_starts.has(next))
  }
}

test "a statement's period needs no space after it, unless it would be inside a name" {
  value = each(values[..] + named_values)
  next = each(starts[..] + keyword_starts + named_starts)
  spaced = outline("{declarations} <s> <p> {value} . {next} <s> e:p <o> .")
  expect not spaced.any(line => line.starts_with("!"))

  unspaced = outline("{declarations} <s> <p> {value}.{next} <s> e:p <o> .")
  expect (unspaced == spaced) == not is_joined(value, next)
}
