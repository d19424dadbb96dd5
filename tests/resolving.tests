// Checks relative IRIs of every shape against RFC 3986.

import triples

// Returns what the reference means under the base, or none if it breaks its statement.
fn resolved(base: Str, reference: Str) -> Text? {
  found = triples.parse("BASE <{base}> <{reference}> a 1 .") catch problem {
    expect problem.reason == :unresolvable_iri
    return none
  }

  :iri(iri) = found[0].subject else panic("not an IRI")
  iri
}

const letters = "azAZ"
const in_scheme = "{letters}09+-."
const not_in_scheme = "_~!$&'()*,;=@[]%é"

fn any_char() -> Text { "{each("{in_scheme}{not_in_scheme}".char_list())}" }

test "what comes before a first colon is a scheme or a mistake, and never a path" {
  first = any_char()
  second = if each(true, false) { any_char() } else { "" }
  reference = "{first}{second}:a/b"
  is_scheme = letters.contains(first) and in_scheme.contains(second)
  expect resolved("x://h/", reference) == if is_scheme { reference } else { none }
}

test "a colon that comes after a slash, a ? or a # is part of a relative IRI" {
  reference = "{any_char()}_{each("/", "?", "#")}a:b"
  expect resolved("x://h/", reference) == "x://h/{reference}"
}

test "a port keeps its spelling, so a relative name equals the same name in full" {
  root = each("http://h:0080/", "http://h:/")
  expect resolved(root, "a") == "{root}a"
}

test "an IRI that a browser wouldn't fetch is still resolved" {
  expect resolved("file:///a/b", "///c") == "file:///c"
  expect resolved("http://h:99999/", "#a") == "http://h:99999/#a"
  expect resolved("http:/a/b", "c") == "http:/a/c"
}
