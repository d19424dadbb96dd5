// Checks relative IRIs of every shape against RFC 3986.

import triples

// Returns what the reference means under the base, or none if it breaks its statement.
fn resolved(base: Str, reference: Str) -> Text? {
  found = triples.parse("BASE <{base}> <{reference}> a 1 .") catch problem {
    expect problem.reason == :unresolvable_iri
    return none
  }

  :iri(iri) = found[0].subject else panic("not an IRI")
  iri
}

const letters = "azAZ"
const in_scheme = "{letters}09+-."
const not_in_scheme = "_~!$&'()*,;=@[]%é"

fn any_char() -> Text { "{each("{in_scheme}{not_in_scheme}".char_list())}" }

test "what comes before a first colon is a scheme or a mistake, and never a path" {
  first = any_char()
  second = if each(true, false) { any_char() } else { "" }
  reference = "{first}{second}:a/b"
  is_scheme = letters.contains(first) and in_scheme.contains(second)
  expect resolved("x://h/", reference) == if is_scheme { reference } else { none }
}

test "a colon that comes after a slash, a ? or a # is part of a relative IRI" {
  reference = "{any_char()}_{each("/", "?", "#")}a:b"
  expect resolved("x://h/", reference) == "x://h/{reference}"
}

test "a port keeps its spelling, so a relative name equals the same name in full" {
  root = each("http://h:0080/", "http://h:/")
  expect resolved(root, "a") == "{root}a"
}

test "an IRI that a browser wouldn't fetch is still resolved" {
  expect resolved("file:///a/b", "///c") == "file:///c"
  expect resolved("http://h:99999/", "#a") == "http://h:99999/#a"
  expect resolved("http:/a/b", "c") == "http:/a/c"
}

const schemes = ["http", "HTTPS", "file", "urn", "a1+.-"]
const authorities = ["", "h", "H.é", "h:", "h:80", "h:080", "h:99999", "u:p@h", "[::1]:1", "%41"]
const segments = ["", ".", "..", "a", "b.", "..c", "%2e%2E", "d:e", "é"]
const tails = ["", "q", "/../r?:"]

// An IRI's parts after its scheme, as they're drawn, so that the model doesn't have to find them.
data Parts { authority: u8?, is_rooted: Bool, segments: List<u8>, query: u8?, fragment: u8? }

fn pick(choices: [Str], index: u8) -> Text { choices[Int(index) % choices.size] }

fn marked(mark: Str, choices: [Str], index: u8?) -> Text {
  index.map(at => "{mark}{pick(choices, at)}") else ""
}

fn Parts.authority_text(self) -> Text { marked("//", authorities, @authority) }

fn Parts.query_text(self) -> Text { marked("?", tails, @query) }

fn Parts.fragment_text(self) -> Text { marked("#", tails, @fragment) }

// A path has to start with a slash after an authority, and can't start with two without one.
fn Parts.path(self) -> Text {
  joined = @segments.first_items(5).map(index => pick(segments, index)).join("/")
  path = if @is_rooted or (@authority is not none and joined != "") { "/{joined}" } else { joined }
  if @authority is none and path.starts_with("//") { "/.{path}" } else { path }
}

fn Parts.text(self) -> Text {
  "{@authority_text()}{@path()}{@query_text()}{@fragment_text()}"
}

// RFC 3986, section 5.2.4.
fn without_dots(path: Str) -> Text {
  var input: Text = path, output = ""
  while input != "" {
    end = 1 + input.bytes[1..].find_or_end('/')
    match input[..end] {
      "." | ".." => input = input[min(end + 1, input.size)..]
      "/." | "/.." => {
        if end == 3 { output.truncate(output.find_last('/') else 0) }
        input = if end == input.size { "/" } else { input[end..] }
      }
      else => {
        output.add(input[..end])
        input = input[end..]
      }
    }
  }

  output
}

// RFC 3986, sections 5.2.2 and 5.2.3.
fn target(scheme: Str, base: Parts, reference: Parts) -> Text? {
  (authority, path, query) = if reference.authority is not none {
    (reference.authority_text(), without_dots(reference.path()), reference.query_text())
  } else if reference.path() == "" {
    query = if reference.query is none { base.query_text() } else { reference.query_text() }
    (base.authority_text(), base.path(), query)
  } else if reference.path().starts_with("/") {
    (base.authority_text(), without_dots(reference.path()), reference.query_text())
  } else {
    is_bare = base.authority is not none and base.path() == ""
    folder = if is_bare { "/" } else { base.path()[..(base.path().find_last('/') else -1) + 1] }
    (base.authority_text(), without_dots(folder + reference.path()), reference.query_text())
  }

  // Written out, the start of such a path would be read as a host.
  if authority == "" and path.starts_with("//") { return none }
  "{scheme}:{authority}{path}{query}{reference.fragment_text()}"
}

fn compare(scheme: Str, base: Parts, reference: Parts) {
  written = reference.text()
  expected = if written.starts_with("d:") { written } else { target(scheme, base, reference) }
  expect resolved("{scheme}:{base.text()}", written) == expected
}

test "a relative IRI means what RFC 3986 says, with each part spelled as it was written" (
  scheme_index: u8,
  base: Parts,
  reference: Parts,
) {
  compare(pick(schemes, scheme_index), base, reference)
}

fn any_shape() -> Parts {
  segment_count = each(0..=2)
  Parts {
    authority: each(none, 1),
    is_rooted: each(false, true),
    segments: List.filled(segment_count, u8(3)),
    query: each(none, 1),
    fragment: each(none, 1),
  }
}

// Drawn cases seldom leave out several parts at once.
test "each part of a base and of a reference may be missing" {
  compare("http", any_shape(), any_shape())
}
