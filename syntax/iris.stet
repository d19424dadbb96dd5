// Resolves a relative IRI against a base, by RFC 3986, section 5.2. The url library's resolvers
// follow browsers, so they respell ports and refuse some valid IRIs.

import url

const scheme_chars = ascii_set_where(c => c.is_letter() or c.is_digit() or c is '+' | '-' | '.')
const scheme_stops = ascii_set(":/?#")

pub fn has_scheme(iri: Str) -> Bool {
  iri.get(0) is some(first) and first.is_letter() and iri.get(iri.skip(0, scheme_chars)) == ':'
}

// Returns what a reference with no scheme means under a base that has one.
pub fn resolve(base: Str, reference: Str) -> Text? {
  // `my_app:a` was meant to be absolute, so making it a path would name the wrong thing.
  if reference.get(reference.find_in_or_end(scheme_stops)) == ':' { return none }
  (scheme, rest) = base.cut(':')
  target = split(try rest).follow(split(reference))

  // With no authority before it, the start of this path would be read as a host.
  if target.authority is none and target.path.starts_with("//") { return none }
  "{scheme}:{target.text()}"
}

// What follows an IRI's scheme, without the marks between the parts.
type Parts { authority: Str?, path: Text, query: Str?, fragment: Str? }

fn split(text: Str) -> Parts {
  (before_fragment, fragment) = text.cut('#')
  (before_query, query) = before_fragment.cut('?')
  rest = before_query.strip_prefix("//")
    else return Parts { authority: none, path: before_query, query, fragment }

  (authority, after) = rest.cut('/')
  Parts { authority, path: marked("/", after), query, fragment }
}

fn Parts.follow(self, reference: Parts) -> Parts {
  if reference.authority is none and reference.path.is_empty() {
    return Parts { ..self, query: reference.query else @query, fragment: reference.fragment }
  }

  is_from_root = reference.authority is not none or reference.path.starts_with("/")
  folder = if is_from_root { "" } else { @folder() }
  path = url.remove_dot_segments(folder + reference.path, escaped_dots: false)
  Parts { ..reference, authority: reference.authority else @authority, path }
}

// Returns the path up to and including its last slash.
fn Parts.folder(self) -> Text {
  (before, after) = @path.cut_last('/')
  if after is none and @authority is none { "" } else { "{before}/" }
}

fn Parts.text(self) -> Text {
  "{marked("//", @authority)}{@path}{marked("?", @query)}{marked("#", @fragment)}"
}

fn marked(mark: Str, part: Str?) -> Text {
  if part is some(text) { mark + text } else { "" }
}
