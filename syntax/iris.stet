// Resolves a relative IRI against a base.

import url

const scheme_chars = ascii_set_where(c => c.is_letter() or c.is_digit() or c is '+' | '-' | '.')
const scheme_stops = ascii_set(":/?#")

pub fn has_scheme(iri: Str) -> Bool {
  iri.get(0) is some(first) and first.is_letter() and iri.get(iri.skip(0, scheme_chars)) == ':'
}

// Returns what a reference with no scheme means under a base that has one.
pub fn resolve(base: Str, reference: Str) -> Text? {
  // `my_app:a` was meant to be absolute, so making it a path would name the wrong thing.
  if reference.get(reference.find_in_or_end(scheme_stops)) == ':' { return none }
  url.resolve_as_written(base, reference, escaped_dots: false)
}
