// The prefixes, the base and the stem that are in force, and what names mean under them.

import ../types/problems { Reason }
import ../types/terms { Stem }
import ./iris { has_scheme }

// An IRI with a scheme, such as `https://example.org/data/`.
pub type Base = Text where has_scheme(it) and it.find_in(terms.not_in_iri) is none

pub data Scope { base: Base?, stem: Stem? = none, prefixes: Map<Text, Text> = Map() }

pub fn Scope.expand(self, prefix: Str, local: Str) -> Text fails Reason {
  claim fails == not @prefixes.has(prefix)
  claim if succeeds {
    @prefixes.get(prefix) is some(declared) and result == declared + local
  }

  namespace = @prefixes.get(prefix) else fail Reason.unknown_prefix(prefix)
  namespace + local
}

// What's meant by an IRI in angle brackets, if anything.
pub spec fn Scope.resolved(self, written: Str) -> Text? {
  base = @base else return written
  if has_scheme(written) { return written }
  if iris.resolve(base, written) returns some(iri) { return iri }
  none
}

// Only a relative IRI is changed, and only if there's a base. Two IRIs name the same thing only if
// they're spelled the same, so nothing is normalized.
pub fn Scope.resolve(self, iri: Str) -> Text fails Reason {
  claim if succeeds { @resolved(iri) == result }
  claim if fails reason { @resolved(iri) is none and reason == :unresolvable_iri }

  base = @base else return iri
  if has_scheme(iri) { return iri }
  iris.resolve(base, iri) else fail Reason.unresolvable_iri
}
