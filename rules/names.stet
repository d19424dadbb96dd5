// What the names and literals in a statement's triples have to be, given its tokens and the
// declarations that are in force. These are only for claims.

import ../types/positions { Position }
import ../types/statements { Triple }
import ../types/terms { Literal, Term }
import ../syntax/scope { Scope }
import ../syntax/tokens { Token }
import ./blanks

pub const rdf_type = "http://www.w3.org/1999/02/22-rdf-syntax-ns#type"
pub const rdf_first = "http://www.w3.org/1999/02/22-rdf-syntax-ns#first"
pub const rdf_rest = "http://www.w3.org/1999/02/22-rdf-syntax-ns#rest"
pub const rdf_nil = "http://www.w3.org/1999/02/22-rdf-syntax-ns#nil"
const rdf_lang_string = "http://www.w3.org/1999/02/22-rdf-syntax-ns#langString"
const xsd = "http://www.w3.org/2001/XMLSchema#"

// Whether the statement has any period that it needs, and no mistake or undeclared prefix before
// it.
pub spec fn may_give_facts(tokens: [Token], scope: Scope, needs_period: Bool) -> Bool {
  period = tokens.find_where(token => token.kind == :period)
  if period is none and needs_period { return false }
  every token in tokens[..period else tokens.size] { has_meaning(token, scope) }
}

pub spec fn has_meaning(token: Token, scope: Scope) -> Bool {
  match token.kind {
    :prefixed(prefix, _) => scope.prefixes.has(prefix)
    :invalid(_) => false
    else => true
  }
}

// Whether each part of the triple is what's written at its origin. The cells of a list and their
// two properties aren't written anywhere.
pub spec fn is_as_written(tokens: [Token], scope: Scope, triple: Triple) -> Bool {
  has_subject = has_term(tokens, scope, triple.subject, triple.origin.subject)
  has_value = has_term(tokens, scope, triple.value, triple.origin.value)
  is_stated = has_subject
    and has_property(tokens, scope, triple.property, triple.origin.property)
    and has_value
  is_item = triple.property == rdf_first and has_value
  is_link = triple.property == rdf_rest
    and (is_generated(triple.value, scope) or triple.value is :iri(names.rdf_nil))
  is_stated or (is_generated(triple.subject, scope) and (is_item or is_link))
}

// Whether it's an anonymous thing, with just the stem that's in force.
pub spec fn is_generated(term: Term, scope: Scope) -> Bool {
  blanks.number_of(term) is not none and suits(term, scope)
}

spec fn suits(term: Term, scope: Scope) -> Bool {
  if term is :blank(blank) { blanks.suits(blank, scope.stem) } else { true }
}

pub spec fn has_property(tokens: [Token], scope: Scope, iri: Str, position: Position) -> Bool {
  opaque
  any at in 0..tokens.size {
    tokens[at].span.start == position and is_property_at(tokens, at, scope, iri)
  }
}

pub spec fn has_term(tokens: [Token], scope: Scope, term: Term, position: Position) -> Bool {
  opaque
  any at in 0..tokens.size {
    tokens[at].span.start == position and is_term_at(tokens, at, scope, term)
  }
}

pub spec fn is_property_at(tokens: [Token], at: Int, scope: Scope, iri: Str) -> Bool {
  is_iri_at(tokens, at, scope, iri) or (tokens.get(at)?.kind == :keyword_a and iri == rdf_type)
}

pub spec fn is_term_at(tokens: [Token], at: Int, scope: Scope, term: Term) -> Bool {
  token = tokens.get(at) else return false
  is_empty_list = token.kind == :open_list and tokens.get(at + 1)?.kind == :close_list
  is_iri_or_label_at(tokens, at, scope, term) or match term {
    :iri(iri) => is_empty_list and iri == rdf_nil
    :blank(_) =>
      is_generated(term, scope) and token.kind is :open_bracket | :open_list and not is_empty_list
    :literal(literal) => is_literal_at(tokens, at, scope, literal)
  }
}

pub spec fn is_iri_or_label_at(tokens: [Token], at: Int, scope: Scope, term: Term) -> Bool {
  suits(term, scope) and match term {
    :iri(iri) => is_iri_at(tokens, at, scope, iri)
    :blank(:written(label) | :lookalike(label)) =>
      tokens.get(at)?.kind is some(:label(written)) and label == written
    :blank(:generated(_) | :stemmed(_, _)) | :literal(_) => false
  }
}

pub spec fn is_literal_at(tokens: [Token], at: Int, scope: Scope, literal: Literal) -> Bool {
  match tokens.get(at)?.kind {
    some(:string(value)) => literal.value == value and has_suffix_at(tokens, at + 1, scope, literal)
    some(:number(value, number_type)) =>
      literal.value == value and has_xsd_type(literal, number_type.name)
    some(:boolean(value)) =>
      literal.value == (if value { "true" } else { "false" }) and has_xsd_type(literal, "boolean")
    else => false
  }
}

// Whether a string has the language tag or the datatype that follows it, and no other.
spec fn has_suffix_at(tokens: [Token], at: Int, scope: Scope, literal: Literal) -> Bool {
  match tokens.get(at)?.kind {
    some(:at_word(tag)) => literal.language == tag and literal.datatype == rdf_lang_string
    some(:carets) => literal.language is none and is_iri_at(tokens, at + 1, scope, literal.datatype)
    else => has_xsd_type(literal, "string")
  }
}

spec fn has_xsd_type(literal: Literal, name: Str) -> Bool {
  literal.language is none and literal.datatype == xsd + name
}

// Whether the token means this IRI, in angle brackets or as a prefixed name.
pub spec fn is_iri_at(tokens: [Token], at: Int, scope: Scope, iri: Str) -> Bool {
  match tokens.get(at)?.kind {
    some(:prefixed(prefix, local)) =>
      scope.prefixes.get(prefix) is some(namespace) and iri == namespace + local
    some(:iri(written)) => scope.resolved(written) == iri
    else => false
  }
}
