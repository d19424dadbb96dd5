// Which of a document's delimiters are free, and so end a statement of Turtle or TriG. A delimiter
// is a period, or in TriG a brace. These are only for claims.

import ../types/formats { Format }
import ../types/positions { Span }
import ../syntax/lexemes { Shape }
import ../syntax/tokens { Kind, Token }
import ./extents
import ./terminals

// Whether a statement that's read from `from` on ends at the first free delimiter there. With no
// delimiter of its own, it has to start with PREFIX or BASE, or come just before a `}`, or else no
// free delimiter can be left. A `}` is a statement by itself.
pub spec fn ends_at_first(document: [u8], from: Int, span: Span, format: Format) -> Bool {
  start = span.start.offset
  end = span.end.offset
  0 <= from <= start < end <= document.size
    and has_none(document, from, end - 1, format)
    and (is_free(document, end - 1, format)
      or starts_with_keyword(document, start, format)
      or is_closing_next(document, end, format)
      or has_none(document, from, document.size, format))
    and (start == end - 1 or not is_closing(document, end - 1, format))
}

// Whether the first free delimiter from here on is a `}`.
pub spec fn is_closing_next(document: [u8], from: Int, format: Format) -> Bool {
  any at in from..document.size {
    is_closing(document, at, format) and has_none(document, from, at, format)
  }
}

pub spec fn is_closing(document: [u8], at: Int, format: Format) -> Bool {
  document.get(at) == '}' and is_free(document, at, format)
}

// The keyword is looked for in all the rest of its word, so `base:s` and `baseline` aren't one.
pub spec fn starts_with_keyword(document: [u8], start: Int, format: Format) -> Bool {
  opaque
  start >= 0 and any end in start..=document.size {
    extents.ends_word(document.get(end), format)
      and terminals.starts_declaration(document[start..end], format)
  }
}

// Whether this byte is a delimiter that's in no number, name, string, IRI or comment.
pub spec fn is_free(document: [u8], at: Int, format: Format) -> Bool {
  is_free_from(document, first_start(document), at, format)
}

// A byte order mark is skipped.
pub spec fn first_start(document: [u8]) -> Int {
  if document is [0xef, 0xbb, 0xbf, ..] { 3 } else { 0 }
}

// Goes from the lexeme at `start` to the one that covers `at`.
pub spec fn is_free_from(document: [u8], start: Int, at: Int, format: Format) -> Bool {
  decreases document.size - start

  if start < 0 or start >= document.size or at < start { return false }
  end = start + extents.size(document[start..], format)
  if at >= end { return is_free_from(document, end, at, format) }
  is_free_in(extents.shape(document[start..], format), document[start..end], at - start, format)
}

pub spec fn is_free_in(shape: Shape, lexeme: [u8], at: Int, format: Format) -> Bool {
  match shape {
    :mark => lexeme is ['.' | '{' | '}']
    :word => is_free_in_word(lexeme, at, format)
    :white_space | :comment | :iri | :string | :long_string => false
  }
}

// A word is read from the left, taking the longest terminal each time. If that ever fails, the word
// is one broken name, and only a period at its very end is free.
pub spec fn is_free_in_word(word: [u8], at: Int, format: Format) -> Bool {
  if is_utf8(word) and is_good_from(word, 0, format) {
    is_terminal_period(word, 0, at, format)
  } else {
    at == word.size - 1 and word.get(at) == '.' and not terminals.is_escaped(word, at)
  }
}

pub spec fn is_good_from(word: [u8], start: Int, format: Format) -> Bool {
  decreases word.size - start

  if start < 0 or start >= word.size { return true }
  size = terminals.first_size(word[start..], format) else return false
  is_good_from(word, start + size, format)
}

// Whether the terminal that covers `at` is just a period.
pub spec fn is_terminal_period(word: [u8], start: Int, at: Int, format: Format) -> Bool {
  decreases word.size - start

  if start < 0 or start >= word.size or at < start { return false }
  size = terminals.first_size(word[start..], format) else return false
  if at < start + size {
    size == 1 and word[at] == '.'
  } else {
    is_terminal_period(word, start + size, at, format)
  }
}

pub spec fn has_none(document: [u8], start: Int, end: Int, format: Format) -> Bool {
  start <= end and every at in start..end { not is_free(document, at, format) }
}

// Whether the token is a free delimiter, or else is no delimiter and covers no free one.
pub spec fn is_respected(document: [u8], token: Token, format: Format) -> Bool {
  start = token.span.start.offset
  end = token.span.end.offset
  0 <= start < end <= document.size
    and if is_delimiter(token.kind) {
      end == start + 1 and is_free(document, start, format)
    } else {
      has_none(document, start, end, format)
    }
}

pub spec fn is_delimiter(kind: Kind) -> Bool { kind is :period | :open_brace | :close_brace }

// Whether the tokens are `PREFIX name: <iri>` or `BASE <iri>`, or the start of one.
pub spec fn is_declaration_so_far(tokens: [Token]) -> Bool {
  match tokens.map(token => token.kind) {
    [:keyword_prefix | :keyword_base] | [:keyword_base, :iri(_)] => true
    [:keyword_prefix, :prefixed(_, "")] | [:keyword_prefix, :prefixed(_, ""), :iri(_)] => true
    else => false
  }
}

// Whether the free delimiters from `start` on can be found by starting afresh there.
pub spec fn can_resume(document: [u8], start: Int, format: Format) -> Bool {
  opaque
  every at in start..document.size {
    is_free(document, at, format)
      == is_free_from(document, max(start, first_start(document)), at, format)
  }
}

// The lexer passes a run of white space at once, where the rule goes a byte at a time.
pub proof fn passes_white_space(document: [u8], start: Int, end: Int, format: Format) {
  require first_start(document) <= start <= end <= document.size,
    can_resume(document, start, format)
  require every at in start..end { extents.is_white_space(document[at]) }
  decreases end - start
  claim can_resume(document, end, format) and has_none(document, start, end, format)

  if start < end { passes_white_space(document, start + 1, end, format) }
}
