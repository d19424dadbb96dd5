// Which of a document's periods are free, and so end a statement. These are only for claims.

import ../model/positions { Span }
import ../syntax/lexemes { Shape }
import ../syntax/tokens { Token }
import ./extents
import ./terminals

// Whether a statement that's read from `from` on ends at the first free period there. With no
// period of its own, it has to start with PREFIX or BASE, or else no free period can be left.
pub spec fn ends_at_first(document: [u8], from: Int, span: Span) -> Bool {
  start = span.start.offset
  end = span.end.offset
  0 <= from <= start < end <= document.size
    and has_none(document, from, end - 1)
    and (is_free(document, end - 1)
      or starts_with_keyword(document, start)
      or has_none(document, from, document.size))
}

// The keyword is looked for in all the rest of its word, so `base:s` and `baseline` aren't one.
pub spec fn starts_with_keyword(document: [u8], start: Int) -> Bool {
  opaque
  start >= 0 and any end in start..=document.size {
    extents.ends_word(document.get(end)) and terminals.starts_declaration(document[start..end])
  }
}

// Whether this byte is a period that's in no number, name, string, IRI or comment.
pub spec fn is_free(document: [u8], at: Int) -> Bool {
  is_free_from(document, first_start(document), at)
}

// A byte order mark is skipped.
pub spec fn first_start(document: [u8]) -> Int {
  if document is [0xef, 0xbb, 0xbf, ..] { 3 } else { 0 }
}

// Goes from the lexeme at `start` to the one that covers `at`.
pub spec fn is_free_from(document: [u8], start: Int, at: Int) -> Bool {
  decreases document.size - start

  if start < 0 or start >= document.size or at < start { return false }
  end = start + extents.size(document[start..])
  if at >= end { return is_free_from(document, end, at) }
  is_free_in(extents.shape(document[start..]), document[start..end], at - start)
}

pub spec fn is_free_in(shape: Shape, lexeme: [u8], at: Int) -> Bool {
  match shape {
    :mark => lexeme == "."
    :word => is_free_in_word(lexeme, at)
    :blank | :comment | :iri | :string | :long_string => false
  }
}

// A word is read from the left, taking the longest terminal each time. If that ever fails, the word
// is one broken name, and only a period at its very end is free.
pub spec fn is_free_in_word(word: [u8], at: Int) -> Bool {
  if is_utf8(word) and is_good_from(word, 0) {
    is_terminal_period(word, 0, at)
  } else {
    at == word.size - 1 and word.get(at) == '.' and not terminals.is_escaped(word, at)
  }
}

pub spec fn is_good_from(word: [u8], start: Int) -> Bool {
  decreases word.size - start

  if start < 0 or start >= word.size { return true }
  size = terminals.first_size(word[start..]) else return false
  is_good_from(word, start + size)
}

// Whether the terminal that covers `at` is just a period.
pub spec fn is_terminal_period(word: [u8], start: Int, at: Int) -> Bool {
  decreases word.size - start

  if start < 0 or start >= word.size or at < start { return false }
  size = terminals.first_size(word[start..]) else return false
  if at < start + size {
    size == 1 and word[at] == '.'
  } else {
    is_terminal_period(word, start + size, at)
  }
}

pub spec fn has_none(document: [u8], start: Int, end: Int) -> Bool {
  start <= end and every at in start..end { not is_free(document, at) }
}

// Whether the token is a free period, or else is no period and covers no free one.
pub spec fn is_respected(document: [u8], token: Token) -> Bool {
  start = token.span.start.offset
  end = token.span.end.offset
  0 <= start < end <= document.size
    and if token.kind == :period {
      end == start + 1 and is_free(document, start)
    } else {
      has_none(document, start, end)
    }
}

// Whether the free periods from `start` on can be found by starting afresh there.
pub spec fn can_resume(document: [u8], start: Int) -> Bool {
  opaque
  every at in start..document.size {
    is_free(document, at) == is_free_from(document, max(start, first_start(document)), at)
  }
}

// The lexer passes a run of blanks at once, where the rule goes a byte at a time.
pub proof fn passes_blanks(document: [u8], start: Int, end: Int) {
  require first_start(document) <= start <= end <= document.size, can_resume(document, start)
  require every at in start..end { extents.is_blank(document[at]) }
  decreases end - start
  claim can_resume(document, end) and has_none(document, start, end)

  if start < end { passes_blanks(document, start + 1, end) }
}
