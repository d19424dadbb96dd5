// Laws about a whole document. This file is only here for its proofs, and users can't import it.

import ./rules/delimiters
import ./rules/ends
import ./rules/extents
import ./rules/open_braces
import ./rules/terminals
import ./triples { Format, Reader, Statement }

// However a document is cut into chunks, its statements divide it at its free delimiters, or in
// N-Quads at its lines, and each fact is in the graph that the braces around it give.
pub fn read_in_chunks(document: [u8], chunk_sizes: [Size], format: Format) -> List<Statement> {
  claim ends.divide(document, result, format)
  claim open_braces.allow_all(document, result, format)

  // A brace that's still unmatched at the end is always reported.
  claim open_braces.unmatched(document, result, format).is_empty()

  var reader = Reader.new(format: format), statements = List<Statement>(), pushed = 0
  for size in chunk_sizes {
    invariant has_given(reader, document, statements)
    invariant not reader.is_finished() and 0 <= pushed <= document.size and pushed == reader.size()

    end = min(pushed + size, document.size)
    reader.push(document[pushed..end])
    pushed = end
    drain(edit reader, document, edit statements)
  }

  reader.push(document[pushed..])
  reader.finish()
  drain(edit reader, document, edit statements)
  statements
}

fn drain(edit reader: Reader, _document: [u8], edit statements: List<Statement>) {
  proved require has_given(reader, _document, statements)
  claim has_given(reader, _document, statements)
  claim reader.format() == old reader.format()
  claim reader.size() == old reader.size() and reader.is_finished() == old reader.is_finished()
  claim not reader.is_finished() or reader.has_used_all(_document)
  claim not reader.is_finished() or reader.is_inside([])

  while reader.next() is some(statement) {
    invariant has_given(reader, _document, statements)

    statements.push(statement)
  }
}

spec fn has_given(reader: Reader, document: [u8], statements: [Statement]) -> Bool {
  reader.is_reading(document)
    and reader.end() == ends.end_of(statements)
    and ends.start_to_divide(document, statements, reader.format())
    and reader.is_inside(open_braces.unmatched(document, statements, reader.format()))
    and open_braces.allow_all(document, statements, reader.format())
}

// This checks the rule itself, by a harm that's worded without it: only a period, or a brace
// in TriG, is ever free, and `9.99` is never cut in two.
pub proof fn never_ends_before_a_digit(document: [u8], at: Int, format: Format) {
  claim if delimiters.is_free(document, at, format) {
    is_period_before_no_digit(document, at)
      or (format == :trig and document.get(at) is some('{' | '}'))
  }

  holds_from(document, delimiters.first_start(document), at, format)
}

spec fn is_period_before_no_digit(text: [u8], at: Int) -> Bool {
  text.get(at) == '.' and text.get(at + 1) is not some('0'..='9')
}

proof fn holds_from(document: [u8], start: Int, at: Int, format: Format) {
  decreases document.size - start
  claim if delimiters.is_free_from(document, start, at, format) {
    is_period_before_no_digit(document, at)
      or (format == :trig and document.get(at) is some('{' | '}'))
  }

  if 0 <= start < document.size {
    end = start + extents.size(document[start..], format)
    holds_from(document, end, at, format)
    holds_in_word(document[start..end], 0, at - start, format)
  }
}

proof fn holds_in_word(word: [u8], start: Int, at: Int, format: Format) {
  decreases word.size - start
  claim if delimiters.is_terminal_period(word, start, at, format) {
    is_period_before_no_digit(word, at)
  }

  if 0 <= start < word.size and terminals.first_size(word[start..], format) is some(size) {
    holds_in_word(word, start + size, at, format)

    // With a digit after it, the period would be the start of a longer terminal.
    prove if word[start..] is ['.', '0'..='9', ..] { terminals.is_number(word[start..][..2]) }
  }
}
