// Laws about a whole document. This file is only here for its proofs, and users can't import it.

import ./rules/extents
import ./rules/delimiters
import ./rules/terminals
import ./triples { Format, Reader, Span }

// However a document is cut into chunks, its statements' spans divide it at its free delimiters.
pub fn read_in_chunks(document: [u8], chunk_sizes: [Size], format: Format) -> List<Span> {
  claim divide(document, result, format)
    and delimiters.has_none(document, end_of(result), document.size, format)

  var reader = Reader.new(format: format), spans = List<Span>(), pushed = 0
  for size in chunk_sizes {
    invariant has_given(reader, document, spans)
    invariant not reader.is_finished() and 0 <= pushed <= document.size and pushed == reader.size()

    end = min(pushed + size, document.size)
    reader.push(document[pushed..end])
    pushed = end
    drain(edit reader, document, edit spans)
  }

  reader.push(document[pushed..])
  reader.finish()
  drain(edit reader, document, edit spans)
  spans
}

fn drain(edit reader: Reader, _document: [u8], edit spans: List<Span>) {
  proved require has_given(reader, _document, spans)
  claim has_given(reader, _document, spans)
  claim reader.format() == old reader.format()
  claim reader.size() == old reader.size() and reader.is_finished() == old reader.is_finished()
  claim not reader.is_finished() or reader.offset() == _document.size

  while reader.next() is some(statement) {
    invariant has_given(reader, _document, spans)

    spans.push(statement.span)
  }
}

spec fn has_given(reader: Reader, document: [u8], spans: [Span]) -> Bool {
  reader.is_reading(document)
    and divide(document, spans, reader.format())
    and delimiters.has_none(document, end_of(spans), reader.offset(), reader.format())
}

// Whether each span ends at the first free delimiter after the span before it, or else is
// empty and at the document's end, with none left.
spec fn divide(document: [u8], spans: [Span], format: Format) -> Bool {
  every index, span in spans {
    delimiters.ends_at_first(document, end_of(spans[..index]), span, format)
      or (format == :trig
        and span.start.offset == span.end.offset == document.size
        and delimiters.has_none(document, end_of(spans[..index]), document.size, format))
  }
}

spec fn end_of(spans: [Span]) -> Int { spans.last()?.end.offset else 0 }

// This checks the rule itself, by a harm that's worded without it: only a period, or a brace
// in TriG, can end a statement, and `9.99` is never cut in two.
pub proof fn never_ends_before_a_digit(document: [u8], at: Int, format: Format) {
  claim if delimiters.is_free(document, at, format) {
    is_period_before_no_digit(document, at)
      or (format == :trig and document.get(at) is some('{' | '}'))
  }

  holds_from(document, delimiters.first_start(document), at, format)
}

spec fn is_period_before_no_digit(text: [u8], at: Int) -> Bool {
  text.get(at) == '.' and text.get(at + 1) is not some('0'..='9')
}

proof fn holds_from(document: [u8], start: Int, at: Int, format: Format) {
  decreases document.size - start
  claim if delimiters.is_free_from(document, start, at, format) {
    is_period_before_no_digit(document, at)
      or (format == :trig and document.get(at) is some('{' | '}'))
  }

  if 0 <= start < document.size {
    end = start + extents.size(document[start..], format)
    holds_from(document, end, at, format)
    holds_in_word(document[start..end], 0, at - start, format)
  }
}

proof fn holds_in_word(word: [u8], start: Int, at: Int, format: Format) {
  decreases word.size - start
  claim if delimiters.is_terminal_period(word, start, at, format) {
    is_period_before_no_digit(word, at)
  }

  if 0 <= start < word.size and terminals.first_size(word[start..], format) is some(size) {
    holds_in_word(word, start + size, at, format)

    // With a digit after it, the period would be the start of a longer terminal.
    prove if word[start..] is ['.', '0'..='9', ..] { terminals.is_number(word[start..][..2]) }
  }
}
