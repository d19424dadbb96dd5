// Where a document's lines end, which in N-Quads is where its statements do. These are only for
// claims.

import ../model/positions { Span }
import ../model/statements { Statement }
import ./delimiters

// Whether no statement runs past its line, and no two are on the same one.
pub spec fn have_one_each(document: [u8], statements: [Statement]) -> Bool {
  every index, statement in statements {
    span = statement.span
    has_no_break(document, span.start.offset, span.end.offset)
      and (index == 0
        or not has_no_break(document, statements[index - 1].span.end.offset, span.start.offset))
  }
}

// Whether a statement that's read from `from` on stays in one line, and skips no free period.
pub spec fn is_next(document: [u8], from: Int, span: Span) -> Bool {
  0 <= from <= span.start.offset < span.end.offset <= document.size
    and delimiters.has_none(document, from, span.start.offset, :nquads)
    and has_no_break(document, span.start.offset, span.end.offset)
}

// Whether a line or the document has ended between these places.
pub spec fn has_ended(document: [u8], start: Int, end: Int) -> Bool {
  end == document.size or not has_no_break(document, start, end)
}

pub spec fn has_no_break(document: [u8], start: Int, end: Int) -> Bool {
  every at in start..end { not is_break(document.get(at)) }
}

pub spec fn is_break(byte: u8?) -> Bool { byte is some('\r' | '\n') }
