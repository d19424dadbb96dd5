// Where a document's lines end, which in N-Quads is where its statements do. These are only for
// claims.

import ../types/positions { Span }
import ./delimiters

// Whether a statement can follow the one that ended at `from`, which is 0 for the first. It's on a
// new line, it stays in that line, and no free period is skipped on the way to it.
pub spec fn is_next(document: [u8], from: Int, span: Span) -> Bool {
  0 <= from <= span.start.offset < span.end.offset <= document.size
    and is_on_new_line(document, from, span.start.offset)
    and has_no_break(document, span.start.offset, span.end.offset)
    and delimiters.has_none(document, from, span.start.offset, :nquads)
}

pub spec fn is_on_new_line(document: [u8], from: Int, at: Int) -> Bool {
  from == 0 or not has_no_break(document, from, at)
}

pub spec fn has_no_break(document: [u8], start: Int, end: Int) -> Bool {
  every at in start..end { not is_break(document.get(at)) }
}

pub spec fn is_break(byte: u8?) -> Bool { byte is some('\r' | '\n') }
