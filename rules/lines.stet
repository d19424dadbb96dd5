// Where a document's lines end, which in N-Quads is where its statements do. These are only for
// claims.

import ../model/statements { Statement }

// Whether no statement runs past its line, and no two are on the same one.
pub spec fn have_one_each(document: [u8], statements: [Statement]) -> Bool {
  every index, statement in statements {
    span = statement.span
    has_no_break(document, span.start.offset, span.end.offset)
      and (index == 0
        or not has_no_break(document, statements[index - 1].span.end.offset, span.start.offset))
  }
}

pub spec fn has_no_break(document: [u8], start: Int, end: Int) -> Bool {
  every at in start..end { not is_break(document.get(at)) }
}

pub spec fn is_break(byte: u8?) -> Bool { byte is some('\r' | '\n') }
