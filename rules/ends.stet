// Which rule says where a format's statements end. These are only for claims.

import ../types/formats { Format }
import ../types/positions { Span }
import ../types/statements { Statement }
import ./delimiters
import ./lines

// Whether each statement can follow the one before it, and no free delimiter is left after them.
pub spec fn divide(document: [u8], statements: [Statement], format: Format) -> Bool {
  start_to_divide(document, statements, format)
    and delimiters.has_none(document, end_of(statements), document.size, format)
}

pub spec fn start_to_divide(document: [u8], statements: [Statement], format: Format) -> Bool {
  every index, statement in statements {
    from = end_of(statements[..index])
    is_next(document, from, statement.span, format)
      or is_empty_at_end(document, from, statement.span, format)
  }
}

// Whether a statement with tokens can follow the one that ended at `from`.
pub spec fn is_next(document: [u8], from: Int, span: Span, format: Format) -> Bool {
  match format {
    :nquads => lines.is_next(document, from, span)
    :turtle | :trig => delimiters.ends_at_first(document, from, span, format)
  }
}

// In TriG, the statement that reports an unmatched brace is empty, and skips no free delimiter.
pub spec fn is_empty_at_end(document: [u8], from: Int, span: Span, format: Format) -> Bool {
  format == :trig
    and span.start.offset == span.end.offset == document.size
    and delimiters.has_none(document, from, document.size, format)
}

pub spec fn end_of(statements: [Statement]) -> Int { statements.last()?.span.end.offset else 0 }
