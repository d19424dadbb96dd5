// Which braces are open around each statement, going by the document's own bytes, and what a
// statement may give there. These are only for claims.

import ../types/formats { Format }
import ../types/problems { Problem }
import ../types/statements { Statement }
import ../syntax/places { Destination }
import ./delimiters
import ./graphs

// Each statement whose `{` is still unmatched after these, from the outermost in.
pub spec fn unmatched(document: [u8], statements: [Statement], format: Format) -> [Statement] {
  last = statements.last() else return []
  after(unmatched(document, statements[..statements.size - 1], format), document, last, format)
}

// Only the last byte of a statement can be a free brace. An empty one gives up on all that are
// open.
pub spec fn after(
  open: [Statement],
  document: [u8],
  statement: Statement,
  format: Format,
) -> [Statement] {
  last = statement.span.end.offset - 1
  if is_empty(statement) { return [] }
  if not delimiters.is_free(document, last, format) { return open }
  match document.get(last) {
    some('{') => open + [statement]
    some('}') if not open.is_empty() => open[..open.size - 1]
    else => open
  }
}

// Whether each statement is allowed by the braces that are open around it.
pub spec fn allow_all(document: [u8], statements: [Statement], format: Format) -> Bool {
  every index, statement in statements {
    allows(unmatched(document, statements[..index], format), statement, format)
  }
}

// Facts only come outside all braces, in the default graph, or directly inside a good opening, in
// its graph. An empty statement is only there to report an unmatched brace. N-Quads has no braces,
// and `graphs.is_quad` says what a line gives.
pub spec fn allows(open: [Statement], statement: Statement, format: Format) -> Bool {
  if format == :nquads { return true }
  if is_empty(statement) {
    return not open.is_empty()
      and statement.content is :broken(Problem { reason: :unclosed_graph, .. })
  }

  match statement.content {
    :facts(triples) if open is [only] and graphs.opened_by(only) is some(destination) =>
      graphs.are_all_in(triples, destination)
    :facts(triples) => open.is_empty() and graphs.are_all_in(triples, Destination {})
    :prefix(_, _) | :base(_) | :opening(_) => open.is_empty()
    :closing => open is [only] and only.content is :opening(_)
    :broken(_) => true
  }
}

spec fn is_empty(statement: Statement) -> Bool {
  statement.span.start.offset == statement.span.end.offset
}
