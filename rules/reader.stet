// The terms of the claims in triples.stet. This is a part of that module, so that it can see a
// Reader's private fields. These are only for claims.

part of triples

import ./changes
import ./contents
import ./ends
import ./open_braces

internal spec fn Reader.format(self) -> Format { @lexer.format }

// How many bytes have been pushed.
internal spec fn Reader.size(self) -> Int { @lexer.size() }

// Where the latest statement ended, or 0 before the first.
internal spec fn Reader.end(self) -> Int { @latest_end }

// Whether what was pushed is the start of this text, or all of it once that's finished. A claim
// that holds for every such text can't depend on where the chunks ended.
internal spec fn Reader.is_reading(self, text: [u8]) -> Bool {
  @splitter.is_reading(@lexer, text, @end()) and (@format() == :trig or @braces.depth() == 0)
}

// Whether it has got to the end of this text, and every token is in a statement.
internal spec fn Reader.has_used_all(self, text: [u8]) -> Bool {
  @lexer.offset() == text.size and @queued() == 0
}

// Whether the unmatched braces are those of these statements.
internal spec fn Reader.is_inside(self, open: [Statement]) -> Bool { @braces.stands_for(open) }

// Whether it has given no statement, and has just these settings.
spec fn Reader.is_at_start(self, base: Base?, limit: Limit?, format: Format, stem: Stem?) -> Bool {
  scope = @document.scope
  scope.prefixes.is_empty()
    and scope.base == base
    and scope.stem == stem
    and @document.limit == limit
    and @format() == format
    and @is_inside([])
    and @end() == 0
}

// Whether only the input has changed since `before`.
spec fn Reader.has_stayed(self, before: Reader) -> Bool {
  identical(@document, before.document)
    and identical(@braces, before.braces)
    and @end() == before.end()
}

// The rest say how a Reader may get from `before` to here, by a call of `next` that gave `given`.

// A statement says what its tokens do, and changes only what it declares or generates.
spec fn Reader.follows_tokens(self, before: Reader, given: Statement?) -> Bool {
  statement = given else return identical(@document, before.document)
  changes.are_right(before.document, @document, statement.content)
    and if @latest is some(raw) {
      contents.is_reported(before.document, raw, before.braces.place(), statement)
    } else {
      statement.content is :broken(Problem { reason: :unclosed_graph, .. })
        and statement.graph_origin is none
    }
}

// Those tokens are the text's, and the statement starts and ends where its format's rule says.
spec fn Reader.follows_text(self, before: Reader, given: Statement?, text: [u8]) -> Bool {
  statement =
    given else return @end() == before.end() and (not @is_finished() or @has_used_all(text))

  @end() == statement.span.end.offset
    and if @latest is some(raw) {
      statement.span == raw.span()
        and @lexer.has_read(text, raw)
        and ends.is_next(text, before.end(), statement.span, @format())
    } else {
      @is_finished()
        and @has_used_all(text)
        and ends.is_empty_at_end(text, before.end(), statement.span, @format())
    }
}

// It's one that the open braces allow, and it opens or closes one just as its text does.
spec fn Reader.follows_braces(self, before: Reader, given: Statement?, text: [u8]) -> Bool {
  every open: List<Statement> {
    if before.is_inside(open) {
      match given {
        some(statement) => @is_inside(open_braces.after(open, text, statement, @format()))
          and open_braces.allows(open, statement, @format())
        none => @is_inside(open) and (not @is_finished() or open.is_empty())
      }
    }
  }
}
