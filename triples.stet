// Reads abbreviated facts (Turtle, TriG or N-Quads) as a flat stream of complete triples. Start
// with `parse` or `read`, or with a Reader if the document arrives in chunks.

pub module

// This defines the terms that the claims below use.
part rules/reader

// Documents come from outside, so none may crash the reader or keep it going forever.
must not panic
must terminate

import ./types/formats
import ./types/limits
import ./types/positions
import ./types/problems
import ./types/statements
import ./types/terms
import ./syntax/braces { Braces }
import ./syntax/document { Document, Outcome }
import ./syntax/lexer { Lexer }
import ./syntax/scope
import ./syntax/splitter { Splitter }
import ./syntax/tokens { RawStatement }

pub type Statement = statements.Statement
pub type Content = statements.Content
pub type Triple = statements.Triple
pub type Graph = statements.Graph
pub type Origin = statements.Origin
pub type Term = terms.Term
pub type Blank = terms.Blank
pub type Literal = terms.Literal
pub type Position = positions.Position
pub type Span = positions.Span
pub type Problem = problems.Problem
pub type Reason = problems.Reason
pub type Expected = problems.Expected

// The syntax that a document is read as.
pub type Format = formats.Format

// What relative IRIs are resolved against until the document declares its own base. It's an IRI
// with a scheme. Check one that comes from outside with `Base.of`.
pub type Base = scope.Base

// The most bytes that one statement's triples may add up to, and so may the declarations in force.
// A statement that would go past it is broken. README.md says what's counted, and what isn't.
pub type Limit = limits.Limit

// What the names of a document's anonymous things start with, as `cat` does in `_:cat_1`. It's an
// ASCII letter followed by ASCII letters and digits, 32 characters at most in all. Check one that
// comes from outside with `Stem.of`.
pub type Stem = terms.Stem

// Returns all of a document's triples, or fails at its first broken statement.
pub fn parse(
  document: [u8],
  base: Base? = none,
  limit: Limit? = none,
  format: Format = :turtle,
  stem: Stem? = none,
) -> List<Triple> fails Problem {
  claim never panics
  claim terminates

  var all = List<Triple>()
  var reader = read(document, base, limit, format, stem)
  while reader.next() is some(statement) {
    decreases (reader.lexer.unread(), reader.queued(), reader.braces.depth())

    match take statement.content {
      :facts(triples) => all.append(triples)
      :prefix(_, _) | :base(_) | :opening(_) | :closing => {}
      :broken(problem) => fail problem
    }
  }

  all
}

// Returns a Reader that has the whole document, for a `for` loop over its statements.
pub fn read(
  document: [u8],
  base: Base? = none,
  limit: Limit? = none,
  format: Format = :turtle,
  stem: Stem? = none,
) -> Reader {
  claim result.is_at_start(base, limit, format, stem)
  claim result.is_reading(document) and result.is_finished()

  var reader = Reader.new(base, limit, format, stem)
  reader.push(document)
  reader.finish()
  reader
}

// Reads one document, which may arrive in chunks, one statement at a time.
pub type Reader {
  lexer: Lexer,
  splitter: Splitter,
  document: Document,
  braces: Braces = Braces.new(),
  latest: ProofOnly<RawStatement?> = proof_only(none),  // What the latest statement was read from.
  latest_end: ProofOnly<Int> = proof_only(0),
}
  // Each anonymous thing and each brace has a byte of its own, which keeps their counts in range.
  claim 0 <= @document.generated_count <= @lexer.size() - @splitter.backlog(@lexer)
  claim @braces.depth() <= @lexer.size() - @splitter.backlog(@lexer)
  claim @document.format == @lexer.format
  claim every method { @format() == old @format() }

// Returns a Reader that has no input yet.
pub fn Reader.new(
  base: Base? = none,
  limit: Limit? = none,
  format: Format = :turtle,
  stem: Stem? = none,
) -> Reader {
  claim result.is_at_start(base, limit, format, stem)
  claim result.size() == 0 and not result.is_finished()
  claim every text: List<u8> { result.is_reading(text) }

  Reader {
    lexer: Lexer.new(format),
    splitter: Splitter.new(format),
    document: Document.new(base, limit, format, stem),
  }
}

// Adds the next bytes of the document. A chunk may end anywhere, even inside a character.
pub fn Reader.push(edit self, chunk: [u8]) {
  require not @is_finished()
  require @has_room_for(chunk)
  claim @has_stayed(old self) and @size() == old @size() + chunk.size and not @is_finished()
  claim every text: List<u8> {
    if (old self).is_reading(text) and appears_at(text, chunk, old @size()) { @is_reading(text) }
  }

  @lexer.push(chunk)
}

// Says that the document has ended. Go on calling `next` afterward, since the last statement may
// have been waiting for this.
pub fn Reader.finish(edit self) {
  claim @has_stayed(old self) and @is_finished()
  claim every text: List<u8> {
    if (old self).is_reading(text) and text.size == @size() { @is_reading(text) }
  }

  @lexer.finish()
}

// Whether `finish` has been called.
pub fn Reader.is_finished(self) -> Bool { @lexer.is_finished }

// Whether the document would still be within 4 EiB, so that its positions fit in an Int. Only a
// program that has to prove that `push` can't panic needs to ask.
pub fn Reader.has_room_for(self, chunk: [u8]) -> Bool { @lexer.has_room_for(chunk) }

pub Reader is Iterator {
  // Returns the next statement, or none if the bytes so far hold no more whole ones.
  fn next(edit self) -> Statement? {
    claim never panics
    claim terminates
    claim @follows_tokens(old self, result)
    claim every text: List<u8> {
      if (old self).is_reading(text) {
        @is_reading(text)
          and @follows_text(old self, result, text)
          and @follows_braces(old self, result, text)
      }
    }

    // Each statement uses something up, so a loop over them ends.
    claim @size() == old @size() and @is_finished() == old @is_finished()
    claim @lexer.unread() <= old @lexer.unread()
    claim result is none
      or @lexer.unread() < old @lexer.unread()
      or @queued() < old @queued()
      or (@queued() == old @queued() and @braces.depth() < old @braces.depth())

    raw = @splitter.next(edit @lexer) else return @unclosed_graph()
    @latest = proof_only(raw)
    @latest_end = proof_only(raw.span().end.offset)
    outcome = @document.read(raw, @braces.place()) catch problem { Outcome.other(:broken(problem)) }
    @braces.pass(raw.tokens[raw.tokens.size - 1], outcome.opened())
    outcome.into_statement(raw.span())
  }
}

// Returns the empty statement that follows the last, if the input has ended with a `{` unmatched.
fn Reader.unclosed_graph(edit self) -> Statement? {
  if not @is_finished() { return none }
  problem = try @braces.finish()
  end = @lexer.position()
  @latest = proof_only(none)
  @latest_end = proof_only(end.offset)
  Statement { content: :broken(problem), span: Span { start: end, end } }
}

// How many tokens have been made, and are in no statement yet.
fn Reader.queued(self) -> Int { @splitter.queued(@lexer) }
