// Reads abbreviated facts (Turtle) as a flat stream of complete triples.

pub module

// Documents come from outside, so none may crash the reader or keep it going forever.
must not panic
must terminate

import ./model/positions
import ./model/problems
import ./model/statements
import ./model/terms
import ./syntax/document { Document }
import ./syntax/input { Input }
import ./syntax/lexer { Lexer }
import ./syntax/scope
import ./syntax/splitter { Splitter, Tokens }

pub type Statement = statements.Statement
pub type Content = statements.Content
pub type Triple = statements.Triple
pub type Origin = statements.Origin
pub type Term = terms.Term
pub type Blank = terms.Blank
pub type Literal = terms.Literal
pub type Position = positions.Position
pub type Span = positions.Span
pub type Problem = problems.Problem
pub type Reason = problems.Reason
pub type Expected = problems.Expected

// What relative IRIs are resolved against until the document declares its own base. It's an IRI
// with a scheme. Check one that comes from outside with `Base.of`.
pub type Base = scope.Base

// Returns all of a document's triples, or fails at its first broken statement.
pub fn parse(document: [u8], base: Base? = none) -> List<Triple> fails Problem {
  claim never panics
  claim terminates

  var all = List<Triple>()
  var reader = read(document, base)
  while reader.next() is some(statement) {
    decreases (reader.lexer.unread(), reader.queued())

    match take statement.content {
      :facts(triples) => all.append(triples)
      :prefix(_, _) | :base(_) => {}
      :broken(problem) => fail problem
    }
  }

  all
}

// Returns a Reader that has the whole document, for a `for` loop over its statements.
pub fn read(document: [u8], base: Base? = none) -> Reader {
  var reader = Reader.new(base)
  reader.push(document)
  reader.finish()
  reader
}

// Reads one document, which may arrive in chunks, one statement at a time.
pub type Reader { lexer: Lexer, splitter: Splitter, document: Document }
  // Each anonymous thing has a byte of its own, which keeps their numbers in range.
  claim 0 <= @document.generated_count <= @lexer.size() - @backlog()

// The most tokens that can still go into statements, from the input so far.
spec fn Reader.backlog(self) -> Int { @splitter.pending.size + @lexer.backlog() }

// The tokens that are made, and not yet in a statement.
fn Reader.queued(self) -> Int { @splitter.pending.size + @lexer.ready.size }

pub fn Reader.new(base: Base? = none) -> Reader {
  claim result.document.scope.prefixes.is_empty()

  Reader { lexer: Lexer.new(), splitter: Splitter.new(), document: Document.new(base) }
}

// Adds the next bytes of the document. A chunk may end anywhere, even inside a character.
pub fn Reader.push(edit self, chunk: [u8]) {
  require not @is_finished()
  require @has_room_for(chunk)

  @lexer.push(chunk)
}

// Says that the document has ended. Go on calling `next` afterward, since the last statement may
// have been waiting for this.
pub fn Reader.finish(edit self) { @lexer.finish() }

pub fn Reader.is_finished(self) -> Bool { @lexer.is_finished }

// Whether the document would still be within 4 EiB, so that its positions fit in an Int. Only a
// program that has to prove that `push` can't panic needs to ask.
pub fn Reader.has_room_for(self, chunk: [u8]) -> Bool { @lexer.has_room_for(chunk) }

pub Reader is Iterator {
  // Returns the next statement, or none if the bytes so far hold no more whole ones.
  fn next(edit self) -> Statement? {
    claim never panics
    claim terminates
    claim if result is some(statement) {
      @document.follows(old @document, statement.content)
    } else {
      identical(@document, old @document)
    }

    claim @lexer.unread() <= old @lexer.unread()
    claim result is none or @lexer.unread() < old @lexer.unread() or @queued() < old @queued()

    tokens = try @next_tokens()
    content = @document.read(Input.new(tokens)) catch problem { Content.broken(problem) }
    span = Span { start: tokens[0].span.start, end: tokens[tokens.size - 1].span.end }
    Statement { content, span }
  }
}

fn Reader.next_tokens(edit self) -> Tokens? {
  claim @lexer.size() == old @lexer.size()
  claim @backlog() + (result?.size else 0) <= old @backlog()
  claim @lexer.unread() <= old @lexer.unread()
  claim result is none or @lexer.unread() < old @lexer.unread() or @queued() < old @queued()

  while @lexer.next() is some(token) {
    decreases (@lexer.unread(), @lexer.ready.size)
    invariant @lexer.unread() <= old @lexer.unread()
    invariant @lexer.unread() < old @lexer.unread() or @queued() == old @queued()
    invariant @backlog() <= old @backlog() and @lexer.size() == old @lexer.size()

    if @splitter.add(token) is some(tokens) { return tokens }
  }

  if @is_finished() { @splitter.finish() } else { none }
}
