// Reads abbreviated facts (Turtle) as a flat stream of complete triples.

pub module

// Documents come from outside, so each index and slice has to be proved.
must only panic explicitly
must terminate

import ./model/positions
import ./model/problems
import ./model/statements
import ./model/terms
import ./syntax/document { Document }
import ./syntax/input { Input }
import ./syntax/lexer { Lexer }
import ./syntax/scope
import ./syntax/splitter { Splitter, Tokens }

pub type Statement = statements.Statement
pub type Content = statements.Content
pub type Triple = statements.Triple
pub type Origin = statements.Origin
pub type Term = terms.Term
pub type Blank = terms.Blank
pub type Literal = terms.Literal
pub type Position = positions.Position
pub type Span = positions.Span
pub type Problem = problems.Problem
pub type Reason = problems.Reason
pub type Expected = problems.Expected

// What relative IRIs are resolved against until the document declares its own base. It's an IRI
// with a scheme. Check one that comes from outside with `Base.of`.
pub type Base = scope.Base

// Returns all of a document's triples, or fails at its first broken statement.
pub fn parse(document: [u8], base: Base? = none) -> List<Triple> fails Problem {
  var all = List<Triple>()
  var reader = read(document, base)
  while reader.next() is some(statement) {
    decreases reader.backlog()

    match take statement.content {
      :facts(triples) => all.append(triples)
      :prefix(_, _) | :base(_) => {}
      :broken(problem) => fail problem
    }
  }

  all
}

// Returns a Reader that has the whole document, for a `for` loop over its statements.
pub fn read(document: [u8], base: Base? = none) -> Reader {
  var reader = Reader.new(base)
  reader.push(document)
  reader.finish()
  reader
}

// Reads one document, which may arrive in chunks, one statement at a time.
pub type Reader { lexer: Lexer, splitter: Splitter, document: Document }

// The most statements that the input so far can still give.
spec fn Reader.backlog(self) -> Int { @splitter.pending.size + @lexer.backlog() }

pub fn Reader.new(base: Base? = none) -> Reader {
  claim result.document.scope.prefixes.is_empty()

  Reader { lexer: Lexer.new(), splitter: Splitter.new(), document: Document.new(base) }
}

// Adds the next bytes of the document. A chunk may end anywhere, even inside a character.
pub fn Reader.push(edit self, chunk: [u8]) {
  require not @is_finished()

  @lexer.push(chunk)
}

// Says that the document has ended. Go on calling `next` afterward, since the last statement may
// have been waiting for this.
pub fn Reader.finish(edit self) { @lexer.finish() }

pub fn Reader.is_finished(self) -> Bool { @lexer.is_finished }

pub Reader is Iterator {
  // Returns the next statement, or none if the bytes so far hold no more whole ones.
  fn next(edit self) -> Statement? {
    claim if result is some(statement) {
      @document.follows(old @document, statement.content)
    } else {
      identical(@document, old @document)
    }

    claim if result is not none { @backlog() < old @backlog() }

    tokens = try @next_tokens()
    content = @document.read(Input.new(tokens)) catch problem { Content.broken(problem) }
    span = Span { start: tokens[0].span.start, end: tokens[tokens.size - 1].span.end }
    Statement { content, span }
  }
}

fn Reader.next_tokens(edit self) -> Tokens? {
  claim @backlog() + (result?.size else 0) <= old @backlog()

  while @lexer.next() is some(token) {
    decreases @lexer.backlog()
    invariant @backlog() <= old @backlog()

    if @splitter.add(token) is some(tokens) { return tokens }
  }

  if @is_finished() { @splitter.finish() } else { none }
}
