// Reads abbreviated facts (Turtle) as a flat stream of complete triples.

pub module

import ./model/positions
import ./model/problems
import ./model/statements
import ./model/terms
import ./syntax/facts
import ./syntax/input { Input }
import ./syntax/lexer { Lexer }
import ./syntax/tokens { Token }

pub type Statement = statements.Statement
pub type Content = statements.Content
pub type Triple = statements.Triple
pub type Origin = statements.Origin
pub type Term = terms.Term
pub type Blank = terms.Blank
pub type Literal = terms.Literal
pub type Position = positions.Position
pub type Span = positions.Span
pub type Problem = problems.Problem
pub type Reason = problems.Reason
pub type Expected = problems.Expected

// Returns all of a document's triples, or fails at its first broken statement.
pub fn parse(document: [u8]) -> List<Triple> fails Problem {
  var all = List<Triple>()
  for statement in read(document) {
    match take statement.content {
      :facts(triples) => all.append(triples)
      :broken(problem) => fail problem
    }
  }

  all
}

// Returns a Reader that has the whole document, for a `for` loop over its statements.
pub fn read(document: [u8]) -> Reader {
  var reader = Reader.new()
  reader.push(document)
  reader.finish()
  reader
}

// Reads one document, which may arrive in chunks, one statement at a time.
pub type Reader { lexer: Lexer, pending: List<Token> }

pub fn Reader.new() -> Reader { Reader { lexer: Lexer.new(), pending: [] } }

// Adds the next bytes of the document. A chunk may end anywhere, even inside a character.
pub fn Reader.push(edit self, chunk: [u8]) {
  require not @is_finished()

  @lexer.push(chunk)
}

// Says that the document has ended. Go on calling `next` afterward, since the last statement may
// have been waiting for this.
pub fn Reader.finish(edit self) { @lexer.finish() }

pub fn Reader.is_finished(self) -> Bool { @lexer.is_finished }

pub Reader is Iterator {
  // Returns the next statement, or none if the bytes so far hold no more whole ones.
  fn next(edit self) -> Statement? {
    while @lexer.next() is some(token) {
      is_last = token.kind == :period
      @pending.push(token)
      if is_last { return @take_statement() }
    }

    if @is_finished() and not @pending.is_empty() { @take_statement() } else { none }
  }
}

fn Reader.take_statement(edit self) -> Statement {
  require not @pending.is_empty()

  tokens = replace(edit @pending, [])
  content = Content.facts(facts.expand(Input.new(tokens))) catch problem { Content.broken(problem) }
  span = Span { start: tokens[0].span.start, end: tokens[tokens.size - 1].span.end }
  Statement { content, span }
}
