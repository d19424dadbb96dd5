// Groups tokens into statements. It does that before they're parsed, so a broken statement ends
// where a good one would, and resuming after it takes no search.

import ../types/formats { Format }
import ../rules/ends
import ./delimiter_splitter { DelimiterSplitter }
import ./lexer { Lexer }
import ./line_splitter { LineSplitter }
import ./tokens { RawStatement }

pub type Splitter = by_lines(LineSplitter) | by_delimiters(DelimiterSplitter)

pub fn Splitter.new(format: Format) -> Splitter {
  if format == :nquads { :by_lines(LineSplitter()) } else { :by_delimiters(DelimiterSplitter()) }
}

// Returns none if the input so far holds no more whole statements.
pub fn Splitter.next(edit self, edit lexer: Lexer) -> RawStatement? {
  // Each token is only used once, so the statements come to an end.
  claim lexer.size() == old lexer.size()
  claim @backlog(lexer) + (result?.tokens.size else 0) <= (old self).backlog(old lexer)
  claim lexer.unread() <= old lexer.unread()
  claim lexer.unread() < old lexer.unread()
    or @queued(lexer) + (result?.tokens.size else 0) <= (old self).queued(old lexer)

  // Its tokens are the document's, and it starts and ends where its format's rule says.
  claim every text: List<u8> {
    every from: Int {
      if (old self).is_reading(old lexer, text, from) {
        if result is some(raw) {
          @has_read(lexer, text, from, raw)
        } else {
          @is_reading(lexer, text, from)
            and (not lexer.is_finished or (@queued(lexer) == 0 and lexer.offset() == text.size))
        }
      }
    }
  }

  while lexer.next() is some(token) {
    decreases (lexer.unread(), lexer.ready.size)
    invariant @backlog(lexer) <= (old self).backlog(old lexer) and lexer.size() == old lexer.size()
    invariant every text: List<u8> {
      every from: Int {
        if (old self).is_reading(old lexer, text, from) { @is_reading(lexer, text, from) }
      }
    }

    ended = match edit self {
      :by_lines(splitter) => splitter.add(token)
      :by_delimiters(splitter) => splitter.add(token, edit lexer)
    }

    if ended is some(raw) {
      // Without this step, the proof needs a long search.
      prove every text: List<u8> {
        every from: Int {
          if (old self).is_reading(old lexer, text, from) { @has_read(lexer, text, from, raw) }
        }
      } by {
        cases self
      }

      return raw
    }
  }

  if not lexer.is_finished { return none }
  match edit self {
    :by_lines(splitter) => splitter.end_line()
    :by_delimiters(splitter) => splitter.finish()
  }
}

// How many tokens have been made, and are in no statement yet.
pub fn Splitter.queued(self, lexer: Lexer) -> Int {
  lexer.ready.size + match self {
    :by_lines(splitter) => splitter.pending.size
    :by_delimiters(splitter) => splitter.pending.size
  }
}

// The most tokens that can still go into statements, from the input so far.
pub spec fn Splitter.backlog(self, lexer: Lexer) -> Int { @queued(lexer) + lexer.unread() }

// Whether it's reading this text, and has missed no statement's end since the one at `from`.
pub spec fn Splitter.is_reading(self, lexer: Lexer, text: [u8], from: Int) -> Bool {
  match self {
    :by_lines(splitter) => splitter.is_reading(lexer, text, from)
    :by_delimiters(splitter) => lexer.format != :nquads and splitter.is_reading(lexer, text, from)
  }
}

// Whether it has just given this statement, which is the next after the one that ended at `from`.
spec fn Splitter.has_read(self, lexer: Lexer, text: [u8], from: Int, raw: RawStatement) -> Bool {
  ends.is_next(text, from, raw.span(), lexer.format)
    and lexer.has_read(text, raw)
    and @is_reading(lexer, text, raw.span().end.offset)
}
