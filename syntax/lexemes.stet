// Finds where each piece of the input ends, without judging what's inside it. That way a broken
// string or name has an end just as a good one does, and its periods stay inside it.

import ../types/formats { Format }
import ../rules/extents
import ../rules/lines
import ../rules/spelling

const white_space = ascii_set(" \t\r\n")
const spaces = ascii_set(" \t")
const marks = ascii_set(";,[]()")

// A word is a run of names, numbers and keywords with nothing between them, such as `ex:a.b.`.
pub type Shape = white_space | comment | mark | word | iri | string | long_string

// `is_closed` is false for a string or an IRI that lacks its closing quote or bracket.
pub data Lexeme { shape: Shape, size: Size, is_closed: Bool = true } where size > 0

pub spec fn is_mark(byte: u8, format: Format) -> Bool {
  byte is '.' | '\r' | '\n' or marks.has(byte) or extents.is_brace(byte, format)
}

// In the other formats, a brace is just a mistake in a word.
fn is_brace(byte: u8, format: Format) -> Bool { format == :trig and byte is '{' | '}' }

// Whether it has its mark, or its quotes or brackets, at the start of `input`.
pub spec fn Lexeme.is_whole(self, input: [u8], format: Format) -> Bool {
  @size <= input.size and match @shape {
    :mark => @size == 1 and is_mark(input[0], format)
    :iri if @is_closed => @size >= 2 and input[0] == '<' and input[@size - 1] == '>'
    :string if @is_closed =>
      spelling.has_quotes(input[..@size], 1) and not spelling.has_quotes(input[..@size], 3)
    :long_string if @is_closed => spelling.has_quotes(input[..@size], 3)
    else => true
  }
}

// `needs_more` holds how many bytes the next search can skip, so that a long string that arrives
// in small chunks is only searched once.
pub type Search = found(Lexeme) | needs_more(Size)

const line_breaks = ascii_set("\r\n")
const word_stops = ascii_set(" \t\r\n;,[]()<\"'#\\")
const trig_word_stops = ascii_set(" \t\r\n;,[]()<\"'#\\\{}")
const iri_stops = ascii_set(">\r\n")
const string_stops = ascii_set("\"'\\\r\n")
const long_string_stops = ascii_set("\"'\\")

// Whether `input` could be all that has arrived so far of `text`.
pub spec fn may_become(input: [u8], is_final: Bool, text: [u8]) -> Bool {
  input.is_prefix_of(text) and (not is_final or input.size == text.size)
}

// Whether a search for the end of the text's first lexeme can skip this many bytes.
pub spec fn can_skip(text: [u8], count: Int, format: Format) -> Bool {
  opening = extents.opening_size(text, format)
  extents.stop(text, max(count, opening), format) == extents.stop(text, opening, format)
}

// Whether a search of part of the text gave what a look at all of it would.
pub spec fn Search.is_right_for(self, text: [u8], format: Format) -> Bool {
  match self {
    :needs_more(count) => can_skip(text, count, format)
    :found(lexeme) if lexeme.shape == :white_space => every at in 0..lexeme.size {
      extents.is_white_space(text.get(at))
        and not (format == :nquads and lines.is_break(text.get(at)))
    }
    :found(lexeme) => text.size > 0
      and lexeme.shape == extents.shape(text, format)
      and lexeme.size == extents.size(text, format)
      and (lexeme.shape is :mark | :word | :comment
        or lexeme.is_closed == extents.is_closed(text, format))
  }
}

// Finds the lexeme that `input` starts with. `searched` is 0, or what the last search returned.
pub fn find(input: [u8], searched: Size, is_final: Bool, format: Format) -> Search {
  require not input.is_empty(), searched <= input.size
  claim match result {
    :found(lexeme) => lexeme.is_whole(input, format)
    :needs_more(skippable) => skippable <= input.size and not is_final
  }

  claim every text: List<u8> {
    if may_become(input, is_final, text) and can_skip(text, searched, format) {
      result.is_right_for(text, format)
    }
  }

  if not is_final and is_shape_unknown(input) { return :needs_more(0) }
  shape = shape_of(input, format)
  search = match shape {
    :white_space if format == :nquads => Search.found(Lexeme { shape, size: input.skip(1, spaces) })
    :white_space => :found(Lexeme { shape, size: input.skip(1, white_space) })
    :mark => :found(Lexeme { shape, size: 1 })
    :comment => find_end(input, shape, max(searched, 1), line_breaks, format)
    :word if format == :trig => find_end(input, shape, searched, trig_word_stops, format)
    :word => find_end(input, shape, searched, word_stops, format)
    :iri => find_end(input, shape, max(searched, 1), iri_stops, format)
    :string => find_end(input, shape, max(searched, 1), string_stops, format)
    :long_string if format == :nquads =>
      find_end(input, shape, max(searched, 3), string_stops, format)
    :long_string => find_end(input, shape, max(searched, 3), long_string_stops, format)
  }

  if is_final and search is :needs_more(_) { :found(cut_off(input, shape, format)) } else { search }
}

// A period may start a number, and a quote may be the first of three.
fn is_shape_unknown(input: [u8]) -> Bool {
  input is ['.'] | ['"'] | ['"', '"'] | ['\''] | ['\'', '\'']
}

fn shape_of(input: [u8], format: Format) -> Shape {
  require not input.is_empty()
  claim result == extents.shape(input, format)

  match input {
    ['"', '"', '"', ..] | ['\'', '\'', '\'', ..] => :long_string
    ['"', ..] | ['\'', ..] => :string
    ['<', ..] => :iri
    ['#', ..] => :comment
    ['.', '0'..='9', ..] => :word
    ['.', ..] => :mark
    ['\r' | '\n', ..] if format == :nquads => :mark
    [first, ..] if is_brace(first, format) => :mark
    else => if white_space.has(input[0]) {
      :white_space
    } else if marks.has(input[0]) {
      :mark
    } else {
      :word
    }
  }
}

// Inlining gives each shape a loop of its own, which has its stops built in.
inline fn find_end(
  input: [u8],
  shape: Shape,
  from: Size,
  stops: AsciiSet,
  format: Format,
) -> Search {
  require not input.is_empty(), from <= input.size
  proved require shape == extents.shape(input, format), from >= extents.opening_size(input, format)
  proved require stops == match shape {
    :word => if format == :trig { trig_word_stops } else { word_stops }
    :iri => iri_stops
    :string => string_stops
    :long_string => if format == :nquads { string_stops } else { long_string_stops }
    else => line_breaks
  }

  proved require shape is not :white_space | :mark
  claim match result {
    :found(lexeme) => lexeme.is_whole(input, format)
    :needs_more(at) =>
      at <= input.size and at >= from and extents.stop(input, at, format) == input.size
  }

  claim every text: List<u8> {
    if input.is_prefix_of(text)
        and extents.shape(text, format) == shape
        and can_skip(text, from, format) {
      result.is_right_for(text, format)
    }
  }

  var at = from
  loop {
    invariant every text: List<u8> {
      if input.is_prefix_of(text) and extents.shape(text, format) == shape {
        extents.stop(text, at, format) == extents.stop(text, from, format)
      }
    }

    spec start = at
    at += input[at..].find_in_or_end(stops)
    prove every text: List<u8> {
      if input.is_prefix_of(text) and extents.shape(text, format) == shape {
        extents.stop(text, at, format) == extents.stop(text, start, format)
          and text[..at] == input[..at]
      }
    } by {
      extents.passes_over(text, start, at, format)
    }

    byte = input.get(at) else return :needs_more(at)
    if byte == '\\' {
      escaped = input.get(at + 1) else return :needs_more(at)

      // If a broken name could hide its brace, its graph's facts would land in the default graph.
      is_escape =
        not white_space.has(escaped) and not (shape == :word and is_brace(escaped, format))
      at += if is_escape { 2 } else { 1 }
    } else if shape is :word | :comment or line_breaks.has(byte) {
      return :found(cut_off(input[..at], shape, format))
    } else if shape == :long_string {
      // This only waits while the quotes could still be three, so that it never holds up a line.
      if byte == input[0] and (input.get(at + 1) else byte) == byte {
        third = input.get(at + 2) else return :needs_more(at)
        if third == byte { return :found(Lexeme { shape, size: at + 3 }) }
      }

      at += 1
    } else if shape == :iri or byte == input[0] {
      return :found(Lexeme { shape, size: at + 1 })
    } else {
      at += 1
    }
  }
}

// Returns the lexeme for bytes that ended without a closing quote or bracket.
fn cut_off(bytes: [u8], shape: Shape, format: Format) -> Lexeme {
  proved require not bytes.is_empty(),
    shape is not :iri | :string or bytes[0] is not '.' | '{' | '}'

  match shape {
    :white_space | :comment | :mark | :word => Lexeme { shape, size: bytes.size }
    :long_string => Lexeme { shape, size: bytes.size, is_closed: false }
    :iri | :string => Lexeme {
      shape,
      size: size_before_lone_delimiter(bytes, format),
      is_closed: false,
    }
  }
}

// In `:a :b "oops .` the quote was forgotten, and the period is the statement's own. If it stayed
// in the string, the statement on the next line would be lost too. So it is with a brace.
fn size_before_lone_delimiter(line: [u8], format: Format) -> Size {
  claim result == (extents.lone_delimiter(line, format) else line.size)

  trimmed = line.trim_end_chars(white_space)
  last = trimmed.last() else return line.size
  if last != '.' and not is_brace(last, format) { return line.size }
  before = trimmed[..trimmed.size - 1]
  stands_alone = before.size == 1 or before.ends_with(" ") or before.ends_with("\t")
  if stands_alone { before.size } else { line.size }
}
