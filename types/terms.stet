// The things that a fact can mention, and how N-Triples writes them.

pub const rdf = "http://www.w3.org/1999/02/22-rdf-syntax-ns#"
pub const xsd = "http://www.w3.org/2001/XMLSchema#"
pub const xsd_string: Text = "{xsd}string"

// The characters that an IRI can't hold.
pub const not_in_iri = ascii_set_where(c => c <= ' ' or `<>"{}|^\`.has(c) or c == 0x60)

const escaped_in_string = ascii_set_where(c => c < ' ' or c is '"' | '\\' | 0x7f)

pub type Term = iri(Text) | blank(Blank) | literal(Literal)

// A thing with no IRI. It was either written with a label, such as `_:ann`, or made for a bracket
// or a cell of a list. Without a stem, it only has a meaning within its own document.
pub type Blank =
  | written(Text)
  | generated(Int)
  | stemmed(Stem, Int)  // What's generated if the document is read with a stem.
  | lookalike(Text)     // With a stem, a written label that some stem could generate, as `cat_1`.

// It has no underscore, so that a name shows where its stem ends.
pub type Stem = Text
  where is_stem(it),
    "has to be an ASCII letter followed by ASCII letters and digits, 32 characters at most"

fn is_stem(text: Str) -> Bool {
  1 <= text.size <= 32
    and text[0].is_letter()
    and text.bytes.all(c => c.is_letter() or c.is_digit())
}

// `value` is the text as it was written, with its escapes decoded, so `1.50` stays "1.50".
pub data Literal { value: Text, datatype: Text = xsd_string, language: Text? = none }

pub fn anonymous(number: Int, stem: Stem?) -> Blank {
  if stem is some(given) { :stemmed(given, number) } else { :generated(number) }
}

pub fn labeled(label: Str, stem: Stem?) -> Blank {
  if stem is not none and is_lookalike(label) { :lookalike(label) } else { :written(label) }
}

// Whether an anonymous thing could have this name. It may be in another document that's merged with
// this one, so any stem and any number count.
pub fn is_lookalike(label: Str) -> Bool {
  (start, some(digits)) = label.cut('_') else return false
  is_stem(start) and digits.to_int() is some(number) and number >= 1 and digits == "{number}"
}

// Returns the name that follows `_:` in N-Triples. Generated names are `_1`, `_2` and so on, after
// any stem. To keep it apart from those, a written label gets an underscore before it if it starts
// with one, or is a lookalike.
pub fn Blank.label(self) -> Text {
  match self {
    :generated(number) => "_{number}"
    :stemmed(stem, number) => "{stem}_{number}"
    :written(label) => if label.starts_with("_") { "_{label}" } else { label }
    :lookalike(label) => "_{label}"
  }
}

Blank is Shown {
  fn text(self) -> Text { "_:{@label()}" }
}

Term is Shown {
  fn text(self) -> Text {
    match self {
      :iri(iri) => iri_text(iri)
      :blank(blank) => blank.text()
      :literal(literal) => literal_text(literal)
    }
  }
}

pub fn iri_text(iri: Str) -> Text { "<{escape(iri, not_in_iri, numeric_escape)}>" }

fn literal_text(literal: Literal) -> Text {
  quoted = "\"{escape(literal.value, escaped_in_string, string_escape)}\""
  if literal.language is some(language) { return "{quoted}@{language}" }
  if literal.datatype == xsd_string { quoted } else { "{quoted}^^{iri_text(literal.datatype)}" }
}

fn escape(text: Str, special: AsciiSet, escape_byte: fn(u8) -> Text) -> Text {
  var out = "", rest = text
  loop {
    (run, after) = rest.cut_in(special)
    out.add(run)
    tail = after else return out
    out.add(escape_byte(rest[run.size]))
    rest = tail
  }
}

fn string_escape(byte: u8) -> Text {
  match byte {
    '"' => `\"`
    '\\' => `\\`
    '\n' => `\n`
    '\r' => `\r`
    '\t' => `\t`
    else => numeric_escape(byte)
  }
}

fn numeric_escape(byte: u8) -> Text { "\\u{Int(byte).hex(4).upper_ascii()}" }
