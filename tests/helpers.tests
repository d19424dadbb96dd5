import triples { Base, Format, Limit, Reader, Statement, Stem }

// Lists what a document gives, in a short form: triples as N-Triples without the period, with the
// standard namespaces abbreviated, and problems after a "!". An opening is its name and a "{".
pub fn outline(
  document: [u8],
  base: Base? = none,
  limit: Limit? = none,
  format: Format = :turtle,
) -> List<Text> {
  triples.read(document, base, limit, format).list().flat_map(describe)
}

// These outline a document, after checking that it gives the same in chunks of every size.
pub fn stemmed(
  document: [u8],
  stem: Stem?,
  limit: Limit? = none,
  format: Format = :turtle,
) -> List<Text> {
  outline_in_any_chunks(document, limit, format, stem)
}

pub fn trig(document: [u8], limit: Limit? = none) -> List<Text> {
  outline_in_any_chunks(document, limit, :trig)
}

pub fn quads(document: [u8], limit: Limit? = none) -> List<Text> {
  outline_in_any_chunks(document, limit, :nquads)
}

fn outline_in_any_chunks(
  document: [u8],
  limit: Limit?,
  format: Format,
  stem: Stem? = none,
) -> List<Text> {
  whole = triples.read(document, none, limit, format, stem).list()
  for size in 1..document.size {
    var reader = Reader.new(none, limit, format, stem), found = List<Statement>()
    for chunk in document.chunks(size) {
      reader.push(chunk)
      while reader.next() is some(statement) { found.push(statement) }
    }

    reader.finish()
    expect found + (take reader).list() == whole
  }

  whole.flat_map(describe)
}

fn describe(statement: Statement) -> List<Text> {
  match statement.content {
    :facts(facts) => facts.map(triple => abbreviate("{triple}".trim_suffix(" .")))
    :prefix(_, _) | :base(_) => []
    :opening(some(graph)) => ["{graph.name} \{"]
    :opening(none) => [`{`]
    :closing => ["}"]
    :broken(problem) => ["! {problem}"]
  }
}

fn abbreviate(line: Str) -> Text {
  line
    .replace("http://www.w3.org/1999/02/22-rdf-syntax-ns#", "rdf:")
    .replace("http://www.w3.org/2001/XMLSchema#", "xsd:")
}
