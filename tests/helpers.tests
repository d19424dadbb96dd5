import triples { Base, Format, Limit, Reader, Statement, Stem }

// Lists what a document gives, in a short form: triples as N-Triples without the period, with the
// standard namespaces abbreviated, and problems after a "!". An opening is its name and a "{".
// It first checks that the document gives the same in chunks of every size.
pub fn outline(
  document: [u8],
  base: Base? = none,
  limit: Limit? = none,
  format: Format = :turtle,
  stem: Stem? = none,
) -> List<Text> {
  whole = triples.read(document, base, limit, format, stem).list()
  for size in 1..document.size {
    var reader = Reader.new(base, limit, format, stem), found = List<Statement>()
    for chunk in document.chunks(size) {
      reader.push(chunk)
      while reader.next() is some(statement) { found.push(statement) }
    }

    reader.finish()
    expect found + (take reader).list() == whole
  }

  whole.flat_map(describe)
}

pub fn outline_trig(document: [u8], limit: Limit? = none) -> List<Text> {
  outline(document, limit: limit, format: :trig)
}

pub fn outline_quads(document: [u8], limit: Limit? = none) -> List<Text> {
  outline(document, limit: limit, format: :nquads)
}

// This is for a document that's too long to try in chunks of every size.
pub fn outline_in_one_chunk(document: [u8], limit: Limit) -> List<Text> {
  triples.read(document, limit: limit).list().flat_map(describe)
}

fn describe(statement: Statement) -> List<Text> {
  match statement.content {
    :facts(facts) => facts.map(triple => abbreviate("{triple}".trim_suffix(" .")))
    :prefix(_, _) | :base(_) => []
    :opening(some(graph)) => ["{graph.name} \{"]
    :opening(none) => [`{`]
    :closing => ["}"]
    :broken(problem) => ["! {problem}"]
  }
}

fn abbreviate(line: Str) -> Text {
  line
    .replace("http://www.w3.org/1999/02/22-rdf-syntax-ns#", "rdf:")
    .replace("http://www.w3.org/2001/XMLSchema#", "xsd:")
}
