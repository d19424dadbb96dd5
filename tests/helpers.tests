import triples { Base, Format, Limit, Statement }

// Lists what a document gives, in a short form: triples as N-Triples without the period, with the
// standard namespaces abbreviated, and problems after a "!".
pub fn outline(
  document: [u8],
  base: Base? = none,
  limit: Limit? = none,
  format: Format = :turtle,
) -> List<Text> {
  triples.read(document, base, limit, format).list().flat_map(describe)
}

fn describe(statement: Statement) -> List<Text> {
  match statement.content {
    :facts(facts) => facts.map(triple => abbreviate("{triple}".trim_suffix(" .")))
    :prefix(_, _) | :base(_) => []
    :broken(problem) => ["! {problem}"]
  }
}

fn abbreviate(line: Str) -> Text {
  line
    .replace("http://www.w3.org/1999/02/22-rdf-syntax-ns#", "rdf:")
    .replace("http://www.w3.org/2001/XMLSchema#", "xsd:")
}
