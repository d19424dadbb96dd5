// The syntaxes that a document can be in, all from RDF 1.1.

pub type Format = turtle | trig | nquads
