// Reads abbreviated facts (Turtle) as a flat stream of complete triples.

pub module

import ./model/terms

pub type Term = terms.Term
pub type Blank = terms.Blank
pub type Literal = terms.Literal
