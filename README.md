# triples

A Stet package that reads abbreviated facts (Turtle) as a flat stream of complete triples.
