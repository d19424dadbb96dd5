// Where a statement is among a document's graphs, and so where its facts go.

import ../types/positions { Position }
import ../types/statements { Graph }

// A graph is broken if its `{` ended a broken statement.
pub type Place = outside | graph(Destination) | broken_graph

// The graph that facts go into, and where its name was written. The default graph has neither.
pub data Destination { graph: Frozen<Graph>? = none, origin: Position? = none }
