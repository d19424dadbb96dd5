// Pairs up TriG's braces, even those of broken statements, to tell where the next statement is.

import ../types/positions { Position }
import ../types/problems { Problem }
import ../types/statements { Statement }
import ../rules/graphs
import ./places { Destination, Place }
import ./tokens { Token }

// A `{`, and the place that it leads to.
type Brace { position: Position, inside: Place }

// The braces that are unmatched so far. Graphs don't nest, so the inner ones all lead to broken
// graphs, and only need counting.
pub type Braces { outermost: Brace? = none, inner_count: Int = 0 }
  claim @inner_count >= 0 and (@inner_count == 0 or @outermost is not none)

// How many braces are unmatched.
pub spec fn Braces.depth(self) -> Int {
  if @outermost is none { 0 } else { @inner_count + 1 }
}

// Whether the unmatched braces are those of these statements, from the outermost in.
pub spec fn Braces.stands_for(self, open: [Statement]) -> Bool {
  open.size == @depth() and match @outermost?.inside {
    some(:graph(destination)) =>
      open.first() is some(first) and graphs.opened_by(first) == destination
    some(:broken_graph) | none => true
    some(:outside) => false
  }
}

pub fn Braces.new() -> Braces { Braces {} }

pub fn Braces.place(self) -> Place {
  if @inner_count > 0 { :broken_graph } else { @outermost?.inside else :outside }
}

// Moves past a statement, given its last token, which is the only one that can be a brace. If it's
// a good opening, `opened` is its graph.
pub fn Braces.pass(edit self, last: Token, take opened: Destination?) {
  require @inner_count < Int.max_value()

  match last.kind {
    :open_brace if @outermost is none => {
      inside: Place = if opened is some(destination) { :graph(destination) } else { :broken_graph }
      @outermost = Brace { position: last.span.start, inside }
    }
    :open_brace => @inner_count += 1
    :close_brace => if @inner_count > 0 { @inner_count -= 1 } else { @outermost = none }
    else => {}
  }
}

// At the end of the input, returns the problem if a brace is unmatched. It's only returned once.
pub fn Braces.finish(edit self) -> Problem? {
  @inner_count = 0
  brace = try @outermost.take()
  Problem { reason: :unclosed_graph, position: brace.position }
}
