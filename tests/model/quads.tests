// Writes N-Quads, where each line is one statement, whatever its tokens were drafted as.

import triples { Limit }
import ./documents { Model }
import ./drafts { Draft, Fact, Part }
import ./grammar { Token }
import ./plans { Ending, Gap, Plan, QuadStep, Start, Step }

pub fn write(
  start: Start,
  steps: [(Gap, QuadStep)],
  last: (Plan, Ending)?,
  limit: Limit?,
) -> Model {
  var writer = LineWriter { model: Model(start, limit, :nquads) }
  for step in start.declarations() { writer.add_step(step) }
  for (gap, step) in steps {
    writer.separate(gap)
    match step {
      :plain(plain) => writer.add_step(plain)
      :quad(quad) => writer.add(drafts.of_quad(writer.model.state(), quad), :space)
    }
  }

  if last is some((plan, ending)) {
    writer.add(drafts.of_last(writer.model.state(), plan, ending), :space)
  }

  writer.end_line()
  writer.model.finish()
  writer.model
}

// `line` has the tokens of the line that hasn't ended.
type LineWriter { model: Model, line: List<Token> = [] }

fn LineWriter.add_step(edit self, step: Step) {
  @add(drafts.of_step(@model.state(), step), step.gap_between_tokens())
}

fn LineWriter.add(edit self, draft: Draft, gap: Gap) {
  for token in draft.tokens {
    if token.written != "." { @separate(gap) }
    (start, rest) = token.written.cut('\n')
    cut = Token { written: start, role: :invalid(:unclosed_string), ends_line: true }
    @line.push(if rest is none { token } else { cut })
    if @line[@line.size - 1].ends_line { @end_line() }
  }
}

// Every gap but a space ends the line.
fn LineWriter.separate(edit self, gap: Gap) {
  if gap == :space { return }
  @end_line()
  @model.page.text.add(gap.written)
}

fn LineWriter.end_line(edit self) {
  if @line.is_empty() { return }
  var draft = Draft { state: @model.state(), tokens: replace(edit @line, []) }
  parts =
    List.filled_by(draft.tokens.size, token => Part { printed: draft.tokens[token].printed, token })
  if parts is [subject, property, value, ..] { draft.facts.push(Fact { subject, property, value }) }
  if parts is [_, _, _, graph, _] { draft.graph = graph }
  @model.write(draft, :space)
}
