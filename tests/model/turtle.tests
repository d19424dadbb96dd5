// Writes Turtle and TriG, where each draft is one statement.

import triples { Limit }
import ./documents { Model }
import ./drafts { Draft }
import ./grammar { Token }
import ./plans { Ending, Opening, Plan, Start, Step, TrigStep }

pub fn write(start: Start, steps: [Step], last: (Plan, Ending)?, limit: Limit?) -> Model {
  var model = Model(start, limit, :turtle)
  for step in start.declarations() + steps { add(edit model, step) }
  finish(edit model, last)
  model
}

pub fn write_trig(start: Start, steps: [TrigStep], last: (Plan, Ending)?, limit: Limit?) -> Model {
  var model = Model(start, limit, :trig)
  for step in start.declarations() { add(edit model, step) }
  for step in steps { add_trig(edit model, step) }
  finish(edit model, last)
  model
}

fn add(edit model: Model, step: Step) {
  model.write(drafts.of_step(model.state(), step), step.gap_between_tokens())
}

fn add_trig(edit model: Model, step: TrigStep) {
  match step {
    :plain(plain) => add(edit model, plain)
    :opening(opening) => open(edit model, opening)
    :closing(last) => close(edit model, last)
    :graph(opening, steps, last) => {
      open(edit model, opening)
      for inner in steps { add(edit model, inner) }
      close(edit model, last)
    }
  }
}

fn open(edit model: Model, opening: Opening) {
  model.write(drafts.of_opening(model.state(), opening), :line)
}

fn close(edit model: Model, last: Step?) {
  if last is some(step) {
    var draft = Draft { ..drafts.of_step(model.state(), step), is_before_closing: true }
    if draft.tokens.last()?.written == "." { _ = draft.tokens.pop() }
    model.write(draft, step.gap_between_tokens())
  }

  brace = Token { written: "}", role: :mark, ends_line: last?.damage is not none }
  model.write(Draft { state: model.state(), tokens: [brace] }, :space)
}

fn finish(edit model: Model, last: (Plan, Ending)?) {
  if last is some((plan, ending)) {
    model.write(drafts.of_last(model.state(), plan, ending), :space)
  }

  model.finish()
}
