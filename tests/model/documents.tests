// A document as it's being written, with the answers that reading it should give.

import triples { Base, Format, Limit, Stem }
import ./answers { Answers }
import ./drafts { Draft, State }
import ./page { Page }
import ./plans { Gap, Start }

// The first four fields are what the document is to be read with.
pub data Model {
  base: Base?,
  limit: Limit?,
  format: Format,
  stem: Stem?,
  page: Page,
  answers: Answers,
}

pub fn Model.new(start: Start, limit: Limit?, format: Format) -> Model {
  base: Base? = if start.has_base { "x:/given/" } else { none }
  stem: Stem? = if start.has_stem { "cat" } else { none }
  page = Page { text: if start.has_byte_order_mark { "\u{feff}" } else { "" } }
  Model { base, limit, format, stem, page, answers: Answers(limit, format, State { base, stem }) }
}

pub fn Model.state(self) -> State { @answers.state }

// Writes one statement, with this gap between its tokens.
pub fn Model.write(edit self, draft: Draft, gap: Gap) {
  places = @page.write(draft.tokens, gap)
  @answers.add(draft, places)
}

pub fn Model.finish(edit self) { @answers.finish(@page.end()) }
