// Lays tokens out as text, and says where each one landed.

import ./grammar { Token }
import ./plans { Gap }

pub data Page { text: Text }

// Where each token of a statement starts, and where the last one ends, as `line:column@offset`.
pub data Places { starts: List<Text>, end: Text }

pub fn Page.write(edit self, tokens: [Token], gap: Gap) -> Places {
  var starts = List<Text>(), end = ""
  for token in tokens {
    // A period or a brace needs no space before it.
    if token.written is not "." | `{` | "}" { @text.add(gap.written) }
    starts.push(@end())
    @text.add(token.written)
    end = @end()
    if token.ends_line { @text.add("\n") }
  }

  Places { starts, end }
}

// Returns the place just after the text so far, worked out afresh from all of it.
pub fn Page.end(self) -> Text {
  lines = @text.trim_prefix("\u{feff}").replace("\r\n", "\n").replace("\r", "\n")
  column = (lines.cut_last('\n').1 else lines).char_count() + 1
  "{lines.count("\n") + 1}:{column}@{@text.size}"
}
