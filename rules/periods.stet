// Which of a document's periods are free, and so end a statement. These are only for claims.

import ./terminals

// A word is read from the left, taking the longest terminal each time. If that ever fails, the word
// is one broken name, and only a period at its very end is free.
pub spec fn is_free_in_word(word: [u8], at: Int) -> Bool {
  if is_utf8(word) and is_good_from(word, 0) {
    is_terminal_period(word, 0, at)
  } else {
    at == word.size - 1 and word.get(at) == '.' and not terminals.is_escaped(word, at)
  }
}

pub spec fn is_good_from(word: [u8], start: Int) -> Bool {
  decreases word.size - start

  if start < 0 or start >= word.size { return true }
  size = terminals.first_size(word[start..]) else return false
  is_good_from(word, start + size)
}

// Whether the terminal that covers `at` is just a period.
pub spec fn is_terminal_period(word: [u8], start: Int, at: Int) -> Bool {
  decreases word.size - start

  if start < 0 or start >= word.size or at < start { return false }
  size = terminals.first_size(word[start..]) else return false
  if at < start + size {
    size == 1 and word[at] == '.'
  } else {
    is_terminal_period(word, start + size, at)
  }
}
