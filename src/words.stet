// The kinds of text that callers send.
import unicode

// What a person, a trial, a plot, a variety or a sample is called.
pub type Name = Text
  where 1 <= it.char_count() <= 80 and unicode.trim(it) == it,
    "must have 1 to 80 characters, with no space at either end"
