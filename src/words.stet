// The kinds of text that callers send.
import unicode

// What a person, a trial, a plot, a variety or a sample is called.
pub type Name = Text
  where 1 <= it.char_count() <= 80 and unicode.trim(it) == it,
    "must have 1 to 80 characters, with no space at either end"

// A note, or the reason for a decision.
pub type Remark = Text
  where it.char_count() <= 1000 and not unicode.trim(it).is_empty(),
    "must have up to 1,000 characters, and can't be blank"
