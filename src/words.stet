// The kinds of text that callers send.
import unicode

// What a person, a trial, a plot, a variety or a sample is called.
pub type Name = Text
  where 1 <= it.char_count() <= 80 and unicode.trim(it) == it,
    "must have 1 to 80 characters, with no space at either end"

// A new sample's code. One with nothing visible in it counts as empty, so it gets Name's message.
// Stet takes a message only as a literal, and src/annotations.tests checks that the two match.
pub type SampleCode = Name
  where not key_of(it).is_empty(), "must have 1 to 80 characters, with no space at either end"

// A note, or the reason for a decision.
pub type Remark = Text
  where it.char_count() <= 1000 and not unicode.trim(it).is_empty(),
    "must have up to 1,000 characters, and can't be blank"

// Two names have the same key if they differ only in case, in how an accent was typed, in the kind
// of dash, in the kind or the width of a gap, or by characters that can't be seen. Samples' keys
// are saved, so a change here needs a migration that has them made again.
pub fn key_of(name: Str) -> Text {
  var seen = ""
  for char in name.chars {
    if not is_unseen(char) {
      seen.push_char(if is_dash(char) { '-' } else { char })
    }
  }

  unicode.name_key(unicode.words(seen).join(" "))
}

const minus_sign: Char = '\u{2212}'

fn is_dash(char: Char) -> Bool {
  unicode.category(char) == :dash_punctuation or char == minus_sign
}

fn is_unseen(char: Char) -> Bool {
  unicode.is_default_ignorable(char) or (unicode.category(char) == :control and not char.is_space())
}
