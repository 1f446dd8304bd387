// The names of people and sections, and when two spellings are the same name.
import unicode

pub type Name = Text where is_name(it), "must be one line of 1 to 200 characters"

fn is_name(text: Str) -> Bool {
  text.char_count() <= 200
    and not unicode.trim(text).is_empty()
    and text.chars.all(char => char == '\t' or not char.is_unsafe_to_print())
}

// Two names have the same key if they differ only in case or in extra spaces. Keys are stored, so
// changing this takes a migration.
pub fn key(name: Str) -> Text { unicode.name_key(unicode.words(name).join(" ")) }

pub fn are_same(a: Str, b: Str) -> Bool {
  // The tests of `key` only cover the rules about holders if this adds no leniency of its own.
  claim result == (key(a) == key(b))

  key(a) == key(b)
}
