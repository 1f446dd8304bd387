// The names of people and sections, and when two spellings are the same name.
import unicode

pub type Name = Text where is_name(it), "must be one line of 1 to 200 characters"
pub type NewName = Name where is_legible(it), "has an invisible character"
pub type Names = List<Name> where are_distinct(it), "has the same name twice"

fn is_name(text: Str) -> Bool {
  text.char_count() <= 200
    and not unicode.trim(text).is_empty()
    and text.chars.all(char => char == '\t' or not char.is_unsafe_to_print())
}

// Whether a person who reads the name could type it again. An invisible character makes another
// name of it, so a new one may only have those that shape the letters of a word outside ASCII.
// `Name` doesn't ask for this, since it also has to fit the names that are already stored.
pub fn is_legible(name: Str) -> Bool {
  var last_seen = ' '
  for char in name.chars {
    if not is_invisible(char) {
      last_seen = char
    } else if not shapes_letters(char) or last_seen.is_space() or Int(last_seen) < 128 {
      return false
    }
  }

  true
}

// Whether a text has nothing but white space, control characters and invisible characters.
pub fn is_blank(text: Str) -> Bool {
  text.chars.all(
    char => char.is_space() or unicode.category(char) is :control or is_invisible(char)
  )
}

// Unicode's own list leaves out the blank Braille pattern, the annotation marks and the stand-in
// for an object.
fn is_invisible(char: Char) -> Bool {
  unicode.is_default_ignorable(char) or char is '\u{2800}' | '\u{fff9}'..='\u{fffc}'
}

// The joiners of Persian and Indic spelling, and the variation selectors of Mongolian and Japanese.
fn shapes_letters(char: Char) -> Bool {
  char is '\u{200c}' | '\u{200d}' | '\u{180b}'..='\u{180f}' | '\u{fe00}'..='\u{fe0f}'
    | '\u{e0100}'..='\u{e01ef}'
}

// Two names have the same key if they differ only in case or in extra spaces. Keys are stored, so
// changing this takes a migration.
pub fn key(name: Str) -> Text { unicode.name_key(unicode.words(name).join(" ")) }

pub fn are_same(a: Str, b: Str) -> Bool {
  // The tests of `key` only cover the rules about holders if this adds no leniency of its own.
  claim result == (key(a) == key(b))

  key(a) == key(b)
}

pub fn are_distinct(list: [Name]) -> Bool {
  claim result == every j in 0..list.size {
    every i in 0..j { key(list[i]) != key(list[j]) }
  }

  if list.size < 2 { return true }
  keys = list.map(name => key(name))
  for at, later in keys {
    if keys[..at].has(later) { return false }
  }

  true
}
