test "case and extra spaces don't make a different name" {
  expect are_same("Ann Lee", each("ann lee", "ANN LEE", "  Ann   Lee ", "Ann\tLee", "Ann\u{a0}Lee"))
  expect are_same("Zoë Müller", each("ZOË MÜLLER", "Zoe\u{308} Mu\u{308}ller"))
}

test "any other difference does" {
  expect not are_same(
    "Ann Lee",
    each("AnnLee", "Ann Le e", "Lee Ann", "Ann Lee Jr", "Ann Lee.", "Ann"),
  )
  expect not are_same("Zoë", "Zoe")
  expect not are_same("Ann Lee-Ray", each("Ann Lee Ray", "Ann LeeRay", "Ann Lee - Ray"))
  expect not are_same("Bo O'Day", each("Bo ODay", "Bo O Day", "Bo O’Day"))
}

// Keys are stored, so if one of these changes, the stored keys need a migration.
test key {
  " Ann \t LEE-Ray, Jr. "                => "ann lee-ray, jr."
  "The Estate of St. John & Sons (1920)" => "the estate of st. john & sons (1920)"
  "ZOE\u{308}\u{a0}Weiß"                 => "zo\u{eb} weiss"
  "山田\u{3000}太郎"                     => "山田 太郎"
}

// Ignoring case doesn't cover the Turkish ı and İ, as NOTES.md says.
test "the capital of i is I, and not İ" {
  expect not are_same("Yıldız", "YILDIZ") and not are_same("İpek", "ipek")
}

// Compares names as SPEC.md says to, by Unicode's definition of a caseless match. It shares no
// function with `key`.
fn plain_key(name: Str) -> Text {
  var spaced = "", owes_space = false
  for char in name.chars {
    if char.is_space() {
      owes_space = not spaced.is_empty()
      continue
    }

    if owes_space { spaced.push(' ') }
    owes_space = false
    spaced.push_char(char)
  }

  unicode.nfc(unicode.fold_full(unicode.nfd(spaced)))
}

test "no character is dropped or taken for another, anywhere in a name" {
  set_time_limit(120s)
  for code in 0..=0x10ffff {
    char = Char.of(u32(code)) else continue
    name = "{char}a{char}{char}b {char} c{char}"
    expect key(name) == plain_key(name)
  }
}

test "a name of any words has the plain key" (words: List<Text>) {
  name = words.join(" ")
  expect key(name) == plain_key(name)
}

test "the longest names are told apart by their last letters" {
  expect not are_same("{"é ".repeat(99)}ab", "{"é ".repeat(99)}ac")
}

test "padding a name or shouting it leaves it the same" (name: Text) {
  expect are_same(name, " {name.replace(" ", "   ").upper_ascii()}\t")
}

test "a name is one line that isn't blank or too long" {
  expect is_name(each("A", " Ann\tLee ", "O'Brien & Sons", "山田 太郎"))
    and is_name("é".repeat(200))
  expect not is_name(each("", "  ", "\u{a0}", "Ann\nLee", "Ann\u{0}"))
    and not is_name("a".repeat(201))
}

// This starts from Unicode's categories, and not from the code's list. A format character shows as
// nothing unless it's one of the signs that span a number, or it lays out hieroglyphs. Two symbols
// are blank too.
fn shows_as_nothing(char: Char) -> Bool {
  spans_a_number = char is '\u{600}'..='\u{605}' | '\u{6dd}' | '\u{70f}' | '\u{890}' | '\u{891}'
    | '\u{8e2}' | '\u{110bd}' | '\u{110cd}'
  if unicode.category(char) is :format {
    return not spans_a_number and unicode.script(char) is not :egyptian_hieroglyphs
  }

  unicode.is_default_ignorable(char) or char is '\u{2800}' | '\u{fffc}'
}

test "no invisible character can be a name, or hide in or around a plain one" {
  set_time_limit(120s)
  for code in 0..=0x10ffff {
    char = Char.of(u32(code)) else continue
    is_visible = not shows_as_nothing(char)
    for name in ["{char}", "{char}Bo", "B{char}o", "Bo{char}", "山田\u{3000}{char}太郎"] {
      expect (code, is_legible(name)) == (code, is_visible)
    }

    // Nor can one pass for the letter that a joiner needs before it.
    if not is_visible { expect not is_legible("Bo{char}\u{200d}") }
  }
}

test "a text is blank exactly if none of its characters leaves a mark" {
  set_time_limit(120s)
  for code in 0..=0x10ffff {
    char = Char.of(u32(code)) else continue
    leaves_no_mark = shows_as_nothing(char)
      or code is 0..=0x1f | 0x7f..=0x9f
      or unicode.category(char) is :space_separator | :line_separator | :paragraph_separator
    expect is_blank("{char}") == leaves_no_mark and is_blank(" {char}\u{200d}\n") == leaves_no_mark
    expect not is_blank("{char}7{char}")
  }
}

test "a name in another script keeps the marks that spell it, and no others" {
  expect is_legible(
    each("علی\u{200c}رضا", "ශ්\u{200d}රී", "辻\u{e0100} 太郎", "神\u{fe00}田", "ᠭ\u{180b}\u{180e}ᠠ")
  )
  expect not is_legible(each("山田\u{200b}太郎", "Zoë\u{feff}", "Mü\u{ad}ller", "김\u{3164}"))
}

test "a list has a name twice if two of its names are the same but for case or spaces" {
  expect are_distinct([]) and are_distinct(["Ann"]) and are_distinct(["Ann Lee", "AnnLee", "Bo"])
  expect not are_distinct(["Ann Lee", "Bo", "ann  LEE"])
}
