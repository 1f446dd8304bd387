test "case and extra spaces don't make a different name" {
  expect are_same("Ann Lee", each("ann lee", "ANN LEE", "  Ann   Lee ", "Ann\tLee", "Ann\u{a0}Lee"))
  expect are_same("Zoë Müller", each("ZOË MÜLLER", "Zoe\u{308} Mu\u{308}ller"))
}

test "any other difference does" {
  expect not are_same(
    "Ann Lee",
    each("AnnLee", "Ann Le e", "Lee Ann", "Ann Lee Jr", "Ann Lee.", "Ann"),
  )
  expect not are_same("Zoë", "Zoe")
}

test "padding a name or shouting it leaves it the same" (name: Text) {
  expect are_same(name, " {name.replace(" ", "   ").upper_ascii()}\t")
}

test "a name is one line that isn't blank or too long" {
  expect is_name(each("A", " Ann\tLee ", "O'Brien & Sons", "山田 太郎"))
    and is_name("é".repeat(200))
  expect not is_name(each("", "  ", "\u{a0}", "Ann\nLee", "Ann\u{0}"))
    and not is_name("a".repeat(201))
}
