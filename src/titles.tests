fn terms(grantors: [Str], share: Str?, grantees: [(Str, Int)]) -> Terms {
  Terms {
    grantors: grantors.map(name => Name.of(name) else panic("that's a name")),
    share: share.map(text => Share.read(text) else panic("that's a share")),
    grantees: grantees.map(((name, parts)) => Portion { name, parts }),
  }
}

fn after(deeds: [Terms]) -> Title {
  var title = Title.of_town()
  for at, deed in deeds {
    expect title.first_fault(deed) is none
    title.convey(deed, at)
  }

  title
}

fn shown(title: Title) -> Text {
  title.owners().map(owner => "{owner.name} {owner.share}").join(", ")
}

fn to_heirs() -> Terms { terms(["town"], none, [("Cy", 1), ("ann", 2), ("Bo", 1)]) }

test "what's conveyed is divided by parts, and owners are in order of name" {
  expect shown(after([])) == "Town 1/1"
  expect shown(after([to_heirs()])) == "ann 1/2, Bo 1/4, Cy 1/4"
  expect after([to_heirs()]).holder() == "ann; Bo; Cy"
}

test "a share is of the whole plot, and adds to what its grantee has" {
  expect shown(after([to_heirs(), terms(["ANN"], "2/12", [("BO", 1)])]))
    == "ann 1/3, BO 5/12, Cy 1/4"
  expect shown(after([terms(["Town"], "1/2", [("Ann", 1), ("Bo", 2)])]))
    == "Ann 1/6, Bo 1/3, Town 1/2"
}

test "someone who is left with nothing is no longer an owner" {
  sale = terms(["Bo"], each(none, some("1/4"), some("25/100")), [("Di", 7)])
  expect shown(after([to_heirs(), sale])) == "ann 1/2, Cy 1/4, Di 1/4"
}

test "a grantee may be one of the grantors" {
  expect shown(after([to_heirs(), terms(["Bo", "Ann"], none, [("ANN", 1), ("Di", 2)])]))
    == "ANN 1/4, Cy 1/4, Di 1/2"
  expect shown(after([to_heirs(), terms(["Bo"], each("1/4", "1/5"), [("bo", 1)])]))
    == "ann 1/2, bo 1/4, Cy 1/4"
}

test "the fault is with the first grantor who isn't an owner, or who owns too little" {
  title = after([to_heirs()])
  expect title.first_fault(terms(["Ann", "Town", "Di"], none, [("Ed", 1)]))
    == Fault { grantor: "Town", owned: none }
  expect title.first_fault(terms(["Di"], "1/9", [("Di", 1)]))
    == Fault { grantor: "Di", owned: none }
  expect title.first_fault(terms(["bo"], each("1/1", "2500/9999"), [("Bo", 1)]))
    == Fault { grantor: "bo", owned: "1/4" }
}

test "shares stay exact however often they're divided" {
  again = terms(["Hal"], none, [("Hal", 1), ("Ida", 2)])
  expect shown(after([terms(["Town"], none, [("Hal", 1)])] + List.filled(50, again)))
    == "Hal 1/717897987691852588770249, Ida 717897987691852588770248/717897987691852588770249"
}
