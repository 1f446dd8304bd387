import ./deeds { DeedFields }

// Makes a chain from pairs of a grantor and a grantee, with deeds numbered 10, 20 and so on.
fn chain_of(parties: [(Str, Str)]) -> List<Link> {
  date = Date.of(1950, 6, 1) else panic("that's a date")
  List.filled_by(parties.size, at => {
    (grantor, grantee) = parties[at]
    Link.of(10 * (at + 1), DeedFields { grantor, grantee, date, price: 25, address: none })
  })
}

test "the town holds a plot that it never sold" {
  expect verify([]) == :whole(Holding { holder: "Town", deed: none })
}

test "the last grantee of a whole chain holds the plot" {
  chain = chain_of([("TOWN", "Ann Lee"), ("ann  lee ", "Bo"), ("Bo", "Cy")])
  expect verify(chain) == :whole(Holding { holder: "Cy", deed: 30 })
}

test "the town can buy a plot back and sell it again" {
  chain = chain_of([("Town", "Ann"), ("Ann", "Town"), ("Town", "Bo")])
  expect verify(chain) == :whole(Holding { holder: "Bo", deed: 30 })
}

test "a chain that doesn't begin with the town is broken at its first deed" {
  chain = chain_of([("Ann", "Bo"), ("Bo", "Cy")])
  expect verify(chain) == :broken(Break { deed: 10, grantor: "Ann", expected_grantor: "Town" })
}

test "of two broken links, the first is reported" {
  chain = chain_of([("Town", "Ann"), ("Bo", "Cy"), ("Cy", "Di"), ("Ed", "Flo")])
  expect verify(chain) == :broken(Break { deed: 20, grantor: "Bo", expected_grantor: "Ann" })
}

test "a deed to a second heir is a broken link" {
  chain = chain_of([("Town", "Ann"), ("Ann", "Bo"), ("Ann", "Cy")])
  expect verify(chain) == :broken(Break { deed: 30, grantor: "Ann", expected_grantor: "Bo" })
}
