import time { Date }
import ./deeds { DeedFields }

fn entry(grantor: Str, grantee: Str) -> Entry {
  date = Date.of(1950, 6, 1) else panic("that's a date")
  Entry { deed: DeedFields { grantor, grantee, date, price: 25, address: none } }
}

fn held_by(holder: Str, key: Str, deed: Int) -> Holder {
  Holder { holder, holder_key: key, holder_deed: deed }
}

fn sold_twice(plot: Holder, owners: [(Str, Str)] = [("bo ray", "Bo  Ray")]) -> PlotRows {
  PlotRows {
    plot,
    deeds: Map.of_pairs([(1, entry("Town", "Ann")), (2, entry("Ann", "Bo  Ray"))]),
    owners: Map.of(owners, ((key, name)) => (copy key, Addressee { name, address: none })),
    address_changes: Map(),
    stale: none,
  }
}

test "a plot's rows agree only if its holder is its last grantee" {
  expect sold_twice(held_by("Bo  Ray", "bo ray", 2)).agree()
  expect not sold_twice(
    each(
      held_by("Ann", "bo ray", 2),
      held_by("Bo  Ray", "ann", 2),
      held_by("Bo  Ray", "bo ray", 1),
      Holder { holder: none, holder_key: none, holder_deed: none },
    )
  ).agree()
}

test "nor do they agree if an owner is missing, extra or misspelled" {
  wrong: [[(Str, Str)]] = [[], [("ann", "Ann"), ("bo ray", "Bo  Ray")], [("bo ray", "Bo Ray")]]
  expect not sold_twice(held_by("Bo  Ray", "bo ray", 2), each(wrong)).agree()
}
