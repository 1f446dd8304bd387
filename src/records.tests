import time { Date }
import ./chains { Deed }

fn entry(grantor: Str, grantee: Str) -> Entry {
  date = Date.of(1950, 6, 1) else panic("that's a date")
  Entry { deed: Deed { grantor, grantee, date, price: 25, address: none } }
}

fn held_by(holder: Str, key: Str, deed: Int) -> Holder {
  Holder { holder, holder_key: key, holder_deed: deed }
}

fn sold_twice(plot: Holder) -> PlotRows {
  PlotRows { plot, deeds: Map.of_pairs([(1, entry("Town", "Ann")), (2, entry("Ann", "Bo  Ray"))]) }
}

test "a plot's rows agree only if its holder is its last grantee" {
  expect sold_twice(held_by("Bo  Ray", "bo ray", 2)).agree()
  expect not sold_twice(
    each(
      held_by("Ann", "bo ray", 2),
      held_by("Bo  Ray", "ann", 2),
      held_by("Bo  Ray", "bo ray", 1),
      Holder { holder: none, holder_key: none, holder_deed: none },
    )
  ).agree()
}
