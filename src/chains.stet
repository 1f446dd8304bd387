// A plot's chain of title, which is its deeds in order, and what that says about who holds it.
import json { Json }
import sql { Row }
import time { Date }
import ./names { Name }

// The town holds every plot until its original sale, so a chain begins with this grantor.
pub const town: Str = "Town"

pub type Usd = Decimal(2)
pub type Price = Usd where 0 <= it < 1_000_000_000_000
pub type DeedDate = Date where it.year >= 1
pub type Address = Text where 1 <= it.char_count() <= 500

// The address is the grantee's.
pub data Deed { grantor: Name, grantee: Name, date: DeedDate, price: Price, address: Address? }
pub Deed is Json
pub Deed is Row

// A plot only goes to a name that the clerk can type again. Its grantor may be an older name.
pub type NewDeed = Deed where names.is_legible(it.grantee)

// A plot's deeds are numbered as they're entered, which needn't be their order in its chain.
pub data Link { number: Int, deed: Deed }

pub type Verdict = whole(Holding) | broken(Break)
pub Verdict is Json { tag = :member("status") }

// `deed` is the number of the holder's deed. It's none if the plot was never sold.
pub data Holding { holder: Text, deed: Int? }

pub data Break { deed: Int, grantor: Text, expected_grantor: Text }

// Who had been given the plot by the links that come before position `at`.
pub spec fn grantee_before(chain: [Link], at: Int) -> Str {
  if 0 < at <= chain.size { chain[at - 1].deed.grantee } else { town }
}

pub spec fn holds_before(chain: [Link], end: Int) -> Bool {
  every at in 0..min(end, chain.size) {
    names.are_same(chain[at].deed.grantor, grantee_before(chain, at))
  }
}

pub spec fn is_whole(chain: [Link]) -> Bool { holds_before(chain, chain.size) }

// Walks the chain from the town's original sale. Nobody holds a plot whose chain is broken.
pub fn verify(chain: [Link]) -> Verdict {
  claim (result is :whole(_)) == is_whole(chain)
  claim if result is :whole(holding) {
    holding.holder == grantee_before(chain, chain.size) and holding.deed == chain.last()?.number
  }

  // The deed that's reported is from the wrong person, and no earlier one is.
  claim if result is :broken(found) {
    any at in 0..chain.size {
      found.deed == chain[at].number
        and found.grantor == chain[at].deed.grantor
        and found.expected_grantor == grantee_before(chain, at)
        and not names.are_same(found.grantor, found.expected_grantor)
        and holds_before(chain, at)
    }
  }

  var holder = town
  for at, link in chain {
    invariant holder == grantee_before(chain, at) and holds_before(chain, at)

    if not names.are_same(link.deed.grantor, holder) {
      return :broken(Break {
        deed: link.number,
        grantor: link.deed.grantor,
        expected_grantor: holder,
      })
    }

    holder = link.deed.grantee
  }

  :whole(Holding { holder, deed: chain.last()?.number })
}
