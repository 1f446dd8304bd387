// A plot's chain of title, which is its deeds in order, and what that says about who holds it.
import json { Json }
import time { Date }
import ./deeds { Deed }
import ./names
import ./titles { Fault, Owner, Terms, Title }

// A plot's deeds are numbered as they're entered, which needn't be their order in its chain.
pub data Link { number: Int, date: Date, terms: Terms }

pub fn Link.of(number: Int, deed: Deed) -> Link {
  Link { number, date: deed.date, terms: deeds.terms_of(deed) }
}

pub type Verdict = whole(Holding) | broken(Break)
pub Verdict is Json { tag = :member("status") }

// `deed` is the number of the chain's last deed. It's none if the plot was never sold. `owners` is
// none unless there are several.
pub data Holding { holder: Text, deed: Int?, owners: List<Owner>? = none }

pub fn Holding.of(title: Title, chain: [Link]) -> Holding {
  claim result.holder == title.holder() and result.deed == chain.last()?.number
  claim if title.keys().size > 1 {
    result.owners == some(title.owners())
  } else {
    result.owners is none
  }

  owners = title.owners()
  Holding {
    holder: title.holder(),
    deed: chain.last()?.number,
    owners: if owners.size > 1 { owners } else { none },
  }
}

// `owned` is the grantor's share, if they had one and conveyed more.
pub data Break { deed: Int, grantor: Text, expected_grantor: Text, owned: Text? = none }

// ## What a chain means
// After a chain, a person's share is exactly `units_of` them, out of `plot_units`.

pub spec fn plot_units(chain: [Link]) -> Int {
  claim result > 0

  last = chain.last() else return 1
  plot_units(chain[..chain.size - 1]) * last.terms.pieces()
}

pub spec fn units_of(chain: [Link], key: Str) -> Int {
  last = chain.last() else return if key == names.key(titles.town) { 1 } else { 0 }
  before = chain[..chain.size - 1]
  grantors_owned = last.terms.grantors.sum(grantor => units_of(before, names.key(grantor)))
  last.terms.units_after(key, units_of(before, key), grantors_owned, plot_units(before))
}

// Whether this is how the latest deed to a person spells their name.
pub spec fn is_spelled(chain: [Link], key: Str, name: Str) -> Bool {
  last = chain.last() else return name == titles.town
  if last.terms.grantees.any(grantee => names.key(grantee.name) == key) {
    return last.terms.grantees.any(grantee => grantee.name == name)
  }

  is_spelled(chain[..chain.size - 1], key, name)
}

// The position of the deed after which an owner has always had a share, or 0 if they had one
// before. Only the proof about addresses needs this.
pub spec fn owner_since(chain: [Link], key: Str) -> Int? {
  claim if result is some(at) { 0 <= at < max(chain.size, 1) }

  if units_of(chain, key) <= 0 { return none }
  if chain.is_empty() { return 0 }
  owner_since(chain[..chain.size - 1], key) else (chain.size - 1)
}

// That position was the same after each deed since.
pub proof fn owner_since_is_steady(chain: [Link], key: Str, end: Int) {
  require 0 <= end <= chain.size

  claim if owner_since(chain, key) is some(at) and at < end {
    owner_since(chain[..end], key) == some(at)
  }

  if end < chain.size { owner_since_is_steady(chain[..chain.size - 1], key, end) }
}

pub spec fn is_title_after(title: Title, chain: [Link]) -> Bool {
  title.plot_units() == plot_units(chain)
    and every key: Text { title.units_of(key) == units_of(chain, key) }
    and every key: Text { title.owner_since(key) == owner_since(chain, key) }
    and every key: Text {
      every name: Text {
        not title.is_spelled(key, name) or is_spelled(chain, key, name)
      }
    }
}

// Whether each of the deed's grantors is an owner after `chain`, and owns at least any share given.
pub spec fn can_follow(chain: [Link], terms: Terms) -> Bool {
  every grantor in terms.grantors {
    titles.is_enough(units_of(chain, names.key(grantor)), plot_units(chain), terms.share)
  }
}

pub spec fn holds_before(chain: [Link], end: Int) -> Bool {
  every at in 0..min(end, chain.size) { can_follow(chain[..at], chain[at].terms) }
}

pub spec fn is_whole(chain: [Link]) -> Bool { holds_before(chain, chain.size) }

// Whether two chains are both whole or both broken, and leave everyone with the same share.
pub spec fn have_same_owners(a: [Link], b: [Link]) -> Bool {
  is_whole(a) == is_whole(b)
    and plot_units(a) == plot_units(b)
    and every key: Text { units_of(a, key) == units_of(b, key) }
}

// Whether this reports a link that doesn't hold, where every earlier one does.
spec fn is_first_break(found: Break, chain: [Link]) -> Bool {
  any at in 0..chain.size {
    holds_before(chain, at)
      and not can_follow(chain[..at], chain[at].terms)
      and found.deed == chain[at].number
      and any title: Title {
        is_title_after(title, chain[..at])
          and found.expected_grantor == title.holder()
          and title.is_first_fault(
            Fault { grantor: found.grantor, owned: found.owned },
            chain[at].terms,
          )
      }
  }
}

// ## What must never happen to an owner

// Nobody's share of a whole chain is ever negative, so no grantor has conveyed more than they own.
pub proof fn nobody_is_overdrawn(chain: [Link]) {
  require is_whole(chain)

  claim every key: Text { units_of(chain, key) >= 0 }

  if chain.size > 0 { nobody_is_overdrawn(chain[..chain.size - 1]) }
}

// A deed takes nothing from anyone but its grantors, and gives nothing to anyone but its grantees.
pub proof fn others_keep_their_shares(chain: [Link], link: Link, key: Str) {
  require is_whole(chain) and not link.terms.is_from(key)

  spec (before, after) = (units_of(chain, key), units_of(chain + [link], key))
  claim after * plot_units(chain) >= before * plot_units(chain + [link])
  claim link.terms.grantees.any(grantee => names.key(grantee.name) == key)
    or after * plot_units(chain) == before * plot_units(chain + [link])

  nobody_is_overdrawn(chain)
  prove (chain + [link])[..chain.size] == chain
}

pub spec fn have_same_terms(a: [Link], b: [Link]) -> Bool {
  a.size == b.size and every at, link in a { link.terms == b[at].terms }
}

// Nobody's share depends on the numbers or the dates of a chain's deeds, once they're in order.
pub proof fn only_terms_count(a: [Link], b: [Link]) {
  require have_same_terms(a, b)

  claim have_same_owners(a, b)

  if a.size > 0 { only_terms_count(a[..a.size - 1], b[..b.size - 1]) }
}

// ## A chain without shares

spec fn is_plain(terms: Terms) -> Bool {
  terms.grantors.size == 1 and terms.share is none and terms.grantees.size == 1
}

// Who had been given the plot by the links that come before position `at`.
spec fn grantee_before(chain: [Link], at: Int) -> Str {
  if 0 < at <= chain.size { chain[at - 1].terms.grantees[0].name } else { titles.town }
}

spec fn is_from_last_grantee(chain: [Link], at: Int) -> Bool {
  chain.get(at) is some(link)
    and names.key(link.terms.grantors[0]) == names.key(grantee_before(chain, at))
}

spec fn has_plain_links(chain: [Link]) -> Bool {
  every at in 0..chain.size { is_from_last_grantee(chain, at) }
}

spec fn is_only_owner(chain: [Link], name: Str) -> Bool {
  every key: Text {
    units_of(chain, key) == if key == names.key(name) { plot_units(chain) } else { 0 }
  }
}

// If each deed is from one person to another, a chain is whole exactly when each grantor is the
// previous grantee. The last grantee then owns all of the plot, so the seller can't sell it again.
pub proof fn plain_chain_has_one_owner(chain: [Link]) {
  require every link in chain { is_plain(link.terms) }

  claim is_whole(chain) == has_plain_links(chain)
  claim if is_whole(chain) { is_only_owner(chain, grantee_before(chain, chain.size)) }

  if chain.size > 0 {
    before = chain[..chain.size - 1]
    plain_chain_has_one_owner(before)
    if is_whole(before) and can_follow(before, chain[before.size].terms) {
      plain_deed_conveys_all(chain)
    }
  }
}

proof fn plain_deed_conveys_all(chain: [Link]) {
  require chain.size > 0

  spec (before, terms) = (chain[..chain.size - 1], chain[chain.size - 1].terms)

  require is_plain(terms) and is_only_owner(before, terms.grantors[0])

  claim is_only_owner(chain, terms.grantees[0].name)

  prove terms.grantors.sum(grantor => units_of(before, names.key(grantor))) == plot_units(before)
  prove terms.pieces() == terms.grantees[0].parts
  prove every key: Text {
    terms.kept(key, units_of(before, key), plot_units(before)) == 0
  }

  prove every key: Text {
    titles.parts_for(terms.grantees, key)
      == if key == names.key(terms.grantees[0].name) { terms.grantees[0].parts } else { 0 }
  }
}

// ## Walking a chain

pub type Outcome = whole(Title) | broken(Break)

// Walks the chain from the town's original sale. Nobody holds a plot whose chain is broken.
pub fn walk(chain: [Link]) -> Outcome {
  claim (result is :whole(_)) == is_whole(chain)
  claim if result is :whole(title) { is_title_after(title, chain) }
  claim if result is :broken(found) { is_first_break(found, chain) }

  var title = Title.of_town()
  for at, link in chain {
    invariant is_title_after(title, chain[..at]) and holds_before(chain, at)

    if title.first_fault(link.terms) is some(Fault { grantor, owned }) {
      return :broken(Break { deed: link.number, grantor, expected_grantor: title.holder(), owned })
    }

    title.convey(link.terms, at)
    prove chain[..at + 1][..at] == chain[..at]
    prove every key: Text { title.units_of(key) == units_of(chain[..at + 1], key) }
    prove every key: Text { title.owner_since(key) == owner_since(chain[..at + 1], key) }
  }

  :whole(title)
}

pub fn verify(chain: [Link]) -> Verdict {
  claim (result is :whole(_)) == is_whole(chain)
  claim if result is :whole(holding) {
    any title: Title {
      is_title_after(title, chain) and holding == Holding.of(title, chain)
    }
  }

  claim if result is :broken(found) { is_first_break(found, chain) }

  match walk(chain) {
    :whole(title) => :whole(Holding.of(title, chain))
    :broken(found) => :broken(found)
  }
}
