// A plot's deed book: its deeds in the order that they were entered, and the ways to change it.
import time { Date }
import ./chains { Deed, Link, Verdict }
import ./names

// A whole book is loaded for each change. No real plot comes near this.
pub const max_deeds = 1000

// Deeds are numbered from 1, by their place in `deeds`.
pub type Book { pub readonly deeds: List<Deed> = [] }

pub fn Book.new(take deeds: List<Deed>) -> Book { Book { deeds } }

pub type Refusal = future_date | book_is_full | broken_chain | not_holder | before_last_deed

// The order of a chain: by date, and deeds of one day in the order that they were entered.
pub spec fn comes_before(a: Link, b: Link) -> Bool {
  a.deed.date < b.deed.date or (a.deed.date == b.deed.date and a.number < b.number)
}

// Whether `chain` has each of these deeds once, in order, and nothing else.
pub spec fn is_chain_of(chain: [Link], deeds: [Deed]) -> Bool {
  chain.strictly_sorted(comes_before)
    and every link in chain { deeds.get(link.number - 1) == some(link.deed) }
    and every at, _ in deeds { chain.any(link => link.number == at + 1) }
}

pub fn Book.chain(self) -> List<Link> {
  claim is_chain_of(result, @deeds)

  var links = List<Link>()
  for at, deed in @deeds { links.push(Link { number: at + 1, deed }) }
  chain = links.sorted_by(link => (link.deed.date, link.number))
  prove every at in 1..chain.size { comes_before(chain[at - 1], chain[at]) }
  prove every link in chain { @deeds.get(link.number - 1) == some(link.deed) }
  prove every at, _ in @deeds { chain.any(link => link.number == at + 1) }
  chain
}

pub fn Book.verify(self) -> Verdict { chains.verify(@chain()) }

// Enters a deed as it was found, even if that breaks the chain. Returns its number.
pub fn Book.enter(edit self, deed: Deed, today: Date) -> Int {
  claim succeeds == (deed.date <= today and (old @deeds).size < max_deeds)
  claim if succeeds { @deeds == old @deeds + [deed] and result == @deeds.size }
  claim if fails { identical(self, old self) }

  if deed.date > today { fail Refusal.future_date }
  if @deeds.size >= max_deeds { fail Refusal.book_is_full }
  @deeds.push(deed)
  @deeds.size
}

// Whether `name` is the plot's current holder.
pub spec fn is_held_by(chain: [Link], name: Str) -> Bool {
  chains.is_whole(chain) and names.are_same(name, chains.grantee_before(chain, chain.size))
}

// Enters a new transfer, which has to come from the current holder. Returns its deed's number.
pub fn Book.transfer(edit self, deed: Deed, today: Date) -> Int {
  claim succeeds
    == (is_held_by((old self).chain(), deed.grantor)
      and (old self).chain().all(link => link.deed.date <= deed.date)
      and deed.date <= today
      and (old @deeds).size < max_deeds)

  claim if succeeds { @deeds == old @deeds + [deed] and result == @deeds.size }
  claim if fails { identical(self, old self) }

  // The buyer gets a good title, and nobody else has one, so the seller can't sell it again.
  claim if succeeds {
    every name: Text {
      is_held_by(@chain(), name) == names.are_same(name, deed.grantee)
    }
  }

  chain = @chain()
  :whole(holding) = chains.verify(chain) else fail Refusal.broken_chain
  if not names.are_same(deed.grantor, holding.holder) { fail Refusal.not_holder }
  if chain.any(link => link.deed.date > deed.date) { fail Refusal.before_last_deed }
  number = @enter(deed, today)

  proof latest_deed_ends_chain(old @deeds, deed, chain, @chain())
  number
}

// A deed that's no older than the others lands at the end of the chain, and moves none of them.
proof fn latest_deed_ends_chain(deeds: [Deed], deed: Deed, before: [Link], after: [Link]) {
  require is_chain_of(before, deeds), is_chain_of(after, deeds + [deed])
  require before.all(link => link.deed.date <= deed.date)

  claim after.size == before.size + 1 and after[before.size].deed == deed
  claim after[..before.size] == before

  if after.first_where(link => link.number == deeds.size + 1) is some(added) {
    prove every link in after { link == added or before.has(link) } by {
      chain_has_link(before, deeds, link)
    }

    prove every link in before { after.has(link) } by {
      chain_has_link(after, deeds + [deed], link)
    }

    prove every link in after { (before + [added]).has(link) }
    same_members_sorted(after, before + [added], comes_before)
  }
}

proof fn chain_has_link(chain: [Link], deeds: [Deed], link: Link) {
  require is_chain_of(chain, deeds)
  claim if deeds.get(link.number - 1) == some(link.deed) { chain.has(link) }

  if 1 <= link.number <= deeds.size { prove chain.any(other => other.number == link.number) }
}
