// A plot's deed book: its deeds in the order that they were entered, its owners' changes of
// address, and the ways to change it.
part books/correction_proofs, books/secret_proofs

import sql { Row }
import time { Date }
import ./addresses { AddressChange }
import ./chains { Link, Verdict }
import ./deeds { Deed, Grantee, NewAddress, NewDeed }
import ./names
import ./refusals { Refusal }

// A whole book is loaded for each change. No real plot comes near this.
pub const max_deeds = 200

// A deed that was entered by mistake is marked void. It stays in the book, but leaves the chain.
pub data Entry { deed: Deed, is_void: Bool = false }
pub Entry is Row

// Deeds are numbered from 1, by their place in `entries`. `address_changes` has each person's
// latest, by their name's key. It's kept after they sell, since a void can make them an owner
// again.
pub type Book {
  pub readonly entries: List<Entry> = [],
  pub readonly address_changes: Map<Text, AddressChange> = Map(),
}
  // No change loses a deed, alters it or gives it another number.
  claim every method {
    @entries.size >= (old @entries).size
      and every at, entry in old @entries { @entries[at].deed == entry.deed }
  }

  // Nor does it add a deed while the same one is in the chain.
  claim every method {
    every at in (old @entries).size..@entries.size {
      not is_in_chain(@entries[at].deed, @entries[..at])
    }
  }

  // Nor does it drop a change of address.
  claim every method {
    every key, _ in old @address_changes { @address_changes.has(key) }
  }

pub fn Book.new(
  take entries: List<Entry>,
  take address_changes: Map<Text, AddressChange> = Map(),
) -> Book {
  Book { entries, address_changes }
}

fn is_in_chain(deed: Deed, entries: [Entry]) -> Bool {
  entries.any(entry => not entry.is_void and deeds.is_same_deed(entry.deed, deed))
}

// The order of a chain: by date, and deeds of one day in the order that they were entered.
pub spec fn comes_before(a: Link, b: Link) -> Bool {
  a.date < b.date or (a.date == b.date and a.number < b.number)
}

pub spec fn is_entered(link: Link, entries: [Entry]) -> Bool {
  entries.get(link.number - 1) is some(entry)
    and link.date == entry.deed.date
    and link.terms == deeds.terms_of(entry.deed)
    and not entry.is_void
}

// Whether `chain` has each deed that isn't void once, in order, and nothing else.
pub spec fn is_chain_of(chain: [Link], entries: [Entry]) -> Bool {
  chain.strictly_sorted(comes_before)
    and every link in chain { is_entered(link, entries) }
    and every at, entry in entries { entry.is_void or chain.any(link => link.number == at + 1) }
}

pub fn Book.chain(self) -> List<Link> {
  claim is_chain_of(result, @entries)

  var links = List<Link>()
  for at, entry in @entries {
    invariant every link in links { link.number <= at }
    invariant every j in 0..links.size {
      every i in 0..j { links[i].number < links[j].number }
    }

    if not entry.is_void { links.push(Link.of(at + 1, entry.deed)) }
  }

  chain = links.sorted_by(link => (link.date, link.number))
  prove every link in chain { is_entered(link, @entries) }
  chain
}

pub fn Book.verify(self) -> Verdict { chains.verify(@chain()) }

pub spec fn is_owner(chain: [Link], name: Str) -> Bool {
  chains.is_whole(chain) and chains.units_of(chain, names.key(name)) > 0
}

// Whether this is `before` with a new address for one person, on every deed so far and on any
// that's dated up to `ended_day`, and nothing else.
pub spec fn Book.is_after_address_change(
  self,
  before: Book,
  key: Str,
  address: Str,
  ended_day: Date,
) -> Bool {
  identical(@entries, before.entries)
    and @address_changes.get(key) is some(change)
    and change.address == address
    and change.last_deed == @entries.size
    and change.ended_day == some(ended_day)
    and every other: Text {
      other == key or @address_changes.get(other) == before.address_changes.get(other)
    }
}

// Gives a current owner a new address. Returns their name, as the notice spells it.
pub fn Book.change_address(edit self, name: Str, address: NewAddress, ended_day: Date) -> Text {
  claim succeeds == is_owner((old self).chain(), name)
  claim if succeeds {
    @is_after_address_change(old self, names.key(name), address, ended_day)
      and chains.is_spelled(@chain(), names.key(name), result)
  }

  claim if fails { identical(self, old self) }

  :whole(title) = chains.walk(@chain()) else fail Refusal.broken_chain
  key = names.key(name)
  if not title.keys().has(key) { fail Refusal.addressee_not_owner }
  @address_changes[key] = AddressChange { address, last_deed: @entries.size, ended_day }
  title.name_of(key)
}

// Enters a deed as it was found, even if that breaks the chain. Returns its number.
pub fn Book.enter(edit self, deed: NewDeed, today: Date) -> Int {
  claim succeeds
    == (deed.date <= today
      and (old @entries).size < max_deeds
      and not is_in_chain(deed, old @entries))
  claim if succeeds {
    @entries == old @entries + [Entry { deed }] and result == @entries.size
  }

  claim if fails { identical(self, old self) }
  claim identical(@address_changes, old @address_changes)

  if deed.date > today { fail Refusal.future_date }
  if @entries.size >= max_deeds { fail Refusal.book_is_full }
  if is_in_chain(deed, @entries) { fail Refusal.duplicate_deed }
  @entries.push(Entry { deed })
  @entries.size
}

// Whether the deed with this number is in the chain, and so is a later one of its day.
spec fn is_followed_that_day(entries: [Entry], number: Int) -> Bool {
  entries.get(number - 1) is some(entry) and not entry.is_void and any at in number..entries.size {
    not entries[at].is_void and entries[at].deed.date == entry.deed.date
  }
}

// A deed that's entered again comes last in its day, so only a day's last deed can leave the chain.
pub fn Book.void(edit self, number: Int) {
  claim succeeds
    == (1 <= number <= (old @entries).size and not is_followed_that_day(old @entries, number))

  claim @entries.size == (old @entries).size
  claim if succeeds {
    every at, entry in old @entries { @entries[at].is_void == (entry.is_void or at + 1 == number) }
  }

  claim if fails { identical(self, old self) }
  claim identical(@address_changes, old @address_changes)

  if not (1 <= number <= @entries.size) { fail Refusal.no_such_deed }
  entry = @entries[number - 1]
  if entry.is_void { return }
  if @entries[number..].any(later => not later.is_void and later.deed.date == entry.deed.date) {
    fail Refusal.later_deed_same_day
  }

  @entries[number - 1].is_void = true
}

// Whether the chain is whole, and the deed's grantors own what it conveys.
pub spec fn is_from_owners(chain: [Link], deed: Deed) -> Bool {
  chains.is_whole(chain) and chains.can_follow(chain, deeds.terms_of(deed))
}

// Enters a new transfer, which has to come from current owners. Returns its deed's number.
pub fn Book.transfer(edit self, deed: NewDeed, today: Date) -> Int {
  claim succeeds
    == (is_from_owners((old self).chain(), deed)
      and (old self).chain().all(link => link.date <= deed.date)
      and deed.date <= today
      and (old @entries).size < max_deeds
      and not is_in_chain(deed, old @entries))

  claim if succeeds {
    @entries == old @entries + [Entry { deed }] and result == @entries.size
  }

  claim if fails { identical(self, old self) }
  claim identical(@address_changes, old @address_changes)

  // The buyers get a good title, and the plot's shares change by this deed alone.
  claim if succeeds {
    @chain() == (old self).chain() + [Link.of(result, deed)] and chains.is_whole(@chain())
  }

  chain = @chain()
  :whole(title) = chains.walk(chain) else fail Refusal.broken_chain
  if title.first_fault(deeds.terms_of(deed)) is some(fault) {
    fail if fault.owned is none { Refusal.grantor_not_owner } else { Refusal.share_too_large }
  }

  if chain.any(link => link.date > deed.date) { fail Refusal.before_last_deed }
  number = @enter(deed, today)

  proof latest_deed_ends_chain(old @entries, deed, chain, @chain())
  number
}

// A deed that's no older than the others lands at the end of the chain, and shifts none of them.
proof fn latest_deed_ends_chain(entries: [Entry], deed: Deed, before: [Link], after: [Link]) {
  require is_chain_of(before, entries), is_chain_of(after, entries + [Entry { deed }])
  require before.all(link => link.date <= deed.date)

  claim after.size == before.size + 1 and after[before.size] == Link.of(entries.size + 1, deed)
  claim after[..before.size] == before

  if after.first_where(link => link.number == entries.size + 1) is some(added) {
    same_members_sorted(after, before + [added], comes_before)
  }
}
