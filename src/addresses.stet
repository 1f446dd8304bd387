// Which address each of a plot's owners has, from the deeds to them and the clerk's changes. What
// an address may be is in deeds.stet.
import sql { Row }
import time { Date }
import ./books { Book, Entry }
import ./chains { Link }
import ./deeds { Address, Grantee }
import ./names
import ./titles { Title }

// A change of address. It stands in for the address on each deed to that person up to the number
// `last_deed`, and on any later one that's dated up to `ended_day`, which is the latest day that
// had ended everywhere. A change that was stored before that day was kept has none.
pub data AddressChange { address: Address, last_deed: Int, ended_day: Date? }
pub AddressChange is Row

// The rule and the code share this, so `records.notice_follows_address_change` and the model check
// it.
fn AddressChange.covers(self, link: Link) -> Bool {
  link.number <= @last_deed or (@ended_day is some(day) and link.date <= day)
}

// ## The rule
// Only claims use this. It stays apart from the code below, so that one slip can't change both.

// Someone's address after `chain`. Whoever owns a share after a deed has the address that it gives
// them, or else keeps the one that they had. Nobody else has one. This is given no change but
// their own, so no other can have a bearing.
pub spec fn address_by_rule(
  entries: [Entry],
  chain: [Link],
  key: Str,
  change: AddressChange?,
) -> Address? {
  if chains.units_of(chain, key) <= 0 { return none }
  last = try chain.last()
  entry = try entries.get(last.number - 1)
  given_by_rule(deeds.grantees_of(entry.deed), last, key, change)
    else address_by_rule(entries, chain[..chain.size - 1], key, change)
}

// The address that a deed with these grantees gives someone, if any, once their change is counted.
spec fn given_by_rule(
  grantees: [Grantee],
  link: Link,
  key: Str,
  change: AddressChange?,
) -> Address? {
  last = try grantees.last()
  if names.key(last.name) == key {
    if change is some(latest) and latest.covers(link) { return latest.address }
    if last.address is not none { return last.address }
  }

  given_by_rule(grantees[..grantees.size - 1], link, key, change)
}

// ## The code, which is proved to follow the rule

// The address of each owner who has one, by their key. `title` is the one that the book's chain
// leaves.
pub fn of_owners(book: Book, title: Title) -> Map<Text, Address> {
  proved require chains.is_title_after(title, book.chain())

  claim every key: Text {
    result.get(key)
      == address_by_rule(book.entries, book.chain(), key, book.address_changes.get(key))
  }

  var found = Map<Text, Address>()
  chain = book.chain()
  for at, link in chain {
    invariant every key: Text {
      found.get(key) == loop_invariant(book.entries, chain, at, key, book.address_changes.get(key))
    }

    grantees = deeds.grantees_of(book.entries[link.number - 1].deed)
    for done, grantee in grantees {
      invariant every key: Text {
        given = given_by_rule(grantees[..done], link, key, book.address_changes.get(key))
        found.get(key)
          == if given is not none and title.has_owned_since(key, at) {
            given
          } else {
            loop_invariant(book.entries, chain, at, key, book.address_changes.get(key))
          }
      }

      key = names.key(grantee.name)
      address = changed_or_entered(grantee, link, book.address_changes.get(key)) else continue
      if title.has_owned_since(key, at) { found[key] = address }
    }

    prove every key: Text {
      found.get(key)
        == loop_invariant(book.entries, chain, at + 1, key, book.address_changes.get(key))
    } by {
      loop_invariant_step(book.entries, chain, at, key, book.address_changes.get(key))
    }
  }

  found
}

// The address that a deed counts as giving a grantee, after any change of theirs.
fn changed_or_entered(grantee: Grantee, link: Link, change: AddressChange?) -> Address? {
  if change is some(latest) and latest.covers(link) { latest.address } else { grantee.address }
}

// ## Steps that only serve the proof of `of_owners`

// What the loop has found for someone when it reaches position `at`: their address before that
// deed, if they've been an owner from then on.
spec fn loop_invariant(
  entries: [Entry],
  chain: [Link],
  at: Int,
  key: Str,
  change: AddressChange?,
) -> Address? {
  since = try chains.owner_since(chain, key)
  if since < at <= chain.size { address_by_rule(entries, chain[..at], key, change) } else { none }
}

proof fn loop_invariant_step(
  entries: [Entry],
  chain: [Link],
  at: Int,
  key: Str,
  change: AddressChange?,
) {
  require 0 <= at < chain.size and books.is_entered(chain[at], entries)

  spec given =
    given_by_rule(deeds.grantees_of(entries[chain[at].number - 1].deed), chain[at], key, change)
  claim loop_invariant(entries, chain, at + 1, key, change)
    == if given is not none and chains.owner_since(chain, key) is some(since) and since <= at {
      given
    } else {
      loop_invariant(entries, chain, at, key, change)
    }

  // From `since` on they had a share after every deed, so none of those cleared their address.
  chains.owner_since_is_steady(chain, key, at + 1)
}

// ## What the rule means for a change of address

// A change that covers every deed gives its address to any owner but the town.
pub proof fn change_gives_address(
  entries: [Entry],
  chain: [Link],
  key: Str,
  change: AddressChange,
) {
  require every link in chain { books.is_entered(link, entries) and change.covers(link) }
  require chains.units_of(chain, key) > 0 and key != names.key(titles.town)

  claim address_by_rule(entries, chain, key, change) == some(change.address)

  if chain.last() is some(last) {
    change_is_on_deed(deeds.grantees_of(entries[last.number - 1].deed), last, key, change)
    if not last.terms.is_to(key) {
      change_gives_address(entries, chain[..chain.size - 1], key, change)
    }
  }
}

proof fn change_is_on_deed(grantees: [Grantee], link: Link, key: Str, change: AddressChange) {
  require change.covers(link)

  claim given_by_rule(grantees, link, key, change)
    == if grantees.any(one => names.key(one.name) == key) { some(change.address) } else { none }

  if grantees.size > 0 {
    change_is_on_deed(grantees[..grantees.size - 1], link, key, change)
  }
}
