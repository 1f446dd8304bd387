// Proofs about what's saved for the public's search and for the notice.
part of records

// The public searches the plot's row and its owners' names, so nothing that's saved there may
// depend on a price or an address, on any deed.
pub proof fn plot_row_keeps_secrets(a: Book, b: Book) {
  require books.differ_only_in_secrets(a.entries, b.entries)

  claim if PlotRows.of(a) returns of_a and PlotRows.of(b) returns of_b {
    of_a.plot == of_b.plot
      and every key: Text { of_a.owners.get(key)?.name == of_b.owners.get(key)?.name }
  }

  books.secrets_dont_order_chain(a.entries, b.entries, a.chain(), b.chain())
}

// Of all that's saved for a search or a notice, one person's change of address alters nothing but
// their own address.
pub proof fn others_keep_their_notices(
  before: Book,
  after: Book,
  key: Str,
  address: Str,
  ended_day: Date,
) {
  require after.is_after_address_change(before, key, address, ended_day)

  claim if PlotRows.of(before) returns was and PlotRows.of(after) returns now {
    now.plot == was.plot
      and now.owners.get(key)?.name == was.owners.get(key)?.name
      and every other: Text {
        other == key or now.owners.get(other) == was.owners.get(other)
      }
  }
}

// After a change of address for an owner other than the town, their notice goes to that address. It
// still does in any `later` book that they own a share in, whatever was voided, so long as the
// deeds that were entered since are of days that had ended.
pub proof fn notice_follows_address_change(
  before: Book,
  after: Book,
  later: Book,
  name: Str,
  address: Str,
  ended_day: Date,
) {
  spec key = names.key(name)

  require after.is_after_address_change(before, key, address, ended_day)
    and key != names.key(titles.town)
  require later.address_changes.get(key) == after.address_changes.get(key)
    and books.is_owner(later.chain(), name)
  require every at in after.entries.size..later.entries.size {
    later.entries[at].is_void or later.entries[at].deed.date <= ended_day
  }

  claim if PlotRows.of(later) returns now {
    now.owners.get(key) is some(owner) and owner.address is some(saved) and saved == address
  }

  if later.address_changes.get(key) is some(change) {
    addresses.change_gives_address(later.entries, later.chain(), key, change)
  }
}
