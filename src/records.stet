// Loads and saves a plot's deed book. Only `update_book` saves one. It's called by `change_book`
// for each of the clerk's changes, and by an upgrade's `refresh_stale`, which changes no book.
part records/notice_proofs, records/upgrade

import error
import json
import sql { Row }
import time { Date }
import server/db { Tx }
import server/db_group
import ./access { Clerk }
import ./addresses { AddressChange }
import ./books { Book, Entry }
import ./chains { Holding, Link, Outcome }
import ./deeds { Address }
import ./names
import ./refusals { Refusal }
import ./titles { Owner, Title }

// The plot's row keeps the verdict on its chain, so that a search needn't walk any chains. All
// four are none while the chain is broken. The key is the first owner's.
data Holder is Row {
  holder: Text? = none,
  holder_key: Text? = none,
  holder_deed: Int? = none,
  owners: json.AsText<List<Owner>>? = none,
}

fn Holder.of(outcome: Outcome, chain: [Link]) -> Holder {
  :whole(title) = outcome else return Holder {}
  holding = Holding.of(title, chain)
  Holder {
    holder: holding.holder,
    holder_key: title.keys().first(),
    holder_deed: holding.deed,
    owners: holding.owners.map(owners => json.AsText(owners)),
  }
}

// Whether this names the owners after a whole chain, or nobody if the chain is broken. It doesn't
// call `Holder.of` or `walk`, so that a slip in those can't pass its own check.
spec fn Holder.is_of(self, chain: [Link]) -> Bool {
  if chains.is_whole(chain) {
    any title: Title {
      chains.is_title_after(title, chain)
        and @holder == some(title.holder())
        and @holder_key == title.keys().first()
        and @owners?.value == Holding.of(title, chain).owners
    } and @holder_deed == chain.last()?.number
  } else {
    @holder is none and @holder_key is none and @holder_deed is none and @owners is none
  }
}

// One of a plot's current owners, as the notice is addressed to them.
data Addressee is Row { name: Text, address: Address? }

spec fn owner_name(outcome: Outcome, key: Str) -> Text? {
  if outcome is :whole(title) { title.spelling(key) } else { none }
}

spec fn owner_address(book: Book, key: Str) -> Address? {
  addresses.address_by_rule(book.entries, book.chain(), key, book.address_changes.get(key))
}

fn addressees(outcome: Outcome, book: Book) -> Map<Text, Addressee> {
  proved require if outcome is :whole(title) { chains.is_title_after(title, book.chain()) }

  claim every key: Text { result.get(key)?.name == owner_name(outcome, key) }
  claim every key, owner in result { owner.address == owner_address(book, key) }

  var found = Map<Text, Addressee>()
  :whole(title) = outcome else return found
  by_owner = addresses.of_owners(book, title)
  for key in title.keys() {
    found[key] = Addressee { name: title.name_of(key), address: by_owner.get(key) }
  }

  found
}

// Whether these are the owners after a whole chain, or nobody if the chain is broken.
spec fn are_owners_after(owners: Map<Text, Addressee>, chain: [Link]) -> Bool {
  every key: Text {
    owners.has(key) == (chains.is_whole(chain) and chains.units_of(chain, key) > 0)
  } and every key, owner in owners { chains.is_spelled(chain, key, owner.name) }
}

// A plot's row, its deeds' rows by number, and its owners and changes of address by names' keys.
data PlotRows {
  plot: Holder,
  deeds: Map<Int, Entry>,
  owners: Map<Text, Addressee>,
  address_changes: Map<Text, AddressChange>,
  stale: StaleMark?,  // This is only loaded so that a save deletes its row.
}

fn PlotRows.tables(edit self, edit tables: db_group.Tables) {
  tables.required_row("plot (id)", edit @plot)
  tables.rows("deed (plot_id, number)", edit @deeds)
  tables.rows_by_text("owner (plot_id, name_key)", edit @owners)
  tables.rows_by_text("address_change (plot_id, name_key)", edit @address_changes)
  tables.row("stale_plot (plot_id)", edit @stale)
}

// Whether these rows are the book's deeds, each under its number, and the owners that they give.
spec fn PlotRows.match_book(self, book: Book) -> Bool {
  every number, _ in @deeds { 1 <= number <= book.entries.size }
    and every at, entry in book.entries { @deeds.get(at + 1) == some(entry) }
    and @plot.is_of(book.chain())
    and are_owners_after(@owners, book.chain())
}

fn PlotRows.of(book: Book) -> PlotRows {
  claim result.match_book(book)
  claim identical(result.book(), book)
  claim result.plot == Holder.of(chains.walk(book.chain()), book.chain())
  claim every key: Text {
    result.owners.get(key)?.name == owner_name(chains.walk(book.chain()), key)
  }

  claim every key, owner in result.owners { owner.address == owner_address(book, key) }

  var deeds = Map<Int, Entry>()
  for at, entry in book.entries {
    invariant every number, _ in deeds { 1 <= number <= at }
    invariant every i in 0..at { deeds.get(i + 1) == some(book.entries[i]) }
    invariant identical(deeds.values(), book.entries[..at])

    deeds[at + 1] = entry
  }

  chain = book.chain()
  outcome = chains.walk(chain)
  owners = addressees(outcome, book)
  PlotRows {
    plot: Holder.of(outcome, chain),
    deeds,
    owners,
    address_changes: book.address_changes,
    stale: none,  // These owners have just been worked out.
  }
}

fn PlotRows.book(self) -> Book { Book(@deeds.values(), @address_changes) }

fn PlotRows.agree(self) -> Bool {
  claim if result { @match_book(@book()) }

  self == PlotRows.of(@book())
}

// Only claims use this, since they can't make a call that edits its argument.
fn after_change<T: Owned>(
  take book: Book,
  change: pure fn(edit Book) -> T fails Refusal,
) -> (T, Book) {
  answer = change(edit book)
  (answer, book)
}

// Does nothing, but a claim can ask about its calls, from however far above. It's told of the book
// that was loaded, and of the one that's handed over to be saved in its place.
fn note_save(_stored: ProofOnly<Book>, _saved: Book) {}

// Whether this plot's rows were updated and no other's, and that was the only save to be noted.
spec fn is_saved_once(plot_id: Int) -> Bool {
  db_group.update.calls.size == 1
    and note_save.calls.size == 1
    and any db_group.update(_, key) returned _ {
      any db_group.key(values) returned made { values == ["{plot_id}"] and identical(made, key) }
    }
}

// The claims here are proved for each `change` that the program passes.
fn PlotRows.apply<T: Owned>(edit self, change: pure fn(edit Book) -> T fails Refusal) -> T {
  // `change` is given the stored deeds, and what it leaves is saved.
  claim if succeeds {
    identical((result, @book()), after_change((old self).book(), change))
  }

  // The holder and the owners that are saved are the ones that the saved deeds give.
  claim if succeeds { @match_book(@book()) }

  // An upgrade's mark is removed, so a plot is only refreshed once.
  claim if succeeds { @stale is none }

  // So the check before each commit never refuses a fair change.
  claim if succeeds { @agree() }

  // No deed is lost, altered or renumbered, and a void one stays void.
  claim if succeeds and (old self).agree() {
    every number, was in old @deeds {
      @deeds.get(number) is some(now) and now.deed == was.deed and (now.is_void or not was.is_void)
    }
  }

  var book = @book()
  answer = change(edit book)
  note_save(proof_only(@book()), book)
  self = PlotRows.of(book)
  proof new_rows_agree(self, book)
  proof new_rows_keep_deeds(old self, self, (old self).book(), book)
  answer
}

// These two are proved once, where `apply` would have to search for them with each change.
proof fn new_rows_agree(rows: PlotRows, book: Book) {
  require PlotRows.of(book) returns _ and identical(rows, PlotRows.of(book))

  claim rows.agree()
}

proof fn new_rows_keep_deeds(before: PlotRows, after: PlotRows, stored: Book, saved: Book) {
  require after.match_book(saved) and saved.entries.size >= stored.entries.size
  require every at, was in stored.entries {
    saved.entries[at].deed == was.deed and (saved.entries[at].is_void or not was.is_void)
  }

  claim if before.match_book(stored) {
    every number, was in before.deeds {
      after.deeds.get(number) is some(now)
        and now.deed == was.deed
        and (now.is_void or not was.is_void)
    }
  }
}

// Locks the plot until the transaction ends, and saves what `change` does to its book. Returns
// what `change` returns. Fails with 404 if there's no such plot, and with the client's error for a
// refusal.
pub fn change_book<T: Owned>(
  _: Clerk,
  edit tx: Tx,
  plot_id: Int,
  change: pure fn(edit Book) -> T fails Refusal,
) -> T {
  claim if succeeds { PlotRows.apply returned _ }
  claim db_group.update.calls.size <= 1
  claim if succeeds { is_saved_once(plot_id) }

  // What's saved and what's returned are just what this `change` made of the stored book. The
  // claims in `update_book` and `apply` don't say that, as they're about any change they're given.
  claim before note_save(stored, saved) { identical(saved, after_change(stored, change).1) }
  claim if succeeds {
    any note_save(stored, _) returned _ { identical(result, after_change(stored, change).0) }
  }

  update_book(edit tx, plot_id, change)
}

// This takes no clerk, since there's none during an upgrade, so it has to stay private.
fn update_book<T: Owned>(
  edit tx: Tx,
  plot_id: Int,
  change: pure fn(edit Book) -> T fails Refusal,
) -> T {
  key = db_group.key(["{plot_id}"])
  (answer, _) = db_group.update(
    edit tx,
    key,
    PlotRows.of(Book([])),
    PlotRows.tables,
    PlotRows.agree,
    rows => {
      // The rows that are handed back to be saved are just what `change` left.
      claim if succeeds {
        identical(rows.book(), after_change((old rows).book(), change).1) and rows.agree()
      }

      // The books that are noted are those of the rows that were loaded and handed back.
      claim if succeeds {
        any note_save(stored, saved) returned _ {
          identical(stored, (old rows).book()) and identical(saved, rows.book())
        }
      }

      rows.apply(change)
    },
  ) catch Refusal(refusal) {
    fail refusal.to_error()
  }

  answer
}

// Reads just the deeds, since a change of address has no bearing on them or on their chain. Fails
// with 404 if there's no such plot.
pub fn read_book(clerk: Clerk, edit tx: Tx, plot_id: Int) -> Book {
  _ = error.found(tx.one<Int>("select id from {access.plots(clerk)} where id = {plot_id}"))
  Book(
    tx.all<Entry>("select * from {access.deeds(clerk)} where plot_id = {plot_id} order by number")
  )
}
