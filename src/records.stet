// Loads and saves a plot's deed book. Every change to one goes through `change_book`.
import error
import sql { Row }
import server/db { Tx }
import server/db_group
import ./access { Clerk }
import ./books { Book, Entry }
import ./chains { Verdict }
import ./names

// The plot's row keeps the verdict on its chain, so that a search needn't walk any chains. All
// three are none while the chain is broken.
data Holder is Row { holder: Text?, holder_key: Text?, holder_deed: Int? }

fn Holder.of(verdict: Verdict) -> Holder {
  match verdict {
    :whole(holding) => Holder {
      holder: holding.holder,
      holder_key: names.key(holding.holder),
      holder_deed: holding.deed,
    }
    :broken(_) => Holder { holder: none, holder_key: none, holder_deed: none }
  }
}

// A plot's row and its deeds' rows, by number.
data PlotRows { plot: Holder, deeds: Map<Int, Entry> }

fn PlotRows.tables(edit self, edit tables: db_group.Tables) {
  tables.required_row("plot (id)", edit @plot)
  tables.rows("deed (plot_id, number)", edit @deeds)
}

fn PlotRows.of(book: Book) -> PlotRows {
  var deeds = Map<Int, Entry>()
  for at, entry in book.entries { deeds[at + 1] = entry }
  PlotRows { plot: Holder.of(book.verify()), deeds }
}

fn PlotRows.book(self) -> Book { Book(@deeds.values()) }

fn PlotRows.agree(self) -> Bool { self == PlotRows.of(@book()) }

// Locks the plot until the transaction ends, and saves what `change` does to its book. Returns
// what `change` returns, and the book as it's now stored. Fails with 404 if there's no such plot.
pub fn change_book<T: Owned>(
  _: Clerk,
  edit tx: Tx,
  plot_id: Int,
  change: pure fn(edit Book) -> T fails books.Refusal,
) -> (T, Book) {
  key = db_group.key(["{plot_id}"])
  (answer, saved) = db_group.update(
    edit tx,
    key,
    PlotRows.of(Book([])),
    PlotRows.tables,
    PlotRows.agree,
    rows => {
      var book = rows.book()
      changed = change(edit book)
      rows = PlotRows.of(book)
      changed
    },
  )

  (answer, saved.book())
}

// Fails with 404 if there's no such plot.
pub fn read_book(clerk: Clerk, edit tx: Tx, plot_id: Int) -> Book {
  _ = error.found(tx.one<Int>("select id from {access.plots(clerk)} where id = {plot_id}"))
  Book(
    tx.all<Entry>("select * from {access.deeds(clerk)} where plot_id = {plot_id} order by number")
  )
}
