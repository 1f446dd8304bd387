// The clerk's routes for a plot's deeds, its chain of title and its owners' addresses.
import format
import json { Json }
import time { Date }
import server/db { Tx }
import server/http { Created }
import server/row_ids { Id }
import server/verbs { Verbs }
import ./access { Clerk, Plots }
import ./books { Book, Entry }
import ./chains { Verdict }
import ./deeds { DeedFields, NewAddress }
import ./names { Name }
import ./records
import ./titles

// A deed with the longest lists takes 216 KB if its JSON escapes every character. And a plot can
// have 4,000 owners, who take seconds and 400 MB to work out and save.
const largest_plot = http.Options { max_body: 262_144, cpu: 10s, memory: 1 << 30 }

pub fn add_routes(edit router: http.Router<Text>) {
  router.with(largest_plot, group => {
    group.change("POST /plots/:id/deeds", enter_deed)
    group.change("POST /plots/:id/transfers", transfer)
    group.change("POST /plots/:id/deeds/:number/void", void_deed)
    group.change("POST /plots/:id/address", change_address)
    group.query("GET /plots/:id/deeds", list_deeds)
    group.query("GET /plots/:id/chain", verify_chain)
  })
}

// The reply to a change: the number of the deed, and the verdict on the chain afterward.
data Receipt is Json { plot_id: Id<Plots>, deed: Int, chain: Verdict }

// The verdict's names are from deeds, which are never deleted, so a repeat may always show them.
Receipt is row_ids.Searchable { skip chain }

fn Receipt.new(plot_id: Id<Plots>, deed: Int, saved: Book) -> Receipt {
  Receipt { plot_id, deed, chain: saved.verify() }
}

fn enter_deed(clerk: Clerk, edit tx: Tx, id: Id<Plots>, sent: DeedFields) -> Created<Receipt> {
  claim before records.change_book(_, _, plot_id, _) { plot_id == id.value }
  claim records.change_book.calls.size <= 1
  claim if succeeds {
    any Book.enter(_, entered, _) returned _ { entered == sent }
  }

  deed = deeds.check_old_deed(sent)
  today = latest_date_on_earth()
  (number, saved) = records.change_book(clerk, edit tx, id.value, book => {
    claim if succeeds { book.entries == (old book).entries + [Entry { deed }] }
    claim identical(book.address_changes, (old book).address_changes)

    book.enter(deed, today)
  })

  Created(Receipt(id, number, saved))
}

fn transfer(clerk: Clerk, edit tx: Tx, id: Id<Plots>, sent: DeedFields) -> Created<Receipt> {
  claim before records.change_book(_, _, plot_id, _) { plot_id == id.value }
  claim records.change_book.calls.size <= 1

  // A receipt is only given for a transfer that was checked and accepted.
  claim if succeeds {
    any Book.transfer(_, sale, _) returned number { sale == sent and number == result.value.deed }
  }

  deed = deeds.check_transfer(sent)
  today = latest_date_on_earth()
  (number, saved) = records.change_book(clerk, edit tx, id.value, book => {
    // It's from owners of what it conveys, and adds this deed and nothing else.
    claim if succeeds {
      books.is_from_owners((old book).chain(), deed)
        and book.entries == (old book).entries + [Entry { deed }]
    }

    claim identical(book.address_changes, (old book).address_changes)

    book.transfer(deed, today)
  })

  Created(Receipt(id, number, saved))
}

fn void_deed(clerk: Clerk, edit tx: Tx, id: Id<Plots>, number: Int) -> Receipt {
  claim before records.change_book(_, _, plot_id, _) { plot_id == id.value }
  claim records.change_book.calls.size <= 1
  claim if succeeds { Book.void(_, number) returned _ }

  (_, saved) = records.change_book(clerk, edit tx, id.value, book => {
    claim book.entries.size == (old book).entries.size
    claim every at, entry in (old book).entries {
      book.entries[at].is_void == (entry.is_void or (succeeds and at + 1 == number))
    }

    claim identical(book.address_changes, (old book).address_changes)

    book.void(number)
  })

  Receipt(id, number, saved)
}

type NotTown = Name where not names.are_same(it, titles.town), "is the town, which gets no notice"

data SentAddress is Json { name: NotTown, address: NewAddress }
data ChangedAddress is Json { plot_id: Id<Plots>, name: Text, address: Text }

fn change_address(clerk: Clerk, edit tx: Tx, id: Id<Plots>, sent: SentAddress) -> ChangedAddress {
  claim before records.change_book(_, _, plot_id, _) { plot_id == id.value }
  claim records.change_book.calls.size <= 1
  claim if succeeds {
    any Book.change_address(_, owner, address, _) returned spelled {
      owner == sent.name and address == sent.address and spelled == result.name
    }
  }

  ended_day = latest_date_ended_on_earth()
  (name, _) = records.change_book(clerk, edit tx, id.value, book => {
    // It's for a current owner, and changes their address and nothing else.
    claim if succeeds {
      books.is_owner((old book).chain(), sent.name)
        and book.is_after_address_change(old book, names.key(sent.name), sent.address, ended_day)
    }

    book.change_address(sent.name, sent.address, ended_day)
  })

  ChangedAddress { plot_id: id, name, address: sent.address }
}

data ListedDeed { number: Int, deed: format.Flat<DeedFields>, is_void: Bool }
data DeedList is Json { items: List<ListedDeed> }

fn list_deeds(clerk: Clerk, edit tx: Tx, id: Id<Plots>) -> DeedList {
  var items = List<ListedDeed>()
  for at, entry in records.read_book(clerk, edit tx, id.value).entries {
    items.push(ListedDeed { number: at + 1, deed: format.Flat(entry.deed), is_void: entry.is_void })
  }

  DeedList { items: items.sorted_by(item => item.deed.value.date) }
}

fn verify_chain(clerk: Clerk, edit tx: Tx, id: Id<Plots>) -> Verdict {
  claim if succeeds {
    any records.read_book(_, _, plot_id) returned book {
      plot_id == id.value and result == chains.verify(book.chain())
    }
  }

  records.read_book(clerk, edit tx, id.value).verify()
}

// The server doesn't know the town's time zone, and mustn't refuse a deed that was signed today.
fn latest_date_on_earth() -> Date { time.date(Clock.now() + 14h) }

// The last time zone is 12 hours behind UTC, and this is its yesterday.
fn latest_date_ended_on_earth() -> Date { time.date(Clock.now() - 12h - 24h) }
