// The clerk's routes for a plot's deeds, its chain of title and its owners' addresses.
import format
import json { Json }
import time { Date }
import server/db { Tx }
import server/http { Created }
import server/row_ids { Id }
import server/verbs { Verbs }
import ./access { Clerk, Plots }
import ./books { Book }
import ./chains { Verdict }
import ./deeds { DeedFields, NewAddress }
import ./names { Name }
import ./records
import ./titles

// A deed with the longest lists takes 216 KB if its JSON escapes every character. And a plot can
// have 4,000 owners, who take seconds and 400 MB to work out and save.
const largest_plot = http.Options { max_body: 262_144, cpu: 10s, memory: 1 << 30 }

pub fn add_routes(edit router: http.Router<Text>) {
  router.with(largest_plot, group => {
    group.change("POST /plots/:id/deeds", enter_deed)
    group.change("POST /plots/:id/transfers", transfer)
    group.change("POST /plots/:id/deeds/:number/void", void_deed)
    group.change("POST /plots/:id/address", change_address)
    group.query("GET /plots/:id/deeds", list_deeds)
    group.query("GET /plots/:id/chain", verify_chain)
  })
}

// The reply to a change: the number of the deed, and the verdict on the chain afterward.
data Receipt is Json { plot_id: Id<Plots>, deed: Int, chain: Verdict }

// The verdict's names are from deeds, which are never deleted, so a repeat may always show them.
Receipt is row_ids.Searchable { skip chain }

fn Receipt.new(plot_id: Id<Plots>, deed: Int, changed: Book) -> Receipt {
  Receipt { plot_id, deed, chain: changed.verify() }
}

// Whether this is the receipt for that deed of that plot, with the verdict on the saved book.
spec fn Receipt.is_for(self, plot_id: Id<Plots>, deed: Int, saved: Book) -> Bool {
  @plot_id.value == plot_id.value and @deed == deed and @chain == chains.verify(saved.chain())
}

// Whether `saved` is `stored` with this deed at its end, and nothing else.
spec fn adds_only(stored: Book, saved: Book, sent: DeedFields) -> Bool {
  saved.entries.last() is some(added)
    and added.deed == sent
    and not added.is_void
    and saved.entries == stored.entries + [added]
    and identical(saved.address_changes, stored.address_changes)
}

fn enter_deed(clerk: Clerk, edit tx: Tx, id: Id<Plots>, sent: DeedFields) -> Created<Receipt> {
  claim before records.change_book(_, _, plot_id, _) { plot_id == id.value }
  claim records.change_book.calls.size <= 1
  claim if succeeds {
    any Book.enter(_, entered, _) returned _ { entered == sent }
  }

  // Each route says what's saved up here, since a claim on its closure wouldn't say where that ran.
  claim before records.note_save(stored, saved) { adds_only(stored, saved, sent) }
  claim if succeeds {
    any records.note_save(_, saved) returned _ {
      result.value.is_for(id, saved.entries.size, saved)
    }
  }

  deed = deeds.check_old_deed(sent)
  today = latest_date_on_earth()
  receipt = records.change_book(clerk, edit tx, id.value, book => {
    number = book.enter(deed, today)
    Receipt(id, number, book)
  })

  Created(receipt)
}

fn transfer(clerk: Clerk, edit tx: Tx, id: Id<Plots>, sent: DeedFields) -> Created<Receipt> {
  claim before records.change_book(_, _, plot_id, _) { plot_id == id.value }
  claim records.change_book.calls.size <= 1

  // A receipt is only given for a transfer that was checked and accepted.
  claim if succeeds {
    any Book.transfer(_, sale, _) returned number { sale == sent and number == result.value.deed }
  }

  // It's from owners of what it conveys, and adds this deed and nothing else.
  claim before records.note_save(stored, saved) {
    adds_only(stored, saved, sent)
      and books.is_from_owners(stored.chain(), saved.entries[stored.entries.size].deed)
  }

  claim if succeeds {
    any records.note_save(_, saved) returned _ {
      result.value.is_for(id, saved.entries.size, saved)
    }
  }

  deed = deeds.check_transfer(sent)
  today = latest_date_on_earth()
  receipt = records.change_book(clerk, edit tx, id.value, book => {
    number = book.transfer(deed, today)
    Receipt(id, number, book)
  })

  Created(receipt)
}

// Whether `saved` is `stored` with the deed of this number void, and nothing else.
spec fn voids_only(stored: Book, saved: Book, number: Int) -> Bool {
  1 <= number <= stored.entries.size
    and saved.entries.size == stored.entries.size
    and every at, entry in stored.entries {
      saved.entries[at].deed == entry.deed
        and saved.entries[at].is_void == (entry.is_void or at + 1 == number)
    }
    and identical(saved.address_changes, stored.address_changes)
}

fn void_deed(clerk: Clerk, edit tx: Tx, id: Id<Plots>, number: Int) -> Receipt {
  claim before records.change_book(_, _, plot_id, _) { plot_id == id.value }
  claim records.change_book.calls.size <= 1
  claim if succeeds { Book.void(_, number) returned _ }

  claim before records.note_save(stored, saved) { voids_only(stored, saved, number) }
  claim if succeeds {
    any records.note_save(_, saved) returned _ { result.is_for(id, number, saved) }
  }

  records.change_book(clerk, edit tx, id.value, book => {
    book.void(number)
    Receipt(id, number, book)
  })
}

type NotTown = Name where not names.are_same(it, titles.town), "is the town, which gets no notice"

data SentAddress is Json { name: NotTown, address: NewAddress }
data ChangedAddress is Json { plot_id: Id<Plots>, name: Text, address: Text }

fn change_address(clerk: Clerk, edit tx: Tx, id: Id<Plots>, sent: SentAddress) -> ChangedAddress {
  claim before records.change_book(_, _, plot_id, _) { plot_id == id.value }
  claim records.change_book.calls.size <= 1
  claim if succeeds {
    any Book.change_address(_, owner, address, _) returned spelled {
      owner == sent.name and address == sent.address and spelled == result.name
    }
  }

  // It's for a current owner, and changes their address and nothing else.
  claim before records.note_save(stored, saved) {
    books.is_owner(stored.chain(), sent.name) and any latest_date_ended_on_earth returned day {
      saved.is_after_address_change(stored, names.key(sent.name), sent.address, day)
    }
  }

  claim if succeeds {
    any records.note_save(_, saved) returned _ {
      result.plot_id.value == id.value
        and chains.is_spelled(saved.chain(), names.key(sent.name), result.name)
        and result.address == sent.address
    }
  }

  ended_day = latest_date_ended_on_earth()
  name = records.change_book(clerk, edit tx, id.value, book => {
    book.change_address(sent.name, sent.address, ended_day)
  })

  ChangedAddress { plot_id: id, name, address: sent.address }
}

data ListedDeed { number: Int, deed: format.Flat<DeedFields>, is_void: Bool }
data DeedList is Json { items: List<ListedDeed> }

fn list_deeds(clerk: Clerk, edit tx: Tx, id: Id<Plots>) -> DeedList {
  var items = List<ListedDeed>()
  for at, entry in records.read_book(clerk, edit tx, id.value).entries {
    items.push(ListedDeed { number: at + 1, deed: format.Flat(entry.deed), is_void: entry.is_void })
  }

  DeedList { items: items.sorted_by(item => item.deed.value.date) }
}

fn verify_chain(clerk: Clerk, edit tx: Tx, id: Id<Plots>) -> Verdict {
  claim if succeeds {
    any records.read_book(_, _, plot_id) returned book {
      plot_id == id.value and result == chains.verify(book.chain())
    }
  }

  records.read_book(clerk, edit tx, id.value).verify()
}

// The server doesn't know the town's time zone, and mustn't refuse a deed that was signed today.
fn latest_date_on_earth() -> Date { time.date(Clock.now() + 14h) }

// The last time zone is 12 hours behind UTC, and this is its yesterday.
fn latest_date_ended_on_earth() -> Date { time.date(Clock.now() - 12h - 24h) }
