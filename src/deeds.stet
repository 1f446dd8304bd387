// The clerk's routes for a plot's deeds and its chain of title.
import error
import format
import json { Json }
import time { Date }
import server/db { Tx }
import server/http { Created }
import server/row_ids { Id }
import server/verbs { Verbs }
import ./access { Clerk, Plots }
import ./books { Book, Entry, Refusal }
import ./chains { Deed, NewDeed, Verdict }
import ./names { NewName }
import ./records

pub fn add_routes(edit router: http.Router<Text>) {
  router.change("POST /plots/:id/deeds", enter_deed)
  router.change("POST /plots/:id/transfers", transfer)
  router.change("POST /plots/:id/deeds/:number/void", void_deed)
  router.query("GET /plots/:id/deeds", list_deeds)
  router.query("GET /plots/:id/chain", verify_chain)
}

// The reply to a change: the number of the deed, and the verdict on the chain afterward.
data Receipt is Json { plot_id: Id<Plots>, deed: Int, chain: Verdict }

// The verdict's names are from deeds, which are never deleted, so a repeat may always show them.
Receipt is row_ids.Searchable { skip chain }

fn enter_deed(clerk: Clerk, edit tx: Tx, id: Id<Plots>, sent: Deed) -> Created<Receipt> {
  claim before records.change_book(_, _, plot_id, _) { plot_id == id.value }
  claim if succeeds {
    any Book.enter(_, entered, _) returned _ { entered == sent }
  }

  // This grantor needn't be the holder, so nothing else stops one from breaking a link unseen.
  _ = error.check_field("grantor", NewName.of(sent.grantor), "has an invisible character")
  deed = check_grantee(sent)
  today = latest_date_on_earth()
  Created(save(clerk, edit tx, id, book => {
    claim if succeeds { book.entries == (old book).entries + [Entry { deed }] }

    book.enter(deed, today)
  }))
}

fn transfer(clerk: Clerk, edit tx: Tx, id: Id<Plots>, sent: Deed) -> Created<Receipt> {
  claim before records.change_book(_, _, plot_id, _) { plot_id == id.value }
  claim records.change_book.calls.size <= 1

  // A receipt is only given for a transfer that was checked and accepted.
  claim if succeeds {
    any Book.transfer(_, sale, _) returned number { sale == sent and number == result.value.deed }
  }

  deed = check_grantee(sent)
  today = latest_date_on_earth()
  Created(save(clerk, edit tx, id, book => {
    // It's from the holder, and adds this deed and nothing else.
    claim if succeeds {
      books.is_held_by((old book).chain(), deed.grantor)
        and book.entries == (old book).entries + [Entry { deed }]
    }

    book.transfer(deed, today)
  }))
}

fn void_deed(clerk: Clerk, edit tx: Tx, id: Id<Plots>, number: Int) -> Receipt {
  claim before records.change_book(_, _, plot_id, _) { plot_id == id.value }
  claim if succeeds { Book.void(_, number) returned _ }

  save(clerk, edit tx, id, book => {
    claim book.entries.size == (old book).entries.size
    claim every at, entry in (old book).entries {
      book.entries[at].is_void == (entry.is_void or at + 1 == number)
    }

    book.void(number)
    number
  })
}

data ListedDeed { number: Int, deed: format.Flat<Deed>, is_void: Bool }
data DeedList is Json { items: List<ListedDeed> }

fn list_deeds(clerk: Clerk, edit tx: Tx, id: Id<Plots>) -> DeedList {
  var items = List<ListedDeed>()
  for at, entry in records.read_book(clerk, edit tx, id.value).entries {
    items.push(ListedDeed { number: at + 1, deed: format.Flat(entry.deed), is_void: entry.is_void })
  }

  DeedList { items: items.sorted_by(item => item.deed.value.date) }
}

fn verify_chain(clerk: Clerk, edit tx: Tx, id: Id<Plots>) -> Verdict {
  claim if succeeds {
    any records.read_book(_, _, plot_id) returned book {
      plot_id == id.value and result == chains.verify(book.chain())
    }
  }

  records.read_book(clerk, edit tx, id.value).verify()
}

fn check_grantee(sent: Deed) -> NewDeed {
  claim if succeeds { result == sent }

  error.check_field("grantee", NewDeed.of(sent), "has an invisible character")
}

// The server doesn't know the town's time zone, and mustn't refuse a deed that was signed today.
fn latest_date_on_earth() -> Date { time.date(Clock.now() + 14h) }

fn save(
  clerk: Clerk,
  edit tx: Tx,
  plot_id: Id<Plots>,
  change: pure fn(edit Book) -> Int fails Refusal,
) -> Receipt {
  (deed, book) = records.change_book(clerk, edit tx, plot_id.value, change) catch Refusal(refusal) {
    fail error_for(refusal)
  }

  Receipt { plot_id, deed, chain: book.verify() }
}

fn error_for(refusal: Refusal) -> error.Error {
  match refusal {
    :future_date => error.bad_request("the deed's date is in the future", code: "future_date")
    :book_is_full => error.conflict("the plot has as many deeds as it may", code: "too_many_deeds")
    :broken_chain => error.conflict("the plot's chain of title is broken", code: "broken_chain")
    :not_holder => error.conflict("the grantor isn't the plot's current holder", code: "not_holder")
    :before_last_deed => error.conflict("the plot has a later deed", code: "before_last_deed")
    :no_such_deed => error.not_found("the plot has no such deed")
  }
}
