// A plot's deed book: its deeds in the order that they were entered, and the ways to change it.
import time { Date }
import ./chains { Deed, Link, Verdict }

// A whole book is loaded for each change. No real plot comes near this.
pub const max_deeds = 1000

// Deeds are numbered from 1, by their place in `deeds`.
pub type Book { pub readonly deeds: List<Deed> = [] }

pub fn Book.new(take deeds: List<Deed>) -> Book { Book { deeds } }

pub type Refusal = future_date | book_is_full

// The order of a chain: by date, and deeds of one day in the order that they were entered.
pub spec fn comes_before(a: Link, b: Link) -> Bool {
  a.deed.date < b.deed.date or (a.deed.date == b.deed.date and a.number < b.number)
}

pub fn Book.chain(self) -> List<Link> {
  claim every at in 1..result.size { comes_before(result[at - 1], result[at]) }

  // It has each of the book's deeds, and nothing else.
  claim every link in result { @deeds.get(link.number - 1) == some(link.deed) }
  claim every at, _ in @deeds { result.any(link => link.number == at + 1) }

  var links = List<Link>()
  for at, deed in @deeds { links.push(Link { number: at + 1, deed }) }
  links.sorted_by(link => (link.deed.date, link.number))
}

pub fn Book.verify(self) -> Verdict { chains.verify(@chain()) }

// Enters a deed as it was found, even if that breaks the chain. Returns its number.
pub fn Book.enter(edit self, deed: Deed, today: Date) -> Int {
  claim succeeds == (deed.date <= today and (old @deeds).size < max_deeds)
  claim if succeeds { @deeds == old @deeds + [deed] and result == @deeds.size }
  claim if fails { identical(self, old self) }

  if deed.date > today { fail Refusal.future_date }
  if @deeds.size >= max_deeds { fail Refusal.book_is_full }
  @deeds.push(deed)
  @deeds.size
}
