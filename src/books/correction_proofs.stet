// The proof that correcting a deed never changes who owns what.
part of books

// Only claims use this, since they can't make a call that edits its argument.
fn corrected(take book: Book, number: Int, deed: NewDeed, today: Date) -> Book {
  book.void(number)
  _ = book.enter(deed, today)
  book
}

// Voiding a deed and entering it again, with any price and addresses, never changes who owns what.
pub proof fn correction_keeps_shares(book: Book, number: Int, deed: NewDeed, today: Date) {
  require is_entered(Link.of(number, deed), book.entries)

  claim if corrected(book, number, deed, today) returns after {
    chains.have_same_owners(book.chain(), after.chain())
  }

  if corrected(book, number, deed, today) returns after {
    correction_keeps_place(book.entries, after.entries, number, book.chain(), after.chain())
    chains.only_terms_count(book.chain(), after.chain())
  }
}

// A deed that was the last of its day gets a new number, and the same place in the chain.
proof fn correction_keeps_place(
  was: [Entry],
  now: [Entry],
  number: Int,
  before: [Link],
  after: [Link],
) {
  require is_chain_of(before, was), is_chain_of(after, now)
  require 1 <= number <= was.size and now.size == was.size + 1 and now.size <= max_deeds
  require not is_followed_that_day(was, number)
  require every at, entry in was {
    now[at].deed == entry.deed and now[at].is_void == (entry.is_void or at + 1 == number)
  }

  require not now[was.size].is_void and is_entered(Link.of(number, now[was.size].deed), was)

  claim chains.have_same_terms(before, after)

  spec renumbered =
    before.map(link => if link.number == number { Link { ..link, number: now.size } } else { link })
  same_members_sorted(after, renumbered, comes_before)
}
