import ./deeds { Address, DeedFields, Usd }
import ./shares { Share }

fn date(text: Str) -> Date { Date.parse(text) else panic("that's a date") }

fn today() -> Date { date("2027-03-01") }

fn ended_day() -> Date { date("2027-02-27") }

fn deed(grantor: Str, grantee: Str, on: Str) -> Deed {
  DeedFields { grantor, grantee, date: date(on), price: 25, address: none }
}

fn book_of(found: [Deed]) -> Book { Book(found.map(one => Entry { deed: one })) }

fn numbers_in_chain(book: Book) -> List<Int> { book.chain().map(link => link.number) }

test "a chain is in order of date, and then of entry" {
  book = book_of([
    deed("Bo", "Cy", "1950-06-01"),
    deed("Town", "Ann", "1899-12-31"),
    deed("Cy", "Di", "1950-06-01"),
    deed("Ann", "Bo", "1900-01-01"),
  ])

  expect numbers_in_chain(book) == [2, 4, 1, 3]
  expect book.verify() is :whole(holding) and holding.holder == "Di"
}

test "a deed can't be dated after today" {
  var book = Book {}
  expect book.enter(
    deed("Town", "Ann", each("2027-03-02", "9999-12-31")),
    today(),
  ) fails :future_date
  expect book.enter(deed("Town", "Ann", "2027-03-01"), today()) == 1
}

test "a full book takes no more deeds" {
  again = deed("Town", "Town", "1900-01-01")
  var book =
    book_of(List.filled_by(max_deeds - 1, n => DeedFields { ..again, price: Usd(100 + n) }))
  expect book.enter(again, today()) == max_deeds
  expect book.enter(again, today()) fails :book_is_full
}

fn sold_to_ann() -> Book { book_of([deed("Town", "Ann Lee", "1900-01-01")]) }

test "the holder can transfer a plot, however their name is typed, and only once" {
  var book = sold_to_ann()
  seller = each("Ann Lee", " ann   LEE ")
  expect book.transfer(deed(seller, "Bo", each("1900-01-01", "2027-03-01")), today()) == 2
  expect book.transfer(deed(seller, "Cy", "2027-03-01"), today()) fails :grantor_not_owner
}

test "nobody else can" {
  var book = sold_to_ann()
  sale = deed(each("Bo", "Town", "AnnLee", "Ann"), "Bo", "2000-01-01")
  expect book.transfer(sale, today()) fails :grantor_not_owner
}

test "only the town can make a plot's first sale" {
  var book = Book {}
  expect book.transfer(deed("Ann", "Bo", "2000-01-01"), today()) fails :grantor_not_owner
  expect book.transfer(deed("town", "Bo", "2000-01-01"), today()) == 1
}

test "a transfer is dated from the last deed to today" {
  var book = sold_to_ann()
  expect book.transfer(deed("Ann Lee", "Bo", "1899-12-31"), today()) fails :before_last_deed
  expect book.transfer(deed("Ann Lee", "Bo", "2027-03-02"), today()) fails :future_date
}

test "nobody on either side of a broken link can transfer the plot" {
  var book = sold_to_ann()
  _ = book.enter(deed("Bo", "Cy", "1950-01-01"), today())
  sale = deed(each("Town", "Ann Lee", "Bo", "Cy"), "Di", "2000-01-01")
  expect book.transfer(sale, today()) fails :broken_chain
}

test "a void deed leaves the chain, and its number isn't used again" {
  var book = sold_to_ann()
  _ = book.transfer(deed("Ann Lee", "Bo", "2000-01-01"), today())
  book.void(2)
  expect book.transfer(deed("Ann Lee", "Beau", "1999-01-01"), today()) == 3
  expect numbers_in_chain(book) == [1, 3]
  expect book.void(each(Int.min_value(), 0, 4)) fails :no_such_deed
}

fn deed_at(grantor: Str, grantee: Str, on: Str, address: Address) -> Deed {
  DeedFields { ..deed(grantor, grantee, on), address }
}

fn address_of(book: Book, name: Str) -> Text {
  :whole(title) = chains.walk(book.chain()) else panic("the chain is whole")
  addresses.of_owners(book, title).get(names.key(name)) else ""
}

test "a change of address replaces a deed's address, a blank or an earlier change" {
  var book = book_of([
    each(
      deed("Town", "Ann Lee", "1900-01-01"),
      deed_at("Town", "Ann Lee", "1900-01-01", "1 Oak St"),
    ),
  ])
  entries = book.entries
  for address in ["8 Pine Rd", "9 Pine Rd"] {
    expect book.change_address(" ann  LEE", address, ended_day()) == "Ann Lee"
    expect address_of(book, "Ann Lee") == address and book.entries == entries
  }
}

test "only a current owner on a whole chain can be given an address" {
  var book = sold_to_ann()
  _ = book.transfer(deed("Ann Lee", "Bo", "1950-01-01"), today())
  expect book.change_address(
    each("Ann Lee", "Cy", "B"),
    "8 Pine Rd",
    ended_day(),
  ) fails :addressee_not_owner
  book.void(1)
  expect book.change_address(each("Bo", "Cy"), "8 Pine Rd", ended_day()) fails :broken_chain
  expect book.address_changes.is_empty()
}

test "a change reaches an owner's deeds from before they sold and bought back" {
  var book = book_of([
    deed_at("Town", "Ann", "1900-01-01", "1 Oak St"),
    deed_at("Ann", "Bo", "1910-01-01", "2 Oak St"),
    deed("Bo", "Ann", "1920-01-01"),
  ])
  _ = book.change_address("Ann", "8 Pine Rd", ended_day())
  book.void(3)
  expect address_of(book, "Bo") == "2 Oak St"
  book.void(2)
  expect address_of(book, "Ann") == "8 Pine Rd"
}

test "a deed that's entered after a change only outranks it from later in the chain" {
  half = DeedFields { ..deed("Town", "Ann", "2027-03-01"), share: Share.read("1/2") }
  var book = book_of([half])
  _ = book.change_address("Ann", "8 Pine Rd", ended_day())

  (on, expected) = each(("2027-02-28", "8 Pine Rd"), ("2027-03-01", "1 Oak St"))
  _ = book.enter(DeedFields { ..half, date: date(on), price: 30, address: "1 Oak St" }, today())
  expect address_of(book, "Ann") == expected
}

test "a full book still takes changes of address" {
  var book = book_of(
    [deed("Town", "Ann", "1900-01-01")]
      + List.filled(max_deeds - 1, deed("Ann", "Ann", "1900-01-01"))
  )
  _ = book.change_address("Ann", "8 Pine Rd", ended_day())
  expect address_of(book, "Ann") == "8 Pine Rd"
}
