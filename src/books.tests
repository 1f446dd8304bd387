fn date(text: Str) -> Date { Date.parse(text) else panic("that's a date") }

fn today() -> Date { date("2027-03-01") }

fn deed(grantor: Str, grantee: Str, on: Str) -> Deed {
  Deed { grantor, grantee, date: date(on), price: 25, address: none }
}

fn numbers_in_chain(book: Book) -> List<Int> { book.chain().map(link => link.number) }

test "a chain is in order of date, and then of entry" {
  book = Book([
    deed("Bo", "Cy", "1950-06-01"),
    deed("Town", "Ann", "1899-12-31"),
    deed("Cy", "Di", "1950-06-01"),
    deed("Ann", "Bo", "1900-01-01"),
  ])

  expect numbers_in_chain(book) == [2, 4, 1, 3]
  expect book.verify() is :whole(holding) and holding.holder == "Di"
}

test "a deed can't be dated after today" {
  var book = Book {}
  expect book.enter(
    deed("Town", "Ann", each("2027-03-02", "9999-12-31")),
    today(),
  ) fails :future_date
  expect book.enter(deed("Town", "Ann", "2027-03-01"), today()) == 1
}

test "a full book takes no more deeds" {
  again = deed("Town", "Town", "1900-01-01")
  var book = Book(List.filled(max_deeds - 1, again))
  expect book.enter(again, today()) == max_deeds
  expect book.enter(again, today()) fails :book_is_full
}
