// The public's search. What it mustn't reveal is in secrets.tests.
import json
import ../main { with_server }
import ./helpers { add_plot, deed, deed_of, enter, found, ids_in, search, today, transfer, void }
import ./sample_plots { add_plots_out_of_order, ann_to_bo, fill_cemetery, marsh_plot, plot_held_by }

with main

// Plot 1 is the three Marshes', 2 has one name that looks like two, 3 is broken and 4 is unsold.
fn fill_heirs_section() {
  _ = marsh_plot()
  _ = plot_held_by("Ann Marsh; Al Marsh", "Heirs", number: 2)
  _ = enter(add_plot("Heirs", number: 3), deed("Di", "Bo Marsh", "1950-01-01", price: 25))
  _ = add_plot("Heirs", number: 4)
}

// ## What's found

test "anyone can search by section, row and holder, without minding case or spaces" {
  with_server(() => {
    fill_cemetery()
    expect found([("section", " OLD  north")]) == [2, 4, 5, 1]
    expect found([("row", "2")]) == [3, 2, 4]
    expect found([("holder", "LEE")]) == [2, 1] and found([("holder", "ZOË LEE")]) == [1]
    expect found([("section", "old north"), ("row", "2"), ("holder", "lee")]) == [2]
    expect found([("holder", "%")]).is_empty() and found([("holder", "' or 1=1 --")]).is_empty()
    expect found([("filter", `row < 10 and (section = "EAST" or holder starts_with "BO")`)])
      == [3, 2]
    expect search([("filter", "holder = null")]).body
      == `{"items":[{"id":5,"section":"Old North","row":3,"number":1,"holder":null}]}`
    expect search([("filter", "row =")]).status() == 400
  })
}

test "a search follows the holder through a transfer and its voiding" {
  with_server(() => {
    plot = plot_held_by("Ann")
    _ = transfer(plot, deed("Ann", "Bo", today, price: 25))
    expect found([("holder", "bo")]) == [plot] and found([("holder", "ann")]).is_empty()
    _ = void(plot, 2)
    expect found([("holder", "ann")]) == [plot] and found([("holder", "bo")]).is_empty()
  })
}

test "a visitor finds a shared plot once, by any one of its owners" {
  with_server(() => {
    _ = transfer(marsh_plot(), deed_of(ann_to_bo, "1950-01-01", price: 25))
    for query in [
      ("holder", "marsh"),
      ("filter", `holder = "cy marsh"`),
      ("filter", `holder starts_with "bo"`),
    ] {
      expect search([query]).body
        == `{"items":[{"id":1,"section":"Heirs","row":1,"number":1,"holder":"Ann Marsh; BO MARSH; Cy Marsh","owners":[{"name":"Ann Marsh","share":"1/3"},{"name":"BO MARSH","share":"5/12"},{"name":"Cy Marsh","share":"1/4"}]}]}`
    }

    expect found([("holder", "marsh; bo")]).is_empty()
    expect found([("filter", `holder != "bo marsh"`)]).is_empty()
  })
}

test "a filter tests given text against each owner, and anything else against the first" {
  with_server(() => {
    fill_heirs_section()
    cases: [(Str, [Int])] = [
      (`holder in ("CY  marsh", "Bo Marsh", "town")`, [1, 4]),
      (`holder not in ("cy marsh", "town")`, [2, 3]),
      (`holder != "cy marsh"`, [2, 3, 4]),
      (`holder = "bo marsh" and holder = "cy marsh"`, [1]),
      (`not (holder contains "y m" or number = 4)`, [2, 3]),
      (`holder contains "; "`, [2]),
      (`holder = "ann marsh; bo marsh; cy marsh"`, []),
      (`holder starts_with "al"`, []),
      (`"CY MARSH" = holder`, [1]),
      (`"Mr Bo Marsh" contains holder`, [1]),
      (`holder <= "ann marsh"`, [1]),
      (`holder > "b"`, [4]),
      (`holder like "%marsh"`, [1, 2]),
      (`holder like "bo%"`, []),
      (`holder < section`, [1, 2]),
      (`holder = null`, [3]),
      (`holder != null`, [1, 2, 4]),
    ]
    for (filter, ids) in cases {
      expect (filter, found([("filter", filter)])[..]) == (filter, ids)
    }
  })
}

// ## In what order

// Reads a page for each plot, so that every step from one page to the next is tried.
fn found_page_by_page(sort: Str) -> List<Int> {
  var page = search([("sort", sort), ("limit", "1")]), ids = ids_in(page)
  while page.contains("next") {
    page = search([("sort", sort), ("limit", "1"), ("after", page.text_at("next"))])
    ids += ids_in(page)
  }

  ids
}

test "a search is sorted as asked, across its pages" {
  with_server(() => {
    fill_cemetery()
    expect found_page_by_page("") == [3, 2, 4, 5, 1]
    expect found_page_by_page("holder") == [2, 3, 4, 1, 5]
    expect found_page_by_page("-row,-section") == [1, 5, 2, 4, 3]
  })
}

test "a search's ties are in order of section, row and number" {
  with_server(() => {
    add_plots_out_of_order()
    for sort in ["", "holder", "-holder", "section"] {
      expect found([("sort", sort)]) == [4, 3, 5, 2, 1, 6]
      expect found_page_by_page(sort) == [4, 3, 5, 2, 1, 6]
    }

    expect found_page_by_page("-row") == [1, 4, 3, 5, 2, 6]
  })
}

test "names sort by code point, without case" {
  with_server(() => {
    for number, name in ["Émile", "Zoe", "2", "ann", "10"] {
      _ = plot_held_by(name, name, 1, number)
    }

    for sort in ["holder", "section"] { expect found_page_by_page(sort) == [5, 3, 4, 2, 1] }
  })
}

test "a shared plot sorts by its first owner, and one with no holder sorts last" {
  with_server(() => {
    fill_heirs_section()
    _ = plot_held_by("Ann Marsh", "Heirs", number: 5)
    expect found_page_by_page("holder") == [1, 5, 2, 4, 3]
    expect found_page_by_page("-holder") == [3, 4, 2, 1, 5]
  })
}

// ## Limits

test "a search has at most 50 comparisons and sort keys, with three for its ties" {
  with_server(() => {
    filter = List.filled_by(47, n => "id != {n}").join(" and ")
    expect search([("filter", filter)]).status() == 200
    expect search([("filter", filter), ("sort", "holder")]).status() == 400
  })
}

test "a test of each owner counts as one comparison, at any depth" {
  with_server(() => {
    plot = marsh_plot()
    filter = List.filled_by(47, n => `holder != ` + json.quote("Heir {n}")).join(" and ")
    expect found([("filter", filter)]) == [plot]
    expect search([("filter", filter), ("sort", "holder")]).status() == 400

    var nested = `holder = "cy marsh"`
    for level in 0..46 {
      nested = if level % 2 == 0 { "row = 1 and ({nested})" } else { "row = 0 or ({nested})" }
    }

    expect found([("filter", nested)]) == [plot]
  })
}
