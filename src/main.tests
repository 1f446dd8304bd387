// How the server starts. The scenes for each rule are in scenes/.
import json
import server/db { Schema }
import server/scenarios { anonymous, as_user, checkpoint, fill_in_path, served_routes, start }
import server/test_db
import server/two_worlds
import ./scenes/helpers {
  add_plot, chain, change_address, clerk, deed, deed_of, enter,
  expect_outsiders_cant_change_address, found, ids_in, impostor, notice_lines, post_plot, search,
  today, transfer, void, whole,
}
import ./scenes/sample_plots {
  add_plots_out_of_order, ann_to_bo, fill_cemetery, marsh_plot, plot_held_by, to_marsh_heirs,
}

with main

// ## The clerk's token

fn expect_no_start() {
  test_db.run(main, database.Migrations.steps, autostart: false, () => {
    since = checkpoint()
    start([])
    expect since.exit_codes() == [2] and since.was_logged("CLERK_TOKEN")
  })
}

test "the server won't start without a token" {
  _ = Keys.known.swap_remove("CLERK_TOKEN")
  expect_no_start()
}

test "the server won't start with a token of under 16 bytes" {
  Keys.put("CLERK_TOKEN", "x".repeat(each(0, 1, 15)))
  expect_no_start()
}

test "a token of 16 bytes lets in the clerk, and nobody who only comes close" {
  token = "0123456789abcdef"
  Keys.put("CLERK_TOKEN", token)
  with_server(() => {
    for guess in ["", token[..15], token[1..], "{token}0", token.upper_ascii()] {
      guesser = as_user("impostor").with_header("authorization", "Bearer {guess}")
      expect post_plot(guesser, "A", 1, 1).status() == 401
    }

    holder = as_user("clerk").with_header("authorization", "Bearer {token}")
    expect post_plot(holder, "A", 1, 1).status() == 201
  })
}

// ## Plots

test "only the clerk adds a plot" {
  with_server(() => {
    for client in [anonymous(), impostor()] { expect post_plot(client, "A", 1, 1).status() == 401 }
  })
}

// ## Mistakes

test "only the clerk reads or changes a plot's deeds" {
  with_server(() => {
    (plot, sale) = (plot_held_by("Ann"), deed("Ann", "Bo", "2000-01-01", price: 25))
    for client in [anonymous(), impostor()] {
      for path in ["deeds", "chain"] { expect client.get("/plots/{plot}/{path}").status() == 401 }
      for path in ["deeds", "transfers", "deeds/1/void"] {
        expect client.post("/plots/{plot}/{path}", sale).status() == 401
      }
    }

    expect chain(plot) == whole("Ann", 1)
  })
}

// ## The public's search

test "anyone can search by section, row and holder, without minding case or spaces" {
  with_server(() => {
    fill_cemetery()
    expect found([("section", " OLD  north")]) == [2, 4, 5, 1]
    expect found([("row", "2")]) == [3, 2, 4]
    expect found([("holder", "LEE")]) == [2, 1] and found([("holder", "ZOË LEE")]) == [1]
    expect found([("section", "old north"), ("row", "2"), ("holder", "lee")]) == [2]
    expect found([("holder", "%")]).is_empty() and found([("holder", "' or 1=1 --")]).is_empty()
    expect found([("filter", `row < 10 and (section = "EAST" or holder starts_with "BO")`)])
      == [3, 2]
    expect search([("filter", "holder = null")]).body
      == `{"items":[{"id":5,"section":"Old North","row":3,"number":1,"holder":null}]}`
    expect search([("filter", "row =")]).status() == 400
  })
}

// Reads a page for each plot, so that every step from one page to the next is tried.
fn found_page_by_page(sort: Str) -> List<Int> {
  var page = search([("sort", sort), ("limit", "1")]), ids = ids_in(page)
  while page.contains("next") {
    page = search([("sort", sort), ("limit", "1"), ("after", page.text_at("next"))])
    ids += ids_in(page)
  }

  ids
}

test "a search is sorted as asked, across its pages" {
  with_server(() => {
    fill_cemetery()
    expect found_page_by_page("") == [3, 2, 4, 5, 1]
    expect found_page_by_page("holder") == [2, 3, 4, 1, 5]
    expect found_page_by_page("-row,-section") == [1, 5, 2, 4, 3]
  })
}

test "a search's ties are in order of section, row and number" {
  with_server(() => {
    add_plots_out_of_order()
    for sort in ["", "holder", "-holder", "section"] {
      expect found([("sort", sort)]) == [4, 3, 5, 2, 1, 6]
      expect found_page_by_page(sort) == [4, 3, 5, 2, 1, 6]
    }

    expect found_page_by_page("-row") == [1, 4, 3, 5, 2, 6]
  })
}

test "names sort by code point, without case" {
  with_server(() => {
    for number, name in ["Émile", "Zoe", "2", "ann", "10"] {
      _ = plot_held_by(name, name, 1, number)
    }

    for sort in ["holder", "section"] { expect found_page_by_page(sort) == [5, 3, 4, 2, 1] }
  })
}

test "a search has at most 50 comparisons and sort keys, with three for its ties" {
  with_server(() => {
    filter = List.filled_by(47, n => "id != {n}").join(" and ")
    expect search([("filter", filter)]).status() == 200
    expect search([("filter", filter), ("sort", "holder")]).status() == 400
  })
}

test "a search follows the holder through a transfer and its voiding" {
  with_server(() => {
    plot = plot_held_by("Ann")
    _ = transfer(plot, deed("Ann", "Bo", today, price: 25))
    expect found([("holder", "bo")]) == [plot] and found([("holder", "ann")]).is_empty()
    _ = void(plot, 2)
    expect found([("holder", "ann")]) == [plot] and found([("holder", "bo")]).is_empty()
  })
}

test "a search can't filter or sort on a hidden field" {
  with_server(() => {
    _ = plot_held_by("Ann")
    for field in [
      "price", "address", "deed.price", "deeds.address", "holder_deed", "holder_key", "owners",
      "owners.address", "each_owner.address", "each_owner.holder",
    ] {
      expect search([("filter", "{field} != null")]).status() == 400
      expect search([("filter", "row = 1 or row < {field}")]).status() == 400
      expect search([("sort", "row,-{field}")]).status() == 400
    }
  })
}

// What becomes of the deed that has the secret.
type Fate = stays_latest | is_followed | is_voided | breaks_chain

test "the public is sent the same bytes whatever the price and the address are" {
  set_time_limit(120s)
  fate = each(Fate.all)

  // One world's sale is for 100, to 1 Ash Street. The other's is dearer, or a gift with no address.
  other_sales: [(Int, Str?)] = [(900, "9 Yew Street"), (0, none)]
  (other_price, other_address) = each(other_sales)

  two_worlds.run(with_server, worlds => {
    (plot, neighbor) = (plot_held_by("Ann"), plot_held_by("Ann", number: 2))
    _ = transfer(neighbor, deed("Ann", "Bo", "2000-01-01", price: 500, address: "5 Main Street"))
    sale = worlds.secretly_either(
      owner: clerk(),
      outsiders: [anonymous(), impostor()],
      () => transfer(plot, deed("Ann", "Bo", "2000-01-01", price: 100, address: "1 Ash Street")),
      () => transfer(
        plot,
        deed("Ann", "Bo", "2000-01-01", price: other_price, address: other_address),
      ),
    )
    expect sale.status() == 201

    match fate {
      :stays_latest => {}
      :is_followed => expect transfer(plot, deed("Bo", "Cy", today, price: 25)).status() == 201
      :is_voided => expect void(plot, 2).text_at("chain.holder") == "Ann"
      :breaks_chain => expect void(plot, 1).int_at("chain.deed") == 2
    }

    expect_outsiders_cant_change_address(plot, "Bo")
    worlds.also_get([
      "/plots?sort=price",
      "/plots?sort=address",
      "/plots?filter=price%3E500",
      "/plots?filter=address%20contains%20'Yew'",
      "/plots?filter=address%3Dnull",
      "/plots?filter=holder%3Dnull",
      "/plots?holder=bo",
      "/plots?holder=yew",
      "/plots?sort=holder&limit=1",
      "/plots?sort=-holder&limit=1",
    ])
  })
}

test "every route but the search and the health check turns the public away" {
  with_server(() => {
    _ = transfer(
      plot_held_by("Ann"),
      deed("Ann", "Bo", "2000-01-01", price: 100, address: "1 Ash Street"),
    )
    var open_routes = List<Text>()
    for (method, pattern) in served_routes() {
      for path in fill_in_path(pattern, ["1"]) {
        for client in [anonymous(), impostor()] {
          if client.call(method, path, "").status() != 401 {
            open_routes.push_unique("{method} {pattern}")
          }
        }
      }
    }

    expect open_routes.sorted() == ["GET /healthz", "GET /plots"]
  })
}

// ## The annual notice

test "the notice lists a section's current holders, and nobody else" {
  with_server(() => {
    fill_cemetery()
    resold = plot_held_by("Ann", "Old North", 4, 1)
    _ = transfer(
      resold,
      deed("Ann", "Bo", "2000-01-01", price: 100, address: "9 Yew St, \"The Pines\"\nElmwood"),
    )
    _ = transfer(plot_held_by("Flo", "Old North", 5, 1), deed("Flo", "TOWN", today, price: 25))
    expect notice_lines("OLD  NORTH") == [
      "old north|2|1|bo lee|",
      "Old North|4|1|Bo|9 Yew St, \"The Pines\"\nElmwood",
      "Old North|10|1|Zoë  Lee|",
    ]

    // A new holder's notice doesn't go to the last one's address.
    _ = transfer(resold, deed("Bo", "Gus", today, price: 25))
    expect notice_lines("Old North")[1] == "Old North|4|1|Gus|"
  })
}

test "the notice is in order of row and number" {
  with_server(() => {
    add_plots_out_of_order()
    expect notice_lines("East")
      == ["east|2|2|Ann|", "east|2|3|ANN|", "East|2|9|ann|", "EAST|2|10|ann|", "East|10|1|Ann|"]
  })
}

test "a holder's name can't run as a formula" {
  with_server(() => {
    _ = plot_held_by("=1+1")
    expect notice_lines("A") == ["A|1|1|'=1+1|"]
  })
}

test "nor can a section or an address" {
  with_server(() => {
    _ = transfer(
      plot_held_by("Ann", "=A"),
      deed("Ann", "Bo", "2000-01-01", price: 100, address: "=1+1"),
    )
    expect notice_lines("=A") == ["'=A|1|1|Bo|'=1+1"]
  })
}

test "a section that a spreadsheet would change is marked as text" {
  with_server(() => {
    _ = plot_held_by("Ann", "01")
    expect notice_lines("01") == ["'01|1|1|Ann|"]
  })
}

test "a notice and a search leave out sections with similar names" {
  with_server(() => {
    sections = ["Old North", "Old North Annex", "Old-North", "North"]
    for section in sections { _ = plot_held_by("Ann", section) }
    for at, section in sections {
      expect notice_lines(section) == ["{section}|1|1|Ann|"]
      expect found([("section", section)]) == [at + 1]
    }
  })
}

test "only the clerk exports a section, and it has to exist" {
  with_server(() => {
    _ = add_plot("A")
    expect notice_lines("A").is_empty() and clerk().get("/holders.csv?section=B").status() == 404
    for client in [anonymous(), impostor()] {
      expect client.get("/holders.csv?section=A").status() == 401
    }
  })
}

// ## Shares

test "a visitor finds a shared plot once, by any one of its owners" {
  with_server(() => {
    _ = transfer(marsh_plot(), deed_of(ann_to_bo, "1950-01-01", price: 25))
    for query in [
      ("holder", "marsh"),
      ("filter", `holder = "cy marsh"`),
      ("filter", `holder starts_with "bo"`),
    ] {
      expect search([query]).body
        == `{"items":[{"id":1,"section":"Heirs","row":1,"number":1,"holder":"Ann Marsh; BO MARSH; Cy Marsh","owners":[{"name":"Ann Marsh","share":"1/3"},{"name":"BO MARSH","share":"5/12"},{"name":"Cy Marsh","share":"1/4"}]}]}`
    }

    expect found([("holder", "marsh; bo")]).is_empty()
    expect found([("filter", `holder != "bo marsh"`)]).is_empty()
  })
}

// Plot 1 is the three Marshes', 2 has one name that looks like two, 3 is broken and 4 is unsold.
fn fill_heirs_section() {
  _ = marsh_plot()
  _ = plot_held_by("Ann Marsh; Al Marsh", "Heirs", number: 2)
  _ = enter(add_plot("Heirs", number: 3), deed("Di", "Bo Marsh", "1950-01-01", price: 25))
  _ = add_plot("Heirs", number: 4)
}

test "a filter tests given text against each owner, and anything else against the first" {
  with_server(() => {
    fill_heirs_section()
    cases: [(Str, [Int])] = [
      (`holder in ("CY  marsh", "Bo Marsh", "town")`, [1, 4]),
      (`holder not in ("cy marsh", "town")`, [2, 3]),
      (`holder != "cy marsh"`, [2, 3, 4]),
      (`holder = "bo marsh" and holder = "cy marsh"`, [1]),
      (`not (holder contains "y m" or number = 4)`, [2, 3]),
      (`holder contains "; "`, [2]),
      (`holder = "ann marsh; bo marsh; cy marsh"`, []),
      (`holder starts_with "al"`, []),
      (`"CY MARSH" = holder`, [1]),
      (`"Mr Bo Marsh" contains holder`, [1]),
      (`holder <= "ann marsh"`, [1]),
      (`holder > "b"`, [4]),
      (`holder like "%marsh"`, [1, 2]),
      (`holder like "bo%"`, []),
      (`holder < section`, [1, 2]),
      (`holder = null`, [3]),
      (`holder != null`, [1, 2, 4]),
    ]
    for (filter, ids) in cases {
      expect (filter, found([("filter", filter)])[..]) == (filter, ids)
    }
  })
}

test "a shared plot sorts by its first owner, and one with no holder sorts last" {
  with_server(() => {
    fill_heirs_section()
    _ = plot_held_by("Ann Marsh", "Heirs", number: 5)
    expect found_page_by_page("holder") == [1, 5, 2, 4, 3]
    expect found_page_by_page("-holder") == [3, 4, 2, 1, 5]
  })
}

test "a test of each owner counts as one comparison, at any depth" {
  with_server(() => {
    plot = marsh_plot()
    filter = List.filled_by(47, n => `holder != ` + json.quote("Heir {n}")).join(" and ")
    expect found([("filter", filter)]) == [plot]
    expect search([("filter", filter), ("sort", "holder")]).status() == 400

    var nested = `holder = "cy marsh"`
    for level in 0..46 {
      nested = if level % 2 == 0 { "row = 1 and ({nested})" } else { "row = 0 or ({nested})" }
    }

    expect found([("filter", nested)]) == [plot]
  })
}

test "the public is sent the same bytes whatever the heirs' addresses and the price are" {
  set_time_limit(120s)
  two_worlds.run(with_server, worlds => {
    plot = plot_held_by("Silas Marsh", "Heirs")
    other_heirs = to_marsh_heirs
      .replace(`"address":"1 Oak St",`, "")
      .replace(`"Cy Marsh"`, `"Cy Marsh","address":"9 Yew St"`)
    _ = worlds.secretly_either(
      owner: clerk(),
      outsiders: [anonymous(), impostor()],
      () => transfer(plot, deed_of(to_marsh_heirs, "1950-01-01", price: 25)),
      () => transfer(plot, deed_of(other_heirs, "1950-01-01", price: 900)),
    )
    receipt = transfer(plot, deed_of(ann_to_bo, "1950-01-01", price: 25))
    expect receipt.int_at("chain.owners.size") == 3

    expect_outsiders_cant_change_address(plot, "Cy Marsh")
    worlds.also_get([
      "/plots?holder=marsh",
      "/plots?holder=oak",
      "/plots?filter=owners%20contains%20'Oak'",
      "/plots?filter=owners.address%3Dnull",
      "/plots?filter=each_owner.any(address%20contains%20'Yew')",
      "/plots?sort=each_owner.address",
    ])
  })
}

// ## Changes of address

test "the public is sent the same bytes whether or not an address was changed" {
  set_time_limit(120s)
  two_worlds.run(with_server, worlds => {
    plot = marsh_plot()
    _ = transfer(plot, deed_of(ann_to_bo, "1950-01-01", price: 25))
    _ = worlds.secretly(
      owner: clerk(),
      outsiders: [anonymous(), impostor()],
      () => change_address(plot, "Cy Marsh", "9 Yew St"),
    )
    expect_outsiders_cant_change_address(plot, "Cy Marsh")
    worlds.also_get([
      "/plots?holder=marsh",
      "/plots?holder=yew",
      "/plots?filter=address_change.address%3Dnull",
      "/plots?sort=-holder&limit=1",
    ])
  })
}
