// How the server starts. The scenes for each rule are in scenes/.
import json
import sql
import server/db { Schema }
import server/scenarios { anonymous, as_user, checkpoint, fill_in_path, served_routes, start }
import server/test_db
import server/two_worlds
import ./names
import ./scenes/helpers {
  add_plot, address_on_notice, chain, change_address, clerk, deed, deed_count, deed_of, enter,
  enter_and_transfer, expect_conflict, expect_invisible, expect_outsiders_cant_change_address,
  found, ids_in, impostor, notice_lines, owners_json, owners_of, post_plot, run_sql, search, today,
  transfer, void, whole,
}
import ./scenes/sample_plots {
  add_plots_out_of_order, ann_to_bo, fill_cemetery, marsh_plot, plot_held_by, to_marsh_heirs,
}

with main

// ## The clerk's token

fn expect_no_start() {
  test_db.run(main, database.Migrations.steps, autostart: false, () => {
    since = checkpoint()
    start([])
    expect since.exit_codes() == [2] and since.was_logged("CLERK_TOKEN")
  })
}

test "the server won't start without a token" {
  _ = Keys.known.swap_remove("CLERK_TOKEN")
  expect_no_start()
}

test "the server won't start with a token of under 16 bytes" {
  Keys.put("CLERK_TOKEN", "x".repeat(each(0, 1, 15)))
  expect_no_start()
}

test "a token of 16 bytes lets in the clerk, and nobody who only comes close" {
  token = "0123456789abcdef"
  Keys.put("CLERK_TOKEN", token)
  with_server(() => {
    for guess in ["", token[..15], token[1..], "{token}0", token.upper_ascii()] {
      guesser = as_user("impostor").with_header("authorization", "Bearer {guess}")
      expect post_plot(guesser, "A", 1, 1).status() == 401
    }

    holder = as_user("clerk").with_header("authorization", "Bearer {token}")
    expect post_plot(holder, "A", 1, 1).status() == 201
  })
}

// ## Plots

test "a section that's pasted with a byte-order mark doesn't put its plot on record twice" {
  with_server(() => {
    _ = add_plot("A")
    expect post_plot(clerk(), "\u{feff}A", 1, 1).status() == 400
  })
}

test "only the clerk adds a plot" {
  with_server(() => {
    for client in [anonymous(), impostor()] { expect post_plot(client, "A", 1, 1).status() == 401 }
  })
}

// ## Transfers

test "a plot can't go to a name that looks blank, or that hides a character" {
  with_server(() => {
    plot = plot_held_by("Ann")
    for buyer in ["\u{200b}", "Bo Ray\u{200b}"] {
      expect_invisible(transfer(plot, deed("Ann", buyer, today, price: 25)), "grantee")
    }

    expect chain(plot) == whole("Ann", 1)
  })
}

test "no route puts an invisible character on record in a name" {
  with_server(() => {
    plot = plot_held_by("Ann")
    for hidden in [
      "\u{ad}",
      "\u{200b}",
      "\u{200d}",
      "\u{2060}",
      "\u{3164}",
      "\u{fe0f}",
      "\u{feff}",
    ] {
      for name in ["{hidden}", "{hidden}Ann", "An{hidden}n", "Ann{hidden}"] {
        expect_invisible(post_plot(clerk(), name, 1, 1), "section")
        expect_invisible(enter(plot, deed(name, "Bo", "2000-01-01", price: 25)), "grantor")
        expect_invisible(enter(plot, deed("Ann", name, "2000-01-01", price: 25)), "grantee")
        expect_invisible(transfer(plot, deed("Ann", name, today, price: 25)), "grantee")
        expect_conflict(transfer(plot, deed(name, "Bo", today, price: 25)), "not_holder")
      }
    }

    expect found([]) == [plot] and clerk().get("/plots/{plot}/deeds").int_at("items.size") == 1
  })
}

test "a stored name that has an invisible character still gets its notice, and can sell" {
  with_server(() => {
    (section, holder) = each(("\u{feff}A", "Ann\u{200b}"), ("A\u{2800}", "Ann\u{fffc}"))
    run_sql("""
      insert into plot (section, section_key, row, number, holder, holder_key, holder_deed)
      values ({section}, {names.key(section)}, 1, 1, {holder}, {names.key(holder)}, null)
      """)
    run_sql("""
      insert into deed (plot_id, number, grantor, grantee, date, price)
      values (1, 1, 'Town', {holder}, '1900-01-01', 25)
      """)
    run_sql("update plot set holder_deed = 1")
    run_sql("insert into owner (plot_id, name_key, name) values (1, {names.key(holder)}, {holder})")

    expect chain(1) == whole(holder, 1) and notice_lines(section) == ["{section}|1|1|{holder}|"]
    expect change_address(1, holder, "8 Pine Rd").text_at("name") == holder
    expect transfer(1, deed(holder, "علی\u{200c}رضا", today, price: 25)).status() == 201
  })
}

// ## Mistakes

test "only the clerk reads or changes a plot's deeds" {
  with_server(() => {
    (plot, sale) = (plot_held_by("Ann"), deed("Ann", "Bo", "2000-01-01", price: 25))
    for client in [anonymous(), impostor()] {
      for path in ["deeds", "chain"] { expect client.get("/plots/{plot}/{path}").status() == 401 }
      for path in ["deeds", "transfers", "deeds/1/void"] {
        expect client.post("/plots/{plot}/{path}", sale).status() == 401
      }
    }

    expect chain(plot) == whole("Ann", 1)
  })
}

// ## The public's search

test "anyone can search by section, row and holder, without minding case or spaces" {
  with_server(() => {
    fill_cemetery()
    expect found([("section", " OLD  north")]) == [2, 4, 5, 1]
    expect found([("row", "2")]) == [3, 2, 4]
    expect found([("holder", "LEE")]) == [2, 1] and found([("holder", "ZOË LEE")]) == [1]
    expect found([("section", "old north"), ("row", "2"), ("holder", "lee")]) == [2]
    expect found([("holder", "%")]).is_empty() and found([("holder", "' or 1=1 --")]).is_empty()
    expect found([("filter", `row < 10 and (section = "EAST" or holder starts_with "BO")`)])
      == [3, 2]
    expect search([("filter", "holder = null")]).body
      == `{"items":[{"id":5,"section":"Old North","row":3,"number":1,"holder":null}]}`
    expect search([("filter", "row =")]).status() == 400
  })
}

// Reads a page for each plot, so that every step from one page to the next is tried.
fn found_page_by_page(sort: Str) -> List<Int> {
  var page = search([("sort", sort), ("limit", "1")]), ids = ids_in(page)
  while page.contains("next") {
    page = search([("sort", sort), ("limit", "1"), ("after", page.text_at("next"))])
    ids += ids_in(page)
  }

  ids
}

test "a search is sorted as asked, across its pages" {
  with_server(() => {
    fill_cemetery()
    expect found_page_by_page("") == [3, 2, 4, 5, 1]
    expect found_page_by_page("holder") == [2, 3, 4, 1, 5]
    expect found_page_by_page("-row,-section") == [1, 5, 2, 4, 3]
  })
}

test "a search's ties are in order of section, row and number" {
  with_server(() => {
    add_plots_out_of_order()
    for sort in ["", "holder", "-holder", "section"] {
      expect found([("sort", sort)]) == [4, 3, 5, 2, 1, 6]
      expect found_page_by_page(sort) == [4, 3, 5, 2, 1, 6]
    }

    expect found_page_by_page("-row") == [1, 4, 3, 5, 2, 6]
  })
}

test "names sort by code point, without case" {
  with_server(() => {
    for number, name in ["Émile", "Zoe", "2", "ann", "10"] {
      _ = plot_held_by(name, name, 1, number)
    }

    for sort in ["holder", "section"] { expect found_page_by_page(sort) == [5, 3, 4, 2, 1] }
  })
}

test "a search has at most 50 comparisons and sort keys, with three for its ties" {
  with_server(() => {
    filter = List.filled_by(47, n => "id != {n}").join(" and ")
    expect search([("filter", filter)]).status() == 200
    expect search([("filter", filter), ("sort", "holder")]).status() == 400
  })
}

test "a search follows the holder through a transfer and its voiding" {
  with_server(() => {
    plot = plot_held_by("Ann")
    _ = transfer(plot, deed("Ann", "Bo", today, price: 25))
    expect found([("holder", "bo")]) == [plot] and found([("holder", "ann")]).is_empty()
    _ = void(plot, 2)
    expect found([("holder", "ann")]) == [plot] and found([("holder", "bo")]).is_empty()
  })
}

test "a search can't filter or sort on a hidden field" {
  with_server(() => {
    _ = plot_held_by("Ann")
    for field in [
      "price", "address", "deed.price", "deeds.address", "holder_deed", "holder_key", "owners",
      "owners.address", "each_owner.address", "each_owner.holder",
    ] {
      expect search([("filter", "{field} != null")]).status() == 400
      expect search([("filter", "row = 1 or row < {field}")]).status() == 400
      expect search([("sort", "row,-{field}")]).status() == 400
    }
  })
}

// What becomes of the deed that has the secret.
type Fate = stays_latest | is_followed | is_voided | breaks_chain

test "the public is sent the same bytes whatever the price and the address are" {
  set_time_limit(120s)
  fate = each(Fate.all)

  // One world's sale is for 100, to 1 Ash Street. The other's is dearer, or a gift with no address.
  other_sales: [(Int, Str?)] = [(900, "9 Yew Street"), (0, none)]
  (other_price, other_address) = each(other_sales)

  two_worlds.run(with_server, worlds => {
    (plot, neighbor) = (plot_held_by("Ann"), plot_held_by("Ann", number: 2))
    _ = transfer(neighbor, deed("Ann", "Bo", "2000-01-01", price: 500, address: "5 Main Street"))
    sale = worlds.secretly_either(
      owner: clerk(),
      outsiders: [anonymous(), impostor()],
      () => transfer(plot, deed("Ann", "Bo", "2000-01-01", price: 100, address: "1 Ash Street")),
      () => transfer(
        plot,
        deed("Ann", "Bo", "2000-01-01", price: other_price, address: other_address),
      ),
    )
    expect sale.status() == 201

    match fate {
      :stays_latest => {}
      :is_followed => expect transfer(plot, deed("Bo", "Cy", today, price: 25)).status() == 201
      :is_voided => expect void(plot, 2).text_at("chain.holder") == "Ann"
      :breaks_chain => expect void(plot, 1).int_at("chain.deed") == 2
    }

    expect_outsiders_cant_change_address(plot, "Bo")
    worlds.also_get([
      "/plots?sort=price",
      "/plots?sort=address",
      "/plots?filter=price%3E500",
      "/plots?filter=address%20contains%20'Yew'",
      "/plots?filter=address%3Dnull",
      "/plots?filter=holder%3Dnull",
      "/plots?holder=bo",
      "/plots?holder=yew",
      "/plots?sort=holder&limit=1",
      "/plots?sort=-holder&limit=1",
    ])
  })
}

test "every route but the search and the health check turns the public away" {
  with_server(() => {
    _ = transfer(
      plot_held_by("Ann"),
      deed("Ann", "Bo", "2000-01-01", price: 100, address: "1 Ash Street"),
    )
    var open_routes = List<Text>()
    for (method, pattern) in served_routes() {
      for path in fill_in_path(pattern, ["1"]) {
        for client in [anonymous(), impostor()] {
          if client.call(method, path, "").status() != 401 {
            open_routes.push_unique("{method} {pattern}")
          }
        }
      }
    }

    expect open_routes.sorted() == ["GET /healthz", "GET /plots"]
  })
}

// ## The annual notice

test "the notice lists a section's current holders, and nobody else" {
  with_server(() => {
    fill_cemetery()
    resold = plot_held_by("Ann", "Old North", 4, 1)
    _ = transfer(
      resold,
      deed("Ann", "Bo", "2000-01-01", price: 100, address: "9 Yew St, \"The Pines\"\nElmwood"),
    )
    _ = transfer(plot_held_by("Flo", "Old North", 5, 1), deed("Flo", "TOWN", today, price: 25))
    expect notice_lines("OLD  NORTH") == [
      "old north|2|1|bo lee|",
      "Old North|4|1|Bo|9 Yew St, \"The Pines\"\nElmwood",
      "Old North|10|1|Zoë  Lee|",
    ]

    // A new holder's notice doesn't go to the last one's address.
    _ = transfer(resold, deed("Bo", "Gus", today, price: 25))
    expect notice_lines("Old North")[1] == "Old North|4|1|Gus|"
  })
}

test "the notice is in order of row and number" {
  with_server(() => {
    add_plots_out_of_order()
    expect notice_lines("East")
      == ["east|2|2|Ann|", "east|2|3|ANN|", "East|2|9|ann|", "EAST|2|10|ann|", "East|10|1|Ann|"]
  })
}

test "a holder's name can't run as a formula" {
  with_server(() => {
    _ = plot_held_by("=1+1")
    expect notice_lines("A") == ["A|1|1|'=1+1|"]
  })
}

test "nor can a section or an address" {
  with_server(() => {
    _ = transfer(
      plot_held_by("Ann", "=A"),
      deed("Ann", "Bo", "2000-01-01", price: 100, address: "=1+1"),
    )
    expect notice_lines("=A") == ["'=A|1|1|Bo|'=1+1"]
  })
}

test "a section that a spreadsheet would change is marked as text" {
  with_server(() => {
    _ = plot_held_by("Ann", "01")
    expect notice_lines("01") == ["'01|1|1|Ann|"]
  })
}

test "a notice and a search leave out sections with similar names" {
  with_server(() => {
    sections = ["Old North", "Old North Annex", "Old-North", "North"]
    for section in sections { _ = plot_held_by("Ann", section) }
    for at, section in sections {
      expect notice_lines(section) == ["{section}|1|1|Ann|"]
      expect found([("section", section)]) == [at + 1]
    }
  })
}

test "only the clerk exports a section, and it has to exist" {
  with_server(() => {
    _ = add_plot("A")
    expect notice_lines("A").is_empty() and clerk().get("/holders.csv?section=B").status() == 404
    for client in [anonymous(), impostor()] {
      expect client.get("/holders.csv?section=A").status() == 401
    }
  })
}

// ## Shares

test "a visitor finds a shared plot once, by any one of its owners" {
  with_server(() => {
    _ = transfer(marsh_plot(), deed_of(ann_to_bo, "1950-01-01", price: 25))
    for query in [
      ("holder", "marsh"),
      ("filter", `holder = "cy marsh"`),
      ("filter", `holder starts_with "bo"`),
    ] {
      expect search([query]).body
        == `{"items":[{"id":1,"section":"Heirs","row":1,"number":1,"holder":"Ann Marsh; BO MARSH; Cy Marsh","owners":[{"name":"Ann Marsh","share":"1/3"},{"name":"BO MARSH","share":"5/12"},{"name":"Cy Marsh","share":"1/4"}]}]}`
    }

    expect found([("holder", "marsh; bo")]).is_empty()
    expect found([("filter", `holder != "bo marsh"`)]).is_empty()
  })
}

// Plot 1 is the three Marshes', 2 has one name that looks like two, 3 is broken and 4 is unsold.
fn fill_heirs_section() {
  _ = marsh_plot()
  _ = plot_held_by("Ann Marsh; Al Marsh", "Heirs", number: 2)
  _ = enter(add_plot("Heirs", number: 3), deed("Di", "Bo Marsh", "1950-01-01", price: 25))
  _ = add_plot("Heirs", number: 4)
}

test "a filter tests given text against each owner, and anything else against the first" {
  with_server(() => {
    fill_heirs_section()
    cases: [(Str, [Int])] = [
      (`holder in ("CY  marsh", "Bo Marsh", "town")`, [1, 4]),
      (`holder not in ("cy marsh", "town")`, [2, 3]),
      (`holder != "cy marsh"`, [2, 3, 4]),
      (`holder = "bo marsh" and holder = "cy marsh"`, [1]),
      (`not (holder contains "y m" or number = 4)`, [2, 3]),
      (`holder contains "; "`, [2]),
      (`holder = "ann marsh; bo marsh; cy marsh"`, []),
      (`holder starts_with "al"`, []),
      (`"CY MARSH" = holder`, [1]),
      (`"Mr Bo Marsh" contains holder`, [1]),
      (`holder <= "ann marsh"`, [1]),
      (`holder > "b"`, [4]),
      (`holder like "%marsh"`, [1, 2]),
      (`holder like "bo%"`, []),
      (`holder < section`, [1, 2]),
      (`holder = null`, [3]),
      (`holder != null`, [1, 2, 4]),
    ]
    for (filter, ids) in cases {
      expect (filter, found([("filter", filter)])[..]) == (filter, ids)
    }
  })
}

test "a shared plot sorts by its first owner, and one with no holder sorts last" {
  with_server(() => {
    fill_heirs_section()
    _ = plot_held_by("Ann Marsh", "Heirs", number: 5)
    expect found_page_by_page("holder") == [1, 5, 2, 4, 3]
    expect found_page_by_page("-holder") == [3, 4, 2, 1, 5]
  })
}

test "a test of each owner counts as one comparison, at any depth" {
  with_server(() => {
    plot = marsh_plot()
    filter = List.filled_by(47, n => `holder != ` + json.quote("Heir {n}")).join(" and ")
    expect found([("filter", filter)]) == [plot]
    expect search([("filter", filter), ("sort", "holder")]).status() == 400

    var nested = `holder = "cy marsh"`
    for level in 0..46 {
      nested = if level % 2 == 0 { "row = 1 and ({nested})" } else { "row = 0 or ({nested})" }
    }

    expect found([("filter", nested)]) == [plot]
  })
}

test "the public is sent the same bytes whatever the heirs' addresses and the price are" {
  set_time_limit(120s)
  two_worlds.run(with_server, worlds => {
    plot = plot_held_by("Silas Marsh", "Heirs")
    other_heirs = to_marsh_heirs
      .replace(`"address":"1 Oak St",`, "")
      .replace(`"Cy Marsh"`, `"Cy Marsh","address":"9 Yew St"`)
    _ = worlds.secretly_either(
      owner: clerk(),
      outsiders: [anonymous(), impostor()],
      () => transfer(plot, deed_of(to_marsh_heirs, "1950-01-01", price: 25)),
      () => transfer(plot, deed_of(other_heirs, "1950-01-01", price: 900)),
    )
    receipt = transfer(plot, deed_of(ann_to_bo, "1950-01-01", price: 25))
    expect receipt.int_at("chain.owners.size") == 3

    expect_outsiders_cant_change_address(plot, "Cy Marsh")
    worlds.also_get([
      "/plots?holder=marsh",
      "/plots?holder=oak",
      "/plots?filter=owners%20contains%20'Oak'",
      "/plots?filter=owners.address%3Dnull",
      "/plots?filter=each_owner.any(address%20contains%20'Yew')",
      "/plots?sort=each_owner.address",
    ])
  })
}

// ## Plots that were stored before there were shares

// Plot 1 was resold, 2 was never sold, 3 is broken, and 4 went back to the town.
const rows_before_shares: Sql = """
  insert into plot (section, section_key, row, number, holder, holder_key) values
    ('A', 'a', 1, 1, 'Bo  Ray', 'bo ray'), ('A', 'a', 1, 2, 'Town', 'town'),
    ('A', 'a', 1, 3, null, null), ('A', 'a', 1, 4, 'TOWN', 'town');
  insert into deed (plot_id, number, grantor, grantee, date, price, address, is_void) values
    (1, 1, 'Ann', 'Bo  Ray', '1950-01-01', 25, '9 Yew St', false),
    (1, 2, 'Town', 'Ann', '1900-01-01', 25, '1 Ash St', false),
    (1, 3, 'Bo Ray', 'Cy', '1960-01-01', 25, '5 Elm St', true),
    (3, 1, 'Di', 'Ed', '1900-01-01', 25, '7 Fir St', false),
    (4, 1, 'Town', 'TOWN', '1900-01-01', 25, null, false);
  update plot set holder_deed = 1 where id in (1, 4)
  """

test "plots that were stored before there were shares answer as they did" {
  with_upgrade(:before_shares, rows_before_shares, () => {
    expect chain(1) == whole("Bo  Ray", 1) and notice_lines("A") == ["A|1|1|Bo  Ray|9 Yew St"]
    expect search([("holder", "ray")]).body
      == `{"items":[{"id":1,"section":"A","row":1,"number":1,"holder":"Bo  Ray"}]}`
    expect found([("filter", `holder = "town"`)]) == [2, 4]
    expect found([("filter", "holder = null")]) == [3]

    expect transfer(1, deed("bo ray", "Flo", today, price: 25)).status() == 201
      and transfer(2, deed("Town", "Gus", today, price: 25)).status() == 201
    expect void(3, 1).status() == 200
      and transfer(3, deed("Town", "Hal", today, price: 25)).status() == 201
    expect notice_lines("A") == ["A|1|1|Flo|", "A|1|2|Gus|", "A|1|3|Hal|"]
  })
}

// ## Changes of address

test "the public is sent the same bytes whether or not an address was changed" {
  set_time_limit(120s)
  two_worlds.run(with_server, worlds => {
    plot = marsh_plot()
    _ = transfer(plot, deed_of(ann_to_bo, "1950-01-01", price: 25))
    _ = worlds.secretly(
      owner: clerk(),
      outsiders: [anonymous(), impostor()],
      () => change_address(plot, "Cy Marsh", "9 Yew St"),
    )
    expect_outsiders_cant_change_address(plot, "Cy Marsh")
    worlds.also_get([
      "/plots?holder=marsh",
      "/plots?holder=yew",
      "/plots?filter=address_change.address%3Dnull",
      "/plots?sort=-holder&limit=1",
    ])
  })
}

test "an address can be changed on a plot that was stored before there were shares" {
  with_upgrade(:before_shares, rows_before_shares, () => {
    expect change_address(1, "BO RAY", "8 Pine Rd").text_at("name") == "Bo  Ray"
    expect notice_lines("A") == ["A|1|1|Bo  Ray|8 Pine Rd"] and chain(1) == whole("Bo  Ray", 1)
    expect_conflict(change_address(2, "Bo Ray", "8 Pine Rd"), "not_holder")
    expect_conflict(change_address(3, "Ed", "8 Pine Rd"), "broken_chain")

    _ = void(1, 1)
    expect notice_lines("A") == ["A|1|1|Ann|1 Ash St"]
  })
}

// ## Keeping an owner's address

const rows_with_a_change: Sql = """
  insert into plot (section, section_key, row, number, holder, holder_key)
    values ('A', 'a', 1, 1, 'Ann Lee', 'ann lee');
  insert into deed (plot_id, number, grantor, grantee, date, price, address)
    values (1, 1, 'Town', 'Ann Lee', '1900-01-01', 25, '1 Oak St');
  update plot set holder_deed = 1;
  insert into owner values (1, 'ann lee', 'Ann Lee', '2 New St');
  insert into address_change values (1, 'ann lee', '2 New St', 1)
  """

test "a change that was stored without its day only covers the deeds that it found" {
  with_upgrade(:before_changes_had_a_day, rows_with_a_change, () => {
    expect address_on_notice(1, "Ann Lee") == "2 New St"
    sale = deed("Town", "Ann Lee", "1950-01-01", price: 25, address: "1 Oak St")
    expect void(1, 1).status() == 200 and transfer(1, sale).status() == 201
    expect address_on_notice(1, "Ann Lee") == "1 Oak St"

    _ = change_address(1, "Ann Lee", "3 New St")
    expect void(1, 2).status() == 200 and transfer(1, sale).status() == 201
    expect address_on_notice(1, "Ann Lee") == "3 New St"
  })
}

// Ann's deed to herself and Bo blanked her line, and the same deed was then entered a second time.
const rows_with_a_blank_line: Sql = """
  insert into plot (section, section_key, row, number, holder, holder_key, owners) values
    ('A', 'a', 1, 1, 'Ann Lee; Bo Ray', 'ann lee',
      json_build_array(json_build_object('name', 'Ann Lee', 'share', '1/4'),
        json_build_object('name', 'Bo Ray', 'share', '3/4')));
  insert into deed (plot_id, number, grantor, grantee, date, price, address)
    values (1, 1, 'Town', 'Ann Lee', '1900-01-01', 25, '1 Oak St');
  insert into deed (plot_id, number, grantor, grantees, date, price)
    select 1, number, 'Ann Lee',
      json_build_array(json_build_object('name', 'Ann Lee'), json_build_object('name', 'Bo Ray')),
      '1950-01-01', 25
    from generate_series(2, 3) number;
  update plot set holder_deed = 3;
  insert into owner values (1, 'ann lee', 'Ann Lee', null), (1, 'bo ray', 'Bo Ray', null)
  """

test "an upgrade fills in a blanked line, and leaves a stored duplicate in the chain" {
  with_upgrade(:before_changes_had_a_day, rows_with_a_blank_line, () => {
    expect notice_lines("A") == ["A|1|1|Ann Lee|1 Oak St", "A|1|1|Bo Ray|"]
    expect owners_of(1) == owners_json([("Ann Lee", "1/4"), ("Bo Ray", "3/4")])
    expect test_db.rows("select * from stale_plot").is_empty()

    expect transfer(1, deed("Bo Ray", "Cy Fox", today, price: 25)).status() == 201
      and void(1, 4).status() == 200
    expect void(1, 3).json_at("chain.owners")
      == owners_json([("Ann Lee", "1/2"), ("Bo Ray", "1/2")])
    expect address_on_notice(1, "Ann Lee") == "1 Oak St"
  })
}

// ## Text that shows as nothing

test "a blank Braille pattern, an annotation mark or an object's stand-in can't hide in a name" {
  with_server(() => {
    plot = plot_held_by("Ann Lee")
    for name in [
      "Ann Lee\u{2800}",
      "Ann Lee\u{fff9}",
      "Ann Lee\u{fffa}",
      "Ann Lee\u{fffb}",
      "Ann Lee\u{fffc}",
      "\u{2800}",
    ] {
      expect_invisible(post_plot(clerk(), name, 1, 1), "section")
      expect_invisible(enter(plot, deed(name, "Bo Ray", "2000-01-01", price: 25)), "grantor")
      listed =
        `"grantor":"Ann Lee","grantees":[{"name":"Bo Ray"},{"name":` + json.quote(name) + "}]"
      for (body, field) in [
        (deed("Ann Lee", name, "1950-01-01", price: 25), "grantee"),
        (deed_of(listed, "1950-01-01", price: 25), "grantees"),
      ] {
        for reply in enter_and_transfer(plot, body) { expect_invisible(reply, field) }
      }
    }

    expect found([]) == [plot] and deed_count(plot) == 1
  })
}

const rows_with_blanks: Sql = """
  insert into plot (section, section_key, row, number, holder, holder_key)
    values ('A', 'a', 1, 1, 'Ann Lee', 'ann lee');
  insert into deed (plot_id, number, grantor, grantees, date, price)
    values (1, 1, 'Town', json_build_array(json_build_object('name', 'Ann Lee'),
      json_build_object('name', 'Bo Ray', 'address', ' ')), '1900-01-01', 25);
  insert into deed (plot_id, number, grantor, grantee, date, price, address)
    values (1, 2, 'Bo Ray', 'Ann Lee', '1910-01-01', 25, '  ');
  update plot set holder_deed = 2;
  insert into owner values (1, 'ann lee', 'Ann Lee', '   ');
  insert into address_change values (1, 'ann lee', '   ', 2)
  """

test "a plot that was stored with blank addresses still works" {
  with_upgrade(:before_changes_had_a_day, rows_with_blanks, () => {
    expect deed_count(1) == 2 and void(1, 2).status() == 200
    expect notice_lines("A") == ["A|1|1|Ann Lee|   ", "A|1|1|Bo Ray| "]
    expect change_address(1, "Ann Lee", "2 New St").status() == 200
    expect transfer(1, deed("Bo Ray", "Ann Lee", today, price: 25)).status() == 201
    expect address_on_notice(1, "Ann Lee") == "2 New St"
  })
}
