// Which address an owner has on the notice, and the clerk's changes to it.
import json
import tasks
import server/scenarios { kill, start, wait }
import server/test_db
import ../main { with_server }
import ./helpers {
  add_plot, address_json, address_on_notice, chain, change_address, clerk, deed, deed_count,
  deed_of, enter, enter_and_transfer, expect_bad_field, expect_conflict, expect_invalid,
  expect_outsiders_cant_change_address, heirs_json, notice_lines, owners_json, owners_of, search,
  today, transfer, void, whole,
}
import ./sample_plots { marsh_plot, no_such_plot, plot_held_by, plot_of_ann_and_bo }

with main

fn plot_of_ann_lee(number: Int) -> Int {
  plot = add_plot(number: number)
  sale = deed("Town", "Ann Lee", "1950-01-01", price: 25, address: "1 Oak St")
  expect transfer(plot, sale).status() == 201
  plot
}

fn plot_of_rays() -> Int {
  plot = add_plot()
  heirs = `"grantor":"Town","grantees":[{"name":"Bo Ray","address":"2 Oak St"},{"name":"Cy Ray"},{"name":"Di Ray","address":"4 Oak St"}]`
  expect transfer(plot, deed_of(heirs, "1950-01-01", price: 25)).status() == 201
  plot
}

fn rays_with_cy_at(address: Str) -> List<Text> {
  ["A|1|1|Bo Ray|2 Oak St", "A|1|1|Cy Ray|{address}", "A|1|1|Di Ray|4 Oak St"]
}

// ## The address that deeds give

test "the notice goes to the address on the holder's deed, and not on the last one entered" {
  with_server(() => {
    plot = plot_held_by("Ann")
    _ = transfer(plot, deed("Ann", "Bo", "2000-01-01", price: 100, address: "1 Ash St"))
    _ = void(plot, 2)
    _ = transfer(plot, deed("Ann", "Bo", "2000-01-01", price: 100, address: "9 Yew St"))
    _ = void(plot, 1)
    _ = enter(plot, deed("Town", "Ann", "1901-01-01", price: 25))
    expect notice_lines("A") == ["A|1|1|Bo|9 Yew St"]
  })
}

test "an owner keeps their latest address for as long as they own a share" {
  with_server(() => {
    plot = marsh_plot()
    _ = transfer(plot, deed("Cy Marsh", "Ann Marsh", "1950-01-01", price: 25, address: "3 Elm St"))
    _ = transfer(plot, deed("Ann Marsh", "Ann Marsh", "1950-01-01", price: 25, share: "1/4"))
    _ = transfer(plot, deed("Bo Marsh", "Bo Marsh", "1950-01-01", price: 25, share: "1/4"))
    expect notice_lines("Heirs") == ["Heirs|1|1|Ann Marsh|3 Elm St", "Heirs|1|1|Bo Marsh|2 Oak St"]

    // The last deed has no address, but its grantee was already an owner.
    expect transfer(plot, deed("Bo Marsh", "Ann Marsh", today, price: 25)).json_at("chain")
      == whole("Ann Marsh", 6)
    expect notice_lines("Heirs") == ["Heirs|1|1|Ann Marsh|3 Elm St"]
  })
}

test "an owner keeps her address through a deed to herself, but not through a sale" {
  with_server(() => {
    plot = add_plot()
    _ = transfer(plot, deed("Town", "Ann Lee", "1950-01-01", price: 25, address: "1 Oak St"))
    split = `"grantor":"Ann Lee","grantees":[{"name":"Ann Lee"},{"name":"Bo Ray"}]`
    _ = transfer(plot, deed_of(split, "2020-01-01", price: 0))
    expect notice_lines("A") == ["A|1|1|Ann Lee|1 Oak St", "A|1|1|Bo Ray|"]

    _ = transfer(plot, deed("Ann Lee", "Bo Ray", "2021-01-01", price: 25))
    _ = transfer(plot, deed("Bo Ray", "Ann Lee", "2022-01-01", price: 25))
    expect notice_lines("A") == ["A|1|1|Ann Lee|"]
  })
}

// ## A change moves one owner's notice, and nothing else

test "a change of address moves the notice for one plot, and outlasts a kill" {
  with_server(() => {
    (plot, _) = (plot_of_ann_lee(1), plot_of_ann_lee(2))
    (deeds, plots) = (clerk().get("/plots/{plot}/deeds").body, search([]).body)
    changed = change_address(plot, "ann  LEE", "8 Pine Rd")
    expect changed.status() == 200
    expect changed.body == `{"plot_id":1,"name":"Ann Lee","address":"8 Pine Rd"}`
    expect change_address(plot, "Ann Lee", "9 Pine Rd").status() == 200
    lines: List<Text> = ["A|1|1|Ann Lee|9 Pine Rd", "A|1|2|Ann Lee|1 Oak St"]
    expect notice_lines("A") == lines

    kill()
    start([])
    expect notice_lines("A") == lines and chain(plot) == whole("Ann Lee", 1)
    expect clerk().get("/plots/{plot}/deeds").body == deeds and search([]).body == plots
  })
}

test "a change for one heir leaves the others' addresses and everyone's share" {
  with_server(() => {
    plot = plot_of_rays()
    expect change_address(plot, "Cy Ray", "5 Elm St").status() == 200
    expect notice_lines("A") == rays_with_cy_at("5 Elm St")
    expect owners_of(plot) == owners_json([("Bo Ray", "1/3"), ("Cy Ray", "1/3"), ("Di Ray", "1/3")])
  })
}

// ## Which deeds a change covers

test "a change covers each deed that an heir has, and a later deed can give a newer address" {
  with_server(() => {
    plot = plot_of_rays()
    _ = change_address(plot, "Cy Ray", "5 Elm St")
    _ = transfer(plot, deed("Di Ray", "Cy Ray", today, price: 0))
    expect notice_lines("A") == rays_with_cy_at("5 Elm St")[..2]

    _ = change_address(plot, "Cy Ray", "6 Elm St")
    _ = void(plot, 2)
    expect notice_lines("A") == rays_with_cy_at("6 Elm St")

    _ = transfer(plot, deed("Bo Ray", "Cy Ray", today, price: 0, share: "1/6", address: "7 Elm St"))
    expect notice_lines("A") == rays_with_cy_at("7 Elm St")
    _ = void(plot, 3)
    expect notice_lines("A") == rays_with_cy_at("6 Elm St")
  })
}

test "a change covers a day's deeds only if that day had ended everywhere when it was made" {
  with_server(() => {
    plot = plot_held_by("Ann Lee")
    to_ann = `"grantor":"Ann Lee","share":"1/2","grantee":"Ann Lee","address":"1 Oak St"`

    // February 28 last ends at noon UTC on March 1.
    wait(2h + 58m)
    _ = change_address(plot, "Ann Lee", "2 New St")
    wait(2m)
    expect transfer(plot, deed_of(to_ann, "2027-02-27", price: 0)).status() == 201
    expect address_on_notice(plot, "Ann Lee") == "2 New St"
    expect transfer(plot, deed_of(to_ann, "2027-02-28", price: 0)).status() == 201
    expect address_on_notice(plot, "Ann Lee") == "1 Oak St"

    _ = change_address(plot, "Ann Lee", "3 New St")
    expect transfer(plot, deed_of(to_ann, "2027-02-28", price: 1)).status() == 201
    expect address_on_notice(plot, "Ann Lee") == "3 New St"
    expect transfer(plot, deed_of(to_ann, today, price: 0)).status() == 201
    expect address_on_notice(plot, "Ann Lee") == "1 Oak St"
  })
}

test "a change of address outlasts old deeds that are entered after it, and a deed to herself" {
  with_server(() => {
    plot = add_plot()
    sale = `"grantor":"Town","grantees":[{"name":"Ann Lee","address":"1 Oak St"},{"name":"Bo Ray"}]`
    _ = enter(plot, deed_of(sale, "1950-01-01", price: 0))
    _ = change_address(plot, "Ann Lee", "2 New St")

    expect void(plot, 1).status() == 200
    expect enter(plot, deed_of(sale, "1950-01-01", price: 0)).status() == 201
    expect address_on_notice(plot, "Ann Lee") == "2 New St"

    kill()
    start([])
    expect address_on_notice(plot, "Ann Lee") == "2 New St"

    to_ann = deed("Bo Ray", "Ann Lee", "1960-01-01", price: 0, address: "1 Oak St")
    expect enter(plot, to_ann).status() == 201
    expect address_on_notice(plot, "Ann Lee") == "2 New St"

    expect void(plot, 3).status() == 200
    expect transfer(plot, to_ann).status() == 201
    expect address_on_notice(plot, "Ann Lee") == "2 New St"

    split = `"grantor":"Ann Lee","grantees":[{"name":"Ann Lee"},{"name":"Cy Fox"}]`
    expect transfer(plot, deed_of(split, today, price: 0)).status() == 201
    expect address_on_notice(plot, "Ann Lee") == "2 New St"

    _ = transfer(plot, deed("Cy Fox", "Ann Lee", today, price: 0, address: "5 Elm St"))
    expect address_on_notice(plot, "Ann Lee") == "5 Elm St"
  })
}

test "a changed address outlasts a break in the chain, and a correction of the owner's deed" {
  with_server(() => {
    plot = plot_held_by("Flo Orr")
    to_hal = deed("Gus Orr", "Hal Orr", "1950-01-01", price: 25, address: "3 Ash St")
    _ = enter(plot, to_hal)
    for name in ["Hal Orr", "Nobody"] {
      expect_conflict(change_address(plot, name, "4 Ash St"), "broken_chain")
    }

    _ = enter(plot, deed("Flo Orr", "Gus Orr", "1920-01-01", price: 25))
    expect notice_lines("A") == ["A|1|1|Hal Orr|3 Ash St"]
    expect change_address(plot, "Hal Orr", "4 Ash St").status() == 200
    expect notice_lines("A") == ["A|1|1|Hal Orr|4 Ash St"]

    expect void(plot, 3).text_at("chain.status") == "broken"
    _ = enter(plot, deed("Flo Orr", "Gus Orr", "1920-01-01", price: 25))
    expect notice_lines("A") == ["A|1|1|Hal Orr|4 Ash St"]

    _ = void(plot, 2)
    _ = enter(plot, to_hal)
    expect notice_lines("A") == ["A|1|1|Hal Orr|4 Ash St"]
  })
}

test "selling clears a changed address, and voiding the sale brings it back" {
  with_server(() => {
    plot = plot_of_ann_lee(1)
    for address in ["8 Pine Rd", "9 Pine Rd"] { _ = change_address(plot, "Ann Lee", address) }
    _ = transfer(plot, deed("Ann Lee", "Ed Fox", today, price: 25))
    expect_conflict(change_address(plot, "Ann Lee", "10 Pine Rd"), "not_holder")
    _ = transfer(plot, deed("Ed Fox", "Ann Lee", today, price: 25))
    expect notice_lines("A") == ["A|1|1|Ann Lee|"]

    for number in [3, 2] { _ = void(plot, number) }
    expect notice_lines("A") == ["A|1|1|Ann Lee|9 Pine Rd"]
  })
}

test "a sale that's found late clears a changed address, until it's voided or she has another change" {
  with_server(() => {
    plot = add_plot()
    sale = `"grantor":"Town","grantees":[{"name":"Ann Lee","address":"1 Oak St"},{"name":"Bo Ray"}]`
    _ = enter(plot, deed_of(sale, "1950-01-01", price: 0))
    _ = change_address(plot, "Ann Lee", "2 New St")
    expect transfer(plot, deed("Bo Ray", "Ann Lee", today, price: 0)).status() == 201
    expect notice_lines("A") == ["A|1|1|Ann Lee|2 New St"]

    found_late = deed("Ann Lee", "Cy Fox", "1990-01-01", price: 0)
    _ = enter(plot, found_late)
    expect notice_lines("A") == ["A|1|1|Ann Lee|", "A|1|1|Cy Fox|"]
    _ = void(plot, 3)
    expect notice_lines("A") == ["A|1|1|Ann Lee|2 New St"]

    _ = enter(plot, found_late)
    _ = change_address(plot, "Ann Lee", "2 New St")
    expect notice_lines("A") == ["A|1|1|Ann Lee|2 New St", "A|1|1|Cy Fox|"]
  })
}

// ## Changes that race, or are sent again

test "twenty changes of address and a transfer at the same moment are all kept" {
  with_server(() => {
    plot = add_plot()
    to_heirs = `"grantor":"Town","grantees":` + heirs_json(20)
    _ = transfer(plot, deed_of(to_heirs, "1950-01-01", price: 25))
    statuses = tasks.map_index(21, n => {
      if n < 20 {
        return change_address(plot, "Heir {n}", "{n} Elm St").status()
      }

      transfer(plot, deed("Heir 0", "Heir 1", "1950-01-01", price: 25, share: "1/40")).status()
    })

    expect statuses == List.filled(20, 200) + [201]
    expect notice_lines("A").sorted()
      == List.filled_by(20, n => "A|1|1|Heir {n}|{n} Elm St").sorted()
    expect owners_of(plot)
      .starts_with(`[{"name":"Heir 0","share":"1/40"},{"name":"Heir 1","share":"3/40"},`)
  })
}

test "a change that races its owner's sale is either refused, or kept for when the sale is voided" {
  with_server(() => {
    plot = plot_of_ann_lee(1)
    replies = simulate(only: [], () => {
      tasks.map_index(2, i => {
        if i == 0 {
          change_address(plot, "Ann Lee", "8 Pine Rd")
        } else {
          transfer(plot, deed("Ann Lee", "Ed", today, price: 25))
        }
      })
    })

    expect replies[1].status() == 201 and notice_lines("A") == ["A|1|1|Ed|"]
    _ = void(plot, 2)
    if replies[0].status() == 200 {
      expect notice_lines("A") == ["A|1|1|Ann Lee|8 Pine Rd"]
    } else {
      expect_conflict(replies[0], "not_holder")
      expect notice_lines("A") == ["A|1|1|Ann Lee|1 Oak St"]
    }
  })
}

test "a change that's sent again with its key gets its first reply, and doesn't undo a later one" {
  with_server(() => {
    plot = plot_of_ann_lee(1)
    (client, path) = (clerk().with_header("idempotency-key", "k"), "/plots/{plot}/address")
    change = address_json("Ann Lee", "8 Pine Rd")
    _ = simulate(only: [:lost_reply], () => client.post(path, change))
    first = client.post(path, change)
    expect first.status() == 200 and notice_lines("A") == ["A|1|1|Ann Lee|8 Pine Rd"]

    _ = change_address(plot, "Ann Lee", "9 Pine Rd")
    expect client.post(path, change).body == first.body
    expect_conflict(client.post(path, address_json("Ann Lee", "10 Pine Rd")), "key_reused")
    expect notice_lines("A") == ["A|1|1|Ann Lee|9 Pine Rd"]
  })
}

// ## What's refused

test "an address has 1 to 500 characters that the database can store" {
  with_server(() => {
    plot = plot_held_by("Ann")
    for address in ["", "é".repeat(501), "9 Yew\u{0}St"] {
      sale = deed("Ann", "Bo", "2000-01-01", price: 100, address: address)
      expect transfer(plot, sale).status() == 400
    }

    longest = deed("Ann", "Bo", "2000-01-01", price: 100, address: "é".repeat(500))
    expect transfer(plot, longest).int_at("deed") == 2
  })
}

test "an address that shows as nothing is refused as an empty one is" {
  with_server(() => {
    plot = add_plot()
    _ = transfer(plot, deed("Town", "Ann Lee", "1950-01-01", price: 25, address: "1 Oak St"))
    for blank in ["", " ", "\t\r\n", "\u{a0}", "\u{200b}", "\u{2800}", "\u{1} \u{200d}\u{fffc}"] {
      expect_bad_field(change_address(plot, "Ann Lee", blank), "address")
      at_blank = `"address":` + json.quote(blank)
      for (to, field) in [
        (`"grantee":"Bo",` + at_blank, "address"),
        (`"grantees":[{"name":"Bo",` + at_blank + `},{"name":"Cy"}]`, "grantees[0].address"),
        (`"grantees":[{"name":"Bo"},{"name":"Cy",` + at_blank + "}]", "grantees[1].address"),
      ] {
        body = deed_of(`"grantor":"Ann Lee",` + to, "1950-01-01", price: 25)
        for reply in enter_and_transfer(plot, body) { expect_bad_field(reply, field) }
      }
    }

    expect deed_count(plot) == 1
    expect address_on_notice(plot, "Ann Lee") == "1 Oak St"
    expect change_address(plot, "Ann Lee", "2 Elm St\nApt 3").status() == 200
    expect address_on_notice(plot, "Ann Lee") == "2 Elm St\nApt 3"
  })
}

test "every route gives the same reason for refusing an address, before it looks for the plot" {
  (address, reason) = each(
    ("9 Yew\u{0}St", "has a NUL character"),
    (" ", "is blank"),
    ("\u{0}", "is blank"),
    ("", "must have 1 to 500 characters"),
  )
  listed = `"grantor":"Ann Lee","grantees":[{"name":"Bo Ray"},{"name":"Cy Fox","address":`
    + json.quote(address)
    + "}]"
  with_server(() => {
    for plot in [plot_of_ann_and_bo(), no_such_plot] {
      expect_invalid(change_address(plot, "Ann Lee", address), "address", reason)
      for (body, field) in [
        (deed("Ann Lee", "Bo Ray", today, price: 0, address: address), "address"),
        (deed_of(listed, today, price: 0), "grantees[1].address"),
      ] {
        for reply in enter_and_transfer(plot, body) { expect_invalid(reply, field, reason) }
      }
    }
  })
}

test "a change of address is refused for its fields first, then its plot, then its owner" {
  with_server(() => {
    (plot, broken) = (plot_of_ann_lee(2), add_plot(number: 1))
    _ = enter(broken, deed("Di", "Ann Lee", "1950-01-01", price: 25))
    var bad: List<Text> = [
      `{"address":"8 Pine Rd"}`,
      `{"name":"Ann Lee"}`,
      `{"name":"Ann Lee","address":null}`,
    ]
    for address in ["", "é".repeat(501), "9 Yew\u{0}St"] {
      for name in ["Ann Lee", "Bo Ray"] { bad.push(address_json(name, address)) }
    }

    for name in [" town", " ", "Ann\nLee"] { bad.push(address_json(name, "8 Pine Rd")) }
    for body in bad {
      for id in [plot, broken, no_such_plot] {
        expect (id, body, clerk().post("/plots/{id}/address", body).status()) == (id, body, 400)
      }
    }

    expect change_address(no_such_plot, "Ann Lee", "8 Pine Rd").status() == 404
    for name in ["Bo Ray", "Ann", "Ann Lee\u{200b}"] {
      expect_conflict(change_address(plot, name, "8 Pine Rd"), "not_holder")
    }

    expect_outsiders_cant_change_address(plot, "Ann Lee")
    expect notice_lines("A") == ["A|1|2|Ann Lee|1 Oak St"]
    expect test_db.rows("select * from address_change").is_empty()
    expect change_address(plot, "Ann Lee", "é".repeat(500)).status() == 200
  })
}
