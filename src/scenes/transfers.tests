// Only a plot's current owners can transfer it, and no more of it than they own.
import json
import tasks
import ../main { with_server }
import ./helpers {
  ShownOwner, add_plot, chain, change_address, deed, deed_count, deed_of, enter, expect_conflict,
  notice_lines, owners_json, owners_of, today, transfer, void, whole,
}
import ./sample_plots { all_to_di, ann_to_bo, marsh_plot, plot_held_by, plot_of_ann_and_bo }

with main

// ## One owner

test "a transfer is accepted only from the current holder" {
  with_server(() => {
    plot = plot_held_by("Ann Lee")
    expect_conflict(transfer(plot, deed("Bo", "Cy", today, price: 25)), "not_holder")
    too_early = deed("Ann Lee", "Bo", "1899-01-01", price: 25)
    expect_conflict(transfer(plot, too_early), "before_last_deed")
    expect transfer(plot + 1, deed("Town", "Bo", today, price: 25)).status() == 404

    expect transfer(plot, deed(" ann  LEE", "Bo", today, price: 25)).status() == 201
    expect_conflict(transfer(plot, deed("Ann Lee", "Cy", today, price: 25)), "not_holder")
    expect chain(plot) == whole("Bo", 2)

    _ = enter(plot, deed("Di", "Ed", today, price: 25))
    expect_conflict(transfer(plot, deed("Ed", "Flo", today, price: 25)), "broken_chain")
  })
}

test "someone with nearly the holder's name can't sell the plot" {
  with_server(() => {
    plot = plot_held_by("Zoë Lee-Ray")
    for seller in ["Zoë Lee Ray", "Zoe Lee-Ray", "Zoë Lee-Ray Jr", "Zoë Lee"] {
      expect_conflict(transfer(plot, deed(seller, "Bo", today, price: 25)), "not_holder")
    }

    expect transfer(plot, deed("ZOË LEE-RAY", "Bo", today, price: 25)).status() == 201
  })
}

test "of several sales of one plot at the same moment, one is accepted" {
  with_server(() => {
    plot = plot_held_by("Ann")
    replies = tasks.map_index(4, i => transfer(plot, deed("Ann", "Buyer {i}", today, price: 25)))
    winner = replies.find_where(reply => reply.status() == 201) else panic("no sale was accepted")
    for i, reply in replies {
      if i != winner { expect_conflict(reply, "not_holder") }
    }

    expect chain(plot) == whole("Buyer {winner}", 2)
  })
}

// ## Owners in shares

test "a plot that's left to three heirs is theirs in shares, and each gets the notice" {
  with_server(() => {
    expect chain(marsh_plot())
      == `{"status":"whole","holder":"Ann Marsh; Bo Marsh; Cy Marsh","deed":2,"owners":[{"name":"Ann Marsh","share":"1/2"},{"name":"Bo Marsh","share":"1/4"},{"name":"Cy Marsh","share":"1/4"}]}`
    expect notice_lines("Heirs")
      == ["Heirs|1|1|Ann Marsh|1 Oak St", "Heirs|1|1|Bo Marsh|2 Oak St", "Heirs|1|1|Cy Marsh|"]
  })
}

test "an heir can sell her part and no more, and nobody else can sell any" {
  with_server(() => {
    plot = marsh_plot()
    too_much = deed("Bo Marsh", "Di", "1950-01-01", price: 25, share: "1/3")
    expect_conflict(transfer(plot, too_much), "share_too_large")
    for seller in [
      `"grantor":"Silas Marsh"`,
      `"grantor":"Silas Marsh","share":"1/3"`,
      `"grantors":["Ann Marsh","Silas Marsh"]`,
      `"grantor":"Ann Marsh; Bo Marsh; Cy Marsh"`,
    ] {
      sale = deed_of(seller + `,"grantee":"Di"`, "1950-01-01", price: 25)
      expect_conflict(transfer(plot, sale), "not_holder")
    }

    expect deed_count(plot) == 2
    expect transfer(plot, deed_of(ann_to_bo, "1950-01-01", price: 25)).json_at("chain.owners")
      == owners_json([("Ann Marsh", "1/3"), ("BO MARSH", "5/12"), ("Cy Marsh", "1/4")])
    expect notice_lines("Heirs")[1] == "Heirs|1|1|BO MARSH|2 Oak St"
  })
}

test "the town can own a share, all the owners can sell together, and a void brings them back" {
  with_server(() => {
    plot = marsh_plot()
    _ = transfer(plot, deed_of(ann_to_bo, "1950-01-01", price: 25))
    expect transfer(plot, deed("Cy Marsh", "Town", "1950-01-01", price: 25)).text_at("chain.holder")
      == "Ann Marsh; BO MARSH; Town"
    lines: List<Text> = ["Heirs|1|1|Ann Marsh|1 Oak St", "Heirs|1|1|BO MARSH|2 Oak St"]
    expect notice_lines("Heirs") == lines

    expect transfer(plot, deed_of(all_to_di, "1950-01-01", price: 25)).status() == 201
    expect chain(plot) == whole("Di Fox", 5)
    expect notice_lines("Heirs") == ["Heirs|1|1|Di Fox|"]

    expect void(plot, 5).json_at("chain.owners")
      == owners_json([("Ann Marsh", "1/3"), ("BO MARSH", "5/12"), ("Town", "1/4")])
    expect notice_lines("Heirs") == lines
  })
}

test "shares stay exact through fifty divisions" {
  with_server(() => {
    plot = plot_held_by("Hal Poe", "Heirs", number: 3)
    split =
      `"grantor":"Hal Poe","grantees":[{"name":"Hal Poe","parts":1},{"name":"Ida Poe","parts":2}]`
    for n in 0..50 {
      expect transfer(plot, deed_of(split, "1950-01-01", price: n)).status() == 201
    }

    expect owners_of(plot) == owners_json([
      ("Hal Poe", "1/717897987691852588770249"),
      ("Ida Poe", "717897987691852588770248/717897987691852588770249"),
    ])
  })
}

test "of ten sales of a third at the same moment, three are accepted" {
  with_server(() => {
    plot = plot_held_by("Jo Orr", "Heirs", number: 4)
    replies = tasks.map_index(10, i => {
      transfer(plot, deed("Jo Orr", "Buyer {i}", "1950-01-01", price: 25, share: "1/3"))
    })

    var buyers = List<ShownOwner>()
    for i, reply in replies {
      if reply.status() == 201 {
        buyers.push(ShownOwner { name: "Buyer {i}", share: "1/3" })
      } else {
        expect_conflict(reply, "not_holder")
      }
    }

    expect buyers.size == 3 and owners_of(plot) == json.encode(buyers)
  })
}

// ## Which refusal is given

test "a stranger's transfer and his change of address get one code, with two messages" {
  with_server(() => {
    plot = plot_of_ann_and_bo()
    sale = transfer(plot, deed("Cy Fox", "Di", today, price: 0))
    change = change_address(plot, "Cy Fox", "9 Yew St")
    for refusal in [sale, change] { expect_conflict(refusal, "not_holder") }
    expect sale.text_at("error") == "the grantor isn't the plot's current holder"
    expect change.text_at("error") == "that isn't one of the plot's current owners"
  })
}

test "a transfer is refused for its chain, its grantor and its share before its date" {
  with_server(() => {
    (plot, broken) = (plot_of_ann_and_bo(), add_plot(number: 2))
    _ = enter(broken, deed("Ann Lee", "Bo Ray", "1950-01-01", price: 0))
    from_ann = deed("Ann Lee", "Di", "2099-01-01", price: 0)
    expect_conflict(transfer(broken, from_ann), "broken_chain")
    for date in ["2099-01-01", "1940-01-01"] {
      expect_conflict(transfer(plot, deed("Cy Fox", "Di", date, price: 0)), "not_holder")
    }

    too_much = deed("Ann Lee", "Di", "2099-01-01", price: 0, share: "1/2")
    expect_conflict(transfer(plot, too_much), "share_too_large")
    refusal = transfer(plot, from_ann)
    expect refusal.status() == 400 and refusal.text_at("code") == "future_date"
  })
}
