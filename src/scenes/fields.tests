// What the fields of a plot and a deed may be. Addresses and invisible characters have their own
// files.
import json
import server/scenarios { wait }
import ../main { with_server }
import ./helpers {
  add_plot, clerk, deed, deed_count, deed_of, enter, enter_and_transfer, expect_bad_field,
  expect_invalid, heirs_json, post_plot, today, transfer,
}
import ./sample_plots { no_such_plot, plot_held_by, plot_of_ann_and_bo }

with main

test "a plot is on record once, however its section is spelled" {
  with_server(() => {
    added = post_plot(clerk(), "Old North", 2, 7)
    expect added.status() == 201
    expect added.body == `{"id":1,"section":"Old North","row":2,"number":7}`
    expect post_plot(clerk(), " old  NORTH", 2, 7).text_at("code") == "plot_exists"
    expect post_plot(clerk(), "Old North", 2, 8).status() == 201
    expect post_plot(clerk(), " ", 2, 9).text_at("error")
      == "section: must be one line of 1 to 200 characters"
    expect post_plot(clerk(), "Old North", -1, 9).text_at("field") == "row"
  })
}

test "a deed needs a plot, names, a date that has come and a price in cents" {
  with_server(() => {
    plot = add_plot()
    expect enter(plot + 1, deed("Town", "Ann", "1890-05-01", price: 25)).status() == 404
    expect clerk().get("/plots/{plot + 1}/chain").status() == 404
    expect enter(plot, deed("Town", " ", "1890-05-01", price: 25)).text_at("field") == "grantee"
    for date in ["1890-02-30", "0000-01-01", "May 1890"] {
      expect enter(plot, deed("Town", "Ann", date, price: 25)).text_at("field") == "date"
    }

    for price in ["-0.01", "1.005", "1000000000000", "null"] {
      body = deed("Town", "Ann", "1890-05-01", price: 25).replace("25", price)
      expect enter(plot, body).text_at("field") == "price"
    }

    // March 2 first begins at 10:00 UTC on March 1.
    tomorrows = deed("Town", "Ann", "2027-03-02", price: 25)
    expect enter(plot, tomorrows).text_at("code") == "future_date"
    wait(1h)
    expect enter(plot, tomorrows).int_at("deed") == 1
  })
}

test "a deed outside the limits for lists, parts and shares enters nothing" {
  with_server(() => {
    plot = plot_held_by("Ann")
    var bad: List<Text> = [
      `"grantor":"Ann","grantee":"Bo","grantees":` + heirs_json(2),
      `"grantor":"Ann","address":"1 Oak St","grantees":` + heirs_json(2),
      `"grantor":"Ann","grantors":["Ann","Bo"],"grantee":"Cy"`,
      `"grantors":["Ann","Bo"],"share":"1/3","grantee":"Cy"`,
    ]
    for count in [0, 1, 21] {
      bad.push(`"grantor":"Ann","grantees":` + heirs_json(count))
      bad.push(`"grantee":"Bo","grantors":` + json.encode(List.filled_by(count, n => "Heir {n}")))
    }

    for second in [`"ann  LEE"`, `" "`, `"Bo\nRay"`, "null"] {
      bad.push(`"grantee":"Bo","grantors":["Ann Lee",` + second + "]")
    }

    for second in [
      `{"name":"ann  LEE"}`,
      `{"name":"Bo","parts":0}`,
      `{"name":"Bo","parts":101}`,
      `{"name":"Bo","parts":1.5}`,
      `{"name":"Bo\u200b"}`,
      `{"name":" "}`,
      `{"parts":1}`,
      `{"name":"Bo","share":"1/2"}`,
      `{"name":"Bo","address":""}`,
      `{"name":"Bo","address":"9 Yew\u0000St"}`,
      json.object().put("name", "Bo").put("address", "é".repeat(501)).finish(),
    ] {
      bad.push(`"grantor":"Ann","grantees":[{"name":"Ann Lee"},` + second + "]")
    }

    for share in [`"0/3"`, `"4/3"`, `"1/0"`, `"1/10001"`, `"0.5"`, "0.5", "1", `""`] {
      bad.push(`"grantor":"Ann","grantee":"Bo","share":` + share)
    }

    for parties in bad {
      for reply in enter_and_transfer(plot, deed_of(parties, "1950-01-01", price: 25)) {
        expect reply.status() == 400
      }
    }

    for (side, missing) in [(`"grantee":"Bo"`, "grantor"), (`"grantor":"Ann"`, "grantee")] {
      one_sided = deed_of(side, "1950-01-01", price: 25)
      expect transfer(plot, one_sided).text_at("error") == "{missing}: is needed"
    }

    expect deed_count(plot) == 1
    at_the_limits = `"grantor":"Ann","share":"1/10000","grantees":` + heirs_json(20)
    receipt = transfer(plot, deed_of(at_the_limits, "1950-01-01", price: 25))
    expect receipt.text_at("chain.owners.20.share") == "1/200000"
  })
}

test "an old deed's grantor is checked first, then any deed's address, and then its grantee" {
  with_server(() => {
    (ann, bo) = ("Ann Lee\u{200b}", "Bo Ray\u{200b}")
    for plot in [plot_of_ann_and_bo(), no_such_plot] {
      all_wrong = deed(ann, bo, today, price: 0, address: " ")
      expect_bad_field(enter(plot, all_wrong), "grantor")
      expect_bad_field(transfer(plot, all_wrong), "address")

      for reply in enter_and_transfer(plot, deed("Ann Lee", bo, today, price: 0, address: " ")) {
        expect_invalid(reply, "address", "is blank")
      }

      only_grantee_wrong = deed("Ann Lee", bo, today, price: 0, address: "9 Yew St")
      for reply in enter_and_transfer(plot, only_grantee_wrong) {
        expect_bad_field(reply, "grantee")
      }
    }
  })
}
