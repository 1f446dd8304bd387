// A section's annual notice lists its current owners. Their addresses are in addresses.tests.
import ../main { with_server }
import ./helpers { add_plot, deed, enter, found, notice_lines, search, today, transfer }
import ./sample_plots { add_plots_out_of_order, fill_cemetery, plot_held_by }

with main

test "the notice lists a section's current holders, and nobody else" {
  with_server(() => {
    fill_cemetery()
    resold = plot_held_by("Ann", "Old North", 4, 1)
    _ = transfer(
      resold,
      deed("Ann", "Bo", "2000-01-01", price: 100, address: "9 Yew St, \"The Pines\"\nElmwood"),
    )
    _ = transfer(plot_held_by("Flo", "Old North", 5, 1), deed("Flo", "TOWN", today, price: 25))
    expect notice_lines("OLD  NORTH") == [
      "old north|2|1|bo lee|",
      "Old North|4|1|Bo|9 Yew St, \"The Pines\"\nElmwood",
      "Old North|10|1|Zoë  Lee|",
    ]

    // A new holder's notice doesn't go to the last one's address.
    _ = transfer(resold, deed("Bo", "Gus", today, price: 25))
    expect notice_lines("Old North")[1] == "Old North|4|1|Gus|"
  })
}

test "it leaves out a broken plot, which a search can list, and one with no deeds" {
  with_server(() => {
    _ = plot_held_by("Cy Fox")
    (broken, unsold) = (add_plot(number: 3), add_plot(number: 4))
    _ = enter(broken, deed("Ann Lee", "Bo Ray", "1950-01-01", price: 0))
    expect notice_lines("A") == ["A|1|1|Cy Fox|"]

    page = search([("section", "A"), ("filter", "id in ({broken}, {unsold})")])
    expect page.json_at("items.0.holder") == "null" and page.text_at("items.1.holder") == "Town"
    expect found([("section", "A"), ("filter", "holder = null")]) == [broken]
  })
}

test "the notice is in order of row and number" {
  with_server(() => {
    add_plots_out_of_order()
    expect notice_lines("East")
      == ["east|2|2|Ann|", "east|2|3|ANN|", "East|2|9|ann|", "EAST|2|10|ann|", "East|10|1|Ann|"]
  })
}

test "a notice and a search leave out sections with similar names" {
  with_server(() => {
    sections = ["Old North", "Old North Annex", "Old-North", "North"]
    for section in sections { _ = plot_held_by("Ann", section) }
    for at, section in sections {
      expect notice_lines(section) == ["{section}|1|1|Ann|"]
      expect found([("section", section)]) == [at + 1]
    }
  })
}

// ## In a spreadsheet

test "a holder's name can't run as a formula" {
  with_server(() => {
    _ = plot_held_by("=1+1")
    expect notice_lines("A") == ["A|1|1|'=1+1|"]
  })
}

test "nor can a section or an address" {
  with_server(() => {
    _ = transfer(
      plot_held_by("Ann", "=A"),
      deed("Ann", "Bo", "2000-01-01", price: 100, address: "=1+1"),
    )
    expect notice_lines("=A") == ["'=A|1|1|Bo|'=1+1"]
  })
}

test "a section that a spreadsheet would change is marked as text" {
  with_server(() => {
    _ = plot_held_by("Ann", "01")
    expect notice_lines("01") == ["'01|1|1|Ann|"]
  })
}
