// An invisible character can't hide in a new name or section. names.tests tries every character.
import json
import server/scenarios { Reply }
import ../main { with_server }
import ../names
import ./helpers {
  add_plot, chain, change_address, clerk, deed, deed_count, deed_of, enter, enter_and_transfer,
  expect_conflict, expect_invalid, found, notice_lines, post_plot, run_sql, today, transfer, whole,
}
import ./sample_plots { plot_held_by }

with main

fn expect_invisible(reply: Reply, field: Str) {
  expect_invalid(reply, field, "has an invisible character")
}

test "a section that's pasted with a byte-order mark doesn't put its plot on record twice" {
  with_server(() => {
    _ = add_plot("A")
    expect post_plot(clerk(), "\u{feff}A", 1, 1).status() == 400
  })
}

test "a plot can't go to a name that looks blank, or that hides a character" {
  with_server(() => {
    plot = plot_held_by("Ann")
    for buyer in ["\u{200b}", "Bo Ray\u{200b}"] {
      expect_invisible(transfer(plot, deed("Ann", buyer, today, price: 25)), "grantee")
    }

    expect chain(plot) == whole("Ann", 1)
  })
}

test "no route puts an invisible character on record in a name" {
  with_server(() => {
    plot = plot_held_by("Ann")
    for hidden in [
      "\u{ad}",
      "\u{200b}",
      "\u{200d}",
      "\u{2060}",
      "\u{3164}",
      "\u{fe0f}",
      "\u{feff}",
    ] {
      for name in ["{hidden}", "{hidden}Ann", "An{hidden}n", "Ann{hidden}"] {
        expect_invisible(post_plot(clerk(), name, 1, 1), "section")
        expect_invisible(enter(plot, deed(name, "Bo", "2000-01-01", price: 25)), "grantor")
        expect_invisible(enter(plot, deed("Ann", name, "2000-01-01", price: 25)), "grantee")
        expect_invisible(transfer(plot, deed("Ann", name, today, price: 25)), "grantee")
        expect_conflict(transfer(plot, deed(name, "Bo", today, price: 25)), "not_holder")
      }
    }

    expect found([]) == [plot] and clerk().get("/plots/{plot}/deeds").int_at("items.size") == 1
  })
}

test "a blank Braille pattern, an annotation mark or an object's stand-in can't hide in a name" {
  with_server(() => {
    plot = plot_held_by("Ann Lee")
    for name in [
      "Ann Lee\u{2800}",
      "Ann Lee\u{fff9}",
      "Ann Lee\u{fffa}",
      "Ann Lee\u{fffb}",
      "Ann Lee\u{fffc}",
      "\u{2800}",
    ] {
      expect_invisible(post_plot(clerk(), name, 1, 1), "section")
      expect_invisible(enter(plot, deed(name, "Bo Ray", "2000-01-01", price: 25)), "grantor")
      listed =
        `"grantor":"Ann Lee","grantees":[{"name":"Bo Ray"},{"name":` + json.quote(name) + "}]"
      for (body, field) in [
        (deed("Ann Lee", name, "1950-01-01", price: 25), "grantee"),
        (deed_of(listed, "1950-01-01", price: 25), "grantees"),
      ] {
        for reply in enter_and_transfer(plot, body) { expect_invisible(reply, field) }
      }
    }

    expect found([]) == [plot] and deed_count(plot) == 1
  })
}

test "nor can one hide in a list of grantors" {
  with_server(() => {
    plot = plot_held_by("Ann")
    hidden = deed_of(`"grantors":["Ann","Bo\u200b"],"grantee":"Cy"`, "1950-01-01", price: 25)
    expect_invisible(enter(plot, hidden), "grantors")
    expect_conflict(transfer(plot, hidden), "not_holder")
    expect deed_count(plot) == 1
  })
}

test "a stored name that has an invisible character still gets its notice, and can sell" {
  with_server(() => {
    (section, holder) = each(("\u{feff}A", "Ann\u{200b}"), ("A\u{2800}", "Ann\u{fffc}"))
    run_sql("""
      insert into plot (section, section_key, row, number, holder, holder_key, holder_deed)
      values ({section}, {names.key(section)}, 1, 1, {holder}, {names.key(holder)}, null)
      """)
    run_sql("""
      insert into deed (plot_id, number, grantor, grantee, date, price)
      values (1, 1, 'Town', {holder}, '1900-01-01', 25)
      """)
    run_sql("update plot set holder_deed = 1")
    run_sql("insert into owner (plot_id, name_key, name) values (1, {names.key(holder)}, {holder})")

    expect chain(1) == whole(holder, 1) and notice_lines(section) == ["{section}|1|1|{holder}|"]
    expect change_address(1, holder, "8 Pine Rd").text_at("name") == holder
    expect transfer(1, deed(holder, "علی\u{200c}رضا", today, price: 25)).status() == 201
  })
}
