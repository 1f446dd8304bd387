// Correcting a deed, by voiding it and entering it again.
import tasks
import ../main { with_server }
import ./helpers {
  add_plot, chain, clerk, deed, deed_of, enter, expect_conflict, notice_lines, search, today,
  transfer, void, whole,
}
import ./sample_plots { plot_held_by, town_to_ann_and_bo }

with main

test "a misspelled deed is voided and entered again, and both stay on record" {
  with_server(() => {
    plot = plot_held_by("Ann Lea")
    sale =
      `{"grantor":"Ann Lee","grantee":"Bo","date":"1950-05-01","price":120.50,"address":"9 Elm St"}`
    expect enter(plot, sale).text_at("chain.status") == "broken"

    expect void(plot, 1).text_at("chain.expected_grantor") == "Town"
    expect void(plot, 1).status() == 200 and void(plot, 3).status() == 404
    expect enter(plot, deed("Town", "Ann Lee", "1900-01-01", price: 25)).json_at("chain")
      == whole("Bo", 2)

    deeds = clerk().get("/plots/{plot}/deeds")
    expect deeds.int_at("items.size") == 3
    expect deeds.json_at("items.0")
      == `{"number":1,"grantor":"Town","grantee":"Ann Lea","date":"1900-01-01","price":25.00,"is_void":true}`
    expect deeds.int_at("items.1.number") == 3
    expect deeds.json_at("items.2")
      == `{"number":2,"grantor":"Ann Lee","grantee":"Bo","date":"1950-05-01","price":120.50,"address":"9 Elm St","is_void":false}`
  })
}

test "a deed can't be voided until the later ones of its day are" {
  with_server(() => {
    plot = add_plot()
    bo_sells = deed("Bo Ray", "Cy Fox", "2020-01-01", price: 0)
    _ = transfer(plot, deed_of(town_to_ann_and_bo, "1950-01-01", price: 0))
    _ = transfer(plot, deed("Ann Lee", "Bo Ray", "2020-01-01", price: 5))
    _ = transfer(plot, bo_sells)

    refusal = void(plot, 2)
    expect_conflict(refusal, "later_deed_same_day")
    expect refusal.text_at("error")
      .ends_with("void those first, last to first, and enter them again in order")
    expect chain(plot) == whole("Cy Fox", 3)

    expect void(plot, 3).status() == 200 and void(plot, 2).status() == 200
    _ = transfer(plot, deed("Ann Lee", "Bo Ray", "2020-01-01", price: 50))
    _ = transfer(plot, bo_sells)
    expect chain(plot) == whole("Cy Fox", 5)
    expect void(plot, 2).status() == 200 and void(plot, 1).status() == 200
  })
}

test "a later deed of the same day stops a void on a broken chain too" {
  with_server(() => {
    plot = add_plot()
    _ = enter(plot, deed_of(town_to_ann_and_bo, "1950-01-01", price: 0))
    _ = enter(plot, deed("Anne Lee", "Bo Ray", "1960-01-01", price: 25))
    broken = enter(plot, deed("Bo Ray", "Cy Fox", "1960-01-01", price: 25))
    expect broken.text_at("chain.status") == "broken" and broken.int_at("chain.deed") == 2
    expect_conflict(void(plot, 2), "later_deed_same_day")
    expect chain(plot) == broken.json_at("chain")
  })
}

test "if a deed is voided while its grantee sells, the search and the notice follow the chain" {
  with_server(() => {
    plot = plot_held_by("Ann")
    _ = transfer(plot, deed("Ann", "Bo", "2000-01-01", price: 25))
    replies = simulate(only: [], () => {
      tasks.map_index(2, i => if i == 0 {
        void(plot, 2)
      } else {
        transfer(plot, deed("Bo", "Cy", today, price: 25))
      })
    })

    expect replies[0].status() == 200
    holder = search([]).json_at("items.0.holder")
    if replies[1].status() == 201 {
      expect chain(plot) == `{"status":"broken","deed":3,"grantor":"Bo","expected_grantor":"Ann"}`
      expect holder == "null" and notice_lines("A").is_empty()
    } else {
      expect_conflict(replies[1], "not_holder")
      expect chain(plot) == whole("Ann", 1)
      expect holder == `"Ann"` and notice_lines("A") == ["A|1|1|Ann|"]
    }
  })
}
