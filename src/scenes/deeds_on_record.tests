// No deed that the clerk has entered is lost or altered.
import sql
import tasks
import server/scenarios { kill, start }
import server/test_db
import ../main { with_server }
import ./helpers {
  add_plot, address_on_notice, chain, change_address, clerk, deed, deed_count, deed_of, enter,
  expect_conflict, run_sql, search, today, transfer, void, whole,
}
import ./sample_plots { all_to_di, ann_to_bo, marsh_plot, plot_held_by, to_marsh_heirs }

with main

test "the list of deeds shows each as it was entered" {
  with_server(() => {
    plot = marsh_plot()
    odd = `"grantors":["NULL"," a,\"b\" {c}\\"],"grantees":[{"name":"Bo","parts":1},{"name":"Al","parts":100}]`
    for parties in [ann_to_bo, all_to_di, odd] {
      _ = enter(plot, deed_of(parties, "1950-01-01", price: 25))
    }

    deeds = clerk().get("/plots/{plot}/deeds")
    for at, parties in [to_marsh_heirs, ann_to_bo, all_to_di, odd] {
      expect deeds.json_at("items.{at + 1}")
        == `{"number":`
          + "{at + 2},{parties},"
          + `"date":"1950-01-01","price":25.00,"is_void":false}`
    }
  })
}

fn holder_in_search(plot: Int) -> Text {
  search([("filter", "id = {plot}")]).text_at("items.0.holder")
}

test "each kind of change is saved as it was accepted, whatever the plot's id" {
  id = each(1, 4077, 1 << 40)
  with_server(() => {
    run_sql("select setval('plot_id_seq', {id}, false)")
    plot = add_plot()
    expect plot == id

    sale = deed("Town", "Ann Lee", "1950-01-01", price: 0, address: "1 Oak St")
    expect enter(plot, sale).status() == 201
    expect deed_count(plot) == 1 and holder_in_search(plot) == "Ann Lee"
    expect_conflict(transfer(plot, deed("Town", "Bo Ray", "1960-01-01", price: 0)), "not_holder")

    resale = transfer(plot, deed("Ann Lee", "Bo Ray", "1960-01-01", price: 0))
    expect resale.status() == 201 and resale.int_at("deed") == 2
    expect resale.json_at("chain") == whole("Bo Ray", 2) and holder_in_search(plot) == "Bo Ray"

    expect void(plot, 2).json_at("chain") == whole("Ann Lee", 1)
    expect holder_in_search(plot) == "Ann Lee"

    expect change_address(plot, "Ann Lee", "2 New St").status() == 200
    expect address_on_notice(plot, "Ann Lee") == "2 New St"

    deeds = clerk().get("/plots/{plot}/deeds")
    expect deeds.int_at("items.size") == 2
    expect deeds.json_at("items.0")
      == `{"number":1,"grantor":"Town","grantee":"Ann Lee","date":"1950-01-01","price":0.00,"address":"1 Oak St","is_void":false}`
    expect deeds.json_at("items.1")
      == `{"number":2,"grantor":"Ann Lee","grantee":"Bo Ray","date":"1960-01-01","price":0.00,"is_void":true}`
  })
}

test "deeds keep their numbers, whatever order the database has their rows in" {
  with_server(() => {
    plot = plot_held_by("Ann")
    _ = transfer(plot, deed("Ann", "Bo", today, price: 25))
    _ = transfer(plot, deed("Bo", "Cy", today, price: 25))
    deeds = clerk().get("/plots/{plot}/deeds").body

    // Once Postgres knows that the table is small, it reads the rows as they're stored.
    run_sql("create index newest_first on deed (number desc)")
    run_sql("cluster deed using newest_first")
    run_sql("analyze deed")
    expect test_db.rows("select number from deed where plot_id = 1") == [["3"], ["2"], ["1"]]

    expect clerk().get("/plots/{plot}/deeds").body == deeds and chain(plot) == whole("Cy", 3)
    expect void(plot, 3).json_at("chain") == whole("Bo", 2)
  })
}

test "old deeds that are entered at the same moment are all kept" {
  with_server(() => {
    plot = plot_held_by("Heir 0")
    numbers = tasks.map_index(4, i => {
      enter(plot, deed("Heir {i}", "Heir {i + 1}", "195{i}-01-01", price: 25)).int_at("deed")
    })

    expect numbers.sorted() == [2, 3, 4, 5]
    expect chain(plot) == whole("Heir 4", numbers[3])
  })
}

test "a transfer that's sent again after a lost reply is entered once, and outlasts a kill" {
  with_server(() => {
    path = "/plots/{plot_held_by("Ann")}/transfers"
    (client, sale) =
      (clerk().with_header("idempotency-key", "k"), deed("Ann", "Bo", today, price: 25))
    _ = simulate(only: [:lost_reply], () => client.post(path, sale))
    expect client.post(path, sale).status() == 201

    kill()
    start([])
    expect chain(1) == whole("Bo", 2)
  })
}

// ## What the database refuses

type ColumnChange {}

test "the database refuses to delete a deed, alter it or undo its voiding" {
  with_server(() => {
    // The chain ends up broken, so that no plot's row refers to a deed and protects it that way.
    (plot, _) = (plot_held_by("Ann"), add_plot(number: 2))
    _ = transfer(plot, deed("Ann", "Bo", "2000-01-01", price: 100, address: "9 Yew St"))
    _ = void(plot, 1)
    before = test_db.rows("select * from deed order by number")

    // Each statement voids its deeds too, so it's only the other column that can get it refused.
    for number in [1, 2] {
      changes: List<sql.Fragment<ColumnChange>> = [
        "plot_id = 2",
        "number = 3",
        "grantor = upper(grantor)",
        "grantee = upper(grantee)",
        "date = date + 1",
        "price = price + 0.01",
        "address = '9 Elm St'",
      ]
      for change in changes {
        expect run_sql("update deed set is_void = true, {change} where number = {number}") fails _
      }

      expect run_sql("delete from deed where number = {number}") fails _
    }

    expect run_sql("update deed set is_void = true, address = null where number = 2") fails _
    expect run_sql("update deed set is_void = false where number = 1") fails _
    expect run_sql("delete from deed") fails _
    expect run_sql("truncate plot cascade") fails _
    run_sql("update deed set is_void = true where number = 1")
    expect test_db.rows("select * from deed order by number") == before

    // A new column needs a place in the database's rule, and in `changes` here or in the next test.
    expect before[0].size == 11
  })
}

test "the database refuses to alter a deed's lists or its share" {
  with_server(() => {
    plot = marsh_plot()
    for parties in [ann_to_bo, all_to_di] {
      _ = enter(plot, deed_of(parties, "1950-01-01", price: 25))
    }

    before = test_db.rows("select * from deed order by number")
    changes: List<(Int, sql.Fragment<ColumnChange>)> = [
      (2, "grantees = grantees - 0"),
      (2, "grantees = null, grantee = 'Cy Marsh'"),
      (2, "share = '1/2'"),
      (3, "share = '1/6'"),
      (3, "share = null"),
      (4, "grantors = grantors - 0"),
      (4, "grantors = null, grantor = 'Town'"),
    ]
    for (number, change) in changes {
      expect run_sql("update deed set is_void = true, {change} where number = {number}") fails _
    }

    expect test_db.rows("select * from deed order by number") == before
    for number in reverse 2..=4 { expect void(plot, number).status() == 200 }
  })
}
