// No deed is accepted while the same one is in the chain.
import tasks
import ../main { with_server }
import ./helpers {
  add_plot, clerk, deed, deed_count, deed_of, enter, expect_conflict, owners_json, owners_of,
  transfer, void,
}

with main

test "of ten copies of a deed at the same moment, one is accepted" {
  with_server(() => {
    plot = add_plot()
    _ = transfer(plot, deed("Town", "Ann Lee", "1950-01-01", price: 0))
    sale = deed("Ann Lee", "Bo Ray", "2020-01-01", price: 100, share: "1/4")
    replies = tasks.map_index(10, _ => transfer(plot, sale))
    expect replies.count(reply => reply.status() == 201) == 1
    for reply in replies {
      if reply.status() != 201 { expect_conflict(reply, "duplicate_deed") }
    }

    again = `{"grantor":"ann  LEE","share":"2/8","grantee":"BO RAY","address":"3 Elm St","date":"2020-01-01","price":100.00}`
    expect_conflict(enter(plot, again), "duplicate_deed")
    expect owners_of(plot) == owners_json([("Ann Lee", "3/4"), ("Bo Ray", "1/4")])

    // Another price makes it another deed, and a void deed is in nobody's way.
    dearer = deed("Ann Lee", "Bo Ray", "2020-01-01", price: 101, share: "1/4")
    for number in [3, 4] {
      expect transfer(plot, dearer).int_at("deed") == number
      expect owners_of(plot) == owners_json([("Ann Lee", "1/2"), ("Bo Ray", "1/2")])
      expect void(plot, number).status() == 200
    }
  })
}

test "a deed is only refused as a duplicate after its key and the other refusals" {
  with_server(() => {
    plot = add_plot()
    _ = transfer(plot, deed("Town", "Ann Lee", "1950-01-01", price: 0))
    (client, path) = (clerk().with_header("idempotency-key", "k"), "/plots/{plot}/transfers")
    split = `{"grantor":"Ann Lee","grantees":[{"name":"Ann Lee"},{"name":"Bo Ray"}],"date":"2020-01-01","price":0}`
    (first, repeat) = (client.post(path, split), client.post(path, split))
    expect first.status() == 201 and repeat.status() == 201 and repeat.body == first.body

    again = `"grantor":"Ann Lee","grantees":[{"name":"Bo Ray","parts":1},{"name":"Ann Lee"}]`
    expect_conflict(transfer(plot, deed_of(again, "2020-01-01", price: 0)), "duplicate_deed")

    bo_sells = deed("Bo Ray", "Cy Fox", "2021-01-01", price: 0)
    expect transfer(plot, bo_sells).status() == 201
    expect_conflict(transfer(plot, bo_sells), "not_holder")
    expect_conflict(enter(plot, bo_sells), "duplicate_deed")
    expect_conflict(transfer(plot, split), "before_last_deed")
    with_nul = deed("Bo Ray", "Cy Fox", "2021-01-01", price: 0, address: "9 Yew\u{0}St")
    expect enter(plot, with_nul).status() == 400
    expect deed_count(plot) == 3
  })
}

test "a share of 1/1 isn't a share left out, and parts of 2 and 2 aren't 1 and 1" {
  with_server(() => {
    plot = add_plot()
    _ = enter(plot, deed("Town", "Ann Lee", "1950-01-01", price: 0))
    for share in [none, some("1/1")] {
      to_herself = deed("Ann Lee", "Ann Lee", "1960-01-01", price: 0, share: share)
      expect transfer(plot, to_herself).status() == 201
    }

    again = deed("Ann Lee", "Ann Lee", "1960-01-01", price: 0, share: "5/5")
    expect_conflict(transfer(plot, again), "duplicate_deed")

    split =
      `"grantor":"Ann Lee","grantees":[{"name":"Ann Lee","parts":1},{"name":"Bo Ray","parts":1}]`
    for parties in [copy split, split.replace("1", "2")] {
      expect transfer(plot, deed_of(parties, "1970-01-01", price: 0)).status() == 201
    }

    expect owners_of(plot) == owners_json([("Ann Lee", "1/4"), ("Bo Ray", "3/4")])
  })
}
