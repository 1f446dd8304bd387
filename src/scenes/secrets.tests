// The public never sees a price or an address, and can't work one out.
import server/scenarios { anonymous }
import server/two_worlds
import ../main { with_server }
import ./helpers {
  change_address, clerk, deed, deed_of, expect_outsiders_cant_change_address, impostor, search,
  today, transfer, void,
}
import ./sample_plots { ann_to_bo, marsh_plot, plot_held_by, to_marsh_heirs }

with main

test "a search can't filter or sort on a hidden field" {
  with_server(() => {
    _ = plot_held_by("Ann")
    for field in [
      "price", "address", "deed.price", "deeds.address", "holder_deed", "holder_key", "owners",
      "owners.address", "each_owner.address", "each_owner.holder",
    ] {
      expect search([("filter", "{field} != null")]).status() == 400
      expect search([("filter", "row = 1 or row < {field}")]).status() == 400
      expect search([("sort", "row,-{field}")]).status() == 400
    }
  })
}

// What becomes of the deed that has the secret.
type Fate = stays_latest | is_followed | is_voided | breaks_chain

test "the public is sent the same bytes whatever the price and the address are" {
  set_time_limit(120s)
  fate = each(Fate.all)

  // One world's sale is for 100, to 1 Ash Street. The other's is dearer, or a gift with no address.
  other_sales: [(Int, Str?)] = [(900, "9 Yew Street"), (0, none)]
  (other_price, other_address) = each(other_sales)

  two_worlds.run(with_server, worlds => {
    (plot, neighbor) = (plot_held_by("Ann"), plot_held_by("Ann", number: 2))
    _ = transfer(neighbor, deed("Ann", "Bo", "2000-01-01", price: 500, address: "5 Main Street"))
    sale = worlds.secretly_either(
      owner: clerk(),
      outsiders: [anonymous(), impostor()],
      () => transfer(plot, deed("Ann", "Bo", "2000-01-01", price: 100, address: "1 Ash Street")),
      () => transfer(
        plot,
        deed("Ann", "Bo", "2000-01-01", price: other_price, address: other_address),
      ),
    )
    expect sale.status() == 201

    match fate {
      :stays_latest => {}
      :is_followed => expect transfer(plot, deed("Bo", "Cy", today, price: 25)).status() == 201
      :is_voided => expect void(plot, 2).text_at("chain.holder") == "Ann"
      :breaks_chain => expect void(plot, 1).int_at("chain.deed") == 2
    }

    expect_outsiders_cant_change_address(plot, "Bo")
    worlds.also_get([
      "/plots?sort=price",
      "/plots?sort=address",
      "/plots?filter=price%3E500",
      "/plots?filter=address%20contains%20'Yew'",
      "/plots?filter=address%3Dnull",
      "/plots?filter=holder%3Dnull",
      "/plots?holder=bo",
      "/plots?holder=yew",
      "/plots?sort=holder&limit=1",
      "/plots?sort=-holder&limit=1",
    ])
  })
}

test "the public is sent the same bytes whatever the heirs' addresses and the price are" {
  set_time_limit(120s)
  two_worlds.run(with_server, worlds => {
    plot = plot_held_by("Silas Marsh", "Heirs")
    other_heirs = to_marsh_heirs
      .replace(`"address":"1 Oak St",`, "")
      .replace(`"Cy Marsh"`, `"Cy Marsh","address":"9 Yew St"`)
    _ = worlds.secretly_either(
      owner: clerk(),
      outsiders: [anonymous(), impostor()],
      () => transfer(plot, deed_of(to_marsh_heirs, "1950-01-01", price: 25)),
      () => transfer(plot, deed_of(other_heirs, "1950-01-01", price: 900)),
    )
    receipt = transfer(plot, deed_of(ann_to_bo, "1950-01-01", price: 25))
    expect receipt.int_at("chain.owners.size") == 3

    expect_outsiders_cant_change_address(plot, "Cy Marsh")
    worlds.also_get([
      "/plots?holder=marsh",
      "/plots?holder=oak",
      "/plots?filter=owners%20contains%20'Oak'",
      "/plots?filter=owners.address%3Dnull",
      "/plots?filter=each_owner.any(address%20contains%20'Yew')",
      "/plots?sort=each_owner.address",
    ])
  })
}

test "the public is sent the same bytes whether or not an address was changed" {
  set_time_limit(120s)
  two_worlds.run(with_server, worlds => {
    plot = marsh_plot()
    _ = transfer(plot, deed_of(ann_to_bo, "1950-01-01", price: 25))
    _ = worlds.secretly(
      owner: clerk(),
      outsiders: [anonymous(), impostor()],
      () => change_address(plot, "Cy Marsh", "9 Yew St"),
    )
    expect_outsiders_cant_change_address(plot, "Cy Marsh")
    worlds.also_get([
      "/plots?holder=marsh",
      "/plots?holder=yew",
      "/plots?filter=address_change.address%3Dnull",
      "/plots?sort=-holder&limit=1",
    ])
  })
}
