// Only the clerk may do anything but search. The tests of the token itself are in main.tests.
import server/scenarios { anonymous, fill_in_path, served_routes }
import ../main { with_server }
import ./helpers {
  add_plot, chain, clerk, deed, impostor, notice_lines, post_plot, transfer, whole,
}
import ./sample_plots { plot_held_by }

with main

test "every route but the search and the health check turns the public away" {
  with_server(() => {
    _ = transfer(
      plot_held_by("Ann"),
      deed("Ann", "Bo", "2000-01-01", price: 100, address: "1 Ash Street"),
    )
    var open_routes = List<Text>()
    for (method, pattern) in served_routes() {
      for path in fill_in_path(pattern, ["1"]) {
        for client in [anonymous(), impostor()] {
          if client.call(method, path, "").status() != 401 {
            open_routes.push_unique("{method} {pattern}")
          }
        }
      }
    }

    expect open_routes.sorted() == ["GET /healthz", "GET /plots"]
  })
}

test "only the clerk adds a plot" {
  with_server(() => {
    for client in [anonymous(), impostor()] { expect post_plot(client, "A", 1, 1).status() == 401 }
  })
}

test "only the clerk reads or changes a plot's deeds" {
  with_server(() => {
    (plot, sale) = (plot_held_by("Ann"), deed("Ann", "Bo", "2000-01-01", price: 25))
    for client in [anonymous(), impostor()] {
      for path in ["deeds", "chain"] { expect client.get("/plots/{plot}/{path}").status() == 401 }
      for path in ["deeds", "transfers", "deeds/1/void"] {
        expect client.post("/plots/{plot}/{path}", sale).status() == 401
      }
    }

    expect chain(plot) == whole("Ann", 1)
  })
}

test "only the clerk exports a section, and it has to exist" {
  with_server(() => {
    _ = add_plot("A")
    expect notice_lines("A").is_empty() and clerk().get("/holders.csv?section=B").status() == 404
    for client in [anonymous(), impostor()] {
      expect client.get("/holders.csv?section=A").status() == 401
    }
  })
}
