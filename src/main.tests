// These tests run the real server beside an empty database, on a simulated network and clock. The
// clock starts on 2027-03-01, just after 09:00 UTC.
import json
import keys { FakeKeys }
import server/db { Schema }
import server/scenarios { Reply, TestClient, anonymous, as_user }
import server/test_db

with scenarios

const clerk_token: Str = "the clerk's token for tests"

// The test database accepts any client, so its password is empty.
with Keys, KeyChecks =
  FakeKeys.with_keys([("DATABASE_URL", "".bytes), ("CLERK_TOKEN", clerk_token.bytes)])

fn with_server(scene: fn()) { test_db.run(main, database.Migrations.steps, scene) }

fn clerk() -> TestClient {
  as_user("clerk").with_header("authorization", "Bearer {clerk_token}")
}

fn impostor() -> TestClient {
  as_user("impostor").with_header("authorization", "Bearer a guess")
}

// ## Plots

fn post_plot(client: TestClient, section: Str, row: Int, number: Int) -> Reply {
  body = json.object().put("section", section).put("row", row).put("number", number).finish()
  client.post("/plots", body)
}

test "a plot is on record once, however its section is spelled" {
  with_server(() => {
    added = post_plot(clerk(), "Old North", 2, 7)
    expect added.status() == 201
    expect added.body == `{"id":1,"section":"Old North","row":2,"number":7}`
    expect post_plot(clerk(), " old  NORTH", 2, 7).text_at("code") == "plot_exists"
    expect post_plot(clerk(), "Old North", 2, 8).status() == 201
    expect post_plot(clerk(), " ", 2, 9).text_at("field") == "section"
    expect post_plot(clerk(), "Old North", -1, 9).text_at("field") == "row"
  })
}

test "only the clerk adds a plot" {
  with_server(() => {
    for client in [anonymous(), impostor()] { expect post_plot(client, "A", 1, 1).status() == 401 }
  })
}
