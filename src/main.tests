// The clerk's token, which main reads as it starts. The other scenes are in scenes/, by rule.
import server/db { Schema }
import server/scenarios { as_user, checkpoint, start }
import server/test_db
import ./scenes/helpers { post_plot }

with main

fn expect_no_start() {
  test_db.run(main, database.Migrations.steps, autostart: false, () => {
    since = checkpoint()
    start([])
    expect since.exit_codes() == [2] and since.was_logged("CLERK_TOKEN")
  })
}

test "the server won't start without a token" {
  _ = Keys.known.swap_remove("CLERK_TOKEN")
  expect_no_start()
}

test "the server won't start with a token of under 16 bytes" {
  Keys.put("CLERK_TOKEN", "x".repeat(each(0, 1, 15)))
  expect_no_start()
}

test "a token of 16 bytes lets in the clerk, and nobody who only comes close" {
  token = "0123456789abcdef"
  Keys.put("CLERK_TOKEN", token)
  with_server(() => {
    for guess in ["", token[..15], token[1..], "{token}0", token.upper_ascii()] {
      guesser = as_user("impostor").with_header("authorization", "Bearer {guess}")
      expect post_plot(guesser, "A", 1, 1).status() == 401
    }

    holder = as_user("clerk").with_header("authorization", "Bearer {token}")
    expect post_plot(holder, "A", 1, 1).status() == 201
  })
}
