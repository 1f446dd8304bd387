// A scene runs the real server beside an empty database, on a simulated network and clock. The
// clock starts on 2027-03-01, just after 09:00 UTC. A file of scenes says `with main` to get these.
import keys { FakeKeys }
import sql
import server/db { Schema }
import server/scenarios
import server/test_db

with scenarios

pub const clerk_token: Str = "the clerk's token for tests"

// The test database accepts any client, so its password is empty.
with Keys, KeyChecks =
  FakeKeys.with_keys([("DATABASE_URL", "".bytes), ("CLERK_TOKEN", clerk_token.bytes)])

pub fn with_server(scene: fn()) { test_db.run(main, database.Migrations.steps, scene) }

// The builds whose databases are upgraded in tests, and how many of the migrations each had.
pub table OlderBuild       | migrations: Int {
  before_shares            | 8
  before_changes_had_a_day | 14
}

// Runs a scene on `rows` that an older build stored.
pub fn with_upgrade(build: OlderBuild, rows: Sql, scene: fn()) {
  test_db.run(main, database.Migrations.steps[..build.migrations], inserts: [rows], scene)
}
