// Starts the real server beside a database of its own, on a simulated network and clock. The tests
// that do so are in scenes/, by subject, and the helpers that they share are in scenes/support/.
import keys { FakeKeys }
import sql
import server/db { Schema }
import server/scenarios
import server/test_db

with scenarios

pub const admin_token: Str = "the admin's token for tests"

// The test database accepts any client, so its password is empty.
with Keys, KeyChecks =
  FakeKeys.with_keys([("DATABASE_URL", "".bytes), ("ADMIN_TOKEN", admin_token.bytes)])

pub fn with_server(scene: fn()) { test_db.run(main, database.Migrations.steps, scene) }

// Starts on rows that an earlier release saved, when it had that many migrations. The server runs
// the rest.
pub fn with_saved_rows(
  inserts: [Sql],
  after_steps: Size = database.Migrations.steps.size,
  scene: fn(),
) {
  test_db.run(main, database.Migrations.steps[..after_steps], inserts: inserts, scene)
}
