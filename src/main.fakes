// Runs the real server beside a database of its own, on a simulated network and clock. Each file of
// tests in scenes/ says `with main`, to get these providers.
import keys { FakeKeys }
import sql
import server/db { Schema }
import server/scenarios
import server/test_db
import ./scenes/steps

with scenarios

// The test database accepts any client, so its password is empty.
with Keys, KeyChecks =
  FakeKeys.with_keys([("DATABASE_URL", "".bytes), ("ADMIN_TOKEN", steps.admin_token.bytes)])

pub fn with_server(scene: fn()) { test_db.run(main, database.Migrations.steps, scene) }

// The database has had only the `earlier` migrations, and then `rows`, when the server starts.
pub fn with_upgraded_server(earlier: [db.Step], rows: [Sql], scene: fn()) {
  test_db.run(main, earlier, inserts: rows, scene)
}
