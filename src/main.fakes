// Runs the real server beside a database, on a simulated network and clock, for src/scenes.
import keys { FakeKeys }
import sql
import server/scenarios
import server/test_db

with scenarios

pub const admin_token: Str = "the admin's token for tests"

// The test database accepts any client, so its password is empty.
with Keys, KeyChecks =
  FakeKeys.with_keys([("DATABASE_URL", "".bytes), ("ADMIN_TOKEN", admin_token.bytes)])

// The database begins with these migrations and rows, and the server runs the other migrations.
pub fn run_server(migrations: [db.Step], inserts: [Sql], scene: fn()) {
  test_db.run(main, migrations, inserts: inserts, scene)
}
