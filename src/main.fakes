// Runs the real server beside an empty database, on a simulated network and clock. The tests that
// do so are in scenes/, with a file for each subject, and each of those says `with main`.
import keys { FakeKeys }
import server/scenarios
import server/test_db

with scenarios

pub const admin_token: Str = "the admin's token for tests"

// The test database accepts any client, so its password is empty.
with Keys, KeyChecks =
  FakeKeys.with_keys([("DATABASE_URL", "".bytes), ("ADMIN_TOKEN", admin_token.bytes)])

pub fn with_server(scene: fn()) { test_db.run(main, database.Migrations.steps, scene) }

// The database has had only these migrations, and the server isn't running yet.
pub fn with_older_database(migrations: [db.Step], scene: fn()) {
  test_db.run(main, migrations, autostart: false, scene)
}
