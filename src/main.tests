// Runs the real server beside an empty database, on a simulated network and clock. The tests that
// do so are in src/scenes, in a file for each subject.
import keys { FakeKeys }
import server/db { Schema }
import server/test_db

pub const admin_token: Str = "the admin's token for tests"

// The test database accepts any client, so its password is empty.
pub fn secrets() -> FakeKeys {
  FakeKeys.with_keys([("DATABASE_URL", "".bytes), ("ADMIN_TOKEN", admin_token.bytes)])
}

pub fn with_server(scene: fn()) { test_db.run(main, database.Migrations.steps, scene) }
