// Starts the real server for the scenes in src/scenes/, on a simulated network and clock. These are
// here because only this file can see `main`.
import sql
import server/db { Schema }
import server/test_db

// Starts it on an empty database.
pub fn with_server(scene: fn()) { test_db.run(main, database.Migrations.steps, scene) }

// Starts it on an older build's database, which has had `step_count` migrations and then the
// statements in `saved`. In those, accounts are numbered as they're added, after the admin.
pub fn upgrade_from(step_count: Int, saved: [Sql], scene: fn()) {
  test_db.run(main, database.Migrations.steps[..step_count], inserts: saved, scene)
}
