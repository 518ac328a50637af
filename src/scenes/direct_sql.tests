// Writes that go straight to a scene's database, as another program's might.
import error
import sql
import server/db { Db }
import server/test_db

pub fn send_sql(statement: Sql) {
  with db.Pool = db.new_pool(), Db = test_db.of_scene() { _ = db.execute(db.unchecked(statement)) }
}

// The database has to refuse the write under that rule's whole name, since some names begin others.
pub fn expect_refused(rule: Str, write: fn() fails error.Error) {
  failure = {
    write()
    "it was saved"
  } catch e {
    e.operator_message()
  }

  expect failure.split_in(ascii_set(" ()")).has(rule)
}

pub fn expect_refused_by(rule: Str, statement: Sql) {
  expect_refused(rule, () => send_sql(statement))
}
