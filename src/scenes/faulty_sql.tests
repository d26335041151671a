// Writes to the database directly, as a faulty route might. A name here is one of the ministry of
// health's.
import sql
import server/db { Db }
import server/test_db

// ## Statements

pub fn point_at(batch: Int?, name: Str) -> sql.Statement {
  "update bundle set batch_id = {batch} where name = 'health/' || {name}"
}

pub fn record_erasure(batch: Int, name: Str) -> sql.Statement {
  """
    insert into erasure select batch_id, name, edition, bytes from cargo
    where batch_id = {batch} and name = 'health/' || {name}
    """
}

// Lists a bundle's current edition as an old copy too.
pub fn double_as_old(name: Str) -> sql.Statement {
  """
    insert into old_copy select name, edition, bytes, refers_to, batch_id, batch_id from bundle
    where name = 'health/' || {name}
    """
}

// ## Transactions

// Sends one transaction straight to the database. It returns the name of the rule that refuses it,
// or "saved".
pub fn try_sql(statements: [sql.Statement]) -> Text {
  with db.Pool = db.new_pool(), Db = test_db.of_scene() {
    db.transaction(tx => for statement in statements { tx.execute(statement) }) catch e {
      detail = "{e.detail()}"
      if detail.strip_prefix("a value is invalid (violates ") is some(trigger) {
        return copy trigger.trim_suffix(")")
      }

      return copy detail.trim_prefix("it broke the rule ")
    }
  }

  "saved"
}

// Ending a batch also takes its bundles home.
pub fn try_status(batch: Int, status: Str) -> Text {
  try_sql([
    "update batch set status = {status} where id = {batch}",
    "update bundle set batch_id = null where batch_id = {batch} and {status} in ('canceled', 'removed')",
  ])
}

// Sends payments, which is 15 bytes, as batch 4.
pub fn try_resending(batch_bytes: Int, cargo_bytes: Int) -> Text {
  try_sql([
    "insert into batch (id, service, bytes) values (4, 'pensions', {batch_bytes})",
    "insert into cargo values (4, 'health/payments', {cargo_bytes})",
    "update bundle set batch_id = 4 where name = 'health/payments'",
  ])
}

// Gives payments, which is in batch 3, this edition and 9 bytes.
pub fn try_superseding(edition: Int) -> Text {
  try_sql([
    """
      update bundle set edition = {edition}, batch_id = null, bytes = 9, refers_to = array[]::text[]
      where name = 'health/payments'
      """,
  ])
}
