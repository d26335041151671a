// These tests run the real server beside an empty database, on a simulated network and clock.
import sql
import tasks
import server/db { Db }
import server/scenarios { wait }
import server/test_db
import ./database
import ./scenes/replies { column, published, recovery_list, space_taken }
import ./scenes/set_ups { add_sample, deposit, send_sample }
import ./scenes/steps {
  add_account, coordinator, give_up, issue, mark, publish, replace_token, set_capacity,
}

with main

// ## The database's own rules

// Sends one transaction straight to the database, as a faulty route might. It returns the name of
// the rule that refuses it, or "saved".
fn try_sql(statements: [sql.Statement]) -> Text {
  with db.Pool = db.new_pool(), Db = test_db.of_scene() {
    db.transaction(tx => for statement in statements { tx.execute(statement) }) catch e {
      detail = "{e.detail()}"
      if detail.strip_prefix("a value is invalid (violates ") is some(trigger) {
        return copy trigger.trim_suffix(")")
      }

      return copy detail.trim_prefix("it broke the rule ")
    }
  }

  "saved"
}

test "the database itself refuses to change or resend a sent bundle" {
  with_server(() => {
    _ = send_sample()
    with db.Pool = db.new_pool(), Db = test_db.of_scene() {
      expect db.execute("update bundle set bytes = bytes") == 4
      expect db.execute("update bundle set bytes = 1") fails _
      expect db.execute("update bundle set refers_to = array[name]") fails _
      expect db.execute("update bundle set batch_id = 1") fails _
      expect db.execute("delete from bundle") fails _
      expect db.execute("insert into batch (id, service, bytes) values (4, 'extra', 1)") fails _
    }
  })
}

test "the database lets a sent bundle gain references, and change in no other way" {
  with_server(() => {
    (_, embassy) = send_sample()
    if each(false, true) { _ = mark(embassy, 2, "confirm") }

    refused: List<sql.Statement> = [
      "update bundle set refers_to = array['health/deaths'] where name = 'health/births'",
      "update bundle set refers_to = array['health/deaths', 'a/b', 'a/c'] where name = 'health/births'",
      "update bundle set refers_to = array[]::text[] where name = 'health/births'",
      "update bundle set refers_to = refers_to || refers_to where name = 'health/births'",
    ]
    for statement in refused {
      expect try_sql([statement]) == "sent_edition_only_gains_references"
    }

    expect try_sql(["update bundle set refers_to = refers_to || name, bytes = 1"])
      .contains("bundle_batch_id_fkey")
    expect try_sql(["update bundle set refers_to = refers_to || name"]) == "saved"
  })
}

// Sends payments, which is 15 bytes, as batch 4.
fn try_resending(batch_bytes: Int, cargo_bytes: Int) -> Text {
  try_sql([
    "insert into batch (id, service, bytes) values (4, 'pensions', {batch_bytes})",
    "insert into cargo values (4, 'health/payments', {cargo_bytes})",
    "update bundle set batch_id = 4 where name = 'health/payments'",
  ])
}

test "the database counts a batch against the capacity at its bundles' own sizes" {
  with_server(() => {
    _ = send_sample()
    _ = mark(coordinator(), 3, "cancel")
    _ = set_capacity(84)
    expect try_resending(batch_bytes: 15, cargo_bytes: 15).contains("More than that")
    expect try_resending(batch_bytes: 14, cargo_bytes: 15) == "batch_holds_its_copies"
    expect try_resending(batch_bytes: 14, cargo_bytes: 14).contains("bundle_batch_id_fkey")

    _ = set_capacity(86)
    expect try_resending(batch_bytes: 16, cargo_bytes: 15) == "batch_holds_its_copies"
    expect try_sql(["insert into batch (id, service, bytes) values (4, 'empty', 0)"])
      == "batch_holds_its_copies"
    expect try_resending(batch_bytes: 15, cargo_bytes: 15) == "saved"
  })
}

test "the database refuses an embassy that's put back with too little room" {
  with_server(() => {
    _ = send_sample()
    expect try_sql(["delete from embassy", "insert into embassy values (1, 84)"])
      .contains("More than that")
    expect try_sql(["delete from embassy", "insert into embassy values (1, 85)"]) == "saved"
  })
}

test "the database refuses one of a new batch and a lower capacity that take no turns" {
  with_server(() => {
    _ = send_sample()
    _ = mark(coordinator(), 3, "cancel")
    (sent, lowered) = simulate(
      only: [],
      () => tasks.all(
        () => try_resending(batch_bytes: 15, cargo_bytes: 15),
        () => try_sql(["update embassy set capacity_bytes = 84"]),
      ),
    )

    expect (if sent == "saved" { lowered } else { sent }).contains("More than that")
    expect sent == "saved" or lowered == "saved"
  })
}

fn try_pointing_payments_at(batch: Int?) -> Text { try_sql([point_at(batch, "payments")]) }

test "the database has a bundle point at its batch until that ends, and at no other" {
  with_server(() => {
    _ = send_sample()
    expect try_pointing_payments_at(none) == "edition_stays_until_ended_or_erased"
    expect try_sql(["update batch set status = 'canceled' where id = 3"])
      == "batch_holds_its_copies"

    _ = mark(coordinator(), 3, "cancel")
    expect try_pointing_payments_at(3) == "batch_holds_its_copies"
    expect try_pointing_payments_at(1).contains("bundle_batch_id_fkey")
    expect try_sql(["delete from batch where id = 3"]).contains("cargo_batch_id_fkey")
  })
}

test "a token from before issuers were recorded has none, until it's replaced" {
  rows: List<Sql> = ["insert into account values ('health', 'ministry', 'hash')"]
  test_db.run(main, database.Migrations.steps[..10], inserts: rows, () => {
    expect coordinator().get("/accounts").json_at("items")
      == `[{"name":"health","role":"ministry","issued_by":null}]`
    _ = replace_token("health")
    expect coordinator().get("/accounts").text_at("items.0.issued_by") == "ADMIN_TOKEN"
  })
}

test "the rules on batches are added to a database that's already in use" {
  rows: List<Sql> = [
    "insert into account values ('health', 'ministry', 'hash')",
    "update embassy set capacity_bytes = 5",
    "insert into service values ('registry', 1, array['health/people'])",
    "insert into batch values (1, 'registry', 'canceled', 4), (2, 'registry', 'confirmed', 5)",
    "insert into cargo values (1, 'health/gone', 1), (1, 'health/people', 3), (2, 'health/people', 5)",
    "insert into bundle values ('health/people', 'health', 5, array[]::text[], 2)",
  ]

  test_db.run(main, database.Migrations.steps[..10], inserts: rows, () => {
    expect recovery_list("is_recoverable") == "true"
    expect coordinator().get("/bundles/health/people").int_at("edition") == 1
    expect column(coordinator().get("/batches/1"), "bundles", "edition") == "1 1"
    expect try_status(1, "removed") == "batch_only_advances"
    expect mark(add_account("embassy", "custodian"), 2, "remove") == 204
    expect issue(1).json_at("batches") == "[3]"
  })
}

// The batches and bundles that README.md's walk-throughs leave.
const walked_through: Sql = """
  alter table batch disable trigger user; alter table cargo disable trigger user;
  alter table erasure disable trigger user; alter table bundle disable trigger user;
  insert into account values ('health', 'ministry', 'one'), ('tourism', 'ministry', 'two');
  update embassy set capacity_bytes = 200;
  insert into service values ('registry', 1, array['health/births']), ('hospital', 2, array['health/charts']);
  insert into batch values
    (1, 'registry', 'confirmed', 40), (2, 'registry', 'confirmed', 30), (3, 'registry', 'confirmed', 45),
    (4, 'visitors', 'confirmed', 105), (5, 'clinic', 'confirmed', 10), (6, 'hospital', 'in_transit', 50);
  insert into cargo values
    (1, 'health/people', 40, 1), (2, 'health/births', 10, 1), (2, 'health/deaths', 20, 1),
    (3, 'health/people', 45, 2), (4, 'tourism/photos', 100, 1), (4, 'tourism/places', 5, 1),
    (5, 'health/patients', 10, 1), (6, 'health/charts', 50, 1);
  insert into erasure values (1, 'health/people', 1, 40), (4, 'tourism/photos', 1, 100);
  insert into bundle values
    ('health/births', 'health', 10, array['health/deaths', 'health/people'], 2, 1),
    ('health/deaths', 'health', 20, array['health/births'], 2, 1),
    ('health/people', 'health', 45, array[]::text[], 3, 2),
    ('tourism/photos', 'tourism', 100, array[]::text[], null, 1),
    ('tourism/places', 'tourism', 5, array[]::text[], 4, 1),
    ('health/patients', 'health', 10, array['tourism/places'], 5, 1),
    ('health/charts', 'health', 50, array[]::text[], 6, 1);
  alter table batch enable trigger user; alter table cargo enable trigger user;
  alter table erasure enable trigger user; alter table bundle enable trigger user
  """

test "each copy is counted once in a database from before the capacity went by copies" {
  var rows: List<Sql> = [walked_through]
  if each(false, true) {
    rows.push("update bundle set edition = 2, batch_id = null, bytes = 999 where batch_id = 6")
  }

  test_db.run(main, database.Migrations.steps[..40], inserts: rows, () => {
    expect space_taken().1 == 140 and recovery_list("is_recoverable") == "true false"
    expect column(coordinator().get("/batches/4"), "bundles", "is_erased") == "true false"
    expect set_capacity(139).status() == 409 and set_capacity(140).status() == 204

    embassy = add_account("embassy", "custodian")
    for batch in [1, 4] { expect mark(embassy, batch, "remove") == 204 }
    expect set_capacity(134).status() == 409 and set_capacity(135).status() == 204
  })
}

fn try_status(batch: Int, status: Str) -> Text {
  try_sql([
    "update batch set status = {status} where id = {batch}",
    "update bundle set batch_id = null where batch_id = {batch} and {status} in ('canceled', 'removed')",
  ])
}

test "the database lets a batch's status only advance, so an ended batch is final" {
  with_server(() => {
    _ = send_sample()
    expect try_status(1, "removed") == "batch_only_advances"
    expect try_status(1, "confirmed") == "saved"
    for status in ["in_transit", "canceled"] {
      expect try_status(1, status) == "batch_only_advances"
    }

    expect try_status(1, "removed") == "saved" and try_status(2, "canceled") == "saved"
    for status in ["in_transit", "confirmed", "canceled", "removed"] {
      for ended in [1, 2] { expect try_status(ended, status) == "batch_only_advances" }
    }
  })
}

test "the database keeps each batch and its manifest as they were issued" {
  with_server(() => {
    _ = send_sample()
    expect try_sql(["update batch set status = 'confirmed', service = 'other'"])
      == "batch_only_advances"

    _ = mark(coordinator(), 3, "cancel")
    expect try_sql(["update cargo set name = 'health/other' where batch_id = 3"])
      == "cargo_is_fixed"
    expect try_sql([
      "delete from cargo where batch_id = 3",
      "insert into cargo values (3, 'health/other', 15)",
    ]) == "cargo_is_kept"
    expect try_sql([
      "insert into batch (id, service, status, bytes) values (4, 'pensions', 'confirmed', 15)",
      "insert into cargo values (4, 'health/payments', 15)",
      "update bundle set batch_id = 4 where name = 'health/payments'",
    ]) == "batch_starts_in_transit"
  })
}

test "the database lets nothing join or leave a batch that's under way or abroad" {
  with_server(() => {
    (_, embassy) = send_sample()
    wait(1m)
    if each(false, true) { _ = mark(embassy, 3, "confirm") }

    added = try_sql([
      "insert into cargo values (3, 'health/stowaway', 0)",
      "insert into bundle values ('health/stowaway', 'health', 0, array[]::text[], 3)",
    ])
    rewritten = try_sql([
      "update bundle set batch_id = null where name = 'health/payments'",
      "update bundle set batch_id = 3, refers_to = array[]::text[] where name = 'health/payments'",
    ])
    expect "{added} {rewritten}" == "cargo_comes_with_its_batch edition_stays_until_ended_or_erased"
  })
}

// Gives payments, which is in batch 3, this edition and 9 bytes.
fn try_superseding(edition: Int) -> Text {
  try_sql([
    """
      update bundle set edition = {edition}, batch_id = null, bytes = 9, refers_to = array[]::text[]
      where name = 'health/payments'
      """,
  ])
}

test "the database has a new edition leave the sent one in its batch, unchanged" {
  with_server(() => {
    (_, embassy) = send_sample()
    if each(false, true) { _ = mark(embassy, 3, "confirm") }
    expect try_sql(["update bundle set edition = 2"]).contains("bundle_batch_id_fkey")
    expect try_sql([
      "insert into old_copy select name, 1, bytes, refers_to, batch_id, 3 from bundle",
    ]) == "batch_holds_its_copies"

    expect try_superseding(1) == "edition_stays_until_ended_or_erased"
    expect try_superseding(3) == "new_edition_starts_at_home"
    expect try_superseding(2) == "saved" and try_superseding(1) == "new_edition_starts_at_home"
    expect test_db.rows("select old_copy::text from old_copy")
      == [[`(health/payments,1,15,{health/people},3,3)`]]

    expect try_sql(["update old_copy set refers_to = refers_to || name"]) == "old_copy_is_fixed"
    expect try_sql(["delete from old_copy"]) == "batch_holds_its_copies"
    expect try_sql([
      "delete from old_copy",
      "insert into old_copy values ('health/payments', 1, 15, array[]::text[], 3, 3)",
    ]) == "old_copy_is_not_replaced"
    expect try_sql(["delete from bundle where edition = 2"]).contains("old_copy_name_fkey")
    expect set_capacity(84).status() == 409
  })
}

test "the database frees an old copy's space only once it's confirmed and erased for good" {
  with_server(() => {
    (_, embassy) = send_sample()
    erase: List<sql.Statement> = [
      "insert into erasure values (3, 'health/payments', 1, 15)",
      "delete from old_copy",
    ]
    _ = mark(embassy, 1, "confirm")
    expect try_sql(["insert into erasure values (1, 'health/people', 1, 40)"])
      == "erasure_takes_its_own_copy"

    _ = try_superseding(2)
    expect try_sql(erase) == "batch_holds_its_copies"
    expect try_status(3, "canceled") == "batch_holds_its_copies"

    _ = mark(embassy, 3, "confirm")
    expect try_sql(erase[..1]) == "erasure_takes_its_own_copy" and try_sql(erase) == "saved"
    expect try_sql(["update erasure set bytes = bytes"]) == "erasure_is_fixed"
    expect set_capacity(69).status() == 409 and set_capacity(70).status() == 204

    // Its space isn't freed a second time.
    expect mark(embassy, 3, "remove") == 204 and set_capacity(69).status() == 409
    expect try_sql(["delete from erasure"]) == "erasure_is_kept"
  })
}

fn record_erasure(batch: Int, name: Str) -> sql.Statement {
  """
    insert into erasure select batch_id, name, edition, bytes from cargo
    where batch_id = {batch} and name = 'health/' || {name}
    """
}

fn point_at(batch: Int?, name: Str) -> sql.Statement {
  "update bundle set batch_id = {batch} where name = 'health/' || {name}"
}

test "the database lets a current edition be erased from a confirmed batch, and never put back" {
  with_server(() => {
    (_, embassy) = send_sample()
    erasing: List<sql.Statement> = [record_erasure(3, "payments"), point_at(none, "payments")]
    expect try_sql(erasing) == "batch_holds_its_copies"

    _ = mark(embassy, 3, "confirm")
    expect try_sql(erasing[1..]) == "edition_stays_until_ended_or_erased"
    expect try_sql(erasing) == "saved"
    expect try_pointing_payments_at(3) == "batch_holds_its_copies"
    expect set_capacity(69).status() == 409 and set_capacity(70).status() == 204
    expect mark(embassy, 3, "remove") == 204 and set_capacity(69).status() == 409
  })
}

test "the database lets no other copy go in place of the one that's erased" {
  with_server(() => {
    (health, embassy) = send_sample()
    _ = mark(embassy, 2, "confirm")
    expect try_sql([point_at(none, "deaths"), record_erasure(2, "births")])
      == "edition_stays_until_ended_or_erased"

    // Births is current the first time, and old the second.
    for name in ["deaths", "births"] {
      expect published(publish(health, name, 1, [])) == "2 []"
      expect try_sql([
        record_erasure(2, "births"),
        "delete from old_copy where name = 'health/deaths'",
      ]) == "erasure_takes_its_own_copy"
    }
  })
}

fn double_as_old(name: Str) -> sql.Statement {
  """
    insert into old_copy select name, edition, bytes, refers_to, batch_id, batch_id from bundle
    where name = 'health/' || {name}
    """
}

// Each of these keeps the number of copies in the batch, but not their size.
test "the database lets no copy be counted twice, or come back, in place of another" {
  with_server(() => {
    (health, embassy) = (add_sample(), add_account("embassy", "custodian"))
    _ = set_capacity(55)
    expect try_sql([
      "insert into batch (id, service, bytes) values (1, 'pensions', 55)",
      "insert into cargo values (1, 'health/payments', 15), (1, 'health/people', 40)",
      point_at(1, "payments"),
      double_as_old("payments"),
    ]) == "superseded_copy_is_older"

    deposit(embassy, [(1, "payments people")])
    _ = publish(health, "people", 40, [])
    expect try_sql(["delete from old_copy", double_as_old("payments")])
      == "superseded_copy_stays_until_ended_or_erased"

    expect give_up(embassy, 1, "payments").status() == 204
    expect try_sql(["delete from old_copy", point_at(1, "payments")])
      == "superseded_copy_stays_until_ended_or_erased"
  })
}
