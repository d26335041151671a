// These tests run the real server beside an empty database, on a simulated network and clock.
import sql
import tasks
import server/access_test { Customer }
import server/db { Db }
import server/scenarios { TestClient, anonymous, wait }
import server/test_db
import ./database
import ./model { Model, Step, Steps }
import ./scenes/races { after, hold_the_turn }
import ./scenes/replies {
  batch_list, column, lines, published, recovery_list, restoring, space_taken,
}
import ./scenes/set_ups { add_sample, crowd_out_the_hospital, deposit, send, send_sample }
import ./scenes/steps {
  add_account, coordinator, erase, give_up, issue, mark, publish, put_service, rank, register,
  replace_token, set_capacity, with_token,
}

with main

// ## The database's own rules

// Sends one transaction straight to the database, as a faulty route might. It returns the name of
// the rule that refuses it, or "saved".
fn try_sql(statements: [sql.Statement]) -> Text {
  with db.Pool = db.new_pool(), Db = test_db.of_scene() {
    db.transaction(tx => for statement in statements { tx.execute(statement) }) catch e {
      detail = "{e.detail()}"
      if detail.strip_prefix("a value is invalid (violates ") is some(trigger) {
        return copy trigger.trim_suffix(")")
      }

      return copy detail.trim_prefix("it broke the rule ")
    }
  }

  "saved"
}

test "the database itself refuses to change or resend a sent bundle" {
  with_server(() => {
    _ = send_sample()
    with db.Pool = db.new_pool(), Db = test_db.of_scene() {
      expect db.execute("update bundle set bytes = bytes") == 4
      expect db.execute("update bundle set bytes = 1") fails _
      expect db.execute("update bundle set refers_to = array[name]") fails _
      expect db.execute("update bundle set batch_id = 1") fails _
      expect db.execute("delete from bundle") fails _
      expect db.execute("insert into batch (id, service, bytes) values (4, 'extra', 1)") fails _
    }
  })
}

test "the database lets a sent bundle gain references, and change in no other way" {
  with_server(() => {
    (_, embassy) = send_sample()
    if each(false, true) { _ = mark(embassy, 2, "confirm") }

    refused: List<sql.Statement> = [
      "update bundle set refers_to = array['health/deaths'] where name = 'health/births'",
      "update bundle set refers_to = array['health/deaths', 'a/b', 'a/c'] where name = 'health/births'",
      "update bundle set refers_to = array[]::text[] where name = 'health/births'",
      "update bundle set refers_to = refers_to || refers_to where name = 'health/births'",
    ]
    for statement in refused {
      expect try_sql([statement]) == "sent_edition_only_gains_references"
    }

    expect try_sql(["update bundle set refers_to = refers_to || name, bytes = 1"])
      .contains("bundle_batch_id_fkey")
    expect try_sql(["update bundle set refers_to = refers_to || name"]) == "saved"
  })
}

// Sends payments, which is 15 bytes, as batch 4.
fn try_resending(batch_bytes: Int, cargo_bytes: Int) -> Text {
  try_sql([
    "insert into batch (id, service, bytes) values (4, 'pensions', {batch_bytes})",
    "insert into cargo values (4, 'health/payments', {cargo_bytes})",
    "update bundle set batch_id = 4 where name = 'health/payments'",
  ])
}

test "the database counts a batch against the capacity at its bundles' own sizes" {
  with_server(() => {
    _ = send_sample()
    _ = mark(coordinator(), 3, "cancel")
    _ = set_capacity(84)
    expect try_resending(batch_bytes: 15, cargo_bytes: 15).contains("More than that")
    expect try_resending(batch_bytes: 14, cargo_bytes: 15) == "batch_holds_its_copies"
    expect try_resending(batch_bytes: 14, cargo_bytes: 14).contains("bundle_batch_id_fkey")

    _ = set_capacity(86)
    expect try_resending(batch_bytes: 16, cargo_bytes: 15) == "batch_holds_its_copies"
    expect try_sql(["insert into batch (id, service, bytes) values (4, 'empty', 0)"])
      == "batch_holds_its_copies"
    expect try_resending(batch_bytes: 15, cargo_bytes: 15) == "saved"
  })
}

test "the database refuses an embassy that's put back with too little room" {
  with_server(() => {
    _ = send_sample()
    expect try_sql(["delete from embassy", "insert into embassy values (1, 84)"])
      .contains("More than that")
    expect try_sql(["delete from embassy", "insert into embassy values (1, 85)"]) == "saved"
  })
}

test "the database refuses one of a new batch and a lower capacity that take no turns" {
  with_server(() => {
    _ = send_sample()
    _ = mark(coordinator(), 3, "cancel")
    (sent, lowered) = simulate(
      only: [],
      () => tasks.all(
        () => try_resending(batch_bytes: 15, cargo_bytes: 15),
        () => try_sql(["update embassy set capacity_bytes = 84"]),
      ),
    )

    expect (if sent == "saved" { lowered } else { sent }).contains("More than that")
    expect sent == "saved" or lowered == "saved"
  })
}

fn try_pointing_payments_at(batch: Int?) -> Text { try_sql([point_at(batch, "payments")]) }

test "the database has a bundle point at its batch until that ends, and at no other" {
  with_server(() => {
    _ = send_sample()
    expect try_pointing_payments_at(none) == "edition_stays_until_ended_or_erased"
    expect try_sql(["update batch set status = 'canceled' where id = 3"])
      == "batch_holds_its_copies"

    _ = mark(coordinator(), 3, "cancel")
    expect try_pointing_payments_at(3) == "batch_holds_its_copies"
    expect try_pointing_payments_at(1).contains("bundle_batch_id_fkey")
    expect try_sql(["delete from batch where id = 3"]).contains("cargo_batch_id_fkey")
  })
}

test "a token from before issuers were recorded has none, until it's replaced" {
  rows: List<Sql> = ["insert into account values ('health', 'ministry', 'hash')"]
  test_db.run(main, database.Migrations.steps[..10], inserts: rows, () => {
    expect coordinator().get("/accounts").json_at("items")
      == `[{"name":"health","role":"ministry","issued_by":null}]`
    _ = replace_token("health")
    expect coordinator().get("/accounts").text_at("items.0.issued_by") == "ADMIN_TOKEN"
  })
}

test "the rules on batches are added to a database that's already in use" {
  rows: List<Sql> = [
    "insert into account values ('health', 'ministry', 'hash')",
    "update embassy set capacity_bytes = 5",
    "insert into service values ('registry', 1, array['health/people'])",
    "insert into batch values (1, 'registry', 'canceled', 4), (2, 'registry', 'confirmed', 5)",
    "insert into cargo values (1, 'health/gone', 1), (1, 'health/people', 3), (2, 'health/people', 5)",
    "insert into bundle values ('health/people', 'health', 5, array[]::text[], 2)",
  ]

  test_db.run(main, database.Migrations.steps[..10], inserts: rows, () => {
    expect recovery_list("is_recoverable") == "true"
    expect coordinator().get("/bundles/health/people").int_at("edition") == 1
    expect column(coordinator().get("/batches/1"), "bundles", "edition") == "1 1"
    expect try_status(1, "removed") == "batch_only_advances"
    expect mark(add_account("embassy", "custodian"), 2, "remove") == 204
    expect issue(1).json_at("batches") == "[3]"
  })
}

// The batches and bundles that README.md's walk-throughs leave.
const walked_through: Sql = """
  alter table batch disable trigger user; alter table cargo disable trigger user;
  alter table erasure disable trigger user; alter table bundle disable trigger user;
  insert into account values ('health', 'ministry', 'one'), ('tourism', 'ministry', 'two');
  update embassy set capacity_bytes = 200;
  insert into service values ('registry', 1, array['health/births']), ('hospital', 2, array['health/charts']);
  insert into batch values
    (1, 'registry', 'confirmed', 40), (2, 'registry', 'confirmed', 30), (3, 'registry', 'confirmed', 45),
    (4, 'visitors', 'confirmed', 105), (5, 'clinic', 'confirmed', 10), (6, 'hospital', 'in_transit', 50);
  insert into cargo values
    (1, 'health/people', 40, 1), (2, 'health/births', 10, 1), (2, 'health/deaths', 20, 1),
    (3, 'health/people', 45, 2), (4, 'tourism/photos', 100, 1), (4, 'tourism/places', 5, 1),
    (5, 'health/patients', 10, 1), (6, 'health/charts', 50, 1);
  insert into erasure values (1, 'health/people', 1, 40), (4, 'tourism/photos', 1, 100);
  insert into bundle values
    ('health/births', 'health', 10, array['health/deaths', 'health/people'], 2, 1),
    ('health/deaths', 'health', 20, array['health/births'], 2, 1),
    ('health/people', 'health', 45, array[]::text[], 3, 2),
    ('tourism/photos', 'tourism', 100, array[]::text[], null, 1),
    ('tourism/places', 'tourism', 5, array[]::text[], 4, 1),
    ('health/patients', 'health', 10, array['tourism/places'], 5, 1),
    ('health/charts', 'health', 50, array[]::text[], 6, 1);
  alter table batch enable trigger user; alter table cargo enable trigger user;
  alter table erasure enable trigger user; alter table bundle enable trigger user
  """

test "each copy is counted once in a database from before the capacity went by copies" {
  var rows: List<Sql> = [walked_through]
  if each(false, true) {
    rows.push("update bundle set edition = 2, batch_id = null, bytes = 999 where batch_id = 6")
  }

  test_db.run(main, database.Migrations.steps[..40], inserts: rows, () => {
    expect space_taken().1 == 140 and recovery_list("is_recoverable") == "true false"
    expect column(coordinator().get("/batches/4"), "bundles", "is_erased") == "true false"
    expect set_capacity(139).status() == 409 and set_capacity(140).status() == 204

    embassy = add_account("embassy", "custodian")
    for batch in [1, 4] { expect mark(embassy, batch, "remove") == 204 }
    expect set_capacity(134).status() == 409 and set_capacity(135).status() == 204
  })
}

fn try_status(batch: Int, status: Str) -> Text {
  try_sql([
    "update batch set status = {status} where id = {batch}",
    "update bundle set batch_id = null where batch_id = {batch} and {status} in ('canceled', 'removed')",
  ])
}

test "the database lets a batch's status only advance, so an ended batch is final" {
  with_server(() => {
    _ = send_sample()
    expect try_status(1, "removed") == "batch_only_advances"
    expect try_status(1, "confirmed") == "saved"
    for status in ["in_transit", "canceled"] {
      expect try_status(1, status) == "batch_only_advances"
    }

    expect try_status(1, "removed") == "saved" and try_status(2, "canceled") == "saved"
    for status in ["in_transit", "confirmed", "canceled", "removed"] {
      for ended in [1, 2] { expect try_status(ended, status) == "batch_only_advances" }
    }
  })
}

test "the database keeps each batch and its manifest as they were issued" {
  with_server(() => {
    _ = send_sample()
    expect try_sql(["update batch set status = 'confirmed', service = 'other'"])
      == "batch_only_advances"

    _ = mark(coordinator(), 3, "cancel")
    expect try_sql(["update cargo set name = 'health/other' where batch_id = 3"])
      == "cargo_is_fixed"
    expect try_sql([
      "delete from cargo where batch_id = 3",
      "insert into cargo values (3, 'health/other', 15)",
    ]) == "cargo_is_kept"
    expect try_sql([
      "insert into batch (id, service, status, bytes) values (4, 'pensions', 'confirmed', 15)",
      "insert into cargo values (4, 'health/payments', 15)",
      "update bundle set batch_id = 4 where name = 'health/payments'",
    ]) == "batch_starts_in_transit"
  })
}

test "the database lets nothing join or leave a batch that's under way or abroad" {
  with_server(() => {
    (_, embassy) = send_sample()
    wait(1m)
    if each(false, true) { _ = mark(embassy, 3, "confirm") }

    added = try_sql([
      "insert into cargo values (3, 'health/stowaway', 0)",
      "insert into bundle values ('health/stowaway', 'health', 0, array[]::text[], 3)",
    ])
    rewritten = try_sql([
      "update bundle set batch_id = null where name = 'health/payments'",
      "update bundle set batch_id = 3, refers_to = array[]::text[] where name = 'health/payments'",
    ])
    expect "{added} {rewritten}" == "cargo_comes_with_its_batch edition_stays_until_ended_or_erased"
  })
}

// Gives payments, which is in batch 3, this edition and 9 bytes.
fn try_superseding(edition: Int) -> Text {
  try_sql([
    """
      update bundle set edition = {edition}, batch_id = null, bytes = 9, refers_to = array[]::text[]
      where name = 'health/payments'
      """,
  ])
}

test "the database has a new edition leave the sent one in its batch, unchanged" {
  with_server(() => {
    (_, embassy) = send_sample()
    if each(false, true) { _ = mark(embassy, 3, "confirm") }
    expect try_sql(["update bundle set edition = 2"]).contains("bundle_batch_id_fkey")
    expect try_sql([
      "insert into old_copy select name, 1, bytes, refers_to, batch_id, 3 from bundle",
    ]) == "batch_holds_its_copies"

    expect try_superseding(1) == "edition_stays_until_ended_or_erased"
    expect try_superseding(3) == "new_edition_starts_at_home"
    expect try_superseding(2) == "saved" and try_superseding(1) == "new_edition_starts_at_home"
    expect test_db.rows("select old_copy::text from old_copy")
      == [[`(health/payments,1,15,{health/people},3,3)`]]

    expect try_sql(["update old_copy set refers_to = refers_to || name"]) == "old_copy_is_fixed"
    expect try_sql(["delete from old_copy"]) == "batch_holds_its_copies"
    expect try_sql([
      "delete from old_copy",
      "insert into old_copy values ('health/payments', 1, 15, array[]::text[], 3, 3)",
    ]) == "old_copy_is_not_replaced"
    expect try_sql(["delete from bundle where edition = 2"]).contains("old_copy_name_fkey")
    expect set_capacity(84).status() == 409
  })
}

test "the database frees an old copy's space only once it's confirmed and erased for good" {
  with_server(() => {
    (_, embassy) = send_sample()
    erase: List<sql.Statement> = [
      "insert into erasure values (3, 'health/payments', 1, 15)",
      "delete from old_copy",
    ]
    _ = mark(embassy, 1, "confirm")
    expect try_sql(["insert into erasure values (1, 'health/people', 1, 40)"])
      == "erasure_takes_its_own_copy"

    _ = try_superseding(2)
    expect try_sql(erase) == "batch_holds_its_copies"
    expect try_status(3, "canceled") == "batch_holds_its_copies"

    _ = mark(embassy, 3, "confirm")
    expect try_sql(erase[..1]) == "erasure_takes_its_own_copy" and try_sql(erase) == "saved"
    expect try_sql(["update erasure set bytes = bytes"]) == "erasure_is_fixed"
    expect set_capacity(69).status() == 409 and set_capacity(70).status() == 204

    // Its space isn't freed a second time.
    expect mark(embassy, 3, "remove") == 204 and set_capacity(69).status() == 409
    expect try_sql(["delete from erasure"]) == "erasure_is_kept"
  })
}

fn record_erasure(batch: Int, name: Str) -> sql.Statement {
  """
    insert into erasure select batch_id, name, edition, bytes from cargo
    where batch_id = {batch} and name = 'health/' || {name}
    """
}

fn point_at(batch: Int?, name: Str) -> sql.Statement {
  "update bundle set batch_id = {batch} where name = 'health/' || {name}"
}

test "the database lets a current edition be erased from a confirmed batch, and never put back" {
  with_server(() => {
    (_, embassy) = send_sample()
    erasing: List<sql.Statement> = [record_erasure(3, "payments"), point_at(none, "payments")]
    expect try_sql(erasing) == "batch_holds_its_copies"

    _ = mark(embassy, 3, "confirm")
    expect try_sql(erasing[1..]) == "edition_stays_until_ended_or_erased"
    expect try_sql(erasing) == "saved"
    expect try_pointing_payments_at(3) == "batch_holds_its_copies"
    expect set_capacity(69).status() == 409 and set_capacity(70).status() == 204
    expect mark(embassy, 3, "remove") == 204 and set_capacity(69).status() == 409
  })
}

test "the database lets no other copy go in place of the one that's erased" {
  with_server(() => {
    (health, embassy) = send_sample()
    _ = mark(embassy, 2, "confirm")
    expect try_sql([point_at(none, "deaths"), record_erasure(2, "births")])
      == "edition_stays_until_ended_or_erased"

    // Births is current the first time, and old the second.
    for name in ["deaths", "births"] {
      expect published(publish(health, name, 1, [])) == "2 []"
      expect try_sql([
        record_erasure(2, "births"),
        "delete from old_copy where name = 'health/deaths'",
      ]) == "erasure_takes_its_own_copy"
    }
  })
}

fn double_as_old(name: Str) -> sql.Statement {
  """
    insert into old_copy select name, edition, bytes, refers_to, batch_id, batch_id from bundle
    where name = 'health/' || {name}
    """
}

// Each of these keeps the number of copies in the batch, but not their size.
test "the database lets no copy be counted twice, or come back, in place of another" {
  with_server(() => {
    (health, embassy) = (add_sample(), add_account("embassy", "custodian"))
    _ = set_capacity(55)
    expect try_sql([
      "insert into batch (id, service, bytes) values (1, 'pensions', 55)",
      "insert into cargo values (1, 'health/payments', 15), (1, 'health/people', 40)",
      point_at(1, "payments"),
      double_as_old("payments"),
    ]) == "superseded_copy_is_older"

    deposit(embassy, [(1, "payments people")])
    _ = publish(health, "people", 40, [])
    expect try_sql(["delete from old_copy", double_as_old("payments")])
      == "superseded_copy_stays_until_ended_or_erased"

    expect give_up(embassy, 1, "payments").status() == 204
    expect try_sql(["delete from old_copy", point_at(1, "payments")])
      == "superseded_copy_stays_until_ended_or_erased"
  })
}

// ## Routes that take no body

test "a request that names one bundle confirms, cancels and removes no batch, and ends no token" {
  with_server(() => {
    (_, tourism, embassy) = crowd_out_the_hospital()
    _ = give_up(embassy, 4, "tourism/photos")
    send([(6, "charts")])

    body = `{"name":"health/births"}`
    for path in ["2/remove", "6/confirm", "99/remove", "6/remove"] {
      expect embassy.post("/batches/{path}", body).status() == 400
    }

    for path in ["/batches/6/cancel", "/accounts/tourism/token", "/accounts/nobody/token"] {
      expect coordinator().post(path, body).status() == 400
    }

    expect anonymous().post("/batches/2/remove", body).status() == 401
    expect coordinator().post("/batches/2/remove", body).status() == 403

    expect batch_list("status") == "confirmed ".repeat(5) + "in_transit"
    expect lines(tourism.get("/recovery"), "services", "service is_recoverable")
      == ["registry true", "clinic true", "hospital false", "visitors false"]
  })
}

test "an empty object is as good as no body, and a repeat can't name a bundle either" {
  with_server(() => {
    (_, _, embassy) = crowd_out_the_hospital()
    _ = give_up(embassy, 4, "tourism/photos")
    send([(6, "charts")])

    keyed = embassy.with_header("idempotency-key", "k")
    expect keyed.post("/batches/6/confirm", `{}`).status() == 204
    expect restoring("hospital") == "true true: charts 1 6"
    expect mark(embassy, 6, "confirm") == 204
    for client in [embassy, keyed] {
      expect client.post("/batches/6/confirm", `{"name":"health/charts"}`).status() == 400
    }
  })
}

// ## The whole server

fn compare_with_model(steps: [Step]) {
  with_server(() => {
    var plain = Model.start()
    for step in steps {
      plain.take_step(step)
      plain.compare()
    }

    plain.compare_manifests()
    plain.shrink_to_fit()
  })
}

test "the server agrees with a plain model" (steps: Steps) {
  set_time_limit(5m)

  // Whatever the steps did, all that's complete can still be sent.
  compare_with_model(steps + [:resize(9), :send(3)])
}

test "the model agrees when services compete, change ranks and are deleted" {
  compare_with_model([
    :put_bundle(:f, 4, [:c]),
    :put_service(:land, [:f, :a]),
    :resize(5),
    :move_service(:land, 0),
    :send(9),
    :move_service(:births, 0),
    :delete_service(:land),
    :mark(0, :cancel),
    :put_service(:land, [:e, :f]),
    :move_service(:births, 2),
    :put_service(:tax, [:a, :e, :f]),
    :resize(9),
    :send(9),
    :delete_service(:tax),
  ])
}

test "the model agrees when a sent bundle leads through several that are back at home" {
  compare_with_model([
    :mark(1, :cancel),
    :mark(2, :remove),
    :put_bundle(:c, 4, [:a]),
    :delete_bundle(:c),
    :put_bundle(:c, 0, []),
    :delete_service(:tax),
    :send(0),
  ])
}

test "the model agrees when references are added to bundles abroad and back at home" {
  compare_with_model([
    :add_references(:c, [:f]),
    :put_bundle(:f, 1, []),
    :add_references(:c, [:f, :c]),
    :add_references(:f, [:a]),
    :add_references(:b, [:e]),
    :mark(2, :remove),
    :add_references(:f, [:e]),
    :resize(9),
    :send(0),
  ])
}

test "the model agrees when editions pile up, are corrected, lost and erased" {
  compare_with_model([
    :mark(1, :confirm),
    :refresh(:c),
    :refresh(:b),
    :publish(:c, 1, [:a]),
    :put_bundle(:f, 1, []),
    :add_references(:e, [:f]),
    :refresh(:f),
    :refresh(:d),
    :erase_old(1),
    :mark(0, :remove),
    :delete_bundle(:a),
    :publish(:c, 0, []),
    :send(0),
    :erase(0, :a),
    :erase_old(0),
    :delete_bundle(:a),
    :put_bundle(:a, 2, [:b]),
    :refresh(:c),
  ])
}

test "the model agrees when deposits are given up, corrected, sent again and lost" {
  compare_with_model([
    :delete_service(:births),
    :give_up_current(:b),
    :give_up_current(:c),
    :add_references(:c, [:a]),
    :delete_bundle(:c),
    :put_bundle(:c, 0, [:c]),
    :send(9),
    :give_up(3, :c),
    :give_up_current(:c),
    :refresh(:c),

    // This opens the circle, so only an old copy leads back to the member that's given up.
    :publish(:b, 3, []),
    :give_up_current(:d),
    :give_up(3, :b),
    :mark(3, :remove),
    :give_up_current(:a),
    :publish(:a, 1, [:b]),
    :delete_bundle(:a),
    :put_bundle(:a, 2, [:d]),
    :send(9),
  ])
}

// A request to each route that writes, with the role that may make it. They succeed in this order.
const writes: List<(Str, Str, Str, Str)> = [
  ("coordinator", "POST", "/accounts", `{"name":"lands","role":"ministry"}`),
  ("coordinator", "POST", "/accounts/lands/token", ""),
  ("ministry", "PUT", "/bundles/health/new", `{"bytes":1,"refers_to":[]}`),
  ("ministry", "DELETE", "/bundles/health/new", ""),
  ("ministry", "POST", "/bundles/health/deaths/editions", `{"bytes":1,"refers_to":[]}`),
  ("coordinator", "PUT", "/ranking", `{"services":["pensions","registry"]}`),
  ("coordinator", "PUT", "/services/new", `{"needs":["health/people"]}`),
  ("coordinator", "DELETE", "/services/new", ""),
  ("coordinator", "PUT", "/capacity", `{"bytes":99}`),
  ("coordinator", "POST", "/batches", `{"target_bytes":1}`),
  ("coordinator", "POST", "/batches/1/cancel", ""),
  ("custodian", "POST", "/batches/2/confirm", ""),
  ("custodian", "POST", "/batches/2/erase", `{"name":"health/deaths"}`),
  ("custodian", "POST", "/batches/2/remove", ""),
]

test "each write is for one role, and every read needs a token" {
  with_server(() => {
    (health, embassy) = send_sample()
    roles = [("ministry", health), ("custodian", embassy), ("coordinator", coordinator())]
    for (allowed, method, path, body) in writes {
      expect anonymous().call(method, path, body).status() == 401
      for (role, client) in roles {
        status = client.call(method, path, body).status()
        expect if role == allowed { 200 <= status <= 204 } else { status == 403 }
      }
    }

    reads = "bundles bundles/health/people services plan batches batches/1 recovery recovery/registry stranded old-copies"
    for path in reads.words() {
      expect anonymous().get("/{path}").status() == 401
      expect roles.all(((_, client)) => client.get("/{path}").status() == 200)
    }
  })
}

fn client_for(role: Str, ministry: TestClient, custodian: TestClient) -> TestClient {
  match role {
    "ministry" => copy ministry
    "custodian" => copy custodian
    else => coordinator()
  }
}

fn stored_rows() -> List<List<Text?>> {
  test_db.rows("""
    select account::text from account union all select bundle::text from bundle
    union all select service::text from service union all select embassy::text from embassy
    union all select batch::text from batch union all select cargo::text from cargo
    union all select old_copy::text from old_copy union all select erasure::text from erasure
    order by 1
    """)
}

// What a caller might send in place of this body: another route's, its own with a field too many,
// or something that isn't one JSON object.
fn slips_for(body: Str) -> List<Text> {
  own = if body.is_empty() { `{}` } else { body }
  others = writes.map(write => copy write.3).filter(other => not other.is_empty() and other != own)
  extra = `{"bundle":null` + if body.is_empty() { `}` } else { ",{body[1..]}" }
  malformed: List<Text> = ["[]", "null", "0", `"health/births"`, "name=health/births", " ", `{`]
  others + malformed + [extra, "[{own}]", "{own}{own}"]
}

test "no POST or PUT acts on a body that says more than it reads, or something else" {
  nothing = each("", `{}`, ` { } `)
  with_server(() => {
    (health, embassy) = send_sample()
    for (role, method, path, body) in writes {
      client = client_for(role, health, embassy)
      if method != "DELETE" {
        before = stored_rows()
        for slip in slips_for(body) {
          expect client.call(method, path, slip).status() == 400
          expect client.call(method, path, slip, :form).status() == 400
        }

        expect stored_rows() == before
      }

      fair = if body.is_empty() { nothing } else { body }
      expect 200 <= client.call(method, path, fair).status() <= 204
    }
  })
}

test "every write waits for its turn, whoever makes it" {
  with_server(() => {
    (health, embassy) = send_sample()
    for (role, method, path, body) in writes {
      client = client_for(role, health, embassy)
      began = Clock.monotonic()
      _ = tasks.all(
        () => hold_the_turn(2s),
        () => {
          _ = tasks.sleep(500ms)
          expect client.get("/plan").status() == 200 and Clock.monotonic() - began < 1s
          expect 200 <= client.call(method, path, body).status() <= 204
          expect Clock.monotonic() - began >= 2s
        },
      )
    }
  })
}

test "no write is saved once its token has been replaced, wherever it was waiting" {
  is_body_slow = each(false, true)
  with_server(() => {
    _ = send_sample()
    _ = add_account("deputy", "coordinator")
    for (role, method, path, body) in writes {
      name = match role {
        "ministry" => "health"
        "custodian" => "embassy"
        else => "deputy"
      }

      // It's queued behind the replacement, or is overtaken by that while its body arrives.
      var stale = with_token(name, replace_token(name).text_at("token")), sent_at = 200ms
      if is_body_slow and not body.is_empty() {
        (stale, sent_at) = (stale.with_slow_body(600ms), 50ms)
      }

      (_, replaced, late) = tasks.all(
        () => hold_the_turn(300ms),
        () => after(100ms, () => replace_token(name)),
        () => after(sent_at, () => stale.call(method, path, body)),
      )
      expect late.status() == 401

      renewed = with_token(name, replaced.text_at("token"))
      expect 200 <= renewed.call(method, path, body).status() <= 204
    }
  })
}

fn set_up_ministry(name: Str) -> Customer {
  ministry = add_account(name, "ministry")
  for each in ["one", "two"] { _ = register(ministry, "{name}/{each}", 1, []) }
  _ = register(add_account("{name}-other", "ministry"), "{name}-other/one", 1, [])
  _ = register(ministry, "{name}/spare", 1, ["{name}/one", "{name}/two"])
  _ = publish(ministry, "{name}/spare", 1, ["{name}/one", "{name}/two"])
  _ = ministry.delete("/bundles/{name}/spare")

  // The ministries share the services that stay, since a ranking has to name them all.
  for service in ["registry", "tax", name] {
    _ = put_service(service, ["{name}/one", "{name}-other/one"])
  }

  _ = coordinator().delete("/services/{name}")
  _ = rank(["tax", "registry"])
  _ = set_capacity(10)
  _ = issue(1)
  _ = ministry.get("/batches?after={ministry.get("/batches?limit=1").text_at("next")}")

  embassy = add_account("{name}-embassy", "custodian")
  batch = ministry.get("/bundles/{name}/one").int_at("batch_id")
  _ = mark(embassy, batch, "confirm")
  _ = publish(ministry, "{name}/one", 1, [])
  _ = erase(embassy, batch, "{name}/one")
  Customer {
    people: [copy ministry],
    staff: [coordinator(), embassy],
    staff_only: ["/accounts/*", "/services/:name", "/ranking", "/capacity", "POST /batches/*"],
    never_changes: [
      ([copy ministry], "select * from bundle where ministry <> {name}"),
      ([copy ministry], "select * from service"),
      ([copy ministry], "select * from batch"),
      ([copy ministry], "select * from erasure"),
      ([copy ministry], "select * from embassy"),
      ([copy ministry], "select name, role, token_hash::text, issued_by from account"),
    ],
    never_sees: [([copy ministry], "select issued_by from account")],
  }
}

// This finds each route by itself, including any that's added later.
test "no route lets a ministry change more than its own bundles" {
  set_time_limit(5m)

  access_test.run(with_server, set_up_ministry, [:shared("/*")], read_rows: test_db.rows)
}
