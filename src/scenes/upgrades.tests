// The server starts on a database that an earlier build wrote, and runs the migrations that it
// lacks.
import sql
import ../database
import ../main { with_upgraded_server }
import ./faulty_sql { try_status }
import ./replies { column, recovery_list, space_taken }
import ./steps { add_account, coordinator, issue, mark, replace_token, set_capacity }

with main

test "a token from before issuers were recorded has none, until it's replaced" {
  rows: List<Sql> = ["insert into account values ('health', 'ministry', 'hash')"]
  with_upgraded_server(database.first_build, rows, () => {
    expect coordinator().get("/accounts").json_at("items")
      == `[{"name":"health","role":"ministry","issued_by":null}]`
    _ = replace_token("health")
    expect coordinator().get("/accounts").text_at("items.0.issued_by") == "ADMIN_TOKEN"
  })
}

test "the rules on batches are added to a database that's already in use" {
  rows: List<Sql> = [
    "insert into account values ('health', 'ministry', 'hash')",
    "update embassy set capacity_bytes = 5",
    "insert into service values ('registry', 1, array['health/people'])",
    "insert into batch values (1, 'registry', 'canceled', 4), (2, 'registry', 'confirmed', 5)",
    "insert into cargo values (1, 'health/gone', 1), (1, 'health/people', 3), (2, 'health/people', 5)",
    "insert into bundle values ('health/people', 'health', 5, array[]::text[], 2)",
  ]

  with_upgraded_server(database.first_build, rows, () => {
    expect recovery_list("is_recoverable") == "true"
    expect coordinator().get("/bundles/health/people").int_at("edition") == 1
    expect column(coordinator().get("/batches/1"), "bundles", "edition") == "1 1"
    expect try_status(1, "removed") == "batch_only_advances"
    expect mark(add_account("embassy", "custodian"), 2, "remove") == 204
    expect issue(1).json_at("batches") == "[3]"
  })
}

// The batches and bundles that README.md's walk-throughs leave.
const walked_through: Sql = """
  alter table batch disable trigger user; alter table cargo disable trigger user;
  alter table erasure disable trigger user; alter table bundle disable trigger user;
  insert into account values ('health', 'ministry', 'one'), ('tourism', 'ministry', 'two');
  update embassy set capacity_bytes = 200;
  insert into service values ('registry', 1, array['health/births']), ('hospital', 2, array['health/charts']);
  insert into batch values
    (1, 'registry', 'confirmed', 40), (2, 'registry', 'confirmed', 30), (3, 'registry', 'confirmed', 45),
    (4, 'visitors', 'confirmed', 105), (5, 'clinic', 'confirmed', 10), (6, 'hospital', 'in_transit', 50);
  insert into cargo values
    (1, 'health/people', 40, 1), (2, 'health/births', 10, 1), (2, 'health/deaths', 20, 1),
    (3, 'health/people', 45, 2), (4, 'tourism/photos', 100, 1), (4, 'tourism/places', 5, 1),
    (5, 'health/patients', 10, 1), (6, 'health/charts', 50, 1);
  insert into erasure values (1, 'health/people', 1, 40), (4, 'tourism/photos', 1, 100);
  insert into bundle values
    ('health/births', 'health', 10, array['health/deaths', 'health/people'], 2, 1),
    ('health/deaths', 'health', 20, array['health/births'], 2, 1),
    ('health/people', 'health', 45, array[]::text[], 3, 2),
    ('tourism/photos', 'tourism', 100, array[]::text[], null, 1),
    ('tourism/places', 'tourism', 5, array[]::text[], 4, 1),
    ('health/patients', 'health', 10, array['tourism/places'], 5, 1),
    ('health/charts', 'health', 50, array[]::text[], 6, 1);
  alter table batch enable trigger user; alter table cargo enable trigger user;
  alter table erasure enable trigger user; alter table bundle enable trigger user
  """

test "each copy is counted once in a database from before the capacity went by copies" {
  var rows: List<Sql> = [walked_through]
  if each(false, true) {
    rows.push("update bundle set edition = 2, batch_id = null, bytes = 999 where batch_id = 6")
  }

  with_upgraded_server(database.giving_up_build, rows, () => {
    expect space_taken().1 == 140 and recovery_list("is_recoverable") == "true false"
    expect column(coordinator().get("/batches/4"), "bundles", "is_erased") == "true false"
    expect set_capacity(139).status() == 409 and set_capacity(140).status() == 204

    embassy = add_account("embassy", "custodian")
    for batch in [1, 4] { expect mark(embassy, batch, "remove") == 204 }
    expect set_capacity(134).status() == 409 and set_capacity(135).status() == 204
  })
}
