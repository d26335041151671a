// The database refuses a write that breaks one of its rules, whatever sends it.
import sql
import tasks
import server/db { Db }
import server/scenarios { wait }
import server/test_db
import ../main { with_server }
import ./faulty_sql {
  double_as_old, point_at, record_erasure, try_resending, try_sql, try_status, try_superseding,
}
import ./replies { published }
import ./set_ups { add_sample, deposit, send_sample }
import ./steps { add_account, coordinator, give_up, mark, publish, set_capacity }

with main

// ## Sent bundles

test "the database itself refuses to change or resend a sent bundle" {
  with_server(() => {
    _ = send_sample()
    with db.Pool = db.new_pool(), Db = test_db.of_scene() {
      expect db.execute("update bundle set bytes = bytes") == 4
      expect db.execute("update bundle set bytes = 1") fails _
      expect db.execute("update bundle set refers_to = array[name]") fails _
      expect db.execute("update bundle set batch_id = 1") fails _
      expect db.execute("delete from bundle") fails _
      expect db.execute("insert into batch (id, service, bytes) values (4, 'extra', 1)") fails _
    }
  })
}

test "the database lets a sent bundle gain references, and change in no other way" {
  with_server(() => {
    (_, embassy) = send_sample()
    if each(false, true) { _ = mark(embassy, 2, "confirm") }

    refused: List<sql.Statement> = [
      "update bundle set refers_to = array['health/deaths'] where name = 'health/births'",
      "update bundle set refers_to = array['health/deaths', 'a/b', 'a/c'] where name = 'health/births'",
      "update bundle set refers_to = array[]::text[] where name = 'health/births'",
      "update bundle set refers_to = refers_to || refers_to where name = 'health/births'",
    ]
    for statement in refused {
      expect try_sql([statement]) == "sent_edition_only_gains_references"
    }

    expect try_sql(["update bundle set refers_to = refers_to || name, bytes = 1"])
      .contains("bundle_batch_id_fkey")
    expect try_sql(["update bundle set refers_to = refers_to || name"]) == "saved"
  })
}

test "the database has a bundle point at its batch until that ends, and at no other" {
  with_server(() => {
    _ = send_sample()
    expect try_sql([point_at(none, "payments")]) == "edition_stays_until_ended_or_erased"
    expect try_sql(["update batch set status = 'canceled' where id = 3"])
      == "batch_holds_its_copies"

    _ = mark(coordinator(), 3, "cancel")
    expect try_sql([point_at(3, "payments")]) == "batch_holds_its_copies"
    expect try_sql([point_at(1, "payments")]).contains("bundle_batch_id_fkey")
    expect try_sql(["delete from batch where id = 3"]).contains("cargo_batch_id_fkey")
  })
}

// ## The capacity

test "the database counts a batch against the capacity at its bundles' own sizes" {
  with_server(() => {
    _ = send_sample()
    _ = mark(coordinator(), 3, "cancel")
    _ = set_capacity(84)
    expect try_resending(batch_bytes: 15, cargo_bytes: 15).contains("More than that")
    expect try_resending(batch_bytes: 14, cargo_bytes: 15) == "batch_holds_its_copies"
    expect try_resending(batch_bytes: 14, cargo_bytes: 14).contains("bundle_batch_id_fkey")

    _ = set_capacity(86)
    expect try_resending(batch_bytes: 16, cargo_bytes: 15) == "batch_holds_its_copies"
    expect try_sql(["insert into batch (id, service, bytes) values (4, 'empty', 0)"])
      == "batch_holds_its_copies"
    expect try_resending(batch_bytes: 15, cargo_bytes: 15) == "saved"
  })
}

test "the database refuses an embassy that's put back with too little room" {
  with_server(() => {
    _ = send_sample()
    expect try_sql(["delete from embassy", "insert into embassy values (1, 84)"])
      .contains("More than that")
    expect try_sql(["delete from embassy", "insert into embassy values (1, 85)"]) == "saved"
  })
}

test "the database refuses one of a new batch and a lower capacity that take no turns" {
  with_server(() => {
    _ = send_sample()
    _ = mark(coordinator(), 3, "cancel")
    (sent, lowered) = simulate(
      only: [],
      () => tasks.all(
        () => try_resending(batch_bytes: 15, cargo_bytes: 15),
        () => try_sql(["update embassy set capacity_bytes = 84"]),
      ),
    )

    expect (if sent == "saved" { lowered } else { sent }).contains("More than that")
    expect sent == "saved" or lowered == "saved"
  })
}

// ## Batches and their manifests

test "the database lets a batch's status only advance, so an ended batch is final" {
  with_server(() => {
    _ = send_sample()
    expect try_status(1, "removed") == "batch_only_advances"
    expect try_status(1, "confirmed") == "saved"
    for status in ["in_transit", "canceled"] {
      expect try_status(1, status) == "batch_only_advances"
    }

    expect try_status(1, "removed") == "saved" and try_status(2, "canceled") == "saved"
    for status in ["in_transit", "confirmed", "canceled", "removed"] {
      for ended in [1, 2] { expect try_status(ended, status) == "batch_only_advances" }
    }
  })
}

test "the database keeps each batch and its manifest as they were issued" {
  with_server(() => {
    _ = send_sample()
    expect try_sql(["update batch set status = 'confirmed', service = 'other'"])
      == "batch_only_advances"

    _ = mark(coordinator(), 3, "cancel")
    expect try_sql(["update cargo set name = 'health/other' where batch_id = 3"])
      == "cargo_is_fixed"
    expect try_sql([
      "delete from cargo where batch_id = 3",
      "insert into cargo values (3, 'health/other', 15)",
    ]) == "cargo_is_kept"
    expect try_sql([
      "insert into batch (id, service, status, bytes) values (4, 'pensions', 'confirmed', 15)",
      "insert into cargo values (4, 'health/payments', 15)",
      "update bundle set batch_id = 4 where name = 'health/payments'",
    ]) == "batch_starts_in_transit"
  })
}

test "the database lets nothing join or leave a batch that's under way or abroad" {
  with_server(() => {
    (_, embassy) = send_sample()
    wait(1m)
    if each(false, true) { _ = mark(embassy, 3, "confirm") }

    added = try_sql([
      "insert into cargo values (3, 'health/stowaway', 0)",
      "insert into bundle values ('health/stowaway', 'health', 0, array[]::text[], 3)",
    ])
    rewritten = try_sql([
      "update bundle set batch_id = null where name = 'health/payments'",
      "update bundle set batch_id = 3, refers_to = array[]::text[] where name = 'health/payments'",
    ])
    expect "{added} {rewritten}" == "cargo_comes_with_its_batch edition_stays_until_ended_or_erased"
  })
}

// ## Old copies and erasures

test "the database has a new edition leave the sent one in its batch, unchanged" {
  with_server(() => {
    (_, embassy) = send_sample()
    if each(false, true) { _ = mark(embassy, 3, "confirm") }
    expect try_sql(["update bundle set edition = 2"]).contains("bundle_batch_id_fkey")
    expect try_sql([
      "insert into old_copy select name, 1, bytes, refers_to, batch_id, 3 from bundle",
    ]) == "batch_holds_its_copies"

    expect try_superseding(1) == "edition_stays_until_ended_or_erased"
    expect try_superseding(3) == "new_edition_starts_at_home"
    expect try_superseding(2) == "saved" and try_superseding(1) == "new_edition_starts_at_home"
    expect test_db.rows("select old_copy::text from old_copy")
      == [[`(health/payments,1,15,{health/people},3,3)`]]

    expect try_sql(["update old_copy set refers_to = refers_to || name"]) == "old_copy_is_fixed"
    expect try_sql(["delete from old_copy"]) == "batch_holds_its_copies"
    expect try_sql([
      "delete from old_copy",
      "insert into old_copy values ('health/payments', 1, 15, array[]::text[], 3, 3)",
    ]) == "old_copy_is_not_replaced"
    expect try_sql(["delete from bundle where edition = 2"]).contains("old_copy_name_fkey")
    expect set_capacity(84).status() == 409
  })
}

test "the database frees an old copy's space only once it's confirmed and erased for good" {
  with_server(() => {
    (_, embassy) = send_sample()
    erase: List<sql.Statement> = [
      "insert into erasure values (3, 'health/payments', 1, 15)",
      "delete from old_copy",
    ]
    _ = mark(embassy, 1, "confirm")
    expect try_sql(["insert into erasure values (1, 'health/people', 1, 40)"])
      == "erasure_takes_its_own_copy"

    _ = try_superseding(2)
    expect try_sql(erase) == "batch_holds_its_copies"
    expect try_status(3, "canceled") == "batch_holds_its_copies"

    _ = mark(embassy, 3, "confirm")
    expect try_sql(erase[..1]) == "erasure_takes_its_own_copy" and try_sql(erase) == "saved"
    expect try_sql(["update erasure set bytes = bytes"]) == "erasure_is_fixed"
    expect set_capacity(69).status() == 409 and set_capacity(70).status() == 204

    // Its space isn't freed a second time.
    expect mark(embassy, 3, "remove") == 204 and set_capacity(69).status() == 409
    expect try_sql(["delete from erasure"]) == "erasure_is_kept"
  })
}

test "the database lets a current edition be erased from a confirmed batch, and never put back" {
  with_server(() => {
    (_, embassy) = send_sample()
    erasing: List<sql.Statement> = [record_erasure(3, "payments"), point_at(none, "payments")]
    expect try_sql(erasing) == "batch_holds_its_copies"

    _ = mark(embassy, 3, "confirm")
    expect try_sql(erasing[1..]) == "edition_stays_until_ended_or_erased"
    expect try_sql(erasing) == "saved"
    expect try_sql([point_at(3, "payments")]) == "batch_holds_its_copies"
    expect set_capacity(69).status() == 409 and set_capacity(70).status() == 204
    expect mark(embassy, 3, "remove") == 204 and set_capacity(69).status() == 409
  })
}

test "the database lets no other copy go in place of the one that's erased" {
  with_server(() => {
    (health, embassy) = send_sample()
    _ = mark(embassy, 2, "confirm")
    expect try_sql([point_at(none, "deaths"), record_erasure(2, "births")])
      == "edition_stays_until_ended_or_erased"

    // Births is current the first time, and old the second.
    for name in ["deaths", "births"] {
      expect published(publish(health, name, 1, [])) == "2 []"
      expect try_sql([
        record_erasure(2, "births"),
        "delete from old_copy where name = 'health/deaths'",
      ]) == "erasure_takes_its_own_copy"
    }
  })
}

// Each of these keeps the number of copies in the batch, but not their size.
test "the database lets no copy be counted twice, or come back, in place of another" {
  with_server(() => {
    (health, embassy) = (add_sample(), add_account("embassy", "custodian"))
    _ = set_capacity(55)
    expect try_sql([
      "insert into batch (id, service, bytes) values (1, 'pensions', 55)",
      "insert into cargo values (1, 'health/payments', 15), (1, 'health/people', 40)",
      point_at(1, "payments"),
      double_as_old("payments"),
    ]) == "superseded_copy_is_older"

    deposit(embassy, [(1, "payments people")])
    _ = publish(health, "people", 40, [])
    expect try_sql(["delete from old_copy", double_as_old("payments")])
      == "superseded_copy_stays_until_ended_or_erased"

    expect give_up(embassy, 1, "payments").status() == 204
    expect try_sql(["delete from old_copy", point_at(1, "payments")])
      == "superseded_copy_stays_until_ended_or_erased"
  })
}
