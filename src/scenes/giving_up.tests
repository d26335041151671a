// Erasing a bundle's current edition, to make room for a higher service.
import sim { FaultKind }
import server/scenarios { wait }
import ../main { with_server }
import ./races { race }
import ./replies {
  column, conflict, lines, listed_old_copies, published, recovery_list, restoring, space_taken,
  standing_of, stranded_report, verdicts,
}
import ./set_ups { add_sample, crowd_out_the_hospital, deposit, deposit_registry, send }
import ./steps { add_account, coordinator, erase, give_up, mark, publish, register, set_capacity }

with main

test "a current edition is only erased by a custodian who says so" {
  with_server(() => {
    (_, tourism, embassy) = crowd_out_the_hospital()
    expect conflict(erase(embassy, 4, "tourism/photos")) == "not_old"

    body = `{"name":"tourism/photos","even_if_current":false}`
    expect conflict(embassy.post("/batches/4/erase", body)) == "not_old"
    for wrong in [`"yes"`, `"true"`, "1", "null"] {
      expect embassy.post("/batches/4/erase", body.replace("false", wrong)).status() == 400
    }

    for other in [coordinator(), tourism] {
      expect give_up(other, 4, "tourism/photos").status() == 403
    }

    for batch in [5, 6] {
      expect give_up(embassy, batch, "tourism/photos").status() == 404
    }

    expect space_taken() == (0, 190) and verdicts()[2] == "hospital no_room 50 10"
    expect column(embassy.get("/batches/4"), "bundles", "is_erased") == "false false"
  })
}

test "giving up a deposit makes room for a higher service, and the rest of its batch still serves" {
  with_server(() => {
    (_, _, embassy) = crowd_out_the_hospital()
    batch = embassy.get("/batches/4").json_at("batch")
    wait(1m)
    for _ in 0..2 { expect give_up(embassy, 4, "tourism/photos").status() == 204 }
    expect standing_of("tourism/photos") == "1 100 at_home"
    expect embassy.get("/batches/4").json_at("batch") == batch
    expect batch.contains(`"status":"confirmed","bytes":105,`)
    expect column(embassy.get("/batches/4"), "bundles", "is_erased") == "true false"

    expect verdicts()[2..] == ["hospital selected 50 110", "visitors no_room 100 60"]
    expect space_taken() == (0, 140)
    expect restoring("clinic") == "true true: patients 1 5, tourism/places 1 4"
    expect restoring("visitors") == "false false: "
    expect set_capacity(89).status() == 409 and set_capacity(90).status() == 204
  })
}

test "a bundle that was given up travels again, and a repeat leaves its new copy alone" {
  with_server(() => {
    (_, _, embassy) = crowd_out_the_hospital()
    _ = give_up(embassy, 4, "tourism/photos")
    _ = set_capacity(240)
    send([(6, "charts"), (7, "tourism/photos")])
    expect conflict(give_up(embassy, 7, "tourism/photos")) == "wrong_status"
    for batch in [6, 7] { _ = mark(embassy, batch, "confirm") }

    expect give_up(embassy, 4, "tourism/photos").status() == 204
    expect erase(embassy, 4, "tourism/photos").status() == 204
    expect standing_of("tourism/photos") == "1 100 confirmed" and space_taken() == (0, 240)
    expect embassy.get("/bundles/tourism/photos").int_at("batch_id") == 7
    expect lines(embassy.get("/batches/7"), "bundles", "name edition is_erased")
      == ["tourism/photos 1 false"]
  })
}

test "removing a batch whose bundles were given up frees nothing more, and spares their new copies" {
  with_server(() => {
    (health, _, embassy) = crowd_out_the_hospital()
    _ = give_up(embassy, 4, "tourism/photos")
    _ = set_capacity(240)
    deposit(embassy, [(6, "charts"), (7, "tourism/photos")])

    expect give_up(embassy, 4, "tourism/places").status() == 204
    expect recovery_list("is_recoverable") == "true false true false"
    expect stranded_report() == "patients 10 5 true | tourism/places 5 true"
    expect column(health.get("/stranded"), "stranded", "is_usable") == "false"

    deposit(embassy, [(8, "tourism/places")])
    expect health.get("/batches/8").text_at("batch.service") == "clinic"
    expect mark(embassy, 4, "remove") == 204 and space_taken() == (0, 240)
    expect recovery_list("is_current") == "true true true true"
    expect restoring("visitors") == "true true: tourism/photos 1 7, tourism/places 1 8"
    expect set_capacity(239).status() == 409
    expect conflict(give_up(embassy, 4, "tourism/places")) == "wrong_status"
  })
}

test "an old copy stands in for an edition that's given up, until it's given up too" {
  with_server(() => {
    (health, _, embassy) = crowd_out_the_hospital()
    _ = set_capacity(300)
    deposit(embassy, [(6, "charts")])
    _ = publish(health, "charts", 55, [])
    deposit(embassy, [(7, "charts")])
    expect listed_old_copies("name is_spare") == "charts true"

    expect give_up(embassy, 7, "charts").status() == 204
    expect standing_of("health/charts") == "2 55 at_home" and space_taken() == (50, 295)
    expect restoring("hospital") == "true false: charts 1 6"
    expect listed_old_copies("name edition is_spare") == "charts 1 false"

    expect give_up(embassy, 6, "charts").status() == 204
    expect space_taken() == (0, 245) and restoring("hospital") == "false false: "
    expect health.delete("/bundles/health/charts").status() == 204 and space_taken() == (0, 190)
    expect give_up(embassy, 7, "charts").status() == 204
    expect lines(health.get("/batches/7"), "bundles", "name edition is_erased")
      == ["health/charts 2 true"]
  })
}

test "a circle's member can't be given up, but what's beside it can, and so can its old copies" {
  with_server(() => {
    (health, embassy) = (add_sample(), add_account("embassy", "custodian"))
    _ = set_capacity(70)
    deposit(embassy, [(1, "births deaths people")])
    for name in ["births", "deaths"] {
      expect conflict(erase(embassy, 1, name)) == "not_old"
      expect conflict(give_up(embassy, 1, name)) == "split_circle 1."
    }

    expect restoring("registry") == "true true: births 1 1, deaths 1 1, people 1 1"
    expect give_up(embassy, 1, "people").status() == 204

    expect published(publish(health, "deaths", 20, ["births"])) == `2 ["health/births"]`
    for name in ["births", "deaths"] { expect give_up(embassy, 1, name).status() == 204 }
    expect set_capacity(0).status() == 204
  })
}

test "a bundle that's given up while a circle is closed through it never splits that circle" {
  with_server(() => {
    (health, embassy) = (add_sample(), add_account("embassy", "custodian"))
    _ = set_capacity(70)
    deposit(embassy, [(1, "births deaths people")])
    replies = race(
      () => give_up(embassy, 1, "people").status(),
      () => register(health, "people", 40, ["births"]).status(),
    )

    expect replies.sorted() == [204, 409]
    expect standing_of("health/people")
      == if replies[0] == 204 { "1 40 at_home" } else { "1 40 confirmed" }
  })
}

test "a bundle that's given up twice while it's published leaves no old copy, and frees its space once" {
  with_server(() => {
    (health, embassy) = deposit_registry()
    replies = race(
      () => publish(health, "people", 45, []).status(),
      () => give_up(embassy, 1, "people").status(),
      rivals: 2,
    )

    expect replies == [201, 204, 204] and standing_of("health/people") == "2 45 at_home"
    expect space_taken() == (0, 75) and restoring("registry") == "false false: "
    expect set_capacity(29).status() == 409 and set_capacity(30).status() == 204
  })
}

// `simulate` has only so long for each test, so two of them share the kinds of fault.
const network_faults: List<FaultKind> = [
  :lost_request,
  :lost_reply,
  :late_request,
  :silence,
  :cut_short,
]

fn give_up_despite(kinds: [FaultKind]) {
  with_server(() => {
    (_, embassy) = deposit_registry()
    _ = simulate(only: kinds, () => give_up(embassy, 1, "people"))
    is_erased = column(embassy.get("/batches/1"), "bundles", "is_erased") == "true"
    expect recovery_list("is_recoverable") == "{not is_erased}"

    expect give_up(embassy, 1, "people").status() == 204
    expect standing_of("health/people") == "1 40 at_home"
    expect set_capacity(29).status() == 409 and set_capacity(30).status() == 204
  })
}

test "after a lost request or reply, a deposit is wholly given up or not at all, and a retry succeeds" {
  set_time_limit(120s)
  give_up_despite(network_faults)
}

test "after a crash or another fault, a deposit is wholly given up or not at all, and a retry succeeds" {
  set_time_limit(120s)
  give_up_despite(FaultKind.all.filter(kind => not network_faults.has(kind)))
}
