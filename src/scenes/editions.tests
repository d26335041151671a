// Publishing new editions, and the old copies that they leave until those are erased.
import tasks
import server/scenarios { move_clock }
import ../main { with_server }
import ./races { race }
import ./replies {
  column, conflict, lines, listed_old_copies, planned, published, recovery_list, restoring,
  space_taken, standing_of, stranded_report, verdicts,
}
import ./set_ups { add_sample, deposit, deposit_registry, deposit_two_editions, send, send_sample }
import ./steps {
  add_account, coordinator, erase, issue, mark, publish, put_service, rank, register, set_capacity,
}

with main

test "an old copy keeps its space, its bundle and what it refers to, until its batch ends" {
  with_server(() => {
    (health, _) = send_sample()
    _ = publish(health, "payments", 9, [])
    expect space_taken() == (15, 85) and planned("outcome") == "selected no_room"
    _ = set_capacity(94)
    expect space_taken() == (15, 94) and planned("free_bytes") == "9 9"

    for batch in [1, 2] { _ = mark(coordinator(), batch, "cancel") }
    for name in ["payments", "people"] {
      expect conflict(health.delete("/bundles/health/{name}")) == "in_use"
    }

    expect mark(coordinator(), 3, "cancel") == 204 and space_taken() == (0, 79)
    for name in ["payments", "people"] {
      expect health.delete("/bundles/health/{name}").status() == 204
    }
  })
}

test "the old deposit protects a service while its new edition has no room" {
  with_server(() => {
    (health, _) = deposit_registry()
    expect published(publish(health, "people", 45, [])) == "2 []"
    expect lines(health.get("/recovery"), "services", "is_recoverable is_current confirmed lacking")
      == ["true false 2 1"]
    expect restoring("registry") == "true false: births 1 2, deaths 1 2, people 1 1"
    expect lines(health.get("/plan"), "services", "outcome added_bytes free_bytes")
      == ["no_room 45 30"]
    expect space_taken() == (40, 70) and set_capacity(69).status() == 409
    expect lines(health.get("/stranded"), "stranded", "name is_usable is_planned")
      == ["health/births true false", "health/deaths true false"]
    expect health.get("/old-copies").body
      == `{"copies":[{"name":"health/people","edition":1,"bytes":40,"batch_id":1,"is_spare":false}]}`
  })
}

test "a new edition with no room holds up a small repair, unless a service needs only that" {
  with_server(() => {
    (health, embassy) = (add_account("health", "ministry"), add_account("embassy", "custodian"))
    _ = set_capacity(100)
    for (name, bytes) in [("big", 60), ("small", 5), ("other", 40)] {
      _ = register(health, name, bytes, [])
    }

    _ = put_service("top", ["big", "small"])
    deposit(embassy, [(1, "big"), (2, "small")], target_bytes: 1)
    _ = put_service("low", ["other"])
    _ = publish(health, "big", 60, [])
    _ = mark(embassy, 2, "remove")
    expect verdicts() == ["top no_room 65 40", "low selected 40 40"]
    expect restoring("top") == "false false: " and stranded_report() == " | "

    _ = put_service("repair", ["small"])
    _ = rank(["repair", "top", "low"])
    deposit(embassy, [(3, "small")])
    expect restoring("top") == "true false: big 1 1, small 1 3"
  })
}

test "new editions take over once they can be used without the old ones" {
  with_server(() => {
    (health, embassy) = deposit_registry()
    _ = publish(health, "people", 45, [])
    _ = set_capacity(200)
    keyed = health.with_header("idempotency-key", "k")
    for _ in 0..2 {
      expect published(publish(keyed, "births", 12, ["deaths", "people"])) == `2 ["health/deaths"]`
    }

    send([(3, "people"), (4, "births deaths")], target_bytes: 25)
    expect health.get("/bundles/health/births").int_at("edition") == 2
    expect space_taken() == (70, 147)
    expect lines(health.get("/batches/3"), "bundles", "name edition") == ["health/people 2"]
    expect lines(health.get("/batches/4"), "bundles", "name edition")
      == ["health/births 2", "health/deaths 2"]

    _ = mark(embassy, 4, "confirm")
    expect restoring("registry") == "true false: births 1 2, deaths 1 2, people 1 1"
    expect listed_old_copies("name is_spare") == "births false, deaths false, people false"

    _ = mark(embassy, 3, "confirm")
    expect listed_old_copies("is_spare") == "true, true, true"
    expect restoring("registry") == "true true: births 2 4, deaths 2 4, people 2 3"
  })
}

test "erasing an old copy frees its space once, and leaves its batch as it was" {
  with_server(() => {
    (health, embassy) = deposit_two_editions()
    batch = health.get("/batches/1").json_at("batch")
    for _ in 0..2 {
      expect erase(embassy, 1, "people").status() == 204 and space_taken() == (30, 107)
    }

    expect health.get("/batches/1").json_at("batch") == batch
    expect health.get("/batches/1").json_at("bundles")
      == `[{"name":"health/people","edition":1,"bytes":40,"is_erased":true}]`
    expect conflict(erase(embassy, 3, "people")) == "not_old"
    expect erase(embassy, 1, "births").status() == 404
      and erase(embassy, 9, "people").status() == 404
    expect erase(health, 2, "births").status() == 403
    expect set_capacity(106).status() == 409 and set_capacity(107).status() == 204

    expect mark(embassy, 1, "remove") == 204 and space_taken() == (30, 107)
    expect conflict(erase(embassy, 1, "people")) == "wrong_status"
    expect erase(embassy, 1, "births").status() == 404
  })
}

test "a copy that's erased twice while its batch is removed frees its space once" {
  with_server(() => {
    (_, embassy) = deposit_two_editions()
    replies =
      race(() => mark(embassy, 2, "remove"), () => erase(embassy, 2, "births").status(), rivals: 2)

    expect replies[0] == 204 and replies[1..].all(status => status is 204 | 409)
    expect column(embassy.get("/batches/2"), "bundles", "is_erased")
      == "{replies[1..].has(204)} false"
    expect space_taken() == (40, 117) and set_capacity(116).status() == 409
  })
}

test "old copies stand in for new editions that are lost, until those are sent again" {
  with_server(() => {
    (_, embassy) = deposit_two_editions()
    _ = erase(embassy, 1, "people")
    for batch in [1, 4] { _ = mark(embassy, batch, "remove") }
    expect restoring("registry") == "true false: births 1 2, deaths 1 2, people 2 3"
    expect listed_old_copies("is_spare") == "false, false"

    deposit(embassy, [(5, "births deaths")], target_bytes: 25)
    expect restoring("registry") == "true true: births 2 5, deaths 2 5, people 2 3"
  })
}

test "a new circle renews another ministry's bundle, whose old copy protects it until it's erased" {
  with_server(() => {
    (health, embassy) = deposit_two_editions()
    _ = erase(embassy, 1, "people")
    for batch in [1, 4] { _ = mark(embassy, batch, "remove") }
    deposit(embassy, [(5, "births deaths")])

    lands = add_account("lands", "ministry")
    _ = register(lands, "lands/titles", 5, ["people"])
    _ = put_service("land", ["lands/titles"])
    deposit(embassy, [(6, "lands/titles")])

    expect published(publish(health, "people", 45, ["lands/titles"])) == `3 ["lands/titles"]`
    expect recovery_list("is_recoverable") == "true true"
      and recovery_list("is_current") == "false false"
    expect restoring("land") == "true false: people 2 3, lands/titles 1 6"
    expect space_taken() == (80, 162) and issue(25).json_at("batches") == "[7]"
    expect lines(health.get("/batches/7"), "bundles", "name edition")
      == ["health/people 3", "lands/titles 2"]

    expect conflict(publish(health, "people", 45, ["charts"])) == "unregistered health/charts."
    expect publish(health, "charts", 1, []).status() == 404
    expect published(publish(health, "people", 46, [])) == "4 []" and space_taken().0 == 125
    expect conflict(erase(embassy, 7, "people")) == "wrong_status"
    expect mark(coordinator(), 7, "cancel") == 204 and space_taken().0 == 80
    expect lands.get("/bundles/lands/titles").text_at("place") == "at_home"
    expect recovery_list("is_recoverable") == "true true"

    _ = coordinator().delete("/services/land")
    expect conflict(lands.delete("/bundles/lands/titles")) == "in_use"
    expect erase(embassy, 6, "lands/titles").status() == 204
    expect lands.delete("/bundles/lands/titles").status() == 204
    expect erase(embassy, 6, "lands/titles").status() == 204

    expect erase(embassy, 3, "people").status() == 204
    expect restoring("registry") == "false false: " and space_taken().0 == 30
    expect lines(health.get("/stranded"), "stranded", "name is_usable")
      == ["health/births false", "health/deaths false"]
  })
}

test "a bundle's old copies are listed by edition, and a later old one makes them spare" {
  with_server(() => {
    (health, embassy) = deposit_registry()
    for _ in 0..10 {
      _ = publish(health, "people", 1, [])
      _ = issue(1)
    }

    _ = mark(embassy, 4, "confirm")
    expect listed_old_copies("edition") == "1, 2, 3, 4, 5, 6, 7, 8, 9, 10"
    expect listed_old_copies("is_spare") == "true, true" + ", false".repeat(8)
  })
}

test "an edition of a bundle at home leaves no old copy, and a refused one changes nothing" {
  with_server(() => {
    health = add_sample()
    expect published(publish(health, "births", 11, ["deaths"])) == "2 []"
    expect register(health, "births", 12, ["deaths"]).status() == 204 and space_taken() == (0, 0)

    expect conflict(publish(health, "births", 1, ["charts"])) == "unregistered health/charts."
    expect publish(health, "charts", 1, ["maps"]).status() == 404
    expect publish(health, "births", -1, []).status() == 400
    expect publish(add_account("lands", "ministry"), "births", 1, []).status() == 403
    expect lines(health.get("/bundles"), "items", "edition bytes")[..2] == ["2 12", "1 20"]
  })
}

test "a repeat under the same key publishes nothing for a day, and then publishes again" {
  with_server(() => {
    health = add_account("health", "ministry")
    _ = register(health, "people", 40, [])
    keyed = health.with_header("idempotency-key", "k")
    expect published(publish(keyed, "people", 40, [])) == "2 []"

    move_clock(23h)
    expect published(publish(keyed, "people", 40, [])) == "2 []"
    expect standing_of("health/people") == "2 40 at_home"

    move_clock(2h)
    expect published(publish(keyed, "people", 40, [])) == "3 []"
  })
}

test "editions that are published at once each get a number, and leave one old copy of each" {
  with_server(() => {
    (health, _) = deposit_registry()
    replies = tasks.map_index(3, _ => published(publish(health, "deaths", 20, ["births"])))
    expect replies.sorted() == [`2 ["health/births"]`, "3 []", "4 []"]
    expect space_taken() == (30, 100)
  })
}

test "a bundle that's published while its batch is canceled leaves no old copy" {
  with_server(() => {
    (health, _) = send_sample()
    replies =
      race(() => mark(coordinator(), 1, "cancel"), () => publish(health, "people", 39, []).status())

    expect replies == [204, 201] and space_taken() == (0, 84)
  })
}

test "after a crash or a lost reply, a retry names the renewed bundles, and publishes nothing twice" {
  set_time_limit(120s)
  with_server(() => {
    client = send_sample().0.with_header("idempotency-key", "k")
    _ = simulate(() => publish(client, "deaths", 21, ["births"]))
    expect published(publish(client, "deaths", 21, ["births"])) == `2 ["health/births"]`
    expect column(coordinator().get("/bundles"), "items", "edition") == "2 2 1 1"
  })
}
