// Registering bundles and ranking services, and the plan that follows from them.
import tasks
import server/scenarios { anonymous }
import ../main { with_server }
import ./replies { column, planned }
import ./set_ups { add_sample }
import ./steps { add_account, coordinator, put_service, rank, register, set_capacity }

with main

// ## Bundles

test "a ministry registers, corrects and removes its bundles, which others can read" {
  with_server(() => {
    (health, lands) = (add_account("health", "ministry"), add_account("lands", "ministry"))
    expect register(health, "births", 5, []).status() == 204
    expect register(health, "births", 7, ["lands/maps", "people", "people"]).status() == 204
    expect register(lands, "lands/maps", 9, []).status() == 204

    births = lands.get("/bundles/health/births")
    expect births.int_at("bytes") == 7
    expect births.json_at("refers_to") == `["health/people","lands/maps"]`
    expect health.get("/bundles").int_at("items.size") == 2
    expect health.get("/bundles?ministry=lands").text_at("items.0.name") == "lands/maps"
    expect anonymous().get("/bundles").status() == 401

    expect health.delete("/bundles/health/births").status() == 204
    expect health.delete("/bundles/health/births").status() == 404
    expect health.get("/bundles/health/births").status() == 404
  })
}

test "nobody else changes a ministry's bundles" {
  with_server(() => {
    _ = register(add_account("health", "ministry"), "births", 5, [])
    embassy = add_account("embassy", "custodian")
    for other in [add_account("lands", "ministry"), copy embassy, coordinator()] {
      expect register(other, "births", 1, []).status() == 403
      expect other.delete("/bundles/health/births").status() == 403
    }

    expect register(embassy, "embassy/own", 1, []).status() == 403
  })
}

test "a bundle needs a size in range, and references that are names" {
  with_server(() => {
    health = add_account("health", "ministry")
    expect register(health, "a", -1, []).status() == 400
    expect register(health, "a", 100_000_000_000_001, []).status() == 400
    expect register(health, "a", 1, ["lands/"]).status() == 400
    expect register(health, "a", 1, List.filled(1_001, "b"[..])).status() == 400
    expect health.put("/bundles/health/a", `{"bytes":1}`).status() == 400
    expect health.get("/bundles").int_at("items.size") == 0
  })
}

// ## Services

fn ranked(field: Str) -> Text { column(coordinator().get("/services"), "services", field) }

test "a new service is ranked last, and a ranking names each service once" {
  with_server(() => {
    for name in ["tax", "births", "land"] { expect put_service(name, ["people"]).status() == 204 }
    expect put_service("tax", ["returns"]).status() == 204
    expect put_service("empty", []).status() == 400
    expect ranked("name") == "tax births land"
    expect ranked("needs.0") == "health/returns health/people health/people"

    expect rank(["land", "births"]).status() == 409
    expect rank(["land", "births", "births"]).status() == 409
    expect rank(["land", "births", "tax", "fish"]).status() == 409
    expect rank(["land", "births", "tax"]).status() == 204
    expect ranked("name") == "land births tax"

    expect coordinator().delete("/services/land").status() == 204
    expect coordinator().delete("/services/land").status() == 404
    expect ranked("name") == "births tax" and ranked("rank") == "1 2"
  })
}

test "services that are added at once each get a rank" {
  with_server(() => {
    expect tasks.map_index(3, at => put_service("s{at}", ["a"]).status()) == [204, 204, 204]
    expect ranked("rank") == "1 2 3"
  })
}

// ## Plans

test "the plan follows the capacity and the ranking" {
  with_server(() => {
    health = add_sample()
    expect planned("outcome") == "no_room no_room"

    expect set_capacity(85).status() == 204
    expect planned("outcome") == "selected selected"
    expect planned("needed_bytes") == "70 55" and planned("added_bytes") == "70 15"
    expect health.get("/plan").int_at("selected_bytes") == 85

    _ = set_capacity(84)
    expect planned("outcome") == "selected no_room" and planned("free_bytes") == "84 14"

    _ = rank(["pensions", "registry"])
    expect planned("service") == "pensions registry" and planned("outcome") == "selected no_room"
    expect column(health.get("/plan"), "bundles", "name") == "health/payments health/people"

    _ = register(health, "payments", 15, ["treasury/accounts"])
    expect planned("outcome") == "incomplete selected"
    expect set_capacity(-1).status() == 400 and set_capacity(1_000_000_000_000_001).status() == 400
  })
}
