// Adding a forgotten reference to a bundle that has been sent, and the deposits that are stranded
// by that or by a lost batch.
import server/scenarios { TestClient }
import ../main { with_server }
import ./races { race }
import ./replies {
  conflict, manifest, planned, published, recovery_list, restoring, stranded_report,
}
import ./set_ups { deposit, deposit_registry, send_sample }
import ./steps {
  add_account, coordinator, erase, issue, mark, publish, put_service, register, set_capacity,
}

with main

// Registers places (5 bytes) at home, and has people refer to it.
fn add_places(health: TestClient) {
  _ = register(health, "places", 5, [])
  expect register(health, "people", 40, ["places"]).status() == 204
}

// Sends clinics and wards together, and then makes them a circle.
fn send_care(health: TestClient, as_batch: Int) {
  _ = register(health, "wards", 1, [])
  _ = register(health, "clinics", 1, ["wards"])
  _ = put_service("care", ["clinics"])
  expect issue(25).json_at("batches") == "[{as_batch}]" and manifest(as_batch) == "clinics wards"
  expect register(health, "wards", 1, ["clinics"]).status() == 204
}

// ## Forgotten references

test "a forgotten reference is followed at once, and leaves the batches as they are" {
  with_server(() => {
    (health, embassy) = deposit_registry()
    batches = health.get("/batches").body
    add_places(health)
    expect recovery_list("is_recoverable") == "false"
    expect recovery_list("confirmed") == "3" and recovery_list("lacking") == "1"
    expect health.get("/plan").int_at("selected_bytes") == 75
    expect health.get("/batches").body == batches and manifest(1) == "people"

    expect issue(25).json_at("batches") == "[3]" and manifest(3) == "places"
    expect recovery_list("is_recoverable") == "false"
    _ = mark(embassy, 3, "confirm")
    expect recovery_list("is_recoverable") == "true"
  })
}

test "a refused correction says why, and changes nothing" {
  with_server(() => {
    (health, embassy) = deposit_registry()
    add_places(health)
    _ = issue(25)
    _ = mark(embassy, 3, "confirm")
    expect conflict(register(health, "people", 40, [])) == "in_use"
    expect conflict(register(health, "people", 41, ["places"])) == "in_use"
    expect conflict(register(health, "people", 40, ["places", "births"])) == "split_circle 1, 2."

    _ = register(health, "maps", 1, ["charts"])
    expect conflict(register(health, "people", 41, ["places", "births", "maps"])) == "in_use"
    expect conflict(register(health, "people", 40, ["places", "births", "maps"]))
      == "unregistered health/charts."

    longest = "{"m".repeat(40)}/{"n".repeat(40)}"
    expect conflict(register(health, "people", 40, ["places", longest]))
      == "unregistered {longest}."

    _ = mark(embassy, 1, "remove")
    expect conflict(register(health, "people", 40, ["places", "births"])) == "split_circle 2."
    expect health.get("/bundles/health/people").json_at("refers_to") == `["health/places"]`
  })
}

test "a circle can be closed inside one batch, and travels whole from then on" {
  with_server(() => {
    (health, _) = deposit_registry()
    send_care(health, as_batch: 3)
    expect mark(coordinator(), 3, "cancel") == 204
    expect issue(1).json_at("batches") == "[4]" and manifest(4) == "clinics wards"
  })
}

test "a split circle's message names its lowest ten batches" {
  with_server(() => {
    health = add_account("health", "ministry")
    for n in 1..=12 { _ = register(health, "{n}", 1, ["{max(n - 1, 1)}"]) }
    _ = put_service("chain", ["12"])
    _ = set_capacity(12)
    _ = issue(1)
    expect conflict(register(health, "2", 1, ["1", "12"]))
      == "split_circle 2, 3, 4, 5, 6, 7, 8, 9, 10, 11."
  })
}

test "of two corrections at once that would split a circle between them, one is refused" {
  with_server(() => {
    (health, _) = send_sample()
    replies = race(
      () => register(health, "deaths", 20, ["births", "payments"]).status(),
      () => register(health, "payments", 15, ["deaths", "people"]).status(),
    )

    expect replies.sorted() == [204, 409]
  })
}

test "a mistaken reference is undone by a new edition, once that's confirmed and the old one erased" {
  with_server(() => {
    (health, tourism) = (add_account("health", "ministry"), add_account("tourism", "ministry"))
    embassy = add_account("embassy", "custodian")
    _ = set_capacity(100)
    _ = register(tourism, "tourism/places", 5, [])
    _ = put_service("visitors", ["tourism/places"])
    deposit(embassy, [(1, "tourism/places")])

    _ = register(health, "draft", 50, [])
    expect register(tourism, "tourism/places", 5, ["draft"]).status() == 204
    expect conflict(register(tourism, "tourism/places", 5, [])) == "in_use"

    expect published(publish(tourism, "tourism/places", 5, [])) == "2 []"
    expect restoring("visitors") == "false false: "
    deposit(embassy, [(2, "tourism/places")])
    expect restoring("visitors") == "true true: tourism/places 2 2"

    expect conflict(health.delete("/bundles/health/draft")) == "in_use"
    expect erase(embassy, 1, "tourism/places").status() == 204
    expect health.delete("/bundles/health/draft").status() == 204
  })
}

// ## Stranded deposits

test "a forgotten reference strands all that leads to it, until that's sent" {
  with_server(() => {
    (health, _) = deposit_registry()
    expect health.get("/stranded").body == `{"stranded":[],"missing":[]}`
    add_places(health)
    expect stranded_report()
      == "births 10 2 true, deaths 20 2 true, people 40 1 true | places 5 true"
    _ = issue(25)
    expect stranded_report() == " | "
  })
}

test "a lost batch strands what leads to it, and only a selected service repairs that" {
  with_server(() => {
    (health, embassy) = deposit_registry()
    add_places(health)
    _ = issue(25)
    _ = mark(embassy, 3, "confirm")
    send_care(health, as_batch: 4)

    _ = mark(embassy, 1, "remove")
    expect stranded_report() == "births 10 2 true, deaths 20 2 true | people 40 true"

    unplanned = "births 10 2 false, deaths 20 2 false | people 40 false"
    _ = set_capacity(76)
    expect planned("outcome") == "no_room selected" and stranded_report() == unplanned

    _ = coordinator().delete("/services/registry")
    _ = set_capacity(100)
    expect stranded_report() == unplanned and issue(25).json_at("batches") == "[]"

    _ = mark(embassy, 2, "remove")
    expect stranded_report() == " | "
  })
}
