// The states that tests start from. Each set-up begins with an empty database and issues all of its
// batches itself, and its comment lists them.
import json
import server/scenarios { TestClient }
import ./replies { manifest }
import ./steps {
  add_account, erase, issue, mark, publish, put_service, rank, register, set_capacity,
}

// ## Their parts

// The registry needs births (10 bytes) and deaths (20), which are a circle, and people (40), which
// births refers to.
fn add_registry(health: TestClient) {
  _ = register(health, "births", 10, ["deaths", "people"])
  _ = register(health, "deaths", 20, ["births"])
  _ = register(health, "people", 40, [])
  _ = put_service("registry", ["births"])
}

// Issues what the plan selects, which has to be just these batches, with these names in them.
pub fn send(batches: [(Int, Str)], target_bytes: Int = 200) {
  expect issue(target_bytes).json_at("batches") == json.encode(batches.map(((id, _)) => id))
  for (id, names) in batches { expect manifest(id) == names }
}

// Sends these batches, and confirms them.
pub fn deposit(embassy: TestClient, batches: [(Int, Str)], target_bytes: Int = 200) {
  send(batches, target_bytes)
  for (id, _) in batches { expect mark(embassy, id, "confirm") == 204 }
}

// ## The set-ups

// The registry, and then pensions, which need payments (15), which refers to people. There are no
// batches, and the capacity is 0. It returns the ministry of health.
pub fn add_sample() -> TestClient {
  health = add_account("health", "ministry")
  add_registry(health)
  _ = register(health, "payments", 15, ["people"])
  _ = put_service("pensions", ["payments"])
  health
}

// The registry and pensions, in a capacity of 85. It returns health and the custodian.
//   1  in transit  people (40)
//   2  in transit  births (10), deaths (20)
//   3  in transit  payments (15)
pub fn send_sample() -> (TestClient, TestClient) {
  health = add_sample()
  _ = set_capacity(85)
  _ = issue(1)
  (health, add_account("embassy", "custodian"))
}

// The registry alone, in a capacity of 100, as in README.md's first example. It returns health and
// the custodian.
//   1  confirmed  people (40)
//   2  confirmed  births (10), deaths (20)
pub fn deposit_registry() -> (TestClient, TestClient) {
  (health, embassy) = (add_account("health", "ministry"), add_account("embassy", "custodian"))
  add_registry(health)
  _ = set_capacity(100)
  deposit(embassy, [(1, "people"), (2, "births deaths")], target_bytes: 25)
  (health, embassy)
}

// Two editions of the registry, in a capacity of 200. It returns health and the custodian.
//   1  confirmed  people 1 (40), which is old
//   2  confirmed  births 1 (10), deaths 1 (20), which are old
//   3  confirmed  people 2 (45)
//   4  confirmed  births 2 (12), deaths 2 (20)
pub fn deposit_two_editions() -> (TestClient, TestClient) {
  (health, embassy) = (add_account("health", "ministry"), add_account("embassy", "custodian"))
  add_registry(health)
  _ = set_capacity(200)
  deposit(embassy, [(1, "people"), (2, "births deaths")], target_bytes: 25)

  _ = publish(health, "people", 45, [])
  _ = publish(health, "births", 12, ["deaths", "people"])
  deposit(embassy, [(3, "people"), (4, "births deaths")], target_bytes: 25)
  (health, embassy)
}

// README.md's examples, up to where photos are given up. The ranking is registry, clinic, hospital
// and visitors. The hospital needs charts (50), which are at home, and 10 of the 200 bytes are
// free. It returns health, tourism and the custodian.
//   1  confirmed  people 1 (40), which is erased
//   2  confirmed  births (10), deaths (20)
//   3  confirmed  people 2 (45)
//   4  confirmed  tourism/photos (100), tourism/places (5), for visitors
//   5  confirmed  patients (10), which refers to places, for the clinic
pub fn crowd_out_the_hospital() -> (TestClient, TestClient, TestClient) {
  (health, tourism) = (add_account("health", "ministry"), add_account("tourism", "ministry"))
  embassy = add_account("embassy", "custodian")
  add_registry(health)
  _ = set_capacity(115)
  deposit(embassy, [(1, "people"), (2, "births deaths")], target_bytes: 25)

  _ = publish(health, "people", 45, [])
  deposit(embassy, [(3, "people")])
  expect erase(embassy, 1, "people").status() == 204

  _ = set_capacity(200)
  _ = register(tourism, "tourism/photos", 100, [])
  _ = register(tourism, "tourism/places", 5, [])
  _ = put_service("visitors", ["tourism/photos", "tourism/places"])
  deposit(embassy, [(4, "tourism/photos tourism/places")])

  _ = register(health, "patients", 10, ["tourism/places"])
  _ = put_service("clinic", ["patients"])
  deposit(embassy, [(5, "patients")])

  _ = register(health, "charts", 50, [])
  _ = put_service("hospital", ["charts"])
  _ = rank(["registry", "clinic", "hospital", "visitors"])
  (health, tourism, embassy)
}
