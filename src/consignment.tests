import ./worlds { bundle, service }

test "batches are numbered on from the last, each with its service and the size of its cargo" {
  now = Inventory {
    capacity: 15,
    bundles: [
      NamedBundle { ..bundle("fish", 1, ["people"]), edition: 3 },
      bundle("births", 2, ["deaths", "people"]),
      bundle("deaths", 4, ["births"]),
      bundle("people", 8, [], :confirmed),
    ],
    services: [service("registry", ["births"]), service("licences", ["fish"])],
  }

  new = Consignment.of(now, target_bytes: 1, first_id: 7)
  expect new.batches.map(batch => "{batch.id} {batch.service} {batch.bytes}")
    == ["7 registry 6", "8 licences 1"]
  expect new.cargo.map(item => "{item.batch_id} {item.name}") == ["8 fish", "7 births", "7 deaths"]
  expect new.cargo.map(item => item.edition) == [3, 1, 1]
}
