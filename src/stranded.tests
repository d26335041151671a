import ./worlds { Small, World, bundle, closure, copy_of, deposit, service }

test "a deposit is only planned if all that it lacks is, even beyond another deposit" {
  found = report(Inventory {
    capacity: 9,
    bundles: [
      deposit("top", ["middle", "other"], 3),
      deposit("middle", ["base"], 2),
      deposit("whole", [], 1),
      bundle("other", 1, ["whole"]),
      bundle("base", 1, []),
      bundle("spare", 1, ["top"]),
    ],
    services: [service("s", ["base"])],
  })

  expect found.stranded.map(item => "{item.name} {item.batch_id} {item.is_planned}")
    == ["middle 2 true", "top 3 false"]
  expect found.missing.map(item => "{item.name} {item.is_planned}") == ["base true", "other false"]
}

test "a stranded deposit is usable if an old copy serves it, but not because its own old copy is" {
  found = report(Inventory {
    capacity: 9,
    bundles: [
      bundle("base", 1, []),
      deposit("early", ["base"], 2),
      deposit("late", ["base"], 4),
      bundle("moving", 1, ["base"], :in_transit),
    ],
    services: [],
    old_copies: [
      copy_of("base", 1, [], 1, serves_until: 2),
      copy_of("late", 1, [], 2, serves_until: 2),
    ],
  })

  expect found.stranded.map(item => "{item.name} {item.is_usable}")
    == ["early true", "late false", "moving false"]
}

test "the report agrees with a plain search from each deposit" (world: World, spare: Small) {
  bundles = world.bundles()
  sent = bundles.filter(each => each.place.is_sent)
  at_home = bundles.filter(each => each.place is :at_home)
  now = Inventory {
    capacity: sent.sum(each => each.bytes) + spare,
    bundles: bundles.reversed(),
    services: world.services(),
  }

  (stock, chosen) = now.plan()
  selected = worlds.names_in(stock, chosen.is_selected)

  stranded = sent.filter_map(each => {
    lacks = at_home.filter(other => closure(bundles, [copy each.name]).has(other.name))
    if lacks.is_empty() { return none }
    is_planned = lacks.all(other => selected.has(other.name))
    some(Stranded { name: each.name, bytes: each.bytes, batch_id: 1, is_planned, is_usable: false })
  })

  missing = at_home
    .filter(each => closure(bundles, sent.map(from => copy from.name)).has(each.name))
    .map(each => Missing {
      name: each.name,
      bytes: each.bytes,
      is_planned: selected.has(each.name),
    })

  expect report(now) == Report { stranded, missing }
}
