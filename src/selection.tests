import ./catalog { NamedBundle, NamedService }
import ./worlds { World, bundle, closure, names_in, service }

fn outcomes(bundles: [NamedBundle], services: [NamedService], capacity: Capacity) -> List<Outcome> {
  chosen = select(Catalog.of(bundles, services), capacity) else panic("too much was sent")
  chosen.verdicts.map(verdict => verdict.outcome)
}

test "a shared bundle is counted once, and an exact fit is a fit" {
  bundles = [
    bundle("people", 60, []),
    bundle("births", 20, ["people"]),
    bundle("land", 20, ["people"]),
  ]
  services = [service("registry", ["births", "people"]), service("titles", ["land"])]
  expect outcomes(bundles, services, 100) == [:selected, :selected]
  expect outcomes(bundles, services, 99) == [:selected, :no_room]
  expect outcomes(bundles, services, 79) == [:no_room, :no_room]
}

test "a service that's too large or incomplete leaves its space to lower ones" {
  bundles = [bundle("maps", 11, []), bundle("tax", 1, ["lost"]), bundle("births", 10, [])]
  services = [service("a", ["maps"]), service("b", ["tax"]), service("c", ["births"])]
  expect outcomes(bundles, services, 10) == [:no_room, :incomplete, :selected]
}

test "what was sent keeps its space, even from a higher service" {
  bundles = [bundle("births", 6, []), bundle("fish", 5, [], each(:in_transit, :confirmed))]
  services = [service("registry", ["births"]), service("licences", ["fish"])]
  expect outcomes(bundles, services, 10) == [:no_room, :selected]
  expect select(Catalog.of(bundles, services), 4) is none
}

test "with no space, only empty bundles are selected" {
  bundles = [bundle("blank", 0, []), bundle("note", 1, [])]
  expect outcomes(bundles, [service("a", ["note"]), service("b", ["blank"])], 0)
    == [:no_room, :selected]
  expect outcomes([], [], 0).is_empty()
}

type Room = Int where 0 <= it <= 20

fn size_of(bundles: [NamedBundle], names: [Text]) -> Int {
  bundles.filter(each => names.has(each.name)).sum(each => each.bytes)
}

test "the selection agrees with a plain one by name" (world: World, room: Room) {
  bundles = world.bundles()
  var kept = bundles.filter(each => each.place is not :at_home).map(each => copy each.name)
  capacity = size_of(bundles, kept) + room
  stock = Catalog.of(bundles, world.services())
  chosen = select(stock, capacity) else panic("what was sent fits")

  for turn, each in world.services() {
    needed = closure(bundles, each.needs)
    free_bytes = capacity - size_of(bundles, kept)
    added = needed.filter(name => not kept.has(name))
    added_bytes = size_of(bundles, added)
    is_complete = needed.all(name => bundles.any(known => known.name == name))
    outcome: Outcome = if not is_complete {
      :incomplete
    } else if added_bytes > free_bytes {
      :no_room
    } else {
      :selected
    }

    needed_bytes = size_of(bundles, needed)
    expect chosen.verdicts[turn]
      == Verdict { service: each.name, outcome, needed_bytes, added_bytes, free_bytes }

    credited = names_in(stock, chosen.selected_for.map(by => by == turn))
    expect credited == if outcome is :selected { copy added } else { [] }
    kept.extend(credited)
  }

  expect names_in(stock, chosen.is_selected) == kept.sorted()
  expect chosen.bytes == size_of(bundles, kept)
}
