import ./catalog { NamedBundle, NamedService }
import ./worlds { Small, World, bundle, closure, names_in, service }

fn plan_for(stock: Catalog) -> Selection {
  selection.select(stock, 1_000) else panic("it has room")
}

fn manifests(stock: Catalog, shipment: Shipment) -> List<List<Text>> {
  List.filled_by(
    shipment.batches.size,
    batch => names_in(stock, shipment.batch_of.map(own => own == batch)),
  )
}

// Writes the batches as in "a b | c".
fn packed(bundles: [NamedBundle], services: [NamedService], target_bytes: Int) -> Text {
  stock = Catalog.of(bundles, services)
  manifests(stock, pack(stock, plan_for(stock), target_bytes))
    .map(names => names.join(" "))
    .join(" | ")
}

test "a circle stays together whatever the target, and follows what it refers to" {
  bundles = [
    bundle("top", 1, ["a"]),
    bundle("a", 4, ["b"]),
    bundle("b", 4, ["a", "base"]),
    bundle("base", 1, []),
  ]
  services = [service("s", ["top"])]
  expect packed(bundles, services, 1) == "base | a b | top"
  expect packed(bundles, services, 9) == "a b base | top"
  expect packed(bundles, services, 10) == "a b base top"
}

test "higher services go first, and a shared bundle goes once" {
  bundles = [
    bundle("fish", 1, ["people"]),
    bundle("births", 1, ["people"]),
    bundle("people", 1, []),
    bundle("spare", 1, []),
  ]
  services = [service("registry", ["births"]), service("licences", ["fish"])]
  expect packed(bundles, services, 100) == "births people | fish"
}

test "the order holds through a bundle that's already abroad" {
  bundles = [
    bundle("top", 1, ["middle"]),
    bundle("middle", 1, ["base"], :confirmed),
    bundle("base", 1, []),
  ]
  expect packed(bundles, [service("s", ["top"])], 1) == "base | top"
}

test "the check refuses a split circle, a bundle that's left behind and one that isn't selected" {
  stock = Catalog.of([bundle("a", 1, ["b"]), bundle("b", 1, ["a"])], [])
  expect is_sound(stock, [true, true], [0, 0], [0, 0])
  expect not is_sound(stock, [true, true], [0, 1], [each(0, 1), each(0, 1)])
  expect not is_sound(stock, [true, true], [0, none], [0, 0])
  expect not is_sound(stock, [false, false], [0, 0], [0, 0])
}

fn is_circle(bundles: [NamedBundle], one: Text, other: Text) -> Bool {
  closure(bundles, [copy one]).has(other) and closure(bundles, [copy other]).has(one)
}

// A circle is sent and removed whole, so its bundles are always in one place.
fn with_whole_circles(bundles: [NamedBundle]) -> List<NamedBundle> {
  bundles.map(each => {
    first = bundles.first_where(other => is_circle(bundles, each.name, other.name))
      else panic("it has itself")
    NamedBundle { ..each, place: first.place }
  })
}

test "any selection can be packed, and only a lone bundle or circle is over the target" (
  world: World,
  target: Small,
) {
  bundles = with_whole_circles(world.bundles())
  stock = Catalog.of(bundles, world.services())
  chosen = plan_for(stock)
  shipment = pack(stock, chosen, target)
  expect shipment.batches.map(load => load.service).is_sorted()

  for batch, names in manifests(stock, shipment) {
    load = shipment.batches[batch]
    expect not names.is_empty()
    expect load.bytes == bundles.filter(each => names.has(each.name)).sum(each => each.bytes)
    expect load.bytes <= target or names.all(name => is_circle(bundles, names[0], name))
    expect names.all(
      name => names_in(stock, chosen.selected_for.map(by => by == load.service)).has(name)
    )
  }
}
