import ./worlds { World, bundle, closure, names_in, service }

fn gathered(bundles: [NamedBundle], needs: [Str]) -> List<Text> {
  stock = Catalog.of(bundles, [service("s", needs)])
  names_in(stock, stock.gather(stock.services[0].needs))
}

test "an unregistered name gets one position, however many refer to it" {
  stock = Catalog.of(
    [bundle("a", 1, ["x", "b"], :confirmed), bundle("b", 2, ["x"])],
    [service("s", ["y", "x"])],
  )
  expect stock.bundles.map(each => "{each.name} {each.bytes} {each.place}")
    == ["a 1 confirmed", "b 2 at_home", "x 0 unregistered", "y 0 unregistered"]
  expect stock.bundles.map(each => copy each.refers_to) == [[2, 1], [2], [], []]
  expect stock.services[0].needs == [3, 2]
}

test "references are followed forward, through circles and to unregistered bundles" {
  bundles = [bundle("a", 1, ["b"]), bundle("b", 1, ["c", "b"]), bundle("c", 1, ["b", "x"])]
  expect gathered(bundles, ["a"]) == ["a", "b", "c", "x"]
  expect gathered(bundles, ["c", "c"]) == ["b", "c", "x"]
  expect gathered(bundles, ["y"]) == ["y"]
  expect gathered(bundles, []).is_empty()
}

test "a long chain is followed to its end" {
  chain = List.filled_by(5_000, at => bundle("{at}", 1, ["{at + 1}"]))
  expect gathered(chain, ["0"]).size == 5_001
}

test "gathering agrees with a plain search by name" (world: World) {
  stock = Catalog.of(world.bundles(), world.services())
  for at, each in world.services() {
    found = stock.gather(stock.services[at].needs)
    expect names_in(stock, found) == closure(world.bundles(), each.needs)
  }
}

test "searching backward agrees with a plain search from each bundle" (world: World) {
  stock = Catalog.of(world.bundles(), world.services())
  for at, goals in world.services() {
    expect stock.leading_to(stock.services[at].needs) == stock.bundles.map(
      from => closure(world.bundles(), [copy from.name]).any(name => goals.needs.has(name))
    )
  }
}
