import ./worlds { bundle, deposit }

fn correct(bundles: [NamedBundle], name: Text, refers_to: [Str]) -> Refusal? {
  refusal(Inventory { capacity: 0, bundles, services: [] }, name, refers_to.map(to => copy to))
}

test "a dropped reference is reported first, then an unregistered bundle, then a split circle" {
  bundles = [deposit("a", ["b"], 2), deposit("b", ["c"], 1), bundle("c", 1, [])]
  expect correct(bundles, "b", ["a", "x"]) == :drops_reference
  expect correct(bundles, "b", ["a", "c", "x"]) == :unregistered("x")
  expect correct(bundles, "b", ["a", "c"]) == :split_circle([1, 2])
  expect correct(bundles, "b", ["b", "c"]) is none
}

test "the unregistered bundle that's named is the first by name of those it leads to" {
  bundles = [deposit("a", [], 1), bundle("b", 1, ["w"]), bundle("c", 1, ["y", "x"])]
  expect correct(bundles, "a", ["c", "z"]) == :unregistered("x")
}

test "a circle may be wholly at home or wholly in one batch" {
  bundles = [
    deposit("a", ["b"], 1),
    deposit("b", ["c"], 1),
    bundle("c", 1, ["d"]),
    bundle("d", 1, []),
    bundle("e", 1, ["a"]),
  ]
  expect correct(bundles, "b", ["a", "c"]) is none and correct(bundles, "d", ["c"]) is none
  expect correct(bundles, "b", ["c", "e"]) == :split_circle([1])
  expect correct(bundles, "d", ["b"]) == :split_circle([1])
}

test "a bundle that nothing sent leads to can be changed freely" {
  expect correct([deposit("a", [], 1), bundle("b", 1, ["a"])], "b", ["x"]) is none
}
