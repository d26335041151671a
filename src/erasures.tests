import ./worlds { deposit }

test "only a bundle that shares a circle with another would split one" {
  bundles = [
    deposit("top", ["a"], 1),
    deposit("a", ["b"], 1),
    deposit("b", ["b", "c"], 1),
    deposit("c", ["a", "base", "own"], 1),
    deposit("base", [], 1),
    deposit("own", ["own"], 1),
  ]
  for name in ["a", "b", "c"] { expect would_split_a_circle(bundles, name) }
  for name in ["top", "base", "own"] { expect not would_split_a_circle(bundles, name) }
}
