import ./worlds { bundle, deposit }

fn renewed(bundles: [NamedBundle], name: Text, refers_to: List<Text>) -> Text {
  some(:renews(names)) = outcome(bundles, name, refers_to) else panic("it was refused")
  names.join(" ")
}

test "just the other sent bundles of the new circle are renewed" {
  bundles = [
    deposit("top", ["c"], 3),
    deposit("c", ["home"], 2),
    bundle("home", 1, ["b"]),
    deposit("b", ["a", "base"], 1),
    deposit("a", ["b"], 1),
    deposit("base", [], 1),
  ]
  expect renewed(bundles, "a", ["b"]) == "b" and renewed(bundles, "a", ["c"]) == "b c"
  expect renewed(bundles, "a", ["a", "base"]) == ""
  expect renewed(bundles, "home", ["top"]) == "c top"
}

test "only the new references have to lead to registered bundles" {
  bundles = [bundle("a", 1, ["w"]), bundle("b", 1, ["y", "x"])]
  expect outcome(bundles, "a", ["b", "z"]) == :unregistered("x")
  expect renewed(bundles, "a", ["a"]) == "" and outcome(bundles, "w", []) is none
}
