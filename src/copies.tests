import ./worlds { History, copy_of, service, usable_among }

fn usable_names(copies: [BundleCopy]) -> Text {
  usable(copies).map(each => "{each.name}{each.edition}").join(" ")
}

test "an old copy serves the batches that were issued before it became old" {
  copies = [
    copy_of("a", 1, [], 1, serves_until: 2),
    copy_of("b", 1, ["a"], 2),
    copy_of("c", 1, ["a"], 3),
  ]
  expect usable_names(copies) == "a1 b1"
  expect usable_names(copies + [copy_of("a", 2, [], 4)]) == "a1 b1 c1 a2"
  expect usable_names(copies + [copy_of("a", 2, ["lost"], 4)]) == "a1 b1"
}

test "a circle serves itself, unless any of it lacks something" {
  circle = [copy_of("a", 1, ["a", "b"], 2), copy_of("b", 1, ["a", "base"], 2)]
  base = copy_of("base", 1, [], 1)
  expect usable_names(circle + [base]) == "a1 b1 base1"
  expect usable_names(circle + [BundleCopy { ..base, place: :in_transit }]) == ""
  expect usable_names(circle) == "" and usable_names([]) == ""
}

test "the usable copies agree with a plain search" (history: History) {
  copies = if each(false, true) { history.copies() } else { history.copies().reversed() }
  expect usable(copies) == usable_among(copies)
}

test "a service is restored by the references of the copies that it's restored from" {
  copies = [
    copy_of("first", 1, [], 1),
    copy_of("second", 1, [], 1),
    copy_of("a", 1, ["first"], 1, serves_until: 1),
    copy_of("a", 2, ["second"], 2, serves_until: 2),
    copy_of("a", 3, ["lost"], 3),
  ]
  expect to_restore(copies, service("s", ["a"])) == [copies[1], copies[3]]
  expect to_restore(copies, service("s", ["a", "lost"])) is none
}

test "a loss passes through every edition of a bundle, and all that each one serves" {
  count = 5_000
  var copies = List<BundleCopy>()
  for n in 1..=count {
    copies.push(copy_of("register", n, ["{n + 1}"], n, serves_until: n))
    copies.push(copy_of("{n}", 1, ["register"], n))
  }

  expect usable(copies).is_empty()
  expect usable(copies + [copy_of("{count + 1}", 1, [], 1)]).size == 2 * count + 1
}
