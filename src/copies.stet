// The copies that are in transit or abroad, old or current, and which of them can be used.
import sql { Row }
import ./by_name
import ./catalog { BundleBytes, Catalog, NamedBundle, NamedService, Place }

pub data BundleCopy is Row {
  name: Text,
  edition: Int,
  bytes: BundleBytes,
  place: Place,
  batch_id: Int,
  refers_to: List<Text>,
  serves_until: Int?,  // the last batch issued before it became old, or none while it's current
}

// Newer records may mention entries that an old copy lacks.
fn BundleCopy.last_served(self) -> Int { @serves_until else Int.max_value() }

// ## Which are usable

// For each bundle's name, the positions of some copies.
type Index = Map<Text, List<Size>>

// Copies in a circle may serve each other, so this begins with all that are confirmed, and rules
// out each that lacks something. Its lists are sorted and only shrink, so a bundle with many
// editions and many referrers costs their sum, and not their product.
pub fn usable(take copies: List<BundleCopy>) -> List<BundleCopy> {
  claim every one: BundleCopy { result.has(one) == is_usable(copies, one) }

  var is_left = copies.map(each => each.place is :confirmed)
  var editions = index_editions(copies), referrers = index_referrers(copies)
  var unchecked = referrers.keys()
  proof usable_ones_are_served(copies)
  while unchecked.pop() is some(name) {
    // No usable copy is ruled out, and once nothing is left to check, the rest stand alone.
    invariant keeps_the_usable(copies, is_left) and is_checking(copies, is_left, unchecked)
    invariant has_editions(copies, is_left, editions) and has_referrers(copies, is_left, referrers)

    last_served = last_served_by(copies, is_left, edit editions, name)
    unserved = take_unserved(copies, last_served, edit referrers, name)
    prove every at in unserved { not is_served(copies, is_left, copies[at], name) }
    prove every at in unserved { not is_usable(copies, copies[at]) }
    prove every at, each in copies {
      if is_left[at] and not unserved.has(at) and each.refers_to.has(name) {
        is_served(copies, is_left, each, name)
      }
    }

    rule_out(copies, unserved, edit is_left, edit unchecked)
  }

  found = picked(copies, is_left)
  proof finds_the_usable(old copies, is_left, found)
  found
}

fn rule_out(
  copies: [BundleCopy],
  unserved: [Size],
  edit is_left: List<Bool>,
  edit unchecked: List<Text>,
) {
  proved require is_left.size == copies.size and catalog.are_below(unserved, copies.size)
  claim is_left.size == copies.size and every name in old unchecked { unchecked.has(name) }
  claim every at, each in copies {
    is_left[at] == ((old is_left)[at] and not unserved.has(at))
      and if is_left[at] != (old is_left)[at] { unchecked.has(each.name) }
  }

  for at in unserved {
    if is_left[at] {
      is_left[at] = false
      unchecked.push(copies[at].name)
    }
  }
}

fn picked(take copies: List<BundleCopy>, set: [Bool]) -> List<BundleCopy> {
  proved require set.size >= copies.size
  claim every one: BundleCopy {
    result.has(one) == any at, each in copies { set[at] and each == one }
  }

  var found = List<BundleCopy>()
  for at, each in take copies {
    if set[at] { found.push(each) }
  }

  found
}

// Each bundle's copies, with the one that serves the most last.
fn index_editions(copies: [BundleCopy]) -> Index {
  claim lists_editions(copies, result)
  claim every at, each in copies { is_under(result, each.name, at) }

  var index = Index()
  for at, each in copies {
    invariant every name: Text {
      every other: Size {
        is_under(index, name, other) == (other < at and copies[other].name == name)
      }
    }

    add_under(edit index, each.name, at)
  }

  sort_each(edit index, copies.map(each => each.last_served()))
  index
}

// The copies that refer to each bundle, with the latest batch's last.
fn index_referrers(copies: [BundleCopy]) -> Index {
  claim lists_referrers(copies, result)
  claim every at, each in copies {
    every to in each.refers_to { is_under(result, to, at) }
  }

  var index = Index()
  for at, each in copies {
    for done, to in each.refers_to {
      invariant every name: Text {
        every other: Size {
          is_under(index, name, other)
            == ((other < at and copies[other].refers_to.has(name))
              or (other == at and each.refers_to[..done].has(name)))
        }
      }

      add_under(edit index, to, at)
    }
  }

  sort_each(edit index, copies.map(each => each.batch_id))
  index
}

fn add_under(edit index: Index, name: Text, at: Size) {
  claim every key: Text {
    every other: Size {
      is_under(index, key, other)
        == (is_under(old index, key, other) or (key == name and other == at))
    }
  }

  index.get_or_insert(name, []).push(at)
}

fn sort_each(edit index: Index, keys: [Int]) {
  proved require every name: Text {
    every at: Size {
      if is_under(index, name, at) { at < keys.size }
    }
  }

  claim has_the_same(index, old index)
  claim every _, positions in index { is_sorted_by(positions, keys) }

  names = index.keys()
  for done, name in names {
    invariant has_the_same(index, old index)
    invariant every other, positions in index {
      names[done..].has(other) or is_sorted_by(positions, keys)
    }

    index[name].sort_by_int(at => keys[at])
  }
}

// The last batch that a bundle's remaining copies serve, or none if it has none left.
fn last_served_by(copies: [BundleCopy], is_left: [Bool], edit index: Index, name: Text) -> Int? {
  proved require has_editions(copies, is_left, index)
  claim has_editions(copies, is_left, index)
  claim every at, each in copies {
    if is_left[at] and each.name == name { result is some(last) and each.last_served() <= last }
  }

  claim if result is some(last) {
    any at, each in copies {
      is_left[at] and each.name == name and each.last_served() == last
    }
  }

  edit editions = index.get(name) else return none
  while editions.last() is some(at) {
    if is_left[at] { return copies[at].last_served() }
    _ = editions.pop()
  }

  none
}

// Removes and returns the copies that refer to a bundle from a batch after `last_served`.
fn take_unserved(
  copies: [BundleCopy],
  last_served: Int?,
  edit index: Index,
  name: Text,
) -> List<Size> {
  proved require lists_referrers(copies, index)
  claim lists_referrers(copies, index)
  claim every at in result {
    at < copies.size and copies[at].refers_to.has(name) and not is_within(copies[at], last_served)
  }

  claim every at, each in copies {
    every to in each.refers_to {
      if is_under(old index, to, at) and not result.has(at) {
        is_under(index, to, at) and if to == name { is_within(each, last_served) }
      }
    }
  }

  edit referrers = index.get(name) else return []
  var unserved = List<Size>()
  spec before = referrers
  while referrers.last() is some(at) {
    invariant every was in before { referrers.has(was) or unserved.has(was) }

    if last_served is some(last) and copies[at].batch_id <= last { break }
    unserved.push(at)
    _ = referrers.pop()
  }

  unserved
}

// Each bundle's highest edition among these copies.
fn newest_editions(copies: [BundleCopy]) -> Map<Text, Int> {
  claim every each in copies {
    result.get(each.name) is some(newest) and each.edition <= newest
  }

  claim every name, newest in result {
    any each in copies { each.name == name and each.edition == newest }
  }

  var editions = Map<Text, Int>()
  for each in copies {
    editions[each.name] = max(each.edition, editions.get(each.name) else each.edition)
  }

  editions
}

// The newest usable edition of each bundle that has one.
pub fn usable_editions(take copies: List<BundleCopy>) -> Map<Text, Int> {
  claim every name: Text { result.has(name) == has_usable(copies, name) }
  claim every one: BundleCopy {
    is_spare(copies, one) == (result.get(one.name) is some(newest) and newest > one.edition)
  }

  newest_editions(usable(copies))
}

// The bundles whose current copies are usable.
pub fn usable_now(take copies: List<BundleCopy>) -> Set<Text> {
  claim every name: Text { result.has(name) == is_usable_now(copies, name) }

  current_names(usable(copies))
}

fn current_names(copies: [BundleCopy]) -> Set<Text> {
  claim every name: Text {
    result.has(name) == any each in copies { each.name == name and each.serves_until is none }
  }

  var names = Set<Text>()
  for each in copies {
    if each.serves_until is none { names.add(each.name) }
  }

  names
}

// ## Restoring a service

// The newest usable copy of each need, and likewise of what those refer to, at any depth. It's none
// if a need has no usable copy.
pub fn to_restore(take copies: List<BundleCopy>, service: NamedService) -> List<BundleCopy>? {
  claim (result is not none) == is_recoverable(copies, service.needs)
  claim if result is some(found) {
    every one: BundleCopy {
      found.has(one) == is_needed(newest_usable(copies), service.needs, one)
    }
  }

  // They have every need, are wholly confirmed, and serve everything that they refer to.
  claim if result is some(found) and are_in_order(copies) {
    has_each(found, service.needs) and stand_alone(found)
  }

  newest = newest_usable(copies)
  prove if are_in_order(old copies) { stand_alone(newest) } by {
    newest_stand_alone(old copies, newest)
  }

  needed_by(newest, service)
}

fn needed_by(take group: List<BundleCopy>, service: NamedService) -> List<BundleCopy>? {
  claim (result is not none) == has_each(group, service.needs)
  claim if result is some(found) and stand_alone(group) {
    has_each(found, service.needs) and stand_alone(found)
  }

  claim if result is some(found) {
    every one: BundleCopy { found.has(one) == is_needed(group, service.needs, one) }
  }

  bundles = group.map(each => each.as_bundle())
  stock = Catalog.of(bundles, [service])
  needs = stock.services[0].needs
  if needs.any(at => at >= group.size) { return none }

  proof by_name.needs_agree(stock, bundles, needs, service.needs)
  is_found = stock.gather(needs)
  found = picked(group, is_found)
  proof needed_stand_alone(old group, service.needs, found)
  found
}

pub fn newest_usable(take copies: List<BundleCopy>) -> List<BundleCopy> {
  claim every one: BundleCopy {
    result.has(one) == (is_usable(copies, one) and not is_spare(copies, one))
  }

  claim every each in copies {
    if is_usable(copies, each) {
      any one in result { one.name == each.name }
    }
  }

  proof usable_ones_are_served(copies)
  var found = usable(copies)
  editions = newest_editions(found)
  found.retain(each => editions.get(each.name) == each.edition)
  found
}

fn BundleCopy.as_bundle(self) -> NamedBundle {
  NamedBundle {
    name: @name,
    edition: @edition,
    bytes: @bytes,
    place: @place,
    batch_id: @batch_id,
    refers_to: @refers_to,
  }
}

// ## The claims' terms

pub spec fn serves(one: BundleCopy, referrer: BundleCopy) -> Bool {
  if one.serves_until is some(last) { referrer.batch_id <= last } else { true }
}

// Whether these copies are wholly confirmed, and serve everything that they refer to.
pub spec fn stand_alone(group: [BundleCopy]) -> Bool {
  every each in group {
    each.place is :confirmed and every to in each.refers_to {
      any other in group { other.name == to and serves(other, each) }
    }
  }
}

pub spec data Group { members: List<BundleCopy> }

// A copy is usable if it's one of some that stand alone, which lets a circle serve itself.
pub spec fn is_usable(copies: [BundleCopy], one: BundleCopy) -> Bool {
  opaque
  any group: Group {
    group.members.has(one) and stand_alone(group.members) and are_among(group.members, copies)
  }
}

pub spec fn are_among(group: [BundleCopy], copies: [BundleCopy]) -> Bool {
  every each in group { copies.has(each) }
}

// Whether a bundle's current copy is usable.
pub spec fn is_usable_now(copies: [BundleCopy], name: Text) -> Bool {
  any each in copies {
    each.name == name and each.serves_until is none and is_usable(copies, each)
  }
}

// Whether a later edition of the same bundle is usable.
pub spec fn is_spare(copies: [BundleCopy], one: BundleCopy) -> Bool {
  any later in copies {
    later.name == one.name and later.edition > one.edition and is_usable(copies, later)
  }
}

// Whether following these copies' references from `needs` reaches one of them.
pub spec fn is_needed(group: [BundleCopy], needs: [Text], one: BundleCopy) -> Bool {
  group.has(one) and by_name.is_needed(group.map(each => each.as_bundle()), needs, one.name)
}

pub spec fn is_recoverable(copies: [BundleCopy], needs: [Text]) -> Bool {
  every need in needs { has_usable(copies, need) }
}

pub spec fn has_usable(copies: [BundleCopy], name: Text) -> Bool {
  any each in copies { each.name == name and is_usable(copies, each) }
}

pub spec fn has_each(group: [BundleCopy], names: [Text]) -> Bool {
  every name in names {
    any each in group { each.name == name }
  }
}

// Whether a bundle's editions became old in order, so that a later one serves all that an earlier
// one does.
pub spec fn are_in_order(copies: [BundleCopy]) -> Bool {
  every earlier in copies {
    every later in copies {
      if earlier.name == later.name and earlier.edition <= later.edition {
        earlier.last_served() <= later.last_served()
      }
    }
  }
}

// The next two lemmas are all that other proofs need to know of `is_usable`.
pub proof fn all_are_usable(copies: [BundleCopy], group: Group) {
  require stand_alone(group.members), are_among(group.members, copies)
  claim every each in group.members { is_usable(copies, each) }
}

pub proof fn usable_ones_are_served(copies: [BundleCopy]) {
  claim every one: BundleCopy {
    if is_usable(copies, one) {
      copies.has(one) and one.place is :confirmed and every to in one.refers_to {
        any other in copies {
          other.name == to and serves(other, one) and is_usable(copies, other)
        }
      }
    }
  }
}

// ## Proof that what's restored stands alone

pub proof fn newest_stand_alone(copies: [BundleCopy], newest: [BundleCopy]) {
  require are_in_order(copies)
  require every one in newest { is_usable(copies, one) and not is_spare(copies, one) }
  require every each in copies {
    if is_usable(copies, each) {
      any one in newest { one.name == each.name }
    }
  }

  claim stand_alone(newest)
}

proof fn needed_stand_alone(group: [BundleCopy], needs: [Text], found: [BundleCopy]) {
  require has_each(group, needs)
  require every one: BundleCopy { found.has(one) == is_needed(group, needs, one) }
  claim has_each(found, needs)
  claim if stand_alone(group) { stand_alone(found) }

  bundles = group.map(each => each.as_bundle())
  by_name.references_are_needed(bundles, needs)
  prove every at, each in group {
    every to in each.refers_to {
      if by_name.is_needed(bundles, needs, each.name) { by_name.is_needed(bundles, needs, to) }
    }
  } by {
    prove bundles[at].name == each.name and bundles[at].refers_to.has(to)
  }
}

// ## Proof of the search

spec fn is_under(index: Index, name: Text, at: Size) -> Bool {
  index.get(name) is some(positions) and positions.has(at)
}

spec fn has_the_same(index: Index, other: Index) -> Bool {
  every name: Text {
    every at: Size { is_under(index, name, at) == is_under(other, name, at) }
  }
}

spec fn is_sorted_by(positions: [Size], keys: [Int]) -> Bool {
  catalog.are_below(positions, keys.size) and every one in 0..positions.size {
    every other in 0..one { keys[positions[other]] <= keys[positions[one]] }
  }
}

spec fn is_within(one: BundleCopy, last_served: Int?) -> Bool {
  last_served is some(last) and one.batch_id <= last
}

spec fn lists_editions(copies: [BundleCopy], index: Index) -> Bool {
  every name, positions in index {
    (every at in positions { at < copies.size and copies[at].name == name })
      and every one in 0..positions.size {
        every other in 0..one {
          copies[positions[other]].last_served() <= copies[positions[one]].last_served()
        }
      }
  }
}

spec fn lists_referrers(copies: [BundleCopy], index: Index) -> Bool {
  every name, positions in index {
    (every at in positions { at < copies.size and copies[at].refers_to.has(name) })
      and every one in 0..positions.size {
        every other in 0..one {
          copies[positions[other]].batch_id <= copies[positions[one]].batch_id
        }
      }
  }
}

spec fn has_editions(copies: [BundleCopy], is_left: [Bool], index: Index) -> Bool {
  is_left.size == copies.size and lists_editions(copies, index) and every at, each in copies {
    if is_left[at] { is_under(index, each.name, at) }
  }
}

spec fn has_referrers(copies: [BundleCopy], is_left: [Bool], index: Index) -> Bool {
  is_left.size == copies.size and lists_referrers(copies, index) and every at, each in copies {
    every to in each.refers_to {
      if is_left[at] { is_under(index, to, at) }
    }
  }
}

spec fn keeps_the_usable(copies: [BundleCopy], is_left: [Bool]) -> Bool {
  is_left.size == copies.size and every at, each in copies {
    if is_left[at] { each.place is :confirmed } else { not is_usable(copies, each) }
  }
}

spec fn is_served(copies: [BundleCopy], is_left: [Bool], one: BundleCopy, to: Text) -> Bool {
  is_left.size == copies.size
    and any at, other in copies { is_left[at] and other.name == to and serves(other, one) }
}

// Whether each reference of a copy that's left is served, or is waiting to be checked.
spec fn is_checking(copies: [BundleCopy], is_left: [Bool], unchecked: [Text]) -> Bool {
  is_left.size == copies.size and every at, each in copies {
    every to in each.refers_to {
      if is_left[at] and not unchecked.has(to) { is_served(copies, is_left, each, to) }
    }
  }
}

proof fn finds_the_usable(copies: [BundleCopy], is_left: [Bool], found: [BundleCopy]) {
  require keeps_the_usable(copies, is_left), is_checking(copies, is_left, [])
  require every one: BundleCopy {
    found.has(one) == any at, each in copies { is_left[at] and each == one }
  }

  claim every one: BundleCopy { found.has(one) == is_usable(copies, one) }

  prove every at, each in copies {
    if is_left[at] { found.has(each) }
  }

  // What's left stands alone, so it's the group that shows each of its members to be usable.
  all_are_usable(copies, Group { members: found })
}
