// The copies that are in transit or abroad, old or current.
import sql { Row }
import ./by_name
import ./catalog { BundleBytes, Catalog, NamedBundle, NamedService, Place }

pub data BundleCopy is Row {
  name: Text,
  edition: Int,
  bytes: BundleBytes,
  place: Place,
  batch_id: Int,
  refers_to: List<Text>,
  serves_until: Int?,  // the last batch issued before it became old, or none while it's current
}

// Newer records may mention entries that an old copy lacks.
fn BundleCopy.last_served(self) -> Int { @serves_until else Int.max_value() }

// ## Which are usable

// For each bundle's name, the positions of some copies.
type Index = Map<Text, List<Size>>

// Copies in a circle may serve each other, so this begins with all that are confirmed, and rules
// out each that lacks something. Its lists are sorted and only shrink, so a bundle with many
// editions and many referrers costs their sum, and not their product.
pub fn usable(take copies: List<BundleCopy>) -> List<BundleCopy> {
  claim every one: BundleCopy { result.has(one) == is_usable(copies, one) }

  var is_left = copies.map(each => each.place is :confirmed)
  var editions = index_editions(copies), referrers = index_referrers(copies)
  var unchecked = referrers.keys()
  while unchecked.pop() is some(name) {
    last_served = last_served_by(copies, is_left, edit editions.get_or_insert(name, []))
    for at in take_unserved(copies, last_served, edit referrers.get_or_insert(name, [])) {
      if is_left[at] {
        is_left[at] = false
        unchecked.push(copies[at].name)
      }
    }
  }

  picked(copies, is_left)
}

fn picked(take copies: List<BundleCopy>, set: [Bool]) -> List<BundleCopy> {
  proved require set.size >= copies.size
  claim every one: BundleCopy {
    result.has(one) == any at, each in copies { set[at] and each == one }
  }

  var found = List<BundleCopy>()
  for at, each in take copies {
    if set[at] { found.push(each) }
  }

  found
}

// Each bundle's copies, with the one that serves the most last.
fn index_editions(copies: [BundleCopy]) -> Index {
  var index = Index()
  for at, each in copies { index.get_or_insert(each.name, []).push(at) }
  for _, edit positions in index { positions.sort_by_int(at => copies[at].last_served()) }
  index
}

// The copies that refer to each bundle, with the latest batch's last.
fn index_referrers(copies: [BundleCopy]) -> Index {
  var index = Index()
  for at, each in copies {
    for to in each.refers_to { index.get_or_insert(to, []).push(at) }
  }

  for _, edit positions in index { positions.sort_by_int(at => copies[at].batch_id) }
  index
}

// The last batch that a bundle's remaining copies serve, or none if it has none left.
fn last_served_by(copies: [BundleCopy], is_left: [Bool], edit editions: List<Size>) -> Int? {
  while editions.last() is some(at) {
    if is_left[at] { return copies[at].last_served() }
    _ = editions.pop()
  }

  none
}

fn take_unserved(
  copies: [BundleCopy],
  last_served: Int?,
  edit referrers: List<Size>,
) -> List<Size> {
  var unserved = List<Size>()
  while referrers.last() is some(at) {
    if last_served is some(last) and copies[at].batch_id <= last { break }
    unserved.push(at)
    _ = referrers.pop()
  }

  unserved
}

// Each bundle's highest edition among these copies.
pub fn newest_editions(copies: [BundleCopy]) -> Map<Text, Int> {
  claim every each in copies {
    result.get(each.name) is some(newest) and each.edition <= newest
  }

  claim every name, newest in result {
    any each in copies { each.name == name and each.edition == newest }
  }

  var editions = Map<Text, Int>()
  for each in copies {
    editions[each.name] = max(each.edition, editions.get(each.name) else each.edition)
  }

  editions
}

// ## Restoring a service

// The newest usable copy of each need, and likewise of what those refer to, at any depth. It's none
// if a need has no usable copy.
pub fn to_restore(take copies: List<BundleCopy>, service: NamedService) -> List<BundleCopy>? {
  claim (result is not none) == is_recoverable(copies, service.needs)
  claim if result is some(found) {
    every one: BundleCopy {
      found.has(one) == is_needed(newest_usable(copies), service.needs, one)
    }
  }

  newest = newest_usable(copies)
  stock = Catalog.of(newest.map(each => each.as_bundle()), [service])
  needs = stock.services[0].needs
  if needs.any(at => at >= newest.size) { return none }
  picked(newest, stock.gather(needs))
}

pub fn newest_usable(take copies: List<BundleCopy>) -> List<BundleCopy> {
  claim every one: BundleCopy {
    result.has(one) == (is_usable(copies, one) and not is_spare(copies, one))
  }

  var found = usable(copies)
  editions = newest_editions(found)
  found.retain(each => editions.get(each.name) == each.edition)
  found
}

fn BundleCopy.as_bundle(self) -> NamedBundle {
  NamedBundle {
    name: @name,
    edition: @edition,
    bytes: @bytes,
    place: @place,
    batch_id: @batch_id,
    refers_to: @refers_to,
  }
}

// ## The claims' terms

pub spec fn serves(one: BundleCopy, referrer: BundleCopy) -> Bool {
  if one.serves_until is some(last) { referrer.batch_id <= last } else { true }
}

// Whether these copies are wholly confirmed, and serve everything that they refer to.
pub spec fn stand_alone(group: [BundleCopy]) -> Bool {
  every each in group {
    each.place is :confirmed and every to in each.refers_to {
      any other in group { other.name == to and serves(other, each) }
    }
  }
}

pub spec data Group { members: List<BundleCopy> }

// A copy is usable if it's one of some that stand alone, which lets a circle serve itself.
pub spec fn is_usable(copies: [BundleCopy], one: BundleCopy) -> Bool {
  any group: Group {
    group.members.has(one) and stand_alone(group.members) and are_among(group.members, copies)
  }
}

pub spec fn are_among(group: [BundleCopy], copies: [BundleCopy]) -> Bool {
  every each in group { copies.has(each) }
}

// Whether a later edition of the same bundle is usable.
pub spec fn is_spare(copies: [BundleCopy], one: BundleCopy) -> Bool {
  any later in copies {
    later.name == one.name and later.edition > one.edition and is_usable(copies, later)
  }
}

// Whether following these copies' references from `needs` reaches one of them.
pub spec fn is_needed(group: [BundleCopy], needs: [Text], one: BundleCopy) -> Bool {
  group.has(one) and by_name.is_needed(group.map(each => each.as_bundle()), needs, one.name)
}

pub spec fn is_recoverable(copies: [BundleCopy], needs: [Text]) -> Bool {
  every need in needs {
    any each in copies { each.name == need and is_usable(copies, each) }
  }
}
