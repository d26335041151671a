// The bundles and services as they were at one moment, and what a service needs at any depth.
// A bundle is known here by its position, and a set of bundles is a flag for each position.
import json { Json }
import sql { Row }

// 100 TB. The quota on bundles keeps any total of these within an Int.
pub type BundleBytes = Int where 0 <= it <= 100_000_000_000_000

// A bundle is unregistered if something refers to it, but its ministry hasn't described it yet.
pub table Place | is_sent: Bool {
  unregistered  | false
  at_home       | false
  in_transit    | true
  confirmed     | true
}

pub Place is Json
pub Place is Row

pub data Bundle { name: Text, bytes: BundleBytes, place: Place, refers_to: List<Size> }
pub data Service { name: Text, needs: List<Size> }

pub type Catalog {
  pub readonly bundles: List<Bundle>,
  pub readonly services: List<Service>,  // highest priority first
}
  claim every bundle in @bundles { are_below(bundle.refers_to, @bundles.size) }
  claim every service in @services { are_below(service.needs, @bundles.size) }
  // No bundle has two positions, so counting each position once counts each bundle once.
  claim every one in 0..@bundles.size {
    every other in 0..one { @bundles[one].name != @bundles[other].name }
  }

pub spec fn are_below(positions: [Size], count: Int) -> Bool {
  every position in positions { position < count }
}

pub fn Catalog.sent(self) -> List<Size> {
  claim are_below(result, @bundles.size)
  claim every at, bundle in @bundles {
    result.has(at) == (bundle.place is :in_transit | :confirmed)
  }

  var sent = List<Size>()
  for at, bundle in @bundles {
    if bundle.place.is_sent { sent.push(at) }
  }

  sent
}

pub data Listed is Json { name: Text, bytes: Int, place: Place }

// The bundles of a set, as a reply shows them.
pub fn Catalog.list(self, set: [Bool]) -> List<Listed> {
  require set.size == @bundles.size
  claim @is_list_of(set, result)
  claim result.sum(item => item.bytes) == total(self, set)

  var listed = List<Listed>()
  for at, bundle in @bundles {
    invariant @is_list_of(set[..at], listed)
    invariant listed.sum(item => item.bytes)
      == range_list(0, at).sum(done => if set.get(done) == true { @bundles[done].bytes } else { 0 })

    if set[at] {
      listed.push(Listed { name: bundle.name, bytes: bundle.bytes, place: bundle.place })
    }
  }

  listed
}

// The size of a set, which counts each bundle once.
pub spec fn total(stock: Catalog, set: [Bool]) -> Int {
  range_list(0, stock.bundles.size)
    .sum(at => if set.get(at) == true { stock.bundles[at].bytes } else { 0 })
}

// Whether `listed` shows each bundle of the set once, and no other.
pub spec fn Catalog.is_list_of(self, set: [Bool], listed: [Listed]) -> Bool {
  set.size <= @bundles.size
    and has_no_repeats(listed)
    and (every item in listed {
      any at in 0..set.size { set[at] and shows(item, @bundles[at]) }
    })
    and every at in 0..set.size {
      if set[at] {
        any item in listed { shows(item, @bundles[at]) }
      }
    }
}

pub spec fn shows(item: Listed, bundle: Bundle) -> Bool {
  item.name == bundle.name and item.bytes == bundle.bytes and item.place == bundle.place
}

pub spec fn has_no_repeats(listed: [Listed]) -> Bool {
  every one in 0..listed.size {
    every other in 0..one { listed[one].name != listed[other].name }
  }
}

// ## Building a catalog

pub data NamedBundle is Row {
  name: Text,
  edition: Int,
  bytes: BundleBytes,
  place: Place,
  batch_id: Int?,  // while it's sent
  refers_to: List<Text>,
}

pub data NamedService is Row { name: Text, needs: List<Text> }

// The registered bundles keep their positions, and the unregistered ones follow.
pub fn Catalog.of(registered: [NamedBundle], ranked: [NamedService]) -> Catalog {
  // No size, place, reference or need is lost, changed or made up.
  claim has_bundles(result.bundles, registered)
  claim has_services(result.bundles, result.services, ranked)

  var positions = Map<Text, Size>(), bundles = List<Bundle>()
  for at, each in registered {
    invariant bundles.size == at and are_sound(positions, bundles)

    if positions.has(each.name) { panic("the database keeps one bundle for each name") }
    positions[each.name] = bundles.size
    bundles.push(Bundle { name: each.name, bytes: each.bytes, place: each.place, refers_to: [] })
  }

  for at, each in registered {
    invariant are_sound(positions, bundles) and has_facts(bundles, registered)
    invariant has_references(bundles, registered[..at])

    refers_to = look_up(each.refers_to, edit positions, edit bundles)
    bundles[at].refers_to = refers_to
  }

  var services = List<Service>()
  for at, each in ranked {
    invariant has_references(bundles, registered) and has_services(bundles, services, ranked[..at])

    services.push(Service {
      name: each.name,
      needs: look_up(each.needs, edit positions, edit bundles),
    })
  }

  Catalog { bundles, services }
}

// Returns the position of each name, and adds an unregistered bundle for any that's new.
fn look_up(
  names: [Text],
  edit positions: Map<Text, Size>,
  edit bundles: List<Bundle>,
) -> List<Size> {
  proved require are_sound(positions, bundles)
  claim are_sound(positions, bundles) and (old bundles).is_prefix_of(bundles)
  claim every at in (old bundles.size)..bundles.size { is_blank(bundles[at]) }
  claim stand_for(bundles, result, names)

  var found = List<Size>()
  for name in names {
    if positions.get(name) is some(position) {
      found.push(position)
    } else {
      found.push(bundles.size)
      positions[name] = bundles.size
      bundles.push(Bundle { name, bytes: 0, place: :unregistered, refers_to: [] })
    }
  }

  found
}

// Whether `bundles` says just what `registered` does.
pub spec fn has_bundles(bundles: [Bundle], registered: [NamedBundle]) -> Bool {
  has_facts(bundles, registered) and has_references(bundles, registered)
}

pub spec fn has_facts(bundles: [Bundle], registered: [NamedBundle]) -> Bool {
  registered.size <= bundles.size and every at, bundle in bundles {
    if registered.get(at) is some(given) {
      bundle.name == given.name and bundle.bytes == given.bytes and bundle.place == given.place
    } else {
      is_blank(bundle)
    }
  }
}

pub spec fn is_blank(bundle: Bundle) -> Bool {
  bundle.place is :unregistered and bundle.bytes == 0 and bundle.refers_to.is_empty()
}

pub spec fn has_references(bundles: [Bundle], registered: [NamedBundle]) -> Bool {
  registered.size <= bundles.size
    and every at, given in registered { stand_for(bundles, bundles[at].refers_to, given.refers_to) }
}

pub spec fn has_services(bundles: [Bundle], services: [Service], ranked: [NamedService]) -> Bool {
  services.size == ranked.size and every at, given in ranked {
    services[at].name == given.name and stand_for(bundles, services[at].needs, given.needs)
  }
}

pub spec fn stand_for(bundles: [Bundle], positions: [Size], names: [Text]) -> Bool {
  positions.size == names.size and every at, position in positions {
    position < bundles.size and bundles[position].name == names[at]
  }
}

spec fn are_sound(positions: Map<Text, Size>, bundles: [Bundle]) -> Bool {
  (every name, at in positions { at < bundles.size and bundles[at].name == name })
    and every at, bundle in bundles {
      positions.get(bundle.name) == at and are_below(bundle.refers_to, bundles.size)
    }
}

// ## Following references

pub spec data Depth { references: Int }

// Whether a chain of exactly this many references leads from one of `needs` to `bundle`.
pub spec fn Catalog.leads_to(self, needs: [Size], bundle: Size, references: Int) -> Bool {
  decreases references

  if references <= 0 { return needs.has(bundle) }
  any from in 0..@bundles.size {
    @bundles[from].refers_to.has(bundle) and @leads_to(needs, from, references - 1)
  }
}

// Whether `bundle` is one of `needs`, or something that they refer to at any depth.
pub spec fn Catalog.is_needed(self, needs: [Size], bundle: Size) -> Bool {
  any depth: Depth { @leads_to(needs, bundle, depth.references) }
}

// Whether this set has all that its bundles refer to, so that it can be used on its own.
pub spec fn Catalog.is_self_sufficient(self, set: [Bool]) -> Bool {
  set.size == @bundles.size and every from in 0..set.size {
    if set[from] {
      every to in @bundles[from].refers_to { set[to] }
    }
  }
}

// Returns the set of `needs` and all that they refer to.
pub fn Catalog.gather(self, needs: [Size]) -> List<Bool> {
  proved require are_below(needs, @bundles.size)
  claim @is_self_sufficient(result)
  claim every bundle in 0..@bundles.size { result[bundle] == @is_needed(needs, bundle) }

  var is_found = List.filled(@bundles.size, false), unvisited = List<Size>()
  for need in needs {
    is_found[need] = true
    unvisited.push(need)
  }

  while unvisited.pop() is some(from) {
    // Nothing needless is found, and once nothing is left to visit, what's found is
    // self-sufficient.
    invariant @has_only_needed(needs, is_found) and @is_searching(is_found, unvisited)

    for at, to in @bundles[from].refers_to {
      invariant @has_only_needed(needs, is_found) and @is_searching(is_found, unvisited + [from])
      invariant every done in @bundles[from].refers_to[..at] { is_found[done] }

      if not is_found[to] {
        proof needed_through(self, needs, from, to)
        is_found[to] = true
        unvisited.push(to)
      }
    }
  }

  proof has_all_needed(self, needs, is_found)
  is_found
}

// Returns the set of `goals` and all that lead to one of them.
pub fn Catalog.leading_to(self, goals: [Size]) -> List<Bool> {
  proved require are_below(goals, @bundles.size)
  claim result.size == @bundles.size
  claim every from in 0..@bundles.size { result[from] == @leads_to_one(from, goals) }

  backward = @reversed()
  found = backward.gather(goals)
  proof searches_backward(self, backward, goals, found)
  found
}

pub spec fn Catalog.leads_to_one(self, from: Size, goals: [Size]) -> Bool {
  any goal in goals { @is_needed([from], goal) }
}

// The same bundles, with each reference turned around.
fn Catalog.reversed(self) -> Catalog {
  claim result.is_reverse_of(self)

  var referrers = List.filled(@bundles.size, List<Size>())
  for from, bundle in @bundles {
    for at, next in bundle.refers_to {
      invariant every to, found in referrers {
        every other: Size {
          found.has(other)
            == ((other < from and @bundles[other].refers_to.has(to))
              or (other == from and bundle.refers_to[..at].has(to)))
        }
      }

      referrers[next].push(from)
    }
  }

  bundles = List.filled_by(@bundles.size, at => Bundle { ..@bundles[at], refers_to: referrers[at] })
  Catalog { bundles, services: [] }
}

spec fn Catalog.is_reverse_of(self, forward: Catalog) -> Bool {
  @bundles.size == forward.bundles.size and every from in 0..@bundles.size {
    every to in 0..@bundles.size {
      @bundles[to].refers_to.has(from) == forward.bundles[from].refers_to.has(to)
    }
  }
}

// ## Proof of the search

spec fn Catalog.has_only_needed(self, needs: [Size], set: [Bool]) -> Bool {
  set.size == @bundles.size and every bundle in 0..set.size {
    if set[bundle] { @is_needed(needs, bundle) }
  }
}

// Whether each bundle that was found has had its references followed, or is waiting for that.
spec fn Catalog.is_searching(self, is_found: [Bool], unvisited: [Size]) -> Bool {
  is_found.size == @bundles.size
    and (every from in unvisited { from < is_found.size and is_found[from] })
    and every from in 0..is_found.size {
      if is_found[from] and not unvisited.has(from) {
        every to in @bundles[from].refers_to { is_found[to] }
      }
    }
}

proof fn needed_at(catalog: Catalog, needs: [Size], bundle: Size, depth: Depth) {
  require catalog.leads_to(needs, bundle, depth.references)
  claim catalog.is_needed(needs, bundle)
}

proof fn needed_through(catalog: Catalog, needs: [Size], from: Size, to: Size) {
  require from < catalog.bundles.size and catalog.bundles[from].refers_to.has(to)
  require catalog.is_needed(needs, from)
  claim catalog.is_needed(needs, to)

  prove every depth: Depth {
    if catalog.leads_to(needs, from, depth.references) { catalog.is_needed(needs, to) }
  } by {
    needed_at(catalog, needs, to, Depth { references: max(depth.references, 0) + 1 })
  }
}

// Whatever needs a bundle needs all that it leads to.
pub proof fn needed_beyond(catalog: Catalog, needs: [Size], from: Size) {
  require are_below(needs, catalog.bundles.size), from < catalog.bundles.size
  require catalog.is_needed(needs, from)
  claim every to in 0..catalog.bundles.size {
    if catalog.is_needed([from], to) { catalog.is_needed(needs, to) }
  }

  needed = range_list(0, catalog.bundles.size).map(at => catalog.is_needed(needs, at))
  prove every at, bundle in catalog.bundles {
    every to in bundle.refers_to {
      if needed[at] { needed[to] }
    }
  } by {
    needed_through(catalog, needs, at, to)
  }

  has_all_needed(catalog, [from], needed)
}

// A self-sufficient set that has `needs` has all that they refer to at any depth.
pub proof fn has_all_needed(catalog: Catalog, needs: [Size], set: [Bool]) {
  require catalog.is_self_sufficient(set), every need in needs { need < set.size and set[need] }
  claim every bundle in 0..set.size {
    if catalog.is_needed(needs, bundle) { set[bundle] }
  }

  prove every depth: Depth {
    every bundle in 0..set.size {
      if catalog.leads_to(needs, bundle, depth.references) { set[bundle] }
    }
  } by {
    has_all_at(catalog, needs, set, depth.references)
  }
}

proof fn has_all_at(catalog: Catalog, needs: [Size], set: [Bool], references: Int) {
  require catalog.is_self_sufficient(set), every need in needs { need < set.size and set[need] }
  decreases references
  claim every bundle in 0..set.size {
    if catalog.leads_to(needs, bundle, references) { set[bundle] }
  }

  if references > 0 { has_all_at(catalog, needs, set, references - 1) }
}

proof fn searches_backward(forward: Catalog, backward: Catalog, goals: [Size], found: [Bool]) {
  require backward.is_reverse_of(forward), are_below(goals, forward.bundles.size)
  require backward.is_self_sufficient(found)
  require every at in 0..found.size { found[at] == backward.is_needed(goals, at) }
  claim every from in 0..found.size { found[from] == forward.leads_to_one(from, goals) }

  // Whatever refers to a bundle that leads to a goal does so too, so the search finds no others.
  leads = range_list(0, found.size).map(from => forward.leads_to_one(from, goals))
  prove every goal in goals { forward.is_needed([goal], goal) and found[goal] }

  prove every to, bundle in backward.bundles {
    every from in bundle.refers_to {
      if leads[to] { leads[from] }
    }
  } by {
    needed_at(forward, [from], from, Depth { references: 0 })
    needed_through(forward, [from], from, to)
    needed_beyond(forward, [from], to)
  }

  has_all_needed(backward, goals, leads)

  // A bundle that wasn't found refers only to others that weren't, so it leads to no goal.
  prove every from in 0..found.size {
    if not found[from] { not forward.leads_to_one(from, goals) }
  } by {
    has_all_needed(forward, [from], found.map(is_found => not is_found))
  }
}
