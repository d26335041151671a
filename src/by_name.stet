// The claims' terms for bundles as they're registered, by name, and the proofs that a catalog's
// positions mean the same. Nothing here is compiled.
import ./catalog { Catalog, Depth, Listed, NamedBundle, has_bundles }

// Whether a chain of exactly this many references leads from one of `needs` to `name`.
pub spec fn leads_to(
  registered: [NamedBundle],
  needs: [Text],
  name: Text,
  references: Int,
) -> Bool {
  decreases references

  if references <= 0 { return needs.has(name) }
  any from in registered {
    from.refers_to.has(name) and leads_to(registered, needs, from.name, references - 1)
  }
}

// Whether `name` is one of `needs`, or something that they refer to at any depth.
pub spec fn is_needed(registered: [NamedBundle], needs: [Text], name: Text) -> Bool {
  any depth: Depth { leads_to(registered, needs, name, depth.references) }
}

pub spec fn is_registered(registered: [NamedBundle], name: Text) -> Bool {
  any bundle in registered { bundle.name == name }
}

pub spec fn is_sent(registered: [NamedBundle], name: Text) -> Bool {
  any bundle in registered {
    bundle.name == name and bundle.place is :in_transit | :confirmed
  }
}

pub spec fn sent_names(registered: [NamedBundle]) -> [Text] {
  claim every name: Text { result.has(name) == is_sent(registered, name) }

  registered.filter(bundle => bundle.place is :in_transit | :confirmed).map(bundle => bundle.name)
}

// Whether a bundle has been sent, or one that leads to it has.
pub spec fn is_relied_on(registered: [NamedBundle], name: Text) -> Bool {
  is_needed(registered, sent_names(registered), name)
}

pub spec fn is_confirmed(registered: [NamedBundle], name: Text) -> Bool {
  any bundle in registered { bundle.name == name and bundle.place is :confirmed }
}

// Whether `name` leads to `other`, which isn't registered.
pub spec fn lacks(registered: [NamedBundle], name: Text, other: Text) -> Bool {
  is_needed(registered, [name], other) and not is_registered(registered, other)
}

pub spec fn lacks_first(registered: [NamedBundle], name: Text, first: Text) -> Bool {
  lacks(registered, name, first) and every other: Text {
    if lacks(registered, name, other) { first <= other }
  }
}

// The same bundles, once one of them has these references.
pub spec fn with_references(
  before: [NamedBundle],
  name: Text,
  refers_to: List<Text>,
) -> [NamedBundle] {
  before.map(bundle => if bundle.name == name {
    NamedBundle { ..bundle, refers_to }
  } else {
    bundle
  })
}

pub spec fn is_listed(listed: [Listed], name: Text) -> Bool {
  any item in listed { item.name == name }
}

// Whether a reply's list has no name twice, and gives each its registered size and place.
pub spec fn is_true_list(registered: [NamedBundle], listed: [Listed]) -> Bool {
  catalog.has_no_repeats(listed) and every item in listed {
    if is_registered(registered, item.name) {
      any bundle in registered {
        bundle.name == item.name and bundle.bytes == item.bytes and bundle.place == item.place
      }
    } else {
      item.place is :unregistered and item.bytes == 0
    }
  }
}

// ## Following references

pub proof fn needed_at(registered: [NamedBundle], needs: [Text], name: Text, depth: Depth) {
  require leads_to(registered, needs, name, depth.references)
  claim is_needed(registered, needs, name)
}

pub proof fn references_are_needed(registered: [NamedBundle], needs: [Text]) {
  claim every from in registered {
    every to in from.refers_to {
      if is_needed(registered, needs, from.name) { is_needed(registered, needs, to) }
    }
  } by {
    prove every depth: Depth {
      if leads_to(registered, needs, from.name, depth.references) {
        is_needed(registered, needs, to)
      }
    } by {
      needed_at(registered, needs, to, Depth { references: max(depth.references, 0) + 1 })
    }
  }
}

pub proof fn is_needed_by_one(registered: [NamedBundle], needs: [Text]) {
  claim every name: Text {
    if is_needed(registered, needs, name) {
      any need in needs { is_needed(registered, [need], name) }
    }
  }

  prove every depth: Depth { has_one_start(registered, needs, depth.references) } by {
    chain_has_one_start(registered, needs, depth.references)
  }
}

spec fn has_one_start(registered: [NamedBundle], needs: [Text], references: Int) -> Bool {
  every name: Text {
    if leads_to(registered, needs, name, references) {
      any need in needs { leads_to(registered, [need], name, references) }
    }
  }
}

proof fn chain_has_one_start(registered: [NamedBundle], needs: [Text], references: Int) {
  decreases references
  claim has_one_start(registered, needs, references)

  if references > 0 { chain_has_one_start(registered, needs, references - 1) }
}

// A bundle leads to all that's beyond one that it leads to.
pub proof fn chains_join(registered: [NamedBundle]) {
  claim every from: Text {
    every middle: Text {
      every to: Text {
        if is_needed(registered, [from], middle) and is_needed(registered, [middle], to) {
          is_needed(registered, [from], to)
        }
      }
    }
  } by {
    prove every depth: Depth {
      if leads_to(registered, [middle], to, depth.references) { is_needed(registered, [from], to) }
    } by {
      chain_is_needed(registered, [from], middle, depth.references)
    }
  }
}

proof fn chain_is_needed(registered: [NamedBundle], needs: [Text], from: Text, references: Int) {
  require is_needed(registered, needs, from)
  decreases references
  claim every to: Text {
    if leads_to(registered, [from], to, references) { is_needed(registered, needs, to) }
  }

  if references > 0 {
    chain_is_needed(registered, needs, from, references - 1)
    references_are_needed(registered, needs)
  }
}

// An unregistered bundle has no references.
pub proof fn unregistered_lead_nowhere(registered: [NamedBundle], to: Text) {
  claim every from: Text {
    if from != to and is_needed(registered, [from], to) { is_registered(registered, from) }
  } by {
    prove every depth: Depth {
      not leads_to(registered, [from], to, depth.references) or is_registered(registered, from)
    } by {
      if not is_registered(registered, from) { chain_stays_at(registered, from, depth.references) }
    }
  }
}

proof fn chain_stays_at(registered: [NamedBundle], from: Text, references: Int) {
  require not is_registered(registered, from)
  decreases references
  claim every to: Text {
    if leads_to(registered, [from], to, references) { to == from }
  }

  if references > 0 { chain_stays_at(registered, from, references - 1) }
}

// ## From positions to names

// Whether `needs` and `names` have the same bundles, in any order.
pub spec fn are_the_same(stock: Catalog, needs: [Size], names: [Text]) -> Bool {
  (every at, bundle in stock.bundles { needs.has(at) == names.has(bundle.name) })
    and every name in names { has_position(stock, name) }
}

// Whether following the positions in `needs` finds just what following `names` does.
pub spec fn find_the_same(
  stock: Catalog,
  registered: [NamedBundle],
  needs: [Size],
  names: [Text],
) -> Bool {
  (every at, bundle in stock.bundles {
    stock.is_needed(needs, at) == is_needed(registered, names, bundle.name)
  })
    and every name: Text {
      if is_needed(registered, names, name) { has_position(stock, name) }
    }
}

pub proof fn needs_agree(stock: Catalog, registered: [NamedBundle], needs: [Size], names: [Text]) {
  require has_bundles(stock.bundles, registered), are_the_same(stock, needs, names)
  claim find_the_same(stock, registered, needs, names)

  prove every depth: Depth {
    every at, bundle in stock.bundles {
      stock.leads_to(needs, at, depth.references)
        == leads_to(registered, names, bundle.name, depth.references)
    }
  } by {
    chains_agree(stock, registered, needs, names, depth.references)
  }
}

pub proof fn references_agree(stock: Catalog, registered: [NamedBundle]) {
  require has_bundles(stock.bundles, registered)
  claim every at, bundle in stock.bundles {
    find_the_same(stock, registered, [at], [bundle.name])
  } by {
    needs_agree(stock, registered, [at], [bundle.name])
  }
}

pub spec fn has_position(stock: Catalog, name: Text) -> Bool {
  any bundle in stock.bundles { bundle.name == name }
}

proof fn chains_agree(
  stock: Catalog,
  registered: [NamedBundle],
  needs: [Size],
  names: [Text],
  references: Int,
) {
  require has_bundles(stock.bundles, registered), are_the_same(stock, needs, names)
  decreases references
  claim every at, bundle in stock.bundles {
    stock.leads_to(needs, at, references) == leads_to(registered, names, bundle.name, references)
  }

  if references > 0 {
    chains_agree(stock, registered, needs, names, references - 1)
  }
}
