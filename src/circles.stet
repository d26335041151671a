// No circle is ever partly sent. That's true while nothing has been sent, and each lemma here shows
// that one kind of write keeps it true. Services, ranks and the capacity have no part in it.
import ./by_name { is_needed, is_registered, is_relied_on, is_sent, leads_to }
import ./catalog { Depth, NamedBundle }
import ./consignment { NewCargo, travels }

// Whether two bundles are in one circle, because each leads to the other.
pub spec fn share_one(registered: [NamedBundle], one: Text, other: Text) -> Bool {
  is_needed(registered, [one], other) and is_needed(registered, [other], one)
}

// Whether a bundle is in a circle with some other.
pub spec fn shares_a_circle(registered: [NamedBundle], name: Text) -> Bool {
  any other: Text { other != name and share_one(registered, name, other) }
}

// `batch_of` has the batch of each bundle that's in transit or abroad. All that those lead to has
// to be registered too, or registering it could close a circle.
pub spec fn are_whole(registered: [NamedBundle], batch_of: Map<Text, Int>) -> Bool {
  every sent, batch in batch_of {
    every other: Text {
      (if is_needed(registered, [sent], other) { is_registered(registered, other) })
        and if share_one(registered, sent, other) { batch_of.get(other) == batch }
    }
  }
}

pub spec fn lists_the_sent(registered: [NamedBundle], batch_of: Map<Text, Int>) -> Bool {
  every name: Text { batch_of.has(name) == is_sent(registered, name) }
}

// ## Issuing batches

// Whether each bundle that's in a circle with some of `cargo` travels too, in the same batch.
pub spec fn travel_whole(registered: [NamedBundle], cargo: [NewCargo]) -> Bool {
  every item in cargo {
    every name: Text {
      if share_one(registered, item.name, name) {
        any other in cargo { other.name == name and other.batch_id == item.batch_id }
      }
    }
  }
}

pub proof fn issuing_keeps_them_whole(
  registered: [NamedBundle],
  cargo: [NewCargo],
  before: Map<Text, Int>,
  after: Map<Text, Int>,
) {
  require lists_the_sent(registered, before), are_whole(registered, before)
  require every item in cargo { after.get(item.name) == item.batch_id }
  require every name: Text {
    if not travels(cargo, name) { after.get(name) == before.get(name) }
  }

  // `Consignment.of` claims this.
  require consignment.is_in_order(registered, cargo)

  claim are_whole(registered, after)
}

// ## Canceling or removing a batch

pub proof fn ending_keeps_them_whole(
  registered: [NamedBundle],
  ended: Int,
  before: Map<Text, Int>,
  after: Map<Text, Int>,
) {
  require are_whole(registered, before)
  require every name: Text {
    after.get(name) == if before.get(name) == ended { none } else { before.get(name) }
  }

  claim are_whole(registered, after)
}

// ## Erasing a current edition

pub proof fn erasing_keeps_them_whole(
  registered: [NamedBundle],
  erased: Text,
  before: Map<Text, Int>,
  after: Map<Text, Int>,
) {
  require are_whole(registered, before), before.has(erased)
  require every name: Text {
    after.get(name) == if name == erased { none } else { before.get(name) }
  }

  // So erasures.stet refuses no more erasures than it has to.
  claim are_whole(registered, after) == not shares_a_circle(registered, erased)
}

// ## Registering, correcting or deleting a bundle

pub proof fn editing_keeps_them_whole(
  before: [NamedBundle],
  after: [NamedBundle],
  edited: Text,
  batch_of: Map<Text, Int>,
) {
  require lists_the_sent(before, batch_of), are_whole(before, batch_of)
  require every name: Text {
    if name != edited { keeps_references(before, after, name) }
  }

  // The handlers in bundles.stet claim that they only succeed in these cases, or the next
  // section's.
  require not is_registered(before, edited)
    or keeps_references(before, after, edited)
    or not is_relied_on(before, edited)

  claim are_whole(after, batch_of)

  by_name.is_needed_by_one(before, by_name.sent_names(before))
  prove every name: Text {
    if is_relied_on(before, name) { keeps_references(before, after, name) }
  }

  prove every from: Text {
    every depth: Depth {
      if is_relied_on(before, from) { has_same_chains(before, after, from, depth.references) }
    }
  } by {
    chains_are_kept(before, after, from, depth.references)
  }

  prove every sent, _ in batch_of { is_relied_on(before, sent) }
}

// Whether a name is registered in both with the same references, or in neither.
pub spec fn keeps_references(before: [NamedBundle], after: [NamedBundle], name: Text) -> Bool {
  is_registered(before, name) == is_registered(after, name)
    and every to: Text { refers_to(before, name, to) == refers_to(after, name, to) }
}

pub spec fn refers_to(registered: [NamedBundle], from: Text, to: Text) -> Bool {
  any bundle in registered { bundle.name == from and bundle.refers_to.has(to) }
}

// Whether a bundle's chains of this length are the same in both, and end in what's relied on.
spec fn has_same_chains(
  before: [NamedBundle],
  after: [NamedBundle],
  from: Text,
  references: Int,
) -> Bool {
  every to: Text {
    leads_to(after, [from], to, references) == leads_to(before, [from], to, references)
      and if leads_to(before, [from], to, references) { is_relied_on(before, to) }
  }
}

proof fn chains_are_kept(before: [NamedBundle], after: [NamedBundle], from: Text, references: Int) {
  require every name: Text {
    if is_relied_on(before, name) { keeps_references(before, after, name) }
  }

  require is_relied_on(before, from)
  decreases references
  claim has_same_chains(before, after, from, references)

  if references > 0 {
    chains_are_kept(before, after, from, references - 1)
    by_name.references_are_needed(before, by_name.sent_names(before))
  }
}

// ## Publishing an edition, or correcting a bundle that's sent or that a sent one leads to

// It's enough to look at the changed bundle's own circle, since any new chain goes through it. That
// has to end up in one place, which for a new edition is at home. `left` has the batches afterward.
pub proof fn new_references_keep_them_whole(
  before: [NamedBundle],
  after: [NamedBundle],
  changed: Text,
  batch_of: Map<Text, Int>,
  left: Map<Text, Int>,
) {
  require are_whole(before, batch_of), is_registered(after, changed)
  require every name: Text {
    if name != changed { keeps_references(before, after, name) }
  }

  require every other: Text {
    (if is_needed(after, [changed], other) { is_registered(after, other) })
      and left.get(other)
        == if share_one(after, changed, other) { left.get(changed) } else { batch_of.get(other) }
  }

  claim are_whole(after, left)

  prove every from: Text {
    every depth: Depth {
      has_new_chains_through(before, after, changed, from, depth.references)
    }
  } by {
    new_chains_go_through(before, after, changed, from, depth.references)
  }

  by_name.chains_join(after)
}

// Whether each chain of this length from a bundle ends where one did before, or beyond `changed`.
spec fn has_new_chains_through(
  before: [NamedBundle],
  after: [NamedBundle],
  changed: Text,
  from: Text,
  references: Int,
) -> Bool {
  every to: Text {
    if leads_to(after, [from], to, references) {
      is_needed(before, [from], to)
        or (is_needed(after, [from], changed) and is_needed(after, [changed], to))
    }
  }
}

proof fn new_chains_go_through(
  before: [NamedBundle],
  after: [NamedBundle],
  changed: Text,
  from: Text,
  references: Int,
) {
  require every name: Text {
    if name != changed { keeps_references(before, after, name) }
  }

  decreases references
  claim has_new_chains_through(before, after, changed, from, references)

  by_name.needed_at(before, [from], from, Depth { references: 0 })
  by_name.needed_at(after, [changed], changed, Depth { references: 0 })
  if references > 0 {
    new_chains_go_through(before, after, changed, from, references - 1)
    by_name.references_are_needed(before, [from])
    by_name.references_are_needed(after, [changed])
    prove every bundle in after {
      every to in bundle.refers_to {
        if bundle.name != changed and is_needed(before, [from], bundle.name) {
          is_needed(before, [from], to)
        }
      }
    } by {
      prove refers_to(after, bundle.name, to)
      prove refers_to(before, bundle.name, to)
    }

    if leads_to(after, [from], changed, references - 1) {
      by_name.needed_at(after, [from], changed, Depth { references: references - 1 })
    }
  }
}
