// Whether a bundle's current edition may be erased by itself.
import ./by_name
import ./catalog { NamedBundle }
import ./circles
import ./copies { BundleCopy }
import ./inventory { Inventory }
import ./reach { Reach }

// A circle is sent whole, so erasing one of its members would leave it partly sent.
pub fn would_split_a_circle(bundles: [NamedBundle], name: Text) -> Bool {
  claim result == circles.shares_a_circle(bundles, name)

  erased = bundles.find_where(bundle => bundle.name == name)
    else panic("the database keeps a sent bundle registered")
  circle = Reach.of(bundles, erased).circle()
  proof by_name.unregistered_lead_nowhere(bundles, name)
  any at, bundle in bundles { circle[at] and bundle.name != name }
}

// ## Harm that never happens

// Only usable copies make a service recoverable, or are offered to restore from (recovery.stet).
pub proof fn no_erased_copy_is_usable(now: Inventory, batch_id: Int, name: Text) {
  // The database checks these as it records the erasure.
  require every bundle in now.bundles { bundle.name != name or bundle.batch_id != batch_id }
  require every each in now.old_copies { each.name != name or each.batch_id != batch_id }

  claim every one: BundleCopy {
    if one.name == name and one.batch_id == batch_id { not copies.is_usable(now.copies(), one) }
  }
}
