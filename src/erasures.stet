// A custodian says that one copy in a confirmed batch is gone: an old one, or a current edition
// that's given up.
import error
import json { Json }
import server/db { Tx }
import server/http
import server/verbs { Verbs }
import ./access { Bearer, Custodian }
import ./batches
import ./by_name
import ./catalog { NamedBundle }
import ./circles
import ./copies { BundleCopy }
import ./errors
import ./inventory { Inventory }
import ./names { BundleName }
import ./reach { Reach }

pub fn add_routes(edit router: http.Router<Bearer>) {
  router.with(inventory.limits, group => group.change("POST /batches/:id/erase", erase))
}

data Erased is Json { name: BundleName, even_if_current: Bool = false }

// One copy is gone. That's recorded whether or not it was spare, or a service needs it.
fn erase(custodian: Custodian, edit tx: Tx, id: Int, erased: Erased) {
  // A current edition only goes if the request says so, and it splits no circle.
  claim before access.erase(_, _, batch_id, name) {
    holds_current(id: batch_id, name: name) returned false
      or (erased.even_if_current and check_splits_no_circle(name: name) returned _)
  }

  if batches.confirmed_item(edit tx, id, erased.name).is_erased { return }

  if holds_current(edit tx, id, erased.name) {
    if not erased.even_if_current {
      fail error.conflict("That's the bundle's current edition.", code: "not_old")
    }

    check_splits_no_circle(edit tx, id, erased.name)
  }

  access.erase(custodian, edit tx, id, erased.name)
}

fn holds_current(edit tx: Tx, id: Int, name: Str) -> Bool {
  tx.one<Int>("select 1 from {access.bundles()} where name = {name} and batch_id = {id}")
    is not none
}

fn check_splits_no_circle(edit tx: Tx, id: Int, name: Text) {
  claim if succeeds {
    last inventory.load returned now and not circles.shares_a_circle(now.bundles, name)
  }

  if would_split_a_circle(inventory.load(edit tx).bundles, name) {
    fail errors.naming(
      error.conflict(
        "It would split a circle. To give that up, remove its batch",
        code: "split_circle",
      ),
      ["{id}"],
    )
  }
}

// A circle is sent whole, so erasing one of its members would leave it partly sent.
fn would_split_a_circle(bundles: [NamedBundle], name: Text) -> Bool {
  claim result == circles.shares_a_circle(bundles, name)

  erased = bundles.find_where(bundle => bundle.name == name)
    else panic("the database keeps a sent bundle registered")
  circle = Reach.of(bundles, erased).circle()
  proof by_name.unregistered_lead_nowhere(bundles, name)
  any at, bundle in bundles { circle[at] and bundle.name != name }
}

// ## Harm that never happens

// Only usable copies make a service recoverable, or are offered to restore from (recovery.stet).
pub proof fn no_erased_copy_is_usable(now: Inventory, batch_id: Int, name: Text) {
  // The database checks these as it records the erasure.
  require every bundle in now.bundles { bundle.name != name or bundle.batch_id != batch_id }
  require every each in now.old_copies { each.name != name or each.batch_id != batch_id }

  claim every one: BundleCopy {
    if one.name == name and one.batch_id == batch_id { not copies.is_usable(now.copies(), one) }
  }
}
