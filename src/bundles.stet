// Ministries register their bundles. Everyone who's signed in can read them, to refer to them.
import error
import json { Json }
import sql { Row }
import server/db { Page, Tx }
import server/http { Created, SignedIn }
import server/owned
import server/row
import server/row_ids
import server/verbs { Verbs }
import ./access { Bearer, Ministry, PlacedBundle }
import ./by_name
import ./catalog { BundleBytes }
import ./corrections
import ./editions
import ./errors
import ./inventory
import ./names { Name, References }
import ./quotas

pub fn add_routes(edit router: http.Router<Bearer>) {
  router.read("GET /bundles", list_bundles)
  router.read("GET /bundles/:ministry/:name", show_bundle)
  router.with(inventory.limits, group => {
    group.change("PUT /bundles/:ministry/:name", register)
    group.change("DELETE /bundles/:ministry/:name", unregister)
    group.change("POST /bundles/:ministry/:name/editions", publish)
  })
}

data Filter is http.Query { ministry: Name? = none }

fn list_bundles(
  _: SignedIn<Bearer>,
  filter: Filter,
  paging: owned.Wanted<100>,
) -> Page<PlacedBundle> {
  var rows = access.placed_bundles()
  if filter.ministry is some(ministry) { rows = rows.where("ministry = {ministry}") }
  db.page<PlacedBundle>(rows, "name", paging.page())
}

fn show_bundle(_: SignedIn<Bearer>, ministry: Name, name: Name) -> PlacedBundle {
  full_name = names.of_bundle(ministry, name)
  error.found(
    db.one<PlacedBundle>("select * from {access.placed_bundles()} placed where name = {full_name}")
  )
}

// `refers_to` has no default, since leaving it out by mistake would make a service look
// recoverable.
data Description is Json { bytes: BundleBytes, refers_to: References }

data Stored is Row { bytes: Int, refers_to: List<Text>, batch_id: Int? }

// A bundle may refer to ones that aren't registered yet, or no circle could ever be entered.
fn register(owner: Ministry, edit tx: Tx, name: Name, new: Description) {
  // It's new, or keeps its references, or its new ones have been checked.
  claim if succeeds {
    check_correction(
      name: names.of_bundle(owner.name, name),
      refers_to: names.as_set(new.refers_to),
    ) returned _
      or any Tx.one<Stored>(_, _) returned found {
        if found is some(stored) { stored.refers_to == names.as_set(new.refers_to) }
      }
  }

  full_name = names.of_bundle(owner.name, name)
  refers_to = names.as_set(new.refers_to)
  rows = access.own_bundles(owner)
  if tx.one<Stored>("select * from {rows} where name = {full_name}") is some(stored) {
    if stored.bytes != new.bytes and stored.batch_id is not none {
      fail error.conflict("Its size is fixed while it's in transit or abroad.", code: "in_use")
    }

    if stored.refers_to != refers_to { check_correction(edit tx, full_name, refers_to) }
  }

  tx.execute("""
    insert into {rows} (name, ministry, bytes, refers_to)
    values ({full_name}, {owner.name}, {new.bytes}, {refers_to}::text[])
    on conflict (name) do update set bytes = excluded.bytes, refers_to = excluded.refers_to
    """)
  quotas.check(edit tx)
}

const max_batches_named = 10

fn check_correction(edit tx: Tx, name: Text, refers_to: List<Text>) {
  claim if succeeds {
    last inventory.load returned now
      and corrections.is_right_answer(now.bundles, name, refers_to, none)
  }

  refusal = corrections.refusal(inventory.load(edit tx), name, refers_to) else return
  fail match refusal {
    :drops_reference => in_use()
    :unregistered(first) => unregistered(first)
    :split_circle(batches) => errors.naming(
      error.conflict(
        "It would split a circle. First cancel or remove these batches",
        code: "split_circle",
      ),
      batches.first_items(max_batches_named).map(id => "{id}"),
    )
  }
}

fn unregistered(first: Text) -> error.Error {
  errors.naming(
    error.conflict("It would lead to a bundle that isn't registered", code: "unregistered"),
    [first],
  )
}

fn in_use() -> error.Error {
  error.conflict("It has been sent, or a bundle that leads to it has.", code: "in_use")
}

data Published is Json { edition: Int, renewed: List<Text> }

// Any account may read these names in the manifests, even once their bundles are deleted.
Published is row_ids.Searchable { skip renewed }

fn publish(owner: Ministry, edit tx: Tx, name: Name, new: Description) -> Created<Published> {
  full_name = names.of_bundle(owner.name, name)
  refers_to = names.as_set(new.refers_to)
  renewed = find_renewed(edit tx, full_name, refers_to)
  access.supersede(owner, edit tx, renewed + [full_name])
  edition = row.required(tx.execute_one<Int>("""
    update {access.own_bundles(owner)} set bytes = {new.bytes}, refers_to = {refers_to}::text[]
    where name = {full_name} returning edition
    """))
  quotas.check(edit tx)
  Created(Published { edition, renewed })
}

fn find_renewed(edit tx: Tx, name: Text, refers_to: List<Text>) -> List<Text> {
  match error.found(editions.outcome(inventory.load(edit tx).bundles, name, refers_to)) {
    :unregistered(first) => fail unregistered(first)
    :renews(renewed) => renewed
  }
}

fn unregister(owner: Ministry, edit tx: Tx, name: Name) {
  claim if succeeds {
    check_not_relied_on(name: names.of_bundle(owner.name, name)) returned _
  }

  full_name = names.of_bundle(owner.name, name)
  check_not_relied_on(edit tx, full_name)
  tx.must_change("delete from {access.own_bundles(owner)} where name = {full_name}")
}

// This covers a bundle that's back at home while a sent one still leads to it, since registering it
// again could close a circle that has one part abroad (circles.stet).
fn check_not_relied_on(edit tx: Tx, name: Text) {
  claim if succeeds {
    last inventory.load returned now
      and not by_name.is_relied_on(now.bundles, name)
      and every each in now.old_copies { each.name != name and not each.refers_to.has(name) }
  }

  now = inventory.load(edit tx)
  if now.is_relied_on(name) { fail in_use() }
  if now.old_copies.any(each => each.name == name or each.refers_to.has(name)) {
    fail error.conflict("It has an old copy, or one refers to it.", code: "in_use")
  }
}
