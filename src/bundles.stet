// Ministries register their bundles. Everyone who's signed in can read them, to refer to them.
import error
import json { Json }
import server/db { Page, Tx }
import server/http { SignedIn }
import server/owned
import server/verbs { Verbs }
import ./access { Ministry, PlacedBundle }
import ./catalog { BundleBytes }
import ./names { Name, References }
import ./quotas

pub fn add_routes(edit router: http.Router<Text>) {
  router.read("GET /bundles", list_bundles)
  router.read("GET /bundles/:ministry/:name", show_bundle)
  router.change("PUT /bundles/:ministry/:name", register)
  router.change("DELETE /bundles/:ministry/:name", unregister)
}

data Filter is http.Query { ministry: Name? = none }

fn list_bundles(
  _: SignedIn<Text>,
  filter: Filter,
  paging: owned.Wanted<100>,
) -> Page<PlacedBundle> {
  var rows = access.placed_bundles()
  if filter.ministry is some(ministry) { rows = rows.where("ministry = {ministry}") }
  db.page<PlacedBundle>(rows, "name", paging.page())
}

fn show_bundle(_: SignedIn<Text>, ministry: Name, name: Name) -> PlacedBundle {
  full_name = names.of_bundle(ministry, name)
  error.found(
    db.one<PlacedBundle>("select * from {access.placed_bundles()} placed where name = {full_name}")
  )
}

// `refers_to` has no default, since leaving it out by mistake would make a service look
// recoverable.
data Description is Json { bytes: BundleBytes, refers_to: References }

// A bundle may refer to ones that aren't registered yet, or no circle could ever be entered.
fn register(owner: Ministry, edit tx: Tx, name: Name, new: Description) {
  full_name = names.of_bundle(owner.name, name)
  refers_to = names.as_set(new.refers_to)
  tx.execute("""
    insert into {access.own_bundles(owner)} (name, ministry, bytes, refers_to)
    values ({full_name}, {owner.name}, {new.bytes}, {refers_to}::text[])
    on conflict (name) do update set bytes = excluded.bytes, refers_to = excluded.refers_to
    """)
  quotas.check(edit tx)
}

fn unregister(owner: Ministry, edit tx: Tx, name: Name) {
  full_name = names.of_bundle(owner.name, name)
  tx.must_change("delete from {access.own_bundles(owner)} where name = {full_name}")
}
