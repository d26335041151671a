// A coordinator turns the plan into transfer batches, and a custodian says which are abroad.
import error
import json { Json }
import sql { Row }
import server/db { Page, Tx }
import server/http { SignedIn }
import server/owned
import server/row
import server/verbs { Verbs }
import ./access { Batches, Bearer, Coordinator, Custodian }
import ./bodies { NoBody }
import ./consignment { Consignment }
import ./inventory

pub fn add_routes(edit router: http.Router<Bearer>) {
  router.with(inventory.limits, group => group.change("POST /batches", issue))
  router.read("GET /batches", list_batches)
  router.query("GET /batches/:id", show_batch)
  router.change("POST /batches/:id/confirm", confirm)
  router.change("POST /batches/:id/cancel", cancel)
  router.change("POST /batches/:id/remove", remove)
}

type Status = in_transit | confirmed | canceled | removed
Status is Json
Status is Row

data Batch is Json, Row { id: Int, service: Text, status: Status, bytes: Int, changed_at: Moment }
data Filter is http.Query { status: Status? = none }

fn list_batches(_: SignedIn<Bearer>, filter: Filter, paging: owned.Wanted<1000>) -> Page<Batch> {
  var rows = access.batches()
  if filter.status is some(status) { rows = rows.where("status = {status}") }
  db.page<Batch>(rows, "id", paging.page())
}

pub data Item is Json, Row { name: Text, edition: Int, bytes: Int, is_erased: Bool }
data Manifest is Json { batch: Batch, bundles: List<Item> }

fn show_batch(_: SignedIn<Bearer>, edit tx: Tx, id: Int) -> Manifest {
  Manifest {
    batch: error.found(tx.find<Batch>(access.batches(), id)),
    bundles: tx.all<Item>("select * from {items_of(id)} item order by name"),
  }
}

fn items_of(id: Int) -> sql.Rows<Item> {
  """
    select cargo.name, cargo.edition, cargo.bytes, exists (
      select 1 from {access.erasures()} where erasure.batch_id = {id} and erasure.name = cargo.name
    ) as is_erased
    from {access.cargo()} where cargo.batch_id = {id}
    """
}

// ## Issuing

type Target = Int where 1 <= it <= 1_000_000_000_000_000

data Order is Json { target_bytes: Target }
data Issued is Json { batches: List<Int> }

// It plans in the transaction that saves, so what's sent fits the catalog as it then is.
fn issue(coordinator: Coordinator, edit tx: Tx, order: Order) -> Issued {
  // Numbered here and not by a sequence, since the numbers give the order of travel.
  first_id = row.required(tx.one<Int>("select coalesce(max(id), 0) + 1 from {access.batches()}"))
  new = Consignment.of(inventory.load(edit tx), order.target_bytes, first_id)

  _ = tx.insert_all(access.issued_batches(coordinator), new.batches)
  _ = tx.insert_all(access.issued_cargo(coordinator), new.cargo)
  batch_of = Map.of(new.cargo, item => (copy item.name, item.batch_id))
  access.mark_sent(coordinator, edit tx, json.AsText(batch_of))
  Issued { batches: new.batches.map(batch => batch.id) }
}

// ## What becomes of a batch

// It has arrived whole.
fn confirm(custodian: Custodian, edit tx: Tx, id: Int, _: NoBody) {
  _ = advance(edit tx, access.received_batches(custodian), id, from: :in_transit, to: :confirmed)
}

// It won't arrive.
fn cancel(coordinator: Coordinator, edit tx: Tx, id: Int, _: NoBody) {
  if advance(edit tx, access.issued_batches(coordinator), id, from: :in_transit, to: :canceled) {
    access.empty_canceled_batch(coordinator, edit tx, id)
  }
}

// Its copy abroad was erased or lost. That's a fact, so it's recorded whatever refers to it.
fn remove(custodian: Custodian, edit tx: Tx, id: Int, _: NoBody) {
  if advance(edit tx, access.received_batches(custodian), id, from: :confirmed, to: :removed) {
    access.empty_removed_batch(custodian, edit tx, id)
  }
}

// Returns false for a repeat, which changes nothing.
fn advance(
  edit tx: Tx,
  rows: sql.Writable<Batches, sql.Everyone>,
  id: Int,
  from: Status,
  to: Status,
) -> Bool {
  status = error.found(tx.find<Batch>(rows, id)).status
  if status == to { return false }
  if status != from { fail wrong_status(status) }

  tx.must_change("update {rows} set status = {to}, changed_at = now() where id = {id}")
  true
}

fn wrong_status(status: Status) -> error.Error {
  error.conflict("That batch is {status}.", code: "wrong_status")
}

// One line of a manifest. It fails with 404 if there's none, and with 409 unless its batch is
// confirmed.
pub fn confirmed_item(edit tx: Tx, id: Int, name: Str) -> Item {
  item = error.found(tx.one<Item>("select * from {items_of(id)} item where name = {name}"))
  status = row.required(tx.find<Batch>(access.batches(), id)).status
  if status != :confirmed { fail wrong_status(status) }
  item
}
