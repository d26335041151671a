// Who is calling, and which rows they may reach. A statement takes each table from one of these
// functions, so a handler can only write what its caller may.

import error
import json { Json }
import keys
import sql { Row }
import server/auth
import server/db { Tx }
import server/http { SignedIn, Staff }
import server/tables
import server/verbs
import ./catalog { Place }

// ## Callers

// The library knows a role by its number, and takes the last for its staff.
pub type Role = ministry | custodian | coordinator
pub Role is Json
pub Role is Row

// Writes take turns, so what a handler has read is still true when it commits. Every write needs
// one of the three callers below, and admitting one takes this lock. Nearly all writes read the
// whole catalog, so serializable transactions would keep aborting one another.
fn wait_for_turn(edit tx: Tx) {
  _ = tx.one<Int>("select id from {Embassy.rows()} for update")
    else panic("a migration adds the embassy")
}

pub check Coordinator {}

pub Coordinator is verbs.Caller<Text> {
  checks = ["coordinator"]
  fn admit(take _by: Staff<Text>, _given: (), edit tx: Tx) -> Coordinator {
    claim if succeeds { wait_for_turn returned _ }

    wait_for_turn(edit tx)
    Coordinator {}
  }
}

// The ministry that the path names, acting for itself.
pub check Ministry { pub readonly name: Text }

data InMinistry { ministry: Text }

pub Ministry is verbs.Caller<Text> {
  checks = ["ministry"]
  fn admit(take by: SignedIn<Text>, given: InMinistry, edit tx: Tx) -> Ministry {
    claim if succeeds { by.role == Int(Role.ministry) and result.name == by.id }
    claim if succeeds { wait_for_turn returned _ }

    if by.role != Int(Role.ministry) or by.id != given.ministry { fail error.forbidden() }
    wait_for_turn(edit tx)
    Ministry { name: given.ministry }
  }
}

// Someone at the embassy, whose word says what's there.
pub check Custodian {}

pub Custodian is verbs.Caller<Text> {
  checks = ["custodian"]
  fn admit(take by: SignedIn<Text>, _given: (), edit tx: Tx) -> Custodian {
    claim if succeeds { by.role == Int(Role.custodian) }
    claim if succeeds { wait_for_turn returned _ }

    if by.role != Int(Role.custodian) { fail error.forbidden() }
    wait_for_turn(edit tx)
    Custodian {}
  }
}

// The first coordinator has no account. No account's name has a colon, so none can share this id.
const admin_id: Str = "setting:admin"

data TokenOwner is Row { name: Text, role: Role }

// The admin's token is a setting. Every other is stored, as its hash.
pub fn sign_in(request: http.SignInRequest, admin_token: keys.Key) -> auth.SignIn<Text> {
  proof = auth.verify_key("ADMIN_TOKEN", request.bearer(), admin_token) catch e {
    return auth.key_unavailable(e)
  }

  if proof is not none {
    return auth.by_proof_lookup(proof, _ => :found(copy admin_id, Int(Role.coordinator)))
  }

  auth.by_hash(request.bearer(), hash => {
    owner = Accounts.whole().find_by_token<TokenOwner>("token_hash", hash) else return :unknown
    :found(owner.name, Int(owner.role))
  })
}

// ## Tables

pub type Accounts {}

Accounts is tables.Shared {
  name = "account"
  fixed = ["name", "role"]
}

pub fn accounts(_: Coordinator) -> sql.Writable<Accounts, sql.Everyone> { Accounts.rows() }

pub type Bundles {}

Bundles is tables.Shared {
  name = "bundle"
  fixed = ["name", "ministry"]
}

pub fn bundles() -> sql.Rows<Bundles> { Bundles.rows().read_only() }

pub fn own_bundles(owner: Ministry) -> sql.Writable<Bundles, sql.Everyone> {
  Bundles.rows().restrict_to("ministry = {owner.name}")
}

pub type Services {}

Services is tables.Shared {
  name = "service"
  fixed = ["name"]
}

pub fn services() -> sql.Rows<Services> { Services.rows().read_only() }

pub fn editable_services(_: Coordinator) -> sql.Writable<Services, sql.Everyone> { Services.rows() }

pub type Embassy {}
Embassy is tables.Shared { name = "embassy" }

pub fn embassy() -> sql.Rows<Embassy> { Embassy.rows().read_only() }

pub fn editable_embassy(_: Coordinator) -> sql.Writable<Embassy, sql.Everyone> { Embassy.rows() }

pub type Batches {}

Batches is tables.Shared {
  name = "batch"
  fixed = ["id", "service", "bytes"]
}

pub fn batches() -> sql.Rows<Batches> { Batches.rows().read_only() }

// A coordinator can't say that anything is abroad.
pub fn issued_batches(_: Coordinator) -> sql.Writable<Batches, sql.Everyone> {
  Batches.rows().restrict_to("true", after_write: "status in ('in_transit', 'canceled')")
}

pub fn received_batches(_: Custodian) -> sql.Writable<Batches, sql.Everyone> { Batches.rows() }

// What each batch held when it was issued, which is kept even if the batch ends.
pub type Cargo {}

Cargo is tables.Shared {
  name = "cargo"
  fixed = ["batch_id", "name", "bytes"]
}

pub fn cargo() -> sql.Rows<Cargo> { Cargo.rows().read_only() }

pub fn issued_cargo(_: Coordinator) -> sql.Writable<Cargo, sql.Everyone> { Cargo.rows() }

// Points each bundle in the batches from `first_id` on at its batch.
pub fn mark_sent(_: Coordinator, first_id: Int) -> sql.Statement {
  """
    update {Bundles.rows()}
    set batch_id = (select max(cargo.batch_id) from {cargo()} where cargo.name = bundle.name)
    where name in (select cargo.name from {cargo()} where cargo.batch_id >= {first_id})
    """
}

// Returns a batch's bundles to home, if it has been canceled or removed.
pub fn release_if_ended(batch_id: Int) -> sql.Statement {
  """
    update {Bundles.rows()} set batch_id = null
    where batch_id in (
      select batch.id from {batches()}
      where batch.id = {batch_id} and batch.status in ('canceled', 'removed'))
    """
}

// Each bundle, with where it is.
pub fn placed_bundles() -> sql.Rows<PlacedBundle> {
  """
    select bundle.*, coalesce(batch.status, 'at_home') as place
    from {bundles()} left join {batches()} on batch.id = bundle.batch_id
    """
}

pub data PlacedBundle is Json, Row {
  name: Text,
  ministry: Text,
  bytes: Int,
  refers_to: List<Text>,
  place: Place,
  batch_id: Int?,
}
