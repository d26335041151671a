// Who is calling, which rows they may reach, and the few writes that reach further. A statement
// takes each table from one of these functions, so a handler can only write what its caller may.

import error
import json { Json }
import keys
import sql { Row }
import server/auth
import server/db { Tx }
import server/http { SignedIn, Staff }
import server/tables
import server/verbs
import ./catalog { Place }

// ## Callers

// The library knows a role by its number, and takes the last for its staff.
pub type Role = ministry | custodian | coordinator
pub Role is Json
pub Role is Row

// Who sent a request, and with which token. The admin's token isn't stored, so it has no hash.
pub type Bearer { name: Text, token_hash: List<u8>? }

// Writes take turns, so what a handler has read is still true when it commits. Every write needs
// a Coordinator, a Ministry or a Custodian, and admitting one takes this lock. Nearly all writes
// read the whole catalog, so serializable transactions would keep aborting one another.
fn wait_for_turn(edit tx: Tx, bearer: Bearer) {
  // The token may have been replaced since sign-in. Under the lock, it can't be until the commit.
  claim if succeeds { check_token(bearer: bearer) returned _ }
  claim before check_token(_, _) { lock_embassy returned _ }

  lock_embassy(edit tx)
  check_token(edit tx, bearer)
}

fn lock_embassy(edit tx: Tx) {
  _ = tx.one<Int>("select id from {Embassy.rows()} for update")
    else panic("a migration adds the embassy")
}

fn check_token(edit tx: Tx, bearer: Bearer) {
  hash = bearer.token_hash else return
  if tx.one<Text>("select name from {Accounts.rows()} where token_hash = {hash}") is none {
    fail error.new(401, "That token has been replaced.", code: "token_replaced")
  }
}

// The first coordinator goes by ADMIN_TOKEN, which can't be an account's name.
pub check Coordinator { pub readonly name: Text }

pub Coordinator is verbs.Caller<Bearer> {
  checks = ["coordinator"]
  fn admit(take by: Staff<Bearer>, _given: (), edit tx: Tx) -> Coordinator {
    claim if succeeds { by.role == Int(Role.coordinator) }
    claim if succeeds { wait_for_turn(bearer: by.id) returned _ }

    if by.role != Int(Role.coordinator) { fail error.forbidden() }
    wait_for_turn(edit tx, by.id)
    Coordinator { name: if by.id.name == admin_id { "ADMIN_TOKEN" } else { by.id.name } }
  }
}

// A coordinator who only reads, and so doesn't wait for the lock.
pub check ReadingCoordinator {}

pub ReadingCoordinator is verbs.Caller<Bearer> {
  checks = ["coordinator"]
  may_write = false
  fn admit(take by: Staff<Bearer>, _given: (), edit _tx: verbs.NoDatabase) -> ReadingCoordinator {
    claim succeeds == (by.role == Int(Role.coordinator))

    if by.role != Int(Role.coordinator) { fail error.forbidden() }
    ReadingCoordinator {}
  }
}

// The ministry that the path names, acting for itself.
pub check Ministry { pub readonly name: Text }

data InMinistry { ministry: Text }

pub Ministry is verbs.Caller<Bearer> {
  checks = ["ministry"]
  fn admit(take by: SignedIn<Bearer>, given: InMinistry, edit tx: Tx) -> Ministry {
    claim if succeeds { by.role == Int(Role.ministry) and result.name == by.id.name }
    claim if succeeds { wait_for_turn(bearer: by.id) returned _ }

    if by.role != Int(Role.ministry) or by.id.name != given.ministry { fail error.forbidden() }
    wait_for_turn(edit tx, by.id)
    Ministry { name: given.ministry }
  }
}

// Someone at the embassy, whose word says what's there.
pub check Custodian {}

pub Custodian is verbs.Caller<Bearer> {
  checks = ["custodian"]
  fn admit(take by: SignedIn<Bearer>, _given: (), edit tx: Tx) -> Custodian {
    claim if succeeds { by.role == Int(Role.custodian) }
    claim if succeeds { wait_for_turn(bearer: by.id) returned _ }

    if by.role != Int(Role.custodian) { fail error.forbidden() }
    wait_for_turn(edit tx, by.id)
    Custodian {}
  }
}

// The first coordinator has no account. No account's name has a colon, so none can share this id.
const admin_id: Str = "setting:admin"

data TokenOwner is Row { name: Text, role: Role }

// The admin's token is a setting. Every other is stored, as its hash.
pub fn sign_in(request: http.SignInRequest, admin_token: keys.Key) -> auth.SignIn<Bearer> {
  proof = auth.verify_key("ADMIN_TOKEN", request.bearer(), admin_token) catch e {
    return auth.key_unavailable(e)
  }

  if proof is none {
    return auth.by_hash_with_id(request.bearer(), find_account, who => who.name)
  }

  auth.by_proof_lookup_with_id(
    proof,
    _ => :found(Bearer { name: admin_id, token_hash: none }, Int(Role.coordinator)),
    who => who.name,
  )
}

fn find_account(take hash: [u8; 32]) -> auth.LookupResult<Bearer> {
  owner = Accounts.whole().find_by_token<TokenOwner>("token_hash", hash) else return :unknown
  :found(Bearer { name: owner.name, token_hash: copy hash[..] }, Int(owner.role))
}

// ## Tables

pub type Accounts {}

Accounts is tables.Shared {
  name = "account"
  fixed = ["name", "role"]
}

pub fn accounts(_: Coordinator) -> sql.Writable<Accounts, sql.Everyone> { Accounts.rows() }

pub data ListedAccount is Row { name: Text, role: Role, issued_by: Text? }
pub ListedAccount is Json { writes_null = true }

// These rows leave out the token's hash.
pub fn listed_accounts(_: ReadingCoordinator) -> sql.Rows<ListedAccount> {
  "select name, role, issued_by from {Accounts.rows()}"
}

pub type Bundles {}

Bundles is tables.Shared {
  name = "bundle"
  fixed = ["name", "ministry"]
}

pub fn bundles() -> sql.Rows<Bundles> { Bundles.rows().read_only() }

pub data PlacedBundle is Json, Row {
  name: Text,
  ministry: Text,
  edition: Int,
  bytes: Int,
  refers_to: List<Text>,
  place: Place,
  batch_id: Int?,
}

// Each bundle, with where it is. A join could read every batch that there has ever been.
pub fn placed_bundles() -> sql.Rows<PlacedBundle> {
  """
    select bundle.*, case when bundle.batch_id is null then 'at_home' else (
      select batch.status from {batches()} where batch.id = bundle.batch_id
    ) end as place
    from {bundles()}
    """
}

pub fn own_bundles(owner: Ministry) -> sql.Writable<Bundles, sql.Everyone> {
  Bundles.rows().restrict_to("ministry = {owner.name}")
}

pub type Services {}

Services is tables.Shared {
  name = "service"
  fixed = ["name"]
}

pub fn services() -> sql.Rows<Services> { Services.rows().read_only() }

pub fn editable_services(_: Coordinator) -> sql.Writable<Services, sql.Everyone> { Services.rows() }

pub type Embassy {}
Embassy is tables.Shared { name = "embassy" }

pub fn embassy() -> sql.Rows<Embassy> { Embassy.rows().read_only() }

pub fn editable_embassy(_: Coordinator) -> sql.Writable<Embassy, sql.Everyone> { Embassy.rows() }

pub type Batches {}

Batches is tables.Shared {
  name = "batch"
  fixed = ["id", "service", "bytes"]
}

pub fn batches() -> sql.Rows<Batches> { Batches.rows().read_only() }

// A coordinator can't say that anything is abroad.
pub fn issued_batches(_: Coordinator) -> sql.Writable<Batches, sql.Everyone> {
  Batches.rows().restrict_to("true", after_write: "status in ('in_transit', 'canceled')")
}

pub fn received_batches(_: Custodian) -> sql.Writable<Batches, sql.Everyone> { Batches.rows() }

// What each batch held when it was issued, which is kept even if the batch ends.
pub type Cargo {}

Cargo is tables.Shared {
  name = "cargo"
  fixed = ["batch_id", "name", "edition", "bytes"]
}

pub fn cargo() -> sql.Rows<Cargo> { Cargo.rows().read_only() }

pub fn issued_cargo(_: Coordinator) -> sql.Writable<Cargo, sql.Everyone> { Cargo.rows() }

// Earlier editions that are still in transit or abroad.
pub type OldCopies {}
OldCopies is tables.Shared { name = "old_copy" }

pub fn old_copies() -> sql.Rows<OldCopies> { OldCopies.rows().read_only() }

// The lines of manifests whose copies have been erased.
pub type Erasures {}
Erasures is tables.Shared { name = "erasure" }

pub fn erasures() -> sql.Rows<Erasures> { Erasures.rows().read_only() }

// ## Writes
//
// These change rows that no function above lets their caller write. Each takes that caller, and
// runs its own statements, so the rows never leave this file.

// Points each of these bundles at its batch. It doesn't look them up in the cargo, since Postgres
// would choose how to do that from the batches that came before.
pub fn mark_sent(_: Coordinator, edit tx: Tx, batch_of: json.AsText<Map<Text, Int>>) {
  tx.execute("""
    update {Bundles.rows()} set batch_id = ((select {batch_of}::jsonb) ->> name)::bigint
    where (select {batch_of}::jsonb) ->> name is not null
    """)
}

// Gives these bundles a new edition at home, and the database keeps an old copy of each that was
// sent. This is the only way for a ministry to change another's bundles.
pub fn supersede(_: Ministry, edit tx: Tx, names: [Text]) {
  tx.execute(
    "update {Bundles.rows()} set edition = edition + 1, batch_id = null where name = any({names})"
  )
}

// Records that a batch's copy of a bundle is gone. If that was current, the bundle is at home
// again.
pub fn erase(_: Custodian, edit tx: Tx, batch_id: Int, name: Str) {
  tx.must_change("""
    insert into {Erasures.rows()} (batch_id, name, edition, bytes)
    select batch_id, name, edition, bytes from {cargo()}
    where batch_id = {batch_id} and name = {name}
    """)
  tx.execute("delete from {OldCopies.rows()} where batch_id = {batch_id} and name = {name}")
  tx.execute(
    "update {Bundles.rows()} set batch_id = null where batch_id = {batch_id} and name = {name}"
  )
}

pub fn empty_canceled_batch(_: Coordinator, edit tx: Tx, id: Int) { empty_if_ended(edit tx, id) }

pub fn empty_removed_batch(_: Custodian, edit tx: Tx, id: Int) { empty_if_ended(edit tx, id) }

// Returns a batch's bundles to home and forgets its old copies, if it has been canceled or removed.
fn empty_if_ended(edit tx: Tx, id: Int) {
  ended = batches().where("id = {id} and status in ('canceled', 'removed')")
  tx.execute(
    "update {Bundles.rows()} set batch_id = null where batch_id in (select batch.id from {ended})"
  )
  tx.execute("delete from {OldCopies.rows()} where batch_id in (select batch.id from {ended})")
}
