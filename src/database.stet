// The tables, what the database refuses today, and then the order in which it came to be so.
// `stet test` checks every statement in the program against these.
//
// Each constant here is a migration that has run, so never edit one. Add another, and list it at
// the end of `Migrations`. An `ignorable` one doesn't stop a deploy from going back to a build
// without it.
import server/db
import server/db_rules
import server/idempotency_sql
import ./retired_rules

// ## Tables
//
// The steps in this section leave these columns, with each table's key before the bar.
//
//   account   name           | role, token_hash, issued_by
//   service   name           | rank, needs
//   embassy   id             | capacity_bytes
//   bundle    name           | ministry, bytes, refers_to, batch_id, edition
//   batch     id             | service, status, bytes, changed_at
//   cargo     batch_id, name | bytes, edition
//   old_copy  name, edition  | bytes, refers_to, batch_id, serves_until
//   erasure   batch_id, name | edition, bytes
//
// The embassy has one row. A bundle's row is its current edition, which has a `batch_id` while it's
// sent. Cargo is the lines of the batches' manifests. A sent bundle, an old copy and an erasure
// each have a foreign key to their line, which holds them to its size and edition.

const create_account = db.step(
  "create_account",
  """
    create table account (
      name text primary key,
      role text not null check (role in ('ministry', 'custodian', 'coordinator')),
      token_hash bytea not null unique)
    """,
)

// It's null for older tokens. A build without it would replace a token and leave the last one's
// issuer, so it isn't ignorable.
const add_account_issued_by =
  db.step("add_account_issued_by", "alter table account add issued_by text")

const create_service = db.step(
  "create_service",
  """
    create table service (
      name text primary key,
      rank integer not null unique deferrable,
      needs text[] not null check (cardinality(needs) > 0))
    """,
)

const create_embassy = db.step(
  "create_embassy",
  """
    create table embassy (
      id integer primary key check (id = 1),
      capacity_bytes bigint not null check (capacity_bytes >= 0));
    insert into embassy values (1, 0)
    """,
)

const create_bundle = db.step(
  "create_bundle",
  """
    create table bundle (
      name text primary key,
      ministry text not null references account,
      bytes bigint not null check (bytes >= 0),
      refers_to text[] not null,
      constraint named_by_its_ministry check (split_part(name, '/', 1) = ministry));
    create index bundle_by_ministry on bundle (ministry, name)
    """,
)

const create_batch = db.step(
  "create_batch",
  """
    create table batch (
      id bigint primary key,
      service text not null,
      status text not null default 'in_transit'
        check (status in ('in_transit', 'confirmed', 'canceled', 'removed')),
      bytes bigint not null check (bytes >= 0),
      changed_at timestamptz not null default now());
    create table cargo (
      batch_id bigint not null references batch,
      name text not null,
      bytes bigint not null,
      primary key (batch_id, name));
    create index cargo_by_name on cargo (name, batch_id);
    alter table bundle add batch_id bigint references batch;
    create index bundle_by_batch on bundle (batch_id)
    """,
)

// `add_editions` replaces both of the keys that this adds.
const sent_bundle_is_cargo = db.step(
  "sent_bundle_is_cargo",
  """
    alter table cargo add constraint cargo_by_bundle unique (name, batch_id, bytes);
    drop index cargo_by_name;
    alter table bundle
      drop constraint bundle_batch_id_fkey,
      add constraint bundle_batch_id_fkey
        foreign key (name, batch_id, bytes) references cargo (name, batch_id, bytes)
    """,
).ignorable()

// The key has a sent bundle be the size and the edition that its manifest says.
const add_editions = db.step(
  "add_editions",
  """
    alter table cargo
      add edition bigint not null default 1,
      add constraint cargo_by_edition unique (name, batch_id, bytes, edition);
    alter table bundle
      add edition bigint not null default 1 check (edition >= 1),
      drop constraint bundle_batch_id_fkey,
      add constraint bundle_batch_id_fkey foreign key (name, batch_id, bytes, edition)
        references cargo (name, batch_id, bytes, edition);
    alter table cargo drop constraint cargo_by_bundle
    """,
)

// An old copy serves the batches up to `serves_until`, the last that was issued before it became
// old. Its row is deleted when it's erased, or its batch ends.
const create_old_copy = db.step(
  "create_old_copy",
  """
    create table old_copy (
      name text not null references bundle,
      edition bigint not null,
      bytes bigint not null,
      refers_to text[] not null,
      batch_id bigint not null,
      serves_until bigint not null,
      primary key (name, edition),
      foreign key (name, batch_id, bytes, edition)
        references cargo (name, batch_id, bytes, edition));
    create index old_copy_by_batch on old_copy (batch_id);
    create table erasure (
      batch_id bigint not null,
      name text not null,
      edition bigint not null,
      bytes bigint not null,
      primary key (batch_id, name),
      foreign key (name, batch_id, bytes, edition)
        references cargo (name, batch_id, bytes, edition))
    """,
)

// Postgres is to expect few lines in a batch, whatever it has seen. After one large batch, it could
// otherwise look for each new one's lines by reading all of `cargo_by_edition`.
const cargo_is_found_by_its_batch = db.step(
  "cargo_is_found_by_its_batch",
  "alter table cargo alter batch_id set (n_distinct = -1); analyze cargo",
).ignorable()

// ## Rules on the capacity
//
// Every rule from here on is in force. Some are plain triggers, since issuing pays for a step from
// db_rules that has a subquery on a bundle or a batch, once for each that it writes. Where a
// trigger sets `enable_seqscan`, that stops a plan that was made for small tables from scanning
// large ones.

// The sent bundles and the old copies fit the capacity. This reads nothing that was erased,
// canceled or removed. The other rules only let the total rise as a batch is added, so that updates
// the embassy, which has such writes take turns and checks them once. It fails as a rule with a
// `message` does, to get a 409.
const embassy_has_room_for_what_is_sent = db.step(
  "embassy_has_room_for_what_is_sent",
  """
    create function check_room() returns trigger language plpgsql as $$ begin
      if (select capacity_bytes from embassy)
        < (select coalesce(sum(bytes), 0) from bundle where batch_id is not null)
          + (select coalesce(sum(bytes), 0) from old_copy)
      then
        raise using errcode = '23R01', message = tg_name, constraint =
          tg_name || ' More than that is in transit or abroad. Cancel or remove batches first.';
      end if;
      return null;
    end $$;
    create constraint trigger embassy_has_room_for_what_is_sent after insert or update on embassy
      initially deferred for each row execute function check_room();

    create function touch_embassy() returns trigger language plpgsql as $$ begin
      update embassy set capacity_bytes = capacity_bytes;
      return null;
    end $$;
    create trigger new_batches_need_room after insert on batch execute function touch_embassy()
    """,
).ignorable()

// ## Rules on batches and their manifests

const batch_starts_in_transit =
  db_rules.on_insert("batch_starts_in_transit", "batch", "new.status = 'in_transit'").ignorable()

const batch_only_advances = db_rules.on_update(
  "batch_only_advances",
  "batch",
  """
    (new.id, new.service, new.bytes) = (old.id, old.service, old.bytes)
    and (old.status, new.status) in (
      ('in_transit', 'confirmed'), ('in_transit', 'canceled'), ('confirmed', 'removed'))
    """,
).ignorable()

// A batch is the size of its cargo. Until it ends, each line is a current edition, an old copy or
// erased, and after that no copy is in it. An erasure in transit makes the last count null, which
// breaks the rule.
const batch_holds_its_copies = db_rules.always(
  "batch_holds_its_copies",
  "batch",
  """
    (select sum(cargo.bytes) = batch.bytes
       and (select count(*) from bundle where bundle.batch_id = batch.id)
         + (select count(*) from old_copy where old_copy.batch_id = batch.id)
         = case when batch.status in ('in_transit', 'confirmed') then count(*) - (
             select count(*) from erasure where erasure.batch_id = batch.id
             having count(*) = 0 or batch.status = 'confirmed')
           else 0 end
     from cargo where cargo.batch_id = batch.id)
    """,
)

// No line is added later. A batch in transit can't be updated, so its time is that of the
// transaction that issued it.
const cargo_comes_with_its_batch = db_rules.on_insert(
  "cargo_comes_with_its_batch",
  "cargo",
  "(select status = 'in_transit' and changed_at = now() from batch where id = new.batch_id)",
).ignorable()

const cargo_is_fixed = db_rules.on_update("cargo_is_fixed", "cargo", "false").ignorable()
const cargo_is_kept = db_rules.on_delete("cargo_is_kept", "cargo", "false").ignorable()

// ## Rules on bundles

const sent_bundle_stays = db_rules.on_delete("sent_bundle_stays", "bundle", "old.batch_id is null")

// It tries `=` first, since `@>` compares every pair of references, and ending a batch updates all
// of its bundles.
const sent_edition_only_gains_references = db_rules.on_update(
  "sent_edition_only_gains_references",
  "bundle",
  """
    old.batch_id is null or new.edition <> old.edition or (
      new.bytes = old.bytes and coalesce(new.batch_id, old.batch_id) = old.batch_id
      and (new.refers_to = old.refers_to
        or (new.refers_to @> old.refers_to and not old.refers_to @> new.refers_to)))
    """,
)

// Otherwise a transaction could take a bundle out of its batch, change it and put it back.
const edition_stays_until_ended_or_erased = db.step(
  "edition_stays_until_ended_or_erased",
  """
    create function check_departure() returns trigger language plpgsql
    set enable_seqscan = off as $$ begin
      if (select status in ('canceled', 'removed') from batch where id = old.batch_id) then
        return null;
      elsif exists (select 1 from erasure where batch_id = old.batch_id and name = old.name) then
        return null;
      end if;
      raise check_violation using constraint = tg_name, message = tg_name;
    end $$;
    create constraint trigger edition_stays_until_ended_or_erased after update on bundle
      initially deferred for each row
      when (old.batch_id is not null and new.batch_id is null and new.edition = old.edition)
      execute function check_departure()
    """,
).ignorable()

const new_edition_starts_at_home = db_rules.on_update(
  "new_edition_starts_at_home",
  "bundle",
  "new.edition = old.edition or (new.edition = old.edition + 1 and new.batch_id is null)",
)

// ## Rules on old copies

// The database makes each old copy itself, so it's just what was sent.
const new_edition_leaves_an_old_copy = db.step(
  "new_edition_leaves_an_old_copy",
  """
    create function leave_old_copy() returns trigger language plpgsql as $$ begin
      insert into old_copy (name, edition, bytes, refers_to, batch_id, serves_until) values (
        old.name, old.edition, old.bytes, old.refers_to, old.batch_id, (select max(id) from batch));
      return null;
    end $$;
    create trigger leave_old_copy after update of edition on bundle for each row
      when (new.edition <> old.edition and old.batch_id is not null)
      execute function leave_old_copy()
    """,
)

const old_copy_is_fixed = db_rules.on_update("old_copy_is_fixed", "old_copy", "false")

const old_copy_is_not_replaced = db_rules.on_delete(
  "old_copy_is_not_replaced",
  "old_copy",
  "not exists (select 1 from old_copy where name = old.name and edition = old.edition)",
)

// With these two triggers, no old copy doubles for another line of its batch, or gives its place to
// one. So the copies that `batch_holds_its_copies` counts are just the lines that haven't been
// erased. `check_departure` comes from `edition_stays_until_ended_or_erased`.
const superseded_copy_keeps_its_line = db.step(
  "superseded_copy_keeps_its_line",
  """
    create function check_older() returns trigger language plpgsql
    set enable_seqscan = off as $$ begin
      if (select edition from bundle where name = new.name) <= new.edition then
        raise check_violation using constraint = tg_name, message = tg_name;
      end if;
      return null;
    end $$;
    create constraint trigger superseded_copy_is_older after insert on old_copy
      initially deferred for each row execute function check_older();
    create constraint trigger superseded_copy_stays_until_ended_or_erased after delete on old_copy
      initially deferred for each row execute function check_departure()
    """,
).ignorable()

// ## Rules on erasures

// `batch_holds_its_copies` only counts, so it would let another copy go in this one's place.
const erasure_takes_its_own_copy = db.step(
  "erasure_takes_its_own_copy",
  """
    create function check_erasure() returns trigger language plpgsql
    set enable_seqscan = off as $$ begin
      if exists (select 1 from bundle where name = new.name and batch_id = new.batch_id)
        or exists (select 1 from old_copy where name = new.name and batch_id = new.batch_id)
      then
        raise check_violation using constraint = tg_name, message = tg_name;
      end if;
      return null;
    end $$;
    create constraint trigger erasure_takes_its_own_copy after insert on erasure
      initially deferred for each row execute function check_erasure()
    """,
).ignorable()

const erasure_is_fixed = db_rules.on_update("erasure_is_fixed", "erasure", "false")
const erasure_is_kept = db_rules.on_delete("erasure_is_kept", "erasure", "false")

// ## The order of the migrations
//
// At startup the server runs any of these that it hasn't run before. A rule's replacement comes
// before its drop, so the rows are never unguarded. The tests of upgrades start from the two builds
// that have names.

// It had no editions, no rules on batches and no record of who issued a token.
pub const first_build: List<db.Step> = [
  db.app_id("827422cb7f00c81e"),
  idempotency_sql.create_table,
  create_account,
  create_bundle,
  create_service,
  create_embassy,
  create_batch,
  retired_rules.embassy_has_room,
  retired_rules.sent_bundle_is_fixed,
  sent_bundle_stays,
]

// It could give up a deposit, but still counted space by batches, less their erasures.
pub const giving_up_build: List<db.Step> = first_build + [
  // Rules on batches and their manifests.
  batch_starts_in_transit,
  batch_only_advances,
  cargo_is_fixed,
  cargo_is_kept,
  sent_bundle_is_cargo,
  retired_rules.batch_holds_its_cargo,
  cargo_comes_with_its_batch,
  retired_rules.bundle_waits_for_its_batch,

  // Forgotten references, and tokens' issuers.
  retired_rules.sent_bundle_only_gains_references,
  db_rules.drop("sent_bundle_is_fixed").ignorable(),
  add_account_issued_by,

  // Editions and old copies.
  add_editions,
  create_old_copy,
  new_edition_leaves_an_old_copy,
  new_edition_starts_at_home,
  old_copy_is_fixed,
  old_copy_is_not_replaced,
  erasure_is_fixed,
  erasure_is_kept,
  batch_holds_its_copies,
  retired_rules.embassy_has_room_for_its_copies,
  sent_edition_only_gains_references,
  retired_rules.edition_waits_for_its_batch,
  db_rules.drop("sent_bundle_only_gains_references"),
  db_rules.drop("bundle_waits_for_its_batch"),
  db_rules.drop("batch_holds_its_cargo"),
  db_rules.drop("embassy_has_room"),

  // Giving up a deposit.
  edition_stays_until_ended_or_erased,
  db_rules.drop("edition_waits_for_its_batch").ignorable(),
  erasure_takes_its_own_copy,
]

pub type Migrations {}

pub Migrations is db.Schema {
  steps = giving_up_build + [
    // Writes whose time doesn't go by the history.
    superseded_copy_keeps_its_line,
    embassy_has_room_for_what_is_sent,
    db_rules.drop("embassy_has_room_for_its_copies").ignorable(),
    cargo_is_found_by_its_batch,
  ]
}
