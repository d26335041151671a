// The tables. `stet test` checks every statement in the program against them.
import server/db
import server/db_rules
import server/idempotency_sql

pub type Migrations {}

// At startup the server runs any of these that it hasn't run before. To change a table, add a step
// at the end, and never edit one that has run.
pub Migrations is db.Schema {
  steps = [
    db.app_id("827422cb7f00c81e"),
    idempotency_sql.create_table,
    db.step(
      "create_account",
      """
        create table account (
          name text primary key,
          role text not null check (role in ('ministry', 'custodian', 'coordinator')),
          token_hash bytea not null unique)
        """,
    ),
    db.step(
      "create_bundle",
      """
        create table bundle (
          name text primary key,
          ministry text not null references account,
          bytes bigint not null check (bytes >= 0),
          refers_to text[] not null,
          constraint named_by_its_ministry check (split_part(name, '/', 1) = ministry));
        create index bundle_by_ministry on bundle (ministry, name)
        """,
    ),
    db.step(
      "create_service",
      """
        create table service (
          name text primary key,
          rank integer not null unique deferrable,
          needs text[] not null check (cardinality(needs) > 0))
        """,
    ),
    db.step(
      "create_embassy",
      """
        create table embassy (
          id integer primary key check (id = 1),
          capacity_bytes bigint not null check (capacity_bytes >= 0));
        insert into embassy values (1, 0)
        """,
    ),
    db.step(
      "create_batch",
      """
        create table batch (
          id bigint primary key,
          service text not null,
          status text not null default 'in_transit'
            check (status in ('in_transit', 'confirmed', 'canceled', 'removed')),
          bytes bigint not null check (bytes >= 0),
          changed_at timestamptz not null default now());
        create table cargo (
          batch_id bigint not null references batch,
          name text not null,
          bytes bigint not null,
          primary key (batch_id, name));
        create index cargo_by_name on cargo (name, batch_id);
        alter table bundle add batch_id bigint references batch;
        create index bundle_by_batch on bundle (batch_id)
        """,
    ),
    db_rules.always(
      "embassy_has_room",
      "embassy",
      """
        capacity_bytes >= (
          select coalesce(sum(bytes), 0) from batch where status in ('in_transit', 'confirmed'))
        """,
      message: "More than that is in transit or abroad. Cancel or remove batches first.",
    ),
    db_rules.on_update(
      "sent_bundle_is_fixed",
      "bundle",
      """
        old.batch_id is null or (
          new.bytes = old.bytes and new.refers_to = old.refers_to
          and coalesce(new.batch_id, old.batch_id) = old.batch_id)
        """,
    ),
    db_rules.on_delete("sent_bundle_stays", "bundle", "old.batch_id is null"),

    // Earlier builds keep the ignorable rules too, so those don't stop going back to one.
    db_rules.on_insert("batch_starts_in_transit", "batch", "new.status = 'in_transit'").ignorable(),
    db_rules.on_update(
      "batch_only_advances",
      "batch",
      """
        (new.id, new.service, new.bytes) = (old.id, old.service, old.bytes)
        and (old.status, new.status) in (
          ('in_transit', 'confirmed'), ('in_transit', 'canceled'), ('confirmed', 'removed'))
        """,
    ).ignorable(),
    db_rules.on_update("cargo_is_fixed", "cargo", "false").ignorable(),
    db_rules.on_delete("cargo_is_kept", "cargo", "false").ignorable(),

    // With the next step, this ties what `embassy_has_room` adds up to the bundles' own sizes. It
    // implies the key that it replaces, since cargo refers to its batch.
    db.step(
      "sent_bundle_is_cargo",
      """
        alter table cargo add constraint cargo_by_bundle unique (name, batch_id, bytes);
        drop index cargo_by_name;
        alter table bundle
          drop constraint bundle_batch_id_fkey,
          add constraint bundle_batch_id_fkey
            foreign key (name, batch_id, bytes) references cargo (name, batch_id, bytes)
        """,
    ).ignorable(),

    // A batch is the size of its cargo, all of which points at it until it ends, and none after.
    // One subquery does both jobs for cargo, since this runs for each batch that's issued.
    db_rules.always(
      "batch_holds_its_cargo",
      "batch",
      """
        (select sum(cargo.bytes) = batch.bytes
           and (select count(*) from bundle where bundle.batch_id = batch.id)
             = case when batch.status in ('in_transit', 'confirmed') then count(*) else 0 end
         from cargo where cargo.batch_id = batch.id)
        """,
    ).ignorable(),

    // A batch in transit can't be updated, so its time is that of the transaction that issued it.
    db_rules.on_insert(
      "cargo_comes_with_its_batch",
      "cargo",
      "(select status = 'in_transit' and changed_at = now() from batch where id = new.batch_id)",
    ).ignorable(),

    // Otherwise a transaction could take a bundle out of its batch, change it and put it back.
    db_rules.on_update(
      "bundle_waits_for_its_batch",
      "bundle",
      """
        old.batch_id is null or new.batch_id is not null
        or (select status in ('canceled', 'removed') from batch where id = old.batch_id)
        """,
    ).ignorable(),

    // This comes before the drop, so sent bundles are never unguarded. It tries `=` first, since
    // `@>` compares every pair of references, and ending a batch updates all of its bundles.
    db_rules.on_update(
      "sent_bundle_only_gains_references",
      "bundle",
      """
        old.batch_id is null or (
          new.bytes = old.bytes and coalesce(new.batch_id, old.batch_id) = old.batch_id
          and (new.refers_to = old.refers_to
            or (new.refers_to @> old.refers_to and not old.refers_to @> new.refers_to)))
        """,
    ).ignorable(),
    db_rules.drop("sent_bundle_is_fixed").ignorable(),

    // It's null for older tokens. An earlier build can't ignore this, since it would replace a
    // token and leave the last one's issuer.
    db.step("add_account_issued_by", "alter table account add issued_by text"),

    // The wider key has a sent bundle be the edition that its manifest says.
    db.step(
      "add_editions",
      """
        alter table cargo
          add edition bigint not null default 1,
          add constraint cargo_by_edition unique (name, batch_id, bytes, edition);
        alter table bundle
          add edition bigint not null default 1 check (edition >= 1),
          drop constraint bundle_batch_id_fkey,
          add constraint bundle_batch_id_fkey foreign key (name, batch_id, bytes, edition)
            references cargo (name, batch_id, bytes, edition);
        alter table cargo drop constraint cargo_by_bundle
        """,
    ),

    // An old copy serves the batches up to `serves_until`, the last that was issued before it
    // became old. Its row is deleted when it's erased, or its batch ends.
    db.step(
      "create_old_copy",
      """
        create table old_copy (
          name text not null references bundle,
          edition bigint not null,
          bytes bigint not null,
          refers_to text[] not null,
          batch_id bigint not null,
          serves_until bigint not null,
          primary key (name, edition),
          foreign key (name, batch_id, bytes, edition)
            references cargo (name, batch_id, bytes, edition));
        create index old_copy_by_batch on old_copy (batch_id);
        create table erasure (
          batch_id bigint not null,
          name text not null,
          edition bigint not null,
          bytes bigint not null,
          primary key (batch_id, name),
          foreign key (name, batch_id, bytes, edition)
            references cargo (name, batch_id, bytes, edition))
        """,
    ),

    // The database makes each old copy itself, so it's just what was sent. A rule that compared the
    // two would slow issuing, which pays for every rule with a subquery on a bundle or a batch.
    db.step(
      "new_edition_leaves_an_old_copy",
      """
        create function leave_old_copy() returns trigger language plpgsql as $$ begin
          insert into old_copy (name, edition, bytes, refers_to, batch_id, serves_until) values (
            old.name, old.edition, old.bytes, old.refers_to, old.batch_id, (select max(id) from batch));
          return null;
        end $$;
        create trigger leave_old_copy after update of edition on bundle for each row
          when (new.edition <> old.edition and old.batch_id is not null)
          execute function leave_old_copy()
        """,
    ),
    db_rules.on_update(
      "new_edition_starts_at_home",
      "bundle",
      "new.edition = old.edition or (new.edition = old.edition + 1 and new.batch_id is null)",
    ),
    db_rules.on_update("old_copy_is_fixed", "old_copy", "false"),
    db_rules.on_delete(
      "old_copy_is_not_replaced",
      "old_copy",
      "not exists (select 1 from old_copy where name = old.name and edition = old.edition)",
    ),
    db_rules.on_update("erasure_is_fixed", "erasure", "false"),
    db_rules.on_delete("erasure_is_kept", "erasure", "false"),

    // These four replace the rules that are dropped below, to allow for editions and erasures.
    // Until a batch ends, each line of its cargo is a current edition, an old copy or erased. An
    // erasure in transit makes the last count null, which breaks the rule.
    db_rules.always(
      "batch_holds_its_copies",
      "batch",
      """
        (select sum(cargo.bytes) = batch.bytes
           and (select count(*) from bundle where bundle.batch_id = batch.id)
             + (select count(*) from old_copy where old_copy.batch_id = batch.id)
             = case when batch.status in ('in_transit', 'confirmed') then count(*) - (
                 select count(*) from erasure where erasure.batch_id = batch.id
                 having count(*) = 0 or batch.status = 'confirmed')
               else 0 end
         from cargo where cargo.batch_id = batch.id)
        """,
    ),

    // Without the `+ 0`, the join ties this to each batch, and it's checked once for every one
    // that's issued.
    db_rules.always(
      "embassy_has_room_for_its_copies",
      "embassy",
      """
        capacity_bytes >= (
          select coalesce(sum(bytes), 0) from batch where status in ('in_transit', 'confirmed')
        ) - (
          select coalesce(sum(erasure.bytes), 0)
          from erasure join batch on batch.id = erasure.batch_id + 0 where batch.status = 'confirmed')
        """,
      message: "More than that is in transit or abroad. Cancel or remove batches first.",
    ),
    db_rules.on_update(
      "sent_edition_only_gains_references",
      "bundle",
      """
        old.batch_id is null or new.edition <> old.edition or (
          new.bytes = old.bytes and coalesce(new.batch_id, old.batch_id) = old.batch_id
          and (new.refers_to = old.refers_to
            or (new.refers_to @> old.refers_to and not old.refers_to @> new.refers_to)))
        """,
    ),
    db_rules.on_update(
      "edition_waits_for_its_batch",
      "bundle",
      """
        old.batch_id is null or new.batch_id is not null or new.edition <> old.edition
        or (select status in ('canceled', 'removed') from batch where id = old.batch_id)
        """,
    ),
    db_rules.drop("sent_bundle_only_gains_references"),
    db_rules.drop("bundle_waits_for_its_batch"),
    db_rules.drop("batch_holds_its_cargo"),
    db_rules.drop("embassy_has_room"),

    // A current edition may now leave its batch by being erased. To the last build, it's then a
    // bundle at home like any other. These two are plain triggers, since a rule that read a
    // bundle's name would be checked for every bundle that's issued. Their setting stops a plan
    // that was made for small tables from scanning large ones.
    db.step(
      "edition_stays_until_ended_or_erased",
      """
        create function check_departure() returns trigger language plpgsql
        set enable_seqscan = off as $$ begin
          if (select status in ('canceled', 'removed') from batch where id = old.batch_id) then
            return null;
          elsif exists (select 1 from erasure where batch_id = old.batch_id and name = old.name) then
            return null;
          end if;
          raise check_violation using constraint = tg_name, message = tg_name;
        end $$;
        create constraint trigger edition_stays_until_ended_or_erased after update on bundle
          initially deferred for each row
          when (old.batch_id is not null and new.batch_id is null and new.edition = old.edition)
          execute function check_departure()
        """,
    ).ignorable(),
    db_rules.drop("edition_waits_for_its_batch").ignorable(),

    // `batch_holds_its_copies` only counts, so it would let another copy go in this one's place.
    db.step(
      "erasure_takes_its_own_copy",
      """
        create function check_erasure() returns trigger language plpgsql
        set enable_seqscan = off as $$ begin
          if exists (select 1 from bundle where name = new.name and batch_id = new.batch_id)
            or exists (select 1 from old_copy where name = new.name and batch_id = new.batch_id)
          then
            raise check_violation using constraint = tg_name, message = tg_name;
          end if;
          return null;
        end $$;
        create constraint trigger erasure_takes_its_own_copy after insert on erasure
          initially deferred for each row execute function check_erasure()
        """,
    ).ignorable(),

    // With these, no old copy doubles for another line of its batch, or gives its place to one. So
    // the copies that `batch_holds_its_copies` counts are just the lines that haven't been erased.
    db.step(
      "superseded_copy_keeps_its_line",
      """
        create function check_older() returns trigger language plpgsql
        set enable_seqscan = off as $$ begin
          if (select edition from bundle where name = new.name) <= new.edition then
            raise check_violation using constraint = tg_name, message = tg_name;
          end if;
          return null;
        end $$;
        create constraint trigger superseded_copy_is_older after insert on old_copy
          initially deferred for each row execute function check_older();
        create constraint trigger superseded_copy_stays_until_ended_or_erased after delete on old_copy
          initially deferred for each row execute function check_departure()
        """,
    ).ignorable(),

    // This is the same total as in the rule that it replaces, but reads nothing that was erased,
    // canceled or removed. The rules above only let it rise as a batch is added, so that updates
    // the embassy, which has such writes take turns and checks them once. A rule would cost
    // something for each bundle that's written. It fails as a rule with a `message` does, to get
    // the same 409.
    db.step(
      "embassy_has_room_for_what_is_sent",
      """
        create function check_room() returns trigger language plpgsql as $$ begin
          if (select capacity_bytes from embassy)
            < (select coalesce(sum(bytes), 0) from bundle where batch_id is not null)
              + (select coalesce(sum(bytes), 0) from old_copy)
          then
            raise using errcode = '23R01', message = tg_name, constraint =
              tg_name || ' More than that is in transit or abroad. Cancel or remove batches first.';
          end if;
          return null;
        end $$;
        create constraint trigger embassy_has_room_for_what_is_sent after insert or update on embassy
          initially deferred for each row execute function check_room();

        create function touch_embassy() returns trigger language plpgsql as $$ begin
          update embassy set capacity_bytes = capacity_bytes;
          return null;
        end $$;
        create trigger new_batches_need_room after insert on batch execute function touch_embassy()
        """,
    ).ignorable(),
    db_rules.drop("embassy_has_room_for_its_copies").ignorable(),

    // Postgres is to expect few lines in a batch, whatever it has seen. After one large batch, it
    // could otherwise look for each new one's lines by reading all of `cargo_by_edition`.
    db.step(
      "cargo_is_found_by_its_batch",
      "alter table cargo alter batch_id set (n_distinct = -1); analyze cargo",
    ).ignorable(),
  ]
}
