// None of these rules is in force. A later migration in database.stet drops each one. They're only
// here because they have run, so they have to stay exactly as they are.
import server/db_rules

// It added up whole batches, erased copies included. `embassy_has_room_for_what_is_sent` does its
// job today.
pub const embassy_has_room = db_rules.always(
  "embassy_has_room",
  "embassy",
  """
    capacity_bytes >= (
      select coalesce(sum(bytes), 0) from batch where status in ('in_transit', 'confirmed'))
    """,
  message: "More than that is in transit or abroad. Cancel or remove batches first.",
)

// It took off the erasures, but read every batch that there had ever been.
// `embassy_has_room_for_what_is_sent` does its job today.
pub const embassy_has_room_for_its_copies = db_rules.always(
  "embassy_has_room_for_its_copies",
  "embassy",
  """
    capacity_bytes >= (
      select coalesce(sum(bytes), 0) from batch where status in ('in_transit', 'confirmed')
    ) - (
      select coalesce(sum(erasure.bytes), 0)
      from erasure join batch on batch.id = erasure.batch_id + 0 where batch.status = 'confirmed')
    """,
  message: "More than that is in transit or abroad. Cancel or remove batches first.",
)

// It had no place for old copies or erasures. `batch_holds_its_copies` does its job today.
pub const batch_holds_its_cargo = db_rules.always(
  "batch_holds_its_cargo",
  "batch",
  """
    (select sum(cargo.bytes) = batch.bytes
       and (select count(*) from bundle where bundle.batch_id = batch.id)
         = case when batch.status in ('in_transit', 'confirmed') then count(*) else 0 end
     from cargo where cargo.batch_id = batch.id)
    """,
).ignorable()

// It let no forgotten reference be added. `sent_edition_only_gains_references` does its job today.
pub const sent_bundle_is_fixed = db_rules.on_update(
  "sent_bundle_is_fixed",
  "bundle",
  """
    old.batch_id is null or (
      new.bytes = old.bytes and new.refers_to = old.refers_to
      and coalesce(new.batch_id, old.batch_id) = old.batch_id)
    """,
)

// It allowed no new edition. `sent_edition_only_gains_references` does its job today.
pub const sent_bundle_only_gains_references = db_rules.on_update(
  "sent_bundle_only_gains_references",
  "bundle",
  """
    old.batch_id is null or (
      new.bytes = old.bytes and coalesce(new.batch_id, old.batch_id) = old.batch_id
      and (new.refers_to = old.refers_to
        or (new.refers_to @> old.refers_to and not old.refers_to @> new.refers_to)))
    """,
).ignorable()

// It allowed no new edition. `edition_stays_until_ended_or_erased` does its job today.
pub const bundle_waits_for_its_batch = db_rules.on_update(
  "bundle_waits_for_its_batch",
  "bundle",
  """
    old.batch_id is null or new.batch_id is not null
    or (select status in ('canceled', 'removed') from batch where id = old.batch_id)
    """,
).ignorable()

// It let no current edition be erased. `edition_stays_until_ended_or_erased` does its job today.
pub const edition_waits_for_its_batch = db_rules.on_update(
  "edition_waits_for_its_batch",
  "bundle",
  """
    old.batch_id is null or new.batch_id is not null or new.edition <> old.edition
    or (select status in ('canceled', 'removed') from batch where id = old.batch_id)
    """,
)
