# A Self-Sufficient Data Embassy

An HTTP service on Postgres that chooses which government records to keep abroad. Ministries register
bundles of records, their sizes and what they refer to. A coordinator ranks public services. The
service fills the embassy's space with whole services in that order, issues transfer batches, and
shows which services could be restored from the batches that a custodian has confirmed. It tracks
the records, and never holds them.

## Running it

Build it with `stet build`, and give it a Postgres database (14 or later), whose tables it creates.
It listens on 127.0.0.1:8080, unless HOST or PORT is set. Several copies can share a database. Stop
any from before editions when you upgrade, since their plans and reports leave out old copies.

    export ADMIN_TOKEN=$(openssl rand -hex 16)   # the first coordinator's token
    DATABASE_URL=postgres://localhost/embassy tmp/main &

To try it on a development database, start it with `kit/bin/with-database tmp/main &` instead. Then:

    call() { curl -s -X "$2" "127.0.0.1:8080$3" -H "Authorization: Bearer $1" ${4:+--json "$4"}; }
    health=$(call $ADMIN_TOKEN POST /accounts '{"name":"health","role":"ministry"}' | jq -r .token)
    embassy=$(call $ADMIN_TOKEN POST /accounts '{"name":"embassy","role":"custodian"}' | jq -r .token)

    call $health PUT /bundles/health/births '{"bytes":10,"refers_to":["health/deaths","health/people"]}'
    call $health PUT /bundles/health/deaths '{"bytes":20,"refers_to":["health/births"]}'
    call $health PUT /bundles/health/people '{"bytes":40,"refers_to":[]}'
    call $ADMIN_TOKEN PUT /services/registry '{"needs":["health/births"]}'
    call $ADMIN_TOKEN PUT /capacity '{"bytes":100}'

    call $ADMIN_TOKEN GET /plan                            # selects the registry, in 70 bytes
    call $ADMIN_TOKEN POST /batches '{"target_bytes":25}'  # 1 is people, and 2 is births and deaths
    call $embassy POST /batches/2/confirm
    call $ADMIN_TOKEN GET /recovery                        # not recoverable, since people is in transit
    call $embassy POST /batches/1/confirm
    call $ADMIN_TOKEN GET /recovery                        # recoverable

## A monthly refresh

A new edition travels while the old deposit still protects you. Going on from above:

    call $health POST /bundles/health/people/editions '{"bytes":45,"refers_to":[]}'  # edition 2
    call $ADMIN_TOKEN GET /recovery/registry               # recoverable from people 1, but not current
    call $ADMIN_TOKEN GET /plan                            # no_room, since people 1 keeps its 40 bytes
    call $ADMIN_TOKEN PUT /capacity '{"bytes":115}'
    call $ADMIN_TOKEN POST /batches '{"target_bytes":25}'  # 3 is people 2
    call $embassy POST /batches/3/confirm                  # the registry is current again
    call $embassy GET /old-copies                          # people 1 is spare
    call $embassy POST /batches/1/erase '{"name":"health/people"}'  # frees its 40 bytes

**Publishing.** The new, *current* edition is at home. If the last one was sent, it stays in its batch
as an *old copy*, until it's erased or that batch ends. Every other sent bundle that now shares a circle
with it is `renewed`, whoever owns it: it gets a new edition with the same size and references. If the
references lead to an unregistered bundle, the reply is 409 `unregistered`.

**Recovery.** A copy is *usable* if it's confirmed, and each bundle that it refers to has a usable copy
that serves it. Copies in a circle may serve each other. A current copy serves any copy, and an old one
only those whose batches were issued before it became old. A service `is_recoverable` when each of its
needs has a usable copy. Its `restore_from` has the `name`, `edition` and `batch_id` of the newest usable
copy of each, and likewise of all that those refer to. It `is_current` when the current edition of
everything that it needs, at any depth, is confirmed. Selection, circles, places, counts and what's
stranded go by current editions.

**Erasing.** An old copy `is_spare` when a later edition of its bundle is usable. **Check that before
you erase it,** since an erasure is recorded either way. It gets 404 if the manifest lacks that name,
409 `wrong_status` unless the batch is confirmed, and 409 `not_old` for a current edition, unless you
give that up as below. A bundle can't be deleted while it has an old copy, or one refers to it.

**Old copies can't be corrected.** `PUT` only changes the current edition. If an old copy lacks a
forgotten reference, a service may still be called recoverable from it until it's erased.

## Making room for a higher service

A new ranking pushes nothing out, but the custodian can give up one deposit and keep the rest of its
batch. Going on from above:

    call $ADMIN_TOKEN PUT /capacity '{"bytes":200}'
    tourism=$(call $ADMIN_TOKEN POST /accounts '{"name":"tourism","role":"ministry"}' | jq -r .token)
    call $tourism PUT /bundles/tourism/photos '{"bytes":100,"refers_to":[]}'
    call $tourism PUT /bundles/tourism/places '{"bytes":5,"refers_to":[]}'
    call $health PUT /bundles/health/patients '{"bytes":10,"refers_to":["tourism/places"]}'
    call $ADMIN_TOKEN PUT /services/visitors '{"needs":["tourism/photos","tourism/places"]}'
    call $ADMIN_TOKEN PUT /services/clinic '{"needs":["health/patients"]}'
    call $ADMIN_TOKEN POST /batches '{"target_bytes":200}' # 4 is photos and places, and 5 is patients
    call $embassy POST /batches/4/confirm
    call $embassy POST /batches/5/confirm

    call $health PUT /bundles/health/charts '{"bytes":50,"refers_to":[]}'
    call $ADMIN_TOKEN PUT /services/hospital '{"needs":["health/charts"]}'
    call $ADMIN_TOKEN PUT /ranking '{"services":["registry","clinic","hospital","visitors"]}'
    call $ADMIN_TOKEN GET /plan                            # the hospital has no_room, with 10 bytes free
    call $embassy POST /batches/4/erase '{"name":"tourism/photos","even_if_current":true}'
    call $ADMIN_TOKEN GET /recovery                        # the clinic is still current, but not visitors
    call $ADMIN_TOKEN POST /batches '{"target_bytes":200}' # 6 is charts

The space is free at once. The bundle is at home again, at the same edition, and leaves no old copy.
Its batch only changes in that the line shows `is_erased`. A repeat succeeds and changes nothing, even
once the bundle is in another batch. For an old copy, the field makes no difference.

**It's erased even if a service needs it,** so first see whose `restore_from` has it. Set the ranking
before you next issue batches, since it travels again if the plan still selects it.

**A circle can't be given up in part.** A current edition that's in a circle with another bundle gets
409 `split_circle`, and nothing changes. So record an erasure before you destroy the copy. To give up
the circle, remove its batch, which is also how to report that one of its members is already lost. To
keep the rest of that batch, have its ministry publish a member again with the same references, and
then erase the circle's old copies.

## Routes

| Who | Route | What it does |
|-|-|-|
| Coordinator | `POST /accounts` `{name, role}` | Adds a `ministry`, `custodian` or `coordinator`, and shows its token once |
| | `POST /accounts/:name/token` | Replaces its token |
| | `GET /accounts` | Each account's `name` and `role`, and the coordinator that its current token was `issued_by`. That's `"ADMIN_TOKEN"` for the first coordinator, who isn't listed, and null for a token from before that was recorded |
| | `PUT /services/:name` `{needs}`, `DELETE /services/:name` | Says which bundles a service needs. A new one is ranked last |
| | `PUT /ranking` `{services}` | Orders all the services, highest first |
| | `PUT /capacity` `{bytes}` | Sets the embassy's space, which starts at 0 |
| | `POST /batches` `{target_bytes}` | Puts each selected bundle that's still at home in a batch, and lists the new batches' numbers in order of travel |
| | `POST /batches/:id/cancel` | Says that a batch in transit won't arrive |
| That ministry | `PUT /bundles/:ministry/:name` `{bytes, refers_to}`, `DELETE` of the same | Registers, corrects or removes a bundle |
| | `POST /bundles/:ministry/:name/editions` `{bytes, refers_to}` | Publishes its next `edition`, and lists the others that were `renewed` |
| Custodian | `POST /batches/:id/confirm` | Says that a batch has arrived whole |
| | `POST /batches/:id/remove` | Says that a confirmed batch was erased or lost |
| | `POST /batches/:id/erase` `{name, even_if_current}` | Says that one copy in it is gone. That has to be an old one, unless the optional `even_if_current` is true |
| Any account | `GET /plan` | The selected bundles, and whether each service is `selected`, has `no_room` or is `incomplete`. It fits if its `added_bytes` are within its `free_bytes`. `selected_bytes` includes the old copies' `old_bytes` |
| | `GET /recovery` | Whether each service is recoverable and current, and how many of its bundles are `confirmed` or `lacking` |
| | `GET /recovery/:service` | Each bundle that it needs, and whether that's `unregistered`, `at_home`, `in_transit` or `confirmed`, and the copies to `restore_from` |
| | `GET /stranded` | The sent bundles that are `stranded`, since they lead to one at home, and those at home that they're `missing` |
| | `GET /old-copies` | All the old `copies`, with each one's `name`, `edition`, `bytes`, `batch_id` and `is_spare` |
| | `GET /bundles?ministry=`, `GET /bundles/:ministry/:name`, `GET /services` | What's registered |
| | `GET /batches?status=`, `GET /batches/:id` | The batches, and one's manifest, whose lines show their `edition` and `is_erased` |
| Anyone, with no token | `GET /healthz` | 200 `ok` while the database answers within 2 s, and otherwise 503. It doesn't wait for writes |

Confirming, canceling, removing and replacing a token take no body, or `{}`. Any other gets 400 and
changes nothing, so naming one bundle never acts on its whole batch. That comes after a 401 or a 403,
and before a 404, a 409 or a repeat's 204.

The lists of accounts, bundles and batches come in pages: pass a reply's `next` as `?after=`. Send an
`Idempotency-Key` header with `POST /batches` or a new edition to have a retry get the first reply. A
reply of over 1 MiB, which takes over 12,000 renewed bundles, isn't kept. Its retry gets 409
`already_done`, and publishes nothing.

A name is 1 to 40 lower-case letters, digits or hyphens. A bundle may be 100 TB, and the capacity
1 PB. There can be 50,000 bundles, 500 services and 250,000 references and needs in all, with 1,000
in one list. Old copies and their references count too. At those limits a plan takes 2 s and about
100 MB, and issuing takes 8 s, or 15 to 25 s if each bundle gets a batch of its own. Other writes wait
for that. The other reports take about as long as a plan, and up to 200 MB. A correction, an erasure or
a new edition takes under a second, but renewing a circle of 25,000 takes 4 s or more.

Those times go by what's registered and sent now, so emptied batches needn't be removed. After three
years of refreshing 24,000 bundles, each in its own batch, confirming, removing or erasing an old copy
takes 4 ms, setting the capacity 8 ms and giving up a deposit 0.1 s. A write to a batch also checks that
batch's whole manifest, including its erased lines.

Each copy of the server works out four plans or other reports at once, and at most two for one
account. Another waits up to 20 s for its turn, and then gets 429.

`GET /healthz` also gets 503 while a copy is shutting down, or has had a core held for over a second.
Issuing holds one for 0.8 s at the limits, so a slow or overloaded machine may show that briefly.

## Forgotten references and stranded deposits

`PUT` can add references to a bundle that's sent, or that a sent one leads to. Every plan and report
follows them at once, and batches and manifests stay as they are. For such a bundle, it gets 409 and
changes nothing if one of these applies, with the first as its `code`:

| Code | When | The message names |
|-|-|-|
| `in_use` | A reference is dropped, or a sent bundle's size changes | |
| `unregistered` | An added reference leads, at any depth, to a bundle that isn't registered | The first such bundle by name |
| `split_circle` | A circle would be neither wholly at home nor wholly in one batch | Its lowest ten batches, to cancel or remove |

**A refused correction doesn't show in any report.** A service may still be called recoverable, though
the ministry knows that it isn't. So tell a coordinator, and send it again once the cause is mended.

In `GET /stranded`, both lists are whole and sorted by name. Each item has its `name`, `bytes` and
`is_planned`, and a stranded one its `batch_id` and whether it still `is_usable`, thanks to old copies.
A missing bundle is planned if today's plan selects it, and a stranded one if the plan selects every
bundle at home that it leads to. The plan repairs nothing by itself, so rank a service that needs the
deposit, or have it erased.

## What's proved, checked and tested

A proof can't see what SQL does. So these start at the rows that a request has read, and stop at the
reply that it builds or the rows that it's about to save. They cover the calls that don't panic. In
them, a bundle means its current edition, and it's *sent* while that's in transit or abroad.

**Proved of plans and reports:**
- The plan lists just the sent bundles and all that the selected services need at any depth, each once
  and at its registered size. With `old_bytes` they add up to `selected_bytes`, which is within the
  capacity.
- A service is selected exactly when all that it needs is registered, and fits beside the old copies,
  what was sent and what higher services took. Its `added_bytes` and `free_bytes` are right. One that's
  told there's no room wouldn't fit in the final plan either.
- A service is reported recoverable exactly when each of its needs has a usable copy.
- It's reported current exactly when every bundle that it needs, at any depth, is confirmed. Its own
  report lists just the bundles that it needs at any depth, each once, with its size and place.
- `restore_from` has just the newest usable copies of a recoverable service's needs and of all that
  those refer to, and is otherwise empty. They're all confirmed, and serve all that they refer to.
- An erased copy is in no `restore_from`, and makes no service recoverable. This relies on the
  database's check that an erasure takes the copy out of its batch.
- `GET /old-copies` lists just the old copies, and each field is right.
- A sent bundle is listed as stranded exactly when it leads, at any depth, to one at home, and one at
  home as missing exactly when a sent one leads to it. Each item's fields are right.

**Proved of the checks on a write:**
- Sorting a request's references or needs, before they're saved, loses none and adds none.
- If a bundle is sent, or a sent one leads to it, a `PUT` that changes its references is checked. The
  check refuses it exactly when a reference is dropped, it would lead to an unregistered bundle, or a
  circle would be split. It finds the first of those reasons, with the right bundle or batches.
- Such a bundle can't be deleted. Nor can one that has an old copy, or that an old copy refers to,
  though an old copy doesn't stop a `PUT`.
- The check on a new edition names the first unregistered bundle that it would lead to. If there's
  none, it picks just the other sent bundles in its new circle to be renewed.
- A current edition is only erased if `even_if_current` is true and it shares no circle with another
  bundle. The circle check refuses just the erasures that would leave a circle partly sent. Finding
  whether a copy is current is only tested.

**Proved of a description of each write.** That the SQL does just what's described is only tested.
- A recoverable service stays so when an edition is published, a batch is confirmed, spare copies are
  erased, or copies outside its `restore_from` are erased (src/protection.stet).
- No circle becomes partly sent by an edit or an erasure that's allowed, by a new edition, by the end of
  a batch, or by issuing batches that pass the check below (src/circles.stet).

Which batches an old copy serves is recorded by the database, and that's only tested. The proofs that
`restore_from` serves all that it refers to, and that those erasures are safe, assume that a later
edition serves every batch that an earlier one does.

**Proved of callers:**
- Only a caller who has signed in as that ministry is let in as a ministry, only a custodian as a
  custodian, and only a coordinator as a coordinator. Signing in, which role each route asks for, and
  that a ministry changes no other's bundles except by renewing them, are only tested.
- Every write, on any route, first asks for the lock that makes writes take turns, and then has the
  caller's token checked again, in the same transaction. That the lock makes others wait, and that the
  check refuses a replaced token, are only tested.
- All the bundles are only loaded at once by a write, or by a report that has waited for its turn. How
  many reports run at once is only tested.

**Checked on every call** that issues batches, by a check that's proved to imply these:
- A bundle gets a batch exactly if it's selected and hasn't been sent. It's in just one new batch, as its
  current edition and at its registered size.
- All that it refers to, at any depth, has been sent, or is in the same batch or an earlier one.
- Its whole circle is in its batch, given that no circle was partly sent before.

**Checked by the database** at each commit:
- The copies in transit or abroad, old and current, fit the capacity. They're added up whenever a batch
  is issued or the capacity is set, since the checks below let no other write add to them.
- Each batch is the size of its manifest.
- Until a batch is canceled or removed, each line of its manifest is a current edition, an old copy or
  erased, at the manifest's edition and size. After that, no copy is in it.
- A sent bundle can gain references, but can't otherwise be changed, deleted or taken out of its batch
  until that ends, it's erased or it has a new edition. The database doesn't look at where those
  references lead.
- A line is erased once at most, at its own size, and only as that line's copy leaves a confirmed batch.
- An edition only rises by one, and starts at home. The database itself keeps the sent one as an old
  copy, which can't be changed, and only goes when its batch ends or it's erased from a confirmed one.
  An old copy is always of an earlier edition than its bundle.
- A batch starts in transit, and can only be canceled, or confirmed and then removed. Neither it nor
  a line of its manifest can be deleted, and such a line can't be changed, or added later.

**Only tested,** besides what's named above:
- Reading and saving rows, and that each route hands them to the proved code and uses its answer.
- Ranking, which service a batch is for, and that packing always finds an answer and keeps to
  `target_bytes`.
- That `restore_from` and the lists of old, stranded and missing items are sorted, with no repeats.
- The other lists and figures in replies, each refusal's code and message, and that a fair request isn't
  refused.
- That each `POST` and `PUT` refuses a body that isn't meant for it, and changes nothing.
- That a write does about as much work after a long history as on a new database.
- That the health check follows the database within 10 s.
- The quotas, who issued a token, and that the list of accounts shows no token or hash.

The tests compare the server with a plain model of two ministries and three services, send the
database writes that break its rules, hold the lock against each route that writes and replace its
token meanwhile, race callers, and crash the server while it issues batches, publishes or erases.
Scripts run the built program at its limits, with a crowd of reports, as two copies, and after several
histories. Two are run by hand: slow/most_batches.sh issues 50,000 batches, and slow/time_taken_by_writes.sh times writes
after a pilot and after three years.
