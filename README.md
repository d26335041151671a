# A Self-Sufficient Data Embassy

A nation keeps copies of its essential records abroad, in case a cyclone destroys its systems at home.
Space at that *data embassy* is limited, and a record is no use without those that it refers to. This
HTTP service chooses what to send, and shows which public services could be restored from what has
arrived. It keeps track of the records in Postgres, and never holds the records themselves.

Three kinds of people use it:
- A **ministry** registers its *bundles* of records, with their sizes and the bundles that they refer to.
- A **coordinator** says which bundles each public service needs, ranks the services and sets the
  embassy's capacity. The *plan* fills that space with whole services, highest first, and the coordinator
  issues it as transfer *batches*.
- A **custodian** at the embassy confirms each batch that arrives, and says when a copy is gone.

A service is *recoverable* once all that it needs, at any depth, is confirmed. Bundles that refer to each
other in a *circle* always travel in the same batch.

## Making a first deposit

You need Stet, Postgres 14 or later, curl 7.82 or later, jq and openssl. These commands build the
server, start it on a new scratch database, and wait until it answers. Leave DATABASE_URL unset for that.

    stet build
    export ADMIN_TOKEN=$(openssl rand -hex 16)   # the first coordinator's token
    DATA=$(mktemp -d) kit/bin/with-database tmp/main &
    curl -fs --retry 60 --retry-delay 1 --retry-all-errors 127.0.0.1:8080/healthz

In the same shell, add a ministry and a custodian. The ministry registers three bundles, of which births
and deaths are a circle. The coordinator says that the registry needs births, and makes room for it.

    call() { curl -s -X "$2" "127.0.0.1:8080$3" -H "Authorization: Bearer $1" ${4:+--json} ${4:+"$4"}; echo; }
    health=$(call $ADMIN_TOKEN POST /accounts '{"name":"health","role":"ministry"}' | jq -r .token)
    embassy=$(call $ADMIN_TOKEN POST /accounts '{"name":"embassy","role":"custodian"}' | jq -r .token)

    call $health PUT /bundles/health/births '{"bytes":10,"refers_to":["health/deaths","health/people"]}'
    call $health PUT /bundles/health/deaths '{"bytes":20,"refers_to":["health/births"]}'
    call $health PUT /bundles/health/people '{"bytes":40,"refers_to":[]}'
    call $ADMIN_TOKEN PUT /services/registry '{"needs":["health/births"]}'
    call $ADMIN_TOKEN PUT /capacity '{"bytes":100}'

Then issue the plan in batches of about 25 bytes, and confirm each as it arrives.

    call $ADMIN_TOKEN GET /plan                            # selects the registry, in 70 bytes
    call $ADMIN_TOKEN POST /batches '{"target_bytes":25}'  # 1 is people, and 2 is births and deaths
    call $embassy POST /batches/2/confirm
    call $ADMIN_TOKEN GET /recovery                        # not recoverable, since people is in transit
    call $embassy POST /batches/1/confirm
    call $ADMIN_TOKEN GET /recovery                        # recoverable

The last reply is `{"services":[{"service":"registry","is_recoverable":true,"is_current":true,"confirmed":3,"lacking":0}]}`.
The two later examples, [a monthly refresh](#a-monthly-refresh) and
[making room](#making-room-for-a-higher-service), go on from here. To stop the server, run `kill $!`.

## Two warnings

**An erasure is recorded even if a service needs that copy.** Before you erase an old copy, check that
`GET /old-copies` says that it `is_spare`. Before you give up a current one, see which services have it
in their `restore_from`. Record the erasure before you destroy the copy, since one member of a circle
can't be given up by itself. See [Erasing](#erasing).

**A refused correction doesn't show in any report.** If a ministry tries to add a forgotten reference
and gets 409, a service may still be called recoverable, though the ministry knows that it isn't. So tell
a coordinator, and send the correction again once the cause is mended. See
[Forgotten references](#forgotten-references).

## What is proved, and what is only tested

The decisions are proved, for any rows that a request has read:
- A service is called recoverable exactly when each bundle that it needs has a confirmed copy that can
  be used with other confirmed copies alone.
- The plan takes whole services in order of rank, and passes over none that is complete and fits. It
  counts each bundle once, and stays within the capacity.
- A correction or an erasure that would leave a circle partly sent is refused.

Two things are checked as the program runs. Each time that batches are issued, a proved check makes sure
that every circle travels whole, and that nothing travels ahead of what it refers to. At each commit, the
database makes sure that what's sent fits the capacity and matches the batches' manifests.

A proof can't see what SQL does, so reading and saving the rows is only tested. So are signing in, which
role each route asks for, ranking, the size of batches, the quotas, the wording of refusals and speed.
[The guarantees in detail](#the-guarantees-in-detail) says exactly where each proof stops.

# Reference

A bundle is *sent* while it's in transit or abroad, and is otherwise *at home*. It *leads to* all that it
refers to, at any depth. NOTES.md lists the rules that must always hold, and some smaller ones.

## Running it on your own database

Set ADMIN_TOKEN, and run `DATABASE_URL=postgres://localhost/embassy tmp/main`. The server creates its own
tables. It listens on 127.0.0.1:8080, unless HOST or PORT is set.

Several copies of the server can share a database. When you upgrade, stop any that were built before
there were editions, since their plans and reports leave out old copies.

## A monthly refresh

A new edition of a bundle travels while the old deposit still protects you. This goes on from the first
deposit.

    call $health POST /bundles/health/people/editions '{"bytes":45,"refers_to":[]}'  # edition 2
    call $ADMIN_TOKEN GET /recovery/registry               # recoverable from people 1, but not current
    call $ADMIN_TOKEN GET /plan                            # no_room, since people 1 keeps its 40 bytes
    call $ADMIN_TOKEN PUT /capacity '{"bytes":115}'
    call $ADMIN_TOKEN POST /batches '{"target_bytes":25}'  # 3 is people 2
    call $embassy POST /batches/3/confirm                  # the registry is current again
    call $embassy GET /old-copies                          # people 1 is spare
    call $embassy POST /batches/1/erase '{"name":"health/people"}'  # frees its 40 bytes

## Making room for a higher service

A new ranking pushes nothing out, but the custodian can give up one deposit and keep the rest of its
batch. This goes on from the monthly refresh, and first fills the embassy.

    call $ADMIN_TOKEN PUT /capacity '{"bytes":200}'
    tourism=$(call $ADMIN_TOKEN POST /accounts '{"name":"tourism","role":"ministry"}' | jq -r .token)
    call $tourism PUT /bundles/tourism/photos '{"bytes":100,"refers_to":[]}'
    call $tourism PUT /bundles/tourism/places '{"bytes":5,"refers_to":[]}'
    call $health PUT /bundles/health/patients '{"bytes":10,"refers_to":["tourism/places"]}'
    call $ADMIN_TOKEN PUT /services/visitors '{"needs":["tourism/photos","tourism/places"]}'
    call $ADMIN_TOKEN PUT /services/clinic '{"needs":["health/patients"]}'
    call $ADMIN_TOKEN POST /batches '{"target_bytes":200}' # 4 is photos and places, and 5 is patients
    call $embassy POST /batches/4/confirm
    call $embassy POST /batches/5/confirm

Then a hospital is ranked above the visitors, and the photos are given up for it.

    call $health PUT /bundles/health/charts '{"bytes":50,"refers_to":[]}'
    call $ADMIN_TOKEN PUT /services/hospital '{"needs":["health/charts"]}'
    call $ADMIN_TOKEN PUT /ranking '{"services":["registry","clinic","hospital","visitors"]}'
    call $ADMIN_TOKEN GET /plan                            # the hospital has no_room, with 10 bytes free
    call $embassy POST /batches/4/erase '{"name":"tourism/photos","even_if_current":true}'
    call $ADMIN_TOKEN GET /recovery                        # the clinic is still current, but not visitors
    call $ADMIN_TOKEN POST /batches '{"target_bytes":200}' # 6 is charts

## Editions

When a ministry publishes a bundle, its new, *current* edition starts at home. If the last one was sent,
it stays in its batch as an *old copy*, until it's erased or that batch ends. Selection, circles, places,
counts and what's stranded all go by current editions.

Every other sent bundle that now shares a circle with it is `renewed`, whoever owns it. That means that
it gets a new edition with the same size and references. If the new references lead to an unregistered
bundle, the reply is 409 `unregistered`.

A bundle can't be deleted while it has an old copy, or while an old copy refers to it.

## Recovery

A copy is *usable* if it's confirmed, and each bundle that it refers to has a usable copy that *serves*
it. A current copy serves any copy. An old one serves only those whose batches were issued before it
became old. Copies in a circle may serve each other.

A service `is_recoverable` when each of its needs has a usable copy. Its `restore_from` gives the `name`,
`edition` and `batch_id` of the newest usable copy of each need, and of all that those refer to. It
`is_current` when the current edition of everything that it needs, at any depth, is confirmed.

## Erasing

An erasure says that one copy in a confirmed batch is gone, and frees its space at once. The batch only
changes in that the copy's line shows `is_erased`. A repeat succeeds and changes nothing, even once the
bundle is in another batch.

**It's recorded even if a service needs the copy.** An old copy is safe to erase when it `is_spare`, which
means that a later edition of its bundle is usable.

To give up a current edition, send `"even_if_current":true`, which makes no difference to an old copy.
The bundle is then at home again, at the same edition, and leaves no old copy. It travels again if the
plan still selects it, so set the ranking before you next issue batches.

| An erasure gets | When |
|-|-|
| 404 | The batch's manifest lacks that name |
| 409 `wrong_status` | The batch isn't confirmed |
| 409 `not_old` | It's a current edition, and `even_if_current` isn't true |
| 409 `split_circle` | It's a current edition that's in a circle with another bundle |

To give up a circle, remove its batch. That's also how to report that one of its members is already
lost. To keep the rest of that batch, have the ministry publish one member again with the same
references, and then erase the circle's old copies.

## Forgotten references

A `PUT` can add references to a bundle that's sent, or that a sent one leads to. Every plan and report
follows them at once, and batches and manifests stay as they are. Such a bundle can't be deleted. A `PUT`
of it gets 409 and changes nothing if one of these applies, with the first as its `code`:

| Code | When | The message names |
|-|-|-|
| `in_use` | A reference is dropped, or a sent bundle's size changes | |
| `unregistered` | An added reference leads to a bundle that isn't registered | The first such bundle by name |
| `split_circle` | A circle would be neither wholly at home nor wholly in one batch | Its lowest ten batches, to cancel or remove |

**A refused correction doesn't show in any report,** so tell a coordinator about it.

**Old copies can't be corrected,** since a `PUT` only changes the current edition. If an old copy lacks a
forgotten reference, a service may still be called recoverable from it until it's erased.

To undo a mistaken reference on a deposit, publish a new edition without it, send that edition, and
erase the old copy once the new one is confirmed.

## Stranded deposits and repairs

A sent bundle is *stranded* if it leads to one at home, which is then *missing*. That can follow a
forgotten reference, a new edition, an erasure or a lost batch.

`GET /stranded` gives both lists whole, sorted by name. Each item has its `name`, `bytes` and
`is_planned`. A missing bundle is planned if today's plan selects it, and a stranded one if the plan
selects every bundle at home that it leads to. A stranded item also has its `batch_id`, and says whether
it still `is_usable`, thanks to old copies.

The plan repairs nothing by itself. So rank a service that needs the deposit, or have it erased.

A new edition with no room holds up even a small repair of its service, because the plan takes a
service whole or not at all. To get round that, add a service that needs only the missing bundle, and
rank it above those that would take the space.

## Routes

| Who | Route | What it does |
|-|-|-|
| Coordinator | `POST /accounts` `{name, role}` | Adds a `ministry`, `custodian` or `coordinator`, and shows its token once |
| | `POST /accounts/:name/token` | Replaces its token |
| | `GET /accounts` | Lists each account's `name` and `role`, and the coordinator that its current token was `issued_by`. That's `"ADMIN_TOKEN"` for the first coordinator, who isn't listed, and null for a token from before that was recorded |
| | `PUT /services/:name` `{needs}`, `DELETE /services/:name` | Says which bundles a service needs, or deletes it. A new one is ranked last |
| | `PUT /ranking` `{services}` | Orders all the services, highest first |
| | `PUT /capacity` `{bytes}` | Sets the embassy's space, which starts at 0 |
| | `POST /batches` `{target_bytes}` | Puts each selected bundle that's still at home in a batch, and lists the new batches' numbers in order of travel |
| | `POST /batches/:id/cancel` | Says that a batch in transit won't arrive |
| That ministry | `PUT /bundles/:ministry/:name` `{bytes, refers_to}`, `DELETE` of the same | Registers, corrects or removes a bundle |
| | `POST /bundles/:ministry/:name/editions` `{bytes, refers_to}` | Publishes its next `edition`, and lists the others that were `renewed` |
| Custodian | `POST /batches/:id/confirm` | Says that a batch has arrived whole |
| | `POST /batches/:id/remove` | Says that a confirmed batch was erased or lost |
| | `POST /batches/:id/erase` `{name, even_if_current}` | Says that one copy in it is gone. `even_if_current` is optional |
| Any account | `GET /plan` | Lists the selected bundles, and whether each service is `selected`, has `no_room` or is `incomplete`. It fits if its `added_bytes` are within its `free_bytes`. `selected_bytes` includes the old copies' `old_bytes` |
| | `GET /recovery` | Says whether each service is recoverable and current, and how many of its bundles are `confirmed` or `lacking` |
| | `GET /recovery/:service` | Lists each bundle that it needs, as `unregistered`, `at_home`, `in_transit` or `confirmed`, and the copies to `restore_from` |
| | `GET /stranded` | Lists the `stranded` bundles and the `missing` ones |
| | `GET /old-copies` | Lists all the old `copies`, with each one's `name`, `edition`, `bytes`, `batch_id` and `is_spare` |
| | `GET /bundles?ministry=`, `GET /bundles/:ministry/:name`, `GET /services` | Shows what's registered |
| | `GET /batches?status=`, `GET /batches/:id` | Lists the batches, or shows one's manifest, whose lines have their `edition` and `is_erased` |
| Anyone, with no token | `GET /healthz` | Gives 200 `ok` while the database answers within 2 s, and otherwise 503. It doesn't wait for writes |

**Bodies.** Confirming, canceling, removing and replacing a token take no body, or `{}`. Any other gets
400 and changes nothing, so a body that names one bundle never acts on its whole batch. That 400 comes
after a 401 or a 403, and before a 404, a 409 or a repeat's 204.

**A `DELETE` ignores a body, and every write ignores a query string.** So
`POST /batches/2/remove?name=health/births` removes the whole of batch 2.

**Pages.** The lists of accounts, bundles and batches come in pages. Pass a reply's `next` as `?after=`
to get the following page. A page has up to 100 accounts, 100 bundles or 1,000 batches, and `?limit=`
asks for fewer. A larger limit gets 400.

**Retries.** Send an `Idempotency-Key` header with `POST /batches` or a new edition, and a retry gets the
first reply. A key lasts a day, and after that the same request is carried out again. A reply of over
1 MiB, which takes over 12,000 renewed bundles, isn't kept. Its retry gets 409 `already_done`, and
publishes nothing.

## Limits

A name is 1 to 40 lower-case letters, digits or hyphens. A bundle may be 100 TB, and the capacity 1 PB.

There can be 50,000 bundles, 500 services, and 250,000 references and needs in all, with 1,000 in one
list. Old copies and their references count too. The ministries share these quotas. If one of them uses
a quota up, a coordinator can only delete its bundles by issuing its token and acting as that ministry.

Each copy of the server works out four plans or other reports at once, and at most two for one account.
Another waits up to 20 s for its turn, and then gets 429.

## Speed

Writes take turns, so a long one holds up the others. These are the times at the full quotas:

| Request | Takes |
|-|-|
| A plan | 2 s, and about 100 MB |
| Another report | About as long, and up to 200 MB |
| Issuing | 8 s, or 15 to 25 s if each bundle gets a batch of its own |
| A correction, an erasure or a new edition | Under a second, but 4 s or more to renew a circle of 25,000 |

Times go by what's registered and sent now, so emptied batches needn't be removed. After three years of
refreshing 24,000 bundles, each in its own batch, it takes 4 ms to confirm, remove or erase an old copy,
8 ms to set the capacity and 0.1 s to give up a deposit. A write to a batch also checks that batch's whole
manifest, including its erased lines.

`GET /healthz` also gets 503 while a copy of the server is shutting down, or has had a core held for over
a second. Issuing holds one for 0.8 s at the quotas, so a slow or overloaded machine may show that briefly.

## The guarantees in detail

The proofs start at the rows that a request has read, and stop at the reply that it builds or the rows
that it's about to save. They cover the calls that don't panic. In them, a bundle means its current
edition.

**Proved of plans and reports:**
- The plan lists just the sent bundles and all that the selected services need at any depth, each once
  and at its registered size. With `old_bytes` they add up to `selected_bytes`, which is within the
  capacity.
- A service is selected exactly when all that it needs is registered, and fits beside the old copies,
  what was sent and what higher services took. Its `added_bytes` and `free_bytes` are right. One that's
  told there's no room wouldn't fit in the final plan either.
- A service is reported recoverable exactly when each of its needs has a usable copy.
- It's reported current exactly when every bundle that it needs, at any depth, is confirmed. Its own
  report lists just the bundles that it needs at any depth, each once, with its size and place.
- `restore_from` has just the newest usable copies of a recoverable service's needs and of all that
  those refer to, and is otherwise empty. They're all confirmed, and serve all that they refer to.
- An erased copy is in no `restore_from`, and makes no service recoverable. This relies on the
  database's check that an erasure takes the copy out of its batch.
- `GET /old-copies` lists just the old copies, and each field is right.
- A sent bundle is listed as stranded exactly when it leads, at any depth, to one at home, and one at
  home as missing exactly when a sent one leads to it. Each item's fields are right.

**Proved of the checks on a write:**
- Sorting a request's references or needs, before they're saved, loses none and adds none.
- If a bundle is sent, or a sent one leads to it, a `PUT` that changes its references is checked. The
  check refuses it exactly when a reference is dropped, it would lead to an unregistered bundle, or a
  circle would be split. It finds the first of those reasons, with the right bundle or batches.
- Such a bundle can't be deleted. Nor can one that has an old copy, or that an old copy refers to,
  though an old copy doesn't stop a `PUT`.
- The check on a new edition names the first unregistered bundle that it would lead to. If there's
  none, it picks just the other sent bundles in its new circle to be renewed.
- A current edition is only erased if `even_if_current` is true and it shares no circle with another
  bundle. The circle check refuses just the erasures that would leave a circle partly sent. Finding
  whether a copy is current is only tested.

**Proved of a description of each write.** That the SQL does just what's described is only tested.
- A recoverable service stays so when an edition is published, a batch is confirmed, spare copies are
  erased, or copies outside its `restore_from` are erased (src/protection.stet).
- No circle becomes partly sent by an edit or an erasure that's allowed, by a new edition, by the end of
  a batch, or by issuing batches that pass the check below (src/circles.stet).

Which batches an old copy serves is recorded by the database, and that's only tested. The proofs that
`restore_from` serves all that it refers to, and that those erasures are safe, assume that a later
edition serves every batch that an earlier one does.

**Proved of callers:**
- Only a caller who has signed in as that ministry is let in as a ministry, only a custodian as a
  custodian, and only a coordinator as a coordinator. Signing in, which role each route asks for, and
  that a ministry changes no other's bundles except by renewing them, are only tested.
- Every write, on any route, first asks for the lock that makes writes take turns, and then has the
  caller's token checked again, in the same transaction. That the lock makes others wait, and that the
  check refuses a replaced token, are only tested.
- All the bundles are only loaded at once by a write, or by a report that has waited for its turn. How
  many reports run at once is only tested.

**Checked on every call** that issues batches, by a check that's proved to imply these:
- A bundle gets a batch exactly if it's selected and hasn't been sent. It's in just one new batch, as its
  current edition and at its registered size.
- All that it refers to, at any depth, has been sent, or is in the same batch or an earlier one.
- Its whole circle is in its batch, given that no circle was partly sent before.

**Checked by the database** at each commit (src/database.stet):
- The copies in transit or abroad, old and current, fit the capacity. They're added up whenever a batch
  is issued or the capacity is set, since the checks below let no other write add to them.
- Each batch is the size of its manifest.
- Until a batch is canceled or removed, each line of its manifest is a current edition, an old copy or
  erased, at the manifest's edition and size. After that, no copy is in it.
- A sent bundle can gain references, but can't otherwise be changed, deleted or taken out of its batch
  until that ends, it's erased or it has a new edition. The database doesn't look at where those
  references lead.
- A line is erased once at most, at its own size, and only as that line's copy leaves a confirmed batch.
- An edition only rises by one, and starts at home. The database itself keeps the sent one as an old
  copy, which can't be changed, and only goes when its batch ends or it's erased from a confirmed one.
  An old copy is always of an earlier edition than its bundle.
- A batch starts in transit, and can only be canceled, or confirmed and then removed. Neither it nor
  a line of its manifest can be deleted, and such a line can't be changed, or added later.

**Only tested,** besides what's named above:
- Reading and saving rows, and that each route hands them to the proved code and uses its answer.
- Ranking, which service a batch is for, and that packing always finds an answer and keeps to
  `target_bytes`.
- That `restore_from` and the lists of old, stranded and missing items are sorted, with no repeats.
- The other lists and figures in replies, each refusal's code and message, and that a fair request isn't
  refused.
- That each `POST` and `PUT` refuses a body that isn't meant for it, and changes nothing.
- That a write does about as much work after a long history as on a new database.
- That the health check follows the database within 10 s.
- The quotas, who issued a token, and that the list of accounts shows no token or hash.

The tests in src/scenes/ compare the server with a plain model of two ministries and three services.
They also send the database writes that break its rules, hold the lock against each route that writes and
replace its token meanwhile, race callers, and crash the server while it issues, publishes or erases. The
scripts in test/ run the built program at its limits, with a crowd of reports, as two copies, and after
several histories. `stet prove --thorough` checks the proofs, and `stet test --thorough --scripts` runs
all of those tests.

Two more scripts are run by hand, after `stet build`. slow/most_batches.sh issues 50,000 batches, and
slow/time_taken_by_writes.sh times writes after a pilot and after three years.
