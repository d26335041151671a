# A Self-Sufficient Data Embassy

An HTTP service on Postgres that chooses which government records to keep abroad. Ministries register
bundles of records, their sizes and what they refer to. A coordinator ranks public services. The
service fills the embassy's space with whole services in that order, issues transfer batches, and
shows which services could be restored from the batches that a custodian has confirmed. It tracks
the records, and never holds them.

## Running it

Build it with `stet build`, and give it a Postgres database (14 or later), whose tables it creates.
It listens on 127.0.0.1:8080, unless HOST or PORT is set. Several copies can share a database. Stop
any from before `GET /accounts` when you upgrade, since they replace a token without recording who did.

    export ADMIN_TOKEN=$(openssl rand -hex 16)   # the first coordinator's token
    DATABASE_URL=postgres://localhost/embassy tmp/main &

To try it on a development database, start it with `kit/bin/with-database tmp/main &` instead. Then:

    call() { curl -s -X "$2" "127.0.0.1:8080$3" -H "Authorization: Bearer $1" ${4:+--json "$4"}; }
    health=$(call $ADMIN_TOKEN POST /accounts '{"name":"health","role":"ministry"}' | jq -r .token)
    embassy=$(call $ADMIN_TOKEN POST /accounts '{"name":"embassy","role":"custodian"}' | jq -r .token)

    call $health PUT /bundles/health/births '{"bytes":10,"refers_to":["health/deaths","health/people"]}'
    call $health PUT /bundles/health/deaths '{"bytes":20,"refers_to":["health/births"]}'
    call $health PUT /bundles/health/people '{"bytes":40,"refers_to":[]}'
    call $ADMIN_TOKEN PUT /services/registry '{"needs":["health/births"]}'
    call $ADMIN_TOKEN PUT /capacity '{"bytes":100}'

    call $ADMIN_TOKEN GET /plan                            # selects the registry, in 70 bytes
    call $ADMIN_TOKEN POST /batches '{"target_bytes":25}'  # 1 is people, and 2 is births and deaths
    call $embassy POST /batches/2/confirm
    call $ADMIN_TOKEN GET /recovery                        # not recoverable, since people is in transit
    call $embassy POST /batches/1/confirm
    call $ADMIN_TOKEN GET /recovery                        # recoverable

## Routes

| Who | Route | What it does |
|-|-|-|
| Coordinator | `POST /accounts` `{name, role}` | Adds a `ministry`, `custodian` or `coordinator`, and shows its token once |
| | `POST /accounts/:name/token` | Replaces its token |
| | `GET /accounts` | Each account's `name` and `role`, and the coordinator that its current token was `issued_by`. That's `"ADMIN_TOKEN"` for the first coordinator, who isn't listed, and null for a token from before that was recorded |
| | `PUT /services/:name` `{needs}`, `DELETE /services/:name` | Says which bundles a service needs. A new one is ranked last |
| | `PUT /ranking` `{services}` | Orders all the services, highest first |
| | `PUT /capacity` `{bytes}` | Sets the embassy's space, which starts at 0 |
| | `POST /batches` `{target_bytes}` | Puts each selected bundle that's still at home in a batch, and lists the new batches' numbers in order of travel |
| | `POST /batches/:id/cancel` | Says that a batch in transit won't arrive |
| That ministry | `PUT /bundles/:ministry/:name` `{bytes, refers_to}`, `DELETE` of the same | Registers, corrects or removes a bundle |
| Custodian | `POST /batches/:id/confirm` | Says that a batch has arrived whole |
| | `POST /batches/:id/remove` | Says that a confirmed batch was erased or lost |
| Any account | `GET /plan` | The selected bundles, and whether each service is `selected`, has `no_room` or is `incomplete`. It fits if its `added_bytes` are within its `free_bytes` |
| | `GET /recovery` | Whether each service is recoverable, and how many of its bundles are `confirmed` or `lacking` |
| | `GET /recovery/:service` | Each bundle that it needs, and whether that's `unregistered`, `at_home`, `in_transit` or `confirmed` |
| | `GET /stranded` | The sent bundles that are `stranded`, since they lead to one at home, and those at home that they're `missing` |
| | `GET /bundles?ministry=`, `GET /bundles/:ministry/:name`, `GET /services` | What's registered |
| | `GET /batches?status=`, `GET /batches/:id` | The batches, and one's manifest |

The lists of accounts, bundles and batches come in pages: pass a reply's `next` as `?after=`. Send an
`Idempotency-Key` header with `POST /batches` to have a retry get the first reply.

A name is 1 to 40 lower-case letters, digits or hyphens. A bundle may be 100 TB, and the capacity
1 PB. There can be 50,000 bundles, 500 services and 250,000 references and needs in all, with 1,000
in one list. At those limits a plan takes 2 s and about 100 MB, and issuing takes 5 s, or about 12 s
if each bundle gets a batch of its own. Other writes wait for that. `GET /stranded` takes about as
long as a plan, and a correction under a second.

Each copy of the server works out four plans, recovery reports or stranded reports at once, and at
most two for one account. Another waits up to 20 s for its turn, and then gets 429.

## Forgotten references and stranded deposits

`PUT` can add references to a bundle that's sent, or that a sent one leads to. Every plan and report
follows them at once, and batches and manifests stay as they are. For such a bundle, it gets 409 and
changes nothing if one of these applies, with the first as its `code`:

| Code | When | The message names |
|-|-|-|
| `in_use` | A reference is dropped, or a sent bundle's size changes | |
| `unregistered` | An added reference leads, at any depth, to a bundle that isn't registered | The first such bundle by name |
| `split_circle` | A circle would be neither wholly at home nor wholly in one batch | Its lowest ten batches, to cancel or remove |

**A refused correction doesn't show in any report.** A service may still be called recoverable, though
the ministry knows that it isn't. So tell a coordinator, and send it again once the cause is mended.

In `GET /stranded`, both lists are whole and sorted by name. Each item has its `name`, `bytes` and
`is_planned`, and a stranded one its `batch_id`. A missing bundle is planned if today's plan selects it,
and a stranded one if the plan selects every bundle at home that it leads to. The plan repairs nothing
by itself, so rank a service that needs the deposit, or have it erased.

## What's proved, checked and tested

A proof can't see what SQL does. So these start at the rows that a request has read, and stop at the
reply that it builds or the rows that it's about to save. They cover the calls that don't panic.

**Proved:**
- Sorting a request's references or needs, before they're saved, loses none and adds none.
- A service is reported recoverable exactly when everything it refers to, at any depth, is confirmed.
  Its own report lists just those bundles, each once, with its size and place.
- The plan lists what has been sent, plus all that the selected services need at any depth, and no
  more. Each is there once, at its registered size. They add up to `selected_bytes`, which is within
  the capacity.
- A service is selected exactly when all that it needs is registered, and fits beside what was sent
  and what higher services took. Its `added_bytes` and `free_bytes` are right. One that's told there's
  no room wouldn't fit in the final plan either.
- A sent bundle is listed as stranded exactly when it leads, at any depth, to one at home, and one at
  home as missing exactly when a sent one leads to it. Each item's fields are right. That the lists
  are sorted, with no bundle twice, is only tested.
- Deleting a bundle is refused while it or any bundle that leads to it is sent.
- The check on a change to the references that were found for such a bundle refuses it exactly when
  one is dropped, it would lead to an unregistered bundle, or its circle would be split. It gives the
  first of those reasons, with the right bundle or batches. Turning that into a code and a message,
  with the lowest ten batches, is only tested.
- No circle becomes partly sent by an edit that's allowed, by the end of a batch, or by issuing
  batches that pass the check below. That's proved of a description of each write, in
  src/circles.stet. That the SQL does just what's described is only tested.
- Every write, on any route, comes after the calls that take the lock and then check the caller's
  token again, in the same transaction. That the lock makes others wait, and that the check refuses a
  replaced token, are only tested.
- The whole catalog is only loaded inside a write, or inside the call that gives a report its turn.
  How many turns there are is only tested.
- Only a caller who has signed in as that ministry is let in as a ministry, only a custodian as a
  custodian, and only a coordinator as a coordinator. Signing in, and which role each route asks for,
  are only tested.

**Checked on every call** that issues batches, by a check that's proved to imply these:
- A bundle gets a batch exactly if it's selected and hasn't been sent. It's in the cargo once, at its
  registered size.
- All that it refers to, at any depth, has been sent, or is in the same batch or an earlier one.
- Its whole circle is in its batch, given that no circle was partly sent before.

**Checked by the database** at each commit:
- The batches in transit or abroad fit the capacity, and each batch is the size of its manifest.
- Until a batch is canceled or removed, just the bundles of its manifest point at it, and they have
  the manifest's sizes. After that, none does.
- A sent bundle can gain references, but can't otherwise be changed, deleted or taken out of its batch
  until that ends. The database doesn't look at where those references lead.
- A batch starts in transit, and can only be canceled, or confirmed and then removed. Neither it nor
  a line of its manifest can be deleted, and such a line can't be changed, or added later.

**Only tested,** besides what's named above: reading and saving rows, that each route hands them to
the proved code and uses its answer, ranking, that packing always finds an answer and keeps to
`target_bytes`, which service a batch is for, that a fair request isn't refused, the other lists and
figures in replies, the quotas, who issued a token, and that the list of accounts shows no token or hash.

The tests compare the server with a plain model of two ministries and three services, send the
database writes that break its rules, hold the lock against each route that writes and replace its
token meanwhile, race callers, and crash the server while it issues batches. Scripts run the built
program at its limits, with a crowd of reports, and as two copies.
