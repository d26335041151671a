# A Self-Sufficient Data Embassy

An HTTP service on Postgres that chooses which government records to keep abroad. Ministries register
bundles of records, their sizes and what they refer to. A coordinator ranks public services. The
service fills the embassy's space with whole services in that order, issues transfer batches, and
shows which services could be restored from the batches that a custodian has confirmed. It tracks
the records, and never holds them.

## Running it

Build it with `stet build`, and give it a Postgres database (14 or later), whose tables it creates.
It listens on 127.0.0.1:8080, unless HOST or PORT is set. Several copies can share a database.

    export ADMIN_TOKEN=$(openssl rand -hex 16)   # the first coordinator's token
    DATABASE_URL=postgres://localhost/embassy tmp/main &

To try it on a development database, start it with `kit/bin/with-database tmp/main &` instead. Then:

    call() { curl -s -X "$2" "127.0.0.1:8080$3" -H "Authorization: Bearer $1" ${4:+--json "$4"}; }
    health=$(call $ADMIN_TOKEN POST /accounts '{"name":"health","role":"ministry"}' | jq -r .token)
    embassy=$(call $ADMIN_TOKEN POST /accounts '{"name":"embassy","role":"custodian"}' | jq -r .token)

    call $health PUT /bundles/health/births '{"bytes":10,"refers_to":["health/deaths","health/people"]}'
    call $health PUT /bundles/health/deaths '{"bytes":20,"refers_to":["health/births"]}'
    call $health PUT /bundles/health/people '{"bytes":40,"refers_to":[]}'
    call $ADMIN_TOKEN PUT /services/registry '{"needs":["health/births"]}'
    call $ADMIN_TOKEN PUT /capacity '{"bytes":100}'

    call $ADMIN_TOKEN GET /plan                            # selects the registry, in 70 bytes
    call $ADMIN_TOKEN POST /batches '{"target_bytes":25}'  # 1 is people, and 2 is births and deaths
    call $embassy POST /batches/2/confirm
    call $ADMIN_TOKEN GET /recovery                        # not recoverable, since people is in transit
    call $embassy POST /batches/1/confirm
    call $ADMIN_TOKEN GET /recovery                        # recoverable

## Routes

| Who | Route | What it does |
|-|-|-|
| Coordinator | `POST /accounts` `{name, role}` | Adds a `ministry`, `custodian` or `coordinator`, and shows its token once |
| | `POST /accounts/:name/token` | Replaces its token |
| | `PUT /services/:name` `{needs}`, `DELETE /services/:name` | Says which bundles a service needs. A new one is ranked last |
| | `PUT /ranking` `{services}` | Orders all the services, highest first |
| | `PUT /capacity` `{bytes}` | Sets the embassy's space, which starts at 0 |
| | `POST /batches` `{target_bytes}` | Puts each selected bundle that's still at home in a batch, and lists the new batches' numbers in order of travel |
| | `POST /batches/:id/cancel` | Says that a batch in transit won't arrive |
| That ministry | `PUT /bundles/:ministry/:name` `{bytes, refers_to}`, `DELETE` of the same | Registers, corrects or removes a bundle |
| Custodian | `POST /batches/:id/confirm` | Says that a batch has arrived whole |
| | `POST /batches/:id/remove` | Says that a confirmed batch was erased or lost |
| Any account | `GET /plan` | The selected bundles, and whether each service is `selected`, has `no_room` or is `incomplete`. It fits if its `added_bytes` are within its `free_bytes` |
| | `GET /recovery` | Whether each service is recoverable, and how many of its bundles are `confirmed` or `lacking` |
| | `GET /recovery/:service` | Each bundle that it needs, and whether that's `unregistered`, `at_home`, `in_transit` or `confirmed` |
| | `GET /bundles?ministry=`, `GET /bundles/:ministry/:name`, `GET /services` | What's registered |
| | `GET /batches?status=`, `GET /batches/:id` | The batches, and one's manifest |

The lists of bundles and batches come in pages: pass a reply's `next` as `?after=`. Send an
`Idempotency-Key` header with `POST /batches` to have a retry get the first reply.

A name is 1 to 40 lower-case letters, digits or hyphens. A bundle may be 100 TB, and the capacity
1 PB. There can be 50,000 bundles, 500 services and 250,000 references and needs in all, with 1,000
in one list. At those limits a plan takes 2 s and about 100 MB, and issuing takes 5 s, during which
other writes wait.

## What's proved, checked and tested

**Proved,** for any catalog once it's in memory:
- A service is reported recoverable exactly when everything it refers to, at any depth, is confirmed.
- The selected bundles never exceed the capacity, and their total counts each once.
- They're what has been sent, plus all that the selected services need at any depth, and no more.
- A service is selected exactly when all that it needs is registered, and fits beside what was sent
  and what higher services took. One that's told there's no room wouldn't fit in the final plan either.

**Checked on every call** that issues batches, by a check that's proved to imply these:
- Bundles in a circle that travel are in the same batch.
- A bundle gets a batch exactly if it's selected and hasn't been sent, and never an earlier one than
  something it refers to.

**Checked by the database** at each commit: the batches in transit or abroad fit the capacity, and a
bundle can't be changed, deleted or moved to another batch while it's recorded as in one.

**Only tested:** reading the catalog from the database and matching its names, saving batches, the
lists and other figures in replies, that packing always finds an answer and keeps to `target_bytes`,
that no circle is ever left partly sent, a batch's changes of status, who may do what, and the quotas.
The tests compare the server with a plain model, race its callers, crash it while it issues batches,
and run the built program at its limits and as two copies.
