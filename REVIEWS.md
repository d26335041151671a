# Reviews

## 2027-01-08, at 04460d1

One bug, in how long issuing takes. I saw no wrong answer and no lost data.

### Bug: after a long history of few bundles, a large issue runs out of time

**Input,** all through the API, on a new database from `stet run` (Postgres 15, with autovacuum on).
Every bundle is `{"bytes":1,"refers_to":[]}`, and every `target_bytes` is 1000.

1. Set the capacity to 1,000,000. Register three bundles, and a service that needs them.
2. Deposit them 24 times, as in two years of monthly refreshes. Each time after the first, publish all
   three, issue, confirm the new batch and remove the last one.
3. Register 49,000 more bundles, and 49 services that need 1,000 of them each. That took six minutes.
4. Send `POST /batches`.

**The right answer** is 200, with 49 batches. This is within every quota, and README.md says that
issuing takes 8 s at the limits.

**The program** answered after 31 s with 503 "it may have been done, so check before you try again",
and issued nothing. A ministry's `PUT` had to wait until then. An immediate retry did the same. A third
try, 90 s later, succeeded in 5 s. With 30,000 bundles in step 3, the first try succeeded, in 16 s.

**A quicker way to see it** is to insert step 3's bundles by SQL, as a chain of 45,000 for one service,
and run `vacuum analyze`. That gave the 503 after histories of 1 bundle deposited 60 or 1,000 times, and
of 3 deposited 24 or 365 times. After 20 deposited 36 times, or 100 deposited 24 times, it took 5 s.

### For the owner to decide

I tried each of these. All but the last are in README.md or NOTES.md, and look deliberate.

1. **The loss of one member of a circle can't be recorded by itself.** With `a` and `b` confirmed in a
   circle, giving up `a` gets 409 `split_circle`, though the ticket makes no such exception. If `a` is
   really gone, its service is still reported recoverable from it. Both of README.md's ways round work,
   but one gives up the whole batch, and the other needs the ministry.
2. **A refused correction leaves no trace.** A ministry adds a forgotten reference from a confirmed
   bundle to an unregistered one. Both `PUT` and a new edition get 409, and the service is still
   reported recoverable and current.
3. **An old copy can't be corrected.** Deposit `e`, publish edition 2, and then `PUT` a forgotten
   reference to a bundle at home. The service is still recoverable from `e` 1 alone. The same `PUT` on a
   deposit with no new edition makes its service unrecoverable.
4. **A service's last copy can be erased without `even_if_current`.** Once a new edition is published,
   a plain erase of the old copy gets 204, even if it isn't spare. The service is then unrecoverable.
5. **Replacing a coordinator's token doesn't shut them out.** A custodian's token that they had issued
   to themselves was still accepted for confirming a batch.
6. **`POST /batches/:id/remove` ignores a body.** A custodian who means `erase`, and sends `remove` with
   `{"name":"h/k"}`, gets 204. The whole batch is removed, which is final. Routes that take a body refuse
   a field that they don't know.

### What else I tried

- 22,000 random writes against a model written for this review, with circles, editions, corrections and
  erasures, comparing the plan and every report after each. They all agreed.
- README.md's three walk-throughs.
- Strangers, wrong roles, replaced tokens, reused idempotency keys, and odd names, JSON and cursors.
- Ten callers racing on two copies of the server, with one copy killed three times. The manifests, the
  copies and the space in use still agreed.
- 250,000 references in lists of 1,000 with the longest names, 50,000 one-bundle batches with 20 writes
  waiting, canceling one batch of 50,000 and issuing it again in small ones, and a year of monthly
  renewals of a circle of 24,000.

## 2027-01-08, a second review, at a0ca0a4

The code is as it was for the first review, so I looked where that didn't. I found one more bug, also
in how long writes take. I saw no wrong answer and no lost data.

### Bug: confirming and erasing get slower with every monthly refresh

**Input,** all through the API, on Postgres 15 from `stet run`. Every bundle is
`{"bytes":1,"refers_to":[]}`, and there's room for everything.

1. Register 3,000 bundles, and three services that need 1,000 each.
2. Issue with a `target_bytes` of 1, so that each bundle has its own batch, and confirm them all.
3. Refresh as README.md shows: publish each bundle, issue, confirm each batch and erase each old copy.
   Do that six times.

**The right answer** is that each month takes about as long as the first, since the same is abroad
after each. README.md says that an erasure takes under a second even at the limits.

**The program** took 18 s for step 2's confirmations, and then 28, 49, 63, 79, 82 and 108 s for each
month's. The erasures went from 26 s to 67 s.

It's worse with 24,000 bundles, which fit the quota beside their old copies. For those I inserted the
bundles and the earlier months by SQL, as confirmed batches with every line erased, and ran
`vacuum analyze`. These are the medians for one request:

| Earlier months | Confirm | Erase an old copy | Give up a deposit |
|-|-|-|-|
| None | 0.025 s | 0.016 s | 0.10 s |
| 12 | 0.83 s | 0.41 s | 0.52 s |
| 36 | 2.2 s | 1.1 s | 1.4 s |
| 36, with the emptied batches removed | 0.72 s | 0.37 s | 0.62 s |

At those rates, a month's 24,000 confirmations take 10 minutes at first, 5.5 hours after a year and 15
hours after three. Larger batches don't avoid it. After 24 months in batches of 1,000, a confirmation
took 0.35 s, and each erasure 0.19 s.

### For the owner to decide

I tried each of these. The first three follow from rules in NOTES.md.

1. **A new edition that has no room stops a small repair of its service.** The capacity is 100, and the
   top service has `big` (60) and `small` (5) confirmed in two batches. Publish `big` again, and remove
   `small`'s batch. Sending those 5 bytes would make the service recoverable, but it gets `no_room`, and
   the plan gives all 40 free bytes to a lower one. `GET /stranded` is empty. Ranking a service that
   needs only `small` repaired it, but nothing suggests that.
2. **A mistaken reference on a deposit can't be taken back.** Tourism adds one from its confirmed bundle
   to health's draft, by `PUT`. Tourism's service is then unrecoverable, and health can't delete the
   draft or drop its references. Undoing the `PUT` gets 409 `in_use`. After a new edition without it,
   the service is still unrecoverable, and the old copy still stops the draft being deleted.
3. **One ministry can use up everyone's quota in 3 s,** with 250 bundles that each refer to 1,000
   unregistered names. Another ministry's correction of a deposit, and a coordinator's new service, then
   get 409 `over_quota`. A coordinator can only delete those bundles by issuing that ministry's token.
4. **An `Idempotency-Key` lasts a day,** which README.md doesn't say. With its expiry moved into the
   past by SQL, a retry of a new edition published another.
5. **`GET /healthz` says `ok` while the database can't be reached,** and the reports get 503.

### What else I tried

- Upgrading databases in use from three earlier builds, with three copies starting at once. The last
  build agreed with this one beside it, and after a rollback. One from before editions still starts on
  an upgraded database, and leaves out old copies as README.md warns.
- `pg_dump` and `pg_restore`, and paging bundles and accounts under a collation that ignores hyphens.
- 189 rounds of issuing, confirming, erasing, giving up and renewing, with the database's connections
  cut 1,590 times at random. With retries, each write happened once.
- Freezing one of two copies while it issued, stopping it while it issued, and a body cut short.
- 200 callers of one ministry flooding costly writes. Replacing its token still took under 3 s.
- Reports straight after a large issue, many small batches after one large one, 50,000 batches after
  two years of history, and 24 callers listing 250,000 needs at once.
