# Reviews

## 2027-01-08, at 04460d1

One bug, in how long issuing takes. I saw no wrong answer and no lost data.

### Bug: after a long history of few bundles, a large issue runs out of time

**Input,** all through the API, on a new database from `stet run` (Postgres 15, with autovacuum on).
Every bundle is `{"bytes":1,"refers_to":[]}`, and every `target_bytes` is 1000.

1. Set the capacity to 1,000,000. Register three bundles, and a service that needs them.
2. Deposit them 24 times, as in two years of monthly refreshes. Each time after the first, publish all
   three, issue, confirm the new batch and remove the last one.
3. Register 49,000 more bundles, and 49 services that need 1,000 of them each. That took six minutes.
4. Send `POST /batches`.

**The right answer** is 200, with 49 batches. This is within every quota, and README.md says that
issuing takes 8 s at the limits.

**The program** answered after 31 s with 503 "it may have been done, so check before you try again",
and issued nothing. A ministry's `PUT` had to wait until then. An immediate retry did the same. A third
try, 90 s later, succeeded in 5 s. With 30,000 bundles in step 3, the first try succeeded, in 16 s.

**A quicker way to see it** is to insert step 3's bundles by SQL, as a chain of 45,000 for one service,
and run `vacuum analyze`. That gave the 503 after histories of 1 bundle deposited 60 or 1,000 times, and
of 3 deposited 24 or 365 times. After 20 deposited 36 times, or 100 deposited 24 times, it took 5 s.

### For the owner to decide

I tried each of these. All but the last are in README.md or NOTES.md, and look deliberate.

1. **The loss of one member of a circle can't be recorded by itself.** With `a` and `b` confirmed in a
   circle, giving up `a` gets 409 `split_circle`, though the ticket makes no such exception. If `a` is
   really gone, its service is still reported recoverable from it. Both of README.md's ways round work,
   but one gives up the whole batch, and the other needs the ministry.
2. **A refused correction leaves no trace.** A ministry adds a forgotten reference from a confirmed
   bundle to an unregistered one. Both `PUT` and a new edition get 409, and the service is still
   reported recoverable and current.
3. **An old copy can't be corrected.** Deposit `e`, publish edition 2, and then `PUT` a forgotten
   reference to a bundle at home. The service is still recoverable from `e` 1 alone. The same `PUT` on a
   deposit with no new edition makes its service unrecoverable.
4. **A service's last copy can be erased without `even_if_current`.** Once a new edition is published,
   a plain erase of the old copy gets 204, even if it isn't spare. The service is then unrecoverable.
5. **Replacing a coordinator's token doesn't shut them out.** A custodian's token that they had issued
   to themselves was still accepted for confirming a batch.
6. **`POST /batches/:id/remove` ignores a body.** A custodian who means `erase`, and sends `remove` with
   `{"name":"h/k"}`, gets 204. The whole batch is removed, which is final. Routes that take a body refuse
   a field that they don't know.

### What else I tried

- 22,000 random writes against a model written for this review, with circles, editions, corrections and
  erasures, comparing the plan and every report after each. They all agreed.
- README.md's three walk-throughs.
- Strangers, wrong roles, replaced tokens, reused idempotency keys, and odd names, JSON and cursors.
- Ten callers racing on two copies of the server, with one copy killed three times. The manifests, the
  copies and the space in use still agreed.
- 250,000 references in lists of 1,000 with the longest names, 50,000 one-bundle batches with 20 writes
  waiting, canceling one batch of 50,000 and issuing it again in small ones, and a year of monthly
  renewals of a circle of 24,000.
