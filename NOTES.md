# Notes

## Rules that must always hold

A bundle means its current edition, unless a rule speaks of copies.

1. A service is called recoverable only when everything it refers to, at any depth, is confirmed
   abroad: its `restore_from` is wholly confirmed, and serves everything that it refers to. An erased
   copy is never offered to restore from, and never makes a service recoverable.
2. Publishing an edition, confirming a batch or erasing spare copies never makes a recoverable service
   unrecoverable.
3. Bundles that refer to each other in a circle travel in the same batch, and no later write leaves a
   circle partly sent.
4. The selected bundles and the old copies never exceed the capacity, which can't be set below what's
   in transit or abroad. Each copy, old or current, counts exactly once, from when its batch is issued
   until it's erased or that batch ends. That's also so in a database that an earlier build wrote.
5. A service is selected with all that it needs or not at all. It's never passed over while it fits in
   the space that's left at its turn, even if a higher one didn't fit.
6. No bundle is sent while it's already in transit or abroad, or before all that it then refers to has
   been sent.
7. While a bundle is sent, its size stays fixed and its references can only grow. A new edition leaves
   it in its batch as an old copy, which stays unchanged until it's erased or the batch ends. A current
   edition that's erased is at home again, unchanged, and leaves no old copy. A canceled or removed
   batch is final, and holds no copy. The database refuses any other change to a copy that's sent.
8. A sent bundle is listed as stranded exactly when something that it leads to, at any depth, is at
   home.
9. Only a ministry's token changes its bundles, except that another's new edition renews those in its
   circle. Only a custodian's token says what's abroad, on their word alone. Only a coordinator's ranks,
   sends and lists accounts, and that list shows no token or hash.
10. Once a token has been replaced, nothing more is saved with it, even by a request that was under way.
11. A request whose body names one bundle never confirms, cancels or removes a whole batch.
12. How long a write takes depends on what's registered and sent now, and hardly on what was erased,
    canceled or removed before.

## Other rules that a user would notice

Bundles and services:
- A bundle may refer to one that isn't registered yet. A service that leads to such a bundle is
  incomplete: it takes no space, and isn't current.
- A service needs at least one bundle. The order of references and needs, and repeats, are dropped.
- A service's batches outlast it when it's deleted.
- The circle whose batches `split_circle` names is all that the corrected bundle would lead to and that
  would lead back to it.

Batches:
- A batch is for one service, and higher services' batches come first. A shared bundle goes with the
  highest selected service that needs it.
- A bundle or a circle that's larger than `target_bytes` travels by itself.
- Batches may be confirmed in any order, and canceled or removed whatever refers to them.
- Once a batch is canceled or removed, its bundles are at home again, and are sent in a new batch if the
  plan still selects them. Its old copies are gone, and its manifest is kept.
- Confirming, canceling or removing a batch a second time succeeds, and changes nothing.

Editions and erasures:
- Any registered bundle can have a new edition, even one that's at home or hasn't changed.
- A `PUT` never changes the edition. A bundle that's deleted and registered again starts at 1.
- An old copy serves by its batch alone, even for a reference that a `PUT` added later.
- `is_erased` is only set by erasing that line. Removing a batch doesn't set it, and erasing every line
  doesn't remove the batch or move its `changed_at`.
- `even_if_current` can't be null. Without it, a circle's member gets `not_old` like any other.
- Only current editions' references make a circle that stops an erasure, and a bundle that refers to
  itself isn't stopped by that.

Accounts:
- A coordinator may issue any account's token, and it goes on working after their own is replaced.
- An account can't be deleted. To shut someone out, replace its token, and any that they issued.
  `issued_by` is only about an account's current token, so look at each self-issued token too. A read
  that they had already sent may still be answered.

Lists and limits:
- `GET /stranded`, `GET /old-copies`, `restore_from`, `renewed` and `unregistered` order names by their
  bytes. The paged lists of bundles and accounts go by the database's collation.
- Ministries share one quota, and writes have no rate limit.
