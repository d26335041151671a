# Notes

## Open questions about the spec

- **Should a `DELETE` refuse a body, or a write refuse a query string?** Both are ignored, since the
  ticket on stray bodies names four routes and lets no other answer change. So rule 15 is about bodies,
  which is where a request names a bundle to erase, and `POST /batches/2/remove?name=…` removes batch 2.

## Rules that must always hold

A bundle means its current edition, unless a rule speaks of copies.

1. A service is called recoverable only when everything it refers to, at any depth, is confirmed
   abroad: its `restore_from` is wholly confirmed, and serves everything that it refers to.
2. Bundles that refer to each other in a circle travel in the same batch, so no circle is ever partly
   sent.
3. The selected bundles and the old copies never exceed the available bytes. Every copy in transit or
   abroad, old or current, is counted exactly once, also in a database that an earlier build wrote.
4. A service is selected with all that it needs or not at all, and is never passed over while it
   fits in the space that's left at its turn.
5. No bundle is sent while it's already in transit or abroad, or before all that it then refers to
   has been sent.
6. While a bundle is sent, its size stays fixed and its references can only grow, and no correction
   splits a circle. A new edition leaves it in its batch as an old copy, which stays unchanged until
   it's erased or the batch ends. A current edition that's erased is at home again, unchanged, and
   leaves no old copy. The database refuses any other change to a copy that's sent.
7. Only a ministry's token changes its bundles, except that another's new edition renews those in its
   circle. Only a coordinator's token ranks and sends, and only a custodian's says what's abroad.
8. A canceled or removed batch is final, and no copy is recorded as in it. Any other batch counts
   against the capacity as exactly the copies that it still holds.
9. Once a token has been replaced, nothing more is saved with it, even by a request that was under way.
10. A sent bundle is listed as stranded exactly when something that it leads to, at any depth, is at
    home.
11. Only a coordinator can list accounts, and the list shows no token or hash.
12. Publishing an edition, confirming a batch or erasing spare copies never makes a recoverable
    service unrecoverable.
13. An erasure frees exactly the erased copy's bytes, once, even if its batch is later removed.
14. An erased copy is never offered to restore from, and never makes a service recoverable.
15. A request whose body names one bundle never confirms, cancels or removes a whole batch.
16. How long a write takes depends on what's registered and sent now, and hardly on what was erased,
    canceled or removed before.

## Other rules that a user would notice

- A bundle may refer to one that isn't registered yet. A service that leads to such a bundle is
  incomplete: it takes no space, and isn't current.
- A service needs at least one bundle. The order of references and needs, and repeats, are dropped.
- A batch is for one service, and higher services' batches come first. A shared bundle goes with the
  highest selected service that needs it.
- A bundle or a circle that's larger than `target_bytes` isn't refused. It travels by itself.
- Batches may be confirmed in any order, and canceled or removed whatever refers to them.
- Canceling or removing a batch is final, and frees its space. Its bundles are at home again, and are
  sent in a new batch if the plan still selects them. Its old copies are gone. Its manifest is kept.
- Confirming, canceling or removing a batch a second time succeeds, and changes nothing.
- The capacity can't be set below what's in transit or abroad.
- While a bundle is sent, or a sent one leads to it, it can't be deleted or lose a reference by `PUT`
  (`in_use`). It can gain one, unless that leads to a bundle that isn't registered (`unregistered`), or
  makes a circle that's neither wholly at home nor wholly in one batch (`split_circle`).
- The circle whose batches `split_circle` names is all that the corrected bundle would lead to and that
  would lead back to it.
- The plan repairs no stranded deposit by itself, since only the ranking gives out space.
- A service that doesn't fit is passed over whole, and a smaller one of lower rank may have the space.
- A new ranking pushes nothing out. What's sent keeps its space until it's erased or its batch ends.
- The custodian confirms a deposit, on their word alone.
- Any registered bundle can have a new edition, even one that's at home or hasn't changed. It's refused
  if it would lead to an unregistered bundle, whether or not anything has been sent.
- A `PUT` never changes the edition. A bundle that's deleted and registered again starts at 1.
- An old copy serves by its batch alone, even for a reference that a `PUT` added later.
- Each old copy counts as one bundle toward the quotas.
- `is_erased` is only set by erasing that line. Removing a batch doesn't set it, and erasing every line
  doesn't remove the batch or move its `changed_at`.
- `even_if_current` can't be null. Without it, a circle's member gets `not_old` like any other.
- Only current editions' references make a circle that stops an erasure, and a bundle that refers to
  itself isn't stopped by that.
- Ministries share one quota, and writes have no rate limit.
- A coordinator may issue any account's token, and it goes on working after their own is replaced.
- `issued_by` is only about an account's current token. So when shutting someone out, look at each
  self-issued token too.
- `GET /stranded`, `GET /old-copies`, `restore_from`, `renewed` and `unregistered` order names by their
  bytes. The paged lists of bundles and accounts go by the database's collation.
- Deleting a service leaves its batches as they are.
- Every account can read every bundle's name, size and references, and every plan and batch.
- An account can't be deleted. To shut someone out, replace its token, and any that they issued. A
  read that they had already sent may still be answered.
