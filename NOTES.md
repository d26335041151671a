# Notes

## Open questions about the spec

- **Should the plan repair a deposit that can't be used any more?** The spec wants everything
  deposited to be usable on its own. Say births refers to people, and the batch with people is lost.
  Here people is only sent again if a selected service needs it. If that service was deleted or lost
  its room, births stays abroad, useless, and no report points that out. The plan could instead
  replace such losses first, ahead of the ranking, or last, from spare room.
- **What if a ministry finds that a sent bundle has a reference that it left out?** Here its
  correction is refused, and the service is still called recoverable until a coordinator adds that
  bundle to its needs. The correction could instead be accepted, unless it closes a circle.
- **Should each ministry have its own quota?** Here they share one. A ministry can fill it in 250
  requests, and then nobody can add a reference or a service until some are deleted. Nor is there a
  limit on an account's rate of writes, though each `Idempotency-Key` keeps about 400 bytes for a day.
  A limit for each would need to know how large the largest ministry is.
- **Is a coordinator trusted with every role?** Here they are, since they can issue a token for any
  account, even the custodian's. Those tokens go on working after their own is replaced, and no route
  lists the accounts that they added. Issuing tokens could instead be left to the first coordinator.
- **Does a service that doesn't fit hold up those below it?** Here it doesn't. It's passed over
  whole, and a smaller service of lower rank may have the space, since half a service restores
  nothing and the spec says to fill the space.
- **Does a new ranking push out what has been sent?** Here it doesn't. Bundles in transit or abroad
  keep their space until their batch is canceled or removed, even if a higher service then has no
  room. The plan says how many bytes that service lacks, and people decide what to give up.
- **What if a ministry's records change?** The spec has no editions. A bundle stands for one fixed
  copy, so a new edition is a new bundle under a new name, and what needs it has to name it.
- **Who confirms a deposit?** The spec doesn't say. Here it's a third role, the custodian at the
  embassy, on their word alone. The service never sees the records.

## Rules that must always hold

1. A service is called recoverable only when everything it refers to, at any depth, is confirmed
   abroad.
2. Bundles that refer to each other in a circle travel in the same batch, so no circle is ever partly
   sent.
3. The selected bundles never exceed the available bytes, with each counted exactly once.
4. A service is selected with all that it needs or not at all, and is never passed over while it
   fits in the space that's left at its turn.
5. No bundle is sent while it's already in transit or abroad, or before all that it refers to has
   been sent.
6. What's recorded about a bundle doesn't change while its copy is in transit or abroad.
7. Only a ministry's token changes its bundles, only a coordinator's ranks and sends, and only a
   custodian's says what's abroad.
8. A canceled or removed batch is final, and no bundle is recorded as in it. Any other batch counts
   against the capacity as exactly the bundles that it holds.
9. Once a token has been replaced, nothing more is saved with it, even by a request that was under way.

## Other rules that a user would notice

- A bundle may refer to one that isn't registered yet. A service that leads to such a bundle is
  incomplete: it takes no space, and isn't recoverable.
- A service needs at least one bundle. The order of references and needs, and repeats, are dropped.
- A batch is for one service, and higher services' batches come first. A shared bundle goes with the
  highest selected service that needs it.
- A bundle or a circle that's larger than `target_bytes` isn't refused. It travels by itself.
- Batches may be confirmed in any order, and canceled or removed whatever refers to them.
- Canceling or removing a batch is final, and frees its space. Its bundles are at home again, and are
  sent in a new batch if the plan still selects them. Its manifest is kept.
- Confirming, canceling or removing a batch a second time succeeds, and changes nothing.
- The capacity can't be set below what's in transit or abroad.
- A bundle's size is fixed while it's sent. It can't be deleted, or have its references changed, while
  it or any bundle that leads to it is sent.
- Deleting a service leaves its batches as they are.
- Every account can read every bundle's name, size and references, and every plan and batch.
- An account can't be deleted. To shut someone out, replace its token, and any that they issued. A
  read that they had already sent may still be answered.
