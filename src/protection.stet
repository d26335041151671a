// A refresh never leaves a service unprotected. Each lemma here shows that one kind of write keeps
// every recoverable service so. Nothing here is compiled.
import ./copies {
  BundleCopy, Group, are_in_order, has_usable, is_recoverable, is_spare, is_usable, serves,
}

// Some current copies become old, and `last_batch` is the last that has been issued.
pub proof fn publishing_keeps_it(
  before: [BundleCopy],
  after: [BundleCopy],
  last_batch: Int,
  needs: [Text],
) {
  require every each in before { each.batch_id <= last_batch }
  require every each in before {
    any next in after {
      is_same_copy(each, next)
        and next.place == each.place
        and (next.serves_until == each.serves_until or next.serves_until == last_batch)
    }
  }

  require is_recoverable(before, needs)
  claim is_recoverable(after, needs)

  stand_ins_are_usable(before, after)
}

pub proof fn confirming_keeps_it(
  before: [BundleCopy],
  after: [BundleCopy],
  batch_id: Int,
  needs: [Text],
) {
  require every each in before {
    any next in after {
      is_same_copy(each, next)
        and next.serves_until == each.serves_until
        and if each.batch_id == batch_id {
          next.place is :confirmed
        } else {
          next.place == each.place
        }
    }
  }

  require is_recoverable(before, needs)
  claim is_recoverable(after, needs)

  stand_ins_are_usable(before, after)
}

// Any number of the copies that one report calls spare may go.
pub proof fn erasing_spares_keeps_it(before: [BundleCopy], after: [BundleCopy], needs: [Text]) {
  require are_in_order(before), every each in before { after.has(each) or is_spare(before, each) }
  require is_recoverable(before, needs)
  claim is_recoverable(after, needs)

  newest = before.filter(each => is_usable(before, each) and not is_spare(before, each))
  prove every each in before {
    if is_usable(before, each) {
      any one in newest { one.name == each.name }
    }
  } by {
    editions = before.filter(other => other.name == each.name and is_usable(before, other))
    has_a_highest(editions)
  }

  // The newest usable copies are never spare, and need no others.
  copies.newest_stand_alone(before, newest)
  copies.all_are_usable(after, Group { members: newest })
}

// A service loses nothing by the erasure of copies that it doesn't restore from, even in the same
// batches. `copies.to_restore` claims the first line.
pub proof fn erasing_others_keeps_it(sources: [BundleCopy], after: [BundleCopy], needs: [Text]) {
  require copies.has_each(sources, needs), copies.stand_alone(sources)
  require copies.are_among(sources, after)
  claim is_recoverable(after, needs)
}

spec fn is_same_copy(one: BundleCopy, other: BundleCopy) -> Bool {
  one.name == other.name and one.batch_id == other.batch_id and one.refers_to == other.refers_to
}

// Whether `next` is a copy as it was, still confirmed, and serving all that it did.
spec fn stands_in(before: [BundleCopy], was: BundleCopy, next: BundleCopy) -> Bool {
  is_same_copy(was, next) and next.place is :confirmed and every referrer in before {
    if serves(was, referrer) { serves(next, referrer) }
  }
}

proof fn stand_ins_are_usable(before: [BundleCopy], after: [BundleCopy]) {
  require every was in before {
    if was.place is :confirmed {
      any next in after { stands_in(before, was, next) }
    }
  }

  claim every name: Text {
    if has_usable(before, name) { has_usable(after, name) }
  }

  copies.usable_ones_are_served(before)
  members = after.filter(next => any was in before {
    is_usable(before, was) and stands_in(before, was, next)
  })

  prove every was in before {
    if is_usable(before, was) {
      any next in members { stands_in(before, was, next) }
    }
  }

  copies.all_are_usable(after, Group { members })
}

proof fn has_a_highest(editions: [BundleCopy]) {
  require editions.size > 0
  claim any top in editions {
    every each in editions { each.edition <= top.edition }
  }

  if editions.size > 1 { has_a_highest(editions[..editions.size - 1]) }
}
