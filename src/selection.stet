// Fills the available space with whole services, in priority order.
import json { Json }
import ./catalog { Catalog, Service, total }

// 1 PB, which JavaScript's numbers hold exactly.
pub type Capacity = Int where 0 <= it <= 1_000_000_000_000_000

// A service is incomplete if it needs a bundle that isn't registered, whose size nobody knows.
pub type Outcome = selected | no_room | incomplete

pub data Verdict is Json {
  service: Text,
  outcome: Outcome,
  needed_bytes: Int,  // all that it needs
  added_bytes: Int,   // the part of that which wasn't sent, or selected for a higher service
  free_bytes: Int,    // the space that was left at its turn
}

pub data Selection {
  verdicts: List<Verdict>,  // one for each service, in priority order
  is_selected: List<Bool>,
  selected_for: List<Size?>,  // the service that added each bundle, if it had yet to be sent
  bytes: Int,
}

// What has been sent keeps its space, and the services take turns at the rest. It returns none if
// what has been sent is already too much.
pub fn select(stock: Catalog, capacity: Capacity) -> Selection? {
  claim (result is none) == (bytes_with(stock, [], []) > capacity)

  // The selected bundles never exceed the available bytes, with each counted exactly once.
  claim if result is some(chosen) { chosen.bytes == total(stock, chosen.is_selected) <= capacity }

  // They're what was sent, and all that the selected services need at any depth, and no more.
  claim if result is some(chosen) { is_kept_set(stock, chosen.verdicts, chosen.is_selected) }

  // Each service is selected if it's complete and fits beside what the higher ones took, and its
  // verdict gives the true figures for that.
  claim if result is some(chosen) {
    chosen.verdicts.size == stock.services.size and are_fair(stock, capacity, chosen.verdicts)
  }

  // A bundle at home is selected for the highest selected service that needs it.
  claim if result is some(chosen) { are_credited(stock, chosen.verdicts, chosen.selected_for) }

  is_sent = stock.bundles.map(bundle => bundle.place.is_sent)
  var chosen = Selection {
    verdicts: [],
    bytes: bytes_in(stock, is_sent),
    is_selected: is_sent,
    selected_for: List.filled(stock.bundles.size, none),
  }

  proof counts_kept(stock, [], chosen.is_selected)
  if chosen.bytes > capacity { return none }

  for turn, service in stock.services {
    invariant chosen.verdicts.size == turn and are_fair(stock, capacity, chosen.verdicts)

    chosen.take_turn(stock, capacity, service)
  }

  chosen
}

fn Selection.take_turn(edit self, stock: Catalog, capacity: Capacity, service: Service) {
  proved require @verdicts.size < stock.services.size and service == stock.services[@verdicts.size]
  proved require is_kept_set(stock, @verdicts, @is_selected)
  proved require are_credited(stock, @verdicts, @selected_for)
  proved require @bytes == total(stock, @is_selected) <= capacity
  claim @verdicts.size == old @verdicts.size + 1 and (old @verdicts).is_prefix_of(@verdicts)
  claim is_fair(stock, capacity, old @verdicts, service, @verdicts[@verdicts.size - 1])
  claim is_kept_set(stock, @verdicts, @is_selected)
  claim are_credited(stock, @verdicts, @selected_for)
  claim @bytes == total(stock, @is_selected) <= capacity

  is_needed = stock.gather(service.needs)
  together = List.filled_by(is_needed.size, at => @is_selected[at] or is_needed[at])
  bytes = bytes_in(stock, together)
  proof counts_kept(stock, @verdicts, @is_selected)
  proof counts_with(stock, @verdicts, service.needs, together)

  outcome: Outcome = if has_unregistered(stock, is_needed) {
    :incomplete
  } else if bytes > capacity {
    :no_room
  } else {
    :selected
  }

  turn = @verdicts.size
  @verdicts.push(Verdict {
    service: service.name,
    outcome,
    needed_bytes: bytes_in(stock, is_needed),
    added_bytes: bytes - @bytes,
    free_bytes: capacity - @bytes,
  })

  if outcome is :selected {
    for at in 0..together.size {
      if together[at] and not @is_selected[at] { @selected_for[at] = turn }
    }

    (@is_selected, @bytes) = (together, bytes)
  }
}

fn has_unregistered(stock: Catalog, set: [Bool]) -> Bool {
  require set.size == stock.bundles.size

  any at in 0..set.size { set[at] and stock.bundles[at].place is :unregistered }
}

fn bytes_in(stock: Catalog, set: [Bool]) -> Int {
  require set.size == stock.bundles.size
  claim result == total(stock, set)

  var bytes = 0
  for at, bundle in stock.bundles {
    if set[at] { bytes += bundle.bytes }
  }

  bytes
}

// ## Harm that never happens

// Nobody is told that there's no room for a service that could still be added to the final plan.
pub proof fn no_room_is_wasted(
  stock: Catalog,
  capacity: Capacity,
  verdicts: [Verdict],
  turn: Size,
) {
  require are_fair(stock, capacity, verdicts)
  require turn < verdicts.size and verdicts[turn].outcome is :no_room
  claim bytes_with(stock, verdicts, stock.services[turn].needs) > capacity

  needs = stock.services[turn].needs
  sum_le(
    range_list(0, stock.bundles.size),
    at => if is_kept(stock, verdicts[..turn], at) or stock.is_needed(needs, at) {
      stock.bundles[at].bytes
    } else {
      0
    },
    at => if is_kept(stock, verdicts, at) or stock.is_needed(needs, at) {
      stock.bundles[at].bytes
    } else {
      0
    },
  )
}

// No bundle is due to travel while something that it leads to is unregistered or left out.
pub proof fn nothing_is_left_behind(stock: Catalog, capacity: Capacity, verdicts: [Verdict]) {
  require are_fair(stock, capacity, verdicts)
  claim every from, due in stock.bundles {
    every to, needed in stock.bundles {
      if is_kept(stock, verdicts, from) and not due.place.is_sent and stock.is_needed([from], to) {
        is_kept(stock, verdicts, to) and needed.place is not :unregistered
      }
    }
  }

  prove every service in stock.services {
    every from in 0..stock.bundles.size {
      if stock.is_needed(service.needs, from) {
        every to in 0..stock.bundles.size {
          if stock.is_needed([from], to) { stock.is_needed(service.needs, to) }
        }
      }
    }
  } by {
    catalog.needed_beyond(stock, service.needs, from)
  }
}

// Unless it's partly sent, a circle is never divided among services, which packing would panic at.
pub proof fn circle_is_selected_whole(stock: Catalog, chosen: Selection, one: Size, other: Size) {
  require are_credited(stock, chosen.verdicts, chosen.selected_for)
  require one < stock.bundles.size, other < stock.bundles.size
  require stock.is_needed([one], other), stock.is_needed([other], one)
  require stock.bundles[one].place.is_sent == stock.bundles[other].place.is_sent
  claim chosen.selected_for[one] == chosen.selected_for[other]

  prove every service in stock.services {
    stock.is_needed(service.needs, one) == stock.is_needed(service.needs, other)
  } by {
    if stock.is_needed(service.needs, one) { catalog.needed_beyond(stock, service.needs, one) }
    if stock.is_needed(service.needs, other) { catalog.needed_beyond(stock, service.needs, other) }
  }
}

// ## The claims' terms

// Whether a bundle has been sent, or is needed by a service that these verdicts select.
pub spec fn is_kept(stock: Catalog, verdicts: [Verdict], bundle: Size) -> Bool {
  (stock.bundles.get(bundle)?.place is some(:in_transit | :confirmed))
    or any turn in 0..min(verdicts.size, stock.services.size) {
      verdicts[turn].outcome is :selected and stock.is_needed(stock.services[turn].needs, bundle)
    }
}

pub spec fn is_kept_set(stock: Catalog, verdicts: [Verdict], set: [Bool]) -> Bool {
  set.size == stock.bundles.size
    and every at in 0..set.size { set[at] == is_kept(stock, verdicts, at) }
}

// Whether each bundle that's due to travel is credited to the service that first selected it.
pub spec fn are_credited(stock: Catalog, verdicts: [Verdict], selected_for: [Size?]) -> Bool {
  selected_for.size == stock.bundles.size and every at, credit in selected_for {
    if credit is some(turn) {
      turn < min(verdicts.size, stock.services.size)
        and verdicts[turn].outcome is :selected
        and stock.is_needed(stock.services[turn].needs, at)
        and not is_kept(stock, verdicts[..turn], at)
    } else {
      stock.bundles[at].place.is_sent or not is_kept(stock, verdicts, at)
    }
  }
}

// The size of what's kept after the earlier verdicts, together with all that `needs` leads to.
pub spec fn bytes_with(stock: Catalog, earlier: [Verdict], needs: [Size]) -> Int {
  range_list(0, stock.bundles.size).sum(at => {
    if is_kept(stock, earlier, at) or stock.is_needed(needs, at) {
      stock.bundles[at].bytes
    } else {
      0
    }
  })
}

pub spec fn is_fair(
  stock: Catalog,
  capacity: Int,
  earlier: [Verdict],
  service: Service,
  verdict: Verdict,
) -> Bool {
  is_complete = every at, bundle in stock.bundles {
    if stock.is_needed(service.needs, at) { bundle.place is not :unregistered }
  }

  taken = bytes_with(stock, earlier, [])
  together = bytes_with(stock, earlier, service.needs)
  verdict.service == service.name
    and verdict.free_bytes == capacity - taken
    and verdict.added_bytes == together - taken
    and match verdict.outcome {
      :selected => is_complete and together <= capacity
      :no_room => is_complete and together > capacity
      :incomplete => not is_complete
    }
}

pub spec fn are_fair(stock: Catalog, capacity: Int, verdicts: [Verdict]) -> Bool {
  verdicts.size <= stock.services.size and every turn, verdict in verdicts {
    is_fair(stock, capacity, verdicts[..turn], stock.services[turn], verdict)
  }
}

proof fn counts_with(stock: Catalog, earlier: [Verdict], needs: [Size], set: [Bool]) {
  require set.size == stock.bundles.size
  require every at in 0..set.size {
    set[at] == (is_kept(stock, earlier, at) or stock.is_needed(needs, at))
  }

  claim total(stock, set) == bytes_with(stock, earlier, needs)
}

proof fn counts_kept(stock: Catalog, earlier: [Verdict], set: [Bool]) {
  require is_kept_set(stock, earlier, set)
  claim total(stock, set) == bytes_with(stock, earlier, [])

  catalog.has_all_needed(stock, [], stock.bundles.map(_ => false))
}
