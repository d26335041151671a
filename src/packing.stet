// Divides the selected bundles that are still at home into batches.
import graph { Components, Graph }
import ./catalog { Catalog }
import ./selection { Selection }

pub data Load { service: Size, bytes: Int }

// A bundle has one batch at most, so it can't travel twice.
pub data Shipment { batches: List<Load>, batch_of: List<Size?> }

// Each batch is for one service, and holds no more than `target_bytes` unless it's a single bundle
// or circle. The steps aren't proved, so their result is checked.
pub fn pack(stock: Catalog, chosen: Selection, target_bytes: Int) -> Shipment {
  require chosen.is_selected.size == stock.bundles.size
  claim result.batch_of.size == stock.bundles.size

  // A bundle travels exactly if it's selected and hasn't been sent.
  claim every at, bundle in stock.bundles {
    (result.batch_of[at] is not none) == (chosen.is_selected[at] and not bundle.place.is_sent)
  }

  // No bundle travels ahead of one that it refers to, at any depth.
  claim every from, first in result.batch_of {
    every to, second in result.batch_of {
      if first is some(own) and second is some(other) and stock.is_needed([from], to) {
        other <= own
      }
    }
  }

  // Bundles that refer to each other in a circle travel in the same batch.
  claim every one, first in result.batch_of {
    every other, second in result.batch_of {
      if first is not none
          and second is not none
          and stock.is_needed([one], other)
          and stock.is_needed([other], one) {
        first == second
      }
    }
  }

  // A bundle that's on no circle makes a group by itself. Groups follow those that they refer to.
  references =
    Graph.of(stock.bundles, (edges, bundle) => for to in bundle.refers_to { edges.add(to) })
  groups = references.strongly_connected_components()
  shipment = fill_batches(stock, chosen, groups, target_bytes)
  waits_for = last_batches_needed(stock, groups, shipment.batch_of)
  if not is_sound(stock, chosen.is_selected, shipment.batch_of, waits_for) {
    panic("the batches break a rule")
  }

  prove every from in 0..waits_for.size {
    every to in 0..waits_for.size {
      if stock.is_needed([from], to) { waits_for[to] <= waits_for[from] }
    }
  } by {
    catalog.has_all_needed(stock, [from], waits_for.map(batch => batch <= waits_for[from]))
  }

  shipment
}

fn fill_batches(
  stock: Catalog,
  chosen: Selection,
  groups: Components,
  target_bytes: Int,
) -> Shipment {
  var due = List<(Size, Size)>()
  for group in 0..groups.count {
    members = groups.members(group)
    service = chosen.selected_for[members[0]]
    if members.any(at => chosen.selected_for[at] != service) { panic("part of a circle was sent") }
    if service is some(turn) { due.push((turn, group)) }
  }

  // What a service refers to was selected at its turn or earlier, so this keeps that in front.
  due.sort()

  var batches = List<Load>(), batch_of: List<Size?> = List.filled(stock.bundles.size, none)
  for (service, group) in due {
    bytes = groups.members(group).sum(at => stock.bundles[at].bytes)
    has_room = batches.last() is some(open)
      and open.service == service
      and open.bytes + bytes <= target_bytes
    if not has_room { batches.push(Load { service, bytes: 0 }) }

    batches[batches.size - 1].bytes += bytes
    for at in groups.members(group) { batch_of[at] = batches.size - 1 }
  }

  Shipment { batches, batch_of }
}

// For each bundle, the last batch that has it or anything that it refers to, or -1 if none does.
fn last_batches_needed(stock: Catalog, groups: Components, batch_of: [Size?]) -> List<Int> {
  var waits_for = List.filled(stock.bundles.size, -1)
  for group in 0..groups.count {
    var last = -1
    for at in groups.members(group) {
      if batch_of[at] is some(batch) { last = max(last, batch) }
      for to in stock.bundles[at].refers_to { last = max(last, waits_for[to]) }
    }

    for at in groups.members(group) { waits_for[at] = last }
  }

  waits_for
}

// `waits_for` lets this look at each reference once, and still rule out every chain of them.
fn is_sound(stock: Catalog, is_selected: [Bool], batch_of: [Size?], waits_for: [Int]) -> Bool {
  count = stock.bundles.size
  is_selected.size == count
    and batch_of.size == count
    and waits_for.size == count
    and every at, bundle in stock.bundles {
      (batch_of[at] is not none) == (is_selected[at] and not bundle.place.is_sent)
        and (batch_of[at] is none or batch_of[at] == waits_for[at])
        and bundle.refers_to.all(to => waits_for[to] <= waits_for[at])
    }
}
