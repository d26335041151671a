// The rows that issuing saves: the new batches, and the cargo of each.
import sql { Row }
import ./by_name { is_needed, is_registered, is_sent }
import ./catalog { Catalog, NamedBundle }
import ./circles
import ./inventory { Inventory }
import ./packing
import ./selection

pub data NewBatch is Row { id: Int, service: Text, bytes: Int }
pub data NewCargo is Row { batch_id: Int, name: Text, edition: Int, bytes: Int }
pub data Consignment { batches: List<NewBatch>, cargo: List<NewCargo> }

// The batches are numbered from `first_id`, in order of travel.
pub fn Consignment.of(now: Inventory, target_bytes: Int, first_id: Int) -> Consignment {
  // A bundle travels exactly if the plan selects it and it hasn't been sent.
  claim every name: Text {
    travels(result.cargo, name)
      == (now.selects(now.plan().1.verdicts, name) and not is_sent(now.bundles, name))
  }

  // It travels once, in a new batch, as its current edition and at its registered size.
  claim has_no_repeats(result.cargo)
  claim every item in result.cargo {
    item.batch_id >= first_id and is_as_registered(now.bundles, item)
  }

  // It follows all that it refers to, and shares its batch with its whole circle.
  claim is_in_order(now.bundles, result.cargo)
  claim every batch_of: Map<Text, Int> {
    if circles.lists_the_sent(now.bundles, batch_of) and circles.are_whole(now.bundles, batch_of) {
      circles.travel_whole(now.bundles, result.cargo)
    }
  }

  (stock, chosen) = now.plan()
  shipment = packing.pack(stock, chosen, target_bytes)
  proof inventory.selects_by_name(now, stock, chosen.verdicts)
  proof by_name.references_agree(stock, now.bundles)
  proof selection.nothing_is_left_behind(stock, now.room(), chosen.verdicts)

  var batches = List<NewBatch>()
  for at, load in shipment.batches {
    batches.push(NewBatch {
      id: first_id + at,
      service: stock.services[load.service].name,
      bytes: load.bytes,
    })
  }

  Consignment { batches, cargo: list_cargo(now.bundles, stock, shipment.batch_of, first_id) }
}

fn list_cargo(
  registered: [NamedBundle],
  stock: Catalog,
  batch_of: [Size?],
  first_id: Int,
) -> List<NewCargo> {
  proved require batch_of.size == stock.bundles.size
  proved require catalog.has_facts(stock.bundles, registered)
  claim is_cargo_of(stock, batch_of, first_id, result)
  claim every item in result { is_as_registered(registered, item) }

  var cargo = List<NewCargo>()
  for at, bundle in stock.bundles {
    batch = batch_of[at] else continue
    cargo.push(NewCargo {
      batch_id: first_id + batch,
      name: bundle.name,
      edition: registered[at].edition,
      bytes: bundle.bytes,
    })
  }

  cargo
}

// ## The claims' terms

pub spec fn travels(cargo: [NewCargo], name: Text) -> Bool {
  any item in cargo { item.name == name }
}

pub spec fn is_as_registered(registered: [NamedBundle], item: NewCargo) -> Bool {
  any bundle in registered {
    bundle.name == item.name and bundle.edition == item.edition and bundle.bytes == item.bytes
  }
}

// Whether all of `cargo` is at home, and nothing that it refers to, at any depth, is left there or
// travels later.
pub spec fn is_in_order(registered: [NamedBundle], cargo: [NewCargo]) -> Bool {
  every item in cargo {
    not is_sent(registered, item.name)
      and (every name: Text {
        if is_needed(registered, [item.name], name) {
          is_registered(registered, name) and (is_sent(registered, name) or travels(cargo, name))
        }
      })
      and every other in cargo {
        if is_needed(registered, [item.name], other.name) { other.batch_id <= item.batch_id }
      }
  }
}

pub spec fn has_no_repeats(cargo: [NewCargo]) -> Bool {
  every one in 0..cargo.size {
    every other in 0..one { cargo[one].name != cargo[other].name }
  }
}

// Whether `cargo` has a row for each bundle that has a batch, and no other.
spec fn is_cargo_of(stock: Catalog, batch_of: [Size?], first_id: Int, cargo: [NewCargo]) -> Bool {
  batch_of.size <= stock.bundles.size
    and has_no_repeats(cargo)
    and (every at, batch in batch_of {
      if batch is not none { travels(cargo, stock.bundles[at].name) }
    })
    and every item in cargo {
      any at, batch in batch_of {
        batch is some(number)
          and item.batch_id == first_id + number
          and item.name == stock.bundles[at].name
          and item.bytes == stock.bundles[at].bytes
      }
    }
}
