// The space at the embassy, and the plan for filling it. A plan is worked out afresh for each
// request, so it's never out of date.
import json { Json }
import server/db { Tx }
import server/http { SignedIn }
import server/verbs { Verbs }
import ./access { Bearer, Coordinator }
import ./by_name
import ./catalog { Catalog, Listed }
import ./inventory { Inventory }
import ./selection { Capacity, Verdict }

pub fn add_routes(edit router: http.Router<Bearer>) {
  router.change("PUT /capacity", set_capacity)
  router.with(inventory.limits, group => group.read("GET /plan", show_plan))
}

data Space is Json { bytes: Capacity }

fn set_capacity(coordinator: Coordinator, edit tx: Tx, space: Space) {
  tx.must_change("update {access.editable_embassy(coordinator)} set capacity_bytes = {space.bytes}")
}

data Plan is Json {
  capacity_bytes: Int,
  selected_bytes: Int,
  old_bytes: Int,  // the part of that which old copies take
  services: List<Verdict>,
  bundles: List<Listed>,
}

fn show_plan(_: SignedIn<Bearer>, request: http.Request) -> Plan {
  inventory.examine(request, plan_of)
}

fn plan_of(now: Inventory) -> Plan {
  claim result.selected_bytes <= result.capacity_bytes == now.capacity

  // The reply lists just the selected bundles, each once and at its registered size.
  claim every name: Text {
    by_name.is_listed(result.bundles, name) == now.selects(result.services, name)
  }

  claim by_name.is_true_list(now.bundles, result.bundles)

  // Those and the old copies are each counted once.
  claim result.old_bytes == now.old_copies.sum(each => Int(each.bytes))
  claim result.bundles.sum(item => item.bytes) + result.old_bytes == result.selected_bytes

  // Every service gets the verdict that it's due, in order of rank.
  claim result.services.size == now.services.size
  claim selection.are_fair(now.catalog(), now.room(), result.services)

  (stock, chosen) = now.plan()
  proof inventory.selects_by_name(now, stock, chosen.verdicts)
  Plan {
    capacity_bytes: now.capacity,
    selected_bytes: chosen.bytes + now.old_bytes(),
    old_bytes: now.old_bytes(),
    bundles: stock.list(chosen.is_selected),
    services: chosen.verdicts,
  }
}
