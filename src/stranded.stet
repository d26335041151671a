// Deposits that can't be used on their own, because something that they lead to is at home.
import json { Json }
import server/http { SignedIn }
import server/verbs { Verbs }
import ./access { Bearer }
import ./by_name { is_needed, is_relied_on }
import ./catalog { Catalog }
import ./copies { BundleCopy }
import ./inventory { Inventory }
import ./selection { Selection, Verdict }

pub fn add_routes(edit router: http.Router<Bearer>) {
  router.with(inventory.limits, group => group.read("GET /stranded", show_report))
}

data Stranded is Json { name: Text, bytes: Int, batch_id: Int, is_planned: Bool, is_usable: Bool }
data Missing is Json { name: Text, bytes: Int, is_planned: Bool }
data Report is Json { stranded: List<Stranded>, missing: List<Missing> }

fn show_report(_: SignedIn<Bearer>, request: http.Request) -> Report {
  inventory.examine(request, report)
}

fn report(now: Inventory) -> Report {
  claim lists_the_stranded(now, now.plan().1.verdicts, result.stranded)
  claim lists_the_missing(now, now.plan().1.verdicts, result.missing)
  claim marks_the_usable(now.copies(), result.stranded)

  (stock, chosen) = now.plan()
  var stranded = find_stranded(now, stock, chosen, copies.usable_now(now.copies()))
  var missing = find_missing(now, stock, chosen)
  stranded.sort_by(item => item.name[..])
  missing.sort_by(item => item.name[..])
  Report { stranded, missing }
}

// It searches backward from home twice, and not forward from each deposit.
fn find_stranded(
  now: Inventory,
  stock: Catalog,
  chosen: Selection,
  usable: Set<Text>,
) -> List<Stranded> {
  proved require now.is_held_in(stock)
  proved require selection.is_kept_set(stock, chosen.verdicts, chosen.is_selected)
  claim lists_the_stranded(now, chosen.verdicts, result)
  claim every item in result { item.is_usable == usable.has(item.name) }

  proof inventory.selects_by_name(now, stock, chosen.verdicts)
  proof by_name.references_agree(stock, now.bundles)
  leads_home = stock.leading_to(at_home_except(stock, List.filled(stock.bundles.size, false)))
  stays_stranded = stock.leading_to(at_home_except(stock, chosen.is_selected))
  prove every at, bundle in now.bundles { leads_home[at] == lacks_any(now, bundle.name) }
  prove every at, bundle in now.bundles {
    stays_stranded[at] != is_repaired(now, chosen.verdicts, bundle.name)
  }

  var stranded = List<Stranded>()
  for at, bundle in now.bundles {
    if bundle.place.is_sent and leads_home[at] {
      stranded.push(Stranded {
        name: bundle.name,
        bytes: bundle.bytes,
        batch_id: bundle.batch_id else panic("a bundle's place comes from its batch"),
        is_planned: not stays_stranded[at],
        is_usable: usable.has(bundle.name),
      })
    }
  }

  stranded
}

fn at_home_except(stock: Catalog, is_excepted: [Bool]) -> List<Size> {
  proved require is_excepted.size == stock.bundles.size
  claim catalog.are_below(result, stock.bundles.size)
  claim every at, bundle in stock.bundles {
    result.has(at) == (bundle.place is :at_home and not is_excepted[at])
  }

  var found = List<Size>()
  for at, bundle in stock.bundles {
    if bundle.place is :at_home and not is_excepted[at] { found.push(at) }
  }

  found
}

fn find_missing(now: Inventory, stock: Catalog, chosen: Selection) -> List<Missing> {
  proved require now.is_held_in(stock)
  proved require selection.is_kept_set(stock, chosen.verdicts, chosen.is_selected)
  claim lists_the_missing(now, chosen.verdicts, result)

  sent = stock.sent()
  proof inventory.selects_by_name(now, stock, chosen.verdicts)
  proof by_name.needs_agree(stock, now.bundles, sent, by_name.sent_names(now.bundles))
  is_led_to = stock.gather(sent)

  var missing = List<Missing>()
  for at, bundle in now.bundles {
    if bundle.place is :at_home and is_led_to[at] {
      missing.push(Missing {
        name: bundle.name,
        bytes: bundle.bytes,
        is_planned: chosen.is_selected[at],
      })
    }
  }

  missing
}

// ## The claims' terms

// Whether a bundle leads, at any depth, to one that's at home.
spec fn lacks_any(now: Inventory, name: Text) -> Bool {
  any other in now.bundles {
    other.place is :at_home and is_needed(now.bundles, [name], other.name)
  }
}

// Whether these verdicts select every bundle at home that it leads to.
spec fn is_repaired(now: Inventory, verdicts: [Verdict], name: Text) -> Bool {
  every other in now.bundles {
    if other.place is :at_home and is_needed(now.bundles, [name], other.name) {
      now.selects(verdicts, other.name)
    }
  }
}

spec fn lists_the_stranded(now: Inventory, verdicts: [Verdict], listed: [Stranded]) -> Bool {
  (every bundle in now.bundles {
    if bundle.place is :in_transit | :confirmed and lacks_any(now, bundle.name) {
      any item in listed { item.name == bundle.name }
    }
  })
    and every item in listed {
      lacks_any(now, item.name)
        and item.is_planned == is_repaired(now, verdicts, item.name)
        and any bundle in now.bundles {
          bundle.place is :in_transit | :confirmed
            and bundle.name == item.name
            and bundle.bytes == item.bytes
            and bundle.batch_id == item.batch_id
        }
    }
}

spec fn marks_the_usable(all: [BundleCopy], listed: [Stranded]) -> Bool {
  every item in listed { item.is_usable == copies.is_usable_now(all, item.name) }
}

spec fn lists_the_missing(now: Inventory, verdicts: [Verdict], listed: [Missing]) -> Bool {
  (every bundle in now.bundles {
    if bundle.place is :at_home and is_relied_on(now.bundles, bundle.name) {
      any item in listed { item.name == bundle.name }
    }
  })
    and every item in listed {
      is_relied_on(now.bundles, item.name)
        and item.is_planned == now.selects(verdicts, item.name)
        and any bundle in now.bundles {
          bundle.place is :at_home and bundle.name == item.name and bundle.bytes == item.bytes
        }
    }
}
