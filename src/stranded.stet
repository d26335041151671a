// Deposits that can't be used on their own, because something that they lead to is at home.
import json { Json }
import server/http { SignedIn }
import server/verbs { Verbs }
import ./access { Bearer }
import ./catalog { Catalog }
import ./inventory { Inventory }

pub fn add_routes(edit router: http.Router<Bearer>) {
  router.with(inventory.limits, group => group.read("GET /stranded", show_report))
}

data Stranded is Json { name: Text, bytes: Int, batch_id: Int, is_planned: Bool }
data Missing is Json { name: Text, bytes: Int, is_planned: Bool }
data Report is Json { stranded: List<Stranded>, missing: List<Missing> }

fn show_report(_: SignedIn<Bearer>, request: http.Request) -> Report {
  inventory.examine(request, report)
}

fn report(now: Inventory) -> Report {
  (stock, chosen) = now.plan()
  var stranded = find_stranded(now, stock, chosen.is_selected)
  var missing = find_missing(stock, chosen.is_selected)
  stranded.sort_by(item => item.name[..])
  missing.sort_by(item => item.name[..])
  Report { stranded, missing }
}

// It searches backward from home twice, and not forward from each deposit.
fn find_stranded(now: Inventory, stock: Catalog, is_selected: [Bool]) -> List<Stranded> {
  leads_home = stock.leading_to(at_home_except(stock, List.filled(stock.bundles.size, false)))
  stays_stranded = stock.leading_to(at_home_except(stock, is_selected))

  var stranded = List<Stranded>()
  for at, bundle in now.bundles {
    if bundle.place.is_sent and leads_home[at] {
      stranded.push(Stranded {
        name: bundle.name,
        bytes: bundle.bytes,
        batch_id: bundle.batch_id else panic("a bundle's place comes from its batch"),
        is_planned: not stays_stranded[at],
      })
    }
  }

  stranded
}

fn at_home_except(stock: Catalog, is_excepted: [Bool]) -> List<Size> {
  var found = List<Size>()
  for at, bundle in stock.bundles {
    if bundle.place is :at_home and not is_excepted[at] { found.push(at) }
  }

  found
}

fn find_missing(stock: Catalog, is_selected: [Bool]) -> List<Missing> {
  is_relied_on = stock.gather(stock.sent())

  var missing = List<Missing>()
  for at, bundle in stock.bundles {
    if bundle.place is :at_home and is_relied_on[at] {
      missing.push(Missing { name: bundle.name, bytes: bundle.bytes, is_planned: is_selected[at] })
    }
  }

  missing
}
