// Which services could be restored from confirmed deposits alone.
import error
import json { Json }
import server/http { SignedIn }
import server/verbs { Verbs }
import ./access { Bearer }
import ./by_name
import ./catalog { Catalog, Listed, NamedService, Service }
import ./inventory { Inventory }
import ./names { Name }

pub fn add_routes(edit router: http.Router<Bearer>) {
  router.with(inventory.limits, group => {
    group.read("GET /recovery", show_report)
    group.read("GET /recovery/:name", show_detail)
  })
}

// The counts are of all the bundles that the service needs.
data Standing is Json { service: Text, is_recoverable: Bool, confirmed: Size, lacking: Size }
data Report is Json { services: List<Standing> }
data Detail is Json { service: Text, is_recoverable: Bool, bundles: List<Listed> }

fn show_report(_: SignedIn<Bearer>, request: http.Request) -> Report {
  inventory.examine(request, report)
}

fn show_detail(_: SignedIn<Bearer>, request: http.Request, name: Name) -> Detail {
  error.found(inventory.examine(request, now => detail(now, name)))
}

// Everything that the service refers to, at any depth, is confirmed abroad.
spec fn can_be_restored(now: Inventory, service: NamedService) -> Bool {
  every name: Text {
    if by_name.is_needed(now.bundles, service.needs, name) {
      by_name.is_confirmed(now.bundles, name)
    }
  }
}

fn report(now: Inventory) -> Report {
  claim result.services.size == now.services.size
  claim every at, service in now.services {
    result.services[at].service == service.name
      and result.services[at].is_recoverable == can_be_restored(now, service)
  }

  stock = now.catalog()
  proof restores_by_name(now, stock)
  Report { services: stock.services.map(service => standing(stock, service)) }
}

fn detail(now: Inventory, name: Str) -> Detail? {
  claim (result is none) == every service in now.services { service.name != name }
  claim if result is some(found) {
    found.service == name and any service in now.services { is_true_of(now, service, found) }
  }

  stock = now.catalog()
  at = try stock.services.find_where(each => each.name == name)
  service = stock.services[at]
  proof restores_by_name(now, stock)
  proof by_name.needs_agree(stock, now.bundles, service.needs, now.services[at].needs)
  Detail {
    service: service.name,
    is_recoverable: standing(stock, service).is_recoverable,
    bundles: stock.list(stock.gather(service.needs)),
  }
}

// The verdict is right, and the list has all that the service needs, and no more.
spec fn is_true_of(now: Inventory, service: NamedService, found: Detail) -> Bool {
  found.service == service.name
    and found.is_recoverable == can_be_restored(now, service)
    and by_name.is_true_list(now.bundles, found.bundles)
    and every name: Text {
      by_name.is_listed(found.bundles, name) == by_name.is_needed(now.bundles, service.needs, name)
    }
}

fn standing(stock: Catalog, service: Service) -> Standing {
  proved require catalog.are_below(service.needs, stock.bundles.size)
  claim result.service == service.name
  claim result.is_recoverable == has_all_confirmed(stock, service)

  is_needed = stock.gather(service.needs)
  var confirmed: Size = 0, lacking: Size = 0
  for at, bundle in stock.bundles {
    if not is_needed[at] { continue }
    if bundle.place is :confirmed { confirmed += 1 } else { lacking += 1 }
  }

  Standing { service: service.name, is_recoverable: lacking == 0, confirmed, lacking }
}

// ## From positions to names

spec fn has_all_confirmed(stock: Catalog, service: Service) -> Bool {
  every at, bundle in stock.bundles {
    if stock.is_needed(service.needs, at) { bundle.place is :confirmed }
  }
}

proof fn restores_by_name(now: Inventory, stock: Catalog) {
  require now.is_held_in(stock)
  claim every at, service in now.services {
    has_all_confirmed(stock, stock.services[at]) == can_be_restored(now, service)
  } by {
    by_name.needs_agree(stock, now.bundles, stock.services[at].needs, service.needs)
  }
}
