// Which services could be restored from confirmed deposits alone.
import error
import json { Json }
import server/db
import server/http { SignedIn }
import server/verbs { Verbs }
import ./catalog { Catalog, Listed, Service }
import ./inventory
import ./names { Name }

pub fn add_routes(edit router: http.Router<Text>) {
  router.with(inventory.limits, group => {
    group.read("GET /recovery", show_report)
    group.read("GET /recovery/:name", show_detail)
  })
}

// The counts are of all the bundles that the service needs.
data Standing is Json { service: Text, is_recoverable: Bool, confirmed: Size, lacking: Size }
data Report is Json { services: List<Standing> }
data Detail is Json { service: Text, is_recoverable: Bool, bundles: List<Listed> }

fn show_report(_: SignedIn<Text>, request: http.Request) -> Report {
  now = db.snapshot(tx => inventory.load(edit tx))
  request.compute(() => report(now.catalog()))
}

fn show_detail(_: SignedIn<Text>, request: http.Request, name: Name) -> Detail {
  now = db.snapshot(tx => inventory.load(edit tx))
  request.compute(() => error.found(detail(now.catalog(), name)))
}

// Everything that the service refers to, at any depth, is confirmed abroad.
spec fn can_be_restored(stock: Catalog, service: Service) -> Bool {
  every at, bundle in stock.bundles {
    if stock.is_needed(service.needs, at) { bundle.place is :confirmed }
  }
}

fn report(stock: Catalog) -> Report {
  claim result.services.size == stock.services.size
  claim every at, service in stock.services {
    result.services[at].service == service.name
      and result.services[at].is_recoverable == can_be_restored(stock, service)
  }

  Report { services: stock.services.map(service => standing(stock, service)) }
}

fn detail(stock: Catalog, name: Str) -> Detail? {
  claim if result is some(found) {
    any service in stock.services {
      service.name == name and found.is_recoverable == can_be_restored(stock, service)
    }
  }

  service = try stock.services.first_where(each => each.name == name)
  Detail {
    service: service.name,
    is_recoverable: standing(stock, service).is_recoverable,
    bundles: stock.list(stock.gather(service.needs)),
  }
}

fn standing(stock: Catalog, service: Service) -> Standing {
  proved require catalog.are_below(service.needs, stock.bundles.size)
  claim result.service == service.name
  claim result.is_recoverable == can_be_restored(stock, service)

  is_needed = stock.gather(service.needs)
  var confirmed: Size = 0, lacking: Size = 0
  for at, bundle in stock.bundles {
    if not is_needed[at] { continue }
    if bundle.place is :confirmed { confirmed += 1 } else { lacking += 1 }
  }

  Standing { service: service.name, is_recoverable: lacking == 0, confirmed, lacking }
}
