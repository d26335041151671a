// Which services could be restored from confirmed deposits alone.
import error
import json { Json }
import server/http { SignedIn }
import server/verbs { Verbs }
import ./access { Bearer }
import ./by_name
import ./catalog { Catalog, Listed, NamedService, Service }
import ./copies { BundleCopy }
import ./inventory { Inventory }
import ./names { Name }

pub fn add_routes(edit router: http.Router<Bearer>) {
  router.with(inventory.limits, group => {
    group.read("GET /recovery", show_report)
    group.read("GET /recovery/:name", show_detail)
  })
}

// The counts are of the current editions of all the bundles that the service needs.
data Standing is Json {
  service: Text,
  is_recoverable: Bool,
  is_current: Bool,
  confirmed: Size,
  lacking: Size,
}

data Report is Json { services: List<Standing> }
data Source is Json { name: Text, edition: Int, batch_id: Int }

data Detail is Json {
  service: Text,
  is_recoverable: Bool,
  is_current: Bool,
  bundles: List<Listed>,
  restore_from: List<Source>,
}

fn show_report(_: SignedIn<Bearer>, request: http.Request) -> Report {
  inventory.examine(request, report)
}

fn show_detail(_: SignedIn<Bearer>, request: http.Request, name: Name) -> Detail {
  error.found(inventory.examine(request, now => detail(now, name)))
}

// The current edition of everything that the service refers to, at any depth, is confirmed abroad.
spec fn is_current(now: Inventory, service: NamedService) -> Bool {
  every name: Text {
    if by_name.is_needed(now.bundles, service.needs, name) {
      by_name.is_confirmed(now.bundles, name)
    }
  }
}

fn report(now: Inventory) -> Report {
  claim result.services.size == now.services.size
  claim every at, service in now.services {
    result.services[at].service == service.name
      and result.services[at].is_current == is_current(now, service)
      and result.services[at].is_recoverable == copies.is_recoverable(now.copies(), service.needs)
  }

  stock = now.catalog()
  proof restores_by_name(now, stock)
  usable = copies.usable_editions(now.copies())
  var services = List<Standing>()
  for at, service in now.services {
    (confirmed, lacking) = count_needed(stock, stock.services[at])
    services.push(Standing {
      service: service.name,
      is_recoverable: service.needs.all(need => usable.has(need)),
      is_current: lacking == 0,
      confirmed,
      lacking,
    })
  }

  Report { services }
}

fn detail(now: Inventory, name: Str) -> Detail? {
  claim (result is none) == every service in now.services { service.name != name }
  claim if result is some(found) {
    found.service == name and any service in now.services {
      is_true_of(now, service, found)
        and found.is_recoverable == copies.is_recoverable(now.copies(), service.needs)
        and lists_just(found.restore_from, copies.to_restore(now.copies(), service) else [])
    }
  }

  stock = now.catalog()
  at = try stock.services.find_where(each => each.name == name)
  service = stock.services[at]
  proof restores_by_name(now, stock)
  proof by_name.needs_agree(stock, now.bundles, service.needs, now.services[at].needs)
  (_, lacking) = count_needed(stock, service)
  restored = copies.to_restore(now.copies(), now.services[at])
  Detail {
    service: service.name,
    is_recoverable: restored is not none,
    is_current: lacking == 0,
    bundles: stock.list(stock.gather(service.needs)),
    restore_from: if restored is some(group) { list_sources(group) } else { [] },
  }
}

fn list_sources(group: [BundleCopy]) -> List<Source> {
  claim lists_just(result, group)

  group
    .map(each => Source { name: each.name, edition: each.edition, batch_id: each.batch_id })
    .sorted_by(item => item.name[..])
}

spec fn lists_just(listed: [Source], group: [BundleCopy]) -> Bool {
  (every each in group {
    any item in listed { shows(item, each) }
  })
    and every item in listed {
      any each in group { shows(item, each) }
    }
}

spec fn shows(item: Source, one: BundleCopy) -> Bool {
  item.name == one.name and item.edition == one.edition and item.batch_id == one.batch_id
}

// The verdict is right, and the list has all that the service needs, and no more.
spec fn is_true_of(now: Inventory, service: NamedService, found: Detail) -> Bool {
  found.service == service.name
    and found.is_current == is_current(now, service)
    and by_name.is_true_list(now.bundles, found.bundles)
    and every name: Text {
      by_name.is_listed(found.bundles, name) == by_name.is_needed(now.bundles, service.needs, name)
    }
}

// How many of the bundles that a service needs are confirmed, and how many aren't.
fn count_needed(stock: Catalog, service: Service) -> (Size, Size) {
  proved require catalog.are_below(service.needs, stock.bundles.size)
  claim (result.1 == 0) == has_all_confirmed(stock, service)

  is_needed = stock.gather(service.needs)
  var confirmed: Size = 0, lacking: Size = 0
  for at, bundle in stock.bundles {
    if not is_needed[at] { continue }
    if bundle.place is :confirmed { confirmed += 1 } else { lacking += 1 }
  }

  (confirmed, lacking)
}

// ## From positions to names

spec fn has_all_confirmed(stock: Catalog, service: Service) -> Bool {
  every at, bundle in stock.bundles {
    if stock.is_needed(service.needs, at) { bundle.place is :confirmed }
  }
}

proof fn restores_by_name(now: Inventory, stock: Catalog) {
  require now.is_held_in(stock)
  claim every at, service in now.services {
    has_all_confirmed(stock, stock.services[at]) == is_current(now, service)
  } by {
    by_name.needs_agree(stock, now.bundles, stock.services[at].needs, service.needs)
  }
}
