// Reads all that a plan depends on, in one transaction.
import server/db { Tx }
import server/http
import server/row
import ./access
import ./catalog { Catalog, NamedBundle, NamedService, has_bundles, has_services }
import ./selection { Capacity, Selection }

// The limits of a route that reads the inventory, which are enough for a full quota.
pub const limits = http.Options { cpu: 20s, memory: 512 << 20 }

pub data Inventory { capacity: Capacity, bundles: List<NamedBundle>, services: List<NamedService> }

pub fn load(edit tx: Tx) -> Inventory {
  Inventory {
    capacity: row.required(tx.one<Capacity>("select capacity_bytes from {access.embassy()}")),
    bundles: tx.all<NamedBundle>(
      "select name, bytes, refers_to, place from {access.placed_bundles()} placed order by name"
    ),
    services: tx.all<NamedService>("select name, needs from {access.services()} order by rank"),
  }
}

pub fn Inventory.catalog(self) -> Catalog {
  claim @is_held_in(result)

  Catalog.of(@bundles, @services)
}

pub spec fn Inventory.is_held_in(self, stock: Catalog) -> Bool {
  has_bundles(stock.bundles, @bundles) and has_services(stock.bundles, stock.services, @services)
}

pub fn Inventory.plan(self) -> (Catalog, Selection) {
  stock = @catalog()
  chosen = selection.select(stock, @capacity)
    else panic("the database keeps what's sent within the capacity")
  (stock, chosen)
}
