// Whether a registered bundle's references may be changed.
import ./catalog { Catalog, NamedBundle }
import ./inventory { Inventory }

pub type Refusal =
  | drops_reference
  | unregistered(Text)       // the first such bundle by name
  | split_circle(List<Int>)  // the circle's batches, lowest first

// A bundle that's sent, or that a sent one leads to, can only gain references.
pub fn refusal(now: Inventory, name: Text, refers_to: List<Text>) -> Refusal? {
  at = now.bundles.find_where(bundle => bundle.name == name)
    else panic("only a registered bundle is corrected")
  if not now.is_relied_on(name) { return none }
  if now.bundles[at].refers_to.any(to => not refers_to.has(to)) { return :drops_reference }

  var after = copy now.bundles
  after[at].refers_to = refers_to
  fault_at(after, at)
}

// All that the bundle led to before was registered, and no circle was split (circles.stet). So a
// fault here comes from an added reference, and any new circle goes through this bundle.
fn fault_at(after: [NamedBundle], corrected: Size) -> Refusal? {
  proved require corrected < after.size

  stock = Catalog.of(after, [])
  is_needed = stock.gather([corrected])
  if first_unregistered(stock, after.size, is_needed) is some(name) { return :unregistered(name) }

  leads_back = stock.leading_to([corrected])
  var is_split = false, batches = Set<Int>()
  for at, bundle in after {
    if not (is_needed[at] and leads_back[at]) { continue }
    if bundle.batch_id != after[corrected].batch_id { is_split = true }
    if bundle.batch_id is some(id) { batches.add(id) }
  }

  if is_split { :split_circle(batches.keys().sorted()) } else { none }
}

// In a catalog, the unregistered bundles follow the registered ones.
fn first_unregistered(stock: Catalog, registered_count: Size, set: [Bool]) -> Text? {
  proved require set.size == stock.bundles.size

  var first: Text? = none
  for at in registered_count..set.size {
    name = stock.bundles[at].name
    if set[at] and not (first is some(least) and least <= name) { first = name }
  }

  first
}
