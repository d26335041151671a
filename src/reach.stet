// Where one bundle's references lead: to bundles that aren't registered, or round to itself.
import ./by_name { lacks, lacks_first }
import ./catalog { Catalog, NamedBundle }
import ./circles

// The search forward from the bundle at `from`, which both questions below need.
pub type Reach {
  pub readonly bundles: [NamedBundle],
  pub readonly from: Size,
  stock: Catalog,
  is_led_to: List<Bool>,
}
  claim @from < @bundles.size and catalog.has_bundles(@stock.bundles, @bundles)
  claim @is_led_to.size == @stock.bundles.size
  claim every at, is_found in @is_led_to { is_found == @stock.is_needed([@from], at) }

pub fn Reach.of(bundles: [NamedBundle], from: Size) -> Reach {
  proved require from < bundles.size
  claim result.bundles == bundles and result.from == from

  stock = Catalog.of(bundles, [])
  is_led_to = stock.gather([from])
  Reach { bundles, from, stock, is_led_to }
}

// Of the unregistered bundles that it leads to, the first by name.
pub fn Reach.first_unregistered(self) -> Text? {
  claim if result is some(first) { lacks_first(@bundles, @bundles[@from].name, first) }
  claim if result is none {
    every other: Text { not lacks(@bundles, @bundles[@from].name, other) }
  }

  proof by_name.references_agree(@stock, @bundles)
  first_unregistered_in(@stock, @bundles.size, @is_led_to)
}

// The set of those that it leads to and that lead back to it, which includes itself.
pub fn Reach.circle(self) -> List<Bool> {
  claim result.size == @bundles.size
  claim every at, bundle in @bundles {
    result[at] == circles.share_one(@bundles, @bundles[@from].name, bundle.name)
  }

  proof by_name.references_agree(@stock, @bundles)
  leads_back = @stock.leading_to([@from])
  List.filled_by(@bundles.size, at => @is_led_to[at] and leads_back[at])
}

// In a catalog, the unregistered bundles follow the registered ones.
fn first_unregistered_in(stock: Catalog, registered_count: Size, set: [Bool]) -> Text? {
  proved require set.size == stock.bundles.size
  claim every at in registered_count..set.size {
    if set[at] { result is some(name) and name <= stock.bundles[at].name }
  }

  claim if result is some(name) {
    any at in registered_count..set.size { set[at] and stock.bundles[at].name == name }
  }

  var first: Text? = none
  for at in registered_count..set.size {
    name = stock.bundles[at].name
    if set[at] and not (first is some(least) and least <= name) { first = name }
  }

  first
}
