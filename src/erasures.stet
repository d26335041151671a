// Whether a bundle's current edition may be erased by itself.
import ./by_name
import ./catalog { Catalog, NamedBundle }
import ./circles

// A circle is sent whole, so erasing one of its members would leave it partly sent.
pub fn would_split_a_circle(bundles: [NamedBundle], name: Text) -> Bool {
  claim result == any other: Text { other != name and circles.share_one(bundles, name, other) }

  erased = bundles.find_where(bundle => bundle.name == name)
    else panic("the database keeps a sent bundle registered")
  stock = Catalog.of(bundles, [])
  proof by_name.references_agree(stock, bundles)
  (is_led_to, leads_back) = (stock.gather([erased]), stock.leading_to([erased]))
  any at in 0..stock.bundles.size { at != erased and is_led_to[at] and leads_back[at] }
}
