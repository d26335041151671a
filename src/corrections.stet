// Whether a registered bundle's references may be changed.
import ./by_name { is_needed, is_registered }
import ./catalog { Catalog, NamedBundle }
import ./circles
import ./inventory { Inventory }

pub type Refusal =
  | drops_reference
  | unregistered(Text)       // the first such bundle by name
  | split_circle(List<Int>)  // the circle's batches, lowest first

// A bundle that's sent, or that a sent one leads to, can only gain references.
pub fn refusal(now: Inventory, name: Text, refers_to: List<Text>) -> Refusal? {
  claim is_right_answer(now.bundles, name, refers_to, result)

  at = now.bundles.find_where(bundle => bundle.name == name)
    else panic("only a registered bundle is corrected")
  if not now.is_relied_on(name) { return none }
  if now.bundles[at].refers_to.any(to => not refers_to.has(to)) { return :drops_reference }

  var after = copy now.bundles
  after[at].refers_to = refers_to
  prove after == with_references(now.bundles, name, refers_to)
  fault_at(after, at)
}

// All that the bundle led to before was registered, and no circle was split (circles.stet). So a
// fault here comes from an added reference, and any new circle goes through this bundle.
fn fault_at(after: [NamedBundle], corrected: Size) -> Refusal? {
  proved require corrected < after.size
  claim is_right_fault(after, after[corrected].name, result)

  circle = match survey(after, corrected) {
    :unregistered(name) => return :unregistered(name)
    :circle(members) => members
  }

  is_split = any at, bundle in after { circle[at] and bundle.batch_id != after[corrected].batch_id }
  prove is_split == has_split_circle(after, after[corrected].name)
  if is_split { :split_circle(batches_of(after, circle)) } else { none }
}

// The first unregistered bundle that one leads to, or else the set of those in its circle.
pub type Survey = unregistered(Text) | circle(List<Bool>)

pub fn survey(after: [NamedBundle], changed: Size) -> Survey {
  proved require changed < after.size
  claim if result is :unregistered(first) { lacks_first(after, after[changed].name, first) }
  claim if result is :circle(members) {
    members.size == after.size
      and (every other: Text { not lacks(after, after[changed].name, other) })
      and every at, bundle in after {
        members[at] == circles.share_one(after, after[changed].name, bundle.name)
      }
  }

  stock = Catalog.of(after, [])
  proof by_name.references_agree(stock, after)
  is_led_to = stock.gather([changed])
  if first_unregistered(stock, after.size, is_led_to) is some(name) { return :unregistered(name) }

  leads_back = stock.leading_to([changed])
  :circle(List.filled_by(after.size, at => is_led_to[at] and leads_back[at]))
}

fn batches_of(bundles: [NamedBundle], set: [Bool]) -> List<Int> {
  proved require set.size == bundles.size
  claim every id: Int {
    result.has(id) == any at, bundle in bundles { set[at] and bundle.batch_id == id }
  }

  var batches = Set<Int>()
  for at, bundle in bundles {
    if set[at] and bundle.batch_id is some(id) { batches.add(id) }
  }

  batches.keys().sorted()
}

// In a catalog, the unregistered bundles follow the registered ones.
fn first_unregistered(stock: Catalog, registered_count: Size, set: [Bool]) -> Text? {
  proved require set.size == stock.bundles.size
  claim every at in registered_count..set.size {
    if set[at] { result is some(name) and name <= stock.bundles[at].name }
  }

  claim if result is some(name) {
    any at in registered_count..set.size { set[at] and stock.bundles[at].name == name }
  }

  var first: Text? = none
  for at in registered_count..set.size {
    name = stock.bundles[at].name
    if set[at] and not (first is some(least) and least <= name) { first = name }
  }

  first
}

// ## Harm that never happens

pub proof fn no_correction_splits_a_circle(
  before: [NamedBundle],
  name: Text,
  refers_to: List<Text>,
  batch_of: Map<Text, Int>,
) {
  require is_registered(before, name), is_right_answer(before, name, refers_to, none)
  require every bundle in before { batch_of.get(bundle.name) == bundle.batch_id }
  require circles.lists_the_sent(before, batch_of), circles.are_whole(before, batch_of)
  claim circles.are_whole(with_references(before, name, refers_to), batch_of)

  after = with_references(before, name, refers_to)
  if by_name.is_relied_on(before, name) {
    circles.correcting_keeps_them_whole(before, after, name, batch_of)
  } else {
    circles.editing_keeps_them_whole(before, after, name, batch_of)
  }
}

// ## The claims' terms

// Whether `answer` is the first refusal that applies, or is none if none does.
pub spec fn is_right_answer(
  before: [NamedBundle],
  name: Text,
  refers_to: List<Text>,
  answer: Refusal?,
) -> Bool {
  drops_one = any bundle in before {
    bundle.name == name and any to in bundle.refers_to { not refers_to.has(to) }
  }

  if not by_name.is_relied_on(before, name) { return answer is none }
  if drops_one { return answer is some(:drops_reference) }
  is_right_fault(with_references(before, name, refers_to), name, answer)
}

pub spec fn with_references(
  before: [NamedBundle],
  name: Text,
  refers_to: List<Text>,
) -> [NamedBundle] {
  before.map(bundle => if bundle.name == name {
    NamedBundle { ..bundle, refers_to }
  } else {
    bundle
  })
}

pub spec fn is_right_fault(after: [NamedBundle], name: Text, answer: Refusal?) -> Bool {
  if any other: Text { lacks(after, name, other) } {
    answer is some(:unregistered(first)) and lacks_first(after, name, first)
  } else if has_split_circle(after, name) {
    answer is some(:split_circle(batches)) and every id: Int {
      batches.has(id) == any bundle in after {
        bundle.batch_id == id and circles.share_one(after, name, bundle.name)
      }
    }
  } else {
    answer is none
  }
}

pub spec fn lacks(after: [NamedBundle], name: Text, other: Text) -> Bool {
  is_needed(after, [name], other) and not is_registered(after, other)
}

pub spec fn lacks_first(after: [NamedBundle], name: Text, first: Text) -> Bool {
  lacks(after, name, first) and every other: Text {
    if lacks(after, name, other) { first <= other }
  }
}

pub spec fn has_split_circle(after: [NamedBundle], name: Text) -> Bool {
  any own in after {
    own.name == name and any other in after {
      circles.share_one(after, name, other.name) and other.batch_id != own.batch_id
    }
  }
}
