// Whether a registered bundle's references may be changed.
import ./by_name { is_registered, lacks, lacks_first, with_references }
import ./catalog { NamedBundle }
import ./circles
import ./inventory { Inventory }
import ./reach { Reach }

pub type Refusal =
  | drops_reference
  | unregistered(Text)       // the first such bundle by name
  | split_circle(List<Int>)  // the circle's batches, lowest first

// A bundle that's sent, or that a sent one leads to, can only gain references.
pub fn refusal(now: Inventory, name: Text, refers_to: List<Text>) -> Refusal? {
  claim is_right_answer(now.bundles, name, refers_to, result)

  at = now.bundles.find_where(bundle => bundle.name == name)
    else panic("only a registered bundle is corrected")
  if not now.is_relied_on(name) { return none }
  if now.bundles[at].refers_to.any(to => not refers_to.has(to)) { return :drops_reference }

  var after = copy now.bundles
  after[at].refers_to = refers_to
  prove after == with_references(now.bundles, name, refers_to)
  fault_at(after, at)
}

// All that the bundle led to before was registered, and no circle was split (circles.stet). So a
// fault here comes from an added reference, and any new circle goes through this bundle.
fn fault_at(after: [NamedBundle], corrected: Size) -> Refusal? {
  proved require corrected < after.size
  claim is_right_fault(after, after[corrected].name, result)

  reached = Reach.of(after, corrected)
  if reached.first_unregistered() is some(name) { return :unregistered(name) }

  circle = reached.circle()
  is_split = any at, bundle in after { circle[at] and bundle.batch_id != after[corrected].batch_id }
  if is_split { :split_circle(batches_of(after, circle)) } else { none }
}

fn batches_of(bundles: [NamedBundle], set: [Bool]) -> List<Int> {
  proved require set.size == bundles.size
  claim every id: Int {
    result.has(id) == any at, bundle in bundles { set[at] and bundle.batch_id == id }
  }

  var batches = Set<Int>()
  for at, bundle in bundles {
    if set[at] and bundle.batch_id is some(id) { batches.add(id) }
  }

  batches.keys().sorted()
}

// ## Harm that never happens

pub proof fn no_correction_splits_a_circle(
  before: [NamedBundle],
  name: Text,
  refers_to: List<Text>,
  batch_of: Map<Text, Int>,
) {
  require is_registered(before, name), is_right_answer(before, name, refers_to, none)
  require every bundle in before { batch_of.get(bundle.name) == bundle.batch_id }
  require circles.lists_the_sent(before, batch_of), circles.are_whole(before, batch_of)
  claim circles.are_whole(with_references(before, name, refers_to), batch_of)

  after = with_references(before, name, refers_to)
  if by_name.is_relied_on(before, name) {
    circles.new_references_keep_them_whole(before, after, name, batch_of, left: batch_of)
  } else {
    circles.editing_keeps_them_whole(before, after, name, batch_of)
  }
}

// ## The claims' terms

// Whether `answer` is the first refusal that applies, or is none if none does.
pub spec fn is_right_answer(
  before: [NamedBundle],
  name: Text,
  refers_to: List<Text>,
  answer: Refusal?,
) -> Bool {
  drops_one = any bundle in before {
    bundle.name == name and any to in bundle.refers_to { not refers_to.has(to) }
  }

  if not by_name.is_relied_on(before, name) { return answer is none }
  if drops_one { return answer is some(:drops_reference) }
  is_right_fault(with_references(before, name, refers_to), name, answer)
}

pub spec fn is_right_fault(after: [NamedBundle], name: Text, answer: Refusal?) -> Bool {
  if any other: Text { lacks(after, name, other) } {
    answer is some(:unregistered(first)) and lacks_first(after, name, first)
  } else if has_split_circle(after, name) {
    answer is some(:split_circle(batches)) and every id: Int {
      batches.has(id) == any bundle in after {
        bundle.batch_id == id and circles.share_one(after, name, bundle.name)
      }
    }
  } else {
    answer is none
  }
}

pub spec fn has_split_circle(after: [NamedBundle], name: Text) -> Bool {
  any own in after {
    own.name == name and any other in after {
      circles.share_one(after, name, other.name) and other.batch_id != own.batch_id
    }
  }
}
