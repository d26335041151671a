// Whether a bundle may have a new edition, and which others get one with it.
import ./by_name { is_sent, lacks, lacks_first, with_references }
import ./catalog { NamedBundle }
import ./circles
import ./reach { Reach }

pub type Outcome =
  | renews(List<Text>)  // the other sent bundles in its new circle, by name
  | unregistered(Text)  // the first such bundle by name

pub fn outcome(before: [NamedBundle], name: Text, refers_to: List<Text>) -> Outcome? {
  claim (result is none) == not by_name.is_registered(before, name)
  claim if result is some(found) {
    is_right_outcome(with_references(before, name, refers_to), name, found)
  }

  published = try before.find_where(bundle => bundle.name == name)
  var after = copy before
  after[published].refers_to = refers_to
  reached = Reach.of(after, published)
  if reached.first_unregistered() is some(first) { return :unregistered(first) }
  :renews(others_sent(after, reached.circle(), name))
}

fn others_sent(bundles: [NamedBundle], set: [Bool], except: Text) -> List<Text> {
  proved require set.size == bundles.size
  claim every name: Text {
    result.has(name)
      == (name != except and any at, bundle in bundles {
        set[at] and bundle.name == name and bundle.place is :in_transit | :confirmed
      })
  }

  var names = List<Text>()
  for at, bundle in bundles {
    if set[at] and bundle.place.is_sent and bundle.name != except { names.push(bundle.name) }
  }

  names.sorted()
}

// ## Harm that never happens

// `left` has the batches that bundles are still in, once this one and the renewed ones are at home.
pub proof fn no_edition_splits_a_circle(
  before: [NamedBundle],
  name: Text,
  refers_to: List<Text>,
  renewed: List<Text>,
  batch_of: Map<Text, Int>,
  left: Map<Text, Int>,
) {
  require by_name.is_registered(before, name)
  require is_right_outcome(with_references(before, name, refers_to), name, :renews(renewed))
  require circles.lists_the_sent(before, batch_of), circles.are_whole(before, batch_of)
  require every other: Text {
    left.get(other) == if other == name or renewed.has(other) { none } else { batch_of.get(other) }
  }

  claim circles.are_whole(with_references(before, name, refers_to), left)

  after = with_references(before, name, refers_to)
  circles.new_references_keep_them_whole(before, after, name, batch_of, left)
}

// ## The claims' terms

// `after` has the new references, with every bundle still in its place.
pub spec fn is_right_outcome(after: [NamedBundle], name: Text, found: Outcome) -> Bool {
  match found {
    :unregistered(first) => lacks_first(after, name, first)
    :renews(renewed) => every other: Text {
      not lacks(after, name, other)
        and renewed.has(other)
          == (other != name and is_sent(after, other) and circles.share_one(after, name, other))
    }
  }
}
