// Small catalogs for tests, and a slow, plain way to follow their references.
import ./catalog { Catalog, NamedBundle, NamedService, Place }
import ./copies { BundleCopy }

pub fn bundle(
  name: Str,
  bytes: catalog.BundleBytes,
  refers_to: [Str],
  place: Place = :at_home,
) -> NamedBundle {
  batch_id = if place.is_sent { some(1) } else { none }
  NamedBundle {
    name,
    edition: 1,
    bytes,
    place,
    batch_id,
    refers_to: refers_to.map(each => copy each),
  }
}

pub fn deposit(name: Str, refers_to: [Str], batch_id: Int) -> NamedBundle {
  NamedBundle { ..bundle(name, 1, refers_to, :confirmed), batch_id }
}

pub fn service(name: Str, needs: [Str]) -> NamedService {
  NamedService { name, needs: needs.map(each => copy each) }
}

pub fn names_in(stock: Catalog, set: [Bool]) -> List<Text> {
  var names = List<Text>()
  for at, each in stock.bundles {
    if set[at] { names.push(each.name) }
  }

  names.sorted()
}

// With so few names, generated references often overlap and form circles.
pub type Letter = a | b | c | d | e | f
pub type Letters = List<Letter> where it.size <= 3
pub type Small = Int where 0 <= it <= 9
pub data Sketch { bytes: Small, place: Place, refers_to: Letters }
pub data World { sketches: [Sketch; 6], needs: List<Letters> }

pub fn World.bundles(self) -> List<NamedBundle> {
  Letter.all
    .map(letter => {
      sketch = @sketches[Int(letter)]
      bundle(letter.name, sketch.bytes, sketch.refers_to.map(to => to.name), sketch.place)
    })
    .filter(each => each.place is not :unregistered)
}

pub fn World.services(self) -> List<NamedService> {
  List.filled_by(@needs.size, at => service("s{at}", @needs[at].map(need => need.name)))
}

// The names in `needs` and all that they refer to, in order.
pub fn closure(bundles: [NamedBundle], needs: [Text]) -> List<Text> {
  var found = Set.of(needs)
  for _ in bundles {
    for each in bundles {
      if found.has(each.name) { found.extend(each.refers_to) }
    }
  }

  found.keys().sorted()
}

// ## Copies

// It's confirmed, and is current unless it's given `serves_until`.
pub fn copy_of(
  name: Str,
  edition: Int,
  refers_to: [Str],
  batch_id: Int,
  serves_until: Int? = none,
) -> BundleCopy {
  BundleCopy {
    name,
    edition,
    bytes: 1,
    place: :confirmed,
    batch_id,
    refers_to: refers_to.map(to => copy to),
    serves_until,
  }
}

// A copy's batch is given by its position, and it stays current for a few more.
pub data Sending { name: Letter, refers_to: Letters, stays_for: Small, luck: Small }
pub type Sendings = List<Sending> where it.size <= 30
pub data History { sendings: Sendings }

// Most are confirmed, so that some are usable.
pub fn History.copies(self) -> List<BundleCopy> {
  List.filled_by(@sendings.size, at => {
    sent = @sendings[at]
    serves_until = if @sendings[at + 1..].find_where(next => next.name == sent.name) is some(gap) {
      some(at + min(gap, sent.stays_for))
    } else if at + sent.stays_for < @sendings.size {
      some(at + sent.stays_for)
    } else {
      none
    }

    made = copy_of(sent.name.name, at + 1, sent.refers_to.map(to => to.name), at, serves_until)
    BundleCopy { ..made, place: if sent.luck == 9 { :in_transit } else { :confirmed } }
  })
}

pub fn has_all_it_needs(one: BundleCopy, among: [BundleCopy]) -> Bool {
  one.place is :confirmed and one.refers_to.all(to => among.any(other => {
    other.name == to and not (other.serves_until is some(last) and last < one.batch_id)
  }))
}

pub fn usable_among(all: [BundleCopy]) -> List<BundleCopy> {
  left = all.filter(each => has_all_it_needs(each, all))
  if left.size == all.size { left } else { usable_among(left) }
}
