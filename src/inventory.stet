// Reads all that a plan depends on, in one transaction.
import error
import server/db { Tx }
import server/http
import server/row
import server/slots
import ./access
import ./by_name
import ./catalog { Catalog, NamedBundle, NamedService, has_bundles, has_services }
import ./copies { BundleCopy }
import ./selection { Capacity, Selection, Verdict }

// The limits of a route that reads the inventory, which are enough for a full quota.
pub const limits = http.Options { cpu: 20s, memory: 512 << 20 }

pub data Inventory {
  capacity: Capacity,
  bundles: List<NamedBundle>,
  services: List<NamedService>,
  old_copies: List<BundleCopy> = [],
}

// This changes how Postgres plans the rest of the caller's transaction too, as below.
pub fn load(edit tx: Tx) -> Inventory {
  prefer_indexes_until_commit(edit tx)
  Inventory {
    capacity: row.required(tx.one<Capacity>("select capacity_bytes from {access.embassy()}")),
    bundles: tx.all<NamedBundle>("""
      select name, edition, bytes, refers_to, place, batch_id from {access.placed_bundles()} placed
      order by name
      """),
    services: tx.all<NamedService>("select name, needs from {access.services()} order by rank"),
    old_copies: tx.all<BundleCopy>("""
      select old_copy.*,
        (select batch.status from {access.batches()} where batch.id = old_copy.batch_id) as place
      from {access.old_copies()}
      """),
  }
}

// Turns off two of the planner's settings until the transaction ends.
// - `enable_seqscan`, so that each copy's batch is found by its key. A plan that was made while
//   there were few batches would otherwise read them all for each copy.
// - `jit`, because Postgres then puts a huge cost on any scan that it can't avoid. It would take
//   such a query for a long one, and waste time compiling it to machine code before it ran.
fn prefer_indexes_until_commit(edit tx: Tx) {
  _ = tx.one<Text>(
    "select set_config('enable_seqscan', 'off', true) || set_config('jit', 'off', true)"
  )
}

// Works out a reply from the inventory as it is now. Only a few are in memory at once, and no
// account can take every slot.
pub fn examine<R: Copy + Owned>(request: http.Request, answer: pure fn(Inventory) -> R) -> R {
  slots.run_when_free("reports", () => 4, 20s, max_per_tenant: 2, () => {
    now = db.snapshot(tx => load(edit tx))
    request.compute(() => answer(now))
  }) else fail error.new(429, "Too many reports are waiting. Try again soon.", code: "busy")
}

pub fn Inventory.catalog(self) -> Catalog {
  claim @is_held_in(result)

  Catalog.of(@bundles, @services)
}

pub spec fn Inventory.is_held_in(self, stock: Catalog) -> Bool {
  has_bundles(stock.bundles, @bundles) and has_services(stock.bundles, stock.services, @services)
}

pub fn Inventory.is_relied_on(self, name: Text) -> Bool {
  claim result == by_name.is_relied_on(@bundles, name)

  stock = @catalog()
  sent = stock.sent()
  proof by_name.needs_agree(stock, @bundles, sent, by_name.sent_names(@bundles))
  stock.bundles.find_where(bundle => bundle.name == name) is some(at) and stock.gather(sent)[at]
}

// The old copies, and the current editions that have been sent.
pub fn Inventory.copies(self) -> List<BundleCopy> {
  claim every one: BundleCopy {
    result.has(one) == (@old_copies.has(one) or any bundle in @bundles { is_copy_of(bundle, one) })
  }

  var all = copy @old_copies
  for bundle in @bundles {
    if bundle.place.is_sent {
      all.push(BundleCopy {
        name: bundle.name,
        edition: bundle.edition,
        bytes: bundle.bytes,
        place: bundle.place,
        batch_id: bundle.batch_id else panic("a bundle's place comes from its batch"),
        refers_to: bundle.refers_to,
        serves_until: none,
      })
    }
  }

  all
}

pub spec fn is_copy_of(bundle: NamedBundle, one: BundleCopy) -> Bool {
  bundle.place is :in_transit | :confirmed
    and one.serves_until is none
    and one.name == bundle.name
    and one.edition == bundle.edition
    and one.bytes == bundle.bytes
    and one.place == bundle.place
    and one.batch_id == bundle.batch_id
    and one.refers_to == bundle.refers_to
}

pub fn Inventory.old_bytes(self) -> Int { @old_copies.sum(each => Int(each.bytes)) }

// The space that the old copies leave for current editions.
pub fn Inventory.room(self) -> Capacity {
  claim result == @capacity - @old_copies.sum(each => Int(each.bytes))

  Capacity.of(@capacity - @old_bytes())
    else panic("the database keeps old copies within the capacity")
}

pub fn Inventory.plan(self) -> (Catalog, Selection) {
  stock = @catalog()
  chosen = selection.select(stock, @room())
    else panic("the database keeps what's sent within the capacity")
  (stock, chosen)
}

// Whether a bundle has been sent, or is needed by a service that these verdicts select.
pub spec fn Inventory.selects(self, verdicts: [Verdict], name: Text) -> Bool {
  by_name.is_sent(@bundles, name) or any turn in 0..min(verdicts.size, @services.size) {
    verdicts[turn].outcome is :selected and by_name.is_needed(@bundles, @services[turn].needs, name)
  }
}

pub proof fn selects_by_name(now: Inventory, stock: Catalog, verdicts: [Verdict]) {
  require now.is_held_in(stock)
  claim every at, bundle in stock.bundles {
    selection.is_kept(stock, verdicts, at) == now.selects(verdicts, bundle.name)
  }

  claim every name: Text {
    if now.selects(verdicts, name) { by_name.has_position(stock, name) }
  }

  prove every turn, service in now.services {
    by_name.find_the_same(stock, now.bundles, stock.services[turn].needs, service.needs)
  } by {
    by_name.needs_agree(stock, now.bundles, stock.services[turn].needs, service.needs)
  }
}
