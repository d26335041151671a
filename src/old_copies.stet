// The earlier editions that still take space, and which of them nothing relies on.
import json { Json }
import server/http { SignedIn }
import server/verbs { Verbs }
import ./access { Bearer }
import ./copies { BundleCopy }
import ./inventory { Inventory }

pub fn add_routes(edit router: http.Router<Bearer>) {
  router.with(inventory.limits, group => group.read("GET /old-copies", show_report))
}

data Item is Json { name: Text, edition: Int, bytes: Int, batch_id: Int, is_spare: Bool }
data Report is Json { copies: List<Item> }

fn show_report(_: SignedIn<Bearer>, request: http.Request) -> Report {
  inventory.examine(request, report)
}

fn report(now: Inventory) -> Report {
  claim result.copies.size == now.old_copies.size
  claim every each in now.old_copies {
    any item in result.copies { shows(now.copies(), item, each) }
  }

  claim every item in result.copies {
    any each in now.old_copies { shows(now.copies(), item, each) }
  }

  usable = copies.usable_editions(now.copies())
  var listed = now.old_copies.map(each => Item {
    name: each.name,
    edition: each.edition,
    bytes: each.bytes,
    batch_id: each.batch_id,
    is_spare: usable.get(each.name) is some(newest) and newest > each.edition,
  })

  listed.sort_by(item => (item.name[..], item.edition))
  Report { copies: listed }
}

spec fn shows(all: [BundleCopy], item: Item, one: BundleCopy) -> Bool {
  item.name == one.name
    and item.edition == one.edition
    and item.bytes == one.bytes
    and item.batch_id == one.batch_id
    and item.is_spare == copies.is_spare(all, one)
}
