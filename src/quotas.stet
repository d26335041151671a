// A plan reads the whole catalog into memory, so its size is limited.
import error
import sql { Row }
import server/db { Tx }
import server/row
import ./access

const max_bundles = 50_000  // with their old copies
const max_services = 500
const max_references = 250_000  // from bundles, old copies and services

// Call this after a write. Its failure rolls that back.
pub fn check(edit tx: Tx) {
  bundles = usage(edit tx, "select refers_to as names from {access.bundles()}")
  old_copies = usage(edit tx, "select refers_to as names from {access.old_copies()}")
  services = usage(edit tx, "select needs as names from {access.services()}")

  check_count(bundles.count + old_copies.count, max_bundles, "bundles")
  check_count(services.count, max_services, "services")
  check_count(bundles.links + old_copies.links + services.links, max_references, "references")
}

// A row's references, or its needs.
data NameList is Row { names: List<Text> }

data Usage is Row { count: Int, links: Int }

fn usage(edit tx: Tx, lists: sql.Rows<NameList>) -> Usage {
  row.required(
    tx.one<Usage>(
      "select count(*), coalesce(sum(cardinality(names)), 0) as links from {lists} list"
    )
  )
}

fn check_count(count: Int, most: Int, things: Literal) {
  if count > most {
    fail error.conflict("There can be {most} {things} at most.", code: "over_quota")
  }
}
