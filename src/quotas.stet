// A plan reads the whole catalog into memory, so its size is limited.
import error
import sql { Row }
import server/db { Tx }
import server/row
import ./access

const max_bundles = 50_000  // with their old copies
const max_services = 500
const max_references = 250_000  // from bundles, old copies and services

data Usage is Row { count: Int, links: Int }

// Call this after a write. Its failure rolls that back.
pub fn check(edit tx: Tx) {
  bundles = row.required(
    tx.one<Usage>(
      "select count(*), coalesce(sum(cardinality(refers_to)), 0) as links from {access.bundles()}"
    )
  )
  old_copies = row.required(
    tx.one<Usage>(
      "select count(*), coalesce(sum(cardinality(refers_to)), 0) as links from {access.old_copies()}"
    )
  )
  services = row.required(
    tx.one<Usage>(
      "select count(*), coalesce(sum(cardinality(needs)), 0) as links from {access.services()}"
    )
  )

  check_count(bundles.count + old_copies.count, max_bundles, "bundles")
  check_count(services.count, max_services, "services")
  check_count(bundles.links + old_copies.links + services.links, max_references, "references")
}

fn check_count(count: Int, most: Int, things: Literal) {
  if count > most {
    fail error.conflict("There can be {most} {things} at most.", code: "over_quota")
  }
}
