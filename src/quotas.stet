// A plan reads the whole catalog into memory, so its size is limited.
import error
import sql { Row }
import server/db { Tx }
import server/row
import ./access

const max_bundles = 50_000
const max_references = 250_000

data Usage is Row { bundles: Int, links: Int }

// Call this after a write. Its failure rolls that back.
pub fn check(edit tx: Tx) {
  used = row.required(tx.one<Usage>("""
    select count(*) as bundles, coalesce(sum(cardinality(refers_to)), 0) as links
    from {access.bundles()}
    """))

  if used.bundles > max_bundles {
    fail error.conflict("There can be {max_bundles} bundles at most.", code: "over_quota")
  }

  if used.links > max_references {
    fail error.conflict("There can be {max_references} references at most.", code: "over_quota")
  }
}
