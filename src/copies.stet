// The copies that are in transit or abroad, old or current.
import sql { Row }
import ./catalog { BundleBytes, Place }

pub data BundleCopy is Row {
  name: Text,
  edition: Int,
  bytes: BundleBytes,
  place: Place,
  batch_id: Int,
  refers_to: List<Text>,
  serves_until: Int?,  // the last batch issued before it became old, or none while it's current
}
