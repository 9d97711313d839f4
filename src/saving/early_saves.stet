// Recognizes the early saves, which are those in which a repeated report can look like a new one.
//
// saved_record.stet lists the layouts. A save has all of its layout's fields, and a reader refuses
// any field that it doesn't know. So these types skip just the fields that a layout had.

import bytes { Bytes }
import ../edit_log { EditLog }
import ../places { StreetId }

// Layout 1 didn't note which rounds it had forgotten.
data FirstRecord {}

FirstRecord is Bytes { removed = ["longest_miss", "streets", "edits"] }

// When a street shrank, early versions rounded its rounds inward, so that a report no longer fits
// in its own round. That ended shortly before layout 3, so this takes in all of layouts 1 and 2.
data RecordBeforeTraffic { streets: Map<StreetId, StreetBeforeTraffic> }
data StreetBeforeTraffic {}

RecordBeforeTraffic is Bytes { removed = ["longest_miss", "edits", "last_forgotten"] }

StreetBeforeTraffic is Bytes {
  removed = ["start", "end", "crossings", "left", "right", "diary"]
}

// Takes a save without its checksum, and the edits that it has.
pub fn is_early_save(body: [u8], log: EditLog) -> Bool {
  has_shrunk = log.edits.any(change => change is :remeasured(_, scale) and scale.shrinks())
  bytes.try_decode<FirstRecord>(body) is not none
    or (has_shrunk and bytes.try_decode<RecordBeforeTraffic>(body) is not none)
}
