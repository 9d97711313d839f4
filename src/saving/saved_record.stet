// The calls that save and load a record, and the format that they use.
//
// A save is a `Coverage` in Stet's binary format, and then a CRC-32 of that. A `Strip`, a `Diary`
// and an `EditLog` are written as the files beside this one say, and all else as it's declared.
//
// There have been five layouts. No save says which it has, and `load` reads them all, since each
// only added a field with a default:
// 1. `longest_miss`, `streets` and `edits`.
// 2. `last_forgotten`.
// 3. Each street's `traffic`.
// 4. `former_curbs`.
// 5. `last_early_sweep`. This is the one that `save` writes.
//
// The bytes identify each field and case by its name, but not each type. So you may rename a type,
// but you mustn't rename or remove a field or a case of these, or change a default:
// - `Coverage`, `FormerCurbs`, `Street`, `Crossing`, `Traffic`, `Status` and `Side`
// - `Edit`, `Split`, `Join` and `Scale`
// - `SavedStrip`, `SavedSpan`, `SavedDiary`, `SavedMarks` and `SavedMark`
//
// Nor may you reorder a case's values, or the key of a former curb. Loading tests the types'
// claims, so a stronger one could refuse a save. After you add a field, run `stet accept`, and add
// its layout to this list and to tests/saving.tests.

part of curbs

Coverage is Bytes { is_saved = true }

const checksum_size = 4

// Returns the whole record as bytes, for the caller to store.
export fn Coverage.save(self) -> List<u8> {
  var saved = bytes.encode(self)
  saved.put_le32(crc.crc32(0, saved))
  saved
}

// Reads what `save` returned. Its checksum detects damage, but not forgery.
export fn Coverage.load(saved: [u8]) -> Coverage fails Problem {
  body = saved.slice(0, saved.size - checksum_size) else fail :unreadable
  if saved.le32(body.size) != crc.crc32(0, body) { fail :unreadable }

  Coverage.from_any_layout(body) else fail :unreadable
}

// A field that the layout lacks gets its default, unless it has to be worked out from the rest.
fn Coverage.from_any_layout(body: [u8]) -> Coverage? {
  record = try bytes.try_decode<Coverage>(body)
  if not is_early_save(body, record.edits) { return record }

  newest_sweep = record.streets.filter_map((_, street) => street.newest_sweep()).max()
  Coverage { ..record, last_early_sweep: newest_sweep }
}
