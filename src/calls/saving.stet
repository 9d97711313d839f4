// The calls that save and load a record.

part of curbs

const checksum_size = 4

// Returns the whole record as bytes, for the caller to store.
export fn Coverage.save(self) -> List<u8> {
  var saved = bytes.encode(self)
  saved.put_le32(crc.crc32(0, saved))
  saved
}

// Reads what `save` returned. Its checksum detects damage, but not forgery.
export fn Coverage.load(saved: [u8]) -> Coverage fails Problem {
  body = saved.slice(0, saved.size - checksum_size) else fail :unreadable
  if saved.le32(body.size) != crc.crc32(0, body) { fail :unreadable }

  var record = bytes.try_decode<Coverage>(body) else fail :unreadable
  if cannot_tell_repeats(body, record.edits) {
    record.last_early_sweep = record.streets.filter_map((_, street) => street.newest_sweep()).max()
  }

  record
}
