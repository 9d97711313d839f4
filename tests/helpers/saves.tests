// Takes saves apart, and makes ones that today's library wouldn't write.

import bytes { Bytes }
import codec
import crc
import ../../curbs { Coverage }
import ../../src/edit_log { EditLog }
import ../../src/former_curbs { FormerCurbs }
import ../../src/places { Side, StreetId }
import ../../src/status { Day }
import ../../src/street { Crossing, Street }
import ../../src/strip { Strip }
import ./examples { left, sweep_around, weekly_street }

// It has been through every kind of edit. Some saves in hex are of this, so it mustn't change.
pub fn city_with_history() -> Coverage {
  var city = weekly_street(:left)
  sweep_around(edit city, left(1, 4000, 4500), 7)
  city.split(1, 3000, 15, 2)
  city.remeasure(2, 6000)
  city.join(1, 2)
  city.reverse(1)
  city
}

pub fn from_hex(lines: [Text]) -> List<u8> {
  codec.from_hex(lines.join("")) else panic("it's written in hex")
}

pub fn with_checksum(body: [u8]) -> List<u8> {
  var saved = copy body
  saved.put_le32(crc.crc32(0, saved))
  saved
}

// Returns a record's save without its checksum.
pub fn saved_body(city: Coverage) -> List<u8> {
  saved = city.save()
  saved[..saved.size - 4]
}

// The fields of a record, for a test to read or to change, with nothing to keep them in agreement.
pub data Parts is Bytes {
  longest_miss: Size,
  streets: Map<StreetId, Street>,
  edits: EditLog,
  last_forgotten: Day?,
  former_curbs: FormerCurbs,
  last_early_sweep: Day?,
}

pub fn parts_of(city: Coverage) -> Parts {
  bytes.try_decode<Parts>(saved_body(city)) else panic("a save has just those fields")
}

pub fn Parts.saved(self) -> List<u8> { with_checksum(bytes.encode(self)) }

data FirstMark { day: Day, side: Side, from: u32, to: u32 }
data FirstMarks { items: List<FirstMark> }
data FirstDiary { swept: FirstMarks, passed: FirstMarks }

data FirstStreet {
  start: Int,
  end: Int,
  crossings: List<Crossing>,
  left: Strip,
  right: Strip,
  diary: FirstDiary,
}

FirstStreet is Bytes { removed = ["traffic"] }

data FirstRecord { longest_miss: Size, streets: Map<Int, FirstStreet>, edits: EditLog }

FirstRecord is Bytes {
  removed = ["last_forgotten", "former_curbs", "last_early_sweep"]
}

// Writes any record as the library's first version would have, which left some things out. That
// version also rounded its marks inward, so this can take some centimeters off each end.
pub fn saved_by_first_version(city: Coverage, rounded_off: u32) -> List<u8> {
  var record = bytes.try_decode<FirstRecord>(saved_body(city)) else panic("it has them all")
  for _, edit street in record.streets {
    street.diary.swept.trim(rounded_off)
    street.diary.passed.trim(rounded_off)
  }

  with_checksum(bytes.encode(record))
}

fn FirstMarks.trim(edit self, length: u32) {
  @items.retain(mark => mark.to - mark.from > 2 * length)
  for edit mark in @items {
    (mark.from, mark.to) = (mark.from + length, mark.to - length)
  }
}
