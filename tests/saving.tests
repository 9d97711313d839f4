// Examples of saving and loading a record, and of the damaged saves that are refused.

import ../curbs { Coverage }
import ../src/former_curbs { FormerCurbs }
import ../src/places { max_length }
import ../src/runs { RunOptions }
import ../src/trips { TripOptions }
import ./helpers/examples { left, longest_miss, misses, sweep, weekly_street }
import ./helpers/saves { Parts, city_with_history, from_hex, parts_of, saved_body, with_checksum }

test "a saved record loads as it was" {
  expect Coverage.load(city_with_history().save()) == city_with_history()
}

// This has every field and case that a save can have, so it notices if any of them is renamed.
const current_layout: List<Text> = [
  "866716333d326bbc99b9b3d6bb819b06646202c03afe82c5b509f719581ba302c5b5a4cd19e8038230af71d00707",
  "19f4018230af71d0e007197c158230af71d007076202c0065582c5b509f719581ba102c5b5a4cd19581b8230af71",
  "d0e0e067c1c35d01c15baa848c5ad85dc5b595db020119102719b80bc2b7a702824136077119701719581bc14d19",
  "84c80b0b3cd85dc5b5197017020119b80bc2294e01192823c1c35d02c1c35d03660187241f44330655f461877bdb",
  "9c3afe0ac02a8082c5b509f7192823a302c5b5a4cd196b128230af71d0070719ac018230af71d0e00719110f8230",
  "af71d0070714a102ad42eb711970170f82be66a5e681f609a204610ab815e449b2c5196b1200c006550719282319",
  "1714c006550781f609a104610ab815e449b2c519282300c006550782c5b509f7192823a102c5b5a4cd1928238230",
  "af71d0e0e00287241f44330655f461877bdb9c3afe181ec06d9282c5b509f719f401a102c5b5a4cd19f4018230af",
  "71d0e0e0146082be66a5e681f6096081f6096082c5b509f719f401a102c5b5a4cd19f4018230af71d0e0e0038724",
  "1f44330655f461877bdb9c3afe0ac05f0782c5b509f719f401a102c5b5a4cd19f4018230af71d0e0e0181e6082be",
  "66a5e681f6096081f6096082c5b509f719f401a102c5b5a4cd19f4018230af71d0e0e019d0070302956bde6e",
]

test "a record is saved as the same bytes as before" {
  var city = city_with_history()
  city.add_street(2, 500, 20, 30)
  city.add_street(3, 500, 30, 10)
  city.set_traffic(2, :start_to_end)
  city.set_traffic(3, :end_to_start)
  city = Coverage.load(Parts { ..parts_of(city), last_forgotten: 2, last_early_sweep: 3 }.saved())
  expect city.save() == from_hex(current_layout)
  expect Coverage.load(from_hex(current_layout)) == city
}

test "a saved record that's cut short or has a wrong bit is refused" {
  saved = city_with_history().save()
  for at in 0..saved.size {
    expect Coverage.load(saved[..at]) fails :unreadable

    var damaged = copy saved
    damaged[at] ^= 1
    expect Coverage.load(damaged) fails :unreadable
  }
}

test "a saved record whose edits don't lead to its streets is refused" {
  city = city_with_history()
  parts = parts_of(city)
  expect Coverage.load(parts.saved()) == city

  unedited = parts_of(weekly_street()).streets
  expect Coverage.load(Parts { ..parts, streets: unedited }.saved()) fails :unreadable
  expect Coverage.load(Parts { ..parts, streets: Map() }.saved()) fails :unreadable
}

test "a saved record whose former curbs don't fit its remeasurements is refused" {
  city = city_with_history()
  var former_curbs = FormerCurbs.new()
  former_curbs.keep(each(0..=6), parts_of(city).streets[1])
  parts = Parts { ..parts_of(city), former_curbs }
  expect Coverage.load(parts.saved()) fails :unreadable
}

// Saves the record with some bytes replaced, and a checksum to match.
fn forged(city: Coverage, real: [u8], fake: [u8]) -> List<u8> {
  body = saved_body(city)
  expect body.contains(real)
  with_checksum(body.replace(real, fake))
}

test "a saved record with a junction beyond the end of its street is refused" {
  var city = weekly_street()
  city.add_junction(1, 4321, 77)
  at = u16(4321).le_bytes()
  expect Coverage.load(forged(city, at, u16(10_000).le_bytes())) succeeds
  expect Coverage.load(forged(city, at, u16(10_001).le_bytes())) fails :unreadable
}

test "a saved record with a street that is or was too long is refused" {
  var city = Coverage(longest_miss)
  city.add_street(1, max_length, 10, 20)
  if each(false, true) { city.remeasure(1, 500) }

  saved = forged(city, u32(max_length).le_bytes(), u32(max_length + 1).le_bytes())
  expect Coverage.load(saved) fails :unreadable
}

// Makes each kind of call. Only a report may be refused, since it needn't fit every map.
fn try_every_call(edit city: Coverage) {
  for id in parts_of(city).streets.keys() {
    for version in 0..=city.map_version() {
      for to in [3000, 7001] {
        sweep(edit city, left(id, 1, to), 8, on_map: version) catch _ {}
      }
    }

    city.reverse(id)
    city.remeasure(id, max_length)
    city.set_frequency(left(id, 0, max_length), 7)
    city.split(id, 1, 15, Int.min_value())
    city.join(id, Int.min_value())
  }

  for _, street in parts_of(city).streets {
    _ = city.plan_runs(100, RunOptions {
      yard: street.start,
      max_distance: Int.max_value(),
      min_length: 0,
    })
  }

  _ = city.return_trips(100, TripOptions { max_gap: Int.max_value(), min_length: 0 })
  _ = (misses(city), city.swept_length())
  city.forget_misses_before(8)
}

test "a record that's damaged behind a good checksum is refused, or else is safe to use" {
  var original = city_with_history()
  original.add_street(3, max_length, 10, 30)
  sweep(edit original, left(3, 0, 1), 7)
  body = saved_body(original)
  for at in 0..body.size {
    for bit in 0..8 {
      var damaged = copy body
      damaged[at] ^= u8(1 << bit)
      var city = Coverage.load(with_checksum(damaged)) catch :unreadable { continue }
      try_every_call(edit city)
      expect Coverage.load(city.save()) == city
    }
  }
}
