// Examples of saving and loading a record, and of the damaged saves that are refused.

import ../curbs { Coverage }
import ../src/former_curbs { FormerCurbs }
import ../src/places { max_length }
import ../src/runs { RunOptions }
import ../src/trips { TripOptions }
import ./helpers/examples { left, longest_miss, misses, sweep, weekly_street }
import ./helpers/saves { Parts, city_with_history, parts_of, saved_body, with_checksum }

test "a saved record loads as it was" {
  expect Coverage.load(city_with_history().save()) == city_with_history()
}

test "a saved record that's cut short or has a wrong bit is refused" {
  saved = city_with_history().save()
  for at in 0..saved.size {
    expect Coverage.load(saved[..at]) fails :unreadable

    var damaged = copy saved
    damaged[at] ^= 1
    expect Coverage.load(damaged) fails :unreadable
  }
}

test "a saved record whose edits don't lead to its streets is refused" {
  city = city_with_history()
  parts = parts_of(city)
  expect Coverage.load(parts.saved()) == city

  unedited = parts_of(weekly_street()).streets
  expect Coverage.load(Parts { ..parts, streets: unedited }.saved()) fails :unreadable
  expect Coverage.load(Parts { ..parts, streets: Map() }.saved()) fails :unreadable
}

test "a saved record whose former curbs don't fit its remeasurements is refused" {
  city = city_with_history()
  var former_curbs = FormerCurbs.new()
  former_curbs.keep(each(0..=6), parts_of(city).streets[1])
  parts = Parts { ..parts_of(city), former_curbs }
  expect Coverage.load(parts.saved()) fails :unreadable
}

// Saves the record with some bytes replaced, and a checksum to match.
fn forged(city: Coverage, real: [u8], fake: [u8]) -> List<u8> {
  body = saved_body(city)
  expect body.contains(real)
  with_checksum(body.replace(real, fake))
}

test "a saved record with a junction beyond the end of its street is refused" {
  var city = weekly_street()
  city.add_junction(1, 4321, 77)
  at = u16(4321).le_bytes()
  expect Coverage.load(forged(city, at, u16(10_000).le_bytes())) succeeds
  expect Coverage.load(forged(city, at, u16(10_001).le_bytes())) fails :unreadable
}

test "a saved record with a street that is or was too long is refused" {
  var city = Coverage(longest_miss)
  city.add_street(1, max_length, 10, 20)
  if each(false, true) { city.remeasure(1, 500) }

  saved = forged(city, u32(max_length).le_bytes(), u32(max_length + 1).le_bytes())
  expect Coverage.load(saved) fails :unreadable
}

// Makes each kind of call. Only a report may be refused, since it needn't fit every map.
fn try_every_call(edit city: Coverage) {
  for id in parts_of(city).streets.keys() {
    for version in 0..=city.map_version() {
      for to in [3000, 7001] {
        sweep(edit city, left(id, 1, to), 8, on_map: version) catch _ {}
      }
    }

    city.reverse(id)
    city.remeasure(id, max_length)
    city.set_frequency(left(id, 0, max_length), 7)
    city.split(id, 1, 15, Int.min_value())
    city.join(id, Int.min_value())
  }

  for _, street in parts_of(city).streets {
    _ = city.plan_runs(100, RunOptions {
      yard: street.start,
      max_distance: Int.max_value(),
      min_length: 0,
    })
  }

  _ = city.return_trips(100, TripOptions { max_gap: Int.max_value(), min_length: 0 })
  _ = (misses(city), city.swept_length())
  city.forget_misses_before(8)
}

test "a record that's damaged behind a good checksum is refused, or else is safe to use" {
  var original = city_with_history()
  original.add_street(3, max_length, 10, 30)
  sweep(edit original, left(3, 0, 1), 7)
  body = saved_body(original)
  for at in 0..body.size {
    for bit in 0..8 {
      var damaged = copy body
      damaged[at] ^= u8(1 << bit)
      var city = Coverage.load(with_checksum(damaged)) catch :unreadable { continue }
      try_every_call(edit city)
      expect Coverage.load(city.save()) == city
    }
  }
}
