import codec

const longest_miss = 2000

fn left(street: StreetId, from: Int, to: Int) -> Stretch {
  Stretch { street, side: :left, from, to }
}

fn right(street: StreetId, from: Int, to: Int) -> Stretch {
  Stretch { street, side: :right, from, to }
}

// Street 1 runs for 100 m from junction 10 to 20, and its left curb has to be swept weekly.
fn one_street() -> Coverage {
  var city = Coverage(longest_miss)
  city.add_street(1, 10_000, 10, 20)
  city.set_frequency(left(1, 0, 10_000), 7)
  city
}

// Reports a sweep on the day that it happened.
fn Coverage.sweep(edit self, stretch: Stretch, day: Day) {
  @sweep_on_map(@map_version(), stretch, day)
}

fn Coverage.sweep_on_map(edit self, map_version: Int, stretch: Stretch, day: Day) {
  @report(Report { stretch, day, map_version }, day)
}

fn Coverage.overdue_stretches(self, today: Day) -> List<Stretch> {
  @overdue(today).map(section => section.stretch)
}

fn Coverage.dates(self, id: StreetId) -> List<(Stretch, Day)> {
  @sections(id).filter_map(section => (section.stretch, try section.status.last_swept))
}

// Sweeps the left curb of `one_street`, apart from where a car stands.
fn Coverage.sweep_around(edit self, car_from: Int, car_to: Int, day: Day) {
  @sweep(left(1, 0, car_from), day)
  @sweep(left(1, car_to, 10_000), day)
}

fn Coverage.misses(
  self,
  min_times: Int,
  first_day: Day = 0,
  last_day: Day = 999,
) -> List<(Stretch, Int)> {
  @missed_spots(MissQuery { first_day, last_day, min_times })
    .map(spot => (spot.stretch, spot.times))
}

fn city_with_history() -> Coverage {
  var city = one_street()
  city.sweep_around(4000, 4500, 7)
  city.split(1, 3000, 15, 2)
  city.remeasure(2, 6000)
  city.join(1, 2)
  city.reverse(1)
  city
}

test "a saved record loads as it was" {
  expect Coverage.load(city_with_history().save()) == city_with_history()
}

// What the first version of the library saved for `city_with_history`.
const first_saved: List<Text> = [
  "83333d326bbc9965c1c35d01c15baa848c5ad85dc5b595db020119102719b80bc2b7a70282413607711970171958",
  "1bc14d1984c80b0b3cd85dc5b5197017020119b80bc2294e01192823620186241f0655f461877bdb9c3afe0a82c5",
  "b509f7192823a302c5b5a4cd196b128230af71d0070719ac018230af71d0e00719110f8230af71d0070714a102ad",
  "42eb711970170f82be66a5e681f609a204610ab815e449b2c5196b1200c0065507192823191714c006550781f609",
  "a104610ab815e449b2c519282300c006550782c5b509f7192823a102c5b5a4cd1928238230af71d0e0e019d007b1",
  "a5f899",
]

test "a record that the first version saved still loads" {
  saved = codec.from_hex(first_saved.join("")) else panic("it's written in hex")

  // That version didn't keep a street's curbs when it shrank, and couldn't tell a repeat.
  expect Coverage.load(saved)
    == Coverage { ..city_with_history(), former_curbs: FormerCurbs.new(), last_early_sweep: 7 }
}

test "a saved record that's cut short or has a wrong bit is refused" {
  saved = city_with_history().save()
  for at in 0..saved.size {
    expect Coverage.load(saved[..at]) fails :unreadable

    var damaged = copy saved
    damaged[at] ^= 1
    expect Coverage.load(damaged) fails :unreadable
  }
}

// The fields of a saved record, with nothing to keep them in agreement.
data Parts is Bytes {
  longest_miss: Size,
  streets: Map<StreetId, Street>,
  edits: EditLog,
  former_curbs: FormerCurbs,
}

fn Parts.saved(self) -> List<u8> { with_checksum(bytes.encode(self)) }

fn with_checksum(body: [u8]) -> List<u8> {
  var saved = copy body
  saved.put_le32(crc.crc32(0, saved))
  saved
}

test "a saved record whose edits don't lead to its streets is refused" {
  city = city_with_history()
  parts = Parts {
    longest_miss,
    streets: city.streets,
    edits: city.edits,
    former_curbs: city.former_curbs,
  }

  expect Coverage.load(parts.saved()) == city
  expect Coverage.load(Parts { ..parts, streets: one_street().streets }.saved()) fails :unreadable
  expect Coverage.load(Parts { ..parts, streets: Map() }.saved()) fails :unreadable
}

test "a saved record whose former curbs don't fit its remeasurements is refused" {
  city = city_with_history()
  var former_curbs = FormerCurbs.new()
  former_curbs.keep(each(0..=6), city.streets[1])
  parts = Parts { longest_miss, streets: city.streets, edits: city.edits, former_curbs }
  expect Coverage.load(parts.saved()) fails :unreadable
}

// Saves the record with some bytes replaced, and a checksum to match.
fn Coverage.forged(self, real: [u8], fake: [u8]) -> List<u8> {
  body = bytes.encode(self)
  expect body.contains(real)
  with_checksum(body.replace(real, fake))
}

test "a saved record with a junction beyond the end of its street is refused" {
  var city = one_street()
  city.add_junction(1, 4321, 77)
  at = u16(4321).le_bytes()
  expect Coverage.load(city.forged(at, u16(10_000).le_bytes())) succeeds
  expect Coverage.load(city.forged(at, u16(10_001).le_bytes())) fails :unreadable
}

test "a saved record with a street that is or was too long is refused" {
  var city = Coverage(longest_miss)
  city.add_street(1, max_length, 10, 20)
  if each(false, true) { city.remeasure(1, 500) }

  forged = city.forged(u32(max_length).le_bytes(), u32(max_length + 1).le_bytes())
  expect Coverage.load(forged) fails :unreadable
}

// Makes each kind of call. Only a report may be refused, since it needn't fit every map.
fn Coverage.try_every_call(edit self) {
  for id in @streets.keys() {
    for version in 0..=@map_version() {
      for to in [3000, 7001] {
        @sweep_on_map(version, left(id, 1, to), 8) catch _ {}
      }
    }

    @reverse(id)
    @remeasure(id, max_length)
    @set_frequency(left(id, 0, max_length), 7)
    @split(id, 1, 15, Int.min_value())
    @join(id, Int.min_value())
  }

  for _, street in @streets {
    _ = @plan_runs(100, RunOptions {
      yard: street.start,
      max_distance: Int.max_value(),
      min_length: 0,
    })
  }

  _ = @return_trips(100, TripOptions { max_gap: Int.max_value(), min_length: 0 })
  _ = (@misses(1), @swept_length())
  @forget_misses_before(8)
}

test "a record that's damaged behind a good checksum is refused, or else is safe to use" {
  var original = city_with_history()
  original.add_street(3, max_length, 10, 30)
  original.sweep(left(3, 0, 1), 7)
  body = bytes.encode(original)
  for at in 0..body.size {
    for bit in 0..8 {
      var damaged = copy body
      damaged[at] ^= u8(1 << bit)
      var city = Coverage.load(with_checksum(damaged)) catch :unreadable { continue }
      city.try_every_call()
      expect Coverage.load(city.save()) == city
    }
  }
}
