import codec

const longest_miss = 2000

fn left(street: StreetId, from: Int, to: Int) -> Stretch {
  Stretch { street, side: :left, from, to }
}

fn right(street: StreetId, from: Int, to: Int) -> Stretch {
  Stretch { street, side: :right, from, to }
}

// Street 1 runs for 100 m from junction 10 to 20, and its left curb has to be swept weekly.
fn one_street() -> Coverage {
  var city = Coverage(longest_miss)
  city.add_street(1, 10_000, 10, 20)
  city.set_frequency(left(1, 0, 10_000), 7)
  city
}

// Reports a sweep on the day that it happened.
fn Coverage.sweep(edit self, stretch: Stretch, day: Day) {
  @sweep_on_map(@map_version(), stretch, day)
}

fn Coverage.sweep_on_map(edit self, map_version: Int, stretch: Stretch, day: Day) {
  @report(Report { stretch, day, map_version }, day)
}

fn Coverage.overdue_stretches(self, today: Day) -> List<Stretch> {
  @overdue(today).map(section => section.stretch)
}

fn Coverage.dates(self, id: StreetId) -> List<(Stretch, Day)> {
  @sections(id).filter_map(section => (section.stretch, try section.status.last_swept))
}

test "a skipped stretch stays overdue until its last centimeter is covered" {
  var city = one_street()
  city.sweep(left(1, 0, 4000), 100)
  city.sweep(left(1, 4500, 10_000), 100)
  city.sweep(right(1, 0, 10_000), 100)
  expect city.overdue_stretches(100) == [left(1, 4000, 4500)]

  city.sweep(left(1, 4000, 4499), 101)
  expect city.overdue_stretches(101) == [left(1, 4499, 4500)]

  city.sweep(left(1, 4499, 4500), 101)
  expect city.overdue_stretches(107) == []
  expect city.overdue_stretches(108) == [left(1, 0, 4000), left(1, 4500, 10_000)]
}

test "a late report only dates the curb that has no newer sweep" {
  var city = one_street()
  city.sweep(left(1, 200, 300), 100)
  city.report(Report { stretch: left(1, 100, 400), day: 90, map_version: 1 }, 101)
  expect city.dates(1)
    == [(left(1, 100, 200), 90), (left(1, 200, 300), 100), (left(1, 300, 400), 90)]
  expect city.swept_length() == 300
}

test "each part of a curb follows the last frequency that was set for it" {
  var city = one_street()
  city.sweep(left(1, 0, 10_000), 100)
  city.set_frequency(left(1, 1000, 3000), 1)
  city.clear_frequency(left(1, 2000, 10_000))
  expect city.overdue_stretches(102) == [left(1, 1000, 2000)]
  expect city.overdue_stretches(200) == [left(1, 0, 1000), left(1, 1000, 2000)]
  expect city.swept_length() == 10_000
}

test "distances may come in either order, and equal ones cover nothing" {
  var city = one_street()
  city.sweep(left(1, 300, 100), 5)
  city.sweep(left(1, 900, 900), 5)
  expect city.dates(1) == [(left(1, 100, 300), 5)]
}

test "bad streets, frequencies and reports are refused" {
  var city = one_street()
  expect city.add_street(1, 500, 1, 2) fails :street_exists
  expect city.add_street(2, each(0, -1, max_length + 1), 1, 2) fails :bad_length
  expect city.set_frequency(left(1, 0, 1), 0) fails :bad_frequency
  expect city.set_frequency(left(1, 0, 10_001), 7) fails :outside_street
  expect city.clear_frequency(left(2, 0, 1)) fails :unknown_street
  expect city.sweep(left(2, 0, 1), 1) fails :unknown_street
  expect city.sweep(left(1, 5, each(-1, 10_001, Int.min_value())), 1) fails :outside_street
  expect city.report(
    Report { stretch: left(1, 0, 1), day: 101, map_version: 1 },
    100,
  ) fails :future_date
  expect city.sections(2) fails :unknown_street
  expect city == one_street()
}

test "a split through a sweep leaves part of it on each street, and a join undoes that" {
  var city = one_street()
  city.sweep(left(1, 1000, 5000), 100)
  var whole = copy city

  city.split(1, 3000, 15, 2)
  expect city.dates(1) == [(left(1, 1000, 3000), 100)]
    and city.dates(2) == [(left(2, 0, 2000), 100)]
  expect city.overdue_stretches(100) == [left(1, 0, 1000), left(2, 2000, 7000)]
  expect city.swept_length() == 4000

  city.join(1, 2)

  // The joined street remembers the junction.
  whole.add_junction(1, 3000, 15)
  expect city.streets == whole.streets and city.map_version() == whole.map_version() + 2
}

test "after a reversal, the curb that was swept is on the right" {
  var city = one_street()
  city.sweep(left(1, 0, 3000), 100)
  city.reverse(1)
  expect city.dates(1) == [(right(1, 7000, 10_000), 100)]
  expect city.overdue_stretches(100) == [right(1, 0, 7000)]
}

test "streets that run against each other can only be joined once one is reversed" {
  var city = one_street()
  city.add_street(2, 500, 30, 20)
  city.sweep(right(2, 0, 100), 100)
  expect city.join(1, 2) fails :not_end_to_start

  city.reverse(2)
  city.join(1, 2)
  expect city.dates(1) == [(left(1, 10_400, 10_500), 100)]
  expect city.street_length(2) fails :unknown_street
}

test "impossible edits are refused" {
  var city = one_street()
  city.add_street(2, max_length, 20, 30)
  city.add_street(3, 500, 30, 30)
  expect city.split(1, each(-1, 0, 10_000), 15, 9) fails :outside_street
  expect city.split(1, 50, 15, each(1, 2)) fails :street_exists
  expect city.join(1, 2) fails :bad_length
  expect city.join(3, 3) fails :not_end_to_start
  expect city.join(1, 9) fails :unknown_street
  expect city.reverse(9) fails :unknown_street
}

test "a remeasurement scales sweeps and frequencies alike" {
  var city = one_street()
  city.clear_frequency(left(1, 5000, 10_000))
  city.sweep(left(1, 1000, 5000), 100)
  city.remeasure(1, 10_100)
  expect city.dates(1) == [(left(1, 1010, 5050), 100)]
  expect city.overdue_stretches(100) == [left(1, 0, 1010)]
}

test "one skipped centimeter survives any remeasurement" {
  var city = one_street()
  gap = each(0, 1, 4999, 5000, 9999)
  city.sweep(left(1, 0, gap), 100)
  city.sweep(left(1, gap + 1, 10_000), 100)

  length = each(1, 2, 7, 9999, 10_001, max_length)
  city.remeasure(1, length)
  expect city.overdue_stretches(100) is [only] and only.from == gap * length / 10_000
}

test "shrinking leaves no overdue sliver where a frequency and a sweep end together" {
  var city = one_street()
  city.clear_frequency(left(1, 5005, 10_000))
  city.sweep(left(1, 0, 5005), 100)
  city.remeasure(1, 1000)
  expect city.overdue_stretches(100) == []
}

test "the longest street can be remeasured, but not beyond the limit" {
  var city = Coverage(longest_miss)
  city.add_street(1, max_length, 10, 20)
  city.sweep(left(1, 0, max_length), 100)
  city.remeasure(1, max_length - 1)
  expect city.swept_length() == max_length - 1
  expect city.remeasure(1, each(0, max_length + 1)) fails :bad_length
}

test "a late report on an earlier map lands on the curb that was swept" {
  var city = one_street()
  driven_on = city.map_version()
  city.split(1, 3000, 15, 2)
  city.reverse(2)
  city.remeasure(1, 6000)
  city.sweep(right(2, 6000, 7000), 100)

  city.sweep_on_map(driven_on, left(1, 1000, 5000), 90)
  expect city.dates(1) == [(left(1, 2000, 6000), 90)]
  expect city.dates(2) == [(right(2, 5000, 6000), 90), (right(2, 6000, 7000), 100)]
}

test "a late report finds a street whose id now belongs to another" {
  var city = one_street()
  city.add_street(2, 500, 20, 30)
  driven_on = city.map_version()
  city.join(1, 2)
  city.add_street(2, 9000, 40, 50)

  expect city.sweep_on_map(driven_on, left(2, 0, 501), 90) fails :outside_street
  expect city.sweep_on_map(driven_on + each(-1, 1), left(2, 0, 500), 90) fails :unknown_street
  expect city.sweep_on_map(each(-1, driven_on + 3), left(1, 0, 500), 90) fails :unknown_version
  city.sweep_on_map(driven_on, left(2, 0, 500), 90)
  expect city.dates(1) == [(left(1, 10_000, 10_500), 90)] and city.dates(2) == []
}

test "late reports on both sides of a skipped centimeter don't close it on a street that shrank" {
  var city = one_street()
  city.remeasure(1, 1000)
  city.sweep_on_map(1, left(1, 0, 5004), 100)
  city.sweep_on_map(1, left(1, 5005, 10_000), 100)
  expect city.overdue_stretches(100) == [left(1, 500, 501)]
}

test "a late report has no gap where its street was once split" {
  var city = one_street()
  city.split(1, 5005, 15, 2)
  city.join(1, 2)
  city.remeasure(1, 1000)
  city.sweep_on_map(1, left(1, 0, 10_000), 100)
  expect city.overdue_stretches(100) == []
}

// The proofs leave out calls that panic, so this takes the arithmetic to its limits.
test "a late report crosses every kind of edit on the longest street" {
  var city = Coverage(max_length)
  city.add_street(1, max_length, 10, 20)
  city.split(1, each(1, max_length - 1), 15, 2)
  city.join(1, 2)
  city.reverse(1)
  city.remeasure(1, max_length - 1)
  city.remeasure(1, max_length)
  city.set_frequency(right(1, 0, max_length), i32.max_value())

  day = each(i32.min_value(), i32.max_value())
  city.sweep_on_map(1, left(1, 10, max_length), day)
  expect city.dates(1) == [(right(1, 0, max_length - 11), day)]
  expect city.misses(1, i32.min_value(), i32.max_value())
    == [(right(1, max_length - 11, max_length), 1)]
  expect Coverage.load(city.save()) == city
}

// Sweeps the left curb of `one_street`, apart from where a car stands.
fn Coverage.sweep_around(edit self, car_from: Int, car_to: Int, day: Day) {
  @sweep(left(1, 0, car_from), day)
  @sweep(left(1, car_to, 10_000), day)
}

fn Coverage.misses(
  self,
  min_times: Int,
  first_day: Day = 0,
  last_day: Day = 999,
) -> List<(Stretch, Int)> {
  @missed_spots(MissQuery { first_day, last_day, min_times })
    .map(spot => (spot.stretch, spot.times))
}

test "a car that parks in about the same place makes one spot, and the worst comes first" {
  var city = one_street()
  city.sweep_around(4000, 4500, 7)
  city.sweep_around(4100, 4600, 14)
  city.sweep_around(4200, 4700, 21)
  city.sweep_around(0, 500, 28)
  city.sweep_around(0, 500, 35)
  city.sweep_around(0, 500, 35)
  expect city.misses(2) == [(left(1, 4100, 4600), 3), (left(1, 0, 500), 2)]
  expect city.misses(3) == [(left(1, 4200, 4500), 3)]
  expect city.misses(2, first_day: 14, last_day: 28) == [(left(1, 4200, 4600), 2)]
}

test "a gap isn't a miss if it's long, has no frequency, or is filled by a late report" {
  var city = one_street()
  city.sweep_around(3000, 3001 + longest_miss, 7)
  city.sweep_around(3000, 3000 + longest_miss, 14)
  expect city.misses(1) == [(left(1, 3000, 5000), 1)]

  city.clear_frequency(left(1, 3000, 4000))
  city.sweep(left(1, 4500, 5000), 14)
  expect city.misses(1) == [(left(1, 4000, 4500), 1)]
}

test "a return trip cleans a spot, and neither adds a miss nor takes one away" {
  var city = one_street()
  city.sweep_around(500, 1000, 7)
  city.report(
    Report { stretch: left(1, 500, 1000), day: each(7, 8), map_version: 1, is_return_trip: true },
    8,
  )
  expect city.overdue_stretches(8) == [] and city.misses(1) == [(left(1, 500, 1000), 1)]
}

test "a missed spot survives becoming a street of its own" {
  var city = one_street()
  city.sweep_around(4000, 4500, 7)
  city.split(1, 4000, 15, 2)
  city.split(2, 500, 16, 3)
  city.reverse(2)
  city.remeasure(2, 490)
  expect city.misses(1) == [(right(2, 0, 490), 1)]
}

test "late reports that touch leave no missed spot between them on a street that shrank" {
  var city = one_street()
  city.remeasure(1, 9900)
  for day in [i32(7), 14, 21] {
    city.sweep_on_map(1, left(1, 0, 5001), day)
    city.sweep_on_map(1, left(1, 5001, 10_000), day)
  }

  expect city.misses(1) == []
}

test "a late report that fills a gap takes all of its miss away on a street that shrank" {
  var city = one_street()
  city.sweep_around(4001, 4501, 7)
  city.remeasure(1, 9900)
  city.sweep_on_map(1, left(1, 4001, 4501), 7)
  expect city.misses(1) == []
}

test "a report that's repeated after a split doesn't make a miss of curb that was off its route" {
  var city = one_street()
  city.sweep_on_map(1, left(1, 0, 5000), 7)
  city.split(1, 6000, 15, 2)
  expect city.misses(1) == []

  city.sweep_on_map(1, left(1, 0, 5000), 7)
  expect city.misses(1) == []
}

test "options for misses that make no sense are refused" {
  expect Coverage(each(-1, max_length + 1)) fails :bad_option
  expect one_street().misses(0) fails :bad_option
  expect one_street().misses(1, first_day: 5, last_day: 4) fails :bad_option
}

fn Coverage.junctions(self, id: StreetId) -> List<(Int, JunctionId)> {
  @street(id).junctions().map(crossing => (Int(crossing.at), crossing.junction)).sorted()
}

test "junctions along a street follow its edits" {
  var city = one_street()
  expect city.add_junction(1, each(-1, 10_001), 77) fails :outside_street
  city.add_junction(1, 8000, 77)
  city.split(1, 3000, 15, 2)
  expect city.junctions(1) == [(0, 10), (3000, 15)]
  expect city.junctions(2) == [(0, 15), (5000, 77), (7000, 20)]

  city.join(1, 2)
  city.reverse(1)
  city.remeasure(1, 1000)
  expect city.junctions(1) == [(0, 20), (200, 77), (700, 15), (1000, 10)]
}

test "a street is two-way until it's set otherwise, which makes no new map" {
  var city = one_street()
  expect city.streets[1].traffic == :two_way
  expect city.set_traffic(99, :start_to_end) fails :unknown_street

  city.set_traffic(1, each(:start_to_end, :end_to_start))
  expect city != one_street() and city.map_version() == 1
  expect Coverage.load(city.save()) == city

  city.set_traffic(1, :two_way)
  expect city == one_street()
}

test "one-way traffic follows a street's edits" {
  var city = one_street()
  city.set_traffic(1, :start_to_end)
  city.split(1, 3000, 15, 2)
  expect city.streets[1].traffic == :start_to_end and city.streets[2].traffic == :start_to_end

  city.remeasure(2, 500)
  city.join(1, 2)
  expect city.streets[1].traffic == :start_to_end

  city.reverse(1)
  expect city.streets[1].traffic == :end_to_start
}

test "streets are only joined if their traffic is the same" {
  var city = one_street()
  city.add_street(2, 500, 20, 30)
  (first, second) = (each(Traffic.all), each(Traffic.all))
  city.set_traffic(1, first)
  city.set_traffic(2, second)
  before = copy city
  if first == second {
    city.join(1, 2)
    expect city.streets[1].traffic == first
  } else {
    expect city.join(1, 2) fails :traffic_differs
    expect city == before
  }
}

fn Coverage.trips(self, max_gap: Int, min_length: Int = 0) -> List<List<Stretch>> {
  trips = @return_trips(100, TripOptions { max_gap, min_length })
  trips.map(trip => trip.sections.map(section => section.stretch))
}

// Streets 1 and 3 end at the two ends of street 2, and street 4 meets no other.
fn city_with_overdue(stretches: [Stretch]) -> Coverage {
  var city = Coverage(longest_miss)
  city.add_street(1, 10_000, 10, 20)
  city.add_street(2, 1000, 20, 30)
  city.add_street(3, 10_000, 40, 30)
  city.add_street(4, 10_000, 50, 60)
  for stretch in stretches { city.set_frequency(stretch, 7) }
  city
}

test "stretches on either curb are worth a trip together, but not alone" {
  stretches: List<Stretch> = [left(1, 0, 500), left(1, 3000, 3500), right(1, 1500, 2000)]
  city = city_with_overdue(stretches)
  expect city.trips(1000, min_length: 1500) == [stretches]
  expect city.trips(1000, min_length: 1501) == []
  expect city.trips(999, min_length: 501) == []
  expect city.overdue_stretches(100) == stretches
}

test "a trip can drive through a clean street, but not to one that isn't connected" {
  (a, b, apart) = (left(1, 9000, 9900), right(3, 9000, 9800), left(4, 0, 1000))
  city = city_with_overdue([a, b, apart])
  expect city.trips(each(1300, Int.max_value())) == [[a, b], [apart]]
  expect city.trips(1299) == [[apart], [a], [b]]
}

test "a trip can still turn off where two streets were joined" {
  var city = city_with_overdue([left(1, 9000, 9900)])
  city.add_street(5, 1000, 20, 70)
  city.set_frequency(left(5, 100, 200), 7)
  city.join(1, 2)
  expect city.trips(200) == [[left(1, 9000, 9900), left(5, 100, 200)]]
}

test "a clean city needs no trips, and negative options are refused" {
  expect Coverage(0).trips(5) == [] and city_with_overdue([]).trips(5) == []
  expect one_street().trips(-1) fails :bad_option
  expect one_street().trips(0, min_length: -1) fails :bad_option
}

fn city_with_history() -> Coverage {
  var city = one_street()
  city.sweep_around(4000, 4500, 7)
  city.split(1, 3000, 15, 2)
  city.remeasure(2, 6000)
  city.join(1, 2)
  city.reverse(1)
  city
}

test "a saved record loads as it was" {
  expect Coverage.load(city_with_history().save()) == city_with_history()
}

// What the first version of the library saved for `city_with_history`.
const first_saved: List<Text> = [
  "83333d326bbc9965c1c35d01c15baa848c5ad85dc5b595db020119102719b80bc2b7a70282413607711970171958",
  "1bc14d1984c80b0b3cd85dc5b5197017020119b80bc2294e01192823620186241f0655f461877bdb9c3afe0a82c5",
  "b509f7192823a302c5b5a4cd196b128230af71d0070719ac018230af71d0e00719110f8230af71d0070714a102ad",
  "42eb711970170f82be66a5e681f609a204610ab815e449b2c5196b1200c0065507192823191714c006550781f609",
  "a104610ab815e449b2c519282300c006550782c5b509f7192823a102c5b5a4cd1928238230af71d0e0e019d007b1",
  "a5f899",
]

test "a record that the first version saved still loads" {
  saved = codec.from_hex(first_saved.join("")) else panic("it's written in hex")

  // That version didn't keep a street's curbs when it shrank, and couldn't tell a repeat.
  expect Coverage.load(saved)
    == Coverage { ..city_with_history(), former_curbs: FormerCurbs.new(), last_early_sweep: 7 }
}

test "a saved record that's cut short or has a wrong bit is refused" {
  saved = city_with_history().save()
  for at in 0..saved.size {
    expect Coverage.load(saved[..at]) fails :unreadable

    var damaged = copy saved
    damaged[at] ^= 1
    expect Coverage.load(damaged) fails :unreadable
  }
}

// The fields of a saved record, with nothing to keep them in agreement.
data Parts is Bytes {
  longest_miss: Size,
  streets: Map<StreetId, Street>,
  edits: EditLog,
  former_curbs: FormerCurbs,
}

fn Parts.saved(self) -> List<u8> { with_checksum(bytes.encode(self)) }

fn with_checksum(body: [u8]) -> List<u8> {
  var saved = copy body
  saved.put_le32(crc.crc32(0, saved))
  saved
}

test "a saved record whose edits don't lead to its streets is refused" {
  city = city_with_history()
  parts = Parts {
    longest_miss,
    streets: city.streets,
    edits: city.edits,
    former_curbs: city.former_curbs,
  }

  expect Coverage.load(parts.saved()) == city
  expect Coverage.load(Parts { ..parts, streets: one_street().streets }.saved()) fails :unreadable
  expect Coverage.load(Parts { ..parts, streets: Map() }.saved()) fails :unreadable
}

test "a saved record whose former curbs don't fit its remeasurements is refused" {
  city = city_with_history()
  var former_curbs = FormerCurbs.new()
  former_curbs.keep(each(0..=6), city.streets[1])
  parts = Parts { longest_miss, streets: city.streets, edits: city.edits, former_curbs }
  expect Coverage.load(parts.saved()) fails :unreadable
}

// Saves the record with some bytes replaced, and a checksum to match.
fn Coverage.forged(self, real: [u8], fake: [u8]) -> List<u8> {
  body = bytes.encode(self)
  expect body.contains(real)
  with_checksum(body.replace(real, fake))
}

test "a saved record with a junction beyond the end of its street is refused" {
  var city = one_street()
  city.add_junction(1, 4321, 77)
  at = u16(4321).le_bytes()
  expect Coverage.load(city.forged(at, u16(10_000).le_bytes())) succeeds
  expect Coverage.load(city.forged(at, u16(10_001).le_bytes())) fails :unreadable
}

test "a saved record with a street that is or was too long is refused" {
  var city = Coverage(longest_miss)
  city.add_street(1, max_length, 10, 20)
  if each(false, true) { city.remeasure(1, 500) }

  forged = city.forged(u32(max_length).le_bytes(), u32(max_length + 1).le_bytes())
  expect Coverage.load(forged) fails :unreadable
}

// Makes each kind of call. Only a report may be refused, since it needn't fit every map.
fn Coverage.try_every_call(edit self) {
  for id in @streets.keys() {
    for version in 0..=@map_version() {
      for to in [3000, 7001] {
        @sweep_on_map(version, left(id, 1, to), 8) catch _ {}
      }
    }

    @reverse(id)
    @remeasure(id, max_length)
    @set_frequency(left(id, 0, max_length), 7)
    @split(id, 1, 15, Int.min_value())
    @join(id, Int.min_value())
  }

  for _, street in @streets {
    _ = @plan_runs(100, RunOptions {
      yard: street.start,
      max_distance: Int.max_value(),
      min_length: 0,
    })
  }

  _ = (@trips(Int.max_value()), @misses(1), @swept_length())
  @forget_misses_before(8)
}

test "a record that's damaged behind a good checksum is refused, or else is safe to use" {
  var original = city_with_history()
  original.add_street(3, max_length, 10, 30)
  original.sweep(left(3, 0, 1), 7)
  body = bytes.encode(original)
  for at in 0..body.size {
    for bit in 0..8 {
      var damaged = copy body
      damaged[at] ^= u8(1 << bit)
      var city = Coverage.load(with_checksum(damaged)) catch :unreadable { continue }
      city.try_every_call()
      expect Coverage.load(city.save()) == city
    }
  }
}

test "forgetting old misses keeps the later ones, and every sweep date" {
  var city = one_street()
  city.sweep_around(4000, 4500, 7)
  city.sweep_around(6000, 6500, 8)
  dates = city.dates(1)
  city.forget_misses_before(8)
  expect city.misses(1) == [(left(1, 6000, 6500), 1)] and city.dates(1) == dates
}

test "a report that's repeated after its day was forgotten doesn't invent a miss" {
  var city = one_street()
  city.sweep(left(1, 0, 500), 7)
  city.sweep(left(1, 500, 10_000), 7)
  city.forget_misses_before(8)
  city = Coverage.load(city.save())
  city.sweep(left(1, 500, 10_000), 7)
  expect city.misses(1) == []
}

test "a report of a forgotten day still dates its curb" {
  var city = one_street()
  city.sweep(left(1, 0, 500), 7)
  city.forget_misses_before(8)
  city.sweep(left(1, 500, 10_000), 7)
  expect city.dates(1) == [(left(1, 0, 10_000), 7)]
}

test "forgetting up to a date far in the future doesn't hide the misses to come" {
  var city = one_street()
  city.sweep_around(4000, 4500, 7)
  city.forget_misses_before(i32.max_value())
  city.sweep_around(6000, 6500, 8)
  expect city.misses(1) == [(left(1, 6000, 6500), 1)]
}

// These show the limits in README.md, and the rules in NOTES.md that may surprise a caller.

test "a remeasurement that's undone can move history a centimeter toward the start" {
  var city = one_street()
  city.sweep_around(4000, 4500, 7)
  city.remeasure(1, 10_001)
  city.remeasure(1, 10_000)
  expect city.overdue_stretches(7) == [left(1, 3999, 4499)]
}

test "a gap that became a street before it was reported is overdue, but isn't a miss" {
  var city = one_street()
  city.split(1, 4000, 15, 2)
  city.split(2, 500, 16, 3)
  city.sweep_on_map(1, left(1, 0, 4000), 7)
  city.sweep_on_map(1, left(1, 4500, 10_000), 7)
  expect city.overdue_stretches(7) == [left(2, 0, 500)] and city.misses(1) == []
}

test "a route's end is a miss if the street was split near it before it was reported" {
  var city = one_street()
  city.split(1, 6000, 15, 2)
  city.sweep_on_map(1, left(1, 0, 5000), 7)
  expect city.misses(1) == [(left(1, 5000, 6000), 1)]
}

test "a skipped stretch is overdue by its own frequency, even one that's been relaxed" {
  var city = one_street()
  city.sweep(left(1, 0, 10_000), 1)
  city.sweep_around(4000, 4500, 4)
  expect city.overdue_stretches(8) == [] and city.overdue_stretches(9) == [left(1, 4000, 4500)]

  city.set_frequency(left(1, 0, 10_000), 14)
  expect city.overdue_stretches(9) == []
}

test "a sweep that's reported with a wrong date for today hides its curb until then" {
  var city = one_street()
  city.sweep(left(1, 0, 10_000), 7000)
  city.sweep_around(4000, 4500, 7)
  expect city.overdue_stretches(100) == []
}
