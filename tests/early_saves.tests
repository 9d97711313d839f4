// Records that earlier versions of the library saved, and repeated and late reports in those.

import ../curbs { Coverage }
import ../src/former_curbs { FormerCurbs }
import ../src/missed_spots { MissQuery }
import ../src/places { Side, Stretch }
import ../src/report { Report }
import ../src/status { Day }
import ./helpers/examples { centimeters, misses, right, sweep, sweep_around }
import ./helpers/history { History, day_count }
import ./helpers/saves { Parts, city_with_history, from_hex, parts_of, saved_by_first_version }

// What the first version of the library saved for `city_with_history`.
const first_saved: List<Text> = [
  "83333d326bbc9965c1c35d01c15baa848c5ad85dc5b595db020119102719b80bc2b7a70282413607711970171958",
  "1bc14d1984c80b0b3cd85dc5b5197017020119b80bc2294e01192823620186241f0655f461877bdb9c3afe0a82c5",
  "b509f7192823a302c5b5a4cd196b128230af71d0070719ac018230af71d0e00719110f8230af71d0070714a102ad",
  "42eb711970170f82be66a5e681f609a204610ab815e449b2c5196b1200c0065507192823191714c006550781f609",
  "a104610ab815e449b2c519282300c006550782c5b509f7192823a102c5b5a4cd1928238230af71d0e0e019d007b1",
  "a5f899",
]

// The weekly street, after rounds of 0 to 5,001 on days 7, 14 and 21, as e52f195 saved it.
const early_unedited: List<Text> = [
  "84333d326bbc99d6bb61c1c35d01620186241f0655f461877bdb9c3afe1482c5b509f7191027a202c5b5a4cd1989",
  "138230af71d015071987138230af71d0e0070a6082be66a5e681f609a304610ab815e449b2c519891300c0065507",
  "19891300c006550e19891300c006551581f609a304610ab815e449b2c519891300c006550719891300c006550e19",
  "891300c006551582c5b509f7191027a102c5b5a4cd1910278230af71d0e0e019d007e0a882f7aa",
]

// The same, after it was then remeasured to 9,900 and split at 6,000.
const early_shrunk: List<Text> = [
  "84333d326bbc99d6bb63c1c35d01c2b7a701824136077119ac26191027c15baa848c5ad85dc5b595db020119ac26",
  "197017640186241f0655f461877bdb9c3afe0f82c5b509f7197017a202c5b5a4cd1956138230af71d01507191a04",
  "8230af71d0e0070a6082be66a5e681f609a304610ab815e449b2c519561300c006550719561300c006550e195613",
  "00c006551581f609a304610ab815e449b2c519561300c006550719561300c006550e19561300c006551582c5b509",
  "f7197017a102c5b5a4cd1970178230af71d0e0e00286241f0655f461877bdb9c3afe1482c5b509f7193c0fa102c5",
  "b5a4cd193c0f8230af71d0e0070f6082be66a5e681f6096081f6096082c5b509f7193c0fa102c5b5a4cd193c0f82",
  "30af71d0e0e019d007e009668828",
]

// That record again, as f4cdcfb made and saved it.
const later_shrunk: List<Text> = [
  "84333d326bbc99d6bb63c1c35d01c2b7a701824136077119ac26191027c15baa848c5ad85dc5b595db020119ac26",
  "197017640187241f44330655f461877bdb9c3afe0fc02a8082c5b509f7197017a202c5b5a4cd1956138230af71d0",
  "1507191a048230af71d0e0070a6082be66a5e681f609a304610ab815e449b2c519571300c006550719571300c006",
  "550e19571300c006551581f609a304610ab815e449b2c519571300c006550719571300c006550e19571300c00655",
  "1582c5b509f7197017a102c5b5a4cd1970178230af71d0e0e00287241f44330655f461877bdb9c3afe14c02a8082",
  "c5b509f7193c0fa102c5b5a4cd193c0f8230af71d0e0070f6082be66a5e681f6096081f6096082c5b509f7193c0f",
  "a102c5b5a4cd193c0f8230af71d0e0e019d007e076f22dc3",
]

// The weekly street, after a round of 0 to 9,000 and 9,000 to 10,000 on day 7 was forgotten, as
// e6a348b saved it.
const early_forgotten: List<Text> = [
  "83333d326bbc9961c1c35d01620186241f0655f461877bdb9c3afe1482c5b509f7191027a102c5b5a4cd19102782",
  "30af71d007070a6082be66a5e681f6096081f6096082c5b509f7191027a102c5b5a4cd1910278230af71d0e0e019",
  "d0071f9dadf3",
]

// Each example also runs with the record saved again, which mustn't lose what `load` found out.
fn load(hex: [Text]) -> Coverage {
  city = Coverage.load(from_hex(hex))
  if each(false, true) { Coverage.load(city.save()) } else { city }
}

const car = right(1, 2000, 2500)

test "a record that the first version saved still loads" {
  // That version didn't keep a street's curbs when it shrank, and couldn't tell a repeat.
  expected = Parts {
    ..parts_of(city_with_history()),
    former_curbs: FormerCurbs.new(),
    last_early_sweep: 7,
  }

  city = load(first_saved)
  expect parts_of(city) == expected and city == Coverage.load(expected.saved())
}

test "a repeat adds no miss to an early record of a street that shrank" {
  var city = load(early_shrunk)
  for day in [i32(7), 14, 21] { sweep(edit city, right(1, 0, 5001), day, on_map: 1) }
  expect misses(city) == []

  sweep_around(edit city, car, 28)
  expect misses(city) == [(car, 1)]
}

test "a repeat adds no miss to an early record that had forgotten its round" {
  var city = load(early_forgotten)
  sweep(edit city, right(1, 0, 9000), 7, on_map: 1)
  expect misses(city) == []

  sweep_around(edit city, car, 28)
  expect misses(city) == [(car, 1)]
}

test "a late report in such a record dates its curb, and only adds misses after the newest sweep" {
  var city = load(early_shrunk)
  city.set_frequency(right(1, 0, 6000), 1)
  sweep_around(edit city, car, 20)
  expect misses(city) == []
  expect city.sections(1).last()?.status.last_swept == 20

  sweep_around(edit city, car, 22)
  expect misses(city) == [(car, 1)]
}

test "a late report still adds misses to a saved record that can tell it from a repeat" {
  var city = load(each(early_unedited, later_shrunk))
  for day in [i32(7), 14, 21] { sweep(edit city, right(1, 0, 5001), day, on_map: 1) }
  sweep_around(edit city, car, 0)
  expect misses(city) == [(car, 1)]
}

// Lists every miss on record, by making all curb daily.
fn all_misses(edit history: History) -> Set<(Day, Stretch)> {
  for street, length in history.maps[history.model.version] {
    for side in Side.all {
      history.city.set_frequency(Stretch { street, side, from: 0, to: length }, 1)
    }
  }

  var misses = Set<(Day, Stretch)>()
  for day in i32(0)..day_count {
    for spot in history.city.missed_spots(MissQuery {
      first_day: day,
      last_day: day,
      min_times: 1,
    }) {
      for place in centimeters(spot.stretch) { misses.add((day, place)) }
    }
  }

  misses
}

test "repeating reports adds no miss, whatever an early save has lost" (seed: u64) {
  var history = History(seed)
  history.add_street()
  for _ in 0..72 { history.step() }

  // The rule goes by the save's newest sweep, so this keeps that from being rounded away.
  (street, _) = history.any_street(history.model.version)
  stretch = Stretch { street, side: :left, from: 0, to: 1 }
  history.city.report(
    Report { stretch, day: day_count - 1, map_version: history.model.version },
    day_count,
  )

  history.city = Coverage.load(saved_by_first_version(history.city, u32(history.rng.below(2))))
  history.model.load_from_first_version()
  for _ in 0..history.rng.below(4) { history.edit_street() }

  before = all_misses(edit history)
  for report in history.reports { history.city.report(report, day_count) }
  expect before.has_all(all_misses(edit history))
}
