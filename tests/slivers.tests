// Examples of plans with slivers, in a town of four streets.

import ../curbs { Coverage }
import ../src/places { Stretch }
import ../src/status { Day, Status }
import ./helpers/examples { longest_miss, return_trip, right, sweep }
import ./helpers/town { left_over, legs, plan, runs, swept, today, town }

const a = Stretch { street: 1, side: :right, from: 0, to: 40 }
const b = Stretch { street: 2, side: :right, from: 5000, to: 6000 }
const c = Stretch { street: 4, side: :right, from: 0, to: 30 }

const skipped: List<(Stretch, Day)> = [(a, 0), (b, 7), (c, 7)]

test "a run sweeps the sliver that it passes, and doesn't turn off for another" {
  planned = plan(town(skipped), visit: 100)
  expect runs(planned) == [(30_000, 1040, [a, b])] and left_over(planned) == [(c, :too_short)]
  expect legs(planned.runs[0]) == [(1, 0, 10_000, [a]), (2, 0, 10_000, [b]), (3, 0, 10_000, [])]
  expect planned.runs[0].legs[0].sections[0].status == Status { last_swept: 0, every_days: 7 }
  expect plan(town(skipped), visit: each(31, 1000)) == planned
}

test "a side is worth a visit if it has just the visit length" {
  planned = plan(town(skipped), visit: each(0, 30))
  expect runs(planned) == [(60_000, 1070, [a, b, c])] and left_over(planned) == []
}

test "no run goes out for slivers alone, and a negative visit length is refused" {
  planned = plan(town(skipped), visit: each(1001, Int.max_value()))
  expect planned.runs == []
  expect left_over(planned) == [(a, :too_short), (b, :too_short), (c, :too_short)]
  expect plan(town(skipped), visit: -1) fails :bad_option
}

test "a sliver doesn't make a run worthwhile, and is too short even if it's out of reach" {
  picky = plan(town(skipped), min_length: 1001, visit: 100)
  expect picky.runs == []
  expect left_over(picky) == [(a, :too_short), (b, :not_worthwhile), (c, :too_short)]

  short = plan(town(skipped), max_distance: 29_999, visit: 100)
  expect short.runs == []
  expect left_over(short) == [(a, :too_short), (b, :out_of_reach), (c, :too_short)]
}

test "the stretches of a block side are added up" {
  far = Stretch { ..c, from: 9000, to: 9070 }
  city = town([(b, 7), (c, 7), (far, 7)])
  expect runs(plan(city, visit: 100)) == [(60_000, 1100, [b, c, far])]
    and left_over(plan(city, visit: 100)) == []

  planned = plan(city, visit: 101)
  expect runs(planned) == [(30_000, 1000, [b])]
  expect left_over(planned) == [(c, :too_short), (far, :too_short)]
}

test "a junction can cut a sliver off a longer stretch" {
  var city = town(skipped)
  city.add_junction(2, 5950, 9)
  (near, far) = (Stretch { ..b, to: 5950 }, Stretch { ..b, from: 5950 })
  planned = plan(city, visit: 100)
  expect runs(planned) == [(30_000, 1040, [a, near, far])]
  expect legs(planned.runs[0])
    == [(1, 0, 10_000, [a]), (2, 0, 5950, [near]), (2, 5950, 10_000, [far]), (3, 0, 10_000, [])]

  picky = plan(city, visit: 951)
  expect picky.runs == []
  expect left_over(picky)
    == [(a, :too_short), (near, :too_short), (far, :too_short), (c, :too_short)]
}

test "a sliver doesn't move its run up the list" {
  var city = town(skipped)
  on_loop = Stretch { street: 5, side: :right, from: 0, to: 500 }
  city.add_street(5, 10_000, 1, 1)
  city.set_frequency(on_loop, 7)
  sweep(edit city, on_loop, 5)
  planned = plan(city, max_distance: 30_000, visit: 100)
  expect runs(planned) == [(10_000, 500, [on_loop]), (30_000, 1040, [a, b])]
  expect legs(planned.runs[0]) == [(5, 0, 10_000, [on_loop])]
  expect planned.runs[1] == plan(town(skipped), visit: 100).runs[0]
}

test "a sliver that's left over stays overdue after the run is reported" {
  var city = town(skipped)
  planned = plan(city, visit: 100)
  for stretch in swept(planned.runs[0]) {
    return_trip(edit city, stretch, today, on_map: planned.map_version)
  }

  next = plan(city, visit: 100)
  expect next.runs == [] and left_over(next) == [(c, :too_short)]
  expect city.overdue(today).map(section => section.stretch) == [c]
}

// This is across the street from a.
const opposite = Stretch { ..a, side: :left }

// A run goes out and back along streets 1 and 4 for this.
const dead_end = Stretch { ..c, to: 500 }

test "on a two-way street, a run only sweeps the slivers on its right, in the order met" {
  once = plan(town([(opposite, 0), (a, 0), (b, 7)]), visit: 100)
  expect runs(once) == [(30_000, 1040, [a, b])] and left_over(once) == [(opposite, :too_short)]

  far = Stretch { ..opposite, from: 9990, to: 10_000 }
  both_ways = plan(town([(opposite, 0), (far, 7), (a, 0), (dead_end, 7)]), visit: 100)
  expect runs(both_ways) == [(40_000, 590, [a, dead_end, far, opposite])]
}

test "on a one-way street, a run sweeps one side's slivers each time through, the left first" {
  var city = town([(opposite, 0), (a, 0), (b, 7), (dead_end, 7)])
  city.set_traffic(1, :start_to_end)
  once = plan(city, max_distance: 30_000, visit: 100)
  expect runs(once) == [(30_000, 1040, [opposite, b])]
  expect left_over(once) == [(a, :too_short), (dead_end, :out_of_reach)]

  twice = plan(city, max_distance: 50_000, visit: 100)
  expect runs(twice) == [(30_000, 1040, [opposite, b]), (50_000, 540, [a, dead_end])]
  expect left_over(twice) == []
}

test "a leg that sweeps one side of a one-way street leaves the slivers on the other" {
  long = Stretch { ..a, to: 500 }
  var city = town([(opposite, 0), (long, 7)])
  city.set_traffic(1, :start_to_end)
  planned = plan(city, visit: 100)
  expect runs(planned) == [(30_000, 500, [long])] and left_over(planned) == [(opposite, :too_short)]
}

test "a sliver that two runs pass goes to the first listed, and never to one that's dropped" {
  // The run for b is made first, but the dead end fell due earlier.
  city = town([(a, 0), (b, 7), (dead_end, 5)])
  expect runs(plan(city, max_distance: 40_000, visit: 100))
    == [(40_000, 540, [a, dead_end]), (30_000, 1000, [b])]

  picky = plan(city, max_distance: 40_000, min_length: 501, visit: 100)
  expect runs(picky) == [(30_000, 1040, [a, b])]
  expect left_over(picky) == [(dead_end, :not_worthwhile)]
}

test "a remeasurement can carry a frequency past a junction, and make a sliver there" {
  var city = Coverage(longest_miss)
  city.add_street(1, 100_000, 1, 2)
  city.add_junction(1, 10_001, 3)
  city.set_frequency(right(1, 0, 10_001), 7)
  city.remeasure(1, 99_000)
  (block, sliver) = (right(1, 0, 9900), right(1, 9900, 9901))
  expect runs(plan(city, 200_000)) == [(198_000, 9901, [block, sliver])]

  planned = plan(city, 200_000, visit: 100)
  expect runs(planned) == [(19_800, 9900, [block])] and left_over(planned) == [(sliver, :too_short)]

  city.clear_frequency(sliver)
  expect plan(city, 200_000).runs == planned.runs and left_over(plan(city, 200_000)) == []
}
